# Notes

## Open questions
- Should Turkish names match across case? Case follows Unicode's default rules, which pair I with i.
  So `Işık` and `IŞIK` are two names, which bends rule 14. Pairing I with ı as well would make one
  name of any two that differ only in i and ı.
- Should a line with a mark that changes the direction of text, such as U+200E, be read without it?
  Such a mark shows nothing, but isn't safe to print, so for now the line is refused aloud.

## Rules that must always hold
1. An auntie never says so while her answer could still change.
2. An auntie says so as soon as her answer can't change, and never takes it back.
3. Wherever someone could still finish, their wash is there.
4. A wash only ever narrows.
5. Peeking never alters the numbers.
6. A result counts in full or not at all, and never for more points than remain in a pot.
7. A line gives points only to those whom it names, and any other line leaves the numbers alone.
8. A chart never leaves it unclear whose bar is whose, or puts one's name on another's ribbon.
9. In a quiz, nobody gets two sheets in a round, or more than its limit.
10. Once a round has closed, the order in which its sheets were typed makes no difference to the
    lead changes, the ribbons or the table.
11. After an undo, the scores and all that remains to be won are exactly as they were before that
    result was typed.
12. A refused undo changes nothing.
13. A piped quiz never ends with exit code 0 if a line was refused after its burial.
14. No two contestants' names differ only by case or by characters that show nothing.

All but rules 9, 10 and 13 hold for a pot and for a quiz alike. Rules 3 and 4 are about the washes
that a peek has shown: an undo may reopen only those finishes that no peek has ruled out.

## Other rules
- Contestants who are level share a place, and the next place is skipped: 1st, 1st, 3rd. So the top
  three can be more than three, and a tie that could still be made or broken is an open question.
- "The top three" is who they are, and not their order. So Sina can nod before the winner is known.
- Points are whole numbers from 0 up, and a score has to fit in 63 bits.
- A contest has at least two contestants, and nobody joins or leaves once it's buried.
- Names are compared without case. A name can't hold a comma or a colon, start with the letters
  "nobody", or read as a command.
- Characters that show nothing are Unicode's default ignorables, the blank Braille cell and the
  annotation marks. Names are compared without them, but printed with them. So two names that differ
  only in how their emoji are joined or tagged, as England's and Scotland's flags do, are a repeat.
- Once the contest is buried, a whole line is read without those characters, even its points.
- A name may be cut short only when points follow it, no other name starts that way, and no numeral
  of any script is cut off. So `Year 7` isn't seven points for Year 7 Blue, but `Round 2` is two
  for the Rounders.
- A whole name is read as one vote before it's read as a name and points. With an Ana and an Ana 2,
  Ana gets two points by `Ana: 2`. In a quiz, `Ana 2` is then refused as a name without points.
- A comma between digits is part of the points, as in `Ana 5,102`. If someone is called 102, that
  line is refused as unclear. A comma that isn't marking thousands, as in `Ana 0,500`, is refused.
- A starting score may have commas too, so `101: 5,102,103: 2` is two contestants.
- A peek has its line to itself. One with a comma or a colon is refused, as it may hold a result.
  `peek Ana 3` is a peek by "Ana 3", and counts nothing.
- `peek` or `uncover` with only a number after it is refused in any contest, even after the feast.
  The number may have a sign or a decimal point, and be in another script's digits.
- The lead changes when someone new is in front alone. Drawing level doesn't take it.
- A line that's refused is answered on standard output, and doesn't stop piped input. Only rule 13
  changes the exit code. It counts any refused line, even an undo or a peek, and holds for input
  from a file too. Blank lines and the opening answers count toward a line's number.
- A session lasts until `quit` or the end of input, so a result beyond the last point is refused
  aloud and not dropped. Nothing is saved.
- A wash leaves out a place that no finish reaches, even between two that it covers.
- The feast is served as soon as the order is set, even with points still out. Later results still
  count. A peek then serves the feast again, and leaves no thumbprint.
- Typing a result of your own into the made-up contest stops its script, and so does an undo. One
  that's refused doesn't.
- Output is at least 40 columns wide, and 80 if it isn't going to a terminal. A name that's too long
  to stand beside its bar is cut and numbered, and given in full under the bars. One that's cut on a
  ribbon ends in "…". A number is never cut, even if its line runs over.
- When there are more results than the ribbons have room for, they show evenly spaced ones, and
  number those that there's room to. Every lead change is still listed. A quiz's rounds are shown
  in the same way.

## Other rules of undo
- An undo never takes back a nod, or widens a wash that was shown.
- An undo is refused if the latest result made an auntie nod, or if the raw chart has been shown
  since it went in. That result then stays for good, and so do all before it. A nod from the start
  stops nothing, and nor does a look at the feast.
- A pot's result of 0 points alters no wash, so it can be undone even after a peek. That peek's
  thumbprint stays, and is dated by the result before.
- An undo after the feast shows the bars and not the mound, as a result then does.
- An undo that leaves a round with no sheets at all names nobody as missing, as when one opens.
- A line is refused if it starts with "undo" and then a space, a comma or a colon, even if someone
  is called Undone. Later in a line, "undo" is still short for that name.
- A name can't be "undo" or have it as its first word.
- Before the contest is buried, `undo` is an answer like any other, and takes back no answer.

## Other rules of a quiz
- An answer with "round" in it is read as a list of rounds, and any other as the points in a pot.
- A list of rounds may have thousands, as in `1,000 rounds of 1,500`. A comma between two of its
  items needs a space after it if either number beside it has commas of its own.
- Rounds are numbered from 1 even if there are starting scores, which belong to no round.
- No round closes without everyone's sheet, so a team that has gone home needs a 0 in each.
- A second sheet that's also over the limit is refused as a second sheet.
- A wash is shaded by how many points that contestant needs themselves, against the most that they
  can still score. So a place that they could drop to is always in the darker shade.
- Under the ribbons, a thumbprint from a part-marked round sits halfway through that round.
- A quiz of 1,500 pupils, with one sheet to a line, takes under 10 seconds for one round or two,
  unless the feast is served early and each later sheet has to draw all the bars.
- Each block of the score table repeats the names, and the totals are in the last.
