# Notes

## Rules that must always hold
1. An auntie says so exactly when her answer can no longer change, and never takes it back.
2. In every peek, wherever someone could still finish, their wash is there.
3. A wash that has been shown only ever narrows. An undo may reopen only those finishes that no peek
   has ruled out.
4. Peeking never alters the numbers.
5. A result counts in full or not at all, and never for more points than remain in a pot.
6. A result gives points only to those whom it names. No other line changes the numbers, but for an
   undo and a move of the made-up contest, and a refused line leaves the contest as it was.
7. After an undo, the scores and all that remains to be won are exactly as they were before that
   result was typed.
8. A chart never leaves it unclear whose bar is whose, or puts one's name on another's ribbon.
9. No two contestants' names differ only by case, as Unicode's default rules have it, or by
   characters that show nothing.
10. In a quiz, nobody gets two sheets in a round, or more than its limit.
11. Once a round has closed, the order in which its sheets were typed makes no difference to the
    lead changes, the ribbons or the table.
12. A piped quiz never ends with exit code 0 if a line was refused after its burial.

## Other rules

### Places
- After a shared place, the next is skipped: 1st, 1st, 3rd. So the top three can be more than three,
  and a tie that could still be made or broken leaves a question open.
- "The top three" is who they are, and not their order. So Sina can nod before the winner is known.
- The lead changes when someone new is in front alone. Drawing level doesn't take it.

### Names
- A contest has at least two contestants, and nobody joins or leaves once it's buried.
- A name can't hold a colon or read as a command, as it does if its first word is "peek" or "undo".
- Unicode's default rules of case pair I with i, so the Turkish `Işık` and `IŞIK` are two names.
- Characters that show nothing are Unicode's default ignorables, the blank Braille cell and the
  annotation marks. A name is printed with them. Two names that differ only in how their emoji are
  joined or tagged, as England's and Scotland's flags do, are a repeat.
- A name may be cut short only when points follow it, no other name starts that way, and nothing
  that Unicode classes as a number is cut off. So `Year 7` isn't seven points for Year 7 Blue, but
  `Round 2` is two for the Rounders. Numerals that Unicode classes as letters can be cut off:
  `Table 7` scores for Table 七, and `Henry 8` for Henry VIII.
- A whole name is read as one vote before it's read as a name and points. With an Ana and an Ana 2,
  Ana gets two points by `Ana: 2`. In a quiz, `Ana 2` is then refused as a name without points.

### Numbers
- Points are whole numbers from 0 up, and a score has to fit in 63 bits.
- A comma between digits is part of the points, as in `Ana 5,102`. If someone is called 102, that
  line is refused as unclear. A comma that isn't marking thousands, as in `Ana 0,500`, is refused.
- A starting score may have commas too, so `101: 5,102,103: 2` is two contestants. But a comma ends
  the score unless only digits follow it, up to the next comma. With a zero-width space after it,
  `Ana: 1,200` gives Ana 1, and makes a contestant "200".
- A list of rounds may have thousands, as in `1,000 rounds of 1,500`. A comma between two of its
  items needs a space after it if either number beside it has commas of its own.

### Lines
- A line is refused if it isn't UTF-8 or isn't safe to print, as with a control character or a
  direction mark such as U+200E.
- Once the contest is buried, a whole line is read without the characters that show nothing. In the
  opening answers, only names are.
- The only commands among the opening answers are `help`, `quit` and, in place of a title, `demo`.
- A third answer with "round" in it is a list of rounds, and any other is the points in a pot. The
  question is asked again after a list that's refused.
- A peek has its line to itself. One with a comma or a colon is refused, as it may hold a result.
  `peek Ana 3` is a peek by "Ana 3", and counts nothing.
- `peek` or `uncover` with only a number after it is refused even after the feast. The number may
  have a sign or a decimal point, and be in another script's digits.
- A line is refused if it starts with "undo" and then a space, a comma or a colon, even if someone
  is called Undone.
- A refused line is answered on standard output, and doesn't stop piped input. Rule 12 counts any
  refused line, even an undo or a peek, and holds for input from a file too. Blank lines and the
  opening answers count toward a line's number.
- A session lasts until `quit` or the end of input, so a result beyond the last point is refused
  aloud. The exception is the made-up contest, whose script ends the session after its twelfth line.
  Nothing is saved.
- A result or an undo of your own stops the made-up contest's script, unless it's refused.

### Undo
- A result that can't be undone stays for good, and so do all before it. A nod from the start stops
  no undo, and nor does a look at the feast. If 0 points from a pot are undone after a peek, its
  thumbprint stays, and is dated by the result before.
- An undo that leaves a round with no sheets at all names nobody as missing.

### Quizzes
- Rounds are numbered from 1 even if there are starting scores, which belong to no round.
- A second sheet that's also over the limit is refused as a second sheet.
- A quiz of 1,500 pupils, with one sheet to a line, takes under 10 seconds for one round or two,
  unless the feast is served early and each later sheet has to draw all the bars.

### Charts
- A wash leaves out a place that no finish reaches, even between two that it covers.
- In a quiz, a wash is shaded by how many points that contestant needs themselves, against the most
  that they can still score. So a place that they could drop to is always in the darker shade.
- The feast is served as soon as the order is set, even with points still out. Later results still
  count, and they and undos show the bars alone. A peek then serves the feast again, and leaves no
  thumbprint.
- Output is at least 40 columns wide, and 80 if it isn't going to a terminal. A name that's too long
  to stand beside its bar is cut and numbered, and given in full under the bars. One that's cut on a
  ribbon ends in "…".
- A number beside a bar or in the score table is never cut, even if its line runs over. In a
  sentence, one that's wider than a row is split, as 19 digits are in a remark at width 40.
- When there are more results or rounds than the ribbons have room for, they show evenly spaced
  ones, and number those that there's room to. Every lead change is still listed.
- Under the ribbons, a thumbprint from a part-marked round sits halfway through that round.
- Each block of the score table repeats the names, and the totals are in the last.
