# Reviews

## 2027-01-06, at 22b33ff (after `undo`)

I found no wrong nod, wash, lead change or undo, and no crash. One kind of large quiz is very slow,
and there are four small departures from NOTES.md.

### What I tried
- 3,000 random sessions of the built program against a separate model that lists every finish: pots
  and quizzes of 2 to 5, with ties, refused lines, peeks and over 5,000 undos, at five widths. The
  nods, refusals, result numbers, printed ranges and who took the lead all agreed.
- Names that look like commands or numbers, emoji, wide and invisible characters, bad numbers, bytes
  that aren't text, CRLF, a 3 MB line, the largest scores, and the program piped into itself.
- Contests of up to 1,500, and the demo in a pseudo-terminal, with an undo, a resize and Ctrl-D.

### Bugs, worst first
1. **A one-round quiz with many entrants takes minutes.** Input: a school's sheets, one to a line.

       awk 'BEGIN { n = 1500; print "Quiz"
         for (i = 1; i <= n; i++) printf "Pupil %d, ", i
         print ""; print "1 round of 10"
         for (i = 1; i <= n; i++) print "Pupil " i ": " i % 11 }' | tmp/main > /dev/null

   It should take seconds: the same lines take 1.5 s under `2 rounds of 10`, and 1.1 s from a pot of
   `15000`. It took 160 s. With 1,000 pupils it took 48 s, and with 500, 8.5 s (one run each).
2. **A short name can leave off a Chinese numeral.** Input: `Table 七, Ana`; `20`; `Table 7`. It
   should be refused, as it is for `Table ７`, since NOTES.md says that "no numeral of any script is
   cut off". It printed "Result 1 goes in: Table 七 +7."
3. **Two bars can have the same visible name.** Input: the contestants from
   `printf 'Ana, Ana\342\200\213, Ben\n'`, where the second Ana has a zero-width space, as pasted
   text may; `20`; `peek`. The repeat should be refused or the bars told apart, by rule 8 of
   NOTES.md. It said "In the oven: Ana, Ana and Ben.", and labeled two bars just "Ana".
4. **The made-up contest ends the session by itself.** Input: `--demo`, 12 blank lines, `ask`,
   `Choir 1`. NOTES.md says that a session lasts until `quit` or the end of input, and that a result
   beyond the last point is refused aloud. It left after the twelfth line, and answered neither.
   This looks deliberate, so it may be the note that's wrong.
5. **A huge number is split across lines.** Input: `--width 40`; `Ana, Ben`; `9223372036854775807`;
   end of input. NOTES.md says that a number is never cut. The farewell has
   "9,223,372,036,854,775,8" on one line and "07" on the next. No real contest is that large.

### For the owner to decide
These are as NOTES.md describes them, but could hurt a user. I've left out the questions that the
quiz ticket settled as built.

- **The slip that `undo` was asked for can't always be undone.** Input: `Ana, Ben, Cy, Dee`;
  `2 rounds of 10`; `Ana 7, Ben 5, Cy 6, Dee 9`; `Ana 8, Ben 6, Cy 7`; `Dee 1`; `undo`; `Dee 10`.
  The slip makes the aunties nod, so the last two lines are refused. Ana keeps the ribbon and Dee is
  last, though Dee really won, 19 to 15. The only cure is to start again. In 200 made-up quizzes
  (6 teams, 8 rounds of 10, sheets of 3 to 10), I typed one sheet of the last round as 1 and undid
  it at once, and 59 of those undos were refused. Should an undo be able to take back a nod?
- **A peek locks in a slip, with no warning.** In that quiz, `Ana 7, Ben 5, Cy 6, Dee 1`; `peek`;
  `undo` is refused. Before the feast, a peek is the only way to see the totals, so it's where a
  slip is likely to be noticed. README.md warns of it, but `help` and the aunties' objections don't.
  Should an undo be able to widen a wash, or should they warn?
- **A short name that's also a reserved word goes astray.** With a team called Peeky Blinders,
  `Peek 7` is a peek by "7". It counts nothing, and now also locks in every result before it. With a
  team called Nobody Knows, `Nobody 4` leaves four points of a pot unclaimed. With one called
  Undone, `Ana 1, undo 2` gives them two points. Should such lines be refused as unclear?

## 2027-01-06, at e3c1f57 (a second look, at the same code)

I looked at what the review above didn't: the shading, the rest of the feast, color, and long
contests. I found no new kind of bug, but its slow quiz is more common than it says.

### What I tried
- 2,000 random pots and quizzes against a separate model that lists every finish, at five widths.
  The shade of each place, the bars' places and scores, the score table, and the dates of nods and
  thumbprints all agreed. No line ran over, and the text was the same with color as without.
- 300 feasts of up to 10 contestants and 200 results. At each numbered stop, the ribbons' colors
  were in the order of the scores.
- 3,000 sessions with titles, names and peekers made of combining marks, ligatures, flags and
  joiners, of which 2,460 reached the feast. None crashed.
- 200,000 votes (11 s, 18 MB), 10,000 peeks, a league of 60 over 38 rounds, a trillion rounds, and
  `--width 10000`.
- Terminals with 16, 256 and no colors, and with 0 or 20 columns. Bad options, a byte order mark,
  a folder or nothing as input, and a full disk as output.

### Bugs
1. **The last round of a large quiz takes minutes, even if it isn't the only round.** This widens
   bug 1 above, so try its cure on this input too.

       awk 'BEGIN { n = 1500; print "Quiz"
         for (i = 1; i <= n; i++) printf "Pupil %d, ", i
         print ""; print "2 rounds of 10"
         for (r = 1; r <= 2; r++) for (i = 1; i <= n; i++) print "Pupil " i ": " i % 11
       }' | tmp/main > /dev/null

   It should take seconds, as the first round alone takes 1 s. It took 128 s, and 7 s with 500
   pupils. It depends on the marks: `(i * r) % 11` took 6 s for 1,500, and random marks took 38 s
   for 1,000 (one run each).

### For the owner to decide
These are as NOTES.md or README.md describes them, but could hurt a user.

- **In a piped or pasted quiz, one refused sheet can crown the wrong team.** Input: `Ana, Ben`;
  `1 round of 20, 1 round of 5`; `Ana 10`; `Bne 20`; `Ana 0`; `Ben 1`. The typo is refused aloud,
  and so is `Ana 0`, as a second sheet. Ben's sheet for round 2 then goes in as round 1's. Mele says
  "The winner is Ana", 10 to 1, though Ben won, 21 to 10. `undo` is refused, and the exit code is 0.
  That a refusal doesn't stop piped input was settled before there were quizzes, when it couldn't
  move a later result. Should it stop a piped quiz?
- **A name with a comma becomes two contestants, and the roster can hide it.** Input:
  `Earth, Wind & Fire, Abba`; `5`; `Earth, Wind & Fire` twice; `Abba` three times. The roster reads
  "In the oven: Earth, Wind & Fire and Abba.", just as it would for two bands. Each vote for the
  first takes two points, which its reply does show. Mele calls a tie between "Earth and Wind &
  Fire", and two of Abba's votes are refused, though Abba won, 3 to 2. `10,000 Maniacs` splits too.
  Should the roster count or number the contestants?
- **Turkish names don't match across case.** With `İlker, Işık, IŞIK, Ana`, the repeat is accepted,
  and `ilker 3` and `ışık 2` are refused as unknown. README.md leaves case to the `unicode` library,
  which documents this. Should NOTES.md's "compared without case" give the exception?
