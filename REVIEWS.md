# Reviews

## 2027-01-06, at 22b33ff (after `undo`)

I found no wrong nod, wash, lead change or undo, and no crash. One kind of large quiz is very slow,
and there are four small departures from NOTES.md.

### What I tried
- 3,000 random sessions of the built program against a separate model that lists every finish: pots
  and quizzes of 2 to 5, with ties, refused lines, peeks and over 5,000 undos, at five widths. The
  nods, refusals, result numbers, printed ranges and who took the lead all agreed.
- Names that look like commands or numbers, emoji, wide and invisible characters, bad numbers, bytes
  that aren't text, CRLF, a 3 MB line, the largest scores, and the program piped into itself.
- Contests of up to 1,500, and the demo in a pseudo-terminal, with an undo, a resize and Ctrl-D.

### Bugs, worst first
1. **A one-round quiz with many entrants takes minutes.** Input: a school's sheets, one to a line.

       awk 'BEGIN { n = 1500; print "Quiz"
         for (i = 1; i <= n; i++) printf "Pupil %d, ", i
         print ""; print "1 round of 10"
         for (i = 1; i <= n; i++) print "Pupil " i ": " i % 11 }' | tmp/main > /dev/null

   It should take seconds: the same lines take 1.5 s under `2 rounds of 10`, and 1.1 s from a pot of
   `15000`. It took 160 s. With 1,000 pupils it took 48 s, and with 500, 8.5 s (one run each).
2. **A short name can leave off a Chinese numeral.** Input: `Table 七, Ana`; `20`; `Table 7`. It
   should be refused, as it is for `Table ７`, since NOTES.md says that "no numeral of any script is
   cut off". It printed "Result 1 goes in: Table 七 +7."
3. **Two bars can have the same visible name.** Input: the contestants from
   `printf 'Ana, Ana\342\200\213, Ben\n'`, where the second Ana has a zero-width space, as pasted
   text may; `20`; `peek`. The repeat should be refused or the bars told apart, by rule 8 of
   NOTES.md. It said "In the oven: Ana, Ana and Ben.", and labeled two bars just "Ana".
4. **The made-up contest ends the session by itself.** Input: `--demo`, 12 blank lines, `ask`,
   `Choir 1`. NOTES.md says that a session lasts until `quit` or the end of input, and that a result
   beyond the last point is refused aloud. It left after the twelfth line, and answered neither.
   This looks deliberate, so it may be the note that's wrong.
5. **A huge number is split across lines.** Input: `--width 40`; `Ana, Ben`; `9223372036854775807`;
   end of input. NOTES.md says that a number is never cut. The farewell has
   "9,223,372,036,854,775,8" on one line and "07" on the next. No real contest is that large.

### For the owner to decide
These are as NOTES.md describes them, but could hurt a user. I've left out the questions that the
quiz ticket settled as built.

- **The slip that `undo` was asked for can't always be undone.** Input: `Ana, Ben, Cy, Dee`;
  `2 rounds of 10`; `Ana 7, Ben 5, Cy 6, Dee 9`; `Ana 8, Ben 6, Cy 7`; `Dee 1`; `undo`; `Dee 10`.
  The slip makes the aunties nod, so the last two lines are refused. Ana keeps the ribbon and Dee is
  last, though Dee really won, 19 to 15. The only cure is to start again. In 200 made-up quizzes
  (6 teams, 8 rounds of 10, sheets of 3 to 10), I typed one sheet of the last round as 1 and undid
  it at once, and 59 of those undos were refused. Should an undo be able to take back a nod?
- **A peek locks in a slip, with no warning.** In that quiz, `Ana 7, Ben 5, Cy 6, Dee 1`; `peek`;
  `undo` is refused. Before the feast, a peek is the only way to see the totals, so it's where a
  slip is likely to be noticed. README.md warns of it, but `help` and the aunties' objections don't.
  Should an undo be able to widen a wash, or should they warn?
- **A short name that's also a reserved word goes astray.** With a team called Peeky Blinders,
  `Peek 7` is a peek by "7". It counts nothing, and now also locks in every result before it. With a
  team called Nobody Knows, `Nobody 4` leaves four points of a pot unclaimed. With one called
  Undone, `Ana 1, undo 2` gives them two points. Should such lines be refused as unclear?
