# Notes

## Open questions
- **Are the remaining points one shared pot?** I took them to be: a point that one contestant wins
  is a point that nobody else can. That fits a vote or a buzzer quiz. Where every team can score on
  every question, count the points of all the teams, and enter the misses as `nobody`. The aunties
  are then never early, but they may be late, as they don't know that a team can't win the lot.
- **Is "the top three" who they are, or also their order?** I took it to be who they are. So that
  auntie can nod before the winner is known. The order is the eldest's job.
- **Can a mistyped result be taken back?** I took "only ever narrow" to mean no. Start again, and
  give the right scores as the starting ones.
- **Should a short name count at all?** It does, so a heading such as `Round 2` gives the Rounders
  two points for good, and `Year 7` gives Year Seven seven. Asking for whole names would stop that,
  at the cost of more typing.
- **Is `peek Ana 3` a peek, or a slip for a peek and a result?** It's a peek by "Ana 3" and counts
  nothing, since `peek Table 7` looks just the same. It could be refused when it reads as a result.
- **May a starting score have commas?** It may, so `101: 5,102,103: 2` is two contestants, and 101
  starts on 5,102. Only the list of who's in the oven shows it. Such commas could be refused.
- **Should a refused line stop piped input?** It doesn't, and the exit code is 0. So if the line of
  contestants is refused, a later round such as `Ana 3, Ben 1` is taken for their names.

## Rules that must always hold
1. An auntie never says so while her answer could still change.
2. An auntie says so as soon as her answer can't change, and never takes it back.
3. Wherever someone could still finish, their wash is there.
4. A wash only ever narrows.
5. Peeking never alters the numbers.
6. A result counts in full or not at all, and never for more points than remain.
7. A line gives points only to those whom it names, and any other line leaves the numbers alone.
8. A chart never leaves it unclear whose bar is whose, or puts one's name on another's ribbon.

## Other rules
- Contestants who are level share a place, and the next place is skipped: 1st, 1st, 3rd. So the top
  three can be more than three, and a tie that could still be made or broken is an open question.
- Points are whole numbers from 0 up, and a score has to fit in 63 bits.
- A contest has at least two contestants, and nobody joins or leaves once it's buried.
- Names are compared without case. A name can't hold a comma or a colon, be `nobody`, or read as a
  command.
- A name may be cut short only when points follow it, no other name starts that way, and no numeral
  of any script is cut off. So `Year 7` isn't seven points for Year 7 Blue.
- A whole name is read as one vote before it's read as a name and points. With an Ana and an Ana 2,
  Ana gets two points by `Ana: 2`.
- A comma between digits is part of the points, as in `Ana 5,102`. If someone is called 102, that
  line is refused as unclear. A comma that isn't marking thousands, as in `Ana 0,500`, is refused.
- A peek has its line to itself. One with a comma or a colon is refused, as it may hold a result.
- The lead changes when someone new is in front alone. Drawing level doesn't take it.
- A line that's refused is answered on standard output, and doesn't change the exit code.
- A session lasts until `quit` or the end of input, so a result beyond the last point is refused
  aloud and not dropped. Nothing is saved.
- A wash leaves out a place that no finish reaches, even between two that it covers.
- The feast is served as soon as the order is set, even with points still out. Later results still
  count. A peek then serves the feast again, and leaves no thumbprint.
- Typing a result of your own into the made-up contest stops its script.
- Output is at least 40 columns wide, and 80 if it isn't going to a terminal. A name that's too long
  to stand beside its bar is cut and numbered, and given in full under the bars. One that's cut on a
  ribbon ends in "…". A number is never cut, even if its line runs over.
- When there are more results than the ribbons have room for, they show evenly spaced ones, and
  number those that there's room to. Every lead change is still listed.
