# The Aunties Say When

A terminal chart tool that cooks a vote or a contest in an earth oven. Name the contestants, say
how many points or rounds remain, and type each result as it comes in. Auntie Mele says when the
winner is certain, Auntie Sina the top three, and Old Auntie Losa the whole order. When she nods,
the leaves peel back on a feast of bars, lead changes and ribbons, with a thumbprint for every peek.

Uncover it early and it's runny:

```text
Places they could finish in
               1st        2nd         3rd        4th         5th
Grandkids  ███████████                                                1st, set

Cousins               ▓▓▓▓▓▓▓▓▓▓▓▓░░░░░░░░░░░                         2nd to 3rd
                      ·╎    ' ·          ╎  '
Choir                 ░░░░░░░░░░░░▓▓▓▓▓▓▓▓▓▓▓                         2nd to 3rd
                            '   ╵    '  ·  ╎
Uncles                                       ▓▓▓▓▓▓▓▓▓▓▓▓░░░░░░░░░░░░ 4th to 5th
                                                   ·╵
In-Laws                                      ░░░░░░░░░░░░▓▓▓▓▓▓▓▓▓▓▓▓ 4th to 5th
                                             · ╵  '          ╎ ╎ '
```

## Running it

    stet build                # writes tmp/main
    tmp/main --demo           # a made-up pot of points: press Enter to move it along
    tmp/main                  # your own contest

It asks for a title, the contestants (`Ana, Ben: 3, Table 7`, where a colon gives a starting score)
and the points that remain. A name can't hold a comma, so `Earth, Wind & Fire` is two contestants.
Check the roster, which counts them and quotes each. After that, each line is one of these:

| Type | For |
|-|-|
| `Ana` | one point, or one vote |
| `Ana 3` | three points |
| `Ana 3, Ben 1` | a whole round as one result |
| `nobody 2` | points that went unclaimed |
| `undo` | the latest result, taken back |
| `peek`, or `peek Uncle Joe` | the raw chart, over the aunties' objections |
| `ask` | each auntie's verdict |
| `help`, `quit` | |

The lines can be piped in too. `--width N` and `--color auto|always|off` override the terminal.

    printf 'Pudding\nPie, Jelly, Cake\n9\nPie 4\npeek Joe\nJelly 2, Pie 2\n' | tmp/main

Names are matched without case, and without characters that show nothing, such as a zero-width
space. A name can't start with "nobody", and `peek 7` is refused, since either could lose the
points of a team whose name was cut short.

The remaining points are one pot, and each can go to anyone or to nobody. Those who are level share
a place. NOTES.md has the smaller rules.

### Undoing a slip

`undo` takes back the whole line of the latest result, and another takes back the one before. Its
points go back in the pot, or its sheets are missing again, and it leaves no trace in the feast.

An auntie never takes back a nod, and a wash that you've seen never widens. So a result has to stay
if an auntie nodded at it, or if someone has peeked at the raw chart since, unless it's 0 points
from a pot. Undo a slip before you peek.

### A quiz by rounds

If every team can score, answer the third question with the rounds that are still to be played, as
in `8 rounds of 10` or `3 rounds of 10, 1 round of 20`. In each round, everyone scores from 0 to its
limit, whatever the others score.

    printf 'Quiz\nAna, Ben\n3 rounds of 10\nAna 10, Ben 2\nAna 6\npeek\nBen 3\n' | tmp/main

`Ana 7` is then Ana's sheet for the open round, and so is `Ana 0`. Sheets come in any order, one or
several to a line, and the round closes once everyone has one. Until then, each result and `ask`
name those whose sheets are missing. A line is refused whole if it has a sheet over the limit, a
second sheet for someone, a name without points, `nobody`, or a sheet after the last round.

A refused sheet can move that team's later ones into the wrong round. So if the input isn't a
terminal, and any line was refused after the quiz was buried, the program carries on, and then ends
with exit code 1 and a warning on standard error. That says how many lines were refused, and which
was the first. **Lines that are pasted into a terminal get no such warning,** so read the replies.

The aunties can nod in mid-round. The feast tells the story by rounds, counting a part-marked one as
it stands, and has a score table for the teams to check their marks.

## What's proved

These hold for a pot and for a quiz alike, with any number of contestants and any scores. They're
about the values behind what's printed.

A *finish* is any way that the contest could still end. A pot's points may go to anyone or to
nobody, and each sheet still to come in a quiz may be anything from 0 to its round's limit. A *wash*
is the spread of points or places that a peek shows for a contestant.

The rules on undoing after a peek are proved of the peeks that the oven has recorded. That it
records every showing of the raw chart is only tested.

**The aunties**
- An auntie has nodded exactly when no finish could change her answer. She nods once, at the very
  result that makes it so, and the answer stays the same from then on. Her verdict starts with
  "When!" just when she has nodded.
- The lists of winners and of the top three hold everyone in such a place, once, and nobody else.
  When she has nodded, every finish has the same ones.
- The feast is never drawn before the whole order is certain, and by then all three have nodded.

**The washes**
- A contestant's wash holds every place that some finish leaves them in, and no other. No result
  ever adds a place to it, and no undo adds one that a peek had left out. A place is set just when
  it's the only one left, and the words for a wash give its best and its worst place.
- However few columns a chart has, every place has one, and a column is washed just when one of its
  places can be reached.
- The bar of any finish lies inside the wash over points, and fills every column of solid `█`.
- At any one width, the scales stay the same all through a contest. From one peek to the next, a
  column that's bare stays bare, and a column of points that has set stays set.

**The results**
- Each part of a line that's read as a result gives just the points that it says, to the contestant
  whom it names: in full, or by a start that no other name shares. A whole name alone is one point,
  even if it ends in a number, and in a quiz it's refused. No two contestants' names are the same,
  and none starts with "nobody", once case and the characters that show nothing are dropped.
  Dropping them is only tested.
- During a contest, a line with a comma or a colon in it is never taken for a command.
- A result that was read is refused just when it has more points than the pot does. In a quiz it's
  refused just when it has a second sheet for someone, a sheet over the limit, one for nobody, or
  one after the last round. Otherwise each contestant gets exactly their points.
- Nobody has two sheets in a round, or more than its limit, and a round closes just when everyone
  has one. Each contestant's sheets are the ones typed for them and not undone, and with their
  starting score add up to their total. The list of missing sheets has just those without one in the
  open round.
- A refused line, `ask`, `help` and `quit` leave the oven as it was. So does a blank line, except
  in the made-up contest.
- The reply to a line that can't be read, counted or undone during a contest is marked as a refusal.
  Turning those marks into a piped quiz's warning and exit code is only tested.
- Peeking leaves the scores, the points remaining, the results and the nods as they were.
- The scores are always the starting ones plus the results that are in. No peek or nod is taken
  back.

**Undo**
- An undo takes back the latest result and no other. The scores, and the pot or the sheets and the
  open round, are then exactly as they were before it.
- It's refused just when there's no result, the latest one made an auntie nod, or someone has peeked
  at the raw chart since it went in. A peek doesn't stop you undoing 0 points from a pot.
- A refused undo changes nothing, and doesn't stop the made-up contest.
- `undo` alone is read as an undo, and no other line takes a result back or widens a wash. That the
  made-up contest's script doesn't say `undo` is checked as each of its lines is played.

**The feast**
- The lead changes are just the moments when someone new was in front alone, each with who took the
  lead and from whom. In a quiz they look only at the start and at each round begun, and the same
  sheets give the same lead changes in whatever order they were typed.
- Each of the top three has one rosette, with their name and their place.

## What's only tested

The proofs stop where those values are put on the page, and where a line is sorted into its kind.

- **Reading.** Tidying a line, telling a command from a lone result, splitting a line into its
  parts, which lines can't be read, where a number may have commas, the starting scores, the list of
  rounds, and handing the three opening answers to the oven. Generated rounds with look-alike names
  have to be read as they were meant. Comparing names without case is left to the `unicode` library.
  An invisible character, at any place in a sample of lines and names, has to make no difference.
  Each short form of a name that starts like `peek` or another of the oven's words, with a number
  after it, has to be counted for that team or refused.
- **Speaking.** That an auntie speaks up when she nods, which list of names goes in her sentence,
  and that the feast follows the eldest's nod. Whole sessions are compared with a contest kept on
  paper, as are the feast's places, scores, lead changes and nods. So are a quiz's dates, such as
  "during round 3", and the naming of missing sheets. The reason given for a refusal and the mound's
  round are tested by examples. Generated rosters have to be read back into their names.
- **Ending.** Generated piped contests, with refused lines of many kinds, have to end with the right
  exit code and warning.
- **Speed.** Quizzes and pots of 1,500, with marks of many shapes, each get 10 seconds.
- **Undoing.** What the reply says, that an undo stops the made-up contest, that `undo 2` is
  refused, that a name can't start with "undo", and the dates of thumbprints. Generated sessions
  with undos have to end just as if the undone lines had never been typed, and the contests kept on
  paper say which undos are refused.
- **Drawing.** That each wash lands on its contestant's row, the range of points beside a bar, the
  shading, the spelling of "2nd", the mound, the bars, the ribbons, the thumbprints and the score
  table. Printed charts are compared with a list of every finish, for casts of 2 to 6 at many widths
  and for crowds with more places than columns, and after each sheet in quizzes of 2 to 4. With huge
  scores, they're compared with a sample of finishes. With names too long to fit, each bar has to be
  traced to its owner. A quiz marked in two different orders has to give the same ribbons and table.

Counting a result into the scores is proved never to overflow. Otherwise freedom from crashes isn't
proved: indexes and arithmetic are checked at run time.
