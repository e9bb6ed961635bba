# The Aunties Say When

This terminal program follows a vote or a quiz while its results come in, and tells you when the
outcome is certain. It buries the chart in an earth oven, and you type each result as it arrives.
Auntie Mele says when the winner is certain, Auntie Sina the top three, and Old Auntie Losa the
whole order. When Losa nods, the leaves peel back on a feast of bars, lead changes and ribbons, with
a thumbprint for every peek.

## Running it

    stet build                # writes tmp/main
    tmp/main --demo           # a made-up pot of points: press Enter to move it along
    tmp/main                  # your own contest

It asks for a title, the contestants and the points that remain. Those points are one *pot*, and
each can go to anyone or to nobody. You can type the lines or pipe them in. Here four puddings share
nine votes, and Joe peeks after seven:

    printf 'Pudding\nPie, Jelly, Cake, Trifle\n9\nPie 4\nJelly 2, Pie 1\npeek Joe\n' | tmp/main | tail -n 25

The chart is still raw. Each bar bleeds into a *wash*, which covers the points or the places that it
could still finish on. Those who are level share a place.

```text
Pudding, RAW, with 2 points still out

Points they could finish on
Pie     █████████████████████████████████▒▒▒▒▒▒▒▒░░░░░░░              5 to 7
Jelly   █████████████▒▒▒▒▒▒▒▒░░░░░░░                                  2 to 4
Cake    ▒▒▒▒▒▒▒░░░░░░░                                                0 to 2
Trifle  ▒▒▒▒▒▒▒░░░░░░░                                                0 to 2

Places they could finish in
              1st            2nd            3rd            4th
Pie     ███████████████                                               1st, set

Jelly                  ███████████████                                2nd, set

Cake                   ░░░░░░░░░░░░░░░▓▓▓▓▓▓▓▓▓▓▓▓▓▓▓▒▒▒▒▒▒▒▒▒▒▒▒▒▒▒▒ 2nd to 4th
                       ╎    ╵ '   ''      · ╵  '          ╎ ╎ '
Trifle                 ░░░░░░░░░░░░░░░▓▓▓▓▓▓▓▓▓▓▓▓▓▓▓▒▒▒▒▒▒▒▒▒▒▒▒▒▒▒▒ 2nd to 4th
                       ╎╎╎     ·    ' ╵                   ╵     ╵
█ set, ▓ there for now, ▒ takes up to half of the points left, ░ takes more

Old Auntie Losa: Firm in places, runny in others. Leaves back on. That
                 thumbprint stays.

Old Auntie Losa: Leaving with 2 points still out? Then we'll never know. Take
                 some bread for the road.
```

Once the contest is buried, each line is one of these:

| Type | For |
|-|-|
| `Ana` | one point, or one vote |
| `Ana 3` | three points |
| `Ana 3, Ben 1` | a whole round as one result |
| `nobody 2` | points that went unclaimed |
| `undo` | taking back the latest result |
| `peek`, or `peek Uncle Joe` | the raw chart, over the aunties' objections |
| `ask` | each auntie's verdict |
| `help` | the roster, and what you can type |
| `quit` | leaving |

The options `--width N` and `--color auto|always|off` override the terminal's width and colors.
NOTES.md has the smaller rules.

### Names

List the contestants as in `Ana, Ben: 3, Table 7`, where a colon gives a starting score. **A name
can't hold a comma,** so `Earth, Wind & Fire` is two contestants. Check the roster, which counts
them and quotes each.

Names are matched without case, by Unicode's default rules, and without characters that show
nothing, such as a zero-width space. A name can't start with "nobody", and `peek 7` is refused,
since either could lose the points of a team whose name was cut short.

### Undoing a slip

`undo` takes back the whole line of the latest result, and another takes back the one before. Its
points go back in the pot, or its sheets are missing again, and it leaves no trace in the feast.

A result has to stay if an auntie nodded at it. It also has to stay if someone has peeked at the raw
chart since, unless it's 0 points from a pot. So **undo a slip before you peek.**

### A quiz by rounds

If every team can score, answer the third question with the rounds that are still to be played, as
in `8 rounds of 10` or `3 rounds of 10, 1 round of 20`. In each round, everyone scores from 0 to its
limit, whatever the others score. In this quiz, Ana is sure to win after two rounds:

    printf 'Quiz\nAna, Ben\n3 rounds of 10\nAna 10, Ben 2\nAna 6\npeek\nBen 3\n' | tmp/main

`Ana 6` is Ana's *sheet* for the open round. Sheets come in any order, one or several to a line. The
round closes only when everyone has one, so a team that has gone home needs a 0. Until then, each
result and `ask` name those whose sheets are missing. A line is refused whole if it has a sheet over
the limit, a second sheet for someone, a name without points, `nobody`, or a sheet after the last
round.

The aunties can nod in mid-round. The feast tells the story by rounds, counting a part-marked one as
it stands, and has a score table for the teams to check their marks.

A refused sheet can move that team's later ones into the wrong round. So if the input isn't a
terminal, and any line was refused after the quiz was buried, the program carries on, and then ends
with exit code 1 and a warning on standard error. That says how many lines were refused, and which
was the first. **Lines that are pasted into a terminal get no such warning,** so read the replies.

## What's proved

`stet prove` proves these for pots and quizzes of any size. They're about the values behind what's
printed.

- An auntie nods once, at the very result after which her answer can't change. The winners and the
  top three that she's given to name are the right ones, and the feast waits for the whole order.
- A wash holds every place that a contestant could still finish in and no other, and covers every
  score that they could reach. No result widens it, and no undo reopens what a recorded peek ruled
  out. The columns that are worked out for a wash cover all of it, however few they are.
- Peeking leaves the scores, the points remaining, the results and the nods as they were.
- A line that's read as a result gives just the points that it says to those whom it names. It
  counts in full if the pot or the open round allows it, and otherwise not at all.
- No two contestants' names compare as the same, and nobody gets two sheets in a round or more than
  its limit.
- An undo restores the numbers from just before the latest result. It's refused exactly when there's
  no result, or a nod or a recorded peek rests on that one. No other line takes a result back.
- During a contest, a line that can't be read, counted or undone is marked as refused, and changes
  nothing.
- The lead changes are just the moments when someone new was in front alone, and the order in which
  a quiz's sheets were typed doesn't alter them. Each of the top three gets their own rosette.

## What's only tested

`stet test --scripts` tries the rest on examples and on generated contests. Small ones are compared
with a slow model that lists every way they could finish.

- Much of reading a line is only tested. That includes telling a command from a result, splitting a
  line into its parts, ignoring case and invisible characters, and reading the opening answers.
- Tests check that an auntie speaks up when she nods, that her sentence has the right names and
  dates, and that a refusal gives the right reason.
- Tests check that each showing of the raw chart is recorded as a peek, and that each wash, bar,
  ribbon, thumbprint and score is drawn where it belongs.
- Tests check the warning and the exit code of a piped quiz.
- A script gives each of several contests of 1,500 pupils 10 seconds to finish.

The made-up contest's script is checked for holding only results and peeks as each line is played.
Adding a result to the scores is proved never to overflow, but the program as a whole isn't proved
free of crashes. Its other indexes and sums are checked as it runs.
