# The Aunties Say When

A terminal chart tool that cooks a vote or a contest in an earth oven. Name the contestants, say
how many points remain, and type each result as it comes in. Auntie Mele says when the winner is
certain, Auntie Sina the top three, and Old Auntie Losa the whole order. When she nods, the leaves
peel back on a feast of bars, lead changes and ribbons, with a thumbprint for every peek.

Uncover it early and it's runny:

```text
Places they could finish in
               1st        2nd         3rd        4th         5th
Grandkids  ███████████                                                1st, set

Cousins               ▓▓▓▓▓▓▓▓▓▓▓▓░░░░░░░░░░░                         2nd to 3rd
                      ·╎    ' ·          ╎  '
Choir                 ░░░░░░░░░░░░▓▓▓▓▓▓▓▓▓▓▓                         2nd to 3rd
                            '   ╵    '  ·  ╎
Uncles                                       ▓▓▓▓▓▓▓▓▓▓▓▓░░░░░░░░░░░░ 4th to 5th
                                                   ·╵
In-Laws                                      ░░░░░░░░░░░░▓▓▓▓▓▓▓▓▓▓▓▓ 4th to 5th
                                             · ╵  '          ╎ ╎ '
```

## Running it

    stet build                # writes tmp/main
    tmp/main --demo           # a made-up quiz: press Enter to move it along
    tmp/main                  # your own contest

It asks for a title, the contestants (`Ana, Ben: 3, Table 7`, where a colon gives a starting score)
and the points that remain. After that, each line is one of these:

| Type | For |
|-|-|
| `Ana` | one point, or one vote |
| `Ana 3` | three points |
| `Ana 3, Ben 1` | a whole round as one result |
| `nobody 2` | points that went unclaimed |
| `peek`, or `peek Uncle Joe` | the raw chart, over the aunties' objections |
| `ask` | each auntie's verdict |
| `help`, `quit` | |

The lines can be piped in too. `--width N` and `--color auto|always|off` override the terminal.

    printf 'Pudding\nPie, Jelly, Cake\n9\nPie 4\npeek Joe\nJelly 2, Pie 2\n' | tmp/main

The remaining points are one pot, and each can go to anyone or to nobody. Those who are level share
a place. A result can't be taken back. NOTES.md has the smaller rules.

## What's proved

These hold for any number of contestants and any scores, of the numbers behind the chart:

- An auntie has nodded exactly when no finish could change her answer. She nods at the very result
  that makes it so, and the answer stays the same from then on.
- A contestant's wash holds every place that some finish leaves them in, and no other.
- No result ever adds a place to a wash.
- Peeking leaves the scores, the points remaining, the results and the nods as they were.
- A result is refused, and changes nothing, just when it has more points than remain. Otherwise
  each contestant gets exactly their points.

## What's only tested

Reading the typed lines, and all that's printed: the aunties' words and the names in them, how the
washes are drawn and shaded, the range of points on each bar, the mound and the feast. On small
contests, the drawn washes are compared with a list of every possible finish. Freedom from crashes
isn't proved: indexes and arithmetic are checked at run time.
