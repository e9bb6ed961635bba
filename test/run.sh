#!/bin/sh
# Runs a small vote through the built program, $PROGRAM.
set -eu

printf 'Pudding\nTrifle, Pie, Jelly, Cake\n5\nPie 3\n' | "$PROGRAM" > out
grep -qF 'When! The winner is Pie.' out

"$PROGRAM" --help | grep -q usage

yes '' | "$PROGRAM" --demo > out
grep -qF 'F E A S T' out
