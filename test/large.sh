#!/bin/sh
# Cooks six large contests with the built program, $PROGRAM: a pot and a quiz that are very long,
# two that are very crowded, and two in which every result is undone.
set -eu

# 30,001 single votes. Ana's 15,001st, which is the last of all, is the first that can't be matched.
awk 'BEGIN {
  print "Long"; print "Ana, Ben"; print 30001
  for (vote = 0; vote < 30001; vote++) {
    if (vote % 5000 == 0) print "peek"
    print (vote % 2 ? "Ben" : "Ana")
  }
}' | "$PROGRAM" > out
grep -qF 'Auntie Mele knew the winner after result 30001, with 0 points out.' out
grep -q '^2nd Ben .* 15,000$' out

# 500 contestants, where each gets twice their number and one point is never counted.
awk 'BEGIN {
  print "Crowded"
  for (who = 1; who <= 500; who++) printf "Table %d, ", who
  print ""; print 500 * 501 + 1
  for (who = 1; who <= 500; who++) {
    if (who % 250 == 0) print "peek"
    print "Table " who ": " 2 * who
  }
}' | "$PROGRAM" --width 120 > out
grep -qF 'Old Auntie Losa knew the whole order after result 500, with 1 point out.' out
grep -q '^500th Table 1  .* 2$' out

# 10,000 rounds with limits that alternate, in which Ana is one point ahead after the first.
awk 'BEGIN {
  print "Long quiz"; print "Ana, Ben"
  for (round = 1; round < 10000; round++) printf "1 round of %d, ", 5 + round % 2
  print "1 round of 5"
  for (round = 1; round <= 10000; round++) {
    print "Ben 3"
    if (round % 5000 == 0) print "peek"
    print "Ana " (round == 1 ? 4 : 3)
  }
}' | "$PROGRAM" > out
grep -qF 'Auntie Mele knew the winner after round 10000.' out
test "$(grep -o ' R[0-9][0-9]*' out | wc -l)" -eq 10000

# 500 teams in two rounds, with the sheets marked from the best team down.
awk 'BEGIN {
  print "Crowded quiz"
  for (who = 1; who <= 500; who++) printf "Table %d, ", who
  print ""; print "1 round of 1000, 1 round of 2"
  for (round = 1; round <= 2; round++) {
    for (who = 500; who >= 1; who--) {
      if (who % 250 == 0) print "peek"
      print "Table " who ": " (round == 1 ? 2 * who : 1)
    }
  }
}' | "$PROGRAM" --width 120 > out
grep -qF 'Old Auntie Losa knew the whole order during round 2.' out
grep -q '^Table 1  *2  *-  *2$' out

# 20,000 results are all undone, from a pot and from a quiz, and one more undo is refused.
for remaining in '30000' '10000 rounds of 1, 1 round of 20000'; do
  code=0
  awk -v remaining="$remaining" 'BEGIN {
    print "Long slip"; print "Ana, Ben"; print remaining
    for (result = 0; result < 20000; result++) print (result % 2 ? "Ben 1" : "Ana 1")
    for (result = 0; result <= 20000; result++) print "undo"
    print "peek"
  }' | "$PROGRAM" > out 2> warning || code=$?
  if [ "$remaining" = 30000 ]; then
    test "$code" -eq 0
    test ! -s warning
  else
    test "$code" -eq 1
    grep -qF '1 line was refused, and the first was line 40004.' warning
  fi

  test "$(grep -c 'has come out' out)" -eq 20000
  grep -qF "There's no result to take back" out
  test "$(grep -c ' 0 to 30,000$' out)" -eq 2
done
