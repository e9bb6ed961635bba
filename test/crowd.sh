#!/bin/sh
# Times contests of 1,500 pupils with the built program, $PROGRAM.
set -eu

# Buries the pupils with $1 to come, and types a line for each of them $2 times over. $3 and $4 are
# awk expressions for pupil i's marks and starting score. It fails after 10 seconds of CPU time.
cook() {
  awk 'BEGIN {
    srand(1); n = 1500; print "School"
    for (i = 1; i <= n; i++) printf "Pupil %d: %d, ", i, ('"${4:-0}"')
    print ""; print "'"$1"'"
    for (round = 1; round <= '"$2"'; round++) {
      for (i = 1; i <= n; i++) print "Pupil " i ": " ('"$3"')
    }
  }' > in
  (ulimit -t 10; exec "$PROGRAM" < in > out) || { echo "too slow, or failed: $*"; exit 1; }
}

cook '1 round of 10' 1 'i % 11'
tie=$(tr -s ' \n' ' ' < out | grep -o "It's a tie: [^.]*")
test "$(echo "$tie" | grep -o '[0-9][0-9]*')" = "$(seq 10 11 1500)"
test "$(grep -c ' knew .* after round 1\.$' out)" -eq 3

cook '2 rounds of 10' 2 'i % 11'
grep -qF 'Auntie Mele knew the winner during round 2.' out
grep -qF 'Auntie Sina knew the top three during round 2.' out
grep -qF 'Old Auntie Losa knew the whole order after round 2.' out

# However the marks fall, and wherever the last doubt is, each result has to be quick.
for marks in 'int(rand() * 11)' '0' '10' 'int(i * 10 / n)' '10 - int(i * 10 / n)'; do
  cook '1 round of 10' 1 "$marks"
done

cook '2 rounds of 10' 2 'int(rand() * 11)'
cook '1 round of 1500' 1 'n - i'

# Every place is safe from the start but those of the last two to be marked, who are tied at the
# bottom, in the middle or at the top.
for below in 0 750 1498; do
  for remaining in '1 round of 1' '1500'; do
    cook "$remaining" 1 '1' "i <= 1498 ? 4000 * i : 4000 * $below + 2000"
  done
done
