#!/bin/sh
# Steps more than a hundred thousand boards through the built program, and back down to one.
set -eu
. "$(dirname "$0")/blocks.sh"

start=$(corners 1,9)
stir='sign c3
swap b1 g4
split b1 c2
split b4 c5 if a1
swap a1 h8 if d2'

{
  spread 1,9
  echo "$stir"
} > forward

{
  echo "free $start"
  echo "goal $start"
  cat forward
  echo 'look a5'
  echo 'undo'
  sed -n '1!G;h;$p' forward  # The same moves in reverse order.
  echo "why $start"
} > script

# These 30 turns take well under a second, so this only catches a step that's far too slow.
began=$(date +%s)
"$PROGRAM" --seed 1 < script > out
[ $(($(date +%s) - began)) -le 10 ]

grep -qF '262,144 boards, scale 262144.' out
grep -qF 'Turn 20: split a5 b6. 196,608 boards canceled.' out
[ "$(grep -c "It's certain!" out)" = 2 ]
grep -qF 'all the others together' out
tail -n 2 out | grep -qF 'or +1 in lowest terms.'

{ echo "free $start"; spread 1,9; echo boards; } | "$PROGRAM" > out
[ "$(grep -c '<0.1%' out)" = 262144 ]
