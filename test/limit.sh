#!/bin/sh
# Splits sixteen tokens in the built program, which refuses the last five, and plays on at the limit.
set -eu
. "$(dirname "$0")/blocks.sh"

start=$(corners 1,16)

{
  echo "free $start"
  spread 1,16
  printf '%s\n' 'split a1 b2' 'split g5 h6' 'look c1' 'undo' "why $start"
} > script

code=0
"$PROGRAM" --seed 1 < script > out 2> err || code=$?
[ "$code" = 1 ]

for line in 13 14 15 16 17; do
  echo "line $line: That would leave more than 4,194,304 boards, so the move is refused."
done | cmp - err

grep -qF 'Turn 12: split a1 b2. 3,145,728 boards canceled.' out
grep -qF 'Turn 14 is undone.' out
[ "$(grep -cF '4,194,304 boards, scale 4194304.' out)" = 3 ]
grep -qF 'They add up to -4, or -1 in lowest terms.' out

# A look can be chosen at the limit too, unless no board agrees with it.
{
  echo "free $start"
  spread 1,11
  printf '%s\n' 'look c1 token' 'undo' 'look h8 token' 'look c1 empty'
} > script

code=0
"$PROGRAM" < script > out 2> err || code=$?
[ "$code" = 1 ]
echo "line 15: No board has a token on h8, so a look can't see one." | cmp - err

grep -E '^Turn|boards, scale' out | tail -n 6 > turns
cmp - turns <<'END'
Turn 12: look c1 token. There's a token (a chance of 25%).
1,048,576 boards, scale 1048576. Type boards to list them.
Turn 12 is undone.
4,194,304 boards, scale 4194304. Type boards to list them.
Turn 12: look c1 empty. It's empty (a chance of 75%).
3,145,728 boards, scale 3145728. Type boards to list them.
END

# At the limit, why finds a swap that's hundreds of turns back.
others=$(corners 2,16)
{
  echo "free $start"
  spread 1,11
  echo 'swap a1 h8 if c1'
  for _ in $(seq 200); do echo 'sign h8'; done
  echo "why $start"
} | "$PROGRAM" > out
grep -qxF "The swap at turn 12 turned a1 $others into $others h8." out
