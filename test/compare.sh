#!/bin/sh
# Compares large games in the built program, up to the limit on boards and just past it.
set -eu
. "$(dirname "$0")/blocks.sh"

start="free $(corners 1,12)"
repeat() { count=$1; shift; for _ in $(seq "$count"); do printf '%s\n' "$@"; done; }

refused_at() {
  code=0
  "$PROGRAM" --seed 1 < script > out 2> err || code=$?
  [ "$code" = 1 ]
  echo "line $1: Dice would make more than 4,194,304 boards, so the game can't be compared." | cmp - err
}

# Her own game has a quarter of the boards that dice would make.
{ echo "$start"; spread 1; spread 1,11; echo compare; spread 12; echo compare; } > script
refused_at 16
grep -A 16 -xF 'Repeating 12 turns from the start:' out | grep '^  1' > rows
cmp - rows <<'END'
  1   100%      .    25%    25%    25%    25%    25%    25%
  1    25%    25%    25%    25%    25%    25%    25%    25%
END

# A board counts once for each of the eight outcomes.
{
  echo "$start"
  repeat 3 'split a1 b2' 'look a1'
  spread 1,10
  printf '%s\n' compare undo undo compare
} > script
refused_at 18
grep -A 7 -F '(this game)' out > table
cmp - table <<'END'
   42.2%   14.1%  a1 empty, a1 token, a1 empty (this game)
   14.1%   14.1%  a1 empty, a1 empty, a1 token
   14.1%    4.7%  a1 token, a1 empty, a1 token
   14.1%    4.7%  a1 empty, a1 token, a1 token
    4.7%   42.2%  a1 empty, a1 empty, a1 empty
    4.7%   14.1%  a1 token, a1 empty, a1 empty
    4.7%    4.7%  a1 token, a1 token, a1 empty
    1.6%    1.6%  a1 token, a1 token, a1 token
END

# Each of these has 100 turns and 262,144 boards: first in one outcome, and then one in each. They
# take well under a second together, so this only catches a comparison that's far too slow.
{
  printf '%s\n' "$start" 'goal a1'
  spread 1,9
  repeat 17 'split a1 b2' 'swap c1 d2 if e1' 'split c1 d2' 'sign e1' 'split e1 f2'
  repeat 6 'swap a3 b4'
  printf '%s\n' compare restart
  spread 1,9
  printf 'look %s\n' a1 b1 a2 c1 d1 c2 e1 f1 e2 g1 h1 g2 a3 b3 a4 c3 d3 c4 e3 f3 e4 g3 h3 g4 a5 b5 a6
  repeat 32 'swap a1 b1' 'look a1'
  echo compare
} > script
began=$(date +%s)
"$PROGRAM" --seed 1 < script > out
[ $(($(date +%s) - began)) -le 10 ]

[ "$(grep -cF 'Repeating 100 turns from the start:' out)" = 2 ]
grep -qxF 'Goal: a token on a1. Its chance is 100%, or 25% with dice.' out
[ "$(grep -c '^   <0.1%   <0.1%' out)" = 16 ]
grep -qxF '  >99.9%  >99.9%     25%     25%  all the others together' out
