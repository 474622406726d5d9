#!/bin/sh
# Plays the built program, $PROGRAM, and checks its answers and exit codes.
set -eu

printf 'free a1\ngoal b2\nsplit a1 b2\nsign a1\nsign b2\nsplit a1 b2\nwhy a1\n' | "$PROGRAM" > out
grep -qF "Goal: a token on b2. It's certain!" out
grep -qF 'They add up to 0, so the board canceled.' out

code=0
printf 'sign \377\033[2J\n' | "$PROGRAM" > out 2> err || code=$?
[ "$code" = 1 ]
grep -qF "isn't a square" err
if grep -q "$(printf '\033')" err; then echo 'an escape reached the terminal'; exit 1; fi

"$PROGRAM" --help | grep -q usage

# Answers and refusals come out in the order of their lines.
printf 'free a1\nsign a1\njump\nsign b1\n' | "$PROGRAM" > out 2>&1 || true
[ "$(grep -oE '^(Turn .|line 3)' out | tr '\n' ,)" = 'Turn 1,line 3,Turn 2,' ]
