# A Game of Interfering Boards

A terminal puzzle for getting a feel for how interference differs from ordinary chance. You move
tokens with swaps, sign changes and splits. The game is in many boards at once, each with a signed
whole-number weight, and a board's chance is its weight squared over a shared scale. When two ways
of reaching a board have opposite weights, they cancel. Your job is to make the goal certain.

    stet build
    tmp/main

It starts on the first of seven puzzles. Type a move or its number, or `help` for the rules.

| Type | To |
|-|-|
| `split a1 b2` | Send a token to all four corners of that rectangle. Where it stays, its weight is negated. You can also name any four squares |
| `swap a1 b1` | Move a token to the other square |
| `sign a1` | Negate the weight of each board with a token there |
| `sign a1 if c1` | Make any move depend on tokens elsewhere |
| `look a1` | See whether there's a token, and keep just the boards that agree |
| `why a1 c1` | List the histories of the board with just those tokens, even if it canceled |
| `boards`, `show` | List every board, or draw the odds again |
| `undo`, `restart` | Take back a turn, or all of them |
| `puzzles`, `puzzle 3`, `next` | Choose a puzzle |
| `free a1 c1`, `goal b2 not c1` | Play freely on 8 by 8 squares, and set your own goal |

A move acts on the boards that have exactly one token on its squares, and is its own inverse.

The game also reads a script, in which `#` starts a comment. `--seed N` makes its looks repeat.

    printf 'free a1\nsplit a1 b2\nsplit a1 b2\nwhy b2\n' | tmp/main

That ends with:

    Turn 2: split a1 b2. 3 boards canceled: b1, a2, b2.
    Odds                    If that split had been a die roll
      2      .      .         2    25%    25%
      1   100%      .         1    25%    25%
             a      b                a      b
    1 board, scale 1
      +1          |++++++++  100%  a1

    Histories of b2, as of turn 2:
      -1  a1 stays (-), a1 to b2
      +1  a1 to b1, b1 to b2
      +1  a1 to a2, a2 to b2
      -1  a1 to b2, b2 stays (-)
    They add up to 0, so the board canceled.

It exits with 1 if a line of a script was refused, and with 2 for a bad option, or if it can't read
or write.

With 262,144 boards, a turn takes 2 to 8 ms, including its odds. The loops that do that are in
src/branches.stet and src/odds.stet.

## What's proved
- The squared weights always add up to the scale, so the chances add up to exactly one. The scale is
  summed afresh after a split or a look, so this doesn't show that their weights are right.
- A move that overflows leaves the boards, the scale and the list of turns as they were.
- After a look, every board that's left agrees with what was seen, and none that agrees is lost.
- The test for a certain goal passes just when every listed board meets the goal.
- For one token's four weights, a split keeps their total chance, and a second split restores their
  proportions. Finding which boards' weights go together is only tested.

## What's only tested
Generated games are compared with a plain version of the rules, in src/plain.tests. That covers:
- the weights after each move and look, that the list is sorted, and that canceled boards are gone
- that a move followed by its inverse restores the state, right up to the point of overflow
- that a move is refused only if it would overflow
- each square's odds, the die's odds, and the histories and their sums

Other tests check that a look is random in the right proportions, that each puzzle's par is the
fewest moves that solve it, and what's printed. Arithmetic and indexes that the compiler couldn't
prove safe are checked as the program runs.
