# A Game of Interfering Boards

A terminal puzzle for getting a feel for how interference differs from ordinary chance. You move
tokens with swaps, sign changes and splits. The game is in many boards at once, each with a signed
whole-number weight, and a board's chance is its weight squared over a shared scale. When two ways
of reaching a board have opposite weights, they cancel. Your job is to make the goal certain.

    stet build
    tmp/main

It starts on the first of seven puzzles. Type a move or its number, or `help` for the rules.

| Type | To |
|-|-|
| `split a1 b2` | Send a token to all four corners of that rectangle. Where it stays, its weight is negated. You can also name any four squares |
| `swap a1 b1` | Move a token to the other square |
| `sign a1` | Negate the weight of each board with a token there |
| `sign a1 if c1` | Make any move depend on tokens elsewhere |
| `look a1` | See whether there's a token, and keep just the boards that agree |
| `why a1 c1` | List the histories of the board with just those tokens, even if it canceled |
| `boards`, `show` | List every board, or draw the odds again |
| `undo`, `restart` | Take back a turn, or all of them |
| `puzzles`, `puzzle 3`, `next` | Choose a puzzle |
| `free a1 c1`, `goal b2 not c1` | Play freely on 8 by 8 squares, and set your own goal |

A move acts on the boards that have exactly one token on its squares, and is its own inverse.

The game also reads a script, in which `#` starts a comment. `--seed N` makes its looks repeat.

    printf 'free a1\nsplit a1 b2\nsplit a1 b2\nwhy b2\n' | tmp/main

That ends with:

    Turn 2: split a1 b2. 3 boards canceled: b1, a2, b2.
    Odds                    If that split had been a die roll
      2      .      .         2    25%    25%
      1   100%      .         1    25%    25%
             a      b                a      b
    1 board, scale 1
      +1          |++++++++  100%  a1

    Histories of b2, as of turn 2:
      -1  a1 stays (-), a1 to b2
      +1  a1 to b1, b1 to b2
      +1  a1 to a2, a2 to b2
      -1  a1 to b2, b2 stays (-)
    They add up to 0, so the board canceled.

It exits with 1 if a line of a script was refused, and with 2 for a bad option, or if it can't read
or write.

## Speed
With 262,144 boards, a turn takes about a tenth of a millisecond, including its odds, and a whole
game fits in 5 to 7 MB. It takes up to about a millisecond if the tokens have roamed so freely that
the boards have no regularity. bench/load.py writes scripts to time it on.

- The sorted list is stored as runs of boards with the same high squares, and runs share their low
  ones (src/layout.stet). A move finds which boards meet once for each such pattern
  (src/plans.stet), and then changes the weights in place (src/branches.stet).
- The odds are updated from just the boards that a move acts on (src/totals.stet, src/sums.stet).
- `why` reads a record of which boards there were at each split, and only rewinds the game if that
  record has grown too large to keep (src/past.stet).

## What's proved
- A move that overflows leaves the boards, their weights, the scale and the number of turns as they
  were. That it leaves the odds alone is only tested, and so is the code that reads the boards out.
- For one token's four weights, a split keeps their total chance, and a second split restores them,
  if they add up to an even number as they're stored. That they do in every split that isn't refused
  is only tested, and so is finding which boards' weights go together.

## What's only tested
Generated games are compared with plain versions, in src/plain.tests, src/plain_histories.tests and
src/listing.tests. That covers:
- that the squared weights add up to the scale, so that the chances add up to exactly one
- the weights after each move, that the list is sorted, and that canceled boards are gone
- that a look keeps just the boards that agree with what was seen
- that a move followed by its inverse restores the state, right up to the point of overflow
- that a move is refused only if it would overflow
- each square's odds, the die's odds, the goal's chance, and that it's certain just when every board
  meets it
- the histories and their sums, and the list of boards

Other tests check that a look is random in the right proportions, that each puzzle's par is the
fewest moves that solve it, and what's printed, including two whole games at 262,144 boards.
Arithmetic and indexes that the compiler couldn't prove safe are checked as the program runs.
