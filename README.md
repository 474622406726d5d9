# A Game of Interfering Boards

A terminal puzzle for getting a feel for how interference differs from ordinary chance. You move
tokens with swaps, sign changes and splits. The game is in many boards at once, each with a signed
whole-number weight, and a board's chance is its weight squared over a shared scale. When two ways
of reaching a board have opposite weights, they cancel. Your job is to make the goal certain.

    stet build
    tmp/main

It starts on the first of seven puzzles. Type a move or its number, or `help` for the rules. A
puzzle allows only its listed moves, and any look.

| Type | To |
|-|-|
| `split a1 b2` | Send a token to all four corners of that rectangle. Where it stays, its weight is negated. You can also name any four squares |
| `swap a1 b1` | Move a token to the other square |
| `sign a1` | Negate the weight of each board with a token there |
| `sign a1 if c1` | Make any move depend on tokens elsewhere |
| `look a1` | See whether there's a token, and keep just the boards that agree |
| `look a1 token`, `look a1 empty` | Choose what the look sees |
| `why a1 c1` | List the histories of the board with just those tokens. If it's gone, explain the latest split, look or swap that removed it |
| `compare` | Work out every way your turns could go, and the same with dice |
| `boards`, `show` | List every board, or draw the odds again and list a puzzle's moves |
| `undo`, `restart` | Take back a turn, or all of them |
| `puzzles`, `puzzle 3`, `next` | Choose a puzzle |
| `free a1 c1`, `goal b2 not c1` | Play freely on 8 by 8 squares, and set your own goal |

A move acts on the boards that have exactly one token on its squares, and is its own inverse.

A game can have up to 4,194,304 boards, not counting those that canceled. A split that would leave
more is refused, as is one that would overflow the weights. That takes no turn, and you play on.

The game also reads a script, in which `#` starts a comment. `--seed N` makes its looks repeat.

    printf 'free a1\nsplit a1 b2\nsplit a1 b2\nwhy b2\n' | tmp/main

That ends with:

    Turn 2: split a1 b2. 3 boards canceled: b1, a2, b2.
    Odds                    If that split had been a die roll
      2      .      .         2    25%    25%
      1   100%      .         1    25%    25%
             a      b                a      b
    1 board, scale 1
      +1          |++++++++  100%  a1

    Histories of b2, as of turn 2:
      -1  a1 stays (-), a1 to b2
      +1  a1 to b1, b1 to b2
      +1  a1 to a2, a2 to b2
      -1  a1 to b2, b2 stays (-)
    They add up to 0, so the board canceled.

It exits with 1 if a line of a script was refused, and with 2 for a bad option, or if it can't read
a line or write an answer. If memory runs out it exits with 102, unless the system ends it first.

## Choosing what a look sees
`look b1` is random. To follow one outcome, add `token` or `empty`, in a puzzle or in free play. The
look sees what you named, keeps just the boards that agree, and reports the chance that an ordinary
look had of seeing it. After `free a1` and `split a1 b2`, the two answers would begin:

    Turn 2: look b1 token. There's a token (a chance of 25%).
    Turn 2: look b1 empty. It's empty (a chance of 75%).

From then on it counts as an ordinary look that saw the same thing: for `undo`, `why`, `compare`,
and whether a puzzle is solved. Choosing draws nothing at random, so a chosen look that you undo
doesn't change what later looks see under `--seed`.

You can choose anything that has a chance, however small. If no board agrees, the look is refused
and takes no turn. That includes some outcomes that `compare` lists, since only dice allow them.

## Comparing with ordinary chance
`compare` works out exactly what would happen if you repeated your turns from the starting board,
making the same moves and looks whatever you saw. A puzzle's opening counts, and undone and refused
turns don't. Each chance is given by the game's rules, and then *with dice*: a split sends the token
to each of its four squares with chance 1/4, signs do nothing, and nothing cancels. Comparing takes
no turn, and changes nothing.

After `free a1`, `goal a1`, `split a1 b2`, `look b1` (empty) and `split a1 b2`, it prints:

    Repeating 3 turns from the start:
    Over all runs           If every split were a die roll
      2  12.5%  12.5%         2    25%    25%
      1  62.5%  12.5%         1    25%    25%
             a      b                a      b
      Chance    Dice    Goal    Dice  Seen
         75%     75%     75%     25%  b1 empty (this game)
         25%     25%     25%     25%  b1 token
    Goal: a token on a1. Its chance is 62.5%, or 25% with dice.

Without the look the goal would be certain, so that's what looking cost.

An *outcome* is what all the looks saw, in order. The grids and the last line cover all outcomes,
which never interfere. If there was a look, the table has a row for each outcome that dice allow,
with its two chances and then the goal's, given that outcome, or `-` if it can't happen. Yours comes
first, and then the likeliest. After 16 rows, the others are pooled.

A game can't be compared if it has more than 60 splits, or if dice would make more than 4,194,304
boards after any turn, counting a board once for each outcome that allows it. Nothing cancels with
dice, so that can be far more than your own game has.

## Speed
These are rough figures from a few games. Yours may take longer, depending on the game and the
machine.

With 262,144 boards, a turn takes about a tenth of a millisecond, including its odds, and the game
fits in 5 to 7 MB. Each look that rules out some boards adds 2 MB, which is kept for undo.

If the tokens have roamed so freely that the boards have no regularity, a turn usually takes 1 or
2 ms and now and then about 60, the game takes about 60 MB, and `why` takes roughly 1 or 2 seconds
for each thousand turns. bench/load.py writes scripts to time it on.

At the limit of 4,194,304 boards, a regular game takes 35 to 170 MB and about 10 ms for a split.
Games that roamed there for a few hundred turns took about 470 MB, roughly half a second to a second
for their slowest turns, and 4 to 8 seconds for `why`. A look that rules out some boards then keeps
32 MB or more, and undo has no limit, so enough of those can still use up the memory.

`compare` repeats every turn on all the boards that dice would make. For 100 turns with 262,144 of
them, it takes about a quarter of a second and 40 MB. At its limit, 100 turns have taken roughly 10
to 18 seconds and 600 MB, and each further look adds about 30 ms.

`compare` takes longer with every turn, however few boards you have. Split each of 11 tokens twice
in a block of its own, and then make 1,000 swaps: you have one board, but `compare` takes about 10
seconds. Ctrl-C doesn't just stop the comparison. It ends the game, and nothing is saved.

- The sorted list is stored as runs of boards with the same high squares, and runs share their low
  ones (src/layout.stet). A move finds which boards meet once for each such pattern
  (src/plans.stet), and then changes the weights in place (src/branches.stet).
- The odds are updated from just the boards that a move acts on (src/totals.stet, src/sums.stet).
- `why` reads a record of which boards there were at each split, and only rewinds the game if that
  record has grown too large to keep (src/past.stet).
- `compare` has an unsorted list of its own, for all the outcomes at once (src/repeats.stet).

## What's proved
These rules are proved for every game, of any size. They're about the exact numbers that the game
works out, before any is rounded or printed.

Boards and moves:
- Every move gives every board the weight that the rules say.
- The chances of all the boards add up to exactly one. The number of boards, each square's odds and
  the goal's chance always match the boards.
- The game keeps each board once, in order. One that canceled has no weight, and isn't counted.
- A move followed by its inverse restores the boards, their weights, the scale and the odds. So does
  undoing any run of moves and looks. Neither can overflow.
- A board's weight after a turn is the sum of what the turn brought to it, divided by a factor
  that's the same for all boards, and is recorded. What `why` makes of that is only tested.

Looks, goals and puzzles:
- A look leaves just the boards that agree with what was seen, with their weights in the same
  proportions. The chance that it gives for seeing that is exact.
- A chosen look sees what you named, and is refused just when no board agrees. It leaves the very
  same boards, weights, scale and turns as an ordinary look that saw the same thing.
- Only a look that isn't chosen draws at random. No other command changes the draws that are to
  come, whether it's answered or refused.
- A goal is judged certain just when every board meets it.
- A puzzle is only called solved if its goal is certain, and none of your looks could have gone the
  other way. Looks that you undid don't count.
- In a puzzle, `show` always ends with the list of moves, even once the goal is certain. That the
  list names every move is only tested.

Commands and limits:
- A move, a look or an undo that's answered does just that to the boards, and a command that only
  asks, such as `why`, changes no weight. Free play starts on the board that you named.
- A refused command leaves the boards, the odds, the goal, the turns and the histories as they were.
- Only a split can overflow the weights, and only once the scale is above 2^118. That it's refused
  just when the scale would pass 2^120 is only tested.
- A game never has more than 4,194,304 boards. A move is refused for their number just when it's a
  split that would leave more, and doesn't overflow the weights too.

Comparing:
- The chances of all the outcomes add up to exactly one, by the game's rules and with dice. So do
  those of the table's rows.
- By the game's rules, the chance in your own row is the product of your looks' chances, and the
  goal's chance there is the one that it has in your game.
- Comparing changes nothing at all, answered or refused. It's refused for its splits just when there
  are more than 60.

The proofs leave these to the tests:
- reading what you type, and printing every answer, including that the printed list of boards is in
  order and leaves out those that canceled
- that a move or `undo` isn't refused for some other reason, so that you can undo back to the start
- that the game remembers the goal that you set, and the board that `restart` goes back to
- a puzzle's opening, which moves it allows, and that you're told when you have solved it

They also don't show that the game never panics or hangs, only that a turn which ends is right.

src/model.stet gives the rules plainly, with a weight for every possible board. The claims to read
are in src/session.stet, src/game.stet, src/promises.stet, src/state.stet, src/comparison.stet and
src/repeats.stet, and the reasons are in src/proofs/.

## What's checked as it runs
A failed check ends the game with a panic.
- A board's histories add up to its weight, whenever they're all listed. Otherwise the sum of the
  others is found by subtraction.
- What a random look saw was possible, and the scale that any look leaves is at most 2^120.
- A move that's made in place has room for every board that it reaches, and a list that's rebuilt
  has as many boards as were counted.
- In a comparison, dice allow your own outcome, and each outcome that gets a row has a board.
- Arithmetic and indexes that the compiler couldn't prove safe.

## What's only tested
Generated games are compared with plain versions, in src/plain.tests, src/plain_histories.tests,
src/why_command.tests, src/plain_repeats.tests and src/listing.tests. Those are written apart from
the model, so they test its rules too.
src/long_games.tests takes regular and irregular lists of up to about a thousand boards to overflow,
and then undoes every turn, and src/board_limit.tests plays at 4,194,304 boards. Only these tests
cover:
- that the weights have no odd factor in common, so that they're in lowest terms, and that they
  overflow only if the scale would then be above 2^120
- the die's odds, and which boards are said to have canceled
- which histories `why` lists, and the sums that it works out from the turns' factors
- which turn `why` names for a board that's gone, and what it says that a swap made of it
- in a comparison, each chance with dice, the other outcomes' chances, the grids and the last line
- which outcomes get a row, their order and their sightings, and the refusal for too many boards
- the printed list of boards, and how percentages are rounded

Other tests check that a look is random in the right proportions, that one which rules nothing out
doesn't copy the boards, that each puzzle's par is the fewest moves that solve it, and what's
printed, including two whole games at 262,144 boards and the refusals at the limit.
src/chosen_looks.tests checks that choosing what each look saw changes no later answer.
test/compare.sh compares games at 262,144 boards, at the limit and just past it.
