# A Game of Interfering Boards

This is a terminal puzzle for someone who is teaching herself quantum mechanics, and wants to feel
how interference differs from ordinary chance.

You move tokens on a board, and some moves send a token to several squares at once. The game is then
in many boards at the same time. Each has a weight, which is a whole number with a sign, and its
chance is that weight squared over a scale that they all share. When two ways of reaching a board
have opposite weights they cancel, which chances never do. Your job is to make the goal certain.

## How to play
Build the game and start it:

    stet build
    tmp/main

It begins with the first of seven puzzles. Type a move or its number, or `help` for the rules. A
puzzle allows only its listed moves, and any look. You solve it by making its goal certain, without
a look that could have gone the other way. Its *par* is the fewest moves that do so.

| Type | To |
|-|-|
| `split a1 b2` | Send a token to all four corners of that rectangle. Where it stays, its weight is negated. You can also name any four squares. |
| `swap a1 b1` | Move a token to the other square. |
| `sign a1` | Negate the weight of each board with a token there. |
| `sign a1 if c1` | Make any move depend on tokens elsewhere. |
| `look a1` | See whether there's a token, at random, and keep just the boards that agree. |
| `look a1 token`, `look a1 empty` | Choose what the look sees. |
| `why a1 c1` | List the histories of the board with just those tokens, or say which turn removed it. |
| `compare` | Work out every way your turns could go, and the same with dice. |
| `boards` | List every board. |
| `show` | Draw the odds again, and list a puzzle's moves. |
| `undo`, `restart` | Take back a turn, or all of them. |
| `puzzles`, `puzzle 3`, `next` | Choose a puzzle. |
| `free a1 c1`, `goal b2 not c1` | Play freely on 8 by 8 squares, and set your own goal. |
| `quit` | Leave the game. Nothing is saved. |

A move acts on the boards that have exactly one token on its squares. Making it twice undoes it.

### An example
The game can also read its commands from a script. This one splits a token twice, and then asks why
it can't be on b2:

    printf 'free a1\nsplit a1 b2\nsplit a1 b2\nwhy b2\n' | tmp/main

The output ends with:

    Turn 2: split a1 b2. 3 boards canceled: b1, a2, b2.
    Odds                    If that split had been a die roll
      2      .      .         2    25%    25%
      1   100%      .         1    25%    25%
             a      b                a      b
    1 board, scale 1
      +1          |++++++++  100%  a1

    Histories of b2, as of turn 2:
      -1  a1 stays (-), a1 to b2
      +1  a1 to b1, b1 to b2
      +1  a1 to a2, a2 to b2
      -1  a1 to b2, b2 stays (-)
    They add up to 0, so the board canceled.

A die would have left the token anywhere. Here it's certain to be back on a1, because the four ways
of reaching each other square cancel.

### Choosing what a look sees
To follow one outcome of a look, add `token` or `empty`. The look reports the chance that an
ordinary one had of seeing the same. From then on it counts as an ordinary look for `undo`, `why`,
`compare`, and whether a puzzle is solved.

You can choose anything that has a chance, however small. If no board agrees, the look is refused.
That includes some outcomes that `compare` lists, since only dice allow them.

### Comparing with ordinary chance
`compare` works out exactly what would happen if you repeated your turns from the starting board,
making the same moves and looks whatever you saw. A puzzle's opening counts, and undone and refused
turns don't. Each chance is given by the game's rules, and then *with dice*: a split sends the token
to each of its four squares with chance 1/4, signs do nothing, and nothing cancels.

This script takes a look between the two splits of the example above:

    printf 'free a1\ngoal a1\nsplit a1 b2\nlook b1 empty\nsplit a1 b2\ncompare\n' | tmp/main

The output ends with:

    Repeating 3 turns from the start:
    Over all runs           If every split were a die roll
      2  12.5%  12.5%         2    25%    25%
      1  62.5%  12.5%         1    25%    25%
             a      b                a      b
      Chance    Dice    Goal    Dice  Seen
         75%     75%     75%     25%  b1 empty (this game)
         25%     25%     25%     25%  b1 token
    Goal: a token on a1. Its chance is 62.5%, or 25% with dice.

Without the look the goal would be certain, so that's what looking cost.

An *outcome* is what all the looks saw, in order. The grids and the last line cover all outcomes,
which never interfere. If there was a look, the table has a row for each outcome that dice allow.
A row gives the outcome's two chances and then the goal's, given that outcome, or `-` if it can't
happen. Yours comes first, and then the likeliest. After 16 rows, the others are pooled.

### Scripts
In a script, `#` starts a comment. The option `--seed N` makes the looks repeat.

The game exits with 1 if a line of a script was refused. It exits with 2 for a bad option, or if it
can't read a line or write an answer. If memory runs out it exits with 102, unless the system ends
it first.

## Limits
If a command would pass a limit, it's refused and takes no turn, and you play on.
- A game can have up to 4,194,304 boards, not counting those that canceled.
- The weights are kept in lowest terms, and they *overflow* if the scale would then be above 2^120.
- A game can't be compared if it has more than 60 splits, or if dice would make more than 4,194,304
  boards after any turn, counting a board once for each outcome that allows it. That can be far more
  boards than your own game has.

You can always undo back to the start. Each look that rules out some boards keeps the old ones for
that, so enough such looks in a large game can use up the memory.

## Speed
These are rough figures from a few games, so yours may take longer. A game is *regular* while each
token keeps to a few squares of its own, and *roaming* once they have wandered freely.

| Game | A turn | `why` | Memory | Kept by a look, for undo |
|-|-|-|-|-|
| 262,144 boards, regular | 0.1 ms | | 5 to 7 MB | 2 MB |
| 262,144 boards, roaming | 1 or 2 ms, and now and then 60 | 1 or 2 seconds for each thousand turns | 60 MB | 2 MB |
| 4,194,304 boards, regular | 10 ms for a split | | 35 to 170 MB | 32 MB or more |
| 4,194,304 boards, roaming for a few hundred turns | 0.5 to 1 second at the slowest | 4 to 8 seconds | 470 MB | 32 MB or more |

Comparing 100 turns takes about a quarter of a second and 40 MB if dice would make 262,144 boards.
At the limit it takes roughly 10 to 18 seconds and 600 MB, and each further look adds about 30 ms.

**`compare` takes longer with every turn, however few boards you have.** Split each of 11 tokens
twice in a block of its own, and then make 1,000 swaps: you have one board, but `compare` takes
about 10 seconds. Ctrl-C doesn't just stop the comparison. It ends the game, and you lose it.

## What's proved
These rules are proved for every game, of any size. They're about the exact numbers that the game
works out, before any is rounded or printed. They show that a turn which ends is right, but not that
the game never panics or hangs.

Boards and moves:
- Every move gives every board the weight that the rules say.
- The chances of all the boards add up to exactly one. The number of boards, each square's odds and
  the goal's chance always match the boards.
- The game keeps each board once, in order. One that canceled has no weight, and isn't counted.
- A move followed by its inverse restores the boards, their weights, the scale and the odds. So does
  undoing any run of moves and looks. Neither can overflow.
- A board's weight after a turn is the sum of what the turn brought to it, divided by a factor
  that's the same for all boards, and is recorded.

Looks, goals and puzzles:
- A look leaves just the boards that agree with what was seen, with their weights in the same
  proportions. The chance that it gives for seeing that is exact.
- A chosen look sees what you named, and is refused just when no board agrees. It leaves the very
  same boards, weights, scale and turns as an ordinary look that saw the same thing.
- Only a look that isn't chosen draws at random. No other command changes the draws that are to
  come, whether it's answered or refused.
- A goal is judged certain just when every board meets it.
- A puzzle is only called solved if its goal is certain, and none of your looks could have gone the
  other way. Looks that you undid don't count.
- In a puzzle, `show` always ends with the list of moves, even once the goal is certain.

Commands and limits:
- A move, a look or an undo that's answered does just that to the boards, and a command that only
  asks, such as `why`, changes no weight. Free play starts on the board that you named.
- A refused command leaves the boards, the odds, the goal, the turns and the histories as they were.
- Only a split can overflow the weights, and only once the scale is above 2^118.
- A game never passes the limit on boards. A move is refused for their number just when it's a split
  that would leave too many, and doesn't overflow the weights too.

Comparing:
- The chances of all the outcomes add up to exactly one, by the game's rules and with dice. So do
  those of the table's rows.
- By the game's rules, the chance in your own row is the product of your looks' chances, and the
  goal's chance there is the one that it has in your game.
- Comparing changes nothing at all, answered or refused. It's refused for its splits just when there
  are more than 60.

## What's checked as it runs
The game checks these things each time, and ends with a panic if one is false.
- A board's histories add up to its weight, whenever they're all listed. Otherwise the sum of the
  others is found by subtraction.
- What a random look saw was possible, and the scale that any look leaves is at most 2^120.
- A move that's made in place has room for every board that it reaches, and a list that's rebuilt
  has as many boards as were counted.
- In a comparison, dice allow your own outcome, and each outcome that gets a row has a board.
- Any arithmetic or index that the compiler couldn't prove safe is in range.

## What's only tested
The tests play generated games beside plain versions of the rules, which were written apart from the
proofs. They also play games up to each limit, and at 262,144 boards. Only they show these things:
- What you type is read correctly, and every answer is printed correctly. The printed list of boards
  is in order and leaves out those that canceled, and percentages are rounded properly.
- The weights have no odd factor in common, and overflow just when the scale would pass 2^120.
- A move or `undo` is never refused for some other reason.
- The die's odds are right, and so are the boards that are said to have canceled.
- A look is random in the right proportions, and one that rules nothing out doesn't copy the boards.
  Choosing what each look saw changes no later answer.
- `why` lists the right histories with the right sums. For a board that's gone, it names the right
  turn, and the board that a swap made of it.
- The game remembers the goal that you set, and the board that `restart` goes back to.
- Each puzzle has the right opening and par, allows just its own moves and lists them all, and tells
  you when you have solved it.
- In a comparison, the chances with dice, the other outcomes' chances, the grids and the last line
  are right. So are the rows that are chosen, their order and their sightings, and the refusal for
  too many boards.

AGENTS.md says where to find the code, the claims and the tests.
