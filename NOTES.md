# Notes

## Rules that must always hold
1. The chances of all boards add up to exactly one.
2. A move followed by its inverse is never refused, and puts back the very same boards, weights and
   scale.
3. Each board is listed once, in order. A board whose weights cancel is never counted or shown, even
   while it keeps a place in the packed list.
4. After I look at a square, just the boards that agree with what I saw are left. Their weights and
   scale are the same whether I chose what to see or not.
5. A move that would overflow is refused. A game never has more than 4,194,304 boards, and a split
   is refused for their number only if it would leave more.
6. A refused line changes nothing, and the game goes on.
7. I'm told that my goal is certain only when it is, and never because of rounding.
8. The histories that I'm shown for a board add up to its weight.
9. For a board that's gone, `why` names the latest turn that removed it, and says that no history
   ends there only if no turn did.
10. In a comparison, the chances of all the outcomes add up to exactly one, both by the game's rules
    and with dice.
11. My own outcome's exact chance is the product of my looks' chances, and the goal's chance in its
    row is the one that `show` gives.
12. Comparing changes nothing, answered or refused: not the boards, the turns, or what later looks
    see under `--seed`.
13. Choosing draws nothing at random, so a chosen look that I undo doesn't change what later looks
    see under `--seed`.
14. In a puzzle, `show` always ends with all its moves, so a refusal can send me there to see them.

## Other rules
Moves and looks:
- A split multiplies the boards that it misses by 2, which keeps their weights whole.
- A split that would overflow the weights and leave too many boards is refused for the weights.
- Undoing a random look and looking again draws afresh.

The screen:
- A percentage is rounded to a tenth, but shows as `<0.1%` or `>99.9%` in place of a false 0% or
  100%.
- The die's odds replace only the latest split, and are drawn only if they look different.
- The grid runs from a1 to the farthest row and column that have come into play.
- Two grids are stacked if they don't fit side by side in 80 columns.
- Canceled boards are named if that fits in 80 columns, on a line of their own if need be.
- The boards are listed after each turn if there are at most 12.

Puzzles:
- A puzzle's opening counts in the turn numbers and for `why`, but not toward par, and can't be
  undone.
- The answer to a move, a look or `undo` leaves out the list of moves when the goal is certain.
- Any puzzle can be started at any time, and `next` wraps around.

`why`:
- It lists up to 16 histories, and gives the sum of the others. It leaves out histories that pass
  through a board that had already canceled, since those add up to nothing.
- A look removes a board that it rules out. A split removes one whose weights cancel there, even if
  it wasn't there before. A swap removes one that was there before that turn and isn't after it.
  Undone turns don't count.
- For a swap, it gives just the turn, the board, and the board that it became at that turn. The line
  is never wrapped.

`compare`:
- It draws both grids even if they're the same, and a look that was certain still gets a table.
- After my own, the rows go by exact chance, then by exact chance with dice, then `token` before
  `empty` at the first look where they differ.
- The outcomes after the 16th are pooled even if there's just one. A row is never wrapped.
- With no goal, the goal's columns and the last line are left out.
- The limit on splits counts those that act on no board, and is checked before the limit on boards.
  There's no limit on other turns.

Typing:
- Commands, squares, `token` and `empty` can be in either case.
- A refused line is reported on standard error. A script's answers may be written several at a time,
  but always before the game waits for more input or reports a refused line.
- If a command that takes nothing has more words after it, the refusal names it in lower case, and
  says that it takes nothing. A comment isn't a word.
- A bare `look`, or one with anything but `token` or `empty` after its square, is told what `look`
  takes, even if the square is bad too. In `look token`, the word is a bad square.
- A goal with no squares after its `not` is refused as a bare `goal` is. A bad square is reported
  first, and a second `not` counts as one.
