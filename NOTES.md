# Notes

## Rules that must always hold
1. The chances of all boards add up to exactly one.
2. A move followed by its inverse is never refused, and puts back the very same boards, weights and
   scale.
3. Each board is listed once, in order, and a board whose weights cancel isn't listed at all.
4. After I look at a square, just the boards that agree with what I saw are left.
5. A move that would overflow is refused, and a refused move changes nothing.
6. I'm told that my goal is certain only when it is, and never because of rounding.
7. The histories that I'm shown for a board add up to its weight.
8. A game never has more than 4,194,304 boards, and a split is refused for their number only if it
   would leave more.
9. In a comparison, the chances of all the outcomes add up to exactly one, both by the game's rules
   and with dice.
10. My own outcome's exact chance is the product of my looks' chances, and the goal's chance in its
    row is the one that `show` gives.
11. Comparing changes nothing, answered or refused: not the boards, the turns, or what later looks
    see under `--seed`.
12. A chosen look leaves the same boards, weights and scale as an ordinary look that saw the same
    thing.
13. Choosing draws nothing at random, so a chosen look that I undo doesn't change what later looks
    see under `--seed`.
14. For a board that's gone, `why` names the latest turn that removed it, and says that no history
    ends there only if no turn did.
15. Whenever a refusal tells me to type `show` to see a puzzle's moves, `show` lists them all.
16. A line with a word too many changes nothing, and the game goes on.

## Other rules
- A split is among four squares. It multiplies the boards that it misses by 2, which keeps their
  weights whole.
- Undo goes back to the start, with no limit, whatever memory the looks keep for it.
- The sorted list may be packed. Neighbors share their high squares, and a canceled board may keep
  its place for a while, with a weight of 0 that's never counted or shown.
- Weights are kept in lowest terms. A move overflows if the scale would then be above 2^120.
- Overflow covers the number of boards too. If the weights would overflow as well, their message is
  given.
- A percentage is rounded to a tenth, but shows as `<0.1%` or `>99.9%` in place of a false 0% or
  100%.
- The die's odds replace only the latest split, and are drawn only if they look different.
- The grid runs from a1 to the farthest row and column that have come into play.
- Canceled boards are named if that fits in 80 columns, on a line of their own if need be.
- The boards are listed after each turn if there are at most 12.
- `why` lists up to 16 histories, and gives the sum of the others. It leaves out histories that pass
  through a board that had already canceled, since those add up to nothing.
- A look removes a board that it rules out. A split removes one whose weights cancel there, even if
  it wasn't there before. A swap removes one that was there before that turn and isn't after it. A
  puzzle's opening counts, and undone turns don't.
- For a swap, `why` gives just the turn, the board, and the board that it became at that turn. The
  line is never wrapped.
- A puzzle allows only its listed moves, and any look. Its opening counts in the turn numbers, but
  not toward par, and can't be undone.
- In a puzzle, `show` always ends with the list of moves. The answer to a move, a look or `undo`
  leaves it out when the goal is certain.
- A puzzle isn't solved while the game includes a look that could have gone the other way.
- Undoing a look and looking again draws afresh, unless the new look is chosen.
- A chosen look reports the chance that an ordinary one had of seeing the same, and from then on
  counts as one: for `undo`, `why`, `compare`, and whether a puzzle is solved.
- A chosen look is refused just when no board agrees with it, even if `compare` lists that outcome,
  and then changes nothing. Any other can be chosen, however faint.
- A bare `look`, or one with anything but `token` or `empty` after its square, is told what `look`
  takes, even if the square is bad too. In `look token`, the word is a bad square.
- Any puzzle can be started at any time, `next` wraps around, and nothing is saved.
- A refused line is reported on standard error and changes nothing, and the game goes on.
- If `undo`, `restart`, `show`, `boards`, `compare`, `puzzles`, `next`, `help` or `quit` has more
  words after it, the refusal names it in lower case, and says that it takes nothing. A comment
  isn't a word.
- A script's answers may be written several at a time, but always before the game waits for more
  input or reports a refused line.
- A goal with no squares after its `not` is refused as a bare `goal` is. A bad square is reported
  first, and a second `not` counts as one.
- Commands, squares, `token` and `empty` can be in either case.
- `compare` repeats the game's turns from the starting board, whatever its looks see. A puzzle's
  opening counts, and undone and refused turns don't. Different outcomes never interfere.
- With dice, a split that acts sends the token to each of its squares with chance 1/4, a sign does
  nothing, and nothing cancels.
- `compare` always draws both grids. They're stacked if they don't fit side by side in 80 columns.
- Its table is left out if there's no look, though a certain one counts. It has a row for each
  outcome that's possible with dice. Her own comes first, and the rest go by exact chance, then by
  exact chance with dice, then `token` before `empty` at the first look where they differ.
- After 16 rows the other outcomes are pooled, even if there's just one. A row is never wrapped.
- The goal's chance in a row is given that row's outcomes, and is `-` if they can't happen. With no
  goal, its columns and the last line are left out.
- `compare` is refused for more than 60 splits, counting those that act on no board. Otherwise it's
  refused if dice would make more than 4,194,304 boards after any turn, counting a board once for
  each outcome that allows it. There's no limit on other turns.
