# Notes

## Open questions
- **What is a split?** SPEC.md doesn't say. A split between two squares would have to multiply the
  boards that it misses by the square root of 2, which isn't whole. So a split here is among four
  squares, and those boards are multiplied by 2.
- **What overflows?** It's taken to mean the numbers. SPEC.md gives no limit on how many boards
  there may be, so there's none, and a game that outgrows the machine's memory ends.

## Rules that must always hold
1. The chances of all boards add up to exactly one.
2. A move followed by its inverse puts back the very same boards, weights and scale.
3. Each board is listed once, in order, and a board whose weights cancel isn't listed at all.
4. After I look at a square, just the boards that agree with what I saw are left.
5. A move that would overflow is refused, and changes nothing.
6. I'm told that my goal is certain only when it is, and never because of rounding.
7. The histories that I'm shown for a board add up to its weight.
