# Reviews

## 2027-01-09, after chosen looks
**No bug found.** Everything below was tried on the built program.

- 3,160 random games (over a million lines) against a separate model in Python, comparing every byte
  of every answer. They had 1 to 63 tokens, up to 6,000 boards, conditions, goals, chosen looks,
  long runs of undos, `restart`, `boards`, `why`, `compare`, and 7,600 refusals for overflow.
- All seven puzzles, solved by a separate search. Each par is right. A lucky look spoils a solution
  until it's undone, and a certain one doesn't.
- Random looks come out in proportion. Under `--seed`, undone or refused chosen looks, `compare` and
  `why` didn't change any of 12,000 of them.
- Odd input: cut-short commands, huge numbers, capitals, CR LF, a byte-order mark, NUL, a 200 MB
  line, 64 tokens and bad options. Also a terminal with Ctrl-D, a full disk, closed input, and the
  game piped into itself.
- The limits: 4,194,304 boards, regular and not, `compare` at 60 and 61 splits, and 200,000 turns.

### For the owner to decide
These look deliberate, or are already named in README.md or NOTES.md.

1. **One word throws a game away for good.** After `free a1`, `split a1 b2` and `next`, `undo` says
   "There's nothing to undo." `restart`, `free` and `puzzle` also start afresh without asking, and
   nothing is saved.
2. **Looks can still use up the memory,** as was accepted earlier. Split 11 tokens to 4,194,304
   boards, and repeat `look a1 token` and `split a1 b2` 100 times. That takes 3.2 GB within 8
   seconds, with no warning.
3. **`why` forgets that a board canceled once a swap has passed through it.** After `free a1` and
   `split a1 b2` twice, `why b2` lists the four histories that canceled. After `swap a1 b2` twice
   more, the boards are the same, but it says "No history that's left ends with tokens on just b2."
   That's true, but NOTES.md could be read as promising the split's histories.
4. **`compare` lists outcomes that can't be chosen** (the open question in NOTES.md). After
   `free a1`, `split a1 b2` twice and `look b1`, it lists `b1 token` at 0%, or 25% with dice. After
   `undo`, `look b1 token` is refused. The message is clear, and nothing changes.
5. **Some of README.md's "up to" times were about doubled here,** which may be the machine. At the
   limit, comparing 60 splits and 40 swaps took 18 seconds (it says 10), and the slowest turn took 1
   second (it says half). `why` took 6 seconds after 3,000 swaps at 262,144 boards (it says 3).
6. **A hint leads nowhere once a puzzle's goal is certain.** In puzzle 1, type `1` and `sign a1`.
   The refusal says "Type show to see them", but `show` then lists no moves.
