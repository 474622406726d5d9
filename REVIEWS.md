# Reviews

## 2027-01-09, after chosen looks
**No bug found.** Everything below was tried on the built program.

- 3,160 random games (over a million lines) against a separate model in Python, comparing every byte
  of every answer. They had 1 to 63 tokens, up to 6,000 boards, conditions, goals, chosen looks,
  long runs of undos, `restart`, `boards`, `why`, `compare`, and 7,600 refusals for overflow.
- All seven puzzles, solved by a separate search. Each par is right. A lucky look spoils a solution
  until it's undone, and a certain one doesn't.
- Random looks come out in proportion. Under `--seed`, undone or refused chosen looks, `compare` and
  `why` didn't change any of 12,000 of them.
- Odd input: cut-short commands, huge numbers, capitals, CR LF, a byte-order mark, NUL, a 200 MB
  line, 64 tokens and bad options. Also a terminal with Ctrl-D, a full disk, closed input, and the
  game piped into itself.
- The limits: 4,194,304 boards, regular and not, `compare` at 60 and 61 splits, and 200,000 turns.

### For the owner to decide
These look deliberate, or are already named in README.md or NOTES.md.

1. **One word throws a game away for good.** After `free a1`, `split a1 b2` and `next`, `undo` says
   "There's nothing to undo." `restart`, `free` and `puzzle` also start afresh without asking, and
   nothing is saved.
2. **Looks can still use up the memory,** as was accepted earlier. Split 11 tokens to 4,194,304
   boards, and repeat `look a1 token` and `split a1 b2` 100 times. That takes 3.2 GB within 8
   seconds, with no warning.
3. **`why` forgets that a board canceled once a swap has passed through it.** After `free a1` and
   `split a1 b2` twice, `why b2` lists the four histories that canceled. After `swap a1 b2` twice
   more, the boards are the same, but it says "No history that's left ends with tokens on just b2."
   That's true, but NOTES.md could be read as promising the split's histories.
4. **`compare` lists outcomes that can't be chosen** (the open question in NOTES.md). After
   `free a1`, `split a1 b2` twice and `look b1`, it lists `b1 token` at 0%, or 25% with dice. After
   `undo`, `look b1 token` is refused. The message is clear, and nothing changes.
5. **Some of README.md's "up to" times were about doubled here,** which may be the machine. At the
   limit, comparing 60 splits and 40 swaps took 18 seconds (it says 10), and the slowest turn took 1
   second (it says half). `why` took 6 seconds after 3,000 swaps at 262,144 boards (it says 3).
6. **A hint leads nowhere once a puzzle's goal is certain.** In puzzle 1, type `1` and `sign a1`.
   The refusal says "Type show to see them", but `show` then lists no moves.

## 2027-01-09, a second look
**No bug found.** This tried what the review above didn't, all on the built program.

- Large lists against a new model in Python, comparing every byte printed, where the review above
  stopped at 6,000 boards. 45 games had up to 300,000 boards, in rooms, roaming or crowded, with
  long undos, chosen looks, goals, `boards`, `compare`, and thousands of `why`s, including ones that
  rewind the game. Two irregular games reached about 4 million boards, and had 28 splits rightly
  refused for their number.
- Five of those games under valgrind, which hides AVX-512. They printed the same.
- Percentages that are exact ties, such as 6.25%, at scales up to 2^120, in the odds, the die's odds
  and `compare`.
- Random looks at uneven scales up to 2^118, one after another, under 2,000 neighboring seeds and
  with no seed. All came out in proportion.
- Waiting 11 minutes at the prompt, in the middle of a line, and for a reader that had stalled.
  Also suspending and resizing while it waits, input a byte at a time, non-blocking pipes, pasted
  lines, arrow keys, a hangup, a folder as input, and running out of memory, which exits with 102.
- Slow cases: `why` after 400,000 turns, 200,000 undos, 2,000 games in a row, lists that keep
  growing and shrinking, and `compare` with 4,194,304 outcomes. None took over 5 seconds.
- Every solution of puzzles 2 to 7 at par and one over. In puzzles 3 and 4 the second token always
  ends at home, as their lessons need.

### For the owner to decide
The six points above are still open. These are new, and neither breaks a rule.

1. **A slow `compare` can't be stopped without losing the game.** NOTES.md puts no limit on turns
   other than splits, and nothing on the screen warns of the wait. Start 11 tokens in their own 2 by
   2 blocks, split each twice, and play `swap a1 b1` 1,000 times. The game has 1 board, yet
   `compare` takes 9 seconds, against 0.4 without the swaps. After `split a1 b1 g7 h8` it takes as
   long to be refused. Ctrl-C ends the program, and nothing is saved.
2. **A real command with a word too many is called no command.** `undo 3` and `show a1` get "That
   isn't a command. Type help to list them.", though `help` lists both words. Nothing changes.
