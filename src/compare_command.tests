// What `compare` prints.
import ./repeats { TooLarge }
import ./scripts { answer_to, answers_or_refusals }

fn compared(script: Str, seed: Int = 1) -> Text { answer_to("{script}, compare", seed) }

expect answer_to("help").contains("\n  compare  ")

test "undone turns don't count" {
  script = "free a1, goal a1, split a1 b2, look b1, split a1 b2, undo, undo, split a1 b2"
  expect compared(script) == """
    Repeating 2 turns from the start:
    Over all runs           If every split were a die roll
      2      .      .         2    25%    25%
      1   100%      .         1    25%    25%
             a      b                a      b
    Goal: a token on a1. Its chance is 100%, or 25% with dice.
    """
}

test "both grids are drawn even if they're the same" {
  expect compared("free a1, goal a1, split a1 b2, restart") == """
    Repeating 0 turns from the start:
    Over all runs           If every split were a die roll
      2      .      .         2      .      .
      1   100%      .         1   100%      .
             a      b                a      b
    Goal: a token on a1. Its chance is 100%, or 100% with dice.
    """
}

test "a puzzle's opening counts, and a refused move doesn't" {
  expect compared("puzzle 1").starts_with("Repeating 1 turn from the start:\n")
  found = answers_or_refusals("puzzle 3, 1, sign b1, compare")
  expect found[2].starts_with("That isn't one of this puzzle's moves.")
  expect found[3] == """
    Repeating 3 turns from the start:
    Over all runs                         If every split were a die roll
      2  12.5%  12.5%      .    25%         2    25%    25%      .    25%
      1  62.5%  12.5%      .    75%         1    25%    25%      .    75%
             a      b      c      d                a      b      c      d
    Goal: a token on b2. Its chance is 12.5%, or 25% with dice.
    """
}

test "a die isn't rolled while two tokens are on a split's squares" {
  expect compared("puzzle 7, 2, 1, 4, 2, 1") == """
    Repeating 5 turns from the start:
    Over all runs                  If every split were a die roll
      2    25%  12.5%  37.5%         2  21.9%  34.4%  31.3%
      1    25%  62.5%  37.5%         1  46.9%  34.4%  31.3%
             a      b      c                a      b      c
    Goal: tokens on a1 b2. Its chance is 6.3%, or 15.6% with dice.
    """
}

test "wide grids are stacked, and with no goal there's no last line" {
  expect compared("free a1 e1, split a1 b2, split a1 b2") == """
    Repeating 2 turns from the start:
    Over all runs
      2      .      .      .      .      .
      1   100%      .      .      .   100%
             a      b      c      d      e
    If every split were a die roll
      2    25%    25%      .      .      .
      1    25%    25%      .      .   100%
             a      b      c      d      e
    """
}

const too_many_splits = "There are more than 60 splits, so the game can't be compared."

test "a game with 61 splits is refused" {
  expect compared("free a1" + ", split a1 b2".repeat(61)) fails TooLarge(refusal)
    and "{refusal}" == too_many_splits
}

// The table, and the line after it.
fn table_in(answer: Str) -> Text {
  (_, some(rest)) = answer.cut_text("\n  Chance") else panic("there's no table")
  "  Chance{rest}"
}

test "a look adds a table of its outcomes" {
  expect compared("free a1, goal a1, split a1 b2, look b1, split a1 b2") == """
    Repeating 3 turns from the start:
    Over all runs           If every split were a die roll
      2  12.5%  12.5%         2    25%    25%
      1  62.5%  12.5%         1    25%    25%
             a      b                a      b
      Chance    Dice    Goal    Dice  Seen
         75%     75%     75%     25%  b1 empty (this game)
         25%     25%     25%     25%  b1 token
    Goal: a token on a1. Its chance is 62.5%, or 25% with dice.
    """
}

test "her own outcome comes first, even if another is likelier" {
  expect table_in(compared("look a1", seed: 4)) == """
      Chance    Dice    Goal    Dice  Seen
         25%     25%    100%    100%  a1 token (this game)
         75%     75%      0%      0%  a1 empty
    Goal: a token on a1. Its chance is 25%, or 25% with dice.
    """
}

test "a look that was certain has an outcome that only dice allow" {
  script = "free a1, split a1 b2, split a1 b2, look b2, split b2 c3"
  expect compared(script) == """
    Repeating 4 turns from the start:
    Over all runs                  If every split were a die roll
      3      .      .      .         3      .   6.3%   6.3%
      2      .      .      .         2    25%   6.3%   6.3%
      1   100%      .      .         1    25%    25%      .
             a      b      c                a      b      c
      Chance    Dice  Seen
        100%     75%  b2 empty (this game)
          0%     25%  b2 token
    """
  expect table_in(compared("{script}, goal not c3")) == """
      Chance    Dice    Goal    Dice  Seen
        100%     75%    100%    100%  b2 empty (this game)
          0%     25%       -     75%  b2 token
    Goal: nothing on c3. Its chance is 100%, or 93.8% with dice.
    """
}

const four_looks = "free a1 d1, goal a1 not e2, split a1 b2, look b1, split a1 b2, look a1, "
  + "split d1 e2, look e2, split d1 e2 if a1, look d1"

test "the other outcomes go by their chances, and then by their sightings" {
  expect compared(four_looks, seed: 3) == """
    Repeating 8 turns from the start:
    Over all runs
      2  12.5%  12.5%      .  17.2%  17.2%
      1  62.5%  12.5%      .  48.4%  17.2%
             a      b      c      d      e
    If every split were a die roll
      2    25%    25%      .    25%    25%
      1    25%    25%      .    25%    25%
             a      b      c      d      e
      Chance    Dice    Goal    Dice  Seen
        9.4%   28.1%      0%      0%  b1 empty, a1 empty, e2 empty, d1 empty (this game)
       31.6%    3.5%    100%    100%  b1 empty, a1 token, e2 empty, d1 token
       10.5%   10.5%   66.7%   66.7%  b1 empty, a1 token, e2 empty, d1 empty
       10.5%    3.5%   66.7%   66.7%  b1 empty, a1 token, e2 token, d1 empty
        9.4%    9.4%      0%      0%  b1 token, a1 empty, e2 empty, d1 empty
        4.7%   14.1%      0%      0%  b1 empty, a1 empty, e2 token, d1 empty
        4.7%   14.1%      0%      0%  b1 empty, a1 empty, e2 empty, d1 token
        4.7%    4.7%      0%      0%  b1 token, a1 empty, e2 token, d1 empty
        4.7%    4.7%      0%      0%  b1 token, a1 empty, e2 empty, d1 token
        3.5%    1.2%    100%    100%  b1 token, a1 token, e2 empty, d1 token
        3.5%    1.2%    100%    100%  b1 empty, a1 token, e2 token, d1 token
        1.2%    3.5%   66.7%   66.7%  b1 token, a1 token, e2 empty, d1 empty
        1.2%    1.2%   66.7%   66.7%  b1 token, a1 token, e2 token, d1 empty
        0.4%    0.4%    100%    100%  b1 token, a1 token, e2 token, d1 token
    Goal: a token on a1 and nothing on e2. Its chance is 54.7%, or 18.8% with dice.
    """
}

test "the outcomes after sixteen are pooled" {
  answer = compared("{four_looks}, split a1 b2, look b2, split a1 b2", seed: 3)
  expect table_in(answer) == """
      Chance    Dice    Goal    Dice  Seen
        8.6%   21.1%    2.3%     25%  b1 empty, a1 empty, e2 empty, d1 empty, b2 empty (this game)
       23.7%    2.6%     75%     25%  b1 empty, a1 token, e2 empty, d1 token, b2 empty
        8.6%      7%    2.3%     25%  b1 token, a1 empty, e2 empty, d1 empty, b2 empty
        7.9%    7.9%     50%   16.7%  b1 empty, a1 token, e2 empty, d1 empty, b2 empty
        7.9%    2.6%     50%   16.7%  b1 empty, a1 token, e2 token, d1 empty, b2 empty
        7.9%    0.9%     25%     25%  b1 empty, a1 token, e2 empty, d1 token, b2 token
        4.3%   10.5%      0%      0%  b1 empty, a1 empty, e2 token, d1 empty, b2 empty
        4.3%   10.5%    2.3%     25%  b1 empty, a1 empty, e2 empty, d1 token, b2 empty
        4.3%    3.5%      0%      0%  b1 token, a1 empty, e2 token, d1 empty, b2 empty
        4.3%    3.5%    2.3%     25%  b1 token, a1 empty, e2 empty, d1 token, b2 empty
        2.6%    2.6%   16.7%   16.7%  b1 empty, a1 token, e2 empty, d1 empty, b2 token
        2.6%    0.9%     75%     25%  b1 token, a1 token, e2 empty, d1 token, b2 empty
        2.6%    0.9%     75%     25%  b1 empty, a1 token, e2 token, d1 token, b2 empty
        2.6%    0.9%   16.7%   16.7%  b1 empty, a1 token, e2 token, d1 empty, b2 token
        0.9%    2.6%     50%   16.7%  b1 token, a1 token, e2 empty, d1 empty, b2 empty
        0.9%    0.9%     50%   16.7%  b1 token, a1 token, e2 token, d1 empty, b2 empty
        5.9%   20.9%   23.3%   18.9%  all the others together
    Goal: a token on a1 and nothing on e2. Its chance is 35.4%, or 18.8% with dice.
    """
}

test "a faint outcome isn't rounded away" {
  steps = "split a1 b2, split b2 c3, split c3 d4, split d4 e5, split e5 f6, split f6 g7"
  expect table_in(compared("free a1, goal not g7, {steps}, look g7")) == """
      Chance    Dice    Goal    Dice  Seen
      >99.9%  >99.9%    100%    100%  g7 empty (this game)
       <0.1%   <0.1%      0%      0%  g7 token
    Goal: nothing on g7. Its chance is >99.9%, or >99.9% with dice.
    """
}

test "a game with 60 splits is answered" {
  script = "free a1, goal c3" + ", split a1 b2, split b2 c3".repeat(30) + ", split b2 c3"
  expect compared(script) fails TooLarge(refusal) and "{refusal}" == too_many_splits
  expect compared("{script}, undo, look b2") == """
    Repeating 61 turns from the start:
    Over all runs                  If every split were a die roll
      3      .   0.2%   0.2%         3      .  14.3%  14.3%
      2   0.1%     6%   0.2%         2  14.3%  14.3%  14.3%
      1  93.1%   0.1%      .         1  14.3%  14.3%      .
             a      b      c                a      b      c
      Chance    Dice    Goal    Dice  Seen
         94%   85.7%    0.2%   16.7%  b2 empty (this game)
          6%   14.3%      0%      0%  b2 token
    Goal: a token on c3. Its chance is 0.2%, or 14.3% with dice.
    """
}

test "outcomes that only differ after hundreds of looks are told apart" {
  answer = compared("free a1" + ", look a1".repeat(300) + ", split a1 b2, look b1, look b1")
  certain = "a1 token, ".repeat(300)
  expect table_in(answer).lines()[1..].map(line => line.trim_suffix(" (this game)")).sorted() == [
    "     25%     25%  {certain}b1 token, b1 token",
    "     75%     75%  {certain}b1 empty, b1 empty",
  ]
}

test "comparing changes no other answer, even if it's refused" (seed: u16) {
  opening = "free a1 c1, goal b2" + ", split g7 h8".repeat(each(0, 58))
  turns = "split a1 b2, look a1, split b1 c2, look c2, undo, swap a1 c1, split a1 b2, look b2"
  rest = "{turns}, why a1 c1, boards, undo, look b1, show"
  before = opening.count(",") + 1
  with_compare = answers_or_refusals("{opening}, {rest.replace(",", ", compare,")}", seed)[before..]
  for at, answer in answers_or_refusals("{opening}, {rest}", seed)[before..] {
    expect with_compare[2 * at] == answer
  }

  last = with_compare[with_compare.size - 2]
  expect if before == 2 { last.starts_with("Repeating") } else { last == too_many_splits }
}
