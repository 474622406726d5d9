// What `compare` prints.
import ./commands
import ./session { Session }

// Runs commands that are written with commas between them. Returns each answer, or why the command
// was refused.
fn answers(script: Str, seed: Int = 1) -> List<Text> {
  var session = Session.new(seed), found = List<Text>()
  for line in script.split(',') {
    var answer = List<u8>()
    command = commands.parse(line) else panic("a blank line")
    session.answer(command, piece => answer.extend(piece)) catch e { answer.extend("{e}") }
    found.push(answer.into_text() else panic("it's text"))
  }

  found
}

fn compared(script: Str, seed: Int = 1) -> Text {
  answers("{script}, compare", seed).last() else panic("there's an answer")
}

expect answers("help")[0].contains("\n  compare  ")

test "undone turns don't count" {
  script = "free a1, goal a1, split a1 b2, look b1, split a1 b2, undo, undo, split a1 b2"
  expect compared(script) == """
    Repeating 2 turns from the start:
    Over all runs           If every split were a die roll
      2      .      .         2    25%    25%
      1   100%      .         1    25%    25%
             a      b                a      b
    Goal: a token on a1. Its chance is 100%, or 25% with dice.
    """
}

test "both grids are drawn even if they're the same" {
  expect compared("free a1, goal a1, split a1 b2, restart") == """
    Repeating 0 turns from the start:
    Over all runs           If every split were a die roll
      2      .      .         2      .      .
      1   100%      .         1   100%      .
             a      b                a      b
    Goal: a token on a1. Its chance is 100%, or 100% with dice.
    """
}

test "a puzzle's opening counts, and a refused move doesn't" {
  expect compared("puzzle 1").starts_with("Repeating 1 turn from the start:\n")
  expect compared("puzzle 3, 1, sign b1") == """
    Repeating 3 turns from the start:
    Over all runs                         If every split were a die roll
      2  12.5%  12.5%      .    25%         2    25%    25%      .    25%
      1  62.5%  12.5%      .    75%         1    25%    25%      .    75%
             a      b      c      d                a      b      c      d
    Goal: a token on b2. Its chance is 12.5%, or 25% with dice.
    """
}

test "a die isn't rolled while two tokens are on a split's squares" {
  expect compared("puzzle 7, 2, 1, 4, 2, 1") == """
    Repeating 5 turns from the start:
    Over all runs                  If every split were a die roll
      2    25%  12.5%  37.5%         2  21.9%  34.4%  31.3%
      1    25%  62.5%  37.5%         1  46.9%  34.4%  31.3%
             a      b      c                a      b      c
    Goal: tokens on a1 b2. Its chance is 6.3%, or 15.6% with dice.
    """
}

test "wide grids are stacked, and with no goal there's no last line" {
  expect compared("free a1 e1, split a1 b2, split a1 b2") == """
    Repeating 2 turns from the start:
    Over all runs
      2      .      .      .      .      .
      1   100%      .      .      .   100%
             a      b      c      d      e
    If every split were a die roll
      2    25%    25%      .      .      .
      1    25%    25%      .      .   100%
             a      b      c      d      e
    """
}

const too_many_splits = "There are more than 60 splits, so the game can't be compared."

test "a game with 61 splits is refused" {
  expect compared("free a1" + ", split a1 b2".repeat(61)) == too_many_splits
}

test "comparing changes no other answer, even if it's refused" (seed: u16) {
  opening = "free a1 c1, goal b2" + ", split g7 h8".repeat(each(0, 58))
  turns = "split a1 b2, look a1, split b1 c2, look c2, undo, swap a1 c1, split a1 b2, look b2"
  rest = "{turns}, why a1 c1, boards, undo, look b1, show"
  before = opening.count(",") + 1
  with_compare = answers("{opening}, {rest.replace(",", ", compare,")}", seed)[before..]
  for at, answer in answers("{opening}, {rest}", seed)[before..] {
    expect with_compare[2 * at] == answer
  }

  last = with_compare[with_compare.size - 2]
  expect if before == 2 { last.starts_with("Repeating") } else { last == too_many_splits }
}
