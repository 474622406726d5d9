// Plays at the real limit on the number of boards.
import random
import ./branches { Branch }
import ./game { Game }
import ./moves { Kind }
import ./samples { MoveSeed, arena, block_corners, board_of, move_of, split_blocks, start_of }
import ./scripts { expect_refusal, play }
import ./session { Session }
import ./trials { Trial }

const too_many = "That would leave more than 4,194,304 boards, so the move is refused."

// The bottom left corners of some of the sixteen blocks.
fn corners(from: Int, to: Int) -> Text { block_corners[from..to].join(" ") }

fn free_play(tokens: Str) -> Session {
  var session = Session.new(1)
  expect play(edit session, "free {tokens}").starts_with("Free play.")
  session
}

fn split_each(edit session: Session, script: Str) {
  for line in script.split(',') { expect play(edit session, line).starts_with("Turn") }
}

fn expect_turn(edit session: Session, line: Str, report: Str, count: Str = "4,194,304") {
  answer = play(edit session, line)
  expect answer.lines()[0] == report and answer.contains("\n{count} boards, scale")
}

test "a split that would leave too many boards is refused, and play goes on" {
  var session = free_play(corners(0, 16))
  split_each(edit session, split_blocks(corners(0, 11)))
  for corner in block_corners[11..] { expect_refusal(edit session, split_blocks(corner), too_many) }
  expect_turn(
    edit session,
    "split a1 b2",
    "Turn 12: split a1 b2. 3,145,728 boards canceled.",
    "1,048,576",
  )
  expect_turn(edit session, "split g5 h6", "Turn 13: split g5 h6.")
}

test "three boards too many are refused, but no swap, sign, look or undo is" {
  var session = free_play(corners(0, 12))
  _ = play(edit session, "goal g5")
  split_each(edit session, split_blocks(corners(0, 11)))
  on_one_board = "split g5 h6 if {corners(0, 11)}"
  expect_refusal(edit session, on_one_board, too_many)
  expect_turn(edit session, "undo", "Turn 11 is undone.", "1,048,576")
  expect_turn(edit session, "split e5 f6", "Turn 11: split e5 f6.")
  expect_refusal(edit session, on_one_board, too_many)
  expect_turn(edit session, "swap g5 h5 if a1", "Turn 12: swap g5 h5 if a1.")
  expect_turn(edit session, "sign h5", "Turn 13: sign h5.")
  expect_turn(edit session, "look h8", "Turn 14: look h8. It's empty (a chance of 100%).")
}

test "boards that cancel in a split, or canceled earlier, don't count toward the limit" {
  var session = free_play(corners(0, 12))
  split_each(edit session, split_blocks(corners(1, 11)))
  expect_turn(edit session, "split a1 b2", "Turn 11: split a1 b2.")
  expect_turn(edit session, "swap g5 h5 if a2", "Turn 12: swap g5 h5 if a2.")
  expect_turn(edit session, "swap g5 h5 if b2", "Turn 13: swap g5 h5 if b2.")
  for turn in 14..=16 {
    expect_turn(edit session, "split a1 b2", "Turn {turn}: split a1 b2. 4,194,304 boards canceled.")
  }

  expect_turn(edit session, "swap g5 g6 if b1", "Turn 17: swap g5 g6 if b1.")
  expect_refusal(edit session, "split a1 b2", too_many)
  expect_turn(edit session, "undo", "Turn 17 is undone.")
  expect_turn(edit session, "split a1 b2", "Turn 17: split a1 b2. 4,194,304 boards canceled.")
}

// Such a split is made in place, so it has to be taken back.
test "a split is refused if it brings back too many canceled boards" {
  var session = free_play(corners(0, 12))
  split_each(edit session, split_blocks(corners(0, 11)))
  script = "swap g5 h5 if a2, swap g5 h5 if b2, split a1 b2, split a1 b2, swap g5 h5 if b2"
  for line in script.split(',') {
    expect play(edit session, line).contains("4,194,304 boards, scale")
  }

  why = "why {corners(0, 11)} h5"
  histories = play(edit session, why)
  expect_refusal(edit session, "split a1 b2", too_many)
  expect histories.starts_with("Histories") and play(edit session, why) == histories
  for _ in 0..16 { expect play(edit session, "undo").starts_with("Turn") }
  expect play(edit session, "boards").starts_with("1 board, scale 1\n  +1")
}

test "if the weights would overflow too, their message is given" {
  (turns, message) =
    each((50, too_many), (51, "That would overflow the weights, so the move is refused."))
  var session = free_play("a1 {corners(6, 16)}")
  for turn in 0..turns {
    split_each(edit session, if turn % 2 == 0 { "split a1 b2" } else { "split b2 c3" })
  }

  split_each(edit session, split_blocks(corners(6, 15)))
  expect play(edit session, "show")
    .contains("1,835,008 boards, scale {i128(1) << (2 * turns + 18)}")
  expect_refusal(edit session, "split g7 h8", message)
}

// Nine tokens are spread outside the arena. That leaves room for 16 boards of the two that play in
// it, which are few enough for the plain rules to follow.
test "games at the limit follow the plain rules" {
  set_time_limit(120s)
  outside = "{corners(1, 7)} {corners(9, 12)}"
  start = start_of(0b1000_0001)
  var game = Game.new(start | board_of(outside)), rng = random.new(each(0..4))
  for corner in outside.words() { game.play(move_of(split_blocks(corner))) }
  var trial = Trial.joining(game, [Branch { board: start, weight: 1 }], copies: 1 << 18)
  for _ in 0..80 {
    match rng.below(12) {
      0 if trial.can_undo() => trial.undo()
      1 => trial.look(arena[rng.below(arena.size)], edit rng)
      choice => {
        kind = if choice < 9 { Kind.split } else { Kind.all[rng.below(2)] }
        shuffle = u16(rng.below(60_000))
        trial.play(MoveSeed { kind, shuffle, has_condition: rng.below(2) == 0 }.move())
      }
    }

    trial.check_totals(arena)
  }

  expect trial.refusals.has(:boards)
}
