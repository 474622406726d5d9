import random
import ./plain
import ./sums
import ./samples { MoveSeed, board_of, contents, move_of, start_of, state_after }

fn State.listing(self) -> Text {
  boards = @list_for_checks().map(branch => "{board.name(branch.board)}: {branch.weight}")
  "{boards.join(", ")} / {@scale()}"
}

test "a split spreads a token over four squares" {
  expect state_after("a1", "split a1 b2").listing() == "a1: -1, b1: 1, a2: 1, b2: 1 / 4"
}

test "boards whose weights cancel disappear" {
  expect state_after("a1", "split a1 b2, split a1 b2").listing() == "a1: 1 / 1"
  expect state_after("a1", "split a1 b2, sign a1, sign b2, split a1 b2").listing() == "b2: 1 / 1"
}

test "a board that a split misses keeps its chance" {
  expect state_after("a1", "split a1 b2, split b2 c3").listing()
    == "a1: -2, b1: 2, a2: 2, b2: -1, c2: 1, b3: 1, c3: 1 / 16"
}

test "two tokens jam a split" {
  expect state_after("a1 b2", "split a1 b2").listing() == "a1 b2: 1 / 1"
}

test "a board that's all but full isn't mistaken for the end of a lane" {
  move = move_of("split a1 b2")
  var state = State.new(~board_of("b1 a2 b2"))
  expected = plain.after(state.list_for_checks(), move)
  _ = state.apply(move)
  expect state.list_for_checks() == expected and expected.size == 4
}

// Checks the move against the plain rules, and that making it again restores the state. Returns
// false if it overflowed.
fn check_move(edit state: State, move: Move) -> Bool {
  before = copy state
  expected = plain.after(before.list_for_checks(), move)
  if plain.overflow(expected) is some(reason) {
    expect state.apply(move) fails Overflow(given) and given == reason
    expect contents(state) == contents(before)
    return false
  }

  _ = state.apply(move)
  state.take_back(move)
  expect contents(state) == contents(before)

  effect = state.apply(move)
  expect state.list_for_checks() == expected and state.scale() == plain.squared_total(expected)
  canceled = plain.canceled(before.list_for_checks(), move)
  expect effect.canceled_count == canceled.size
  if canceled.size <= sums.most_canceled_listed { expect effect.canceled.sorted() == canceled }
  var back = copy state
  _ = back.apply(move)
  expect contents(back) == contents(before)
  true
}

test "moves follow the plain rules, and undo themselves" (tokens: u8, seeds: List<MoveSeed>) {
  var state = State.new(start_of(tokens))
  for seed in seeds { _ = check_move(edit state, seed.move()) }
}

test "a long game overflows, and every move up to and after that is exact" {
  var state = State.new(start_of(each(0b1, 0b1000_0001, 0b0101_0110))), refusals = 0
  for turn in 0..900 {
    kind = moves.Kind.all[turn % 3]
    move = MoveSeed { kind, shuffle: u16(turn), has_condition: turn % 7 == 0 }.move()
    if not check_move(edit state, move) { refusals += 1 }
  }

  expect refusals > 0
}

test "a board's weight is found, or is 0" {
  var state = state_after("b1", "split b1 c2")
  state.settle()
  expect ["a1", "b1", "d1", "c2", "h8"].map(text => state.weight_of(board_of(text)))
    == [0, -1, 0, 1, 0]
}

// Five tokens have their own squares, so the runs are long enough to be stepped by vectors.
test "moves on a long list follow the plain rules" (seed: u8) {
  tokens = "a1 c1 a3 a5 g7"
  rooms = tokens.words().map(corner => samples.block_at(corner))
  var state = state_after(tokens, samples.split_blocks(tokens)), rng = random.new(seed)
  for kind in ["sign", "swap", "split"] {
    at = rng.below(rooms.size)
    move = samples.move_in(kind, rooms[at], rooms[(at + 1 + rng.below(4)) % rooms.size], edit rng)
    expect check_move(edit state, move)
  }
}
