import ./samples { MoveSeed, board_of, move_of }

test "a move reads back as it's written" (seed: MoveSeed) {
  expect move_of("{seed.move()}") == seed.move()
}

test "two opposite corners name the four squares of a split" {
  expect move_of(each("split a1 c2", "split c1 a2", "split c2 a1 a2 c1")).text() == "split a1 c2"
  expect move_of("split d1 c1 b1 a1 if h8").text() == "split a1 b1 c1 d1 if h8"
}

test "a move with the wrong squares is refused" {
  expect move_of(
    each("sign", "sign a1 b1", "swap a1", "split a1 c1", "split a1 b1 c2")
  ) fails BadMove.wrong_squares(_)
  expect move_of("sign a1 if") fails BadMove.empty_condition
  expect move_of("split a1 b2 if a2") fails BadMove.condition_overlaps
}

test "a move acts on one token, when its condition is met" {
  move = move_of("split a1 b2 if c1 d1")
  expect move.acts_on(board_of("a2 c1 d1 h8"))
  expect not move.acts_on(board_of(each("a2 c1", "c1 d1", "a1 a2 c1 d1")))
}

test "a swap moves the token of a board that it acts on, and leaves any other" {
  swap = move_of("swap a1 b1 if c1")
  expect swap.after_swap(board_of("a1 c1")) == board_of("b1 c1")
  missed = board_of(each("a1", "c1", "a1 b1 c1"))
  expect swap.after_swap(missed) == missed
}

expect move_of("split a1 b2").with_token(board_of("a1 h8"), board_of("b2")) == board_of("b2 h8")
