import ./sums
import ./samples { board_of, listing_of, move_of, state_after }

test "a die's odds are drawn beside the real ones, if they differ" {
  var state = state_after("a1", "split a1 b2")
  before = state.odds()
  rolled = state.apply(move_of("split a1 b2")).with_die
  after = state.odds()
  expect odds_grids(board_of("b2"), after, rolled) == """
    Odds                    If that split had been a die roll
      2      .      .         2    25%    25%
      1   100%      .         1    25%    25%
             a      b                a      b
    """
  expect not odds_grids(board_of("b2"), before, rolled).contains("die")
  wide = odds_grids(board_of("h8"), after, rolled)
  expect wide.contains("die") and wide.lines().all(line => line.size <= 80)
}

test "boards are listed with their weights and chances" {
  state = state_after("a1 h8", "split a1 b2, split b2 c3")
  expect board_count(state) == "7 boards, scale 16"
  expect listing_of(state).lines()[3..5]
    == ["  +2          |++++       25%  a2 h8", "  -1        --|          6.3%  b2 h8"]
}

test "canceled boards are named if they fit on a line" {
  expect cancellations(2, [board_of("a1 c1"), board_of("b1 c1")])
    == "2 boards canceled: a1 c1, b1 c1."
  expect cancellations(3000, []) == "3,000 boards canceled."
  most = sums.most_canceled_listed
  expect cancellations(most, List.filled(most, u64(1))) == "{most} boards canceled."
}
