import ./goals { Goal }
import ./layout { Cut }
import ./samples { ArenaIndex, MoveSeed, boards_in, boards_of }

test "completing a list adds each board that a split can reach" (
  seeds: List<u8>,
  cut: Cut,
  seed: MoveSeed,
) {
  split = MoveSeed { ..seed, kind: :split }.move()
  boards = boards_of(seeds)
  listed = Layout.of(boards, cut)
  plan = plans.of_move<4>(listed, split.squares, Goal { tokens: split.condition })
  var expected = copy boards
  for position in boards.filter(it => split.acts_on(it)) {
    for token in plan.tokens { expected.push_unique((position & ~split.squares) | token) }
  }

  expect boards_in(completed(listed, plan)) == expected.sorted()
}

test "boards are kept by a square, or by weight" (
  seeds: List<u8>,
  cut: Cut,
  index: ArenaIndex,
  seen: Bool,
) {
  boards = boards_of(seeds)
  listed = Layout.of(boards, cut)
  square = samples.arena[index]
  expected = boards.filter(it => board.has(it, square) == seen)
  expect boards_in(agreeing(listed, square, seen)) == expected
  expect boards_in(without_zeros(listed, boards.map(it => Int(expected.has(it))))) == expected
}

test "each weight is carried to its own board" (from: List<u8>, to: List<u8>, cut: Cut) {
  boards = boards_of(from)
  weights = List<Weight>.filled_by(boards.size, at => at + 1)
  for others in [boards_of(to), boards_of(from + to)] {
    expect carried(Layout.of(boards, cut), weights, Layout.of(others, cut))
      == others.map(it => (boards.find(it) else -1) + 1)
  }
}

test "arrivals are merged in, and zeros are left out" (seeds: List<u8>, cut: Cut, lanes: List<u8>) {
  all = boards_of(seeds + [255])
  var stay = List<Board>(), weights = List<Weight>(), arrivals = [List<Branch>(); 4]
  var expected = List<Branch>()
  for at, position in all {
    lane = if at + 1 == all.size { Int(cut % 5) } else { Int((lanes.get(at) else 4) % 6) }
    branch = Branch { board: position, weight: if lane == 5 { 0 } else { at + 1 } }
    if lane != 5 { expected.push(branch) }
    if lane < 4 {
      arrivals[lane].push(branch)
    } else {
      stay.push(position)
      weights.push(branch.weight)
    }
  }

  (listed, kept) = with_arrivals(Layout.of(stay, cut), weights, arrivals, expected.size)
  expect boards_in(listed) == expected.map(branch => branch.board)
  expect kept.map(weight => Int(weight)) == expected.map(branch => branch.weight)
}
