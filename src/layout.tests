import ./samples { boards_in, boards_of, start_of }

test "a layout lists and finds just its boards" (seeds: List<u8>, cut: Cut, other: u8) {
  boards = boards_of(seeds)
  layout = Layout.of(boards, cut)
  expect boards_in(layout) == boards
  for position in boards + [start_of(other)] {
    expect layout.find(position) == boards.find(position)
  }
}

test "moving the cut is like starting with it there" (seeds: List<u8>, from: Cut, to: Cut) {
  boards = boards_of(seeds)
  layout = Layout.of(boards, from)
  moved = if to < from { layout.cut_lower(to) } else { layout.cut_higher(to) }
  expect boards_in(moved) == boards and moved.cost() == Layout.of(boards, to).cost()
}

test "the best cut keeps the boards, and no other costs less" (seeds: List<u8>) {
  boards = boards_of(seeds)
  best = Layout.of(boards).best_cut()
  expect boards_in(best) == boards
  for cut in 0..65 by cut_step { expect best.cost() <= Layout.of(boards, cut).cost() }
}

test "runs that have equal patterns share one" {
  layout = Layout.of(boards_of(List.filled_by(256, seed => u8(seed))), 16)
  expect layout.runs.size == 16 and layout.patterns.size == 1
}
