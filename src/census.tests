import ./samples

test "a census has just the boards that had a weight" (zeros: List<u8>, size: u8, period: u8) {
  boards = List.filled_by(Int(size) + 1, at => samples.start_of(u8(at))).sorted()
  for weights in [
    List<Weight>.filled_by(boards.size, at => Int(not zeros.first_items(2).has(u8(at)))),
    List<Weight>.filled_by(boards.size, at => at % (Int(period % 4) + 1)),
  ] {
    census = Census.new(Frozen.of(Layout.of(boards)), weights, weights.count(it => it != 0))
    for at, position in boards { expect census.has(position) == (weights[at] != 0) }
    expect not census.has(4)
  }
}
