import ./samples { MoveSeed, boards_in, boards_of }

// Visits each group with its boards' places in the whole list, which are negative for missing ones,
// and with the squares that they share.
fn Plan.each_group(self, visit: fn([Int; n], Board)) {
  for family in @families {
    block = @blocks[family.block]
    for at in block.from..block.to {
      var places = [0; n]
      for k in 0..n { places[k] = family.starts[k] + @groups[at][k] }
      visit(places, family.rest | @rests[at])
    }
  }
}

fn check_plan<n>(boards: [Board], cut: Cut, seed: MoveSeed) {
  move = seed.move()
  plan = of_move<n>(Layout.of(boards, cut), move.squares, Goal { tokens: move.condition })
  var rests = boards.filter(it => move.acts_on(it)).map(it => it & ~move.squares).sorted()
  rests.dedup()

  var found = List<Board>()
  plan.each_group((places, rest) => {
    found.push(rest)
    for lane, place in places {
      expect Size.of(place) == boards.find(rest | plan.tokens[lane])
    }
  })

  expect found == rests
  var is_complete = true
  for lane, token in plan.tokens {
    lacking = rests.map(rest => rest | token).filter(it => not boards.has(it))
    expect boards_in(plan.missing_boards(lane, cut)) == lacking
    if lacking.size > 0 { is_complete = false }
  }

  expect plan.is_complete == is_complete
}

test "a plan groups the boards that a move acts on" (seeds: List<u8>, cut: Cut, seed: MoveSeed) {
  for boards in [boards_of(seeds), boards_of(List.filled_by(256, it => u8(it)))] {
    match seed.kind {
      :sign => check_plan<1>(boards, cut, seed)
      :swap => check_plan<2>(boards, cut, seed)
      :split => check_plan<4>(boards, cut, seed)
    }
  }
}

test "a plan picks the boards that meet a goal" (seeds: List<u8>, cut: Cut, tokens: u8, empty: u8) {
  boards = boards_of(seeds) + [u64.max_value()]
  goal = Goal {
    tokens: samples.start_of(tokens & empty >> 1),
    empty: samples.start_of(empty & tokens >> 2),
  }

  var found = List<Board>()
  of_boards(Layout.of(boards, cut), goal).each_group((places, rest) => {
    expect boards[places[0]] == rest
    found.push(rest)
  })

  expect found == boards.filter(it => goal.is_met_by(it))
}
