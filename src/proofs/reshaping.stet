// Why a reshaped list has the right boards.
part of reshaping

spec fn is_union(both: [Board], left: [Board], right: [Board]) -> Bool {
  opaque

  every position: Board {
    both.has(position) == (left.has(position) or right.has(position))
  }
}

spec fn are_apart(left: [Board], right: [Board]) -> Bool {
  every position in right { not left.has(position) }
}

// These high squares come before those of run number `next`.
spec fn is_before(high: Board, listed: Layout, next: Int) -> Bool {
  not (0 <= next < listed.highs.size) or high < listed.highs[next]
}

// The runs before number `next` have just the boards whose high squares come before its own.
proof fn runs_before(listed: Layout, next: Int, high: Board) {
  require 0 <= next <= listed.runs.size, next == listed.runs.size or high <= listed.highs[next]
  require every number in 0..next { listed.highs[number] < high }

  is_here = next < listed.runs.size and listed.highs[next] == high
  claim listed.pattern_at(high) == if is_here { listed.runs[next].pattern } else { missing }
  claim if is_here {
    listed.runs[next].pattern >= 0
      and is_high(high, listed.cut)
      and is_before(high, listed, next + 1)
  }
}

proof fn patterns_are_apart(left: Layout, right: Layout, high: Board) {
  require left.cut == right.cut, are_apart(left.boards, right.boards), is_high(high, left.cut)
  claim are_apart(left.lows_at(high), right.lows_at(high))

  prove every low in right.lows_at(high) { not left.lows_at(high).has(low) } by {
    layout.halves_part(high, low, left.cut)
    left.place_by_halves(high | low)
  }
}

// `done` has the first i of the left boards and the first j of the right, which are the lowest.
spec fn is_merged(done: [Board], left: [Board], i: Int, right: [Board], j: Int) -> Bool {
  0 <= i <= left.size
    and 0 <= j <= right.size
    and rises(done)
    and (every position in done {
      (left.has(position) or right.has(position))
        and (i == left.size or position < left[i])
        and (j == right.size or position < right[j])
    })
    and (every at in 0..i { done.has(left[at]) })
    and every at in 0..j { done.has(right[at]) }
}

proof fn has_square_by_halves(position: Board, square: Square, cut: layout.Cut) {
  claim board.has(position, square)
    == board.has(if square < cut { low_of(position, cut) } else { high_of(position, cut) }, square)
}

spec fn is_kept(kept: [Board], lows: [Board], square: Square, has_token: Bool, cut: Int) -> Bool {
  opaque

  every low: Board {
    kept.has(low) == (lows.has(low) and (square >= cut or board.has(low, square) == has_token))
  }
}

// What a loop over the runs needs to know of the next one.
proof fn next_run(listed: Layout, number: Int) {
  require 0 <= number < listed.runs.size

  (high, pattern, cut) = (listed.highs[number], listed.runs[number].pattern, listed.cut)
  claim 0 <= pattern < listed.patterns.size
    and is_high(high, cut)
    and is_before(high, listed, number + 1)
  claim rises(listed.patterns[pattern])
    and every low in listed.patterns[pattern] { is_low(low, cut) }
  claim every position in listed.boards {
    is_before(high_of(position, cut), listed, number + 1) == (high_of(position, cut) <= high)
  }

  claim every position: Board {
    if high_of(position, cut) == high {
      listed.boards.has(position) == listed.patterns[pattern].has(low_of(position, cut))
    }
  }

  listed.has_by_halves()
}

// A board's weight is found within its run.
proof fn run_weights_are(listed: Layout, weights: [Weight], number: Int) {
  require 0 <= number < listed.runs.size

  run = listed.runs[number]
  lows = lows_of(listed.patterns, run.pattern)

  require run.start + lows.size <= weights.size

  claim every position: Board {
    if high_of(position, listed.cut) == listed.highs[number] {
      weight_at(weights, place_of(listed.boards, position)) == weight_at(
        weights[run.start..][..lows.size],
        place_of(lows, low_of(position, listed.cut)),
      )
    }
  }

  prove every position: Board {
    if high_of(position, listed.cut) == listed.highs[number] {
      weight_at(weights, place_of(listed.boards, position)) == weight_at(
        weights[run.start..][..lows.size],
        place_of(lows, low_of(position, listed.cut)),
      )
    }
  } by {
    listed.place_by_halves(position)
  }
}

spec fn Span.covers(self, at: Int) -> Bool { @to <= at < @to + @size }

spec fn Span.is_shared(self, left: [Board], right: [Board]) -> Bool {
  @from + @size <= left.size
    and @to + @size <= right.size
    and every at in @to..@to + @size { right[at] == left[@from + at - @to] }
}

spec fn is_covered(spans: [Span], at: Int) -> Bool {
  opaque

  any span in spans { span.covers(at) }
}

// The spans have just the boards that are in both patterns.
spec fn are_shared(spans: [Span], left: [Board], right: [Board]) -> Bool {
  opaque

  (every span in spans { span.is_shared(left, right) })
    and every at, position in right { is_covered(spans, at) or not left.has(position) }
}

// Where the weights for one of the new list's runs come from, if the old list has that run.
proof fn run_sources(from: Layout, weights: [Weight], to: Layout, number: Int, next: Int) {
  require from.cut == to.cut,
    weights.size == from.size,
    0 <= number < to.runs.size,
    0 <= next <= from.runs.size

  high = to.highs[number]

  require next == from.runs.size or high <= from.highs[next],
    every earlier in 0..next { from.highs[earlier] < high }

  start = to.start(number)
  (old_lows, new_lows) = (from.lows_at(high), lows_of(to.patterns, to.runs[number].pattern))
  claim from.pattern_at(high)
    == if from.highs.get(next) == high { from.runs[next].pattern } else { missing }
  claim every at, position in to.boards {
    if start <= at < start + new_lows.size {
      offset = place_of(old_lows, new_lows[at - start])
      place_of(from.boards, position) == if offset < 0 { -1 } else { from.start(next) + offset }
    }
  }

  layout.run_rises(high, new_lows, to.cut)
  prove every at, position in to.boards {
    if start <= at < start + new_lows.size {
      offset = place_of(old_lows, new_lows[at - start])
      place_of(from.boards, position) == if offset < 0 { -1 } else { from.start(next) + offset }
    }
  } by {
    from.place_by_halves(position)
  }
}

// Arrivals.

spec fn due_board(waiting: [Branch], next: Int) -> Board {
  if 0 <= next < waiting.size { waiting[next].board } else { u64.max_value() }
}

// A list and its arrivals, and the boards and weights that have been merged from them so far.
spec data Arriving {
  listed: List<Board>,
  weights: List<Weight>,
  waiting: List<Branch>,
  boards: List<Board> = [],
  kept: List<Weight> = [],
}

spec fn Arriving.with_board(self, position: Board, weight: Weight) -> Arriving {
  Arriving { ..self, boards: @boards + [position], kept: @kept + [weight] }
}

spec fn Arriving.is_of(self, listed: [Board], weights: [Weight], waiting: [Branch]) -> Bool {
  @listed == listed and @weights == weights and @waiting == waiting
}

spec fn Arriving.is_in(self, boards: [Board], kept: [Weight], size: Int) -> Bool {
  0 <= size <= boards.size
    and size <= kept.size
    and boards[..size] == @boards
    and kept[..size] == @kept
}

spec fn Arriving.has_source(self, position: Board, weight: Weight) -> Bool {
  (@listed.has(position) and weight == weight_at(@weights, place_of(@listed, position)))
    or @waiting.has(Branch { board: position, weight })
}

// It has merged the list up to `at`, and the arrivals up to `next`.
spec fn Arriving.is_at(self, at: Int, next: Int) -> Bool {
  opaque

  claim if result { 0 <= at <= @listed.size and 0 <= next <= @waiting.size }

  0 <= at <= @listed.size
    and 0 <= next <= @waiting.size
    and @weights.size == @listed.size
    and @kept.size == @boards.size
    and rises(@listed)
    and branches_rise(@waiting)
    and (every branch in @waiting { not @listed.has(branch.board) })
    and rises(@boards)
    and (every j, position in @boards {
      @has_source(position, @kept[j])
        and (at == @listed.size or position < @listed[at])
        and (next == @waiting.size or position < @waiting[next].board)
    })
    and (every i in 0..at { @weights[i] == 0 or @boards.has(@listed[i]) })
    and every i in 0..next { @boards.has(@waiting[i].board) }
}

proof fn Arriving.arrive(self, at: Int, next: Int, weight: Weight) {
  require @is_at(at, next), next < @waiting.size, weight == @waiting[next].weight
  require at == @listed.size or @waiting[next].board < @listed[at]
  claim @with_board(@waiting[next].board, weight).is_at(at, next + 1)
}

proof fn Arriving.stay(self, at: Int, next: Int) {
  require @is_at(at, next),
    at < @listed.size,
    at < @weights.size,
    @listed[at] <= due_board(@waiting, next)

  after = if @weights[at] != 0 { @with_board(@listed[at], @weights[at]) } else { self }
  claim after.is_at(at + 1, next)
}

proof fn Arriving.end(self, next: Int) {
  require @is_at(@listed.size, next), next == @waiting.size
  claim rises(@boards) and @kept.size == @boards.size and @weights.size == @listed.size
  claim every j, position in @boards { @has_source(position, @kept[j]) }
  claim every i, position in @listed { @weights[i] == 0 or @boards.has(position) }
  claim every branch in @waiting { @boards.has(branch.board) }
}
