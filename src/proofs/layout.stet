// Why runs and patterns make up a sorted list.
part of layout

// The halves of a board.

pub proof fn halves_join(position: Board, cut: Cut) {
  claim high_of(position, cut) | low_of(position, cut) == position
  claim is_high(high_of(position, cut), cut) and is_low(low_of(position, cut), cut)
}

pub proof fn halves_part(high: Board, low: Board, cut: Cut) {
  require is_high(high, cut), is_low(low, cut)
  claim high_of(high | low, cut) == high and low_of(high | low, cut) == low
}

// Boards are ordered by their high squares, and then by their low ones.
pub proof fn highs_keep_order(a: Board, b: Board, cut: Cut) {
  claim if high_of(a, cut) < high_of(b, cut) { a < b }
  claim if high_of(a, cut) > high_of(b, cut) { a > b }
  claim if high_of(a, cut) == high_of(b, cut) { (a < b) == (low_of(a, cut) < low_of(b, cut)) }
}

// One run.

pub proof fn run_rises(high: Board, lows: [Board], cut: Cut) {
  require is_high(high, cut), is_pattern(lows, cut)
  claim rises(joined(high, lows))
  claim every at in 0..lows.size {
    high_of(joined(high, lows)[at], cut) == high and low_of(joined(high, lows)[at], cut) == lows[at]
  }
}

pub proof fn run_has(high: Board, lows: [Board], cut: Cut, position: Board) {
  require is_high(high, cut), is_pattern(lows, cut)
  claim joined(high, lows).has(position)
    == (high_of(position, cut) == high and lows.has(low_of(position, cut)))

  run_rises(high, lows, cut)
}

proof fn lows_make_run(boards: [Board], high: Board, lows: [Board], cut: Cut) {
  require rises(boards), lows.size == boards.size
  require every at in 0..boards.size {
    high_of(boards[at], cut) == high and low_of(boards[at], cut) == lows[at]
  }

  claim is_pattern(lows, cut) and joined(high, lows) == boards

  prove every j in 0..lows.size {
    every i in 0..j { lows[i] < lows[j] }
  }
}

// Building a list.

proof fn more_runs_pack(
  boards: [Board],
  cut: Cut,
  highs: [Board],
  runs: [Run],
  patterns: [List<Board>],
  high: Board,
  run: Run,
) {
  require packs(boards, cut, highs, runs, patterns), every earlier in highs { earlier < high }
  require run.start == boards.size, 0 <= run.pattern < patterns.size
  require is_high(high, cut), is_pattern(patterns[run.pattern], cut)
  claim packs(
    boards + joined(high, patterns[run.pattern]),
    cut,
    highs + [high],
    runs + [run],
    patterns,
  )
}

proof fn Layout.one_more_run(self, high: Board, run: Run) {
  require every earlier in @highs { earlier < high }
  require run.start == @size, 0 <= run.pattern < @patterns.size
  require is_high(high, @cut), is_pattern(@patterns[run.pattern], @cut)

  longer = @boards + joined(high, @patterns[run.pattern])
  claim rises(longer) and packs(longer, @cut, @highs + [high], @runs + [run], @patterns)

  added = joined(high, @patterns[run.pattern])
  run_rises(high, @patterns[run.pattern], @cut)
  prove every j in 0..added.size {
    every i in 0..@size { @boards[i] < added[j] }
  } by {
    @run_of_is(i, @runs.size)
    highs_keep_order(@boards[i], added[j], @cut)
  }
}

// Reading a list.

pub proof fn Layout.run_is(self, number: Int) {
  require 0 <= number < @runs.size

  run = @runs[number]
  claim 0 <= run.pattern < @patterns.size
  claim is_run(@boards, run.start, @start(number + 1), @highs[number], @patterns[run.pattern], @cut)
  claim rises(@patterns[run.pattern])
}

pub proof fn Layout.runs_rise(self) { claim rises(@highs) and @start(0) == 0 }

// The run that a place is in, among the first `count`.
spec fn Layout.run_of(self, at: Int, count: Int) -> Int {
  decreases count

  if count <= 0 or @start(count - 1) <= at { count - 1 } else { @run_of(at, count - 1) }
}

proof fn Layout.run_of_is(self, at: Int, count: Int) {
  require 0 <= count <= @runs.size, 0 <= at < @start(count), at < @size
  decreases count

  number = @run_of(at, count)
  claim 0 <= number < count and @start(number) <= at < @start(number + 1)
  claim high_of(@boards[at], @cut) == @highs[number]

  if @start(count - 1) <= at {
    lows = @patterns[@runs[count - 1].pattern]
    run_rises(@highs[count - 1], lows, @cut)
  } else {
    @run_of_is(at, count - 1)
  }
}

// A board is found by its high squares, and then by its low ones.
pub proof fn Layout.place_by_halves(self, position: Board) {
  number = place_of(@highs, high_of(position, @cut))
  lows = lows_of(@patterns, @pattern_at(high_of(position, @cut)))
  offset = place_of(lows, low_of(position, @cut))
  claim place_of(@boards, position) == if offset < 0 { -1 } else { @start(number) + offset }
  claim rises(@highs) and is_pattern(lows, @cut) and rises(lows)
  claim @is_pattern_number(@pattern_at(high_of(position, @cut)))

  at = place_of(@boards, position)
  if number >= 0 { @run_is(number) }
  if offset >= 0 {
    halves_join(position, @cut)
  } else if at >= 0 {
    @run_of_is(at, @runs.size)
    run_rises(@highs[number], lows, @cut)
  }
}

// Moving the cut.

proof fn joined_twice(high: Board, middle: Board, lows: [Board]) {
  claim joined(high, joined(middle, lows)) == joined(high | middle, lows)
}

proof fn middle_joins(high: Board, middle: Board, cut: Cut, above: Cut) {
  require cut <= above, is_high(high, above), is_low(middle, above), is_high(middle, cut)
  claim is_high(high | middle, cut)
  claim high_of(high | middle, above) == high and low_of(high | middle, above) == middle
}

proof fn run_joins(high: Board, lows: [Board], earlier: [Board], cut: Cut, above: Cut) {
  require cut <= above, is_pattern(lows, cut)

  top = high_of(high, above)
  added = joined(low_of(high, above), lows)
  claim every low in added { is_low(low, above) }
  claim joined(top, earlier + added) == joined(top, earlier) + joined(high, lows)

  prove every at in 0..lows.size { is_low(added[at], above) }

  halves_join(high, above)
  joined_twice(top, low_of(high, above), lows)
}

proof fn run_has_pattern(high: Board, lows: [Board], cut: Cut) {
  require is_high(high, cut), rises(joined(high, lows)), every low in lows { is_low(low, cut) }
  claim is_pattern(lows, cut)
}

pub proof fn Layout.has_by_halves(self) {
  claim rises(@highs)
  claim every position: Board {
    @boards.has(position) == @lows_at(high_of(position, @cut)).has(low_of(position, @cut))
  }

  claim every position in @boards { @highs.has(high_of(position, @cut)) }

  prove every position: Board {
    @boards.has(position) == @lows_at(high_of(position, @cut)).has(low_of(position, @cut))
  } by {
    @place_by_halves(position)
  }
}

pub proof fn Layout.board_is(self, number: Int, offset: Int) {
  require 0 <= number < @runs.size

  lows = lows_of(@patterns, @runs[number].pattern)

  require 0 <= offset < lows.size

  claim @start(number) + offset < @size
    and @boards[@start(number) + offset] == @highs[number] | lows[offset]
}
