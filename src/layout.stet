// A sorted list of boards, packed so that a move can work on many of them at once.
//
// Neighbors in a sorted list have the same high squares, so each run of them stores those once. The
// low squares of a run's boards are its pattern, and runs that have equal patterns share one. So
// whatever a move works out about a pattern holds for all of its runs.
part proofs/layout

import ./board { Board }
import ./order { place_of, rises }

// Squares below this one are low, and the rest are high.
pub type Cut = Int where 0 <= it <= board.square_count

// A run's first board is at `start` in the whole list.
pub data Run { pattern: Place, start: Size }

// Each run's high squares are at the same place in `highs`. No run is empty. `boards` is the list
// that all this stands for.
pub type Layout {
  pub readonly cut: Cut,
  pub readonly highs: List<Board> = [],
  pub readonly runs: List<Run> = [],
  pub readonly patterns: List<List<Board>> = [],
  pub readonly size: Int = 0,
  pub readonly boards: ProofOnly<List<Board>> = proof_only([]),
  entry_count: Int = 0,
}
  // Each board is listed once, in order.
  claim rises(@boards)
  claim @boards.size == @size and @highs.size == @runs.size
  claim every lows in @patterns { is_pattern(lows, @cut) }
  claim packs(@boards, @cut, @highs, @runs, @patterns)

// The runs follow one another, and make up just these boards.
pub spec fn packs(
  boards: [Board],
  cut: Cut,
  highs: [Board],
  runs: [Run],
  patterns: [List<Board>],
) -> Bool {
  opaque

  highs.size == runs.size
    and rises(highs)
    and run_start(runs, 0, boards.size) == 0
    and every number, run in runs {
      0 <= run.pattern < patterns.size
        and is_run(
          boards,
          run.start,
          run_start(runs, number + 1, boards.size),
          highs[number],
          patterns[run.pattern],
          cut,
        )
    }
}

pub spec fn run_start(runs: [Run], number: Int, size: Int) -> Int {
  if 0 <= number < runs.size { runs[number].start } else { size }
}

pub spec fn is_run(
  boards: [Board],
  from: Int,
  to: Int,
  high: Board,
  lows: [Board],
  cut: Cut,
) -> Bool {
  0 <= from
    and to == from + lows.size
    and to <= boards.size
    and is_high(high, cut)
    and is_pattern(lows, cut)
    and boards[from..to] == joined(high, lows)
}

pub spec fn is_pattern(lows: [Board], cut: Cut) -> Bool {
  opaque

  rises(lows) and every low in lows { is_low(low, cut) }
}

pub spec fn joined(high: Board, lows: [Board]) -> [Board] {
  opaque

  claim result.size == lows.size
  claim every at in 0..lows.size { result[at] == high | lows[at] }

  lows.map(low => high | low)
}

pub spec fn high_of(position: Board, cut: Cut) -> Board { position & ~low_mask(cut) }

pub spec fn low_of(position: Board, cut: Cut) -> Board { position & low_mask(cut) }

pub spec fn is_high(position: Board, cut: Cut) -> Bool { low_of(position, cut) == 0 }

pub spec fn is_low(position: Board, cut: Cut) -> Bool { high_of(position, cut) == 0 }

// Where a run starts. After the last one, it's the end of the list.
pub spec fn Layout.start(self, number: Int) -> Int { run_start(@runs, number, @size) }

pub spec fn Layout.is_pattern_number(self, pattern: Int) -> Bool {
  pattern == missing or 0 <= pattern < @patterns.size
}

// The pattern of the run that has these high squares, or `missing`.
pub spec fn Layout.pattern_at(self, high: Board) -> Int {
  number = place_of(@highs, high)
  if number < 0 { missing } else { @runs[number].pattern }
}

pub spec fn Layout.lows_at(self, high: Board) -> [Board] { lows_of(@patterns, @pattern_at(high)) }

pub spec fn lows_of(patterns: [List<Board>], pattern: Int) -> [Board] {
  if 0 <= pattern < patterns.size { patterns[pattern] } else { [] }
}

// Stands for a board, a run or a pattern that isn't there. It's still negative after the start of a
// run is added to it, or another of itself.
pub const missing = -(1 << 60)

// Where something is in a list, or `missing`.
pub type Place = Int where missing <= it <= 1 << 56

pub fn Layout.of(sorted: [Board], cut: Cut = 32) -> Layout {
  proved require rises(sorted)
  claim result.boards == sorted and result.cut == cut

  var builder = Builder.new(cut)
  pieces = builder.pack(sorted)
  Layout {
    ..builder.finish(),
    highs: pieces.highs,
    runs: pieces.runs,
    size: sorted.size,
    boards: proof_only(sorted),
  }
}

// One run, whose pattern is the whole of a list that isn't empty.
pub fn Layout.unpacked(take sorted: List<Board>) -> Layout {
  proved require rises(sorted)
  claim result.boards == old sorted

  size = sorted.size
  Layout {
    cut: board.square_count,
    highs: [0],
    runs: [Run { pattern: 0, start: 0 }],
    boards: proof_only(sorted),
    patterns: [sorted],
    size,
    entry_count: size,
  }
}

pub fn low_mask(cut: Cut) -> Board {
  if cut == board.square_count { u64.max_value() } else { (u64(1) << cut) - 1 }
}

// A pattern that's `missing` is empty.
pub fn Layout.lows(self, pattern: Int) -> [Board] {
  claim result == lows_of(@patterns, pattern)

  if pattern == missing { @highs[..0] } else { @patterns[pattern] }
}

pub proof fn Layout.has_pattern(self, pattern: Int) {
  lows = lows_of(@patterns, pattern)
  claim is_pattern(lows, @cut) and rises(lows) and every low in lows { is_low(low, @cut) }
}

pub fn Layout.find(self, position: Board) -> Int? {
  claim (result else -1) == place_of(@boards, position)

  proof @place_by_halves(position)
  run = @runs[try find_sorted(@highs, position & ~low_mask(@cut))]
  run.start + try find_sorted(@patterns[run.pattern], position & low_mask(@cut))
}

fn find_sorted(sorted: [Board], wanted: Board) -> Int? {
  proved require rises(sorted)
  claim (result else -1) == place_of(sorted, wanted) and (result is none) == not sorted.has(wanted)

  at = sorted.partition_point(item => item < wanted)
  if sorted.get(at) == wanted { at } else { none }
}

// Makes a layout from its runs, which have to be added in order.
pub type Builder { pub readonly layout: Layout, by_hash: Map<u64, Int> }

pub fn Builder.new(cut: Cut) -> Builder {
  claim result.layout.cut == cut and result.layout.boards == [] and result.layout.highs == []

  Builder { layout: Layout { cut }, by_hash: Map() }
}

pub spec fn Builder.lows(self, pattern: Int) -> [Board] { lows_of(@layout.patterns, pattern) }

// It has the same runs as `before`, and may have more patterns.
pub spec fn Builder.only_adds_patterns(self, before: Builder) -> Bool {
  @layout.cut == before.layout.cut
    and @layout.boards == before.layout.boards
    and @layout.highs == before.layout.highs
    and keeps_patterns(@layout.patterns, before.layout.patterns)
}

pub spec fn keeps_patterns(after: [List<Board>], before: [List<Board>]) -> Bool {
  after.size >= before.size and every at in 0..before.size { after[at] == before[at] }
}

// Returns the pattern's number, which is `missing` for an empty one. Two patterns whose hashes
// collide are both kept, so a collision only costs some sharing.
pub fn Builder.pattern(edit self, take lows: List<Board>) -> Int {
  proved require is_pattern(lows, @layout.cut)
  claim @only_adds_patterns(old self)
  claim @layout.is_pattern_number(result) and @lows(result) == old lows
  claim (result == missing) == (old lows).is_empty()

  if lows.is_empty() { return missing }

  number = @layout.patterns.size
  known = @by_hash.get_or_insert(hash(lows), number)
  if known < number and @layout.patterns[known] == lows { return known }
  @layout.entry_count += lows.size
  @layout.patterns.push(lows)
  number
}

simd fn hash(lows: [Board]) -> u64 {
  var sum = u64(lows.size)  // An entry of 0 adds nothing below.
  for low in lows {
    mixed = (low ^ (low >> 29)) *% 0x9e37_79b9_7f4a_7c15
    sum = sum +% (mixed ^ (mixed >> 32)) *% 0xbf58_476d_1ce4_e5b9
  }

  sum
}

pub inline fn Builder.add_run(edit self, high: Board, pattern: Int) {
  proved require is_high(high, @layout.cut)
  proved require every earlier in @layout.highs { earlier < high }
  claim @layout.cut == old @layout.cut and @layout.patterns == old @layout.patterns
  claim @layout.boards == old @layout.boards + joined(high, @lows(pattern))
  claim every earlier in @layout.highs { earlier <= high }
  claim every position: Board {
    @layout.boards.has(position)
      == ((old @layout.boards).has(position)
        or (high_of(position, @layout.cut) == high
          and @lows(pattern).has(low_of(position, @layout.cut))))
  }

  prove every position: Board {
    joined(high, @lows(pattern)).has(position)
      == (high_of(position, @layout.cut) == high
        and @lows(pattern).has(low_of(position, @layout.cut)))
  } by {
    run_has(high, @lows(pattern), @layout.cut, position)
  }

  if pattern == missing { return }
  size = @layout.patterns[pattern].size
  run = Run { pattern, start: @layout.size }
  proof @layout.one_more_run(high, run)
  @layout.boards = proof_only(@layout.boards + joined(high, @layout.patterns[pattern]))
  @layout.highs.push(high)
  @layout.runs.push(run)
  @layout.size += size
}

// Part of a list, as runs whose patterns are a builder's.
data Pieces { highs: List<Board> = [], runs: List<Run> = [] }

// Breaks a sorted list into runs, and adds their patterns but not the runs themselves.
fn Builder.pack(edit self, sorted: [Board]) -> Pieces {
  proved require rises(sorted)
  claim @only_adds_patterns(old self)
  claim packs(sorted, @layout.cut, result.highs, result.runs, @layout.patterns)
  claim every high in result.highs {
    any position in sorted { high == high_of(position, @layout.cut) }
  }

  mask = low_mask(@layout.cut)
  spec cut = @layout.cut
  var pieces = Pieces {}, from: Size = 0
  while from < sorted.size {
    invariant packs(sorted[..from], cut, pieces.highs, pieces.runs, @layout.patterns)

    invariant from == sorted.size
      or every high in pieces.highs { high < high_of(sorted[from], cut) }

    high = sorted[from] & ~mask
    var to = from + 1
    while to < sorted.size and sorted[to] & ~mask == high { to += 1 }

    lows = sorted[from..to].map(position => position & mask)
    proof lows_make_run(sorted[from..to], high, lows, cut)
    run = Run { pattern: @pattern(lows), start: from }
    proof {
      more_runs_pack(sorted[..from], cut, pieces.highs, pieces.runs, @layout.patterns, high, run)
      if to < sorted.size { highs_keep_order(sorted[from], sorted[to], cut) }
    }

    pieces.highs.push(high)
    pieces.runs.push(run)
    from = to
  }

  pieces
}

pub fn Builder.finish(take self) -> Layout { take @layout }

// A move takes about this many times as long over a run as over an entry of a pattern.
const run_cost = 4

// Cuts are tried at every other square.
const cut_step = 2

// Roughly how much work it is to find the boards that a move brings together.
pub fn Layout.cost(self) -> Int { run_cost * @runs.size + @entry_count }

// Roughly how much memory it takes.
pub fn Layout.bytes(self) -> Int { 24 * @runs.size + 24 * @patterns.size + 8 * @entry_count }

// Whether the runs share too little to be worth keeping apart.
pub fn Layout.is_irregular(self) -> Bool { 2 * @cost() > @size }

// The same boards, cut where they cost least. A lower cut never has fewer runs, and a higher one
// never has fewer entries, which says when to stop looking.
pub fn Layout.best_cut(self) -> Layout {
  claim result.boards == @boards

  var best = copy self, tried = copy self
  while tried.cut >= cut_step and run_cost * tried.runs.size < best.cost() {
    tried = tried.cut_lower(tried.cut - cut_step)
    if tried.cost() < best.cost() { best = copy tried }
  }

  tried = self
  while tried.cut + cut_step <= board.square_count and tried.entry_count < best.cost() {
    invariant best.boards == @boards and tried.boards == @boards

    tried = tried.cut_higher(tried.cut + cut_step)
    if tried.cost() < best.cost() { best = copy tried }
  }

  best
}

// Breaks each run into shorter ones.
fn Layout.cut_lower(self, cut: Cut) -> Layout {
  require cut <= @cut
  claim result.boards == @boards

  var builder = Builder.new(cut), all_pieces = List<Pieces>()
  for number, lows in @patterns {
    invariant all_pieces.size == number
    invariant every at, pieces in all_pieces {
      pieces.make(@patterns[at], cut, @cut, builder.layout.patterns)
    }

    pieces = builder.pack(lows)

    prove every position in lows { is_low(high_of(position, cut), @cut) }

    all_pieces.push(pieces)
  }

  proof @runs_rise()
  for number, run in @runs {
    invariant 0 <= @start(number) <= @size and builder.layout.boards == @boards[..@start(number)]

    proof @run_is(number)
    builder.add_pieces(
      @highs[number],
      all_pieces[run.pattern],
      proof_only(@patterns[run.pattern]),
      @cut,
    )
  }

  builder.finish()
}

// These are the pieces of a pattern that's below the higher cut `above`.
spec fn Pieces.make(self, lows: [Board], cut: Cut, above: Cut, patterns: [List<Board>]) -> Bool {
  packs(lows, cut, @highs, @runs, patterns) and every middle in @highs { is_low(middle, above) }
}

// Adds a run that was cut at `above`, as its pieces.
inline fn Builder.add_pieces(
  edit self,
  high: Board,
  pieces: Pieces,
  lows: ProofOnly<List<Board>>,
  above: Cut,
) {
  proved require @layout.cut <= above and is_high(high, above)
  proved require pieces.make(lows, @layout.cut, above, @layout.patterns)
  proved require every earlier in @layout.highs { high_of(earlier, above) < high }
  claim @layout.cut == old @layout.cut and @layout.patterns == old @layout.patterns
  claim @layout.boards == old @layout.boards + joined(high, lows)
  claim every earlier in @layout.highs { high_of(earlier, above) <= high }

  spec (cut, patterns) = (@layout.cut, @layout.patterns)
  prove every earlier in @layout.highs {
    pieces.runs.size == 0 or earlier < high | pieces.highs[0]
  } by {
    halves_part(high, pieces.highs[0], above)
    highs_keep_order(earlier, high | pieces.highs[0], above)
  }

  for at, run in pieces.runs {
    spec done = run_start(pieces.runs, at, lows.size)

    invariant 0 <= done <= lows.size
      and @layout.boards == old @layout.boards + joined(high, lows)[..done]
    invariant every earlier in @layout.highs {
      at == pieces.runs.size or earlier < high | pieces.highs[at]
    }

    middle = pieces.highs[at]
    proof {
      joined_twice(high, middle, patterns[run.pattern])
      middle_joins(high, middle, cut, above)
    }

    @add_run(high | middle, run.pattern)
    prove every earlier in @layout.highs { high_of(earlier, above) <= high } by {
      highs_keep_order(earlier, high | middle, above)
    }

    proof if at + 1 < pieces.runs.size {
      halves_part(high, pieces.highs[at + 1], above)
      highs_keep_order(high | middle, high | pieces.highs[at + 1], above)
    }
  }
}

// Joins the runs that now have the same high squares.
fn Layout.cut_higher(self, cut: Cut) -> Layout {
  require cut >= @cut
  claim result.boards == @boards

  var builder = Builder.new(cut), known = Map<List<(Board, Int)>, Int>()
  var pieces = List<(Board, Int)>()
  spec var done = 0
  proof @runs_rise()
  for number, high in @highs {
    spec waiting = spread(pieces, @patterns)

    invariant builder.layout.boards == @boards[..done]
    invariant every low in waiting { is_low(low, cut) }
    invariant if number == @runs.size {
      done == @size
    } else {
      joined(high_of(@highs[number], cut), waiting) == @boards[done..@start(number)]
        and every earlier in builder.layout.highs { earlier < high_of(@highs[number], cut) }
    }

    invariant every key, pattern in known {
      builder.layout.is_pattern_number(pattern) and builder.lows(pattern) == spread(key, @patterns)
    }

    spec earlier_pieces = pieces
    pieces.push((high & low_mask(cut), @runs[number].pattern))
    spec (top, lows) = (high_of(high, cut), spread(pieces, @patterns))
    proof {
      @run_is(number)
      prove lows
        == spread(earlier_pieces, @patterns)
          + joined(low_of(high, cut), @patterns[@runs[number].pattern])
      run_joins(
        high,
        @patterns[@runs[number].pattern],
        spread(earlier_pieces, @patterns),
        @cut,
        cut,
      )
      prove joined(top, lows) == @boards[done..@start(number + 1)]
    }

    if @highs.get(number + 1) is some(next) and next & ~low_mask(cut) == high & ~low_mask(cut) {
      continue
    }

    proof {
      halves_join(high, cut)
      run_has_pattern(top, lows, cut)
      if number + 1 < @runs.size { highs_keep_order(high, @highs[number + 1], cut) }
    }

    pattern = known.get(pieces) else {
      added = builder.pattern(@spread_out(pieces))
      known[pieces] = added
      added
    }

    builder.add_run(high & ~low_mask(cut), pattern)
    pieces.clear()
    spec done = @start(number + 1)
  }

  builder.finish()
}

// Each piece is some squares, and a pattern that goes below them.
spec fn spread(pieces: [(Board, Int)], patterns: [List<Board>]) -> [Board] {
  (middle, pattern) = pieces.last() else return []
  spread(pieces[..pieces.size - 1], patterns) + joined(middle, lows_of(patterns, pattern))
}

fn Layout.spread_out(self, pieces: [(Board, Int)]) -> List<Board> {
  claim result == spread(pieces, @patterns)

  var lows = List<Board>()
  for (middle, pattern) in pieces {
    added = @patterns[pattern].map(low => middle | low)
    lows.append(added)
  }

  lows
}
