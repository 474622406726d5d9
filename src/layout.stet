// A sorted list of boards, packed so that a move can work on many of them at once.
//
// Neighbors in a sorted list have the same high squares, so each run of them stores those once. The
// low squares of a run's boards are its pattern, and runs that have equal patterns share one. So
// whatever a move works out about a pattern holds for all of its runs.
import ./board { Board }

// Squares below this one are low, and the rest are high.
pub type Cut = Int where 0 <= it <= board.square_count

// A run's first board is at `start` in the whole list.
pub data Run { pattern: Place, start: Size }

// Each run's high squares are at the same place in `highs`. No run is empty.
pub type Layout {
  pub readonly cut: Cut,
  pub readonly highs: List<Board> = [],
  pub readonly runs: List<Run> = [],
  pub readonly patterns: List<List<Board>> = [],
  pub readonly size: Int = 0,
  entry_count: Int = 0,
}

// Stands for a board, a run or a pattern that isn't there. It's still negative after the start of a
// run is added to it, or another of itself.
pub const missing = -(1 << 60)

// Where something is in a list, or `missing`.
pub type Place = Int where missing <= it <= 1 << 56

pub fn Layout.of(sorted: [Board], cut: Cut = 32) -> Layout {
  var builder = Builder.new(cut)
  for run in sorted.chunks_by(position => position & ~low_mask(cut)) {
    pattern = builder.pattern(run.map(position => position & low_mask(cut)))
    builder.add_run(run[0] & ~low_mask(cut), pattern)
  }

  builder.finish()
}

// One run, whose pattern is the whole of a list that isn't empty.
pub fn Layout.unpacked(take sorted: List<Board>) -> Layout {
  size = sorted.size
  Layout {
    cut: board.square_count,
    highs: [0],
    runs: [Run { pattern: 0, start: 0 }],
    patterns: [sorted],
    size,
    entry_count: size,
  }
}

pub fn low_mask(cut: Cut) -> Board {
  if cut == board.square_count { u64.max_value() } else { (u64(1) << cut) - 1 }
}

// A pattern that's `missing` is empty.
pub fn Layout.lows(self, pattern: Int) -> [Board] {
  if pattern == missing { @highs[..0] } else { @patterns[pattern] }
}

// Visits the boards in order, each with its place in the list.
pub inline fn Layout.each_board(self, visit: fn(Int, Board)) {
  for number, run in @runs {
    high = @highs[number]
    for offset, low in @patterns[run.pattern] { visit(run.start + offset, high | low) }
  }
}

pub fn Layout.find(self, position: Board) -> Int? {
  run = @runs[try find_sorted(@highs, position & ~low_mask(@cut))]
  run.start + try find_sorted(@patterns[run.pattern], position & low_mask(@cut))
}

fn find_sorted(sorted: [Board], wanted: Board) -> Int? {
  at = sorted.partition_point(item => item < wanted)
  if sorted.get(at) == wanted { at } else { none }
}

// Makes a layout from its runs, which have to be added in order.
pub type Builder { layout: Layout, by_hash: Map<u64, Int> }

pub fn Builder.new(cut: Cut) -> Builder { Builder { layout: Layout { cut }, by_hash: Map() } }

// Returns the pattern's number, which is `missing` for an empty one. Two patterns whose hashes
// collide are both kept, so a collision only costs some sharing.
pub fn Builder.pattern(edit self, take lows: List<Board>) -> Int {
  if lows.is_empty() { return missing }

  number = @layout.patterns.size
  known = @by_hash.get_or_insert(hash(lows), number)
  if known < number and @layout.patterns[known] == lows { return known }
  @layout.entry_count += lows.size
  @layout.patterns.push(lows)
  number
}

simd fn hash(lows: [Board]) -> u64 {
  var sum = u64(lows.size)  // An entry of 0 adds nothing below.
  for low in lows {
    mixed = (low ^ (low >> 29)) *% 0x9e37_79b9_7f4a_7c15
    sum = sum +% (mixed ^ (mixed >> 32)) *% 0xbf58_476d_1ce4_e5b9
  }

  sum
}

pub inline fn Builder.add_run(edit self, high: Board, pattern: Int) {
  if pattern == missing { return }
  @layout.highs.push(high)
  @layout.runs.push(Run { pattern, start: @layout.size })
  @layout.size += @layout.patterns[pattern].size
}

pub fn Builder.finish(take self) -> Layout { take @layout }

// A move takes about this many times as long over a run as over an entry of a pattern.
const run_cost = 4

// Cuts are tried at every other square.
const cut_step = 2

// Roughly how much work it is to find the boards that a move brings together.
pub fn Layout.cost(self) -> Int { run_cost * @runs.size + @entry_count }

// Roughly how much memory it takes.
pub fn Layout.bytes(self) -> Int { 24 * @runs.size + 24 * @patterns.size + 8 * @entry_count }

// Whether the runs share too little to be worth keeping apart.
pub fn Layout.is_irregular(self) -> Bool { 2 * @cost() > @size }

// The same boards, cut where they cost least. A lower cut never has fewer runs, and a higher one
// never has fewer entries, which says when to stop looking.
pub fn Layout.best_cut(self) -> Layout {
  var best = copy self, tried = copy self
  while tried.cut >= cut_step and run_cost * tried.runs.size < best.cost() {
    tried = tried.cut_lower(tried.cut - cut_step)
    if tried.cost() < best.cost() { best = copy tried }
  }

  tried = self
  while tried.cut + cut_step <= board.square_count and tried.entry_count < best.cost() {
    tried = tried.cut_higher(tried.cut + cut_step)
    if tried.cost() < best.cost() { best = copy tried }
  }

  best
}

// Breaks each run into shorter ones.
fn Layout.cut_lower(self, cut: Cut) -> Layout {
  require cut <= @cut

  var builder = Builder.new(cut)
  pieces = @patterns.map(
    lows => lows
      .chunks_by(low => low & ~low_mask(cut))
      .map(
        piece => (piece[0] & ~low_mask(cut), builder.pattern(piece.map(low => low & low_mask(cut))))
      )
  )

  for number, run in @runs {
    for (middle, pattern) in pieces[run.pattern] {
      builder.add_run(@highs[number] | middle, pattern)
    }
  }

  builder.finish()
}

// Joins the runs that now have the same high squares.
fn Layout.cut_higher(self, cut: Cut) -> Layout {
  require cut >= @cut

  var builder = Builder.new(cut), joined = Map<List<(Board, Int)>, Int>()
  var pieces = List<(Board, Int)>()
  for number, high in @highs {
    pieces.push((high & low_mask(cut), @runs[number].pattern))
    if @highs.get(number + 1) is some(next) and (next ^ high) & ~low_mask(cut) == 0 { continue }

    pattern = joined.get_or_insert_by(
      pieces,
      () => builder.pattern(
        pieces.flat_map(((middle, piece)) => @patterns[piece].map(low => middle | low))
      ),
    )

    builder.add_run(high & ~low_mask(cut), pattern)
    pieces.clear()
  }

  builder.finish()
}
