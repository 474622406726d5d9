// Finds the boards that a move brings together.
//
// A group is the boards that differ only in which of the move's n squares has the token. Only they
// can lead to equal boards. Taking the token off keeps boards in order, so groups are found by
// dealing the sorted list into a lane for each square, and merging the lanes. That's done once for
// the runs' high squares, and then once for each set of patterns that meet.
import masks
import ./board { Board }
import ./goals { Goal }
import ./layout { Builder, Cut, Layout, Place, low_mask, missing }

// Runs that meet. `starts` has each lane's run, and `rest` is their high squares without the token.
pub data Family<n> { starts: [Place; n], rest: Board, block: Size }

// The range of a plan's groups that are in one set of patterns. In a wide block, they come `width`
// at a time with their boards side by side, so that each lane of them is one vector.
pub data Block { from: Size, to: Size, is_wide: Bool }

pub const width = 8

// Each of `groups` has its boards' places within their runs, and each of `rests` has the low
// squares that they share. A plan is complete if no group has a board that's missing from the list.
pub type Plan<n> {
  pub readonly tokens: [Board; n],
  pub readonly families: List<Family<n>> = [],
  pub readonly blocks: List<Block> = [],
  pub readonly groups: List<[Place; n]> = [],
  pub readonly rests: List<Board> = [],
  pub readonly is_complete: Bool = true,
}

// Groups the boards that meet the condition and have exactly one token on these n squares.
pub fn of_move<n>(listed: Layout, squares: Board, condition: Goal) -> Plan<n> {
  require squares.count_ones() == n, squares & (condition.tokens | condition.empty) == 0

  var tokens = [u64(0); n]
  for lane, square in board.squares(squares) { tokens[lane] = board.only(square) }
  grouped(listed, tokens, squares, condition)
}

// Makes a group of each board that meets the condition.
pub fn of_boards(listed: Layout, condition: Goal) -> Plan<1> {
  grouped(listed, [u64(0); 1], 0, condition)
}

simd fn grouped<n>(listed: Layout, tokens: [Board; n], squares: Board, condition: Goal) -> Plan<n> {
  var plan = Plan<n> { tokens }
  if condition.tokens & condition.empty != 0 { return plan }

  low = low_mask(listed.cut)
  tested = squares | condition.tokens | condition.empty
  var run_lanes = Lanes<n>.new(), low_lanes = Lanes<n>.new()
  for k in 0..n {
    run_lanes.deal(k, listed.highs, tested & ~low, (tokens[k] | condition.tokens) & ~low, squares)
  }

  var known = Memo<n>.new(listed.patterns.size)
  run_lanes.merge((rest, numbers) => {
    var patterns = [missing; n], starts: [Place; n] = [missing; n]
    for k in 0..n {
      if numbers[k] != missing {
        run = listed.runs[numbers[k]]
        (patterns[k], starts[k]) = (run.pattern, run.start)
      }
    }

    block = known.get(patterns, () => {
      for k in 0..n {
        lows = listed.lows(patterns[k])
        low_lanes.deal(k, lows, tested & low, (tokens[k] | condition.tokens) & low, squares)
      }

      plan.add_block(low_lanes)
    })

    if block != missing { plan.families.push(Family { starts, rest, block }) }
  })

  plan
}

// Returns the block's number, or `missing` if it has no groups.
inline fn Plan.add_block(edit self, lanes: Lanes<n>) -> Int {
  from = @groups.size
  lanes.merge((rest, places) => {
    @groups.push(places)
    @rests.push(rest)
  })

  size = @groups.size - from
  if size == 0 { return missing }
  is_complete = lanes.places.all(dealt => dealt.size == size)
  if not is_complete { @is_complete = false }
  @blocks.push(Block { from, to: @groups.size, is_wide: is_complete and are_wide(@groups[from..]) })
  @blocks.size - 1
}

// Places only rise along a lane, so it's enough to look at each vector's two ends.
inline fn are_wide<n>(groups: [[Place; n]]) -> Bool {
  if groups.size % width != 0 { return false }
  for at in 0..groups.size by width {
    for k in 0..n {
      if groups[at + width - 1][k] != groups[at][k] + width - 1 { return false }
    }
  }

  true
}

pub fn Plan.group_count(self) -> Int {
  @families.sum(family => @blocks[family.block].to - @blocks[family.block].from)
}

// The boards that a group lacks in this lane.
pub fn Plan.missing_boards(self, lane: Int, cut: Cut) -> Layout {
  token = @tokens[lane]
  var builder = Builder.new(cut)
  patterns = @blocks.map(block => {
    var lows = List<Board>()
    for at in block.from..block.to {
      if @groups[at][lane] == missing { lows.push(@rests[at] | (token & low_mask(cut))) }
    }

    builder.pattern(lows)
  })

  for family in @families {
    builder.add_run(family.rest | (token & ~low_mask(cut)), patterns[family.block])
  }

  builder.finish()
}

// Visits each group with its boards' places in the whole list, which are negative for missing ones,
// and with the squares that they share.
pub inline fn Plan.each_group(self, visit: fn([Int; n], Board)) {
  for family in @families {
    block = @blocks[family.block]
    for at in block.from..block.to {
      var places = [0; n]
      for k in 0..n { places[k] = family.starts[k] + @groups[at][k] }
      visit(places, family.rest | @rests[at])
    }
  }
}

// Each lane's rests are followed by an end mark.
type Lanes<n> { rests: [List<Board>; n], places: [List<Place>; n] }

// No rest is this full when there are lanes to merge, since the move's squares are empty there.
const end_of_lane: Board = u64.max_value()

fn Lanes.new() -> Lanes<n> {
  Lanes { rests: [List<Board>(); n], places: [List<Place>(); n] }
}

// Fills a lane with the keys whose `tested` squares are as `wanted`, and takes the token off them.
inline fn Lanes.deal(
  edit self,
  lane: Int,
  keys: [Board],
  tested: Board,
  wanted: Board,
  squares: Board,
) {
  edit rests = @rests[lane]
  edit places = @places[lane]
  rests.clear()
  places.clear()
  for from in 0..keys.size by 64 {
    chunk = keys[from..].first_items(64)
    var found: u64 = 0
    if chunk.size == 64 {
      found = masks.bitmask_x64(at => chunk[at] & tested == wanted)
    } else {
      for at, key in chunk {
        found |= if key & tested == wanted { u64(1) << at } else { 0 }
      }
    }

    board.each_square(found, at => {
      rests.push(chunk[at] & ~squares)
      places.push(from + at)
    })
  }

  rests.push(end_of_lane)
}

// Visits each rest that's in some lane, in order, with its place in each.
inline fn Lanes.merge(self, visit: fn(Board, [Place; n])) {
  size = @places[0].size
  var are_alike = true
  for k in 1..n { are_alike = are_alike and @rests[k] == @rests[0] }

  if are_alike {
    for at, rest in @rests[0][..size] {
      var places: [Place; n] = [0; n]
      for k in 0..n { places[k] = @places[k][at] }
      visit(rest, places)
    }

    return
  }

  var next = [0; n]
  loop {
    var rest = end_of_lane, places: [Place; n] = [0; n]
    for k in 0..n { rest = min(rest, @rests[k][next[k]]) }
    if rest == end_of_lane { return }

    for k in 0..n {
      is_here = @rests[k][next[k]] == rest
      place = @places[k].get(next[k]) else missing
      places[k] = if is_here { place } else { missing }
      next[k] += Int(is_here)
    }

    visit(rest, places)
  }
}

// Remembers a number for each set of patterns, some of which may be `missing`. A pattern usually
// meets the same others each time, so `latest` has the last set that each was the highest of.
pub type Memo<n> { latest: List<([Int; n], Int)>, all: Map<[Int; n], Int> }

pub fn Memo.new(pattern_count: Int) -> Memo<n> {
  Memo { latest: List.filled(pattern_count, ([missing; n], 0)), all: Map() }
}

pub inline fn Memo.get(edit self, patterns: [Int; n], make: fn() -> Int) -> Int {
  var highest = missing, differences = 0
  for k in 0..n { highest = max(highest, patterns[k]) }
  edit latest = @latest[highest]
  for k in 0..n { differences |= latest.0[k] ^ patterns[k] }
  if differences != 0 { latest = (patterns, @all.get_or_insert_by(patterns, make)) }
  latest.1
}
