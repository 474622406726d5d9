// Finds the boards that a move brings together.
//
// A group is the boards that differ only in which of the move's n squares has the token. Only they
// can lead to equal boards. Taking the token off keeps boards in order, so groups are found by
// dealing the sorted list into a lane for each square, and merging the lanes. That's done once for
// the runs' high squares, and then once for each set of patterns that meet.
part lanes, proofs/blocks, proofs/lanes, proofs/plans, proofs/stepping, proofs/stepping_terms

import masks
import ./board { Board, token_of }
import ./branches { Weight }
import ./focus { Focus }
import ./goals { Goal }
import ./layout {
  Builder, Cut, Layout, Place, high_of, is_high, is_low, is_pattern, joined, low_mask, low_of,
  lows_of, missing,
}
import ./model { Measure, Model, weight_at }
import ./moves { Move }
import ./order { place_of, rises }

// Runs that meet. `starts` has each lane's run, and `rest` is their high squares without the token.
pub data Family<n> { starts: [Place; n], rest: Board, block: Size }

// The range of a plan's groups that are in one set of patterns. In a wide block, they come `width`
// at a time with their boards side by side, so that each lane of them is one vector.
pub data Block { from: Size, to: Size, is_wide: Bool }

pub const width = 8

// Each of `groups` has its boards' places within their runs, and each of `rests` has the low
// squares that they share. A plan is complete if no group has a board that's missing from the list.
pub type Plan<n> {
  pub readonly tokens: [Board; n],
  pub readonly families: List<Family<n>> = [],
  pub readonly blocks: List<Block> = [],
  pub readonly groups: List<[Place; n]> = [],
  pub readonly rests: List<Board> = [],
  pub readonly is_complete: Bool = true,
  pub readonly scope: ProofOnly<Scope>,
}
  claim rises(@scope.boards) and are_tokens(@tokens, @scope.focus) and @groups.size == @rests.size
  claim @is_sound()

// What a plan was made for.
pub spec data Scope { boards: List<Board>, cut: Cut, focus: Focus }

pub spec fn Plan.is_for(self, listed: Layout) -> Bool {
  @scope.boards == listed.boards and @scope.cut == listed.cut
}

// It has this move's lanes, though perhaps only some of its groups.
pub spec fn Plan.has_lanes_of(self, move: Move) -> Bool {
  n == move.kind.square_count
    and @scope.focus.is_within(move.focus())
    and every lane in 0..n { @tokens[lane] == token_of(move.squares, lane) }
}

pub spec fn Plan.is_of(self, move: Move) -> Bool {
  @has_lanes_of(move) and @scope.focus == move.focus()
}

pub spec fn are_tokens(tokens: [Board], focus: Focus) -> Bool {
  rises(tokens) and every token in tokens { focus.has_token(token) }
}

// The rests of all the plan's groups, in the order that they're visited.
pub spec fn Plan.keys(self) -> [Board] { @keys_before(@families.size) }

// How many groups come before a family's.
pub spec fn Plan.first(self, number: Int) -> Int { @keys_before(number).size }

pub spec fn Plan.keys_before(self, number: Int) -> [Board] {
  opaque

  decreases number

  if not (0 < number <= @families.size) { return [] }
  @keys_before(number - 1)
    + joined(@families[number - 1].rest, @rests_in(@families[number - 1].block))
}

// Where a group's board is in the list, or -1.
pub spec fn Plan.place(self, group: Int, lane: Int) -> Int {
  if 0 <= group < @keys().size and 0 <= lane < n {
    place_of(@scope.boards, @keys()[group] | @tokens[lane])
  } else {
    -1
  }
}

// Groups the boards that meet the condition and have exactly one token on these n squares.
pub fn of_move<n>(listed: Layout, squares: Board, condition: Goal) -> Plan<n> {
  require n <= 4, squares.count_ones() == n, squares & (condition.tokens | condition.empty) == 0
  claim result.scope
    == Scope { boards: listed.boards, cut: listed.cut, focus: Focus { squares, condition } }
  claim every lane in 0..n { result.tokens[lane] == token_of(squares, lane) }

  grouped(listed, board.tokens<n>(squares), Focus { squares, condition })
}

// Makes a group of each board that meets the condition.
pub fn of_boards(listed: Layout, condition: Goal) -> Plan<1> {
  claim result.scope
    == Scope { boards: listed.boards, cut: listed.cut, focus: Focus { squares: 0, condition } }
  claim result.tokens[0] == 0

  grouped(listed, [u64(0); 1], Focus { squares: 0, condition })
}

simd fn grouped<n>(listed: Layout, tokens: [Board; n], focus: Focus) -> Plan<n> {
  proved require are_tokens(tokens, focus) and (n == 1 or focus.squares != 0)
  claim result.scope == Scope { boards: listed.boards, cut: listed.cut, focus }
    and result.tokens == tokens

  spec scope = Scope { boards: listed.boards, cut: listed.cut, focus }
  if focus.condition.tokens & focus.condition.empty != 0 {
    return Plan<n> { tokens, scope: proof_only(scope) }
  }

  var lanes = [Lane {}; n], families = List<Family<n>>(), found = Blocks<n> {}
  var known = Memo<n>.new(listed.patterns.size)
  runs = meeting_runs(listed, tokens, focus, edit lanes)
  for number, rest in runs.rests {
    invariant found.are_sound(listed, tokens, focus)
    invariant every patterns, block in known.all {
      found.has(patterns, block, listed, tokens, focus)
    }

    invariant every family in families { found.has_family(family, listed, tokens, focus) }
    invariant every family in families {
      number == runs.rests.size or family.rest < runs.rests[number]
    }

    invariant every at in 0..number {
      is_barren(patterns_at(listed, runs.rests[at], tokens), listed, tokens, focus)
        or any family in families { family.rest == runs.rests[at] }
    }

    (patterns, starts) = look_up(listed, runs.places[number])
    prove every k in 0..n {
      patterns[k] == patterns_at(listed, rest, tokens)[k]
        and starts[k] == start_at(listed, rest | high_of(tokens[k], listed.cut))
    }

    prove patterns == patterns_at(listed, rest, tokens)
    block = known.get(patterns)
      else known.put(patterns, found.add(listed, patterns, tokens, focus, edit lanes))

    if block != missing { families.push(Family { starts, rest, block }) }
  }

  proof found.make_plan(families, runs, listed, tokens, focus)
  Blocks { blocks, all, is_complete, .. } = take found
  Plan {
    tokens,
    families,
    blocks,
    groups: take all.places,
    rests: take all.rests,
    is_complete,
    scope: proof_only(scope),
  }
}

// Groups the runs by their high squares.
inline fn meeting_runs<n>(
  listed: Layout,
  tokens: [Board; n],
  focus: Focus,
  edit lanes: [Lane; n],
) -> Groups<n> {
  proved require can_deal(tokens, focus)
  claim result.are_of_runs(listed, tokens, focus)

  high = ~low_mask(listed.cut)
  for k in 0..n {
    lanes[k].deal(listed.highs, focus.on(high), tokens[k] & high)
  }

  var runs = Groups<n> {}
  _ = runs.merge(lanes)
  proof merged_runs(runs, lanes, listed, tokens, focus)
  runs
}

// The patterns and starts of some runs, which may be `missing`.
inline fn look_up<n>(listed: Layout, numbers: [Place; n]) -> ([Int; n], [Place; n]) {
  claim every k in 0..n {
    if numbers[k] == missing {
      result.0[k] == missing and result.1[k] == missing
    } else {
      0 <= numbers[k] < listed.runs.size
        and result.0[k] == listed.runs[numbers[k]].pattern
        and result.1[k] == listed.runs[numbers[k]].start
    }
  }

  var patterns = [missing; n], starts: [Place; n] = [missing; n]
  for k in 0..n {
    if numbers[k] != missing {
      run = listed.runs[numbers[k]]
      (patterns[k], starts[k]) = (run.pattern, run.start)
    }
  }

  (patterns, starts)
}

// A plan's blocks so far. `sets` has the patterns that each is for.
data Blocks<n> {
  blocks: List<Block> = [],
  all: Groups<n> = Groups {},
  is_complete: Bool = true,
  sets: ProofOnly<List<[Int; n]>> = proof_only([]),
}

// Groups some patterns' boards. Returns the block's number, or `missing` if it has no groups.
inline fn Blocks.add(
  edit self,
  listed: Layout,
  patterns: [Int; n],
  tokens: [Board; n],
  focus: Focus,
  edit lanes: [Lane; n],
) -> Int {
  proved require can_deal(tokens, focus) and @are_sound(listed, tokens, focus)
  claim @are_sound(listed, tokens, focus) and @has(patterns, result, listed, tokens, focus)
  claim @sets.size >= old @sets.size and every at, set in old @sets { @sets[at] == set }

  low = low_mask(listed.cut)
  for k in 0..n {
    invariant every j in 0..k {
      lanes[j].is_dealt(lows_of(listed.patterns, patterns[j]), focus.on(low), tokens[j] & low)
    }

    proof listed.has_pattern(patterns[k])
    lanes[k].deal(listed.lows(patterns[k]), focus.on(low), tokens[k] & low)
  }

  from = @all.rests.size
  is_complete = @all.merge(lanes)
  to = @all.rests.size
  proof merged_patterns(
    @all.places[from..],
    @all.rests[from..],
    lanes,
    patterns,
    listed,
    tokens,
    focus,
  )
  if to == from { return missing }

  if not is_complete { @is_complete = false }
  block = Block { from, to, is_wide: is_complete and are_wide(@all.places[from..]) }
  @blocks.push(block)
  @sets = proof_only(@sets + [patterns])
  @blocks.size - 1
}

// Places only rise along a lane, so it's enough to look at each vector's two ends.
inline fn are_wide<n>(groups: [[Place; n]]) -> Bool {
  proved require places_rise(groups)
  claim if result { is_wide(groups) }

  if groups.size % width != 0 { return false }
  for vector in 0..groups.size / width {
    invariant every at in 0..width * vector { is_in_step(groups, at) }

    at = width * vector
    for k in 0..n {
      invariant every j in 0..k { groups[at + width - 1][j] == groups[at][j] + width - 1 }

      if groups[at + width - 1][k] != groups[at][k] + width - 1 { return false }
    }

    proof in_step_by_ends(groups, at)
  }

  true
}

// Each lane's places come `width` at a time, side by side.
pub spec fn is_wide<n>(groups: [[Place; n]]) -> Bool {
  opaque

  groups.size % width == 0 and every at in 0..groups.size { is_in_step(groups, at) }
}

pub spec fn is_in_step<n>(groups: [[Place; n]], at: Int) -> Bool {
  0 <= at < groups.size
    and every k in 0..n { groups[at][k] == groups[at - at % width][k] + at % width }
}

pub fn Plan.group_count(self) -> Int {
  claim result == @keys().size

  var count = 0
  for family in @families {
    count += @blocks[family.block].to - @blocks[family.block].from
  }

  count
}

// The boards that a group lacks in this lane.
pub fn Plan.missing_boards(self, lane: Int, cut: Cut) -> Layout {
  require 0 <= lane < n
  proved require cut == @scope.cut
  claim result.cut == cut
  claim every position in result.boards {
    position & @scope.focus.squares == @tokens[lane] and not @scope.boards.has(position)
  }

  token = @tokens[lane]
  var builder = Builder.new(cut), patterns = List<Int>()
  for number in 0..@blocks.size {
    invariant patterns.size == number
    invariant every block, pattern in patterns {
      builder.layout.is_pattern_number(pattern) and @lacks(block, lane, builder.lows(pattern))
    }

    patterns.push(builder.pattern(@missing_lows(number, lane, cut)))
  }

  for number, family in @families {
    invariant every earlier in builder.layout.highs {
      number == @families.size or earlier < @families[number].rest | high_of(token, cut)
    }

    proof @family_lacks(number, lane, builder.lows(patterns[family.block]))
    builder.add_run(family.rest | (token & ~low_mask(cut)), patterns[family.block])
  }

  builder.finish()
}

inline fn Plan.missing_lows(self, number: Int, lane: Int, cut: Cut) -> List<Board> {
  require 0 <= lane < n, 0 <= number < @blocks.size
  proved require cut == @scope.cut
  claim is_pattern(result, cut) and @lacks(number, lane, result)

  block = @blocks[number]
  token = @tokens[lane] & low_mask(cut)
  var lows = List<Board>()
  proof @block_is(number)
  for at in block.from..block.to {
    invariant rises(lows) and @lacks(number, lane, lows)
    invariant every low in lows {
      is_low(low, cut) and (at == block.to or low < @rests[at] | token)
    }

    proof if at + 1 < block.to { @scope.focus.keeps_order(@rests[at], @rests[at + 1], token) }
    if @groups[at][lane] == missing { lows.push(@rests[at] | token) }
  }

  lows
}

// Remembers a number for each set of patterns, some of which may be `missing`. A pattern usually
// meets the same others each time, so `latest` has the last set that each was the highest of.
pub type Memo<n> { latest: List<([Int; n], Int)?>, pub readonly all: Map<[Int; n], Int> }
  claim every entry in @latest {
    if entry is some((patterns, number)) { @all.get(patterns) == number }
  }

pub fn Memo.new(pattern_count: Int) -> Memo<n> {
  claim result.all.size == 0

  Memo { latest: List.filled(pattern_count, none), all: Map() }
}

pub inline fn Memo.get(edit self, patterns: [Int; n]) -> Int? {
  claim identical(@all, old @all) and result == @all.get(patterns)

  var highest = missing
  for k in 0..n { highest = max(highest, patterns[k]) }
  if @latest[highest] is some((known, number)) and are_equal(known, patterns) { return number }
  number = try @all.get(patterns)
  @latest[highest] = (patterns, number)
  number
}

// Returns the number.
pub fn Memo.put(edit self, patterns: [Int; n], number: Int) -> Int {
  proved require not @all.has(patterns)
  claim result == number
  claim every key, value in @all {
    if key == patterns { value == number } else { (old @all).get(key) == value }
  }

  @all[patterns] = number
  number
}

inline fn are_equal<n>(a: [Int; n], b: [Int; n]) -> Bool {
  claim result == (a == b)

  var differences = 0
  for k in 0..n { differences |= a[k] ^ b[k] }
  differences == 0
}
