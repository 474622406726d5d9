// The inner loops that read weights, to find what a turn will do to the odds before it's made.
//
// These take weights as they're stored, so their squares add up to at most 2^120, and the lowest
// `shift` bits of each are 0.
part proofs/sums, proofs/surveys

import ./batches { is_loaded, Batch, Batches, Filled, Piece, batch_size }
import ./board { Board, square_count, token_of }
import ./branches { Shift, Weight, mix }
import ./focus { Focus }
import ./goals { Goal }
import ./layout { Layout }
import ./model { Measure, Model, anything, divides, token_on, are_multiples, is_multiple }
import ./moves { Move }
import ./order
import ./plans { Plan }
import ./state { Overflow }

// Vectors have no 128-bit products, so each weight is taken as two digits of this many bits. Until
// the scale passes 2^60, the low digits are all 0.
const digit_bits = 30

type Digit = Int where -(1 << digit_bits) <= it <= 1 << digit_bits

inline fn high_digit(weight: Weight) -> Digit { weight >> digit_bits }

inline fn low_digit(weight: Weight) -> Digit { weight & ((1 << digit_bits) - 1) }

inline fn squared_sum(weights: [Weight], shift: Shift) -> i128 {
  require weights.size <= batch_size
  proved require are_multiples(weights, shift)
  claim result == Measure.squared.sum(weights)

  proof digits_square(weights)
  highs = product_sum(weights, high_digit, high_digit) << (2 * digit_bits)
  proof if shift >= digit_bits {
    prove every weight in weights { low_digit(weight) == 0 }
  }

  if shift >= digit_bits { return highs }
  highs
    + (product_sum(weights, high_digit, low_digit) << (digit_bits + 1))
    + product_sum(weights, low_digit, low_digit)
}

// Each product's last 8 bits are added up separately, so that a batch's sums fit an Int.
inline fn product_sum(
  weights: [Weight],
  left: fn(Weight) -> Digit,
  right: fn(Weight) -> Digit,
) -> i128 {
  require weights.size <= batch_size
  claim result == weights.sum(weight => left(weight) * right(weight))

  var upper = 0, lower = 0
  for weight in weights {
    product = left(weight) * right(weight)
    upper += product >> 8
    lower += product & 255
  }

  (i128(upper) << 8) + lower
}

// The sum of the squared weights in each of the plan's lanes.
pub simd fn of_lanes<n>(plan: Plan<n>, weights: [Weight], shift: Shift) -> [i128; n] {
  proved require are_multiples(weights, shift)
  claim every k in 0..n { result[k] == Measure.squared.sum(plan.lane(weights, k)) }

  var sums = [i128(0); n], batch: Batch<n> = [[0; batch_size]; n]
  var batches = Batches<n>.new(proof_only(plan))
  while batches.next(plan) {
    invariant every k in 0..n {
      sums[k] == Measure.squared.sum(plan.lane(weights, k)[..batches.end(plan)])
    }

    batches.load(plan, weights, edit batch)
    spec (start, end) = (batches.start(plan), batches.end(plan))
    for k in 0..n {
      invariant every j in 0..n {
        sums[j] == Measure.squared.sum(plan.lane(weights, j)[..if j < k { end } else { start }])
      }

      proof {
        row_is_loaded(batch[k], batches.filled, plan, weights, start, k, shift)
      }

      sums[k] += squared_sum(batch[k][..batches.filled], shift)
    }
  }

  sums
}

// What a split does to the boards that it acts on. `before` and `after` are each lane's sum of
// squared weights, and the `bits` have every bit that's set in an old weight or a new one.
pub data Interference {
  before: [i128; 4] = [0; 4],
  after: [i128; 3] = [0; 3],
  old_bits: Int = 0,
  new_bits: Int = 0,
  added_boards: Int = 0,
  canceled_boards: Int = 0,
  canceled: List<Board> = [],
  is_before_known: Bool = false,
}

// The weights in each of a split's lanes, before it and after it.
pub spec data Lanes { before: List<List<Int>>, after: List<List<Int>> }

pub spec fn Lanes.of(plan: Plan<4>, weights: [Weight]) -> Lanes {
  Lanes {
    before: [
      plan.lane(weights, 0),
      plan.lane(weights, 1),
      plan.lane(weights, 2),
      plan.lane(weights, 3),
    ],
    after: [
      plan.new_lane(weights, 0),
      plan.new_lane(weights, 1),
      plan.new_lane(weights, 2),
      plan.new_lane(weights, 3),
    ],
  }
}

pub spec fn lane_sum(lanes: [List<Int>], lane: Int, end: Int, measure: Measure) -> Int {
  if 0 <= lane < lanes.size and 0 <= end <= lanes[lane].size {
    measure.sum(lanes[lane][..end])
  } else {
    0
  }
}

pub spec fn lanes_sum(lanes: [List<Int>], end: Int, measure: Measure) -> Int {
  opaque

  claim result >= 0

  lane_sum(lanes, 0, end, measure)
    + lane_sum(lanes, 1, end, measure)
    + lane_sum(lanes, 2, end, measure)
    + lane_sum(lanes, 3, end, measure)
}

// The bits have as many twos as the weight with the fewest.
pub spec fn are_bits_of(bits: Int, lanes: [List<Int>], end: Int) -> Bool {
  opaque

  every twos in 0..=62 {
    is_multiple(bits, twos) == (lanes_sum(lanes, end, :not_multiple(twos)) == 0)
  }
}

// It has added up the first `end` of the lanes' groups, of which there are `size`.
pub spec fn Interference.is_of(self, lanes: Lanes, end: Int, size: Int) -> Bool {
  (every k in 0..4 {
    @before[k] == lane_sum(lanes.before, k, if @is_before_known { size } else { end }, :squared)
  })
    and (every k in 0..3 { @after[k] == lane_sum(lanes.after, k, end, :squared) })
    and are_bits_of(@old_bits, lanes.before, end)
    and are_bits_of(@new_bits, lanes.after, end)
    and @added_boards
      == lanes_sum(lanes.after, end, :present) - lanes_sum(lanes.before, end, :present)
}

pub spec fn Interference.is_all_of(self, plan: Plan<4>, weights: [Weight]) -> Bool {
  @is_of(Lanes.of(plan, weights), plan.keys().size, plan.keys().size)
}

// It's what the model says that a split does to these of its groups.
pub spec fn Interference.describes(self, before: Model, split: Move, focus: Focus) -> Bool {
  after = before.after(split)
  (every k in 0..4 {
    @before[k] == before.lane_total(focus, token_of(split.squares, k), :squared)
  })
    and (every k in 0..3 {
      @after[k] == after.lane_total(focus, token_of(split.squares, k), :squared)
    })
    and @added_boards
      == after.lanes_total(split, focus, :present) - before.lanes_total(split, focus, :present)
    and before.has_bits(split, focus, @old_bits)
    and after.has_bits(split, focus, @new_bits)
}

// Each of the first `end` groups adds up to an even number.
pub spec fn are_even(plan: Plan<4>, weights: [Weight], end: Int) -> Bool {
  every group in 0..end { plan.group_total(weights, group) % 2 == 0 }
}

// What each lane's sum gains. A split keeps the total, so the last lane loses what the others gain.
pub fn Interference.gains(self) -> [i128; 4] {
  claim every k in 0..3 { result[k] == @after[k] - @before[k] }
  claim result[0] + result[1] + result[2] + result[3] == 0

  var gains = [i128(0); 4]
  for k in 0..3 {
    gains[k] = @after[k] - @before[k]
    gains[3] -= gains[k]
  }

  gains
}

// The canceled boards are only listed if there are at most this many, which is more than fit a
// line.
pub const most_canceled_listed = 20

// Works out a split without making it. That overflows if a new weight wouldn't be whole.
pub fn of_split(plan: Plan<4>, weights: [Weight], shift: Shift) -> Interference {
  proved require are_multiples(weights, shift)
  claim if are_even(plan, weights, plan.keys().size) { succeeds } else { fails Overflow.weights }
  claim if succeeds { result.is_all_of(plan, weights) }

  var found = Interference {}, batch: Batch<4> = [[0; batch_size]; 4]
  var batches = Batches<4>.new(proof_only(plan))
  spec lanes = Lanes.of(plan, weights)
  proof {
    if shift > 0 { multiples_are_even(plan, weights, shift) }
  }

  while batches.next(plan) {
    invariant batches.is_in(plan) and are_even(plan, weights, batches.end(plan))
    invariant found.is_of(lanes, batches.end(plan), plan.keys().size)

    batches.load(plan, weights, edit batch)
    spec start = batches.start(plan)
    prove every at in 0..batches.filled {
      batch_total(batch, at) == plan.group_total(weights, start + at)
    }

    if shift == 0 and has_odd_total(batch, batches.filled) { fail Overflow.weights }

    found.add_batch(plan, batches, edit batch, shift, proof_only(weights))
  }

  found
}

simd fn has_odd_total(batch: Batch<4>, filled: Filled) -> Bool {
  claim result == any at in 0..filled { batch_total(batch, at) % 2 != 0 }

  var bits = 0
  for at in 0..filled {
    bits |= batch[0][at] ^ batch[1][at] ^ batch[2][at] ^ batch[3][at]
  }

  bits & 1 == 1
}

// Makes a split on this batch, and adds up what that does.
pub fn Interference.add_batch(
  edit self,
  plan: Plan<4>,
  batches: Batches<4>,
  edit batch: Batch<4>,
  shift: Shift,
  weights: ProofOnly<List<Weight>>,
) {
  spec lanes = Lanes.of(plan, weights)
  spec start = batches.start(plan)
  spec size = plan.keys().size
  proved require batches.is_in(plan)
    and are_multiples(weights, shift)
    and @is_of(lanes, start, size)
  proved require every k in 0..4 { is_loaded(batch[k], batches.filled, plan, weights, start, k) }
  claim @is_of(lanes, batches.end(plan), size)
  claim every k in 0..4 {
    every at in 0..batches.filled { batch[k][at] == plan.new_weight(weights, start + at, k) }
  }

  spec stage = Stage { lanes, start, size }
  proof stage_is_set(plan, weights, batch, start, batches.filled, shift)
  @add_mixed(edit batch, batches.filled, shift, proof_only(stage))

  if @canceled_boards > most_canceled_listed { return @canceled.clear() }
  if @canceled_boards > @canceled.size {
    list_canceled(plan, batches.pieces, batch, edit @canceled)
  }
}

fn list_canceled(plan: Plan<4>, pieces: [Piece<4>], batch: Batch<4>, edit canceled: List<Board>) {
  for piece in pieces {
    for offset, rest in plan.rests[piece.from..][..piece.size] {
      at = piece.at + offset
      if batch.all(row => row[at] == 0) { continue }
      for k, token in plan.tokens {
        if batch[k][at] == 0 { canceled.push(piece.rest | rest | token) }
      }
    }
  }
}

simd fn Interference.add_mixed(
  edit self,
  edit batch: Batch<4>,
  filled: Filled,
  shift: Shift,
  stage: ProofOnly<Stage>,
) {
  spec lanes = stage.lanes
  spec start = stage.start
  proved require stage.is_set(filled, shift)
    and stage.is_in(batch, 0, filled)
    and @is_of(lanes, start, stage.size)
  claim stage.is_in(batch, filled, filled) and @is_of(lanes, start + filled, stage.size)

  if not @is_before_known {
    for k in 0..4 {
      proof row_adds(lanes.before, k, start, batch[k][..filled], shift)
      @before[k] += squared_sum(batch[k][..filled], shift)
    }
  }

  var zeros_before = 0
  var zeros_after = 0
  var empty_groups = 0
  var old_bits = @old_bits
  var new_bits = @new_bits
  for at in 0..filled {
    invariant stage.is_in(batch, at, filled)
    invariant @added_boards + zeros_before - zeros_after
      == lanes_sum(lanes.after, start + at, :present)
        - lanes_sum(lanes.before, start + at, :present)

    (a, b, c, d) = (batch[0][at], batch[1][at], batch[2][at], batch[3][at])
    (p, q, r, s) = mix(a, b, c, d)
    proof {
      group_adds(lanes.before, start + at, old_bits, a, b, c, d)
      group_adds(lanes.after, start + at, new_bits, p, q, r, s)
    }

    zeros_before += Int(a == 0) + Int(b == 0) + Int(c == 0) + Int(d == 0)
    zeros_after += Int(p == 0) + Int(q == 0) + Int(r == 0) + Int(s == 0)
    empty_groups += Int(a | b | c | d == 0)
    old_bits |= a | b | c | d
    new_bits |= p | q | r | s
    (batch[0][at], batch[1][at], batch[2][at], batch[3][at]) = (p, q, r, s)
  }

  for k in 0..3 {
    invariant every j in 0..3 {
      @after[j] == lane_sum(lanes.after, j, if j < k { start + filled } else { start }, :squared)
    }

    proof row_adds(lanes.after, k, start, batch[k][..filled], max(shift - 1, 0))
    @after[k] += squared_sum(batch[k][..filled], max(shift - 1, 0))
  }

  (@old_bits, @new_bits) = (old_bits, new_bits)
  @added_boards += zeros_before - zeros_after
  @canceled_boards += zeros_after - 4 * empty_groups
}

// Whether some weight that the plan leaves out has this bit set.
pub fn misses_bit(plan: Plan<4>, weights: [Weight], bit: Shift, split: ProofOnly<Move>) -> Bool {
  spec listed = Model.of(plan.scope.boards, weights)
  proved require plan.is_of(split) and weights.size == plan.scope.boards.size
  claim result == (listed.missed_total(split, anything, :bit(bit)) > 0)

  proof {
    model.listed_total(plan.scope.boards, weights, :bit(bit))
    listed.whole_by_lanes(split, :bit(bit))
    lanes_in_model(plan, split, weights, :bit(bit))
  }

  in_all = count_bit(weights, bit)
  if in_all == 0 { return false }

  var inside = 0, batch: Batch<4> = [[0; batch_size]; 4]
  var batches = Batches<4>.new(proof_only(plan))
  spec lanes = Lanes.of(plan, weights).before
  while batches.next(plan) {
    invariant batches.is_in(plan) and inside == lanes_sum(lanes, batches.end(plan), :bit(bit))

    batches.load(plan, weights, edit batch)
    proof batch_adds(plan, weights, batch, batches.start(plan), batches.filled, :bit(bit))
    filled = batches.filled
    inside += count_bit(batch[0][..filled], bit)
      + count_bit(batch[1][..filled], bit)
      + count_bit(batch[2][..filled], bit)
      + count_bit(batch[3][..filled], bit)
  }

  in_all > inside
}

simd fn count_bit(weights: [Weight], bit: Shift) -> Int {
  claim result == Measure.bit(bit).sum(weights)

  var count = 0
  for weight in weights { count += (weight >> bit) & 1 }

  count
}

// Some of the boards: how many have a weight, and the sum of their squared weights, both in all and
// for each square that has a token.
pub data Survey { count: Int = 0, whole: i128 = 0, parts: [i128; square_count] = [0; square_count] }

pub spec fn Survey.is_of(self, listed: Model, goal: Goal) -> Bool {
  @count == listed.total(anything.also(goal), :present)
    and @whole == listed.total(anything.also(goal), :squared)
    and every square in 0..square_count {
      @parts[square] == listed.total(token_on(square).also(goal), :squared)
    }
}

// The runs that share a pattern are added up entry by entry, and only then square by square.
pub fn of_boards(plan: Plan<1>, weights: [Weight]) -> Survey {
  spec listed = Model.of(plan.scope.boards, weights)
  proved require plan.scope.focus.squares == 0
  claim result.is_of(listed, plan.scope.focus.condition)

  var found = Survey {}, columns = List.filled(plan.groups.size, i128(0))
  proof { no_columns(columns, plan.rests) }

  for number, family in plan.families {
    invariant columns.size == plan.rests.size
      and is_surveyed(found, columns, plan, listed, plan.first(number), 0, 0, 0)

    proof plan.has_family(number)
    spec part = plan.stretch(number)
    block = plan.blocks[family.block]
    run = weights[family.starts[0]..]
    var sum: i128 = 0, count = 0
    for at, group in plan.groups[block.from..block.to] {
      invariant columns.size == plan.rests.size
        and is_surveyed(found, columns, plan, listed, part.first + at, family.rest, sum, count)

      proof plan.has_group(part, at)
      weight = run[group[0]]
      squared = i128(weight) * weight
      spec before = columns
      columns[block.from + at] += squared
      proof one_more_board(
        found,
        before,
        columns,
        plan,
        weights,
        part.first + at,
        family.rest,
        block.from + at,
        sum,
        count,
        weight,
      )
      sum += squared
      count += Int(weight != 0)
    }

    found.add(family.rest, sum)
    found.whole += sum
    found.count += count
  }

  spec counted = found
  for at, sum in columns {
    invariant every square in 0..square_count {
      found.parts[square] == counted.parts[square] + column_sum(columns, plan.rests, square, at)
    }

    found.add(plan.rests[at], sum)
  }

  proof keys_in_model(plan, weights)
  found
}

inline fn Survey.add(edit self, squares: Board, sum: i128) {
  claim @count == old @count and @whole == old @whole
  claim every square in 0..square_count {
    @parts[square] == (old @parts)[square] + if has_bit(squares, square) { sum } else { 0 }
  }

  var remaining = squares
  while remaining != 0 {
    @parts[remaining.trailing_zeros()] += sum
    remaining &= remaining - 1
  }
}

// An odd number times a power of two.
pub data Factor { odd: Int, twos: Shift }

// The greatest common divisor of the weights of the boards that meet the goal, if any has a weight.
// It's at least 1 << shift, which is usually found to be the answer after a few boards.
pub fn common_factor(listed: Layout, weights: [Weight], goal: Goal, shift: Shift) -> Factor? {
  spec all = Model.of(listed.boards, weights)
  proved require weights.size == listed.size and are_multiples(weights, shift)
  claim match result {
    some(common) => common.twos >= shift and all.has_factor(goal, common.odd, common.twos)
    none => every position: Board { not goal.is_met_by(position) or all.weight(position) == 0 }
  }

  low = layout.low_mask(listed.cut)
  var odd = 0, bits = 0
  for number, run in listed.runs {
    invariant is_odd_factor(odd, listed.boards, weights, goal, listed.start(number))
    invariant has_fewest_twos(bits, listed.boards, weights, goal, listed.start(number))

    proof {
      listed.run_is(number)
      run_meets(listed, number, goal)
    }

    if not goal.on(~low).is_met_by(listed.highs[number]) { continue }
    lows = listed.patterns[run.pattern]
    run_weights = weights[run.start..][..lows.size]
    added = bits_meeting(lows, run_weights, goal.on(low))
    proof more_bits(bits, added, listed.boards, weights, goal, run.start, lows, goal.on(low))
    bits |= added
    for offset, weight in run_weights {
      invariant is_odd_factor(odd, listed.boards, weights, goal, run.start + offset)

      if odd == 1 { break }
      if weight != 0 and goal.on(low).is_met_by(lows[offset]) {
        spec before = odd
        odd = odd.gcd(weight >> weight.trailing_zeros())
        proof smaller_factor(before, odd, listed.boards, weights, goal, run.start + offset)
      }
    }

    if odd == 1 and bits.trailing_zeros() == shift {
      proof no_fewer_twos(bits, listed.boards, weights, goal, listed.start(number + 1), shift)
      break
    }
  }

  proof factor_in_model(odd, bits, listed.boards, weights, goal, shift)
  if odd == 0 { none } else { Factor { odd, twos: bits.trailing_zeros() } }
}

simd fn bits_meeting(boards: [Board], weights: [Weight], goal: Goal) -> Int {
  require boards.size == weights.size
  claim has_fewest_twos(result, boards, weights, goal, boards.size)

  var bits = 0
  for at, position in boards {
    invariant has_fewest_twos(bits, boards, weights, goal, at)

    is_met = (goal.tokens & ~position) | (goal.empty & position) == 0
    prove is_met == goal.is_met_by(position)
    proof fewest_twos(bits, weights[at])
    bits |= if is_met { weights[at] } else { 0 }
  }

  bits
}
