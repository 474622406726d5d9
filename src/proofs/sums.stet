// Why the sums that are worked out a batch at a time are the model's.
part of sums

proof fn digits_square(weights: [Weight]) {
  decreases weights.size
  claim Measure.squared.sum(weights)
    == weights.sum(weight => high_digit(weight) * high_digit(weight)) * (1 << 60)
      + weights.sum(weight => high_digit(weight) * low_digit(weight)) * (1 << 31)
      + weights.sum(weight => low_digit(weight) * low_digit(weight))

  if weights.size > 0 {
    last = weights.size - 1
    digits_square(weights[..last])
    digit_square(weights[last])
  }
}

proof fn digit_square(weight: Weight) {
  (high, low) = (high_digit(weight), low_digit(weight))
  claim Measure.squared.of(weight) == high * high * (1 << 60) + high * low * (1 << 31) + low * low
}

// A row that's been loaded takes a lane's sum that much further.
proof fn row_is_loaded<n>(
  row: [Weight],
  size: Int,
  plan: Plan<n>,
  weights: [Weight],
  start: Int,
  lane: Int,
  shift: Shift,
) {
  require 0 <= start,
    0 <= size,
    start + size <= plan.keys().size,
    is_loaded(row, size, plan, weights, start, lane),
    are_multiples(weights, shift)
  claim are_multiples(row[..size], shift)
    and plan.lane(weights, lane)[start..start + size] == row[..size]
}

// A split.

spec fn batch_total(batch: Batch<4>, at: Int) -> Int {
  opaque

  if 0 <= at < batch_size { batch[0][at] + batch[1][at] + batch[2][at] + batch[3][at] } else { 0 }
}

pub proof fn nothing_is_added(lanes: Lanes) {
  claim every size: Int { Interference {}.is_of(lanes, 0, size) }
  claim are_bits_of(0, lanes.before, 0) and are_bits_of(0, lanes.after, 0)
  claim lanes_sum(lanes.before, 0, :present) == 0 and lanes_sum(lanes.after, 0, :present) == 0
}

proof fn group_has_multiples<n>(
  plan: Plan<n>,
  weights: [Weight],
  group: Int,
  lane: Int,
  shift: Shift,
) {
  require are_multiples(weights, shift)
  claim is_multiple(plan.weight(weights, group, lane), shift)
}

// Weights that are all even can't overflow.
proof fn multiples_are_even(plan: Plan<4>, weights: [Weight], shift: Shift) {
  require are_multiples(weights, shift), shift > 0
  claim are_even(plan, weights, plan.keys().size)

  prove every group in 0..plan.keys().size { plan.group_total(weights, group) % 2 == 0 } by {
    prove every k in 0..4 { plan.weight(weights, group, k) % 2 == 0 } by {
      group_has_multiples(plan, weights, group, k, shift)
    }
  }
}

// A batch begins at group number `start` of some lanes, which have `size` groups.
spec data Stage { lanes: Lanes, start: Int, size: Int }

spec fn Stage.is_set(self, filled: Int, shift: Int) -> Bool {
  (before, after) = (@lanes.before, @lanes.after)
  0 <= @start
    and @start + filled <= @size
    and before.size == 4
    and after.size == 4
    and (every k in 0..4 { before[k].size == @size and after[k].size == @size })
    and every k in 0..4 {
      every at in 0..@size {
        is_multiple(before[k][at], shift)
          and is_multiple(after[k][at], max(shift - 1, 0))
          and after[k][at]
            == ((before[0][at] + before[1][at] + before[2][at] + before[3][at]) >> 1)
              - before[k][at]
      }
    }
}

spec fn cell(lanes: [List<Int>], lane: Int, at: Int) -> Int {
  if 0 <= lane < lanes.size and 0 <= at < lanes[lane].size { lanes[lane][at] } else { 0 }
}

// The first `mixed` of the batch's groups have their new weights, and the rest their old ones.
spec fn Stage.is_in(self, batch: Batch<4>, mixed: Int, filled: Filled) -> Bool {
  every k in 0..4 {
    every at in 0..filled {
      batch[k][at]
        == if at < mixed {
          cell(@lanes.after, k, @start + at)
        } else {
          cell(@lanes.before, k, @start + at)
        }
    }
  }
}

proof fn stage_is_set(
  plan: Plan<4>,
  weights: [Weight],
  batch: Batch<4>,
  start: Int,
  filled: Filled,
  shift: Shift,
) {
  require 0 <= start, start + filled <= plan.keys().size, are_multiples(weights, shift)
  require every k in 0..4 { is_loaded(batch[k], filled, plan, weights, start, k) }

  stage = Stage { lanes: Lanes.of(plan, weights), start, size: plan.keys().size }
  claim stage.is_set(filled, shift) and stage.is_in(batch, 0, filled)

  prove every k in 0..4 {
    every at in 0..stage.size { is_multiple(plan.weight(weights, at, k), shift) }
  }

  prove every k in 0..4 {
    every at in 0..stage.size {
      is_multiple(plan.new_weight(weights, at, k), max(shift - 1, 0))
    }
  } by {
    model.half_is_multiple(
      plan.weight(weights, at, 0),
      plan.weight(weights, at, 1),
      plan.weight(weights, at, 2),
      plan.weight(weights, at, 3),
      plan.weight(weights, at, k),
      shift,
    )
  }
}

proof fn row_adds(lanes: [List<Int>], lane: Int, start: Int, row: [Weight], shift: Int) {
  require 0 <= lane < lanes.size, 0 <= start, start + row.size <= lanes[lane].size
  require every at, weight in row { weight == cell(lanes, lane, start + at) },
    every weight in lanes[lane] { is_multiple(weight, shift) }
  claim are_multiples(row, shift)
  claim lane_sum(lanes, lane, start + row.size, :squared)
    == lane_sum(lanes, lane, start, :squared) + Measure.squared.sum(row)
}

spec fn has_group(lanes: [List<Int>], at: Int, a: Int, b: Int, c: Int, d: Int) -> Bool {
  lanes.size == 4
    and lanes[0].get(at) == a
    and lanes[1].get(at) == b
    and lanes[2].get(at) == c
    and lanes[3].get(at) == d
}

proof fn group_adds_to(
  lanes: [List<Int>],
  at: Int,
  measure: Measure,
  a: Int,
  b: Int,
  c: Int,
  d: Int,
) {
  require has_group(lanes, at, a, b, c, d)
  claim lanes_sum(lanes, at + 1, measure)
    == lanes_sum(lanes, at, measure) + measure.of(a) + measure.of(b) + measure.of(c) + measure.of(d)
}

proof fn group_adds(lanes: [List<Int>], at: Int, bits: Int, a: Int, b: Int, c: Int, d: Int) {
  require has_group(lanes, at, a, b, c, d), are_bits_of(bits, lanes, at)
  require model.fits(bits), model.fits(a), model.fits(b), model.fits(c), model.fits(d)
  claim are_bits_of(bits | (a | b | c | d), lanes, at + 1)
  claim lanes_sum(lanes, at + 1, :present)
    == lanes_sum(lanes, at, :present) + 4 - (Int(a == 0) + Int(b == 0) + Int(c == 0) + Int(d == 0))

  group_adds_to(lanes, at, :present, a, b, c, d)
  prove every twos in 0..=62 {
    is_multiple(bits | (a | b | c | d), twos)
      == (lanes_sum(lanes, at + 1, :not_multiple(twos)) == 0)
  } by {
    group_adds_to(lanes, at, :not_multiple(twos), a, b, c, d)
    model.either_bits(a, b, twos)
    model.either_bits(a | b | c, d, twos)
    model.either_bits(bits, a | b | c | d, twos)
  }
}

// A split is allowed just when its plan's groups are even.
pub proof fn even_in_model(plan: Plan<4>, move: Move, weights: [Weight]) {
  require plan.has_lanes_of(move)

  before = Model.of(plan.scope.boards, weights)
  claim if before.allows(move) { are_even(plan, weights, plan.keys().size) }
  claim if plan.is_of(move) and are_even(plan, weights, plan.keys().size) { before.allows(move) }

  plan.keys_are()
  prove every group, key in plan.keys() {
    move.focus().is_rest(key) and plan.group_total(weights, group) == before.group_total(move, key)
  } by {
    plan.group_in_model(move, weights, group)
  }

  prove every rest: Board {
    if plan.scope.focus.is_rest(rest) and not plan.keys().has(rest) {
      before.group_total(move, rest) == 0
    }
  } by {
    plan.absent_group(move, weights, rest)
  }
}

proof fn batch_adds(
  plan: Plan<4>,
  weights: [Weight],
  batch: Batch<4>,
  start: Int,
  filled: Filled,
  measure: Measure,
) {
  require 0 <= start,
    start + filled <= plan.keys().size,
    every k in 0..4 { is_loaded(batch[k], filled, plan, weights, start, k) }

  lanes = Lanes.of(plan, weights).before
  claim lanes_sum(lanes, start + filled, measure)
    == lanes_sum(lanes, start, measure)
      + measure.sum(batch[0][..filled])
      + measure.sum(batch[1][..filled])
      + measure.sum(batch[2][..filled])
      + measure.sum(batch[3][..filled])

  prove every k in 0..4 {
    measure.sum(plan.lane(weights, k)[..start + filled])
      == measure.sum(plan.lane(weights, k)[..start]) + measure.sum(batch[k][..filled])
  } by {
    prove plan.lane(weights, k)[start..start + filled] == batch[k][..filled]
  }
}

pub proof fn lanes_in_model(plan: Plan<4>, split: Move, weights: [Weight], measure: Measure) {
  require plan.has_lanes_of(split)

  (lanes, size, focus) = (Lanes.of(plan, weights), plan.keys().size, plan.scope.focus)
  before = Model.of(plan.scope.boards, weights)
  after = before.after(split)
  claim every k in 0..4 {
    lane_sum(lanes.before, k, size, measure)
        == before.lane_total(focus, token_of(split.squares, k), measure)
      and lane_sum(lanes.after, k, size, measure)
        == after.lane_total(focus, token_of(split.squares, k), measure)
  }

  claim lanes_sum(lanes.before, size, measure) == before.lanes_total(split, focus, measure)
  claim lanes_sum(lanes.after, size, measure) == after.lanes_total(split, focus, measure)

  prove every k in 0..4 {
    lane_sum(lanes.before, k, size, measure)
        == before.lane_total(focus, token_of(split.squares, k), measure)
      and lane_sum(lanes.after, k, size, measure)
        == after.lane_total(focus, token_of(split.squares, k), measure)
  } by {
    plan.lane_in_model(weights, k, measure)
    plan.new_lane_in_model(split, weights, k, measure)
  }
}

pub proof fn Interference.in_model(self, plan: Plan<4>, split: Move, weights: [Weight]) {
  require plan.has_lanes_of(split), @is_all_of(plan, weights)

  (before, focus) = (Model.of(plan.scope.boards, weights), plan.scope.focus)
  claim @describes(before, split, focus)

  lanes_in_model(plan, split, weights, :squared)
  lanes_in_model(plan, split, weights, :present)
  prove every twos in 0..=62 {
    is_multiple(@old_bits, twos) == (before.lanes_total(split, focus, :not_multiple(twos)) == 0)
      and is_multiple(@new_bits, twos)
        == (before.after(split).lanes_total(split, focus, :not_multiple(twos)) == 0)
  } by {
    lanes_in_model(plan, split, weights, :not_multiple(twos))
  }
}
