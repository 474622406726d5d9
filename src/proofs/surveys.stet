// Why a look's sums and its common factor are the model's.
part of sums

// A survey.

spec fn column_sum(columns: [i128], rests: [Board], square: Int, end: Int) -> Int {
  decreases end

  if not (0 < end <= min(columns.size, rests.size)) { return 0 }
  column_sum(columns, rests, square, end - 1)
    + if has_bit(rests[end - 1], square) { columns[end - 1] } else { 0 }
}

proof fn no_columns(columns: [i128], rests: [Board]) {
  require every column in columns { column == 0 }
  claim every square in 0..square_count {
    every end in 0..=columns.size { column_sum(columns, rests, square, end) == 0 }
  }
}

proof fn column_grows(
  before: [i128],
  after: [i128],
  rests: [Board],
  square: Int,
  end: Int,
  at: Int,
) {
  require after.size == before.size,
    rests.size == before.size,
    0 <= at < before.size,
    0 <= end <= before.size
  require every other in 0..before.size { other == at or after[other] == before[other] }
  decreases end
  claim column_sum(after, rests, square, end)
    == column_sum(before, rests, square, end)
      + if at < end and has_bit(rests[at], square) { after[at] - before[at] } else { 0 }

  if end > 0 { column_grows(before, after, rests, square, end - 1, at) }
}

// Adds up the boards of the plan's first `end` groups.
spec fn keyed_sum(plan: Plan<1>, listed: Model, goal: Goal, measure: Measure, end: Int) -> Int {
  opaque

  claim if end == 0 { result == 0 }

  if 0 <= end <= plan.keys().size {
    plan.keys()[..end].sum(key => listed.share(goal, measure, key))
  } else {
    0
  }
}

proof fn keyed_step(plan: Plan<1>, listed: Model, goal: Goal, measure: Measure, end: Int) {
  require 0 <= end < plan.keys().size
  claim keyed_sum(plan, listed, goal, measure, end + 1)
    == keyed_sum(plan, listed, goal, measure, end) + listed.share(goal, measure, plan.keys()[end])
}

// The first `end` groups are in what's been found, in the columns, or in a family's running sums.
spec fn is_surveyed(
  found: Survey,
  columns: [i128],
  plan: Plan<1>,
  listed: Model,
  end: Int,
  rest: Board,
  sum: Int,
  count: Int,
) -> Bool {
  found.count + count == keyed_sum(plan, listed, anything, :present, end)
    and found.whole + sum == keyed_sum(plan, listed, anything, :squared, end)
    and every square in 0..square_count {
      found.parts[square]
          + column_sum(columns, plan.rests, square, columns.size)
          + (if has_bit(rest, square) { sum } else { 0 })
        == keyed_sum(plan, listed, token_on(square), :squared, end)
    }
}

proof fn one_more_board(
  found: Survey,
  before: [i128],
  columns: [i128],
  plan: Plan<1>,
  weights: [Weight],
  end: Int,
  rest: Board,
  at: Int,
  sum: Int,
  count: Int,
  weight: Int,
) {
  listed = Model.of(plan.scope.boards, weights)

  require plan.scope.focus.squares == 0,
    0 <= end < plan.keys().size,
    0 <= at < plan.rests.size,
    before.size == plan.rests.size,
    columns.size == before.size
  require plan.keys()[end] == rest | plan.rests[at],
    rest & plan.rests[at] == 0,
    weight == plan.weight(weights, end, 0)
  require is_surveyed(found, before, plan, listed, end, rest, sum, count)
  require every other, column in columns {
    column == before[other] + if other == at { weight * weight } else { 0 }
  }

  claim is_surveyed(
    found,
    columns,
    plan,
    listed,
    end + 1,
    rest,
    sum + weight * weight,
    count + Int(weight != 0),
  )

  prove plan.tokens[0] == 0 and listed.weight(plan.keys()[end]) == weight
  prove Measure.squared.of(weight) == weight * weight
    and Measure.present.of(weight) == Int(weight != 0)
  keyed_step(plan, listed, anything, :present, end)
  keyed_step(plan, listed, anything, :squared, end)
  prove every square in 0..square_count {
    found.parts[square]
        + column_sum(columns, plan.rests, square, columns.size)
        + (if has_bit(rest, square) { sum + weight * weight } else { 0 })
      == keyed_sum(plan, listed, token_on(square), :squared, end + 1)
  } by {
    keyed_step(plan, listed, token_on(square), :squared, end)
    column_grows(before, columns, plan.rests, square, columns.size, at)
  }
}

proof fn keyed_in_model(plan: Plan<1>, weights: [Weight], goal: Goal, measure: Measure) {
  require plan.scope.focus.squares == 0

  (listed, both) = (Model.of(plan.scope.boards, weights), goal.also(plan.scope.focus.condition))
  claim keyed_sum(plan, listed, goal, measure, plan.keys().size) == listed.total(both, measure)

  plan.keys_are()
  prove every position: Board {
    both.is_met_by(position) == (goal.is_met_by(position) and plan.scope.focus.picks(position, 0))
      and plan.scope.focus.rest_of(position) == position
  }

  model.sparse_sum(plan.keys(), position => listed.share(both, measure, position))
  sum_same(
    plan.keys(),
    key => listed.share(goal, measure, key),
    key => listed.share(both, measure, key),
  )
}

proof fn keys_in_model(plan: Plan<1>, weights: [Weight]) {
  require plan.scope.focus.squares == 0

  (listed, condition, size) =
    (Model.of(plan.scope.boards, weights), plan.scope.focus.condition, plan.keys().size)
  claim keyed_sum(plan, listed, anything, :present, size)
    == listed.total(anything.also(condition), :present)
  claim keyed_sum(plan, listed, anything, :squared, size)
    == listed.total(anything.also(condition), :squared)
  claim every square in 0..square_count {
    keyed_sum(plan, listed, token_on(square), :squared, size)
      == listed.total(token_on(square).also(condition), :squared)
  } by {
    keyed_in_model(plan, weights, token_on(square), :squared)
  }

  keyed_in_model(plan, weights, anything, :present)
  keyed_in_model(plan, weights, anything, :squared)
}

// A common factor.

// It divides the weight of each board before `end` that meets the goal, or is 0 if none has one.
spec fn is_odd_factor(odd: Int, boards: [Board], weights: [Weight], goal: Goal, end: Int) -> Bool {
  odd == 1
    or (odd == 0 or (odd > 0 and odd % 2 == 1)) and every at, position in boards {
      if at < end and at < weights.size and goal.is_met_by(position) {
        if odd == 0 { weights[at] == 0 } else { divides(odd, weights[at]) }
      }
    }
}

// The bits end in as many zeros as the one of those weights that has the fewest.
spec fn has_fewest_twos(
  bits: Int,
  boards: [Board],
  weights: [Weight],
  goal: Goal,
  end: Int,
) -> Bool {
  model.fits(bits)
    and 0 <= end <= min(boards.size, weights.size)
    and (every at in 0..end {
      if goal.is_met_by(boards[at]) { twos_in(weights[at]) >= twos_in(bits) }
    })
    and (bits == 0 or any at in 0..end {
      goal.is_met_by(boards[at]) and twos_in(weights[at]) == twos_in(bits)
    })
}

spec fn twos_in(number: Int) -> Int {
  opaque

  claim result <= 64 and (number != 0 or result == 64)

  if model.fits(number) { number.trailing_zeros() } else { 0 }
}

proof fn fewest_twos(a: Int, b: Int) {
  require model.fits(a), model.fits(b)
  claim model.fits(a | b)
    and twos_in(a | b) == min(twos_in(a), twos_in(b))
    and (a | b == 0) == (a == 0 and b == 0)
  claim (twos_in(a) == 64) == (a == 0) and (twos_in(b) == 64) == (b == 0)
}

proof fn run_meets(listed: Layout, number: Int, goal: Goal) {
  require 0 <= number < listed.runs.size

  (start, low, lows) = (
    listed.start(number),
    layout.low_mask(listed.cut),
    layout.lows_of(listed.patterns, listed.runs[number].pattern),
  )
  claim every at, position in listed.boards {
    if start <= at < start + lows.size {
      goal.is_met_by(position)
        == (goal.on(~low).is_met_by(listed.highs[number])
          and goal.on(low).is_met_by(lows[at - start]))
    }
  } by {
    listed.run_is(number)
    meets_by_halves(listed.highs[number], lows[at - start], low, goal)
  }
}

proof fn meets_by_halves(high: Board, low: Board, mask: Board, goal: Goal) {
  require high & mask == 0, low & ~mask == 0
  claim goal.is_met_by(high | low)
    == (goal.on(~mask).is_met_by(high) and goal.on(mask).is_met_by(low))
}

proof fn more_bits(
  bits: Int,
  added: Int,
  boards: [Board],
  weights: [Weight],
  goal: Goal,
  start: Int,
  lows: [Board],
  low_goal: Goal,
) {
  end = start + lows.size

  require has_fewest_twos(bits, boards, weights, goal, start),
    end <= boards.size,
    end <= weights.size
  require has_fewest_twos(added, lows, weights[start..end], low_goal, lows.size)
  require every at in start..end {
    goal.is_met_by(boards[at]) == low_goal.is_met_by(lows[at - start])
  }

  claim has_fewest_twos(bits | added, boards, weights, goal, end)

  fewest_twos(bits, added)
}

proof fn odd_part(weight: Weight) {
  require weight != 0

  twos = weight.trailing_zeros()
  claim twos <= 60 and (weight >> twos) % 2 != 0 and weight == (weight >> twos) * (1 << twos)
}

proof fn smaller_factor(
  before: Int,
  odd: Int,
  boards: [Board],
  weights: [Weight],
  goal: Goal,
  at: Int,
) {
  require 0 <= at < weights.size,
    weights[at] != 0,
    before != 1,
    is_odd_factor(before, boards, weights, goal, at)

  part = weights[at] >> weights[at].trailing_zeros()

  require odd > 0, before % odd == 0, part % odd == 0

  claim is_odd_factor(odd, boards, weights, goal, at + 1)

  odd_part(weights[at])
  prove divides(odd, part) and divides(odd, before) and divides(odd, 0)
}

proof fn no_fewer_twos(
  bits: Int,
  boards: [Board],
  weights: [Weight],
  goal: Goal,
  end: Int,
  shift: Shift,
) {
  require has_fewest_twos(bits, boards, weights, goal, end),
    are_multiples(weights, shift),
    bits.trailing_zeros() == shift,
    weights.size == boards.size
  claim has_fewest_twos(bits, boards, weights, goal, boards.size)

  prove every weight in weights { twos_in(weight) >= twos_in(bits) } by {
    model.multiple_by_bits(weight, shift)
  }
}

proof fn factor_in_model(
  odd: Int,
  bits: Int,
  boards: [Board],
  weights: [Weight],
  goal: Goal,
  shift: Shift,
) {
  require order.rises(boards), weights.size == boards.size, are_multiples(weights, shift)
  require is_odd_factor(odd, boards, weights, goal, boards.size),
    has_fewest_twos(bits, boards, weights, goal, boards.size)

  (all, twos) = (Model.of(boards, weights), bits.trailing_zeros())
  claim if odd == 0 {
    every position: Board { not goal.is_met_by(position) or all.weight(position) == 0 }
  }

  claim if odd != 0 and twos <= 60 { twos >= shift and all.has_factor(goal, odd, twos) }

  model.listed_weights(boards, weights)
  if odd != 0 and twos <= 60 {
    prove every weight in weights {
      is_multiple(weight, twos) == (twos_in(weight) >= twos)
        and is_multiple(weight, twos + 1) == (twos_in(weight) > twos)
        and twos_in(weight) >= shift
        and divides(1, weight)
    } by {
      model.multiple_by_bits(weight, twos)
    }
  }
}
