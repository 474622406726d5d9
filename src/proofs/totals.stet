// Why the totals that are kept from turn to turn are still the model's.
part of totals

proof fn one_board_totals(start: Board) {
  one = Model.of([start], [1 << 60])
  claim one.total(anything, :present) == 1 and one.has_multiples(60) and not one.has_multiples(61)
  claim every goal: Goal {
    one.total(goal, :squared) == if goal.is_met_by(start) { max_scale } else { 0 }
  }

  one.total_by_keys(anything, :present, [start])
  prove every goal: Goal {
    one.total(goal, :squared) == if goal.is_met_by(start) { max_scale } else { 0 }
  } by {
    one.total_by_keys(goal, :squared, [start])
  }
}

spec fn are_lanes(tokens: [Board], move: Move) -> Bool {
  tokens.size == move.kind.square_count
    and every k, token in tokens { token == token_of(move.squares, k) }
}

spec fn are_gains(gains: [i128], before: Model, move: Move, focus: Focus) -> Bool {
  gains.size == move.kind.square_count
    and every k, gain in gains { gain == before.gain(move, focus, k, :squared) }
}

// The gains of those of the first `end` lanes whose tokens meet a goal.
spec fn gains_meeting(goal: Goal, tokens: [Board], gains: [i128], end: Int) -> Int {
  decreases end

  if not (0 < end <= min(tokens.size, gains.size)) { return 0 }
  gains_meeting(goal, tokens, gains, end - 1)
    + if goal.is_met_by(tokens[end - 1]) { gains[end - 1] } else { 0 }
}

proof fn gains_match(
  goal: Goal,
  tokens: [Board],
  gains: [i128],
  before: Model,
  move: Move,
  focus: Focus,
) {
  require are_lanes(tokens, move), are_gains(gains, before, move, focus)
  claim gains_meeting(goal, tokens, gains, tokens.size) == before.gains_meeting(move, focus, goal)

  unfold gains_meeting(goal, tokens, gains, tokens.size) 5
}

proof fn one_square(move: Move, lane: Int) {
  require 0 <= lane < move.kind.square_count

  token = token_of(move.squares, lane)
  claim token != 0 and every square in 0..square_count {
    token_on(square).is_met_by(token) == (square == token.trailing_zeros())
  }

  model.tokens_are(move)
  prove every square in 0..square_count {
    token_on(square).is_met_by(token) == (square == token.trailing_zeros())
  } by {
    one_bit(token, square)
  }
}

proof fn one_bit(token: Board, square: Square) {
  require token.is_power_of_two()
  claim token_on(square).is_met_by(token) == (square == token.trailing_zeros())
}

proof fn keeps_sizes(before: Model, move: Move, shift: Shift) {
  require move.kind != :split

  after = before.after(move)
  claim before.allows(move) and after.total(anything, :present) == before.total(anything, :present)
  claim after.total(anything, :squared) == before.total(anything, :squared)
  claim after.has_multiples(shift) == before.has_multiples(shift)
    and after.has_multiples(shift + 1) == before.has_multiples(shift + 1)

  before.move_keeps_chances(move, anything)
  prove every twos in shift..=shift + 1 {
    after.has_multiples(twos) == before.has_multiples(twos)
  } by {
    before.is_only_permuted(move, :not_multiple(twos))
    after.multiples_by_total(twos)
  }
}

// A sign change leaves every total as it was.
pub proof fn Totals.are_kept_by_sign(self, before: Model, move: Move) {
  require @are_of(before), move.kind == :sign
  claim before.allows(move) and @are_of(before.after(move))

  keeps_sizes(before, move, @shift)
  before.move_keeps_chances(move, @goal)
}

proof fn odds_are_swapped(
  before: Model,
  move: Move,
  parts: [i128; square_count],
  swapped: [i128; square_count],
) {
  (a, b) = (token_of(move.squares, 0).trailing_zeros(), token_of(move.squares, 1).trailing_zeros())

  require move.kind == :swap,
    move.condition == 0,
    before.allows(move),
    are_odds_of(parts, before),
    a < square_count,
    b < square_count
  require every square in 0..square_count {
    swapped[square] == parts[if square == a { b } else if square == b { a } else { square }]
  }

  claim are_odds_of(swapped, before.after(move))

  before.swap_trades_lanes(move, move.focus(), :squared)
  before.swap_misses_alike(move)
  before.odds_by_lane(move, 0)
  before.odds_by_lane(move, 1)
  one_square(move, 0)
  one_square(move, 1)
  prove parts[a] == before.total(token_on(a), :squared)
    and parts[b] == before.total(token_on(b), :squared)
  prove every square in 0..square_count {
    swapped[square] == before.after(move).total(token_on(square), :squared)
  } by {
    before.odds_after(move, square)
    prove parts[square] == before.total(token_on(square), :squared)
  }
}

// If a complete plan has as many boards as the list, its split acts on them all. To count them,
// this gives each a weight of 1.
proof fn acts_on_all(plan: Plan<4>, split: Move) {
  boards = plan.scope.boards

  require plan.is_of(split), plan.is_complete, 4 * plan.keys().size >= boards.size

  claim every position in boards { split.acts_on(position) }

  ones = boards.map(_ => unit_weight)
  counted = Model.of(boards, ones)
  model.listed_total(boards, ones, :present)
  plan.lacks_none(plan.families.size)
  prove every k in 0..4 {
    counted.lane_total(split.focus(), token_of(split.squares, k), :present) == plan.keys().size
  } by {
    plan.lane_in_model(ones, k, :present)
    sum_bounds(plan.lane(ones, k), weight => model.Measure.present.of(weight), 1, 1)
  }

  counted.whole_by_lanes(split, :present)
  counted.misses_nothing(split, anything, :present)
  prove every position in boards { counted.share(anything, :present, position) == 1 }
}

const unit_weight: Weight = 1

proof fn lanes_are_odds(
  parts: [i128; square_count],
  plan: Plan<4>,
  split: Move,
  weights: [Weight],
) {
  before = Model.of(plan.scope.boards, weights)

  require plan.is_of(split),
    plan.is_complete,
    4 * plan.keys().size >= plan.scope.boards.size,
    are_odds_of(parts, before)

  claim every token in plan.tokens {
    token != 0
      and parts[token.trailing_zeros()] == before.lane_total(split.focus(), token, :squared)
  }

  acts_on_all(plan, split)
  unfold are_odds_of(parts, before)
  prove every k, token in plan.tokens {
    token != 0
      and parts[token.trailing_zeros()] == before.lane_total(split.focus(), token, :squared)
  } by {
    before.odds_by_lane(split, k)
    before.misses_nothing(split, Goal { tokens: token }, :squared)
  }
}

// In lowest terms, each total is that of the weights in lowest terms.
pub proof fn Totals.parts_are(self, listed: Model) {
  require @are_of(listed)
  claim @whole >> (2 * @shift) == listed.total(anything, :reduced(@shift))
  claim 0 < @whole >> (2 * @shift) <= 1 << 120
  claim @goal_part >> (2 * @shift) == listed.total(@goal, :reduced(@shift))
  claim every square, part in @parts {
    part >> (2 * @shift) == listed.total(token_on(square), :reduced(@shift))
  } by {
    listed.reduced_total(token_on(square), @shift)
  }

  listed.reduced_total(anything, @shift)
  listed.reduced_total(@goal, @shift)
}
