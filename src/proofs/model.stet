// Why a model's totals can be worked out from a list.
part of model

pub proof fn Model.is_same(self, other: Model) {
  require every position: Board { @weight(position) == other.weight(position) }
  claim self == other
}

// A sum over all boards only needs those that add something.
pub proof fn sparse_sum(keys: [Board], f: fn(Board) -> Int) {
  require rises(keys), every position: Board { keys.has(position) or f(position) == 0 }
  claim all_boards().sum(f) == keys.sum(f)

  sparse_sum_below(keys, all_boards().size, f)
}

proof fn sparse_sum_below(keys: [Board], end: Int, f: fn(Board) -> Int) {
  require 0 <= end <= all_boards().size, rises(keys), every key in keys { key < end }
  require every position: Board { position >= end or keys.has(position) or f(position) == 0 }
  decreases end
  claim all_boards()[..end].sum(f) == keys.sum(f)

  if end == 0 {} else {
    position = all_boards()[end - 1]
    if keys.size > 0 and keys[keys.size - 1] == position {
      sparse_sum_below(keys[..keys.size - 1], end - 1, f)
    } else {
      sparse_sum_below(keys, end - 1, f)
    }
  }
}

// The boards that a focus picks for a token, as a goal.
pub spec fn lane_goal(focus: Focus, token: Board) -> Goal {
  focus.condition.also(Goal { tokens: token, empty: focus.squares & ~token })
}

proof fn shifted_sum(early: [Int], late: [Int], by: Int) {
  require early.size == late.size, 0 <= by <= late.size
  require every at in 0..by { late[at] == 0 }
  require every at, item in early {
    item == if at + by < late.size { late[at + by] } else { 0 }
  }

  claim early.sum() == late.sum()

  end = early.size - by
  prove early[..end] == late[by..]
}

proof fn adding_token(focus: Focus, rest: Board, token: Board) {
  require focus.has_token(token)
  claim if focus.is_rest(rest) { rest | token == rest + token }
  claim focus.is_rest(rest)
    == (rest + token < 1 << 64 and lane_goal(focus, token).is_met_by(rest +% token))
  claim if lane_goal(focus, token).is_met_by(rest) { rest >= token }
}

pub proof fn Model.lane_total_is(self, focus: Focus, token: Board, measure: Measure) {
  require focus.has_token(token)
  claim @lane_total(focus, token, measure) == @total(lane_goal(focus, token), measure)

  all = all_boards()
  early = all.map(rest => @lane_share(focus, token, measure, rest))
  late = all.map(position => @share(lane_goal(focus, token), measure, position))
  prove every at, item in early {
    item == if at + token < late.size { late[at + token] } else { 0 }
  } by {
    adding_token(focus, all[at], token)
  }

  shifted_sum(early, late, token)
}

// A list stands for a model if it has the model's weights, and leaves out no board that has one.
pub proof fn Model.is_listed(self, boards: [Board], weights: [Weight]) {
  require every at, position in boards { weight_at(weights, at) == @weight(position) }
  require every position: Board { boards.has(position) or @weight(position) == 0 }
  claim Model.of(boards, weights) == self
}

pub proof fn listed_weights(boards: [Board], weights: [Weight]) {
  require rises(boards)
  claim every at, position in boards {
    Model.of(boards, weights).weight(position) == weight_at(weights, at)
      and place_of(boards, position) == at
  }
}

pub proof fn Model.lane_by_keys(
  self,
  focus: Focus,
  token: Board,
  measure: Measure,
  keys: [Board],
  weights: [Int],
) {
  require rises(keys), weights.size == keys.size
  require every at, key in keys { focus.is_rest(key) and weights[at] == @weight(key | token) }
  require every rest: Board {
    keys.has(rest) or not focus.is_rest(rest) or @weight(rest | token) == 0
  }

  claim measure.sum(weights) == @lane_total(focus, token, measure)

  sparse_sum(keys, rest => @lane_share(focus, token, measure, rest))
  prove keys.map(rest => @lane_share(focus, token, measure, rest))
    == weights.map(weight => measure.of(weight))
}

pub proof fn Model.total_by_keys(self, goal: Goal, measure: Measure, keys: [Board]) {
  require rises(keys), every position: Board { keys.has(position) or @weight(position) == 0 }
  claim @total(goal, measure) == keys.sum(position => @share(goal, measure, position))

  sparse_sum(keys, position => @share(goal, measure, position))
}

// A sum of shares is 0 just when each of them is.
pub proof fn zero_sum(f: fn(Board) -> Int) {
  require every position: Board { f(position) >= 0 }
  claim (all_boards().sum(f) == 0) == every position: Board { f(position) == 0 }
}

pub proof fn Model.multiples_by_total(self, twos: Int) {
  claim @has_multiples(twos) == (@total(anything, :not_multiple(twos)) == 0)

  zero_sum(position => @share(anything, :not_multiple(twos), position))
}

pub proof fn listed_total(boards: [Board], weights: [Weight], measure: Measure) {
  require rises(boards), weights.size == boards.size

  listed = Model.of(boards, weights)
  claim listed.total(anything, measure) == measure.sum(weights)

  listed.total_by_keys(anything, measure, boards)
}
