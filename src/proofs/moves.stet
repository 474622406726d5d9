// How a move changes a model's totals.
part of model

// A move acts on a board just when one of its lanes has it.
pub proof fn acts_by_lanes(move: Move, position: Board) {
  (focus, squares, n) = (move.focus(), move.squares, move.kind.square_count)
  claim move.acts_on(position)
    == any k in 0..4 { k < n and focus.picks(position, token_of(squares, k)) }
  claim if move.acts_on(position) {
    focus.is_rest(position & ~squares) and any k in 0..4 {
      k < n and position == (position & ~squares) | token_of(squares, k)
    }
  }

  tokens_are(move)
  prove move.acts_on(position)
    == any k in 0..4 { k < n and focus.picks(position, token_of(squares, k)) }
  prove every k in 0..4 {
    if focus.picks(position, token_of(squares, k)) {
      focus.is_rest(position & ~squares)
        and position == (position & ~squares) | token_of(squares, k)
    }
  } by {
    focus.taking_off(position, token_of(squares, k))
  }
}

pub proof fn tokens_are(move: Move) {
  (squares, n) = (move.squares, move.kind.square_count)
  (a, b, c, d) =
    (token_of(squares, 0), token_of(squares, 1), token_of(squares, 2), token_of(squares, 3))
  claim a | b | c | d == squares and a & b == 0 and (a | b) & c == 0 and (a | b | c) & d == 0
  claim a.is_power_of_two() and (if n > 1 { b.is_power_of_two() } else { b == 0 })
  claim if n > 2 { c.is_power_of_two() and d.is_power_of_two() } else { c == 0 and d == 0 }
}

// What a move does to one group.
pub proof fn Model.group_after(self, move: Move, rest: Board) {
  require move.focus().is_rest(rest)

  after = @after(move)
  (a, b, c, d) = (
    rest | token_of(move.squares, 0),
    rest | token_of(move.squares, 1),
    rest | token_of(move.squares, 2),
    rest | token_of(move.squares, 3),
  )
  half = @group_total(move, rest) >> 1
  claim if move.kind == :sign { after.weight(a) == -@weight(a) }
  claim if move.kind == :swap {
    after.weight(a) == @weight(b) and after.weight(b) == @weight(a)
  }

  claim if move.kind == :split {
    after.weight(a) == half - @weight(a)
      and after.weight(b) == half - @weight(b)
      and after.weight(c) == half - @weight(c)
      and after.weight(d) == half - @weight(d)
  }

  group_is_acted_on(move, rest)
  unfold @weight_after(move, a)
  unfold @weight_after(move, b)
  unfold @weight_after(move, c)
  unfold @weight_after(move, d)
}

proof fn group_is_acted_on(move: Move, rest: Board) {
  require move.focus().is_rest(rest)

  (a, b, c, d) = (
    rest | token_of(move.squares, 0),
    rest | token_of(move.squares, 1),
    rest | token_of(move.squares, 2),
    rest | token_of(move.squares, 3),
  )
  claim move.acts_on(a)
  claim if move.kind == :swap {
    move.acts_on(b) and a ^ move.squares == b and b ^ move.squares == a
  }

  claim if move.kind == :split { move.acts_on(b) and move.acts_on(c) and move.acts_on(d) }
  claim a & ~move.squares == rest
    and b & ~move.squares == rest
    and c & ~move.squares == rest
    and d & ~move.squares == rest

  tokens_are(move)
}

// What one lane's total gains by a move. There's no gain in a lane that the move doesn't have.
pub spec fn Model.gain(self, move: Move, focus: Focus, lane: Int, measure: Measure) -> Int {
  if lane >= move.kind.square_count { return 0 }
  token = token_of(move.squares, lane)
  @after(move).lane_total(focus, token, measure) - @lane_total(focus, token, measure)
}

pub spec fn Model.gain_for(self, move: Move, goal: Goal, lane: Int, measure: Measure) -> Int {
  if goal.on(move.squares).is_met_by(token_of(move.squares, lane)) {
    @gain(move, move.focus_on(goal), lane, measure)
  } else {
    0
  }
}

// A goal that just one lane's share of another meets, or that nothing does.
spec fn part_of(move: Move, goal: Goal, lane: Int) -> Goal {
  token = token_of(move.squares, lane)
  if lane < move.kind.square_count and goal.on(move.squares).is_met_by(token) {
    lane_goal(move.focus_on(goal), token)
  } else {
    Goal { tokens: 1, empty: 1 }
  }
}

proof fn part_has(move: Move, goal: Goal, token: Board, position: Board) {
  require token & ~move.squares == 0
  claim (goal.on(move.squares).is_met_by(token)
      and lane_goal(move.focus_on(goal), token).is_met_by(position))
    == (goal.is_met_by(position) and move.focus().picks(position, token)) by bits
}

proof fn parts_cover(move: Move, goal: Goal, position: Board) {
  claim Int(goal.is_met_by(position) and move.acts_on(position))
    == Int(part_of(move, goal, 0).is_met_by(position))
      + Int(part_of(move, goal, 1).is_met_by(position))
      + Int(part_of(move, goal, 2).is_met_by(position))
      + Int(part_of(move, goal, 3).is_met_by(position))

  (n, focus) = (move.kind.square_count, move.focus())
  lanes_are_apart(move, position)
  prove every k in 0..4 {
    part_of(move, goal, k).is_met_by(position)
      == (k < n and goal.is_met_by(position) and focus.picks(position, token_of(move.squares, k)))
  } by {
    part_has(move, goal, token_of(move.squares, k), position)
  }
}

proof fn lanes_are_apart(move: Move, position: Board) {
  (n, focus) = (move.kind.square_count, move.focus())
  claim Int(move.acts_on(position))
    == Int(focus.picks(position, token_of(move.squares, 0)))
      + Int(n > 1 and focus.picks(position, token_of(move.squares, 1)))
      + Int(n > 2 and focus.picks(position, token_of(move.squares, 2)))
      + Int(n > 3 and focus.picks(position, token_of(move.squares, 3)))
}

pub spec fn Model.missed_total(self, move: Move, goal: Goal, measure: Measure) -> Int {
  opaque

  claim result >= 0

  all_boards()
    .sum(position => if move.acts_on(position) { 0 } else { @share(goal, measure, position) })
}

pub spec fn Model.acted_total(self, move: Move, goal: Goal, lane: Int, measure: Measure) -> Int {
  token = token_of(move.squares, lane)
  if lane < move.kind.square_count and goal.on(move.squares).is_met_by(token) {
    @lane_total(move.focus_on(goal), token, measure)
  } else {
    0
  }
}

proof fn Model.part_total(self, move: Move, goal: Goal, lane: Int, measure: Measure) {
  require 0 <= lane < 4
  claim @acted_total(move, goal, lane, measure)
    == all_boards().sum(position => @share(part_of(move, goal, lane), measure, position))

  token = token_of(move.squares, lane)
  if lane < move.kind.square_count and goal.on(move.squares).is_met_by(token) {
    @lane_total_is(move.focus_on(goal), token, measure)
  }
}

// A total is that of the boards that a move misses, and those in each of its lanes.
pub proof fn Model.total_by_lanes(self, move: Move, goal: Goal, measure: Measure) {
  claim @total(goal, measure)
    == @missed_total(move, goal, measure)
      + @acted_total(move, goal, 0, measure)
      + @acted_total(move, goal, 1, measure)
      + @acted_total(move, goal, 2, measure)
      + @acted_total(move, goal, 3, measure)

  @part_total(move, goal, 0, measure)
  @part_total(move, goal, 1, measure)
  @part_total(move, goal, 2, measure)
  @part_total(move, goal, 3, measure)
  all = all_boards()
  whole = all.map(position => @share(goal, measure, position))
  missed =
    all.map(position => if move.acts_on(position) { 0 } else { @share(goal, measure, position) })
  a = all.map(position => @share(part_of(move, goal, 0), measure, position))
  b = all.map(position => @share(part_of(move, goal, 1), measure, position))
  c = all.map(position => @share(part_of(move, goal, 2), measure, position))
  d = all.map(position => @share(part_of(move, goal, 3), measure, position))
  prove every at in 0..all.size { whole[at] == missed[at] + a[at] + b[at] + c[at] + d[at] } by {
    parts_cover(move, goal, all[at])
  }

  five_sums(whole, missed, a, b, c, d)
  unfold @total(goal, measure)
  unfold @missed_total(move, goal, measure)
}

proof fn five_sums(whole: [Int], a: [Int], b: [Int], c: [Int], d: [Int], e: [Int]) {
  size = whole.size

  require a.size == size, b.size == size, c.size == size, d.size == size, e.size == size
  require every at in 0..size { whole[at] == a[at] + b[at] + c[at] + d[at] + e[at] }
  decreases whole.size

  claim whole.sum() == a.sum() + b.sum() + c.sum() + d.sum() + e.sum()

  if size > 0 {
    five_sums(
      whole[..size - 1],
      a[..size - 1],
      b[..size - 1],
      c[..size - 1],
      d[..size - 1],
      e[..size - 1],
    )
  }
}

// A total only changes in the move's lanes.
pub proof fn Model.total_after(self, move: Move, goal: Goal, measure: Measure) {
  claim @after(move).missed_total(move, goal, measure) == @missed_total(move, goal, measure)
  claim @after(move).total(goal, measure)
    == @total(goal, measure)
      + @gain_for(move, goal, 0, measure)
      + @gain_for(move, goal, 1, measure)
      + @gain_for(move, goal, 2, measure)
      + @gain_for(move, goal, 3, measure)

  after = @after(move)
  @total_by_lanes(move, goal, measure)
  after.total_by_lanes(move, goal, measure)

  sum_same(
    all_boards(),
    position => if move.acts_on(position) { 0 } else { @share(goal, measure, position) },
    position => if move.acts_on(position) { 0 } else { after.share(goal, measure, position) },
  )
}

spec fn Model.group_share(self, move: Move, focus: Focus, lane: Int, rest: Board) -> Int {
  if lane < move.kind.square_count {
    @lane_share(focus, token_of(move.squares, lane), :squared, rest)
  } else {
    0
  }
}

spec fn Model.group_squares(self, move: Move, focus: Focus, rest: Board) -> Int {
  @group_share(move, focus, 0, rest)
    + @group_share(move, focus, 1, rest)
    + @group_share(move, focus, 2, rest)
    + @group_share(move, focus, 3, rest)
}

proof fn squares_are_kept(a: Int, b: Int, c: Int, d: Int, half: Int) {
  require a + b + c + d == 2 * half

  square = Measure.squared
  claim square.of(half - a) + square.of(half - b) + square.of(half - c) + square.of(half - d)
    == square.of(a) + square.of(b) + square.of(c) + square.of(d)
}

proof fn Model.group_keeps_squares(self, move: Move, focus: Focus, rest: Board) {
  require @allows(move), focus.is_within(move.focus())
  claim @after(move).group_squares(move, focus, rest) == @group_squares(move, focus, rest)

  if focus.is_rest(rest) {
    @group_after(move, rest)
    (a, b, c, d) = (
      @weight(rest | token_of(move.squares, 0)),
      @weight(rest | token_of(move.squares, 1)),
      @weight(rest | token_of(move.squares, 2)),
      @weight(rest | token_of(move.squares, 3)),
    )
    prove Measure.squared.of(-a) == Measure.squared.of(a)
    if move.kind == :split {
      prove @group_total(move, rest) % 2 == 0
      squares_are_kept(a, b, c, d, @group_total(move, rest) >> 1)
    }
  }
}

proof fn Model.lanes_by_groups(self, move: Move, focus: Focus) {
  (squares, n) = (move.squares, move.kind.square_count)
  claim all_boards().sum(rest => @group_squares(move, focus, rest))
    == @lane_total(focus, token_of(squares, 0), :squared)
      + (if n > 1 { @lane_total(focus, token_of(squares, 1), :squared) } else { 0 })
      + (if n > 2 {
        @lane_total(focus, token_of(squares, 2), :squared)
          + @lane_total(focus, token_of(squares, 3), :squared)
      } else {
        0
      })

  all = all_boards()
  prove every k in 0..4 {
    all.sum(rest => @group_share(move, focus, k, rest))
      == if k < n { @lane_total(focus, token_of(squares, k), :squared) } else { 0 }
  } by {
    unfold @lane_total(focus, token_of(squares, k), :squared)
    cases k < n
  }

  five_sums(
    all.map(rest => @group_squares(move, focus, rest)),
    all.map(_ => 0),
    all.map(rest => @group_share(move, focus, 0, rest)),
    all.map(rest => @group_share(move, focus, 1, rest)),
    all.map(rest => @group_share(move, focus, 2, rest)),
    all.map(rest => @group_share(move, focus, 3, rest)),
  )
}

// What one lane's squared weights gain, the others' lose.
pub proof fn Model.gains_cancel(self, move: Move, focus: Focus) {
  require @allows(move), focus.is_within(move.focus())
  claim @gain(move, focus, 0, :squared)
      + @gain(move, focus, 1, :squared)
      + @gain(move, focus, 2, :squared)
      + @gain(move, focus, 3, :squared)
    == 0

  after = @after(move)
  @lanes_by_groups(move, focus)
  after.lanes_by_groups(move, focus)
  prove every rest in all_boards() {
    after.group_squares(move, focus, rest) == @group_squares(move, focus, rest)
  } by {
    @group_keeps_squares(move, focus, rest)
  }
}

// The total of all a move's lanes.
pub spec fn Model.lanes_total(self, move: Move, focus: Focus, measure: Measure) -> Int {
  (squares, n) = (move.squares, move.kind.square_count)
  @lane_total(focus, token_of(squares, 0), measure)
    + (if n > 1 { @lane_total(focus, token_of(squares, 1), measure) } else { 0 })
    + (if n > 2 {
      @lane_total(focus, token_of(squares, 2), measure)
        + @lane_total(focus, token_of(squares, 3), measure)
    } else {
      0
    })
}

pub proof fn Model.whole_by_lanes(self, move: Move, measure: Measure) {
  missed = @missed_total(move, anything, measure)
  claim @total(anything, measure) == missed + @lanes_total(move, move.focus(), measure)
  claim @after(move).total(anything, measure)
    == missed + @after(move).lanes_total(move, move.focus(), measure)

  prove move.focus_on(anything) == move.focus()
  @after(move).total_by_lanes(move, anything, measure)
  @total_after(move, anything, measure)
}

pub proof fn Model.swap_trades_lanes(self, move: Move, focus: Focus, measure: Measure) {
  require move.kind == :swap, focus.is_within(move.focus())

  (a, b, after) = (token_of(move.squares, 0), token_of(move.squares, 1), @after(move))
  claim after.lane_total(focus, a, measure) == @lane_total(focus, b, measure)
  claim after.lane_total(focus, b, measure) == @lane_total(focus, a, measure)

  prove every rest: Board {
    if focus.is_rest(rest) {
      after.weight(rest | a) == @weight(rest | b) and after.weight(rest | b) == @weight(rest | a)
    }
  } by {
    @group_after(move, rest)
  }

  after.lanes_match(self, focus, a, b, measure)
  after.lanes_match(self, focus, b, a, measure)
}

proof fn Model.lanes_match(
  self,
  other: Model,
  focus: Focus,
  token: Board,
  others: Board,
  measure: Measure,
) {
  require every rest: Board {
    @lane_share(focus, token, measure, rest) == other.lane_share(focus, others, measure, rest)
  }

  claim @lane_total(focus, token, measure) == other.lane_total(focus, others, measure)
}

// A sign change or a swap leaves as many boards as there were, and the same twos in their weights.
pub proof fn Model.is_only_permuted(self, move: Move, measure: Measure) {
  require move.kind != :split, measure is :present | :not_multiple(_)
  claim @allows(move) and @after(move).total(anything, measure) == @total(anything, measure)

  (focus, token) = (move.focus(), token_of(move.squares, 0))
  @whole_by_lanes(move, measure)
  if move.kind == :swap {
    @swap_trades_lanes(move, focus, measure)
  } else {
    prove every rest: Board {
      @after(move).lane_share(focus, token, measure, rest)
        == @lane_share(focus, token, measure, rest)
    } by {
      if focus.is_rest(rest) {
        @group_after(move, rest)
        prove measure.of(-@weight(rest | token)) == measure.of(@weight(rest | token))
      }
    }

    @after(move).lanes_match(self, focus, token, token, measure)
  }
}

// The gains of the lanes whose tokens meet a goal.
pub spec fn Model.gains_meeting(self, move: Move, focus: Focus, goal: Goal) -> Int {
  (if goal.is_met_by(token_of(move.squares, 0)) { @gain(move, focus, 0, :squared) } else { 0 })
    + (if goal.is_met_by(token_of(move.squares, 1)) { @gain(move, focus, 1, :squared) } else { 0 })
    + (if goal.is_met_by(token_of(move.squares, 2)) { @gain(move, focus, 2, :squared) } else { 0 })
    + (if goal.is_met_by(token_of(move.squares, 3)) { @gain(move, focus, 3, :squared) } else { 0 })
}

pub spec fn token_on(square: Square) -> Goal { Goal.of_square(square, true) }

// A square's odds gain what its own lane does, if it has one.
pub proof fn Model.odds_after(self, move: Move, square: Square) {
  require @allows(move)

  goal = token_on(square)
  claim @after(move).total(goal, :squared)
    == @total(goal, :squared) + @gains_meeting(move, move.focus(), goal)

  tokens_are(move)
  if board.has(move.squares, square) {
    prove move.focus_on(goal) == move.focus() and goal.on(move.squares) == goal
    @total_after(move, goal, :squared)
  } else {
    prove every k in 0..4 { not goal.is_met_by(token_of(move.squares, k)) }
    @move_keeps_chances(move, goal)
  }
}

// The odds of one of a move's squares are those of its lane, and of the boards that the move
// misses.
pub proof fn Model.odds_by_lane(self, move: Move, lane: Int) {
  require 0 <= lane < move.kind.square_count

  token = token_of(move.squares, lane)
  goal = Goal { tokens: token }
  claim token.is_power_of_two() and goal == token_on(token.trailing_zeros())
  claim @total(goal, :squared)
    == @missed_total(move, goal, :squared) + @lane_total(move.focus(), token, :squared)

  tokens_are(move)
  prove token.is_power_of_two() and token & ~move.squares == 0
  prove move.focus_on(goal) == move.focus() and goal.on(move.squares) == goal
  prove every k in 0..4 { goal.is_met_by(token_of(move.squares, k)) == (k == lane) } by {
    cases k, lane
  }

  @total_by_lanes(move, goal, :squared)
}

// A swap with no condition only misses a token if the other square has one too.
pub proof fn Model.swap_misses_alike(self, move: Move) {
  require move.kind == :swap, move.condition == 0

  (a, b) = (Goal { tokens: token_of(move.squares, 0) }, Goal { tokens: token_of(move.squares, 1) })
  claim @missed_total(move, a, :squared) == @missed_total(move, b, :squared)

  prove every position: Board {
    move.acts_on(position) or a.is_met_by(position) == b.is_met_by(position)
  }

  sum_same(
    all_boards(),
    position => if move.acts_on(position) { 0 } else { @share(a, :squared, position) },
    position => if move.acts_on(position) { 0 } else { @share(b, :squared, position) },
  )
}

pub proof fn Model.misses_nothing(self, move: Move, goal: Goal, measure: Measure) {
  claim (@missed_total(move, goal, measure) == 0) == every position: Board {
    move.acts_on(position) or @share(goal, measure, position) == 0
  }

  zero_sum(position => if move.acts_on(position) { 0 } else { @share(goal, measure, position) })
}
