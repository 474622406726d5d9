// What the boards add up to. A move only changes the odds of its own squares, so the totals are
// kept from turn to turn, and brought up to date from just the boards that the move acts on.
//
// A method that follows a turn is given the list as it was before that turn, unless it says not.
part proofs/totals

import ./board { Board, Square, square_count, token_of }
import ./branches { Branches, Shift, Weight }
import ./focus { Focus }
import ./goals { Goal }
import ./model { Model, anything, token_on }
import ./moves { Move }
import ./odds { Chance, Odds }
import ./plans { Plan }
import ./state { Effect, Overflow, max_scale }
import ./sums { Factor, Interference, Lanes, Survey }

// The stored weights' squares add up to this, which leaves no room to double them.
type StoredScale = i128 where max_scale / 4 < it <= max_scale

// How many boards there are, and sums of their squared weights as those are stored: of all of them,
// of those with a token on each square, and of those that meet the goal. Shifting the weights right
// by `shift` puts them in lowest terms.
pub type Totals {
  pub readonly count: Int = 1,
  pub readonly shift: Shift = 60,
  pub readonly goal: Goal = Goal { tokens: 0 },
  whole: StoredScale = max_scale,
  parts: [i128; square_count] = [0; square_count],
  goal_part: i128 = max_scale,
}

// These are the model's totals.
pub spec fn Totals.are_of(self, model: Model) -> Bool {
  @count == model.total(anything, :present)
    and @whole == model.total(anything, :squared)
    and @goal_part == model.total(@goal, :squared)
    and are_odds_of(@parts, model)
    and model.has_multiples(@shift)
    and not model.has_multiples(@shift + 1)
}

spec fn are_odds_of(parts: [i128; square_count], model: Model) -> Bool {
  opaque

  every square in 0..square_count { parts[square] == model.total(token_on(square), :squared) }
}

pub fn Totals.new(start: Board) -> Totals {
  claim result.shift == 60 and result.are_of(Model.of([start], [1 << 60]))

  var totals = Totals {}
  for square in 0..square_count {
    totals.parts[square] = if board.has(start, square) { max_scale } else { 0 }
  }

  proof one_board_totals(start)
  totals
}

fn Totals.in_lowest_terms(self, sum: i128) -> i128 { sum >> (2 * @shift) }

pub fn Totals.scale(self) -> i128 { @in_lowest_terms(@whole) }

pub fn Totals.odds(self) -> Odds {
  claim result.whole == @scale()
    and every square, part in result.parts { part == @in_lowest_terms(@parts[square]) }

  var found = Odds { parts: @parts, whole: @scale() }
  for edit part in found.parts { part = @in_lowest_terms(part) }
  found
}

pub fn Totals.token_chance(self, square: Square) -> Chance {
  Chance { part: @in_lowest_terms(@parts[square]), whole: @scale() }
}

pub fn Totals.goal_chance(self) -> Chance {
  Chance { part: @in_lowest_terms(@goal_part), whole: @scale() }
}

pub fn Totals.set_goal(edit self, list: Branches, goal: Goal) {
  proved require @are_of(list.model())
  claim @are_of(list.model()) and @goal == goal and @shift == old @shift

  @goal_part = @part_meeting(list, goal)
  @goal = goal
}

fn Totals.part_meeting(self, list: Branches, goal: Goal) -> i128 {
  proved require list.model().has_multiples(@shift)
  claim result == list.model().total(goal, :squared)

  plan = plans.of_boards(list.layout, goal)
  proof {
    list.weights_are_multiples(@shift)
    plan.boards_in_model(list.weights, :squared)
  }

  sums.of_lanes(plan, list.weights, @shift)[0]
}

pub fn Totals.follow_swap(edit self, list: Branches, move: Move, plan: Plan<2>) {
  proved require @are_of(list.model()) and plan.is_for(list.layout) and plan.is_of(move)
  claim @are_of(list.model().after(move)) and @goal == old @goal and @shift == old @shift

  spec before = list.model()
  proof keeps_sizes(before, move, @shift)
  if move.condition == 0 {
    @parts.swap(plan.tokens[0].trailing_zeros(), plan.tokens[1].trailing_zeros())
    proof odds_are_swapped(before, move, old @parts, @parts)
  } else {
    add_gains(
      edit @parts,
      plan.tokens,
      swap_gains(list, proof_only(move), plan, @shift),
      proof_only(list),
      proof_only(move),
    )
  }

  if @goal_plan<2>(list, move) is some(meeting) {
    @goal_part += goal_gain(
      @goal,
      move,
      plan.tokens,
      swap_gains(list, proof_only(move), meeting, @shift),
      proof_only(list),
    )
  } else {
    proof before.move_keeps_chances(move, @goal)
  }
}

fn swap_gains(list: Branches, move: ProofOnly<Move>, plan: Plan<2>, shift: Shift) -> [i128; 2] {
  proved require list.model().has_multiples(shift)
    and plan.is_for(list.layout)
    and plan.has_lanes_of(move)
  claim are_gains(result, list.model(), move, plan.scope.focus)

  proof {
    list.weights_are_multiples(shift)
    plan.lane_in_model(list.weights, 0, :squared)
    list.model().swap_trades_lanes(move, plan.scope.focus, :squared)
  }

  [low, high] = sums.of_lanes(plan, list.weights, shift)
  [high - low, low - high]
}

// What a split will do to the boards that meet the goal on every other square, if that matters.
pub fn Totals.goal_interference(self, list: Branches, split: Move) -> Interference? {
  proved require list.model().has_multiples(@shift)
  claim if fails {
    fails Overflow.weights and not list.model().allows(split)
  } else {
    @is_for_goal(result, list.model(), split)
  }

  plan = try @goal_plan<4>(list, split)
  proof {
    list.weights_are_multiples(@shift)
    sums.even_in_model(plan, split, list.weights)
  }

  found = sums.of_split(plan, list.weights, @shift)
  proof found.in_model(plan, split, list.weights)
  found
}

pub spec fn Totals.is_for_goal(self, found: Interference?, before: Model, split: Move) -> Bool {
  match found {
    some(meeting) => meeting.describes(before, split, split.focus_on(@goal))
    none => (@goal.tokens | @goal.empty) & split.squares == 0
  }
}

// What's known of a split beforehand. If it acts on every board, its lanes' sums are their squares'
// odds.
pub fn Totals.foreseen(
  self,
  list: Branches,
  split: ProofOnly<Move>,
  plan: Plan<4>,
) -> Interference {
  spec lanes = Lanes.of(plan, list.weights)
  proved require @are_of(list.model()) and plan.is_for(list.layout) and plan.is_of(split)
  claim result.is_of(lanes, 0, plan.keys().size)

  proof sums.nothing_is_added(lanes)
  if not plan.is_complete or 4 * plan.group_count() < list.weights.size { return Interference {} }
  proof {
    lanes_are_odds(@parts, plan, split, list.weights)
    sums.lanes_in_model(plan, split, list.weights, :squared)
  }

  var found = Interference { is_before_known: true }
  for k, token in plan.tokens { found.before[k] = @parts[token.trailing_zeros()] }
  found
}

// The list may be from before the split or after it.
pub fn Totals.follow_split(
  edit self,
  list: Branches,
  move: Move,
  plan: Plan<4>,
  found: Interference,
  for_goal: Interference?,
  was: ProofOnly<Branches>,
) -> Effect {
  spec before = was.model()
  spec after = before.after(move)
  proved require @are_of(before)
    and before.allows(move)
    and (list.model() == before or list.model() == after)
  proved require plan.is_for(list.layout) and plan.is_of(move)
  proved require found.describes(before, move, move.focus())
    and @is_for_goal(for_goal, before, move)
  claim @are_of(after) and @goal == old @goal
  claim @shift + 1 >= old @shift and result.factor == 1 << (@shift + 1 - old @shift)

  with_die = @odds_with_die(plan.tokens, found.before)
  add_gains(
    edit @parts,
    plan.tokens,
    split_gains(found, proof_only(move), proof_only(move.focus()), was),
    was,
    proof_only(move),
  )
  if for_goal is some(meeting) {
    @goal_part += goal_gain(
      @goal,
      move,
      plan.tokens,
      split_gains(meeting, proof_only(move), proof_only(move.focus_on(@goal)), was),
      was,
    )
  } else {
    // The goal is only about other squares, so its chance stays as it is.
    proof before.move_keeps_chances(move, @goal)
  }

  proof {
    before.move_keeps_chances(move, anything)
    before.whole_by_lanes(move, :present)
    before.total_after(move, anything, :bit(@shift))
    before.shift_after(move, found.old_bits, found.new_bits, @shift)
  }

  // The lowest bit in use can only move by one place, since the inverse has to move it back.
  shift = @shift
  lowest = found.new_bits.trailing_zeros()
  @shift = if lowest <= shift {
    lowest
  } else if found.old_bits.trailing_zeros() > shift
      or sums.misses_bit(plan, list.weights, shift, proof_only(move)) {
    shift
  } else {
    shift + 1
  }

  @count += found.added_boards
  Effect {
    factor: 1 << (@shift + 1 - shift),
    canceled_count: found.canceled_boards,
    canceled: found.canceled,
    with_die,
  }
}

inline fn split_gains(
  found: Interference,
  split: ProofOnly<Move>,
  focus: ProofOnly<Focus>,
  list: ProofOnly<Branches>,
) -> [i128; 4] {
  spec before = list.model()
  proved require split.kind == :split
    and before.allows(split)
    and focus.is_within(split.focus())
    and found.describes(before, split, focus)
  claim are_gains(result, before, split, focus)

  proof before.gains_cancel(split, focus)
  found.gains()
}

// `rolled` has the part of each square's odds that the die would share out.
fn Totals.odds_with_die(self, tokens: [Board; 4], rolled: [i128; 4]) -> Odds {
  var found = Odds { ..@odds(), whole: 4 * @scale() }
  for edit part in found.parts { part *= 4 }
  for k, token in tokens {
    found.parts[token.trailing_zeros()] += @in_lowest_terms(rolled.sum() - 4 * rolled[k])
  }

  found
}

fn add_gains<n>(
  edit parts: [i128; square_count],
  tokens: [Board; n],
  gains: [i128; n],
  list: ProofOnly<Branches>,
  move: ProofOnly<Move>,
) {
  spec before = list.model()
  proved require are_odds_of(parts, before)
    and before.allows(move)
    and are_lanes(tokens, move)
    and are_gains(gains, before, move, move.focus())
  claim are_odds_of(parts, before.after(move))

  for k, token in tokens {
    invariant every square in 0..square_count {
      parts[square] == (old parts)[square] + gains_meeting(token_on(square), tokens, gains, k)
    }

    proof one_square(move, k)
    parts[token.trailing_zeros()] += gains[k]
  }

  prove every square in 0..square_count {
    parts[square] == before.after(move).total(token_on(square), :squared)
  } by {
    before.odds_after(move, square)
    gains_match(token_on(square), tokens, gains, before, move, move.focus())
  }
}

// The move's groups that meet the goal on every other square, or none if it can't affect the goal.
fn Totals.goal_plan<n>(self, list: Branches, move: Move) -> Plan<n>? {
  claim match result {
    some(plan) => plan.is_for(list.layout)
      and plan.has_lanes_of(move)
      and plan.scope.focus == move.focus_on(@goal)
    none => (@goal.tokens | @goal.empty) & move.squares == 0
  }

  if (@goal.tokens | @goal.empty) & move.squares == 0 { return none }
  plans.of_move<n>(list.layout, move.squares, @goal.on(~move.squares).also(move.needs()))
}

// The gains are those of the move's groups that meet the goal on every other square.
fn goal_gain<n>(
  goal: Goal,
  move: Move,
  tokens: [Board; n],
  gains: [i128; n],
  list: ProofOnly<Branches>,
) -> i128 {
  spec before = list.model()
  proved require are_lanes(tokens, move) and are_gains(gains, before, move, move.focus_on(goal))
  claim result == before.after(move).total(goal, :squared) - before.total(goal, :squared)

  var sum: i128 = 0
  for k, token in tokens {
    if goal.on(move.squares).is_met_by(token) { sum += gains[k] }
  }

  proof {
    before.total_after(move, goal, :squared)
    gains_match(goal.on(move.squares), tokens, gains, before, move, move.focus_on(goal))
  }

  sum
}

// After a look, each stored weight is divided by `odd` and shifted left by `room`. In lowest terms,
// that divides it by `factor`.
pub data Rescaling { odd: Int, room: Shift, factor: Int }

// Some board has to agree with what was seen.
pub fn Totals.follow_look(edit self, list: Branches, square: Square, has_token: Bool) -> Rescaling {
  spec before = list.model()
  proved require @are_of(before)
  claim @are_of(before.after_look(Goal.of_square(square, has_token), result.odd, result.room))
    and @goal == old @goal
    and @count <= old @count
  claim before.after_look(Goal.of_square(square, has_token), result.odd, result.room)
    .is_look_at(@shift, before, old @shift, Goal.of_square(square, has_token), result.factor)

  seen = Goal.of_square(square, has_token)
  proof list.weights_are_multiples(@shift)
  Factor { odd, twos } = sums.common_factor(list.layout, list.weights, seen, @shift)
    else panic("what was seen was possible")
  factor = odd << (twos - @shift)
  kept = @survey(list, square, has_token)

  divisor = i128(odd) * odd
  whole = kept.whole / divisor
  var room: Shift = 0
  while whole << (2 * room) <= max_scale / 4 { room += 1 }

  spec after = before.after_look(seen, odd, room)
  @goal_part = (@part_meeting(list, @goal.also(seen)) / divisor) << (2 * room)
  for at, part in kept.parts {
    invariant every done in 0..at { @parts[done] == after.total(token_on(done), :squared) }

    proof before.totals_after_look(seen, odd, twos, room, token_on(at))
    @parts[at] = (part / divisor) << (2 * room)
  }

  @whole = whole << (2 * room)
  @count = kept.count
  @shift = twos + room
  proof {
    before.total_by_square(anything, square, :present)
    before.totals_after_look(seen, odd, twos, room, anything)
    before.totals_after_look(seen, odd, twos, room, @goal)
    before.shift_after_look(seen, odd, twos, room)
    before.look_in_lowest_terms(seen, odd, twos, room, old @shift)
  }

  Rescaling { odd, room, factor }
}

// Adds up the boards that agree with what was seen. Most squares are empty in most boards, so it's
// those that have a token that are read.
fn Totals.survey(self, list: Branches, square: Square, has_token: Bool) -> Survey {
  spec before = list.model()
  proved require @are_of(before)
  claim result.is_of(before, Goal.of_square(square, has_token))

  full = sums.of_boards(plans.of_boards(list.layout, Goal.of_square(square, true)), list.weights)
  if has_token { return full }

  var empty = Survey { count: @count - full.count, whole: @whole - full.whole }
  proof {
    before.total_by_square(anything, square, :present)
    before.total_by_square(anything, square, :squared)
  }

  for at, part in @parts {
    invariant every done in 0..at {
      empty.parts[done]
        == before.total(token_on(done).also(Goal.of_square(square, false)), :squared)
    }

    proof before.total_by_square(token_on(at), square, :squared)
    empty.parts[at] = part - full.parts[at]
  }

  empty
}
