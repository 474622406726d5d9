// What the boards add up to. A move only changes the odds of its own squares, so the totals are
// kept from turn to turn, and brought up to date from just the boards that the move acts on.
//
// A method that follows a turn is given the list as it was before that turn, unless it says not.
import ./board { Board, Square, square_count }
import ./branches { Branches, Shift }
import ./goals { Goal }
import ./moves { Move }
import ./odds { Chance, Odds }
import ./plans { Plan }
import ./state { Effect, max_scale }
import ./sums { Interference }

// The stored weights' squares add up to this, which leaves no room to double them.
type StoredScale = i128 where max_scale / 4 < it <= max_scale

// How many boards there are, and sums of their squared weights as those are stored: of all of them,
// of those with a token on each square, and of those that meet the goal. Shifting the weights right
// by `shift` puts them in lowest terms.
pub type Totals {
  pub readonly count: Int = 1,
  pub readonly shift: Shift = 60,
  pub readonly goal: Goal = Goal { tokens: 0 },
  whole: StoredScale = max_scale,
  parts: [i128; square_count] = [0; square_count],
  goal_part: i128 = max_scale,
}

pub fn Totals.new(start: Board) -> Totals {
  var totals = Totals {}
  board.each_square(start, square => totals.parts[square] = max_scale)
  totals
}

fn Totals.in_lowest_terms(self, sum: i128) -> i128 { sum >> (2 * @shift) }

pub fn Totals.scale(self) -> i128 { @in_lowest_terms(@whole) }

pub fn Totals.odds(self) -> Odds {
  var found = Odds { parts: @parts, whole: @scale() }
  for edit part in found.parts { part = @in_lowest_terms(part) }
  found
}

pub fn Totals.goal_chance(self) -> Chance {
  Chance { part: @in_lowest_terms(@goal_part), whole: @scale() }
}

pub fn Totals.set_goal(edit self, list: Branches, goal: Goal) {
  @goal_part = @part_meeting(list, goal)
  @goal = goal
}

fn Totals.part_meeting(self, list: Branches, goal: Goal) -> i128 {
  sums.of_lanes(plans.of_boards(list.layout, goal), list.weights, @shift)[0]
}

pub fn Totals.follow_swap(edit self, list: Branches, move: Move, plan: Plan<2>) {
  if move.condition == 0 {
    @parts.swap(plan.tokens[0].trailing_zeros(), plan.tokens[1].trailing_zeros())
  } else {
    @add_gains(plan.tokens, swap_gains(list, plan, @shift))
  }

  if @goal_plan<2>(list, move) is some(meeting) {
    @add_goal_gains(move, plan.tokens, swap_gains(list, meeting, @shift))
  }
}

fn swap_gains(list: Branches, plan: Plan<2>, shift: Shift) -> [i128; 2] {
  [low, high] = sums.of_lanes(plan, list.weights, shift)
  [high - low, low - high]
}

// What a split will do to the boards that meet the goal on every other square, if that matters.
pub fn Totals.goal_interference(self, list: Branches, split: Move) -> Interference? {
  sums.of_split(try @goal_plan<4>(list, split), list.weights, @shift)
}

// What's known of a split beforehand. If it acts on every board, its lanes' sums are their squares'
// odds.
pub fn Totals.foreseen(self, list: Branches, plan: Plan<4>) -> Interference {
  if not plan.is_complete or 4 * plan.group_count() < list.weights.size { return Interference {} }
  var found = Interference { is_before_known: true }
  for k, token in plan.tokens { found.before[k] = @parts[token.trailing_zeros()] }
  found
}

// The list may be from before the split or after it.
pub fn Totals.follow_split(
  edit self,
  list: Branches,
  move: Move,
  plan: Plan<4>,
  found: Interference,
  for_goal: Interference?,
) -> Effect {
  with_die = @odds_with_die(plan.tokens, found.before)
  @add_gains(plan.tokens, found.gains())
  if for_goal is some(meeting) { @add_goal_gains(move, plan.tokens, meeting.gains()) }

  // The lowest bit in use can only move by one place, since the inverse has to move it back.
  shift = @shift
  lowest = found.new_bits.trailing_zeros()
  @shift = if lowest <= shift {
    lowest
  } else if found.old_bits.trailing_zeros() > shift or sums.misses_bit(plan, list.weights, shift) {
    shift
  } else {
    shift + 1
  }

  @count += found.added_boards
  Effect {
    factor: 1 << (@shift + 1 - shift),
    canceled_count: found.canceled_boards,
    canceled: found.canceled,
    with_die,
  }
}

// `rolled` has the part of each square's odds that the die would share out.
fn Totals.odds_with_die(self, tokens: [Board; 4], rolled: [i128; 4]) -> Odds {
  var found = Odds { ..@odds(), whole: 4 * @scale() }
  for edit part in found.parts { part *= 4 }
  for k, token in tokens {
    found.parts[token.trailing_zeros()] += @in_lowest_terms(rolled.sum() - 4 * rolled[k])
  }

  found
}

fn Totals.add_gains<n>(edit self, tokens: [Board; n], gains: [i128; n]) {
  for k, token in tokens { @parts[token.trailing_zeros()] += gains[k] }
}

// The move's groups that meet the goal on every other square, or none if it can't affect the goal.
fn Totals.goal_plan<n>(self, list: Branches, move: Move) -> Plan<n>? {
  if (@goal.tokens | @goal.empty) & move.squares == 0 { return none }
  plans.of_move<n>(list.layout, move.squares, @goal.on(~move.squares).also(move.needs()))
}

fn Totals.add_goal_gains<n>(edit self, move: Move, tokens: [Board; n], gains: [i128; n]) {
  goal = @goal.on(move.squares)
  for k, token in tokens {
    if goal.is_met_by(token) { @goal_part += gains[k] }
  }
}

// After a look, each stored weight is divided by `odd` and shifted left by `room`. In lowest terms,
// that divides it by `factor`.
pub data Rescaling { odd: Int, room: Shift, factor: Int }

// Some board has to agree with what was seen.
pub fn Totals.follow_look(edit self, list: Branches, square: Square, has_token: Bool) -> Rescaling {
  seen = Goal.of_square(square, has_token)
  common = sums.common_factor(list.layout, list.weights, seen, @shift)
  if common == 0 { panic("what was seen was possible") }
  twos = common.trailing_zeros()
  odd = common >> twos
  factor = common >> @shift

  // Most squares are empty in most boards, so it's the others that are added up.
  var kept =
    sums.of_boards(plans.of_boards(list.layout, Goal.of_square(square, true)), list.weights)
  if not has_token {
    kept.count = @count - kept.count
    kept.whole = @whole - kept.whole
    for at, part in @parts { kept.parts[at] = part - kept.parts[at] }
  }

  divisor = i128(odd) * odd
  whole = kept.whole / divisor
  var room = 0
  while whole << (2 * room) <= max_scale / 4 { room += 1 }

  @goal_part = (@part_meeting(list, @goal.also(seen)) / divisor) << (2 * room)
  for at, part in kept.parts { @parts[at] = (part / divisor) << (2 * room) }
  @whole = whole << (2 * room)
  @count = kept.count
  @shift = twos + room
  Rescaling { odd, room, factor }
}
