// Why a game's boards and its looks' chances are those of its own outcome, when it's repeated.
part of game

// The weights that these turns lead to if they're never put in lowest terms, even after a look.
pub spec fn own_weights(start: Board, turns: [Turn]) -> Model {
  opaque

  last = turns.last() else return Model.starting(start)
  before = own_weights(start, turns[..turns.size - 1])
  match last.action {
    :moved(move) => before.summed(move)
    :looked(look) => before.agreeing(Goal.of_square(look.square, look.saw_token))
  }
}

// Those weights' scale, which each split multiplies by 4.
pub spec fn full_scale(turns: [Turn]) -> Int {
  last = turns.last() else return 1
  before = full_scale(turns[..turns.size - 1])
  if last.action is :moved(move) and move.kind == :split { 4 * before } else { before }
}

// The product of the looks' chances is the first of these over the second.
pub spec fn product_of_parts(turns: [Turn]) -> Int {
  last = turns.last() else return 1
  before = product_of_parts(turns[..turns.size - 1])
  if last.action is :looked(look) { before * look.chance.part } else { before }
}

pub spec fn product_of_wholes(turns: [Turn]) -> Int {
  claim result > 0

  last = turns.last() else return 1
  before = product_of_wholes(turns[..turns.size - 1])
  if last.action is :looked(look) { before * look.chance.whole } else { before }
}

// The own weights are in proportion to these, and their chance is the product of the looks'.
spec fn is_own_outcome(start: Board, turns: [Turn], stored: Model) -> Bool {
  opaque

  own = own_weights(start, turns)
  own.is_like(stored)
    and own.total(anything, :squared) * product_of_wholes(turns)
      == full_scale(turns) * product_of_parts(turns)
}

// The same was true before each of the turns.
spec fn were_own_outcomes(start: Board, turns: [Turn], steps: [state.Step]) -> Bool {
  opaque

  last = steps.last() else return true
  if turns.is_empty() { return false }
  earlier = turns[..turns.size - 1]
  is_own_outcome(start, earlier, last.before)
    and were_own_outcomes(start, earlier, steps[..steps.size - 1])
}

proof fn one_more_outcome(
  start: Board,
  turns: [Turn],
  turn: Turn,
  steps: [state.Step],
  step: state.Step,
) {
  require were_own_outcomes(start, turns, steps), is_own_outcome(start, turns, step.before)
  claim were_own_outcomes(start, turns + [turn], steps + [step])
}

proof fn one_more_turn(start: Board, turns: [Turn], turn: Turn) {
  longer = turns + [turn]
  claim own_weights(start, longer) == match turn.action {
    :moved(move) => own_weights(start, turns).summed(move)
    :looked(look) => own_weights(start, turns).agreeing(Goal.of_square(look.square, look.saw_token))
  }
}

proof fn own_at_start(start: Board, state: State) {
  require every position: Board { state.weight(position) == Int(position == start) }
  claim is_own_outcome(start, [], state.model())

  state.is_multiple_of_weights()
  Model.starting(start).is_like_by(state.model(), Ratio { mine: 1 << state.shift(), theirs: 1 })
  model.starting_total(start)
}

proof fn own_after_move(start: Board, turns: [Turn], stored: Model, turn: Turn, move: Move) {
  require is_own_outcome(start, turns, stored), stored.allows(move), turn.action == :moved(move)
  claim is_own_outcome(start, turns + [turn], stored.after(move))

  one_more_turn(start, turns, turn)
  own_weights(start, turns).is_like_after(stored, move)
}

proof fn own_after_look(
  start: Board,
  turns: [Turn],
  was: State,
  now: State,
  turn: Turn,
  look: Look,
) {
  seen = Goal.of_square(look.square, look.saw_token)

  require is_own_outcome(start, turns, was.model()), turn.action == :looked(look), turn.factor > 0
  require every position: Board {
    now.weight(position) * turn.factor
      == if seen.is_met_by(position) { was.weight(position) } else { 0 }
  }

  require look.chance.whole == was.part(anything), look.chance.part == was.part(seen)

  claim is_own_outcome(start, turns + [turn], now.model())

  own = own_weights(start, turns)
  one_more_turn(start, turns, turn)
  own.is_like_after_look(was.model(), was.shift(), now.model(), now.shift(), seen, turn.factor)
  was.has_chances_of(own, seen)
  own.agreeing_total(seen)
  prove (turns + [turn])[..turns.size] == turns
  one_more_factor(
    own.total(anything, :squared),
    own.total(seen, :squared),
    full_scale(turns),
    product_of_parts(turns),
    product_of_wholes(turns),
    look.chance.part,
    look.chance.whole,
  )
}

proof fn one_more_factor(
  all: Int,
  seen: Int,
  scale: Int,
  parts: Int,
  wholes: Int,
  part: Int,
  whole: Int,
) {
  require all * wholes == scale * parts, seen * whole == all * part
  claim seen * (wholes * whole) == scale * (parts * part)
}

pub proof fn Game.has_own_chances(self, goal: Goal) {
  own = own_weights(@start, @turns)
  claim own.total(anything, :squared) * product_of_wholes(@turns)
    == full_scale(@turns) * product_of_parts(@turns)
  claim own.total(anything, :squared) > 0
  claim own.total(goal, :squared) * @state.part(anything)
    == own.total(anything, :squared) * @state.part(goal)

  @state.has_chances_of(own, goal)
}
