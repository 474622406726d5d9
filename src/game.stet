// A state, and the turns that led to it.
part promises, proofs/game

import random
import ./board { Board, Square }
import ./goals { Goal }
import ./model { Model, Ratio, anything, token_on }
import ./moves { Move }
import ./odds { Chance }
import ./past { Past }
import ./state { Effect, State }

// The chance is that of seeing what was seen.
pub data Look { square: Square, saw_token: Bool, chance: Chance }

pub type Action = moved(Move) | looked(Look)

// The factor is what the weights were divided by afterward, to put them in lowest terms.
pub data Turn { action: Action, factor: Int }

// Takes the state that followed this turn back to the one before it.
pub fn Turn.rewind(self, edit state: State) {
  proved require state.steps.last() is some(step) and step.move == @move()
  claim state.precedes(old state) and state.is_settled()

  match @action {
    :moved(move) => state.take_back(move)
    :looked(_) => state.take_back(none)
  }
}

pub spec fn Turn.move(self) -> Move? {
  if @action is :moved(move) { move } else { none }
}

// These turns are the ones that led to the state.
pub spec fn led_to(turns: [Turn], state: State) -> Bool {
  state.steps.size == turns.size and every at, turn in turns { state.steps[at].move == turn.move() }
}

pub type Game {
  pub readonly start: Board,
  pub readonly state: State,
  pub readonly turns: List<Turn>,
  pub readonly past: Past,
}
  claim led_to(@turns, @state)

  // A look is recorded as less than certain just if it could have gone the other way.
  claim every at, turn in @turns {
    if turn.action is :looked(look) {
      (look.chance.part < look.chance.whole) == @state.steps[at].before.is_in_doubt(look.square)
    }
  }

  // Repeating the turns with the same sightings leads to these boards, and the chance of that is
  // the product of the looks' chances. It was so before each turn too.
  claim is_own_outcome(@start, @turns, @state.model())
  claim were_own_outcomes(@start, @turns, @state.steps)

  // Only a turn or an undo moves the game on.
  claim every method except [play, look, see, undo] {
    @state.is_as(old @state) and identical(@turns, old @turns) and identical(@past, old @past)
  }

pub fn Game.new(start: Board, take past: Past = Past.new()) -> Game {
  claim every position: Board { result.state.weight(position) == Int(position == start) }
  claim result.turns.is_empty()

  first = State.new(start)
  proof own_at_start(start, first)
  Game { start, state: first, turns: [], past }
}

// The same game, with no change to its list pending.
pub fn Game.settled(self) -> Game { Game { ..self, state: @state.settled() } }

// Reading the state can finish its pending change, so these four edit the game. They don't move it
// on.
pub fn Game.settle(edit self) { @state.settle() }

pub fn Game.chance_of(edit self, goal: Goal) -> Chance {
  claim result.part == @state.part(goal) and result.whole == @state.part(anything)

  @state.chance_of(goal)
}

pub fn Game.is_certain(edit self, goal: Goal) -> Bool {
  claim result == every position: Board {
    @state.weight(position) == 0 or (goal.tokens & ~position == 0 and goal.empty & position == 0)
  }

  goal.is_certain(edit @state)
}

pub fn Game.write_boards<E>(edit self, write: fn([u8]) fails E) { @state.write_boards(write) }

pub fn Game.play(edit self, move: Move) -> ignorable Effect {
  // A refused move changes nothing, though it may finish the turn before it.
  claim if fails { identical(self, (old self).settled()) }

  claim fails == (old @state).model().refuses(move)
  claim if succeeds {
    @state.model() == (old @state).model().after(move) and @state.follows(old @state, move)
  }

  // The turn is recorded with the factor that `why` needs, and no earlier one changes.
  claim if succeeds {
    @turns == old @turns + [Turn { action: :moved(move), factor: result.factor }]
      and @state.sums_histories(old @state, move, result.factor)
  }

  spec was = @state
  is_recorded = past.needs_census(@turns.size, is_one_to_one: move.kind != :split)
  taken = if is_recorded { some(@state.census()) } else { none }
  effect = @state.apply(move)
  if take taken is some((census, version)) { @past.record(@turns.size, census, version) }
  turn = Turn { action: :moved(move), factor: effect.factor }
  proof own_after_move(@start, @turns, was.model(), turn, move)

  // The game was its own outcome before this turn too, which an undo relies on.
  proof one_more_outcome(@start, @turns, turn, was.steps, state.Step { move, before: was.model() })
  @turns.push(turn)
  effect
}

// Draws what's seen at random.
pub fn Game.look(edit self, square: Square, edit rng: random.Rng) -> ignorable Look {
  claim @has_seen(old self, square, result.saw_token) and @ends_with(result)

  saw_token = @state.token_chance(square).happens(edit rng)
  @see(square, saw_token) catch _ { panic("what's drawn is possible") }
}

spec fn Game.ends_with(self, look: Look) -> Bool { @turns.last()?.action == :looked(look) }

// It's one look on from the other game.
spec fn Game.has_seen(self, before: Game, square: Square, saw_token: Bool) -> Bool {
  (now, was) = (@state, before.state)
  now.follows(was, none)
    and @turns[..@turns.size - 1] == before.turns
    and @turns.last() is some(turn)
    // What's seen is true of every board that's left, and every board that it's true of is left.
    // Each keeps its weight, but for a factor that's the same for all.
    and turn.factor > 0
    and (every position: Board {
      now.weight(position) * turn.factor
        == if board.has(position, square) == saw_token { was.weight(position) } else { 0 }
    })
    // The chance that's reported is that of what was seen.
    and turn.action is :looked(look)
    and look.square == square
    and look.saw_token == saw_token
    and look.chance.whole == was.part(anything)
    and look.chance.part
      == if saw_token {
        was.part(token_on(square))
      } else {
        look.chance.whole - was.part(token_on(square))
      }
}

// No board agrees with what a look was to see.
pub type CannotSee = token(Square) | empty(Square)

pub CannotSee is Shown {
  fn text(self) -> Text {
    match self {
      :token(square) =>
        "No board has a token on {board.square_name(square)}, so a look can't see one."
      :empty(square) =>
        "Every board has a token on {board.square_name(square)}, so a look can't find it empty."
    }
  }
}

// Makes a look that sees this, whether it was drawn or chosen.
pub fn Game.see(edit self, square: Square, saw_token: Bool) -> ignorable Look {
  claim if succeeds {
    @has_seen(old self, square, saw_token) and @ends_with(result)
  }

  // It's refused just when it would leave no boards, and then changes nothing.
  claim fails == (old @state).rules_out(square, saw_token)
  claim if fails { identical(self, old self) }

  spec was = @state
  proof @state.is_sure_of(Goal.of_square(square, not saw_token))
  proof @state.doubt_by_odds(square)
  proof was.model().total_by_square(anything, square, :reduced(was.shift()))
  token = @state.token_chance(square)
  chance = if saw_token { token } else { Chance { ..token, part: token.whole - token.part } }
  if chance.part == 0 {
    fail if saw_token { CannotSee.token(square) } else { CannotSee.empty(square) }
  }

  seen = Look { square, saw_token, chance }
  (census, version) = @state.census()
  @past.record(@turns.size, census, version)
  factor = @state.keep_agreeing(square, saw_token)
  turn = Turn { action: :looked(seen), factor }
  proof own_after_look(@start, @turns, was, @state, turn, seen)
  proof one_more_outcome(@start, @turns, turn, was.steps, state.Step {
    move: none,
    before: was.model(),
  })

  @turns.push(turn)
  seen
}

pub fn Game.undo(edit self) {
  require @turns.size > 0

  // Every board has the weight that it had before the latest turn, however many were undone since.
  claim @state.precedes(old @state) and @turns == (old @turns)[..old @turns.size - 1]

  turn = @turns.pop() else never
  turn.rewind(edit @state)
  @past.forget(@turns.size)
}

// Some look that hasn't been undone was at a square that the boards then disagreed about.
pub spec fn Game.has_look_in_doubt(self) -> Bool {
  any at, turn in @turns {
    turn.action is :looked(look) and @state.steps[at].before.is_in_doubt(look.square)
  }
}

// Whether some look could have gone the other way.
pub fn Game.took_a_chance(self) -> Bool {
  claim result == @has_look_in_doubt()

  @turns.any(turn => turn.action is :looked(look) and look.chance.part < look.chance.whole)
}
