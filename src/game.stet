// A state, and the turns that led to it.
import random
import ./board { Board, Square }
import ./moves { Move }
import ./odds { Chance }
import ./past { Past }
import ./state { Effect, State }

// The chance is that of seeing what was seen.
pub data Look { square: Square, saw_token: Bool, chance: Chance }

pub type Action = moved(Move) | looked(Look)

// The factor is what the weights were divided by afterward, to put them in lowest terms.
pub data Turn { action: Action, factor: Int }

// Takes the state that followed this turn back to the one before it.
pub fn Turn.rewind(self, edit state: State) {
  match @action {
    :moved(move) => state.take_back(move)
    :looked(_) => state.take_back_look()
  }
}

// Reading the state can finish its pending change, so callers may edit it. They don't move it on.
pub type Game { pub state: State, pub readonly turns: List<Turn>, pub readonly past: Past }

pub fn Game.new(start: Board, take past: Past = Past.new()) -> Game {
  Game { state: State.new(start), turns: [], past }
}

pub fn Game.play(edit self, move: Move) -> ignorable Effect {
  // A refused move changes nothing, though it may finish the turn before it.
  claim if fails {
    identical(self, Game { ..old self, state: (old @state).settled() })
  }

  is_recorded = past.needs_census(@turns.size, is_one_to_one: move.kind != :split)
  taken = if is_recorded { some(@state.census()) } else { none }
  effect = @state.apply(move)
  if take taken is some((census, version)) { @past.record(@turns.size, census, version) }
  @turns.push(Turn { action: :moved(move), factor: effect.factor })
  effect
}

// Returns whether a token was seen.
pub fn Game.look(edit self, square: Square, edit rng: random.Rng) -> Bool {
  // What's seen is true of every board that's left, and every board that it's true of is left.
  // Each keeps its weight, but for a factor that's the same for all.
  claim @turns.last() is some(turn) and turn.factor > 0 and every position: Board {
    @state.weight(position) * turn.factor
      == if board.has(position, square) == result { (old @state).weight(position) } else { 0 }
  }

  token = @state.odds().on(square)
  saw_token = token.happens(edit rng)
  chance = if saw_token { token } else { Chance { ..token, part: token.whole - token.part } }
  look = Look { square, saw_token, chance }
  (census, version) = @state.census()
  @past.record(@turns.size, census, version)
  factor = @state.keep_agreeing(square, saw_token)
  @turns.push(Turn { action: :looked(look), factor })
  saw_token
}

pub fn Game.undo(edit self) {
  require @turns.size > 0

  turn = @turns.pop() else never
  turn.rewind(edit @state)
  @past.forget(@turns.size)
}

// Whether some look could have gone the other way.
pub fn Game.took_a_chance(self) -> Bool {
  @turns.any(turn => turn.action is :looked(look) and look.chance.part < look.chance.whole)
}
