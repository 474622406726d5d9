// Rules about more than one turn, in terms of what a player can see. Nothing calls these functions:
// they're here for their claims, which are proved for every game.
part of game

// A move followed by its inverse, which is the same move, is never refused and restores the state.
pub fn inverse_restores(take game: Game, move: Move) -> Bool {
  claim succeeds and result

  before = copy game.state
  game.play(move) catch _ { return true }
  proof before.model().move_undoes_itself(move)
  game.play(move)
  game.state.looks_like(before)
}

// Whatever an ordinary look sees could have been chosen, and that leaves the very same game: its
// boards, weights and scale, its turns with their chances, and what it keeps for `undo` and `why`.
pub fn choosing_is_looking(
  take game: Game,
  square: Square,
  edit rng: random.Rng,
) -> ProofOnly<Bool> {
  claim succeeds and result

  var chosen = copy game
  saw_token = game.look(square, edit rng).saw_token
  chosen.see(square, saw_token)
  proof_only(identical(chosen, game))
}

// Any run of turns can be undone, which restores the state.
pub fn undoing_restores(take game: Game, turns: [Planned], edit rng: random.Rng) -> Bool {
  claim result

  before = copy game.state
  var taken = 0
  for turn in turns {
    invariant is_on_from(game.state, before, taken)

    match turn {
      :move(move) => game.play(move) catch _ { continue }
      :look(square) => game.look(square, edit rng)
      :see(square, has_token) => game.see(square, has_token) catch _ { continue }
    }

    taken += 1
  }

  while taken > 0 {
    invariant is_on_from(game.state, before, taken)

    game.undo()
    taken -= 1
  }

  game.state.looks_like(before)
}

pub type Planned = move(Move) | look(Square) | see(Square, has_token: Bool)

spec fn is_on_from(state: State, before: State, taken: Int) -> Bool {
  start = before.steps.size
  taken >= 0
    and state.steps.size == start + taken
    and (if taken == 0 { state.model() } else { state.steps[start].before }) == before.model()
}
