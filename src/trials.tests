// Plays a game beside the plain rules. Each test draws its own turns, and says when to check.
import random
import ./board { Board, Square }
import ./branches { Branch }
import ./game { Game }
import ./moves { Move }
import ./past { Past }
import ./plain
import ./samples { Step, arena }
import ./state { Overflow, State }

// `states` has the plain version's boards when the trial began, and after each turn since. The game
// had `first_turn` turns by then, and has `copies` of each of those boards (see `plain.overflow`).
pub type Trial {
  pub game: Game,
  pub readonly states: List<List<Branch>>,
  pub readonly refusals: List<Overflow> = [],
  first_turn: Int,
  copies: Int,
}

pub fn Trial.new(start: Board, take past: Past = Past.new()) -> Trial {
  Trial.joining(Game.new(start, past), [Branch { board: start, weight: 1 }])
}

// Begins partway through a game, which has these boards.
pub fn Trial.joining(take game: Game, take boards: List<Branch>, copies: Int = 1) -> Trial {
  Trial { first_turn: game.turns.size, game, states: [boards], copies }
}

pub fn Trial.expected(self) -> [Branch] { @states[@states.size - 1] }

// The game has to refuse the move just when the plain rules do, and for the same reason.
pub fn Trial.play(edit self, move: Move) {
  after = plain.after(@expected(), move)
  if plain.overflow(after, @copies) is some(reason) {
    expect @game.play(move) fails Overflow(given) and given == reason
    @refusals.push(reason)
    return
  }

  expect @game.play(move).canceled_count == @copies * plain.canceled(@expected(), move).size
  @states.push(after)
}

pub fn Trial.look(edit self, square: Square, edit rng: random.Rng) {
  saw_token = @game.look(square, edit rng).saw_token
  @states.push(plain.after_look(@expected(), square, saw_token))
}

pub fn Trial.see(edit self, square: Square, has_token: Bool) {
  @game.see(square, has_token)
  @states.push(plain.after_look(@expected(), square, has_token))
}

pub fn Trial.can_undo(self) -> Bool { @states.size > 1 }

pub fn Trial.undo(edit self) {
  @game.undo()
  @states.pop()
}

pub fn Trial.take_step(edit self, step: Step, edit rng: random.Rng) {
  match step {
    :move(seed) => @play(seed.move())
    :look(index) => @look(arena[index], edit rng)
    :undo => if @can_undo() { @undo() }
  }
}

// Checks all but the boards themselves, and the odds of just these squares. Like `check`, it leaves
// a pending change still pending for the next turn.
pub fn Trial.check_totals(self, squares: [Square]) {
  expect @game.turns.size == @first_turn + @states.size - 1
  expect @game.state.count() == @copies * @expected().size
  expect_odds(@game.state, @expected(), squares, @copies)
}

pub fn Trial.check(self, squares: [Square]) {
  @check_totals(squares)
  expect @game.state.list_for_checks() == @expected()
}

// The state's scale, and the odds of these squares, are those of the boards.
pub fn expect_odds(state: State, boards: [Branch], squares: [Square], copies: Int = 1) {
  odds = state.odds()
  expect state.scale() == copies * plain.squared_total(boards) and odds.whole == state.scale()
  for square in squares {
    expect odds.on(square).part
      == copies * plain.squared_total(plain.agreeing(boards, square, true))
  }
}
