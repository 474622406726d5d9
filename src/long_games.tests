// Takes long lists of boards up to overflow, and then undoes every turn. Each step is compared with
// the plain rules.
import random
import ./board { Board, Square }
import ./branches { Branch }
import ./game { Game }
import ./goals { Goal }
import ./histories
import ./moves { Kind, Move }
import ./past { Past }
import ./plain
import ./plain_histories
import ./state { Overflow }

// In rooms, each token keeps to four squares and the list is regular. Roaming tokens share theirs.
table Shape | token_count: Int | square_count: Int {
  rooms     | 5                | 20
  roaming   | 4                | 14
}

// A game, and the plain version's boards before its first turn and after each one.
type Trial {
  shape: Shape,
  squares: List<Square>,
  game: Game,
  states: List<List<Branch>>,
  goal: Goal,
  rng: random.Rng,
  refusals: Int = 0,
}

fn Trial.new(shape: Shape, seed: Int) -> Trial {
  var rng = random.new(seed), squares = List<Square>.filled_by(64, square => square)
  rng.shuffle(edit squares)
  squares.truncate(shape.square_count)
  if rng.below(2) == 0 { squares.sort() }  // This puts each room's squares side by side.
  start = set_of(List<Square>.filled_by(shape.token_count, token => squares[4 * token]))
  Trial {
    shape,
    squares,
    game: Game.new(start, Past.new(if rng.below(2) == 0 { 0 } else { 1 << 20 })),
    states: [[Branch { board: start, weight: 1 }]],
    goal: Goal { tokens: set_of(squares[..1]), empty: set_of(squares[5..6]) },
    rng,
  }
}

fn set_of(squares: [Square]) -> Board {
  var set: Board = 0
  for square in squares { set |= u64(1) << square }
  set
}

fn Trial.expected(self) -> [Branch] { @states[@states.size - 1] }

fn Trial.any_move(edit self) -> Move {
  kind = [Kind.split, :split, :split, :split, :swap, :sign][@rng.below(6)]
  var near = copy @squares, far = copy @squares
  if @shape == :rooms {
    room = @rng.below(@shape.token_count)
    near = copy @squares[4 * room..][..4]
    far.retain(square => not near.has(square))
  }

  @rng.shuffle(edit near)
  near.truncate(kind.square_count)
  far.retain(square => not near.has(square))
  @rng.shuffle(edit far)
  Move { kind, squares: set_of(near), condition: set_of(far[..Int(@rng.below(4) > 0)]) }
}

fn Trial.play(edit self, move: Move) {
  after = plain.after(@expected(), move)
  if plain.overflow(after) is some(reason) {
    expect @game.play(move) fails Overflow(given) and given == reason
    @refusals += 1
    return
  }

  expect @game.play(move).canceled_count == plain.canceled(@expected(), move).size
  @states.push(after)
}

fn Trial.look(edit self) {
  square = @squares[@rng.below(@squares.size)]
  saw_token = @game.look(square, edit @rng)
  kept = @expected().filter(branch => plain.has_token(branch.board, square) == saw_token)
  @states.push(plain.tidied(kept))
}

// Chooses the least likely thing that a look could see, which random looks would seldom reach.
fn Trial.see_faintest(edit self) {
  var sightings = List<(Square, Bool, List<Branch>)>()
  for square in @squares {
    for has_token in [true, false] {
      kept = @expected().filter(branch => plain.has_token(branch.board, square) == has_token)
      if not kept.is_empty() { sightings.push((square, has_token, kept)) }
    }
  }

  (square, has_token, kept) =
    sightings.min_by(it => plain.squared_total(it.2)) else panic("there's a board")
  @game.see(square, has_token)
  @states.push(plain.tidied(kept))
}

fn Trial.undo(edit self) {
  @game.undo()
  @states.pop()
}

// This reads a copy, so that a pending change is still pending for the next turn.
fn Trial.check(self) {
  var state = copy @game.state
  expected = @expected()
  expect @game.turns.size == @states.size - 1
  expect state.count() == expected.size and state.scale() == plain.squared_total(expected)
  for square in @squares {
    expect state.odds().parts[square]
      == plain.squared_total(expected.filter(it => plain.has_token(it.board, square)))
  }

  meeting = expected.filter(it => plain.meets(it.board, @goal.tokens, @goal.empty))
  expect state.chance_of(@goal).part == plain.squared_total(meeting)
  expect @goal.is_certain(edit state) == (meeting.size == expected.size)
  expect state.branches() == expected
}

fn Trial.check_why(edit self) {
  earlier = @states[@rng.below(@states.size)]
  target = earlier[@rng.below(earlier.size)].board
  expect histories.explain(edit @game, target, 2)
    == plain_histories.explain(@game.turns, @states, target, 2)
}

test "a long list is exact up to overflow, and all the way back" (shape: Shape, seed: u16) {
  set_time_limit(120s)
  var trial = Trial.new(shape, seed), most_boards = 0
  _ = trial.game.chance_of(trial.goal)
  while trial.refusals < 4 {
    match trial.rng.below(24) {
      0 => trial.look()
      1 if trial.states.size > 1 => trial.undo()
      2 => {
        trial.goal = Goal { tokens: trial.goal.empty, empty: trial.goal.tokens }
        _ = trial.game.chance_of(trial.goal)
      }
      else => trial.play(trial.any_move())
    }

    trial.check()
    most_boards = max(most_boards, trial.expected().size)
  }

  expect most_boards >= 128 and trial.states.size > 60
  trial.check_why()
  for _ in 0..3 {
    trial.see_faintest()
    trial.check()
  }

  trial.check_why()
  while trial.states.size > 1 {
    trial.undo()
    trial.check()
    if trial.states.size % 50 == 0 { trial.check_why() }
  }
}
