// Takes long lists of boards up to overflow, and then undoes every turn. Each step is compared with
// the plain rules.
import random
import ./board { Board, Square }
import ./branches { Branch }
import ./goals { Goal }
import ./histories
import ./moves { Kind, Move }
import ./past { Past }
import ./plain
import ./plain_histories
import ./trials { Trial }

// In rooms, each token keeps to four squares and the list is regular. Roaming tokens share theirs.
table Shape | token_count: Int | square_count: Int {
  rooms     | 5                | 20
  roaming   | 4                | 14
}

// A trial, and what its turns are drawn from.
type LongGame { shape: Shape, squares: List<Square>, trial: Trial, goal: Goal, rng: random.Rng }

fn LongGame.new(shape: Shape, seed: Int) -> LongGame {
  var rng = random.new(seed), squares = List<Square>.filled_by(64, square => square)
  rng.shuffle(edit squares)
  squares.truncate(shape.square_count)
  if rng.below(2) == 0 { squares.sort() }  // This puts each room's squares side by side.
  start = set_of(List<Square>.filled_by(shape.token_count, token => squares[4 * token]))
  LongGame {
    shape,
    squares,
    trial: Trial.new(start, Past.new(if rng.below(2) == 0 { 0 } else { 1 << 20 })),
    goal: Goal { tokens: set_of(squares[..1]), empty: set_of(squares[5..6]) },
    rng,
  }
}

fn set_of(squares: [Square]) -> Board {
  var set: Board = 0
  for square in squares { set |= u64(1) << square }
  set
}

fn LongGame.any_move(edit self) -> Move {
  kind = [Kind.split, :split, :split, :split, :swap, :sign][@rng.below(6)]
  var near = copy @squares, far = copy @squares
  if @shape == :rooms {
    room = @rng.below(@shape.token_count)
    near = copy @squares[4 * room..][..4]
    far.retain(square => not near.has(square))
  }

  @rng.shuffle(edit near)
  near.truncate(kind.square_count)
  far.retain(square => not near.has(square))
  @rng.shuffle(edit far)
  Move { kind, squares: set_of(near), condition: set_of(far[..Int(@rng.below(4) > 0)]) }
}

// Chooses the least likely thing that a look could see, which random looks would seldom reach.
fn LongGame.see_faintest(edit self) {
  var sightings = List<(Square, Bool, List<Branch>)>()
  for square in @squares {
    for has_token in [true, false] {
      kept = plain.agreeing(@trial.expected(), square, has_token)
      if not kept.is_empty() { sightings.push((square, has_token, kept)) }
    }
  }

  (square, has_token, _) =
    sightings.min_by(it => plain.squared_total(it.2)) else panic("there's a board")
  @trial.see(square, has_token)
}

fn LongGame.check(self) {
  @trial.check(@squares)

  // This reads a copy, so that a pending change is still pending for the next turn.
  var state = copy @trial.game.state
  expected = @trial.expected()
  meeting = expected.filter(it => plain.meets(it.board, @goal.tokens, @goal.empty))
  expect state.chance_of(@goal).part == plain.squared_total(meeting)
  expect @goal.is_certain(edit state) == (meeting.size == expected.size)
}

fn LongGame.check_why(edit self) {
  earlier = @trial.states[@rng.below(@trial.states.size)]
  target = earlier[@rng.below(earlier.size)].board
  expect histories.explain(edit @trial.game, target, 2)
    == plain_histories.explain(@trial.game.turns, @trial.states, target, 2)
}

test "a long list is exact up to overflow, and all the way back" (shape: Shape, seed: u16) {
  set_time_limit(120s)
  var long = LongGame.new(shape, seed), most_boards = 0
  _ = long.trial.game.chance_of(long.goal)
  while long.trial.refusals.size < 4 {
    match long.rng.below(24) {
      0 => long.trial.look(long.squares[long.rng.below(long.squares.size)], edit long.rng)
      1 if long.trial.can_undo() => long.trial.undo()
      2 => {
        long.goal = Goal { tokens: long.goal.empty, empty: long.goal.tokens }
        _ = long.trial.game.chance_of(long.goal)
      }
      else => long.trial.play(long.any_move())
    }

    long.check()
    most_boards = max(most_boards, long.trial.expected().size)
  }

  expect most_boards >= 128 and long.trial.states.size > 60
  long.check_why()
  for _ in 0..3 {
    long.see_faintest()
    long.check()
  }

  long.check_why()
  while long.trial.can_undo() {
    long.trial.undo()
    long.check()
    if long.trial.states.size % 50 == 0 { long.check_why() }
  }
}
