// Exact chances, and the odds of a token on each square.
import random
import ./board { Board, square_count }
import ./branches { Branch }
import ./moves { Move }
import ./state { State }

pub data Chance { part: i128, whole: i128 } where 0 <= part <= whole and whole > 0

// A percentage is rounded to one decimal place, but never to 0% or 100%.
pub Chance is Shown {
  fn text(self) -> Text {
    if @part == 0 { return "0%" }
    if @part == @whole { return "100%" }
    match @part.mul_div(1000, @whole, :half_up) else never {
      0 => "<0.1%"
      1000 => ">99.9%"
      tenths if tenths % 10 == 0 => "{tenths / 10}%"
      tenths => "{tenths / 10}.{tenths % 10}%"
    }
  }
}

// Returns true with exactly this chance. A draw that's too large is thrown away, since folding it
// back into range would favor the low numbers.
pub fn Chance.happens(self, edit rng: random.Rng) -> Bool {
  claim if @part == 0 { not result }
  claim if @part == @whole { result }

  var mask: i128 = 0
  while mask < @whole - 1 { mask = 2 * mask + 1 }
  loop {
    draw = ((i128(rng.next() >> 1) << 64) | rng.next()) & mask
    if 0 <= draw < @whole { return draw < @part }
  }
}

// The chance of a token on each square.
pub type Odds = [Chance; square_count]

pub fn of_branch(state: State, branch: Branch) -> Chance {
  Chance { part: squared(branch), whole: state.scale }
}

// The chance that the board is one that passes the test.
pub fn of_boards(state: State, passes: fn(Board) -> Bool) -> Chance {
  var part: i128 = 0
  for branch in state.branches {
    if passes(branch.board) { part += squared(branch) }
  }

  Chance { part, whole: state.scale }
}

// Neighbors in the sorted list differ in only a few squares. So this keeps a running total, and
// adds up each run of boards that has a token on a square from the totals at the run's two ends.
pub fn of_squares(state: State) -> Odds {
  var parts = [i128(0); square_count], total: i128 = 0, previous: Board = 0
  for branch in state.branches {
    board.each_square(branch.board & ~previous, square => parts[square] -= total)
    board.each_square(previous & ~branch.board, square => parts[square] += total)
    total += squared(branch)
    previous = branch.board
  }

  board.each_square(previous, square => parts[square] += total)
  var odds = [Chance { part: 0, whole: state.scale }; square_count]
  for square, part in parts { odds[square].part = part }
  odds
}

// The odds if a four-sided die took the place of this split, so that chances add up and nothing
// cancels. `before` is the state before the split.
pub fn with_die(before: State, split: Move) -> Odds {
  require split.kind == :split

  rolled = of_boards(before, position => split.acts_on(position))
  var odds = of_squares(before)
  for edit chance in odds {
    chance = Chance { part: 4 * chance.part, whole: 4 * chance.whole }
  }

  for square in board.squares(split.squares) {
    unmoved =
      of_boards(before, position => board.has(position, square) and not split.acts_on(position))
    odds[square] = Chance { part: 4 * unmoved.part + rolled.part, whole: 4 * before.scale }
  }

  odds
}

fn squared(branch: Branch) -> i128 { i128(branch.weight) * branch.weight }
