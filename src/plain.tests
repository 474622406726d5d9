// The rules of the game, written slowly and plainly, for the tests to compare with. This calls
// nothing in the real modules.
import ./branches { Branch }
import ./moves { Move }
import ./state { Overflow }

pub fn has_token(position: u64, square: Int) -> Bool { (position >> square) & 1 == 1 }

pub fn meets(position: u64, tokens: u64, empty: u64) -> Bool {
  tokens & ~position == 0 and empty & position == 0
}

fn squares_in(set: u64) -> List<Int> {
  List.filled_by(64, square => square).filter(square => has_token(set, square))
}

// Where a move sends one board, and what it multiplies the weight by.
pub fn outcomes(position: u64, move: Move) -> List<(u64, Int)> {
  squares = squares_in(move.squares)
  tokens = squares.filter(square => has_token(position, square))
  is_allowed = squares_in(move.condition).all(square => has_token(position, square))
  if tokens.size != 1 or not is_allowed {
    return [(position, if move.kind == :split { 2 } else { 1 })]
  }

  var results: List<(u64, Int)> = if move.kind == :swap { [] } else { [(position, -1)] }
  for square in squares {
    if square != tokens[0] {
      results.push((position - (u64(1) << tokens[0]) + (u64(1) << square), 1))
    }
  }

  results
}

fn summed(branches: [Branch], move: Move) -> List<Branch> {
  var weights = Map<u64, Int>()
  for branch in branches {
    for (position, factor) in outcomes(branch.board, move) {
      weights.get_or_insert(position, 0) += factor * branch.weight
    }
  }

  weights.map((board, weight) => Branch { board, weight })
}

pub fn after(branches: [Branch], move: Move) -> List<Branch> { tidied(summed(branches, move)) }

pub fn canceled(branches: [Branch], move: Move) -> List<u64> {
  summed(branches, move).filter(branch => branch.weight == 0).map(branch => branch.board).sorted()
}

// The boards that agree with seeing a token on this square, or none.
pub fn agreeing(branches: [Branch], square: Int, saw_token: Bool) -> List<Branch> {
  branches.filter(branch => has_token(branch.board, square) == saw_token)
}

pub fn after_look(branches: [Branch], square: Int, saw_token: Bool) -> List<Branch> {
  tidied(agreeing(branches, square, saw_token))
}

fn tidied(branches: [Branch]) -> List<Branch> {
  var factor = 0
  for branch in branches { factor = factor.gcd(branch.weight) }
  branches
    .filter(branch => branch.weight != 0)
    .map(branch => Branch { ..branch, weight: branch.weight / factor })
    .sorted_by(branch => branch.board)
}

pub fn squared_total(branches: [Branch]) -> i128 {
  var total: i128 = 0
  for branch in branches { total += i128(branch.weight) * branch.weight }
  total
}

// Why a move that would leave these boards is refused, if it is. Other tokens may have been spread
// evenly over squares of their own, which makes `copies` of each board.
pub fn overflow(left: [Branch], copies: Int = 1) -> Overflow? {
  if squared_total(left) > (i128(1) << 120) / copies { return Overflow.weights }
  if left.size * copies > 4_194_304 { Overflow.boards } else { none }
}

pub fn percentage(part: i128, whole: i128) -> Text {
  if part == 0 { return "0%" }
  if part == whole { return "100%" }
  match part.mul_div(1000, whole, :half_up) else panic("it's at most 1000") {
    0 => "<0.1%"
    1000 => ">99.9%"
    tenths if tenths % 10 == 0 => "{tenths / 10}%"
    tenths => "{tenths / 10}.{tenths % 10}%"
  }
}
