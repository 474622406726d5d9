// Bitboards, and the names of their squares.

pub const side = 8
pub const square_count = side * side

// Square a1 is 0, b1 is 1 and a2 is 8. As in chess, a1 is drawn at the bottom left.
pub type Square = Int where 0 <= it < square_count

// A set of squares, with one bit for each. As a position, it's the squares that have a token.
pub type Board = u64

pub type BadSquare = unknown(Text) | repeated(Text)

pub BadSquare is Shown {
  fn text(self) -> Text {
    match self {
      :unknown(word) => "{word} isn't a square. They run from a1 to h8."
      :repeated(word) => "{word} is named twice."
    }
  }
}

pub fn only(square: Square) -> Board { u64(1) << square }

pub fn has(board: Board, square: Square) -> Bool {
  claim result == ((board >> square) & 1 == 1)

  board & only(square) != 0
}

// Visits the squares from the lowest to the highest.
pub inline fn each_square(board: Board, visit: fn(Square)) {
  var remaining = board
  while remaining != 0 {
    visit(remaining.trailing_zeros())
    remaining &= remaining - 1
  }
}

pub fn squares(board: Board) -> List<Square> {
  var found = List<Square>()
  each_square(board, square => found.push(square))
  found
}

// The first n of a set's squares, from the lowest up, each as a board with just that token.
pub inline fn tokens<n>(set: Board) -> [Board; n] {
  require n <= 4
  claim every lane in 0..n { result[lane] == token_of(set, lane) }

  var found = [u64(0); n], remaining = set
  for lane in 0..n {
    (found[lane], remaining) = (lowest(remaining), others(remaining))
  }

  found
}

// One of those tokens, for claims to use.
pub spec fn token_of(set: Board, lane: Int) -> Board {
  match lane {
    0 => lowest(set)
    1 => lowest(others(set))
    2 => lowest(others(others(set)))
    else => lowest(others(others(others(set))))
  }
}

fn lowest(set: Board) -> Board { set ^ others(set) }

fn others(set: Board) -> Board { set & (set -% 1) }

// Returns the corners of the rectangle that has these as opposite corners. There are fewer than
// four if they share a row or a column.
pub fn corners(a: Square, b: Square) -> Board {
  only(a) | only(b) | only(a / side * side + b % side) | only(b / side * side + a % side)
}

pub fn column_name(column: Int) -> Str {
  require 0 <= column < side

  "abcdefgh"[column..column + 1]
}

pub fn square_name(square: Square) -> Text { "{column_name(square % side)}{square / side + 1}" }

// Lists the squares, as in "a1 c3".
pub fn name(board: Board) -> Text { squares(board).map(square_name).join(" ") }

pub fn parse_square(word: Str) -> Square {
  if word.size != 2 or word[0] is not 'a'..='h' or word[1] is not '1'..='8' {
    fail BadSquare.unknown(word)
  }

  Int(word[1] - '1') * side + Int(word[0] - 'a')
}

pub fn parse(words: [Str]) -> Board {
  var board: Board = 0
  for word in words {
    square = parse_square(word)
    if has(board, square) { fail BadSquare.repeated(word) }
    board |= only(square)
  }

  board
}
