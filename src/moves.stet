// The three kinds of move, and how they're written. Each move is its own inverse.
import ./board { Board }
import ./focus { Focus }
import ./goals { Goal }

pub table Kind | square_count: Int | usage: Str {
  sign         | 1                 | "sign takes one square, as in: sign a1"
  swap         | 2                 | "swap takes two squares, as in: swap a1 b1"
  split        | 4                 | "split takes four squares, or opposite corners of a rectangle, as in: split a1 b2"
}

// The condition is the squares that need a token for the move to act. It can't include the move's
// own squares, or the move might change whether its inverse acts.
pub data Move { kind: Kind, squares: Board, condition: Board = 0 }
  where squares.count_ones() == kind.square_count and squares & condition == 0

pub type BadMove = wrong_squares(Kind) | empty_condition | condition_overlaps

pub BadMove is Shown {
  fn text(self) -> Text {
    match self {
      :wrong_squares(kind) => kind.usage
      :empty_condition => "if needs a square, as in: sign a1 if c1"
      :condition_overlaps => "A move can't depend on one of its own squares."
    }
  }
}

// A move acts on the boards that meet its condition and have exactly one token on its squares.
pub inline fn Move.acts_on(self, position: Board) -> Bool {
  claim result == ((position & @squares).count_ones() == 1 and @condition & ~position == 0)

  (position & @squares).is_power_of_two() & (position & @condition == @condition)
}

// Where a swap sends a board, which is also where that board came from.
pub inline fn Move.after_swap(self, position: Board) -> Board {
  proved require @kind == :swap

  if @acts_on(position) { position ^ @squares } else { position }
}

// Where a split may send a board that it acts on: the token moves to this one of its squares.
pub inline fn Move.with_token(self, position: Board, token: Board) -> Board {
  (position & ~@squares) | token
}

// The condition, as a test of a board.
pub fn Move.needs(self) -> Goal { Goal { tokens: @condition } }

// The move's groups.
pub fn Move.focus(self) -> Focus { Focus { squares: @squares, condition: @needs() } }

// Those of its groups that meet a goal on every other square.
pub fn Move.focus_on(self, goal: Goal) -> Focus {
  Focus { squares: @squares, condition: goal.on(~@squares).also(@needs()) }
}

// Reads the words after the move's kind, as in "a1 b2 if c3".
pub fn parse(kind: Kind, words: [Str]) -> Move {
  end = words.find("if") else words.size
  var squares = board.parse(words[..end])
  if kind == :split and board.squares(squares) is [a, b] { squares = board.corners(a, b) }
  if squares.count_ones() != kind.square_count { fail BadMove.wrong_squares(kind) }
  if end == words.size { return Move { kind, squares } }

  condition = board.parse(words[end + 1..])
  if condition == 0 { fail BadMove.empty_condition }
  if squares & condition != 0 { fail BadMove.condition_overlaps }
  Move { kind, squares, condition }
}

pub Move is Shown {
  fn text(self) -> Text {
    named = match board.squares(@squares) {
      [first, _, _, last] if board.corners(first, last) == @squares =>
        board.only(first) | board.only(last)
      else => @squares
    }

    action = "{@kind.name} {board.name(named)}"
    if @condition == 0 { action } else { "{action} if {board.name(@condition)}" }
  }
}
