// The lines that a player can type.
import ./board { Board, Square }
import ./goals { Goal }
import ./moves { Kind, Move }

pub type Command =
  | move(Move)
  | pick(move_number: Int)
  | look(Square, chosen: Bool?)  // Whether it's to see a token, if she said.
  | undo
  | restart
  | show
  | boards
  | why(Board)
  | compare
  | puzzles
  | puzzle(number: Int)
  | next
  | free(start: Board)
  | goal(Goal)
  | help
  | quit

pub data BadCommand { message: Text }

pub BadCommand is Shown {
  fn text(self) -> Text { @message }
}

pub const help = """
  Each board has a weight, and its chance is that weight squared, over the scale.
  When a move takes two boards to the same place, their weights add, or cancel.

  A move acts on the boards that have exactly one token on its squares.
  Making a move twice undoes it.
    split a1 b2     Send the token to all four corners of this rectangle, or name
                    any four squares. Where it stays, the weight is negated.
    swap a1 b1      Move the token to the other square.
    sign a1         Negate the weight.
    sign a1 if c1   Any move can wait for tokens on other squares.
    2               In a puzzle, make the move that has this number.

    look a1         See if there's a token, and keep just the boards that agree.
    look a1 token   Choose what the look sees: token or empty.
    why a1 c1       List the histories of the board with just these tokens.
    compare         See every way your turns could go, and the same with dice.
    boards          List every board.
    show            Draw the odds again.
    undo            Take back a move or a look.
    restart         Take back all of them.

    puzzles         List the puzzles. To start one, type next, or as in: puzzle 3
    free a1 c1      Play freely on 8 by 8 squares, starting with these tokens.
    goal b2 not c1  In free play, aim for a token on b2 and none on c1.
    quit
  """

// Returns none for a line that's blank, or only a comment.
pub fn parse(line: Str) -> Command? {
  (typed, _) = line.cut('#')
  lowered = typed.lower_ascii()
  words = lowered.words().list()
  verb = try words.first()
  rest = words[1..]
  if Kind.from_name(verb) is some(kind) { return :move(moves.parse(kind, rest)) }
  if bare_command(verb) is some(command) {
    if rest.is_empty() { return command }
    fail BadCommand { message: "{verb} takes nothing after it, so type just: {verb}" }
  }

  match words {
    ["look", square] => :look(board.parse_square(square), none)
    ["look", square, "token"] => :look(board.parse_square(square), true)
    ["look", square, "empty"] => :look(board.parse_square(square), false)
    ["why", _, ..] => :why(board.parse(rest))
    ["puzzle", digits] if digits.to_int() is some(number) => :puzzle(number)
    ["free", _, ..] => :free(board.parse(rest))
    ["goal", _, ..] => :goal(goals.parse(rest) catch goals.NothingAfterNot {} {
      fail BadCommand { message: usage(verb) }
    })
    [digits] if digits.to_int() is some(number) => :pick(number)
    else => fail BadCommand { message: usage(verb) }
  }
}

// The commands that take nothing after them.
table bare_command(verb: Str) -> Command? {
  "undo"    => :undo
  "restart" => :restart
  "show"    => :show
  "boards"  => :boards
  "compare" => :compare
  "puzzles" => :puzzles
  "next"    => :next
  "help"    => :help
  "quit"    => :quit
  else      => none
}

table usage(verb: Str) -> Str {
  "look"   => "look takes one square, and may add token or empty, as in: look a1 token"
  "why"    => "why takes the squares of a board's tokens, as in: why a1"
  "puzzle" => "puzzle takes a number, as in: puzzle 3"
  "free"   => "free takes the squares that start with a token, as in: free a1 c1"
  "goal"   => "goal takes some squares, as in: goal b2 not c1"
  else     => "That isn't a command. Type help to list them."
}
