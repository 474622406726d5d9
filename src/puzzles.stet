// The puzzles, in the order that they're meant to be played.
import ./board { Board }
import ./game { Game }
import ./goals { Goal }
import ./moves { Kind, Move }

// The opening has been played before she starts. Par is the fewest moves that make the goal certain
// without a look.
pub data Puzzle {
  title: Text,
  story: Text,
  start: Board,
  opening: List<Move> = [],
  allowed: List<Move>,
  goal: Goal,
  par: Int,
  lesson: Text,
}

pub fn Puzzle.new_game(self) -> Game {
  var game = Game.new(@start)
  for move in @opening {
    game.play(move) catch _ { panic("an opening is too short to overflow") }
  }

  game
}

// Every square that can come into play.
pub fn Puzzle.area(self) -> Board {
  var area = @start
  for move in @opening + @allowed { area |= move.squares | move.condition }
  area
}

pub const all: List<Puzzle> = [
  Puzzle {
    title: "Echo",
    story: """
      A split has scattered the token from a1 over four squares. If that had been
      the roll of a die, no second roll could bring it back for sure. Split again.
      """,
    start: squares("a1"),
    opening: script("split a1 b2"),
    allowed: script("split a1 b2"),
    goal: Goal { tokens: squares("a1") },
    par: 1,
    lesson: "Chances only pile up, but weights can cancel. Compare why a1 with why b2.",
  },
  Puzzle {
    title: "Hidden signs",
    story: """
      A sign move negates the weight of each board with a token on its square. The
      odds don't change at all, yet the next split can tell. Steer the token to b2.
      """,
    start: squares("a1"),
    allowed: script("split a1 b2, sign a1, sign b1, sign a2, sign b2"),
    goal: Goal { tokens: squares("b2") },
    par: 4,
    lesson: "A split finds the odd sign out. That's Grover's search, among four squares.",
  },
  Puzzle {
    title: "The witness",
    story: """
      A second token stepped from d1 to d2 if the first one went to b1. Only equal
      boards can cancel, and now that path ends on a board unlike the others.
      """,
    start: squares("a1 d1"),
    opening: script("split a1 b2, swap d1 d2 if b1"),
    allowed: script("split a1 b2, sign a1, sign b2, swap d1 d2 if b1"),
    goal: Goal { tokens: squares("b2") },
    par: 4,
    lesson: "A record of the path spoils interference, read or not, until it's erased.",
  },
  Puzzle {
    title: "Kickback",
    story: """
      You can't change the sign on b2 any more. But there's a token on d1 that can
      be sent to d2 and back, and a sign belongs to the whole board.
      """,
    start: squares("a1 d1"),
    allowed: script("split a1 b2, sign a1, sign d2, swap d1 d2 if b2"),
    goal: Goal { tokens: squares("b2") },
    par: 6,
    lesson: "The helper came home unchanged and left its sign behind: phase kickback.",
  },
  Puzzle {
    title: "Side room",
    story: """
      A swap can take one of the token's paths out to c2, where a split misses it,
      and bring it back somewhere else.
      """,
    start: squares("a1"),
    allowed: script("split a1 b2, swap a2 c2, swap b1 c2, sign c2"),
    goal: Goal { tokens: squares("b2") },
    par: 7,
    lesson: "Negating every weight changes nothing. Only the differences in sign matter.",
  },
  Puzzle {
    title: "The long way",
    story: """
      Two rooms share the square b2. Each split leaks some weight into the other
      room, unless you gather it first.
      """,
    start: squares("a1"),
    allowed: script("split a1 b2, split b2 c3, sign a1, sign b2, sign c3"),
    goal: Goal { tokens: squares("c3") },
    par: 8,
    lesson: "Four splits, each as even as a die, and nothing was left to chance.",
  },
  Puzzle {
    title: "Traffic jam",
    story: """
      A split does nothing while two tokens are on its squares, so each token's
      fate depends on where the other may be. Move them both.
      """,
    start: squares("a1 b1"),
    allowed: script("split a1 b2, split b1 c2, sign a1, sign b1, sign c2"),
    goal: Goal { tokens: squares("a1 b2") },
    par: 7,
    lesson: "The tokens were entangled on the way: neither one had weights of its own.",
  },
]

// These run as the program is built, so a mistake in a puzzle stops the build.
fn squares(text: Str) -> Board {
  board.parse(text.words().list()) catch e { panic("{e}") }
}

fn script(text: Str) -> List<Move> {
  text.split(',').map(line => {
    words = line.words().list()
    kind = Kind.from_name(words[0]) else panic("{line} isn't a move")
    moves.parse(kind, words[1..]) catch e { panic("{e}") }
  })
}
