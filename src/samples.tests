// Boards and moves for the other modules' tests.
import random
import ./board { Board, Square }
import ./branches { Branch }
import ./game { Game }
import ./layout { Layout }
import ./moves { Kind, Move }
import ./odds { Odds }
import ./state { State }

pub fn board_of(text: Str) -> Board { board.parse(text.words().list()) }

pub fn move_of(text: Str) -> Move {
  words = text.words().list()
  moves.parse(Kind.from_name(words[0]) else panic("{text} isn't a move"), words[1..])
}

pub const all_squares: List<Square> = board.squares(u64.max_value())

// The board has sixteen 2 by 2 blocks, each named by its bottom left corner.
pub const block_corners: List<Text> =
  List.filled_by(16, at => board.square_name(16 * (at / 4) + 2 * (at % 4)))

// A block's four squares, as in "a1 b1 a2 b2".
pub fn block_at(corner: Str) -> Text {
  square = board.parse_square(corner)
  board.name(board.corners(square, square + board.side + 1))
}

// Splits the blocks at these corners in turn, with commas between the moves.
pub fn split_blocks(corners: Str) -> Text {
  corners.words().map(corner => "split {block_at(corner)}").join(", ")
}

// Splitting these tokens' blocks makes 262,144 boards.
pub const nine_tokens = "a1 c1 e1 a3 c3 e3 a5 c5 e5"

// Generated games use only these squares, so that their moves overlap. They include both ends of
// the word.
pub const arena: [Square; 8] = [0, 1, 8, 9, 31, 32, 62, 63]

pub data MoveSeed { kind: Kind, shuffle: u16, has_condition: Bool }

pub fn MoveSeed.move(self) -> Move {
  var rng = random.new(@shuffle), order = arena
  rng.shuffle(edit order)
  var squares: Board = 0
  for square in order[..@kind.square_count] { squares |= board.only(square) }
  Move { kind: @kind, squares, condition: if @has_condition { board.only(order[7]) } else { 0 } }
}

// Each bit of `tokens` puts a token on one of the arena's squares.
pub fn start_of(tokens: u8) -> Board {
  var start: Board = 0
  for bit, square in arena {
    if (tokens >> bit) & 1 == 1 { start |= board.only(square) }
  }

  start
}

// Plays moves that are written with commas between them.
pub fn state_after(start: Str, script: Str) -> State {
  var state = State.new(board_of(start))
  for text in script.split(',') { _ = state.apply(move_of(text)) }
  state
}

// All that can be seen of a state. Equal ones may be stored differently.
pub fn contents(state: State) -> (List<Branch>, Int, i128, Odds) {
  (state.list_for_checks(), state.count(), state.scale(), state.odds())
}

pub data StateSeed { tokens: u8, moves: List<MoveSeed> }

// A move that overflows is left out, as it is in a game.
pub fn StateSeed.state(self) -> State {
  var state = State.new(start_of(@tokens))
  for seed in @moves {
    _ = state.apply(seed.move()) catch _ { continue }
  }

  state
}

pub type ArenaIndex = Int where 0 <= it < 8
pub type Step = move(MoveSeed) | look(ArenaIndex) | undo

pub fn game_after(start: Str, script: Str) -> Game {
  var game = Game.new(board_of(start))
  for text in script.split(',') { game.play(move_of(text)) }
  game
}

// A sorted list of boards on the arena's squares.
pub fn boards_of(seeds: [u8]) -> List<Board> {
  var boards = seeds.map(start_of).sorted()
  boards.dedup()
  boards
}

pub fn boards_in(listed: Layout) -> List<Board> {
  var boards = List<Board>()
  for number, run in listed.runs {
    expect run.start == boards.size
    for low in listed.patterns[run.pattern] { boards.push(listed.highs[number] | low) }
  }

  expect boards.size == listed.size
  boards
}

pub fn listing_of(take state: State) -> Text {
  var lines = List<u8>()
  state.write_boards(piece => lines.extend(piece))
  lines.into_text() else panic("it's ASCII")
}

// A move among some of a room's squares, which may wait for a token on one of the other's.
pub fn move_in(kind: Str, room: Str, other: Str, edit rng: random.Rng) -> Move {
  var squares = room.words().list()
  rng.shuffle(edit squares)
  count = Kind.from_name(kind)?.square_count else panic("{kind} isn't a move")
  condition = if rng.below(2) == 0 { "" } else { " if {other.words().list()[rng.below(4)]}" }
  move_of("{kind} {squares[..count].join(" ")}{condition}")
}

pub type TurnCount = Int where 0 <= it <= 16

// A game in the arena with many splits, and with looks and undos.
pub data GameSeed { tokens: u8, shuffle: u16, turn_count: TurnCount }

pub fn GameSeed.game(self) -> Game {
  var game = Game.new(start_of(@tokens)), rng = random.new(@shuffle)
  while game.turns.size < @turn_count {
    match rng.below(10) {
      0 if game.turns.size > 0 => game.undo()
      1..=3 => game.look(arena[rng.below(8)], edit rng)
      choice => {
        kind: Kind = if choice == 4 { :sign } else if choice == 5 { :swap } else { :split }
        shuffle = u16(rng.below(1 << 16))
        game.play(MoveSeed { kind, shuffle, has_condition: rng.below(4) == 0 }.move())
      }
    }
  }

  game
}
