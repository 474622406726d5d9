import sim
import ./goals
import ./moves { Kind }
import ./plain
import ./samples { Step, all_squares, block_at, board_of, contents, move_of, start_of }
import ./trials { Trial }

test "looks and undos follow the plain rules" (tokens: u8, steps: List<Step>, seed: u8) {
  var trial = Trial.new(start_of(tokens)), rng = random.new(seed)
  for step in steps {
    trial.take_step(step, edit rng)
    trial.check(all_squares)
  }
}

test "a look finds the token as often as its odds say" {
  var game = Game.new(board_of("a1")), rng = random.new(1), found = 0
  game.play(move_of("split a1 b2"))
  for _ in 0..2000 {
    look = game.look(0, edit rng)
    expect game.state.scale() == if look.saw_token { 1 } else { 3 }
    expect game.turns[1].action == :looked(look)
      and look.chance.text() == if look.saw_token { "25%" } else { "75%" }
    found += Int(look.saw_token)
    game.undo()
  }

  expect 430 < found < 570
}

test "a look can leave a common factor that isn't a power of two" {
  var state = samples.state_after("a1", "split a1 b2, split b2 c3, sign b2, split a1 b2")
  state.settle()
  expect state.weight_of(board_of("a1")) == 7
  expect state.keep_agreeing(0, true) == 7
  expect contents(state) == contents(State.new(board_of("a1")))
}

test "only a look that could have gone the other way takes a chance" {
  var game = Game.new(board_of("a1")), rng = random.new(1)
  game.play(move_of("split a1 b2"))
  expect not game.look(63, edit rng).saw_token and not game.took_a_chance()
  game.look(0, edit rng)
  expect game.took_a_chance()
}

// How much memory a look asks for, once its change to the list has been made.
fn bytes_to_look(edit game: Game, square: Square) -> Int {
  var rng = random.new(1)
  game.settle()
  sim.bytes_allocated(() => {
    game.look(square, edit rng)
    game.settle()
  })
}

test "a look at a square that's always empty doesn't copy the boards" {
  tokens = "a1 c1 e1 g1 a3 c3"
  var game = samples.game_after(tokens, samples.split_blocks(tokens))
  expect game.state.count() == 4096 and bytes_to_look(edit game, 63) < 4096
}

test "a look that rules nothing out takes under a byte for each board" (seed: u16) {
  rooms = [
    block_at("a1"),
    block_at("c1"),
    "a3 b3 a6 b6",
    "e4 h5 g8 h8",
    "f1 f2 g3 c7",
    "d4 d5 e5 a8",
  ]
  var game = Game.new(board_of("a1 c1 a3 e4 f1 d4 h1")), rng = random.new(seed)
  for room in rooms { game.play(move_of("split {room}")) }
  for _ in 0..rng.below(4) {
    at = rng.below(rooms.size)
    kind = Kind.all[rng.below(3)].name
    game.play(samples.move_in(kind, rooms[at], rooms[(at + 1) % rooms.size], edit rng))
  }

  // This makes more squares certain, among them some that the list has canceled boards for.
  game.look(rng.below(64), edit rng)
  before = game.state.odds()
  for square, part in before.parts {
    if 0 < part < before.whole { continue }
    var tried = copy game
    turn_bytes = 2048  // The record of turns may have to grow.
    expect bytes_to_look(edit tried, square) < turn_bytes + game.state.count()
    expect tried.state.odds() == before
  }
}

// Tokens with rooms of their own make a regular list, which the moves between rooms then disturb.
test "a game in rooms follows the plain rules, and so do its odds" (seed: u16) {
  set_time_limit(120s)
  rooms = [block_at("a1"), block_at("c1"), "a3 b3 a6 b6", "e4 h5 g8 h8"]
  var game = Game.new(board_of("a1 c1 a3 e4")), rng = random.new(seed)
  for room in rooms { game.play(move_of("split {room}")) }
  var trial = Trial.joining(game, game.state.list_for_checks())
  goal = goals.parse(["b2", "a6", "not", "h8"])
  for _ in 0..8 {
    at = rng.below(rooms.size)
    words = rooms[at].words().list()
    match rng.below(8) {
      0 if trial.can_undo() => trial.undo()
      1 => trial.look(board.parse_square(words[rng.below(4)]), edit rng)
      choice => {
        room = if choice < 4 {
          "{words[0]} {words[3]} {rooms[(at + 1) % 4][..5]}"
        } else {
          rooms[at]
        }

        kind = ["split", "swap", "split", "sign"][rng.below(4)]
        trial.play(samples.move_in(kind, room, rooms[(at + 2) % 4], edit rng))
      }
    }

    trial.check(all_squares)
    expect trial.game.chance_of(goal).part
      == plain.squared_total(trial.expected().filter(it => goal.is_met_by(it.board)))
  }
}

test "states that differ in a board, a sign or a weight don't look alike" {
  spread = samples.state_after("a1", "split a1 b2")
  expect spread.looks_like(
    samples.state_after("a1", "sign a1, split a1 b2, sign a1, sign b1, sign a2, sign b2")
  )
  other = each("split a1 c2", "split a1 b2, sign b1", "split a1 b2, split b2 c3")
  expect not spread.looks_like(samples.state_after("a1", other))
}
