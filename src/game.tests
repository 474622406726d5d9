import ./plain
import ./samples { Step, board_of, contents, move_of, start_of }

test "looks and undos follow the plain rules" (tokens: u8, steps: List<Step>, seed: u8) {
  var game = Game.new(start_of(tokens)), rng = random.new(seed), past = List<State>()
  for step in steps {
    before = copy game.state
    match step {
      :move(move_seed) => {
        game.play(move_seed.move()) catch _ { continue }
        past.push(before)
      }
      :look(index) => {
        square = samples.arena[index]
        saw_token = game.look(square, edit rng)
        kept =
          before.branches().filter(branch => plain.has_token(branch.board, square) == saw_token)
        expect game.state.branches() == plain.tidied(kept)
        past.push(before)
      }
      :undo => if past.pop() is some(earlier) {
        game.undo()
        expect contents(game.state) == contents(earlier)
      }
    }

    expect game.turns.size == past.size
    expect plain.squared_total(game.state.branches()) == game.state.scale()
  }
}

test "a look finds the token as often as its odds say" {
  var game = Game.new(board_of("a1")), rng = random.new(1), found = 0
  game.play(move_of("split a1 b2"))
  for _ in 0..2000 {
    saw_token = game.look(0, edit rng)
    expect game.state.scale() == if saw_token { 1 } else { 3 }
    expect game.turns[1].action is :looked(look)
      and look.chance.text() == if saw_token { "25%" } else { "75%" }
    found += Int(saw_token)
    game.undo()
  }

  expect 430 < found < 570
}

test "a look can leave a common factor that isn't a power of two" {
  var state = samples.state_after("a1", "split a1 b2, split b2 c3, sign b2, split a1 b2")
  state.settle()
  expect state.weight_of(board_of("a1")) == 7
  expect state.keep_agreeing(0, true) == 7
  expect contents(state) == contents(State.new(board_of("a1")))
}

test "only a look that could have gone the other way takes a chance" {
  var game = Game.new(board_of("a1")), rng = random.new(1)
  game.play(move_of("split a1 b2"))
  expect not game.look(63, edit rng) and not game.took_a_chance()
  _ = game.look(0, edit rng)
  expect game.took_a_chance()
}
