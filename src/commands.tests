import ./samples { MoveSeed, board_of, move_of, start_of }

expect parse(each("", " \t", "# sign a1")) is none
expect parse("  Swap A1 b1 IF c1  # a comment") == :move(move_of("swap a1 b1 if c1"))
expect parse("look b1") == :look(1, none)
expect parse(each("look b1 token", "LOOK B1 Token")) == :look(1, true)
expect parse(each("look b1 empty", "look b1 EMPTY # token")) == :look(1, false)
expect parse("why a1 c1") == :why(board_of("a1 c1"))

expect parse(
  each("look", "look a1 b1", "why", "free", "goal", "undo a1", "compare a1", "jump")
) fails BadCommand { .. }

test "a look with anything else after its square is told what it takes" {
  line = each(
    "look",
    "look a1 b1",
    "look a1 tokens",
    "look a1 token empty",
    "look token a1",
    "look z9 b1",
  )
  expect parse(line) fails BadCommand { message }
    and message == "look takes one square, and may add token or empty, as in: look a1 token"
}

test "otherwise a look's bad square is reported" {
  (square, rest) = (each("z9", "token"), each("", "token", "empty"))
  expect parse("look {square} {rest}") fails board.BadSquare.unknown(word) and word == square
}

test "a command that's cut short is still one, or gets an example" (seed: MoveSeed, tokens: u8) {
  (full, empty) = (board.name(start_of(tokens)), board.name(start_of(~tokens) | board_of("c1")))
  line = each(
    "{seed.move()}",
    "goal {full} not {empty}",
    "why {empty}",
    "free {empty}",
    "look a1",
    "look a1 token",
    "puzzle 1",
  )
  expect parse(line) is not none

  words = line.words().list()
  for end in 1..words.size {
    _ = parse(words[..end].join(" ")) catch refusal {
      expect "{refusal}".contains(", as in: ")
      continue
    }
  }
}
