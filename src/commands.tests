import ./samples { MoveSeed, board_of, move_of, start_of }

expect parse(each("", " \t", "# sign a1")) is none
expect parse("  Swap A1 b1 IF c1  # a comment") == :move(move_of("swap a1 b1 if c1"))
expect parse("look b1") == :look(1, none)
expect parse(each("look b1 token", "LOOK B1 Token")) == :look(1, true)
expect parse(each("look b1 empty", "look b1 EMPTY # token")) == :look(1, false)
expect parse("why a1 c1") == :why(board_of("a1 c1"))

expect parse(
  each("look", "look a1 b1", "why", "free", "goal", "undo a1", "compare a1", "jump")
) fails BadCommand { .. }

test "a look with anything else after its square is told what it takes" {
  line = each(
    "look",
    "look a1 b1",
    "look a1 tokens",
    "look a1 token empty",
    "look token a1",
    "look z9 b1",
  )
  expect parse(line) fails BadCommand { message }
    and message == "look takes one square, and may add token or empty, as in: look a1 token"
}

test "otherwise a look's bad square is reported" {
  (square, rest) = (each("z9", "token"), each("", "token", "empty"))
  expect parse("look {square} {rest}") fails board.BadSquare.unknown(word) and word == square
}

test "a command that's cut short is still one, or gets an example" (seed: MoveSeed, tokens: u8) {
  (full, empty) = (board.name(start_of(tokens)), board.name(start_of(~tokens) | board_of("c1")))
  line = each(
    "{seed.move()}",
    "goal {full} not {empty}",
    "why {empty}",
    "free {empty}",
    "look a1",
    "look a1 token",
    "puzzle 1",
  )
  expect parse(line) is not none

  words = line.words().list()
  for end in 1..words.size {
    _ = parse(words[..end].join(" ")) catch refusal {
      expect "{refusal}".contains(", as in: ")
      continue
    }
  }
}

// The words that begin the examples in `help`, so that a new command is tried too, and the three
// that have no line of their own there.
fn verbs() -> List<Text> {
  var found: List<Text> = ["next", "puzzle", "help"]
  for line in help.lines() {
    if line.starts_with("  ") and line[2].is_letter() { found.push_unique(line[2..].cut(' ').0) }
  }

  found
}

const stray_words: List<Text> = ["a1", "B2", "z9", "3", "token", "if", "not", "undo", "now"]

test "a command is never called no command, whatever follows it" (picks: List<u8>) {
  verb = verbs()[each(0..verbs().size)]
  rest = picks.map(pick => stray_words[Int(pick) % stray_words.size]).join(" ")
  line = "{each(verb, verb.upper_ascii())} {rest}{each("", "# a1")}"
  _ = parse(line) catch refusal {
    expect not "{refusal}".contains("isn't a command")
    none
  }

  // If it's whole by itself, then it takes a comment and nothing else.
  alone = parse(verb) catch _ { return }
  if picks.is_empty() {
    expect parse(line) == alone
  } else {
    expect parse(line) fails BadCommand { message }
      and message == "{verb} takes nothing after it, so type just: {verb}"
  }
}

test "no command is taken with a word too many" (seed: MoveSeed) {
  line = each(
    "{seed.move()}",
    "1",
    "look a1",
    "look a1 empty",
    "why a1",
    "free a1",
    "goal a1 not b1",
    "puzzle 1",
  )
  expect parse(line) is not none
  expect parse("{line} {each("now", "3", "undo")}") fails _
}
