import ./samples { board_of, move_of }

expect parse(each("", " \t", "# sign a1")) is none
expect parse("  Swap A1 b1 IF c1  # a comment") == :move(move_of("swap a1 b1 if c1"))
expect parse("look b1") == :look(1)
expect parse("why a1 c1") == :why(board_of("a1 c1"))

expect parse(
  each("look", "look a1 b1", "why", "free", "goal", "undo a1", "jump")
) fails BadCommand { .. }
