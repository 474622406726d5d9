expect name(0x8000_0000_0000_0103) == "a1 b1 a2 h8"
expect name(corners(parse_square("c1"), parse_square("a4"))) == "a1 c1 a4 c4"
expect tokens<4>(0x8000_0000_0000_0103) == [1, 2, 0x100, 1 << 63]

test "a board's name reads back as the same board" (board: Board) {
  text = name(board)
  expect parse(text.words().list()) == board
}

test "a word that isn't a square is refused" {
  expect parse_square(each("", "a", "a0", "a9", "i1", "1a", "a11", "é")) fails :unknown(_)
}

expect parse(["a1", "b2", "a1"]) fails :repeated("a1")
