import unicode
import ./plain
import ./samples { StateSeed, listing_of, split_blocks, state_after }
import ./state { State }

fn plain_listing(state: State) -> Text {
  rows: List<List<Text>> = state.list_for_checks().map(branch => [
    "",
    if branch.weight > 0 { "+{branch.weight}" } else { "{branch.weight}" },
    plain_bar(branch.weight, state.scale()),
    plain.percentage(i128(branch.weight) * branch.weight, state.scale()),
    board.name(branch.board),
  ])

  "\n" + unicode.format_table(rows, [:left, :right, :left, :right]).trim_end()
}

fn plain_bar(weight: Int, scale: i128) -> Text {
  length = (F64(weight).abs() / F64(scale).sqrt() * 8.0).round().to_int_clamped(1, 8)
  (minus, plus) = if weight < 0 { (length, 0) } else { (0, length) }
  "{"-".repeat(minus).pad_start(8)}|{"+".repeat(plus).pad_end(8)}"
}

test "boards are listed as they are in a plain table" (seed: StateSeed) {
  state = StateSeed { ..seed, tokens: max(seed.tokens, 1) }.state()  // A game needs a token.
  expect listing_of(state) == plain_listing(state)
}

test "weights of every width are lined up" {
  state = state_after("a1 h8", "split a1 b2" + ", split b2 c3, split a1 b2".repeat(each(0..30)))
  expect listing_of(state) == plain_listing(state)
}

test "a list that's longer than the buffer has no seams" {
  state = state_after("a1 c1 e1 g1 a7 g7", split_blocks("a1 c1 e1 g1 a7") + ", split g7 h8 if a1")
  expect listing_of(state).size > buffer_size and listing_of(state) == plain_listing(state)
}

test "a long list is lined up at the point of overflow" {
  rooms = split_blocks("e1 g1 a7") + ", split g7 h8 if e1"
  state = state_after("a1 e1 g1 a7 g7", rooms + ", split a1 b2, split b2 c3".repeat(28))
  expect state.scale() == 1 << 120 and state.count() > 500
  expect listing_of(state) == plain_listing(state)
}

test "digits are counted" (number: u64, power: u8) {
  ten = powers_of_ten[power % 19 + 1]
  for positive in [max(number, 1), ten - 1, ten] {
    expect digit_count(positive) == "{positive}".size
  }
}

test "a board that's all but full is listed" {
  var state = State.new(~samples.board_of("b1 a2 b2"))
  _ = state.apply(samples.move_of("split a1 b2"))
  expect listing_of(state) == plain_listing(state)
}
