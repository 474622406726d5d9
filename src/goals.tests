import ./plain
import ./samples { StateSeed, board_of, start_of, state_after }

expect parse(["a1"]).text() == "a token on a1"
expect parse(["b2", "a1", "not", "c1"]).text() == "tokens on a1 b2 and nothing on c1"
expect parse(["not", "c1"]) == Goal { tokens: 0, empty: board_of("c1") }
expect parse(["a1", "not"]) fails NothingAfterNot {}
expect parse(["a1", "not", "a1"]) fails :repeated("a1")

test "a goal can be certain while the board isn't" {
  var state = state_after("a1 h8", "split a1 b2")
  expect parse(["h8", "not", "c1"]).is_certain(edit state)
  expect not parse(["h8", "not", "b1"]).is_certain(edit state)
}

test "a goal is certain just when its chance is one" (seed: StateSeed, tokens: u8, empty: u8) {
  var state = seed.state()
  goal = Goal { tokens: start_of(tokens & seed.tokens), empty: start_of(empty & ~seed.tokens) }
  meeting = state.list_for_checks().filter(branch => goal.is_met_by(branch.board))
  chance = state.chance_of(goal)
  expect chance.part == plain.squared_total(meeting) and chance.whole == state.scale()
  expect goal.is_certain(edit state) == (meeting.size == state.list_for_checks().size)
}
