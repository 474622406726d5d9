import ./plain_repeats
import ./samples { GameSeed, game_after }

test "every outcome has the boards and chances that the plain rules give" (seed: GameSeed) {
  played = seed.game()
  found = Repeats.of(played.start, played.turns)
  expected = plain_repeats.repeated(played.start, played.turns)
  var entries = List<(Int, Board, Int, i128)>()
  for number, outcome in expected.outcomes {
    for position, share in outcome.boards {
      entries.push((number, position, share.weight, share.ways))
    }
  }

  expect found.entries
      .map(entry => (Int(entry.outcome), entry.board, entry.weight, entry.dice))
      .sorted()
    == entries.sorted()
  expect found.scale == expected.ways and found.outcome_count == expected.outcomes.size
  expect expected.outcomes[found.own].seen == plain_repeats.own_sightings(played.turns)
}

test "each entry's rolls give its outcome's sightings" (seed: GameSeed) {
  played = seed.game()
  expected = plain_repeats.repeated(played.start, played.turns)
  for entry in Repeats.of(played.start, played.turns).entries {
    expect sightings(played.start, played.turns, entry.rolls).map(seen => seen.saw_token)
      == expected.outcomes[entry.outcome].seen
  }
}

test "it's refused just when some turn leaves too many boards with dice" (seed: GameSeed) {
  played = seed.game()
  most = plain_repeats.repeated(played.start, played.turns).most_boards
  expect Repeats.of(played.start, played.turns, max_entries: most).entries.size == most
  if most > 1 {
    expect Repeats.of(played.start, played.turns, max_entries: most - 1) fails TooLarge.boards
  }
}

test "60 splits fit, and one more is refused before the boards are counted" {
  script = ["split a1 b2, split b2 c3"].repeat(30).join(",")
  played = game_after("a1", script)
  expect Repeats.of(played.start, played.turns).scale == state.max_scale

  longer = game_after("a1", script + each(", split b2 c3", ", split g7 h8"))
  expect Repeats.of(longer.start, longer.turns, max_entries: 1) fails TooLarge.splits
}
