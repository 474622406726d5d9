import ./plain
import ./samples { MoveSeed, StateSeed, move_of, state_after }
import ./trials

table Percentage | part: i128     | whole: i128 | shown: Str {
  impossible     | 0              | 4           | "0%"
  tiny           | 1              | 1 << 120    | "<0.1%"
  sixteenth      | 1              | 16          | "6.3%"
  quarter        | 1              | 4           | "25%"
  nearly         | (1 << 120) - 1 | 1 << 120    | ">99.9%"
  certain        | 1 << 120       | 1 << 120    | "100%"
}

test "only a certainty is shown as 100%, and only an impossibility as 0%" {
  row = each(Percentage.all)
  expect Chance { part: row.part, whole: row.whole }.text() == row.shown
}

test "a square's odds are those of the boards that have a token there" (seed: StateSeed) {
  state = seed.state()
  trials.expect_odds(state, state.list_for_checks(), samples.all_squares)
}

test "a die adds up the chances of each outcome" (seed: StateSeed, move_seed: MoveSeed) {
  state = seed.state()
  split = MoveSeed { ..move_seed, kind: :split }.move()
  var after = copy state
  effect = after.apply(split) catch _ { return }  // A split that's refused shows no die.
  odds = effect.with_die else panic("a split has a die")
  for square in samples.arena {
    var quarters: i128 = 0
    for branch in state.list_for_checks() {
      for (position, factor) in plain.outcomes(branch.board, split) {
        weight = i128(branch.weight) * factor
        if plain.has_token(position, square) { quarters += weight * weight }
      }
    }

    expect odds.on(square) == Chance { part: quarters, whole: 4 * state.scale() }
  }
}

test "a second roll of a die doesn't bring the token back" {
  var state = state_after("a1", "split a1 b2")
  expect state.apply(move_of("split a1 b2")).with_die is some(odds) and odds.on(0).text() == "25%"
}

test "a chance comes up as often as it should, however large its scale" {
  unit: i128 = each(1, 1 << 63, 1 << 118)
  var rng = random.new(1), hits = 0
  for _ in 0..9000 {
    hits += Int(Chance { part: unit, whole: 3 * unit }.happens(edit rng))
  }

  expect 2850 < hits < 3150
}

test "a percentage is rounded exactly, even next to a tie" (unit: u64, shift: u8, halves: u16) {
  step = (i128(unit) + 1) << (shift % 47)
  whole = 2000 * step
  for nudge in -1..=1 {
    part = (step * (halves % 2001) + nudge).clamp(0, whole)
    expect Chance { part, whole }.text() == plain.percentage(part, whole)
  }
}
