import big { Integer }
import random
import ./plain
import ./plain_repeats { Outcome }
import ./samples { GameSeed, MoveSeed, start_of }

data GoalSeed { tokens: u8, empty: u8, asked: u8 }

fn GoalSeed.goal(self) -> Goal {
  Goal { tokens: start_of(@tokens & @asked), empty: start_of(@empty & @asked & ~@tokens) }
}

fn plain_parts(outcomes: [Outcome], tokens: u64, empty: u64) -> Parts {
  var sum = Parts {}
  for outcome in outcomes {
    for position, share in outcome.boards {
      if plain.meets(position, tokens, empty) {
        sum.rules += i128(share.weight) * share.weight
        sum.dice += share.ways
      }
    }
  }

  sum
}

fn plain_tally(outcomes: [Outcome], goal: Goal) -> Tally {
  Tally {
    all: plain_parts(outcomes, 0, 0),
    at_goal: plain_parts(outcomes, goal.tokens, goal.empty),
  }
}

fn expect_plain_answer(played: Game, goal: Goal, max_rows: Int) {
  found = Comparison.of(played, goal, max_rows)
  expected = plain_repeats.repeated(played.start, played.turns)
  own = plain_repeats.own_sightings(played.turns)
  ranked = expected.outcomes.sorted_by(outcome => {
    all = plain_parts([outcome], 0, 0)
    (outcome.seen != own, -all.rules, -all.dice, outcome.seen.map(saw_token => not saw_token))
  })

  rows = [found.own] + found.likeliest
  expect rows.map(row => (row.seen.map(seen => seen.saw_token), row.tally))
    == ranked.first_items(max_rows).map(outcome => (outcome.seen, plain_tally([outcome], goal)))
  expect found.others
    == if ranked.size > max_rows { some(plain_tally(ranked[max_rows..], goal)) } else { none }
  expect found.overall == plain_tally(ranked, goal) and found.scale == expected.ways
  expect found.by_rules.whole == found.scale and found.with_dice.whole == found.scale
  for square in samples.arena {
    expect Parts { rules: found.by_rules.parts[square], dice: found.with_dice.parts[square] }
      == plain_parts(ranked, u64(1) << square, 0)
  }
}

test "the rows and the grids are those of the plain rules" (seed: GameSeed, wanted: GoalSeed) {
  expect_plain_answer(seed.game(), wanted.goal(), max_rows: each(1, 3, 16))
}

test "they still are at 60 splits, with looks early and late" {
  var played = Game.new(start_of(each(0b1, 0b1001, 0b1010_0001))), rng = random.new(each(0..4))
  for count in 1..=60 {
    played.play(
      MoveSeed { kind: :split, shuffle: u16(rng.below(1 << 16)), has_condition: false }.move()
    )
    if count is 2 | 31 | 33 | 59 | 60 { played.look(samples.arena[rng.below(8)], edit rng) }
  }

  expect_plain_answer(played, Goal { tokens: 1 }, max_rows: 16)
}

test "the outcomes' chances add up to exactly one" (seed: GameSeed) {
  found = Comparison.of(seed.game(), none, max_rows: 1 << 16)
  rows = [found.own] + found.likeliest
  expect rows.sum(row => row.tally.all.rules) == found.scale
  expect rows.sum(row => row.tally.all.dice) == found.scale
}

test "her own row has her looks' chances and her goal's" (seed: GameSeed, wanted: GoalSeed) {
  var played = seed.game()
  found = Comparison.of(played, wanted.goal(), max_rows: 16)
  own = found.own.tally
  var left = Integer.from_i128(own.all.rules), right = Integer.from_i128(found.scale)
  for turn in played.turns {
    if turn.action is :looked(look) {
      left = left.mul(Integer.from_i128(look.chance.whole))
      right = right.mul(Integer.from_i128(look.chance.part))
    }
  }

  expect left == right

  shown = played.chance_of(wanted.goal())
  expect own.at_goal.rules * shown.whole == shown.part * own.all.rules
}
