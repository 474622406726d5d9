// Adds up a game's repeats into the chances that `compare` shows.
import ./board { square_count }
import ./game { Game }
import ./goals { Goal }
import ./model { anything }
import ./odds { Odds }
import ./repeats { Entry, Repeats, Sighting }

// Two parts of the scale: one by the game's rules, and one with dice.
pub data Parts { rules: i128 = 0, dice: i128 = 0 }

fn Parts.plus(self, other: Parts) -> Parts {
  Parts { rules: @rules + other.rules, dice: @dice + other.dice }
}

fn Parts.minus(self, other: Parts) -> Parts {
  Parts { rules: @rules - other.rules, dice: @dice - other.dice }
}

fn Parts.is_above(self, other: Parts) -> Bool { (@rules, @dice) > (other.rules, other.dice) }

fn parts_of(entry: Entry) -> Parts {
  Parts { rules: i128(entry.weight) * entry.weight, dice: entry.dice }
}

// The chance of some outcomes, and the chance that one of them happens and meets the goal.
pub data Tally { all: Parts = Parts {}, at_goal: Parts = Parts {} }

fn Tally.plus(self, other: Tally) -> Tally {
  Tally { all: @all.plus(other.all), at_goal: @at_goal.plus(other.at_goal) }
}

fn Tally.minus(self, other: Tally) -> Tally {
  Tally { all: @all.minus(other.all), at_goal: @at_goal.minus(other.at_goal) }
}

fn tally_of(entry: Entry, goal: Goal?) -> Tally {
  is_met = goal is some(wanted) and wanted.is_met_by(entry.board)
  Tally { all: parts_of(entry), at_goal: if is_met { parts_of(entry) } else { Parts {} } }
}

pub data Row { seen: List<Sighting>, tally: Tally }

// `likeliest` leaves out the game's own outcome, and `others` pools any that have no row.
pub data Comparison {
  scale: i128,
  by_rules: Odds,
  with_dice: Odds,
  overall: Tally,
  own: Row,
  likeliest: List<Row>,
  others: Tally?,
}

// `max_rows` counts the game's own row, but not the pooled one.
pub fn Comparison.of(played: Game, goal: Goal?, max_rows: Int) -> Comparison {
  require max_rows >= 1

  // The rows' chances add up to exactly one, by the game's rules and with dice.
  claim if succeeds {
    result.own.tally.all.rules
        + result.likeliest.sum(row => row.tally.all.rules)
        + (result.others?.all.rules else 0)
      == result.scale
  }

  claim if succeeds {
    result.own.tally.all.dice
        + result.likeliest.sum(row => row.tally.all.dice)
        + (result.others?.all.dice else 0)
      == result.scale
  }

  // The own outcome's chance is the product of the looks' chances.
  claim if succeeds {
    result.own.tally.all.rules > 0
      and result.own.tally.all.rules * game.product_of_wholes(played.turns)
        == result.scale * game.product_of_parts(played.turns)
  }

  // Given that outcome, the goal has the chance that it has in the game.
  claim if succeeds and goal is some(wanted) {
    result.own.tally.at_goal.rules * played.state.part(anything)
      == result.own.tally.all.rules * played.state.part(wanted)
  }

  repeated = Repeats.of(played.start, played.turns)
  tallies = tallies_of(repeated, goal)
  proof {
    repeated.own_total(game.own_weights(played.start, played.turns), anything)
    repeated.own_total(game.own_weights(played.start, played.turns), goal else anything)
    played.has_own_chances(goal else anything)
  }

  var overall = Tally {}
  for tally in tallies { overall = overall.plus(tally) }

  own = row(played, repeated, repeated.own, tallies[repeated.own])
  var likeliest = List<Row>(), others = overall.minus(own.tally)
  best = likeliest_outcomes(tallies, repeated.own, max_rows - 1)
  for at, outcome in best {
    invariant likeliest.sum(row => row.tally.all.rules)
      == best[..at].sum(other => rules_at(tallies, other))
    invariant likeliest.sum(row => row.tally.all.dice)
      == best[..at].sum(other => dice_at(tallies, other))
    invariant others.all.rules
      == overall.all.rules - own.tally.all.rules - likeliest.sum(row => row.tally.all.rules)
    invariant others.all.dice
      == overall.all.dice - own.tally.all.dice - likeliest.sum(row => row.tally.all.dice)

    likeliest.push(row(played, repeated, outcome, tallies[outcome]))
    others = others.minus(tallies[outcome])
  }

  (by_rules, with_dice) = final_odds(repeated)
  Comparison {
    scale: repeated.scale,
    by_rules,
    with_dice,
    overall,
    own,
    likeliest,
    others: if tallies.size > max_rows { some(others) } else { none },
  }
}

// A tally for each outcome.
fn tallies_of(repeated: Repeats, goal: Goal?) -> List<Tally> {
  // The chances of all the outcomes add up to exactly one, by the game's rules and with dice.
  claim result.sum(tally => tally.all.rules) == repeated.scale
  claim result.sum(tally => tally.all.dice) == repeated.scale
  claim every outcome, tally in result { tally.is_of(repeated.entries, outcome, goal) }

  var tallies = List.filled(repeated.outcome_count, Tally {})
  for at, entry in repeated.entries {
    invariant tallies.sum(tally => tally.all.rules) == repeats.squares_of(repeated.entries[..at])
    invariant tallies.sum(tally => tally.all.dice) == repeats.dice_of(repeated.entries[..at])
    invariant every outcome, tally in tallies { tally.is_of(repeated.entries[..at], outcome, goal) }

    tallies[entry.outcome] = tallies[entry.outcome].plus(tally_of(entry, goal))
  }

  tallies
}

fn row(played: Game, repeated: Repeats, outcome: Int, tally: Tally) -> Row {
  entry = repeated.entries.first_where(entry => entry.outcome == outcome)
    else panic("every outcome has a board")
  Row { seen: repeats.sightings(played.start, played.turns, entry.rolls), tally }
}

// At most `count` outcomes, from the likeliest down. Those that tie stay in order of their
// sightings.
fn likeliest_outcomes(tallies: [Tally], left_out: Int, count: Int) -> List<Int> {
  require 0 <= left_out < tallies.size

  // If there's room for them all, none is lost.
  claim if tallies.size <= count + 1 { have_the_rest(result, tallies, left_out) }

  var best = List<Int>()
  for outcome, tally in tallies {
    invariant if tallies.size <= count + 1 {
      best.size == outcome - Int(left_out < outcome)
        and best.sum(other => rules_at(tallies, other))
            + (if left_out < outcome { rules_at(tallies, left_out) } else { 0 })
          == tallies[..outcome].sum(each => each.all.rules)
        and best.sum(other => dice_at(tallies, other))
            + (if left_out < outcome { dice_at(tallies, left_out) } else { 0 })
          == tallies[..outcome].sum(each => each.all.dice)
    }

    if outcome == left_out { continue }
    place = best.partition_point(other => not tally.all.is_above(tallies[other].all))
    if place < count {
      best.insert(place, outcome)
      best.truncate(count)
    }
  }

  best
}

spec fn Tally.is_of(self, entries: [Entry], outcome: Int, goal: Goal?) -> Bool {
  @all.rules == repeats.squares_in(entries, outcome, anything)
    and if goal is some(wanted) {
      @at_goal.rules == repeats.squares_in(entries, outcome, wanted)
    }
}

spec fn rules_at(tallies: [Tally], outcome: Int) -> Int { tallies.get(outcome)?.all.rules else 0 }

spec fn dice_at(tallies: [Tally], outcome: Int) -> Int { tallies.get(outcome)?.all.dice else 0 }

spec fn have_the_rest(best: [Int], tallies: [Tally], left_out: Int) -> Bool {
  best.sum(other => rules_at(tallies, other)) + rules_at(tallies, left_out)
      == tallies.sum(each => each.all.rules)
    and best.sum(other => dice_at(tallies, other)) + dice_at(tallies, left_out)
      == tallies.sum(each => each.all.dice)
}

// Each square's odds over all the outcomes, by the rules and then with dice.
fn final_odds(repeated: Repeats) -> (Odds, Odds) {
  var by_rules = Odds { parts: [0; square_count], whole: repeated.scale }, with_dice = by_rules
  for entry in repeated.entries {
    parts = parts_of(entry)
    board.each_square(entry.board, square => {
      by_rules.parts[square] += parts.rules
      with_dice.parts[square] += parts.dice
    })
  }

  (by_rules, with_dice)
}
