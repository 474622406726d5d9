// Adds up a game's repeats into the chances that `compare` shows.
import ./board { square_count }
import ./game { Game }
import ./goals { Goal }
import ./odds { Odds }
import ./repeats { Entry, Repeats, Sighting }

// Two parts of the scale: one by the game's rules, and one with dice.
pub data Parts { rules: i128 = 0, dice: i128 = 0 }

fn Parts.plus(self, other: Parts) -> Parts {
  Parts { rules: @rules + other.rules, dice: @dice + other.dice }
}

fn Parts.minus(self, other: Parts) -> Parts {
  Parts { rules: @rules - other.rules, dice: @dice - other.dice }
}

fn Parts.is_above(self, other: Parts) -> Bool { (@rules, @dice) > (other.rules, other.dice) }

fn parts_of(entry: Entry) -> Parts {
  Parts { rules: i128(entry.weight) * entry.weight, dice: entry.dice }
}

// The chance of some outcomes, and the chance that one of them happens and meets the goal.
pub data Tally { all: Parts = Parts {}, at_goal: Parts = Parts {} }

fn Tally.plus(self, other: Tally) -> Tally {
  Tally { all: @all.plus(other.all), at_goal: @at_goal.plus(other.at_goal) }
}

fn Tally.minus(self, other: Tally) -> Tally {
  Tally { all: @all.minus(other.all), at_goal: @at_goal.minus(other.at_goal) }
}

fn tally_of(entry: Entry, goal: Goal?) -> Tally {
  is_met = goal is some(wanted) and wanted.is_met_by(entry.board)
  Tally { all: parts_of(entry), at_goal: if is_met { parts_of(entry) } else { Parts {} } }
}

pub data Row { seen: List<Sighting>, tally: Tally }

// `likeliest` leaves out the game's own outcome, and `others` pools any that have no row.
pub data Comparison {
  scale: i128,
  by_rules: Odds,
  with_dice: Odds,
  overall: Tally,
  own: Row,
  likeliest: List<Row>,
  others: Tally?,
}

// `max_rows` counts the game's own row, but not the pooled one.
pub fn Comparison.of(played: Game, goal: Goal?, max_rows: Int) -> Comparison {
  require max_rows >= 1

  repeated = Repeats.of(played.start, played.turns)
  var tallies = List.filled(repeated.outcome_count, Tally {}), overall = Tally {}
  for entry in repeated.entries {
    tally = tally_of(entry, goal)
    tallies[entry.outcome] = tallies[entry.outcome].plus(tally)
    overall = overall.plus(tally)
  }

  own = row(played, repeated, repeated.own, tallies[repeated.own])
  var likeliest = List<Row>(), others = overall.minus(own.tally)
  for outcome in likeliest_outcomes(tallies, repeated.own, max_rows - 1) {
    likeliest.push(row(played, repeated, outcome, tallies[outcome]))
    others = others.minus(tallies[outcome])
  }

  (by_rules, with_dice) = final_odds(repeated)
  Comparison {
    scale: repeated.scale,
    by_rules,
    with_dice,
    overall,
    own,
    likeliest,
    others: if tallies.size > max_rows { some(others) } else { none },
  }
}

fn row(played: Game, repeated: Repeats, outcome: Int, tally: Tally) -> Row {
  entry = repeated.entries.first_where(entry => entry.outcome == outcome)
    else panic("every outcome has a board")
  Row { seen: repeats.sightings(played.start, played.turns, entry.rolls), tally }
}

// At most `count` outcomes, from the likeliest down. Those that tie stay in order of their
// sightings.
fn likeliest_outcomes(tallies: [Tally], left_out: Int, count: Int) -> List<Int> {
  var best = List<Int>()
  for outcome, tally in tallies {
    if outcome == left_out { continue }
    place = best.partition_point(other => not tally.all.is_above(tallies[other].all))
    if place < count {
      best.insert(place, outcome)
      best.truncate(count)
    }
  }

  best
}

// Each square's odds over all the outcomes, by the rules and then with dice.
fn final_odds(repeated: Repeats) -> (Odds, Odds) {
  var by_rules = Odds { parts: [0; square_count], whole: repeated.scale }, with_dice = by_rules
  for entry in repeated.entries {
    parts = parts_of(entry)
    board.each_square(entry.board, square => {
      by_rules.parts[square] += parts.rules
      with_dice.parts[square] += parts.dice
    })
  }

  (by_rules, with_dice)
}
