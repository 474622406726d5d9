// Adds up a game's repeats into the chances that `compare` shows.
import ./board { square_count }
import ./game { Game }
import ./goals { Goal }
import ./odds { Odds }
import ./repeats { Entry, Repeats }

// Two parts of the scale: one by the game's rules, and one with dice.
pub data Parts { rules: i128 = 0, dice: i128 = 0 }

fn Parts.plus(self, other: Parts) -> Parts {
  Parts { rules: @rules + other.rules, dice: @dice + other.dice }
}

fn parts_of(entry: Entry) -> Parts {
  Parts { rules: i128(entry.weight) * entry.weight, dice: entry.dice }
}

// The chance of some outcomes, and the chance that one of them happens and meets the goal.
pub data Tally { all: Parts = Parts {}, at_goal: Parts = Parts {} }

fn Tally.plus(self, other: Tally) -> Tally {
  Tally { all: @all.plus(other.all), at_goal: @at_goal.plus(other.at_goal) }
}

fn tally_of(entry: Entry, goal: Goal?) -> Tally {
  is_met = goal is some(wanted) and wanted.is_met_by(entry.board)
  Tally { all: parts_of(entry), at_goal: if is_met { parts_of(entry) } else { Parts {} } }
}

pub data Comparison { scale: i128, by_rules: Odds, with_dice: Odds, overall: Tally }

pub fn Comparison.of(played: Game, goal: Goal?) -> Comparison {
  repeated = Repeats.of(played.start, played.turns)
  var overall = Tally {}
  for entry in repeated.entries { overall = overall.plus(tally_of(entry, goal)) }

  (by_rules, with_dice) = final_odds(repeated)
  Comparison { scale: repeated.scale, by_rules, with_dice, overall }
}

// Each square's odds over all the outcomes, by the rules and then with dice.
fn final_odds(repeated: Repeats) -> (Odds, Odds) {
  var by_rules = Odds { parts: [0; square_count], whole: repeated.scale }, with_dice = by_rules
  for entry in repeated.entries {
    parts = parts_of(entry)
    board.each_square(entry.board, square => {
      by_rules.parts[square] += parts.rules
      with_dice.parts[square] += parts.dice
    })
  }

  (by_rules, with_dice)
}
