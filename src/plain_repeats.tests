// What a repeat of a game may do, written slowly and plainly, for the tests to compare with. This
// calls nothing in the real modules.
import ./game { Turn }
import ./plain

// A board's weight, and how many of the ways that the dice can fall lead to it.
pub data Share { weight: Int = 0, ways: i128 = 0 }

// An outcome's sightings, and the boards that it allows with dice.
pub data Outcome { seen: List<Bool>, boards: Map<u64, Share> }

// `ways` counts all the ways that the dice can fall, and `most_boards` is the most after any turn.
pub data Repeated { outcomes: List<Outcome>, ways: i128, most_boards: Int }

// The outcomes come with a token before an empty square.
pub fn repeated(start: u64, turns: [Turn]) -> Repeated {
  first = Outcome { seen: [], boards: Map.of_pairs([(start, Share { weight: 1, ways: 1 })]) }
  var outcomes: List<Outcome> = [first], ways: i128 = 1, most_boards = 1
  for turn in turns {
    outcomes = outcomes.flat_map(outcome => after(outcome, turn))
    if turn.action is :moved(move) and move.kind == :split { ways *= 4 }
    most_boards = max(most_boards, outcomes.sum(outcome => outcome.boards.size))
  }

  Repeated { outcomes, ways, most_boards }
}

fn after(outcome: Outcome, turn: Turn) -> List<Outcome> {
  match turn.action {
    :moved(move) => {
      var boards = Map<u64, Share>()
      for position, share in outcome.boards {
        reached = plain.outcomes(position, move)
        faces = if move.kind == :split { 4 / reached.size } else { 1 }
        for (next, factor) in reached {
          edit sum = boards.get_or_insert(next, Share {})
          sum.weight += factor * share.weight
          sum.ways += faces * share.ways
        }
      }

      [Outcome { seen: outcome.seen, boards }]
    }
    :looked(look) => [true, false]
      .map(saw_token => {
        var boards = copy outcome.boards
        boards.retain((position, _) => plain.has_token(position, look.square) == saw_token)
        Outcome { seen: outcome.seen + [saw_token], boards }
      })
      .filter(next => next.boards.size > 0)
  }
}

pub fn own_sightings(turns: [Turn]) -> List<Bool> {
  turns.filter_map(turn => if turn.action is :looked(look) { some(look.saw_token) } else { none })
}
