// Explains a board plainly, from a list of every state that the game has been in. Of each turn, it
// reads only the action.
import big { Integer }
import ./board { Board }
import ./branches { Branch }
import ./game { Turn }
import ./histories { Explanation, History, Verdict }
import ./plain

fn weight_of(state: [Branch], position: Board) -> Int {
  state.first_where(branch => branch.board == position)?.weight else 0
}

// Each move is its own inverse, so a board comes from the boards that it would go to.
fn sources(turn: Turn, position: Board, before: [Branch]) -> List<(Board, Int)> {
  all: List<(Board, Int)> = match turn.action {
    :moved(move) => plain.outcomes(position, move).sorted()
    :looked(_) => [(position, 1)]
  }

  all.filter(((source, _)) => weight_of(before, source) != 0)
}

// What a turn's weights were divided by. Any board that's left shows it, so this takes the first.
fn factor_of(turn: Turn, before: [Branch], after: [Branch]) -> Int {
  sum = sources(turn, after[0].board, before)
    .sum(((source, multiplier)) => multiplier * weight_of(before, source))
  sum / after[0].weight
}

// `states` has the state before the first turn, and after each one.
pub fn explain(turns: [Turn], states: [List<Branch>], target: Board, max_listed: Int) -> Verdict {
  if weight_of(states[turns.size], target) != 0 {
    return :present(trace_back(turns, states, target, max_listed))
  }

  for at, turn in reverse turns {
    if turn.action is :moved(move)
        and move.kind == :swap
        and weight_of(states[at], target) != 0
        and weight_of(states[at + 1], target) == 0 {
      return :swapped(at + 1, plain.outcomes(target, move)[0].0)
    }

    if sources(turn, target, states[at]).is_empty() { continue }
    if turn.action is :looked(_) { return :ruled_out(at + 1) }
    return :canceled(trace_back(turns[..at + 1], states, target, max_listed))
  }

  :absent
}

fn trace_back(
  turns: [Turn],
  states: [List<Branch>],
  target: Board,
  max_listed: Int,
) -> Explanation {
  var factor = Integer.from_int(1), has_others = false
  var listed: List<History> = [History { boards: [target], weight: factor }]
  for at, turn in reverse turns {
    factor = factor.mul_int(factor_of(turn, states[at], states[at + 1]))
    listed = listed.flat_map(
      history => sources(turn, history.boards[0], states[at])
        .map(((source, multiplier)) => History {
          boards: [source].list() + history.boards,
          weight: history.weight.mul_int(multiplier),
        })
    )

    if listed.size > max_listed { has_others = true }
    listed.truncate(max_listed)
  }

  total = factor.mul_int(weight_of(states[turns.size], target))
  var others = total
  for history in listed { others = others.sub(history.weight) }
  Explanation {
    turn_count: turns.size,
    listed,
    others: if has_others { others } else { none },
    total,
    factor,
  }
}
