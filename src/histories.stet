// Explains a board's weight as a sum over the histories that lead to it.
//
// There can be four histories for each split, so only the first few are listed, and the others are
// found by subtraction. A history that passes through a canceled board is left out, along with
// those that it canceled against.
import big { Integer }
import ./board { Board }
import ./game { Game, Turn }
import ./state { State }

// The board before the first turn and after each one. The weight is the product of what each turn
// multiplied it by.
pub data History { boards: List<Board>, weight: Integer }

// The histories cover the game's first `turn_count` turns. They add up to `total`, which is the
// board's weight times `factor`. `others` is the sum of those that aren't listed, if there are any.
pub data Explanation {
  turn_count: Int,
  listed: List<History>,
  others: Integer?,
  total: Integer,
  factor: Integer,
}

pub type Verdict =
  | present(Explanation)
  | canceled(Explanation)  // The last time that its weights canceled.
  | ruled_out(turn_number: Int)
  | absent

pub fn explain(edit game: Game, target: Board, max_listed: Int) -> Verdict {
  require max_listed > 0

  if game.state.weight_of(target) != 0 {
    return :present(trace_back(game.turns, game.state, target, max_listed))
  }

  // Go back to the last split or look that removed this board.
  var state = copy game.state
  for at, turn in reverse game.turns {
    var after = copy state
    turn.rewind(edit state)
    if after.weight_of(target) != 0 { break }
    match turn.action {
      :looked(_) => if state.weight_of(target) != 0 { return :ruled_out(at + 1) }
      :moved(_) => if sources(turn, target).any(source => state.weight_of(source.board) != 0) {
        return :canceled(trace_back(game.turns[..at + 1], after, target, max_listed))
      }
    }
  }

  :absent
}

// Walks back from the last turn, rewinding the state as it goes. Every board in a state has a
// history, so no partial history is a dead end, and it's enough to keep the first few.
fn trace_back(turns: [Turn], take state: State, target: Board, max_listed: Int) -> Explanation {
  one = Integer.from_int(1)
  weight = state.weight_of(target)
  var factor = one, has_others = false
  var listed: List<History> = [History { boards: [target], weight: one }]
  for turn in reverse turns {
    turn.rewind(edit state)
    factor = factor.mul_int(turn.factor)
    listed = listed.flat_map(history => lengthened(history, turn, edit state))
    if listed.size > max_listed { has_others = true }
    listed.truncate(max_listed)
  }

  total = factor.mul_int(weight)
  var others = total
  for edit history in listed {
    history.boards.reverse()
    others = others.sub(history.weight)
  }

  Explanation {
    turn_count: turns.size,
    listed,
    others: if has_others { others } else { none },
    total,
    factor,
  }
}

// Takes a history back by one more turn. Its boards are still in reverse order.
fn lengthened(history: History, turn: Turn, edit before: State) -> List<History> {
  earliest = history.boards.last() else panic("a history starts with its target")
  sources(turn, earliest)
    .filter(source => before.weight_of(source.board) != 0)
    .map(source => History {
      boards: history.boards + [source.board],
      weight: history.weight.mul_int(source.multiplier),
    })
}

data Source { board: Board, multiplier: Int }

// The boards that a turn could have made this one from.
fn sources(turn: Turn, position: Board) -> List<Source> {
  :moved(move) = turn.action else return [Source { board: position, multiplier: 1 }]
  if not move.acts_on(position) {
    return [Source { board: position, multiplier: if move.kind == :split { 2 } else { 1 } }]
  }

  match move.kind {
    :sign => [Source { board: position, multiplier: -1 }]
    :swap => [Source { board: position ^ move.squares, multiplier: 1 }]
    :split => board.squares(move.squares).map(square => Source {
      board: (position & ~move.squares) | board.only(square),
      multiplier: if board.has(position, square) { -1 } else { 1 },
    })
  }
}
