import ./state { State }

fn is_solved(puzzle: Puzzle, take state: State) -> Bool { puzzle.goal.is_certain(edit state) }

// Searches breadth first, as far as par.
fn fewest_moves(puzzle: Puzzle) -> Int? {
  var frontier: List<State> = [puzzle.new_game().state], seen = Set<List<(Board, Int)>>()
  for depth in 0..puzzle.par {
    if frontier.any(state => is_solved(puzzle, state)) { return depth }
    var next = List<State>()
    for state in frontier {
      for move in puzzle.allowed {
        var after = copy state
        _ = after.apply(move)
        if seen.add(after.list_for_checks().map(branch => (branch.board, branch.weight))) {
          next.push(after)
        }
      }
    }

    frontier = next
  }

  if frontier.any(state => is_solved(puzzle, state)) { puzzle.par } else { none }
}

test "each puzzle can be solved in par, and no fewer moves" {
  puzzle = all[each(0..all.size)]
  expect fewest_moves(puzzle) == puzzle.par
}

test "no puzzle can be solved without a split" {
  puzzle = all[each(0..all.size)]
  allowed = puzzle.allowed.filter(move => move.kind != :split)
  expect fewest_moves(Puzzle { ..puzzle, allowed, par: 20 }) is none
}
