// A test of some of a board's squares. It's named for the player's goal, but it also stands for a
// move's condition (`Move.needs`) and for what a look saw (`Goal.of_square`).
import ./board { BadSquare, Board, Square }
import ./state { State }

// These squares have tokens, and those are empty. The rest of the board doesn't matter.
pub data Goal { tokens: Board, empty: Board = 0 }

pub fn Goal.is_met_by(self, position: Board) -> Bool {
  position & @tokens == @tokens and position & @empty == 0
}

// The boards that agree with seeing this.
pub fn Goal.of_square(square: Square, has_token: Bool) -> Goal {
  claim every position: Board {
    result.is_met_by(position) == (board.has(position, square) == has_token)
  }

  only = board.only(square)
  if has_token { Goal { tokens: only } } else { Goal { tokens: 0, empty: only } }
}

// What this asks of just these squares.
pub fn Goal.on(self, squares: Board) -> Goal {
  Goal { tokens: @tokens & squares, empty: @empty & squares }
}

// Asks for both. If they disagree about a square, no board meets the result.
pub fn Goal.also(self, other: Goal) -> Goal {
  Goal { tokens: @tokens | other.tokens, empty: @empty | other.empty }
}

// Chances are exact, so rounding can't come into this.
pub fn Goal.is_certain(self, edit state: State) -> Bool {
  claim state.is_as(old state)
  claim result == every position: Board {
    state.weight(position) == 0 or (@tokens & ~position == 0 and @empty & ~position == @empty)
  }

  chance = state.chance_of(self)
  proof state.is_sure_of(self)

  chance.part == chance.whole
}

pub data NothingAfterNot {}

// Reads words such as "a1 b2 not c1 c2".
pub fn parse(words: [Str]) -> Goal {
  end = words.find("not") else return Goal { tokens: board.parse(words) }
  goal = Goal { tokens: board.parse(words[..end]), empty: board.parse(words[end + 1..]) }
  if goal.empty == 0 { fail NothingAfterNot {} }
  if goal.tokens & goal.empty != 0 {
    fail BadSquare.repeated(board.name(goal.tokens & goal.empty))
  }

  goal
}

pub Goal is Shown {
  fn text(self) -> Text {
    var parts = List<Text>()
    if @tokens != 0 {
      noun = if @tokens.is_power_of_two() { "a token" } else { "tokens" }
      parts.push("{noun} on {board.name(@tokens)}")
    }

    if @empty != 0 { parts.push("nothing on {board.name(@empty)}") }
    parts.join(" and ")
  }
}
