// The boards that a plan is about.
import ./board { Board }
import ./goals { Goal }

// A group is the boards that meet the condition, and only differ in where the token on `squares`
// is. What they share is their rest.
pub data Focus { squares: Board, condition: Goal }
  where squares & (condition.tokens | condition.empty) == 0

pub spec fn Focus.is_rest(self, rest: Board) -> Bool {
  rest & @squares == 0 and @condition.is_met_by(rest)
}

pub spec fn Focus.rest_of(self, position: Board) -> Board { position & ~@squares }

// Whether the board is the one in its group that has this token.
pub spec fn Focus.picks(self, position: Board, token: Board) -> Bool {
  position & @squares == token and @condition.is_met_by(position)
}

pub spec fn Focus.has_token(self, token: Board) -> Bool { token & ~@squares == 0 }

// Its groups are some of the other's.
pub spec fn Focus.is_within(self, other: Focus) -> Bool {
  @squares == other.squares and @condition.also(other.condition) == @condition
}

// What this asks of a board's high squares, or of its low ones.
pub fn Focus.on(self, half: Board) -> Focus { Focus { ..self, condition: @condition.on(half) } }

pub proof fn Focus.putting_on(self, rest: Board, token: Board) {
  require @is_rest(rest), @has_token(token)
  claim @picks(rest | token, token) and @rest_of(rest | token) == rest
}

pub proof fn Focus.taking_off(self, position: Board, token: Board) {
  require @picks(position, token)
  claim @is_rest(@rest_of(position)) and @rest_of(position) | token == position
}

// A token doesn't change the order of two boards.
pub proof fn Focus.keeps_order(self, a: Board, b: Board, token: Board) {
  require a & @squares == 0, b & @squares == 0, @has_token(token)
  claim (a | token < b | token) == (a < b)
}
