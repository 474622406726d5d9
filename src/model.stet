// The rules of the game, for claims to use. None of this is built into the program.
//
// A model has a weight for every one of the 2^64 boards, so it has no list to keep in order and
// nothing to merge. A board that has canceled, or was never reached, has a weight of 0.
part proofs/looks, proofs/model, proofs/moves, proofs/multiples, proofs/proportions

import ./board { Board, Square, token_of }
import ./branches { Branch, Shift, Weight }
import ./focus { Focus }
import ./goals { Goal }
import ./moves { Move }
import ./order { place_of, rises }

pub spec fn all_boards() -> [Board] {
  opaque

  claim result.size == 1 << 64
  claim every at in 0..result.size { result[at] == at }

  range_list(0, 1 << 64).map(number => u64.wrap(number))
}

// The weights are as they're stored, which is in lowest terms times a power of two.
pub spec type Model { weights: List<Int> }
  claim @weights.size == all_boards().size

pub spec fn Model.weight(self, position: Board) -> Int { @weights.get(Int(position)) else 0 }

// What a list of boards and their weights stand for.
pub spec fn Model.of(boards: [Board], weights: [Weight]) -> Model {
  opaque

  claim every position: Board {
    result.weight(position) == weight_at(weights, place_of(boards, position))
  }

  Model { weights: all_boards().map(position => weight_at(weights, place_of(boards, position))) }
}

pub spec fn weight_at(weights: [Weight], place: Int) -> Int {
  if 0 <= place < weights.size { weights[place] } else { 0 }
}

// Each board that has a weight is shown once, in order, with that weight shifted right.
pub spec fn Model.is_shown_by(self, shown: [Branch], shift: Shift) -> Bool {
  boards = shown.map(branch => branch.board)
  rises(boards)
    and (every position: Board { boards.has(position) == (@weight(position) != 0) })
    and every branch in shown { branch.weight == @weight(branch.board) >> shift }
}

pub spec fn Model.after(self, move: Move) -> Model {
  opaque

  claim every position: Board { result.weight(position) == @weight_after(move, position) }

  Model { weights: all_boards().map(position => @weight_after(move, position)) }
}

// A split sends a token to each other square with its weight, and keeps it with the opposite one.
// Halving that stands in for doubling every board that the split misses.
pub spec fn Model.weight_after(self, move: Move, position: Board) -> Int {
  opaque

  if not move.acts_on(position) { return @weight(position) }
  match move.kind {
    :sign => -@weight(position)
    :swap => @weight(position ^ move.squares)
    :split => (@group_total(move, position & ~move.squares) >> 1) - @weight(position)
  }
}

// The weights of the four boards that have this rest, and one token on a split's squares.
pub spec fn Model.group_total(self, split: Move, rest: Board) -> Int {
  @weight(rest | token_of(split.squares, 0))
    + @weight(rest | token_of(split.squares, 1))
    + @weight(rest | token_of(split.squares, 2))
    + @weight(rest | token_of(split.squares, 3))
}

// What a board's histories add up to after a move, if the weights before it are shifted right. A
// split doubles the boards that it misses, and nothing is divided.
pub spec fn Model.history_sum(self, shift: Shift, move: Move, position: Board) -> Int {
  own = @weight(position) >> shift
  if not move.acts_on(position) {
    return if move.kind == :split { 2 * own } else { own }
  }

  match move.kind {
    :sign => -own
    :swap => @weight(position ^ move.squares) >> shift
    :split => (@group_total(move, position & ~move.squares) >> shift) - 2 * own
  }
}

// A repeat of the game starts with one board, and is never put in lowest terms. A move leaves each
// board the sum of its histories, and a look leaves the boards that agree as they were.
pub spec fn Model.starting(start: Board) -> Model {
  opaque

  claim every position: Board { result.weight(position) == Int(position == start) }

  Model { weights: all_boards().map(position => Int(position == start)) }
}

pub spec fn Model.summed(self, move: Move) -> Model {
  opaque

  claim every position: Board { result.weight(position) == @history_sum(0, move, position) }

  Model { weights: all_boards().map(position => @history_sum(0, move, position)) }
}

pub spec fn Model.agreeing(self, seen: Goal) -> Model {
  opaque

  claim every position: Board {
    result.weight(position) == if seen.is_met_by(position) { @weight(position) } else { 0 }
  }

  Model {
    weights: all_boards()
      .map(position => if seen.is_met_by(position) { @weight(position) } else { 0 }),
  }
}

// A split overflows if one of its halves wouldn't be whole.
pub spec fn Model.allows(self, move: Move) -> Bool {
  opaque

  move.kind != :split or every rest: Board {
    if move.focus().is_rest(rest) { @group_total(move, rest) % 2 == 0 }
  }
}

// A game may have this many boards, counting just those that have a weight.
pub spec fn Model.is_within_limit(self) -> Bool { @total(anything, :present) <= 4_194_304 }

// A move is refused just when the weights would overflow, or the number of boards would.
pub spec fn Model.refuses(self, move: Move) -> Bool {
  not @allows(move) or (move.kind == :split and not @after(move).is_within_limit())
}

// A look at this square could go either way, since the boards don't all agree about it.
pub spec fn Model.is_in_doubt(self, square: Square) -> Bool {
  opaque

  (any position: Board { @weight(position) != 0 and board.has(position, square) })
    and any position: Board { @weight(position) != 0 and not board.has(position, square) }
}

// A look keeps the boards that agree with what was seen, and rescales them all alike.
pub spec fn Model.after_look(self, seen: Goal, odd: Int, room: Shift) -> Model {
  opaque

  claim every position: Board {
    result.weight(position) == @weight_after_look(seen, odd, room, position)
  }

  Model { weights: all_boards().map(position => @weight_after_look(seen, odd, room, position)) }
}

pub spec fn Model.weight_after_look(
  self,
  seen: Goal,
  odd: Int,
  room: Shift,
  position: Board,
) -> Int {
  if seen.is_met_by(position) { rescaled(@weight(position), odd, room) } else { 0 }
}

pub spec fn rescaled(weight: Int, odd: Int, room: Shift) -> Int {
  opaque

  claim weight != 0 or result == 0

  (weight / max(odd, 1)) << room
}

// What a board adds to a total: its weight squared, or the same after a shift to the right, or 1
// if the weight isn't 0, isn't a multiple of some power of two, or has some bit set.
pub spec type Measure =
  | squared
  | reduced(shift: Shift)
  | present
  | not_multiple(twos: Int)
  | bit(Shift)

pub spec fn Measure.of(self, weight: Int) -> Int {
  opaque

  claim result >= 0 and (weight != 0 or result == 0)

  match self {
    :squared => weight * weight
    :reduced(shift) => (weight >> shift) * (weight >> shift)
    :present => Int(weight != 0)
    :not_multiple(twos) => Int(not is_multiple(weight, twos))
    :bit(at) => (weight >> at) & 1
  }
}

pub spec fn Measure.sum(self, weights: [Int]) -> Int {
  claim result >= 0

  weights.sum(weight => @of(weight))
}

pub spec fn are_multiples(weights: [Weight], twos: Int) -> Bool {
  every weight in weights { is_multiple(weight, twos) }
}

pub spec fn is_multiple(weight: Int, twos: Int) -> Bool {
  opaque

  twos <= 0 or weight % (1 << twos) == 0
}

pub spec fn Model.has_multiples(self, twos: Int) -> Bool {
  opaque

  every position: Board { is_multiple(@weight(position), twos) }
}

pub spec fn divides(divisor: Int, number: Int) -> Bool {
  opaque

  divisor > 0 and number % divisor == 0
}

// The boards that meet a goal all have this odd factor and this many twos, but no more twos.
pub spec fn Model.has_factor(self, goal: Goal, odd: Int, twos: Int) -> Bool {
  odd > 0
    and odd % 2 == 1
    and (every position: Board {
      if goal.is_met_by(position) {
        divides(odd, @weight(position)) and is_multiple(@weight(position), twos)
      }
    })
    and any position: Board {
      goal.is_met_by(position) and not is_multiple(@weight(position), twos + 1)
    }
}

// Every board meets this.
pub const anything = Goal { tokens: 0 }

// Adds up the boards that meet a goal.
pub spec fn Model.total(self, goal: Goal, measure: Measure) -> Int {
  opaque

  claim result >= 0

  all_boards().sum(position => @share(goal, measure, position))
}

pub spec fn Model.share(self, goal: Goal, measure: Measure, position: Board) -> Int {
  if goal.is_met_by(position) { measure.of(@weight(position)) } else { 0 }
}

// Adds up the board that has this token in each group.
pub spec fn Model.lane_total(self, focus: Focus, token: Board, measure: Measure) -> Int {
  opaque

  claim result >= 0

  all_boards().sum(rest => @lane_share(focus, token, measure, rest))
}

pub spec fn Model.lane_share(
  self,
  focus: Focus,
  token: Board,
  measure: Measure,
  rest: Board,
) -> Int {
  if focus.is_rest(rest) { measure.of(@weight(rest | token)) } else { 0 }
}

// A move followed by its inverse, which is the same move, restores every weight.
pub proof fn Model.move_undoes_itself(self, move: Move) {
  require @allows(move)
  claim @after(move).allows(move) and @after(move).after(move) == self

  after = @after(move)
  prove every rest: Board {
    if move.kind == :split and move.focus().is_rest(rest) {
      after.group_total(move, rest) == @group_total(move, rest)
        and @group_total(move, rest) % 2 == 0
    }
  } by {
    @group_after(move, rest)
  }

  prove every position: Board { after.after(move).weight(position) == @weight(position) } by {
    if move.acts_on(position) {
      acts_by_lanes(move, position)
      @group_after(move, position & ~move.squares)
      after.group_after(move, position & ~move.squares)
    } else {
      unfold @weight_after(move, position)
    }
  }

  // A model is nothing but its weights.
  after.after(move).is_same(self)
}

// A move keeps the sum of the squared weights, and doesn't change the chance of any goal that's
// only about other squares.
pub proof fn Model.move_keeps_chances(self, move: Move, goal: Goal) {
  require @allows(move), move.kind == :sign or (goal.tokens | goal.empty) & move.squares == 0
  claim @after(move).total(goal, :squared) == @total(goal, :squared)

  focus = move.focus_on(goal)
  @total_after(move, goal, :squared)
  @gains_cancel(move, focus)
  if move.kind != :sign {
    prove every token: Board { goal.on(move.squares).is_met_by(token) }
  }
}
