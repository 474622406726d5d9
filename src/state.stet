// All the boards that the game may be in. A board's chance is its weight squared, over the scale.
import ./board { Board, Square }
import ./branches { Branch, Branches }
import ./goals { Goal }
import ./moves { Move }
import ./odds { Chance, Odds }
import ./totals { Totals }

// This keeps each weight within 2^60, which leaves room in an Int to work out any split.
pub const max_scale: i128 = 1 << 120

pub data Overflow {}

pub Overflow is Shown {
  fn text(self) -> Text { "That would overflow the weights, so the move is refused." }
}

pub type State { list: Branches, totals: Totals }
  // The chances add up to exactly one.
  tested claim @scale() == squared_sum(@branches())
  tested claim @count() == @branches().size

spec fn squared_sum(all: [Branch]) -> Int { all.sum(branch => branch.weight * branch.weight) }

pub fn State.new(start: Board) -> State {
  totals = Totals.new(start)
  State { list: Branches.new(start, 1 << totals.shift), totals }
}

// How many boards there are.
pub fn State.count(self) -> Int { @totals.count }

pub fn State.scale(self) -> i128 { @totals.scale() }

pub fn State.odds(self) -> Odds { @totals.odds() }

// The weight of a board that isn't listed is 0.
pub fn State.weight_of(self, position: Board) -> Int { @list.weight_of(position) >> @totals.shift }

// The boards in order, with weights that have no common factor.
pub fn State.branches(self) -> List<Branch> {
  var found = List<Branch>()
  @list.layout.each_board((at, position) => {
    weight = @list.weights[at] >> @totals.shift
    if weight != 0 { found.push(Branch { board: position, weight }) }
  })

  found
}

// The latest goal's chance is kept up to date, so asking for it again costs nothing.
pub fn State.chance_of(edit self, goal: Goal) -> Chance {
  if goal != @totals.goal { @totals.set_goal(@list, goal) }
  @totals.goal_chance()
}

// What a move did: the common factor that was divided out of the weights afterward, and how many
// boards canceled. For a split, it also has the odds if a four-sided die had taken its place, so
// that chances add up and nothing cancels.
pub data Effect { factor: Int = 1, canceled_count: Int = 0, with_die: Odds? = none }

pub fn State.apply(edit self, move: Move) -> Effect {
  tested claim if fails { identical(self, old self) }

  var effect = Effect {}
  size = @list.weights.size
  match move.kind {
    :sign => @list.change_signs(@list.plan<1>(move))
    :swap => {
      plan = @list.plan<2>(move)
      @totals.follow_swap(@list, move, plan)
      @list.swap(move, plan)
    }
    :split => {
      plan = @list.plan<4>(move)
      effect = @totals.follow_split(@list, move, plan)
      @list.split(move, plan)
    }
  }

  // A list that keeps reaching new boards is unlikely to need the old ones' places again.
  @list.sweep(@totals.count, if @list.weights.size > size { 2 } else { 8 })
  effect
}

// The boards that canceled in this split, which has to be the latest turn.
pub fn State.canceled_by(self, split: Move) -> List<Board> {
  var found = List<Board>()
  plan = @list.plan<4>(split)
  plan.each_group((places, rest) => {
    if places.all(place => place < 0 or @list.weights[place] == 0) { return }
    for k, place in places {
      if place < 0 or @list.weights[place] == 0 { found.push(rest | plan.tokens[k]) }
    }
  })

  found
}

// Keeps the boards that agree with what was seen on a square. Returns the common factor that was
// divided out of their weights.
pub fn State.keep_agreeing(edit self, square: Square, has_token: Bool) -> Int {
  require @odds().parts[square] != (if has_token { 0 } else { @scale() })
  tested claim @branches().map(branch => branch.board)
    == (old self).branches()
      .map(branch => branch.board)
      .filter(it => board.has(it, square) == has_token)

  rescaling = @totals.follow_look(@list, Goal.of_square(square, has_token))
  @list = @list.agreeing(square, has_token, weight => (weight / rescaling.odd) << rescaling.room)
  @list.sweep(@totals.count, 8)
  rescaling.factor
}
