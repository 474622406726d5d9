// All the boards that the game may be in. A board's chance is its weight squared, over the scale.
//
// A turn's totals are worked out at once, but the list isn't changed until something needs it. So a
// move that overflows has nothing to put back, and nor has a turn that's tried and then undone.
// The exception is a split that can't overflow and reaches no new board. It's made as it's worked
// out, which saves a pass.
import ./board { Board, Square }
import ./branches { Branch, Branches }
import ./census { Census }
import ./goals { Goal }
import ./listing
import ./moves { Move }
import ./odds { Chance, Odds }
import ./plans { Plan }
import ./sums
import ./totals { Rescaling, Totals }

// This keeps each weight within 2^60, which leaves room in an Int to work out any split.
pub const max_scale: i128 = 1 << 120

pub data Overflow {}

pub Overflow is Shown {
  fn text(self) -> Text { "That would overflow the weights, so the move is refused." }
}

type Change =
  | sign(Move)
  | swap(Move, Plan<2>)
  | split(Move, Plan<4>)
  | look(Square, has_token: Bool, Rescaling)

// The latest turn's change to the list, and the totals from before it.
data Pending { change: Change, before: Totals }

// A look has no inverse, so the state from before it is kept.
type Snapshot { list: Branches, totals: Totals }
  tested claim adds_up(@list.unpacked(@totals.shift), @totals)

pub type State {
  list: Branches,
  totals: Totals,
  pending: Pending? = none,
  before_looks: List<Frozen<Snapshot>> = [],
}
  // The chances add up to exactly one.
  tested claim adds_up(@branches(), @totals)
  tested claim if @pending is some(turn) { adds_up(@list.unpacked(turn.before.shift), turn.before) }

spec fn adds_up(all: [Branch], totals: Totals) -> Bool {
  totals.count == all.size and totals.scale() == all.sum(branch => branch.weight * branch.weight)
}

pub fn State.new(start: Board) -> State {
  totals = Totals.new(start)
  State { list: Branches.new(start, 1 << totals.shift), totals }
}

// How many boards there are.
pub fn State.count(self) -> Int { @totals.count }

pub fn State.scale(self) -> i128 { @totals.scale() }

pub fn State.odds(self) -> Odds { @totals.odds() }

// The weight of a board that isn't listed is 0.
pub fn State.weight_of(self, position: Board) -> Int {
  require @is_settled()

  @list.weight_of(position) >> @totals.shift
}

pub fn State.is_settled(self) -> Bool { @pending is none }

// Which boards there are, and the version of their layout.
pub fn State.census(edit self) -> (Census, Int) {
  @settle()
  (Census.new(@list.layout, @list.weights, @totals.count), @list.version)
}

// The boards in order, with weights that have no common factor.
pub fn State.branches(self) -> List<Branch> {
  if @pending is none { return @list.unpacked(@totals.shift) }
  @settled().list.unpacked(@totals.shift)
}

// The same state, with no change pending.
pub fn State.settled(self) -> State {
  claim identical(result.totals, @totals) and result.is_settled()

  var settled = copy self
  settled.settle()
  settled
}

// Writes a line for each board, each after a line break.
pub fn State.write_boards<E>(edit self, write: fn([u8]) fails E) {
  @settle()
  listing.write_all(@list, @totals.shift, @scale(), write)
}

// The latest goal's chance is kept up to date, so asking for it again costs nothing.
pub fn State.chance_of(edit self, goal: Goal) -> Chance {
  if goal != @totals.goal {
    @settle()
    @totals.set_goal(@list, goal)
  }

  @totals.goal_chance()
}

// What a move did: the common factor that was divided out of the weights afterward, and how many
// boards canceled, which are listed if they're few. For a split, it also has the odds if a
// four-sided die had taken its place, so that chances add up and nothing cancels.
pub data Effect {
  factor: Int = 1,
  canceled_count: Int = 0,
  canceled: List<Board> = [],
  with_die: Odds? = none,
}

pub fn State.apply(edit self, move: Move) -> Effect {
  claim if fails { identical(self, (old self).settled()) }

  @settle()
  before = @totals
  var effect = Effect {}
  change: Change = match move.kind {
    :sign => {
      proof @totals.follow_sign(@list.model(), move)
      :sign(move)
    }
    :swap => {
      plan = @list.plan<2>(move)
      @totals.follow_swap(@list, move, plan)
      :swap(move, plan)
    }
    :split => {
      plan = @list.plan<4>(move)
      for_goal = @totals.goal_interference(@list, move)
      spec was = @list
      is_made_now = plan.is_complete and before.shift > 0
      found = if is_made_now {
        @list.split_in_place(
          proof_only(move),
          plan,
          before.shift,
          @totals.foreseen(@list, proof_only(move), plan),
        )
      } else {
        sums.of_split(plan, @list.weights, before.shift)
      }

      effect = @totals.follow_split(@list, move, plan, found, for_goal, proof_only(was))
      if is_made_now {
        @list.tidy(@totals.count, has_grown: false)
        return effect
      }

      :split(move, plan)
    }
  }

  @pending = Pending { change, before }
  effect
}

// Makes the pending change to the list, if there is one.
pub fn State.settle(edit self) {
  Pending { change, before } = @pending.take() else return
  size = @list.weights.size
  match take change {
    :sign(move) => @list.change_signs(move)
    :swap(move, plan) => @list.swap(move, plan, @totals.count)
    :split(move, plan) => @list.split(move, plan, before.shift, @totals.count)
    :look(square, has_token, rescaling) => {
      kept = @list.agreeing(square, has_token, rescaling.odd, rescaling.room)
      @before_looks.push(Frozen.of(Snapshot { list: replace(edit @list, kept), totals: before }))
    }
  }

  @list.tidy(@totals.count, has_grown: @list.weights.size > size)
}

// Takes back the latest turn, which was this move.
pub fn State.take_back(edit self, move: Move) {
  if @pending.take() is some(pending) {
    @totals = pending.before
    return
  }

  _ = @apply(move) catch _ { panic("the earlier state fit, so it still does") }
  @settle()
}

// Takes back the latest turn, which was a look.
pub fn State.take_back_look(edit self) {
  if @pending.take() is some(pending) {
    @totals = pending.before
    return
  }

  Snapshot { list, totals } = (@before_looks.pop() else panic("there was a look")).into_owned()
  (@list, @totals) = (list, totals)
}

// Keeps the boards that agree with what was seen on a square, as some must. Returns the common
// factor that was divided out of their weights.
pub fn State.keep_agreeing(edit self, square: Square, has_token: Bool) -> Int {
  tested claim @branches().map(branch => branch.board)
    == (old self).branches()
      .map(branch => branch.board)
      .filter(it => board.has(it, square) == has_token)

  @settle()
  before = @totals
  rescaling = @totals.follow_look(@list, square, has_token)
  @pending = Pending { change: :look(square, has_token, rescaling), before }
  rescaling.factor
}
