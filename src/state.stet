// All the boards that the game may be in. A board's chance is its weight squared, over the scale.
//
// A turn's totals are worked out at once, but the list isn't changed until something needs it. So a
// move that overflows has nothing to put back, and nor has a turn that's tried and then undone.
// The one exception is `split_now`.
part proofs/state

import ./board { Board, Square }
import ./branches { Branch, Branches, Shift }
import ./census { Census }
import ./goals { Goal }
import ./listing
import ./model { Model, anything, token_on }
import ./moves { Move }
import ./odds { Chance, Odds }
import ./order { rises }
import ./plans { Plan }
import ./sums
import ./totals { Rescaling, Totals }

// This keeps each weight within 2^60, which leaves room in an Int to work out any split.
pub const max_scale: i128 = 1 << 120

pub const max_boards = 1 << 22

pub type Overflow = weights | boards

pub Overflow is Shown {
  fn text(self) -> Text {
    match self {
      :weights => "That would overflow the weights, so the move is refused."
      :boards =>
        "That would leave more than {max_boards.with_commas()} boards, so the move is refused."
    }
  }
}

type Change =
  | sign(Move)
  | swap(Move, Plan<2>)
  | split(Move, Plan<4>)
  | look(Square, has_token: Bool, Rescaling)

spec fn Change.made_to(self, before: Model) -> Model {
  match self {
    :sign(move) | :swap(move, _) | :split(move, _) => before.after(move)
    :look(square, has_token, rescaling) =>
      before.after_look(Goal.of_square(square, has_token), rescaling.odd, rescaling.room)
  }
}

spec fn Change.move(self) -> Move? {
  match self {
    :sign(move) | :swap(move, _) | :split(move, _) => move
    :look(_, _, _) => none
  }
}

spec fn Change.is_for(self, list: Branches) -> Bool {
  match self {
    :sign(_) | :look(_, _, _) => true
    :swap(move, plan) => plan.is_for(list.layout) and plan.is_of(move)
    :split(move, plan) => plan.is_for(list.layout) and plan.is_of(move)
  }
}

// The latest turn's change to the list, and the totals from before it.
data Pending { change: Change, before: Totals }

// A look has no inverse, so the state from before it is kept, unless it ruled nothing out.
type Snapshot { list: Branches, totals: Totals }
  claim @totals.are_of(@list.model())

// A turn's move, or none for a look, and the weights from before it.
pub spec data Step { move: Move?, before: Model }

// Proofs keep every turn that hasn't been taken back in `steps`.
pub type State {
  list: Branches,
  totals: Totals,
  pending: Pending? = none,
  before_looks: List<Frozen<Snapshot>?> = [],
  pub readonly steps: ProofOnly<List<Step>> = proof_only([]),
}
  // The count, the scale, the odds and the goal's chance are always those of the boards.
  claim if @pending is none { @totals.are_of(@list.model()) }
  claim if @pending is some(turn) { @totals.are_of(turn.change.made_to(@list.model())) }
  claim if @pending is some(turn) {
    turn.before.are_of(@list.model()) and turn.change.is_for(@list)
  }

  // There are never too many boards.
  claim @list.model().is_within_limit()
  claim if @pending is some(turn) { turn.change.made_to(@list.model()).is_within_limit() }

  // Each of those turns can be taken back.
  claim if @pending is none { lead_to(@steps, @list.model(), @saved()) }
  claim if @pending is some(turn) {
    @steps.last() is some(step)
      and step.before == @list.model()
      and step.move == turn.change.move()
      and (if step.move is some(move) { step.before.allows(move) })
      and lead_to(@steps[..@steps.size - 1], @list.model(), @saved())
  }

// The weights from before each look, or none for one that ruled nothing out.
spec fn State.saved(self) -> [Model?] { @before_looks.map(saved => saved?.list.model()) }

// The steps end with these weights, and `saved` has those from before each of their looks, or none
// for a look that left them as they were.
spec fn lead_to(steps: [Step], now: Model, saved: [Model?]) -> Bool {
  opaque

  last = steps.last() else return true
  earlier = steps[..steps.size - 1]
  last.before.is_within_limit()
    and if last.move is some(move) {
      last.before.allows(move)
        and now == last.before.after(move)
        and lead_to(earlier, last.before, saved)
    } else {
      saved.size > 0
        and (saved[saved.size - 1] else now) == last.before
        and lead_to(earlier, last.before, saved[..saved.size - 1])
    }
}

// Every board's weight, as it will be once any pending change is made.
pub spec fn State.model(self) -> Model {
  if @pending is some(turn) { turn.change.made_to(@list.model()) } else { @list.model() }
}

pub spec fn State.shift(self) -> Shift { @totals.shift }

// A board's weight, in lowest terms.
pub spec fn State.weight(self, position: Board) -> Int { @model().weight(position) >> @shift() }

// The sum of those weights' squares, for the boards that meet a goal.
pub spec fn State.part(self, goal: Goal) -> Int { @model().total(goal, :reduced(@shift())) }

// No board agrees with seeing this.
pub spec fn State.rules_out(self, square: Square, has_token: Bool) -> Bool {
  every position: Board {
    @weight(position) == 0 or board.has(position, square) != has_token
  }
}

// Each board's weight times the factor is the sum of the histories that the move brought to it.
pub spec fn State.sums_histories(self, before: State, move: Move, factor: Int) -> Bool {
  factor > 0 and every position: Board {
    @weight(position) * factor == before.model().history_sum(before.shift(), move, position)
  }
}

// It has the same weights as the other, and got them by the same turns.
pub spec fn State.is_as(self, other: State) -> Bool {
  @model() == other.model() and @shift() == other.shift() and @steps == other.steps
}

// It's one turn on from the other.
pub spec fn State.follows(self, other: State, move: Move?) -> Bool {
  @steps == other.steps + [Step { move, before: other.model() }]
}

// It's as the other was before its latest turn.
pub spec fn State.precedes(self, other: State) -> Bool {
  other.steps.last() is some(step)
    and @model() == step.before
    and @steps == other.steps[..other.steps.size - 1]
}

pub fn State.new(start: Board) -> State {
  claim every position: Board { result.weight(position) == Int(position == start) }
  claim result.steps == []

  totals = Totals.new(start)
  list = Branches.new(start, 1 << totals.shift)
  State { list, totals }
}

// How many boards there are.
pub fn State.count(self) -> Int { @totals.count }

pub fn State.scale(self) -> i128 {
  claim result == @part(anything) and 0 < result <= 1 << 120

  proof @totals.parts_are(@model())
  @totals.scale()
}

pub fn State.odds(self) -> Odds {
  claim result.whole == @part(anything)
    and every square, part in result.parts { part == @part(token_on(square)) }

  proof @totals.parts_are(@model())
  @totals.odds()
}

// The odds of just one square.
pub fn State.token_chance(self, square: Square) -> Chance {
  claim result.whole == @part(anything) and result.part == @part(token_on(square))

  proof @totals.parts_are(@model())
  @totals.token_chance(square)
}

// The weight of a board that isn't listed is 0.
pub fn State.weight_of(self, position: Board) -> Int {
  require @is_settled()
  claim result == @weight(position)

  @list.weight_of(position) >> @totals.shift
}

pub fn State.is_settled(self) -> Bool { @pending is none }

// Which boards there are, and the version of their layout.
pub fn State.census(edit self) -> (Census, Int) {
  claim identical(self, (old self).settled())

  @settle()
  (Census.new(@list.layout, @list.weights, @totals.count), @list.version)
}

// The boards in order, with weights that have no common factor. Only tests and promises.stet use
// this. The list that a player sees comes from `write_boards`.
pub fn State.list_for_checks(self) -> List<Branch> {
  // Each board is listed once, in order, with its weight. One whose weights cancel isn't listed.
  claim rises(result.map(branch => branch.board))
  claim every branch in result {
    branch.weight != 0 and branch.weight == @weight(branch.board)
  }

  claim every position: Board {
    @weight(position) == 0 or any branch in result { branch.board == position }
  }

  // The chances add up to exactly one, and a square's odds are those of the boards with a token
  // there.
  claim result.size == @count() and squared_total(result, anything) == @scale()
  claim every square, part in @odds().parts { part == squared_total(result, token_on(square)) }
  claim @model().is_shown_by(result, @shift())

  shown = if @pending is none {
    @list.list_for_checks(@totals.shift)
  } else {
    @settled().list.list_for_checks(@totals.shift)
  }

  proof @shows(shown)
  shown
}

pub spec fn squared_total(shown: [Branch], goal: Goal) -> Int {
  shown.sum(branch => if goal.is_met_by(branch.board) { branch.weight * branch.weight } else { 0 })
}

// Whether they have the same boards, weights, scale and odds, however those are stored.
pub fn State.looks_like(self, other: State) -> Bool {
  claim if @model() == other.model() { result }

  (mine, others) = (@list_for_checks(), other.list_for_checks())
  proof if @model() == other.model() { @shows_the_same(mine, other, others) }
  mine == others
    and @count() == other.count()
    and @scale() == other.scale()
    and @odds() == other.odds()
}

// The same state, with no change pending.
pub fn State.settled(self) -> State {
  claim identical(result.totals, @totals)
    and result.is_settled()
    and result.model() == @model()
    and result.steps == @steps

  var settled = copy self
  settled.settle()
  settled
}

// Writes a line for each board, each after a line break.
pub fn State.write_boards<E>(edit self, write: fn([u8]) fails E) {
  claim @is_as(old self)

  @settle()
  listing.write_all(@list, @totals.shift, @scale(), write)
}

// The latest goal's chance is kept up to date, so asking for it again costs nothing.
pub fn State.chance_of(edit self, goal: Goal) -> Chance {
  claim @is_as(old self)
  claim result.part == @part(goal) and result.whole == @part(anything)

  if goal != @totals.goal {
    @settle()
    @totals.set_goal(@list, goal)
  }

  proof @totals.parts_are(@model())
  @totals.goal_chance()
}

// What a move did: the common factor that was divided out of the weights afterward, and how many
// boards canceled, which are listed if they're few. For a split, it also has the odds if a
// four-sided die had taken its place, so that chances add up and nothing cancels.
pub data Effect {
  factor: Int = 1,
  canceled_count: Int = 0,
  canceled: List<Board> = [],
  with_die: Odds? = none,
}

pub fn State.apply(edit self, move: Move) -> Effect {
  // A move is refused just when it would overflow, and then changes nothing.
  claim fails == (old self).model().refuses(move)
  claim if fails { identical(self, (old self).settled()) }
  claim (fails Overflow.weights) == not (old self).model().allows(move)
  claim if fails Overflow.weights {
    move.kind == :split and 4 * (old self).part(anything) > 1 << 120
  }

  claim if succeeds {
    @model() == (old self).model().after(move) and @follows(old self, move)
  }

  claim if succeeds { @sums_histories(old self, move, result.factor) }
  claim if (old self).is_settled() { @saved() == (old self).saved() }

  @settle()
  before = @totals
  spec step = Step { move, before: @list.model() }
  var effect = Effect {}
  match move.kind {
    :sign => {
      proof @totals.are_kept_by_sign(@list.model(), move)
      @pending = Pending { change: :sign(move), before }
    }
    :swap => {
      plan = @list.plan<2>(move)
      @totals.follow_swap(@list, move, plan)
      @pending = Pending { change: :swap(move, plan), before }
    }
    :split => {
      plan = @list.plan<4>(move)

      // The weights can only overflow once they're stored with no shift.
      proof {
        @totals.parts_are(@list.model())
        if before.shift > 0 { @list.model().allows_when_even(move, before.shift) }
      }

      if plan.is_complete and before.shift > 0 {
        effect = split_now(edit @list, edit @totals, move, plan)
        proof one_more_step(@steps, step, @list.model(), @saved())
      } else {
        effect = work_out_split(@list, edit @totals, move, plan)
        @pending = Pending { change: :split(move, plan), before }
      }

      proof step.before.split_in_lowest_terms(move, before.shift, @totals.shift)
    }
  }

  proof if move.kind != :split { step.before.keeps_lowest_terms(move, before.shift) }
  @steps = proof_only(@steps + [step])
  effect
}

// Brings the totals up to date for a split, and leaves the list as it is.
inline fn work_out_split(list: Branches, edit totals: Totals, move: Move, plan: Plan<4>) -> Effect {
  proved require totals.are_of(list.model()) and plan.is_for(list.layout) and plan.is_of(move)

  for_goal = totals.goal_interference(list, move)
  proof {
    list.weights_are_multiples(totals.shift)
    sums.even_in_model(plan, move, list.weights)
  }

  found = sums.of_split(plan, list.weights, totals.shift)
  proof {
    found.in_model(plan, move, list.weights)
    list.model().whole_by_lanes(move, :present)
  }

  if totals.count + found.added_boards > max_boards { fail Overflow.boards }
  totals.follow_split(list, move, plan, found, for_goal, proof_only(list))
}

// Makes a split as it's worked out, which saves a pass. Every board that it reaches has to have a
// place in the list, and the weights have to be even, so that they can't overflow.
inline fn split_now(edit list: Branches, edit totals: Totals, move: Move, plan: Plan<4>) -> Effect {
  proved require totals.are_of(list.model()) and plan.is_for(list.layout) and plan.is_of(move)
  proved require plan.is_complete and list.model().allows(move)

  spec was = list
  for_goal = totals.goal_interference(list, move)
  foreseen = totals.foreseen(list, proof_only(move), plan)
  found = list.split_in_place(proof_only(move), plan, totals.shift, foreseen)
  proof {
    found.in_model(plan, move, was.weights)
    was.model().whole_by_lanes(move, :present)
  }

  if totals.count + found.added_boards > max_boards {
    list.take_back_split(proof_only(move), plan, proof_only(was))
    fail Overflow.boards
  }

  effect = totals.follow_split(list, move, plan, found, for_goal, proof_only(was))
  list.tidy(totals.count, has_grown: false)
  effect
}

// Makes the pending change to the list, if there is one.
pub fn State.settle(edit self) {
  claim @is_settled() and @is_as(old self) and identical(@totals, old @totals)
  claim if old @pending is not some(Pending { change: :look(_, _, _), .. }) {
    @saved() == (old self).saved()
  }

  Pending { change, before } = @pending.take() else return
  size = @list.weights.size
  spec earlier = @saved()
  match take change {
    :sign(move) => @list.change_signs(move)
    :swap(move, plan) => @list.swap(move, plan, @totals.count)
    :split(move, plan) => @list.split(move, plan, before.shift, @totals.count)
    :look(square, has_token, rescaling) => {
      kept = @list.agreeing(square, has_token, rescaling.odd, rescaling.room)
      @before_looks.push(Frozen.of(Snapshot { list: replace(edit @list, kept), totals: before }))
    }
  }

  @list.tidy(@totals.count, has_grown: @list.weights.size > size)
  proof {
    step = @steps[@steps.size - 1]
    prove @saved() == if step.move is none { earlier + [step.before] } else { earlier }
  }
}

// Takes back the latest turn, which was this move, or a look if it's none.
pub fn State.take_back(edit self, move: Move?) {
  proved require @steps.last() is some(step) and step.move == move
  claim @precedes(old self) and @is_settled()

  spec (step, earlier) = (@steps[@steps.size - 1], @steps[..@steps.size - 1])
  if @pending.take() is some(pending) {
    (@totals, @steps) = (pending.before, proof_only(earlier))
    return
  }

  spec saved = @saved()
  proof unfold lead_to(@steps, @list.model(), saved)
  if move is some(inverse) {
    proof step.before.move_undoes_itself(inverse)
    prove not @model().refuses(inverse)  // So undo is never refused.
    _ = @apply(inverse) catch _ { panic("the earlier state fit, so it still does") }
    @settle()
  } else {
    kept = @before_looks.pop() else panic("there was a look")
    if take kept is some(snapshot) {
      Snapshot { list, totals } = snapshot.into_owned()
      (@list, @totals) = (list, totals)
    }
  }

  @steps = proof_only(earlier)
}

// Keeps the boards that agree with what was seen on a square, as some must. Returns the common
// factor that was divided out of their weights.
pub fn State.keep_agreeing(edit self, square: Square, has_token: Bool) -> Int {
  claim @follows(old self, none)

  // Those boards keep their weights, but for that factor, and no other has a weight.
  claim result > 0 and every position: Board {
    @weight(position) * result
      == if board.has(position, square) == has_token { (old self).weight(position) } else { 0 }
  }

  @settle()
  spec step = Step { move: none, before: @list.model() }
  if @all_agree(square, has_token) {
    @before_looks.push(none)
    @steps = proof_only(@steps + [step])
    return 1
  }

  before = @totals
  rescaling = @totals.follow_look(@list, square, has_token)
  @pending = Pending { change: :look(square, has_token, rescaling), before }
  @steps = proof_only(@steps + [step])

  rescaling.factor
}

fn State.all_agree(self, square: Square, has_token: Bool) -> Bool {
  claim result == every position: Board {
    @weight(position) == 0 or board.has(position, square) == has_token
  }

  proof {
    @is_sure_of(Goal.of_square(square, has_token))
    @model().total_by_square(anything, square, :reduced(@shift()))
  }

  token = @odds().on(square)
  token.part == if has_token { token.whole } else { 0 }
}
