// The sorted list of weighted boards, and the inner loops that change it.
//
// Weights are stored shifted left, as far as overflow allows. A split then leaves alone the boards
// that it misses, and nothing has to be divided to get back to lowest terms.
//
// A board whose weights cancel keeps its place for a while, with a weight of 0 that nothing shows.
// A later split usually brings it back, and until then the runs still share their patterns.
part proofs/branches

import ./batches { Batch, Batches, batch_size }
import ./board { Board, Square }
import ./goals { Goal }
import ./layout { Layout }
import ./model { Model, weight_at }
import ./moves { Move }
import ./order { place_of, rises }
import ./plans { Plan, width }
import ./reshaping
import ./sums { Interference, Lanes }

pub data Branch { board: Board, weight: Int }

// The stored weights' squares add up to at most 2^120.
pub type Weight = Int where -(1 << 60) <= it <= 1 << 60

// How many bits to the left the weights are stored.
pub type Shift = Int where 0 <= it <= 60

// What the layout was like when its cut was last chosen, and how many moves to wait before trying
// again if it's irregular.
data Tuning { size: Int = 1, cost: Int = 1, wait: Int = first_wait, moves_since: Int = 0 }

// `version` counts the changes of layout.
pub type Branches {
  pub readonly layout: Frozen<Layout>,
  pub readonly weights: List<Weight>,
  pub readonly version: Int = 0,
  tuned: Tuning = Tuning {},
}
  claim @weights.size == @layout.size

pub spec fn Branches.model(self) -> Model { Model.of(@layout.boards, @weights) }

pub fn Branches.new(start: Board, weight: Weight) -> Branches {
  claim every position: Board {
    result.model().weight(position) == if position == start { weight } else { 0 }
  }

  Branches { layout: Frozen.of(Layout.of([start])), weights: [weight] }
}

// The weight of a board that isn't listed is 0.
pub fn Branches.weight_of(self, position: Board) -> Int {
  claim result == @model().weight(position)

  if @layout.find(position) is some(at) { @weights[at] } else { 0 }
}

// The boards that have a weight, with the weights shifted back, for `State.list_for_checks`.
pub fn Branches.list_for_checks(self, shift: Shift) -> List<Branch> {
  claim @model().is_shown_by(result, shift)

  var found = List<Branch>()
  proof {
    @layout.runs_rise()
    model.listed_weights(@layout.boards, @weights)
  }

  for number, run in @layout.runs {
    invariant @is_shown_up_to(@layout.start(number), found, shift)

    proof @layout.run_is(number)
    for offset, low in @layout.patterns[run.pattern] {
      invariant @is_shown_up_to(run.start + offset, found, shift)

      proof @layout.board_is(number, offset)
      weight = @weights[run.start + offset]
      if weight != 0 {
        found.push(Branch { board: @layout.highs[number] | low, weight: weight >> shift })
      }
    }
  }

  found
}

pub fn Branches.plan<n>(self, move: Move) -> Plan<n> {
  claim result.is_for(@layout) and result.is_of(move)

  plans.of_move<n>(@layout, move.squares, move.needs())
}

pub fn Branches.change_signs(edit self, move: Move) {
  claim @model() == (old self).model().after(move)

  plan = @plan<1>(move)
  negate_groups(edit @weights, plan)
  proof plan.makes_move(move, @weights, old @weights)
}

// `count` is how many boards there are afterward, here and below.
pub fn Branches.swap(edit self, move: Move, take plan: Plan<2>, count: Int) {
  proved require plan.is_for(@layout) and plan.is_of(move)
  claim @model() == (old self).model().after(move)

  if @is_best_unpacked(plan) { return @step_unpacked(proof_only(move), plan, count) }

  complete = @make_room(move, plan)
  spec before = @weights
  swap_groups(edit @weights, complete)
  proof complete.makes_move(move, @weights, before)
}

pub fn Branches.split(edit self, move: Move, take plan: Plan<4>, shift: Shift, count: Int) {
  proved require plan.is_for(@layout) and plan.is_of(move) and @model().has_multiples(shift)
  claim @model() == (old self).model().after(move)

  if @is_best_unpacked(plan) { return @step_unpacked(proof_only(move), plan, count) }

  complete = @make_room(move, plan)
  _ = @split_in_place(proof_only(move), complete, shift, Interference {})
}

// The plan has to be complete, and the split mustn't overflow. It adds to what's been `found`.
pub fn Branches.split_in_place(
  edit self,
  move: ProofOnly<Move>,
  plan: Plan<4>,
  shift: Shift,
  take found: Interference,
) -> Interference {
  require plan.is_complete
  spec lanes = Lanes.of(plan, old @weights)
  proved require plan.is_for(@layout)
    and plan.is_of(move)
    and @model().has_multiples(shift)
    and found.is_of(lanes, 0, plan.keys().size)
  claim @model() == (old self).model().after(move) and result.is_all_of(plan, old @weights)
  claim identical(@layout, old @layout)
    and plan.is_stepped(plan.keys().size, @weights, old @weights)

  var batch: Batch<4> = [[0; batch_size]; 4], batches = Batches<4>.new(proof_only(plan))
  proof {
    @weights_are_multiples(shift)
    plan.places_fit()
  }

  while batches.next(plan) {
    invariant batches.is_in(plan) and found.is_of(lanes, batches.end(plan), plan.keys().size)
    invariant plan.is_stepped(batches.end(plan), @weights, old @weights)

    spec start = batches.start(plan)
    batches.load(plan, @weights, edit batch)
    proof later_groups_are_unchanged(plan, start, @weights, old @weights)
    found.add_batch(plan, batches, edit batch, shift, proof_only(old @weights))
    batches.store(plan, batch, edit @weights)
  }

  proof plan.makes_move(move, @weights, old @weights)
  found
}

// Takes back a split that was just made in place, by making it again.
pub fn Branches.take_back_split(
  edit self,
  move: ProofOnly<Move>,
  plan: Plan<4>,
  was: ProofOnly<Branches>,
) {
  require plan.is_complete
  proved require plan.is_for(@layout) and plan.is_of(move) and was.model().allows(move)
  proved require @model() == was.model().after(move)
    and identical(@layout, was.layout)
    and @version == was.version
    and @tuned == was.tuned
  claim identical(self, was)

  // The shift only speeds up the sums, which aren't wanted here. The split may have changed it, and
  // 0 is true of any weights.
  _ = @split_in_place(move, plan, shift: 0, Interference {})
  proof {
    was.model().move_undoes_itself(move)
    model.listed_weights(@layout.boards, @weights)
    model.listed_weights(@layout.boards, was.weights)
  }
}

// Whether a move reaches new boards in a list whose runs share too little to be worth keeping.
fn Branches.is_best_unpacked<n>(self, plan: Plan<n>) -> Bool {
  not plan.is_complete and @layout.is_irregular()
}

inline fn Branches.step_unpacked<n>(edit self, move: ProofOnly<Move>, plan: Plan<n>, count: Int) {
  proved require plan.is_for(@layout) and plan.is_of(move) and n > 1
  claim @model() == (old self).model().after(move)

  arrivals = step_listed(edit @weights, plan)
  spec lanes = arrivals
  proof arrivals_are_new(plan, arrivals, old @weights)
  (next, weights) = reshaping.with_arrivals(@layout, @weights, arrivals, count)
  proof arrivals_make_move(plan, move, old @weights, @weights, lanes, next.boards, weights)
  (@layout, @weights, @version) = (Frozen.of(next), weights, @version + 1)
}

// Steps the boards that are listed, and returns each lane's others that now have weights.
inline fn step_listed<n>(edit weights: [Weight], plan: Plan<n>) -> [List<Branch>; n] {
  proved require weights.size == plan.scope.boards.size and (n == 2 or n == 4)
  claim plan.is_stepped(plan.keys().size, weights, old weights)
  claim every k in 0..n {
    have_arrived(plan, k, plan.keys().size, result[k], old weights)
  }

  var arrivals = [List<Branch>(); n]
  for number, family in plan.families {
    invariant plan.is_stepped(plan.first(number), weights, old weights)
    invariant every k in 0..n {
      have_arrived(plan, k, plan.first(number), arrivals[k], old weights)
    }

    proof plan.has_family(number)
    spec part = plan.stretch(number)
    block = plan.blocks[family.block]
    for at in block.from..block.to {
      spec done = part.first + at - block.from

      invariant plan.is_stepped(done, weights, old weights)

      proof plan.has_group(part, at - block.from)
      var places = [0; n], group: [Weight; n] = [0; n]
      for k in 0..n { places[k] = family.starts[k] + plan.groups[at][k] }
      for k in 0..n { group[k] = weights.get(places[k]) else 0 }
      prove every k in 0..n { group[k] == plan.weight(old weights, done, k) }

      step_group(edit group)
      spec before = weights
      for k, weight in group {
        invariant every place, now in weights {
          now
            == if plan.group_at(place) == done and plan.lane_at(place) < k {
              group[plan.lane_at(place)]
            } else {
              before[place]
            }
        }

        invariant every j in 0..n {
          have_arrived(plan, j, done + Int(j < k), arrivals[j], old weights)
        }

        proof one_more_group(plan, k, done, arrivals[k], old weights, weight)
        if places[k] >= 0 {
          weights[places[k]] = weight
        } else if weight != 0 {
          arrivals[k].push(Branch { board: family.rest | plan.rests[at] | plan.tokens[k], weight })
        }
      }
    }
  }

  arrivals
}

// Makes a swap on two weights, or a split on four.
inline fn step_group(edit group: [Weight]) {
  proved require group.size == 2 or group.size == 4
  claim every k, weight in group {
    weight
      == if group.size == 2 {
        (old group)[1 - k]
      } else {
        (((old group)[0] + (old group)[1] + (old group)[2] + (old group)[3]) >> 1) - (old group)[k]
      }
  }

  if group.size == 2 { return group.swap(0, 1) }
  (group[0], group[1], group[2], group[3]) = mix(group[0], group[1], group[2], group[3])
}

// Given the weights of a token on a split's four squares, returns its weights afterward. It goes to
// each of the other three squares with its weight, and stays with the opposite weight. These are
// halved, in place of doubling every board that the split misses.
pub inline fn mix(a: Weight, b: Weight, c: Weight, d: Weight) -> (Int, Int, Int, Int) {
  half = (a + b + c + d) >> 1
  (half - a, half - b, half - c, half - d)
}

type Vector = [Weight; width]

inline fn vector_at(weights: [Weight], place: Int) -> Vector {
  var vector: Vector = [0; width]
  vector.copy_from(weights[place..][..width])
  vector
}

simd fn negate_groups(edit weights: [Weight], plan: Plan<1>) {
  require plan.is_complete
  proved require weights.size == plan.scope.boards.size
  claim plan.is_stepped(plan.keys().size, weights, old weights)

  proof plan.places_fit()
  for number, family in plan.families {
    invariant plan.is_stepped(plan.first(number), weights, old weights)

    proof plan.has_family(number)
    spec part = plan.stretch(number)
    block = plan.blocks[family.block]
    groups = plan.groups[block.from..block.to]
    start = family.starts[0]
    if block.is_wide {
      for vector in 0..groups.size / width {
        invariant plan.is_stepped(part.first + width * vector, weights, old weights)

        proof plan.has_vector(part, width * vector, 0)
        negate_vector(edit weights[start + groups[width * vector][0]..][..width])
      }
    } else {
      for at, group in groups {
        invariant plan.is_stepped(part.first + at, weights, old weights)

        proof plan.has_group(part, at)
        weights[start + group[0]] = -weights[start + group[0]]
      }
    }
  }
}

inline fn negate_vector(edit weights: [Weight]) {
  claim every at, weight in weights { weight == -(old weights)[at] }

  for edit weight in weights { weight = -weight }
}

simd fn swap_groups(edit weights: [Weight], plan: Plan<2>) {
  require plan.is_complete
  proved require weights.size == plan.scope.boards.size
  claim plan.is_stepped(plan.keys().size, weights, old weights)

  proof plan.places_fit()
  for number, family in plan.families {
    invariant plan.is_stepped(plan.first(number), weights, old weights)

    proof plan.has_family(number)
    spec part = plan.stretch(number)
    block = plan.blocks[family.block]
    groups = plan.groups[block.from..block.to]
    (first, second) = (family.starts[0], family.starts[1])
    if block.is_wide {
      for vector in 0..groups.size / width {
        invariant plan.is_stepped(part.first + width * vector, weights, old weights)

        at = width * vector
        proof {
          plan.has_vector(part, at, 0)
          plan.has_vector(part, at, 1)
        }

        (i, j) = (first + groups[at][0], second + groups[at][1])
        (a, b) = (vector_at(weights, i), vector_at(weights, j))
        weights[i..][..width].copy_from(b)
        weights[j..][..width].copy_from(a)
      }
    } else {
      for at in 0..groups.size {
        invariant plan.is_stepped(part.first + at, weights, old weights)

        proof plan.has_group(part, at)
        (i, j) = (first + groups[at][0], second + groups[at][1])
        weights.swap(i, j)
      }
    }
  }
}

// Lists every board that the move can reach, and returns its plan for that list.
fn Branches.make_room<n>(edit self, move: Move, take plan: Plan<n>) -> Plan<n> {
  proved require plan.is_for(@layout) and plan.is_of(move)
  claim @model() == (old self).model() and result.is_for(@layout) and result.is_of(move)

  if plan.is_complete { return plan }
  @reshape(reshaping.completed(@layout, plan))
  @plan<n>(move)
}

// Keeps the boards that agree with what was seen on a square. Their weights are divided by `odd`,
// and shifted left by `room`.
pub fn Branches.agreeing(self, square: Square, has_token: Bool, odd: Int, room: Shift) -> Branches {
  spec seen = Goal.of_square(square, has_token)
  claim result.model() == @model().after_look(seen, odd, room)

  kept = reshaping.agreeing(@layout, square, has_token)
  var weights = reshaping.carried(@layout, @weights, kept)
  rescale(edit weights, odd, room)

  proof @model().after_look(seen, odd, room).is_listed(kept.boards, weights)
  Branches { layout: Frozen.of(kept), weights, version: @version + 1, tuned: @tuned }
}

fn rescale(edit weights: [Weight], odd: Int, room: Shift) {
  claim every at, weight in weights { weight == model.rescaled((old weights)[at], odd, room) }

  if odd > 1 {
    for edit weight in weights { weight /= odd }
  }

  if room > 0 {
    for edit weight in weights { weight <<= room }
  }
}

// Follows each change, which left `count` boards. A list that keeps reaching new boards is unlikely
// to need the canceled ones' places again, so it gives them up sooner.
pub fn Branches.tidy(edit self, count: Int, has_grown: Bool) {
  claim @model() == (old self).model()

  if @weights.size > (if has_grown { 2 } else { 8 }) * count { @drop_zeros() }
  @tune()
}

fn Branches.drop_zeros(edit self) {
  claim @model() == (old self).model()

  spec before = @model()
  kept = reshaping.without_zeros(@layout, @weights)
  proof nonzero_weights(before, @layout.boards, @weights, kept.boards)
  @weights.retain(weight => weight != 0)
  @weights.shrink_to_fit()
  (@layout, @version) = (Frozen.of(kept), @version + 1)
}

fn Branches.reshape(edit self, take next: Layout) {
  proved require every position in @layout.boards { next.boards.has(position) }
  claim @model() == (old self).model()

  @weights = reshaping.carried(@layout, @weights, next)
  (@layout, @version) = (Frozen.of(next), @version + 1)
}

// Below this cost, a better cut wouldn't pay for the search.
const least_cost_tuned = 40

// An irregular list may become regular, so it's searched again, less often each time that it
// hasn't.
const first_wait = 16

// Moves the cut, if the list has changed enough that it may be in the wrong place.
fn Branches.tune(edit self) {
  claim @model() == (old self).model()

  @tuned.moves_since += 1
  cost = @layout.cost()
  is_alike = @tuned.size / 3 < @layout.size < 3 * @tuned.size and cost < 3 * @tuned.cost
  is_due = @layout.is_irregular() and @tuned.moves_since > @tuned.wait
  if cost < least_cost_tuned or (is_alike and not is_due) { return }

  best = @layout.best_cut()
  (@layout, @version) = (Frozen.of(best), @version + 1)
  wait = if is_alike and @layout.is_irregular() { 2 * @tuned.wait } else { first_wait }
  @tuned = Tuning { size: @layout.size, cost: @layout.cost(), wait }
}
