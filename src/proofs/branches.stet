// Why reshaping the list leaves every board's weight alone.
part of branches

// The boards that have weights, and those weights, are in the same order.
proof fn nonzero_weights(model: Model, boards: [Board], weights: [Weight], kept: [Board]) {
  require rises(boards), rises(kept), weights.size == boards.size
  require every at, position in boards { weights[at] == model.weight(position) }
  require every position: Board {
    kept.has(position) == (boards.has(position) and model.weight(position) != 0)
  }

  decreases boards.size

  nonzero = weights.filter(weight => weight != 0)
  claim nonzero.size == kept.size
    and every at, position in kept { nonzero[at] == model.weight(position) }

  if boards.size == 0 {} else {
    last = boards.size - 1
    if weights[last] == 0 {
      nonzero_weights(model, boards[..last], weights[..last], kept)
    } else {
      nonzero_weights(model, boards[..last], weights[..last], kept[..kept.size - 1])
    }
  }
}

spec fn Branches.is_shown_up_to(self, end: Int, shown: [Branch], shift: Shift) -> Bool {
  boards = shown.map(branch => branch.board)
  0 <= end <= @layout.size
    and rises(boards)
    and (every position in boards { end == @layout.size or position < @layout.boards[end] })
    and (every branch in shown {
      @model().weight(branch.board) != 0 and branch.weight == @model().weight(branch.board) >> shift
    })
    and every at in 0..end { @weights[at] == 0 or boards.has(@layout.boards[at]) }
}

// These are the boards in one lane of the first `done` groups that have weights now, and aren't
// listed.
spec fn have_arrived<n>(
  plan: Plan<n>,
  lane: Int,
  done: Int,
  arrivals: [Branch],
  before: [Weight],
) -> Bool {
  opaque

  0 <= lane < n
    and 0 <= done <= plan.keys().size
    and reshaping.branches_rise(arrivals)
    and (every branch in arrivals {
      any group in 0..done { is_arrival(plan, lane, group, branch, before) }
    })
    and every group in 0..done {
      plan.place(group, lane) >= 0
        or plan.new_weight(before, group, lane) == 0
        or any branch in arrivals { is_arrival(plan, lane, group, branch, before) }
    }
}

spec fn is_arrival<n>(
  plan: Plan<n>,
  lane: Int,
  group: Int,
  branch: Branch,
  before: [Weight],
) -> Bool {
  0 <= lane < n
    and 0 <= group < plan.keys().size
    and plan.place(group, lane) < 0
    and branch.board == plan.keys()[group] | plan.tokens[lane]
    and branch.weight == plan.new_weight(before, group, lane)
}

proof fn one_more_group<n>(
  plan: Plan<n>,
  lane: Int,
  done: Int,
  arrivals: [Branch],
  before: [Weight],
  weight: Weight,
) {
  require 0 <= lane < n,
    0 <= done < plan.keys().size,
    have_arrived(plan, lane, done, arrivals, before),
    weight == plan.new_weight(before, done, lane)

  added = Branch { board: plan.keys()[done] | plan.tokens[lane], weight }
  longer = if plan.place(done, lane) < 0 and weight != 0 { arrivals + [added] } else { arrivals }
  claim have_arrived(plan, lane, done + 1, longer, before)

  prove every group in 0..done { plan.keys()[group] | plan.tokens[lane] < added.board } by {
    plan.keys_are()
  }
}

proof fn arrivals_are_new<n>(plan: Plan<n>, arrivals: [List<Branch>; n], before: [Weight]) {
  require every k in 0..n { have_arrived(plan, k, plan.keys().size, arrivals[k], before) }
  claim reshaping.are_arrivals(arrivals, plan.scope.boards)

  prove every k in 0..n {
    reshaping.branches_rise(arrivals[k]) and every branch in arrivals[k] {
      branch.board & plan.scope.focus.squares == plan.tokens[k]
        and not plan.scope.boards.has(branch.board)
    }
  } by {
    prove every group, key in plan.keys() {
      (key | plan.tokens[k]) & plan.scope.focus.squares == plan.tokens[k]
    } by {
      plan.keys_are()
    }
  }
}

proof fn arrivals_make_move<n>(
  plan: Plan<n>,
  move: Move,
  before: [Weight],
  stepped: [Weight],
  arrivals: [List<Branch>; n],
  boards: [Board],
  weights: [Weight],
) {
  listed = plan.scope.boards

  require plan.is_of(move),
    plan.is_stepped(plan.keys().size, stepped, before),
    weights.size == boards.size
  require every k in 0..n { have_arrived(plan, k, plan.keys().size, arrivals[k], before) }
  require every at, position in boards {
    (listed.has(position) and weights[at] == weight_at(stepped, place_of(listed, position)))
      or any k in 0..n {
        arrivals[k].has(Branch { board: position, weight: weights[at] })
      }
  }

  require every at, position in listed { stepped[at] == 0 or boards.has(position) }
  require every k in 0..n {
    every branch in arrivals[k] { boards.has(branch.board) }
  }

  after = Model.of(listed, before).after(move)
  claim Model.of(boards, weights) == after

  plan.listed_weights_follow(move, stepped, before)
  prove every k in 0..n {
    every branch in arrivals[k] { branch.weight == after.weight(branch.board) }
  } by {
    prove every group in 0..plan.keys().size {
      if is_arrival(plan, k, group, branch, before) { branch.weight == after.weight(branch.board) }
    } by {
      plan.group_in_model(move, before, group)
    }
  }

  prove every k in 0..n {
    every group, key in plan.keys() {
      plan.place(group, k) >= 0
        or plan.new_weight(before, group, k) == 0
        or boards.has(key | plan.tokens[k])
    }
  }

  prove every position: Board { boards.has(position) or after.weight(position) == 0 } by {
    if not listed.has(position) { plan.unlisted_weight(move, before, position) }
  }
}

pub proof fn Branches.weights_are_multiples(self, shift: Shift) {
  require @model().has_multiples(shift)
  claim model.are_multiples(@weights, shift)

  model.listed_weights(@layout.boards, @weights)
}

proof fn later_groups_are_unchanged(plan: Plan<4>, done: Int, weights: [Weight], before: [Weight]) {
  require plan.is_stepped(done, weights, before)
  claim every group in done..plan.keys().size {
    every k in 0..4 {
      plan.weight(weights, group, k) == plan.weight(before, group, k)
    }
  }

  plan.places_are()
}
