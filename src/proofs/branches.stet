// Why reshaping the list leaves every board's weight alone.
part of branches

// The boards that have weights, and those weights, are in the same order.
proof fn nonzero_weights(model: Model, boards: [Board], weights: [Weight], kept: [Board]) {
  require rises(boards), rises(kept), weights.size == boards.size
  require every at, position in boards { weights[at] == model.weight(position) }
  require every position: Board {
    kept.has(position) == (boards.has(position) and model.weight(position) != 0)
  }

  decreases boards.size

  nonzero = weights.filter(weight => weight != 0)
  claim nonzero.size == kept.size
    and every at, position in kept { nonzero[at] == model.weight(position) }

  if boards.size == 0 {
    if kept.size > 0 { prove kept.has(kept[0]) }
  } else {
    last = boards.size - 1
    prove weights == weights[..last] + [weights[last]]
    order.without_last(boards)
    if weights[last] == 0 {
      nonzero_weights(model, boards[..last], weights[..last], kept)
    } else {
      prove kept.has(boards[last])
      order.without_last(kept)
      prove kept[kept.size - 1] == boards[last] by { prove kept.has(kept[kept.size - 1]) }
      nonzero_weights(model, boards[..last], weights[..last], kept[..kept.size - 1])
    }
  }
}

spec fn Branches.is_shown_up_to(self, end: Int, shown: [Branch], shift: Shift) -> Bool {
  boards = shown.map(branch => branch.board)
  0 <= end <= @layout.size
    and rises(boards)
    and (every position in boards { end == @layout.size or position < @layout.boards[end] })
    and (every branch in shown {
      @model().weight(branch.board) != 0 and branch.weight == @model().weight(branch.board) >> shift
    })
    and every at in 0..end { @weights[at] == 0 or boards.has(@layout.boards[at]) }
}

proof fn swapped_groups(
  plan: Plan<2>,
  first: Int,
  size: Int,
  i: Int,
  j: Int,
  weights: [Weight],
  before: [Weight],
  start: [Weight],
) {
  require 0 <= first, 0 < size, plan.is_stepped(first, before, start), weights.size == before.size
  require plan.lies_at(0, first, size, i), plan.lies_at(1, first, size, j)
  require every at, weight in weights {
    weight
      == if j <= at < j + size {
        before[at - j + i]
      } else if i <= at < i + size {
        before[at - i + j]
      } else {
        before[at]
      }
  }

  claim plan.is_stepped(first + size, weights, start)

  plan.places_fit()
  prove every at in j..j + size { weights[at] == plan.weight(start, first + at - j, 0) } by {
    prove plan.group_at(at - j + i) >= first
  }

  prove every at in i..i + size { weights[at] == plan.weight(start, first + at - i, 1) } by {
    prove plan.group_at(at - i + j) >= first
  }
}
