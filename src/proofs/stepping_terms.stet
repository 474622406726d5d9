// Words for claims about the loops that step a plan's groups.
part of plans

// The group that has the board at this place in the list, or -1.
pub spec fn Plan.group_at(self, place: Int) -> Int {
  opaque

  if @lane_at(place) < 0 or not (0 <= place < @scope.boards.size) { return -1 }
  place_of(@keys(), @scope.focus.rest_of(@scope.boards[place]))
}

// Its lane, or -1.
pub spec fn Plan.lane_at(self, place: Int) -> Int {
  opaque

  if not (0 <= place < @scope.boards.size)
      or not @scope.focus.condition.is_met_by(@scope.boards[place]) {
    return -1
  }

  place_of(@tokens, @scope.boards[place] & @scope.focus.squares)
}

pub spec fn Plan.weight(self, weights: [Weight], group: Int, lane: Int) -> Int {
  weight_at(weights, @place(group, lane))
}

// A plan with one lane is stepped as a sign change, one with two as a swap, and one with four as a
// split.
pub spec fn Plan.new_weight(self, weights: [Weight], group: Int, lane: Int) -> Int {
  if n == 1 { return -@weight(weights, group, lane) }
  if n == 2 { return @weight(weights, group, 1 - lane) }
  (@group_total(weights, group) >> 1) - @weight(weights, group, lane)
}

// One lane's weights, before the plan is stepped and after it.
pub spec fn Plan.lane(self, weights: [Weight], lane: Int) -> [Int] {
  opaque

  claim result.size == @keys().size
    and every group in 0..result.size { result[group] == @weight(weights, group, lane) }

  range_list(0, @keys().size).map(group => @weight(weights, group, lane))
}

pub spec fn Plan.new_lane(self, weights: [Weight], lane: Int) -> [Int] {
  opaque

  claim result.size == @keys().size
    and every group in 0..result.size { result[group] == @new_weight(weights, group, lane) }

  range_list(0, @keys().size).map(group => @new_weight(weights, group, lane))
}

pub spec fn Plan.group_total(self, weights: [Weight], group: Int) -> Int {
  @weight(weights, group, 0)
    + @weight(weights, group, 1)
    + @weight(weights, group, 2)
    + @weight(weights, group, 3)
}

// The first `done` groups have their new weights, and nothing else has changed.
pub spec fn Plan.is_stepped(self, done: Int, weights: [Weight], before: [Weight]) -> Bool {
  weights.size == @scope.boards.size
    and before.size == weights.size
    and every place, weight in weights {
      weight
        == if 0 <= @group_at(place) < done {
          @new_weight(before, @group_at(place), @lane_at(place))
        } else {
          before[place]
        }
    }
}

// Some of one family's groups. They begin at `from` in `groups`, and are the plan's from number
// `first` on.
pub spec data Stretch<n> {
  starts: [Place; n],
  rest: Board,
  from: Int,
  first: Int,
  size: Int,
  is_wide: Bool,
}

pub spec fn Plan.has(self, part: Stretch<n>) -> Bool {
  opaque

  claim if result {
    0 <= part.from
      and 0 <= part.size
      and part.from + part.size <= @groups.size
      and 0 <= part.first
      and part.first + part.size <= @keys().size
  }

  claim if result and part.is_wide { part.size % width == 0 }

  @lines_up(part.starts, part.rest, part.from, part.first, part.size)
    and (if part.is_wide { is_wide(@groups[part.from..part.from + part.size]) })
    and if part.is_wide or @is_complete {
      every at in part.from..part.from + part.size {
        every k in 0..n { @groups[at][k] >= 0 and part.starts[k] >= 0 }
      }
    }
}

pub spec fn Plan.stretch(self, number: Int) -> Stretch<n> {
  require 0 <= number < @families.size, @families[number].block < @blocks.size

  family = @families[number]
  block = @blocks[family.block]
  Stretch {
    starts: family.starts,
    rest: family.rest,
    from: block.from,
    first: @first(number),
    size: block.to - block.from,
    is_wide: block.is_wide,
  }
}

// In this lane, `size` groups from number `first` on have their boards side by side at `base`.
pub spec fn Plan.lies_at(self, lane: Int, first: Int, size: Int, base: Int) -> Bool {
  0 <= base
    and base + size <= @scope.boards.size
    and (every group in first..first + size { @place(group, lane) == base + group - first })
    and every place in 0..@scope.boards.size {
      if base <= place < base + size {
        @lane_at(place) == lane and @group_at(place) == first + place - base
      } else {
        not (@lane_at(place) == lane and first <= @group_at(place) < first + size)
      }
    }
}
