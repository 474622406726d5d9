// Why stepping each of a plan's groups makes the model's move.
part of plans

// No two groups share a place.
pub proof fn Plan.places_are(self) {
  claim every group in 0..@keys().size {
    every lane in 0..n {
      if @place(group, lane) >= 0 {
        @group_at(@place(group, lane)) == group and @lane_at(@place(group, lane)) == lane
      }
    }
  }

  claim every place in 0..@scope.boards.size {
    if @group_at(place) >= 0 { @place(@group_at(place), @lane_at(place)) == place }
  }

  prove every group in 0..@keys().size {
    every lane in 0..n {
      if @place(group, lane) >= 0 {
        @group_at(@place(group, lane)) == group and @lane_at(@place(group, lane)) == lane
      }
    }
  } by {
    @group_has_place(group, lane)
  }

  prove every place in 0..@scope.boards.size {
    if @group_at(place) >= 0 { @place(@group_at(place), @lane_at(place)) == place }
  } by {
    @place_has_group(place)
  }
}

proof fn Plan.group_has_place(self, group: Int, lane: Int) {
  place = @place(group, lane)

  require place >= 0

  claim @group_at(place) == group and @lane_at(place) == lane

  @keys_are()
  @scope.focus.putting_on(@keys()[group], @tokens[lane])
  order.place_is(@keys(), group)
}

proof fn Plan.place_has_group(self, place: Int) {
  require 0 <= place < @scope.boards.size

  position = @scope.boards[place]
  claim if @group_at(place) >= 0 { @place(@group_at(place), @lane_at(place)) == place }
  claim if @group_at(place) < 0 {
    every lane in 0..n { not @scope.focus.picks(position, @tokens[lane]) }
  }

  @keys_are()
  unfold @group_at(place)
  order.place_is(@scope.boards, place)
}

// Each place in a group is in one of its lanes.
pub proof fn Plan.places_fit(self) {
  claim @first(0) == 0
  claim every place in 0..@scope.boards.size {
    if @group_at(place) >= 0 { @group_at(place) < @keys().size and 0 <= @lane_at(place) < n }
  }
}

pub proof fn Plan.has_family(self, number: Int) {
  require 0 <= number < @families.size
  claim @families[number].block < @blocks.size and @has(@stretch(number))
  claim @first(number + 1) == @first(number) + @stretch(number).size

  @family_is(number)
}

pub proof fn Plan.has_part(self, whole: Stretch<n>, offset: Int, size: Int) {
  require @has(whole), 0 <= offset, 0 <= size, offset + size <= whole.size
  require if whole.is_wide { offset % width == 0 and size % width == 0 }

  part = Stretch<n> { ..whole, from: whole.from + offset, first: whole.first + offset, size }
  claim @has(part)

  if whole.is_wide {
    (all, few) =
      (@groups[whole.from..whole.from + whole.size], @groups[part.from..part.from + size])
    prove every at in 0..size { is_in_step(few, at) }
  }
}

// What a loop needs to know of a stretch's next group.
pub proof fn Plan.has_group(self, part: Stretch<n>, at: Int) {
  require @has(part), 0 <= at < part.size

  (group, places) = (part.first + at, @groups[part.from + at])
  claim @keys()[group] == part.rest | @rests[part.from + at]
    and part.rest & @rests[part.from + at] == 0
  claim every k in 0..n { max(part.starts[k] + places[k], -1) == @place(group, k) }
  claim every k in 0..n {
    if @is_complete { part.starts[k] >= 0 and places[k] >= 0 }
  }

  claim every k in 0..n {
    if @place(group, k) >= 0 { @lies_at(k, group, 1, part.starts[k] + places[k]) }
  }

  claim every place in 0..@scope.boards.size {
    if @group_at(place) == group {
      0 <= @lane_at(place) < n and @place(group, @lane_at(place)) == place
    }
  }

  @places_are()
}

// The same of the next `width` groups in a wide one.
pub proof fn Plan.has_vector(self, part: Stretch<n>, at: Int, lane: Int) {
  require @has(part), part.is_wide, 0 <= at < part.size, at % width == 0, 0 <= lane < n

  base = part.starts[lane] + @groups[part.from + at][lane]
  claim part.starts[lane] >= 0 and @lies_at(lane, part.first + at, width, base)

  unfold @has(part)
  first = part.first + at
  all = @groups[part.from..part.from + part.size]
  prove every group in first..first + width { @place(group, lane) == base + group - first } by {
    offset = group - part.first
    prove is_in_step(all, offset) and offset % width == offset - at
  }

  prove @place(first + width - 1, lane) == base + width - 1
  @side_by_side(lane, first, width, base)
}

proof fn Plan.side_by_side(self, lane: Int, first: Int, size: Int, base: Int) {
  require 0 <= base,
    base + size <= @scope.boards.size,
    every group in first..first + size { @place(group, lane) == base + group - first }
  claim @lies_at(lane, first, size, base)

  prove every place in base..base + size {
    @lane_at(place) == lane and @group_at(place) == first + place - base
  } by {
    @group_has_place(first + place - base, lane)
  }

  prove every place in 0..@scope.boards.size {
    if @lane_at(place) == lane and first <= @group_at(place) < first + size {
      base <= place < base + size
    }
  } by {
    @place_has_group(place)
  }
}

// A complete plan's boards are all listed.
pub proof fn Plan.lacks_none(self, number: Int) {
  require @is_complete, 0 <= number <= @families.size
  decreases number
  claim every group in 0..@first(number) {
    every lane in 0..n { @place(group, lane) >= 0 }
  }

  if number > 0 {
    @lacks_none(number - 1)
    @has_family(number - 1)
  }
}

// A group's weights, before a move and after it, are the model's.
pub proof fn Plan.group_in_model(self, move: Move, weights: [Weight], group: Int) {
  require @has_lanes_of(move), 0 <= group < @keys().size

  before = Model.of(@scope.boards, weights)
  claim every lane in 0..n {
    @new_weight(weights, group, lane) == before.after(move).weight(@keys()[group] | @tokens[lane])
  }

  claim if n == 4 {
    @group_total(weights, group) == before.group_total(move, @keys()[group])
  }

  @keys_are()
  before.group_after(move, @keys()[group])
  prove every lane in 0..n {
    @weight(weights, group, lane) == before.weight(@keys()[group] | token_of(move.squares, lane))
  }
}

// A group that the plan leaves out has no board in the list, so it has no weight before or after.
pub proof fn Plan.absent_group(self, move: Move, weights: [Weight], rest: Board) {
  require @has_lanes_of(move), @scope.focus.is_rest(rest), not @keys().has(rest)

  before = Model.of(@scope.boards, weights)
  claim every lane in 0..n {
    before.weight(rest | @tokens[lane]) == 0
      and before.after(move).weight(rest | @tokens[lane]) == 0
  }

  claim if n == 4 { before.group_total(move, rest) == 0 }

  @keys_are()
  before.group_after(move, rest)
  prove every lane in 0..n { before.weight(rest | token_of(move.squares, lane)) == 0 } by {
    @scope.focus.putting_on(rest, @tokens[lane])
  }
}

// A listed board has the model's new weight, once every group has been stepped.
pub proof fn Plan.listed_weights_follow(self, move: Move, weights: [Weight], before: [Weight]) {
  require @is_of(move), @is_stepped(@keys().size, weights, before)

  after = Model.of(@scope.boards, before).after(move)
  claim every place, position in @scope.boards { weights[place] == after.weight(position) }

  model.listed_weights(@scope.boards, before)
  prove every place, position in @scope.boards { weights[place] == after.weight(position) } by {
    @place_has_group(place)
    if @group_at(place) >= 0 {
      @group_in_model(move, before, @group_at(place))
    } else {
      model.acts_by_lanes(move, position)
    }
  }
}

// A board that isn't listed only gets a weight if one of the groups lacks it.
pub proof fn Plan.unlisted_weight(self, move: Move, before: [Weight], position: Board) {
  weight = Model.of(@scope.boards, before).after(move).weight(position)

  require @is_of(move), not @scope.boards.has(position), weight != 0

  group = place_of(@keys(), @scope.focus.rest_of(position))
  claim group >= 0 and any lane in 0..n {
    position == @keys()[group] | @tokens[lane]
      and @place(group, lane) < 0
      and @new_weight(before, group, lane) == weight
  }

  model.acts_by_lanes(move, position)
  unfold Model.of(@scope.boards, before).weight_after(move, position)
  prove move.acts_on(position)
  if group < 0 {
    @absent_group(move, before, @scope.focus.rest_of(position))
  } else {
    @group_in_model(move, before, group)
  }
}

pub proof fn Plan.makes_move(self, move: Move, weights: [Weight], before: [Weight]) {
  require @is_of(move), @is_complete, @is_stepped(@keys().size, weights, before)

  after = Model.of(@scope.boards, before).after(move)
  claim Model.of(@scope.boards, weights) == after

  @listed_weights_follow(move, weights, before)
  @lacks_none(@families.size)
  prove every position: Board { @scope.boards.has(position) or after.weight(position) == 0 } by {
    @unlisted_weight(move, before, position)
  }
}

// A sum over one of a plan's lanes is the model's.
pub proof fn Plan.lane_in_model(self, weights: [Weight], lane: Int, measure: Measure) {
  require 0 <= lane < n

  before = Model.of(@scope.boards, weights)
  claim measure.sum(@lane(weights, lane)) == before.lane_total(@scope.focus, @tokens[lane], measure)

  @keys_are()
  prove every rest: Board {
    @keys().has(rest) or not @scope.focus.is_rest(rest) or before.weight(rest | @tokens[lane]) == 0
  } by {
    @scope.focus.putting_on(rest, @tokens[lane])
  }

  before.lane_by_keys(@scope.focus, @tokens[lane], measure, @keys(), @lane(weights, lane))
}

pub proof fn Plan.new_lane_in_model(
  self,
  move: Move,
  weights: [Weight],
  lane: Int,
  measure: Measure,
) {
  require 0 <= lane < n, @has_lanes_of(move)

  after = Model.of(@scope.boards, weights).after(move)
  claim measure.sum(@new_lane(weights, lane))
    == after.lane_total(@scope.focus, @tokens[lane], measure)

  @keys_are()
  prove every rest: Board {
    @keys().has(rest) or not @scope.focus.is_rest(rest) or after.weight(rest | @tokens[lane]) == 0
  } by {
    @absent_group(move, weights, rest)
  }

  prove every group, key in @keys() {
    @new_lane(weights, lane)[group] == after.weight(key | @tokens[lane])
  } by {
    @group_in_model(move, weights, group)
  }

  after.lane_by_keys(@scope.focus, @tokens[lane], measure, @keys(), @new_lane(weights, lane))
}

pub proof fn Plan.boards_in_model(self, weights: [Weight], measure: Measure) {
  require n == 1, @scope.focus.squares == 0
  claim measure.sum(@lane(weights, 0))
    == Model.of(@scope.boards, weights).total(@scope.focus.condition, measure)

  @lane_in_model(weights, 0, measure)
  Model.of(@scope.boards, weights).lane_total_is(@scope.focus, 0, measure)
}
