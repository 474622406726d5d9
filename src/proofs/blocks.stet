// Why the runs' groups and the patterns' groups together make a sound plan.
part of plans

// The runs.

spec fn Groups.are_of_runs(self, listed: Layout, tokens: [Board; n], focus: Focus) -> Bool {
  high = ~low_mask(listed.cut)
  rises(@rests)
    and @places.size == @rests.size
    and (every rest in @rests { focus.on(high).is_rest(rest) and is_high(rest, listed.cut) })
    and every k in 0..n {
      is_lane(@places, @rests, k, listed.highs, focus.on(high), high_of(tokens[k], listed.cut))
    }
}

proof fn merged_runs<n>(
  runs: Groups<n>,
  lanes: [Lane; n],
  listed: Layout,
  tokens: [Board; n],
  focus: Focus,
) {
  high = ~low_mask(listed.cut)

  require are_tokens(tokens, focus), is_merge(runs.places, runs.rests, lanes)
  require every k in 0..n {
    lanes[k].is_dealt(listed.highs, focus.on(high), tokens[k] & high)
  }

  claim runs.are_of_runs(listed, tokens, focus)

  prove every number, key in listed.highs { key & ~high == 0 } by { listed.run_is(number) }
  prove every at, rest in runs.rests { focus.on(high).is_rest(rest) and rest & ~high == 0 } by {
    prove every k in 0..n {
      if runs.places[at][k] >= 0 { focus.on(high).is_rest(rest) and rest & ~high == 0 }
    } by {
      dealt_rest(lanes[k], listed.highs, focus.on(high), tokens[k] & high, rest, high)
    }
  }

  prove every k in 0..n {
    is_lane(runs.places, runs.rests, k, listed.highs, focus.on(high), tokens[k] & high)
  } by {
    merged_lane(runs.places, runs.rests, lanes, k, listed.highs, focus.on(high), tokens[k] & high)
  }
}

// The patterns of the runs that a family has.
spec fn patterns_at<n>(listed: Layout, rest: Board, tokens: [Board; n]) -> [Int; n] {
  opaque

  claim every k in 0..n {
    result[k] == listed.pattern_at(rest | high_of(tokens[k], listed.cut))
  }

  var patterns = [0; n]
  for k in 0..n {
    patterns[k] = listed.pattern_at(rest | high_of(tokens[k], listed.cut))
  }

  patterns
}

spec fn start_at(listed: Layout, high: Board) -> Int {
  if place_of(listed.highs, high) < 0 {
    missing
  } else {
    listed.runs[place_of(listed.highs, high)].start
  }
}

// The blocks.

// These are the groups among some patterns' boards.
spec fn is_block<n>(
  places: [[Place; n]],
  rests: [Board],
  patterns: [Int; n],
  listed: Layout,
  tokens: [Board; n],
  focus: Focus,
) -> Bool {
  opaque

  low = low_mask(listed.cut)
  rises(rests)
    and places.size == rests.size
    and (every rest in rests { focus.on(low).is_rest(rest) and is_low(rest, listed.cut) })
    and every k in 0..n {
      is_lane(
        places,
        rests,
        k,
        lows_of(listed.patterns, patterns[k]),
        focus.on(low),
        tokens[k] & low,
      )
    }
}

spec fn is_barren<n>(patterns: [Int; n], listed: Layout, tokens: [Board; n], focus: Focus) -> Bool {
  is_block(List<[Place; n]>(), List<Board>(), patterns, listed, tokens, focus)
}

spec fn places_rise<n>(groups: [[Place; n]]) -> Bool {
  every at in 1..groups.size {
    every k in 0..n { groups[at - 1][k] < groups[at][k] }
  }
}

proof fn merged_patterns<n>(
  places: [[Place; n]],
  rests: [Board],
  lanes: [Lane; n],
  patterns: [Int; n],
  listed: Layout,
  tokens: [Board; n],
  focus: Focus,
) {
  low = low_mask(listed.cut)

  require are_tokens(tokens, focus), is_merge(places, rests, lanes)
  require every k in 0..n {
    lanes[k].is_dealt(lows_of(listed.patterns, patterns[k]), focus.on(low), tokens[k] & low)
  }

  claim is_block(places, rests, patterns, listed, tokens, focus)
  claim if is_full(places) { places_rise(places) }

  prove every at, rest in rests { focus.on(low).is_rest(rest) and rest & ~low == 0 } by {
    prove every k in 0..n {
      if places[at][k] >= 0 { focus.on(low).is_rest(rest) and rest & ~low == 0 }
    } by {
      listed.has_pattern(patterns[k])
      dealt_rest(
        lanes[k],
        lows_of(listed.patterns, patterns[k]),
        focus.on(low),
        tokens[k] & low,
        rest,
        low,
      )
    }
  }

  prove every k in 0..n {
    is_lane(places, rests, k, lows_of(listed.patterns, patterns[k]), focus.on(low), tokens[k] & low)
  } by {
    merged_lane(
      places,
      rests,
      lanes,
      k,
      lows_of(listed.patterns, patterns[k]),
      focus.on(low),
      tokens[k] & low,
    )
  }

  if is_full(places) {
    prove every at in 1..places.size {
      every k in 0..n { places[at - 1][k] < places[at][k] }
    } by {
      listed.has_pattern(patterns[k])
      focus.keeps_order(rests[at - 1], rests[at], tokens[k] & low)
    }
  }
}

proof fn in_step_by_ends<n>(groups: [[Place; n]], at: Int) {
  require places_rise(groups), 0 <= at, at % width == 0, at + width <= groups.size
  require every k in 0..n { groups[at + width - 1][k] == groups[at][k] + width - 1 }
  claim every i in at..at + width { is_in_step(groups, i) }
}

// What a block's flags say of its groups is true.
spec fn Block.is_true_of<n>(self, groups: [[Place; n]], is_complete: Bool) -> Bool {
  @from <= @to <= groups.size
    and (if is_complete or @is_wide { is_full(groups[@from..@to]) })
    and if @is_wide { is_wide(groups[@from..@to]) }
}

spec fn Blocks.are_sound(self, listed: Layout, tokens: [Board; n], focus: Focus) -> Bool {
  @all.places.size == @all.rests.size
    and @sets.size == @blocks.size
    and every number, block in @blocks {
      block.is_true_of(@all.places, @is_complete)
        and is_block(
          @all.places[block.from..block.to],
          @all.rests[block.from..block.to],
          @sets[number],
          listed,
          tokens,
          focus,
        )
    }
}

spec fn Blocks.has(
  self,
  patterns: [Int; n],
  block: Int,
  listed: Layout,
  tokens: [Board; n],
  focus: Focus,
) -> Bool {
  if block == missing {
    is_barren(patterns, listed, tokens, focus)
  } else {
    0 <= block < @sets.size and @sets[block] == patterns
  }
}

// The families.

spec fn Blocks.has_family(
  self,
  family: Family<n>,
  listed: Layout,
  tokens: [Board; n],
  focus: Focus,
) -> Bool {
  family.block < @sets.size
    and @sets[family.block] == patterns_at(listed, family.rest, tokens)
    and focus.on(~low_mask(listed.cut)).is_rest(family.rest)
    and is_high(family.rest, listed.cut)
    and every k in 0..n {
      family.starts[k] == start_at(listed, family.rest | high_of(tokens[k], listed.cut))
    }
}

spec fn families_rise<n>(families: [Family<n>]) -> Bool {
  every j in 0..families.size {
    every i in 0..j { families[i].rest < families[j].rest }
  }
}

// A family's groups have the right rests and places.
spec fn Family.is_true_of(
  self,
  places: [[Place; n]],
  rests: [Board],
  tokens: [Board; n],
  scope: Scope,
) -> Bool {
  opaque

  places.size == rests.size
    and is_high(@rest, scope.cut)
    and @rest & scope.focus.squares == 0
    and every at, rest in rests {
      scope.focus.is_rest(@rest | rest) and every k in 0..n {
        max(@starts[k] + places[at][k], -1) == place_of(scope.boards, @rest | rest | tokens[k])
          and if places[at][k] >= 0 { @starts[k] >= 0 } else { places[at][k] == missing }
      }
    }
}

spec fn block_rests(blocks: [Block], rests: [Board], number: Int) -> [Board] {
  if blocks.get(number) is some(block) and block.from <= block.to <= rests.size {
    rests[block.from..block.to]
  } else {
    []
  }
}

pub spec fn Plan.rests_in(self, number: Int) -> [Board] { block_rests(@blocks, @rests, number) }

spec fn Plan.is_sound(self) -> Bool {
  is_plan(@tokens, @families, @blocks, @groups, @rests, @is_complete, @scope)
}

spec fn is_plan<n>(
  tokens: [Board; n],
  families: [Family<n>],
  blocks: [Block],
  groups: [[Place; n]],
  rests: [Board],
  is_complete: Bool,
  scope: Scope,
) -> Bool {
  opaque

  groups.size == rests.size
    and families_rise(families)
    and (every number, block in blocks {
      block.is_true_of(groups, is_complete) and are_rests(block_rests(blocks, rests, number), scope)
    })
    and (every family in families {
      family.block < blocks.size
        and family.is_true_of(
          groups[blocks[family.block].from..blocks[family.block].to],
          block_rests(blocks, rests, family.block),
          tokens,
          scope,
        )
    })
    and every k in 0..n {
      every position in scope.boards {
        if scope.focus.picks(position, tokens[k]) {
          has_rest(families, blocks, rests, scope.focus.rest_of(position), scope.cut)
        }
      }
    }
}

spec fn are_rests(rests: [Board], scope: Scope) -> Bool {
  opaque

  rises(rests)
    and every rest in rests { is_low(rest, scope.cut) and rest & scope.focus.squares == 0 }
}

spec fn has_rest<n>(
  families: [Family<n>],
  blocks: [Block],
  rests: [Board],
  rest: Board,
  cut: Cut,
) -> Bool {
  opaque

  any family in families {
    family.rest == high_of(rest, cut)
      and block_rests(blocks, rests, family.block).has(low_of(rest, cut))
  }
}

proof fn group_halves(focus: Focus, high: Board, low: Board, token: Board, cut: Cut) {
  require focus.on(~low_mask(cut)).is_rest(high), is_high(high, cut)
  require focus.on(low_mask(cut)).is_rest(low), is_low(low, cut)
  claim focus.is_rest(high | low)
  claim high_of(high | low | token, cut) == high | high_of(token, cut)
  claim low_of(high | low | token, cut) == low | (token & low_mask(cut))
}

proof fn picked_halves(focus: Focus, position: Board, token: Board, cut: Cut) {
  require focus.picks(position, token)

  (high, low) = (focus.on(~low_mask(cut)), focus.on(low_mask(cut)))
  rest = focus.rest_of(position)
  claim high.picks(high_of(position, cut), high_of(token, cut))
    and high.rest_of(high_of(position, cut)) == high_of(rest, cut)
  claim low.picks(low_of(position, cut), token & low_mask(cut))
    and low.rest_of(low_of(position, cut)) == low_of(rest, cut)
  claim high_of(rest, cut) | high_of(token, cut) == high_of(position, cut)
}

proof fn block_lane<n>(
  places: [[Place; n]],
  rests: [Board],
  patterns: [Int; n],
  listed: Layout,
  tokens: [Board; n],
  focus: Focus,
  k: Int,
) {
  require is_block(places, rests, patterns, listed, tokens, focus), 0 <= k < n

  low = low_mask(listed.cut)
  claim is_lane(
    places,
    rests,
    k,
    lows_of(listed.patterns, patterns[k]),
    focus.on(low),
    tokens[k] & low,
  )
  claim rises(rests)
    and every rest in rests { focus.on(low).is_rest(rest) and is_low(rest, listed.cut) }
}

proof fn Family.from_block(
  self,
  places: [[Place; n]],
  rests: [Board],
  listed: Layout,
  tokens: [Board; n],
  focus: Focus,
) {
  patterns = patterns_at(listed, @rest, tokens)

  require is_block(places, rests, patterns, listed, tokens, focus)
  require focus.on(~low_mask(listed.cut)).is_rest(@rest), is_high(@rest, listed.cut)
  require every k in 0..n {
    @starts[k] == start_at(listed, @rest | high_of(tokens[k], listed.cut))
  }

  claim @is_true_of(places, rests, tokens, Scope { boards: listed.boards, cut: listed.cut, focus })

  block_lane(places, rests, patterns, listed, tokens, focus, 0)
  prove every at, rest in rests {
    every k in 0..n {
      focus.is_rest(@rest | rest)
        and max(@starts[k] + places[at][k], -1) == place_of(listed.boards, @rest | rest | tokens[k])
        and if places[at][k] >= 0 { @starts[k] >= 0 } else { places[at][k] == missing }
    }
  } by {
    block_lane(places, rests, patterns, listed, tokens, focus, k)
    group_halves(focus, @rest, rest, tokens[k], listed.cut)
    listed.place_by_halves(@rest | rest | tokens[k])
  }
}

proof fn Blocks.find_rest(
  self,
  families: [Family<n>],
  runs: Groups<n>,
  listed: Layout,
  tokens: [Board; n],
  focus: Focus,
  k: Int,
  position: Board,
) {
  require @are_sound(listed, tokens, focus), runs.are_of_runs(listed, tokens, focus)
  require every family in families { @has_family(family, listed, tokens, focus) }
  require every rest in runs.rests {
    is_barren(patterns_at(listed, rest, tokens), listed, tokens, focus)
      or any family in families { family.rest == rest }
  }

  require 0 <= k < n, listed.boards.has(position), focus.picks(position, tokens[k])
  claim has_rest(families, @blocks, @all.rests, focus.rest_of(position), listed.cut)

  high = high_of(focus.rest_of(position), listed.cut)
  low = low_of(focus.rest_of(position), listed.cut)
  patterns = patterns_at(listed, high, tokens)
  picked_halves(focus, position, tokens[k], listed.cut)
  listed.place_by_halves(position)
  prove listed.highs.has(high_of(position, listed.cut))
    and lows_of(listed.patterns, patterns[k]).has(low_of(position, listed.cut))
  prove runs.rests.has(high)
  if is_barren(patterns, listed, tokens, focus) {
    block_lane(List<[Place; n]>(), List<Board>(), patterns, listed, tokens, focus, k)
  } else {
    prove every family in families {
      if family.rest == high { block_rests(@blocks, @all.rests, family.block).has(low) }
    } by {
      block = @blocks[family.block]
      block_lane(
        @all.places[block.from..block.to],
        @all.rests[block.from..block.to],
        patterns,
        listed,
        tokens,
        focus,
        k,
      )
    }
  }
}

proof fn Blocks.make_plan(
  self,
  families: [Family<n>],
  runs: Groups<n>,
  listed: Layout,
  tokens: [Board; n],
  focus: Focus,
) {
  require @are_sound(listed, tokens, focus),
    runs.are_of_runs(listed, tokens, focus),
    families_rise(families)
  require every family in families { @has_family(family, listed, tokens, focus) }
  require every rest in runs.rests {
    is_barren(patterns_at(listed, rest, tokens), listed, tokens, focus)
      or any family in families { family.rest == rest }
  }

  scope = Scope { boards: listed.boards, cut: listed.cut, focus }
  claim is_plan(tokens, families, @blocks, @all.places, @all.rests, @is_complete, scope)

  prove every family in families {
    family.is_true_of(
      @all.places[@blocks[family.block].from..@blocks[family.block].to],
      block_rests(@blocks, @all.rests, family.block),
      tokens,
      scope,
    )
  } by {
    block = @blocks[family.block]
    family.from_block(
      @all.places[block.from..block.to],
      @all.rests[block.from..block.to],
      listed,
      tokens,
      focus,
    )
  }

  prove every k in 0..n {
    every position in listed.boards {
      if focus.picks(position, tokens[k]) {
        has_rest(families, @blocks, @all.rests, focus.rest_of(position), listed.cut)
      }
    }
  } by {
    @find_rest(families, runs, listed, tokens, focus, k, position)
  }
}
