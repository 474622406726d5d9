// What a sound plan tells the code that reads it.
part of plans

proof fn Plan.block_is(self, number: Int) {
  require 0 <= number < @blocks.size

  block = @blocks[number]
  claim block.is_true_of(@groups, @is_complete) and is_pattern(@rests_in(number), @scope.cut)
  claim every at in block.from..block.to {
    is_low(@rests[at], @scope.cut)
      and @rests[at] & @scope.focus.squares == 0
      and (at + 1 == block.to or @rests[at] < @rests[at + 1])
  }
}

proof fn Plan.keys_grow(self, number: Int, later: Int) {
  require 0 <= number <= later <= @families.size
  decreases later
  claim @first(number) <= @first(later)
    and @keys_before(later)[..@first(number)] == @keys_before(number)

  if number < later { @keys_grow(number, later - 1) }
}

// The plan's groups from `from` on are number `first` on among all its families', for this many.
pub spec fn Plan.lines_up(
  self,
  starts: [Place; n],
  rest: Board,
  from: Int,
  first: Int,
  size: Int,
) -> Bool {
  0 <= from
    and 0 <= size
    and from + size <= @groups.size
    and 0 <= first
    and first + size <= @keys().size
    and every at in from..from + size {
      @keys()[first + at - from] == rest | @rests[at]
        and rest & @rests[at] == 0
        and every k in 0..n {
          max(starts[k] + @groups[at][k], -1) == @place(first + at - from, k)
        }
    }
}

pub proof fn Plan.family_is(self, number: Int) {
  require 0 <= number < @families.size

  family = @families[number]
  block = @blocks[family.block]
  claim family.block < @blocks.size and block.from <= block.to <= @groups.size
  claim @first(number + 1) == @first(number) + block.to - block.from and @first(0) == 0
  claim @lines_up(family.starts, family.rest, block.from, @first(number), block.to - block.from)
  claim if block.is_wide { is_wide(@groups[block.from..block.to]) }
  claim if block.is_wide or @is_complete {
    every at in block.from..block.to {
      every k in 0..n { @groups[at][k] >= 0 and family.starts[k] >= 0 }
    }
  }

  @family_in_plan(number)
  @keys_grow(number + 1, @families.size)
}

proof fn Plan.family_in_plan(self, number: Int) {
  require 0 <= number < @families.size

  family = @families[number]
  block = @blocks[family.block]
  claim family.block < @blocks.size and block.is_true_of(@groups, @is_complete)
  claim family.is_true_of(@groups[block.from..block.to], @rests_in(family.block), @tokens, @scope)
  claim is_high(family.rest, @scope.cut) and family.rest & @scope.focus.squares == 0
  claim is_pattern(@rests_in(family.block), @scope.cut)
  claim every at in block.from..block.to { is_low(@rests[at], @scope.cut) }
  claim number + 1 == @families.size or family.rest < @families[number + 1].rest
}

proof fn Plan.keys_rise(self, number: Int) {
  require 0 <= number <= @families.size
  decreases number

  keys = @keys_before(number)
  claim rises(keys) and every key in keys { @scope.focus.is_rest(key) }
  claim every key in keys {
    number == @families.size or high_of(key, @scope.cut) < @families[number].rest
  }

  unfold @keys_before(number)
  if number > 0 {
    family = @families[number - 1]
    (earlier, added) = (@keys_before(number - 1), joined(family.rest, @rests_in(family.block)))
    @keys_rise(number - 1)
    layout.run_rises(family.rest, @rests_in(family.block), @scope.cut)

    prove every a in earlier {
      every b in added { a < b }
    } by {
      layout.highs_keep_order(a, b, @scope.cut)
    }
  }
}

proof fn Plan.has_key(self, number: Int, rest: Board) {
  require 0 <= number < @families.size, @families[number].rest == high_of(rest, @scope.cut)
  require @rests_in(@families[number].block).has(low_of(rest, @scope.cut))
  claim @keys().has(rest)

  layout.halves_join(rest, @scope.cut)
  @keys_grow(number + 1, @families.size)
}

// A plan has each group once, and leaves out no board that its focus picks.
pub proof fn Plan.keys_are(self) {
  focus = @scope.focus
  claim rises(@keys()) and @first(0) == 0 and every key in @keys() { focus.is_rest(key) }
  claim every k in 0..n {
    every position in @scope.boards {
      if focus.picks(position, @tokens[k]) { @keys().has(focus.rest_of(position)) }
    }
  }

  @keys_rise(@families.size)
  prove every k in 0..n {
    every position in @scope.boards {
      if focus.picks(position, @tokens[k]) { @keys().has(focus.rest_of(position)) }
    }
  } by {
    rest = focus.rest_of(position)
    prove has_rest(@families, @blocks, @rests, rest, @scope.cut)
    prove every number, family in @families {
      if family.rest == high_of(rest, @scope.cut)
          and @rests_in(family.block).has(low_of(rest, @scope.cut)) {
        @keys().has(rest)
      }
    } by {
      @has_key(number, rest)
    }
  }
}

// The boards that are missing.

spec fn Plan.lacks(self, number: Int, lane: Int, lows: [Board]) -> Bool {
  0 <= number < @blocks.size
    and 0 <= lane < n
    and @blocks[number].to <= @groups.size
    and every low in lows {
      any at in @blocks[number].from..@blocks[number].to {
        @groups[at][lane] == missing and low == @rests[at] | low_of(@tokens[lane], @scope.cut)
      }
    }
}

proof fn token_halves(focus: Focus, high: Board, low: Board, token: Board, cut: Cut) {
  require high & focus.squares == 0, low & focus.squares == 0, focus.has_token(token)
  claim (high | high_of(token, cut)) | (low | low_of(token, cut)) == high | low | token
  claim (high | low | token) & focus.squares == token
}

proof fn Plan.family_lacks(self, number: Int, lane: Int, lows: [Board]) {
  require 0 <= number < @families.size, @lacks(@families[number].block, lane, lows)

  family = @families[number]
  token = @tokens[lane]
  high = family.rest | high_of(token, @scope.cut)
  claim is_high(high, @scope.cut)
  claim number + 1 == @families.size
    or high < @families[number + 1].rest | high_of(token, @scope.cut)
  claim every position in joined(high, lows) {
    position & @scope.focus.squares == token and not @scope.boards.has(position)
  }

  block = @blocks[family.block]
  @family_in_plan(number)
  @block_is(family.block)
  if number + 1 < @families.size {
    @scope.focus.keeps_order(family.rest, @families[number + 1].rest, high_of(token, @scope.cut))
  }

  prove every at in block.from..block.to {
    position = high | (@rests[at] | low_of(token, @scope.cut))
    if @groups[at][lane] == missing {
      position & @scope.focus.squares == token and not @scope.boards.has(position)
    }
  } by {
    token_halves(@scope.focus, family.rest, @rests[at], token, @scope.cut)
  }
}
