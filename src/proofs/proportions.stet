// Why weights that are in proportion give the same chances, and stay in proportion.
part of model

pub spec data Ratio { mine: Int, theirs: Int }

// They're equal, once each side's weights are multiplied by its own number.
spec fn Model.has_ratio(self, other: Model, ratio: Ratio) -> Bool {
  opaque

  ratio.mine > 0 and ratio.theirs > 0 and every position: Board {
    @weight(position) * ratio.mine == other.weight(position) * ratio.theirs
  }
}

pub spec fn Model.is_like(self, other: Model) -> Bool {
  opaque

  any ratio: Ratio { @has_ratio(other, ratio) }
}

pub proof fn Model.is_like_by(self, other: Model, ratio: Ratio) {
  require ratio.mine > 0, ratio.theirs > 0
  require every position: Board {
    @weight(position) * ratio.mine == other.weight(position) * ratio.theirs
  }

  claim @has_ratio(other, ratio) and @is_like(other)
}

proof fn Model.totals_in_ratio(self, other: Model, ratio: Ratio, goal: Goal) {
  require @has_ratio(other, ratio)

  (x, y) = (ratio.mine * ratio.mine, ratio.theirs * ratio.theirs)
  claim x * @total(goal, :squared) == y * other.total(goal, :squared) and x > 0 and y > 0

  sum_scaled(
    all_boards(),
    y,
    position => other.share(goal, :squared, position),
    position => x * @share(goal, :squared, position),
  )
}

proof fn same_fraction(x: Int, y: Int, part: Int, whole: Int, other_part: Int, other_whole: Int) {
  require x > 0, y > 0, other_whole > 0, x * part == y * other_part, x * whole == y * other_whole
  claim whole > 0 and part * other_whole == whole * other_part
}

// Each goal has the same chance in both.
pub proof fn Model.same_chances(self, stored: Model, shift: Shift, goal: Goal) {
  require @is_like(stored), stored.has_multiples(shift), stored.total(anything, :reduced(shift)) > 0

  (part, whole) = (stored.total(goal, :reduced(shift)), stored.total(anything, :reduced(shift)))
  claim @total(anything, :squared) > 0
    and @total(goal, :squared) * whole == @total(anything, :squared) * part

  stored.reduced_total(goal, shift)
  stored.reduced_total(anything, shift)
  prove every ratio: Ratio {
    if @has_ratio(stored, ratio) {
      @total(anything, :squared) > 0
        and @total(goal, :squared) * whole == @total(anything, :squared) * part
    }
  } by {
    @totals_in_ratio(stored, ratio, goal)
    same_fraction(
      ratio.mine * ratio.mine,
      ratio.theirs * ratio.theirs * (1 << (2 * shift)),
      @total(goal, :squared),
      @total(anything, :squared),
      part,
      whole,
    )
  }
}

// A move's sums are the weights that it stores, or twice those for a split.
proof fn Model.sum_is_stored(self, move: Move, position: Board) {
  require @allows(move)
  claim @history_sum(0, move, position)
    == (if move.kind == :split { 2 } else { 1 }) * @after(move).weight(position)

  acts_by_lanes(move, position)
}

proof fn Model.sums_in_ratio(self, other: Model, ratio: Ratio, move: Move, position: Board) {
  require @has_ratio(other, ratio)
  claim @history_sum(0, move, position) * ratio.mine
    == other.history_sum(0, move, position) * ratio.theirs

  unfold @has_ratio(other, ratio)
  rest = position & ~move.squares
  prove @group_total(move, rest) * ratio.mine == other.group_total(move, rest) * ratio.theirs
}

pub proof fn Model.is_like_after(self, stored: Model, move: Move) {
  require @is_like(stored), stored.allows(move)

  times = if move.kind == :split { 2 } else { 1 }
  claim @summed(move).is_like(stored.after(move))
    and @summed(move).total(anything, :squared) == times * times * @total(anything, :squared)

  stored.move_keeps_chances(move, anything)
  prove every ratio: Ratio {
    if @has_ratio(stored, ratio) {
      @summed(move).is_like(stored.after(move))
        and @summed(move).total(anything, :squared) == times * times * @total(anything, :squared)
    }
  } by {
    next = Ratio { ..ratio, theirs: times * ratio.theirs }
    unfold @has_ratio(stored, ratio)
    prove every position: Board {
      @summed(move).weight(position) * next.mine
        == stored.after(move).weight(position) * next.theirs
    } by {
      @sums_in_ratio(stored, ratio, move, position)
      stored.sum_is_stored(move, position)
    }

    @summed(move).is_like_by(stored.after(move), next)
    @summed(move).totals_in_ratio(stored.after(move), next, anything)
  }
}

pub proof fn Model.is_like_after_look(
  self,
  was: Model,
  was_shift: Shift,
  now: Model,
  now_shift: Shift,
  seen: Goal,
  factor: Int,
) {
  require @is_like(was), was.has_multiples(was_shift), now.has_multiples(now_shift), factor > 0
  require every position: Board {
    (now.weight(position) >> now_shift) * factor
      == if seen.is_met_by(position) { was.weight(position) >> was_shift } else { 0 }
  }

  claim @agreeing(seen).is_like(now)

  was.shifts_back(was_shift)
  now.shifts_back(now_shift)
  prove every ratio: Ratio {
    if @has_ratio(was, ratio) { @agreeing(seen).is_like(now) }
  } by {
    next = Ratio {
      mine: ratio.mine * (1 << now_shift),
      theirs: ratio.theirs * (1 << was_shift) * factor,
    }

    @agreeing(seen).is_like_by(now, next)
  }
}

pub proof fn Model.shifts_back(self, shift: Shift) {
  require @has_multiples(shift)
  claim every position: Board {
    @weight(position) == (@weight(position) >> shift) * (1 << shift)
  }
}

pub proof fn Model.agreeing_total(self, seen: Goal) {
  claim @agreeing(seen).total(anything, :squared) == @total(seen, :squared)
}

pub proof fn starting_total(start: Board) {
  claim Model.starting(start).total(anything, :squared) == 1

  Model.starting(start).total_by_keys(anything, :squared, [start])
}
