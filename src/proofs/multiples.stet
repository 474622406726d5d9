// Facts about multiples of powers of two.
part of model

pub proof fn fewer_twos(weight: Int, twos: Int, fewer: Int) {
  require is_multiple(weight, twos), fewer <= twos <= 64
  decreases twos - fewer
  claim is_multiple(weight, fewer)

  if fewer < twos { fewer_twos(weight, twos - 1, fewer) }
}

pub spec fn fits(number: Int) -> Bool { Int.min_value() <= number <= Int.max_value() }

pub proof fn multiple_by_bits(number: Int, twos: Int) {
  require fits(number), 0 <= twos <= 62
  claim is_multiple(number, twos) == (number.trailing_zeros() >= twos)
}

pub proof fn either_bits(a: Int, b: Int, twos: Int) {
  require fits(a), fits(b), 0 <= twos <= 62
  claim fits(a | b) and is_multiple(a | b, twos) == (is_multiple(a, twos) and is_multiple(b, twos))

  multiple_by_bits(a, twos)
  multiple_by_bits(b, twos)
  multiple_by_bits(a | b, twos)
}

// A split takes at most one two out of a weight.
pub proof fn half_is_multiple(a: Int, b: Int, c: Int, d: Int, own: Int, twos: Int) {
  require 0 <= twos <= 62,
    is_multiple(a, twos),
    is_multiple(b, twos),
    is_multiple(c, twos),
    is_multiple(d, twos),
    is_multiple(own, twos)
  claim is_multiple(((a + b + c + d) >> 1) - own, max(twos - 1, 0))
}

pub spec fn quotient(number: Int, twos: Int) -> Int {
  opaque

  require 0 <= twos <= 62
  claim if is_multiple(number, twos) { number == result * (1 << twos) }

  number / (1 << twos)
}

// The bits have as many twos as the weight in these lanes that has the fewest.
pub spec fn Model.has_bits(self, move: Move, focus: Focus, bits: Int) -> Bool {
  opaque

  every twos in 0..=62 {
    is_multiple(bits, twos) == (@lanes_total(move, focus, :not_multiple(twos)) == 0)
  }
}

proof fn next_bit(weight: Int, twos: Shift) {
  require is_multiple(weight, twos)
  claim Measure.bit(twos).of(weight) == Measure.not_multiple(twos + 1).of(weight)
}

pub proof fn Model.has_fewer_twos(self, twos: Int, fewer: Int) {
  require @has_multiples(twos), fewer <= twos <= 64
  claim @has_multiples(fewer)
}

proof fn Model.split_takes_one_two(self, split: Move, twos: Int) {
  require split.kind == :split, 1 <= twos <= 62, @has_multiples(twos)
  claim @after(split).has_multiples(twos - 1)

  prove every position: Board { is_multiple(@after(split).weight(position), twos - 1) } by {
    (rest, squares) = (position & ~split.squares, split.squares)
    unfold @weight_after(split, position)
    half_is_multiple(
      @weight(rest | token_of(squares, 0)),
      @weight(rest | token_of(squares, 1)),
      @weight(rest | token_of(squares, 2)),
      @weight(rest | token_of(squares, 3)),
      @weight(position),
      twos,
    )
  }
}

// Which powers of two divide every weight, before a split and after it.
proof fn Model.twos_by_bits(self, split: Move, old_bits: Int, new_bits: Int, twos: Int) {
  after = @after(split)

  require fits(old_bits), fits(new_bits), 0 <= twos <= 62
  require @has_bits(split, split.focus(), old_bits), after.has_bits(split, split.focus(), new_bits)

  is_missed = @missed_total(split, anything, :not_multiple(twos)) > 0
  claim @has_multiples(twos) == (not is_missed and old_bits.trailing_zeros() >= twos)
  claim after.has_multiples(twos) == (not is_missed and new_bits.trailing_zeros() >= twos)

  unfold after.has_bits(split, split.focus(), new_bits)
  multiple_by_bits(old_bits, twos)
  multiple_by_bits(new_bits, twos)
  @whole_by_lanes(split, :not_multiple(twos))
  @multiples_by_total(twos)
}

// The twos that every weight has after a split can only be one more or one fewer than before, since
// the inverse has to put them back.
pub proof fn Model.shift_after(self, split: Move, old_bits: Int, new_bits: Int, shift: Shift) {
  after = @after(split)

  require split.kind == :split,
    @allows(split),
    @has_multiples(shift),
    not @has_multiples(shift + 1),
    fits(old_bits),
    fits(new_bits)
  require @has_bits(split, split.focus(), old_bits), after.has_bits(split, split.focus(), new_bits)

  lowest = new_bits.trailing_zeros()
  next = if lowest <= shift {
    lowest
  } else if old_bits.trailing_zeros() > shift or @missed_total(split, anything, :bit(shift)) > 0 {
    shift
  } else {
    shift + 1
  }

  claim after.has_multiples(next) and not after.has_multiples(next + 1)

  @twos_by_bits(split, old_bits, new_bits, shift)
  @twos_by_bits(split, old_bits, new_bits, shift + 1)
  if lowest <= shift {
    @has_fewer_twos(shift, lowest)
    @twos_by_bits(split, old_bits, new_bits, lowest + 1)
  } else {
    @misses_next_bit(split, shift)
    @move_undoes_itself(split)
    if after.has_multiples(shift + 2) { after.split_takes_one_two(split, shift + 2) }
  }
}

proof fn Model.misses_next_bit(self, split: Move, shift: Shift) {
  require @has_multiples(shift)
  claim (@missed_total(split, anything, :bit(shift)) == 0)
    == (@missed_total(split, anything, :not_multiple(shift + 1)) == 0)

  prove every position: Board {
    @share(anything, :bit(shift), position) == @share(anything, :not_multiple(shift + 1), position)
  } by {
    next_bit(@weight(position), shift)
  }
}

pub proof fn reduced_weight(weight: Int, shift: Shift) {
  require is_multiple(weight, shift)
  claim (weight >> shift == 0) == (weight == 0)
    and (Measure.reduced(shift).of(weight) == 0) == (weight == 0)
  claim Measure.squared.of(weight) == (1 << (2 * shift)) * Measure.reduced(shift).of(weight)
}

pub proof fn Model.reduced_weights(self, shift: Shift) {
  require @has_multiples(shift)
  claim every position: Board {
    (@weight(position) >> shift == 0) == (@weight(position) == 0)
  }
}

pub proof fn Model.reduced_total(self, goal: Goal, shift: Shift) {
  require @has_multiples(shift)
  claim @total(goal, :squared) == (1 << (2 * shift)) * @total(goal, :reduced(shift))
  claim @total(goal, :squared) >> (2 * shift) == @total(goal, :reduced(shift))

  prove every position: Board {
    @share(goal, :squared, position) == (1 << (2 * shift)) * @share(goal, :reduced(shift), position)
  } by {
    reduced_weight(@weight(position), shift)
  }

  @total_is_scaled(goal, :squared, 1 << (2 * shift), self, goal, :reduced(shift))
}

// A goal's total is the whole just when every board that has a weight meets it.
pub proof fn Model.is_whole(self, goal: Goal, shift: Shift) {
  require @has_multiples(shift)

  measure = Measure.reduced(shift)
  claim (@total(goal, measure) == @total(anything, measure))
    == every position: Board { @weight(position) == 0 or goal.is_met_by(position) }

  prove every position: Board {
    (@share(anything, measure, position) - @share(goal, measure, position) == 0)
      == (@weight(position) == 0 or goal.is_met_by(position))
  }
}

// Weights that are all even can't overflow.
pub proof fn Model.allows_when_even(self, move: Move, shift: Shift) {
  require @has_multiples(shift), shift > 0
  claim @allows(move)

  prove every position: Board { @weight(position) % 2 == 0 }
}

proof fn doubled_in_lowest_terms(weight: Int, old_shift: Shift, shift: Shift) {
  require is_multiple(weight, shift), shift + 1 >= old_shift
  claim (weight >> shift) * (1 << (shift + 1 - old_shift)) == (2 * weight) >> old_shift

  shift_of_sum(shift + 1 - old_shift, old_shift)
}

proof fn less_twice(total: Int, own: Int, shift: Shift) {
  require is_multiple(own, shift)
  claim (2 * own) >> shift == 2 * (own >> shift)
  claim (total - 2 * own) >> shift == (total >> shift) - 2 * (own >> shift)
}

// A split stores half of each sum, so its factor is 2, times 2 for each place that the shift gains.
pub proof fn Model.split_in_lowest_terms(self, split: Move, old_shift: Shift, shift: Shift) {
  after = @after(split)

  require split.kind == :split, @allows(split), shift + 1 >= old_shift
  require @has_multiples(old_shift), after.has_multiples(shift)

  claim every position: Board {
    (after.weight(position) >> shift) * (1 << (shift + 1 - old_shift))
      == @history_sum(old_shift, split, position)
  } by {
    unfold @weight_after(split, position)
    unfold @allows(split)
    acts_by_lanes(split, position)
    doubled_in_lowest_terms(after.weight(position), old_shift, shift)
    less_twice(@group_total(split, position & ~split.squares), @weight(position), old_shift)
  }
}

pub proof fn Model.keeps_lowest_terms(self, move: Move, shift: Shift) {
  require move.kind != :split, @has_multiples(shift)
  claim every position: Board {
    @after(move).weight(position) >> shift == @history_sum(shift, move, position)
  }
}
