// How a look changes a model's totals.
part of model

// Each board has a token on a square or doesn't.
pub proof fn Model.total_by_square(self, goal: Goal, square: Square, measure: Measure) {
  (full, empty) =
    (goal.also(Goal.of_square(square, true)), goal.also(Goal.of_square(square, false)))
  claim @total(goal, measure) == @total(full, measure) + @total(empty, measure)

  prove every position: Board {
    @share(goal, measure, position)
      == @share(full, measure, position) + @share(empty, measure, position)
  } by {
    prove Int(goal.is_met_by(position))
      == Int(full.is_met_by(position)) + Int(empty.is_met_by(position))
  }

  all = all_boards()
  zeros = all.map(_ => 0)
  five_sums(
    all.map(position => @share(goal, measure, position)),
    all.map(position => @share(full, measure, position)),
    all.map(position => @share(empty, measure, position)),
    zeros,
    zeros,
    zeros,
  )
}

// If each board's share is so many times its share of another total, then so is the total.
proof fn Model.total_is_scaled(
  self,
  goal: Goal,
  measure: Measure,
  times: Int,
  other: Model,
  others: Goal,
  by: Measure,
) {
  require every position: Board {
    @share(goal, measure, position) == times * other.share(others, by, position)
  }

  claim @total(goal, measure) == times * other.total(others, by)

  sum_scaled(
    all_boards(),
    times,
    position => other.share(others, by, position),
    position => @share(goal, measure, position),
  )
}

proof fn one_weight(weight: Int, odd: Int, room: Shift) {
  require divides(odd, weight)

  (part, next) = (rescaled(weight, odd, 0), rescaled(weight, odd, room))
  claim weight == odd * part and next == part * (1 << room) and (next == 0) == (weight == 0)
  claim Measure.squared.of(weight) == odd * odd * Measure.squared.of(part)
  claim Measure.squared.of(next) == (1 << (2 * room)) * Measure.squared.of(part)
  claim Measure.present.of(next) == Measure.present.of(weight)
}

pub proof fn Model.totals_after_look(
  self,
  seen: Goal,
  odd: Int,
  twos: Int,
  room: Shift,
  goal: Goal,
) {
  require @has_factor(seen, odd, twos)

  (after, kept) = (@after_look(seen, odd, room), goal.also(seen))
  claim after.total(goal, :squared) == (@total(kept, :squared) / (odd * odd)) << (2 * room)
  claim after.total(goal, :present) == @total(kept, :present)

  divided = @after_look(seen, odd, 0)
  prove every position: Board {
    @share(kept, :squared, position) == odd * odd * divided.share(goal, :squared, position)
      and after.share(goal, :squared, position)
        == (1 << (2 * room)) * divided.share(goal, :squared, position)
      and after.share(goal, :present, position) == @share(kept, :present, position)
  } by {
    prove kept.is_met_by(position) == (goal.is_met_by(position) and seen.is_met_by(position))
    if seen.is_met_by(position) { one_weight(@weight(position), odd, room) }
  }

  @total_is_scaled(kept, :squared, odd * odd, divided, goal, :squared)
  after.total_is_scaled(goal, :squared, 1 << (2 * room), divided, goal, :squared)
  after.total_is_scaled(goal, :present, 1, self, kept, :present)
}

proof fn doubled(number: Int, twos: Int) {
  require 0 <= twos <= 61
  claim is_multiple(2 * number, twos + 1) == is_multiple(number, twos)
  claim if is_multiple(number, twos + 1) { number % 2 == 0 }
}

// An odd factor has no twos to give or take.
proof fn odd_times(odd: Int, number: Int, twos: Int) {
  require odd > 0, odd % 2 == 1, 0 <= twos <= 62
  decreases twos
  claim is_multiple(odd * number, twos) == is_multiple(number, twos)

  if twos > 0 {
    half = number >> 1
    if number % 2 == 0 {
      prove odd * number == 2 * (odd * half)
      odd_times(odd, half, twos - 1)
    }
  }
}

proof fn shifted_left(number: Int, twos: Int, room: Int) {
  require 0 <= twos, 0 <= room, twos + room <= 62
  decreases room
  claim is_multiple(number * (1 << room), twos + room) == is_multiple(number, twos)

  if room > 0 {
    shifted_left(number, twos, room - 1)
    doubled(number * (1 << (room - 1)), twos + room - 1)  // The last place adds one more two.
  }
}

pub proof fn Model.shift_after_look(self, seen: Goal, odd: Int, twos: Shift, room: Shift) {
  require @has_factor(seen, odd, twos), twos + room <= 60

  after = @after_look(seen, odd, room)
  claim after.has_multiples(twos + room) and not after.has_multiples(twos + room + 1)

  prove every position: Board {
    is_multiple(after.weight(position), twos + room)
      and if seen.is_met_by(position) {
        is_multiple(after.weight(position), twos + room + 1)
          == is_multiple(@weight(position), twos + 1)
      }
  } by {
    if seen.is_met_by(position) {
      part = rescaled(@weight(position), odd, 0)
      odd_times(odd, part, twos)
      odd_times(odd, part, twos + 1)
      shifted_left(part, twos, room)
      shifted_left(part, twos + 1, room)
    }
  }
}

// In lowest terms, the boards that agree keep their weights, but for one common factor.
pub spec fn Model.is_look_at(
  self,
  shift: Shift,
  before: Model,
  old_shift: Shift,
  seen: Goal,
  factor: Int,
) -> Bool {
  opaque

  factor > 0 and every position: Board {
    (@weight(position) >> shift) * factor
      == if seen.is_met_by(position) { before.weight(position) >> old_shift } else { 0 }
  }
}

proof fn shifted_back(number: Int, twos: Shift) { claim (number * (1 << twos)) >> twos == number }

proof fn in_lowest_terms(weight: Int, odd: Int, twos: Shift, room: Shift, old_shift: Shift) {
  require divides(odd, weight),
    odd % 2 == 1,
    is_multiple(weight, twos),
    old_shift <= twos,
    twos + room <= 60
  claim (rescaled(weight, odd, room) >> (twos + room)) * (odd << (twos - old_shift))
    == weight >> old_shift

  part = rescaled(weight, odd, 0)
  one_weight(weight, odd, room)
  odd_times(odd, part, twos)
  lowest = quotient(part, twos)
  shift_of_sum(twos, room)
  shift_of_sum(twos - old_shift, old_shift)
  shifted_back(lowest, twos + room)
  prove weight == lowest * (odd << (twos - old_shift)) * (1 << old_shift)
}

pub proof fn Model.look_in_lowest_terms(
  self,
  seen: Goal,
  odd: Int,
  twos: Shift,
  room: Shift,
  old_shift: Shift,
) {
  require @has_factor(seen, odd, twos), old_shift <= twos, twos + room <= 60

  (after, factor) = (@after_look(seen, odd, room), odd << (twos - old_shift))
  claim after.is_look_at(twos + room, self, old_shift, seen, factor)

  prove every position: Board {
    (after.weight(position) >> (twos + room)) * factor
      == if seen.is_met_by(position) { @weight(position) >> old_shift } else { 0 }
  } by {
    if seen.is_met_by(position) {
      in_lowest_terms(@weight(position), odd, twos, room, old_shift)
    }
  }
}
