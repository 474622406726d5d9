// Why the sums that are worked out a batch at a time are the model's.
part of sums

proof fn digits_square(weights: [Weight]) {
  decreases weights.size
  claim Measure.squared.sum(weights)
    == weights.sum(weight => high_digit(weight) * high_digit(weight)) * (1 << 60)
      + weights.sum(weight => high_digit(weight) * low_digit(weight)) * (1 << 31)
      + weights.sum(weight => low_digit(weight) * low_digit(weight))

  if weights.size > 0 {
    last = weights.size - 1
    digits_square(weights[..last])
    digit_square(weights[last])
    prove weights == weights[..last] + [weights[last]]
  }
}

proof fn digit_square(weight: Weight) {
  (high, low) = (high_digit(weight), low_digit(weight))
  claim Measure.squared.of(weight) == high * high * (1 << 60) + high * low * (1 << 31) + low * low

  prove weight == high * (1 << 30) + low
  unfold Measure.squared.of(weight)
}

proof fn no_low_digit(weight: Weight, shift: Shift) {
  require is_multiple(weight, shift), shift >= digit_bits
  claim low_digit(weight) == 0

  model.fewer_twos(weight, shift, digit_bits)
  unfold is_multiple(weight, digit_bits)
}

// A row that's been loaded takes a lane's sum that much further.
proof fn row_is_loaded<n>(
  row: [Weight],
  size: Int,
  plan: Plan<n>,
  weights: [Weight],
  start: Int,
  lane: Int,
  shift: Shift,
) {
  require 0 <= start,
    0 <= size,
    start + size <= plan.keys().size,
    is_loaded(row, size, plan, weights, start, lane),
    are_multiples(weights, shift)
  claim are_multiples(row[..size], shift)
    and plan.lane(weights, lane)[start..start + size] == row[..size]

  prove is_multiple(0, shift)
  prove every at in 0..size { is_multiple(row[at], shift) } by {
    prove row[at] == plan.weight(weights, start + at, lane)
  }
}

proof fn sum_goes_on(measure: Measure, all: [Int], start: Int, end: Int) {
  require 0 <= start <= end <= all.size
  claim measure.sum(all[..end]) == measure.sum(all[..start]) + measure.sum(all[start..end])

  prove all[..end] == all[..start] + all[start..end]
}
