// Facts about multiples of powers of two.
part of model

pub proof fn fewer_twos(weight: Int, twos: Int, fewer: Int) {
  require is_multiple(weight, twos), fewer <= twos <= 64
  decreases twos - fewer
  claim is_multiple(weight, fewer)

  if fewer < twos {
    prove is_multiple(weight, twos - 1) by {
      unfold is_multiple(weight, twos)
      unfold is_multiple(weight, twos - 1)
      if twos > 1 { cases twos }
    }

    fewer_twos(weight, twos - 1, fewer)
  }
}

pub spec fn fits(number: Int) -> Bool { Int.min_value() <= number <= Int.max_value() }

pub proof fn multiple_by_bits(number: Int, twos: Int) {
  require fits(number), 0 <= twos <= 62
  claim is_multiple(number, twos) == (number.trailing_zeros() >= twos)

  unfold is_multiple(number, twos)
  cases twos
}

pub proof fn either_bits(a: Int, b: Int, twos: Int) {
  require fits(a), fits(b), 0 <= twos <= 62
  claim fits(a | b) and is_multiple(a | b, twos) == (is_multiple(a, twos) and is_multiple(b, twos))

  multiple_by_bits(a, twos)
  multiple_by_bits(b, twos)
  multiple_by_bits(a | b, twos)
}

// A split takes at most one two out of a weight.
pub proof fn half_is_multiple(a: Int, b: Int, c: Int, d: Int, own: Int, twos: Int) {
  require 0 <= twos <= 62,
    is_multiple(a, twos),
    is_multiple(b, twos),
    is_multiple(c, twos),
    is_multiple(d, twos),
    is_multiple(own, twos)
  claim is_multiple(((a + b + c + d) >> 1) - own, max(twos - 1, 0))

  unfold is_multiple(((a + b + c + d) >> 1) - own, max(twos - 1, 0))
  if twos > 1 {
    unit = 1 << (twos - 1)
    prove 1 << twos == 2 * unit
    (p, q, r, s, t) = (
      quotient(a, twos),
      quotient(b, twos),
      quotient(c, twos),
      quotient(d, twos),
      quotient(own, twos),
    )
    prove a + b + c + d == 2 * ((p + q + r + s) * unit)
    prove ((a + b + c + d) >> 1) - own == (p + q + r + s - 2 * t) * unit
    product_is_multiple(p + q + r + s - 2 * t, twos - 1)
  }
}

pub spec fn quotient(number: Int, twos: Int) -> Int {
  opaque

  require 0 <= twos <= 62
  claim if is_multiple(number, twos) { number == result * (1 << twos) }

  number / (1 << twos)
}

pub proof fn product_is_multiple(factor: Int, twos: Int) {
  require 0 <= twos <= 62
  claim is_multiple(factor * (1 << twos), twos)

  unfold is_multiple(factor * (1 << twos), twos)
  cases twos
}
