// The inner loops that read weights, to find what a turn will do to the odds before it's made.
//
// These take weights as they're stored, so their squares add up to at most 2^120, and the lowest
// `shift` bits of each are 0.
import ./board { Board, square_count }
import ./branches { Shift, Weight, mix }
import ./plans { Plan, width }

// Groups are copied into batches of this many, with a row for each lane, so that the loops over
// them can use vectors however the boards are laid out.
const batch_size = 256

type Batch<n> = [[Weight; batch_size]; n]
type Filled = Int where 0 <= it <= batch_size

inline fn each_batch<n>(plan: Plan<n>, weights: [Weight], visit: fn(edit Batch<n>, Filled)) {
  var batch: Batch<n> = [[0; batch_size]; n], filled: Filled = 0
  for family in plan.families {
    block = plan.blocks[family.block]
    var from = block.from
    while from < block.to {
      size = min(block.to - from, (batch_size - filled) / width * width)
      groups = plan.groups[from..][..size]
      if block.is_wide {
        for k in 0..n {
          run = weights[family.starts[k]..]
          edit row = batch[k][filled..][..size]
          for at in 0..size by width { row[at..][..width].copy_from(run[groups[at][k]..][..width]) }
        }
      } else if plan.is_complete {
        for at in 0..size {
          for k in 0..n {
            batch[k][filled + at] = weights[family.starts[k] + groups[at][k]]
          }
        }
      } else {
        for at in 0..size {
          // A board that's missing has a negative place, and no weight.
          for k in 0..n {
            batch[k][filled + at] = weights.get(family.starts[k] + groups[at][k]) else 0
          }
        }
      }

      from += size
      filled += size
      if filled > batch_size - width {
        visit(edit batch, filled)
        filled = 0
      }
    }
  }

  visit(edit batch, filled)
}

// Vectors have no 128-bit products, so each weight is taken as two digits of this many bits. Until
// the scale passes 2^60, the low digits are all 0.
const digit_bits = 30

type Digit = Int where -(1 << digit_bits) <= it <= 1 << digit_bits

inline fn high_digit(weight: Weight) -> Digit { weight >> digit_bits }

inline fn low_digit(weight: Weight) -> Digit { weight & ((1 << digit_bits) - 1) }

inline fn squared_sum(weights: [Weight], shift: Shift) -> i128 {
  require weights.size <= batch_size

  highs = product_sum(weights, high_digit, high_digit) << (2 * digit_bits)
  if shift >= digit_bits { return highs }
  highs
    + (product_sum(weights, high_digit, low_digit) << (digit_bits + 1))
    + product_sum(weights, low_digit, low_digit)
}

// Each product's last 8 bits are added up separately, so that a batch's sums fit an Int.
inline fn product_sum(
  weights: [Weight],
  left: fn(Weight) -> Digit,
  right: fn(Weight) -> Digit,
) -> i128 {
  require weights.size <= batch_size

  var upper = 0, lower = 0
  for at, weight in weights {
    invariant -at * (1 << 52) <= upper <= at * (1 << 52), 0 <= lower <= at * 255

    product = left(weight) * right(weight)
    upper += product >> 8
    lower += product & 255
  }

  (i128(upper) << 8) + lower
}

// The sum of the squared weights in each of the plan's lanes.
pub simd fn of_lanes<n>(plan: Plan<n>, weights: [Weight], shift: Shift) -> [i128; n] {
  var sums = [i128(0); n]
  each_batch(plan, weights, (edit batch, filled) => {
    for k in 0..n { sums[k] += squared_sum(batch[k][..filled], shift) }
  })

  sums
}

// What a split would do. `before` and `after` are each lane's sum of squared weights, and `bits`
// has every bit that's set in a new weight. If some group's total is odd, its new weights aren't
// whole, and the rest means nothing.
pub data Interference {
  before: [i128; 4] = [0; 4],
  after: [i128; 4] = [0; 4],
  added_boards: Int = 0,
  canceled_boards: Int = 0,
  bits: Int = 0,
  has_odd_total: Bool = false,
}

pub simd fn of_split(plan: Plan<4>, weights: [Weight], shift: Shift) -> Interference {
  var found = Interference {}
  each_batch(plan, weights, (edit batch, filled) => {
    for k in 0..4 { found.before[k] += squared_sum(batch[k][..filled], shift) }

    var zeros_before = 0, zeros_after = 0, empty_groups = 0, bits = 0, totals = 0
    for at in 0..filled {
      (a, b, c, d) = (batch[0][at], batch[1][at], batch[2][at], batch[3][at])
      (p, q, r, s) = mix(a, b, c, d)
      zeros_before += Int(a == 0) + Int(b == 0) + Int(c == 0) + Int(d == 0)
      zeros_after += Int(p == 0) + Int(q == 0) + Int(r == 0) + Int(s == 0)
      empty_groups += Int(a | b | c | d == 0)
      bits |= p | q | r | s
      totals |= a ^ b ^ c ^ d
      (batch[0][at], batch[1][at], batch[2][at]) = (p, q, r)
    }

    for k in 0..3 {
      found.after[k] += squared_sum(batch[k][..filled], max(shift - 1, 0))
    }

    found.added_boards += zeros_before - zeros_after
    found.canceled_boards += zeros_after - 4 * empty_groups
    found.bits |= bits
    if totals & 1 == 1 { found.has_odd_total = true }
  })

  // A split keeps each group's chance.
  found.after[3] = found.before.sum() - found.after[..3].sum()
  found
}

// Whether some weight that the plan leaves out has this bit set.
pub simd fn misses_bit(plan: Plan<4>, weights: [Weight], bit: Shift) -> Bool {
  var inside = 0
  each_batch(plan, weights, (edit batch, filled) => {
    for k in 0..4 { inside += count_bit(batch[k][..filled], bit) }
  })

  inside == 0 or count_bit(weights, bit) > inside
}

inline fn count_bit(weights: [Weight], bit: Shift) -> Int {
  var count = 0
  for weight in weights { count += (weight >> bit) & 1 }
  count
}

// Some of the boards: how many have a weight, and the sum of their squared weights, both in all and
// for each square that has a token. `bits` has every bit that's set in a weight.
pub data Survey {
  count: Int = 0,
  whole: i128 = 0,
  parts: [i128; square_count] = [0; square_count],
  bits: Int = 0,
}

// The runs that share a pattern are added up entry by entry, and only then square by square.
pub fn of_boards(plan: Plan<1>, weights: [Weight]) -> Survey {
  var found = Survey {}, columns = List.filled(plan.groups.size, i128(0))
  for family in plan.families {
    block = plan.blocks[family.block]
    run = weights[family.starts[0]..]
    edit sums = columns[block.from..block.to]
    var sum: i128 = 0, count = 0, bits = 0
    for at, group in plan.groups[block.from..block.to] {
      weight = run[group[0]]
      squared = i128(weight) * weight
      sums[at] += squared
      sum += squared
      count += Int(weight != 0)
      bits |= weight
    }

    found.add(family.rest, sum)
    found.whole += sum
    found.count += count
    found.bits |= bits
  }

  for at, sum in columns { found.add(plan.rests[at], sum) }
  found
}

inline fn Survey.add(edit self, squares: Board, sum: i128) {
  board.each_square(squares, square => @parts[square] += sum)
}

// The greatest odd number that divides all of these boards' weights, which mustn't all be 0.
pub fn odd_factor(plan: Plan<1>, weights: [Weight]) -> Int {
  var factor = 0
  for family in plan.families {
    block = plan.blocks[family.block]
    for group in plan.groups[block.from..block.to] {
      weight = weights[family.starts[0] + group[0]]
      if weight == 0 { continue }
      factor = factor.gcd(weight >> weight.trailing_zeros())
      if factor == 1 { return 1 }
    }
  }

  factor
}
