// Exact chances, and the odds of a token on each square.
import random
import ./board { Square, square_count }

pub data Chance { part: i128, whole: i128 } where 0 <= part <= whole and whole > 0

pub Chance is Shown {
  fn text(self) -> Text { @label() }
}

// A percentage is rounded to one decimal place, but never to 0% or 100%.
pub fn Chance.label(self) -> Str {
  if @part == 0 { return "0%" }
  if @part == @whole { return "100%" }
  labels[@tenths()]
}

const labels: List<Text> = List.filled_by(1001, tenths => match tenths {
  0 => "<0.1%"
  1000 => ">99.9%"
  _ if tenths % 10 == 0 => "{tenths / 10}%"
  _ => "{tenths / 10}.{tenths % 10}%"
})

// Floats are out by far less than a millionth here, so they decide unless it's that near a tie.
fn Chance.tenths(self) -> Int {
  estimate = F64(@part) / F64(@whole) * 1000.0 + 0.5
  low = (estimate - 0.000_001).to_int_clamped(0, 1000)
  if low == (estimate + 0.000_001).to_int_clamped(0, 1000) { return low }
  Int(@part.mul_div(1000, @whole, :half_up) else never)
}

// Returns true with exactly this chance. A draw that's too large is thrown away, since folding it
// back into range would favor the low numbers.
pub fn Chance.happens(self, edit rng: random.Rng) -> Bool {
  claim if @part == 0 { not result }
  claim if @part == @whole { result }

  var mask: i128 = 0
  while mask < @whole - 1 { mask = 2 * mask + 1 }
  loop {
    draw = ((i128(rng.next() >> 1) << 64) | rng.next()) & mask
    if 0 <= draw < @whole { return draw < @part }
  }
}

// The chance of a token on each square.
pub data Odds { parts: [i128; square_count], whole: i128 }

pub fn Odds.on(self, square: Square) -> Chance { Chance { part: @parts[square], whole: @whole } }
