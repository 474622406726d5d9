// Lists each board's weight, as a number and as a bar, and then its chance and its tokens.
//
// Every board has the same number of tokens, so all the lines are the same length. They're written
// a buffer at a time, from the last to the first, and each from right to left. So a field can be
// written by a few wide stores, since whatever those spill to their left is written over next.
import ./board { Board, square_count }
import ./branches { Branch, Branches, Shift, Weight }
import ./odds { Chance }

const buffer_size = 1 << 16
const bar_width = 8

// The most that a store spills to the left of its field.
const margin = 32

// The bar and the chance, with the gaps around them, at the right-hand end.
type Middle = [u8; margin]

// A weight of at most `faint` has a chance that rounds to nothing, so its sign decides its middle.
data Format {
  scale: i128,
  weight_width: u8,
  chance_width: u8,
  token_count: u8,
  faint: Int,
  faint_middles: [Middle; 2],
}

// Each line begins with a line break. `write` gets them a buffer at a time.
pub fn write_all<E>(list: Branches, shift: Shift, scale: i128, write: fn([u8]) fails E) {
  format = Format.new(list, shift, scale)
  room = min(buffer_size / format.line_size(), list.weights.size)
  var buffer = List.filled(margin + room * format.line_size() + 1, u8(0))
  var waiting = List.filled(room, Branch { board: 0, weight: 0 }), count = 0
  for number, run in list.layout.runs {
    high = list.layout.highs[number]
    for offset, low in list.layout.patterns[run.pattern] {
      weight = list.weights[run.start + offset] >> shift
      waiting[count] = Branch { board: high | low, weight }
      count += Int(weight != 0)
      if count == room {
        format.fill(edit buffer, waiting)
        write(buffer[margin..][..count * format.line_size()])
        count = 0
      }
    }
  }

  format.fill(edit buffer, waiting[..count])
  write(buffer[margin..][..count * format.line_size()])
}

fn Format.new(list: Branches, shift: Shift, scale: i128) -> Format {
  // This is a little low, to be safe from rounding. The weights above it are worked out exactly.
  faint = (0.999 * (F64(scale) / 2000.0).sqrt()).to_int() else panic("a weight fits an Int")
  var largest = 0, chance_width = 0
  for weights in list.weights.chunks(256) {
    (least, most) = magnitudes(weights)
    largest = max(largest, most >> shift)
    if least >> shift <= faint { chance_width = max(chance_width, "<0.1%".size) }
    if most >> shift <= faint { continue }
    for weight in weights {
      if weight.abs() >> shift > faint {
        chance_width = max(chance_width, chance_of(weight >> shift, scale).label().size)
      }
    }
  }

  first = list.layout.highs[0] | list.layout.patterns[list.layout.runs[0].pattern][0]
  Format {
    scale,
    weight_width: u8(u64(largest).ilog10() + 2),
    chance_width: u8(chance_width),
    token_count: u8(first.count_ones()),
    faint,
    faint_middles: [middle(1, "<0.1%", chance_width), middle(-1, "<0.1%", chance_width)],
  }
}

// The least and the most that these weights are from 0, leaving out those that are 0.
simd fn magnitudes(weights: [Weight]) -> (Int, Int) {
  var least = Int.max_value(), most = 0
  for weight in weights {
    magnitude = max(weight, -weight)
    least = min(least, if weight == 0 { Int.max_value() } else { magnitude })
    most = max(most, magnitude)
  }

  (least, most)
}

fn chance_of(weight: Int, scale: i128) -> Chance {
  Chance { part: i128(weight) * weight, whole: scale }
}

inline fn middle_size(chance_width: Int) -> Int { 2 + (2 * bar_width + 1) + 2 + chance_width + 1 }

// A negative length draws the bar to the left.
fn middle(length: Int, chance: Str, chance_width: Int) -> Middle {
  var text = [u8(' '); margin]
  axis = margin - middle_size(chance_width) + 2 + bar_width
  text[axis] = '|'
  if length < 0 {
    text[axis + length..axis].fill('-')
  } else {
    text[axis + 1..][..length].fill('+')
  }

  text[margin - 1 - chance.size..margin - 1].copy_from(chance.bytes)
  text
}

fn Format.middle_of(self, weight: Int) -> Middle {
  amplitude = F64(weight).abs() / F64(@scale).sqrt()
  length = (amplitude * F64(bar_width)).round().to_int_clamped(1, bar_width)
  middle(weight.sign() * length, chance_of(weight, @scale).label(), @chance_width)
}

inline fn Format.line_size(self) -> Int {
  "\n  ".size + @weight_width + middle_size(@chance_width) + " a1".size * @token_count
}

// A space, the square's name and a line break, which the next name is written over if there is one.
const names: List<u32> =
  List.filled_by(square_count, square => " {board.square_name(square)}\n".bytes.load_le32(0))

const blanks = [u8(' '); 24]

fn Format.fill(self, edit buffer: [u8], branches: [Branch]) {
  line_size = @line_size()
  weight_end = margin + "\n  ".size + @weight_width
  middle_end = weight_end + middle_size(@chance_width)
  for number, branch in reverse branches {
    edit line = buffer[number * line_size..][..margin + line_size + 1]
    var at = middle_end
    board.each_square(branch.board, square => {
      line.store_le32(at, names[square])
      at += 3
    })

    magnitude = branch.weight.abs()
    is_negative = branch.weight < 0
    if magnitude <= @faint {
      line[middle_end - margin..][..margin].copy_from(@faint_middles[Int(is_negative)])
    } else {
      line[middle_end - margin..][..margin].copy_from(@middle_of(branch.weight))
    }

    var digits = u64(magnitude), end = weight_end
    while end > margin + "\n  +".size {
      end -= 4
      line.store_le32(end, four_digits[Int(digits % 10_000)])
      digits /= 10_000
    }

    sign_at = weight_end - digit_count(u64(magnitude)) - 1
    line[sign_at - blanks.size..][..blanks.size].copy_from(blanks)
    line[sign_at] = if is_negative { '-' } else { '+' }
  }

  buffer[margin] = '\n'
}

const powers_of_ten: List<u64> = List.filled_by(20, power => u64(10).pow(power))

// 1233 / 4096 is just under the logarithm of 2, so the guess is right or one too low.
inline fn digit_count(number: u64) -> Int {
  guess = (number.bit_width() * 1233) >> 12
  guess + Int(number >= powers_of_ten[guess])
}

// Each number's four digits, with the first in the lowest byte.
const four_digits: List<u32> =
  List.filled_by(10_000, number => number.zero_pad(4).bytes.load_le32(0))
