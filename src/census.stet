// Which boards there were at some turn, without their weights. That's all that a history needs of
// the past, and it takes at most a bit for each board, since the layout is shared.
import masks
import ./board { Board }
import ./branches { Weight }
import ./layout { Layout }

// The places in the layout whose boards had canceled, either listed or with a bit for every place.
type Gaps = few(List<Int>) | many(List<u64>)

pub type Census { pub readonly layout: Frozen<Layout>, gaps: Gaps }

// `count` is how many of the weights aren't 0.
pub fn Census.new(layout: Frozen<Layout>, weights: [Weight], count: Int) -> Census {
  gap_count = weights.size - count
  if gap_count == 0 { return Census { layout, gaps: :few([]) } }

  words = zero_bits(weights)
  if gap_count >= words.size { return Census { layout, gaps: :many(words) } }

  var places = List<Int>()
  places.reserve_exact(gap_count)
  for number, word in words {
    board.each_square(word, bit => places.push(64 * number + bit))
  }

  Census { layout, gaps: :few(places) }
}

simd fn zero_bits(weights: [Weight]) -> List<u64> {
  var words = List.filled(weights.size.ceil_div(64), u64(0))
  full = weights.size / 64
  for number in 0..full {
    chunk = weights[64 * number..][..64]
    words[number] = masks.bitmask_x64(bit => chunk[bit] == 0)
  }

  for bit, weight in weights[64 * full..] { words[full] |= u64(Int(weight == 0)) << bit }
  words
}

pub fn Census.has(self, position: Board) -> Bool {
  place = @layout.find(position) else return false
  match @gaps {
    :few(places) => places.get(places.partition_point(gap => gap < place)) != place
    :many(words) => (words[place / 64] >> (place % 64)) & 1 == 0
  }
}

// Roughly how much memory it takes, apart from the layout.
pub fn Census.bytes(self) -> Int {
  match @gaps {
    :few(places) => 8 * places.size
    :many(words) => 8 * words.size
  }
}
