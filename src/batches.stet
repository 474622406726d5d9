// Copies groups' weights into a batch with a row for each lane, and back again. The loops over a
// batch can then use vectors, however the boards are laid out.
import ./board { Board }
import ./branches { Weight }
import ./layout { Place }
import ./plans { Plan, Stretch, width }

pub const batch_size = 256

pub type Batch<n> = [[Weight; batch_size]; n]
pub type Filled = Int where 0 <= it <= batch_size

// Some of one family's groups, which begin at `from` in the plan and at `at` in the batch.
pub data Piece<n> {
  starts: [Place; n],
  rest: Board,
  from: Size,
  at: Filled,
  size: Filled,
  is_wide: Bool,
}

// Goes through a plan's groups, a batch at a time. The latest batch has `filled` of them, and ends
// after the first `taken` of family number `family`.
pub type Batches<n> {
  pub readonly pieces: List<Piece<n>> = [],
  pub readonly filled: Filled = 0,
  family: Size = 0,
  taken: Size = 0,
}

// The latest batch has the plan's groups from number `start` up to `end`.
pub spec fn Batches.start(self, plan: Plan<n>) -> Int { @end(plan) - @filled }

pub spec fn Batches.end(self, plan: Plan<n>) -> Int { plan.first(@family) + @taken }

pub spec fn Batches.is_in(self, plan: Plan<n>) -> Bool {
  0 <= @start(plan)
    and @end(plan) <= plan.keys().size
    and are_pieces(@pieces, plan, @start(plan), @filled)
    and if @family >= plan.families.size {
      @family == plan.families.size and @taken == 0
    } else {
      @taken == 0
        or (plan.families[@family].block < plan.blocks.size
          and @taken <= plan.stretch(@family).size
          and (@taken % width == 0 or not plan.stretch(@family).is_wide))
    }
}

// The pieces follow one another, and fill the batch.
pub spec fn are_pieces<n>(pieces: [Piece<n>], plan: Plan<n>, start: Int, filled: Int) -> Bool {
  piece_start(pieces, 0, filled) == 0 and every number, piece in pieces {
    plan.has(piece.stretch(start))
      and piece.at + piece.size == piece_start(pieces, number + 1, filled)
      and piece.at + piece.size <= filled
  }
}

pub spec fn piece_start<n>(pieces: [Piece<n>], number: Int, filled: Int) -> Int {
  if 0 <= number < pieces.size { pieces[number].at } else { filled }
}

pub spec fn Piece.stretch(self, start: Int) -> Stretch<n> {
  Stretch {
    starts: @starts,
    rest: @rest,
    from: @from,
    first: start + @at,
    size: @size,
    is_wide: @is_wide,
  }
}

pub fn Batches.new(plan: ProofOnly<Plan<n>>) -> Batches<n> {
  claim result.is_in(plan) and result.end(plan) == 0

  Batches {}
}

// Goes on to the next batch. Returns false if there's none.
pub inline fn Batches.next(edit self, plan: Plan<n>) -> Bool {
  proved require @is_in(plan)
  claim @is_in(plan) and @start(plan) == (old self).end(plan)
  claim result or (@filled == 0 and @end(plan) == plan.keys().size)

  @pieces.clear()
  @filled = 0
  while @family < plan.families.size and @filled <= batch_size - width {
    invariant @is_in(plan) and @start(plan) == (old self).end(plan)

    family = plan.families[@family]
    block = plan.blocks[family.block]
    from = block.from + @taken
    size = min(block.to - from, (batch_size - @filled) / width * width)
    piece = Piece {
      starts: family.starts,
      rest: family.rest,
      from,
      at: @filled,
      size,
      is_wide: block.is_wide,
    }

    proof {
      plan.has_family(@family)
      plan.has_part(plan.stretch(@family), @taken, size)
    }

    @pieces.push(piece)
    @filled += size
    if from + size < block.to { @taken += size } else { (@family, @taken) = (@family + 1, 0) }
  }

  @filled > 0
}

// The start of this row has one lane's weights, from group number `start` on.
pub spec fn is_loaded<n>(
  row: [Weight],
  size: Int,
  plan: Plan<n>,
  weights: [Weight],
  start: Int,
  lane: Int,
) -> Bool {
  size <= row.size and every at in 0..size { row[at] == plan.weight(weights, start + at, lane) }
}

pub simd fn Batches.load(self, plan: Plan<n>, weights: [Weight], edit batch: Batch<n>) {
  proved require @is_in(plan)
  claim every k in 0..n { is_loaded(batch[k], @filled, plan, weights, @start(plan), k) }

  spec start = @start(plan)
  for number, piece in @pieces {
    invariant every k in 0..n {
      is_loaded(batch[k], piece_start(@pieces, number, @filled), plan, weights, start, k)
    }

    spec part = piece.stretch(start)
    prove plan.has(part) and piece.at + piece.size == piece_start(@pieces, number + 1, @filled)
    groups = plan.groups[piece.from..][..piece.size]
    if piece.is_wide {
      for k in 0..n {
        invariant every j in 0..n {
          is_loaded(
            batch[j],
            piece.at + if j < k { piece.size } else { 0 },
            plan,
            weights,
            start,
            j,
          )
        }

        load_wide(proof_only(plan), proof_only(part), piece, groups, k, weights, edit batch[k])
      }
    } else if plan.is_complete {
      for at in 0..piece.size {
        invariant every k in 0..n { is_loaded(batch[k], piece.at + at, plan, weights, start, k) }

        proof plan.has_group(part, at)
        for k in 0..n {
          invariant every j in 0..n {
            is_loaded(batch[j], piece.at + at + Int(j < k), plan, weights, start, j)
          }

          batch[k][piece.at + at] = weights[piece.starts[k] + groups[at][k]]
        }
      }
    } else {
      for at in 0..piece.size {
        invariant every k in 0..n { is_loaded(batch[k], piece.at + at, plan, weights, start, k) }

        proof plan.has_group(part, at)

        // A board that's missing has a negative place, and no weight.
        for k in 0..n {
          invariant every j in 0..n {
            is_loaded(batch[j], piece.at + at + Int(j < k), plan, weights, start, j)
          }

          batch[k][piece.at + at] = weights.get(piece.starts[k] + groups[at][k]) else 0
        }
      }
    }
  }
}

inline fn load_wide<n>(
  plan: ProofOnly<Plan<n>>,
  part: ProofOnly<Stretch<n>>,
  piece: Piece<n>,
  groups: [[Place; n]],
  lane: Int,
  weights: [Weight],
  edit row: [Weight; batch_size],
) {
  spec start = part.first - piece.at
  proved require 0 <= lane < n
    and piece.is_wide
    and plan.has(piece.stretch(start))
    and groups == plan.groups[piece.from..][..piece.size]
  proved require is_loaded(row, piece.at, plan, weights, start, lane)
  claim is_loaded(row, piece.at + piece.size, plan, weights, start, lane)

  run = weights[piece.starts[lane]..]
  for vector in 0..groups.size / width {
    at = width * vector
    proof plan.has_vector(piece.stretch(start), at, lane)
    row[piece.at + at..][..width].copy_from(run[groups[at][lane]..][..width])
  }
}

// The batch has been copied back for the groups from `start` up to `end`, and in the first `lanes`
// lanes, for those up to `further`.
spec fn is_stored<n>(
  weights: [Weight],
  before: [Weight],
  batch: Batch<n>,
  plan: Plan<n>,
  start: Int,
  end: Int,
  further: Int,
  lanes: Int,
) -> Bool {
  weights.size == before.size and every place, weight in weights {
    (group, lane) = (plan.group_at(place), plan.lane_at(place))
    weight
      == if start <= group < (if lane < lanes { further } else { end }) {
        item(batch, lane, group - start)
      } else {
        before[place]
      }
  }
}

pub spec fn item<n>(batch: Batch<n>, lane: Int, at: Int) -> Int {
  if 0 <= lane < n and 0 <= at < batch_size { batch[lane][at] } else { 0 }
}

pub simd fn Batches.store(self, plan: Plan<n>, batch: Batch<n>, edit weights: [Weight]) {
  require plan.is_complete
  proved require @is_in(plan) and weights.size == plan.scope.boards.size
  claim every place, weight in weights {
    group = plan.group_at(place)
    weight
      == if @start(plan) <= group < @end(plan) {
        item(batch, plan.lane_at(place), group - @start(plan))
      } else {
        (old weights)[place]
      }
  }

  spec start = @start(plan)
  for number, piece in @pieces {
    spec done = start + piece_start(@pieces, number, @filled)

    invariant is_stored(weights, old weights, batch, plan, start, done, done, 0)

    spec part = piece.stretch(start)
    groups = plan.groups[piece.from..][..piece.size]
    if piece.is_wide {
      for k in 0..n {
        invariant is_stored(
          weights,
          old weights,
          batch,
          plan,
          start,
          part.first,
          part.first + piece.size,
          k,
        )

        store_wide(proof_only(plan), proof_only(part), piece, groups, k, batch[k], edit weights)
      }
    } else {
      for at in 0..piece.size {
        invariant is_stored(
          weights,
          old weights,
          batch,
          plan,
          start,
          part.first + at,
          part.first + at,
          0,
        )

        proof plan.has_group(part, at)
        for k in 0..n {
          invariant is_stored(
            weights,
            old weights,
            batch,
            plan,
            start,
            part.first + at,
            part.first + at + 1,
            k,
          )

          weights[piece.starts[k] + groups[at][k]] = batch[k][piece.at + at]
        }
      }
    }
  }
}

inline fn store_wide<n>(
  plan: ProofOnly<Plan<n>>,
  part: ProofOnly<Stretch<n>>,
  piece: Piece<n>,
  groups: [[Place; n]],
  lane: Int,
  row: [Weight; batch_size],
  edit weights: [Weight],
) {
  spec start = part.first - piece.at
  spec first = part.first
  proved require 0 <= lane < n
    and piece.is_wide
    and plan.has(piece.stretch(start))
    and groups == plan.groups[piece.from..][..piece.size]
  proved require weights.size == plan.scope.boards.size and piece.at + piece.size <= batch_size
  claim every place, weight in weights {
    group = plan.group_at(place)
    weight
      == if plan.lane_at(place) == lane and first <= group < first + piece.size {
        row[group - start]
      } else {
        (old weights)[place]
      }
  }

  for vector in 0..groups.size / width {
    invariant every place, weight in weights {
      group = plan.group_at(place)
      weight
        == if plan.lane_at(place) == lane and first <= group < first + width * vector {
          row[group - start]
        } else {
          (old weights)[place]
        }
    }

    at = width * vector
    proof plan.has_vector(piece.stretch(start), at, lane)
    weights[piece.starts[lane] + groups[at][lane]..][..width].copy_from(
      row[piece.at + at..][..width]
    )
  }
}
