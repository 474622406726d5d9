// Copies groups' weights into a batch with a row for each lane, and back again. The loops over a
// batch can then use vectors, however the boards are laid out.
import ./board { Board }
import ./branches { Weight }
import ./layout { Place }
import ./plans { Plan, width }

pub const batch_size = 256

pub type Batch<n> = [[Weight; batch_size]; n]
pub type Filled = Int where 0 <= it <= batch_size

// Some of one family's groups, which begin at `from` in the plan and at `at` in the batch.
pub data Piece<n> {
  starts: [Place; n],
  rest: Board,
  from: Size,
  at: Filled,
  size: Filled,
  is_wide: Bool,
}

// Divides the plan's groups into batches, and visits each with its size.
pub inline fn each<n, E>(plan: Plan<n>, visit: fn([Piece<n>], Filled) fails E) {
  var pieces = List<Piece<n>>(), filled: Filled = 0
  for family in plan.families {
    block = plan.blocks[family.block]
    var from = block.from
    while from < block.to {
      size = min(block.to - from, (batch_size - filled) / width * width)
      pieces.push(Piece {
        starts: family.starts,
        rest: family.rest,
        from,
        at: filled,
        size,
        is_wide: block.is_wide,
      })

      from += size
      filled += size
      if filled > batch_size - width {
        visit(pieces, filled)
        pieces.clear()
        filled = 0
      }
    }
  }

  if filled > 0 { visit(pieces, filled) }
}

pub simd fn load<n>(plan: Plan<n>, pieces: [Piece<n>], weights: [Weight], edit batch: Batch<n>) {
  for piece in pieces {
    groups = plan.groups[piece.from..][..piece.size]
    if piece.is_wide {
      for k in 0..n {
        run = weights[piece.starts[k]..]
        edit row = batch[k][piece.at..][..piece.size]
        for at in 0..piece.size by width {
          row[at..][..width].copy_from(run[groups[at][k]..][..width])
        }
      }
    } else if plan.is_complete {
      for at in 0..piece.size {
        for k in 0..n {
          batch[k][piece.at + at] = weights[piece.starts[k] + groups[at][k]]
        }
      }
    } else {
      for at in 0..piece.size {
        // A board that's missing has a negative place, and no weight.
        for k in 0..n {
          batch[k][piece.at + at] = weights.get(piece.starts[k] + groups[at][k]) else 0
        }
      }
    }
  }
}

// The plan has to be complete.
pub simd fn store<n>(plan: Plan<n>, pieces: [Piece<n>], batch: Batch<n>, edit weights: [Weight]) {
  for piece in pieces {
    groups = plan.groups[piece.from..][..piece.size]
    if piece.is_wide {
      for k in 0..n {
        edit run = weights[piece.starts[k]..]
        row = batch[k][piece.at..][..piece.size]
        for at in 0..piece.size by width {
          run[groups[at][k]..][..width].copy_from(row[at..][..width])
        }
      }
    } else {
      for at in 0..piece.size {
        for k in 0..n {
          weights[piece.starts[k] + groups[at][k]] = batch[k][piece.at + at]
        }
      }
    }
  }
}
