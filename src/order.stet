// Words for claims about sorted lists of boards.
import ./board { Board }

// The boards are in order, and none is there twice.
pub spec fn rises(boards: [Board]) -> Bool {
  every j in 0..boards.size {
    every i in 0..j { boards[i] < boards[j] }
  }
}

// Where a board is in a list, or -1.
pub spec fn place_of(boards: [Board], wanted: Board) -> Int {
  opaque

  claim -1 <= result < boards.size
  claim if result >= 0 { boards[result] == wanted }
  claim (result >= 0) == boards.has(wanted)

  boards.find(wanted) else -1
}

pub proof fn place_is(boards: [Board], at: Int) {
  require rises(boards), 0 <= at < boards.size
  claim place_of(boards, boards[at]) == at
}

pub proof fn same_boards(a: [Board], b: [Board]) {
  require rises(a), rises(b), every position: Board { a.has(position) == b.has(position) }
  claim a == b
}
