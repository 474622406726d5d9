// The inner loops, which step a list of weighted boards. None of them sorts. Moving a token between
// two given squares adds the same number to every board, and so keeps those boards in order. So a
// move deals the list into a few sorted lanes, changes each lane, and merges them again.
import ./board { Board }
import ./moves { Move }

pub data Branch { board: Board, weight: Int }

// The boards are in order, none is listed twice, and none has canceled.
spec fn is_tidy(branches: [Branch]) -> Bool {
  (every i in 1..branches.size { branches[i - 1].board < branches[i].board })
    and (every branch in branches { branch.weight != 0 })
}

pub spec fn squared_sum(branches: [Branch]) -> Int {
  branches.sum(branch => branch.weight * branch.weight)
}

pub spec fn same_boards(a: [Branch], b: [Branch]) -> Bool {
  a.size == b.size and (every i in 0..a.size { a[i].board == b[i].board })
}

pub fn change_signs(edit branches: [Branch], move: Move) {
  claim squared_sum(branches) == squared_sum(old branches)

  for edit branch in branches {
    branch.weight = if move.acts_on(branch.board) { -branch.weight } else { branch.weight }
  }
}

pub fn swapped(branches: [Branch], move: Move) -> List<Branch> {
  require move.kind == :swap
  claim squared_sum(result) == squared_sum(branches)
  tested claim if is_tidy(branches) { is_tidy(result) }

  low = board.only(move.squares.trailing_zeros())
  var missed = with_room(branches.size)
  var raised = with_room(branches.size), lowered = with_room(branches.size)
  for at, branch in branches {
    invariant squared_sum(missed) + squared_sum(raised) + squared_sum(lowered)
      == squared_sum(branches[..at])

    moved = Branch { ..branch, board: branch.board ^ move.squares }
    if not move.acts_on(branch.board) {
      missed.push(branch)
    } else if branch.board & low != 0 {
      raised.push(moved)
    } else {
      lowered.push(moved)
    }
  }

  merged(missed, merged(raised, lowered))
}

// A token that's split goes to each of the other three squares with its weight, and stays with the
// opposite weight. A board that the split misses has its weight doubled, to keep its chance.
// The boards whose weights cancel are added to `canceled`.
pub fn split(branches: [Branch], move: Move, edit canceled: List<Board>) -> List<Branch> {
  require move.kind == :split
  tested claim if is_tidy(branches) {
    is_tidy(result) and squared_sum(result) == 4 * squared_sum(branches)
  }

  var tokens = [u64(0); 4]
  for lane, square in board.squares(move.squares) { tokens[lane] = board.only(square) }

  // Each lane has the boards whose token is on one of the squares, with that token taken off.
  var missed = with_room(branches.size), lanes = empty_lanes(branches.size)
  for branch in branches {
    if move.acts_on(branch.board) {
      token = branch.board & move.squares
      lane = Int(token > tokens[0]) + Int(token > tokens[1]) + Int(token > tokens[2])
      lanes[lane].push(Branch { ..branch, board: branch.board ^ token })
    } else {
      missed.push(Branch { ..branch, weight: 2 * branch.weight })
    }
  }

  lanes = interfere(lanes, tokens, edit canceled)
  lower = merged(lanes[0].take(), lanes[1].take())
  upper = merged(lanes[2].take(), lanes[3].take())
  merged(missed, merged(lower, upper))
}

type Lane = List<Branch>

fn empty_lanes(room: Int) -> [Lane; 4] {
  [with_room(room), with_room(room), with_room(room), with_room(room)]
}

// No board in a lane is this full, since the split's squares are empty there.
const end_of_lane: Board = u64.max_value()

// Walks the four lanes in step. Boards that differ only in where the split token is meet here, and
// only they can lead to equal boards, so this is where weights add up and cancel.
fn interfere(take lanes: [Lane; 4], tokens: [Board; 4], edit canceled: List<Board>) -> [Lane; 4] {
  size = lanes.sum(lane => lane.size)
  var results = empty_lanes(size), next = [0; 4]
  for edit lane in lanes { lane.push(Branch { board: end_of_lane, weight: 0 }) }

  loop {
    var rest = end_of_lane
    for k in 0..4 { rest = min(rest, lanes[k][next[k]].board) }
    if rest == end_of_lane { return results }

    var weights = [0; 4]
    for k in 0..4 {
      head = lanes[k][next[k]]
      weights[k] = if head.board == rest { head.weight } else { 0 }
      next[k] += Int(head.board == rest)
    }

    for k, weight in mix(weights) {
      branch = Branch { board: rest | tokens[k], weight }
      if weight == 0 { canceled.push(branch.board) } else { results[k].push(branch) }
    }
  }
}

// Given the weights of a token on a split's four squares, returns its weights afterward.
inline fn mix(weights: [Int; 4]) -> [Int; 4] {
  [a, b, c, d] = weights
  total = a + b + c + d
  [total - 2 * a, total - 2 * b, total - 2 * c, total - 2 * d]
}

// A split makes the sum of the squared weights exactly four times as large.
pub proof fn mixing_keeps_chances(weights: [Int; 4]) {
  claim squared_sum_of_four(mix(weights)) == 4 * squared_sum_of_four(weights)
}

// A second split gives back the first weights, each four times as large.
pub proof fn mixing_undoes_itself(weights: [Int; 4]) {
  claim every k in 0..4 { mix(mix(weights))[k] == 4 * weights[k] }
}

spec fn squared_sum_of_four(w: [Int; 4]) -> Int {
  w[0] * w[0] + w[1] * w[1] + w[2] * w[2] + w[3] * w[3]
}

// Merges two sorted lists that have no board in common.
fn merged(take left: List<Branch>, take right: List<Branch>) -> List<Branch> {
  claim squared_sum(result) == squared_sum(old left) + squared_sum(old right)

  if left.is_empty() { return right }
  if right.is_empty() { return left }

  var both = with_room(left.size + right.size), i = 0, j = 0
  while i < left.size and j < right.size {
    invariant squared_sum(both) == squared_sum(left[..i]) + squared_sum(right[..j])

    if left[i].board < right[j].board {
      both.push(left[i])
      i += 1
    } else {
      both.push(right[j])
      j += 1
    }
  }

  both.extend(left[i..])
  both.extend(right[j..])
  both
}

// Divides the weights by their greatest common divisor, and returns it.
pub fn reduce(edit branches: [Branch]) -> Int {
  require branches.size > 0
  claim same_boards(branches, old branches)

  // A split only ever adds a factor of 2 or 4, so those are found and removed without dividing.
  var bits = 0
  for branch in branches { bits |= branch.weight }
  twos = bits.trailing_zeros()
  if twos > 0 {
    for edit branch in branches { branch.weight >>= twos }
  }

  var odd = 0
  for branch in branches {
    odd = odd.gcd(branch.weight)
    if odd == 1 { return 1 << twos }
  }

  for edit branch in branches { branch.weight /= odd }
  odd << twos
}

fn with_room(size: Int) -> List<Branch> {
  var branches = List<Branch>()
  branches.reserve(size)
  branches
}
