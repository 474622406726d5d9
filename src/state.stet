// All the boards that the game may be in. A board's chance is its weight squared, over the scale.
import ./board { Board, Square }
import ./branches { Branch, same_boards, squared_sum }
import ./moves { Move }

// This keeps each weight within 2^60, which leaves room in an Int to work out any split before its
// common factor is divided out. So a move's inverse can never overflow on the way back.
pub const max_scale: i128 = 1 << 120

pub type Scale = i128 where 1 <= it <= max_scale

pub data Overflow {}

pub Overflow is Shown {
  fn text(self) -> Text { "That would overflow the weights, so the move is refused." }
}

// The weights have no common factor, so a state has only one form, and `==` compares states.
pub type State { pub readonly branches: List<Branch>, pub readonly scale: Scale }
  // The chances add up to exactly one.
  claim @scale == squared_sum(@branches)

pub fn State.new(start: Board) -> State {
  State { branches: [Branch { board: start, weight: 1 }], scale: 1 }
}

// What a move did: the common factor that was divided out of the weights afterward, and the boards
// whose weights canceled.
pub data Effect { factor: Int = 1, canceled: List<Board> = [] }

pub fn State.apply(edit self, move: Move) -> Effect {
  claim if fails { identical(self, old self) }

  var effect = Effect {}
  match move.kind {
    :sign => branches.change_signs(edit @branches, move)
    :swap => @branches = branches.swapped(@branches, move)
    :split => effect.factor = @replace(branches.split(@branches, move, edit effect.canceled))
  }

  effect
}

// Puts the weights in lowest terms and makes them the state. Returns their common factor.
fn State.replace(edit self, take next: List<Branch>) -> Int {
  claim if fails { identical(self, old self) } else { same_boards(@branches, old next) }

  factor = branches.reduce(edit next)
  var scale: i128 = 0
  for branch in next { scale += i128(branch.weight) * branch.weight }

  if scale > max_scale { fail Overflow {} }
  @branches = next
  @scale = scale
  factor
}

// The weight of a board that isn't listed is 0.
pub fn State.weight_of(self, position: Board) -> Int {
  at = @branches.partition_point(branch => branch.board < position)
  if @branches.get(at) is some(branch) and branch.board == position { branch.weight } else { 0 }
}

// Keeps the boards that agree with what was seen on a square. Returns the common factor that was
// divided out of their weights.
pub fn State.keep_agreeing(edit self, square: Square, has_token: Bool) -> Int {
  require @branches.any(branch => board.has(branch.board, square) == has_token)
  claim if succeeds {
    same_boards(
      @branches,
      (old @branches).filter(branch => board.has(branch.board, square) == has_token),
    )
  }

  @replace(@branches.filter(branch => board.has(branch.board, square) == has_token))
}
