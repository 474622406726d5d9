// Explains a board's weight as a sum over the histories that lead to it.
//
// There can be four histories for each split, so only the first few are listed, and the others are
// found by subtraction. A history that passes through a canceled board is left out, along with
// those that it canceled against.
import big { Integer }
import ./board { Board }
import ./game { Game, Turn }
import ./past { Walk }

// The board before the first turn and after each one. The weight is the product of what each turn
// multiplied it by.
pub data History { boards: List<Board>, weight: Integer }

// The histories cover the game's first `turn_count` turns. They add up to `total`, which is the
// board's weight times `factor`. `others` is the sum of those that aren't listed, if there are any.
pub data Explanation {
  turn_count: Int,
  listed: List<History>,
  others: Integer?,
  total: Integer,
  factor: Integer,
}

pub type Verdict =
  | present(Explanation)
  | canceled(Explanation)  // The last time that its weights canceled.
  | ruled_out(turn_number: Int)
  | swapped(turn_number: Int, became: Board)
  | absent  // It has never been there, and has never canceled.

pub fn explain(edit game: Game, target: Board, max_listed: Int) -> Verdict {
  require max_listed > 0
  claim game.state.is_as(old game.state)

  game.settle()
  var walk = game.past.walk(game.turns, game.state)
  weight = game.state.weight_of(target)
  if weight != 0 {
    return :present(trace_back(game.turns, edit walk, target, weight, max_listed))
  }

  // Go back to the latest turn that removed this board. It isn't there after any turn on the way.
  for at, turn in reverse game.turns {
    match turn.action {
      :looked(_) => if walk.had(at, target) { return :ruled_out(at + 1) }
      :moved(move) => match move.kind {
        :sign => {}
        :swap => if walk.had(at, target) { return :swapped(at + 1, move.after_swap(target)) }
        :split => if sources(turn, target).any(source => walk.had(at, source.board)) {
          return :canceled(trace_back(game.turns[..at + 1], edit walk, target, 0, max_listed))
        }
      }
    }
  }

  :absent
}

// A history that's been followed back as far as `board`, from the trail's link number `later`. The
// turns since then multiplied its weight by 2 to the power of `twos`, and perhaps by -1.
data Link { board: Board, later: Int, twos: Int, is_negative: Bool }

// Walks back from the last turn. Every board in a state has a history, so no partial history is a
// dead end, and it's enough to keep the first few. Those are the links from `earliest` on.
fn trace_back(
  turns: [Turn],
  edit walk: Walk,
  target: Board,
  weight: Int,
  max_listed: Int,
) -> Explanation {
  var trail: List<Link> = [Link { board: target, later: 0, twos: 0, is_negative: false }]
  var earliest = 0, factor = Integer.from_int(1), has_others = false
  for at, turn in reverse turns {
    if turn.factor != 1 { factor = factor.mul_int(turn.factor) }
    end = trail.size
    for later in earliest..end {
      if trail.size - end > max_listed { break }
      link = trail[later]
      found = sources(turn, link.board)
      for source in found.items[..found.size] {
        if found.size > 1 and not walk.had(at, source.board) { continue }
        trail.push(Link {
          board: source.board,
          later,
          twos: link.twos + Int(source.multiplier == 2),
          is_negative: link.is_negative != (source.multiplier < 0),
        })
      }
    }

    if trail.size - end > max_listed { has_others = true }
    trail.truncate(end + max_listed)
    earliest = end
  }

  listed = trail[earliest..].map(first => history_from(first, trail, turns.size))
  total = factor.mul_int(weight)
  var others = total
  for history in listed { others = others.sub(history.weight) }
  if not (has_others or others.is_zero()) { panic("a board's histories add up to its weight") }
  Explanation {
    turn_count: turns.size,
    listed,
    others: if has_others { others } else { none },
    total,
    factor,
  }
}

fn history_from(first: Link, trail: [Link], turn_count: Int) -> History {
  var boards: List<Board> = [first.board], link = first
  for _ in 0..turn_count {
    link = trail[link.later]
    boards.push(link.board)
  }

  size = Integer.from_int(2).pow(first.twos)
  History { boards, weight: if first.is_negative { size.neg() } else { size } }
}

// The multiplier is 1, -1 or 2.
data Source { board: Board, multiplier: Int }

// The first `size` items count.
data Sources { items: [Source; 4], size: Int }

fn Sources.any(self, passes: fn(Source) -> Bool) -> Bool { @items[..@size].any(passes) }

fn only_source(position: Board, multiplier: Int) -> Sources {
  Sources { items: [Source { board: position, multiplier }; 4], size: 1 }
}

// The boards that a turn could have made this one from.
fn sources(turn: Turn, position: Board) -> Sources {
  :moved(move) = turn.action else return only_source(position, 1)
  if not move.acts_on(position) {
    return only_source(position, if move.kind == :split { 2 } else { 1 })
  }

  match move.kind {
    :sign => only_source(position, -1)
    :swap => only_source(move.after_swap(position), 1)
    :split => {
      var found = Sources { ..only_source(0, 0), size: 4 }
      for lane, token in board.tokens<4>(move.squares) {
        found.items[lane] = Source {
          board: move.with_token(position, token),
          multiplier: if position & token != 0 { -1 } else { 1 },
        }
      }

      found
    }
  }
}
