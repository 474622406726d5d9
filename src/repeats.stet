// Every way that a game's turns could go if they were repeated, by its rules and with dice.
//
// An outcome is what all the looks saw. The list has an entry for each outcome and each board that
// dice allow in it, which includes every board that the rules do. It's in no order, and isn't kept
// in lowest terms, so that all the outcomes and both kinds of chance share one scale.
import ./board { Board, Square }
import ./game { Action, Turn }
import ./moves { Move }
import ./plans { lowest, others }
import ./state

// Each split multiplies the scale by 4, so this keeps it within `state.max_scale`.
const max_splits = 60

pub type TooLarge = splits | boards

pub TooLarge is Shown {
  fn text(self) -> Text {
    reason = match self {
      :splits => "There are more than {max_splits} splits"
      :boards => "Dice would make more than {state.max_boards.with_commas()} boards"
    }

    "{reason}, so the game can't be compared."
  }
}

// One way that the dice can fall, with two bits for each split and the first split's lowest.
pub type Rolls = i128

// Its chance is its weight squared over the scale, and with dice it's `dice` over the scale. The
// rolls lead to this outcome and board. They stand in for the sightings, which have no limit.
pub data Entry { outcome: Size, board: Board, weight: Int, dice: i128, rolls: Rolls }

// The outcomes are numbered in order of their sightings, with a token before an empty square. `own`
// is the one that the game itself had.
pub type Repeats {
  pub readonly entries: List<Entry>,
  pub readonly scale: i128 = 1,
  pub readonly outcome_count: Size = 1,
  pub readonly own: Size = 0,
}

pub fn Repeats.of(start: Board, turns: [Turn], max_entries: Int = state.max_boards) -> Repeats {
  claim (fails TooLarge.splits)
    == (turns.count(turn => turn.action is :moved(move) and move.kind == :split) > 60)

  if turns.count(turn => is_split(turn.action)) > max_splits { fail TooLarge.splits }

  var repeats = Repeats {
    entries: [Entry { outcome: 0, board: start, weight: 1, dice: 1, rolls: 0 }],
  }

  for turn in turns {
    match turn.action {
      :moved(move) => match move.kind {
        :sign => repeats.change_signs(move)
        :swap => repeats.swap(move)
        :split => repeats.split(move, max_entries)
      }
      :looked(look) => repeats.look(look.square, look.saw_token)
    }
  }

  repeats
}

// A square that was looked at, and whether it had a token.
pub data Sighting { square: Square, saw_token: Bool }

// What the looks see if the dice fall this way.
pub fn sightings(start: Board, turns: [Turn], rolls: Rolls) -> List<Sighting> {
  var position = start, later_rolls = rolls, seen = List<Sighting>()
  for turn in turns {
    match turn.action {
      :moved(move) => match move.kind {
        :sign => {}
        :swap => if move.acts_on(position) { position ^= move.squares }
        :split => {
          token = tokens_of(move)[Int(later_rolls % 4)]
          if move.acts_on(position) { position = (position & ~move.squares) | token }
          later_rolls /= 4
        }
      }
      :looked(look) =>
        seen.push(Sighting { square: look.square, saw_token: board.has(position, look.square) })
    }
  }

  seen
}

fn is_split(action: Action) -> Bool { action is :moved(move) and move.kind == :split }

fn Repeats.change_signs(edit self, move: Move) {
  for edit entry in @entries {
    if move.acts_on(entry.board) { entry.weight = -entry.weight }
  }
}

fn Repeats.swap(edit self, move: Move) {
  for edit entry in @entries {
    if move.acts_on(entry.board) { entry.board ^= move.squares }
  }
}

// An outcome's boards that differ only in which of a split's squares has the token.
data Group { rolls: Rolls, weights: [Int; 4] = [0; 4], dice: i128 = 0 }

// Only a split adds entries.
fn Repeats.split(edit self, move: Move, max_entries: Int) {
  tokens = tokens_of(move)
  var groups = Map<(Size, Board), Group>(), missed = 0
  for entry in @entries {
    if move.acts_on(entry.board) {
      key = (entry.outcome, entry.board & ~move.squares)
      edit group = groups.get_or_insert(key, Group { rolls: entry.rolls })
      group.weights[lane_of(tokens, entry.board & move.squares)] = entry.weight
      group.dice += entry.dice
    } else {
      missed += 1
    }

    if missed + 4 * groups.size > max_entries { fail TooLarge.boards }
  }

  @entries.retain(entry => not move.acts_on(entry.board))
  for edit entry in @entries {
    entry.weight *= 2
    entry.dice *= 4
  }

  for (outcome, rest), group in groups {
    total = group.weights.sum()
    for lane, token in tokens {
      weight = total - 2 * group.weights[lane]
      rolls = group.rolls + lane * @scale
      @entries.push(Entry { outcome, board: rest | token, weight, dice: group.dice, rolls })
    }
  }

  @scale *= 4
}

// A split's squares from the lowest up, each as a board with just that token.
fn tokens_of(split: Move) -> [Board; 4] {
  three = others(split.squares)
  two = others(three)
  [lowest(split.squares), lowest(three), lowest(two), lowest(others(two))]
}

fn lane_of(tokens: [Board; 4], token: Board) -> Int {
  Int(token > tokens[0]) + Int(token > tokens[1]) + Int(token > tokens[2])
}

// Each outcome goes on in two ways, and those that some board allows become the new outcomes.
fn Repeats.look(edit self, square: Square, saw_token: Bool) {
  var is_possible = List.filled(2 * @outcome_count, false)
  for entry in @entries {
    is_possible[way(entry.outcome, board.has(entry.board, square))] = true
  }

  var numbers = List<Size>(), count = 0
  for is_kept in is_possible {
    numbers.push(count)
    count += Int(is_kept)
  }

  for edit entry in @entries {
    entry.outcome = numbers[way(entry.outcome, board.has(entry.board, square))]
  }

  if not is_possible[way(@own, saw_token)] { panic("dice allow whatever the rules do") }
  @own = numbers[way(@own, saw_token)]
  @outcome_count = count
}

fn way(outcome: Size, has_token: Bool) -> Int { 2 * outcome + Int(not has_token) }
