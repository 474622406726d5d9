// Every way that a game's turns could go if they were repeated, by its rules and with dice.
//
// An outcome is what all the looks saw. The list has an entry for each outcome and each board that
// dice allow in it, which includes every board that the rules do. It's in no order, and isn't kept
// in lowest terms, so that all the outcomes and both kinds of chance share one scale.
part proofs/repeats

import ./board { Board, Square, token_of }
import ./game { Action, Turn }
import ./goals { Goal }
import ./model { Model }
import ./moves { Move }
import ./state

// Each split multiplies the scale by 4, so this keeps it within `state.max_scale`.
const max_splits = 60

pub type TooLarge = splits | boards

pub TooLarge is Shown {
  fn text(self) -> Text {
    reason = match self {
      :splits => "There are more than {max_splits} splits"
      :boards => "Dice would make more than {state.max_boards.with_commas()} boards"
    }

    "{reason}, so the game can't be compared."
  }
}

// One way that the dice can fall, with two bits for each split and the first split's lowest.
pub type Rolls = i128

// Its chance is its weight squared over the scale, and with dice it's `dice` over the scale. The
// rolls lead to this outcome and board. They stand in for the sightings, which have no limit.
pub data Entry { outcome: Size, board: Board, weight: Int, dice: i128, rolls: Rolls }

// The outcomes are numbered in order of their sightings, with a token before an empty square. `own`
// is the one that the game itself had.
pub type Repeats {
  pub readonly entries: List<Entry>,
  pub readonly scale: i128 = 1,
  pub readonly outcome_count: Size = 1,
  pub readonly own: Size = 0,
}
  // The chances add up to exactly one, by the game's rules and with dice.
  claim squares_of(@entries) == @scale and dice_of(@entries) == @scale

  // No board is listed twice for an outcome.
  claim are_distinct(@entries)

pub fn Repeats.of(start: Board, turns: [Turn], max_entries: Int = state.max_boards) -> Repeats {
  claim (fails TooLarge.splits)
    == (turns.count(turn => turn.action is :moved(move) and move.kind == :split) > 60)

  // The game's own outcome has the weights that the rules give it.
  claim if succeeds {
    result.has_own(game.own_weights(start, turns)) and result.scale == game.full_scale(turns)
  }

  if turns.count(turn => is_split(turn.action)) > max_splits { fail TooLarge.splits }

  var repeats = Repeats {
    entries: [Entry { outcome: 0, board: start, weight: 1, dice: 1, rolls: 0 }],
  }

  for at, turn in turns {
    // Her own outcome has the weights that the turns so far lead to.
    invariant repeats.has_own(game.own_weights(start, turns[..at]))

    match turn.action {
      :moved(move) => match move.kind {
        :sign => repeats.change_signs(move)
        :swap => repeats.swap(move)
        :split => repeats.split(move, max_entries)
      }
      :looked(look) => repeats.look(look.square, look.saw_token)
    }
  }

  repeats
}

// A square that was looked at, and whether it had a token.
pub data Sighting { square: Square, saw_token: Bool }

// What the looks see if the dice fall this way.
pub fn sightings(start: Board, turns: [Turn], rolls: Rolls) -> List<Sighting> {
  var position = start, later_rolls = rolls, seen = List<Sighting>()
  for turn in turns {
    match turn.action {
      :moved(move) => match move.kind {
        :sign => {}
        :swap => position = move.after_swap(position)
        :split => {
          token = board.tokens<4>(move.squares)[Int(later_rolls % 4)]
          if move.acts_on(position) { position = move.with_token(position, token) }
          later_rolls /= 4
        }
      }
      :looked(look) =>
        seen.push(Sighting { square: look.square, saw_token: board.has(position, look.square) })
    }
  }

  seen
}

fn is_split(action: Action) -> Bool { action is :moved(move) and move.kind == :split }

fn Repeats.change_signs(edit self, move: Move) {
  proved require move.kind == :sign
  claim @follows(old self, move)

  spec before = self
  for edit entry in @entries {
    if move.acts_on(entry.board) { entry.weight = -entry.weight }
  }

  proof follows_sign(before.entries, @entries, @own, move)
}

fn Repeats.swap(edit self, move: Move) {
  proved require move.kind == :swap
  claim @follows(old self, move)

  spec before = @entries
  for edit entry in @entries {
    // The test spares a write for each board that stays as it is.
    if move.acts_on(entry.board) { entry.board = move.after_swap(entry.board) }
  }

  proof follows_swap(before, @entries, @own, move)
  prove every position: Board { swapped(move, swapped(move, position)) == position } by {
    swap_undoes_itself(move, position)
  }
}

// An outcome's boards that differ only in which of a split's squares has the token. Its key is the
// outcome, and the rest of the board.
data Group { rolls: Rolls, weights: [Int; 4] = [0; 4], dice: i128 = 0 }
type Groups = Map<(Size, Board), Group>

// Only a split adds entries.
fn Repeats.split(edit self, move: Move, max_entries: Int) {
  proved require move.kind == :split
  claim if succeeds { @follows(old self, move) }
  claim never (fails TooLarge.splits)

  groups = grouped(@entries, move, max_entries)
  spec before = @entries
  keep_missed(edit @entries, move)
  spec missed = @entries
  add_groups(edit @entries, groups, move, @scale)
  proof follows_split(before, missed, @entries, groups, @own, move)
  @scale *= 4
}

// Fails as soon as it's known that the split would leave too many entries.
fn grouped(entries: [Entry], split: Move, max_entries: Int) -> Groups {
  proved require split.kind == :split and are_distinct(entries)
  claim if succeeds { are_groups_of(result, entries, split) }
  claim never (fails TooLarge.splits)

  tokens = board.tokens<4>(split.squares)
  var groups = Groups(), missed = 0
  for at, entry in entries {
    invariant are_groups_of(groups, entries[..at], split)

    spec earlier = groups
    if split.acts_on(entry.board) {
      key = (entry.outcome, entry.board & ~split.squares)
      lane = lane_of(tokens, entry.board & split.squares)
      proof {
        place_in_group(split, entry.board, lane)
        not_listed(entries[..at], entry.outcome, entry.board)
        prove has_lanes(groups, entries[..at], split, key.0, key.1)
      }

      put_in_group(edit groups, key, lane, entry)
      proof one_more_grouped(earlier, groups, entries[..at], entry, split, lane)
    } else {
      missed += 1
      proof one_more_missed(groups, entries[..at], entry, split)
    }

    if missed + 4 * groups.size > max_entries { fail TooLarge.boards }
  }

  groups
}

fn put_in_group(edit groups: Groups, key: (Size, Board), lane: Int, entry: Entry) {
  proved require 0 <= lane < 4 and lane_weight(groups, key, lane) == 0
  claim has_added(groups, old groups, key, lane, entry)

  edit group = groups.get_or_insert(key, Group { rolls: entry.rolls })
  group.weights[lane] = entry.weight
  group.dice += entry.dice
}

fn keep_missed(edit entries: List<Entry>, split: Move) {
  proved require are_distinct(entries)
  claim are_distinct(entries)
  claim every entry in entries { not split.acts_on(entry.board) }
  claim squares_of(entries) == 4 * (squares_of(old entries) - acted_squares(old entries, split))
  claim dice_of(entries) == 4 * (dice_of(old entries) - acted_dice(old entries, split))
  claim are_missed(entries, old entries, split)

  spec before = entries
  proof missed_totals(entries, split)
  entries.retain(entry => not split.acts_on(entry.board))
  spec missed = entries
  for edit entry in entries {
    entry.weight *= 2
    entry.dice *= 4
  }

  proof doubled_totals(missed, entries)
  prove every outcome: Size {
    every position: Board {
      weight_in(entries, outcome, position)
        == if split.acts_on(position) { 0 } else { 2 * weight_in(before, outcome, position) }
    }
  } by {
    missed_weights(before, split, outcome, position)
    moved_weights(missed, entries, outcome, position, outcome, position, 2)
  }
}

// The scale is the one from before the split, which is also the place of its two bits in the rolls.
fn add_groups(edit entries: List<Entry>, groups: Groups, split: Move, scale: i128) {
  proved require split.kind == :split and are_distinct(entries)
  proved require every entry in entries { not split.acts_on(entry.board) }
  proved require every key, _ in groups { split.focus().is_rest(key.1) }
  claim are_distinct(entries)
  claim squares_of(entries) == squares_of(old entries) + 4 * group_squares(groups)
  claim dice_of(entries) == dice_of(old entries) + 4 * group_dice(groups)
  claim every outcome: Size {
    every position: Board {
      weight_in(entries, outcome, position)
        == weight_in(old entries, outcome, position) + weight_from(groups, split, outcome, position)
    }
  }

  tokens = board.tokens<4>(split.squares)
  spec before = entries
  for key, group in groups {
    invariant are_distinct(entries)
    invariant every outcome: Size {
      every position: Board {
        weight_in(entries, outcome, position)
          == weight_in(before, outcome, position)
            + if _rest.has((outcome, position & ~split.squares)) {
              0
            } else {
              weight_from(groups, split, outcome, position)
            }
      }
    }

    invariant every entry in entries {
      not split.acts_on(entry.board) or not _rest.has((entry.outcome, entry.board & ~split.squares))
    }

    proof {
      tokens_rise(split)
      group_boards(split, key.1)
    }

    spread = group.spread(key.0, key.1, tokens, scale)
    prove every outcome: Size {
      every position: Board {
        weight_in(entries + spread, outcome, position)
          == weight_in(entries, outcome, position)
            + if key == (outcome, position & ~split.squares) {
              weight_from(groups, split, outcome, position)
            } else {
              0
            }
      }
    } by {
      spread_weights(spread, groups, key, split, outcome, position)
    }

    entries.extend(spread)
  }
}

fn Group.spread(self, outcome: Size, rest: Board, tokens: [Board; 4], scale: i128) -> [Entry; 4] {
  claim every lane, entry in result {
    entry.outcome == outcome
      and entry.board == rest | tokens[lane]
      and entry.weight == @weights.sum() - 2 * @weights[lane]
  }

  claim squares_of(result) == 4 * @squares()
  claim dice_of(result) == 4 * @dice

  [
    @entry(outcome, rest | tokens[0], 0, scale),
    @entry(outcome, rest | tokens[1], 1, scale),
    @entry(outcome, rest | tokens[2], 2, scale),
    @entry(outcome, rest | tokens[3], 3, scale),
  ]
}

// A token brings its weight to each other square, and the opposite one to its own.
fn Group.entry(self, outcome: Size, position: Board, lane: Int, scale: i128) -> Entry {
  weight = @weights.sum() - 2 * @weights[lane]
  Entry { outcome, board: position, weight, dice: @dice, rolls: @rolls + lane * scale }
}

fn lane_of(tokens: [Board; 4], token: Board) -> Int {
  Int(token > tokens[0]) + Int(token > tokens[1]) + Int(token > tokens[2])
}

// Each outcome goes on in two ways, and those that some board allows become the new outcomes.
fn Repeats.look(edit self, square: Square, saw_token: Bool) {
  claim @scale == old @scale
  claim every weights: Model {
    if (old self).has_own(weights) {
      @has_own(weights.agreeing(Goal.of_square(square, saw_token)))
    }
  }

  is_possible = possible_ways(@entries, @outcome_count, square)
  if not is_possible[way(@own, saw_token)] { panic("dice allow whatever the rules do") }

  (numbers, count) = numbered(is_possible)
  spec before = @entries
  for edit entry in @entries {
    entry.outcome = numbers[way(entry.outcome, board.has(entry.board, square))]
  }

  prove every at, entry in before {
    @entries[at]
      == Entry { ..entry, outcome: numbers[way(entry.outcome, board.has(entry.board, square))] }
  }

  prove every position: Board {
    weight_in(@entries, numbers[way(@own, saw_token)], position)
      == if board.has(position, square) == saw_token {
        weight_in(before, @own, position)
      } else {
        0
      }
  } by {
    moved_weights(
      before,
      @entries,
      @own,
      position,
      numbers[way(@own, saw_token)],
      position,
      Int(board.has(position, square) == saw_token),
    )
  }

  @own = numbers[way(@own, saw_token)]
  @outcome_count = count
}

fn possible_ways(entries: [Entry], outcome_count: Size, square: Square) -> List<Bool> {
  claim every entry in entries {
    result.get(way(entry.outcome, board.has(entry.board, square))) == true
  }

  var is_possible = List.filled(2 * outcome_count, false)
  for entry in entries {
    is_possible[way(entry.outcome, board.has(entry.board, square))] = true
  }

  is_possible
}

// Numbers the ways that are possible, and says how many there are.
fn numbered(is_possible: [Bool]) -> (List<Size>, Size) {
  claim result.0.size == is_possible.size
  claim every j in 0..is_possible.size {
    every i in 0..j { not is_possible[i] or result.0[i] < result.0[j] }
  }

  var numbers = List<Size>(), count = 0
  for is_kept in is_possible {
    numbers.push(count)
    count += Int(is_kept)
  }

  (numbers, count)
}

fn way(outcome: Size, has_token: Bool) -> Int { 2 * outcome + Int(not has_token) }
