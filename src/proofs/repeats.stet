// Why a list of entries keeps its totals.
part of repeats

pub spec fn Entry.square(self) -> Int { @weight * @weight }

pub spec fn squares_of(entries: [Entry]) -> Int { entries.sum(entry => entry.square()) }

pub spec fn dice_of(entries: [Entry]) -> Int { entries.sum(entry => entry.dice) }

spec fn acted_squares(entries: [Entry], move: Move) -> Int {
  entries.sum(entry => if move.acts_on(entry.board) { entry.square() } else { 0 })
}

spec fn acted_dice(entries: [Entry], move: Move) -> Int {
  entries.sum(entry => if move.acts_on(entry.board) { entry.dice } else { 0 })
}

spec fn group_squares(groups: Groups) -> Int { groups.values().sum(group => group.squares()) }

spec fn group_dice(groups: Groups) -> Int { groups.values().sum(group => group.dice) }

spec fn are_distinct(entries: [Entry]) -> Bool {
  every j in 0..entries.size {
    every i in 0..j {
      entries[i].outcome != entries[j].outcome or entries[i].board != entries[j].board
    }
  }
}

// The weight of a board in an outcome, which is 0 if it isn't listed.
spec fn weight_in(entries: [Entry], outcome: Int, position: Board) -> Int {
  entries.sum(entry => if entry.outcome == outcome and entry.board == position {
    entry.weight
  } else {
    0
  })
}

spec fn Group.squares(self) -> Int {
  @weights[0] * @weights[0]
    + @weights[1] * @weights[1]
    + @weights[2] * @weights[2]
    + @weights[3] * @weights[3]
}

spec fn lane_weight(groups: Groups, key: (Size, Board), lane: Int) -> Int {
  if groups.get(key) is some(group) and 0 <= lane < 4 { group.weights[lane] } else { 0 }
}

// The groups hold just the entries that the split acts on.
spec fn are_groups_of(groups: Groups, entries: [Entry], split: Move) -> Bool {
  (every key, _ in groups { split.focus().is_rest(key.1) })
    and (every outcome: Size {
      every rest: Board { has_lanes(groups, entries, split, outcome, rest) }
    })
    and group_squares(groups) == acted_squares(entries, split)
    and group_dice(groups) == acted_dice(entries, split)
}

spec fn has_lanes(
  groups: Groups,
  entries: [Entry],
  split: Move,
  outcome: Size,
  rest: Board,
) -> Bool {
  not split.focus().is_rest(rest) or every lane in 0..4 {
    lane_weight(groups, (outcome, rest), lane)
      == weight_in(entries, outcome, rest | token_of(split.squares, lane))
  }
}

// A group's four boards are all different, and the split acts on each.
proof fn group_boards(split: Move, rest: Board) {
  require split.kind == :split, split.focus().is_rest(rest)
  claim every lane in 0..4 {
    position = rest | token_of(split.squares, lane)
    split.acts_on(position)
      and position & ~split.squares == rest
      and position & split.squares == token_of(split.squares, lane)
  }

  tokens_rise(split)
  model.tokens_are(split)
}

proof fn tokens_rise(split: Move) {
  require split.kind == :split
  claim token_of(split.squares, 0) < token_of(split.squares, 1)
  claim token_of(split.squares, 1) < token_of(split.squares, 2)
  claim token_of(split.squares, 2) < token_of(split.squares, 3)
}

proof fn not_listed(entries: [Entry], outcome: Int, position: Board) {
  require every entry in entries { entry.outcome != outcome or entry.board != position }
  claim weight_in(entries, outcome, position) == 0
}

spec fn swapped(swap: Move, position: Board) -> Board {
  if swap.acts_on(position) { position ^ swap.squares } else { position }
}

proof fn swap_undoes_itself(swap: Move, position: Board) {
  require swap.kind == :swap
  claim swapped(swap, swapped(swap, position)) == position
}

proof fn place_in_group(split: Move, position: Board, lane: Int) {
  require split.kind == :split, split.acts_on(position)
  require lane
    == Int(position & split.squares > token_of(split.squares, 0))
      + Int(position & split.squares > token_of(split.squares, 1))
      + Int(position & split.squares > token_of(split.squares, 2))
  claim split.focus().is_rest(position & ~split.squares)
  claim position == (position & ~split.squares) | token_of(split.squares, lane)

  model.acts_by_lanes(split, position)
  tokens_rise(split)
  group_boards(split, position & ~split.squares)
}

// The groups are as they were, but for this entry in a lane that was free.
spec fn has_added(
  groups: Groups,
  before: Groups,
  key: (Size, Board),
  lane: Int,
  entry: Entry,
) -> Bool {
  (every other: (Size, Board) { groups.has(other) == (other == key or before.has(other)) })
    and (every other: (Size, Board) {
      every k in 0..4 {
        lane_weight(groups, other, k)
          == if other == key and k == lane { entry.weight } else { lane_weight(before, other, k) }
      }
    })
    and group_squares(groups) == group_squares(before) + entry.square()
    and group_dice(groups) == group_dice(before) + entry.dice
}

proof fn one_more_entry(entries: [Entry], entry: Entry, outcome: Int, position: Board) {
  claim weight_in(entries + [entry], outcome, position)
    == weight_in(entries, outcome, position)
      + if entry.outcome == outcome and entry.board == position { entry.weight } else { 0 }
}

proof fn one_more_missed(groups: Groups, entries: [Entry], entry: Entry, split: Move) {
  require split.kind == :split,
    are_groups_of(groups, entries, split),
    not split.acts_on(entry.board)
  claim are_groups_of(groups, entries + [entry], split)

  prove every outcome: Size {
    every rest: Board { has_lanes(groups, entries + [entry], split, outcome, rest) }
  } by {
    prove has_lanes(groups, entries, split, outcome, rest)
    if split.focus().is_rest(rest) { group_boards(split, rest) }
  }
}

proof fn one_more_grouped(
  before: Groups,
  groups: Groups,
  entries: [Entry],
  entry: Entry,
  split: Move,
  lane: Int,
) {
  key = (entry.outcome, entry.board & ~split.squares)

  require split.kind == :split, are_groups_of(before, entries, split), split.acts_on(entry.board)
  require 0 <= lane < 4,
    split.focus().is_rest(key.1),
    entry.board == key.1 | token_of(split.squares, lane)
  require weight_in(entries, entry.outcome, entry.board) == 0,
    has_added(groups, before, key, lane, entry)

  claim are_groups_of(groups, entries + [entry], split)

  tokens_rise(split)
  group_boards(split, key.1)
  prove every outcome: Size {
    every rest: Board { has_lanes(groups, entries + [entry], split, outcome, rest) }
  } by {
    prove has_lanes(before, entries, split, outcome, rest)
    if split.focus().is_rest(rest) {
      group_boards(split, rest)
      prove every k in 0..4 {
        lane_weight(groups, (outcome, rest), k)
          == weight_in(entries + [entry], outcome, rest | token_of(split.squares, k))
      } by {
        one_more_entry(entries, entry, outcome, rest | token_of(split.squares, k))
        prove (entry.board == rest | token_of(split.squares, k)) == (rest == key.1 and k == lane)
      }
    }
  }
}

proof fn missed_totals(entries: [Entry], split: Move) {
  missed = entries.filter(entry => not split.acts_on(entry.board))
  claim squares_of(missed) == squares_of(entries) - acted_squares(entries, split)
  claim dice_of(missed) == dice_of(entries) - acted_dice(entries, split)
}

proof fn doubled_totals(before: [Entry], after: [Entry]) {
  require before.size == after.size
  require every at, entry in before {
    after[at].weight == 2 * entry.weight and after[at].dice == 4 * entry.dice
  }

  claim squares_of(after) == 4 * squares_of(before) and dice_of(after) == 4 * dice_of(before)

  if before.size > 0 {
    doubled_totals(before[..before.size - 1], after[..after.size - 1])
  }
}
