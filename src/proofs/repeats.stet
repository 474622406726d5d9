// Why a list of entries keeps its totals, and has the weights that the rules give.
part of repeats

pub spec fn Entry.square(self) -> Int { @weight * @weight }

pub spec fn squares_of(entries: [Entry]) -> Int { entries.sum(entry => entry.square()) }

pub spec fn dice_of(entries: [Entry]) -> Int { entries.sum(entry => entry.dice) }

spec fn acted_squares(entries: [Entry], move: Move) -> Int {
  entries.sum(entry => if move.acts_on(entry.board) { entry.square() } else { 0 })
}

spec fn acted_dice(entries: [Entry], move: Move) -> Int {
  entries.sum(entry => if move.acts_on(entry.board) { entry.dice } else { 0 })
}

spec fn group_squares(groups: Groups) -> Int { groups.values().sum(group => group.squares()) }

spec fn group_dice(groups: Groups) -> Int { groups.values().sum(group => group.dice) }

spec fn are_distinct(entries: [Entry]) -> Bool {
  every j in 0..entries.size {
    every i in 0..j {
      entries[i].outcome != entries[j].outcome or entries[i].board != entries[j].board
    }
  }
}

spec fn Entry.weight_at(self, outcome: Int, position: Board) -> Int {
  if @outcome == outcome and @board == position { @weight } else { 0 }
}

// The weight of a board in an outcome, which is 0 if it isn't listed.
spec fn weight_in(entries: [Entry], outcome: Int, position: Board) -> Int {
  entries.sum(entry => entry.weight_at(outcome, position))
}

spec fn Group.squares(self) -> Int {
  @weights[0] * @weights[0]
    + @weights[1] * @weights[1]
    + @weights[2] * @weights[2]
    + @weights[3] * @weights[3]
}

spec fn lane_weight(groups: Groups, key: (Size, Board), lane: Int) -> Int {
  if groups.get(key) is some(group) and 0 <= lane < 4 { group.weights[lane] } else { 0 }
}

// The groups hold just the entries that the split acts on.
spec fn are_groups_of(groups: Groups, entries: [Entry], split: Move) -> Bool {
  (every key, _ in groups { split.focus().is_rest(key.1) })
    and (every outcome: Size {
      every rest: Board { has_lanes(groups, entries, split, outcome, rest) }
    })
    and group_squares(groups) == acted_squares(entries, split)
    and group_dice(groups) == acted_dice(entries, split)
}

spec fn has_lanes(
  groups: Groups,
  entries: [Entry],
  split: Move,
  outcome: Size,
  rest: Board,
) -> Bool {
  not split.focus().is_rest(rest) or every lane in 0..4 {
    lane_weight(groups, (outcome, rest), lane)
      == weight_in(entries, outcome, rest | token_of(split.squares, lane))
  }
}

// A group's four boards are all different, and the split acts on each.
proof fn group_boards(split: Move, rest: Board) {
  require split.kind == :split, split.focus().is_rest(rest)
  claim every lane in 0..4 {
    position = rest | token_of(split.squares, lane)
    split.acts_on(position)
      and position & ~split.squares == rest
      and position & split.squares == token_of(split.squares, lane)
  }

  tokens_rise(split)
  model.tokens_are(split)
}

proof fn tokens_rise(split: Move) {
  require split.kind == :split
  claim token_of(split.squares, 0) < token_of(split.squares, 1)
  claim token_of(split.squares, 1) < token_of(split.squares, 2)
  claim token_of(split.squares, 2) < token_of(split.squares, 3)
}

proof fn not_listed(entries: [Entry], outcome: Int, position: Board) {
  require every entry in entries { entry.outcome != outcome or entry.board != position }
  claim weight_in(entries, outcome, position) == 0
}

spec fn swapped(swap: Move, position: Board) -> Board {
  if swap.acts_on(position) { position ^ swap.squares } else { position }
}

proof fn swap_undoes_itself(swap: Move, position: Board) {
  require swap.kind == :swap
  claim swapped(swap, swapped(swap, position)) == position
}

proof fn place_in_group(split: Move, position: Board, lane: Int) {
  require split.kind == :split, split.acts_on(position)
  require lane == lane_for(split, position)
  claim split.focus().is_rest(position & ~split.squares)
  claim position == (position & ~split.squares) | token_of(split.squares, lane)

  model.acts_by_lanes(split, position)
  tokens_rise(split)
  group_boards(split, position & ~split.squares)
}

// The groups are as they were, but for this entry in a lane that was free.
spec fn has_added(
  groups: Groups,
  before: Groups,
  key: (Size, Board),
  lane: Int,
  entry: Entry,
) -> Bool {
  (every other: (Size, Board) { groups.has(other) == (other == key or before.has(other)) })
    and (every other: (Size, Board) {
      every k in 0..4 {
        lane_weight(groups, other, k)
          == if other == key and k == lane { entry.weight } else { lane_weight(before, other, k) }
      }
    })
    and group_squares(groups) == group_squares(before) + entry.square()
    and group_dice(groups) == group_dice(before) + entry.dice
}

proof fn one_more_entry(entries: [Entry], entry: Entry, outcome: Int, position: Board) {
  claim weight_in(entries + [entry], outcome, position)
    == weight_in(entries, outcome, position) + entry.weight_at(outcome, position)
}

proof fn one_more_missed(groups: Groups, entries: [Entry], entry: Entry, split: Move) {
  require split.kind == :split,
    are_groups_of(groups, entries, split),
    not split.acts_on(entry.board)
  claim are_groups_of(groups, entries + [entry], split)

  prove every outcome: Size {
    every rest: Board { has_lanes(groups, entries + [entry], split, outcome, rest) }
  } by {
    if split.focus().is_rest(rest) { group_boards(split, rest) }
  }
}

proof fn one_more_grouped(
  before: Groups,
  groups: Groups,
  entries: [Entry],
  entry: Entry,
  split: Move,
  lane: Int,
) {
  key = (entry.outcome, entry.board & ~split.squares)

  require split.kind == :split, are_groups_of(before, entries, split), split.acts_on(entry.board)
  require 0 <= lane < 4,
    split.focus().is_rest(key.1),
    entry.board == key.1 | token_of(split.squares, lane)
  require weight_in(entries, entry.outcome, entry.board) == 0,
    has_added(groups, before, key, lane, entry)

  claim are_groups_of(groups, entries + [entry], split)

  tokens_rise(split)
  group_boards(split, key.1)
  prove every outcome: Size {
    every rest: Board { has_lanes(groups, entries + [entry], split, outcome, rest) }
  } by {
    prove has_lanes(before, entries, split, outcome, rest)
    if split.focus().is_rest(rest) {
      group_boards(split, rest)
      prove every k in 0..4 {
        lane_weight(groups, (outcome, rest), k)
          == weight_in(entries + [entry], outcome, rest | token_of(split.squares, k))
      } by {
        one_more_entry(entries, entry, outcome, rest | token_of(split.squares, k))
        prove (entry.board == rest | token_of(split.squares, k)) == (rest == key.1 and k == lane)
      }
    }
  }
}

proof fn missed_totals(entries: [Entry], split: Move) {
  missed = entries.filter(entry => not split.acts_on(entry.board))
  claim squares_of(missed) == squares_of(entries) - acted_squares(entries, split)
  claim dice_of(missed) == dice_of(entries) - acted_dice(entries, split)
}

proof fn doubled_totals(before: [Entry], after: [Entry]) {
  require before.size == after.size
  require every at, entry in before {
    after[at].weight == 2 * entry.weight and after[at].dice == 4 * entry.dice
  }

  claim squares_of(after) == 4 * squares_of(before) and dice_of(after) == 4 * dice_of(before)

  if before.size > 0 {
    doubled_totals(before[..before.size - 1], after[..after.size - 1])
  }
}

// The game's own outcome has just these weights.
pub spec fn Repeats.has_own(self, weights: Model) -> Bool { lists(@entries, @own, weights) }

spec fn lists(entries: [Entry], outcome: Int, weights: Model) -> Bool {
  every position: Board {
    weight_in(entries, outcome, position) == weights.weight(position)
  }
}

spec fn Repeats.follows(self, before: Repeats, move: Move) -> Bool {
  @scale == (if move.kind == :split { 4 * before.scale } else { before.scale })
    and @own == before.own
    and sums_histories(@entries, before.entries, @own, move)
}

spec fn sums_histories(entries: [Entry], before: [Entry], outcome: Int, move: Move) -> Bool {
  every weights: Model {
    if lists(before, outcome, weights) { lists(entries, outcome, weights.summed(move)) }
  }
}

// Each entry keeps its place, and brings this many times as much to one board as it did to another.
proof fn moved_weights(
  before: [Entry],
  after: [Entry],
  outcome: Int,
  position: Board,
  next_outcome: Int,
  next_position: Board,
  times: Int,
) {
  require before.size == after.size
  require every at, entry in before {
    after[at].weight_at(next_outcome, next_position) == times * entry.weight_at(outcome, position)
  }

  claim weight_in(after, next_outcome, next_position)
    == times * weight_in(before, outcome, position)

  if before.size > 0 {
    last = before.size - 1
    moved_weights(
      before[..last],
      after[..last],
      outcome,
      position,
      next_outcome,
      next_position,
      times,
    )
  }
}

proof fn follows_sign(before: [Entry], after: [Entry], outcome: Int, sign: Move) {
  require sign.kind == :sign, before.size == after.size
  require every at, entry in before {
    after[at].outcome == entry.outcome
      and after[at].board == entry.board
      and after[at].weight == if sign.acts_on(entry.board) { -entry.weight } else { entry.weight }
  }

  claim sums_histories(after, before, outcome, sign)

  prove every position: Board {
    weight_in(after, outcome, position)
      == (if sign.acts_on(position) { -1 } else { 1 }) * weight_in(before, outcome, position)
  } by {
    moved_weights(
      before,
      after,
      outcome,
      position,
      outcome,
      position,
      if sign.acts_on(position) { -1 } else { 1 },
    )
  }
}

proof fn follows_swap(before: [Entry], after: [Entry], outcome: Int, swap: Move) {
  require swap.kind == :swap, before.size == after.size
  require every at, entry in before {
    after[at] == Entry { ..entry, board: swapped(swap, entry.board) }
  }

  claim sums_histories(after, before, outcome, swap)

  prove every position: Board {
    weight_in(after, outcome, position) == weight_in(before, outcome, swapped(swap, position))
  } by {
    swap_undoes_itself(swap, position)
  }
}

// A split doubles the boards that it misses.
spec fn are_missed(entries: [Entry], before: [Entry], split: Move) -> Bool {
  every outcome: Size {
    every position: Board {
      weight_in(entries, outcome, position)
        == if split.acts_on(position) { 0 } else { 2 * weight_in(before, outcome, position) }
    }
  }
}

proof fn missed_weights(entries: [Entry], split: Move, outcome: Int, position: Board) {
  claim weight_in(entries.filter(entry => not split.acts_on(entry.board)), outcome, position)
    == if split.acts_on(position) { 0 } else { weight_in(entries, outcome, position) }
}

spec fn lane_for(split: Move, position: Board) -> Int {
  Int(position & split.squares > token_of(split.squares, 0))
    + Int(position & split.squares > token_of(split.squares, 1))
    + Int(position & split.squares > token_of(split.squares, 2))
}

// What its group brings to a board.
spec fn weight_from(groups: Groups, split: Move, outcome: Size, position: Board) -> Int {
  if not split.acts_on(position) { return 0 }
  key = (outcome, position & ~split.squares)
  lane_weight(groups, key, 0)
    + lane_weight(groups, key, 1)
    + lane_weight(groups, key, 2)
    + lane_weight(groups, key, 3)
    - 2 * lane_weight(groups, key, lane_for(split, position))
}

proof fn spread_weights(
  spread: [Entry],
  groups: Groups,
  key: (Size, Board),
  split: Move,
  outcome: Size,
  position: Board,
) {
  require split.kind == :split, split.focus().is_rest(key.1), spread.size == 4
  require groups.get(key) is some(group) and every lane, entry in spread {
    entry.outcome == key.0
      and entry.board == key.1 | token_of(split.squares, lane)
      and entry.weight == group.weights.sum() - 2 * group.weights[lane]
  }

  claim weight_in(spread, outcome, position)
    == if key == (outcome, position & ~split.squares) {
      weight_from(groups, split, outcome, position)
    } else {
      0
    }

  tokens_rise(split)
  group_boards(split, key.1)
  if split.acts_on(position) { place_in_group(split, position, lane_for(split, position)) }
  prove spread == [spread[0], spread[1], spread[2], spread[3]]
}

proof fn follows_split(
  before: [Entry],
  missed: [Entry],
  after: [Entry],
  groups: Groups,
  outcome: Size,
  split: Move,
) {
  require split.kind == :split,
    are_groups_of(groups, before, split),
    are_missed(missed, before, split)
  require every position: Board {
    weight_in(after, outcome, position)
      == weight_in(missed, outcome, position) + weight_from(groups, split, outcome, position)
  }

  claim sums_histories(after, before, outcome, split)

  prove every weights: Model {
    if lists(before, outcome, weights) { lists(after, outcome, weights.summed(split)) }
  } by {
    prove every position: Board {
      weight_in(after, outcome, position) == weights.history_sum(0, split, position)
    } by {
      if split.acts_on(position) {
        place_in_group(split, position, lane_for(split, position))
        prove has_lanes(groups, before, split, outcome, position & ~split.squares)
      }
    }
  }
}

// The squared weights of an outcome's entries that meet a goal.
pub spec fn squares_in(entries: [Entry], outcome: Int, goal: Goal) -> Int {
  entries.sum(entry => if entry.outcome == outcome and goal.is_met_by(entry.board) {
    entry.square()
  } else {
    0
  })
}

spec fn square_in(entries: [Entry], outcome: Int, goal: Goal, position: Board) -> Int {
  weight = weight_in(entries, outcome, position)
  if goal.is_met_by(position) { weight * weight } else { 0 }
}

proof fn squares_by_boards(entries: [Entry], outcome: Int, goal: Goal) {
  require are_distinct(entries)
  claim squares_in(entries, outcome, goal)
    == model.all_boards().sum(position => square_in(entries, outcome, goal, position))

  if entries.last() is some(last) {
    earlier = entries[..entries.size - 1]
    squares_by_boards(earlier, outcome, goal)
    not_listed(earlier, last.outcome, last.board)

    sum_differs_at(
      model.all_boards(),
      Int(last.board),
      position => square_in(entries, outcome, goal, position),
      position => square_in(earlier, outcome, goal, position),
    )
  }
}

pub proof fn Repeats.own_total(self, weights: Model, goal: Goal) {
  require @has_own(weights)
  claim squares_in(@entries, @own, goal) == weights.total(goal, :squared)

  squares_by_boards(@entries, @own, goal)
  sum_same(
    model.all_boards(),
    position => square_in(@entries, @own, goal, position),
    position => weights.share(goal, :squared, position),
  )
}
