// Says which boards there were after any turn, usually without rewinding the game.
//
// A census is taken before each split and look. Other moves take each board to just one, so between
// censuses a board is followed forward to the next. Only the latest censuses are kept if they'd
// take too much memory, and for turns before those, a copy of the state is rewound.
import ./board { Board }
import ./census { Census }
import ./game { Turn }
import ./state { State }

// A board is never followed for longer than this.
const turns_between_censuses = 64

// The censuses may take this much memory, or this much for each board that the game has had.
const least_budget = 1 << 20
const budget_per_board = 16

// `bytes` includes the layout, unless an earlier entry has counted it.
data Entry { turn_count: Int, census: Census, layout_version: Int, bytes: Int }

// The entries cover every turn from `first_covered` on.
pub type Past {
  entries: Deque<Entry> = Deque(),
  first_covered: Int = 0,
  bytes: Int = 0,
  budget: Int = least_budget,
}

pub fn Past.new(budget: Int = least_budget) -> Past { Past { budget } }

// Whether the state that followed `turn_count` turns has to be recorded, for the next one.
pub fn needs_census(turn_count: Int, is_one_to_one: Bool) -> Bool {
  not is_one_to_one or (turn_count + 1) % turns_between_censuses == 0
}

// Records the state that followed `turn_count` turns.
pub fn Past.record(edit self, turn_count: Int, take census: Census, layout_version: Int) {
  is_counted = @entries.last()?.layout_version == layout_version
  bytes = census.bytes() + (if is_counted { 0 } else { census.layout.bytes() })
  @budget = max(@budget, budget_per_board * census.layout.size)
  @bytes += bytes
  @entries.push_back(Entry { turn_count, census, layout_version, bytes })

  while @bytes > @budget {
    oldest = @entries.pop_front() else panic("the bytes are the entries'")
    @bytes -= oldest.bytes
    @first_covered = oldest.turn_count + 1
  }
}

// Forgets a turn that was undone, which leaves `turn_count` of them.
pub fn Past.forget(edit self, turn_count: Int) {
  if @entries.last()?.turn_count == turn_count and @entries.pop_back() is some(entry) {
    @bytes -= entry.bytes
  }

  @first_covered = min(@first_covered, turn_count)
}

// Goes back through a game, which has to be settled. Its first `entry_count` entries are before the
// turn that it has reached. `rewound` is a state, and the number of turns that led to it.
pub type Walk {
  past: read Past,
  turns: [Turn],
  present: read State,
  entry_count: Int,
  rewound: (State, Int)? = none,
}
  claim game.led_to(@turns, @present)
  claim if @rewound is some((state, reached)) {
    0 <= reached <= @turns.size and game.led_to(@turns[..reached], state)
  }

pub fn Past.walk(self, turns: [Turn], present: State) -> Walk {
  proved require game.led_to(turns, present)

  Walk { past: self, turns, present, entry_count: @entries.size }
}

// Whether the board was there after this many turns, which can't be more than in the last call.
pub fn Walk.had(edit self, turn_count: Int, position: Board) -> Bool {
  if turn_count < @past.first_covered { return @rewind(turn_count, position) }

  while @entry_count > 0 and @past.entries[@entry_count - 1].turn_count >= turn_count {
    @entry_count -= 1
  }

  next = @past.entries.get(@entry_count)
  var later = position
  for turn in @turns[turn_count..next?.turn_count else @turns.size] {
    if turn.action is :moved(move) and move.kind == :swap { later = move.after_swap(later) }
  }

  if next is some(entry) { entry.census.has(later) } else { @present.weight_of(later) != 0 }
}

fn Walk.rewind(edit self, turn_count: Int, position: Board) -> Bool {
  var (state, reached) = @rewound.take() else (copy @present, @turns.size)
  if turn_count > reached { panic("a walk only goes back") }
  for at in reverse turn_count..reached {
    invariant game.led_to(@turns[..at], state)

    @turns[at].rewind(edit state)
  }

  was_there = state.weight_of(position) != 0
  @rewound = (state, turn_count)
  was_there
}
