// Adds boards to a packed list or takes them out, and carries the weights over to the new list.
import ./board { Board, Square }
import ./branches { Branch, Weight }
import ./layout { Builder, Layout, low_mask, missing }
import ./plans { Memo, Plan }

// Adds the boards that the plan's groups lack.
pub fn completed<n>(listed: Layout, plan: Plan<n>) -> Layout {
  var added = plan.missing_boards(0, listed.cut)
  for lane in 1..n { added = union(added, plan.missing_boards(lane, listed.cut)) }
  union(listed, added)
}

// Merges two lists that have no board in common.
fn union(left: Layout, right: Layout) -> Layout {
  require left.cut == right.cut

  var builder = Builder.new(left.cut), i = 0, j = 0
  var known = Memo<2>.new(max(left.patterns.size, right.patterns.size))
  while i < left.runs.size or j < right.runs.size {
    high = min(left.highs.get(i) else u64.max_value(), right.highs.get(j) else u64.max_value())
    a = if left.highs.get(i) == high { left.runs[i].pattern } else { missing }
    b = if right.highs.get(j) == high { right.runs[j].pattern } else { missing }
    pattern =
      known.get([a, b]) else known.put([a, b], builder.pattern(merged(left.lows(a), right.lows(b))))
    builder.add_run(high, pattern)
    i += Int(a != missing)
    j += Int(b != missing)
  }

  builder.finish()
}

// A move usually adds only a few boards, so `right` is best the shorter.
fn merged(left: [Board], right: [Board]) -> List<Board> {
  var both = List.filled(left.size + right.size, u64(0)), i = 0
  for j, added in right {
    while i < left.size and left[i] < added {
      both[i + j] = left[i]
      i += 1
    }

    both[i + j] = added
  }

  both[i + right.size..].copy_from(left[i..])
  both
}

// Keeps the boards that agree with what was seen on a square.
pub fn agreeing(listed: Layout, square: Square, has_token: Bool) -> Layout {
  is_low = square < listed.cut
  var builder = Builder.new(listed.cut), known = Memo<1>.new(listed.patterns.size)
  for number, run in listed.runs {
    high = listed.highs[number]
    if not is_low and board.has(high, square) != has_token { continue }
    pattern = known.get([run.pattern]) else {
      lows = listed.patterns[run.pattern].filter(
        low => not is_low or board.has(low, square) == has_token
      )
      known.put([run.pattern], builder.pattern(lows))
    }

    builder.add_run(high, pattern)
  }

  builder.finish()
}

// Keeps the boards whose weights aren't 0.
pub fn without_zeros(listed: Layout, weights: [Weight]) -> Layout {
  var builder = Builder.new(listed.cut), kept = List<Board>()
  for number, run in listed.runs {
    lows = listed.patterns[run.pattern]
    kept.grow_to(lows.size, 0)
    var size = 0
    for offset, weight in weights[run.start..][..lows.size] {
      kept[size] = lows[offset]
      size += Int(weight != 0)
    }

    builder.add_run(listed.highs[number], builder.pattern(kept[..size]))
  }

  builder.finish()
}

// Merges in the arrivals, which are lanes of new boards, and leaves out the weights that are 0.
// That has to leave `count` boards.
pub fn with_arrivals<n>(
  listed: Layout,
  weights: [Weight],
  take arrivals: [List<Branch>; n],
  count: Int,
) -> (Layout, List<Weight>) {
  var waiting = arrivals[0].take()
  for lane in 1..n { waiting = merged_branches(waiting, arrivals[lane]) }

  var boards = List.filled(count + 1, u64(0)), kept = List<Weight>.filled(count + 1, 0)
  var size = 0, next = 0, due = waiting.first()?.board else u64.max_value()
  listed.each_board((at, position) => {
    while due < position {
      (boards[size], kept[size]) = (due, waiting[next].weight)
      size += 1
      next += 1
      due = waiting.get(next)?.board else u64.max_value()
    }

    (boards[size], kept[size]) = (position, weights[at])
    size += Int(weights[at] != 0)
  })

  for at, branch in waiting[next..] {
    (boards[size + at], kept[size + at]) = (branch.board, branch.weight)
  }

  boards.truncate(count)
  kept.truncate(count)
  (Layout.unpacked(boards), kept)
}

fn merged_branches(left: [Branch], right: [Branch]) -> List<Branch> {
  var both = List<Branch>(), i = 0, j = 0
  both.reserve_exact(left.size + right.size)
  while i < left.size and j < right.size {
    if left[i].board < right[j].board {
      both.push(left[i])
      i += 1
    } else {
      both.push(right[j])
      j += 1
    }
  }

  both.extend(left[i..])
  both.extend(right[j..])
  both
}

// Returns a weight for each board of `to`, which is 0 for one that isn't in `from`.
pub fn carried(from: Layout, weights: [Weight], to: Layout) -> List<Weight> {
  require from.cut == to.cut, weights.size == from.size

  var result = List<Weight>.filled(to.size, 0), next = 0
  var known = Memo<2>.new(max(from.patterns.size, to.patterns.size))
  var spans = List<Span>(), route_ends: List<Int> = [0]
  for number, run in to.runs {
    while next < from.runs.size and from.highs[next] < to.highs[number] { next += 1 }
    if from.highs.get(next) != to.highs[number] { continue }

    source = from.runs[next]
    old_lows = from.patterns[source.pattern]
    new_lows = to.patterns[run.pattern]
    route = known.get([source.pattern, run.pattern]) else {
      add_shared_spans(old_lows, new_lows, edit spans)
      route_ends.push(spans.size)
      known.put([source.pattern, run.pattern], route_ends.size - 1)
    }

    for span in spans[route_ends[route - 1]..route_ends[route]] {
      old_weights = weights[source.start + span.from..][..span.size]
      edit new_weights = result[run.start + span.to..][..span.size]
      if span.size == 1 {
        new_weights[0] = old_weights[0]
      } else {
        new_weights.copy_from(old_weights)
      }
    }
  }

  result
}

// Boards that are side by side in two patterns.
data Span { from: Size, to: Size, size: Size }

fn add_shared_spans(left: [Board], right: [Board], edit spans: List<Span>) {
  var i = 0, j = 0
  while i < left.size and j < right.size {
    if left[i] < right[j] {
      i += 1
    } else if left[i] > right[j] {
      j += 1
    } else {
      size = left[i..].common_prefix(right[j..]).size
      spans.push(Span { from: i, to: j, size })
      i += size
      j += size
    }
  }
}
