// Adds boards to a packed list or takes them out, and carries the weights over to the new list.
part proofs/reshaping

import ./board { Board, Square }
import ./branches { Branch, Weight }
import ./layout {
  Builder, Layout, high_of, is_high, is_low, is_pattern, low_mask, low_of, lows_of, missing,
}
import ./model { weight_at }
import ./order { place_of, rises }
import ./plans { Memo, Plan }

// Adds the boards that the plan's groups lack.
pub fn completed<n>(listed: Layout, plan: Plan<n>) -> Layout {
  proved require plan.is_for(listed)
  claim every position in listed.boards { result.boards.has(position) }

  spec squares = plan.scope.focus.squares
  var added = plan.missing_boards(0, listed.cut)
  for lane in 1..n {
    invariant every position in added.boards {
      position & squares <= plan.tokens[lane - 1] and not listed.boards.has(position)
    }

    added = union(added, plan.missing_boards(lane, listed.cut))
  }

  union(listed, added)
}

// Merges two lists that have no board in common.
fn union(left: Layout, right: Layout) -> Layout {
  require left.cut == right.cut
  proved require are_apart(left.boards, right.boards)
  claim result.cut == left.cut
  claim every position: Board {
    result.boards.has(position) == (left.boards.has(position) or right.boards.has(position))
  }

  spec cut = left.cut
  var builder = Builder.new(left.cut), i = 0, j = 0
  var known = Memo<2>.new(max(left.patterns.size, right.patterns.size))
  proof {
    left.has_by_halves()
    right.has_by_halves()
  }

  spec var end = 0
  while i < left.runs.size or j < right.runs.size {
    invariant builder.layout.cut == cut and 0 <= i <= left.runs.size and 0 <= j <= right.runs.size
    invariant every number, high in left.highs { (high < end) == (number < i) }
    invariant every number, high in right.highs { (high < end) == (number < j) }
    invariant every high in builder.layout.highs { high < end }
    invariant every position: Board {
      builder.layout.boards.has(position)
        == (high_of(position, cut) < end
          and (left.boards.has(position) or right.boards.has(position)))
    }

    invariant every pair, pattern in known.all {
      builder.layout.is_pattern_number(pattern)
        and is_union(
          builder.lows(pattern),
          lows_of(left.patterns, pair[0]),
          lows_of(right.patterns, pair[1]),
        )
    }

    high = min(left.highs.get(i) else u64.max_value(), right.highs.get(j) else u64.max_value())
    a = if left.highs.get(i) == high { left.runs[i].pattern } else { missing }
    b = if right.highs.get(j) == high { right.runs[j].pattern } else { missing }
    proof {
      runs_before(left, i, high)
      runs_before(right, j, high)
      patterns_are_apart(left, right, high)
      left.has_pattern(a)
      right.has_pattern(b)
    }

    pattern =
      known.get([a, b]) else known.put([a, b], builder.pattern(merged(left.lows(a), right.lows(b))))
    prove is_union(builder.lows(pattern), left.lows_at(high), right.lows_at(high))
    prove every position: Board {
      if end <= high_of(position, cut) < high {
        not left.boards.has(position) and not right.boards.has(position)
      }
    }

    prove every position: Board {
      if high_of(position, cut) == high {
        builder.lows(pattern).has(low_of(position, cut))
          == (left.boards.has(position) or right.boards.has(position))
      }
    }

    builder.add_run(high, pattern)
    i += Int(a != missing)
    j += Int(b != missing)
    spec end = high + 1
  }

  builder.finish()
}

// A move usually adds only a few boards, so `right` is best the shorter.
fn merged(left: [Board], right: [Board]) -> List<Board> {
  proved require rises(left) and rises(right) and are_apart(left, right)
  claim rises(result) and is_union(result, left, right)
  claim every position in result { left.has(position) or right.has(position) }

  var both = List.filled(left.size + right.size, u64(0)), i = 0
  spec var done = List<Board>()
  for j, added in right {
    invariant 0 <= i <= left.size and both.size == left.size + right.size and both[..i + j] == done
    invariant is_merged(done, left, i, right, j)

    while i < left.size and left[i] < added {
      both[i + j] = left[i]
      spec done = done + [left[i]]
      i += 1
    }

    both[i + j] = added
    spec done = done + [added]
  }

  both[i + right.size..].copy_from(left[i..])
  prove both == done + left[i..]
  both
}

// Keeps the boards that agree with what was seen on a square.
pub fn agreeing(listed: Layout, square: Square, has_token: Bool) -> Layout {
  claim every position: Board {
    result.boards.has(position)
      == (listed.boards.has(position) and board.has(position, square) == has_token)
  }

  spec cut = listed.cut
  is_in_pattern = square < listed.cut
  var builder = Builder.new(listed.cut), known = Memo<1>.new(listed.patterns.size)
  proof listed.has_by_halves()
  for number, run in listed.runs {
    invariant builder.layout.cut == cut
      and every high in builder.layout.highs { is_before(high, listed, number) }
    invariant every position: Board {
      builder.layout.boards.has(position)
        == (is_before(high_of(position, cut), listed, number)
          and listed.boards.has(position)
          and board.has(position, square) == has_token)
    }

    invariant every key, pattern in known.all {
      builder.layout.is_pattern_number(pattern)
        and is_kept(builder.lows(pattern), lows_of(listed.patterns, key[0]), square, has_token, cut)
    }

    high = listed.highs[number]
    proof next_run(listed, number)
    prove every position: Board {
      if high_of(position, cut) == high {
        board.has(position, square)
          == board.has(if is_in_pattern { low_of(position, cut) } else { high }, square)
      }
    } by {
      has_square_by_halves(position, square, cut)
    }

    if not is_in_pattern and board.has(high, square) != has_token { continue }
    pattern = known.get([run.pattern]) else {
      lows = listed.patterns[run.pattern].filter(
        low => not is_in_pattern or board.has(low, square) == has_token
      )
      prove rises(lows) and is_pattern(lows, cut)
      prove is_kept(lows, lows_of(listed.patterns, run.pattern), square, has_token, cut)
      known.put([run.pattern], builder.pattern(lows))
    }

    prove is_kept(builder.lows(pattern), listed.patterns[run.pattern], square, has_token, cut)
    builder.add_run(high, pattern)
  }

  builder.finish()
}

// Keeps the boards whose weights aren't 0.
pub fn without_zeros(listed: Layout, weights: [Weight]) -> Layout {
  claim every position: Board {
    result.boards.has(position) == (weight_at(weights, place_of(listed.boards, position)) != 0)
  }

  spec cut = listed.cut
  var builder = Builder.new(listed.cut), kept = List<Board>()
  proof listed.has_by_halves()
  for number, run in listed.runs {
    invariant every position: Board {
      builder.layout.boards.has(position)
        == (is_before(high_of(position, cut), listed, number)
          and weight_at(weights, place_of(listed.boards, position)) != 0)
    }

    proof next_run(listed, number)
    lows = listed.patterns[run.pattern]
    run_weights = weights[run.start..][..lows.size]
    size = keep_nonzero(lows, run_weights, edit kept)
    proof run_weights_are(listed, weights, number)
    prove is_pattern(kept[..size], cut)
    builder.add_run(listed.highs[number], builder.pattern(kept[..size]))
  }

  builder.finish()
}

// Puts the boards whose weights aren't 0 at the start of `kept`, and returns how many there are.
inline fn keep_nonzero(boards: [Board], weights: [Weight], edit kept: List<Board>) -> Size {
  proved require rises(boards) and weights.size == boards.size
  claim result <= kept.size and rises(kept[..result])
  claim every position: Board {
    kept[..result].has(position) == (weight_at(weights, place_of(boards, position)) != 0)
  }

  kept.grow_to(boards.size, 0)
  var size = 0
  spec var found = List<Board>()
  for at, weight in weights {
    invariant 0 <= size <= at
      and kept.size >= boards.size
      and kept[..size] == found
      and rises(found)

    kept[size] = boards[at]
    size += Int(weight != 0)
    spec found = if weight != 0 { found + [boards[at]] } else { found }
  }

  size
}

// Merges in the arrivals, which are lanes of new boards, and leaves out the weights that are 0.
// That has to leave `count` boards.
pub fn with_arrivals<n>(
  listed: Layout,
  weights: [Weight],
  take arrivals: [List<Branch>; n],
  count: Int,
) -> (Layout, List<Weight>) {
  spec lanes = old arrivals
  proved require weights.size == listed.size and are_arrivals(lanes, listed.boards)
  claim result.1.size == result.0.size
  claim every at, position in result.0.boards {
    (listed.boards.has(position)
        and result.1[at] == weight_at(weights, place_of(listed.boards, position)))
      or any k in 0..n {
        lanes[k].has(Branch { board: position, weight: result.1[at] })
      }
  }

  claim every at, position in listed.boards { weights[at] == 0 or result.0.boards.has(position) }
  claim every k in 0..n {
    every branch in lanes[k] { result.0.boards.has(branch.board) }
  }

  waiting = in_one_lane(arrivals, proof_only(listed.boards))
  var boards = List.filled(count + 1, u64(0)), kept = List<Weight>.filled(count + 1, 0)
  var size = 0, next = 0, due = waiting.first()?.board else u64.max_value()
  spec var done = Arriving { listed: listed.boards, weights, waiting }
  for number, run in listed.runs {
    invariant done.is_of(listed.boards, weights, waiting)
      and done.is_at(listed.start(number), next)
      and done.is_in(boards, kept, size)
    invariant due == due_board(waiting, next)

    high = listed.highs[number]
    proof listed.run_is(number)
    for offset, low in listed.patterns[run.pattern] {
      invariant done.is_of(listed.boards, weights, waiting)
        and done.is_at(run.start + offset, next)
        and done.is_in(boards, kept, size)

      (position, weight) = (high | low, weights[run.start + offset])
      while due < position {
        invariant done.is_of(listed.boards, weights, waiting)
          and done.is_at(run.start + offset, next)
          and done.is_in(boards, kept, size)
        invariant due == due_board(waiting, next)

        (boards[size], kept[size]) = (due, waiting[next].weight)
        spec done = done.with_board(due, kept[size])
        size += 1
        next += 1
        due = waiting.get(next)?.board else u64.max_value()
      }

      (boards[size], kept[size]) = (position, weight)
      size += Int(weight != 0)
      proof done.stay(run.start + offset, next)  // Every arrival before this board is in.
      spec done = if weight != 0 { done.with_board(position, weight) } else { done }
    }
  }

  while next < waiting.size {
    invariant done.is_of(listed.boards, weights, waiting)
      and done.is_at(listed.size, next)
      and done.is_in(boards, kept, size)

    (boards[size], kept[size]) = (waiting[next].board, waiting[next].weight)
    proof done.arrive(listed.size, next, kept[size])
    spec done = done.with_board(boards[size], kept[size])
    size += 1
    next += 1
  }

  if size != count { panic("the totals count the boards") }
  boards.truncate(count)
  kept.truncate(count)
  proof done.end(next)
  (Layout.unpacked(boards), kept)
}

// Each lane is in order, and no board is listed already or is in two lanes.
pub spec fn are_arrivals<n>(lanes: [List<Branch>; n], listed: [Board]) -> Bool {
  every k in 0..n {
    branches_rise(lanes[k])
      and (every branch in lanes[k] { not listed.has(branch.board) })
      and every j in 0..k { branches_are_apart(lanes[j], lanes[k]) }
  }
}

pub spec fn branches_rise(all: [Branch]) -> Bool {
  every j in 0..all.size {
    every i in 0..j { all[i].board < all[j].board }
  }
}

pub spec fn branches_are_apart(left: [Branch], right: [Branch]) -> Bool {
  every a in left {
    every b in right { a.board != b.board }
  }
}

inline fn in_one_lane<n>(
  take arrivals: [List<Branch>; n],
  listed: ProofOnly<List<Board>>,
) -> List<Branch> {
  spec lanes = old arrivals
  proved require are_arrivals(lanes, listed)
  claim branches_rise(result)
  claim every branch in result {
    not listed.has(branch.board) and any k in 0..n { lanes[k].has(branch) }
  }

  claim every k in 0..n {
    every branch in lanes[k] { result.has(branch) }
  }

  var waiting = arrivals[0].take()
  for lane in 1..n {
    invariant branches_rise(waiting) and every branch in waiting {
      any k in 0..lane { lanes[k].has(branch) }
    }

    waiting = merged_branches(waiting, arrivals[lane])
  }

  waiting
}

fn merged_branches(left: [Branch], right: [Branch]) -> List<Branch> {
  proved require branches_rise(left) and branches_rise(right) and branches_are_apart(left, right)
  claim branches_rise(result) and every branch in result { left.has(branch) or right.has(branch) }
  claim every branch in left { result.has(branch) }
  claim every branch in right { result.has(branch) }

  var both = List<Branch>(), i = 0, j = 0
  both.reserve_exact(left.size + right.size)
  while i < left.size and j < right.size {
    if left[i].board < right[j].board {
      both.push(left[i])
      i += 1
    } else {
      both.push(right[j])
      j += 1
    }
  }

  both.extend(left[i..])
  both.extend(right[j..])
  both
}

// Returns a weight for each board of `to`, which is 0 for one that isn't in `from`.
pub fn carried(from: Layout, weights: [Weight], to: Layout) -> List<Weight> {
  require from.cut == to.cut, weights.size == from.size
  claim result.size == to.size
  claim every at, position in to.boards {
    result[at] == weight_at(weights, place_of(from.boards, position))
  }

  var moved = List<Weight>.filled(to.size, 0), next = 0
  var known = Memo<2>.new(max(from.patterns.size, to.patterns.size))
  var spans = List<Span>(), route_ends: List<Int> = [0]
  proof {
    from.has_by_halves()
    to.runs_rise()
  }

  for number, run in to.runs {
    invariant moved.size == to.size and 0 <= next <= from.runs.size
    invariant every earlier in 0..next { is_before(from.highs[earlier], to, number) }
    invariant every at, position in to.boards {
      moved[at]
        == if at < to.start(number) {
          weight_at(weights, place_of(from.boards, position))
        } else {
          0
        }
    }

    invariant route_ends.size > 0 and route_ends[route_ends.size - 1] == spans.size
    invariant every pair, route in known.all {
      0 < route < route_ends.size
        and 0 <= route_ends[route - 1] <= route_ends[route] <= spans.size
        and are_shared(
          spans[route_ends[route - 1]..route_ends[route]],
          lows_of(from.patterns, pair[0]),
          lows_of(to.patterns, pair[1]),
        )
    }

    while next < from.runs.size and from.highs[next] < to.highs[number] {
      invariant 0 <= next <= from.runs.size
        and every earlier in 0..next { from.highs[earlier] < to.highs[number] }

      next += 1
    }

    proof {
      to.run_is(number)
      run_sources(from, weights, to, number, next)
    }

    if from.highs.get(next) != to.highs[number] { continue }

    source = from.runs[next]
    old_lows = from.patterns[source.pattern]
    new_lows = to.patterns[run.pattern]
    proof from.run_is(next)
    route = known.get([source.pattern, run.pattern]) else {
      spec earlier = spans
      add_shared_spans(old_lows, new_lows, edit spans)
      prove every start in 0..=earlier.size {
        every end in start..=earlier.size { spans[start..end] == earlier[start..end] }
      }

      route_ends.push(spans.size)
      known.put([source.pattern, run.pattern], route_ends.size - 1)
    }

    copy_spans(
      spans[route_ends[route - 1]..route_ends[route]],
      weights[source.start..][..old_lows.size],
      edit moved[run.start..][..new_lows.size],
      proof_only(old_lows),
      proof_only(new_lows),
    )
  }

  moved
}

inline fn copy_spans(
  spans: [Span],
  from: [Weight],
  edit to: [Weight],
  old_lows: ProofOnly<List<Board>>,
  new_lows: ProofOnly<List<Board>>,
) {
  proved require from.size == old_lows.size and to.size == new_lows.size and rises(old_lows)
  proved require are_shared(spans, old_lows, new_lows) and every weight in to { weight == 0 }
  claim every at, low in new_lows { to[at] == weight_at(from, place_of(old_lows, low)) }

  for number, span in spans {
    invariant every at, low in new_lows {
      to[at] == weight_at(from, place_of(old_lows, low))
        or (to[at] == 0 and every i in 0..number { not spans[i].covers(at) })
    }

    if span.size == 1 {
      to[span.to] = from[span.from]
    } else {
      to[span.to..][..span.size].copy_from(from[span.from..][..span.size])
    }
  }
}

// Boards that are side by side in two patterns.
data Span { from: Size, to: Size, size: Size }

fn add_shared_spans(left: [Board], right: [Board], edit spans: List<Span>) {
  proved require rises(left) and rises(right)
  claim spans.size >= old spans.size and spans[..old spans.size] == old spans
  claim are_shared(spans[old spans.size..], left, right)

  var i = 0, j = 0
  spec var added = List<Span>()
  while i < left.size and j < right.size {
    // No board that `left` has passed can still be matched.
    invariant i == 0 or j == right.size or left[i - 1] < right[j]

    if left[i] < right[j] {
      i += 1
    } else if left[i] > right[j] {
      j += 1
    } else {
      size = left[i..].common_prefix(right[j..]).size
      span = Span { from: i, to: j, size }
      spans.push(span)
      spec added = added + [span]
      i += size
      j += size
    }
  }
}
