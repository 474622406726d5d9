// Adds boards to a packed list or takes them out, and carries the weights over to the new list.
import ./board { Board, Square }
import ./branches { Weight }
import ./layout { Builder, Layout, low_mask, missing }
import ./plans { Memo, Plan }

// Adds the boards that the plan's groups lack.
pub fn completed<n>(listed: Layout, plan: Plan<n>) -> Layout {
  var added = plan.missing_boards(0, listed.cut)
  for lane in 1..n { added = union(added, plan.missing_boards(lane, listed.cut)) }
  union(listed, added)
}

// Merges two lists that have no board in common.
fn union(left: Layout, right: Layout) -> Layout {
  require left.cut == right.cut

  var builder = Builder.new(left.cut), i = 0, j = 0
  var known = Memo<2>.new(max(left.patterns.size, right.patterns.size))
  while i < left.runs.size or j < right.runs.size {
    high = min(left.highs.get(i) else u64.max_value(), right.highs.get(j) else u64.max_value())
    a = if left.highs.get(i) == high { left.runs[i].pattern } else { missing }
    b = if right.highs.get(j) == high { right.runs[j].pattern } else { missing }
    pattern = known.get([a, b], () => builder.pattern(merged(left.lows(a), right.lows(b))))
    builder.add_run(high, pattern)
    i += Int(a != missing)
    j += Int(b != missing)
  }

  builder.finish()
}

fn merged(left: [Board], right: [Board]) -> List<Board> {
  var both = List<Board>(), i = 0, j = 0
  both.reserve_exact(left.size + right.size)
  while i < left.size and j < right.size {
    is_left = left[i] < right[j]
    both.push(min(left[i], right[j]))
    i += Int(is_left)
    j += Int(not is_left)
  }

  both.extend(left[i..])
  both.extend(right[j..])
  both
}

// Keeps the boards that agree with what was seen on a square.
pub fn agreeing(listed: Layout, square: Square, has_token: Bool) -> Layout {
  is_low = square < listed.cut
  var builder = Builder.new(listed.cut), known = Memo<1>.new(listed.patterns.size)
  for number, run in listed.runs {
    high = listed.highs[number]
    if not is_low and board.has(high, square) != has_token { continue }
    pattern = known.get(
      [run.pattern],
      () => builder.pattern(
        listed.patterns[run.pattern].filter(
          low => not is_low or board.has(low, square) == has_token
        )
      ),
    )

    builder.add_run(high, pattern)
  }

  builder.finish()
}

// Keeps the boards whose weights aren't 0.
pub fn without_zeros(listed: Layout, weights: [Weight]) -> Layout {
  var builder = Builder.new(listed.cut), kept = List<Board>()
  for number, run in listed.runs {
    lows = listed.patterns[run.pattern]
    kept.grow_to(lows.size, 0)
    var size = 0
    for offset, weight in weights[run.start..][..lows.size] {
      kept[size] = lows[offset]
      size += Int(weight != 0)
    }

    builder.add_run(listed.highs[number], builder.pattern(kept[..size]))
  }

  builder.finish()
}

// Returns a weight for each board of `to`, which is 0 for one that isn't in `from`.
pub fn carried(from: Layout, weights: [Weight], to: Layout) -> List<Weight> {
  require from.cut == to.cut, weights.size == from.size

  var result = List<Weight>.filled(to.size, 0), next = 0
  var known = Memo<2>.new(max(from.patterns.size, to.patterns.size))
  var routes = List<List<(Int, Int)>>()
  for number, run in to.runs {
    while next < from.runs.size and from.highs[next] < to.highs[number] { next += 1 }
    if from.highs.get(next) != to.highs[number] { continue }

    source = from.runs[next]
    old_lows = from.patterns[source.pattern]
    new_lows = to.patterns[run.pattern]
    route = known.get([source.pattern, run.pattern], () => {
      if old_lows == new_lows { return missing }
      routes.push(shared_places(old_lows, new_lows))
      routes.size - 1
    })

    old_weights = weights[source.start..][..old_lows.size]
    edit new_weights = result[run.start..][..new_lows.size]
    if route == missing {
      new_weights.copy_from(old_weights)
    } else {
      for (i, j) in routes[route] { new_weights[j] = old_weights[i] }
    }
  }

  result
}

// Where each board that's in both lists is in each.
fn shared_places(left: [Board], right: [Board]) -> List<(Int, Int)> {
  var places = List.filled(min(left.size, right.size) + 1, (0, 0)), size = 0, i = 0, j = 0
  while i < left.size and j < right.size {
    (a, b) = (left[i], right[j])
    places[size] = (i, j)
    size += Int(a == b)
    i += Int(a <= b)
    j += Int(b <= a)
  }

  places.truncate(size)
  places
}
