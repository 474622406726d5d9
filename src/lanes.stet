// Deals sorted boards into a lane for each token, and merges the lanes into groups.
part of plans

// The boards that have one of the tokens, without it, and their places among those that were dealt.
// The rests are followed by an end mark.
data Lane { rests: List<Board> = [], places: List<Place> = [] }

// No rest is this full when there are lanes to merge, since the move's squares are empty there.
const end_of_lane: Board = u64.max_value()

spec fn Lane.body(self) -> [Board] { @rests[..min(@places.size, @rests.size)] }

spec fn Lane.can_merge(self) -> Bool {
  @rests.size == @places.size + 1
    and @rests[@places.size] == end_of_lane
    and rises(@body())
    and every place in @places { place >= 0 }
}

// It has just the keys that the focus picks for this token.
spec fn Lane.is_dealt(self, keys: [Board], focus: Focus, token: Board) -> Bool {
  @can_merge()
    and (every at, place in @places {
      0 <= place < keys.size and focus.is_rest(@rests[at]) and keys[place] == @rests[at] | token
    })
    and every key in keys {
      if focus.picks(key, token) { @body().has(focus.rest_of(key)) }
    }
}

spec fn Lane.place_with(self, rest: Board) -> Int {
  at = place_of(@body(), rest)
  if at < 0 { missing } else { @places[at] }
}

inline fn Lane.deal(edit self, keys: [Board], focus: Focus, token: Board) {
  proved require rises(keys)
    and focus.has_token(token)
    and focus.condition.tokens & focus.condition.empty == 0
  claim @is_dealt(keys, focus, token)

  tested = focus.squares | focus.condition.tokens | focus.condition.empty
  wanted = token | focus.condition.tokens
  @rests.clear()
  @places.clear()
  var from: Size = 0
  while from < keys.size {
    invariant from <= keys.size and @has_up_to(from, keys, focus, token)

    chunk = keys[from..].first_items(64)
    var found = matching(chunk, tested, wanted)
    spec var next = 0
    while found != 0 {
      invariant 0 <= next <= chunk.size and @has_up_to(from + next, keys, focus, token)
      invariant every bit in 0..64 {
        has_bit(found, bit) == (next <= bit < chunk.size and focus.picks(keys[from + bit], token))
      }

      at = found.trailing_zeros()

      spec before = self
      @rests.push(chunk[at] & ~focus.squares)
      @places.push(from + at)
      proof @one_more(before, from + next, from + at, keys, focus, token)
      found &= found - 1
      spec next = at + 1
    }

    from += chunk.size
  }

  @rests.push(end_of_lane)
}

// Has a bit for each key whose `tested` squares are as `wanted`.
inline fn matching(chunk: [Board], tested: Board, wanted: Board) -> u64 {
  require chunk.size <= 64
  claim every bit in 0..64 {
    has_bit(result, bit) == (bit < chunk.size and chunk[bit] & tested == wanted)
  }

  if chunk.size == 64 { return masks.bitmask_x64(at => chunk[at] & tested == wanted) }
  var found: u64 = 0
  for at, key in chunk {
    found |= if key & tested == wanted { u64(1) << at } else { 0 }
  }

  found
}

// Each group's rest, and its place in each lane.
data Groups<n> { rests: List<Board> = [], places: List<[Place; n]> = [] }

// These are the rests that are in some lane, in order, each with its place in every lane.
spec fn is_merge<n>(places: [[Place; n]], rests: [Board], lanes: [Lane; n]) -> Bool {
  places.size == rests.size
    and rises(rests)
    and (every at, rest in rests { is_group(places[at], rest, lanes) })
    and every k in 0..n {
      every rest in lanes[k].body() { rests.has(rest) }
    }
}

spec fn is_group<n>(places: [Place; n], rest: Board, lanes: [Lane; n]) -> Bool {
  opaque

  (every k in 0..n { places[k] == lanes[k].place_with(rest) }) and any k in 0..n { places[k] >= 0 }
}

spec fn is_full<n>(groups: [[Place; n]]) -> Bool {
  every places in groups {
    every k in 0..n { places[k] >= 0 }
  }
}

// Adds the lanes' groups. Returns true if none of those lacks a board.
inline fn Groups.merge(edit self, lanes: [Lane; n]) -> Bool {
  spec from = (old @rests).size
  proved require @places.size == @rests.size
  proved require every k in 0..n {
    lanes[k].can_merge() and (n == 1 or not lanes[k].body().has(end_of_lane))
  }

  claim @places.size == @rests.size >= from
    and @rests[..from] == old @rests
    and @places[..from] == old @places
  claim is_merge(@places[from..], @rests[from..], lanes)
  claim if result { is_full(@places[from..]) }

  var are_alike = true
  for k in 1..n { are_alike = are_alike and lanes[k].rests == lanes[0].rests }
  spec var added = List<Board>()
  spec var groups = List<[Place; n]>()
  if are_alike {
    for at, rest in lanes[0].rests[..lanes[0].places.size] {
      invariant @rests == old @rests + added and @places == old @places + groups
      invariant added == lanes[0].body()[..at] and groups.size == at and is_full(groups)
      invariant every i in 0..at { is_group(groups[i], added[i], lanes) }

      var places: [Place; n] = [0; n]
      for k in 0..n { places[k] = lanes[k].places[at] }
      prove every k in 0..n { places[k] == lanes[k].place_with(rest) } by {
        order.place_is(lanes[k].body(), at)
      }

      prove is_group(places, rest, lanes)
      @rests.push(rest)
      @places.push(places)
      spec added = added + [rest]
      spec groups = groups + [places]
    }

    prove @rests[from..] == added and @places[from..] == groups
    return true
  }

  var next = [0; n], count = 0
  loop {
    invariant @rests == old @rests + added and @places == old @places + groups
    invariant added.size == count and groups.size == count and rises(added)
    invariant every i in 0..count { is_group(groups[i], added[i], lanes) }
    invariant every k in 0..n { lanes[k].is_merged_to(next[k], added) }
    invariant every k in 0..n {
      next[k] <= count and (next[k] < count or every places in groups { places[k] >= 0 })
    }

    var rest = end_of_lane, places: [Place; n] = [0; n]
    for k in 0..n { rest = min(rest, lanes[k].rests[next[k]]) }
    if rest == end_of_lane { break }

    spec was = next
    for k in 0..n {
      is_here = lanes[k].rests[next[k]] == rest
      place = lanes[k].places.get(next[k]) else missing
      places[k] = if is_here { place } else { missing }
      next[k] += Int(is_here)
    }

    prove every k in 0..n {
      places[k] == lanes[k].place_with(rest)
        and lanes[k].is_merged_to(next[k], added + [rest])
        and (places[k] >= 0) == (next[k] > was[k])
    } by {
      lanes[k].merge_step(was[k], added, rest)
    }

    prove is_group(places, rest, lanes)
    @rests.push(rest)
    @places.push(places)
    count += 1
    spec added = added + [rest]
    spec groups = groups + [places]
  }

  next.all(taken => taken == count)
}
