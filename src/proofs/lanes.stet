// Why dealing and merging find each group once.
part of plans

spec fn Lane.has_up_to(self, end: Int, keys: [Board], focus: Focus, token: Board) -> Bool {
  end <= keys.size
    and @rests.size == @places.size
    and rises(@rests)
    and (every at, place in @places {
      0 <= place < end and focus.is_rest(@rests[at]) and keys[place] == @rests[at] | token
    })
    and every at in 0..end {
      if focus.picks(keys[at], token) { @rests.has(focus.rest_of(keys[at])) }
    }
}

proof fn Lane.one_more(
  self,
  before: Lane,
  end: Int,
  place: Place,
  keys: [Board],
  focus: Focus,
  token: Board,
) {
  require rises(keys), focus.has_token(token), 0 <= end <= place < keys.size
  require before.has_up_to(end, keys, focus, token), focus.picks(keys[place], token)
  require every skipped in end..place { not focus.picks(keys[skipped], token) }
  require @rests == before.rests + [focus.rest_of(keys[place])], @places == before.places + [place]
  claim @has_up_to(place + 1, keys, focus, token)

  focus.taking_off(keys[place], token)
}

spec fn Lane.is_merged_to(self, next: Int, added: [Board]) -> Bool {
  0 <= next <= @places.size
    and next < @rests.size
    and (every at in 0..next { added.has(@rests[at]) })
    and every rest in added { rest < @rests[next] }
}

proof fn Lane.merge_step(self, next: Int, added: [Board], rest: Board) {
  require @can_merge(), not @body().has(end_of_lane), @is_merged_to(next, added)
  require rest <= @rests[next], rest != end_of_lane, every earlier in added { earlier < rest }
  claim if @rests[next] == rest {
    next < @places.size
      and @place_with(rest) == @places[next]
      and @is_merged_to(next + 1, added + [rest])
  } else {
    @place_with(rest) == missing and @is_merged_to(next, added + [rest])
  }
}

spec fn can_deal<n>(tokens: [Board; n], focus: Focus) -> Bool {
  are_tokens(tokens, focus)
    and (n == 1 or focus.squares != 0)
    and focus.condition.tokens & focus.condition.empty == 0
}

spec fn place_or_missing(keys: [Board], wanted: Board) -> Int {
  if place_of(keys, wanted) < 0 { missing } else { place_of(keys, wanted) }
}

// One lane of some groups says where these keys are, and no key that belongs there is left out.
spec fn is_lane<n>(
  places: [[Place; n]],
  rests: [Board],
  k: Int,
  keys: [Board],
  focus: Focus,
  token: Board,
) -> Bool {
  0 <= k < n
    and places.size == rests.size
    and (every at, rest in rests { places[at][k] == place_or_missing(keys, rest | token) })
    and every key in keys {
      if focus.picks(key, token) { rests.has(focus.rest_of(key)) }
    }
}

proof fn dealt_place(lane: Lane, keys: [Board], focus: Focus, token: Board, rest: Board) {
  require lane.is_dealt(keys, focus, token),
    rises(keys),
    focus.has_token(token),
    focus.is_rest(rest)
  claim lane.place_with(rest) == place_or_missing(keys, rest | token)

  focus.putting_on(rest, token)
}

proof fn dealt_rest(
  lane: Lane,
  keys: [Board],
  focus: Focus,
  token: Board,
  rest: Board,
  half: Board,
) {
  require lane.is_dealt(keys, focus, token),
    lane.place_with(rest) >= 0,
    every key in keys { key & ~half == 0 }
  claim focus.is_rest(rest) and rest & ~half == 0
}

proof fn merged_lane<n>(
  places: [[Place; n]],
  rests: [Board],
  lanes: [Lane; n],
  k: Int,
  keys: [Board],
  focus: Focus,
  token: Board,
) {
  require 0 <= k < n, is_merge(places, rests, lanes), lanes[k].is_dealt(keys, focus, token)
  require rises(keys), focus.has_token(token), every rest in rests { focus.is_rest(rest) }
  claim is_lane(places, rests, k, keys, focus, token)

  prove every at, rest in rests { places[at][k] == place_or_missing(keys, rest | token) } by {
    dealt_place(lanes[k], keys, focus, token, rest)
  }
}
