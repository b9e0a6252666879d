part of pairing

// The pairs that are left once `i` bursts of hindsight and `j` live ones have been used.
spec fn pairs_from(hindsight: [Span], live: [Span], min_frames: Count, i: Int, j: Int) -> [Pair] {
  require i >= 0, j >= 0
  decreases max(0, hindsight.size - i) + max(0, live.size - j)

  pair = first_pair(hindsight.get(i), live.get(j), min_frames)
  if pair == Pair {} { return [] }
  [pair] + pairs_from(
    hindsight,
    live,
    min_frames,
    i + Int(pair.hindsight is not none),
    j + Int(pair.live is not none),
  )
}

spec fn first_pair(hindsight: Span?, live: Span?, min_frames: Count) -> Pair {
  if hindsight is some(a) and live is some(b) and not is_match(a, b, min_frames) {
    if a.start < b.start { Pair { hindsight } } else { Pair { live } }
  } else {
    Pair { hindsight, live }
  }
}

proof fn rest_is_later(hindsight: [Span], live: [Span], min_frames: Count, i: Int, j: Int) {
  require are_in_order(hindsight), are_in_order(live), 0 <= i <= hindsight.size, 0 <= j <= live.size
  decreases hindsight.size - i + live.size - j
  claim every pair in pairs_from(hindsight, live, min_frames, i, j) {
    pair != Pair {}
      and is_from(pair.hindsight, hindsight.get(i))
      and is_from(pair.live, live.get(j))
  }

  first = first_pair(hindsight.get(i), live.get(j), min_frames)
  if first != Pair {} {
    rest_is_later(
      hindsight,
      live,
      min_frames,
      i + Int(first.hindsight is not none),
      j + Int(first.live is not none),
    )
  }
}

spec fn is_from(burst: Span?, first: Span?) -> Bool {
  if burst is some(span) { first is some(earliest) and earliest.start <= span.start } else { true }
}

proof fn rest_is_fair(hindsight: [Span], live: [Span], min_frames: Count, i: Int, j: Int) {
  require are_in_order(hindsight), are_in_order(live), 0 <= i <= hindsight.size, 0 <= j <= live.size
  decreases hindsight.size - i + live.size - j
  claim is_fair(
    pairs_from(hindsight, live, min_frames, i, j),
    hindsight[i..],
    live[j..],
    min_frames,
  )

  first = first_pair(hindsight.get(i), live.get(j), min_frames)
  if first == Pair {} { return }
  (next_i, next_j) = (i + Int(first.hindsight is not none), j + Int(first.live is not none))
  rest = pairs_from(hindsight, live, min_frames, next_i, next_j)
  rest_is_fair(hindsight, live, min_frames, next_i, next_j)
  rest_is_later(hindsight, live, min_frames, next_i, next_j)
  prove pairs_from(hindsight, live, min_frames, i, j) == [first] + rest
}
