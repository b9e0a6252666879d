part of stride_index

// How many pairs it has returned.
spec fn passed(pairing: Pairing, found: Findings) -> Int {
  all_pairs(found).size - pairing.remaining(found.hindsight.spans, found.live.spans).size
}

// Whether it has only passed pairs that start before this frame.
spec fn is_behind(pairing: Pairing, found: Findings, frame: Int) -> Bool {
  count = passed(pairing, found)
  count >= 0
    and all_pairs(found)[count..] == pairing.remaining(found.hindsight.spans, found.live.spans)
    and every i in 0..count { all_pairs(found)[i].start() < frame }
}

spec fn has_reached(pairing: Pairing, found: Findings, frame: Int) -> Bool {
  is_behind(pairing, found, frame)
    and (all_pairs(found).get(passed(pairing, found))?.start() else frame) >= frame
}

proof fn starts_are_found(found: Findings, stride: Span, before: Pairing, after: Pairing) {
  spec rest = before.remaining(found.hindsight.spans, found.live.spans)
  spec count = passed(after, found) - passed(before, found)

  require has_reached(before, found, stride.start),
    has_reached(after, found, stride.end),
    count >= 0

  claim count <= rest.size and rest[..count] == pairs_in(found, stride)

  all = all_pairs(found)
  pairing_is_fair(found.hindsight.spans, found.live.spans)
  prove every j in 0..all.size {
    every i in 0..j { all[i].start() <= all[j].start() }
  }

  filter_is_slice(all, stride, passed(before, found), passed(after, found))
}

proof fn filter_is_slice(pairs: [Pair], stride: Span, first: Int, end: Int) {
  require 0 <= first <= end <= pairs.size
  require every i, pair in pairs { stride.covers(pair.start()) == (first <= i < end) }
  decreases pairs.size
  claim pairs.filter(pair => stride.covers(pair.start())) == pairs[first..end]

  last = pairs.size - 1
  if last >= 0 {
    filter_is_slice(pairs[..last], stride, min(first, last), min(end, last))
  }
}

pub proof fn live_burst_was_found(found: Findings, stride: Span, pair: Pair) {
  require pairs_in(found, stride).has(pair)
  claim if pair.live is some(burst) { found.live.spans.has(burst) }

  pairing_is_fair(found.hindsight.spans, found.live.spans)
}
