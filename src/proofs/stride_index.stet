part of stride_index

// How many pairs it has returned.
spec fn passed(pairing: Pairing, found: Findings, min_frames: Count) -> Int {
  all_pairs(found, min_frames).size
    - pairing.remaining(found.hindsight.spans, found.live.spans, min_frames).size
}

// Whether it has only passed pairs that start before this frame.
spec fn is_behind(pairing: Pairing, found: Findings, frame: Int, min_frames: Count) -> Bool {
  count = passed(pairing, found, min_frames)
  count >= 0
    and all_pairs(found, min_frames)[count..]
      == pairing.remaining(found.hindsight.spans, found.live.spans, min_frames)
    and every i in 0..count { all_pairs(found, min_frames)[i].start() < frame }
}

spec fn has_reached(pairing: Pairing, found: Findings, frame: Int, min_frames: Count) -> Bool {
  is_behind(pairing, found, frame, min_frames)
    and (all_pairs(found, min_frames).get(passed(pairing, found, min_frames))?.start() else frame)
      >= frame
}

proof fn starts_are_found(
  found: Findings,
  stride: Span,
  before: Pairing,
  after: Pairing,
  min_frames: Count,
) {
  spec rest = before.remaining(found.hindsight.spans, found.live.spans, min_frames)
  spec count = passed(after, found, min_frames) - passed(before, found, min_frames)

  require has_reached(before, found, stride.start, min_frames),
    has_reached(after, found, stride.end, min_frames),
    count >= 0

  claim count <= rest.size and rest[..count] == pairs_in(found, stride, min_frames)

  all = all_pairs(found, min_frames)
  pairing_is_fair(found.hindsight.spans, found.live.spans, min_frames)

  // The pairs are in order, so those that start in a stride are all together.
  prove every j in 0..all.size {
    every i in 0..j { all[i].start() <= all[j].start() }
  }

  filter_is_slice(all, stride, passed(before, found, min_frames), passed(after, found, min_frames))
}

proof fn filter_is_slice(pairs: [Pair], stride: Span, first: Int, end: Int) {
  require 0 <= first <= end <= pairs.size
  require every i, pair in pairs { stride.covers(pair.start()) == (first <= i < end) }
  decreases pairs.size
  claim pairs.filter(pair => stride.covers(pair.start())) == pairs[first..end]

  last = pairs.size - 1
  if last >= 0 {
    filter_is_slice(pairs[..last], stride, min(first, last), min(end, last))
  }
}

pub proof fn pair_is_true(found: Findings, stride: Span, pair: Pair, min_frames: Count) {
  require pairs_in(found, stride, min_frames).has(pair)
  claim if pair.live is some(burst) { found.live.spans.has(burst) }
  claim pair.hindsight is none
    or pair.live is none
    or is_match(pair.hindsight, pair.live, min_frames)

  pairing_is_fair(found.hindsight.spans, found.live.spans, min_frames)
}

// A stride's pairs hold the bursts that hindsight starts in it, each once and in order.
pub proof fn pairs_hold_the_bursts(found: Findings, stride: Span, min_frames: Count) {
  spec pairs = pairs_in(found, stride, min_frames)

  claim every burst: Span {
    (found.hindsight.spans.has(burst) and stride.covers(burst.start))
      == any pair in pairs { pair.hindsight == burst }
  }

  claim are_hindsight_in_order(pairs)

  pairing_is_fair(found.hindsight.spans, found.live.spans, min_frames)
  order_is_kept(all_pairs(found, min_frames))
}

proof fn order_is_kept(pairs: [Pair]) {
  require are_in_order(pairs.filter_map(pair => pair.hindsight))
  decreases pairs.size

  claim are_hindsight_in_order(pairs)

  if pairs.size > 0 { order_is_kept(pairs[..pairs.size - 1]) }
}

pub spec fn are_hindsight_in_order(pairs: [Pair]) -> Bool {
  every j in 0..pairs.size {
    every i in 0..j {
      pairs[i].hindsight is none
        or pairs[j].hindsight is none
        or pairs[i].start() < pairs[j].start()
    }
  }
}
