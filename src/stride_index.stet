// Finds what one channel did in each stride, in a single pass over its bursts.

part proofs/stride_index

import ./exclusion { Findings }
import ./pairing { Activation, Pair, Pairing, is_dated, is_match, pair_of, pairing_is_fair }
import ./plan { Count }
import ./spans { Span, are_in_order }

// The bursts that reach into a stride.
pub data Active { hindsight: [Span], live: [Span] }

// Where a stride comes in one channel's bursts.
pub type Place {
  hindsight: Size = 0,  // The bursts of each mode that end before it.
  live: Size = 0,
  pairing: Pairing = Pairing {},  // As it is before the first activation that starts in it.
  activations: Size = 0,          // How many do.
}

internal fn places(found: Findings, strides: [Span], min_frames: Count) -> List<Place> {
  proved require are_in_order(strides)
  claim result.size == strides.size
    and every i, place in result { place.is_at(found, strides[i], min_frames) }

  (hindsight, live) = (found.hindsight.spans[..], found.live.spans[..])
  var all = List<Place>(), place = Place {}, pairing = Pairing {}
  all.reserve(strides.size)
  for done, stride in strides {
    invariant every later in strides[done..] {
      place.is_before(found, later) and is_behind(pairing, found, later.start, min_frames)
    }

    place.hindsight += leading(hindsight[place.hindsight..], span => span.end <= stride.start).size
    place.live += leading(live[place.live..], span => span.end <= stride.start).size
    _ = pair_up_to(edit pairing, found, stride.start, min_frames)
    place.pairing = pairing
    place.activations = pair_up_to(edit pairing, found, stride.end, min_frames)
    proof starts_are_found(found, stride, place.pairing, pairing, min_frames)
    prove place.is_at(found, stride, min_frames)
    all.push(place)
  }

  all
}

// Passes over the activations that start before a frame, and returns how many there were.
inline fn pair_up_to(
  edit pairing: Pairing,
  found: Findings,
  frame: Size,
  min_frames: Count,
) -> Size {
  proved require is_behind(pairing, found, frame, min_frames)
  claim has_reached(pairing, found, frame, min_frames)
    and passed(pairing, found, min_frames) == passed(old pairing, found, min_frames) + result

  var count: Size = 0, ahead = copy pairing
  while ahead.next(found.hindsight.spans, found.live.spans, min_frames) is some(activation)
      and activation.span().start < frame {
    invariant ahead == pairing and is_behind(pairing, found, frame, min_frames)

    pairing = ahead
    count += 1
  }

  count
}

pub fn Place.active(self, found: Findings, stride: Span) -> Active {
  claim if @is_before(found, stride) { result.has_all(found, stride) }

  Active {
    hindsight: leading(found.hindsight.spans[@hindsight..], span => span.start < stride.end),
    live: leading(found.live.spans[@live..], span => span.start < stride.end),
  }
}

// Returns the activations that start in the stride.
pub fn Place.paired(self, found: Findings, min_frames: Count) -> List<Activation> {
  claim every stride: Span {
    if @is_at(found, stride, min_frames) {
      result.map(activation => pair_of(activation)) == pairs_in(found, stride, min_frames)
    }
  }

  claim every activation in result { is_dated(activation, min_frames) }

  (hindsight, live) = (found.hindsight.spans[..], found.live.spans[..])
  var pairing = copy @pairing, activations = List<Activation>()
  activations.reserve(@activations)
  for done in 0..@activations {
    invariant activations.size == done
      and every activation in activations { is_dated(activation, min_frames) }
    invariant activations.map(activation => pair_of(activation))
        + pairing.remaining(hindsight, live, min_frames)
      == @pairing.remaining(hindsight, live, min_frames)

    activations.push(pairing.next(hindsight, live, min_frames) else panic("they were counted"))
  }

  activations
}

// Returns the spans before the first that fails the test.
inline fn leading(spans: [Span], test: fn(Span) -> Bool) -> [Span] {
  var count: Size = 0
  while count < spans.size and test(spans[count]) { count += 1 }
  spans[..count]
}

// All of a channel's bursts, paired.
spec fn all_pairs(found: Findings, min_frames: Count) -> [Pair] {
  Pairing {}.remaining(found.hindsight.spans, found.live.spans, min_frames)
}

pub spec fn pairs_in(found: Findings, stride: Span, min_frames: Count) -> [Pair] {
  opaque

  all_pairs(found, min_frames).filter(pair => stride.covers(pair.start()))
}

pub spec fn Place.is_at(self, found: Findings, stride: Span, min_frames: Count) -> Bool {
  opaque

  rest = @pairing.remaining(found.hindsight.spans, found.live.spans, min_frames)
  @is_before(found, stride)
    and @activations <= rest.size
    and rest[..@activations] == pairs_in(found, stride, min_frames)
}

// Whether the bursts that it has passed all end before the stride.
pub spec fn Place.is_before(self, found: Findings, stride: Span) -> Bool {
  (every i, span in found.hindsight.spans { i >= @hindsight or span.end <= stride.start })
    and every i, span in found.live.spans { i >= @live or span.end <= stride.start }
}

// Whether each burst that reaches into the stride is between the first and the last of its mode.
pub spec fn Active.has_all(self, found: Findings, stride: Span) -> Bool {
  encloses(@hindsight, found.hindsight.spans, stride) and encloses(@live, found.live.spans, stride)
}

spec fn encloses(active: [Span], bursts: [Span], stride: Span) -> Bool {
  every burst in bursts {
    not burst.overlaps(stride)
      or active.size > 0
        and active[0].start <= burst.start
        and burst.end <= active[active.size - 1].end
  }
}
