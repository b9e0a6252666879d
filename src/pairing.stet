// Sets one channel's live bursts beside its hindsight ones.

part proofs/pairing

import ./plan { Count }
import ./scanner { confirming_frame }
import ./spans { Span, are_in_order }

// A controller only learns of a burst at `decided_at`, once it has lasted long enough.
pub data LiveBurst { span: Span, decided_at: Size }

// One time that a muscle was on, according to one mode or both.
pub type Activation =
  | both(hindsight: Span, live: LiveBurst)
  | hindsight_only(Span)  // Live missed it, or had been on since before it began.
  | live_only(LiveBurst)  // A false alarm, or a later piece of a burst that live split.

// Returns hindsight's span if there is one, and otherwise live's.
pub fn Activation.span(self) -> Span {
  match self {
    :both(span, _) | :hindsight_only(span) => span
    :live_only(live) => live.span
  }
}

// Returns the frame at which a controller knew of it.
pub fn Activation.decided_at(self) -> Size? {
  match self {
    :both(_, live) | :live_only(live) => live.decided_at
    :hindsight_only(_) => none
  }
}

// Returns the frames from hindsight's start to the live decision. In a report, that's at least 0.
pub fn Activation.delay(self) -> Int? {
  :both(hindsight, live) = self else return none
  live.decided_at - hindsight.start
}

// How many bursts of each mode have been put in activations.
pub data Pairing { hindsight: Size = 0, live: Size = 0 }

// Returns the next activation in order of their starts, or none after the last.
//
// Each hindsight burst is paired with the first live one that overlaps it, is still free, and isn't
// too early. Every burst is in exactly one activation, so that one decision can't get the credit
// for two bursts.
pub inline fn Pairing.next(
  edit self,
  hindsight: [Span],
  live: [Span],
  min_frames: Count,
) -> Activation? {
  spec rest = (old self).remaining(hindsight, live, min_frames)

  claim if result is some(next) {
    rest == [pair_of(next)] + @remaining(hindsight, live, min_frames) and is_dated(next, min_frames)
  } else {
    rest.is_empty()
  }

  span = hindsight.get(@hindsight)
  if live.get(@live) is some(burst)
      and (span is not some(next) or is_too_early(burst, next, min_frames)) {
    @live += 1
    return :live_only(decided(burst, min_frames))
  }

  found = try span
  @hindsight += 1
  if live.get(@live) is some(burst) and burst.overlaps(found) {
    @live += 1
    return :both(found, decided(burst, min_frames))
  }

  :hindsight_only(found)
}

// Whether something before a hindsight burst set off a live one: it was decided before that burst
// began, or it began first and was over before that burst had lasted the minimum. Live lags and
// hindsight spreads, so the tail of a false alarm often overlaps the burst after it.
inline fn is_too_early(live: Span, hindsight: Span, min_frames: Count) -> Bool {
  head_start = hindsight.start - live.start
  head_start > 0 and (head_start >= min_frames or live.end - hindsight.start < min_frames)
}

fn decided(span: Span, min_frames: Count) -> LiveBurst {
  LiveBurst { span, decided_at: confirming_frame(span.start, min_frames) }
}

// An activation's bursts.
pub spec data Pair { hindsight: Span? = none, live: Span? = none }

pub spec fn Pair.start(self) -> Int { (@hindsight else @live)?.start else 0 }

pub spec fn pair_of(activation: Activation) -> Pair {
  match activation {
    :both(hindsight, live) => Pair { hindsight, live: live.span }
    :hindsight_only(hindsight) => Pair { hindsight }
    :live_only(live) => Pair { live: live.span }
  }
}

// Whether any decision is at the frame that makes its burst long enough.
pub spec fn is_dated(activation: Activation, min_frames: Count) -> Bool {
  match activation {
    :both(_, live) | :live_only(live) => live.decided_at + 1 - live.span.start == min_frames
    :hindsight_only(_) => true
  }
}

// All that `next` has yet to return. `pairing_is_fair` says what's true of that.
pub spec fn Pairing.remaining(self, hindsight: [Span], live: [Span], min_frames: Count) -> [Pair] {
  pairs_from(hindsight, live, min_frames, @hindsight, @live)
}

pub spec fn is_fair(pairs: [Pair], hindsight: [Span], live: [Span], min_frames: Count) -> Bool {
  opaque

  // Every burst is in exactly one pair, and the two in a pair match.
  pairs.filter_map(pair => pair.hindsight) == hindsight
    and pairs.filter_map(pair => pair.live) == live
    and (every pair in pairs {
      pair.hindsight is none or pair.live is none or is_match(pair.hindsight, pair.live, min_frames)
    })
    and every j in 0..pairs.size {
      every i in 0..j { pairs[i].may_precede(pairs[j], min_frames) }
    }
}

// They're in order, and no burst goes without a partner while one that matches it is still free.
pub spec fn Pair.may_precede(self, later: Pair, min_frames: Count) -> Bool {
  @start() <= later.start()
    and not (@live is none and is_match(@hindsight, later.live, min_frames))
    and not (@hindsight is none and is_match(later.hindsight, @live, min_frames))
}

// Whether the live burst starts in the hindsight one, or else is decided once that has begun, and
// is still on when it has lasted the minimum.
pub spec fn is_match(hindsight: Span?, live: Span?, min_frames: Count) -> Bool {
  hindsight is some(a)
    and live is some(b)
    and (a.covers(b.start)
      or b.start < a.start <= b.start + min_frames - 1 and b.covers(a.start + min_frames - 1))
}

pub proof fn pairing_is_fair(hindsight: [Span], live: [Span], min_frames: Count) {
  require are_in_order(hindsight), are_in_order(live)
  claim is_fair(Pairing {}.remaining(hindsight, live, min_frames), hindsight, live, min_frames)

  rest_is_fair(hindsight, live, min_frames, 0, 0)
}
