// Sets one channel's live bursts beside its hindsight ones.
import ./plan { Count }
import ./scanner { confirming_frame }
import ./spans { Span }

// A controller only learns of a burst at `decided_at`, once it has lasted long enough.
pub data LiveBurst { span: Span, decided_at: Size }

// One time that a muscle was on, according to one mode or both.
pub type Activation =
  | both(hindsight: Span, live: LiveBurst)
  | hindsight_only(Span)  // Live missed it, or ran it together with the one before.
  | live_only(LiveBurst)  // A false alarm, or a later piece of a burst that live split.

// Returns hindsight's span if there is one, and otherwise live's.
pub fn Activation.span(self) -> Span {
  match self {
    :both(span, _) | :hindsight_only(span) => span
    :live_only(live) => live.span
  }
}

// Returns the frame at which a controller knew of it.
pub fn Activation.decided_at(self) -> Size? {
  match self {
    :both(_, live) | :live_only(live) => live.decided_at
    :hindsight_only(_) => none
  }
}

// Returns the frames from hindsight's start to the live decision.
pub fn Activation.delay(self) -> Int? {
  :both(hindsight, live) = self else return none
  live.decided_at - hindsight.start
}

// How many bursts of each mode have been put in activations.
pub data Pairing { hindsight: Size = 0, live: Size = 0 }

// Returns the next activation in order of their starts, or none after the last.
//
// Each hindsight burst is paired with the first live one that overlaps it and is still free. Every
// burst is in exactly one activation, so that one decision can't get the credit for two bursts.
pub inline fn Pairing.next(
  edit self,
  hindsight: [Span],
  live: [Span],
  min_frames: Count,
) -> Activation? {
  span = hindsight.get(@hindsight)
  if live.get(@live) is some(burst) and burst.end <= (span?.start else burst.end) {
    @live += 1
    return :live_only(decided(burst, min_frames))
  }

  found = try span
  @hindsight += 1
  if live.get(@live) is some(burst) and burst.overlaps(found) {
    @live += 1
    return :both(found, decided(burst, min_frames))
  }

  :hindsight_only(found)
}

fn decided(span: Span, min_frames: Count) -> LiveBurst {
  LiveBurst { span, decided_at: confirming_frame(span.start, min_frames) }
}
