// The rule for a burst: an unbroken stretch of frames above the threshold that's long enough.
//
// This is the plain version of src/scanner.stet, which the tests compare with it.
import /src/plan { Count }
import /src/scanner { Switch }
import /src/spans { Span }

// A switch, and the last frame that was needed to decide on it.
pub data Decision { switch: Switch, decided_at: Size }

// Follows one channel.
pub type Trigger {
  min_frames: Count,
  seen: Size = 0,
  above_since: Size = 0,  // This equals `seen` if the last frame wasn't above the threshold.
  history: ProofOnly<List<Bool>> = proof_only([]),  // Whether each frame was above it.
}
  claim @history.size == @seen and @above_since <= @seen
  claim rises_and_holds(@history, @above_since, @seen)

pub fn Trigger.new(min_frames: Count) -> Trigger { Trigger { min_frames } }

// Takes the next `count` frames, which are all on the same side of the threshold.
pub fn Trigger.advance(edit self, is_above: Bool, count: Count) -> Decision? {
  claim @history == old @history + repeated(is_above, count)
  claim @min_frames == old @min_frames

  // A decision is returned exactly when one of these frames settles it.
  claim every decision: Decision {
    (result == decision) == (decision.decided_at >= old @seen and @is_due(decision))
  }

  first = @seen
  start = @above_since
  @seen += count
  @history = proof_only(@history + repeated(is_above, count))

  was_on = first - start >= @min_frames
  if not is_above {
    @above_since = @seen
    if was_on {
      return Decision { switch: :off(Span { start, end: first }), decided_at: first }
    }
  } else if not was_on and @seen - start >= @min_frames {
    return Decision { switch: :on(start), decided_at: confirming_frame(start, @min_frames) }
  }

  none
}

// Returns the burst that's going on, up to the last frame that was seen.
pub fn Trigger.open_burst(self) -> Span? {
  claim every span: Span {
    (result == span) == (span.end == @seen and @is_long_stretch(span))
  }

  if @seen - @above_since < @min_frames { return none }
  Span { start: @above_since, end: @seen }
}

// The frame that shows a stretch to be a burst.
fn confirming_frame(start: Size, min_frames: Count) -> Size { start + min_frames - 1 }

// Whether all these frames were above the threshold, and the one before them wasn't.
spec fn rises_and_holds(history: [Bool], start: Int, end: Int) -> Bool {
  0 <= start <= end <= history.size
    and (start == 0 or not history[start - 1])
    and every frame in start..end { history[frame] }
}

spec fn Trigger.is_long_stretch(self, span: Span) -> Bool {
  span.end - span.start >= @min_frames and rises_and_holds(@history, span.start, span.end)
}

spec fn Trigger.is_due(self, decision: Decision) -> Bool {
  at = decision.decided_at
  match decision.switch {
    :on(start) => at + 1 - start == @min_frames and rises_and_holds(@history, start, at + 1)
    :off(span) =>
      span.end == at and at < @history.size and not @history[at] and @is_long_stretch(span)
  }
}

spec fn repeated(is_above: Bool, count: Int) -> [Bool] { range_list(0, count).map(_ => is_above) }
