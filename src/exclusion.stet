// Decides which strides clipping has spoiled.
import ./plan { Count }
import ./spans { Span, Timeline }

// What was found on one channel, over a whole recording.
pub data Findings { clipped: Timeline, hindsight: Timeline, live: Timeline }

// Why a stride wasn't measured. Each case names a clipped sample, on the lowest channel that has
// one.
pub type Exclusion =
  | clipped(channel: Size, frame: Size)
  // The sample is outside the stride, but in a burst that reaches into it, and may have caused it.
  | burst_clipped(channel: Size, frame: Size)
  // Neither of those applies, but the sample is less than the settling time from the stride.
  | clipped_nearby(channel: Size, frame: Size)

pub Exclusion is Shown {
  fn text(self) -> Text {
    match self {
      :clipped(channel, frame) => "channel {channel} is clipped at frame {frame}"
      :burst_clipped(channel, frame) =>
        "a burst on channel {channel} is clipped outside the stride, at frame {frame}"
      :clipped_nearby(channel, frame) =>
        "channel {channel} is clipped too near the stride, at frame {frame}"
    }
  }
}

pub fn exclusion(channels: [Findings], stride: Span, settling: Count) -> Exclusion? {
  claim (result is none) == is_measurable(channels, stride, settling)
  claim if result is some(reason) { is_true_reason(reason, channels, stride, settling) }

  // A stride with a clipped frame is always excluded for it.
  claim is_unclipped(channels, stride) or result is some(:clipped(_, _))

  for channel, findings in channels {
    if findings.clipped.first_in(stride) is some(frame) { return :clipped(channel, frame) }
  }

  for channel, findings in channels {
    found = clipped_burst(findings.hindsight, findings.clipped, stride)
      else clipped_burst(findings.live, findings.clipped, stride)
    if found is some(frame) { return :burst_clipped(channel, frame) }
  }

  nearby = surroundings(stride, settling)
  for channel, findings in channels {
    if findings.clipped.first_in(nearby) is some(frame) { return :clipped_nearby(channel, frame) }
  }

  none
}

// Returns the frames that are less than the settling time from one of the stride's.
pub fn surroundings(stride: Span, settling: Count) -> Span {
  Span { start: max(stride.start - settling + 1, 0), end: stride.end + settling - 1 }
}

// Returns a clipped frame of a burst that overlaps the stride.
fn clipped_burst(bursts: Timeline, clipped: Timeline, stride: Span) -> Size? {
  claim if result is some(frame) { clipped.covers(frame) and links(bursts, stride, frame) }
  claim if result is none {
    every frame: Size { not (clipped.covers(frame) and links(bursts, stride, frame)) }
  }

  for burst in bursts.overlapping(stride) {
    if clipped.first_in(burst) is some(frame) { return frame }
  }

  none
}

// Whether no clipped frame bears on the stride, or is near it.
pub spec fn is_measurable(channels: [Findings], stride: Span, settling: Count) -> Bool {
  every found in channels {
    found.no_clip_bears_on(stride)
      and every frame: Size { not found.is_clipped_near(stride, frame, settling) }
  }
}

// Whether the reason names a clipped frame of its kind, and no earlier kind applies.
pub spec fn is_true_reason(
  reason: Exclusion,
  channels: [Findings],
  stride: Span,
  settling: Count,
) -> Bool {
  match reason {
    :clipped(channel, frame) =>
      channels.get(channel) is some(found) and found.clipped.covers(frame) and stride.covers(frame)
    :burst_clipped(channel, frame) => channels.get(channel) is some(found)
      and found.clipped.covers(frame)
      and found.bears_on(stride, frame)
      and is_unclipped(channels, stride)
    :clipped_nearby(channel, frame) => channels.get(channel) is some(found)
      and found.is_clipped_near(stride, frame, settling)
      and every other in channels { other.no_clip_bears_on(stride) }
  }
}

spec fn is_unclipped(channels: [Findings], stride: Span) -> Bool {
  every found in channels {
    every frame in stride.start..stride.end { not found.clipped.covers(frame) }
  }
}

spec fn Findings.no_clip_bears_on(self, stride: Span) -> Bool {
  every frame: Size { not (@clipped.covers(frame) and @bears_on(stride, frame)) }
}

// Whether a frame is in the stride, or in a burst of either mode that reaches into it.
pub spec fn Findings.bears_on(self, stride: Span, frame: Int) -> Bool {
  stride.covers(frame) or links(@hindsight, stride, frame) or links(@live, stride, frame)
}

spec fn links(bursts: Timeline, stride: Span, frame: Int) -> Bool {
  any burst in bursts.spans { burst.overlaps(stride) and burst.covers(frame) }
}

spec fn Findings.is_clipped_near(self, stride: Span, frame: Int, settling: Count) -> Bool {
  @clipped.covers(frame) and stride.distance_to(frame) < settling
}
