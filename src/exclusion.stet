// Decides which strides clipping has spoiled.
import ./plan { Count }
import ./spans { Span, Timeline }

// What was found on one channel, over a whole recording.
pub data Findings { clipped: Timeline, hindsight: Timeline, live: Timeline }

// Why a stride wasn't measured. Each case names a clipped sample, on the lowest channel that has
// one.
pub type Exclusion =
  | clipped(channel: Size, frame: Size)
  // The sample is outside the stride, but in a burst that reaches into it, and may have caused it.
  | burst_clipped(channel: Size, frame: Size)
  // Neither of those applies, but the sample is less than the settling time from the stride.
  | clipped_nearby(channel: Size, frame: Size)

pub Exclusion is Shown {
  fn text(self) -> Text {
    match self {
      :clipped(channel, frame) => "channel {channel} is clipped at frame {frame}"
      :burst_clipped(channel, frame) =>
        "a burst on channel {channel} is clipped outside the stride, at frame {frame}"
      :clipped_nearby(channel, frame) =>
        "channel {channel} is clipped too near the stride, at frame {frame}"
    }
  }
}

pub fn exclusion(channels: [Findings], stride: Span, settling: Count) -> Exclusion? {
  // A stride with a clipped frame is always excluded for it, and the reason is true.
  claim every findings in channels {
    every frame in stride.start..stride.end {
      if findings.clipped.covers(frame) { result is some(:clipped(_, _)) }
    }
  }

  claim if result is some(:clipped(channel, frame)) {
    stride.covers(frame) and channels[channel].clipped.covers(frame)
  }

  claim if result is some(:burst_clipped(channel, frame)) {
    channels[channel].clipped.covers(frame)
      and (links(channels[channel].hindsight, stride, frame)
        or links(channels[channel].live, stride, frame))
  }

  claim if result is some(:clipped_nearby(channel, frame)) {
    channels[channel].unsettles(stride, frame, settling)
      and every findings in channels { findings.is_clean(stride) }
  }

  // So is one that a clipped burst reaches into, or that's too near a clipped frame, and no other.
  claim (result is none) == every findings in channels {
    findings.is_clean(stride) and findings.is_settled(stride, settling)
  }

  for channel, findings in channels {
    if findings.clipped.first_in(stride) is some(frame) { return :clipped(channel, frame) }
  }

  for channel, findings in channels {
    found = clipped_burst(findings.hindsight, findings.clipped, stride)
      else clipped_burst(findings.live, findings.clipped, stride)
    if found is some(frame) { return :burst_clipped(channel, frame) }
  }

  nearby = surroundings(stride, settling)
  for channel, findings in channels {
    if findings.clipped.first_in(nearby) is some(frame) { return :clipped_nearby(channel, frame) }
  }

  none
}

// Returns the frames that are less than the settling time from one of the stride's.
pub fn surroundings(stride: Span, settling: Count) -> Span {
  Span { start: max(stride.start - settling + 1, 0), end: stride.end + settling - 1 }
}

// Returns a clipped frame of a burst that overlaps the stride.
fn clipped_burst(bursts: Timeline, clipped: Timeline, stride: Span) -> Size? {
  claim if result is some(frame) { clipped.covers(frame) and links(bursts, stride, frame) }
  claim if result is none {
    every frame: Size { not (clipped.covers(frame) and links(bursts, stride, frame)) }
  }

  for burst in bursts.overlapping(stride) {
    if clipped.first_in(burst) is some(frame) { return frame }
  }

  none
}

spec fn links(bursts: Timeline, stride: Span, frame: Int) -> Bool {
  any burst in bursts.spans { burst.overlaps(stride) and burst.covers(frame) }
}

// Whether a frame is in the stride, or in a burst of either mode that reaches into it.
pub spec fn Findings.bears_on(self, stride: Span, frame: Int) -> Bool {
  stride.covers(frame) or links(@hindsight, stride, frame) or links(@live, stride, frame)
}

pub spec fn Findings.is_clean(self, stride: Span) -> Bool {
  every frame: Size { not (@clipped.covers(frame) and @bears_on(stride, frame)) }
}

pub spec fn Findings.unsettles(self, stride: Span, frame: Int, settling: Count) -> Bool {
  @clipped.covers(frame) and stride.distance_to(frame) < settling
}

pub spec fn Findings.is_settled(self, stride: Span, settling: Count) -> Bool {
  every frame: Size { not @unsettles(stride, frame, settling) }
}
