// Checks on raw samples. They come frame by frame: one for each channel, and then the next frame.
import ./plan { Count }
import ./problems { Problem }
import ./rows { Lanes, Row, load, load_padded }
import ./spans { Span, Timeline }

// Energy is a square, so larger samples could overflow an F32.
const sample_limit: F32 = 1e12

// Returns the number of frames, if they're whole and every sample is valid.
pub inline fn checked_frames(samples: [F32], channels: Count) -> Size fails Problem {
  claim succeeds == is_recording(samples, channels)
  claim if succeeds { result * channels == samples.size }

  frames = whole_frames(samples, channels)
  if not all_valid(samples) {
    check_values(samples, channels, Span { start: 0, end: frames })
  }

  frames
}

pub inline fn whole_frames(samples: [F32], channels: Count) -> Size fails Problem {
  claim succeeds == (samples.size % channels == 0)
  claim if succeeds { result == samples.size / channels }

  frames = samples.size / channels
  if frames * channels != samples.size { fail :partial_frame(samples.size, channels) }
  frames
}

// Refuses the first sample in these frames that isn't valid.
pub fn check_values(samples: [F32], channels: Count, frames: Span) fails Problem {
  claim succeeds
    == every at in frames.start * channels..frames.end * channels { is_valid(samples[at]) }

  values = samples[frames.start * channels..frames.end * channels]
  if find_outside(values, -sample_limit, sample_limit) is some(at) {
    fail :bad_sample(frames.start + at / channels, at % channels)
  }
}

// A NaN isn't valid, since it would stay in a filter forever.
pub inline fn invalid_lanes<n>(row: Row<n>) -> Lanes {
  claim (result == 0) == every k in 0..n { is_valid(row[k]) }

  var lanes: Lanes = 0
  for k in 0..n {
    lanes |= if row[k].abs() < sample_limit { 0 } else { Lanes(1) << k }
  }

  lanes
}

// This is for packets. With 16 lanes, it would slow the narrower code that runs just after it.
simd fn all_valid(samples: [F32]) -> Bool {
  claim if result {
    every sample in samples { is_valid(sample) }
  }

  var invalid = invalid_lanes(load_padded<8>(samples, max(0, samples.size - 8))), at: Size = 0
  while at + 8 < samples.size {
    invariant invalid != 0
      or every i, sample in samples { at <= i < samples.size - 8 or is_valid(sample) }

    invalid |= invalid_lanes(load<8>(samples, at))
    at += 8
  }

  invalid == 0
}

// Returns, for each channel, the frames of `spans` that reach `low` or `high`.
pub fn clipping(
  samples: [F32],
  channels: Count,
  spans: [Span],
  low: F32,
  high: F32,
) -> List<Timeline> {
  claim result.size == channels
  claim every channel, timeline in result {
    every frame: Size {
      timeline.covers(frame)
        == (reaches(samples, frame * channels + channel, low, high)
          and any span in spans { span.covers(frame) })
    }
  }

  var clipped = List.filled(channels, Timeline())
  for span in spans {
    add_clipping(edit clipped, samples, channels, span, low, high)
  }

  clipped
}

inline fn add_clipping(
  edit clipped: [Timeline],
  samples: [F32],
  channels: Count,
  span: Span,
  low: F32,
  high: F32,
) {
  require clipped.size == channels
  claim every channel, timeline in clipped {
    every frame: Size {
      timeline.covers(frame)
        == ((old clipped)[channel].covers(frame)
          or span.covers(frame) and reaches(samples, frame * channels + channel, low, high))
    }
  }

  (start, end) = (span.start * channels, span.end * channels)
  var at = start
  while find_outside(samples[at..end], low, high) is some(skipped) {
    invariant start <= at <= end
    invariant every channel, timeline in clipped {
      every frame: Size {
        place = position(frame, channel, channels)
        timeline.covers(frame)
          == ((old clipped)[channel].covers(frame)
            or start <= place < at and reaches(samples, place, low, high))
      }
    }

    at += skipped
    frame = at / channels
    clipped[at % channels].add(Span { start: frame, end: frame + 1 })
    at += 1
  }
}

// Finds the first sample that isn't strictly between `low` and `high`, which a NaN never is.
simd fn find_outside(samples: [F32], low: F32, high: F32) -> Size? {
  claim if result is some(found) { found < samples.size and not (low < samples[found] < high) }
  claim every i in 0..(result else samples.size) { low < samples[i] < high }

  var at: Size = 0
  while at + 32 <= samples.size {
    invariant at <= samples.size and every i in 0..at { low < samples[i] < high }

    // The processor doesn't fetch past the end of a page by itself. A pass takes two cache lines.
    samples.prefetch(at + 1024)
    samples.prefetch(at + 1040)

    var inside: u32 = 0
    for k in 0..32 {
      invariant every j in 0..32 {
        has_bit32(inside, j) == (j < k and low < samples[at + j] < high)
      }

      inside |= if (samples[at + k] > low) & (samples[at + k] < high) { u32(1) << k } else { 0 }
    }

    if inside != u32.max_value() { return at + (~inside).trailing_zeros() }
    at += 32
  }

  at + try samples[at..].find_where(sample => not (low < sample < high))
}

pub spec fn is_valid(sample: F32) -> Bool { -1e12 < sample < 1e12 }

pub spec fn has_nan(samples: [F32]) -> Bool {
  any sample in samples { sample.is_nan() }
}

pub spec fn is_recording(samples: [F32], channels: Count) -> Bool {
  samples.size % channels == 0 and every sample in samples { is_valid(sample) }
}

// Whether there's a sample here, and it isn't strictly between the two levels.
pub spec fn reaches(samples: [F32], at: Int, low: F32, high: F32) -> Bool {
  samples.get(at) is some(sample) and not (low < sample < high)
}

spec fn position(frame: Int, channel: Int, channels: Count) -> Int {
  require frame >= 0, 0 <= channel < channels
  claim result >= 0 and result / channels == frame and result % channels == channel

  frame * channels + channel
}
