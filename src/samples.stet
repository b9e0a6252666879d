// Checks on raw samples. They come frame by frame: one for each channel, and then the next frame.
import ./plan { Count }
import ./problems { Problem }
import ./rows { Lanes, Row, load, load_padded }
import ./spans { Span, Timeline }

// Energy is a square, so larger samples could overflow an F32.
const sample_limit: F32 = 1e12

// Returns the number of frames, if they're whole and every sample is valid.
pub inline fn checked_frames(samples: [F32], channels: Count) -> Size fails Problem {
  frames = whole_frames(samples, channels)
  if not all_valid(samples) {
    check_values(samples, channels, Span { start: 0, end: frames })
  }

  frames
}

pub inline fn whole_frames(samples: [F32], channels: Count) -> Size fails Problem {
  frames = samples.size / channels
  if frames * channels != samples.size { fail :partial_frame(samples.size, channels) }
  frames
}

// Refuses the first sample in these frames that isn't valid.
pub fn check_values(samples: [F32], channels: Count, frames: Span) fails Problem {
  values = samples[frames.start * channels..frames.end * channels]
  if find_outside(values, -sample_limit, sample_limit) is some(at) {
    fail :bad_sample(frames.start + at / channels, at % channels)
  }
}

// A NaN isn't valid, since it would stay in a filter forever.
pub inline fn invalid_lanes<n>(row: Row<n>) -> Lanes {
  var lanes: Lanes = 0
  for k in 0..n {
    lanes |= if row[k].abs() < sample_limit { 0 } else { Lanes(1) << k }
  }

  lanes
}

// This is for packets. With 16 lanes, it would slow the narrower code that runs just after it.
simd fn all_valid(samples: [F32]) -> Bool {
  var invalid = invalid_lanes(load_padded<8>(samples, max(0, samples.size - 8))), at: Size = 0
  while at + 8 < samples.size {
    invalid |= invalid_lanes(load<8>(samples, at))
    at += 8
  }

  invalid == 0
}

// Returns, for each channel, the frames of `spans` that reach `low` or `high`.
pub fn clipping(
  samples: [F32],
  channels: Count,
  spans: [Span],
  low: F32,
  high: F32,
) -> List<Timeline> {
  var clipped = List.filled(channels, Timeline())
  for span in spans {
    var at = span.start * channels
    while find_outside(samples[at..span.end * channels], low, high) is some(skipped) {
      at += skipped
      frame = at / channels
      clipped[at % channels].add(Span { start: frame, end: frame + 1 })
      at += 1
    }
  }

  clipped
}

// Finds the first sample that isn't strictly between `low` and `high`, which a NaN never is.
simd fn find_outside(samples: [F32], low: F32, high: F32) -> Size? {
  var at: Size = 0
  while at + 32 <= samples.size {
    // The processor doesn't fetch past the end of a page by itself. A pass takes two cache lines.
    samples.prefetch(at + 1024)
    samples.prefetch(at + 1040)

    var inside: u32 = 0
    for k in 0..32 {
      inside |= if (samples[at + k] > low) & (samples[at + k] < high) { u32(1) << k } else { 0 }
    }

    if inside != u32.max_value() { return at + (~inside).trailing_zeros() }
    at += 32
  }

  at + try samples[at..].find_where(sample => not (low < sample < high))
}
