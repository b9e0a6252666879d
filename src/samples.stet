// Checks on raw samples. They come frame by frame: one for each channel, and then the next frame.
import ./plan { Count }
import ./problems { Problem }
import ./spans { Span, Timeline }

// Energy is a square, so larger samples could overflow an F32.
const sample_limit: F32 = 1e12

// Returns the number of frames. A NaN is refused, since it would stay in a filter forever.
pub fn checked_frames(samples: [F32], channels: Count) -> Size fails Problem {
  if samples.size % channels != 0 { fail :partial_frame(samples.size, channels) }
  if find_outside(samples, -sample_limit, sample_limit) is some(at) {
    fail :bad_sample(at / channels, at % channels)
  }

  samples.size / channels
}

// Returns, for each channel, the frames that reach `low` or `high`.
pub fn clipping(samples: [F32], channels: Count, low: F32, high: F32) -> List<Timeline> {
  var clipped = List.filled(channels, Timeline()), at: Size = 0
  while find_outside(samples[at..], low, high) is some(skipped) {
    at += skipped
    frame = at / channels
    clipped[at % channels].add(Span { start: frame, end: frame + 1 })
    at += 1
  }

  clipped
}

// Finds the first sample that isn't strictly between `low` and `high`, which a NaN never is.
simd fn find_outside(samples: [F32], low: F32, high: F32) -> Size? {
  var at: Size = 0
  while at + 32 <= samples.size {
    // The processor doesn't fetch past the end of a page by itself. A pass takes two cache lines.
    samples.prefetch(at + 1024)
    samples.prefetch(at + 1040)

    var inside: u32 = 0
    for k in 0..32 {
      inside |= if (samples[at + k] > low) & (samples[at + k] < high) { u32(1) << k } else { 0 }
    }

    if inside != u32.max_value() { return at + (~inside).trailing_zeros() }
    at += 32
  }

  at + try samples[at..].find_where(sample => not (low < sample < high))
}
