// Sets each channel's threshold from a recording of the muscles at rest.
import ./envelope { Mode, envelopes }
import ./plan { Amplifier, Plan }
import ./problems { Problem }
import ./samples { checked_frames, clipping }
import ./spans { Span }

// With fewer windows than this, the envelope has hardly varied, and the threshold comes out too
// low.
const min_windows = 10

// Refuses a resting sample that would give a misleading threshold.
pub fn check_rest(plan: Plan, amplifier: Amplifier, rest: [F32]) fails Problem {
  frames = checked_frames(rest, plan.channels)
  needed = min_windows * plan.window
  if frames < needed { fail :rest_too_short(frames, needed) }

  whole = Span { start: 0, end: frames }
  for channel, clipped in clipping(
    rest,
    plan.channels,
    [whole],
    amplifier.clip_low,
    amplifier.clip_high,
  ) {
    if clipped.spans.first() is some(span) { fail :rest_clipped(span.start, channel) }
    signal = List.filled_by(frames, frame => rest[frame * plan.channels + channel])
    if is_flat(signal) { fail :rest_flat(channel) }
  }
}

// Whether a channel hardly changes, as when its electrode is unplugged.
fn is_flat(signal: [F32]) -> Bool {
  claim result == is_mostly_one_value(signal)

  usual = majority(signal)
  10 * signal.count(sample => sample == usual) > 9 * signal.size
}

// Returns the value that more than half the samples have, if there is one, and otherwise any value.
// This is Boyer and Moore's vote, in which each sample cancels one that differs from it.
fn majority(signal: [F32]) -> F32 {
  claim every value: F32 {
    value == result or 2 * signal.count(sample => sample == value) <= signal.size
  }

  var leader: F32 = 0.0, margin: Size = 0
  for done, next in signal {
    invariant every value: F32 {
      2 * signal[..done].count(sample => sample == value)
        <= if value == leader { done + margin } else { done - margin }
    }

    if margin == 0 {
      leader = next
      margin = 1
    } else {
      margin += if next == leader { 1 } else { -1 }
    }
  }

  leader
}

// Each mode has its own thresholds, since hindsight filters twice and so sees less noise.
pub fn thresholds(plan: Plan, rest: [F32], mode: Mode, deviations: F64) -> List<F32> {
  // Near either end, the window isn't full.
  edge = plan.window + 1
  envelopes(plan, rest, mode).map(values => threshold(values[edge..values.size - edge], deviations))
}

fn threshold(values: [F32], deviations: F64) -> F32 {
  mean = values.sum(value => F64(value)) / F64(values.size)
  variance = values.sum(value => (F64(value) - mean) * (F64(value) - mean)) / F64(values.size)
  F32(mean + deviations * variance.sqrt())
}

expect threshold([2.0, 4.0, 4.0, 4.0, 5.0, 5.0, 7.0, 9.0], 3.0) == 11.0

// Whether one value makes up more than nine tenths of the samples. To `==`, 0 and -0 are one value.
pub spec fn is_mostly_one_value(signal: [F32]) -> Bool {
  any value: F32 {
    10 * signal.count(sample => sample == value) > 9 * signal.size
  }
}
