// Sets each channel's threshold from a recording of the muscles at rest.
part proofs/resting

import ./envelope { Mode, envelopes }
import ./model { signal_of }
import ./plan { Amplifier, Plan }
import ./problems { Problem }
import ./samples { checked_frames, clipping }
import ./spans { Span }

// With fewer windows than this, the envelope has hardly varied, and the threshold comes out too
// low.
const min_windows = 10

// Refuses a resting sample that would give a misleading threshold. The last check needs the live
// envelopes, so they're returned for setting thresholds.
pub fn checked_live_envelopes(plan: Plan, amplifier: Amplifier, rest: [F32]) -> List<List<F32>>
    fails Problem {
  claim if succeeds {
    every values in result { not is_unsteady(values) }
  }

  claim if fails :rest_unsteady(channel) {
    not is_steady(trimmed_envelopes(plan, rest, :live)[channel])
  }

  // This order is a rule: any other refusal, on any channel, comes before an unsteady one. A flat
  // or clipped channel is often unsteady too, and that would hide what's wrong with it.
  check_samples(plan, amplifier, rest)
  live = trimmed_envelopes(plan, rest, :live)

  // A spike or a twitch at rest could raise a threshold above the muscle's bursts.
  if live.find_where(values => varies_too_much(values)) is some(channel) {
    fail :rest_unsteady(channel)
  }

  live
}

// Returns each channel's envelope over the frames that set its threshold.
pub fn trimmed_envelopes(plan: Plan, rest: [F32], mode: Mode) -> List<List<F32>> {
  // Near either end, the window isn't full.
  edge = plan.window + 1
  envelopes(plan, rest, mode).map(values => copy values[edge..values.size - edge])
}

// Refuses bad samples or too few, and then each channel in turn if it's clipped or flat.
fn check_samples(plan: Plan, amplifier: Amplifier, rest: [F32]) fails Problem {
  claim if succeeds {
    every channel in 0..plan.channels { not is_flat_at_rest(rest, plan.channels, channel) }
  }

  claim if fails :rest_flat(channel) { is_flat_at_rest(rest, plan.channels, channel) }

  // This lets the caller prove that its own test of steadiness is behind every such refusal.
  claim never (fails :rest_unsteady(_))

  frames = checked_frames(rest, plan.channels)
  needed = min_windows * plan.window
  if frames < needed { fail :rest_too_short(frames, needed) }

  whole = Span { start: 0, end: frames }
  for channel, clipped in clipping(
    rest,
    plan.channels,
    [whole],
    amplifier.clip_low,
    amplifier.clip_high,
  ) {
    if clipped.spans.first() is some(span) { fail :rest_clipped(span.start, channel) }
    signal = List.filled_by(frames, frame => rest[frame * plan.channels + channel])
    if is_flat(signal) { fail :rest_flat(channel) }
  }
}

// Whether a channel hardly changes, as when its electrode is unplugged.
fn is_flat(signal: [F32]) -> Bool {
  claim result == is_mostly_one_value(signal)

  usual = majority(signal)
  10 * signal.count(sample => sample == usual) > 9 * signal.size
}

// Returns the value that more than half the samples have, if there is one, and otherwise any value.
// This is Boyer and Moore's vote, in which each sample cancels one that differs from it.
fn majority(signal: [F32]) -> F32 {
  claim every value: F32 {
    value == result or 2 * signal.count(sample => sample == value) <= signal.size
  }

  var leader: F32 = 0.0, margin: Size = 0
  for done, next in signal {
    invariant every value: F32 {
      2 * signal[..done].count(sample => sample == value)
        <= if value == leader { done + margin } else { done - margin }
    }

    if margin == 0 {
      leader = next
      margin = 1
    } else {
      margin += if next == leader { 1 } else { -1 }
    }
  }

  leader
}

// The median is under a quarter of the deviation just if at least half of the values are.
fn varies_too_much(values: [F32]) -> Bool {
  claim if result { not is_steady(values) } else { not is_unsteady(values) }

  deviation = standard_deviation(values)
  prove every median in values { bounds_the_count(median, values, deviation) } by {
    count_is_bounded(median, values, deviation)
  }

  2 * values.count(value => 4.0 * F64(value) < deviation) >= values.size
}

pub fn thresholds(trimmed: [List<F32>], deviations: F64) -> List<F32> {
  trimmed.map(values => threshold(values, deviations))
}

fn threshold(values: [F32], deviations: F64) -> F32 {
  F32(mean(values) + deviations * standard_deviation(values))
}

fn mean(values: [F32]) -> F64 { values.sum(value => F64(value)) / F64(values.size) }

fn standard_deviation(values: [F32]) -> F64 {
  center = mean(values)
  squares = values.sum(value => (F64(value) - center) * (F64(value) - center))
  (squares / F64(values.size)).sqrt()
}

expect threshold([2.0, 4.0, 4.0, 4.0, 5.0, 5.0, 7.0, 9.0], 3.0) == 11.0

pub spec fn is_flat_at_rest(rest: [F32], channels: Size, channel: Int) -> Bool {
  0 <= channel < channels and is_mostly_one_value(signal_of(rest, channels, channel))
}

// Whether one value makes up more than nine tenths of the samples. To `==`, 0 and -0 are one value.
spec fn is_mostly_one_value(signal: [F32]) -> Bool {
  any value: F32 {
    10 * signal.count(sample => sample == value) > 9 * signal.size
  }
}

// Whether the standard deviation is more than four times the median.
pub spec fn is_unsteady(values: [F32]) -> Bool {
  opaque

  any median in values {
    is_median(median, values) and standard_deviation(values) > 4.0 * F64(median)
  }
}

// This isn't just the opposite of `is_unsteady`, as neither holds of values that have a NaN, or of
// no values. No proof rules those out for an envelope, so each answer claims only that it isn't the
// wrong one: what's accepted isn't unsteady, and what's refused isn't steady.
pub spec fn is_steady(values: [F32]) -> Bool {
  opaque

  any median in values {
    is_median(median, values) and standard_deviation(values) <= 4.0 * F64(median)
  }
}

// Whether sorting would put this value in the middle, or in the lower of two middle places.
spec fn is_median(median: F32, values: [F32]) -> Bool {
  middle = (values.size - 1) / 2
  values.count(value => value < median) <= middle < values.count(value => value <= median)
}
