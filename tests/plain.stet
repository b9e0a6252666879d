// The plain version, which the package has to match exactly. It takes one channel and one whole
// stage at a time, and calls none of the package's code.
import math { pi }
import /src/plan { Amplifier, Settings }
import /src/spans { Span }

pub fn channel_of(samples: [F32], channels: Int, channel: Int) -> List<F32> {
  List.filled_by(samples.size / channels, frame => samples[frame * channels + channel])
}

// `before` stands for the samples before the first.
fn section(signal: [F32], before: F32, cutoff: F64, damping: F64) -> List<F32> {
  k = (pi * cutoff).tan()
  norm = 1.0 / (1.0 + damping * k + k * k)
  a1 = F32(2.0 * (1.0 - k * k) * norm)
  a2 = F32((damping * k - 1.0 - k * k) * norm)

  var y = List<F32>()
  for t, x in signal {
    x1 = signal.get(t - 1) else before
    x2 = signal.get(t - 2) else before
    fed = F32(norm).mul_add((x - x1) - (x1 - x2), 1e-16)
    y.push(a1.mul_add(y.get(t - 1) else 0.0, a2.mul_add(y.get(t - 2) else 0.0, fed)))
  }

  y
}

fn high_pass(signal: [F32], cutoff: F64) -> List<F32> {
  first = signal.first() else return []
  halfway = section(signal, first, cutoff, 2.0 * (pi / 8.0).cos())
  section(halfway, 0.0, cutoff, 2.0 * (pi / 8.0).sin())
}

// The newest energy that's known at each sample is that of the sample before.
fn energy(y: [F32]) -> List<F32> {
  List.filled_by(y.size, t => {
    middle = y.get(t - 1) else 0.0
    (middle * middle - (y.get(t - 2) else 0.0) * y[t]).abs()
  })
}

// A sum of floats depends on its order. Each is made outward from a multiple of the window's size.
fn trailing_mean(values: [F32], window: Int) -> List<F32> {
  List.filled_by(values.size, t => {
    split = t / window * window
    var older: F32 = 0.0, newer: F32 = 0.0
    for i in reverse max(t + 1 - window, 0)..split { older += values[i] }
    for i in split..=t { newer += values[i] }
    (older + newer) * (1.0 / F32(window))
  })
}

pub fn live_envelope(signal: [F32], cutoff: F64, window: Int) -> List<F32> {
  trailing_mean(energy(high_pass(signal, cutoff)), window)
}

// Filters in both directions, and moves each mean to the middle of its window.
pub fn hindsight_envelope(signal: [F32], cutoff: F64, window: Int) -> List<F32> {
  padded = List.filled(1 + window / 2, F32(0)) + high_pass(signal, cutoff)
  copy live_envelope(padded.reversed(), cutoff, window).reversed()[..signal.size]
}

pub fn threshold(resting_envelope: [F32], window: Int, deviations: F64) -> F32 {
  (mean, deviation) = mean_and_deviation(without_ends(resting_envelope, window))
  F32(mean + deviations * deviation)
}

pub fn is_unsteady(resting_envelope: [F32], window: Int) -> Bool {
  trimmed = without_ends(resting_envelope, window)
  median = trimmed.sorted_by(value => value)[(trimmed.size - 1) / 2]
  mean_and_deviation(trimmed).1 > 4.0 * F64(median)
}

fn without_ends(resting_envelope: [F32], window: Int) -> [F32] {
  resting_envelope[window + 1..resting_envelope.size - window - 1]
}

fn mean_and_deviation(trimmed: [F32]) -> (F64, F64) {
  var total = 0.0, squares = 0.0
  for value in trimmed { total += F64(value) }
  mean = total / F64(trimmed.size)
  for value in trimmed { squares += (F64(value) - mean) * (F64(value) - mean) }
  (mean, (squares / F64(trimmed.size)).sqrt())
}

pub fn bursts(envelope: [F32], level: F32, min_frames: Int) -> List<Span> {
  var found = List<Span>(), start = 0
  for t in 0..=envelope.size {
    if t < envelope.size and envelope[t] > level { continue }
    if t - start >= min_frames { found.push(Span { start, end: t }) }
    start = t + 1
  }

  found
}

pub data Setup {
  channels: Int,
  cutoff: F64,
  window: Int,
  min_frames: Int,
  settling: Int,
  deviations: F64,
}

// Counts up to each length in frames, where the package rounds.
pub fn Setup.new(amplifier: Amplifier, settings: Settings = Settings {}) -> Setup {
  rate = amplifier.sample_rate
  var window = 1, min_frames = 1, ringing = 1
  while F64(window + 1) * 1e6 <= F64(settings.smoothing.micros()) * rate { window += 2 }
  while F64(min_frames) * 1e6 < F64(settings.min_duration.micros()) * rate { min_frames += 1 }
  while F64(ringing) * settings.high_pass_hz < 5.0 * rate { ringing += 1 }
  Setup {
    channels: amplifier.channels,
    cutoff: settings.high_pass_hz / rate,
    window,
    min_frames,
    settling: ringing + window,
    deviations: settings.deviations,
  }
}

// Finds each channel's bursts. `envelope` is `live_envelope` or `hindsight_envelope`.
pub fn find(
  setup: Setup,
  rest: [F32],
  samples: [F32],
  envelope: fn([F32], F64, Int) -> List<F32>,
) -> List<List<Span>> {
  var found = List<List<Span>>()
  for channel in 0..setup.channels {
    resting = envelope(channel_of(rest, setup.channels, channel), setup.cutoff, setup.window)
    moving = envelope(channel_of(samples, setup.channels, channel), setup.cutoff, setup.window)
    found.push(bursts(moving, threshold(resting, setup.window, setup.deviations), setup.min_frames))
  }

  found
}
