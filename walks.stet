// Made-up walks, for trying the package where the true answer is known.
//
// The muscles' timing is roughly that of level walking. These aren't recordings of anyone.

pub module

import math { tau }
import random { Rng }
import ./src/plan
import ./src/spans

pub type Span = spans.Span

pub type Amplifier = plan.Amplifier

// Each muscle is on for part of every stride, where 1.0 is the heel strike that ends the stride.
pub table Muscle   | on_at: F64 | off_at: F64 | microvolts: F64 {
  rectus_femoris   | 0.55       | 0.72        | 60.0
  biceps_femoris   | 0.78       | 1.08        | 110.0
  semitendinosus   | 0.81       | 1.12        | 90.0
  vastus_lateralis | 0.88       | 1.22        | 140.0
}

pub type SampleRate = F64 where 200.0 <= it <= 40_000.0

pub data Options {
  seed: Int = 1,
  strides: Size = 10,
  sample_rate: SampleRate = 2000.0,
  muscles: List<Muscle> = Muscle.all,  // One for each channel. They can repeat.
  clipped_strides: List<Size> = [],    // In these, a tug on a cable clips channel 0.
} where not muscles.is_empty()

// Samples are in microvolts.
pub data Walk {
  amplifier: Amplifier,
  rest: List<F32>,
  samples: List<F32>,
  heel_strikes: List<Duration>,
  true_bursts: List<List<Span>>,  // For each channel, one in each stride.
}

const clip_level: F32 = 5000.0
const rest_seconds = 2.0
const stride_seconds = 1.1
const margin_seconds = 0.5  // Before the first heel strike, and after the last.
const ramp_seconds = 0.03   // How long a muscle takes to reach its full strength, or to relax.

pub fn make(options: Options = Options {}) -> Walk {
  var maker = Maker { rng: random.new(options.seed), rate: options.sample_rate }
  strikes = maker.heel_strikes(options.strides)
  strides = List.filled_by(options.strides, i => Span { start: strikes[i], end: strikes[i + 1] })
  frames = strikes[options.strides] + maker.frames(margin_seconds)

  var rest = List<List<F64>>(), signals = List<List<F64>>(), true_bursts = List<List<Span>>()
  for muscle in options.muscles {
    bursts =
      strides.map(stride => part_of(stride, muscle.on_at + maker.jitter(0.015), muscle.off_at))
    var signal = maker.background(frames)
    maker.add_movement(edit signal, strikes)
    for burst in bursts {
      maker.add_burst(edit signal[burst.start..burst.end], muscle.microvolts)
    }

    rest.push(maker.background(maker.frames(rest_seconds)))
    signals.push(signal)
    true_bursts.push(bursts)
  }

  for index, stride in strides {
    if not options.clipped_strides.has(index) { continue }
    tug = part_of(stride, 0.35, 0.36)
    signals[0][tug.start..tug.end].fill(2.0 * F64(clip_level))
  }

  Walk {
    amplifier: Amplifier {
      sample_rate: options.sample_rate,
      channels: options.muscles.size,
      clip_low: -clip_level,
      clip_high: clip_level,
    },
    rest: record(rest),
    samples: record(signals),
    heel_strikes: strikes.map(frame => whole(F64(frame) * 1e6 / options.sample_rate) * 1us),
    true_bursts,
  }
}

type Maker { rng: Rng, rate: F64 }

fn Maker.frames(self, seconds: F64) -> Size { whole(seconds * @rate) }

fn Maker.jitter(edit self, limit: F64) -> F64 { limit * (2.0 * @rng.float() - 1.0) }

fn Maker.heel_strikes(edit self, strides: Size) -> List<Size> {
  var strikes: List<Size> = [@frames(margin_seconds)]
  for i in 0..strides {
    seconds = stride_seconds + @jitter(0.04)
    strikes.push(strikes[i] + @frames(seconds))
  }

  strikes
}

// An electrode's offset, hum from the mains, and the amplifier's own noise.
fn Maker.background(edit self, frames: Size) -> List<F64> {
  var signal = List.filled(frames, @jitter(500.0))
  for frame, edit sample in signal {
    sample += 3.0 * (tau * 50.0 * F64(frame) / @rate).sin() + 4.0 * @rng.normal()
  }

  signal
}

// The leg's swing, and a wobble of the skin after each heel strike. Both are larger than a burst.
fn Maker.add_movement(self, edit signal: [F64], strikes: [Size]) {
  for frame, edit sample in signal {
    sample += 400.0 * (tau * F64(frame) / @rate / stride_seconds).sin()
  }

  for strike in strikes {
    for frame, edit sample in signal[strike..strike + @frames(margin_seconds)] {
      seconds = F64(frame) / @rate
      sample += 800.0 * (seconds / 0.04) * (-seconds / 0.04).exp() * (tau * 6.0 * seconds).sin()
    }
  }
}

// Noise that's mostly below 200 Hz, which fades in and out.
fn Maker.add_burst(edit self, edit signal: [F64], microvolts: F64) {
  memory = (-tau * 200.0 / @rate).exp()
  var noise = 0.0
  for frame in 0..signal.size {
    noise = memory * noise + (1.0 - memory * memory).sqrt() * @rng.normal()
    from_edge = F64(min(frame + 1, signal.size - frame)) / @rate
    signal[frame] += microvolts * min(1.0, from_edge / ramp_seconds) * noise
  }
}

// Does what an amplifier does: clips the channels, and interleaves them.
fn record(signals: [List<F64>]) -> List<F32> {
  List.filled_by(signals.size * signals[0].size, at => {
    F32(signals[at % signals.size][at / signals.size]).clamp(-clip_level, clip_level)
  })
}

fn part_of(stride: Span, from: F64, to: F64) -> Span {
  size = F64(stride.size())
  Span { start: stride.start + whole(from * size), end: stride.start + whole(to * size) }
}

fn whole(number: F64) -> Size {
  number.round().to_int(0, 1 << 56) else panic("a walk that fits in memory is far shorter")
}
