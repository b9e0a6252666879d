// A lab's day of walking trials. These are messier than the package's own walks: a muscle can come
// on twice in a stride, and some bursts are weak enough to flicker around the threshold.
import math { tau }
import parallel
import random { Rng }
import ../bursts { Amplifier }

pub data Recording {
  amplifier: Amplifier,
  rest: List<F32>,
  samples: List<F32>,
  heel_strikes: List<Duration>,
}

const rate = 2000
const clip_level: F32 = 5000.0
const noise_level = 4.0

pub fn day() -> List<Recording> {
  channels = [4, 8, 4, 16, 4, 8, 4, 8, 4, 16, 4, 8]
  parallel.filled_by(channels.size, seed => make(seed, channels[seed], 30m))
}

pub fn make(seed: Int, channels: Size, length: Duration) -> Recording {
  frames = length.ms() * rate / 1000
  var rng = random.new(seed)
  offsets = List.filled_by(channels, _ => 1000.0 * rng.float() - 500.0)
  var samples = background(edit rng, offsets, frames, 400.0)

  var strikes = List<Size>(), strike = rate / 2
  while strike < frames - rate / 2 {
    strikes.push(strike)
    strike += 2120 + rng.below(160)
  }

  phases = List.filled_by(channels, _ => rng.below(1000))
  for i in 1..strikes.size {
    for channel, phase in phases {
      for burst in 0..1 + rng.below(2) {
        start = strikes[i - 1] + phase + 1100 * burst + rng.below(60)
        microvolts = if rng.chance(0.2) {
          5.0 + 4.0 * rng.float()
        } else {
          60.0 + 80.0 * rng.float()
        }

        add_burst(edit rng, edit samples[start * channels + channel..], channels, microvolts)
      }
    }

    if rng.chance(0.02) {
      tug = (strikes[i - 1] + rng.below(2000)) * channels + rng.below(channels)
      for frame in 0..22 { samples[tug + frame * channels] = clip_level }
    }
  }

  Recording {
    amplifier: Amplifier {
      sample_rate: F64(rate),
      channels,
      clip_low: -clip_level,
      clip_high: clip_level,
    },
    rest: background(edit rng, offsets, 2 * rate, 0.0),
    samples,
    heel_strikes: strikes.map(frame => frame * 1s / rate),
  }
}

// Each electrode's offset, hum from the mains, the leg's swing and the amplifier's own noise.
fn background(edit rng: Rng, offsets: [F64], frames: Size, swing: F64) -> List<F32> {
  var samples = List<F32>()
  samples.reserve(frames * offsets.size)
  for frame in 0..frames {
    seconds = F64(frame) / F64(rate)
    common = 3.0 * (tau * 50.0 * seconds).sin() + swing * (tau * seconds / 1.1).sin()
    for offset in offsets {
      samples.push(F32(offset + common + noise_level * rng.normal()))
    }
  }

  samples
}

// Adds 150 to 350 ms of noise that fades in and out, to the channel of the first sample.
fn add_burst(edit rng: Rng, edit samples: [F32], channels: Size, microvolts: F64) {
  frames = 300 + rng.below(400)
  var noise = 0.0
  for frame in 0..frames {
    noise = 0.53 * noise + 0.85 * rng.normal()
    fade = min(1.0, F64(min(frame + 1, frames - frame)) / 60.0)
    samples[frame * channels] += F32(microvolts * fade * noise)
  }
}
