// What a caller says about their equipment and their idea of a burst, and the same in frames.
import ./problems { Problem }

// What made the recording. Samples can be in any unit, such as volts or a converter's counts.
pub data Amplifier {
  sample_rate: F64,  // Frames a second.
  channels: Size,
  clip_low: F32,   // A sample at or below this is clipped.
  clip_high: F32,  // So is one at or above this.
}

pub data Settings {
  // Anything slower is taken to be movement, and is filtered out. At 20 Hz, enough of a heel
  // strike's wobble can get through to look like a burst.
  high_pass_hz: F64 = 30.0,

  smoothing: Duration = 20ms,  // The energy is averaged over this long.

  // Keep this well above `smoothing`, which spreads even one stray sample over that long.
  min_duration: Duration = 40ms,

  // The threshold is this many standard deviations above the mean of the resting envelope.
  deviations: F64 = 8.0,
}

// No recording that fits in memory is this long.
const max_frames = 1 << 40

// After a tug on a cable, the filter is given this many cycles of its cutoff to stop ringing.
const ringing_cycles = 5.0

pub type Count = Int where 1 <= it <= 1 << 56

// An amplifier and settings that have been checked.
pub data Plan {
  channels: Count,
  cutoff: F64,    // Cycles a frame.
  window: Count,  // This is odd, so that it has a middle frame.
  min_frames: Count,

  // How long clipping is taken to disturb an envelope: the filter rings, and the window empties.
  settling: Count,
}

pub fn Plan.new(amplifier: Amplifier, settings: Settings) -> Plan fails Problem {
  claim if succeeds { result.window % 2 == 1 }

  rate = amplifier.sample_rate
  if not (rate.is_finite() and rate > 0.0) { fail :bad_setting(:sample_rate) }
  channels = Count.of(amplifier.channels) else fail :bad_setting(:channels)
  if not (amplifier.clip_low < amplifier.clip_high) { fail :bad_setting(:clip_levels) }
  if not (settings.deviations.is_finite() and settings.deviations >= 0.0) {
    fail :bad_setting(:deviations)
  }

  // Nearer to 0 or to 0.5, rounding the filter's weights to F32 would spoil its response.
  cutoff = settings.high_pass_hz / rate
  if not (0.0005 <= cutoff <= 0.4) { fail :bad_setting(:high_pass_hz) }

  smoothing = frames_in(settings.smoothing, rate).floor().to_int(0, max_frames)
    else fail :bad_setting(:smoothing)

  // This rounds up, so that no burst is shorter than was asked for.
  min_frames = frames_in(settings.min_duration, rate).ceil().to_int(1, max_frames)
    else fail :bad_setting(:min_duration)

  // Dividing by `cutoff`, which has been rounded, could add a frame to a whole number of them.
  ringing = (ringing_cycles * rate / settings.high_pass_hz).ceil().to_int(0, max_frames)
    else panic("the cutoff was checked")

  window = smoothing / 2 * 2 + 1
  Plan { channels, cutoff, window, min_frames, settling: ringing + window }
}

// Dividing last keeps a whole number of frames exact, so that rounding it up doesn't add one.
pub fn frames_in(time: Duration, sample_rate: F64) -> F64 { F64(time.micros()) * sample_rate / 1e6 }
