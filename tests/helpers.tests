import random
import /src/exclusion { Findings }
import /src/plan { Amplifier, Count, Plan }
import /src/rule { StepRule }
import /src/spans { Span, Timeline }
import /src/strides { Measures, Stride }

pub const lone_voter = StepRule { voters: [0], needed: 1 }

pub fn span(start: Size, end: Size) -> Span { Span { start, end } }

// Returns a timeline of the frames that are true.
pub fn timeline_of(frames: [Bool]) -> Timeline {
  var timeline = Timeline()
  for frame, is_on in frames {
    if is_on { timeline.add(span(frame, frame + 1)) }
  }

  timeline
}

// Returns samples with a standard deviation of 1.
pub fn noise(seed: Int, count: Size) -> List<F32> {
  var rng = random.new(seed), samples = List<F32>()
  for _ in 0..count { samples.push(F32(rng.normal())) }
  samples
}

// Returns 2,000 samples that pass for noise, and are easy to make again in another language.
pub fn chirp() -> List<F32> { List.filled_by(2000, t => F32(F64(t * t).sin())) }

pub fn interleaved(channels: [List<F32>]) -> List<F32> {
  frames = channels[0].size
  expect channels.all(signal => signal.size == frames)
  List.filled_by(frames * channels.size, at => channels[at % channels.size][at / channels.size])
}

// At this rate, a frame is a millisecond.
pub fn amplifier_with(channels: Size) -> Amplifier {
  Amplifier { sample_rate: 1000.0, channels, clip_low: -1000.0, clip_high: 1000.0 }
}

// With the shortest settling time, only a clipped frame itself is near enough to count.
pub const no_settling = 1

// This is for tests of envelopes and bursts, which the settling time has no part in.
pub fn plan_with(channels: Count, cutoff: F64, window: Count, min_frames: Count) -> Plan {
  Plan { channels, cutoff, window, min_frames, settling: no_settling }
}

// Returns noise in which each channel keeps changing strength, so that it has bursts of many
// lengths, and many that only just pass the threshold.
pub fn restless(seed: Int, channels: Size, frames: Size) -> List<F32> {
  var samples = noise(seed, channels * frames), rng = random.stream(seed, 1)
  var gains = List.filled(channels, F32(1))
  for at, edit sample in samples {
    if at < channels or rng.chance(0.02) { gains[at % channels] = F32([1, 1, 2, 20][rng.below(4)]) }
    sample *= gains[at % channels]
  }

  samples
}

pub fn findings(clipped: [Span] = [], hindsight: [Span] = [], live: [Span] = []) -> Findings {
  Findings { clipped: Timeline(clipped), hindsight: Timeline(hindsight), live: Timeline(live) }
}

pub fn measures_of(stride: Stride) -> Measures {
  :measured(measures) = stride.outcome else panic("nothing is clipped")
  measures
}
