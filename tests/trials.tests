// Trials of two seconds, in which a frame is a millisecond. Each channel has the same noise, both
// at rest and in the recording, and a test lists what it changes.
import bursts {
  Amplifier, Announcement, Detector, Score, Settings, Span, Step, StepRule, Stride, Verdict,
}
import ./helpers { amplifier_with, chirp, interleaved, lone_voter, span }

// The heel strikes for the first second, and for both.
pub const one_stride = [0s, 1s]
pub const two_strides = [0s, 1s, 2s]

pub data Change { channel: Size, frames: Span, effect: Effect }

pub type Effect = gain(F32) | value(F32)

pub fn scaled(channel: Size, start: Size, end: Size, gain: F32) -> Change {
  Change { channel, frames: span(start, end), effect: :gain(gain) }
}

pub fn stuck(channel: Size, start: Size, end: Size, value: F32) -> Change {
  Change { channel, frames: span(start, end), effect: :value(value) }
}

pub fn strong(channel: Size, start: Size, end: Size) -> Change { scaled(channel, start, end, 30.0) }

// This is at the usual clip level.
pub fn clipped(channel: Size, start: Size, end: Size) -> Change {
  stuck(channel, start, end, 1000.0)
}

pub fn changed(take channels: List<List<F32>>, changes: [Change]) -> List<F32> {
  for change in changes {
    for edit sample in channels[change.channel][change.frames.start..change.frames.end] {
      sample = match change.effect {
        :gain(gain) => sample * gain
        :value(value) => value
      }
    }
  }

  interleaved(channels)
}

// How the equipment is set up for a trial.
pub data Rig {
  channels: Size = 1,
  clip_level: F32 = 1000.0,
  settings: Settings = Settings {},
  at_rest: List<Change> = [],
}

pub fn Rig.recording(self, changes: [Change]) -> List<F32> {
  changed(List.filled(@channels, chirp()), changes)
}

pub fn Rig.detector(self) -> Detector {
  amplifier = Amplifier {
    ..amplifier_with(@channels),
    clip_low: -@clip_level,
    clip_high: @clip_level,
  }

  Detector(amplifier, @recording(@at_rest), @settings)
}

pub fn Rig.report(self, changes: [Change], heel_strikes: [Duration] = one_stride) -> List<Stride> {
  @detector().analyze(@recording(changes), heel_strikes)
}

// Also checks that a stream gives the announcements that were scored.
pub fn Rig.score(
  self,
  changes: [Change],
  rule: StepRule,
  heel_strikes: [Duration] = one_stride,
) -> Score {
  score = @detector().score(@recording(changes), heel_strikes, rule)
  expect score.announcements.map(one => one.announcement) == @streamed(changes, rule)
  score
}

pub fn Rig.frames_announced(self, changes: [Change], rule: StepRule = lone_voter) -> List<Size> {
  @score(changes, rule, two_strides).announcements.map(one => one.announcement.frame)
}

// Returns what a stream announces, which has to be the same for each size of packet.
pub fn Rig.streamed(self, changes: [Change], rule: StepRule) -> List<Announcement> {
  (fresh, samples) = (@detector().start_announcer(rule), @recording(changes))
  runs = [1, 7, 2000].map(frames => {
    var announcer = copy fresh
    samples.chunks(@channels * frames)
      .list()
      .flat_map(packet => announcer.push(packet).announcements)
  })

  expect runs.all(run => run == runs[0])
  runs[0]
}

pub fn verdicts(score: Score) -> List<(Size, Verdict)> {
  score.announcements.map(one => (one.announcement.frame, one.verdict))
}

pub fn steps(score: Score) -> List<Step> { score.strides.map(stride => stride.step) }
