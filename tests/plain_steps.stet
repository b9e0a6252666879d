// The plain version of announcing steps and scoring them. It works from whole bursts and every
// pause's start, counts up to each time in frames, and calls none of the package's code.
import /src/plan { Amplifier }
import /src/rule { StepRule }
import /src/score { Score, ScoredAnnouncement, ScoredStride, Step, Verdict }
import /src/spans { Span }
import /src/strides { Stride }
import /src/vote { Announcement }
import ./plain { Setup }

// `bursts` has each channel's live bursts.
pub fn announce(
  rule: StepRule,
  amplifier: Amplifier,
  samples: [F32],
  bursts: [List<Span>],
  setup: Setup,
) -> List<Announcement> {
  frames = samples.size / amplifier.channels
  on = bursts.map(spans => frames_on(spans, frames, setup.min_frames))
  named = rule.voters + rule.vetoes
  pause = frames_at_least(rule.pause, amplifier)
  wait = frames_at_least(rule.wait, amplifier)

  var announcements = List<Announcement>(), starts = List<Int>(), tugs = List<Int>()
  for frame in 0..frames {
    is_clipped = named.any(channel => {
      sample = samples[frame * amplifier.channels + channel]
      not (amplifier.clip_low < sample < amplifier.clip_high)
    })

    if is_clipped {
      starts.push(frame)
      tugs.push(frame)
      announcements.retain(announcement => announcement.frame < frame)
    } else if holds(rule, on, frame)
        and not holds(rule, on, frame - 1)
        and frame >= setup.window + setup.min_frames
        and starts.all(start => frame - start >= pause)
        and tugs.all(tug => frame - tug >= setup.settling) {
      starts.push(frame)
      var voters = List<Size>()
      for channel in 0..amplifier.channels {
        if rule.voters.has(channel) and on[channel][frame] { voters.push(channel) }
      }

      announcements.push(Announcement { frame: frame + wait, voters })
    }
  }

  announcements.filter(announcement => announcement.frame < frames)
}

fn frames_on(bursts: [Span], frames: Size, min_frames: Int) -> List<Bool> {
  var on = List.filled(frames, false)
  for burst in bursts { on[burst.start + min_frames - 1..burst.end].fill(true) }
  on
}

fn holds(rule: StepRule, on: [List<Bool>], frame: Int) -> Bool {
  frame >= 0
    and rule.voters.count(channel => on[channel][frame]) >= rule.needed
    and rule.vetoes.all(channel => not on[channel][frame])
}

pub fn score(
  rule: StepRule,
  amplifier: Amplifier,
  announcements: [Announcement],
  report: [Stride],
) -> Score {
  least = frames_at_least(rule.least_warning, amplifier)
  greatest = frames_at_most(rule.greatest_warning, amplifier)
  var scored = announcements.map(announcement => ScoredAnnouncement {
    announcement,
    stride: none,
    verdict: :unscored,
  })

  var strides = List<ScoredStride>()
  for index, stride in report {
    Span { start, end } = stride.span
    useful = announcements
      .filter(one => one.frame >= start and one.frame < end)
      .map(one => end - one.frame)
      .filter(warning => least <= warning <= greatest)
    for edit one in scored {
      if not (start <= one.announcement.frame < end) { continue }
      one.stride = index
      if stride.outcome is :measured(_) {
        one.verdict = verdict(end - one.announcement.frame, useful, greatest)
      }
    }

    step: Step = match stride.outcome {
      :excluded(reason) => :excluded(reason)
      :measured(_) => if useful.max() is some(warning) { :announced(warning) } else { :missed }
    }

    strides.push(ScoredStride { span: stride.span, step })
  }

  Score { announcements: scored, strides }
}

fn verdict(warning: Int, useful: [Int], greatest: Int) -> Verdict {
  if useful.max() == warning { return :in_time(warning) }
  if useful.has(warning) { return :repeat(warning) }
  if warning > greatest { :early(warning) } else { :late(warning) }
}

fn frames_at_most(time: Duration, amplifier: Amplifier) -> Int {
  var frames = 0
  while F64(frames + 1) * 1e6 <= F64(time.micros()) * amplifier.sample_rate { frames += 1 }
  frames
}

fn frames_at_least(time: Duration, amplifier: Amplifier) -> Int {
  var frames = 0
  while F64(frames) * 1e6 < F64(time.micros()) * amplifier.sample_rate { frames += 1 }
  frames
}
