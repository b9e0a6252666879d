// The plain version of announcing steps. It works from whole bursts and every pause's start, counts
// up to each time in frames, and calls none of the package's code.
import /src/plan { Amplifier }
import /src/rule { StepRule }
import /src/spans { Span }
import /src/vote { Announcement }

// `bursts` has each channel's live bursts.
pub fn announce(
  rule: StepRule,
  amplifier: Amplifier,
  samples: [F32],
  bursts: [List<Span>],
  min_frames: Int,
) -> List<Announcement> {
  frames = samples.size / amplifier.channels
  on = bursts.map(spans => frames_on(spans, frames, min_frames))
  pause = frames_at_least(rule.pause, amplifier)

  var announcements = List<Announcement>(), starts = List<Int>()
  for frame in 0..frames {
    is_clipped = (rule.voters + rule.vetoes).any(channel => {
      sample = samples[frame * amplifier.channels + channel]
      not (amplifier.clip_low < sample < amplifier.clip_high)
    })

    if is_clipped {
      starts.push(frame)
    } else if holds(rule, on, frame)
        and not holds(rule, on, frame - 1)
        and starts.all(start => frame - start >= pause) {
      starts.push(frame)
      var voters = List<Size>()
      for channel in 0..amplifier.channels {
        if rule.voters.has(channel) and on[channel][frame] { voters.push(channel) }
      }

      announcements.push(Announcement { frame, voters })
    }
  }

  announcements
}

fn frames_on(bursts: [Span], frames: Size, min_frames: Int) -> List<Bool> {
  var on = List.filled(frames, false)
  for burst in bursts { on[burst.start + min_frames - 1..burst.end].fill(true) }
  on
}

fn holds(rule: StepRule, on: [List<Bool>], frame: Int) -> Bool {
  frame >= 0
    and rule.voters.count(channel => on[channel][frame]) >= rule.needed
    and rule.vetoes.all(channel => not on[channel][frame])
}

fn frames_at_least(time: Duration, amplifier: Amplifier) -> Int {
  var frames = 0
  while F64(frames) * 1e6 < F64(time.micros()) * amplifier.sample_rate { frames += 1 }
  frames
}
