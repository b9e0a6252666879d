// Recordings of three channels and two seconds, in which a frame is a millisecond.
import bursts { Announcement, Detector, Span, StepRule }
import ./helpers { amplifier_with, chirp, span }

pub const lone_voter = StepRule { voters: [0], needed: 1 }

pub type Change = strong(channel: Size, Span) | clipped(channel: Size, Span)

pub fn strong(channel: Size, start: Size, end: Size) -> Change {
  :strong(channel, span(start, end))
}

pub fn clipped(channel: Size, start: Size, end: Size) -> Change {
  :clipped(channel, span(start, end))
}

pub fn trial(changes: [Change]) -> List<F32> {
  var samples = chirp().flat_map(sample => List.filled(3, sample))
  for change in changes {
    match change {
      :strong(channel, part) => for t in part.start..part.end { samples[3 * t + channel] *= 30.0 }
      :clipped(channel, part) => for t in part.start..part.end { samples[3 * t + channel] = 1000.0 }
    }
  }

  samples
}

pub fn trial_detector() -> Detector { Detector(amplifier_with(3), trial([])) }

pub fn streamed(samples: [F32], rule: StepRule) -> List<Announcement> {
  streamed_by(trial_detector(), samples, rule)
}

// Returns what a stream announces, which has to be the same for each size of packet.
pub fn streamed_by(detector: Detector, samples: [F32], rule: StepRule) -> List<Announcement> {
  fresh = detector.start_announcer(rule)
  channels = detector.thresholds(:live).size
  runs = [1, 7, 2000].map(frames => {
    var announcer = copy fresh
    samples.chunks(channels * frames)
      .list()
      .flat_map(packet => announcer.push(packet).announcements)
  })

  expect runs.all(run => run == runs[0])
  runs[0]
}
