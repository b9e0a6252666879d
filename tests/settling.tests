// The start of a recording, and the time around a tug on a cable.
import bursts { Detector, Event, StepRule }
import ./helpers { amplifier_with, chirp, scaled, span }
import ./trials { lone_voter, streamed_by }

const heel_strikes = [0s, 1s, 2s]

fn usual() -> Detector { Detector(amplifier_with(1), chirp()) }

// Also checks that a score and a stream agree.
fn announced(detector: Detector, samples: [F32], rule: StepRule = lone_voter) -> List<Size> {
  scored = detector.score(samples, heel_strikes, rule).announcements.map(one => one.announcement)
  expect scored == streamed_by(detector, samples, rule)
  scored.map(announcement => announcement.frame)
}

fn tense_from(start: Size) -> List<F32> {
  scaled(scaled(chirp(), span(start, 200), 30.0), span(300, 400), 30.0)
}

test "a muscle that's tense from the start announces no step, and starts no pause" {
  (start, frame) = each((0, 340), (20, 340), (21, 61))
  expect announced(usual(), tense_from(start)) == [frame]

  // It's the decision that's too soon, however late its announcement would be.
  expect announced(usual(), tense_from(start), StepRule { ..lone_voter, wait: 100ms })
    == [frame + 100]
}

test "that muscle is still switched on, and timed" {
  (start, live_start, decided_at) = each((0, 2, 41), (20, 21, 60))
  var announcer = usual().start_announcer(lone_voter)
  expect announcer.push(tense_from(start)).events[0]
    == Event { channel: 0, switch: :on(live_start), decided_at }
  expect usual().analyze(tense_from(start), heel_strikes)[0].outcome is :measured(measures)
    and measures.muscles[0].activations[0].decided_at() == decided_at
}
