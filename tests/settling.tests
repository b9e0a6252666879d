// The start of a recording, and the time around a tug on a cable.
import bursts { Amplifier, Detector, Event, Exclusion, Settings, StepRule }
import ./helpers { amplifier_with, chirp, interleaved, scaled, span, stuck }
import ./trials { lone_voter, streamed_by }

const heel_strikes = [0s, 1s, 2s]

fn usual() -> Detector { Detector(amplifier_with(1), chirp()) }

fn at_10_hz() -> Detector {
  amplifier = Amplifier { ..amplifier_with(1), clip_low: -32767.0, clip_high: 32767.0 }
  Detector(amplifier, chirp(), Settings { high_pass_hz: 10.0 })
}

// Also checks that a score and a stream agree.
fn announced(detector: Detector, samples: [F32], rule: StepRule = lone_voter) -> List<Size> {
  scored = detector.score(samples, heel_strikes, rule).announcements.map(one => one.announcement)
  expect scored == streamed_by(detector, samples, rule)
  scored.map(announcement => announcement.frame)
}

fn tense_from(start: Size) -> List<F32> {
  scaled(scaled(chirp(), span(start, 200), 30.0), span(300, 400), 30.0)
}

test "a muscle that's tense from the start announces no step, and starts no pause" {
  (start, frame) = each((0, 340), (20, 340), (21, 61))
  expect announced(usual(), tense_from(start)) == [frame]

  // It's the decision that's too soon, however late its announcement would be.
  expect announced(usual(), tense_from(start), StepRule { ..lone_voter, wait: 100ms })
    == [frame + 100]
}

test "that muscle is still switched on, and timed" {
  (start, live_start, decided_at) = each((0, 2, 41), (20, 21, 60))
  var announcer = usual().start_announcer(lone_voter)
  expect announcer.push(tense_from(start)).events[0]
    == Event { channel: 0, switch: :on(live_start), decided_at }
  expect usual().analyze(tense_from(start), heel_strikes)[0].outcome is :measured(measures)
    and measures.muscles[0].activations[0].decided_at() == decided_at
}

test "a tug whose ringing outlasts the rule's pause announces no step" {
  samples = scaled(stuck(chirp(), span(330, 630), 32767.0), span(1700, 1900), 30.0)
  expect announced(at_10_hz(), samples) == [1739]
}

test "a step can be announced exactly the settling time after a tug, and no sooner" {
  detector = Detector(amplifier_with(2), interleaved([chirp(), chirp()]))
  rule = StepRule { ..lone_voter, vetoes: [1], pause: 0s }
  voter = scaled(chirp(), span(800, 950), 30.0)
  settled = interleaved([voter, stuck(chirp(), span(652, 653), 1000.0)])
  expect announced(detector, settled, rule) == [840]

  settling = interleaved([voter, stuck(chirp(), span(653, 654), 1000.0)])
  expect announced(detector, settling, rule) == []
}

// Returns why each stride is excluded, which has to be the same in a report and a score.
fn exclusions(detector: Detector, samples: [F32]) -> List<Exclusion?> {
  reasons = detector.analyze(samples, heel_strikes)
    .map(stride => if stride.outcome is :excluded(reason) { some(reason) } else { none })
  expect reasons
    == detector.score(samples, heel_strikes, lone_voter).strides
      .map(stride => if stride.step is :excluded(reason) { some(reason) } else { none })
  reasons
}

fn tug(start: Size, end: Size) -> List<F32> { stuck(chirp(), span(start, end), 1000.0) }

test "a stride that starts less than the settling time after clipping is excluded" {
  expect exclusions(usual(), tug(731, 931)) == [:clipped(0, 731), :clipped_nearby(0, 813)]
  expect exclusions(usual(), tug(813, 814)) == [:clipped(0, 813), :clipped_nearby(0, 813)]
  expect exclusions(usual(), tug(812, 813)) == [:clipped(0, 812), none]
}

test "so is one that ends less than the settling time before it" {
  expect exclusions(usual(), tug(1186, 1187)) == [:clipped_nearby(0, 1186), :clipped(0, 1186)]
  expect exclusions(usual(), tug(1187, 1188)) == [none, :clipped(0, 1187)]
}

test "with a lower cutoff, clipping spoils strides that are further away" {
  after = stuck(scaled(chirp(), span(600, 750), 30.0), span(1309, 1509), 32767.0)
  expect exclusions(at_10_hz(), after) == [:clipped_nearby(0, 1309), :clipped(0, 1309)]

  before = stuck(chirp(), span(296, 696), 32767.0)
  expect exclusions(at_10_hz(), before) == [:clipped(0, 296), :clipped_nearby(0, 480)]
}
