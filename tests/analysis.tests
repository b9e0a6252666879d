import bursts { Detector, MuscleTiming }
import ../walks
import ./helpers { amplifier_with, measures_of, noise, restless }
import ./trials { Change, changed, one_stride, strong }

test "a walk's clipped stride is excluded, and in the others live trails hindsight" {
  walk = walks.make(walks.Options { strides: 3, clipped_strides: [1] })
  detector = Detector(walk.amplifier, walk.rest)
  strides = detector.analyze(walk.samples, walk.heel_strikes)
  first_clipped = walk.samples.find(walk.amplifier.clip_high) else panic("the walk is clipped")
  expect strides.map(stride => stride.outcome is :measured(_)) == [true, false, true]
  expect strides[1].outcome == :excluded(:clipped(0, first_clipped / 4))

  for stride in strides {
    :measured(measures) = stride.outcome else continue
    for muscle in measures.muscles {
      expect muscle.activations.size == 1
      expect muscle.activations[0].delay() is some(delay)
        and 40.0 < detector.milliseconds(delay) < 70.0
    }
  }
}

test "a controller that's stopped at a reported decision knows, and a frame earlier doesn't" {
  detector = Detector(amplifier_with(1), noise(-1, 300))
  samples = restless(each(1..=5), 1, 900)
  measures = measures_of(detector.analyze(samples, [0s, 900ms])[0])
  decisions = measures.muscles[0].activations.filter_map(activation => activation.decided_at())
  expect not decisions.is_empty()

  for frame in decisions {
    var live = detector.start_live()
    _ = live.push(samples[..frame])
    expect live.open_burst(0) is none
    expect live.push(samples[frame..frame + 1]) is [event] and event.switch is :on(_)
  }
}

// Returns a muscle's timing in a stride of one second, with random noise in place of a trial's.
fn timing_with(changes: [Change]) -> MuscleTiming {
  samples = changed([noise(1, 1000)], changes)
  detector = Detector(amplifier_with(1), noise(-1, 2000))
  measures_of(detector.analyze(samples, one_stride)[0]).muscles[0]
}

test "a false alarm just before a burst doesn't shorten its delay, or lengthen the warning" {
  burst = strong(0, 300, 500)
  alone = timing_with([burst])

  // Only live takes these for bursts. It switches off again just after hindsight's burst begins.
  twitched = timing_with([each(strong(0, 246, 262), strong(0, 250, 266)), burst])
  expect twitched.activations.map(activation => activation.delay())
    == [none, alone.activations[0].delay()]
  expect twitched.lead == alone.lead
}

type Position = Int where 0 <= it < 3 * 600

test "a stride with a clipped sample is excluded, and a reason names a clipped sample" (
  seed: u32,
  clips: List<(Position, Bool)>,
) {
  var samples = restless(seed, 3, 600)
  for (at, is_high) in clips {
    samples[at] = if is_high { 1000.0 } else { -1000.0 }
  }

  detector = Detector(amplifier_with(3), noise(-1, 3 * 300))
  for stride in detector.analyze(samples, [0s, 1ms, 200ms, 400ms, 600ms]) {
    has_clip =
      samples[3 * stride.span.start..3 * stride.span.end].any(sample => sample.abs() >= 1000.0)
    expect has_clip == (stride.outcome is :excluded(:clipped(_, _)))
    if stride.outcome is :excluded(
      :clipped(channel, frame) | :burst_clipped(channel, frame) | :clipped_nearby(channel, frame)
    ) {
      expect samples[3 * frame + channel].abs() == 1000.0
    }
  }
}

test "heel strikes from a longer recording are refused" {
  detector = Detector(amplifier_with(2), noise(1, 600))
  expect detector.analyze(noise(2, 200), [0s, 101ms]) fails :heel_strike_outside(1)
  expect detector.analyze([], []) == []
}
