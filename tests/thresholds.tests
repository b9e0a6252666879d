import bursts { Detector, Mode, Settings }
import ./helpers { amplifier_with, noise }
import ./plain

test "thresholds are exactly the plain ones" (seed: u32, deviations: u8) {
  rest = noise(seed, 3 * 300)
  spread = F64(deviations)
  detector = Detector(amplifier_with(3), rest, Settings { deviations: spread })
  for channel in 0..3 {
    signal = plain.channel_of(rest, 3, channel)
    live = plain.live_envelope(signal, 0.03, 21)
    hindsight = plain.hindsight_envelope(signal, 0.03, 21)
    expect detector.thresholds(:live)[channel] == plain.threshold(live, 21, spread)
    expect detector.thresholds(:hindsight)[channel] == plain.threshold(hindsight, 21, spread)
  }
}

test "more of the same rest stays under the threshold" {
  detector = Detector(amplifier_with(1), noise(1, 2000))
  mode = each(Mode.all)
  threshold = detector.thresholds(mode)[0]
  expect detector.envelopes(noise(2, 2000), mode)[0].all(value => value < threshold)
}

test "a resting sample needs ten windows" {
  expect Detector(amplifier_with(1), []) fails :rest_too_short(0, 210)
  expect Detector(amplifier_with(1), noise(1, 209)) fails :rest_too_short(209, 210)
  expect Detector(amplifier_with(1), noise(1, 210)) succeeds
  expect Detector(amplifier_with(1), noise(2, 10), Settings { smoothing: 0s }) succeeds
}

test "plain noise can be unsteady, if there's very little of it" {
  rest = noise(1, 10)
  expect plain.is_unsteady(plain.live_envelope(rest, 0.03, 1), 1)
  expect Detector(amplifier_with(1), rest, Settings { smoothing: 0s }) fails :rest_unsteady(0)
}

test "a resting sample that's clipped, flat or broken is refused" {
  var rest = noise(1, 2 * 300)
  rest[2 * 7 + 1] = -1000.0
  expect Detector(amplifier_with(2), rest) fails :rest_clipped(7, 1)

  for frame in 0..300 { rest[2 * frame + 1] = 12.0 }
  expect Detector(amplifier_with(2), rest) fails :rest_flat(1)

  rest[2 * 5] = F32.nan()
  expect Detector(amplifier_with(2), rest) fails :bad_sample(5, 0)
}
