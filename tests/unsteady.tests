import bursts { Detector }
import ./helpers { amplifier_with, chirp, interleaved, scaled, span, stuck }
import ./trials { lone_voter }

fn spiked(height: F32) -> List<F32> { stuck(chirp(), span(1000, 1001), height) }

test "a resting sample with a spike is refused" {
  expect Detector(amplifier_with(1), spiked(each(100.0, 23.0))) fails _
}

test "one with a slightly smaller spike is accepted, and still sees the step" {
  detector = Detector(amplifier_with(1), spiked(22.0))
  score = detector.score(scaled(chirp(), span(750, 950), 10.0), [0s, 1s, 2s], lone_voter)
  expect score.announcements.map(one => one.announcement.frame) == [795]
}

test "a twitch at rest is refused, unless it's weak" {
  expect Detector(amplifier_with(1), scaled(chirp(), span(900, 1100), 4.0)) fails _
  expect Detector(amplifier_with(1), scaled(chirp(), span(900, 1100), 3.0)) succeeds
}

test "the refusal names the lowest unsteady channel" {
  rest = interleaved([chirp(), spiked(100.0), spiked(100.0)])
  expect Detector(amplifier_with(3), rest) fails _
}

test "a flat or clipped channel is reported first, even if it's a higher one" {
  flat = interleaved([chirp(), spiked(100.0), List.filled(2000, F32(0))])
  expect Detector(amplifier_with(3), flat) fails :rest_flat(2)

  clipped = interleaved([chirp(), spiked(100.0), spiked(1000.0)])
  expect Detector(amplifier_with(3), clipped) fails :rest_clipped(1000, 2)
}
