import bursts { Detector, Settings }
import random
import ./helpers { amplifier_with, chirp, interleaved, noise, scaled, span, stuck }
import ./plain
import ./trials { lone_voter }

fn spiked(height: F32) -> List<F32> { stuck(chirp(), span(1000, 1001), height) }

test "a resting sample with a spike is refused" {
  expect Detector(amplifier_with(1), spiked(each(100.0, 23.0))) fails :rest_unsteady(0)
}

test "one with a slightly smaller spike is accepted, and still sees the step" {
  detector = Detector(amplifier_with(1), spiked(22.0))
  score = detector.score(scaled(chirp(), span(750, 950), 10.0), [0s, 1s, 2s], lone_voter)
  expect score.announcements.map(one => one.announcement.frame) == [795]
}

test "a twitch at rest is refused, unless it's weak" {
  expect Detector(amplifier_with(1), scaled(chirp(), span(900, 1100), 4.0)) fails :rest_unsteady(0)
  expect Detector(amplifier_with(1), scaled(chirp(), span(900, 1100), 3.0)) succeeds
}

test "the refusal names the lowest unsteady channel" {
  rest = interleaved([chirp(), spiked(100.0), spiked(100.0)])
  expect Detector(amplifier_with(3), rest) fails :rest_unsteady(1)
}

test "a flat or clipped channel is reported first, even if it's a higher one" {
  flat = interleaved([chirp(), spiked(100.0), List.filled(2000, F32(0))])
  expect Detector(amplifier_with(3), flat) fails :rest_flat(2)

  clipped = interleaved([chirp(), spiked(100.0), spiked(1000.0)])
  expect Detector(amplifier_with(3), clipped) fails :rest_clipped(1000, 2)
}

test "a disturbed resting sample is refused just if the plain version finds it unsteady" (
  seed: u32,
) {
  var rng = random.new(seed)
  (channels, window) = ([1, 2, 5, 17][rng.below(4)], [1, 1, 5, 21][rng.below(4)])
  frames = 10 * window + rng.below([4, 200][rng.below(2)])

  // Spikes, twitches and lulls fall anywhere, even in the frames at each end that set no threshold.
  var rest = noise(seed, channels * frames)
  for _ in 0..rng.below(4) {
    (channel, start) = (rng.below(channels), rng.below(frames))
    end = start + 1 + [0, rng.below(frames - start)][rng.below(2)]
    gain = F32(0.1 + 6.0 * rng.float())
    for frame in start..end { rest[frame * channels + channel] = gain * F32(rng.normal()) }
    if rng.chance(0.5) { rest[start * channels + channel] = 5.0 * gain }
  }

  lowest = List
    .filled_by(channels, channel => plain.channel_of(rest, channels, channel))
    .find_where(signal => plain.is_unsteady(plain.live_envelope(signal, 0.03, window), window))
  (amplifier, settings) = (amplifier_with(channels), Settings { smoothing: window * 1ms })
  if lowest is some(channel) {
    expect Detector(amplifier, rest, settings) fails :rest_unsteady(named) and named == channel
  } else {
    expect Detector(amplifier, rest, settings) succeeds
  }
}
