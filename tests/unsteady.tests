import bursts { Detector, Settings }
import random
import ./helpers { amplifier_with, noise }
import ./plain
import ./trials { Change, Rig, scaled, stuck }

fn spike(channel: Size, height: F32) -> Change { stuck(channel, 1000, 1001, height) }

test "a resting sample with a spike is refused" {
  expect Rig { at_rest: [spike(0, each(100.0, 23.0))] }.detector() fails :rest_unsteady(0)
}

test "one with a slightly smaller spike is accepted, and still sees the step" {
  rig = Rig { at_rest: [spike(0, 22.0)] }
  expect rig.frames_announced([scaled(0, 750, 950, 10.0)]) == [795]
}

test "a twitch at rest is refused, unless it's weak" {
  expect Rig { at_rest: [scaled(0, 900, 1100, 4.0)] }.detector() fails :rest_unsteady(0)
  expect Rig { at_rest: [scaled(0, 900, 1100, 3.0)] }.detector() succeeds
}

test "the refusal names the lowest unsteady channel" {
  rig = Rig { channels: 3, at_rest: [spike(1, 100.0), spike(2, 100.0)] }
  expect rig.detector() fails :rest_unsteady(1)
}

test "a flat or clipped channel is reported first, even if it's a higher one" {
  flat = Rig { channels: 3, at_rest: [spike(1, 100.0), stuck(2, 0, 2000, 0.0)] }
  expect flat.detector() fails :rest_flat(2)

  clipped = Rig { channels: 3, at_rest: [spike(1, 100.0), spike(2, 1000.0)] }
  expect clipped.detector() fails :rest_clipped(1000, 2)
}

test "a disturbed resting sample is refused just if the plain version finds it unsteady" (
  seed: u32,
) {
  var rng = random.new(seed)
  (channels, window) = ([1, 2, 5, 17][rng.below(4)], [1, 1, 5, 21][rng.below(4)])
  frames = 10 * window + rng.below([4, 200][rng.below(2)])

  // Spikes, twitches and lulls fall anywhere, even in the frames at each end that set no threshold.
  var rest = noise(seed, channels * frames)
  for _ in 0..rng.below(4) {
    (channel, start) = (rng.below(channels), rng.below(frames))
    end = start + 1 + [0, rng.below(frames - start)][rng.below(2)]
    gain = F32(0.1 + 6.0 * rng.float())
    for frame in start..end { rest[frame * channels + channel] = gain * F32(rng.normal()) }
    if rng.chance(0.5) { rest[start * channels + channel] = 5.0 * gain }
  }

  lowest = List
    .filled_by(channels, channel => plain.channel_of(rest, channels, channel))
    .find_where(signal => plain.is_unsteady(plain.live_envelope(signal, 0.03, window), window))
  (amplifier, settings) = (amplifier_with(channels), Settings { smoothing: window * 1ms })
  if lowest is some(channel) {
    expect Detector(amplifier, rest, settings) fails :rest_unsteady(named) and named == channel
  } else {
    expect Detector(amplifier, rest, settings) succeeds
  }
}
