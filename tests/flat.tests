import bursts { Detector }
import random
import ./helpers { amplifier_with, chirp, interleaved, noise }
import ./plain

// Returns 2,000 frames of one channel, which read 0 but for a 1 at each of these.
fn dead_but_for(strays: [Int]) -> List<F32> {
  List.filled_by(2000, frame => if strays.has(frame) { F32(1) } else { 0.0 })
}

test "a dead channel is refused, though it has a stray sample" {
  expect Detector(amplifier_with(1), dead_but_for([each(700, 0)])) fails :rest_flat(0)
}

test "a channel with one value for exactly nine tenths is accepted, and one with more isn't" {
  strays = List.filled_by(200, i => 5 + 10 * i)
  expect Detector(amplifier_with(1), dead_but_for(strays)) succeeds
  expect Detector(amplifier_with(1), dead_but_for(strays[..199])) fails :rest_flat(0)
}

test "the refusal names the first flat channel, and a coarse one isn't flat" {
  coarse = chirp().map(sample => sample.round())
  stuck = chirp()[..100] + List.filled(1900, F32(7))
  rest = interleaved([coarse, stuck, dead_but_for([])])
  expect Detector(amplifier_with(3), rest) fails :rest_flat(1)
  expect Detector(amplifier_with(1), coarse) succeeds
}

test "0 and -0 are one value" {
  var rest = dead_but_for([700])
  for frame in 1..2000 by 2 { rest[frame] = -0.0 }
  expect Detector(amplifier_with(1), rest) fails :rest_flat(0)
}

test "a bad sample or too few come first, and then each channel's clipping before its flatness" {
  dead = dead_but_for([700])
  expect Detector(amplifier_with(1), dead[600..800]) fails :rest_too_short(200, 210)
  expect Detector(amplifier_with(1), dead + [F32.nan()]) fails :bad_sample(2000, 0)

  clipped = dead.map(sample => sample * 1000.0)
  expect Detector(amplifier_with(2), interleaved([clipped, dead])) fails :rest_clipped(700, 0)
  expect Detector(amplifier_with(2), interleaved([dead, clipped])) fails :rest_flat(0)
}

test "a channel is flat just if one value is over nine tenths of it, wherever that falls" (
  seed: u32,
) {
  var rng = random.new(seed)
  (channels, frames) = (1 + rng.below(4), 210 + rng.below(30))
  (suspect, stuck) = (rng.below(channels), frames * 9 / 10 - 1 + rng.below(4))

  // The other samples come first, last or anywhere, and may all be one value too.
  var signal = if rng.chance(0.5) { noise(-1, frames) } else { List.filled(frames, F32(7)) }
  signal[..stuck].fill(F32(rng.below(3) - 1))
  if rng.chance(0.5) { signal.reverse() }
  if rng.chance(0.5) { rng.shuffle(edit signal) }

  var rest = noise(seed, channels * frames)
  for frame, sample in signal { rest[frame * channels + suspect] = sample }
  if 10 * stuck > 9 * frames {
    expect Detector(amplifier_with(channels), rest) fails :rest_flat(named) and named == suspect
  } else if plain.is_unsteady(plain.live_envelope(signal, 0.03, 21), 21) {
    expect Detector(amplifier_with(channels), rest) fails :rest_unsteady(named) and named == suspect
  } else {
    expect Detector(amplifier_with(channels), rest) succeeds
  }
}
