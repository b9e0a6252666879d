import bursts { Amplifier, Detector, Mode, Settings }
import ../walks
import ./helpers { amplifier_with, noise, restless, span }
import ./plain

fn expect_plain_bursts(detector: Detector, setup: plain.Setup, rest: [F32], samples: [F32]) {
  expect detector.find_bursts(samples, :live)
    == plain.find(setup, rest, samples, plain.live_envelope)
  expect detector.find_bursts(samples, :hindsight)
    == plain.find(setup, rest, samples, plain.hindsight_envelope)
}

type Small = Int where 1 <= it <= 18
type Micros = Int where 1 <= it <= 17_000

test "start and end samples are exactly the plain ones" (
  seed: u32,
  channels: Small,
  smoothing: Micros,
  min_duration: Micros,
  length: u8,
) {
  sample_rate = [1000.0, 1925.926, 2000.0][Int(seed % 3)]
  amplifier = Amplifier { ..amplifier_with(channels), sample_rate }
  settings = Settings {
    smoothing: smoothing * 1us,
    min_duration: min_duration * 1us,
    deviations: 2.0,
  }

  setup = plain.Setup(amplifier, settings)
  rest = noise(-1, channels * 350)
  detector = Detector(amplifier, rest, settings)
  expect_plain_bursts(detector, setup, rest, restless(seed, channels, 3 * Int(length)))
}

test "they're also the same for a walk, with the default settings" {
  walk = walks.make(walks.Options { strides: 3, clipped_strides: [1] })
  setup = plain.Setup(walk.amplifier)
  expect_plain_bursts(Detector(walk.amplifier, walk.rest), setup, walk.rest, walk.samples)
}

test "a walk's true bursts are found, and its movement isn't taken for any" {
  walk =
    walks.make(walks.Options { seed: each(1..=3), strides: 4, sample_rate: each(1000.0, 1925.926) })
  mode = each(Mode.all)
  found = Detector(walk.amplifier, walk.rest).find_bursts(walk.samples, mode)

  // A live end waits 20 ms for the window to empty, and after a strong burst, up to as long again
  // for the filter to stop ringing.
  (start_ms, end_ms) = if mode is :live { (25.0, 40.0) } else { (15.0, 15.0) }
  frames_per_ms = walk.amplifier.sample_rate / 1000.0
  for channel, truth in walk.true_bursts {
    expect found[channel].size == truth.size
    for i, burst in found[channel] {
      expect F64((burst.start - truth[i].start).abs()) <= start_ms * frames_per_ms
      expect F64((burst.end - truth[i].end).abs()) <= end_ms * frames_per_ms
    }
  }
}

test "a walk in volts has the same bursts as in microvolts" {
  walk = walks.make(walks.Options { strides: 2 })
  volts = Detector(walk.amplifier, walk.rest.map(sample => sample / 1e6))
  mode = each(Mode.all)
  expect volts.find_bursts(walk.samples.map(sample => sample / 1e6), mode)
    == Detector(walk.amplifier, walk.rest).find_bursts(walk.samples, mode)
}

test "a channel has the same bursts alone as among others" (seed: u32, channels: Small, pick: u8) {
  rest = noise(-1, channels * 300)
  samples = restless(seed, channels, 400)
  channel = Int(pick) % channels
  together = Detector(amplifier_with(channels), rest)
  alone = Detector(amplifier_with(1), plain.channel_of(rest, channels, channel))
  for mode in Mode.all {
    expect alone.find_bursts(plain.channel_of(samples, channels, channel), mode)[0]
      == together.find_bursts(samples, mode)[channel]
  }
}

test "a burst can fill the recording, and a recording can be empty" {
  detector = Detector(amplifier_with(1), noise(1, 300))
  loud = noise(2, 500).map(sample => sample * 100.0)
  expect detector.find_bursts(loud, :hindsight) == [[span(0, 500)]]
  expect detector.find_bursts(loud, :live) == [[span(2, 500)]]  // Energy takes three samples.
  expect detector.find_bursts([], each(Mode.all)) == [[]]
}

test "a broken recording is refused" {
  detector = Detector(amplifier_with(2), noise(1, 600))
  mode = each(Mode.all)
  expect detector.find_bursts([0.0], mode) fails :partial_frame(1, 2)
  expect detector.find_bursts([0.0, F32.nan()], mode) fails :bad_sample(0, 1)
  expect detector.envelopes([0.0, F32.nan()], mode) fails :bad_sample(0, 1)
}
