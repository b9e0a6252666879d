import /tests/helpers { noise, plan_with }
import /tests/plain

fn plan_for(channels: Count, window: Count) -> Plan {
  plan_with(channels, 0.01, window, min_frames: 1)
}

fn expect_plain_envelopes(plan: Plan, samples: [F32]) {
  live = envelopes(plan, samples, :live)
  hindsight = envelopes(plan, samples, :hindsight)
  for channel in 0..plan.channels {
    signal = plain.channel_of(samples, plan.channels, channel)
    expect live[channel] == plain.live_envelope(signal, plan.cutoff, plan.window)
    expect hindsight[channel] == plain.hindsight_envelope(signal, plan.cutoff, plan.window)
  }
}

type Channels = Int where 1 <= it <= 18
type Frames = Int where 0 <= it <= 800

test "envelopes are exactly the plain ones" (
  seed: u32,
  channels: Channels,
  frames: Frames,
  half: u8,
) {
  expect_plain_envelopes(plan_for(channels, 2 * Int(half) + 1), noise(seed, channels * frames))
}

test "they're also the same at the edges of blocks, and with a window longer than a block" {
  channels = each(1, 9, 17)
  frames = each(0, 1, 20, 21, 22, 255, 256, 257, 512, 530)
  expect_plain_envelopes(plan_for(channels, each(1, 41, 601)), noise(1, channels * frames))
}

test "hindsight is symmetric about a spike, and live shows nothing until it has come" {
  var samples = List.filled(2001, F32(0))
  samples[1000] = 1.0
  plan = plan_for(1, each(1, 41))

  hindsight = envelopes(plan, samples, :hindsight)[0]
  for away in 1..60 {
    expect (hindsight[1000 - away] - hindsight[1000 + away]).abs() < hindsight[1000] * 1e-4
  }

  expect envelopes(plan, samples, :live)[0].find_where(value => value > 1e-9) == 1001
}

test "the largest samples that are accepted don't overflow" {
  samples = noise(1, 3000).map(sample => sample.sign() * 0.999e12)
  plan = Plan { ..plan_for(1, 1001), cutoff: each(0.0005, 0.4) }
  expect envelopes(plan, samples, each(Mode.all))[0].all(value => value.is_finite())
}
