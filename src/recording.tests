import /tests/helpers { noise, plan_with, restless }
import /tests/plain
import ./average { sum_limit }
import ./samples { clipping }

// Many of `restless`'s bursts only just pass this.
const threshold: F32 = 2.0

fn expect_plain_bursts(plan: Plan, sizes: Sizes, samples: [F32]) {
  limits = List.filled(plan.channels, sum_limit(threshold, plan.window))
  found = find(Search { plan, live_limits: limits, hindsight_limits: limits[..], sizes }, samples)
  for channel in 0..plan.channels {
    signal = plain.channel_of(samples, plan.channels, channel)
    live = plain.live_envelope(signal, plan.cutoff, plan.window)
    hindsight = plain.hindsight_envelope(signal, plan.cutoff, plan.window)
    expect found.live[channel] == plain.bursts(live, threshold, plan.min_frames)
    expect found.hindsight[channel] == plain.bursts(hindsight, threshold, plan.min_frames)
  }
}

type Channels = Int where 1 <= it <= 18
type Few = Int where 1 <= it <= 12

test "with scouts, start and end samples are exactly the plain ones" (
  seed: u32,
  channels: Channels,
  half: Few,
  min_frames: Few,
  block: Few,
  extra_frames: u8,
) {
  // The lowest of these cutoffs leaves most legs to the true sweep.
  cutoff = [0.25, 0.15, 0.04][Int(seed % 3)]
  plan = plan_with(channels, cutoff, 2 * half - 1, min_frames)
  sizes = Sizes { block: 4 * block, min_leg: 2, max_legs: 4 }
  expect_plain_bursts(plan, sizes, restless(seed, channels, 700 + Int(extra_frames)))
}

const small = Sizes { block: 10, min_leg: 4, max_legs: 8 }

test "a burst can last through several legs, and a channel can go flat for several" {
  channels = each(1, 5, 9)
  var samples = restless(1, channels, 1600)
  is_flat = each(false, true)
  for frame in 300..1300 {
    samples[frame * channels] = if is_flat { 7.0 } else { F32(frame % 3) * 50.0 }
  }

  expect_plain_bursts(plan_with(channels, cutoff: 0.25, window: 5, min_frames: 7), small, samples)
}

test "a burst isn't cut short for beginning before the scout that sees it end" {
  // These last about 230 frames, and a scout that begins in one may see fewer than 200 of them.
  samples = noise(1, 5000)
  period = each(270, 290, 310)
  loud = List.filled_by(5000, at => samples[at] * if at % period < 225 { 100.0 } else { 0.1 })
  plan = plan_with(1, cutoff: 0.25, window: 5, min_frames: 200)
  expect_plain_bursts(plan, Sizes { block: 10, min_leg: 2, max_legs: 8 }, loud)
}

fn search_of(channels: Channels, limits: [F32]) -> Search {
  plan = plan_with(channels, cutoff: 0.25, window: 5, min_frames: 3)
  Search { plan, live_limits: limits, hindsight_limits: none, low: -50.0, high: 60.0, sizes: small }
}

test "every clipped sample is in an extreme block, wherever it is" (
  channels: Channels,
  clips: List<(u16, Bool)>,
) {
  var samples = noise(1, channels * 403)
  for (at, is_high) in clips {
    samples[Int(at) % samples.size] = if is_high { 60.0 } else { -50.0 }
  }

  extremes = find(search_of(channels, List.filled(channels, F32(9))), samples).extremes

  // A sample can be in the rows of two blocks, and each of those in a row with three others.
  expect extremes.size <= 8 * clips.size
  expect clipping(samples, channels, extremes, -50.0, 60.0)
    == clipping(samples, channels, [Span { start: 0, end: 403 }], -50.0, 60.0)
}

test "the first bad sample is the one that's refused" (
  channels: Channels,
  first: u16,
  second: u16,
) {
  var samples = noise(1, channels * 403)
  (nan_at, huge_at) = (Int(first) % samples.size, Int(second) % samples.size)
  samples[nan_at] = F32.nan()
  samples[huge_at] = -1e12

  at = min(nan_at, huge_at)
  limits = List.filled(channels, F32(9))
  search = Search { ..search_of(channels, limits), low: -F32.infinity() }
  expect find(search, samples) fails Problem.bad_sample(at / channels, at % channels)
}

// The proofs leave out a recording that has a NaN.
test "a lone NaN is refused in any frame, of a leg or between them" {
  channels = each(3, 8, 17)
  limits = List.filled(channels, F32(9))
  search = Search { ..search_of(channels, limits), sizes: Sizes { ..small, max_legs: 4 } }
  clean = noise(1, channels * 403)
  for frame in 0..403 {
    var samples = copy clean
    samples[frame * channels + frame % channels] = F32.nan()
    expect find(search, samples) fails Problem.bad_sample(frame, frame % channels)
  }
}
