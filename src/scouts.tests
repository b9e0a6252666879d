import /tests/helpers { noise, plan_with, restless }

const sizes = Sizes { block: 10, min_leg: 4, max_legs: 4 }
const no_scouts = Sizes { ..sizes, max_legs: 1 }

// Returns the share of the steps that were taken from scouts, forward and backward.
fn shares_skipped<n>(channels: Count, cutoff: F64) -> (F64, F64) {
  plan = plan_with(channels, cutoff, window: 5, min_frames: 7)
  samples = restless(1, channels, 2003)
  limits = List.filled(channels, F32(10))
  tape = Tape<n> { samples, channels, frames: 2003, block_frames: sizes.block_frames(plan) }
  live = scout(plan, limits, tape, sizes)
  expect live.states == scout(plan, limits, tape, no_scouts).states

  reversed = Tape { ..tape, forward: live.states[..] }
  hindsight = scout(plan, limits, reversed, sizes)
  expect hindsight.sweep.follower.stages
    == scout(plan, limits, reversed, no_scouts).sweep.follower.stages

  (F64(live.skipped) / F64(tape.steps()), F64(hindsight.skipped) / F64(tape.steps()))
}

test "scouts do most of the work, and leave the true filter's states" {
  for (forward, backward) in [
    shares_skipped<4>(3, 0.25),
    shares_skipped<8>(8, 0.25),
    shares_skipped<16>(13, 0.25),
  ] {
    expect forward > 0.7 and backward > 0.7
  }
}

test "scouts that never agree aren't used" { expect shares_skipped<4>(4, 0.0005) == (0.0, 0.0) }

fn bursts_with(plan: Plan, tape: Tape<4>, chosen: Sizes) -> List<List<Span>> {
  var swept = scout(plan, [F32(100)], tape, chosen)
  swept.sweep.take_bursts()
}

// The scout misses a spike just before its leg. Its filter is right within a block, but its sums
// are too low for a little of the next. Two weak spikes there keep the true burst going into the
// third block, while the scout only sees a stretch that's too short.
test "a scout isn't trusted until its sums have been right for the minimum duration" {
  block = 101
  plan = plan_with(1, cutoff: 0.25, window: block, min_frames: block)
  few = Sizes { block, min_leg: 2, max_legs: 4 }
  var samples = noise(1, 24 * block).map(sample => sample / 10.0)
  leg = 7 * block
  samples[leg - 1] = 10_000.0
  samples[leg + block + each(1..4)] = 14.0
  samples[leg + block + each(9..12)] = 14.0

  tape = Tape<4> { samples, channels: 1, frames: samples.size, block_frames: block }
  expect Legs(plan, tape, few).start(1) * block == leg
  expect scout(plan, [F32(100)], tape, few).skipped > 0

  alone = bursts_with(plan, tape, no_scouts)
  expect alone[0] is [burst] and burst.start <= leg and burst.end > leg + 2 * block
  expect bursts_with(plan, tape, few) == alone
}
