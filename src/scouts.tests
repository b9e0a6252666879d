import /tests/helpers { restless }

const sizes = Sizes { block: 10, min_leg: 4, max_legs: 4 }
const no_scouts = Sizes { ..sizes, max_legs: 1 }

// Returns the share of the steps that were taken from scouts, forward and backward.
fn shares_skipped<n>(channels: Count, cutoff: F64) -> (F64, F64) {
  plan = Plan { channels, cutoff, window: 5, min_frames: 7 }
  samples = restless(1, channels, 2003)
  limits = List.filled(channels, F32(10))
  tape = Tape<n> { samples, channels, frames: 2003, block_frames: sizes.block_frames(plan) }
  live = scout(plan, limits, tape, sizes)
  expect live.states == scout(plan, limits, tape, no_scouts).states

  reversed = Tape { ..tape, forward: live.states[..] }
  hindsight = scout(plan, limits, reversed, sizes)
  expect hindsight.sweep.follower.stages
    == scout(plan, limits, reversed, no_scouts).sweep.follower.stages

  (F64(live.skipped) / F64(tape.steps()), F64(hindsight.skipped) / F64(tape.steps()))
}

test "scouts do most of the work, and leave the true filter's states" {
  for (forward, backward) in [
    shares_skipped<4>(3, 0.25),
    shares_skipped<8>(8, 0.25),
    shares_skipped<16>(13, 0.25),
  ] {
    expect forward > 0.7 and backward > 0.7
  }
}

test "scouts that never agree aren't used" { expect shares_skipped<4>(4, 0.0005) == (0.0, 0.0) }
