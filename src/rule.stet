// A lab's rule for announcing steps, and the same in frames.
import ./plan { Amplifier, Plan, frames_in }
import ./problems { Problem, RuleTime }

// A step is decided when this comes to hold: enough of the voters are on, and no veto is.
pub data StepRule {
  voters: List<Int>,  // These are channels, and so are the vetoes.
  needed: Int,
  vetoes: List<Int> = [],

  // No step is decided for this long after another, or after a clipped sample on a voter or a veto.
  // After clipping, the settling time takes its place if that's longer.
  pause: Duration = 400ms,

  // A step is announced this long after it's decided. It can't be longer than the pause.
  wait: Duration = 0s,

  // An announcement is useful if it comes this long before the heel strike. Only a score uses them.
  least_warning: Duration = 50ms,
  greatest_warning: Duration = 300ms,
}

// A rule that has been checked.
pub data RulePlan {
  voters: List<Size>,  // In channel order.
  needed: Int,
  vetoes: List<Size>,
  pause: Size,       // After a decision.
  clip_pause: Size,  // After a clipped sample.
  wait: Size,
  least_warning: Size,
  greatest_warning: Size,

  // No step is decided before this frame, as its muscles may have been on all along.
  warm_up: Int,
} where wait <= pause <= clip_pause

pub fn RulePlan.new(rule: StepRule, amplifier: Amplifier, plan: Plan) -> RulePlan fails Problem {
  claim succeeds == is_rule(rule, amplifier.channels)
  claim if succeeds {
    result.fits(amplifier.channels) and result.needed == rule.needed
  }

  claim if succeeds {
    every channel: Size {
      result.voters.has(channel) == rule.voters.has(channel)
        and result.vetoes.has(channel) == rule.vetoes.has(channel)
    }
  }

  // The voters are in channel order, and none counts twice.
  claim if succeeds {
    every j in 0..result.voters.size {
      every i in 0..j { result.voters[i] < result.voters[j] }
    }
  }

  if rule.voters.is_empty() { fail :rule_has_no_voter }
  check_channels(rule.voters + rule.vetoes, amplifier.channels)
  if not (1 <= rule.needed <= rule.voters.size) {
    fail :rule_bad_needed(rule.needed, rule.voters.size)
  }

  check_time(rule.pause, :pause)
  check_time(rule.least_warning, :least_warning)
  check_time(rule.greatest_warning, :greatest_warning)
  if rule.least_warning > rule.greatest_warning { fail :rule_warnings_out_of_order }
  if not (0s <= rule.wait <= rule.pause) { fail :rule_bad_wait }

  rate = amplifier.sample_rate
  pause = frame_count(frames_in(rule.pause, rate).ceil())
  RulePlan {
    voters: rule.voters.sorted().map(channel => Size(channel)),
    needed: rule.needed,
    vetoes: rule.vetoes.map(channel => Size(channel)),
    pause,
    clip_pause: max(pause, plan.settling),
    wait: frame_count(frames_in(rule.wait, rate).ceil()),
    least_warning: frame_count(frames_in(rule.least_warning, rate).ceil()),
    greatest_warning: frame_count(frames_in(rule.greatest_warning, rate).floor()),
    warm_up: plan.window + plan.min_frames,
  }
}

fn check_channels(named: [Int], channels: Size) fails Problem {
  claim succeeds == are_distinct_channels(named, channels)

  for index, channel in named {
    if not (0 <= channel < channels) { fail :rule_unknown_channel(channel) }
    if named[..index].has(channel) { fail :rule_repeated_channel(channel) }
  }
}

fn check_time(time: Duration, which: RuleTime) fails Problem {
  if not (0s <= time <= 1m) { fail :rule_bad_time(which) }
}

// No two frames of a stream are 2^56 apart, so any longer time would give the same answers.
fn frame_count(frames: F64) -> Size { frames.to_int_clamped(0, 1 << 56) }

pub spec fn is_rule(rule: StepRule, channels: Int) -> Bool {
  are_distinct_channels(rule.voters + rule.vetoes, channels)
    and 1 <= rule.needed <= rule.voters.size
    and 0s <= rule.wait <= rule.pause <= 60s
    and 0s <= rule.least_warning <= rule.greatest_warning <= 60s
}

spec fn are_distinct_channels(named: [Int], channels: Int) -> Bool {
  every j, channel in named {
    0 <= channel < channels and every i in 0..j { named[i] != channel }
  }
}

// Whether it needs a voter, and names only channels that exist.
pub spec fn RulePlan.fits(self, channels: Int) -> Bool {
  @needed >= 1
    and channels >= 1
    and (every channel in @voters { channel < channels })
    and every channel in @vetoes { channel < channels }
}

// Taking the wait out of a rule changes nothing else in its plan.
pub proof fn wait_stands_alone(rule: StepRule, amplifier: Amplifier, plan: Plan) {
  claim if RulePlan(rule, amplifier, plan) returns waited
      and RulePlan(StepRule { ..rule, wait: 0s }, amplifier, plan) returns at_once {
    identical(at_once, RulePlan { ..waited, wait: 0 })
  }

  no_time_is_no_frames(frames_in(0s, amplifier.sample_rate))
}

proof fn no_time_is_no_frames(frames: F64) {
  require not (frames > 0.0)
  claim frame_count(frames.ceil()) == 0
}
