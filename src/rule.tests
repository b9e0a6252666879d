import /tests/helpers { amplifier_with, lone_voter }
import ./plan { Settings }

fn plan_of(rule: StepRule, sample_rate: F64 = 1000.0) -> RulePlan {
  RulePlan(
    rule,
    Amplifier { ..amplifier_with(3), sample_rate },
    Plan(amplifier_with(3), Settings {}),
  )
}

expect plan_of(StepRule { voters: [2, 0], needed: 2 }) == RulePlan {
  voters: [0, 2],
  needed: 2,
  vetoes: [],
  pause: 400,
  clip_pause: 400,
  wait: 0,
  least_warning: 50,
  greatest_warning: 300,
  warm_up: 61,
}

type Micros = Int where 0 <= it <= 60_000_000

test "the greatest warning is rounded down, and the other times up" (micros: Micros, hz: u16) {
  (time, rate) = (micros * 1us, Int(hz) + 1)
  rule = StepRule {
    ..lone_voter,
    pause: time,
    wait: time,
    least_warning: time,
    greatest_warning: time,
  }

  plan = plan_of(rule, F64(rate))
  expect plan.pause == (micros * rate).ceil_div(1_000_000) and plan.least_warning == plan.pause
  expect plan.wait == plan.pause
  expect plan.greatest_warning == micros * rate / 1_000_000
}

test "a time of more frames than an Int holds is longer than any stream" {
  expect plan_of(StepRule { ..lone_voter, pause: 1m }, 1e18).pause == 1 << 56
}

test "a rule needs from one of its voters to all of them" {
  expect plan_of(StepRule { voters: [], needed: each(0, 1), vetoes: [1] }) fails :rule_has_no_voter
  needed = each(-1, 0, 2)
  expect plan_of(StepRule { voters: [0], needed, vetoes: [1] }) fails Problem.rule_bad_needed(
    needed,
    1,
  )
}

test "a rule can't name a channel that doesn't exist" {
  channel = each(-1, 3)
  problem = Problem.rule_unknown_channel(channel)
  expect plan_of(StepRule { ..lone_voter, voters: [channel] }) fails problem
  expect plan_of(StepRule { ..lone_voter, vetoes: [1, channel] }) fails problem
}

test "a rule can't name a channel twice" {
  expect plan_of(StepRule { ..lone_voter, voters: [1, 2, 1] }) fails :rule_repeated_channel(1)
  expect plan_of(StepRule { ..lone_voter, vetoes: [2, 2] }) fails :rule_repeated_channel(2)
  expect plan_of(StepRule { ..lone_voter, vetoes: [0] }) fails :rule_repeated_channel(0)
}

test "a time can't be negative or over a minute" {
  time = each(-1us, 1m + 1us)
  expect plan_of(StepRule { ..lone_voter, pause: time }) fails :rule_bad_time(:pause)
  expect plan_of(StepRule { ..lone_voter, least_warning: time }) fails :rule_bad_time(
    :least_warning
  )
  expect plan_of(StepRule { ..lone_voter, greatest_warning: time }) fails :rule_bad_time(
    :greatest_warning
  )
}

test "the warnings are compared before they're rounded" {
  expect plan_of(StepRule {
    ..lone_voter,
    least_warning: each(301ms, 300_001us),
  }) fails :rule_warnings_out_of_order

  plan = plan_of(StepRule { ..lone_voter, least_warning: 50_100us, greatest_warning: 50_900us })
  expect (plan.least_warning, plan.greatest_warning) == (51, 50)
}

test "a wait can be from 0 to the pause, and they're compared before they're rounded" {
  expect plan_of(StepRule { ..lone_voter, wait: 400ms }).wait == 400
  expect plan_of(StepRule { ..lone_voter, wait: 1us }).wait == 1

  (wait, pause) =
    each((-1ms, 400ms), (-1us, 400ms), (400_100us, 400ms), (399_900us, 399_500us), (1ms, 0s))
  expect plan_of(StepRule { ..lone_voter, wait, pause }) fails :rule_bad_wait
}

test "any other fault is reported before a bad wait" {
  rule = StepRule { ..lone_voter, wait: each(-1ms, 2m) }
  expect plan_of(rule) fails :rule_bad_wait
  expect plan_of(StepRule { ..rule, voters: [] }) fails :rule_has_no_voter
  expect plan_of(StepRule { ..rule, pause: -1ms }) fails :rule_bad_time(:pause)
  expect plan_of(StepRule { ..rule, least_warning: 301ms }) fails :rule_warnings_out_of_order
}
