import bursts { Detector, Score, Spread, Step, StepRule, StepSummary, Verdict }
import ../walks
import ./helpers { lone_voter }
import ./trials { Rig, clipped, steps, strong, two_strides, verdicts }

const rig = Rig { channels: 3 }

const nothing = StepSummary {
  announced: 0,
  missed: 0,
  excluded: 0,
  early: 0,
  late: 0,
  repeats: 0,
  unscored: 0,
  warning: none,
}

test "one voter is early, where two that agree are in time" {
  changes = [strong(0, 100, 300), strong(0, 750, 950), strong(1, 800, 950)]
  voters: List<Int> = each([0, 1], [1, 0])
  either = rig.score(changes, StepRule { voters, needed: 1 })
  expect verdicts(either) == [(140, :early(860)), (790, :in_time(210))]
  expect steps(either) == [:announced(210)]
  expect verdicts(rig.score(changes, StepRule { voters, needed: 2 })) == [(840, :in_time(160))]
}

test "a veto shortens the warning, or costs the step" {
  rule = StepRule { ..lone_voter, vetoes: [2] }
  expect verdicts(rig.score([strong(0, 750, 950), strong(2, 600, 850)], rule))
    == [(886, :in_time(114))]
  expect verdicts(rig.score([strong(0, 750, 950), strong(2, 760, 950)], rule))
    == [(790, :in_time(210))]

  blocked = rig.score([strong(0, 750, 950), strong(2, 750, 950)], rule)
  expect verdicts(blocked) == [] and steps(blocked) == [:missed]
  expect StepSummary(blocked) == StepSummary { ..nothing, missed: 1 }
}

test "an early announcement's pause can cost the step" {
  changes = [strong(0, 100, 200), strong(0, 500, 600), strong(0, 700, 800)]
  short = rig.score(changes, StepRule { ..lone_voter, pause: 399ms })
  expect verdicts(short) == [(140, :early(860)), (539, :early(461))] and steps(short) == [:missed]
  expect verdicts(rig.score(changes, StepRule { ..lone_voter, pause: each(400ms, 399_100us) }))
    == [(140, :early(860)), (740, :in_time(260))]
}

test "an announcement in an excluded stride is unscored" {
  changes = [strong(0, 800, 950), strong(0, 1800, 1950), clipped(1, 500, 700)]
  score = rig.score(changes, lone_voter, two_strides)
  expect verdicts(score) == [(840, :unscored), (1840, :in_time(160))]
  expect score.announcements.map(one => one.stride) == [0, 1]
  expect steps(score) == [:excluded(:clipped(1, 500)), :announced(160)]
  expect StepSummary(score) == StepSummary {
    ..nothing,
    announced: 1,
    excluded: 1,
    unscored: 1,
    warning: Spread { min: 160, median: 160, max: 160 },
  }

  expect verdicts(rig.score(changes, StepRule { ..lone_voter, vetoes: [1] }, two_strides))
    == [(1840, :in_time(160))]
}

test "an unscored announcement still starts a pause" {
  changes = [strong(0, 800, 950), strong(0, 1100, 1200), clipped(1, 500, 700)]
  score = rig.score(changes, lone_voter, [0s, 1s, 1300ms][each(0, 1)..])
  expect verdicts(score) == [(840, :unscored)] and steps(score).last() == :missed
}

test "a warning of exactly the least or the greatest is useful, and only a stride's first is in time" {
  changes = [
    strong(0, 300, 350),
    strong(0, 660, 700),
    strong(0, 910, 950),
    strong(0, 1659, 1700),
    strong(0, 1911, 1950),
  ]

  rule = StepRule { ..lone_voter, pause: 0s }
  score = rig.score(changes, rule, two_strides)
  expect verdicts(score) == [
    (340, :early(660)),
    (700, :in_time(300)),
    (950, :repeat(50)),
    (1698, :early(302)),
    (1950, :in_time(50)),
  ]

  expect StepSummary(score) == StepSummary {
    ..nothing,
    announced: 2,
    early: 2,
    repeats: 1,
    warning: Spread { min: 50, median: 50, max: 300 },
  }

  narrower = StepRule { ..rule, least_warning: 50_100us, greatest_warning: 299_900us }
  missed = rig.score(changes, narrower, two_strides)
  expect steps(missed) == [:missed, :missed]
  expect StepSummary(missed) == StepSummary { ..nothing, missed: 2, early: 3, late: 2 }
}

test "an announcement at a heel strike belongs to the stride that it starts" {
  changes = [strong(0, 100, 200), strong(0, 960, 1100), strong(0, 1460, 1600)]
  score = rig.score(changes, lone_voter, [500ms, 1s, 1500ms])
  expect verdicts(score) == [(140, :unscored), (1000, :early(500)), (1499, :late(1))]
  expect score.announcements.map(one => one.stride) == [none, 1, 1]
  expect steps(score) == [:missed, :missed]
  expect StepSummary(score) == StepSummary { ..nothing, missed: 2, early: 1, late: 1, unscored: 1 }
  expect verdicts(rig.score(changes, lone_voter, []))
    == [(140, :unscored), (1000, :unscored), (1499, :unscored)]
}

test "the end of a recording doesn't lift a veto" {
  changes = [strong(0, 1800, 2000), strong(2, 1700, 2000)]
  expect verdicts(rig.score(changes, StepRule { ..lone_voter, vetoes: [2] }, [1s, 2s])) == []
}

test "a wait brings an early announcement into time" {
  (wait, frame, verdict, step) = each(
    (0s, 539, Verdict.early(461), Step.missed),
    (160ms, 699, Verdict.early(301), Step.missed),
    (160_100us, 700, Verdict.in_time(300), Step.announced(300)),
    (250ms, 789, Verdict.in_time(211), Step.announced(211)),
    (400ms, 939, Verdict.in_time(61), Step.announced(61)),
  )

  score = rig.score([strong(0, 500, 600)], StepRule { ..lone_voter, wait })
  expect verdicts(score) == [(frame, verdict)] and steps(score) == [step]
  expect score.announcements[0].announcement.voters == [0]
}

test "a veto that comes on during the wait doesn't cost the step" {
  changes = [strong(0, 750, 950), strong(1, 800, 950), strong(2, 760, 950)]
  rule = StepRule { voters: [0, 1], needed: 1, vetoes: [2], wait: 100ms }
  expect verdicts(rig.score(changes, rule)) == [(890, :in_time(110))]
}

test "a pause counts from the decision, and a wait can take all of it" {
  changes = [strong(0, 100, 200), strong(0, 500, 600), strong(0, 700, 800)]
  expect verdicts(rig.score(changes, StepRule { ..lone_voter, wait: 200ms }))
    == [(340, :early(660)), (940, :in_time(60))]
  expect verdicts(rig.score(changes, StepRule { ..lone_voter, wait: 200ms, pause: 399ms }))
    == [(340, :early(660)), (739, :in_time(261))]
  expect verdicts(rig.score(changes, StepRule { ..lone_voter, wait: 399ms, pause: 399ms }))
    == [(539, :early(461)), (938, :in_time(62))]
}

test "a wait can carry an announcement into the next stride, or past the recording's end" {
  changes = [strong(0, 800, 950), strong(0, 1800, 1950)]
  expect verdicts(rig.score(changes, StepRule { ..lone_voter, wait: 159ms }, two_strides))
    == [(999, :late(1)), (1999, :late(1))]

  carried = rig.score(changes, StepRule { ..lone_voter, wait: 160ms }, two_strides)
  expect verdicts(carried) == [(1000, :early(1000))] and carried.announcements[0].stride == 1
  expect StepSummary(carried) == StepSummary { ..nothing, missed: 2, early: 1 }
}

test "on the demo's walk, the rectus femoris is early with no wait, and in time with one" {
  walk = walks.make(walks.Options { strides: 5, clipped_strides: [2] })
  detector = Detector(walk.amplifier, walk.rest)
  (wait, summary) = each(
    (0s, StepSummary { ..nothing, missed: 4, excluded: 1, early: 4 }),
    (
      250ms,
      StepSummary {
        ..nothing,
        announced: 4,
        excluded: 1,
        warning: Spread { min: 363, median: 398, max: 431 },
      },
    ),
  )

  rule = StepRule { ..lone_voter, wait }
  expect StepSummary(detector.score(walk.samples, walk.heel_strikes, rule)) == summary
}

test "a bad rule is refused, before the recording is looked at" {
  (detector, samples) = (rig.detector(), rig.recording([])[each(0, 1)..])
  expect detector.score(samples, [], StepRule {
    ..lone_voter,
    least_warning: 301ms,
  }) fails :rule_warnings_out_of_order

  expect detector.score(samples, [], StepRule {
    ..lone_voter,
    vetoes: [0],
  }) fails :rule_repeated_channel(0)

  expect detector.score(samples, [], StepRule {
    ..lone_voter,
    voters: [3],
  }) fails :rule_unknown_channel(3)

  expect detector.score(samples, [], StepRule { ..lone_voter, wait: -1ms }) fails :rule_bad_wait
  expect detector.score(samples, [], StepRule { ..lone_voter, needed: 2 }) fails :rule_bad_needed(
    2,
    1,
  )
}

test "input is refused as it is for a report" {
  detector = rig.detector()
  expect detector.score([0.0, 0.0], [1s], lone_voter) fails :partial_frame(2, 3)
  expect detector.score([0.0, 0.0, F32.nan()], [1s], lone_voter) fails :bad_sample(0, 2)
  expect detector.score(rig.recording([]), [0s, 2001ms], lone_voter) fails :heel_strike_outside(1)
  expect detector.score(rig.recording([]), [1s, 1s], lone_voter) fails :heel_strike_out_of_order(1)
  expect detector.score([], [], lone_voter) == Score { announcements: [], strides: [] }
}
