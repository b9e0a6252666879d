// Steps and strides in the time around a tug on a cable.
import bursts { Exclusion, Settings, StepRule }
import ./helpers { lone_voter }
import ./trials { Change, Rig, clipped, steps, strong, stuck, two_strides, verdicts }

const usual = Rig {}
const at_10_hz = Rig { clip_level: 32767.0, settings: Settings { high_pass_hz: 10.0 } }

test "a tug whose ringing outlasts the rule's pause announces no step" {
  expect at_10_hz.frames_announced([stuck(0, 330, 630, 32767.0), strong(0, 1700, 1900)]) == [1739]
}

test "nothing is announced at a clipped sample or while the filter rings, even with no pause" {
  changes = [strong(0, 800, 950), strong(0, 1800, 1950), clipped(0, 500, 700)]
  rule = StepRule { ..lone_voter, pause: each(400ms, 0s) }
  expect Rig { channels: 3 }.frames_announced(changes, rule) == [1840]
}

test "a step can be announced exactly the settling time after a tug, and no sooner" {
  rig = Rig { channels: 2 }
  rule = StepRule { ..lone_voter, vetoes: [1], pause: 0s }
  expect rig.frames_announced([strong(0, 800, 950), clipped(1, 652, 653)], rule) == [840]
  expect rig.frames_announced([strong(0, 800, 950), clipped(1, 653, 654)], rule) == []
}

// Returns why each stride is excluded, which has to be the same in a report and a score.
fn exclusions(
  rig: Rig,
  changes: [Change],
  heel_strikes: [Duration] = two_strides,
) -> List<Exclusion?> {
  reasons = rig.report(changes, heel_strikes)
    .map(stride => if stride.outcome is :excluded(reason) { some(reason) } else { none })
  expect reasons
    == rig.score(changes, lone_voter, heel_strikes).strides
      .map(stride => if stride.step is :excluded(reason) { some(reason) } else { none })
  reasons
}

test "a stride that starts less than the settling time after clipping is excluded" {
  expect exclusions(usual, [clipped(0, 731, 931)]) == [:clipped(0, 731), :clipped_nearby(0, 813)]
  expect exclusions(usual, [clipped(0, 813, 814)]) == [:clipped(0, 813), :clipped_nearby(0, 813)]
  expect exclusions(usual, [clipped(0, 812, 813)]) == [:clipped(0, 812), none]
}

test "so is one that ends less than the settling time before it" {
  expect exclusions(usual, [clipped(0, 1186, 1187)])
    == [:clipped_nearby(0, 1186), :clipped(0, 1186)]
  expect exclusions(usual, [clipped(0, 1187, 1188)]) == [none, :clipped(0, 1187)]
}

test "with a lower cutoff, clipping spoils strides that are further away" {
  after = [strong(0, 600, 750), stuck(0, 1309, 1509, 32767.0)]
  expect exclusions(at_10_hz, after) == [:clipped_nearby(0, 1309), :clipped(0, 1309)]

  before = [stuck(0, 296, 696, 32767.0)]
  expect exclusions(at_10_hz, before) == [:clipped(0, 296), :clipped_nearby(0, 480)]
}

test "clipping that's in no stride still excludes one" {
  score = usual.score([strong(0, 750, 950), clipped(0, 1100, 1101)], lone_voter, [0s, 1s])
  expect steps(score) == [:excluded(:clipped_nearby(0, 1100))]
  expect verdicts(score) == [(790, :unscored)]
}

test "one clipped sample can exclude several short strides" {
  heel_strikes = [700ms, 813ms, 814ms, 1187ms, 1188ms, 1300ms]
  expect exclusions(usual, [clipped(0, 1000, 1001)], heel_strikes)
    == [none, :clipped_nearby(0, 1000), :clipped(0, 1000), :clipped_nearby(0, 1000), none]
}
