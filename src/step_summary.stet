import ./score { Score }
import ./summary { Spread, spread }

// How a rule did over a whole recording.
pub data StepSummary {
  // These count strides.
  announced: Size,
  missed: Size,
  excluded: Size,

  // These count announcements. There's also one in time for each step that's announced.
  early: Size,
  late: Size,
  repeats: Size,
  unscored: Size,

  warning: Spread?,  // In frames, over the announcements in time, if there are any.
}

pub fn StepSummary.new(score: Score) -> StepSummary {
  Score { announcements, strides } = score
  warnings =
    announcements.filter_map(one => if one.verdict is :in_time(frames) { frames } else { none })
  StepSummary {
    announced: strides.count(stride => stride.step is :announced(_)),
    missed: strides.count(stride => stride.step is :missed),
    excluded: strides.count(stride => stride.step is :excluded(_)),
    early: announcements.count(one => one.verdict is :early(_)),
    late: announcements.count(one => one.verdict is :late(_)),
    repeats: announcements.count(one => one.verdict is :repeat(_)),
    unscored: announcements.count(one => one.verdict is :unscored),
    warning: spread(warnings),
  }
}
