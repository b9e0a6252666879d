// Scores announcements by how much warning they gave of each heel strike.
import ./exclusion { Exclusion }
import ./rule { RulePlan }
import ./spans { Span }
import ./strides { Stride }
import ./vote { Announcement, are_in_order }

pub data Score { announcements: List<ScoredAnnouncement>, strides: List<ScoredStride> }

pub data ScoredAnnouncement {
  announcement: Announcement,
  stride: Size?,  // Which of the score's strides has its frame, if any does.
  verdict: Verdict,
}

// A warning is the frames from an announcement to the heel strike that ends its stride.
pub type Verdict =
  | early(warning: Int)
  | late(warning: Int)
  | in_time(warning: Int)  // It's the stride's first that's neither early nor late.
  | repeat(warning: Int)
  | unscored  // Its stride is excluded, or it's in none.

pub data ScoredStride { span: Span, step: Step }

// A measured stride's step is announced if it has an announcement in time.
pub type Step = announced(warning: Int) | missed | excluded(Exclusion)

// The announcements and the report's strides are both in order.
pub fn score(announcements: [Announcement], report: [Stride], rule: RulePlan) -> Score {
  claim result.announcements.map(scored => scored.announcement) == announcements
  claim if are_in_order(announcements) and strides_are_in_order(report) {
    is_scored(result, report, rule)
  }

  var strides = report.map(stride => unannounced(stride)), scored = List<ScoredAnnouncement>()
  for announcement in announcements {
    stride = stride_with(report, announcement.frame)
    verdict: Verdict = match stride {
      some(number) => strides[number].judge(announcement.frame, rule)
      none => :unscored
    }

    scored.push(ScoredAnnouncement { announcement, stride, verdict })
  }

  Score { announcements: scored, strides }
}

fn unannounced(stride: Stride) -> ScoredStride {
  match stride.outcome {
    :measured(_) => ScoredStride { span: stride.span, step: :missed }
    :excluded(reason) => ScoredStride { span: stride.span, step: :excluded(reason) }
  }
}

fn stride_with(report: [Stride], frame: Size) -> Size? {
  claim if strides_are_in_order(report) { is_stride_of(result, report, frame) }

  index = report.partition_point(stride => stride.span.end <= frame)
  if index < report.size and report[index].span.start <= frame { index } else { none }
}

// Takes the stride's next announcement.
fn ScoredStride.judge(edit self, frame: Size, rule: RulePlan) -> Verdict {
  if @step is :excluded(_) { return :unscored }

  warning = @span.end - frame
  if warning > rule.greatest_warning { return :early(warning) }
  if warning < rule.least_warning { return :late(warning) }
  if @step is :announced(_) { return :repeat(warning) }

  @step = :announced(warning)
  :in_time(warning)
}

// Whether each announcement has its true verdict, and each of the report's strides its true step.
pub spec fn is_scored(score: Score, report: [Stride], rule: RulePlan) -> Bool {
  score.strides.size == report.size
    and (every one in score.announcements {
      is_stride_of(one.stride, report, one.announcement.frame)
        and has_true_verdict(one, score.announcements, report, rule)
    })
    and every number, stride in score.strides {
      is_true_step(stride, report[number], score.announcements, rule)
    }
}

spec fn is_stride_of(stride: Size?, report: [Stride], frame: Int) -> Bool {
  match stride {
    some(number) => number < report.size and report[number].span.covers(frame)
    none => every other in report { not other.span.covers(frame) }
  }
}

spec fn has_true_verdict(
  one: ScoredAnnouncement,
  all: [ScoredAnnouncement],
  report: [Stride],
  rule: RulePlan,
) -> Bool {
  number = one.stride else return one.verdict is :unscored
  Stride { span, outcome } = report.get(number) else return false
  frame = one.announcement.frame
  if outcome is :excluded(_) { return one.verdict is :unscored }

  is_first = every other in all {
    other.announcement.frame >= frame or not is_useful(other, span, rule)
  }

  match one.verdict {
    :early(warning) => frame + warning == span.end and warning > rule.greatest_warning
    :late(warning) => frame + warning == span.end and warning < rule.least_warning
    :in_time(warning) => frame + warning == span.end and is_useful(one, span, rule) and is_first
    :repeat(warning) => frame + warning == span.end and is_useful(one, span, rule) and not is_first
    :unscored => false
  }
}

spec fn is_true_step(
  scored: ScoredStride,
  stride: Stride,
  all: [ScoredAnnouncement],
  rule: RulePlan,
) -> Bool {
  scored.span == stride.span and match scored.step {
    :announced(warning) => stride.outcome is :measured(_) and any one in all {
      one.verdict == :in_time(warning) and is_useful(one, stride.span, rule)
    }
    :missed => stride.outcome is :measured(_)
      and every one in all { not is_useful(one, stride.span, rule) }
    :excluded(reason) => stride.outcome is :excluded(cause) and cause == reason
  }
}

// Whether an announcement is in the stride, and is neither early nor late.
spec fn is_useful(one: ScoredAnnouncement, stride: Span, rule: RulePlan) -> Bool {
  frame = one.announcement.frame
  stride.covers(frame) and rule.least_warning <= stride.end - frame <= rule.greatest_warning
}

// Whether each ends by the time that the next starts. There may be gaps.
pub spec fn strides_are_in_order(report: [Stride]) -> Bool {
  every j in 0..report.size {
    every i in 0..j { report[i].span.end <= report[j].span.start }
  }
}
