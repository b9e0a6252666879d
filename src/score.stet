// Scores announcements by how much warning they gave of each heel strike.
import ./exclusion { Exclusion }
import ./rule { RulePlan }
import ./spans { Span }
import ./strides { Stride }
import ./vote { Announcement }

pub data Score { announcements: List<ScoredAnnouncement>, strides: List<ScoredStride> }

pub data ScoredAnnouncement {
  announcement: Announcement,
  stride: Size?,  // Which of the score's strides has its frame, if any does.
  verdict: Verdict,
}

// A warning is the frames from an announcement to the heel strike that ends its stride.
pub type Verdict =
  | early(warning: Int)
  | late(warning: Int)
  | in_time(warning: Int)  // It's the stride's first that's neither early nor late.
  | repeat(warning: Int)
  | unscored  // Its stride is excluded, or it's in none.

pub data ScoredStride { span: Span, step: Step }

// A measured stride's step is announced if it has an announcement in time.
pub type Step = announced(warning: Int) | missed | excluded(Exclusion)

// The announcements and the report's strides are both in order.
pub fn score(announcements: [Announcement], report: [Stride], rule: RulePlan) -> Score {
  claim result.announcements.map(scored => scored.announcement) == announcements

  var strides = report.map(stride => unannounced(stride)), scored = List<ScoredAnnouncement>()
  for announcement in announcements {
    stride = stride_with(report, announcement.frame)
    verdict: Verdict = match stride {
      some(index) => strides[index].judge(announcement.frame, rule)
      none => :unscored
    }

    scored.push(ScoredAnnouncement { announcement, stride, verdict })
  }

  Score { announcements: scored, strides }
}

fn unannounced(stride: Stride) -> ScoredStride {
  match stride.outcome {
    :measured(_) => ScoredStride { span: stride.span, step: :missed }
    :excluded(reason) => ScoredStride { span: stride.span, step: :excluded(reason) }
  }
}

fn stride_with(report: [Stride], frame: Size) -> Size? {
  index = report.partition_point(stride => stride.span.end <= frame)
  if index < report.size and report[index].span.start <= frame { index } else { none }
}

// Takes the stride's next announcement.
fn ScoredStride.judge(edit self, frame: Size, rule: RulePlan) -> Verdict {
  if @step is :excluded(_) { return :unscored }

  warning = @span.end - frame
  if warning > rule.greatest_warning { return :early(warning) }
  if warning < rule.least_warning { return :late(warning) }
  if @step is :announced(_) { return :repeat(warning) }

  @step = :announced(warning)
  :in_time(warning)
}
