// Analyzes a made-up walk, to see which muscle would warn a prosthetic knee of a step soonest, and
// scores a rule that announces the steps.
import unicode { Align }
import ../bursts {
  Detector, Measures, Score, Span, Spread, StepRule, StepSummary, Stride, Summary, Verdict,
}
import ../walks { Muscle }

fn main() {
  walk = walks.make(walks.Options { strides: 5, clipped_strides: [2] })
  detector = Detector(walk.amplifier, walk.rest)
  strides = detector.analyze(walk.samples, walk.heel_strikes)
  for index, stride in strides {
    match stride.outcome {
      :excluded(reason) => Console.print("Stride {index} is excluded: {reason}\n")
      :measured(measures) => {
        Console.print("Stride {index} lasts {ms(detector, stride.span.size())} ms")
        print_bursts(detector, stride.span, measures)
        print_overlaps(detector, measures)
      }
    }
  }

  print_summary(detector, strides)

  rule = StepRule {
    voters: [Int(Muscle.biceps_femoris), Int(Muscle.semitendinosus)],
    needed: 2,
    vetoes: [Int(Muscle.rectus_femoris)],
  }

  Console.print("Announcing a step when both hamstrings are on, and rectus_femoris isn't")
  score = detector.score(walk.samples, walk.heel_strikes, rule)
  print_announcements(detector, score)
  print_step_summary(detector, StepSummary(score))
}

fn print_bursts(detector: Detector, stride: Span, measures: Measures) {
  var rows: List<List<Text>> = [["muscle (ms)", "on", "off", "known live", "delay"]]
  for channel, muscle in measures.muscles {
    for activation in muscle.activations {
      rows.push([
        Muscle.all[channel].name,
        ms(detector, activation.span().start - stride.start),
        ms(detector, activation.span().end - stride.start),
        ms(detector, activation.decided_at().map(frame => frame - stride.start)),
        ms(detector, activation.delay()),
      ])
    }
  }

  print_table(rows)
}

fn print_overlaps(detector: Detector, measures: Measures) {
  var rows: List<List<Text>> = [["on together (ms)", "hindsight", "live"]]
  for overlap in measures.overlaps {
    if overlap.hindsight_frames == 0 and overlap.live_frames == 0 { continue }
    (first, second) = overlap.channels
    rows.push([
      "{Muscle.all[first].name}, {Muscle.all[second].name}",
      ms(detector, overlap.hindsight_frames),
      ms(detector, overlap.live_frames),
    ])
  }

  print_table(rows)
}

fn print_summary(detector: Detector, strides: [Stride]) {
  var rows: List<List<Text>> = [
    ["whole walk", "found", "missed", "extra", "delay (ms)", "warning (ms)"],
  ]
  for channel, muscle in Muscle.all {
    summary = Summary(strides, channel)
    rows.push([
      muscle.name,
      "{summary.matched}",
      "{summary.hindsight_only}",
      "{summary.live_only}",
      spread_text(detector, summary.delay),
      spread_text(detector, summary.lead),
    ])
  }

  print_table(rows)
}

fn print_announcements(detector: Detector, score: Score) {
  var rows: List<List<Text>> = [["announcement", "at (ms)", "warning (ms)"]]
  for scored in score.announcements {
    (verdict, warning) = described(scored.verdict)
    rows.push([verdict, ms(detector, scored.announcement.frame), ms(detector, warning)])
  }

  print_table(rows)
}

fn described(verdict: Verdict) -> (Text, Int?) {
  match verdict {
    :early(warning) => ("early", warning)
    :late(warning) => ("late", warning)
    :in_time(warning) => ("in time", warning)
    :repeat(warning) => ("repeat", warning)
    :unscored => ("unscored", none)
  }
}

fn print_step_summary(detector: Detector, summary: StepSummary) {
  StepSummary { announced, missed, excluded, early, late, repeats, unscored, warning } = summary
  Console.print("Steps: {announced} announced, {missed} missed, {excluded} excluded")
  Console.print(
    "Other announcements: {early} early, {late} late, {repeats} repeated, {unscored} unscored"
  )
  Console.print("Warning (ms): {spread_text(detector, warning)}")
}

fn print_table(rows: [List<Text>]) {
  alignments =
    List.filled_by(rows[0].size, column => if column == 0 { Align.left } else { Align.right })
  Console.print(unicode.format_table(rows, alignments))
}

fn spread_text(detector: Detector, frames: Spread?) -> Text {
  spread = frames else return "-"
  "{ms(detector, spread.median)} ({ms(detector, spread.min)} to {ms(detector, spread.max)})"
}

fn ms(detector: Detector, frames: Int?) -> Text {
  count = frames else return "-"
  detector.milliseconds(count).to_fixed(1)
}
