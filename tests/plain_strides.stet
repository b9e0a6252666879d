// The plain version of a report on strides. It pairs all the bursts at once, and counts each frame.
import /src/exclusion { Exclusion, Findings }
import /src/pairing { Activation, LiveBurst }
import /src/spans { Span, Timeline }
import /src/strides { Measures, MuscleTiming, Outcome, Overlap, Stride }
import /src/summary { Spread, Summary }

pub fn measure(
  channels: [Findings],
  spans: [Span],
  min_frames: Int,
  settling: Int,
) -> List<Stride> {
  spans.map(span => Stride { span, outcome: outcome(channels, span, min_frames, settling) })
}

fn outcome(channels: [Findings], stride: Span, min_frames: Int, settling: Int) -> Outcome {
  if exclusion(channels, stride, settling) is some(reason) { return :excluded(reason) }

  var overlaps = List<Overlap>()
  for i, first in channels {
    for j in i + 1..channels.size {
      overlaps.push(Overlap {
        channels: (i, j),
        hindsight_frames: shared(first.hindsight, channels[j].hindsight, stride),
        live_frames: shared(first.live, channels[j].live, stride),
      })
    }
  }

  :measured(Measures {
    muscles: channels.map(found => timing(found, stride, min_frames)),
    overlaps,
  })
}

fn exclusion(channels: [Findings], stride: Span, settling: Int) -> Exclusion? {
  own = frames_of([stride])
  for channel, found in channels {
    for frame in frames_of(found.clipped.spans) {
      if own.has(frame) { return :clipped(channel, frame) }
    }
  }

  for channel, found in channels {
    reaching = (found.hindsight.spans + found.live.spans).filter(span => span.overlaps(stride))
    for frame in frames_of(reaching) {
      if is_on(found.clipped, frame) { return :burst_clipped(channel, frame) }
    }
  }

  for channel, found in channels {
    for frame in frames_of(found.clipped.spans) {
      if own.any(other => (other - frame).abs() < settling) {
        return :clipped_nearby(channel, frame)
      }
    }
  }

  none
}

fn frames_of(spans: [Span]) -> List<Int> {
  spans.flat_map(span => List.filled_by(span.size(), offset => span.start + offset))
}

fn timing(found: Findings, stride: Span, min_frames: Int) -> MuscleTiming {
  activations = pair(found.hindsight.spans, found.live.spans, min_frames)
    .filter(activation => stride.start <= activation.span().start < stride.end)
  passed_over = activations
    .filter(activation => activation is :both(_, live) and live.span.start >= stride.end)
    .map(activation => activation.span())
  last = found.hindsight.spans
    .filter(span => stride.start <= span.start < stride.end and not passed_over.has(span))
    .last()
  var lead: Int? = none
  for activation in activations {
    if activation is :both(span, live) and last == span { lead = stride.end - live.decided_at }
  }

  MuscleTiming {
    activations,
    lead,
    hindsight_frames: shared(found.hindsight, found.hindsight, stride),
    live_frames: shared(found.live, found.live, stride),
    shared_frames: shared(found.hindsight, found.live, stride),
  }
}

fn shared(first: Timeline, second: Timeline, stride: Span) -> Int {
  var count = 0
  for frame in stride.start..stride.end {
    if is_on(first, frame) and is_on(second, frame) { count += 1 }
  }

  count
}

fn is_on(timeline: Timeline, frame: Int) -> Bool {
  timeline.spans.any(span => span.start <= frame < span.end)
}

fn pair(hindsight: [Span], live: [Span], min_frames: Int) -> List<Activation> {
  decided = live.map(span => LiveBurst { span, decided_at: span.start + min_frames - 1 })
  var activations = List<Activation>(), next: Size = 0
  for span in hindsight {
    while decided.get(next) is some(burst) and is_for_something_earlier(burst, span, min_frames) {
      activations.push(:live_only(burst))
      next += 1
    }

    if decided.get(next) is some(burst) and burst.span.overlaps(span) {
      activations.push(:both(span, burst))
      next += 1
    } else {
      activations.push(:hindsight_only(span))
    }
  }

  for burst in decided[next..] { activations.push(:live_only(burst)) }
  activations
}

fn is_for_something_earlier(burst: LiveBurst, span: Span, min_frames: Int) -> Bool {
  if burst.span.start >= span.start { return false }
  burst.decided_at < span.start or burst.span.end < span.start + min_frames
}

pub fn summarize(strides: [Stride], channel: Size) -> Summary {
  var timings = List<MuscleTiming>()
  for stride in strides {
    if stride.outcome is :measured(measures) { timings.push(measures.muscles[channel]) }
  }

  activations = timings.flat_map(muscle => muscle.activations)
  Summary {
    matched: activations.count(activation => activation is :both(_, _)),
    hindsight_only: activations.count(activation => activation is :hindsight_only(_)),
    live_only: activations.count(activation => activation is :live_only(_)),
    delay: spread(activations.filter_map(activation => activation.delay())),
    lead: spread(timings.filter_map(muscle => muscle.lead)),
  }
}

fn spread(values: [Int]) -> Spread? {
  if values.is_empty() { return none }
  sorted = values.sorted()
  Spread { min: sorted[0], median: sorted[(sorted.size - 1) / 2], max: sorted[sorted.size - 1] }
}
