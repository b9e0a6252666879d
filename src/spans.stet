// Stretches of time, counted in frames. A frame is one sample from each channel.

// The frames from `start` up to `end`, without `end` itself.
pub data Span { start: Size, end: Size } where start < end

pub fn Span.size(self) -> Size { @end - @start }

pub fn Span.overlaps(self, other: Span) -> Bool { @start < other.end and other.start < @end }

// Returns the frames that are in both spans, or none if there aren't any.
pub fn Span.intersection(self, other: Span) -> Span? {
  if not @overlaps(other) { return none }
  Span { start: max(@start, other.start), end: min(@end, other.end) }
}

// Spans that are in order and share no frame, such as one muscle's bursts.
pub type Timeline { pub readonly spans: List<Span> = [] }
  claim every i in 0..@spans.size {
    every j in 0..i { @spans[j].end <= @spans[i].start }
  }

pub fn Timeline.new(spans: [Span] = []) -> Timeline {
  claim if are_apart(spans) { result.spans == spans }

  var timeline = Timeline {}
  timeline.spans.reserve(spans.size)
  for span in spans { timeline.add(span) }

  timeline
}

// Adds a span after all the others. If it starts where the last one ends, the two become one.
pub fn Timeline.add(edit self, span: Span) {
  require @spans.is_empty() or @spans[@spans.size - 1].end <= span.start
  claim every frame: Int {
    @covers(frame) == ((old self).covers(frame) or span.covers(frame))
  }

  claim (old @spans).last()?.end == span.start or @spans == old @spans + [span]

  if @spans.last() is some(last) and last.end == span.start {
    @spans[@spans.size - 1] = Span { start: last.start, end: span.end }
  } else {
    @spans.push(span)
  }
}

// Returns the spans that have a frame in `period`, whole.
pub fn Timeline.overlapping(self, period: Span) -> [Span] {
  claim every span in result { span.overlaps(period) and @spans.has(span) }
  claim every span in @spans {
    if span.overlaps(period) { result.has(span) }
  }

  first = @spans.partition_point(span => span.end <= period.start)
  end = @spans.partition_point(span => span.start < period.end)
  @spans[first..end]
}

// Returns the first frame of `period` that's in one of the spans.
pub fn Timeline.first_in(self, period: Span) -> Size? {
  claim if result is some(frame) { period.covers(frame) and @covers(frame) }
  claim if result is none {
    every span in @spans { not span.overlaps(period) }
  }

  span = try @spans.get(@spans.partition_point(span => span.end <= period.start))
  if span.start >= period.end { return none }
  max(span.start, period.start)
}

// Counts the frames of `period` that are in one of these spans of a timeline.
pub fn frames_covered(spans: [Span], period: Span) -> Int {
  spans.sum(span => max(0, min(span.end, period.end) - max(span.start, period.start)))
}

// Counts the frames of `period` that are in spans of both timelines.
pub inline fn frames_shared(first: [Span], second: [Span], period: Span) -> Int {
  var total = 0, i: Size = 0, j: Size = 0
  while (i < first.size) & (j < second.size) {
    (a, b) = (first[i], second[j])
    total += max(0, min(min(a.end, b.end), period.end) - max(max(a.start, b.start), period.start))
    i += Int(a.end <= b.end)
    j += Int(b.end <= a.end)
  }

  total
}

pub spec fn Span.covers(self, frame: Int) -> Bool { @start <= frame < @end }

// How far a frame is from the nearest of the span's own.
pub spec fn Span.distance_to(self, frame: Int) -> Int {
  max(0, max(@start - frame, frame - (@end - 1)))
}

pub spec fn Timeline.covers(self, frame: Int) -> Bool {
  any span in @spans { span.covers(frame) }
}

pub spec fn are_in_order(spans: [Span]) -> Bool {
  every j in 0..spans.size {
    every i in 0..j { spans[i].end <= spans[j].start }
  }
}

pub proof fn neighbors_are_enough(spans: [Span]) {
  require every i in 1..spans.size { spans[i - 1].end <= spans[i].start }
  claim are_in_order(spans)

  if spans.size > 1 { neighbors_are_enough(spans[..spans.size - 1]) }
}

// Whether they're in order, with at least a frame between each and the next.
pub spec fn are_apart(spans: [Span]) -> Bool {
  every j in 0..spans.size {
    every i in 0..j { spans[i].end < spans[j].start }
  }
}
