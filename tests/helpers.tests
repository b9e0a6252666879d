import /src/spans { Span, Timeline }

pub fn span(start: Size, end: Size) -> Span { Span { start, end } }

// Returns a timeline of the frames that are true.
pub fn timeline_of(frames: [Bool]) -> Timeline {
  var timeline = Timeline()
  for frame, is_on in frames {
    if is_on { timeline.add(span(frame, frame + 1)) }
  }

  timeline
}
