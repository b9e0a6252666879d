import /tests/helpers { span, timeline_of }

fn pair(hindsight: [Span], live: [Span], min_frames: Count) -> List<Activation> {
  var pairing = Pairing {}, activations = List<Activation>()
  while pairing.next(hindsight, live, min_frames) is some(next) { activations.push(next) }
  activations
}

fn delays(hindsight: [Span], live: [Span]) -> List<Int?> {
  pair(hindsight, live, 5).map(activation => activation.delay())
}

test "the delay runs to the decision, and not to the live start" {
  expect delays([span(10, 30)], [span(13, 35)]) == [7]
  expect delays([span(10, 30)], [span(8, 35)]) == [2]
}

test "a decision from before a burst began isn't credited to it" {
  expect delays([span(10, 30)], [span(6, 35)]) == [0]
  expect delays([span(10, 30)], [each(span(5, 35), span(2, 35))]) == [none, none]
}

test "nor is one that's taken back before the burst has lasted the minimum" {
  expect delays([span(10, 30)], [span(7, 15), span(17, 35)]) == [1, none]
  expect delays([span(10, 30)], [span(7, 14), span(17, 35)]) == [none, 11]
}

test "bursts that only touch aren't paired" {
  expect delays([span(10, 20)], [span(0, 10), span(20, 30)]) == [none, none, none]
}

test "a burst that one mode splits is only timed once" {
  expect delays([span(10, 20), span(25, 40)], [span(12, 45)]) == [6, none]
  expect delays([span(10, 40)], [span(12, 20), span(25, 45)]) == [6, none]
}

test "the tail of one live burst doesn't take the next one's place" {
  expect delays([span(10, 20), span(22, 40)], [span(12, 24), span(27, 45)]) == [6, 9]
}

test "a later piece of one burst isn't credited to the next" {
  hindsight = [span(10, 40), span(42, 80)]
  expect delays(hindsight, [span(12, 20), span(25, 44), span(46, 85)]) == [6, none, 8]
  expect delays(hindsight, [span(12, 20), span(25, 85)]) == [6, none, none]
}

test "every burst is in exactly one activation, and those are in order" (
  frames: List<(Bool, Bool)>,
) {
  hindsight = timeline_of(frames.map(frame => frame.0)).spans
  live = timeline_of(frames.map(frame => frame.1)).spans
  activations = pair(hindsight, live, 1)

  var seen_hindsight = List<Span>(), seen_live = List<Span>()
  for activation in activations {
    if activation is :both(found, _) | :hindsight_only(found) { seen_hindsight.push(found) }
    if activation is :both(_, burst) | :live_only(burst) { seen_live.push(burst.span) }
    if activation is :both(found, burst) { expect found.overlaps(burst.span) }
  }

  expect seen_hindsight == hindsight and seen_live == live
  expect activations.map(activation => activation.span().start).is_sorted()
}
