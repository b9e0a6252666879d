import /tests/helpers { span }
import /tests/plain

fn bursts_over_one(values: [F32], min_frames: Count) -> List<Span> {
  var scanner = Scanner([1.0], min_frames), events = List<Event>()
  scanner.scan(0, values.map(value => [value; lanes]), edit events)
  scanner.bursts(events)[0]
}

test "a frame that's exactly at the threshold ends a burst" {
  expect bursts_over_one([2.0, 2.0, 1.0, 2.0, 1.0, 2.0, 2.0], 2) == [span(0, 2), span(5, 7)]
}

test "every short envelope has the plain version's bursts" {
  for pattern in 0..256 {
    values = List.filled_by(8, frame => F32(1 + ((pattern >> frame) & 1)))
    for min_frames in 1..=9 {
      expect bursts_over_one(values, min_frames) == plain.bursts(values, 1.0, min_frames)
    }
  }
}
