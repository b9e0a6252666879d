import /tests/helpers { span, timeline_of }

expect span(2, 5).intersection(span(4, 9)) == span(4, 5)
expect span(2, 5).intersection(span(5, 9)) is none

test "spans that meet become one" {
  expect timeline_of([true, true, false, true]).spans == [span(0, 2), span(3, 4)]
}

test "shared frames are those that a count of each frame finds" (frames: List<(Bool, Bool)>) {
  first = timeline_of(frames.map(frame => frame.0))
  second = timeline_of(frames.map(frame => frame.1))
  for end in 1..=frames.size {
    for start in 0..end {
      period = span(start, end)
      inside = first.overlapping(period)
      expect frames_covered(inside, period) == frames[start..end].count(frame => frame.0)
      expect frames_shared(inside, second.overlapping(period), period)
        == frames[start..end].count(((a, b)) => a and b)
    }
  }
}
