import /tests/helpers { span, timeline_of }

expect checked_frames([], 3) == 0
expect checked_frames([1.0, 2.0, 3.0, 4.0], 2) == 2
expect checked_frames([1.0, 2.0, 3.0], 2) fails :partial_frame(3, 2)

test "a bad sample is found wherever it is" {
  var samples = List.filled(each(3, 9, 75), F32(1))
  at = each(0..samples.size)
  samples[at] = each(F32.nan(), F32.infinity(), F32(-1e12))
  expect checked_frames(samples, 3) fails Problem.bad_sample(at / 3, at % 3)
}

test "a sample is clipped if it's at a level or past it" (changes: List<(u8, i8)>) {
  var samples = List.filled(258, F32(0))
  for (at, value) in changes { samples[at] = F32(value % 5) }

  clipped = clipping(samples, 3, [span(0, 40), span(40, 86)], -3.0, 2.0)
  for channel in 0..3 {
    values = List.filled_by(86, frame => samples[frame * 3 + channel])
    expect clipped[channel] == timeline_of(values.map(value => value <= -3.0 or value >= 2.0))
  }
}
