test "each channel lands in its lane, up to the last sample" {
  channels = each(1..=17)
  samples = List.filled_by(3 * channels, at => F32(at))
  for channel in 0..channels {
    for frame in 0..3 {
      row = load_padded<16>(samples, frame * channels + channel / 16 * 16)
      expect row[channel % 16] == F32(frame * channels + channel)
    }
  }
}

expect load_padded<4>([1.0, 2.0, 3.0], 1) == [2.0, 3.0, 0.0, 0.0]

test "a lane that's exactly at its limit isn't above it" {
  expect lanes_above<4>([2.0, 1.0, 0.0, 3.0], [1.0; 4]) == 0b1001
}
