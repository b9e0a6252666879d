test "each channel lands in its lane, up to the last sample" {
  channels = each(1..=17)
  samples = List.filled_by(3 * channels, at => F32(at))
  var rows = List.filled(3, zeros)
  for channel in 0..channels {
    load(samples, channels, channel / lanes, edit rows)
    for frame, row in rows {
      expect row[channel % lanes] == F32(frame * channels + channel)
    }
  }
}
