// These compare with textbook formulas, since the plain version shares the filter's design.

// Lane 0 has a sine and lane 1 a cosine, so that any one row shows the amplitude.
fn tone(frequency: F64, frames: Size) -> List<Row> {
  List.filled_by(frames, frame => {
    angle = 2.0 * pi * frequency * F64(frame)
    var row = zeros
    row[0] = F32(angle.sin())
    row[1] = F32(angle.cos())
    row
  })
}

test "the gain is that of a fourth-order Butterworth filter, over all the allowed cutoffs" {
  cutoff = each(0.0005, 0.01, 0.4)
  frequency = each(cutoff / 4.0, cutoff / 2.0, cutoff, cutoff * 1.2, 0.49)
  var rows = tone(frequency, 12_000), high_pass = HighPass(cutoff)
  high_pass.filter(edit rows)

  gain = F64(rows[11_999][0].hypot(rows[11_999][1]))
  wanted = 1.0 / (1.0 + ((pi * cutoff).tan() / (pi * frequency).tan()).powi(8)).sqrt()
  expect (gain / wanted - 1.0).abs() < 0.02
}

test "a tone's energy is the square of the sine of its step" {
  frequency = each(0.05, 0.1, 0.25)
  var rows = tone(frequency, 1000), high_pass = HighPass(0.01)
  high_pass.filter_to_energy(edit rows)
  expect (F64(rows[999][0]) - (2.0 * pi * frequency).sin().powi(2)).abs() < 1e-4
}

test "an offset has no energy, from the first frame on" {
  var rows = List.filled(200, [F32(30_000); lanes]), high_pass = HighPass(0.01)
  high_pass.filter_to_energy(edit rows[..0])
  high_pass.filter_to_energy(edit rows)
  expect rows.all(row => row[0] < 1e-25)
}

test "a channel that goes flat doesn't decay into subnormal numbers" {
  var rows = tone(0.1, 50) + List.filled(10_000, zeros), high_pass = HighPass(each(0.01, 0.4))
  high_pass.filter(edit rows)
  expect rows[10_000][0] * rows[10_000][0] > F32.smallest_normal()
}
