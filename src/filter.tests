// These compare with textbook formulas, since the plain version shares the filter's design.

// Lane 0 has a sine and lane 1 a cosine, so that any one row shows the amplitude.
fn tone(frequency: F64, frames: Size) -> List<Row<4>> {
  List.filled_by(frames, frame => {
    angle = 2.0 * pi * frequency * F64(frame)
    var row = zeros<4>()
    row[0] = F32(angle.sin())
    row[1] = F32(angle.cos())
    row
  })
}

fn filtered(rows: [Row<4>], cutoff: F64) -> List<Row<4>> {
  weights = Weights<4>(cutoff)
  var running = HighPass(rows[0]).resume()
  rows.map(row => running.filter(weights, row))
}

fn energies(rows: [Row<4>], cutoff: F64) -> List<Row<4>> {
  weights = Weights<4>(cutoff)
  var running = HighPass(rows[0]).resume()
  rows.map(row => running.energy(weights, row))
}

test "the gain is that of a fourth-order Butterworth filter, over all the allowed cutoffs" {
  cutoff = each(0.0005, 0.01, 0.4)
  frequency = each(cutoff / 4.0, cutoff / 2.0, cutoff, cutoff * 1.2, 0.49)
  rows = filtered(tone(frequency, 12_000), cutoff)

  gain = F64(rows[11_999][0].hypot(rows[11_999][1]))
  wanted = 1.0 / (1.0 + ((pi * cutoff).tan() / (pi * frequency).tan()).powi(8)).sqrt()
  expect (gain / wanted - 1.0).abs() < 0.02
}

test "a tone's energy is the square of the sine of its step" {
  frequency = each(0.05, 0.1, 0.25)
  rows = energies(tone(frequency, 1000), 0.01)
  expect (F64(rows[999][0]) - (2.0 * pi * frequency).sin().powi(2)).abs() < 1e-4
}

test "an offset has no energy, from the first frame on" {
  rows = energies(List.filled(200, [F32(30_000); 4]), 0.01)
  expect rows.all(row => row[0] < 1e-25)
}

test "a channel that goes flat doesn't decay into subnormal numbers" {
  rows = filtered(tone(0.1, 50) + List.filled(10_000, zeros<4>()), each(0.01, 0.4))
  expect rows[10_000][0] * rows[10_000][0] > F32.smallest_normal()
}
