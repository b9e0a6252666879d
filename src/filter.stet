// Removes movement with a fourth-order Butterworth high-pass filter, and measures what's left.
//
// The order of the arithmetic here decides the last bit of each value, and so where a burst starts.
// tests/plain.stet has to use the same order.
import math { pi }
import ./rows { Row, lanes, zeros }

// On a flat or clipped channel the output would decay into subnormal numbers, which are many times
// slower to multiply. This holds it above them, and is far below any real signal, even in volts.
const bias: F32 = 1e-16

// The two rows before the current one.
data Recent { last: Row = zeros, older: Row = zeros }

inline fn Recent.then(self, row: Row) -> Recent { Recent { last: row, older: @last } }

// One second-order half of the filter. The weights are those of its own recent outputs.
data Section { gain: F32, last_weight: F32, older_weight: F32 }

// This is the bilinear transform of s² / (s² + damping × s + 1).
fn Section.new(cutoff: F64, damping: F64) -> Section {
  warped = (pi * cutoff).tan()
  gain = 1.0 / (1.0 + damping * warped + warped * warped)
  Section {
    gain: F32(gain),
    last_weight: F32(2.0 * (1.0 - warped * warped) * gain),
    older_weight: F32((damping * warped - 1.0 - warped * warped) * gain),
  }
}

inline fn Section.output(self, input: Row, inputs: Recent, outputs: Recent) -> Row {
  var output = zeros
  for k in 0..lanes {
    // Subtracting first removes an electrode's offset before anything is rounded. The last output
    // comes in last, so that each frame waits for only one operation of the one before.
    bend = (input[k] - inputs.last[k]) - (inputs.last[k] - inputs.older[k])
    partial = @older_weight.mul_add(outputs.older[k], @gain.mul_add(bend, bias))
    output[k] = @last_weight.mul_add(outputs.last[k], partial)
  }

  output
}

pub type HighPass {
  first: Section,
  second: Section,
  inputs: Recent = Recent {},
  middles: Recent = Recent {},
  outputs: Recent = Recent {},
  has_started: Bool = false,
}

// The cutoff is in cycles a frame.
pub fn HighPass.new(cutoff: F64) -> HighPass {
  HighPass {
    first: Section(cutoff, 2.0 * (pi / 8.0).cos()),
    second: Section(cutoff, 2.0 * (pi / 8.0).sin()),
  }
}

// Replaces each row with its filtered value. The filter leaves memory idle, so it also fetches a
// row's worth of `upcoming` into the cache for each.
pub simd fn HighPass.filter(edit self, edit rows: [Row], upcoming: [F32] = []) {
  @run(edit rows, upcoming, (output, _) => output)
}

// Filters the rows, and replaces each with the Teager-Kaiser energy, |y[t]² - y[t-1] × y[t+1]|.
// That needs the sample after, so each row gets the energy of the frame before it.
pub simd fn HighPass.filter_to_energy(edit self, edit rows: [Row], upcoming: [F32] = []) {
  @run(edit rows, upcoming, (output, before) => {
    var energy = zeros
    for k in 0..lanes {
      energy[k] = (before.last[k] * before.last[k] - before.older[k] * output[k]).abs()
    }

    energy
  })
}

inline fn HighPass.run(
  edit self,
  edit rows: [Row],
  upcoming: [F32],
  finish: fn(Row, Recent) -> Row,
) {
  if not @has_started and rows.first() is some(row) {
    // Acting as if the first sample had always been there keeps an offset from looking like a jump.
    @inputs = Recent { last: row, older: row }
    @has_started = true
  }

  var inputs = @inputs, middles = @middles, outputs = @outputs
  for i, edit row in rows {
    upcoming.prefetch(i * lanes)
    middle = @first.output(row, inputs, middles)
    output = @second.output(middle, middles, outputs)
    inputs = inputs.then(row)
    row = finish(output, outputs)
    middles = middles.then(middle)
    outputs = outputs.then(output)
  }

  @inputs = inputs
  @middles = middles
  @outputs = outputs
}
