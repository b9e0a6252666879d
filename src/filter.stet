// Removes movement with a fourth-order Butterworth high-pass filter, and measures what's left.
//
// The order of the arithmetic here decides the last bit of each value, and so where a burst starts.
// tests/plain.stet has to use the same order.
import math { pi }
import ./rows { Row, joined, minus, part_of, zeros }

// On a flat or clipped channel the output would decay into subnormal numbers, which are many times
// slower to multiply. This holds it above them, and is far below any real signal, even in volts.
const bias: F32 = 1e-16

// One second-order half of the filter. The weights are those of its own recent outputs. Each is
// repeated in every lane, so that an instruction can take it straight from memory.
data Section<n> { gain: Row<n>, last_weight: Row<n>, older_weight: Row<n> }

// This is the bilinear transform of s² / (s² + damping × s + 1).
fn Section.new(cutoff: F64, damping: F64) -> Section<n> {
  warped = (pi * cutoff).tan()
  gain = 1.0 / (1.0 + damping * warped + warped * warped)
  Section {
    gain: [F32(gain); n],
    last_weight: [F32(2.0 * (1.0 - warped * warped) * gain); n],
    older_weight: [F32((damping * warped - 1.0 - warped * warped) * gain); n],
  }
}

// A slope is an input less the one before it. Subtracting first removes an electrode's offset
// before anything is rounded. The last output comes in last, so that each frame waits for only one
// operation of the one before.
inline fn Section.output(self, slope: Row<n>, last_slope: Row<n>, outputs: Recent<n>) -> Row<n> {
  var output = zeros<n>()
  for k in 0..n {
    fed = @gain[k].mul_add(slope[k] - last_slope[k], bias)
    partial = @older_weight[k].mul_add(outputs.older[k], fed)
    output[k] = @last_weight[k].mul_add(outputs.last[k], partial)
  }

  output
}

pub type Weights<n> { first: Section<n>, second: Section<n> }

// The cutoff is in cycles a frame.
pub fn Weights.new(cutoff: F64) -> Weights<n> {
  Weights {
    first: Section<n>(cutoff, 2.0 * (pi / 8.0).cos()),
    second: Section<n>(cutoff, 2.0 * (pi / 8.0).sin()),
  }
}

// The two values before the current one.
data Recent<n> { last: Row<n>, older: Row<n> }

// All that the filter remembers. A middle is an output of the first section.
pub type HighPass<n> { input: Row<n>, slope: Row<n>, middles: Recent<n>, outputs: Recent<n> }

// Acting as if the first row had always been there keeps an offset from looking like a jump.
pub inline fn HighPass.new(first: Row<n>) -> HighPass<n> {
  nothing = Recent { last: zeros<n>(), older: zeros<n>() }
  HighPass { input: first, slope: zeros<n>(), middles: nothing, outputs: nothing }
}

pub inline fn side_by_side<w, n>(part_at: fn(Size) -> HighPass<n>) -> HighPass<w> {
  HighPass {
    input: joined<w, n>(part => part_at(part).input),
    slope: joined<w, n>(part => part_at(part).slope),
    middles: Recent {
      last: joined<w, n>(part => part_at(part).middles.last),
      older: joined<w, n>(part => part_at(part).middles.older),
    },
    outputs: Recent {
      last: joined<w, n>(part => part_at(part).outputs.last),
      older: joined<w, n>(part => part_at(part).outputs.older),
    },
  }
}

pub fn part_of_filter<w, n>(whole: HighPass<w>, part: Size) -> HighPass<n> {
  HighPass {
    input: part_of<w, n>(whole.input, part),
    slope: part_of<w, n>(whole.slope, part),
    middles: part_of_recent<w, n>(whole.middles, part),
    outputs: part_of_recent<w, n>(whole.outputs, part),
  }
}

inline fn part_of_recent<w, n>(whole: Recent<w>, part: Size) -> Recent<n> {
  Recent { last: part_of<w, n>(whole.last, part), older: part_of<w, n>(whole.older, part) }
}

// The filter while it runs. As a local variable this stays in registers, whereas a HighPass that
// was edited in place would be stored after every frame.
pub type Running<n> {
  input: Row<n>,
  slope: Row<n>,
  middles: Recent<n>,
  middle_slope: Row<n>,
  outputs: Recent<n>,
}

pub inline fn HighPass.resume(self) -> Running<n> {
  Running {
    input: @input,
    slope: @slope,
    middles: @middles,
    middle_slope: minus(@middles.last, @middles.older),
    outputs: @outputs,
  }
}

pub inline fn Running.pause(self) -> HighPass<n> {
  HighPass { input: @input, slope: @slope, middles: @middles, outputs: @outputs }
}

// Takes the next row, and returns its filtered value.
pub inline fn Running.filter(edit self, weights: Weights<n>, input: Row<n>) -> Row<n> {
  slope = minus(input, @input)
  middle = weights.first.output(slope, @slope, @middles)
  middle_slope = minus(middle, @middles.last)
  output = weights.second.output(middle_slope, @middle_slope, @outputs)
  self = Running {
    input,
    slope,
    middles: Recent { last: middle, older: @middles.last },
    middle_slope,
    outputs: Recent { last: output, older: @outputs.last },
  }

  output
}

// Filters the next row, and returns the Teager-Kaiser energy, |y[t]² - y[t-1] × y[t+1]|. That
// needs the sample after, so it's the energy of the frame before.
pub inline fn Running.energy(edit self, weights: Weights<n>, input: Row<n>) -> Row<n> {
  before = copy @outputs
  output = @filter(weights, input)
  var energy = zeros<n>()
  for k in 0..n {
    energy[k] = (before.last[k] * before.last[k] - before.older[k] * output[k]).abs()
  }

  energy
}
