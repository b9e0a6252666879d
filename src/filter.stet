// Removes movement with a fourth-order Butterworth high-pass filter, and measures what's left.
//
// The order of the arithmetic here decides the last bit of each value, and so where a burst starts.
// src/model.stet and tests/plain.stet have to use the same order.
import math { pi }
import ./model { Coefficients, Cue, Group, Memory, first_section, second_section }
import ./rows { Row, joined, minus, part_of, same_bits, zeros }

// On a flat or clipped channel the output would decay into subnormal numbers, which are many times
// slower to multiply. This holds it above them, and is far below any real signal, even in volts.
const bias: F32 = 1e-16

// One second-order half of the filter. The weights are those of its own recent outputs. Each is
// repeated in every lane, so that an instruction can take it straight from memory.
data Section<n> { gain: Row<n>, last_weight: Row<n>, older_weight: Row<n> }

// This is the bilinear transform of s² / (s² + damping × s + 1).
fn Section.new(cutoff: F64, damping: F64) -> Section<n> {
  warped = (pi * cutoff).tan()
  gain = 1.0 / (1.0 + damping * warped + warped * warped)
  Section {
    gain: [F32(gain); n],
    last_weight: [F32(2.0 * (1.0 - warped * warped) * gain); n],
    older_weight: [F32((damping * warped - 1.0 - warped * warped) * gain); n],
  }
}

// A bend is the input's second difference. Subtracting first removes an electrode's offset before
// anything is rounded. The last output comes in last, so that each frame waits for only one
// operation of the one before.
inline fn Section.output(self, bend: Row<n>, last: Row<n>, older: Row<n>) -> Row<n> {
  claim every k in 0..n {
    identical(result[k], @lane(k).output(bend[k], last[k], older[k]))
  }

  var output = zeros<n>()
  for k in 0..n {
    partial = @older_weight[k].mul_add(older[k], @gain[k].mul_add(bend[k], bias))
    output[k] = @last_weight[k].mul_add(last[k], partial)
  }

  output
}

pub type Weights<n> { first: Section<n>, second: Section<n> }

// The cutoff is in cycles a frame.
pub fn Weights.new(cutoff: F64) -> Weights<n> {
  claim every k in 0..n { result.is_tuned(k, cutoff) }

  Weights {
    first: Section<n>(cutoff, 2.0 * (pi / 8.0).cos()),
    second: Section<n>(cutoff, 2.0 * (pi / 8.0).sin()),
  }
}

// All that the filter remembers. A middle is an output of the first section.
pub type HighPass<n> {
  input: Row<n>,
  slope: Row<n>,  // The last input, less the one before it.
  middle: Row<n>,
  older_middle: Row<n>,
  output: Row<n>,
  older_output: Row<n>,
}

// Acting as if the first row had always been there keeps an offset from looking like a jump.
pub inline fn HighPass.new(first: Row<n>) -> HighPass<n> {
  claim every group: Group {
    if group.is_input(0, first) { result.follows(group, 0) }
  }

  HighPass {
    input: first,
    slope: zeros<n>(),
    middle: zeros<n>(),
    older_middle: zeros<n>(),
    output: zeros<n>(),
    older_output: zeros<n>(),
  }
}

pub fn HighPass.has_nan(self) -> Bool { @output.any(value => value.is_nan()) }

// This compares bits, since `==` would take 0 and -0 to be the same.
pub fn HighPass.is_same(self, other: HighPass<n>) -> Bool {
  claim if result { identical(self, other) }

  same_bits(@input, other.input)
    and same_bits(@slope, other.slope)
    and same_bits(@middle, other.middle)
    and same_bits(@older_middle, other.older_middle)
    and same_bits(@output, other.output)
    and same_bits(@older_output, other.older_output)
}

pub inline fn side_by_side<w, n>(part_at: fn(Size) -> HighPass<n>) -> HighPass<w> {
  claim every lane in 0..w / n * n {
    identical(result.lane(lane), part_at(lane / n).lane(lane % n))
  }

  HighPass {
    input: joined<w, n>(part => part_at(part).input),
    slope: joined<w, n>(part => part_at(part).slope),
    middle: joined<w, n>(part => part_at(part).middle),
    older_middle: joined<w, n>(part => part_at(part).older_middle),
    output: joined<w, n>(part => part_at(part).output),
    older_output: joined<w, n>(part => part_at(part).older_output),
  }
}

pub fn part_of_filter<w, n>(whole: HighPass<w>, part: Size) -> HighPass<n> {
  claim (part + 1) * n <= w
    and every k in 0..n { identical(result.lane(k), whole.lane(part * n + k)) }

  HighPass {
    input: part_of<w, n>(whole.input, part),
    slope: part_of<w, n>(whole.slope, part),
    middle: part_of<w, n>(whole.middle, part),
    older_middle: part_of<w, n>(whole.older_middle, part),
    output: part_of<w, n>(whole.output, part),
    older_output: part_of<w, n>(whole.older_output, part),
  }
}

// The filter while it runs. As a local variable with no records inside, this stays in registers,
// whereas a HighPass that was edited in place would be stored after every frame.
pub type Running<n> {
  input: Row<n>,
  slope: Row<n>,
  middle: Row<n>,
  older_middle: Row<n>,
  middle_slope: Row<n>,
  output: Row<n>,
  older_output: Row<n>,
}

pub inline fn HighPass.resume(self) -> Running<n> {
  claim every cue: Cue {
    Cue { group, frame } = cue
    if @follows(group, frame) { result.follows(group, frame) }
  }

  Running {
    input: @input,
    slope: @slope,
    middle: @middle,
    older_middle: @older_middle,
    middle_slope: minus(@middle, @older_middle),
    output: @output,
    older_output: @older_output,
  }
}

pub inline fn Running.pause(self) -> HighPass<n> {
  claim every cue: Cue {
    Cue { group, frame } = cue
    if @follows(group, frame) { result.follows(group, frame) }
  }

  HighPass {
    input: @input,
    slope: @slope,
    middle: @middle,
    older_middle: @older_middle,
    output: @output,
    older_output: @older_output,
  }
}

// Takes the next row, and returns its filtered value.
pub inline fn Running.filter(edit self, weights: Weights<n>, input: Row<n>) -> Row<n> {
  claim every cue: Cue {
    Cue { group, frame } = cue
    if (old self).follows(group, frame) and weights.suit(group) and group.is_input(frame, input) {
      @follows(group, frame + 1) and group.is_filtered(frame, result)
    }
  }

  claim (old self).leads_to(weights, input, self, result)

  slope = minus(input, @input)
  middle = weights.first.output(minus(slope, @slope), @middle, @older_middle)
  middle_slope = minus(middle, @middle)
  output = weights.second.output(minus(middle_slope, @middle_slope), @output, @older_output)
  @input = input
  @slope = slope
  @older_middle = @middle
  @middle = middle
  @middle_slope = middle_slope
  @older_output = @output
  @output = output
  output
}

// Filters the next row, and returns the Teager-Kaiser energy, |y[t]² - y[t-1] × y[t+1]|. That
// needs the sample after, so it's the energy of the frame before.
pub inline fn Running.energy(edit self, weights: Weights<n>, input: Row<n>) -> Row<n> {
  claim every cue: Cue {
    Cue { group, frame } = cue
    if (old self).follows(group, frame) and weights.suit(group) and group.is_input(frame, input) {
      @follows(group, frame + 1) and group.is_energy(frame, result)
    }
  }

  last = copy @output
  older = copy @older_output
  output = @filter(weights, input)
  var energy = zeros<n>()
  for k in 0..n { energy[k] = (last[k] * last[k] - older[k] * output[k]).abs() }
  energy
}

spec fn Section.lane(self, k: Int) -> Coefficients {
  require 0 <= k < n

  Coefficients { gain: @gain[k], last: @last_weight[k], older: @older_weight[k] }
}

pub spec fn Weights.is_tuned(self, k: Int, cutoff: F64) -> Bool {
  require 0 <= k < n

  identical(@first.lane(k), first_section(cutoff))
    and identical(@second.lane(k), second_section(cutoff))
}

pub spec fn Weights.suit(self, group: Group) -> Bool {
  opaque

  every k in 0..n {
    not group.has(k) or @is_tuned(k, group.tracks[k].plan.cutoff)
  }
}

pub spec fn HighPass.lane(self, k: Int) -> Memory {
  require 0 <= k < n

  Memory {
    input: @input[k],
    slope: @slope[k],
    middle: @middle[k],
    older_middle: @older_middle[k],
    output: @output[k],
    older_output: @older_output[k],
  }
}

// Whether each lane is as the model's filter is before this frame.
pub spec fn HighPass.follows(self, group: Group, frame: Int) -> Bool {
  opaque

  every k in 0..n {
    not group.has(k) or identical(@lane(k), group.tracks[k].memory(frame))
  }
}

pub spec fn Running.lane(self, k: Int) -> Memory {
  require 0 <= k < n

  Running { input, slope, middle, older_middle, output, older_output, .. } = self
  HighPass<n> { input, slope, middle, older_middle, output, older_output }.lane(k)
}

pub spec fn Running.has_slope(self, k: Int) -> Bool {
  require 0 <= k < n

  identical(@middle_slope[k], @middle[k] - @older_middle[k])
}

pub spec fn Running.follows(self, group: Group, frame: Int) -> Bool {
  opaque

  every k in 0..n {
    @has_slope(k) and (not group.has(k) or identical(@lane(k), group.tracks[k].memory(frame)))
  }
}

// Whether each lane has taken one step of the model's filter.
pub spec fn Running.leads_to(
  self,
  weights: Weights<n>,
  input: Row<n>,
  after: Running<n>,
  output: Row<n>,
) -> Bool {
  every k in 0..n {
    after.has_slope(k) and identical(output[k], after.output[k]) and every cutoff: F64 {
      if weights.is_tuned(k, cutoff) and @has_slope(k) {
        identical(after.lane(k), @lane(k).after(cutoff, input[k]))
      }
    }
  }
}
