// The envelope is a channel's filtered, smoothed energy, which is what's compared with a threshold.
import ./average { MovingSum, mean }
import ./filter { HighPass, Weights }
import ./model { Cue, Group }
import ./plan { Count, Plan }
import ./rows { Row, group_count, load_padded, max_lanes, zeros }

// Live uses only the samples so far, and so it lags. Hindsight uses both sides, and doesn't.
pub type Mode = live | hindsight

// All the stages, for one group. They yield each window's sum, which `mean` makes an envelope.
pub data Stages<n> { high_pass: HighPass<n>, weights: Weights<n>, window: MovingSum<n> }

pub fn Stages.new(plan: Plan, skipped: Size = 0) -> Stages<n> {
  claim every group: Group {
    if group.has_plan(plan, skipped) { result.is_ready(group, 0) }
  }

  Stages {
    high_pass: HighPass(zeros<n>()),
    weights: Weights<n>(plan.cutoff),
    window: MovingSum<n>(plan.window, skipped),
  }
}

// Starts the filter as if the signal had always been at its first row. Call this before that row is
// passed to `add` or `run`.
pub inline fn Stages.prime(edit self, first: Row<n>) {
  claim every group: Group {
    if (old self).is_ready(group, 0) and group.is_input(0, first) { @follow(group, 0) }
  }

  @high_pass = HighPass(first)
}

pub inline fn Stages.add(edit self, row: Row<n>) -> Row<n> {
  claim every cue: Cue {
    Cue { group, frame } = cue
    if (old self).follow(group, frame) and group.is_input(frame, row) {
      @follow(group, frame + 1) and group.is_sum(frame, result)
    }
  }

  var running = @high_pass.resume()
  energy = running.energy(@weights, row)
  @high_pass = running.pause()
  @window.add(energy)
}

// Takes rows through all the stages in one loop, as `MovingSum.run` describes.
internal inline fn Stages.run(
  edit self,
  start: Size,
  end: Int,
  step: Count,
  cue: ProofOnly<Cue>,
  input: fn(Size) -> Row<n>,
  keep_going: fn(Int, Row<n>, Row<n>) -> Bool,
) -> Size {
  proved require @follow(cue.group, cue.frame_at(start, step))
  proved require start % step == 0 and every at in 0..end {
    if at % step == 0 and at <= 1 << 56 and input(at) returns row {
      cue.group.is_input(cue.frame_at(at, step), row)
    }
  }

  var running = @high_pass.resume()
  weights = copy @weights
  stop = @window.run(edit running, weights, start, end, step, cue, input, keep_going)
  @high_pass = running.pause()
  stop
}

// Whether every stage is as the model's is before this frame.
pub spec fn Stages.follow(self, group: Group, frame: Int) -> Bool {
  @is_ready(group, frame) and @high_pass.follows(group, frame)
}

// The same, except that before the first frame, the filter has yet to be primed.
pub spec fn Stages.is_ready(self, group: Group, frame: Int) -> Bool {
  @weights.suit(group)
    and @window.follows(group, frame)
    and (frame == 0 or @high_pass.follows(group, frame))
}

// For hindsight, a recording is filtered forward, and the result goes backward through the same
// stages as a live one, so that the two filters' delays cancel.
//
// The stages' output is late by a frame for the energy, and by half a window for the average. So
// that many rows are dropped as they begin, and as many zeros push the last ones out.
pub fn hindsight_lag(plan: Plan) -> Count { 1 + plan.window / 2 }

// Returns each channel's whole envelope, for samples that `checked_frames` has accepted.
pub fn envelopes(plan: Plan, samples: [F32], mode: Mode) -> List<List<F32>> {
  if samples.is_empty() { return List.filled(plan.channels, List<F32>()) }
  if plan.channels <= 4 { return group_envelopes<4>(plan, samples, 0, mode) }
  if plan.channels <= 8 { return group_envelopes<8>(plan, samples, 0, mode) }

  var channels = List<List<F32>>()
  for group in 0..group_count(plan.channels) {
    channels.append(group_envelopes<16>(plan, samples, group * max_lanes, mode))
  }

  channels
}

simd fn group_envelopes<n>(
  plan: Plan,
  samples: [F32],
  first_channel: Size,
  mode: Mode,
) -> List<List<F32>> {
  frames = samples.size / plan.channels
  lag = if mode is :live { 0 } else { hindsight_lag(plan) }
  var rows = List.filled(frames + lag, zeros<n>()), stages = Stages<n>(plan)
  for frame in 0..frames {
    rows[frame] = load_padded<n>(samples, frame * plan.channels + first_channel)
  }

  if mode is :hindsight {
    var forward = HighPass(rows[0]).resume()
    for edit row in rows[..frames] { row = forward.filter(stages.weights, row) }
    rows[..frames].reverse()
  }

  stages.prime(rows[0])
  for edit row in rows { row = stages.add(row) }
  if mode is :hindsight { rows.reverse() }

  var channels = List<List<F32>>()
  for lane in 0..min(n, plan.channels - first_channel) {
    channels.push(rows[..frames].map(row => mean(row[lane], plan.window)))
  }

  channels
}
