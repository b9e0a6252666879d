// The envelope is a channel's filtered, smoothed energy, which is what's compared with a threshold.
//
// It's made a block at a time and handed to a closure, with its group's number, while it's still in
// the processor's cache. Every function here takes samples that `checked_frames` has accepted.
import ./average { MovingAverage }
import ./filter { HighPass }
import ./plan { Count, Plan }
import ./rows { Row, group_count, lanes, load, zeros }

// Live uses only the samples so far, and so it lags. Hindsight uses both sides, and doesn't.
pub type Mode = live | hindsight

const block_frames = 256

// All the stages, for one group.
type Stages { high_pass: HighPass, average: MovingAverage }

fn stages_for(plan: Plan) -> List<Stages> {
  stages = Stages { high_pass: HighPass(plan.cutoff), average: MovingAverage(plan.window) }
  List.filled(group_count(plan.channels), stages)
}

fn Stages.run(edit self, edit rows: [Row], upcoming: [F32] = []) {
  @high_pass.filter_to_energy(edit rows, upcoming)
  @average.smooth(edit rows)
}

// While the groups filter one block, each fetches a part of the next, which begins at frame
// `start`. This returns the samples from that part on, or nothing if it's outside the recording.
fn share_of_block(samples: [F32], channels: Count, start: Int, group: Size) -> [F32] {
  at = start * channels + group * block_frames * lanes
  if 0 <= at <= samples.size { samples[at..] } else { samples[..0] }
}

pub type LiveEnvelope { channels: Count, groups: List<Stages>, block: List<Row> }
  where block.size == block_frames

pub fn LiveEnvelope.new(plan: Plan) -> LiveEnvelope {
  block = List.filled(block_frames, zeros)
  LiveEnvelope { channels: plan.channels, groups: stages_for(plan), block }
}

// Visits the envelope of the next frames, in order.
pub fn LiveEnvelope.push(edit self, samples: [F32], visit: fn(Size, [Row])) {
  frames = samples.size / @channels
  for start in 0..frames by block_frames {
    edit rows = @block[..min(block_frames, frames - start)]
    for group, edit stages in @groups {
      load(samples[start * @channels..], @channels, group, edit rows)
      stages.run(edit rows, share_of_block(samples, @channels, start + block_frames, group))
      visit(group, rows)
    }
  }
}

// Visits the hindsight envelope of a whole recording, from its last frame to its first.
//
// The recording is filtered forward, and the result goes backward through the same stages as a live
// one, so that the two filters' delays cancel. The forward result would be as large as the
// recording, so only the filter's state is kept for each block, and the block is filtered again in
// its turn.
pub fn visit_hindsight(plan: Plan, samples: [F32], visit: fn(Size, [Row])) {
  frames = samples.size / plan.channels
  var forward = forward_states(plan, samples), backward = stages_for(plan)

  // The stages' output is late by a frame for the energy, and by half a window for the average. So
  // that many rows are dropped as they begin, and as many zeros push the last ones out.
  lag = 1 + plan.window / 2
  var block = List.filled(max(block_frames, lag), zeros)
  for index in reverse 0..frames.ceil_div(block_frames) {
    start = index * block_frames
    end = min(start + block_frames, frames)
    edit rows = block[..end - start]
    for group, edit stages in backward {
      load(samples[start * plan.channels..], plan.channels, group, edit rows)
      forward[group][index].filter(edit rows)
      rows.reverse()
      stages.run(edit rows, share_of_block(samples, plan.channels, start - block_frames, group))
      visit(group, rows.last_items(max(0, frames - start - lag)))
    }
  }

  edit last_rows = block[..lag]
  for group, edit stages in backward {
    last_rows.fill(zeros)
    stages.run(edit last_rows)
    visit(group, last_rows.last_items(frames))
  }
}

// Returns, for each group, the forward filter as it is at the start of each block.
fn forward_states(plan: Plan, samples: [F32]) -> List<List<HighPass>> {
  frames = samples.size / plan.channels
  var groups = List.filled(group_count(plan.channels), List.filled(1, HighPass(plan.cutoff)))
  var rows = List.filled(block_frames, zeros)
  for start in 0..frames - block_frames by block_frames {
    for group, edit states in groups {
      var high_pass = states[states.size - 1]
      load(samples[start * plan.channels..], plan.channels, group, edit rows)
      high_pass.filter(
        edit rows,
        share_of_block(samples, plan.channels, start + block_frames, group),
      )
      states.push(high_pass)
    }
  }

  groups
}

// Returns each channel's whole envelope.
pub fn envelopes(plan: Plan, samples: [F32], mode: Mode) -> List<List<F32>> {
  var channels = List.filled(plan.channels, List<F32>())
  match mode {
    :live => {
      var live = LiveEnvelope(plan)
      live.push(samples, (group, rows) => append_lanes(edit channels, group, rows))
    }
    :hindsight => {
      visit_hindsight(plan, samples, (group, rows) => append_lanes(edit channels, group, rows))
      for edit values in channels { values.reverse() }
    }
  }

  channels
}

fn append_lanes(edit channels: [List<F32>], group: Size, rows: [Row]) {
  for channel in group * lanes..min((group + 1) * lanes, channels.size) {
    for row in rows { channels[channel].push(row[channel % lanes]) }
  }
}
