// A sweep takes one group through a whole recording, a block at a time, and collects its bursts.
// Live mode sweeps forward, and hindsight backward.
import ./filter { HighPass, Weights }
import ./follower { Follower, lookahead }
import ./plan { Count, Plan }
import ./rows { Row, load_padded, zeros }
import ./scanner { Event }
import ./spans { Span }

// A recording, as one group's sweep meets it. A step is a block's place in that order.
pub data Tape<n> {
  samples: [F32],  // From the group's part of the first frame.
  channels: Count,
  frames: Size,
  block_frames: Count,

  // A backward sweep needs the recording filtered forward, which would be as large again. So it has
  // the forward filter as it was at the start of each block, and filters the block in its turn.
  forward: [HighPass<n>]? = none,
}

pub fn Tape.steps(self) -> Size { @frames.ceil_div(@block_frames) }

fn Tape.block_at(self, step: Size) -> Size {
  if @forward is none { step } else { @steps() - 1 - step }
}

pub fn Tape.frames_at(self, step: Size) -> Span {
  start = @block_at(step) * @block_frames
  Span { start, end: min(start + @block_frames, @frames) }
}

pub type Sweep<n> {
  follower: Follower<n>,
  bursts: List<List<Span>>,  // For each lane, those that have ended.
  events: List<Event> = [],
  filtered: List<Row<n>> = [],
}

// `limits` has a `sum_limit` for each lane that's in use.
pub fn Sweep.new(plan: Plan, limits: [F32]) -> Sweep<n> {
  Sweep { follower: Follower<n>(plan, 0, limits), bursts: List.filled(limits.size, List<Span>()) }
}

// Takes the block at this step, and returns the filter as it was before.
pub fn Sweep.take_block(edit self, tape: Tape<n>, step: Size) -> HighPass<n> {
  frames = tape.frames_at(step)
  samples = tape.samples[frames.start * tape.channels..]
  before = if step == 0 { HighPass(load_padded<n>(samples, 0)) } else { @follower.stages.high_pass }
  if tape.forward is some(states) {
    @filtered.grow_to(frames.size(), zeros<n>())
    edit rows = @filtered[..frames.size()]
    refilter(
      states[tape.block_at(step)],
      @follower.stages.weights,
      samples,
      tape.channels,
      edit rows,
    )
    upcoming = tape.samples[max(0, frames.start - tape.block_frames) * tape.channels..]
    backward(edit @follower, rows, upcoming, tape.channels, edit @events)
  } else {
    forward(edit @follower, samples, tape.channels, frames.size(), edit @events)
  }

  @collect()
  before
}

pub fn Sweep.take_zeros(edit self, count: Count) {
  backward(edit @follower, List.filled(count, zeros<n>()), [], 1, edit @events)
  @collect()
}

fn Sweep.collect(edit self) {
  for event in @events {
    if event.switch is :off(span) { @bursts[event.channel].push(span) }
  }

  @events.clear()
}

// Returns each lane's bursts, including one that hasn't ended.
pub fn Sweep.finish(take self) -> List<List<Span>> {
  for lane, edit spans in @bursts {
    if @follower.scanner.open_burst(lane) is some(span) { spans.push(span) }
  }

  @bursts
}

simd fn forward<n>(
  edit follower: Follower<n>,
  samples: [F32],
  channels: Count,
  count: Count,
  edit events: List<Event>,
) {
  follower.take_rows(count, edit events, frame => {
    samples.prefetch(frame * channels + lookahead)
    load_padded<n>(samples, frame * channels)
  })
}

simd fn refilter<n>(
  state: HighPass<n>,
  weights: Weights<n>,
  samples: [F32],
  channels: Count,
  edit rows: [Row<n>],
) {
  var running = state.resume()
  for frame, edit row in rows {
    row = running.filter(weights, load_padded<n>(samples, frame * channels))
  }
}

// This leaves memory idle, so it also fetches a frame of `upcoming` into the cache for each row.
simd fn backward<n>(
  edit follower: Follower<n>,
  rows: [Row<n>],
  upcoming: [F32],
  channels: Count,
  edit events: List<Event>,
) {
  follower.take_rows(rows.size, edit events, i => {
    upcoming.prefetch(i * channels)
    rows[rows.size - 1 - i]
  })
}
