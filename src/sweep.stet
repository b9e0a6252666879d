// A sweep takes one group through a whole recording, a block at a time, and collects its bursts.
// Live mode sweeps forward, and hindsight backward.
import ./blocks { Blocks }
import ./filter { HighPass, Weights, part_of_filter, side_by_side }
import ./follower { Follower, Notes, lookahead }
import ./model { Group }
import ./passes { backward, forward, refilter }
import ./plan { Count, Plan }
import ./rows { Row, lanes_above, load_padded, zeros }
import ./spans { Span }

// A recording, as one group's sweep meets it. A step is a block's place in that order.
pub data Tape<n> {
  samples: [F32],  // From the group's part of the first frame.
  channels: Count,
  frames: Size,
  block_frames: Count,

  // A forward sweep notes each block where a sample may be invalid, or may reach one of these.
  low: F32 = -F32.infinity(),
  high: F32 = F32.infinity(),

  // A backward sweep needs the recording filtered forward, which would be as large again. So it has
  // the forward filter as it was at the start of each block, and filters the block in its turn.
  forward: [HighPass<n>]? = none,
}

pub fn Tape.steps(self) -> Size { @frames.ceil_div(@block_frames) }

fn Tape.block_at(self, step: Size) -> Size {
  if @forward is none { step } else { @steps() - 1 - step }
}

fn Tape.frames_at(self, step: Size) -> Span {
  start = @block_at(step) * @block_frames
  Span { start, end: min(start + @block_frames, @frames) }
}

fn Tape.samples_at(self, step: Size) -> [F32] { @samples[@frames_at(step).start * @channels..] }

// Returns the filter that a forward sweep starts with.
pub fn Tape.first_filter(self) -> HighPass<n> { HighPass(load_padded<n>(@samples, 0)) }

// How many frames a sweep has taken when it comes to this step.
pub fn Tape.frames_before(self, step: Size) -> Size {
  if @forward is none { @frames_at(step).start } else { @frames - @frames_at(step).end }
}

// The frames of a sweep's bursts count from where it began, in its own direction.
pub type Sweep<w> {
  pub readonly follower: Follower<w>,
  bursts: List<List<Span>>,       // For each lane, those that have ended.
  pub extremes: List<Span> = [],  // The blocks that were noted.
  notes: Notes = Notes {},        // These two are scratch space.
  filtered: List<Row<w>> = [],
}

// `limits` has a `sum_limit` for each lane that's in use. The tape's first `skipped` frames are
// left out.
pub fn Sweep.new(plan: Plan, limits: [F32], skipped: Size = 0) -> Sweep<w> {
  follower = Follower<w>(plan, 0, limits, proof_only(Group {}), skipped)
  Sweep { follower, bursts: List.filled(limits.size, List<Span>()) }
}

pub fn Sweep.high_pass(self) -> read HighPass<w> { @follower.stages.high_pass }

// Takes the block at this step. If the sweep is wider than the tape, each of its other parts takes
// a block too, `spacing` steps after the one before. Those mustn't be at the recording's end.
pub fn Sweep.take_blocks<w, n>(edit self, tape: Tape<n>, step: Size, spacing: Size = 0) {
  frames = tape.frames_at(step)
  size = frames.size() * tape.channels

  // The last rows of a recording have spare lanes that reach past it.
  var padded = List<F32>()
  if tape.samples_at(step).size < size + n {
    padded.extend(tape.samples_at(step))
    padded.grow_to(size + n, padded[0])
  }

  first = if padded.is_empty() { tape.samples_at(step) } else { padded[..] }
  blocks = Blocks<n> {
    first,
    second: if w >= 2 * n { tape.samples_at(step + spacing) } else { first },
    third: if w >= 4 * n { tape.samples_at(step + 2 * spacing) } else { first },
    fourth: if w >= 4 * n { tape.samples_at(step + 3 * spacing) } else { first },
    channels: tape.channels,
    size,
  }

  if tape.forward is some(states) {
    state = side_by_side<w, n>(part => states[tape.block_at(step + part * spacing)])
    @filtered.grow_to(frames.size(), zeros<w>())
    edit rows = @filtered[..frames.size()]
    refilter<w, n>(state, @follower.stages.weights, blocks, edit rows, proof_only(Group {}))
    backward<w, n>(edit @follower, rows, blocks, edit @notes)
  } else if not forward<w, n>(edit @follower, blocks, tape.low, tape.high, edit @notes) {
    for part in 0..w / n { @extremes.push(tape.frames_at(step + part * spacing)) }
  }

  @collect()
}

pub fn Sweep.take_zeros(edit self, count: Count) {
  nothing = Blocks<w> { first: [], second: [], third: [], fourth: [], channels: 1, size: 0 }
  backward<w, w>(edit @follower, List.filled(count, zeros<w>()), nothing, edit @notes)
  @collect()
}

fn Sweep.collect(edit self) {
  for event in @notes.events {
    if event.switch is :off(span) { join(edit @bursts[event.channel], span) }
  }

  @notes.events.clear()
}

// Skips to where one part of another sweep has got to. That one began at this one's frame `start`,
// and the two have to be in the same state at the frame that this one has reached.
pub fn Sweep.adopt(edit self, other: Sweep<16>, part: Size, start: Size) {
  now = @follower.scanner.seen
  @record_open_bursts()
  for lane, edit spans in @bursts {
    for span in other.bursts[part * w + lane] {
      if start + span.end > now {
        join(edit spans, Span { start: start + span.start, end: start + span.end })
      }
    }
  }

  @follower.stages.high_pass = part_of_filter<16, w>(other.high_pass(), part)
  @follower.stages.window.adopt(other.follower.stages.window, part)
  @follower.scanner.adopt(other.follower.scanner, part * w, start)
}

pub fn Sweep.free_scratch(edit self) {
  @notes = Notes {}
  @filtered = []
}

// Ends the sweep, and returns each lane's bursts, including one that's still going on.
pub fn Sweep.take_bursts(edit self) -> List<List<Span>> {
  @record_open_bursts()
  replace(edit @bursts, [])
}

fn Sweep.record_open_bursts(edit self) {
  for lane, edit spans in @bursts {
    if @follower.scanner.open_burst(lane) is some(span) { join(edit spans, span) }
  }
}

// Adds a burst, or the rest of one whose beginning is there already. The start that's there is the
// one to trust, since a sweep that was adopted may have been wrong back then.
inline fn join(edit spans: List<Span>, span: Span) {
  if spans.last() is some(last) and span.start <= last.end {
    spans[spans.size - 1] = Span { start: last.start, end: span.end }
  } else {
    spans.push(span)
  }
}
