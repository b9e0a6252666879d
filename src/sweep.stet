// A sweep takes one group through a whole recording, a block at a time, and collects its bursts.
// Live mode sweeps forward, and hindsight backward.
import ./filter { HighPass, Weights, part_of_filter, side_by_side }
import ./follower { Follower, lookahead }
import ./plan { Count, Plan }
import ./rows { Row, joined, load, load_padded, zeros }
import ./samples { all_between }
import ./scanner { Event }
import ./spans { Span }

// A recording, as one group's sweep meets it. A step is a block's place in that order.
pub data Tape<n> {
  samples: [F32],  // From the group's part of the first frame.
  channels: Count,
  frames: Size,
  block_frames: Count,

  // If there are bounds, a sweep notes each block where any channel isn't strictly between them.
  bounds: (F32, F32)? = none,

  // A backward sweep needs the recording filtered forward, which would be as large again. So it has
  // the forward filter as it was at the start of each block, and filters the block in its turn.
  forward: [HighPass<n>]? = none,
}

pub fn Tape.steps(self) -> Size { @frames.ceil_div(@block_frames) }

fn Tape.block_at(self, step: Size) -> Size {
  if @forward is none { step } else { @steps() - 1 - step }
}

fn Tape.frames_at(self, step: Size) -> Span {
  start = @block_at(step) * @block_frames
  Span { start, end: min(start + @block_frames, @frames) }
}

// How many frames a sweep has taken when it comes to this step.
pub fn Tape.frames_before(self, step: Size) -> Size {
  if @forward is none { @frames_at(step).start } else { @frames - @frames_at(step).end }
}

// The frames of a sweep's bursts count from where it began, in its own direction.
pub type Sweep<w> {
  pub readonly follower: Follower<w>,
  pub readonly bursts: List<List<Span>>,  // For each lane, those that have ended.
  pub extremes: List<Span> = [],          // The blocks that weren't within the tape's bounds.
  events: List<Event> = [],               // These two are scratch space.
  filtered: List<Row<w>> = [],
}

// `limits` has a `sum_limit` for each lane that's in use. The tape's first `skipped` frames are
// left out.
pub fn Sweep.new(plan: Plan, limits: [F32], skipped: Size = 0) -> Sweep<w> {
  var follower = Follower<w>(plan, 0, limits)
  follower.stages.window.align_with(skipped)
  Sweep { follower, bursts: List.filled(limits.size, List<Span>()) }
}

pub fn Sweep.high_pass(self) -> read HighPass<w> { @follower.stages.high_pass }

// Takes the block at this step. If the sweep is wider than the tape, each of its other parts takes
// a block too, `spacing` steps after the one before. Those mustn't be at the recording's end.
pub fn Sweep.take_blocks<w, n>(edit self, tape: Tape<n>, step: Size, spacing: Size = 0) {
  frames = tape.frames_at(step)
  at = frames.start * tape.channels
  gap = spacing * tape.block_frames * tape.channels
  if tape.forward is some(states) {
    block = tape.block_at(step)
    state = side_by_side<w, n>(part => states[block - part * spacing])
    cursor = Cursor { samples: tape.samples, at, channels: tape.channels, gap: -gap }
    @filtered.grow_to(frames.size(), zeros<w>())
    edit rows = @filtered[..frames.size()]
    refilter<w, n>(state, @follower.stages.weights, cursor, edit rows)
    backward<w, n>(edit @follower, rows, cursor, edit @events)
  } else {
    cursor = Cursor { samples: tape.samples, at, channels: tape.channels, gap }
    forward<w, n>(edit @follower, cursor, frames.size(), edit @events)
  }

  @collect()

  // The blocks are still in the cache.
  (low, high) = tape.bounds else return
  for part in 0..w / n {
    span = tape.frames_at(step + part * spacing)
    block = tape.samples[span.start * tape.channels..span.end * tape.channels]
    if not all_between(block, low, high) { @extremes.push(span) }
  }
}

// Returns the filter that a sweep starts with.
pub fn Tape.first_filter(self) -> HighPass<n> { HighPass(load_padded<n>(@samples, 0)) }

pub fn Sweep.take_zeros(edit self, count: Count) {
  nowhere = Cursor { samples: [], at: 0, channels: 1, gap: 0 }
  backward<w, w>(edit @follower, List.filled(count, zeros<w>()), nowhere, edit @events)
  @collect()
}

fn Sweep.collect(edit self) {
  for event in @events {
    if event.switch is :off(span) { join(edit @bursts[event.channel], span) }
  }

  @events.clear()
}

// Skips to where one part of another sweep has got to. That one began at this one's frame `start`,
// and the two have to be in the same state at the frame that this one has reached.
pub fn Sweep.adopt(edit self, other: Sweep<16>, part: Size, start: Size) {
  now = @follower.scanner.seen
  @record_open_bursts()
  for lane, edit spans in @bursts {
    for span in other.bursts[part * w + lane] {
      if start + span.end > now {
        join(edit spans, Span { start: start + span.start, end: start + span.end })
      }
    }
  }

  @follower.stages.high_pass = part_of_filter<16, w>(other.high_pass(), part)
  @follower.stages.window.adopt(other.follower.stages.window, part)
  @follower.scanner.adopt(other.follower.scanner, part * w, start)
}

// Adds the bursts that haven't ended, as far as they go.
pub fn Sweep.record_open_bursts(edit self) {
  for lane, edit spans in @bursts {
    if @follower.scanner.open_burst(lane) is some(span) { join(edit spans, span) }
  }
}

// Adds a burst, or the rest of one whose beginning is there already. The start that's there is the
// one to trust, since a sweep that was adopted may have been wrong back then.
inline fn join(edit spans: List<Span>, span: Span) {
  if spans.last() is some(last) and span.start <= last.end {
    spans[spans.size - 1] = Span { start: last.start, end: span.end }
  } else {
    spans.push(span)
  }
}

// Where a sweep's blocks are. The first part's begins at `at`, and each of the others `gap` later.
data Cursor { samples: [F32], at: Size, channels: Count, gap: Int }

inline fn row_at<w, n>(cursor: Cursor, frame: Size) -> Row<w> {
  at = cursor.at + frame * cursor.channels
  if w == n { return load_padded<w>(cursor.samples, at) }
  joined<w, n>(part => load<n>(cursor.samples, at + part * cursor.gap))
}

inline fn prefetch<w, n>(cursor: Cursor, frame: Int, ahead: Int) {
  at = cursor.at + frame * cursor.channels + ahead
  for part in 0..w / n { cursor.samples.prefetch(at + part * cursor.gap) }
}

simd fn forward<w, n>(
  edit follower: Follower<w>,
  cursor: Cursor,
  count: Count,
  edit events: List<Event>,
) {
  follower.take_rows(count, edit events, frame => {
    prefetch<w, n>(cursor, frame, lookahead)
    row_at<w, n>(cursor, frame)
  })
}

simd fn refilter<w, n>(
  state: HighPass<w>,
  weights: Weights<w>,
  cursor: Cursor,
  edit rows: [Row<w>],
) {
  var running = state.resume()
  for frame, edit row in rows { row = running.filter(weights, row_at<w, n>(cursor, frame)) }
}

// This leaves memory idle, so it also fetches the blocks that are next into the cache.
simd fn backward<w, n>(
  edit follower: Follower<w>,
  rows: [Row<w>],
  cursor: Cursor,
  edit events: List<Event>,
) {
  follower.take_rows(rows.size, edit events, i => {
    prefetch<w, n>(cursor, i - rows.size, 0)
    rows[rows.size - 1 - i]
  })
}
