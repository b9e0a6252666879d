// Follows one group of channels all the way from samples to events.
import masks { bitmask_x32 }
import ./envelope { Stages }
import ./model { Group }
import ./plan { Count, Plan }
import ./rows { Lanes, Row, lanes_above, load, load_padded }
import ./samples { invalid_lanes }
import ./scanner { Event, Scanner }

// On the heap, none of these rows straddles two cache lines, as long as the whole fits in 1,024
// bytes. That would make a single frame take a quarter longer.
pub data Follower<n> {
  limits: Row<n>,
  stages: Stages<n>,
  scanner: Scanner,
  group: ProofOnly<Group> = proof_only(Group {}),  // The signals that it follows.
}

// `limits` has a `sum_limit` for each lane that's in use.
pub fn Follower.new(plan: Plan, first_channel: Size, limits: [F32]) -> Follower<n> {
  // Nothing is above infinity, so a spare lane never crosses.
  var row = [F32.infinity(); n]
  row[..limits.size].copy_from(limits)
  Follower {
    limits: row,
    stages: Stages<n>(plan),
    scanner: Scanner(first_channel, limits.size, plan.min_frames),
  }
}

// Callers often cut their packets from a longer buffer, so this many samples ahead are fetched.
pub const lookahead = 1024

pub type Glance =
  | quiet
  | unsettled(above: Lanes)  // The scanner has yet to take the frame.
  | declined                 // Nothing was done, since it's the first frame or has a bad sample.

// Takes a single frame that hasn't been checked, if this group has all its channels. It makes no
// calls, and so it has no registers to save.
pub simd fn Follower.glance(edit self, frame: [F32]) -> Glance {
  row = load_padded<n>(frame, 0)
  frame.prefetch(lookahead)
  if @scanner.seen == 0 or invalid_lanes(row) != 0 { return :declined }

  above = lanes_above(@stages.add(row), @limits)
  if @scanner.skip(above, @group) { :quiet } else { :unsettled(above) }
}

// Takes a packet of `count` frames. `samples` begins with this group's part of the first.
pub inline fn Follower.take_packet(
  edit self,
  samples: [F32],
  channels: Count,
  count: Count,
  edit events: List<Event>,
) {
  if @scanner.seen == 0 { @stages.settle(load_padded<n>(samples, 0)) }
  var at: Size = 0
  while at < samples.size {
    (stop, above) = @skim(samples, at, channels)
    if stop >= samples.size { break }
    @scanner.cross(stop / channels, above, edit events, @group)
    at = stop + channels
  }

  @scanner.pass(count, edit events, @group)
}

// Runs the stages from the sample `start` up to a frame where a lane crosses its threshold, and
// returns where that frame is and which lanes are above in it. If none does, it runs to the end.
simd fn Follower.skim(edit self, samples: [F32], start: Size, channels: Count) -> (Size, Lanes) {
  steady = @scanner.above
  limits = copy @limits
  var above = steady
  var stop = @stages.run(
    start,
    samples.size - n + 1,
    channels,
    at => {
      samples.prefetch(at + lookahead)
      load<n>(samples, at)
    },
    sums => {
      above = lanes_above(sums, limits)
      above == steady
    },
  )

  // The spare lanes of the last frames would reach past the packet.
  while above == steady and stop < samples.size {
    above = lanes_above(@stages.add(load_padded<n>(samples, stop)), @limits)
    if above == steady { stop += channels }
  }

  (stop, above)
}

// What `take_rows` writes, which is kept from call to call for its memory.
pub data Notes {
  events: List<Event> = [],
  above: List<Lanes> = [],  // For the frame before the rows, and then for each of them.
}

// Takes the rows that `input` returns for 0, `step` and so on up to `end`. Stopping at each
// crossing would empty the processor's pipeline, so this notes the lanes that are above in every
// frame, and then looks for the crossings 32 frames at a time.
pub inline fn Follower.take_rows(
  edit self,
  end: Size,
  step: Count,
  edit notes: Notes,
  input: fn(Size) -> Row<n>,
) {
  if @scanner.seen == 0 and end > 0 { @stages.settle(input(0)) }

  notes.above.grow_to(end.ceil_div(step) + 32, 0)
  edit above = notes.above[..]
  limits = copy @limits
  var count: Size = 0
  above[0] = @scanner.above
  _ = @stages.run(0, end, step, input, sums => {
    above[count + 1] = lanes_above(sums, limits)
    count += 1
    true
  })

  for at in 0..count by 32 {
    run = above[at..at + 33]
    var crossings: u64 = bitmask_x32(k => run[k + 1] != run[k])
    crossings &= (u64(1) << min(count - at, 32)) - 1
    while crossings != 0 {
      k = crossings.trailing_zeros()
      @scanner.cross(at + k, run[k + 1], edit notes.events, @group)
      crossings &= crossings - 1
    }
  }

  @scanner.pass(count, edit notes.events, @group)
}
