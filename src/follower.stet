// Follows one group of channels all the way from samples to events.

part proofs/follower

import masks { bitmask_x32 }
import ./average { lap_carries_over }
import ./bounds { Bounds }
import ./envelope { Stages }
import ./filter { part_of_filter }
import ./model { Cue, Group, Track, past_is_fixed, rows_follow }
import ./plan { Count, Plan }
import ./rows { Lanes, Row, lanes_above, load, load_padded }
import ./samples { invalid_lanes, is_valid }
import ./scanner { Event, Scanner, adopted, in_order, is_mask, lowest_bit, masks_are_unique }

// On the heap, none of these rows straddles two cache lines, as long as the whole fits in 1,024
// bytes. That would make a single frame take a quarter longer.
pub data Follower<n> {
  limits: Row<n>,
  stages: Stages<n>,
  scanner: Scanner,
  group: ProofOnly<Group>,  // The signals that it follows.
}

// `limits` has a `sum_limit` for each lane that's in use. The first `skipped` frames of the signals
// are left out.
pub fn Follower.new(
  plan: Plan,
  first_channel: Size,
  limits: [F32],
  group: ProofOnly<Group>,
  skipped: Size = 0,
) -> Follower<n> {
  claim if group.has_plan(plan, skipped)
      and group.has_limits(limits)
      and group.tracks.size == limits.size {
    result.is_valid()
  }

  claim identical(result.group, group)
  claim result.scanner.seen == 0 and result.scanner.first_channel == first_channel

  // Nothing is above infinity, so a spare lane never crosses.
  var row = [F32.infinity(); n]
  row[..limits.size].copy_from(limits)
  Follower {
    limits: row,
    stages: Stages<n>(plan, skipped),
    scanner: Scanner(first_channel, limits.size, plan.min_frames),
    group,
  }
}

// Callers often cut their packets from a longer buffer, so this many samples ahead are fetched.
pub const lookahead = 1024

pub type Glance =
  | quiet
  | pending(above: Lanes)  // The scanner has yet to take the frame.
  | declined               // Nothing was done, since it's the first frame or has a bad sample.

// Takes a single frame that hasn't been checked, if this group has all its channels. It makes no
// calls, and so it has no registers to save. `longer` is the group with this frame added.
internal simd fn Follower.glance(edit self, frame: [F32], longer: ProofOnly<Group>) -> Glance {
  spec now = old @scanner.seen

  proved require @can_take(frame, frame.size, longer) and frame.size == longer.tracks.size
  claim result is :declined or every sample in frame { is_valid(sample) }
  claim @scanner.first_channel == old @scanner.first_channel
  claim match result {
    :quiet => @has_taken(longer, now, 1, [])
    :pending(above) => identical(@group, longer) and @scanner.seen == now and @awaits(above)
    :declined => identical(self, old self)
  }

  row = load_padded<n>(frame, 0)
  frame.prefetch(lookahead)
  if @scanner.seen == 0 or invalid_lanes(row) != 0 { return :declined }

  @lengthen(longer)
  proof row_of_packet(@cue(), frame, frame.size, frame.size, 0, row)
  above = mask_of(@stages.add(row), @limits)
  if @scanner.skip(above, @group) { :quiet } else { :pending(above) }
}

// Has the scanner take a frame that `glance` left pending.
internal inline fn Follower.finish_frame(edit self, above: Lanes) -> List<Event> {
  proved require @awaits(above)
  claim @scanner.first_channel == old @scanner.first_channel
  claim @has_taken(old @group, old @scanner.seen, 1, result) and @scanner.keeps_others([], result)

  var events = List<Event>()
  @scanner.step(above, edit events, @group)
  events
}

// Takes a packet of `count` frames. `samples` begins with this group's part of the first.
internal inline fn Follower.take_packet(
  edit self,
  samples: [F32],
  channels: Count,
  count: Count,
  edit events: List<Event>,
  longer: ProofOnly<Group>,
) {
  proved require @can_take(samples, channels, longer)
  proved require (count - 1) * channels < samples.size <= count * channels
  proved require in_order(events) and every event in events { not @scanner.owns(event) }
  claim @scanner.first_channel == old @scanner.first_channel
  claim @has_taken(longer, old @scanner.seen, count, events)
  claim @scanner.keeps_others(old events, events)

  @lengthen(longer)
  spec cue = @cue()
  if @scanner.seen == 0 {
    first = load_padded<n>(samples, 0)
    proof row_of_packet(cue, samples, samples.size, channels, 0, first)
    @stages.prime(first)
  }

  var at: Size = 0
  while at < samples.size {
    invariant @stages.follow(@group, cue.frame_at(at, channels))
    invariant @scanner.is_in_run(@group, cue.frame_at(at, channels), events)

    (stop, above) = @skim(samples, at, channels)
    proof stays_steady(
      @scanner,
      @group,
      cue.frame_at(at, channels),
      cue.frame_at(stop, channels),
      events,
    )
    at = stop
    if stop >= samples.size { break }
    @scanner.cross(stop / channels, above, edit events, @group)
    at += channels
  }

  prove at / channels == count
  @scanner.pass(count, edit events, @group)
}

// Lets the proofs see samples that have just arrived. This compiles to nothing.
inline fn Follower.lengthen(edit self, longer: ProofOnly<Group>) {
  proved require @is_valid() and longer.continues(@group, @scanner.seen)
  claim @is_valid() and identical(@group, longer)

  proof stays_valid(self, longer)
  @group = longer
}

// Runs the stages from the sample `start` up to a frame where a lane crosses its threshold, and
// returns where that frame is and which lanes are above in it. If none does, it runs to the end.
simd fn Follower.skim(edit self, samples: [F32], start: Size, channels: Count) -> (Size, Lanes) {
  spec cue = (old self).cue()
  spec first = cue.frame_at(start, channels)

  proved require cue.is_packet(samples, samples.size, channels) and start % channels == 0
  proved require @stages.follow(@group, first)
    and @group.has_limits(@limits)
    and start < samples.size
  claim start <= result.0 < samples.size + channels and result.0 % channels == 0
  claim is_steady(@group, first, cue.frame_at(result.0, channels), @scanner.above)
  claim @has_reached(cue.frame_at(result.0, channels), result.1)
  claim (result.0 < samples.size) == (result.1 != @scanner.above)

  steady = @scanner.above
  limits = copy @limits
  var above = steady
  prove every at in 0..samples.size - n + 1 {
    if at % channels == 0 {
      cue.group.is_input(cue.frame_at(at, channels), load<n>(samples, at))
    }
  } by {
    row_of_packet(cue, samples, samples.size, channels, at, load<n>(samples, at))
  }

  var stop = @stages.run(
    start,
    samples.size - n + 1,
    channels,
    proof_only(cue),
    at => {
      samples.prefetch(at + lookahead)
      load<n>(samples, at)
    },
    (at, _, sums) => {
      invariant start <= at < samples.size + channels and above == steady

      // No lane has crossed so far.
      invariant is_steady(cue.group, first, cue.frame_at(at, channels), steady)

      above = mask_of(sums, limits)

      // These really are the lanes that are above in this frame.
      prove is_mask(cue.group, cue.frame_at(at, channels), above)
      above == steady
    },
  )

  // If a lane crossed, the stages have taken that frame too.
  prove @stages.follow(@group, cue.frame_at(stop, channels) + Int(above != steady))

  // The spare lanes of the last frames would reach past the packet.
  while above == steady and stop < samples.size {
    invariant above == steady or stop < samples.size

    // No lane has crossed before this frame.
    invariant is_steady(cue.group, first, cue.frame_at(stop, channels), steady)
    invariant @has_reached(cue.frame_at(stop, channels), above)

    row = load_padded<n>(samples, stop)
    proof row_of_packet(cue, samples, samples.size, channels, stop, row)
    proof rows_follow(stop, channels)
    above = mask_of(@stages.add(row), @limits)
    if above == steady { stop += channels }
  }

  (stop, above)
}

inline fn mask_of<n>(sums: Row<n>, limits: Row<n>) -> Lanes {
  claim every cue: Cue {
    Cue { group, frame } = cue
    if frame >= 0 and group.is_sum(frame, sums) and group.has_limits(limits) {
      is_mask(group, frame, result)
    }
  }

  lanes_above(sums, limits)
}

// What `take_rows` writes, which is kept from call to call for its memory.
pub data Notes {
  events: List<Event> = [],
  above: List<Lanes> = [],  // For the frame before the rows, and then for each of them.
}

// Takes the rows that `input` returns for 0, `step` and so on up to `end`, and returns their
// bounds, which cost nothing if they aren't used. Stopping at each crossing would empty the
// processor's pipeline, so this notes the lanes that are above in every frame, and then looks for
// the crossings.
internal inline fn Follower.take_rows(
  edit self,
  end: Size,
  step: Count,
  edit notes: Notes,
  input: fn(Size) -> Row<n>,
) -> Bounds<n> {
  spec cue = (old self).cue()

  proved require @is_valid() and notes.events.is_empty() and end > 0 and end % step == 0
  proved require every at in 0..end {
    if at % step == 0 and input(at) returns row { cue.group.is_input(cue.frame_at(at, step), row) }
  }

  claim @has_passed(old self, end / step, notes) and result.hold(cue, end / step)

  if @scanner.seen == 0 { @stages.prime(input(0)) }

  notes.above.grow_to(end.ceil_div(step) + 32, 0)
  edit above = notes.above[..]
  limits = copy @limits
  var count: Size = 0, bounds = Bounds<n>()
  above[0] = @scanner.above
  _ = @stages.run(0, end, step, proof_only(cue), input, (at, row, sums) => {
    invariant 0 <= at < end + step and count == at / step
    invariant are_masks(cue, above, count) and bounds.hold(cue, count)

    bounds.widen(row)
    note(edit above, edit count, mask_of(sums, limits))
    true
  })

  prove count == end / step
  @scan(count, edit notes)
  bounds
}

inline fn note(edit above: [Lanes], edit count: Size, mask: Lanes) {
  claim count == old count + 1
  claim every cue: Cue {
    if are_masks(cue, old above, old count) and is_mask(cue.group, cue.frame + old count, mask) {
      are_masks(cue, above, count)
    }
  }

  above[count + 1] = mask
  count += 1
}

// Looks for the crossings in the rows that were just noted, 32 frames at a time.
inline fn Follower.scan(edit self, count: Size, edit notes: Notes) {
  spec cue = (old self).cue()

  proved require @scanner.follows(@group)
    and are_masks(cue, notes.above, count)
    and notes.events.is_empty()
  claim @scanner.first_channel == old @scanner.first_channel
    and @scanner.keeps_others([], notes.events)
  claim @scanner.seen == cue.frame + count and @scanner.follows(@group)
  claim @scanner.are_decisions(notes.events, @group, cue.frame)

  var at: Size = 0
  while at < count {
    invariant @has_scanned(cue, min(at, count), notes.events)

    @scan_run(notes.above[at..at + 33], at, min(count - at, 32), edit notes.events)
    at += 32
  }

  @scanner.pass(count, edit notes.events, @group)
}

// Takes `count` frames from the one that's `ahead` of the scanner. `run` starts a frame earlier.
inline fn Follower.scan_run(
  edit self,
  run: [Lanes],
  ahead: Size,
  count: Size,
  edit events: List<Event>,
) {
  spec cue = (old self).cue()
  spec first = cue.frame + ahead

  require run.size == 33 and count <= 32
  proved require @has_scanned(cue, ahead, events)
    and are_masks(Cue { ..cue, frame: first }, run, count)
  claim @has_scanned(cue, ahead + count, events)

  var crossings = crossings_in(run, count)
  spec var done = 0
  proof masks_are_unique(@group, first - 1, run[0], @scanner.above)
  while crossings != 0 {
    invariant 0 <= done <= count
      and @has_scanned(cue, ahead + done, events)
      and run[done] == @scanner.above
    invariant every k in 0..32 {
      has_bit32(crossings, k) == (done <= k < count and run[k + 1] != run[k])
    }

    next = crossings.trailing_zeros()
    proof lowest_bit(crossings)
    prove every k in done..next + 1 { run[k] == run[done] }
    proof stays_steady(@scanner, @group, first + done, first + next, events)
    @scanner.cross(ahead + next, run[next + 1], edit events, @group)
    crossings &= crossings - 1
    spec done = next + 1
  }

  prove every k in done..count + 1 { run[k] == run[done] }
  proof stays_steady(@scanner, @group, first + done, first + count, events)
}

// Returns a bit for each of the first `count` items that differs from the one after it.
inline fn crossings_in(run: [Lanes], count: Size) -> u32 {
  require run.size == 33 and count <= 32
  claim every k in 0..32 { has_bit32(result, k) == (k < count and run[k + 1] != run[k]) }

  bitmask_x32(k => run[k + 1] != run[k]) & u32.wrap((u64(1) << count) - 1)
}

// Skips to where one part of a scout has got to, which began at this one's frame `start`.
internal fn Follower.adopt(edit self, other: Follower<16>, part: Size, start: Size) {
  spec end = start + other.scanner.seen

  proved require @is_valid() and other.is_valid() and @group.is_whole()
  proved require every k, track in @group.tracks {
    other.group.has(part * n + k)
      and identical(other.group.tracks[part * n + k], track.skipping(start))
      and track.is_matched(start, @scanner.seen, end)
  }

  claim @is_valid()
    and @scanner.seen == end
    and @scanner.first_channel == old @scanner.first_channel

  @stages.high_pass = part_of_filter<16, n>(other.stages.high_pass, part)
  @stages.window.adopt(other.stages.window, part)
  @scanner.adopt(other.scanner, part * n, start)
  proof adopted(old @scanner, @scanner, other.scanner, @group, other.group, part * n, start)
  prove every k, track in @group.tracks {
    identical(@stages.high_pass.lane(k), track.memory(end))
      and @stages.window.lane(k).follows(track, end)
  } by {
    lane_carries_over(other, part * n + k, track, start, old @scanner.seen)
  }
}

// Whether every part of it is as the model says, after the frames that it has seen.
pub spec fn Follower.is_valid(self) -> Bool {
  @group.has_limits(@limits)
    and @stages.is_ready(@group, @scanner.seen)
    and @scanner.follows(@group)
}

// The next frame that it will take.
pub spec fn Follower.cue(self) -> Cue { Cue { group: @group, frame: @scanner.seen } }

// Whether `longer` has the frames that it has seen, and then these samples.
pub spec fn Follower.can_take(self, samples: [F32], channels: Int, longer: Group) -> Bool {
  @is_valid()
    and longer.continues(@group, @scanner.seen)
    and 1 <= channels <= 1 << 56
    and Cue { group: longer, frame: @scanner.seen }.is_packet(samples, samples.size, channels)
}

// Whether it has just taken `count` frames of the group, and `events` has what they decide.
pub spec fn Follower.has_taken(
  self,
  group: Group,
  first: Int,
  count: Int,
  events: [Event],
) -> Bool {
  @is_valid()
    and identical(@group, group)
    and @scanner.seen == first + count
    and @scanner.are_decisions(events, group, first)
}

// Whether it has taken `count` more frames than before, and the notes have just what they decide.
pub spec fn Follower.has_passed(self, before: Follower<n>, count: Int, notes: Notes) -> Bool {
  @has_taken(before.group, before.scanner.seen, count, notes.events)
    and @scanner.first_channel == before.scanner.first_channel
    and @scanner.keeps_others([], notes.events)
}

// Whether the stages are a frame ahead of the scanner, and these lanes are above in that frame.
pub spec fn Follower.awaits(self, above: Lanes) -> Bool {
  @group.has_limits(@limits)
    and @stages.follow(@group, @scanner.seen + 1)
    and @scanner.follows(@group)
    and is_mask(@group, @scanner.seen, above)
}
