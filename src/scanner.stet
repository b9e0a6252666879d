// The rule for a burst: an unbroken stretch of frames above the threshold that's long enough.
//
// A scanner applies it to every lane of a group. It only has work to do where a lane crosses its
// threshold, or has just been above it for long enough.
part proofs/scanner

import ./model { Group, Track }
import ./plan { Count }
import ./rows { Lanes }
import ./seam { Seam, stretch_crosses }
import ./spans { Span }

pub type Switch =
  | on(start: Size)  // The stretch that began at this frame has now lasted long enough.
  | off(Span)        // The frame at the span's `end` wasn't above the threshold.

// A muscle switched on or off. No frame after `decided_at` had any part in deciding so.
pub data Event { channel: Size, switch: Switch, decided_at: Size }

// The frame that shows a stretch to be a burst.
pub fn confirming_frame(start: Size, min_frames: Count) -> Size { start + min_frames - 1 }

const never_due = Int.max_value()

pub type Scanner {
  pub readonly seen: Int = 0,
  pub readonly above: Lanes = 0,
  rising: Lanes = 0,     // Those that are above, and haven't switched on.
  due: Int = never_due,  // No rising lane can switch on before this frame.
  pub readonly first_channel: Size,
  min_frames: Count,
  pub readonly since: List<Size>,  // The frame of each lane's last crossing.
}

pub fn Scanner.new(first_channel: Size, lanes: Size, min_frames: Count) -> Scanner {
  claim every group: Group {
    if group.tracks.size == lanes <= 16 and every k, track in group.tracks {
      not group.has(k) or track.plan.min_frames == min_frames
    } {
      result.follows(group)
    }
  }

  claim result.seen == 0 and result.first_channel == first_channel

  Scanner { first_channel, min_frames, since: List.filled(lanes, 0) }
}

// Takes the next frame only if it can't decide anything, and returns whether it did.
internal inline fn Scanner.skip(edit self, above: Lanes, group: ProofOnly<Group>) -> Bool {
  proved require @follows(group) and is_mask(group, @seen, above)
  claim @follows(group)
  claim if result {
    @seen == old @seen + 1 and @are_decisions([], group, old @seen)
  } else {
    identical(self, old self)
  }

  if above != @above or @seen >= @due { return false }

  @seen += 1
  true
}

// Takes the next frame, whatever it is.
internal inline fn Scanner.step(
  edit self,
  above: Lanes,
  edit events: List<Event>,
  group: ProofOnly<Group>,
) {
  proved require @follows(group) and is_mask(group, @seen, above) and events.is_empty()
  claim @seen == old @seen + 1 and @follows(group) and @are_decisions(events, group, old @seen)
  claim @keeps_others(old events, events)

  @cross(0, above, edit events, group)
  @pass(1, edit events, group)
}

// Notes that these lanes are above from a frame on, which is `ahead` frames after the next one.
//
// To take a run of frames, call this in order for each that differs from the one before it, and
// then call `pass`. Each channel's events are added in order.
internal inline fn Scanner.cross(
  edit self,
  ahead: Size,
  above: Lanes,
  edit events: List<Event>,
  group: ProofOnly<Group>,
) {
  proved require @is_in_run(group, @seen + ahead, events) and is_mask(group, @seen + ahead, above)
  claim @is_in_run(group, @seen + ahead + 1, events) and @above == above
  claim @keeps_others(old events, events)

  frame = @seen + ahead
  if @due < frame { @confirm(frame, edit events, group) }
  spec (before, earlier) = (self, events)
  each_lane(@on() & ~above, lane => {
    invariant in_order(events)
    invariant every event: Event {
      events.has(event) == (earlier.has(event) or before.is_ending(event, above, frame, lane))
    }

    span = Span { start: @since[lane], end: frame }
    events.push(Event { channel: @first_channel + lane, switch: :off(span), decided_at: frame })
  })

  each_lane(above ^ @above, lane => {
    invariant every k, since in @since {
      since
        == if k < lane and has_bit32(above, k) != has_bit32(@above, k) {
          frame
        } else {
          before.since[k]
        }
    }

    @since[lane] = frame
  })

  @rising = above & ~@on()
  @above = above

  // A lane that flickers makes this hard to predict, so it has no branch.
  @due = max(min(@due, confirming_frame(frame, @min_frames)), never_due * Int(@rising == 0))
  proof crossed(before, self, group, frame, earlier, events)
}

// Ends a run of `count` frames.
internal inline fn Scanner.pass(
  edit self,
  count: Size,
  edit events: List<Event>,
  group: ProofOnly<Group>,
) {
  proved require @is_in_run(group, @seen + count, events)
  claim @seen == old @seen + count and @follows(group) and @are_decisions(events, group, old @seen)
  claim @keeps_others(old events, events)

  end = @seen + count
  if @due < end { @confirm(end, edit events, group) }
  @seen = end
}

// Switches on the rising lanes that had lasted long enough before the frame `end`.
fn Scanner.confirm(edit self, end: Size, edit events: List<Event>, group: ProofOnly<Group>) {
  proved require @is_in_run(group, end, events)
  claim @is_in_run(group, end, events) and @due >= end
  claim @keeps_others(old events, events)

  spec (before, earlier) = (self, events)
  @due = never_due
  each_lane(@rising, lane => {
    invariant in_order(events) and @has_confirmed(before, end, lane)
    invariant every event: Event {
      events.has(event) == (earlier.has(event) or before.is_overdue(event, end, lane))
    }

    start = @since[lane]
    due = confirming_frame(start, @min_frames)
    if due < end {
      events.push(Event { channel: @first_channel + lane, switch: :on(start), decided_at: due })
      @rising ^= Lanes(1) << lane
    } else {
      @due = min(@due, due)
    }
  })

  proof confirmed(before, self, group, end, earlier, events)
}

// Returns the burst that's going on, up to the last frame that was seen.
pub fn Scanner.open_burst(self, lane: Size) -> Span? {
  claim every group: Group {
    if @follows(group) and group.has(lane) { is_open_burst(group.tracks[lane], @seen, result) }
  }

  start = @since[lane]
  if ((@on() >> lane) & 1) == 0 { return none }
  Span { start, end: @seen }
}

// Where a lane would take over from a scout that began at this scanner's frame `skipped`.
pub inline fn Scanner.seam(self, lane: Size, skipped: Size) -> Seam {
  Seam { skipped, now: @seen, since: @since[lane] }
}

// Carries on from where another scanner has got to with its lanes from `first_lane` on. That one
// began at this one's frame `start`.
pub fn Scanner.adopt(edit self, other: Scanner, first_lane: Size, start: Size) {
  claim @has_adopted(old self, other, first_lane, start)

  lanes = (Lanes(1) << @since.size) - 1
  for lane in 0..@since.size {
    @since[lane] = @seam(lane, start).true_start(other.since[first_lane + lane])
  }

  @above = (other.above >> first_lane) & lanes
  @rising = (other.rising >> first_lane) & lanes
  @seen = start + other.seen
  @due = @seen
}

inline fn Scanner.on(self) -> Lanes { @above & ~@rising }

// Visits the lanes from the lowest up.
inline fn each_lane(lanes: Lanes, visit: fn(Int)) {
  var left = lanes
  while left != 0 {
    invariant every k in 0..32 {
      has_bit32(left, k) == (has_bit32(lanes, k) and k >= left.trailing_zeros())
    }

    proof lowest_bit(left)
    visit(left.trailing_zeros())
    left &= left - 1
  }
}

// The rule. A muscle switches on at the frame that makes a stretch long enough, and off at the
// first frame after it.
pub spec fn is_due(track: Track, event: Event) -> Bool {
  at = event.decided_at
  match event.switch {
    :on(start) => at + 1 - start == track.plan.min_frames and track.rises_and_holds(start, at + 1)
    :off(span) =>
      span.end == at and not track.is_above(at) and track.is_long_stretch(span.start, at)
  }
}

// Whether `answer` is the long stretch that reaches `now`, or none if no stretch does.
pub spec fn is_open_burst(track: Track, now: Int, answer: Span?) -> Bool {
  if answer is some(span) {
    return span.end == now and track.is_long_stretch(span.start, now)
  }

  every start in 0..now { not track.is_long_stretch(start, now) }
}

// Each channel's events are in order, and so none is there twice.
pub spec fn in_order(events: [Event]) -> Bool {
  every j in 0..events.size {
    every i in 0..j {
      if events[i].channel == events[j].channel { events[i].decided_at < events[j].decided_at }
    }
  }
}

// Whether these are the lanes that are above their thresholds in a frame.
pub spec fn is_mask(group: Group, frame: Int, lanes: Lanes) -> Bool {
  opaque
  every k in 0..32 {
    has_bit32(lanes, k) == (group.has(k) and group.tracks[k].is_above(frame))
  }
}

pub spec fn Scanner.owns(self, event: Event) -> Bool {
  @first_channel <= event.channel < @first_channel + @since.size
}

// Whether the events on its channels are exactly those that were due from the frame `first` to now.
pub spec fn Scanner.are_decisions(self, events: [Event], group: Group, first: Int) -> Bool {
  opaque
  in_order(events) and every event: Event {
    lane = event.channel - @first_channel
    if @owns(event) {
      events.has(event)
        == (first <= event.decided_at < @seen
          and group.has(lane)
          and is_due(group.tracks[lane], event))
    }
  }
}

pub spec fn Scanner.keeps_others(self, earlier: [Event], events: [Event]) -> Bool {
  every event: Event { @owns(event) or events.has(event) == earlier.has(event) }
}

// Whether it has taken the group's frames up to `seen`, and has no run unfinished.
pub spec fn Scanner.follows(self, group: Group) -> Bool { @has_noted(group, @seen) }
