// The rule for a burst: an unbroken stretch of frames above the threshold that's long enough.
//
// A scanner applies it to every lane of a group. It only has work to do where a lane crosses its
// threshold, or has just been above it for long enough.
import ./plan { Count }
import ./rows { Lanes }
import ./spans { Span }

pub type Switch =
  | on(start: Size)  // The stretch that began at this frame has now lasted long enough.
  | off(Span)        // The frame at the span's `end` wasn't above the threshold.

// A muscle switched on or off. No frame after `decided_at` had any part in deciding so.
pub data Event { channel: Size, switch: Switch, decided_at: Size }

// The frame that shows a stretch to be a burst.
pub fn confirming_frame(start: Size, min_frames: Count) -> Size { start + min_frames - 1 }

const never_due = Int.max_value()

pub type Scanner {
  pub readonly seen: Int = 0,
  pub readonly above: Lanes = 0,
  rising: Lanes = 0,     // Those that are above, and haven't switched on.
  due: Int = never_due,  // No rising lane can switch on before this frame.
  first_channel: Size,
  min_frames: Count,
  since: List<Size>,  // The frame of each lane's last crossing.
}

pub fn Scanner.new(first_channel: Size, lanes: Size, min_frames: Count) -> Scanner {
  Scanner { first_channel, min_frames, since: List.filled(lanes, 0) }
}

// Takes the next frame only if it can't decide anything, and returns whether it did.
pub inline fn Scanner.skip(edit self, above: Lanes) -> Bool {
  if above != @above or @seen >= @due { return false }

  @seen += 1
  true
}

// Takes the next frame, whatever it is.
pub inline fn Scanner.step(edit self, above: Lanes, edit events: List<Event>) {
  @cross(0, above, edit events)
  @pass(1, edit events)
}

// Notes that these lanes are above from a frame on, which is `ahead` frames after the next one.
//
// To take a run of frames, call this in order for each that differs from the one before it, and
// then call `pass`. Each channel's events are added in order.
pub inline fn Scanner.cross(edit self, ahead: Size, above: Lanes, edit events: List<Event>) {
  frame = @seen + ahead
  if @due < frame { @confirm(frame, edit events) }
  each_lane(@on() & ~above, lane => {
    span = Span { start: @since[lane], end: frame }
    events.push(Event { channel: @first_channel + lane, switch: :off(span), decided_at: frame })
  })

  each_lane(above ^ @above, lane => { @since[lane] = frame })
  @rising = above & ~@on()
  @above = above

  // A lane that flickers makes this hard to predict, so it has no branch.
  @due = max(min(@due, confirming_frame(frame, @min_frames)), never_due * Int(@rising == 0))
}

// Ends a run of `count` frames.
pub inline fn Scanner.pass(edit self, count: Size, edit events: List<Event>) {
  @seen += count
  if @due < @seen { @confirm(@seen, edit events) }
}

// Switches on the rising lanes that had lasted long enough before the frame `end`.
fn Scanner.confirm(edit self, end: Size, edit events: List<Event>) {
  @due = never_due
  each_lane(@rising, lane => {
    start = @since[lane]
    due = confirming_frame(start, @min_frames)
    if due < end {
      events.push(Event { channel: @first_channel + lane, switch: :on(start), decided_at: due })
      @rising ^= Lanes(1) << lane
    } else {
      @due = min(@due, due)
    }
  })
}

// Returns the burst that's going on, up to the last frame that was seen.
pub fn Scanner.open_burst(self, lane: Size) -> Span? {
  start = @since[lane]
  if ((@on() >> lane) & 1) == 0 { return none }
  Span { start, end: @seen }
}

// Carries on from where another scanner has got to with its lanes from `first_lane` on. That one
// began at this one's frame `start`.
pub fn Scanner.adopt(edit self, other: Scanner, first_lane: Size, start: Size) {
  lanes = (Lanes(1) << @since.size) - 1
  for lane, edit since in @since { since = start + other.since[first_lane + lane] }
  @above = (other.above >> first_lane) & lanes
  @rising = (other.rising >> first_lane) & lanes
  @seen = start + other.seen
  @due = @seen
}

inline fn Scanner.on(self) -> Lanes { @above & ~@rising }

inline fn each_lane(take lanes: Lanes, visit: fn(Size)) {
  while lanes != 0 {
    visit(lanes.trailing_zeros())
    lanes &= lanes - 1
  }
}
