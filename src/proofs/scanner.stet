part of scanner

// Whether it knows the state of a lane whose frames up to `now` have been noted.
spec fn Scanner.knows(self, track: Track, lane: Int, now: Int) -> Bool {
  require 0 <= lane < @since.size

  start = @since[lane]
  deciding = start + @min_frames - 1
  track.plan.min_frames == @min_frames
    and (not track.is_above(now - 1) or start < now and track.rises_and_holds(start, now))
    and if has_bit32(@rising, lane) {
      deciding >= @due and deciding >= @seen
    } else {
      not track.is_above(now - 1) or deciding < now
    }
}

pub spec fn Scanner.has_noted(self, group: Group, now: Int) -> Bool {
  opaque

  claim if result {
    0 <= @seen <= now and @since.size == group.tracks.size <= 16 and is_mask(group, now - 1, @above)
  }

  0 <= @seen <= now
    and @since.size == group.tracks.size <= 16
    and is_mask(group, now - 1, @above)
    and (every k in 0..32 { has_bit32(@above, k) or not has_bit32(@rising, k) })
    and every k in 0..@since.size { not group.has(k) or @knows(group.tracks[k], k, now) }
}

// Whether this is the switching on of a rising lane below `lanes`, before the frame `end`.
spec fn Scanner.is_overdue(self, event: Event, end: Int, lanes: Int) -> Bool {
  lane = event.channel - @first_channel
  @owns(event)
    and lane < lanes
    and has_bit32(@rising, lane)
    and event.switch is :on(start)
    and start == @since[lane]
    and event.decided_at == start + @min_frames - 1
    and event.decided_at < end
}

// Whether this is the switching off, in this frame, of a lane below `lanes`.
spec fn Scanner.is_ending(self, event: Event, above: Lanes, frame: Int, lanes: Int) -> Bool {
  lane = event.channel - @first_channel
  @owns(event)
    and lane < lanes
    and has_bit32(@above, lane)
    and not has_bit32(@rising, lane)
    and not has_bit32(above, lane)
    and event.switch is :off(span)
    and span.start == @since[lane]
    and span.end == frame
    and event.decided_at == frame
}

// Whether it has noted a run's frames up to `now`, and added all their events but the overdue ones.
pub spec fn Scanner.is_in_run(self, group: Group, now: Int, events: [Event]) -> Bool {
  opaque

  claim if result { @has_noted(group, now) and in_order(events) }

  @has_noted(group, now) and in_order(events) and every event: Event {
    lane = event.channel - @first_channel
    if @owns(event) {
      events.has(event)
        == (@seen <= event.decided_at < now
          and group.has(lane)
          and is_due(group.tracks[lane], event)
          and not @is_overdue(event, now, 32))
    }
  }
}

spec fn Scanner.has_confirmed(self, before: Scanner, end: Int, lanes: Int) -> Bool {
  @due >= end and every k in 0..32 {
    deciding = (before.since.get(k) else 0) + before.min_frames - 1
    has_bit32(@rising, k) == (has_bit32(before.rising, k) and (k >= lanes or deciding >= end))
      and (k >= lanes or not has_bit32(@rising, k) or @due <= deciding)
  }
}

pub proof fn lowest_bit(lanes: Lanes) {
  require lanes != 0

  spec (lowest, rest) = (lanes.trailing_zeros(), lanes & (lanes -% 1))
  claim lowest < rest.trailing_zeros() <= 32 and has_bit32(lanes, lowest)
  claim every k in 0..32 { has_bit32(rest, k) == (has_bit32(lanes, k) and k != lowest) }
  claim every k in 0..32 {
    if has_bit32(rest, k) { k >= rest.trailing_zeros() }
  }
}

proof fn confirmed(
  before: Scanner,
  after: Scanner,
  group: Group,
  end: Int,
  earlier: [Event],
  events: [Event],
) {
  require before.is_in_run(group, end, earlier), in_order(events)
  require identical(after, Scanner { ..before, rising: after.rising, due: after.due })
  require after.has_confirmed(before, end, 32)
  require every event: Event {
    events.has(event) == (earlier.has(event) or before.is_overdue(event, end, 32))
  }

  claim after.is_in_run(group, end, events)
}

proof fn crossed(
  before: Scanner,
  after: Scanner,
  group: Group,
  frame: Int,
  earlier: [Event],
  events: [Event],
) {
  require before.is_in_run(group, frame, earlier), before.due >= frame, in_order(events)
  require is_mask(group, frame, after.above)
  require after.seen == before.seen, after.first_channel == before.first_channel
  require after.min_frames == before.min_frames, after.since.size == before.since.size
  require every k, since in after.since {
    since
      == if has_bit32(after.above, k) != has_bit32(before.above, k) {
        frame
      } else {
        before.since[k]
      }
  }

  require every k in 0..32 {
    has_bit32(after.rising, k)
      == (has_bit32(after.above, k)
        and (has_bit32(before.rising, k) or not has_bit32(before.above, k)))
  }

  require after.rising == 0 or after.due <= min(before.due, frame + before.min_frames - 1)
  require every event: Event {
    events.has(event) == (earlier.has(event) or before.is_ending(event, after.above, frame, 32))
  }

  claim after.is_in_run(group, frame + 1, events)
}

pub proof fn masks_are_unique(group: Group, frame: Int, first: Lanes, second: Lanes) {
  require is_mask(group, frame, first), is_mask(group, frame, second)
  claim first == second
}

pub spec fn Scanner.has_adopted(
  self,
  before: Scanner,
  other: Scanner,
  first_lane: Size,
  start: Size,
) -> Bool {
  opaque

  claim if result {
    @seen == start + other.seen and @first_channel == before.first_channel
  }

  @seen == start + other.seen
    and @due == @seen
    and @min_frames == before.min_frames
    and @first_channel == before.first_channel
    and @since.size == before.since.size
    and (every k, since in @since {
      since == before.seam(k, start).start_of(other.since.get(first_lane + k) else 0)
    })
    and every k in 0..32 {
      has_bit32(@above, k) == (k < @since.size and has_bit32(other.above, first_lane + k))
        and has_bit32(@rising, k) == (k < @since.size and has_bit32(other.rising, first_lane + k))
    }
}

pub proof fn adopted(
  before: Scanner,
  after: Scanner,
  other: Scanner,
  group: Group,
  wide: Group,
  first_lane: Size,
  start: Size,
) {
  require after.has_adopted(before, other, first_lane, start)
  require before.follows(group), other.follows(wide), group.is_whole()
  require every k, track in group.tracks {
    wide.has(first_lane + k)
      and identical(wide.tracks[first_lane + k], track.skipping(start))
      and track.is_matched(start, before.seen, after.seen)
  }

  claim after.follows(group)

  prove every k, track in group.tracks {
    after.knows(track, k, after.seen)
      and has_bit32(after.above, k) == track.is_above(after.seen - 1)
  } by {
    scout = track.skipping(start)
    if scout.is_above(other.seen - 1) {
      stretch_crosses(
        before.seam(k, start),
        track,
        after.seen,
        other.since[first_lane + k],
        other.seen,
      )
    }
  }
}
