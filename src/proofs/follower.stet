part of follower

// Whether the same lanes are above in all these frames.
spec fn is_steady(group: Group, start: Int, end: Int, lanes: Lanes) -> Bool {
  every frame in start..end { is_mask(group, frame, lanes) }
}

// Whether the stages are before this frame, or else have found that lanes cross in it.
spec fn Follower.has_reached(self, frame: Int, above: Lanes) -> Bool {
  if above == @scanner.above { return @stages.follow(@group, frame) }
  @stages.follow(@group, frame + 1) and is_mask(@group, frame, above)
}

proof fn row_of_packet(cue: Cue, samples: [F32], end: Int, step: Count, at: Int, row: [F32]) {
  require cue.is_packet(samples, end, step), 0 <= at < end, at % step == 0
  require every k, value in row { identical(value, samples.get(at + k) else 0.0) }
  claim cue.group.is_input(cue.frame_at(at, step), row)
}

// Frames in which no lane crosses need no work.
proof fn stays_steady(scanner: Scanner, group: Group, start: Int, end: Int, events: [Event]) {
  require start <= end, scanner.is_in_run(group, start, events)
  require is_steady(group, start, end, scanner.above)
  decreases end - start
  claim scanner.is_in_run(group, end, events)

  if start < end { stays_steady(scanner, group, start, end - 1, events) }
}

proof fn stays_valid<n>(follower: Follower<n>, longer: Group) {
  spec (group, now) = (follower.group, follower.scanner.seen)

  require follower.is_valid(), longer.continues(group, now)

  claim longer.has_limits(follower.limits) and follower.stages.is_ready(longer, now)
  claim follower.scanner.follows(longer)

  prove every k in 0..n {
    if group.has(k) {
      (track, later) = (group.tracks[k], longer.tracks[k])
      follower.stages.window.lane(k).follows(later, now)
        and (now == 0 or identical(track.memory(now), later.memory(now)))
        and every frame in 0..now { track.is_above(frame) == later.is_above(frame) }
    }
  } by {
    past_is_fixed(group.tracks[k], longer.tracks[k], now)
    lap_carries_over(follower.stages.window.lane(k), group.tracks[k], longer.tracks[k], now)
  }
}

// Whether these are the lanes that are above in the frame before the cue, and in `count` more.
spec fn are_masks(cue: Cue, above: [Lanes], count: Int) -> Bool {
  opaque

  0 <= count < above.size
    and every i in 0..count + 1 { is_mask(cue.group, cue.frame + i - 1, above[i]) }
}

spec fn Follower.has_scanned(self, cue: Cue, count: Int, events: [Event]) -> Bool {
  identical(@cue(), cue)
    and @scanner.is_in_run(@group, cue.frame + count, events)
    and @scanner.keeps_others([], events)
}

proof fn lane_carries_over(scout: Follower<16>, lane: Int, track: Track, start: Size, now: Int) {
  spec end = start + scout.scanner.seen

  require scout.is_valid(), track.is_matched(start, now, end)
  require scout.group.has(lane), identical(scout.group.tracks[lane], track.skipping(start))

  claim lane < 16 and identical(scout.stages.high_pass.lane(lane), track.memory(end))
  claim scout.stages.window.lane(lane).follows(track, end)

  lap_carries_over(scout.stages.window.lane(lane), track.skipping(start), track, scout.scanner.seen)
}
