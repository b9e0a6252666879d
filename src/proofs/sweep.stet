part of sweep

pub spec fn spaced(first: Int, spacing: Int, count: Int) -> [Int] {
  range_list(0, count).map(part => first + part * spacing)
}

spec fn Sweep.can_take<w, n>(self, tape: Tape<n>, blocks: Blocks<n>, steps: [Int]) -> Bool {
  @has_swept(@follower.group, @follower.scanner.seen)
    and tape.is_valid()
    and steps.size * n == w
    and tape.is_met(@follower.cue(), steps)
    and tape.has_blocks(blocks, steps)
}

// Whether a lane has its earlier bursts, and then those that the first `done` events end.
spec fn has_collected(
  spans: [Span],
  earlier: [Span],
  events: [Event],
  done: Int,
  lane: Int,
  since: Int,
) -> Bool {
  0 <= done <= events.size
    and (every j in 0..spans.size {
      every i in 0..j { spans[i].end < spans[j].end }
    })
    and (every span in spans {
      every i in done..events.size {
        events[i].channel != lane or span.end < max(since, events[i].decided_at)
      }
    })
    and every span: Span {
      spans.has(span)
        == (earlier.has(span)
          or any i in 0..done { events[i].channel == lane and events[i].switch == :off(span) })
    }
}

proof fn collected(
  spans: [Span],
  earlier: [Span],
  events: [Event],
  scanner: Scanner,
  since: Cue,
  lane: Size,
) {
  require since.group.has(lane),
    scanner.follows(since.group),
    scanner.first_channel == 0,
    since.frame <= scanner.seen
  require scanner.are_decisions(events, since.group, since.frame)
  require lists_ended(earlier, since.group.tracks[lane], since.frame)
  require has_collected(spans, earlier, events, events.size, lane, since.frame)
  claim lists_ended(spans, since.group.tracks[lane], scanner.seen)

  track = since.group.tracks[lane]
  prove every span: Span {
    spans.has(span)
      == (span.end < scanner.seen and track.is_burst(span.start, span.end, scanner.seen))
  } by {
    ending = Event { channel: lane, switch: :off(span), decided_at: span.end }
    prove events.has(ending) == (since.frame <= span.end < scanner.seen and is_due(track, ending))
  }

  bursts_are_apart(spans, track, scanner.seen)
}

proof fn bursts_are_apart(spans: [Span], track: Track, frames: Int) {
  require every span in spans { track.is_burst(span.start, span.end, frames) }
  require every j in 0..spans.size {
    every i in 0..j { spans[i].end < spans[j].end }
  }

  claim are_apart(spans)
}

// Whether a lane has its earlier bursts, and then those that it needs of the scout's first `done`.
spec fn has_joined(spans: [Span], earlier: [Span], scouted: [Span], done: Int, seam: Seam) -> Bool {
  0 <= done <= scouted.size
    and (every j in 0..spans.size {
      every i in 0..j { spans[i].end < spans[j].end }
    })
    and (every span in spans {
      every i in done..scouted.size { span.end < max(seam.now, seam.skipped + scouted[i].end) }
    })
    and every span: Span {
      spans.has(span)
        == (earlier.has(span)
          or span.end >= seam.now and any i in 0..done {
            span.start == seam.start_of(scouted[i].start)
              and span.end == seam.skipped + scouted[i].end
          })
    }
}

proof fn joined(
  spans: [Span],
  earlier: [Span],
  scouted: [Span],
  seam: Seam,
  track: Track,
  end: Int,
) {
  require lists_ended(earlier, track, seam.now), seam.fits(track, end)
  require lists_ended(scouted, track.skipping(seam.skipped), end - seam.skipped)
  require has_joined(spans, earlier, scouted, scouted.size, seam)
  claim lists_ended(spans, track, end)

  prove every span: Span {
    spans.has(span) == (span.end < end and track.is_burst(span.start, span.end, end))
  } by {
    scout_sees(span, scouted, seam, track, end)
  }
}

// From the seam on, a true burst ends wherever one of the scout's does, and nowhere else.
proof fn scout_sees(span: Span, scouted: [Span], seam: Seam, track: Track, end: Int) {
  require seam.fits(track, end),
    lists_ended(scouted, track.skipping(seam.skipped), end - seam.skipped)
  claim if span.end >= seam.now {
    (span.end < end and track.is_burst(span.start, span.end, end)) == any seen in scouted {
      span.start == seam.start_of(seen.start) and span.end == seam.skipped + seen.end
    }
  }

  if span.end < seam.now { return }
  scout = track.skipping(seam.skipped)
  own_end = span.end - seam.skipped
  own_start = scout.stretch_start(own_end)

  // The scout's stretch that ends there is the true one, once its start is corrected.
  if span.end < end and own_start < own_end {
    stretch_crosses(seam, track, end, own_start, own_end)
  }
}

proof fn ends_with_open_burst(spans: [Span], open: Span?, track: Track, now: Int) {
  spec all = if open is some(span) { spans + [span] } else { spans }

  require lists_ended(spans, track, now), is_open_burst(track, now, open)

  claim track.has_bursts(all, now)
}
