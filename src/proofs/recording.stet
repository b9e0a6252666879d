part of recording

// Whether the channels from `first` on have frames, and fill at most `n` lanes of their group.
spec fn Search.can_sweep(self, samples: [F32], first: Int, n: Int) -> Bool {
  (n == 4 or n == 8 or n == 16)
    and 0 <= first < @plan.channels
    and min(max_lanes, @plan.channels - first) <= n
    and samples.size / @plan.channels > 0
    and samples.size % @plan.channels == 0
    and @live_limits.size == @plan.channels
    and (@hindsight_limits?.size else @plan.channels) == @plan.channels
}

spec fn is_tape_of<n>(tape: Tape<n>, search: Search, samples: [F32], first: Int) -> Bool {
  search.can_sweep(samples, first, n)
    and tape.forward is none
    and identical(tape.recorded, group_of(search.live_tracks(samples), first))
    and identical(tape.group, tape.recorded)
    and tape.frames == samples.size / search.plan.channels
}

proof fn forward_is_task<n>(search: Search, samples: [F32], group: Size, tape: Tape<n>) {
  spec (plan, first) = (search.plan, group * max_lanes)

  require is_tape_of(tape, search, samples, first),
    first <= samples.size,
    identical(tape.samples, samples[first..])
  require tape.channels == plan.channels, tape.block_frames % plan.window == 0

  claim is_task(plan, of_group(search.live_limits, group), tape)

  prove tape.frames * tape.channels == samples.size
  prove every at in 0..samples.size {
    at % tape.channels != 0 or tape.recorded.is_row(at / tape.channels, tape.samples, at)
  } by {
    row_of_signals(samples, plan.channels, at)
  }

  prove tape.holds_recorded() and tape.group.is_whole()
}

proof fn backward_is_task<n>(
  search: Search,
  samples: [F32],
  group: Size,
  limits: [F32],
  tape: Tape<n>,
  reversed: Tape<n>,
) {
  spec first = group * max_lanes

  require is_tape_of(tape, search, samples, first),
    tape.is_valid(),
    tape.block_frames % search.plan.window == 0
  require search.hindsight_limits is some(given) and identical(given, limits),
    limits.size == search.plan.channels
  require identical(reversed, Tape {
    ..tape,
    forward: reversed.forward,
    group: group_of(search.hindsight_tracks(samples), first),
  })

  require reversed.forward is some(states)
    and states.size == tape.steps()
    and are_true(tape, states, tape.steps())

  claim is_task(search.plan, of_group(limits, group), reversed)

  prove every step in 0..tape.steps() { tape.taken(step) == tape.edge(step) } by {
    block_is_placed(tape, step)
  }

  prove reversed.holds_recorded() and reversed.group.is_whole()
  prove every k, track in reversed.group.tracks {
    track.is_reverse_of(tape.recorded.tracks[k], tape.frames)
  }
}

proof fn blocks_cover_frames<n>(
  search: Search,
  samples: [F32],
  first: Int,
  tape: Tape<n>,
  noted: [Span],
  extremes: [Span],
) {
  require is_tape_of(tape, search, samples, first),
    identical(tape.low, search.low),
    identical(tape.high, search.high)
  require every step in 0..tape.steps() { tape.is_noted(step, noted) }
  require every span in noted { extremes.has(span) }
  claim every channel in first..first + tape.group.tracks.size {
    search.has_extremes(samples, channel, extremes)
  }

  if has_nan(samples) { return }
  prove every track in tape.group.tracks { not has_nan(track.signal) }
  prove every channel in first..first + tape.group.tracks.size {
    every frame, sample in signal_of(samples, search.plan.channels, channel) {
      tape.low < sample < tape.high and is_valid(sample) or any span in noted { span.covers(frame) }
    }
  } by {
    step = frame / tape.block_frames
    prove tape.is_noted(step, noted)
    prove identical(tape.group.tracks[channel - first].sample(frame), sample)
  }
}

spec fn are_valid_in(samples: [F32], channels: Count, spans: [Span]) -> Bool {
  every span in spans {
    every at in span.start * channels..min(span.end * channels, samples.size) {
      is_valid(samples[at])
    }
  }
}

proof fn extremes_hold_the_invalid(search: Search, samples: [F32], extremes: [Span]) {
  spec channels = search.plan.channels

  require samples.size % channels == 0,
    every channel in 0..channels { search.has_extremes(samples, channel, extremes) }

  claim has_nan(samples)
    or are_valid_in(samples, channels, extremes) == is_recording(samples, channels)

  if has_nan(samples) or not are_valid_in(samples, channels, extremes) { return }
  prove every at, sample in samples { is_valid(sample) } by {
    prove identical(signal_of(samples, channels, at % channels)[at / channels], sample)
  }
}

// Whether `burst` is `span` turned around and cut to the recording, and is still long enough.
spec fn is_mirror(burst: Span, span: Span, plan: Plan, frames: Int) -> Bool {
  rows = frames + 1 + plan.window / 2
  burst.start == rows - span.end
    and burst.end == min(rows - span.start, frames)
    and burst.end - burst.start >= plan.min_frames
}

// Whether these are the mirrors of the spans from `first` on.
spec fn are_mirrors(bursts: [Span], spans: [Span], first: Int, plan: Plan, frames: Int) -> Bool {
  0 <= first and (not are_apart(spans) or are_apart(bursts)) and every burst: Span {
    bursts.has(burst) == any i in first..spans.size { is_mirror(burst, spans[i], plan, frames) }
  }
}

proof fn mirrors_are_bursts(track: Track, spans: [Span], bursts: [Span]) {
  spec frames = track.signal.size

  require track.has_bursts(spans, frames + 1 + track.plan.window / 2),
    are_mirrors(bursts, spans, 0, track.plan, frames)
  require frames + 1 + track.plan.window / 2 <= 1 << 56

  claim track.had_bursts(bursts)

  prove every burst: Span { bursts.has(burst) == track.was_burst(burst) } by {
    mirror_is_burst(track, spans, burst)
  }
}

proof fn mirror_is_burst(track: Track, spans: [Span], burst: Span) {
  spec frames = track.signal.size
  spec rows = frames + 1 + track.plan.window / 2

  require track.has_bursts(spans, rows), rows <= 1 << 56

  claim track.was_burst(burst) == any span in spans { is_mirror(burst, span, track.plan, frames) }

  prove every span in spans { track.is_burst(span.start, span.end, rows) }
  if track.was_burst(burst) {
    end = rows - burst.start
    start = track.stretch_start(end)
    prove track.was_above(burst.end - 1)
    prove every frame in rows - burst.end..end { track.is_above(frame) } by {
      prove track.was_above(rows - 1 - frame)
    }

    prove start <= rows - burst.end
    span = Span { start, end }
    prove spans.has(span) and is_mirror(burst, span, track.plan, frames)
  }
}

pub proof fn extremes_hold_the_clipped(
  search: Search,
  samples: [F32],
  channel: Int,
  extremes: [Span],
) {
  spec channels = search.plan.channels

  require samples.size % channels == 0,
    0 <= channel < channels,
    search.has_extremes(samples, channel, extremes)

  claim has_nan(samples) or every frame: Size {
    if reaches(samples, frame * channels + channel, search.low, search.high) {
      any span in extremes { span.covers(frame) }
    }
  }
}
