part of tape

// Whether each part of a wide group is a narrow one, and has skipped to the start that's given.
pub spec fn has_parts(wide: Group, narrow: Group, n: Int, starts: [Int]) -> Bool {
  every part, start in starts { wide.has_part(narrow, part * n, n, start) }
}

pub spec fn spread<w, n>(narrow: Group, starts: [Int]) -> Group {
  opaque

  claim result.tracks.size == w
  claim if starts.size * n == w
      and narrow.is_whole()
      and every start in starts { 0 <= start <= 1 << 56 } {
    has_parts(result, narrow, n, starts)
  }

  // This only fills a lane that isn't used, so any numbers would do.
  blank = Track {
    plan: Plan { channels: 1, cutoff: 0.0, window: 1, min_frames: 1, settling: 1 },
    limit: 0.0,
    signal: [],
  }

  Group {
    tracks: range_list(0, w).map(lane => {
      (narrow.tracks.get(lane % n) else blank).skipping(Size.of(starts.get(lane / n) else 0) else 0)
    }),
    is_used: range_list(0, w).map(lane => narrow.has(lane % n)),
  }
}

// Whether each part of a wide group has come to its block, and those are all of one size.
pub spec fn Tape.is_met(self, cue: Cue, steps: [Int]) -> Bool {
  every part, step in steps {
    0 <= step < @steps()
      and @size_at(step) == @size_at(steps[0])
      and cue.group.has_part(@group, part * n, n, @taken(step) - cue.frame)
  }
}

pub spec fn Tape.size_at(self, step: Int) -> Int { @taken(step + 1) - @taken(step) }

pub spec fn Tape.start_at(self, step: Int) -> Int {
  if @forward is none { @taken(step) } else { @frames - @taken(step + 1) }
}

pub proof fn block_is_placed<n>(tape: Tape<n>, step: Int) {
  require 0 <= step < tape.steps()

  spec block = tape.block_at(step)
  claim tape.start_at(step) == tape.edge(block)
    and tape.start_at(step) + tape.size_at(step) == tape.edge(block + 1)
  claim (tape.taken(step) == 0) == (step == 0)
  claim 0 <= tape.edge(block) < tape.edge(block + 1) <= tape.frames
}

// Whether these samples begin with the rows of a step's block.
pub spec fn Tape.is_block(self, samples: [F32], step: Int) -> Bool {
  Cue { group: @recorded, frame: @start_at(step) }.is_packet(
    samples,
    @size_at(step) * @channels,
    @channels,
  )
}

pub proof fn block_is_packet<n>(tape: Tape<n>, step: Int, samples: [F32]) {
  spec offset = tape.start_at(step) * tape.channels

  require tape.is_valid(), 0 <= step < tape.steps()
  require every at in offset..tape.samples.size {
    identical(samples.get(at - offset), tape.samples.get(at))
  }

  claim tape.is_block(samples, step)

  cue = Cue { group: tape.recorded, frame: tape.start_at(step) }
  prove every at in 0..tape.size_at(step) * tape.channels {
    if at % tape.channels == 0 {
      cue.group.is_row(cue.frame_at(at, tape.channels), samples, at)
    }
  } by {
    rows_shift(tape.start_at(step), at, tape.channels)
    prove tape.recorded.is_row((offset + at) / tape.channels, tape.samples, offset + at)
  }
}

proof fn rows_shift(rows: Int, at: Int, step: Int) {
  require rows >= 0, at >= 0, step >= 1
  claim (rows * step + at) / step == rows + at / step and (rows * step + at) % step == at % step
}

// Whether these are the blocks at the steps.
pub spec fn Tape.has_blocks(self, blocks: Blocks<n>, steps: [Int]) -> Bool {
  opaque

  blocks.channels == @channels and steps.size <= 4 and every part, step in steps {
    blocks.size == @size_at(step) * @channels and @is_block(blocks.part(part), step)
  }
}

pub proof fn blocks_hold<n>(tape: Tape<n>, blocks: Blocks<n>, steps: [Int], cue: Cue) {
  require tape.has_blocks(blocks, steps), cue.frame >= 0, cue.group.tracks.size <= steps.size * n
  require every part, step in steps {
    cue.group.has_part(tape.recorded, part * n, n, tape.start_at(step) - cue.frame)
  }

  claim blocks.hold(cue)

  prove every lane, track in cue.group.tracks {
    if cue.group.has(lane) {
      every at in 0..blocks.size {
        at % blocks.channels != 0
          or identical(
            blocks.sample(at, lane),
            some(track.sample(cue.frame_at(at, blocks.channels))),
          )
      }
    }
  } by {
    prove tape.is_block(blocks.part(lane / n), steps[lane / n])
  }
}

// The recorded signals, from the start of each part's block.
pub spec fn source_of<w, n>(tape: Tape<n>, steps: [Int]) -> Group {
  spread<w, n>(tape.recorded, steps.map(step => tape.start_at(step)))
}

// Whether one group's next `count` samples are the other's filtered values, in reverse.
pub spec fn is_source(source: Group, cue: Cue, count: Int) -> Bool {
  every lane in 0..16 {
    source.has(lane) == cue.group.has(lane)
      and (not source.has(lane)
        or identical(source.tracks[lane].plan, cue.group.tracks[lane].plan)
          and every i in 0..count {
            identical(
              cue.group.tracks[lane].sample(cue.frame + i),
              source.tracks[lane].true_memory(count - i).output,
            )
          })
  }
}

pub proof fn source_is_right<w, n>(tape: Tape<n>, steps: [Int], cue: Cue) {
  spec source = source_of<w, n>(tape, steps)

  require tape.is_valid(), tape.forward is not none, tape.is_met(cue, steps)
  require steps.size * n == w, w > 0, cue.group.tracks.size <= w

  claim every part, step in steps {
    source.has_part(tape.recorded, part * n, n, tape.start_at(step))
  }

  claim is_source(source, cue, tape.size_at(steps[0]))

  prove every step in steps { 0 <= tape.start_at(step) <= tape.frames }
  prove every part, step in steps {
    source.has_part(tape.recorded, part * n, n, tape.start_at(step))
  }

  prove every lane in 0..w {
    (step, k) = (steps[lane / n], lane % n)
    source.has(lane) == tape.group.has(k)
      and cue.group.has(lane) == tape.group.has(k)
      and (not source.has(lane)
        or identical(source.tracks[lane].skipping(0), tape.recorded.tracks[k])
          and source.tracks[lane].skipped == tape.start_at(step)
          and identical(cue.group.tracks[lane].skipping(0), tape.group.tracks[k])
          and cue.group.tracks[lane].skipped == tape.taken(step) - cue.frame)
  }
}

pub proof fn tame_part<n>(tape: Tape<n>, cue: Cue, steps: [Int], part: Int, extremes: [Span]) {
  require tape.is_valid(), tape.forward is none, tape.is_met(cue, steps), 0 <= part < steps.size
  require every lane, track in cue.group.tracks {
    not cue.group.has(lane)
      or is_tame(track, cue.frame, cue.frame + tape.size_at(steps[0]), tape.low, tape.high)
  }

  claim tape.is_noted(steps[part], extremes)

  step = steps[part]
  prove every k, track in tape.group.tracks {
    is_tame(track, tape.edge(step), tape.edge(step + 1), tape.low, tape.high)
  } by {
    own = cue.group.tracks[part * n + k]
    prove every frame in tape.edge(step)..tape.edge(step + 1) {
      identical(track.sample(frame), own.sample(frame - own.skipped))
    }
  }
}

pub proof fn state_is_true<n>(tape: Tape<n>, step: Int, source: Group, lane: Int) {
  require tape.is_valid(), 0 <= step < tape.steps(), source.has(lane)
  require source.has_part(tape.recorded, lane / n * n, n, tape.start_at(step))
  claim if tape.forward is some(states) {
    states.get(tape.block_at(step)) is some(state)
      and identical(state.lane(lane % n), source.tracks[lane].true_memory(0))
  }
}
