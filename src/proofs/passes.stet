part of passes

// Whether these bound each lane's samples from the cue up to `end`, unless its signal has a NaN.
spec fn are_bounds<w>(cue: Cue, end: Int, lowest: Row<w>, highest: Row<w>) -> Bool {
  opaque

  claim if end <= cue.frame { result }

  every k in 0..w {
    not cue.group.has(k) or has_nan(cue.group.tracks[k].signal) or every frame in cue.frame..end {
      lowest[k] <= cue.group.tracks[k].sample(frame) <= highest[k]
    }
  }
}

spec fn are_widened<w>(
  row: Row<w>,
  lowest: Row<w>,
  highest: Row<w>,
  lower: Row<w>,
  higher: Row<w>,
) -> Bool {
  opaque

  every k in 0..w {
    identical(lower[k], if lowest[k] < row[k] { lowest[k] } else { row[k] })
      and identical(higher[k], if highest[k] > row[k] { highest[k] } else { row[k] })
  }
}

proof fn bounds_widen<w>(
  cue: Cue,
  frame: Int,
  row: Row<w>,
  lowest: Row<w>,
  highest: Row<w>,
  lower: Row<w>,
  higher: Row<w>,
) {
  require are_bounds(cue, frame, lowest, highest), cue.group.is_input(frame, row)
  require are_widened(row, lowest, highest, lower, higher)
  claim are_bounds(cue, frame + 1, lower, higher)
}

spec fn are_tame<w>(lowest: Row<w>, highest: Row<w>, low: F32, high: F32) -> Bool {
  opaque

  every k in 0..w {
    low < lowest[k] and highest[k] < high and is_valid(lowest[k]) and is_valid(highest[k])
  }
}

proof fn bounds_are_enough<w>(
  cue: Cue,
  end: Int,
  lowest: Row<w>,
  highest: Row<w>,
  low: F32,
  high: F32,
) {
  require are_bounds(cue, end, lowest, highest), cue.group.tracks.size <= w
  claim if are_tame(lowest, highest, low, high) {
    every k, track in cue.group.tracks {
      not cue.group.has(k) or is_tame(track, cue.frame, end, low, high)
    }
  }
}

// Whether each lane is as a filter would be that had taken the frames that its track skips.
pub spec fn resumes<w>(state: HighPass<w>, source: Group) -> Bool {
  every k in 0..w {
    not source.has(k) or identical(state.lane(k), source.tracks[k].true_memory(0))
  }
}

// The same, `frame` frames later.
spec fn has_resumed<w>(running: Running<w>, source: Group, frame: Int) -> Bool {
  opaque

  every k in 0..w {
    running.has_slope(k)
      and (not source.has(k) or identical(running.lane(k), source.tracks[k].true_memory(frame)))
  }
}

pub spec fn is_refiltered(source: Group, frame: Int, row: [F32]) -> Bool {
  opaque

  every k, value in row {
    not source.has(k) or identical(value, source.tracks[k].true_memory(frame + 1).output)
  }
}

proof fn refilters<w>(
  source: Group,
  frame: Int,
  weights: Weights<w>,
  input: Row<w>,
  before: Running<w>,
  after: Running<w>,
  output: Row<w>,
) {
  require has_resumed(before, source, frame), weights.suit(source), source.is_input(frame, input)
  require before.leads_to(weights, input, after, output)
  claim has_resumed(after, source, frame + 1) and is_refiltered(source, frame, output)
}
