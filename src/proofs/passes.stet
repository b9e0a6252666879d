part of passes

// Whether each lane is as a filter would be that had taken the frames that its track skips.
pub spec fn resumes<w>(state: HighPass<w>, source: Group) -> Bool {
  every k in 0..w {
    not source.has(k) or identical(state.lane(k), source.tracks[k].true_memory(0))
  }
}

// The same, `frame` frames later.
spec fn has_resumed<w>(running: Running<w>, source: Group, frame: Int) -> Bool {
  opaque

  every k in 0..w {
    running.has_slope(k)
      and (not source.has(k) or identical(running.lane(k), source.tracks[k].true_memory(frame)))
  }
}

pub spec fn is_refiltered(source: Group, frame: Int, row: [F32]) -> Bool {
  opaque

  every k, value in row {
    not source.has(k) or identical(value, source.tracks[k].true_memory(frame + 1).output)
  }
}

proof fn refilters<w>(
  source: Group,
  frame: Int,
  weights: Weights<w>,
  input: Row<w>,
  before: Running<w>,
  after: Running<w>,
  output: Row<w>,
) {
  require has_resumed(before, source, frame), weights.suit(source), source.is_input(frame, input)
  require before.leads_to(weights, input, after, output)
  claim has_resumed(after, source, frame + 1) and is_refiltered(source, frame, output)
}
