// The loops that take a sweep's blocks through its stages.

part proofs/passes

import ./blocks { Blocks, row_of_blocks }
import ./filter { HighPass, Running, Weights }
import ./follower { Follower, Notes, lookahead }
import ./model { Cue, Group, Track, rows_follow }
import ./rows { Row, lanes_above }
import ./samples { has_nan, invalid_lanes, is_valid }

// Returns whether every sample was valid, and strictly between `low` and `high`.
pub simd fn forward<w, n>(
  edit follower: Follower<w>,
  blocks: Blocks<n>,
  low: F32,
  high: F32,
  edit notes: Notes,
) -> Bool {
  spec cue = (old follower).cue()
  spec count = blocks.size / blocks.channels

  proved require follower.is_valid() and notes.events.is_empty()
  proved require blocks.hold(cue) and blocks.size > 0 and blocks.size % blocks.channels == 0
  claim has_passed(old follower, follower, count, notes)
  claim if result {
    every lane, track in cue.group.tracks {
      not cue.group.has(lane) or is_tame(track, cue.frame, cue.frame + count, low, high)
    }
  }

  trimmed = blocks.trimmed()
  var lowest = [F32.infinity(); w], highest = [-F32.infinity(); w]
  noted = follower.note_rows(trimmed.size, trimmed.channels, edit notes, at => {
    invariant are_bounds(cue, cue.frame_at(at, trimmed.channels), lowest, highest)

    trimmed.prefetch<w>(at + lookahead)
    row = trimmed.row<w>(at)
    proof row_of_blocks(trimmed, cue, at, row)
    spec (old_lowest, old_highest) = (lowest, highest)
    widen(edit lowest, edit highest, row)
    proof bounds_widen(
      cue,
      cue.frame_at(at, trimmed.channels),
      row,
      old_lowest,
      old_highest,
      lowest,
      highest,
    )
    row
  })

  prove noted == count
  follower.scan(noted, edit notes)
  proof bounds_are_enough(cue, cue.frame + count, lowest, highest, low, high)

  // A NaN can slip past those comparisons, but it stays in the filter.
  are_within(lowest, highest, low, high) and not follower.stages.high_pass.has_nan()
}

inline fn widen<w>(edit lowest: Row<w>, edit highest: Row<w>, row: Row<w>) {
  claim are_widened(row, old lowest, old highest, lowest, highest)

  for k in 0..w {
    lowest[k] = if lowest[k] < row[k] { lowest[k] } else { row[k] }
  }

  for k in 0..w {
    highest[k] = if highest[k] > row[k] { highest[k] } else { row[k] }
  }
}

inline fn are_within<w>(lowest: Row<w>, highest: Row<w>, low: F32, high: F32) -> Bool {
  claim if result { are_tame(lowest, highest, low, high) }

  is_within = lanes_above(lowest, [low; w]) & lanes_above([high; w], highest)
  is_within == (u32(1) << w) - 1 and (invalid_lanes(lowest) | invalid_lanes(highest)) == 0
}

// Fills `rows` with the blocks' filtered values, last frame first. Each track of `source` skips to
// the start of its block.
//
// Memory is slower than either this or `backward`, so each fetches half of the blocks that are
// next.
pub simd fn refilter<w, n>(
  state: HighPass<w>,
  weights: Weights<w>,
  blocks: Blocks<n>,
  edit rows: [Row<w>],
  source: ProofOnly<Group>,
) {
  spec cue = Cue { group: source, frame: 0 }

  proved require blocks.hold(cue) and blocks.size == rows.size * blocks.channels
  proved require weights.suit(source) and resumes(state, source)
  claim every i, row in rows { is_refiltered(source, rows.size - 1 - i, row) }

  trimmed = blocks.trimmed()
  own_weights = copy weights
  var running = state.resume(), at: Size = 0
  for left, edit row in reverse rows {
    invariant at == (rows.size - left) * trimmed.channels
      and has_resumed(running, source, rows.size - left)
    invariant every i in left..rows.size { is_refiltered(source, rows.size - 1 - i, rows[i]) }

    if at >= trimmed.size { break }
    trimmed.prefetch<w>(at / 2 - trimmed.size)
    input = trimmed.row<w>(at)
    proof row_of_blocks(trimmed, cue, at, input)
    spec before = running
    row = running.filter(own_weights, input)
    proof refilters(source, at / trimmed.channels, own_weights, input, before, running, row)
    at += trimmed.channels
  }
}

pub simd fn backward<w, n>(
  edit follower: Follower<w>,
  rows: [Row<w>],
  blocks: Blocks<n>,
  edit notes: Notes,
) {
  spec cue = (old follower).cue()

  proved require follower.is_valid() and notes.events.is_empty() and not rows.is_empty()
  proved require every i, row in rows { cue.group.is_input(cue.frame + i, row) }
  claim has_passed(old follower, follower, rows.size, notes)

  own = copy blocks
  var ahead = -own.size
  noted = follower.note_rows(rows.size, 1, edit notes, i => {
    own.prefetch<w>(ahead >> 1)
    ahead += own.channels
    rows[i]
  })

  follower.scan(noted, edit notes)
}

// Whether a follower has taken `count` more frames, and the notes have just what they decide.
pub spec fn has_passed<w>(
  before: Follower<w>,
  after: Follower<w>,
  count: Int,
  notes: Notes,
) -> Bool {
  after.has_taken(before.group, before.scanner.seen, count, notes.events)
    and after.scanner.first_channel == before.scanner.first_channel
    and after.scanner.keeps_others([], notes.events)
}

// Whether these frames' samples are valid, and strictly between the two levels. The prover can't
// follow a NaN through `mul_add`, so a signal that has one is left to the tests.
pub spec fn is_tame(track: Track, start: Int, end: Int, low: F32, high: F32) -> Bool {
  has_nan(track.signal) or every frame in start..end {
    low < track.sample(frame) < high and is_valid(track.sample(frame))
  }
}
