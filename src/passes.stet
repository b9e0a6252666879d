// The loops that take a sweep's blocks through its stages.

part proofs/passes

import ./blocks { Blocks }
import ./bounds { bounds_are_enough, is_tame }
import ./filter { HighPass, Running, Weights }
import ./follower { Follower, Notes, lookahead }
import ./model { Cue, Group }
import ./rows { Row }

// Returns whether every sample was valid, and strictly between `low` and `high`.
internal simd fn forward<w, n>(
  edit follower: Follower<w>,
  blocks: Blocks<n>,
  low: F32,
  high: F32,
  edit notes: Notes,
) -> Bool {
  spec cue = (old follower).cue()
  spec count = blocks.size / blocks.channels

  proved require follower.is_valid() and notes.events.is_empty()
  proved require blocks.hold(cue) and blocks.size > 0 and blocks.size % blocks.channels == 0
  claim follower.has_passed(old follower, count, notes)
  claim if result {
    every lane, track in cue.group.tracks {
      not cue.group.has(lane) or is_tame(track, cue.frame, cue.frame + count, low, high)
    }
  }

  trimmed = blocks.trimmed()
  bounds = follower.take_rows(trimmed.size, trimmed.channels, edit notes, at => {
    trimmed.prefetch<w>(at + lookahead)
    trimmed.row<w>(at)
  })

  // If the bounds are tame, so is every sample between them.
  proof bounds_are_enough(bounds, cue, count, low, high)

  // A NaN can slip past the bounds, but it stays in the filter.
  bounds.are_within(low, high) and not follower.stages.high_pass.has_nan()
}

// Fills `rows` with the blocks' filtered values, last frame first. Each track of `source` skips to
// the start of its block.
//
// Memory is slower than either this or `backward`, so each fetches half of the blocks that are
// next.
internal simd fn refilter<w, n>(
  state: HighPass<w>,
  weights: Weights<w>,
  blocks: Blocks<n>,
  edit rows: [Row<w>],
  source: ProofOnly<Group>,
) {
  spec cue = Cue { group: source, frame: 0 }

  proved require blocks.hold(cue) and blocks.size == rows.size * blocks.channels
  proved require weights.suit(source) and resumes(state, source)
  claim every i, row in rows { is_refiltered(source, rows.size - 1 - i, row) }

  trimmed = blocks.trimmed()
  own_weights = copy weights
  var running = state.resume(), at: Size = 0
  for left, edit row in reverse rows {
    invariant at == (rows.size - left) * trimmed.channels
      and has_resumed(running, source, rows.size - left)
    invariant every i in left..rows.size { is_refiltered(source, rows.size - 1 - i, rows[i]) }

    if at >= trimmed.size { break }
    trimmed.prefetch<w>(at / 2 - trimmed.size)
    input = trimmed.row<w>(at)
    spec before = running
    row = running.filter(own_weights, input)
    proof refilters(source, at / trimmed.channels, own_weights, input, before, running, row)
    at += trimmed.channels
  }
}

internal simd fn backward<w, n>(
  edit follower: Follower<w>,
  rows: [Row<w>],
  blocks: Blocks<n>,
  edit notes: Notes,
) {
  spec cue = (old follower).cue()

  proved require follower.is_valid() and notes.events.is_empty() and not rows.is_empty()
  proved require every i, row in rows { cue.group.is_input(cue.frame + i, row) }
  claim follower.has_passed(old follower, rows.size, notes)

  own = copy blocks
  _ = follower.take_rows(rows.size, 1, edit notes, i => {
    // This is only a hint, so it may wrap, and the loop needs no guard.
    own.prefetch<w>((Int(i) *% own.channels -% own.size) >> 1)
    rows[i]
  })
}
