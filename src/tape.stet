// A recording, as one group's sweep meets it. A step is a block's place in that order.

part proofs/tape

import ./blocks { Blocks }
import ./filter { HighPass }
import ./model { Cue, Group, Track }
import ./bounds { is_tame }
import ./plan { Count, Plan }
import ./rows { load_padded }
import ./spans { Span }

pub data Tape<n> {
  samples: [F32],  // From the group's part of the first frame.
  channels: Count,
  frames: Size,
  block_frames: Count,

  // A forward sweep notes each block where a sample may be invalid, or may reach one of these.
  low: F32 = -F32.infinity(),
  high: F32 = F32.infinity(),

  // A backward sweep needs the recording filtered forward, which would be as large again. So it has
  // the forward filter as it was at the start of each block, and filters the block in its turn.
  forward: [HighPass<n>]? = none,

  // For proofs: the signals as they were recorded, and as the sweep takes them.
  recorded: ProofOnly<Group> = proof_only(Group {}),
  group: ProofOnly<Group> = proof_only(Group {}),
}

pub fn Tape.steps(self) -> Size { @frames.ceil_div(@block_frames) }

pub fn Tape.block_at(self, step: Size) -> Size {
  if @forward is none { step } else { @steps() - 1 - step }
}

pub fn Tape.frames_at(self, step: Size) -> Span {
  require step < @steps()
  claim result.start == @edge(@block_at(step)) and result.end == @edge(@block_at(step) + 1)

  start = @block_at(step) * @block_frames
  Span { start, end: min(start + @block_frames, @frames) }
}

pub fn Tape.samples_at(self, step: Size) -> [F32] {
  claim if @is_valid() { @is_block(result, step) }

  samples = @samples[@frames_at(step).start * @channels..]
  proof if @is_valid() { block_is_packet(self, step, samples) }

  samples
}

// Returns the filter that a forward sweep starts with.
pub fn Tape.first_filter(self) -> HighPass<n> {
  claim if @is_valid() { result.follows(@recorded, 0) }

  HighPass(load_padded<n>(@samples, 0))
}

// How many frames a sweep has taken when it comes to this step.
pub fn Tape.frames_before(self, step: Size) -> Size {
  claim result == @taken(step)

  if @forward is none { @frames_at(step).start } else { @frames - @frames_at(step).end }
}

// Where a block starts, or else where the recording ends.
pub spec fn Tape.edge(self, block: Int) -> Int { min(block * @block_frames, @frames) }

// The same as `frames_before`, for any step.
pub spec fn Tape.taken(self, step: Int) -> Size {
  opaque

  frames = if @forward is none { @edge(step) } else { @frames - @edge(@steps() - step) }
  max(0, min(frames, @frames))
}

// Whether its two groups really are the signals of its samples.
pub spec fn Tape.is_valid(self) -> Bool {
  opaque

  claim if result {
    @frames > 0 and @group.tracks.size <= n and @group.is_whole()
  }

  @frames > 0
    and @group.tracks.size == @recorded.tracks.size <= n
    and @group.is_whole()
    and @recorded.is_whole()
    and @holds_recorded()
    and if @forward is some(states) {
      (every block in 0..@steps() {
        states.get(block) is some(state) and state.follows(@recorded, @edge(block))
      }) and every k, track in @group.tracks { track.is_reverse_of(@recorded.tracks[k], @frames) }
    } else {
      identical(@group, @recorded)
    }
}

pub spec fn Tape.holds_recorded(self) -> Bool {
  Cue { group: @recorded, frame: 0 }.is_packet(@samples, @frames * @channels, @channels)
}

// Whether a step's block is one of the extremes, or else has no need to be.
pub spec fn Tape.is_noted(self, step: Int, extremes: [Span]) -> Bool {
  opaque

  (start, end) = (@edge(step), @edge(step + 1))
  @forward is not none
    or (any span in extremes { span.start == start and span.end == end })
    or every track in @group.tracks { is_tame(track, start, end, @low, @high) }
}
