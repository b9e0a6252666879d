// The blocks of a recording that a sweep takes together, one for each part of its row.
//
// A row has `w` lanes, and each of its one, two or four parts has `n`.
import ./model { Cue }
import ./plan { Count }
import ./rows { Row, zeros }

// Each slice runs from the start of its block to the end of the recording. They're separate fields
// so that they stay in registers, and a loop up to `size` needs no other test of its bounds.
pub data Blocks<n> {
  first: [F32],
  second: [F32],
  third: [F32],
  fourth: [F32],
  channels: Count,
  size: Size,  // The samples in a block.
}

// Returns the row that begins at the sample `at` of each block.
pub inline fn Blocks.row<n, w>(self, at: Size) -> Row<w> {
  require w == n or w == 2 * n or w == 4 * n
  require at + n <= @first.size, at + n <= @second.size
  require at + n <= @third.size, at + n <= @fourth.size
  claim never panics
  claim every lane in 0..w { identical(@sample(at, lane), some(result[lane])) }
  claim every cue: Cue {
    if @hold(cue) and at < @size and at % @channels == 0 {
      cue.group.is_input(cue.frame_at(at, @channels), result)
    }
  }

  var row = zeros<w>()
  for k in 0..n { row[k] = @first[at + k] }
  if w >= 2 * n {
    for k in 0..n { row[n + k] = @second[at + k] }
  }

  if w >= 4 * n {
    for k in 0..n { row[2 * n + k] = @third[at + k] }
    for k in 0..n { row[3 * n + k] = @fourth[at + k] }
  }

  row
}

// Cuts the slices to what the rows take. The last row's spare lanes reach past its block.
pub inline fn Blocks.trimmed(self) -> Blocks<n> {
  claim result.size == @size and result.channels == @channels
  claim every index in 0..4 { result.part(index).size == @size + n }
  claim every cue: Cue {
    if @hold(cue) { result.hold(cue) }
  }

  end = @size + n
  Blocks {
    ..self,
    first: @first[..end],
    second: @second[..end],
    third: @third[..end],
    fourth: @fourth[..end],
  }
}

// Fetches a sample of each block into the cache. It can be before or after the block.
pub inline fn Blocks.prefetch<n, w>(self, at: Int) {
  @first.prefetch(at)
  if w >= 2 * n { @second.prefetch(at) }
  if w >= 4 * n {
    @third.prefetch(at)
    @fourth.prefetch(at)
  }
}

// The sample in one lane of the row that begins at `at`.
pub spec fn Blocks.sample(self, at: Int, lane: Int) -> F32? { @part(lane / n).get(at + lane % n) }

pub spec fn Blocks.part(self, index: Int) -> [F32] {
  match index {
    0 => @first
    1 => @second
    2 => @third
    else => @fourth
  }
}

// Whether their rows are a group's, from the cue on.
pub spec fn Blocks.hold(self, cue: Cue) -> Bool {
  opaque

  cue.frame >= 0 and cue.group.tracks.size <= 4 * n and every at in 0..@size {
    at % @channels != 0 or every lane, track in cue.group.tracks {
      not cue.group.has(lane)
        or identical(@sample(at, lane), some(track.sample(cue.frame_at(at, @channels))))
    }
  }
}
