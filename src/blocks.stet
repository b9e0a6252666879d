// The blocks of a recording that a sweep takes together, one for each part of its row.
//
// A row has `w` lanes, and each of its one, two or four parts has `n`.
import ./plan { Count }
import ./rows { Row, zeros }

// Each slice runs from the start of its block to the end of the recording. They're separate fields
// so that they stay in registers, and a loop up to `size` needs no other test of its bounds.
pub data Blocks<n> {
  first: [F32],
  second: [F32],
  third: [F32],
  fourth: [F32],
  channels: Count,
  size: Size,  // The samples in a block.
}

// Returns the row that begins at the sample `at` of each block.
pub inline fn Blocks.row<n, w>(self, at: Size) -> Row<w> {
  var row = zeros<w>()
  for k in 0..n { row[k] = @first[at + k] }
  if w >= 2 * n {
    for k in 0..n { row[n + k] = @second[at + k] }
  }

  if w >= 4 * n {
    for k in 0..n { row[2 * n + k] = @third[at + k] }
    for k in 0..n { row[3 * n + k] = @fourth[at + k] }
  }

  row
}

// Cuts the slices to what the rows take. The last row's spare lanes reach past its block.
pub inline fn Blocks.trimmed(self) -> Blocks<n> {
  end = @size + n
  Blocks {
    ..self,
    first: @first[..end],
    second: @second[..end],
    third: @third[..end],
    fourth: @fourth[..end],
  }
}

// Fetches a sample of each block into the cache. It can be before or after the block.
pub inline fn Blocks.prefetch<n, w>(self, at: Int) {
  @first.prefetch(at)
  if w >= 2 * n { @second.prefetch(at) }
  if w >= 4 * n {
    @third.prefetch(at)
    @fourth.prefetch(at)
  }
}
