// A filter needs each output to work out the next, so a vector can't hold several frames of one
// channel. It holds one frame of several channels instead, and those channels are called a group.
//
// A group has 4, 8 or 16 lanes, whichever is the fewest that hold all the channels. More channels
// than that take several groups.
import ./plan { Count }

pub const max_lanes = 16

// One frame of a group, with a channel in each lane.
pub type Row<n> = [F32; n]

// A bit for each lane, with lane 0 in the lowest.
pub type Lanes = u32

pub inline fn zeros<n>() -> Row<n> { [F32(0); n] }

pub inline fn plus<n>(first: Row<n>, second: Row<n>) -> Row<n> {
  claim every k in 0..n { identical(result[k], first[k] + second[k]) }

  var sum = zeros<n>()
  for k in 0..n { sum[k] = first[k] + second[k] }
  sum
}

pub inline fn minus<n>(first: Row<n>, second: Row<n>) -> Row<n> {
  claim every k in 0..n { identical(result[k], first[k] - second[k]) }

  var difference = zeros<n>()
  for k in 0..n { difference[k] = first[k] - second[k] }
  difference
}

pub fn same_bits<n>(first: Row<n>, second: Row<n>) -> Bool {
  claim if result { identical(first, second) }

  for k in 0..n {
    if first[k].bits() != second[k].bits() { return false }
  }

  true
}

// Returns the samples from `at` on.
//
// If a group has fewer channels than lanes, its spare lanes get whichever samples come next, so
// that a row is still a single load. Lanes never mix, and callers must ignore the spare ones.
pub inline fn load<n>(samples: [F32], at: Size) -> Row<n> {
  require at + n <= samples.size
  claim every k in 0..n { identical(result[k], samples[at + k]) }

  var row = zeros<n>()
  for k in 0..n { row[k] = samples[at + k] }
  row
}

// The same, with zeros where the samples run out.
pub inline fn load_padded<n>(samples: [F32], at: Size) -> Row<n> {
  claim every k in 0..n { identical(result[k], samples.get(at + k) else 0.0) }

  if at + n <= samples.size { return load<n>(samples, at) }
  var row = zeros<n>()
  row[..samples.size - at].copy_from(samples[at..])
  row
}

// A row of `w` lanes can hold several narrower rows side by side, which are its parts.
pub inline fn joined<w, n>(part_at: fn(Size) -> Row<n>) -> Row<w> {
  claim every lane in 0..w / n * n { identical(result[lane], part_at(lane / n)[lane % n]) }

  var row = zeros<w>()
  for part in 0..w / n {
    narrow = part_at(part)
    for k in 0..n { row[part * n + k] = narrow[k] }
  }

  row
}

pub inline fn part_of<w, n>(row: Row<w>, part: Size) -> Row<n> { load<n>(row, part * n) }

pub inline fn lanes_above<n>(row: Row<n>, limits: Row<n>) -> Lanes {
  claim every k in 0..32 { has_bit32(result, k) == (k < n and row[k] > limits[k]) }

  var bits: Lanes = 0
  for k in 0..n {
    bits |= if row[k] > limits[k] { u32(1) << k } else { 0 }
  }

  bits
}

pub fn group_count(channels: Count) -> Size { channels.ceil_div(max_lanes) }

// Returns the items that belong to one group, out of one for each channel.
pub fn of_group<T>(items: [T], group: Size) -> [T] {
  items[group * max_lanes..].first_items(max_lanes)
}
