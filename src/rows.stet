// A filter needs each output to work out the next, so a vector can't hold several frames of one
// channel. It holds one frame of eight channels instead, and those channels are called a group.
import ./plan { Count }

pub const lanes = 8

// One frame of a group, with a channel in each lane.
pub type Row = [F32; lanes]

pub const zeros: Row = [F32(0); lanes]

// Fills `rows` with one group's channels, from the first frames of `samples`.
//
// If the group has fewer than eight channels, its spare lanes get whichever samples come next, so
// that a row is still a single load. Lanes never mix, and callers must ignore the spare ones.
pub simd fn load(samples: [F32], channels: Count, group: Size, edit rows: [Row]) {
  var at: Size = group * lanes
  for edit row in rows {
    var loaded = zeros
    if at + lanes <= samples.size {
      for k in 0..lanes { loaded[k] = samples[at + k] }
      row = loaded
    } else {
      row = zeros
      row[..samples.size - at].copy_from(samples[at..])
    }

    at += channels
  }
}

pub fn group_count(channels: Count) -> Size { channels.ceil_div(lanes) }
