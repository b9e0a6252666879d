// The lowest and highest sample in each lane, over some rows. A NaN wipes out those before it.
import ./model { Cue, Track }
import ./rows { Row, lanes_above }
import ./samples { has_nan, invalid_lanes, is_valid }

pub type Bounds<n> { lowest: Row<n>, highest: Row<n> }

pub inline fn Bounds.new() -> Bounds<n> {
  Bounds { lowest: [F32.infinity(); n], highest: [-F32.infinity(); n] }
}

pub inline fn Bounds.widen(edit self, row: Row<n>) {
  claim every cue: Cue {
    every count: Size {
      if (old self).hold(cue, count) and cue.group.is_input(cue.frame + count, row) {
        @hold(cue, count + 1)
      }
    }
  }

  for k in 0..n {
    @lowest[k] = if @lowest[k] < row[k] { @lowest[k] } else { row[k] }
  }

  for k in 0..n {
    @highest[k] = if @highest[k] > row[k] { @highest[k] } else { row[k] }
  }
}

// Whether the samples were all valid, and strictly between `low` and `high`.
pub inline fn Bounds.are_within(self, low: F32, high: F32) -> Bool {
  claim if result { @are_tame(low, high) }

  is_within = lanes_above(@lowest, [low; n]) & lanes_above([high; n], @highest)
  is_within == (u32(1) << n) - 1 and (invalid_lanes(@lowest) | invalid_lanes(@highest)) == 0
}

// Whether they bound each lane's samples in `count` frames from the cue, unless its signal has a
// NaN.
pub spec fn Bounds.hold(self, cue: Cue, count: Int) -> Bool {
  opaque

  claim if count == 0 { result }

  every k in 0..n {
    not cue.group.has(k)
      or has_nan(cue.group.tracks[k].signal)
      or every frame in cue.frame..cue.frame + count {
        @lowest[k] <= cue.group.tracks[k].sample(frame) <= @highest[k]
      }
  }
}

pub spec fn Bounds.are_tame(self, low: F32, high: F32) -> Bool {
  opaque

  every k in 0..n {
    low < @lowest[k] and @highest[k] < high and is_valid(@lowest[k]) and is_valid(@highest[k])
  }
}

// Whether these frames' samples are valid, and strictly between the two levels. The prover can't
// follow a NaN through `mul_add`, so a signal that has one is left to the tests.
pub spec fn is_tame(track: Track, start: Int, end: Int, low: F32, high: F32) -> Bool {
  has_nan(track.signal) or every frame in start..end {
    low < track.sample(frame) < high and is_valid(track.sample(frame))
  }
}

pub proof fn bounds_are_enough<n>(bounds: Bounds<n>, cue: Cue, count: Int, low: F32, high: F32) {
  require bounds.hold(cue, count), cue.group.tracks.size <= n
  claim if bounds.are_tame(low, high) {
    every k, track in cue.group.tracks {
      not cue.group.has(k) or is_tame(track, cue.frame, cue.frame + count, low, high)
    }
  }
}
