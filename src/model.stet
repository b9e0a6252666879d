// What the claims measure the package against: one channel, a frame at a time, with no vectors,
// packets or blocks. None of this is compiled, and it calls none of the code that is.
part proofs/model

import math { pi }
import ./plan { Count, Plan }
import ./spans { Span, are_apart }

// One channel's signal, and the `sum_limit` for its threshold.
pub spec data Track {
  plan: Plan,
  limit: F32,
  signal: List<F32>,
  skipped: Size = 0,  // A scout's frame 0 is this far into the signal.
}

pub spec fn Track.sample(self, frame: Int) -> F32 { @signal.get(@skipped + frame) else 0.0 }

// Whether the two are the same before the frame `now`, whatever comes after.
pub spec fn Track.continues(self, other: Track, now: Int) -> Bool {
  identical(self, Track { ..other, signal: @signal })
    and every frame in 0..now { identical(@sample(frame), other.sample(frame)) }
}

// One channel's samples, out of whole frames.
pub spec fn signal_of(samples: [F32], channels: Count, channel: Int) -> [F32] {
  opaque

  claim result.size == samples.size / channels

  range_list(0, samples.size / channels)
    .map(frame => samples.get(frame * channels + channel) else 0.0)
}

// All that the filter remembers.
pub spec data Memory {
  input: F32,
  slope: F32 = 0.0,
  middle: F32 = 0.0,
  older_middle: F32 = 0.0,
  output: F32 = 0.0,
  older_output: F32 = 0.0,
}

pub spec data Coefficients { gain: F32, last: F32, older: F32 }

spec fn coefficients(cutoff: F64, damping: F64) -> Coefficients {
  warped = (pi * cutoff).tan()
  gain = 1.0 / (1.0 + damping * warped + warped * warped)
  Coefficients {
    gain: F32(gain),
    last: F32(2.0 * (1.0 - warped * warped) * gain),
    older: F32((damping * warped - 1.0 - warped * warped) * gain),
  }
}

pub spec fn first_section(cutoff: F64) -> Coefficients {
  opaque
  coefficients(cutoff, 2.0 * (pi / 8.0).cos())
}

pub spec fn second_section(cutoff: F64) -> Coefficients {
  opaque
  coefficients(cutoff, 2.0 * (pi / 8.0).sin())
}

pub spec fn Coefficients.output(self, bend: F32, last: F32, older: F32) -> F32 {
  @last.mul_add(last, @older.mul_add(older, @gain.mul_add(bend, 1e-16)))
}

pub spec fn Memory.after(self, cutoff: F64, input: F32) -> Memory {
  opaque
  slope = input - @input
  middle = first_section(cutoff).output(slope - @slope, @middle, @older_middle)
  bend = (middle - @middle) - (@middle - @older_middle)
  output = second_section(cutoff).output(bend, @output, @older_output)
  Memory { input, slope, middle, older_middle: @middle, output, older_output: @output }
}

// The filter as it is before this frame.
pub spec fn Track.memory(self, frame: Int) -> Memory {
  if frame <= 0 { return Memory { input: @sample(0) } }
  @memory(frame - 1).after(@plan.cutoff, @sample(frame - 1))
}

pub spec fn Track.filtered(self, frame: Int) -> F32 { @memory(frame + 1).output }

pub spec fn Track.energy(self, frame: Int) -> F32 {
  opaque
  if frame < 0 { return 0.0 }
  before = @memory(frame)
  (before.output * before.output - before.older_output * @filtered(frame)).abs()
}

pub spec fn Track.sum_forward(self, start: Int, end: Int) -> F32 {
  decreases end - start

  if start >= end { 0.0 } else { @sum_forward(start, end - 1) + @energy(end - 1) }
}

pub spec fn Track.sum_backward(self, start: Int, end: Int) -> F32 {
  decreases end - start

  if start >= end { 0.0 } else { @sum_backward(start + 1, end) + @energy(start) }
}

// The last frame up to this one that's a whole number of windows into the signal.
pub spec fn Track.lap_start(self, frame: Int) -> Int {
  opaque

  claim frame - @plan.window < result <= frame

  frame - (@skipped + frame).floor_mod(@plan.window)
}

// A sum of floats depends on its order. Each is made outward from the start of a lap.
pub spec fn Track.window_sum(self, frame: Int) -> F32 {
  opaque
  split = @lap_start(frame)
  @sum_backward(frame + 1 - @plan.window, split) + @sum_forward(split, frame + 1)
}

pub spec fn Track.is_above(self, frame: Int) -> Bool {
  opaque

  claim if result { frame >= 0 }

  frame >= 0 and @window_sum(frame) > @limit
}

// Whether all these frames are above the threshold, and the one before them isn't.
pub spec fn Track.rises_and_holds(self, start: Int, end: Int) -> Bool {
  not @is_above(start - 1) and every frame in start..end { @is_above(frame) }
}

pub spec fn Track.is_long_stretch(self, start: Int, end: Int) -> Bool {
  end - start >= @plan.min_frames and @rises_and_holds(start, end)
}

// Whether this is a whole burst, in a signal that ends after `frames`.
pub spec fn Track.is_burst(self, start: Int, end: Int, frames: Int) -> Bool {
  @is_long_stretch(start, end) and (end == frames or end < frames and not @is_above(end))
}

// Whether these are all of its bursts and nothing else, each once, in order.
pub spec fn Track.has_bursts(self, spans: [Span], frames: Int) -> Bool {
  opaque

  claim if result { are_apart(spans) }

  are_apart(spans)
    and every span: Span { spans.has(span) == @is_burst(span.start, span.end, frames) }
}

// One channel of a whole recording.
pub spec fn track_of(plan: Plan, limit: F32, samples: [F32], channel: Int) -> Track {
  Track { plan, limit, signal: signal_of(samples, plan.channels, channel) }
}

// Hindsight takes the filtered signal through the same stages, last frame first.
pub spec fn Track.reversed(self, limit: F32) -> Track {
  opaque

  claim result.is_reverse_of(self, @signal.size) and result.signal.size == @signal.size
  claim identical(result.limit, limit) and result.skipped == 0

  Track {
    plan: @plan,
    limit,
    signal: range_list(0, @signal.size).map(frame => @filtered(@signal.size - 1 - frame)),
  }
}

// For a reversed track: whether the window that's centered on a frame of the recording is above the
// threshold. Counting from the size, and not from the last frame, makes up for the energy's delay.
pub spec fn Track.was_above(self, frame: Int) -> Bool {
  0 <= frame < @signal.size and @is_above(@signal.size - frame + @plan.window / 2)
}

pub spec fn Track.was_burst(self, span: Span) -> Bool {
  span.end - span.start >= @plan.min_frames
    and not @was_above(span.start - 1)
    and not @was_above(span.end)
    and every frame in span.start..span.end { @was_above(frame) }
}

// The same as `has_bursts`, for hindsight.
pub spec fn Track.had_bursts(self, spans: [Span]) -> Bool {
  opaque

  claim if result { are_apart(spans) }

  are_apart(spans) and every span: Span { spans.has(span) == @was_burst(span) }
}

// The track in each lane of a group. Nothing is known of the samples in a lane that isn't used.
pub spec data Group { tracks: List<Track> = [], is_used: List<Bool> = [] }

pub spec fn Group.has(self, lane: Int) -> Bool {
  0 <= lane < @tracks.size and lane < @is_used.size and @is_used[lane]
}

// The sixteen channels from `first` on, or as many as there are.
pub spec fn group_of(tracks: [Track], first: Int) -> Group {
  opaque

  require first >= 0
  claim result.tracks.size == max(0, min(16, tracks.size - first))
  claim every k, track in result.tracks { result.has(k) and identical(track, tracks[first + k]) }

  lanes = range_list(0, max(0, min(16, tracks.size - first)))
  Group { tracks: lanes.map(k => tracks[first + k]), is_used: lanes.map(_ => true) }
}

// Whether every lane is used, and none skips any frames.
pub spec fn Group.is_whole(self) -> Bool {
  every k, track in @tracks { @has(k) and track.skipped == 0 }
}

pub spec fn Group.continues(self, other: Group, now: Int) -> Bool {
  @tracks.size == other.tracks.size and every k, track in @tracks {
    @has(k) == other.has(k) and track.continues(other.tracks[k], now)
  }
}

pub spec fn Group.has_laps(self, window: Count, skipped: Size) -> Bool {
  every k, track in @tracks {
    not @has(k) or track.plan.window == window and track.skipped % window == skipped % window
  }
}

pub spec fn Group.has_plan(self, plan: Plan, skipped: Size) -> Bool {
  @has_laps(plan.window, skipped)
    and every k, track in @tracks { not @has(k) or identical(track.plan, plan) }
}

pub spec fn Group.has_limits(self, limits: [F32]) -> Bool {
  opaque

  @tracks.size <= limits.size and every k, limit in limits {
    identical(limit, if @has(k) { @tracks[k].limit } else { F32.infinity() })
  }
}

// A frame of a group's signals.
pub spec data Cue { group: Group, frame: Int }

// The frame whose row is `at` samples on, if rows are `step` samples apart.
pub spec fn Cue.frame_at(self, at: Int, step: Count) -> Int { @frame + at / step }

// These say that a row holds one stage's values for a frame.
pub spec fn Group.is_input(self, frame: Int, row: [F32]) -> Bool {
  opaque

  frame >= 0 and every k, value in row { not @has(k) or identical(value, @tracks[k].sample(frame)) }
}

pub spec fn Group.is_filtered(self, frame: Int, row: [F32]) -> Bool {
  opaque

  every k, value in row { not @has(k) or identical(value, @tracks[k].filtered(frame)) }
}

pub spec fn Group.is_energy(self, frame: Int, row: [F32]) -> Bool {
  opaque

  every k, value in row { not @has(k) or identical(value, @tracks[k].energy(frame)) }
}

pub spec fn Group.is_sum(self, frame: Int, row: [F32]) -> Bool {
  opaque

  every k, value in row {
    not @has(k) or identical(value, @tracks[k].window_sum(frame))
  }
}

// Whether the rows before the sample `end` are the group's, from this frame on.
pub spec fn Cue.is_packet(self, samples: [F32], end: Int, step: Count) -> Bool {
  opaque

  @frame >= 0 and every at in 0..end {
    at % step != 0 or @group.is_row(@frame_at(at, step), samples, at)
  }
}

// Whether a frame's samples begin at `at`.
pub spec fn Group.is_row(self, frame: Int, samples: [F32], at: Int) -> Bool {
  opaque

  every k, track in @tracks {
    not @has(k) or identical(samples.get(at + k), some(track.sample(frame)))
  }
}
