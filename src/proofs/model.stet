part of model

pub proof fn rows_follow(at: Int, step: Int) {
  require at >= 0, step >= 1
  claim (at + step) / step == at / step + 1 and (at + step) % step == at % step
}

proof fn zeros_add_up(first: F32, second: F32) {
  require identical(first, F32(0)), identical(second, F32(0))
  claim identical(first + second, F32(0))
}

pub proof fn nothing_before_the_start(track: Track, start: Int, end: Int) {
  require end <= 0
  decreases end - start
  claim identical(track.sum_forward(start, end), F32(0))
  claim identical(track.sum_backward(start, end), F32(0))

  if start < end {
    nothing_before_the_start(track, start + 1, end)
    nothing_before_the_start(track, start, end - 1)
    zeros_add_up(track.sum_forward(start, end - 1), track.energy(end - 1))
  }
}

// Whether two tracks have the same energy in these frames of the first, and make the same of it.
pub spec fn Track.has_energy_of(self, other: Track, start: Int, end: Int) -> Bool {
  identical(@plan, other.plan) and identical(@limit, other.limit) and every frame in start..end {
    identical(@energy(frame), other.energy(frame + @skipped - other.skipped))
  }
}

// Two filters that agree go on agreeing for as long as their samples do.
pub proof fn filters_agree(track: Track, other: Track, start: Int, end: Int) {
  spec shift = track.skipped - other.skipped

  require identical(track.plan, other.plan), identical(track.limit, other.limit)
  require 0 <= start <= end, shift >= 0, identical(track.memory(start), other.memory(start + shift))
  require every frame in start..end { identical(track.sample(frame), other.sample(frame + shift)) }
  decreases end - start

  claim identical(track.memory(end), other.memory(end + shift))
    and track.has_energy_of(other, start, end)

  if start < end { filters_agree(track, other, start, end - 1) }
}

pub proof fn sums_agree(track: Track, other: Track, start: Int, end: Int) {
  spec shift = track.skipped - other.skipped

  require track.has_energy_of(other, start, end)
  decreases end - start

  claim identical(track.sum_forward(start, end), other.sum_forward(start + shift, end + shift))
  claim identical(track.sum_backward(start, end), other.sum_backward(start + shift, end + shift))

  if start < end {
    sums_agree(track, other, start + 1, end)
    sums_agree(track, other, start, end - 1)
  }
}

// Whether a frame is above the threshold depends only on the energy in its window.
pub proof fn windows_agree(track: Track, other: Track, frame: Int) {
  require track.has_energy_of(other, frame + 1 - track.plan.window, frame + 1)
  require frame >= 0, track.skipped >= other.skipped
  claim track.is_above(frame) == other.is_above(frame + track.skipped - other.skipped)

  split = track.lap_start(frame)
  sums_agree(track, other, frame + 1 - track.plan.window, split)
  sums_agree(track, other, split, frame + 1)
}

// Nothing that the model has worked out by `now` depends on the samples from then on.
pub proof fn past_is_fixed(track: Track, later: Track, now: Int) {
  require now >= 0, later.continues(track, now)
  claim now == 0 or identical(track.memory(now), later.memory(now))
  claim track.has_energy_of(later, -track.plan.window, now)
  claim every frame in 0..now { track.is_above(frame) == later.is_above(frame) }

  // The filters are primed with the same first sample, and so agree from the start.
  if now > 0 { filters_agree(track, later, 0, now) }
  prove every frame in 0..now { track.is_above(frame) == later.is_above(frame) } by {
    windows_agree(track, later, frame)
  }
}

pub proof fn row_of_signals(samples: [F32], channels: Count, at: Int) {
  require samples.size % channels == 0, 0 <= at < samples.size
  claim at % channels != 0
    or at + channels <= samples.size and every channel in 0..channels {
      identical(
        signal_of(samples, channels, channel).get(at / channels),
        some(samples[at + channel]),
      )
    }
}

pub spec fn Track.skipping(self, skipped: Size) -> Track { Track { ..self, skipped } }

// The filter before one of its frames, if none had been skipped.
pub spec fn Track.true_memory(self, frame: Int) -> Memory { @skipping(0).memory(@skipped + frame) }

// Whether it begins with the other's filtered values, last frame first.
pub spec fn Track.is_reverse_of(self, other: Track, frames: Int) -> Bool {
  identical(@plan, other.plan) and every frame in 0..frames {
    identical(@sample(frame), other.filtered(frames - 1 - frame))
  }
}

// Whether the `n` lanes from `first` on are the narrow group's, without their first frames.
pub spec fn Group.has_part(self, narrow: Group, first: Int, n: Int, skipped: Int) -> Bool {
  opaque

  every lane in first..first + n {
    @has(lane) == narrow.has(lane - first)
      and (not @has(lane)
        or @tracks[lane].skipped == skipped
          and identical(@tracks[lane].skipping(0), narrow.tracks[lane - first]))
  }
}

// Whether a filter that skipped some frames has come to equal the true one, before this frame.
pub spec fn Track.agrees_at(self, skipped: Size, frame: Int) -> Bool {
  skipped <= frame and identical(@skipping(skipped).memory(frame - skipped), @memory(frame))
}

pub spec fn Track.can_trust(self, skipped: Size, now: Int) -> Bool {
  @agrees_at(skipped, now - @plan.window - @plan.min_frames)
}

// Whether skipping some frames changes nothing that matters from `now` to `end`.
pub spec fn Track.is_matched(self, skipped: Size, now: Int, end: Int) -> Bool {
  opaque

  scout = @skipping(skipped)
  @skipped == 0
    and skipped <= now - @plan.min_frames
    and now <= end
    and @agrees_at(skipped, end)
    and scout.has_energy_of(self, end - skipped - @plan.window, end - skipped)
    and @is_above_alike(skipped, now - @plan.min_frames, end)
}

pub spec fn Track.is_above_alike(self, skipped: Size, start: Int, end: Int) -> Bool {
  every frame in start..end {
    @is_above(frame) == @skipping(skipped).is_above(frame - skipped)
  }
}

pub proof fn agreement_lasts(track: Track, skipped: Size, start: Int, end: Int) {
  require track.skipped == 0, track.agrees_at(skipped, start), start <= end
  claim track.agrees_at(skipped, end)
  claim track.skipping(skipped).has_energy_of(track, start - skipped, end - skipped)
}

// Once the filters agree, the sums do after a window.
pub proof fn trust_is_earned(track: Track, skipped: Size, now: Int, end: Int) {
  require track.skipped == 0, track.can_trust(skipped, now), now <= end
  claim track.is_matched(skipped, now, end)

  scout = track.skipping(skipped)
  agreement_lasts(track, skipped, now - track.plan.window - track.plan.min_frames, end)
  prove every frame in now - track.plan.min_frames..end {
    track.is_above(frame) == scout.is_above(frame - skipped)
  } by {
    windows_agree(scout, track, frame - skipped)
  }
}

// The start of the stretch that ends at this frame, which may be empty.
pub spec fn Track.stretch_start(self, end: Int) -> Int {
  decreases end
  claim min(0, end) <= result <= end and @rises_and_holds(result, end)

  if @is_above(end - 1) { @stretch_start(end - 1) } else { end }
}
