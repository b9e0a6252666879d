part of average

// One lane of a moving sum.
pub spec data Lap { slots: List<F32>, next: Int, head: F32 }

// Whether it holds what the model's sums are made of, before this frame.
pub spec fn Lap.follows(self, track: Track, frame: Int) -> Bool {
  opaque

  split = track.lap_start(frame)
  @slots.size == track.plan.window
    and @next == frame - split
    and identical(@head, track.sum_forward(split, frame))
    and every i, slot in @slots {
      if i < @next {
        identical(slot, track.energy(split + i))
      } else {
        identical(slot, track.sum_backward(split - @slots.size + i + 1, split))
      }
    }
}

pub spec fn MovingSum.lane(self, k: Int) -> Lap { lap_of(@slots, @next, @head, k) }

pub spec fn MovingSum.follows(self, group: Group, frame: Int) -> Bool {
  lap_follows(@slots, @next, @head, group, frame)
}

spec fn lap_follows<n>(slots: [Row<n>], next: Int, head: Row<n>, group: Group, frame: Int) -> Bool {
  opaque

  every k in 0..n {
    not group.has(k) or lap_of(slots, next, head, k).follows(group.tracks[k], frame)
  }
}

spec fn lap_of<n>(slots: [Row<n>], next: Int, head: Row<n>, k: Int) -> Lap {
  Lap { slots: column(slots, k), next, head: head.get(k) else 0.0 }
}

spec fn column<n>(rows: [Row<n>], k: Int) -> [F32] { rows.map(row => row.get(k) else 0.0) }

spec fn sum_from(values: [F32], start: Int) -> F32 {
  decreases values.size - start

  if values.get(start) is some(value) { sum_from(values, start + 1) + value } else { 0.0 }
}

// What `add_to_lap` does to one lane.
spec fn Lap.leads_to(self, value: F32, after: Lap, sum: F32) -> Bool {
  opaque

  if not (0 <= @next < @slots.size) or after.slots.size != @slots.size { return false }
  written = @slots.with_item_at(@next, value)
  identical(sum, @slots[@next] + (@head + value))
    and if @next + 1 < @slots.size {
      identical(after, Lap { slots: written, next: @next + 1, head: @head + value })
    } else {
      after.next == 0
        and identical(after.head, F32(0))
        and every i, slot in after.slots { identical(slot, sum_from(written, i + 1)) }
    }
}

proof fn lap_advances(lap: Lap, value: F32, after: Lap, sum: F32, track: Track, frame: Int) {
  require lap.leads_to(value, after, sum), lap.follows(track, frame)
  require identical(value, track.energy(frame))

  about lap.leads_to(value, after, sum), lap.follows(track, frame)
  claim after.follows(track, frame + 1) and identical(sum, track.window_sum(frame))

  if lap.next + 1 == lap.slots.size {
    written = lap.slots.with_item_at(lap.next, value)
    split = track.lap_start(frame)
    prove every i in 0..written.size {
      identical(sum_from(written, i + 1), track.sum_backward(split + i + 1, frame + 1))
    } by {
      tails_match(written, i + 1, track, split)
    }
  }
}

proof fn tails_match(values: [F32], start: Int, track: Track, split: Int) {
  require 0 <= start, every i, value in values { identical(value, track.energy(split + i)) }
  decreases values.size - start
  claim identical(sum_from(values, start), track.sum_backward(split + start, split + values.size))

  if start < values.size { tails_match(values, start + 1, track, split) }
}

spec fn Lap.is_blank(self) -> Bool {
  opaque

  identical(@head, F32(0)) and every slot in @slots { identical(slot, F32(0)) }
}

proof fn lap_begins(lap: Lap, track: Track) {
  require lap.is_blank(), lap.slots.size == track.plan.window
  require lap.next == track.skipped % track.plan.window

  about lap.is_blank(), lap.follows(track, 0)
  claim lap.follows(track, 0)

  split = track.lap_start(0)
  nothing_before_the_start(track, split, 0)
  prove every i in 0..lap.slots.size {
    identical(track.sum_backward(split - lap.slots.size + i + 1, split), F32(0))
  }
}

// A moving sum holds nothing from before its window.
pub proof fn lap_carries_over(lap: Lap, track: Track, other: Track, now: Int) {
  require lap.follows(track, now), track.has_energy_of(other, now - track.plan.window, now)
  claim lap.follows(other, now + track.skipped - other.skipped)

  shift = track.skipped - other.skipped
  split = track.lap_start(now)
  sums_agree(track, other, split, now)
  prove every i in lap.next..lap.slots.size {
    start = split - lap.slots.size + i + 1
    identical(track.sum_backward(start, split), other.sum_backward(start + shift, split + shift))
  } by {
    sums_agree(track, other, split - lap.slots.size + i + 1, split)
  }
}

spec fn is_past(bits: Int, threshold: F32, window: Count) -> Bool {
  F32.from_bits(u32.of(bits) else 0) * (1.0 / F32(window)) > threshold
}

proof fn means_are_in_order(smaller: F32, larger: F32, share: F32) {
  claim if smaller <= larger and 0.0 < share <= 1.0 { smaller * share <= larger * share }
}

proof fn boundary_is_limit(bits: u32, threshold: F32, window: Count) {
  require bits <= F32.infinity().bits(), not is_past(bits, threshold, window)
  require bits == F32.infinity().bits() or is_past(bits + 1, threshold, window)
  claim is_limit(F32.from_bits(bits), threshold, window)

  (limit, share) = (F32.from_bits(bits), 1.0 / F32(window))
  prove every sum: F32 { (sum > limit) == (sum * share > threshold) } by {
    means_are_in_order(sum, limit, share)
    means_are_in_order(F32.from_bits(bits +% 1), sum, share)
  }
}
