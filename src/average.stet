// A moving average that never subtracts.
//
// A running total of floats would keep the rounding error of one huge artifact long after it had
// left the window. So time is cut into laps as long as the window, and each window's sum is a tail
// of the last lap plus the head of this one. That takes three additions a frame, for any window.

part proofs/average

import ./filter { Running, Weights }
import ./model { Cue, Group, Track, nothing_before_the_start, rows_follow, sums_agree }
import ./plan { Count }
import ./rows { Row, part_of, plus, zeros }

pub type MovingSum<n> {
  head: Row<n>,  // The sum of this lap's rows.

  // The slots before `next` hold this lap's rows. Each of the others holds the sum of the rows that
  // came after it in the last lap.
  slots: List<Row<n>>,
  next: Int,
}
  claim 0 <= @next < @slots.size

// The rows before the first count as zeros. Its laps begin where they would if it had already
// taken `skipped` rows.
pub fn MovingSum.new(window: Count, skipped: Size = 0) -> MovingSum<n> {
  claim every group: Group {
    if group.has_laps(window, skipped) { result.follows(group, 0) }
  }

  // The allocator starts a list of 64 rows or more where no row straddles two cache lines.
  var slots = List<Row<n>>()
  slots.reserve(max(window, 64))
  slots.grow_to(window, zeros<n>())
  sum = MovingSum { head: zeros<n>(), slots, next: skipped % window }
  prove every k in 0..n { sum.lane(k).is_blank() }
  sum
}

// Becomes one part of a wider sum, which has the same window.
pub fn MovingSum.adopt<n, w>(edit self, whole: MovingSum<w>, part: Size) {
  require whole.slots.size == @slots.size
  claim every k in 0..n { identical(@lane(k), whole.lane(part * n + k)) }

  for i, edit slot in @slots { slot = part_of<w, n>(whole.slots[i], part) }
  @head = part_of<w, n>(whole.head, part)
  @next = whole.next
}

// Takes the next row, and returns the sum of the window that ends at it.
pub inline fn MovingSum.add(edit self, row: Row<n>) -> Row<n> {
  claim every cue: Cue {
    Cue { group, frame } = cue
    if (old self).follows(group, frame) and group.is_energy(frame, row) {
      @follows(group, frame + 1) and group.is_sum(frame, result)
    }
  }

  add_to_lap(edit @slots[..], edit @next, edit @head, row)
}

// Adds the energy that a filter finds in `input(start)`, `input(start + step)` and so on, up to
// `end`. It shows each place, row and sum to `keep_going`, and returns the place that was refused,
// or else the first at or past `end`.
internal inline fn MovingSum.run(
  edit self,
  edit filter: Running<n>,
  weights: Weights<n>,
  start: Size,
  end: Int,
  step: Count,
  cue: ProofOnly<Cue>,
  input: fn(Size) -> Row<n>,
  keep_going: fn(Int, Row<n>, Row<n>) -> Bool,
) -> Size {
  spec first = cue.frame_at(start, step)

  require 0 <= @next < @slots.size
  proved require @follows(cue.group, first)
    and filter.follows(cue.group, first)
    and weights.suit(cue.group)
  proved require start % step == 0 and every at in 0..end {
    if at % step == 0 and at <= 1 << 56 and input(at) returns row {
      cue.group.is_input(cue.frame_at(at, step), row)
    }
  }

  var at = start, next = @next, head = @head
  edit slots = @slots[..]

  // With two rows in a pass, a filter's last and older values swap registers instead of moving.
  while at < end {
    invariant at % step == 0 and filter.follows(cue.group, cue.frame_at(at, step))
    invariant lap_follows(slots, next, head, cue.group, cue.frame_at(at, step))

    row = input(at)
    proof rows_follow(at, step)
    sum = add_to_lap(edit slots, edit next, edit head, filter.energy(weights, row))
    if not keep_going(at, row, sum) { break }
    at += step
    if at >= end { break }

    second_row = input(at)
    second_sum = add_to_lap(edit slots, edit next, edit head, filter.energy(weights, second_row))
    if not keep_going(at, second_row, second_sum) { break }
    at += step
  }

  @head = head
  @next = next
  at
}

inline fn add_to_lap<n>(
  edit slots: [Row<n>],
  edit next: Int,
  edit head: Row<n>,
  row: Row<n>,
) -> Row<n> {
  claim every cue: Cue {
    Cue { group, frame } = cue
    if lap_follows(old slots, old next, old head, group, frame) and group.is_energy(frame, row) {
      lap_follows(slots, next, head, group, frame + 1) and group.is_sum(frame, result)
    }
  }

  head = plus(head, row)
  sum = plus(slots[next], head)
  slots[next] = row
  next += 1
  if next >= slots.size {
    sum_tails(edit slots)
    head = zeros<n>()
    next = 0
  }

  prove every k in 0..n {
    lap_of(old slots, old next, old head, k).leads_to(row[k], lap_of(slots, next, head, k), sum[k])
  }

  sum
}

// Replaces each slot with the sum of those after it.
inline fn sum_tails<n>(edit slots: [Row<n>]) {
  claim every i, slot in slots {
    every k in 0..n { identical(slot[k], sum_from(column(old slots, k), i + 1)) }
  }

  var tail = zeros<n>()
  for i in reverse 0..slots.size {
    invariant every k in 0..n { identical(tail[k], sum_from(column(old slots, k), i)) }

    row = copy slots[i]
    slots[i] = tail
    tail = plus(tail, row)
  }
}

pub inline fn mean(sum: F32, window: Count) -> F32 { sum * (1.0 / F32(window)) }

// Returns the largest sum whose mean isn't above the threshold. A larger sum never has a smaller
// mean, so comparing sums with this gives the same answers, and saves a multiplication a frame.
pub fn sum_limit(threshold: F32, window: Count) -> F32 {
  require not (threshold < 0.0)
  claim is_limit(result, threshold, window)

  // Floats that aren't negative are in the same order as their bits.
  var low: Int = 0, high: Int = F32.infinity().bits()
  while low < high {
    invariant 0 <= low <= high <= F32.infinity().bits() and not is_past(low, threshold, window)
    invariant high == F32.infinity().bits() or is_past(high + 1, threshold, window)

    middle = (low + high + 1) / 2
    if mean(F32.from_bits(u32(middle)), window) > threshold {
      high = middle - 1
    } else {
      low = middle
    }
  }

  proof boundary_is_limit(u32(low), threshold, window)
  F32.from_bits(u32(low))
}

// Whether a sum is above the limit exactly when its mean is above the threshold.
pub spec fn is_limit(limit: F32, threshold: F32, window: Count) -> Bool {
  opaque

  every sum: F32 { (sum > limit) == (sum * (1.0 / F32(window)) > threshold) }
}
