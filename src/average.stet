// A moving average that never subtracts.
//
// A running total of floats would keep the rounding error of one huge artifact long after it had
// left the window. So time is cut into laps as long as the window, and each window's sum is a tail
// of the last lap plus the head of this one. That takes three additions a frame, for any window.
import ./plan { Count }
import ./rows { Row, lanes, zeros }

pub type MovingAverage {
  // The slots before `next` hold this lap's rows. Each of the others holds the sum of the rows that
  // came after it in the last lap.
  slots: List<Row>,
  next: Size = 0,
  head: Row = zeros,  // The sum of this lap's rows.
} where next < slots.size

// The rows before the first count as zeros.
pub fn MovingAverage.new(window: Count) -> MovingAverage {
  MovingAverage { slots: List.filled(window, zeros) }
}

// Replaces each row with the mean of the window that ends at it.
pub simd fn MovingAverage.smooth(edit self, edit rows: [Row]) {
  scale = 1.0 / F32(@slots.size)
  var done: Size = 0
  while done < rows.size {
    count = min(rows.size - done, @slots.size - @next)
    head =
      average_part(edit rows[done..done + count], edit @slots[@next..@next + count], @head, scale)
    if @next + count < @slots.size {
      @head = head
      @next += count
    } else {
      sum_tails(edit @slots[..])
      @head = zeros
      @next = 0
    }

    done += count
  }
}

// Handles rows that are all in one lap, and returns the lap's new head.
inline fn average_part(edit rows: [Row], edit slots: [Row], old_head: Row, scale: F32) -> Row {
  require slots.size == rows.size

  var head = old_head
  for i in 0..rows.size {
    row = copy rows[i]
    var mean = copy slots[i]
    for k in 0..lanes { head[k] += row[k] }
    for k in 0..lanes { mean[k] = (mean[k] + head[k]) * scale }
    slots[i] = row
    rows[i] = mean
  }

  head
}

// Replaces each slot with the sum of those after it.
inline fn sum_tails(edit slots: [Row]) {
  var tail = zeros
  for i in reverse 0..slots.size {
    row = copy slots[i]
    slots[i] = tail
    for k in 0..lanes { tail[k] += row[k] }
  }
}
