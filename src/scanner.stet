// Compares envelopes with their thresholds, and runs a trigger for each channel. Crossings are
// rare, so vector code skips from one to the next, and the triggers take the frames between at
// once.
import ./plan { Count }
import ./rows { Row, lanes }
import ./spans { Span }
import ./trigger { Switch, Trigger }

// A muscle switched on or off. No frame after `decided_at` had any part in deciding so.
pub data Event { channel: Size, switch: Switch, decided_at: Size }

pub type Scanner {
  thresholds: List<Row>,    // For each group.
  triggers: List<Trigger>,  // For each channel.
}

pub fn Scanner.new(thresholds: [F32], min_frames: Count) -> Scanner {
  // Nothing is above infinity, so a spare lane never crosses.
  var rows = List.filled(thresholds.size.ceil_div(lanes), [F32.infinity(); lanes])
  for channel, threshold in thresholds { rows[channel / lanes][channel % lanes] = threshold }
  Scanner { thresholds: rows, triggers: List.filled(thresholds.size, Trigger(min_frames)) }
}

// Takes the next rows of a group's envelope. Each channel's events are added in order.
pub fn Scanner.scan(edit self, group: Size, rows: [Row], edit events: List<Event>) {
  first = group * lanes
  var done: Size = 0
  while done < rows.size {
    (above, count) = steady_start(rows[done..], @thresholds[group])
    for lane, edit trigger in @triggers[first..min(first + lanes, @triggers.size)] {
      if trigger.advance(((above >> lane) & 1) == 1, count) is some(decision) {
        events.push(Event {
          channel: first + lane,
          switch: decision.switch,
          decided_at: decision.decided_at,
        })
      }
    }

    done += count
  }
}

pub fn Scanner.open_burst(self, channel: Size) -> Span? { @triggers[channel].open_burst() }

// Returns each channel's bursts, given every event so far. That includes one that hasn't ended.
pub fn Scanner.bursts(self, events: [Event]) -> List<List<Span>> {
  var channels = List.filled(@triggers.size, List<Span>())
  for event in events {
    if event.switch is :off(span) { channels[event.channel].push(span) }
  }

  for channel, edit spans in channels {
    if @open_burst(channel) is some(span) { spans.push(span) }
  }

  channels
}

// Returns the lanes that are above their thresholds in the first row, and for how many rows that
// stays so.
simd fn steady_start(rows: [Row], thresholds: Row) -> (u32, Count) {
  require not rows.is_empty()

  above = lanes_above(rows[0], thresholds)
  for count in 1..rows.size {
    if lanes_above(rows[count], thresholds) != above { return (above, count) }
  }

  (above, rows.size)
}

inline fn lanes_above(row: Row, thresholds: Row) -> u32 {
  var bits: u32 = 0
  for k in 0..lanes {
    bits |= if row[k] > thresholds[k] { u32(1) << k } else { 0 }
  }

  bits
}
