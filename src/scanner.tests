import /tests/helpers { span }
import /tests/plain
import ./rows { lanes_above }

// Only proofs read a group.
fn unknown() -> ProofOnly<Group> { proof_only(Group {}) }

fn scanned(values: [F32], min_frames: Count) -> (Scanner, List<Event>) {
  var scanner = Scanner(0, 1, min_frames), events = List<Event>()
  for value in values {
    scanner.step(lanes_above([value], [F32(1)]), edit events, unknown())
  }

  (scanner, events)
}

fn bursts_over_one(values: [F32], min_frames: Count) -> List<Span> {
  (scanner, events) = scanned(values, min_frames)
  var bursts = List<Span>()
  for event in events {
    if event.switch is :off(span) { bursts.push(span) }
  }

  if scanner.open_burst(0) is some(span) { bursts.push(span) }
  bursts
}

test "a frame that's exactly at the threshold ends a burst" {
  expect bursts_over_one([2.0, 2.0, 1.0, 2.0, 1.0, 2.0, 2.0], 2) == [span(0, 2), span(5, 7)]
}

test "a stretch that's one frame short is ignored, and one of exactly the minimum is a burst" {
  (_, events) = scanned([2.0, 2.0, 0.0, 2.0, 2.0, 2.0, 0.0, 0.0], 3)
  expect events == [
    Event { channel: 0, switch: :on(3), decided_at: 5 },
    Event { channel: 0, switch: :off(span(3, 6)), decided_at: 6 },
  ]
}

test "a long stretch switches on once, at the frame that made it long enough" {
  (scanner, events) = scanned(List.filled(20, F32(2)), 3)
  expect events == [Event { channel: 0, switch: :on(0), decided_at: 2 }]
  expect scanner.open_burst(0) == span(0, 20)
}

test "every short envelope has the plain version's bursts" {
  for pattern in 0..256 {
    values = List.filled_by(8, frame => F32(1 + ((pattern >> frame) & 1)))
    for min_frames in 1..=9 {
      expect bursts_over_one(values, min_frames) == plain.bursts(values, 1.0, min_frames)
    }
  }
}

// The plain version of one lane at one frame. The `count` frames before that were above.
fn plain_switch(frame: Size, is_above: Bool, count: Size, min_frames: Count) -> Switch? {
  if is_above and count + 1 == min_frames { return :on(frame - count) }
  if not is_above and count >= min_frames { return :off(span(frame - count, frame)) }
  none
}

type Few = Int where 1 <= it <= 6

// Each run is a list of frames. A frame flips the lanes that are in both of its masks, so that a
// lane often holds for a while.
test "a scanner decides what counting each lane's frames does" (
  runs: List<List<(u16, u16)>>,
  min_frames: Few,
) {
  var scanner = Scanner(32, 16, min_frames), counts = List.filled(16, Size(0))
  var above: Lanes = 0, frame: Size = 0
  for run in runs {
    var events = List<Event>(), wanted = List<Event>()
    for ahead, (first, second) in run {
      above ^= first & second
      if run.size == 1 {
        if not scanner.skip(above, unknown()) { scanner.step(above, edit events, unknown()) }
      } else if above != scanner.above {
        scanner.cross(ahead, above, edit events, unknown())
      }

      for lane, edit count in counts {
        is_above = ((above >> lane) & 1) == 1
        if plain_switch(frame, is_above, count, min_frames) is some(switch) {
          wanted.push(Event { channel: 32 + lane, switch, decided_at: frame })
        }

        count = if is_above { count + 1 } else { 0 }
      }

      frame += 1
    }

    if run.size != 1 { scanner.pass(run.size, edit events, unknown()) }
    expect events.sorted_by(event => (event.decided_at, event.channel)) == wanted
    for lane, count in counts {
      open: Span? = if count >= min_frames { span(frame - count, frame) } else { none }
      expect scanner.open_burst(lane) == open
    }
  }
}
