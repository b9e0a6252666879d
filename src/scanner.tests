import /tests/helpers { span }
import /tests/plain
import /tests/trigger { Trigger }
import ./rows { lanes_above }

// Only proofs read a group.
fn unknown() -> ProofOnly<Group> { proof_only(Group {}) }

fn bursts_over_one(values: [F32], min_frames: Count) -> List<Span> {
  var scanner = Scanner(0, 1, min_frames), events = List<Event>(), bursts = List<Span>()
  for value in values {
    scanner.step(lanes_above([value], [F32(1)]), edit events, unknown())
  }

  for event in events {
    if event.switch is :off(span) { bursts.push(span) }
  }

  if scanner.open_burst(0) is some(span) { bursts.push(span) }
  bursts
}

test "a frame that's exactly at the threshold ends a burst" {
  expect bursts_over_one([2.0, 2.0, 1.0, 2.0, 1.0, 2.0, 2.0], 2) == [span(0, 2), span(5, 7)]
}

test "every short envelope has the plain version's bursts" {
  for pattern in 0..256 {
    values = List.filled_by(8, frame => F32(1 + ((pattern >> frame) & 1)))
    for min_frames in 1..=9 {
      expect bursts_over_one(values, min_frames) == plain.bursts(values, 1.0, min_frames)
    }
  }
}

type Few = Int where 1 <= it <= 6

// Each run is a list of frames. A frame flips the lanes that are in both of its masks, so that a
// lane often holds for a while.
test "a scanner decides what a trigger for each lane does" (
  runs: List<List<(u16, u16)>>,
  min_frames: Few,
) {
  var scanner = Scanner(32, 16, min_frames), triggers = List.filled(16, Trigger(min_frames))
  var above: Lanes = 0
  for run in runs {
    var events = List<Event>(), wanted = List<Event>()
    for ahead, (first, second) in run {
      above ^= first & second
      if run.size == 1 {
        if not scanner.skip(above, unknown()) { scanner.step(above, edit events, unknown()) }
      } else if above != scanner.above {
        scanner.cross(ahead, above, edit events, unknown())
      }

      for lane, edit trigger in triggers {
        made = trigger.advance(((above >> lane) & 1) == 1, 1) else continue
        wanted.push(Event { channel: 32 + lane, switch: made.switch, decided_at: made.decided_at })
      }
    }

    if run.size != 1 { scanner.pass(run.size, edit events, unknown()) }
    expect events.sorted_by(event => (event.decided_at, event.channel)) == wanted
    for lane, trigger in triggers { expect scanner.open_burst(lane) == trigger.open_burst() }
  }
}
