import ./envelope { visit_hindsight }
import ./plan { Plan }
import ./problems { Problem }
import ./samples { checked_frames }
import ./scanner { Event, Scanner }
import ./spans { Span }

// Returns each channel's bursts.
pub fn find(plan: Plan, thresholds: [F32], samples: [F32]) -> List<List<Span>> fails Problem {
  frames = checked_frames(samples, plan.channels)

  // The envelope comes last frame first. A burst is the same in either direction, so it's scanned
  // as it comes, and the answers are mirrored.
  var scanner = Scanner(thresholds, plan.min_frames), events = List<Event>()
  visit_hindsight(plan, samples, (group, rows) => scanner.scan(group, rows, edit events))
  scanner.bursts(events).map(spans => mirrored(spans, frames))
}

fn mirrored(spans: [Span], frames: Size) -> List<Span> {
  spans.reversed().map(span => Span { start: frames - span.end, end: frames - span.start })
}
