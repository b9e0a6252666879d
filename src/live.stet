import ./envelope { LiveEnvelope }
import ./plan { Count, Plan }
import ./problems { Problem }
import ./samples { checked_frames }
import ./scanner { Event, Scanner }
import ./spans { Span }

// Finds bursts in samples as they arrive, as a controller would. Its memory doesn't grow.
pub type Live { channels: Count, envelope: LiveEnvelope, scanner: Scanner }

pub fn start(plan: Plan, thresholds: [F32]) -> Live {
  scanner = Scanner(thresholds, plan.min_frames)
  Live { channels: plan.channels, envelope: LiveEnvelope(plan), scanner }
}

// Takes any number of whole frames, and returns what they decide, by frame and then by channel.
//
// An event's frames count from the start of the stream. A packet that's refused changes nothing,
// and the frame that its problem names counts from the start of that packet.
pub fn Live.push(edit self, samples: [F32]) -> List<Event> fails Problem {
  claim if fails { identical(self, old self) }

  _ = checked_frames(samples, @channels)
  var events = List<Event>()
  @envelope.push(samples, (group, rows) => @scanner.scan(group, rows, edit events))
  events.sort_by(event => (event.decided_at, event.channel))
  events
}

// Returns a channel's burst so far if its muscle is on, and otherwise none.
pub fn Live.open_burst(self, channel: Size) -> Span? { @scanner.open_burst(channel) }

// Returns each channel's bursts, by replaying a whole recording.
pub fn find(plan: Plan, thresholds: [F32], samples: [F32]) -> List<List<Span>> fails Problem {
  var live = start(plan, thresholds)
  events = live.push(samples)
  live.scanner.bursts(events)
}
