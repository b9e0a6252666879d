import ./live { Live }
import ./plan { Amplifier }
import ./problems { Problem }
import ./rule { RulePlan }
import ./scanner { Event }
import ./spans { Span }
import ./vote { Announcement, Vote }

// A live stream that also announces steps, by a rule. Its memory doesn't grow.
pub type Announcer { live: Live, vote: Vote }

// What a packet's frames decide.
pub data Update { events: List<Event>, announcements: List<Announcement> }

// `live` is a stream that has taken no frames.
pub fn start(take live: Live, rule: RulePlan, amplifier: Amplifier) -> Announcer {
  Announcer { live, vote: Vote(rule, amplifier) }
}

// Takes a packet as `Live.push` does, and returns the same events, with the announcements at its
// frames. A packet that's refused changes nothing.
pub fn Announcer.push(edit self, samples: [F32]) -> Update fails Problem {
  events = @live.push(samples)
  announcements = @vote.take_packet(samples, events)
  Update { events, announcements }
}

// Returns a channel's burst so far if its muscle is on, and otherwise none.
pub fn Announcer.open_burst(self, channel: Size) -> Span? { @live.open_burst(channel) }
