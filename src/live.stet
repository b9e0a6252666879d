import ./follower { Follower, Glance }
import ./plan { Count, Plan }
import ./problems { Problem }
import ./rows { Lanes, group_count, max_lanes, of_group }
import ./samples { checked_frames }
import ./scanner { Event }
import ./spans { Span }

// Finds bursts in samples as they arrive, as a controller would. Its memory doesn't grow.
pub type Live { channels: Count, groups: Groups }

type Groups =
  | narrow(Box<Follower<4>>)
  | medium(Box<Follower<8>>)
  | wide(Box<Follower<16>>)
  | several(List<Box<Follower<16>>>)

// `limits` has a `sum_limit` for each channel.
pub fn start(plan: Plan, limits: [F32]) -> Live {
  groups: Groups = match plan.channels {
    1..=4 => :narrow(Box.of(Follower<4>(plan, 0, limits)))
    5..=8 => :medium(Box.of(Follower<8>(plan, 0, limits)))
    9..=16 => :wide(Box.of(Follower<16>(plan, 0, limits)))
    else => :several(List.filled_by(group_count(plan.channels), group => {
      Box.of(Follower<16>(plan, group * max_lanes, of_group(limits, group)))
    }))
  }

  Live { channels: plan.channels, groups }
}

// Takes any number of whole frames, and returns what they decide, by frame and then by channel.
//
// An event's frames count from the start of the stream. A packet that's refused changes nothing,
// and the frame that its problem names counts from the start of that packet.
pub inline fn Live.push(edit self, samples: [F32]) -> List<Event> fails Problem {
  claim if fails { identical(self, old self) }

  if samples.size == @channels {
    glance: Glance = match edit @groups {
      :narrow(group) => group.glance(samples)
      :medium(group) => group.glance(samples)
      :wide(group) => group.glance(samples)
      :several(_) => :declined
    }

    if glance is :quiet { return [] }
    if glance is :unsettled(above) { return @finish_frame(above) }
  }

  @push_packet(samples)
}

fn Live.finish_frame(edit self, above: Lanes) -> List<Event> {
  var events = List<Event>()
  match edit @groups {
    :narrow(group) => group.scanner.step(above, edit events, group.group)
    :medium(group) => group.scanner.step(above, edit events, group.group)
    :wide(group) => group.scanner.step(above, edit events, group.group)
    :several(_) => panic("only a lone group is glanced at")
  }

  in_order(events)
}

fn Live.push_packet(edit self, samples: [F32]) -> List<Event> fails Problem {
  frames = Count.of(checked_frames(samples, @channels)) else return []
  var events = List<Event>()
  match edit @groups {
    :narrow(group) => group.take_packet(samples, @channels, frames, edit events)
    :medium(group) => group.take_packet(samples, @channels, frames, edit events)
    :wide(group) => group.take_packet(samples, @channels, frames, edit events)
    :several(groups) => for index, edit group in groups {
      group.take_packet(samples[index * max_lanes..], @channels, frames, edit events)
    }
  }

  in_order(events)
}

inline fn in_order(take events: List<Event>) -> List<Event> {
  if events.size > 1 { events.sort_by(event => (event.decided_at, event.channel)) }
  events
}

// Returns a channel's burst so far if its muscle is on, and otherwise none.
pub fn Live.open_burst(self, channel: Size) -> Span? {
  match @groups {
    :narrow(group) => group.scanner.open_burst(channel)
    :medium(group) => group.scanner.open_burst(channel)
    :wide(group) => group.scanner.open_burst(channel)
    :several(groups) => groups[channel / max_lanes].scanner.open_burst(channel % max_lanes)
  }
}
