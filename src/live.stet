part proofs/live

import ./follower { Follower, Glance }
import ./model { Cue, Group, Track, group_of, past_is_fixed, signal_of }
import ./plan { Count, Plan }
import ./problems { Problem }
import ./rows { Lanes, group_count, max_lanes, of_group }
import ./samples { checked_frames, is_recording }
import ./scanner { Event, in_order, is_due, is_open_burst }
import ./spans { Span }

// Finds bursts in samples as they arrive, as a controller would. Its memory doesn't grow.
pub type Live { channels: Count, groups: Groups, heard: ProofOnly<Heard> }
  claim @heard.is_whole() and @heard.tracks.size == @channels and @groups.follow(@heard)

type Groups =
  | narrow(Box<Follower<4>>)
  | medium(Box<Follower<8>>)
  | wide(Box<Follower<16>>)
  | several(List<Box<Follower<16>>>)

// `limits` has a `sum_limit` for each channel.
pub fn start(plan: Plan, limits: [F32]) -> Live {
  require limits.size == plan.channels
  claim identical(tracks_of(result), limits.map(limit => Track { plan, limit, signal: [] }))

  heard: ProofOnly<Heard> = proof_only(silence(plan, limits))
  groups: Groups = match plan.channels {
    1..=4 => :narrow(follower_for<4>(plan, limits, 0))
    5..=8 => :medium(follower_for<8>(plan, limits, 0))
    9..=16 => :wide(follower_for<16>(plan, limits, 0))
    else => :several(List.filled_by(group_count(plan.channels), group => {
      follower_for<16>(plan, limits, group)
    }))
  }

  Live { channels: plan.channels, groups, heard }
}

fn follower_for<n>(plan: Plan, limits: [F32], group: Size) -> Box<Follower<n>> {
  claim serves(result, silence(plan, limits), group * max_lanes)

  first = group * max_lanes
  own = of_group(limits, group)
  spec tracks = group_of(silence(plan, limits).tracks, first)
  Box.of(Follower<n>(plan, first, own, proof_only(tracks)))
}

// Takes any number of whole frames, and returns what they decide, by frame and then by channel.
//
// An event's frames count from the start of the stream. A packet that's refused changes nothing,
// and the frame that its problem names counts from the start of that packet.
pub inline fn Live.push(edit self, samples: [F32]) -> List<Event> fails Problem {
  claim succeeds == is_recording(samples, old @channels)
  claim if fails { identical(self, old self) }

  // The stream keeps no trace of where a packet began, and returns just what its frames decide.
  claim if succeeds { identical(@heard, (old @heard).and_then(samples)) }
  claim if succeeds {
    @heard.decides(result, (old @heard).frames) and is_by_time(result)
  }

  if samples.size == @channels {
    spec heard = @heard.and_then(samples)
    proof packet_continues(@heard, samples, 0)
    longer: ProofOnly<Group> = proof_only(group_of(heard.tracks, 0))
    glance: Glance = match edit @groups {
      :narrow(group) => group.glance(samples, longer)
      :medium(group) => group.glance(samples, longer)
      :wide(group) => group.glance(samples, longer)
      :several(_) => :declined
    }

    if glance is not :declined { @heard = proof_only(heard) }
    if glance is :quiet { return [] }
    if glance is :pending(above) { return @groups.finish_frame(above, @heard) }
  }

  @push_packet(samples)
}

fn Groups.finish_frame(edit self, above: Lanes, heard: ProofOnly<Heard>) -> List<Event> {
  proved require @await_last(above, heard)
  claim @follow(heard) and heard.decides(result, heard.frames - 1) and is_by_time(result)

  by_time(match edit self {
    :narrow(group) => group.finish_frame(above)
    :medium(group) => group.finish_frame(above)
    :wide(group) => group.finish_frame(above)
    :several(_) => panic("only a lone group is glanced at")
  })
}

fn Live.push_packet(edit self, samples: [F32]) -> List<Event> fails Problem {
  claim succeeds == is_recording(samples, old @channels)
  claim if fails { identical(self, old self) }
  claim if succeeds { identical(@heard, (old @heard).and_then(samples)) }
  claim if succeeds {
    @heard.decides(result, (old @heard).frames) and is_by_time(result)
  }

  frames = Count.of(checked_frames(samples, @channels)) else return []
  packet = Packet { samples, channels: @channels, frames, after: @heard }
  var events = List<Event>()
  match edit @groups {
    :narrow(group) => packet.feed(edit group, 0, edit events)
    :medium(group) => packet.feed(edit group, 0, edit events)
    :wide(group) => packet.feed(edit group, 0, edit events)
    :several(groups) => packet.feed_each(edit groups, edit events)
  }

  @heard = proof_only(@heard.and_then(samples))
  by_time(events)
}

// Samples that have been checked.
data Packet { samples: [F32], channels: Count, frames: Count, after: ProofOnly<Heard> }

inline fn Packet.feed<n>(
  self,
  edit group: Box<Follower<n>>,
  first: Size,
  edit events: List<Event>,
) {
  spec heard = @after.and_then(@samples)

  proved require @is_whole() and first < @channels and serves(group, @after, first)
  proved require heard.decides_below(events, @after.frames, first)
  claim serves(group, heard, first)
    and heard.decides_below(events, @after.frames, first + max_lanes)

  proof packet_continues(@after, @samples, first)
  longer: ProofOnly<Group> = proof_only(group_of(heard.tracks, first))
  group.take_packet(@samples[first..], @channels, @frames, edit events, longer)
}

fn Packet.feed_each(self, edit groups: [Box<Follower<16>>], edit events: List<Event>) {
  spec heard = @after.and_then(@samples)

  proved require @is_whole() and all_serve(groups, @after) and events.is_empty()
  claim all_serve(groups, heard) and heard.decides(events, @after.frames)

  for index in 0..groups.size { @feed(edit groups[index], index * max_lanes, edit events) }
}

inline fn by_time(take events: List<Event>) -> List<Event> {
  claim every event: Event { result.has(event) == events.has(event) }
  claim if in_order(events) { in_order(result) and is_by_time(result) }

  if events.size > 1 { events.sort_by(event => (event.decided_at, event.channel)) }
  events
}

// Returns a channel's burst so far if its muscle is on, and otherwise none.
pub fn Live.open_burst(self, channel: Size) -> Span? {
  claim if channel < @channels { is_open_burst(@heard.tracks[channel], @heard.frames, result) }

  match @groups {
    :narrow(group) => group.scanner.open_burst(channel)
    :medium(group) => group.scanner.open_burst(channel)
    :wide(group) => group.scanner.open_burst(channel)
    :several(groups) => groups[channel / max_lanes].scanner.open_burst(channel % max_lanes)
  }
}

// All that a stream has been given, with a track for each channel.
spec data Heard { tracks: List<Track>, frames: Int }

pub spec fn tracks_of(live: Live) -> [Track] { live.heard.tracks }

pub spec fn frames_of(live: Live) -> Int { live.heard.frames }

spec fn Heard.and_then(self, samples: [F32]) -> Heard {
  opaque

  claim result.tracks.size == @tracks.size

  channels = Count.of(@tracks.size) else return self
  Heard {
    tracks: range_list(0, channels).map(channel => Track {
      ..@tracks[channel],
      signal: @tracks[channel].signal + signal_of(samples, channels, channel),
    }),
    frames: @frames + samples.size / channels,
  }
}

// Whether these are exactly the events that are due from the frame `first` on, each once.
spec fn Heard.decides(self, events: [Event], first: Int) -> Bool {
  @decides_below(events, first, @tracks.size)
}

spec fn Heard.decides_below(self, events: [Event], first: Int, channels: Int) -> Bool {
  in_order(events) and every event: Event {
    events.has(event)
      == (event.channel < min(channels, @tracks.size)
        and first <= event.decided_at < @frames
        and is_due(@tracks[event.channel], event))
  }
}

spec fn is_by_time(events: [Event]) -> Bool {
  every j in 0..events.size {
    every i in 0..j {
      (events[i].decided_at, events[i].channel) < (events[j].decided_at, events[j].channel)
    }
  }
}

// No sample after an event's frame has any part in whether it's due.
pub proof fn decisions_ignore_the_future(track: Track, other: Track, event: Event) {
  require other.continues(track, event.decided_at + 1)
  claim is_due(track, event) == is_due(other, event)

  past_is_fixed(track, other, event.decided_at + 1)
}

// Two packets give a channel the same signal as one that holds them both.
pub proof fn packets_leave_no_trace(first: [F32], second: [F32], channels: Count, channel: Size) {
  require first.size % channels == 0, channel < channels
  claim identical(
    signal_of(first + second, channels, channel),
    signal_of(first, channels, channel) + signal_of(second, channels, channel),
  )
}
