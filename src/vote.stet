// Applies a step rule to a live stream's events, a frame at a time.
import ./plan { Amplifier, Count }
import ./rule { RulePlan }
import ./scanner { Event }

// A step is coming. No frame after `frame` had any part in saying so.
pub data Announcement {
  frame: Size,
  voters: List<Size>,  // Those that are on, in channel order.
}

pub type Vote {
  rule: RulePlan,
  clip_low: F32,
  clip_high: F32,
  is_on: List<Bool>,      // For each channel, at the last frame that was seen.
  holds: Bool = false,    // Whether the rule held at that frame.
  paused_until: Int = 0,  // The first frame that's a whole pause after the latest start.
  seen: Size = 0,
}

pub fn Vote.new(rule: RulePlan, amplifier: Amplifier) -> Vote {
  Vote {
    rule,
    clip_low: amplifier.clip_low,
    clip_high: amplifier.clip_high,
    is_on: List.filled(amplifier.channels, false),
  }
}

// Takes a packet that a live stream has accepted, and the events that it gave for it.
pub fn Vote.take_packet(edit self, samples: [F32], events: [Event]) -> List<Announcement> {
  var announcements = List<Announcement>(), next: Size = 0
  for frame in samples.chunks(@is_on.size) {
    first = next
    while next < events.size and events[next].decided_at == @seen { next += 1 }
    if @take_frame(frame, events[first..next]) is some(announcement) {
      announcements.push(announcement)
    }
  }

  announcements
}

inline fn Vote.take_frame(edit self, samples: [F32], events: [Event]) -> Announcement? {
  (frame, held) = (@seen, @holds)
  @seen += 1
  if not events.is_empty() { @switch(events) }
  if @has_clipped(samples, @rule.voters) or @has_clipped(samples, @rule.vetoes) {
    @paused_until = frame + @rule.pause
    return none
  }

  if held or not @holds or frame < @paused_until { return none }

  @paused_until = frame + @rule.pause
  Announcement { frame, voters: @rule.voters.filter(channel => @is_on[channel]) }
}

// All of a frame's switches are made before the votes are counted.
fn Vote.switch(edit self, events: [Event]) {
  for event in events { @is_on[event.channel] = event.switch is :on(_) }
  @holds = @rule.voters.count(channel => @is_on[channel]) >= @rule.needed
    and not @rule.vetoes.any(channel => @is_on[channel])
}

inline fn Vote.has_clipped(self, samples: [F32], channels: [Size]) -> Bool {
  channels.any(channel => samples[channel] <= @clip_low or samples[channel] >= @clip_high)
}
