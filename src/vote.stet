// Applies a step rule to a live stream's events, a frame at a time.
part proofs/vote

import ./plan { Amplifier }
import ./rule { RulePlan }
import ./scanner { Event, is_due }
import ./spans { Span }
import ./step_model {
  Scene, announcements_ignore_the_future, decisions_ignore_the_wait, same_muscles_are_on,
  votes_are_fixed,
}

// A step is coming. No frame after `frame` had any part in saying so.
pub data Announcement {
  frame: Size,
  voters: List<Size>,  // Those that were on when the step was decided, in channel order.
}

// A step that has been decided, and the frame at which to announce it.
data Decision { due_at: Int, voters: List<Size> }

pub type Vote {
  rule: RulePlan,
  clip_low: F32,
  clip_high: F32,
  named: List<Size>,    // The voters and the vetoes.
  is_on: List<Bool>,    // For each channel, at the last frame that was seen.
  holds: Bool = false,  // Whether the rule held at that frame.
  paused_until: Int,    // The first frame after the warm-up and every pause so far.
  pub readonly seen: Size = 0,

  // A wait is no longer than the pause, so only one step can be waiting.
  waiting: Decision? = none,
}

pub fn Vote.new(rule: RulePlan, amplifier: Amplifier) -> Vote {
  claim result.seen == 0
  claim every scene: Scene {
    if scene.is_for(rule, amplifier) and rule.fits(amplifier.channels) { result.follows(scene) }
  }

  Vote {
    rule,
    clip_low: amplifier.clip_low,
    clip_high: amplifier.clip_high,
    named: rule.voters + rule.vetoes,
    is_on: List.filled(amplifier.channels, false),
    paused_until: rule.warm_up,
  }
}

// Takes a packet that a live stream has accepted, and the events that it gave for it.
internal fn Vote.take_packet(
  edit self,
  samples: [F32],
  events: [Event],
  scene: ProofOnly<Scene>,
) -> List<Announcement> {
  spec start = old @seen
  spec end = start + samples.size / scene.tracks.size

  proved require @follows(scene) and is_packet(samples, scene, @seen)
  proved require are_due(events, scene, start, end) and are_by_frame(events)
  claim @follows(scene) and @seen == end
  claim are_announced(result, scene, start, end)

  channels = @is_on.size
  var announcements = List<Announcement>(), at: Size = 0, next: Size = 0

  // Dividing to count the frames would slow a packet that has just one.
  while at + channels <= samples.size {
    invariant @follows(scene) and start <= @seen <= end and at == (@seen - start) * channels
    invariant are_announced(announcements, scene, start, @seen)
    invariant next <= events.size
      and every i, event in events { (i < next) == (event.decided_at < @seen) }

    first = next
    while next < events.size and events[next].decided_at == @seen { next += 1 }

    @take_frame(samples[at..at + channels], events[first..next], edit announcements, scene)
    at += channels
  }

  announcements
}

inline fn Vote.take_frame(
  edit self,
  samples: [F32],
  events: [Event],
  edit announcements: List<Announcement>,
  scene: ProofOnly<Scene>,
) {
  proved require @follows(scene)
    and is_frame(samples, scene, @seen)
    and are_due(events, scene, @seen, @seen + 1)
  claim @follows(scene) and @seen == old @seen + 1
  claim if scene.is_announced(old @seen) {
    announcements
      == old announcements
        + [Announcement { frame: old @seen, voters: scene.voters_on(old @seen - scene.rule.wait) }]
  } else {
    announcements == old announcements
  }

  (frame, held) = (@seen, @holds)
  if events.is_empty() {
    proof nothing_switches(self, scene, frame)
  } else {
    @switch(events, scene)
  }

  @seen += 1
  is_clipped =
    @named.any(channel => samples[channel] <= @clip_low or samples[channel] >= @clip_high)

  // Only the latest end of a pause matters, though the model looks at them all.
  prove scene.is_decided(frame)
    == (not is_clipped and @holds and not held and frame >= @paused_until)
  if is_clipped {
    @paused_until = max(@paused_until, frame + @rule.clip_pause)
    @waiting = none  // Its announcement would fall in this pause.
    return
  }

  // A step that waits a whole pause is due at the first frame that can decide another.
  @announce_if_due(frame, edit announcements)
  if held or not @holds or frame < @paused_until { return }

  @paused_until = frame + @rule.pause
  voters = @rule.voters.filter(channel => @is_on[channel])
  @waiting = Decision { due_at: frame + @rule.wait, voters }
  @announce_if_due(frame, edit announcements)  // With no wait, it's due at once.
}

inline fn Vote.announce_if_due(edit self, frame: Size, edit announcements: List<Announcement>) {
  if @waiting?.due_at == frame and @waiting.take() is some(step) {
    announcements.push(Announcement { frame, voters: step.voters })
  }
}

// All of a frame's switches are made before the votes are counted.
fn Vote.switch(edit self, events: [Event], scene: ProofOnly<Scene>) {
  proved require @follows(scene) and are_due(events, scene, @seen, @seen + 1)
  claim @has_counted(scene, @seen)
    and identical(self, Vote { ..old self, is_on: @is_on, holds: @holds })

  proof events_are_the_switches(events, scene, @seen)
  for index, event in events {
    invariant @is_on.size == scene.tracks.size and every channel, is_on in @is_on {
      is_on == scene.is_on(channel, @seen)
        or any i in index..events.size { events[i].channel == channel }
    }

    @is_on[event.channel] = event.switch is :on(_)
  }

  proof lists_the_voters(scene.rule.voters, @is_on, scene, @seen)
  @holds = @rule.voters.count(channel => @is_on[channel]) >= @rule.needed
    and not @rule.vetoes.any(channel => @is_on[channel])
}

// Whether these are exactly the scene's announcements from `start` up to `end`, in order.
pub spec fn are_announced(
  announcements: [Announcement],
  scene: Scene,
  start: Int,
  end: Int,
) -> Bool {
  are_in_order(announcements)
    and (every one in announcements {
      start <= one.frame < end
        and scene.is_announced(one.frame)
        and one.voters == scene.voters_on(one.frame - scene.rule.wait)
    })
    and every frame in start..end {
      not scene.is_announced(frame) or any one in announcements { one.frame == frame }
    }
}

// Whether each of `waited` comes exactly `wait` after one of `at_once`, and has its voters.
pub spec fn are_delayed(waited: [Announcement], at_once: [Announcement], wait: Int) -> Bool {
  every one in waited {
    any other in at_once {
      one.frame == other.frame + wait and one.voters == other.voters
    }
  }
}

pub spec fn are_in_order(announcements: [Announcement]) -> Bool {
  every j in 0..announcements.size {
    every i in 0..j { announcements[i].frame < announcements[j].frame }
  }
}

// Whether these are exactly the events that are due from `start` up to `end`.
pub spec fn are_due(events: [Event], scene: Scene, start: Int, end: Int) -> Bool {
  opaque

  every event: Event {
    events.has(event)
      == (event.channel < scene.tracks.size
        and start <= event.decided_at < end
        and is_due(scene.tracks[event.channel], event))
  }
}

// Whether it's as the scene says, after the frames that it has seen.
pub spec fn Vote.follows(self, scene: Scene) -> Bool {
  identical(@rule, scene.rule)
    and identical(@clip_low, scene.clip_low)
    and identical(@clip_high, scene.clip_high)
    and @rule.fits(scene.tracks.size)
    and @named == @rule.voters + @rule.vetoes
    and @has_counted(scene, @seen - 1)
    and is_pause_end(@paused_until, scene, @seen)
    and is_waiting(@waiting, scene, @seen)
}
