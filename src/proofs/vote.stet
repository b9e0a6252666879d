part of vote

spec fn Vote.has_counted(self, scene: Scene, frame: Int) -> Bool {
  @holds == scene.holds(frame)
    and @is_on.size == scene.tracks.size
    and every channel, is_on in @is_on { is_on == scene.is_on(channel, frame) }
}

// This is the end of the warm-up if the frame starts no pause.
spec fn pause_end(scene: Scene, frame: Int) -> Int {
  if scene.is_clipped(frame) { return frame + scene.rule.clip_pause }
  if scene.is_decided(frame) { frame + scene.rule.pause } else { scene.rule.warm_up }
}

// Whether `end` is the latest end of the warm-up, or of a pause that started before `now`.
spec fn is_pause_end(end: Int, scene: Scene, now: Int) -> Bool {
  end >= scene.rule.warm_up
    and (end == scene.rule.warm_up or any frame in 0..now { pause_end(scene, frame) == end })
    and every frame in 0..now { pause_end(scene, frame) <= end }
}

// Whether this is the one step that was decided before `now`, still stands and wasn't yet due.
spec fn is_waiting(waiting: Decision?, scene: Scene, now: Int) -> Bool {
  wait = scene.rule.wait
  (if waiting is some(step) {
    now <= step.due_at < now + wait
      and scene.stands(step.due_at - wait, now)
      and step.voters == scene.voters_on(step.due_at - wait)
  })
    and every frame in now - wait..now {
      if scene.stands(frame, now) { waiting is some(step) and step.due_at == frame + wait }
    }
}

spec fn is_frame(samples: [F32], scene: Scene, frame: Int) -> Bool {
  samples.size == scene.tracks.size
    and every channel, track in scene.tracks { identical(samples[channel], track.sample(frame)) }
}

// Whether these are the scene's samples from the frame `start` on.
spec fn is_packet(samples: [F32], scene: Scene, start: Int) -> Bool {
  channels = scene.tracks.size
  channels > 0 and every index in 0..samples.size / channels {
    every channel, track in scene.tracks {
      identical(samples.get(index * channels + channel), some(track.sample(start + index)))
    }
  }
}

spec fn are_by_frame(events: [Event]) -> Bool {
  every j in 0..events.size {
    every i in 0..j { events[i].decided_at <= events[j].decided_at }
  }
}

// Each event says how its muscle is from its frame on, and no muscle changes without one.
proof fn events_are_the_switches(events: [Event], scene: Scene, frame: Size) {
  require are_due(events, scene, frame, frame + 1), scene.tracks.size <= 1 << 56
  claim every event in events {
    scene.is_on(event.channel, frame) == (event.switch is :on(_))
  }

  claim every channel in 0..scene.tracks.size {
    scene.is_on(channel, frame) == scene.is_on(channel, frame - 1)
      or any event in events { event.channel == channel }
  }

  prove every channel in 0..scene.tracks.size {
    scene.is_on(channel, frame) == scene.is_on(channel, frame - 1)
      or any event in events { event.channel == channel }
  } by {
    change_has_an_event(events, scene, channel, frame)
  }
}

proof fn change_has_an_event(events: [Event], scene: Scene, channel: Size, frame: Size) {
  require are_due(events, scene, frame, frame + 1), channel < scene.tracks.size
  claim scene.is_on(channel, frame) == scene.is_on(channel, frame - 1)
    or any event in events { event.channel == channel }

  track = scene.tracks[channel]
  prove every start in 0..frame {
    if track.is_long_stretch(start, frame) {
      track.is_long_stretch(start, frame + 1) or events.has(Event {
        channel,
        switch: :off(Span { start, end: frame }),
        decided_at: frame,
      })
    }
  }

  prove every start in 0..frame + 1 {
    if track.is_long_stretch(start, frame + 1) {
      track.is_long_stretch(start, frame)
        or events.has(Event { channel, switch: :on(start), decided_at: frame })
    }
  }
}

proof fn nothing_switches(vote: Vote, scene: Scene, frame: Size) {
  require vote.has_counted(scene, frame - 1), are_due([], scene, frame, frame + 1)
  require scene.rule.fits(scene.tracks.size)
  claim vote.has_counted(scene, frame)

  events_are_the_switches([], scene, frame)
  same_muscles_are_on(scene.rule.voters, scene, frame, scene, frame - 1)
}

proof fn lists_the_voters(channels: [Size], flags: [Bool], scene: Scene, frame: Int) {
  require every channel in channels {
    channel < flags.size and flags[channel] == scene.is_on(channel, frame)
  }

  claim channels.filter(channel => flags[channel])
    == channels.filter(channel => scene.is_on(channel, frame))

  if channels.size > 0 {
    lists_the_voters(channels[..channels.size - 1], flags, scene, frame)
  }
}

// Samples that have just arrived change nothing that it has seen.
pub proof fn keeps_following(vote: Vote, scene: Scene, later: Scene) {
  require vote.follows(scene), later.continues(scene, vote.seen)
  claim vote.follows(later)

  announcements_ignore_the_future(scene, later, vote.seen)
  votes_are_fixed(scene, later, vote.seen, vote.seen - 1)
}

pub proof fn wait_delays(scene: Scene, end: Size) {
  claim every waited: [Announcement] {
    every at_once: [Announcement] {
      if are_announced(waited, scene, 0, end)
          and are_announced(at_once, scene.without_wait(), 0, end) {
        are_delayed(waited, at_once, scene.rule.wait)
      }
    }
  }

  decisions_ignore_the_wait(scene, end)
}
