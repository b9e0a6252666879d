// What the claims measure announcements against: the rule's own words, over the model's tracks.
// None of this is compiled, and it calls none of the code that is.
part proofs/step_model

import ./model { Track, past_is_fixed }
import ./plan { Amplifier }
import ./rule { RulePlan }

// All that a rule has to go by, with a track for each channel. It has no packets or heel strikes.
pub spec data Scene { rule: RulePlan, clip_low: F32, clip_high: F32, tracks: List<Track> }

pub spec fn Scene.is_for(self, rule: RulePlan, amplifier: Amplifier) -> Bool {
  identical(@rule, rule)
    and identical(@clip_low, amplifier.clip_low)
    and identical(@clip_high, amplifier.clip_high)
    and @tracks.size == amplifier.channels
}

// Whether a stretch above the threshold has lasted the minimum by this frame, and is still going.
pub spec fn Scene.is_on(self, channel: Int, frame: Int) -> Bool {
  opaque

  @tracks.get(channel) is some(track)
    and any start in 0..frame + 1 { track.is_long_stretch(start, frame + 1) }
}

pub spec fn Scene.voters_on(self, frame: Int) -> [Size] {
  @rule.voters.filter(channel => @is_on(channel, frame))
}

pub spec fn Scene.holds(self, frame: Int) -> Bool {
  opaque

  @voters_on(frame).size >= @rule.needed
    and every channel in @rule.vetoes { not @is_on(channel, frame) }
}

// Whether a voter or a veto has a clipped sample in this frame.
pub spec fn Scene.is_clipped(self, frame: Int) -> Bool {
  opaque

  @clips_any(@rule.voters, frame) or @clips_any(@rule.vetoes, frame)
}

pub spec fn Scene.clips_any(self, channels: [Size], frame: Int) -> Bool {
  any channel in channels {
    @tracks.get(channel) is some(track)
      and (track.sample(frame) <= @clip_low or track.sample(frame) >= @clip_high)
  }
}

pub spec fn Scene.is_decided(self, frame: Int) -> Bool {
  opaque

  decreases frame

  frame >= @rule.warm_up
    and @holds(frame)
    and not @holds(frame - 1)
    and not @is_clipped(frame)
    and every earlier in 0..frame {
      (frame - earlier >= @rule.pause or not @is_decided(earlier))
        and (frame - earlier >= @rule.clip_pause or not @is_clipped(earlier))
    }
}

// Whether a step was decided at `frame`, and nothing has clipped from then up to `end`.
pub spec fn Scene.stands(self, frame: Int, end: Int) -> Bool {
  frame >= 0 and @is_decided(frame) and every later in frame..end { not @is_clipped(later) }
}

pub spec fn Scene.is_announced(self, frame: Int) -> Bool {
  opaque

  @stands(frame - @rule.wait, frame + 1)
}

pub spec fn Scene.without_wait(self) -> Scene {
  Scene { ..self, rule: RulePlan { ..@rule, wait: 0 } }
}

// Whether the two are the same before the frame `now`, whatever comes after.
pub spec fn Scene.continues(self, other: Scene, now: Int) -> Bool {
  identical(self, Scene { ..other, tracks: @tracks })
    and @tracks.size == other.tracks.size
    and every channel, track in @tracks { track.continues(other.tracks[channel], now) }
}

// No sample from `now` on has any part in what's announced before then.
pub proof fn announcements_ignore_the_future(scene: Scene, later: Scene, now: Int) {
  require now >= 0, later.continues(scene, now)
  decreases now

  claim every frame in 0..now {
    scene.is_announced(frame) == later.is_announced(frame)
      and scene.is_decided(frame) == later.is_decided(frame)
      and scene.voters_on(frame) == later.voters_on(frame)
      and scene.is_clipped(frame) == later.is_clipped(frame)
  }

  if now > 0 {
    announcements_ignore_the_future(scene, later, now - 1)
    votes_are_fixed(scene, later, now, now - 1)
    votes_are_fixed(scene, later, now, now - 2)
  }
}

// A wait has no part in deciding a step: that happens just where the rule with no wait announces.
pub proof fn decisions_ignore_the_wait(scene: Scene, now: Int) {
  spec at_once = scene.without_wait()

  require now >= 0
  decreases now

  claim every frame in 0..now {
    scene.is_decided(frame) == at_once.is_decided(frame)
      and scene.is_decided(frame) == at_once.is_announced(frame)
      and scene.voters_on(frame) == at_once.voters_on(frame)
      and scene.is_clipped(frame) == at_once.is_clipped(frame)
  }

  if now > 0 { decisions_ignore_the_wait(scene, now - 1) }
}
