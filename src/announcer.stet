import ./live { Live, frames_of, tracks_of }
import ./model { Track, signal_of }
import ./plan { Amplifier, Count, Plan }
import ./problems { Problem }
import ./rule { RulePlan, StepRule, is_rule }
import ./samples { is_recording }
import ./scanner { Event }
import ./spans { Span }
import ./step_model { Scene }
import ./vote { Announcement, Vote, are_announced, are_due, keeps_following }

// A live stream that also announces steps, by a rule. Its memory doesn't grow.
pub type Announcer { live: Live, vote: Vote, scene: ProofOnly<Scene> }
  claim identical(@scene.tracks, tracks_of(@live))
    and @vote.follows(@scene)
    and @vote.seen == frames_of(@live)

// What's due at a packet's frames.
pub data Update { events: List<Event>, announcements: List<Announcement> }

// `limits` has a `sum_limit` for each channel.
pub fn start(plan: Plan, limits: [F32], amplifier: Amplifier, rule: StepRule) -> Announcer
    fails Problem {
  require limits.size == plan.channels, plan.channels == amplifier.channels
  claim succeeds == is_rule(rule, amplifier.channels)
  claim if succeeds {
    scene_of(result).is_for(RulePlan(rule, amplifier, plan), amplifier)
      and identical(scene_of(result).tracks, limits.map(limit => Track { plan, limit, signal: [] }))
      and frames_taken(result) == 0
  }

  checked = RulePlan(rule, amplifier, plan)
  stream = live.start(plan, limits)
  spec scene = Scene {
    rule: checked,
    clip_low: amplifier.clip_low,
    clip_high: amplifier.clip_high,
    tracks: tracks_of(stream),
  }

  Announcer { live: stream, vote: Vote(checked, amplifier), scene: proof_only(scene) }
}

// Takes a packet as `Live.push` does, and returns the same events, with the announcements at its
// frames. A packet that's refused changes nothing.
pub fn Announcer.push(edit self, samples: [F32]) -> Update fails Problem {
  spec channels = (old @scene).tracks.size

  claim succeeds == is_recording(samples, channels)
  claim if fails { identical(self, old self) }

  // The stream keeps no trace of where a packet began, and returns just what its frames decide.
  claim if succeeds {
    is_lengthened(@scene, old @scene, samples)
      and @vote.seen == old @vote.seen + samples.size / channels
  }

  claim if succeeds {
    are_announced(result.announcements, @scene, old @vote.seen, @vote.seen)
  }

  claim if succeeds { are_due(result.events, @scene, old @vote.seen, @vote.seen) }

  events = @live.push(samples)
  spec before = @scene
  @scene = proof_only(Scene { ..@scene, tracks: tracks_of(@live) })
  prove is_lengthened(@scene, before, samples)
  proof keeps_following(@vote, before, @scene)
  announcements = @vote.take_packet(samples, events, @scene)
  Update { events, announcements }
}

// Returns a channel's burst so far if its muscle is on, and otherwise none.
pub fn Announcer.open_burst(self, channel: Size) -> Span? { @live.open_burst(channel) }

// All that the stream has been given, and its rule.
pub spec fn scene_of(announcer: Announcer) -> Scene { announcer.scene }

pub spec fn frames_taken(announcer: Announcer) -> Int { announcer.vote.seen }

// Whether the only change is that each channel's signal has its part of a packet at the end.
spec fn is_lengthened(scene: Scene, before: Scene, samples: [F32]) -> Bool {
  channels = Count.of(before.tracks.size) else return false
  identical(scene, Scene { ..before, tracks: scene.tracks })
    and scene.tracks.size == channels
    and every channel, track in before.tracks {
      identical(scene.tracks[channel], Track {
        ..track,
        signal: track.signal + signal_of(samples, channels, channel),
      })
    }
}
