part of step_model

pub proof fn votes_are_fixed(scene: Scene, later: Scene, now: Int, frame: Int) {
  require frame < now, now >= 0, later.continues(scene, now)
  claim every channel: Size { scene.is_on(channel, frame) == later.is_on(channel, frame) }
  claim scene.voters_on(frame) == later.voters_on(frame)
    and scene.holds(frame) == later.holds(frame)
  claim frame < 0 or scene.is_clipped(frame) == later.is_clipped(frame)

  prove every channel: Size { scene.is_on(channel, frame) == later.is_on(channel, frame) } by {
    if channel < scene.tracks.size {
      past_is_fixed(scene.tracks[channel], later.tracks[channel], now)
    }
  }

  same_muscles_are_on(scene.rule.voters, scene, frame, later, frame)
}

pub proof fn same_muscles_are_on(
  channels: [Size],
  scene: Scene,
  frame: Int,
  other: Scene,
  then: Int,
) {
  require every channel in channels { scene.is_on(channel, frame) == other.is_on(channel, then) }
  claim channels.filter(channel => scene.is_on(channel, frame))
    == channels.filter(channel => other.is_on(channel, then))

  if channels.size > 0 {
    same_muscles_are_on(channels[..channels.size - 1], scene, frame, other, then)
  }
}
