part of model

pub proof fn laps_follow(track: Track, frame: Int) {
  spec split = track.lap_start(frame)
  claim track.lap_start(frame + 1)
    == if frame + 1 - split == track.plan.window { frame + 1 } else { split }
}
