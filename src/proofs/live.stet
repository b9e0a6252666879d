part of live

spec fn silence(plan: Plan, limits: [F32]) -> Heard {
  Heard { tracks: limits.map(limit => Track { plan, limit, signal: [] }), frames: 0 }
}

spec fn Heard.is_whole(self) -> Bool {
  1 <= @tracks.size <= 1 << 56
    and @frames >= 0
    and every track in @tracks { track.skipped == 0 and track.signal.size == @frames }
}

spec fn Packet.is_whole(self) -> Bool {
  @after.is_whole() and @after.tracks.size == @channels and @samples.size == @frames * @channels
}

// Whether a follower has taken all that was heard on the channels from `first` on.
spec fn serves<n>(follower: Box<Follower<n>>, heard: Heard, first: Int) -> Bool {
  opaque

  follower.is_valid()
    and follower.scanner.seen == heard.frames
    and is_placed(follower, heard, first)
}

spec fn is_placed<n>(follower: Box<Follower<n>>, heard: Heard, first: Int) -> Bool {
  follower.scanner.first_channel == first
    and identical(follower.group, group_of(heard.tracks, first))
}

spec fn all_serve(groups: [Box<Follower<16>>], heard: Heard) -> Bool {
  groups.size == heard.tracks.size.ceil_div(max_lanes)
    and every i, group in groups { serves(group, heard, i * max_lanes) }
}

spec fn Groups.follow(self, heard: Heard) -> Bool {
  match self {
    :narrow(group) => heard.tracks.size <= max_lanes and serves(group, heard, 0)
    :medium(group) => heard.tracks.size <= max_lanes and serves(group, heard, 0)
    :wide(group) => heard.tracks.size <= max_lanes and serves(group, heard, 0)
    :several(groups) => all_serve(groups, heard)
  }
}

// Whether a lone group has glanced at the last frame that was heard, and left it pending.
spec fn Groups.await_last(self, above: Lanes, heard: Heard) -> Bool {
  heard.tracks.size <= max_lanes and match self {
    :narrow(group) => awaits_last(group, above, heard)
    :medium(group) => awaits_last(group, above, heard)
    :wide(group) => awaits_last(group, above, heard)
    :several(_) => false
  }
}

spec fn awaits_last<n>(follower: Box<Follower<n>>, above: Lanes, heard: Heard) -> Bool {
  follower.awaits(above)
    and follower.scanner.seen == heard.frames - 1
    and is_placed(follower, heard, 0)
}

proof fn packet_continues(heard: Heard, samples: [F32], first: Int) {
  spec channels = heard.tracks.size
  spec next = heard.and_then(samples)

  require heard.is_whole(), samples.size % channels == 0, 0 <= first < channels <= samples.size

  claim next.is_whole() and next.frames == heard.frames + samples.size / channels
  claim group_of(next.tracks, first).continues(group_of(heard.tracks, first), heard.frames)
  claim Cue { group: group_of(next.tracks, first), frame: heard.frames }.is_packet(
    samples[first..],
    samples.size - first,
    channels,
  )

  prove every at in 0..samples.size {
    every channel in 0..channels {
      at % channels != 0
        or identical(
          samples.get(at + channel),
          some(next.tracks[channel].sample(heard.frames + at / channels)),
        )
    }
  }
}
