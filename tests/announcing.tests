import bursts { Announcement, StepRule, Update }
import ./helpers { lone_voter, span }
import ./trials { Rig, clipped, strong }

const rig = Rig { channels: 3 }

test "an announcement names the voters that are on, in channel order" {
  changes = [strong(0, 100, 300), strong(0, 750, 950), strong(1, 800, 950)]
  voters: List<Int> = each([0, 1], [1, 0])
  expect rig.streamed(changes, StepRule { voters, needed: 1 })
    == [Announcement { frame: 140, voters: [0] }, Announcement { frame: 790, voters: [0] }]
  expect rig.streamed(changes, StepRule { voters, needed: 2 })
    == [Announcement { frame: 840, voters: [0, 1] }]
}

test "a step is announced only while no veto is on" {
  rule = StepRule { ..lone_voter, vetoes: [2] }
  expect rig.frames_announced([strong(0, 750, 950), strong(2, 600, 850)], rule) == [886]
  expect rig.frames_announced([strong(0, 750, 950), strong(2, 760, 950)], rule) == [790]
  expect rig.frames_announced([strong(0, 750, 950), strong(2, 750, 950)], rule) == []
}

test "an announcement that a pause holds back never comes, and starts no pause" {
  changes = [strong(0, 100, 200), strong(0, 500, 600), strong(0, 700, 800)]
  expect rig.frames_announced(changes, StepRule { ..lone_voter, pause: 399ms }) == [140, 539]
  expect rig.frames_announced(changes, StepRule { ..lone_voter, pause: each(400ms, 399_100us) })
    == [140, 740]
}

test "all of a frame's switches count together" {
  (first, second) = each((0, 1), (1, 0))
  rule = StepRule { voters: [0, 1], needed: 1, pause: 0s }
  handover = [strong(first, 100, 300), strong(second, 295, 500)]
  expect rig.frames_announced(handover, rule) == [140]
  expect rig.frames_announced(handover, StepRule { ..rule, needed: 2 }) == []
  expect rig.frames_announced([strong(first, 100, 300), strong(second, 296, 500)], rule)
    == [140, 337]
}

test "clipping starts a pause only on a channel that the rule names" {
  changes = [strong(0, 800, 950), strong(0, 1800, 1950), clipped(1, 500, 700)]
  expect rig.frames_announced(changes, lone_voter) == [840, 1840]
  expect rig.frames_announced(changes, StepRule { ..lone_voter, vetoes: [1] }) == [1840]
}

test "a pause that's longer than the settling time is what counts after clipping" {
  changes = [strong(0, 800, 950), clipped(1, 600, 601)]
  rule = StepRule { ..lone_voter, vetoes: [1] }
  expect rig.frames_announced(changes, StepRule { ..rule, pause: 240ms }) == [840]
  expect rig.frames_announced(changes, StepRule { ..rule, pause: 241ms }) == []
}

test "a stream with a bad rule isn't started" {
  expect rig.detector()
    .start_announcer(StepRule { ..lone_voter, voters: [3] }) fails :rule_unknown_channel(3)
}

test "a refused packet starts no pause, and doesn't advance the stream" {
  samples = rig.recording([strong(0, 100, 300)])
  var announcer = rig.detector().start_announcer(lone_voter)
  expect announcer.push(samples[..3 * 140]).announcements == []
  expect announcer.push([1000.0, 0.0, 0.0, 0.0]) fails :partial_frame(4, 3)
  expect announcer.push([1000.0, 0.0, F32.nan()]) fails :bad_sample(0, 2)
  expect announcer.push([1000.0, 0.0, 0.0, 0.0, 1e12, 0.0]) fails :bad_sample(1, 1)
  expect announcer.push(samples[3 * 140..3 * 141]).announcements
    == [Announcement { frame: 140, voters: [0] }]
  expect announcer.open_burst(0) == span(101, 141)
}

test "a step is announced the wait later, whatever the muscles do meanwhile" {
  rule = StepRule { voters: [0, 1], needed: 1, vetoes: [2], wait: 100ms }
  changes = [strong(0, 750, 950), strong(1, 800, 950), strong(2, 760, 950)]
  expect rig.streamed(changes, rule) == [Announcement { frame: 890, voters: [0] }]
}

test "an announcement comes with the packet that has its frame, and events don't wait" {
  samples = rig.recording([strong(0, 500, 600)])
  var announcer = rig.detector().start_announcer(StepRule { ..lone_voter, wait: 250ms })
  first = announcer.push(samples[..3 * 789])
  expect first.events.map(event => (event.channel, event.decided_at)) == [(0, 539), (0, 642)]
  expect first.announcements == []
  expect announcer.push([]) == Update { events: [], announcements: [] }

  // Nor does the clipped sample in a refused packet drop the step.
  var refused = copy samples[3 * 789..3 * 799]
  refused[0] = each(refused[0], 1000.0)
  refused[29] = F32.nan()
  expect announcer.push(refused) fails :bad_sample(9, 2)
  expect announcer.push(samples[3 * 789..3 * 790])
    == Update { events: [], announcements: [Announcement { frame: 789, voters: [0] }] }
}

test "clipping on a voter or a veto during the wait drops the announcement" {
  rule = StepRule { ..lone_voter, vetoes: [1], wait: 250ms }
  tug = each(540, 700, 789)  // The step is decided at 539.
  changes = [strong(0, 500, 600), strong(0, 1500, 1600), clipped(each(0, 1), tug, tug + 1)]
  expect rig.frames_announced(changes, rule) == [1790]
}

test "clipping after the wait, or on a channel that the rule doesn't name, drops nothing" {
  rule = StepRule { ..lone_voter, vetoes: [1], wait: 250ms }
  tug = each(clipped(0, 790, 791), clipped(1, 790, 791), clipped(2, 540, 790))
  expect rig.frames_announced([strong(0, 500, 600), tug], rule) == [789]
}
