// A muscle that's already on when the samples begin.
import bursts { Event, Settings, StepRule }
import ./helpers { lone_voter, measures_of }
import ./trials { Change, Rig, clipped, strong, two_strides, verdicts }

const usual = Rig {}

fn tense_from(start: Size) -> List<Change> { [strong(0, start, 200), strong(0, 300, 400)] }

test "a muscle that's tense from the start announces no step, and starts no pause" {
  (start, frame) = each((0, 340), (20, 340), (21, 61))
  expect usual.frames_announced(tense_from(start)) == [frame]

  // It's the decision that's too soon, however late its announcement would be.
  expect usual.frames_announced(tense_from(start), StepRule { ..lone_voter, wait: 100ms })
    == [frame + 100]
}

test "that muscle is still switched on, and timed" {
  (start, live_start, decided_at) = each((0, 2, 41), (20, 21, 60))
  var announcer = usual.detector().start_announcer(lone_voter)
  expect announcer.push(usual.recording(tense_from(start))).events[0]
    == Event { channel: 0, switch: :on(live_start), decided_at }

  measures = measures_of(usual.report(tense_from(start), two_strides)[0])
  expect measures.muscles[0].activations[0].decided_at() == decided_at
}

test "if a veto is tense from the start too, a step is announced where it switches off" {
  rig = Rig { channels: 2 }
  changes = [strong(0, 0, 400), strong(1, 0, 200)]
  found = rig.detector().find_bursts(rig.recording(changes), :live)
  expect found.map(spans => spans[0].start) == [2, 2] and found[1][0].end == 253
  expect verdicts(rig.score(changes, StepRule { ..lone_voter, vetoes: [1] }, two_strides))
    == [(253, :early(747))]
}

test "the pause after clipping doesn't cut the start short, if it's over first" {
  // The start lasts 321 frames here, and the pause after the clipped sample only 188.
  rig = Rig { channels: 2, settings: Settings { min_duration: 300ms } }
  rule = StepRule { ..lone_voter, vetoes: [1], pause: 0s }
  expect rig.frames_announced([strong(0, 20, 400), clipped(1, 0, 1)], rule) == []
  expect rig.frames_announced([strong(0, 21, 400), clipped(1, 0, 1)], rule) == [321]
}
