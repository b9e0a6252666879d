// What the package is known to get wrong. README.md warns of each, so change it with these.
import bursts { Announcer, Detector, Settings, StepRule }
import ../walks
import ./helpers { lone_voter, measures_of, span }
import ./trials { Rig, clipped, scaled, steps, strong, stuck, two_strides, verdicts }

const usual = Rig {}

test "a veto that goes dead stops vetoing" {
  (rig, rule) = (Rig { channels: 2 }, StepRule { ..lone_voter, vetoes: [1] })
  changes = [strong(0, 750, 950), strong(1, 700, 990)]
  expect rig.frames_announced(changes, rule) == []

  dead = rig.score(changes + [stuck(1, 300, 2000, 0.0)], rule, two_strides)
  expect verdicts(dead) == [(790, :in_time(210))] and steps(dead) == [:announced(210), :missed]
}

// Carries on past each packet of ten frames that's refused, and also returns how many were.
fn carry_on(take announcer: Announcer, samples: [F32], channels: Size) -> (List<Size>, Int) {
  var frames = List<Size>(), refused = 0
  for packet in samples.chunks(10 * channels) {
    update = announcer.push(packet) catch _ {
      refused += 1
      continue
    }

    for announcement in update.announcements { frames.push(announcement.frame) }
  }

  (frames, refused)
}

test "a stream joins the two sides of refused packets, and can take the jump for a step" {
  var drifting = List.filled_by(2000, t => F32(F64(t * t).sin() + 0.4 * F64(t)))
  fresh = usual.detector().start_announcer(lone_voter)
  expect carry_on(fresh, drifting, 1) == ([], 0)

  drifting[700..900].fill(F32.nan())
  expect carry_on(fresh, drifting, 1) == ([740], 20)
}

test "that false step's pause can lose the true one" {
  var walk = walks.make(walks.Options { strides: 3 })
  rule = StepRule { voters: [1, 2], needed: 2, vetoes: [0] }
  fresh = Detector(walk.amplifier, walk.rest).start_announcer(rule)
  expect carry_on(fresh, walk.samples, 4) == ([2933, 5076, 7347], 0)

  // After the gap, the stream's frames are 100 behind the walk's.
  walk.samples[4 * 2000..4 * 2100].fill(F32.nan())
  expect carry_on(fresh, walk.samples, 4) == ([2080, 4976, 7247], 10)
}

test "a heel strike that's doubled or lost is scored against the rule" {
  changes = [strong(0, 750, 950), strong(0, 1750, 1950)]
  expect verdicts(usual.score(changes, lone_voter, two_strides))
    == [(790, :in_time(210)), (1791, :in_time(209))]
  expect steps(usual.score(changes, lone_voter, [0s, 1s, 1005ms, 2s]))
    == [:announced(210), :missed, :announced(209)]
  expect verdicts(usual.score(changes, lone_voter, [0s, 2s]))
    == [(790, :early(1210)), (1791, :in_time(209))]
}

test "a step that clipping drops during its wait can be a miss in the next stride" {
  (rule, heel_strikes) = (StepRule { ..lone_voter, wait: 400ms }, [0s, 1100ms, 1400ms])
  kept = usual.score([strong(0, 800, 850)], rule, heel_strikes)
  expect verdicts(kept) == [(1240, :in_time(160))] and steps(kept) == [:missed, :announced(160)]

  dropped = usual.score([strong(0, 800, 850), clipped(0, 880, 881)], rule, heel_strikes)
  expect verdicts(dropped) == [] and steps(dropped) == [:excluded(:clipped(0, 880)), :missed]
}

test "a spike in a resting sample's last window is accepted, and blinds only hindsight" {
  changes = [scaled(0, 750, 950, 10.0)]
  seen = measures_of(usual.report(changes, two_strides)[0]).muscles[0]
  expect seen.activations is [:both(_, _)] and seen.lead == 210

  spiked = Rig { at_rest: [stuck(0, 1985, 1986, 100.0)] }
  blind = measures_of(spiked.report(changes, two_strides)[0]).muscles[0]
  expect blind.activations is [:live_only(burst)] and burst.span == span(751, 977)
  expect blind.lead is none
  expect usual.frames_announced(changes) == [790] and spiked.frames_announced(changes) == [790]
}

test "a huge tug can ring past the settling time, and announce a step" {
  rig = Rig { clip_level: 1e6, settings: Settings { high_pass_hz: 5.0 } }
  score = rig.score([stuck(0, 330, 630, 1e6)], lone_voter, two_strides)
  expect verdicts(score) == [(1765, :unscored)]
  expect steps(score) == [:excluded(:clipped(0, 330)), :excluded(:burst_clipped(0, 330))]
}
