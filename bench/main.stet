// Times the package on an hour of walking, and checks that it matches the plain version there.
import ../bursts { Detector, Mode, StepRule }
import ../tests/plain
import ../walks { Muscle, Walk }

const strides_an_hour = 3273

fn main() {
  walk =
    walks.make(walks.Options { strides: strides_an_hour, muscles: Muscle.all[..] + Muscle.all })
  Console.print("{walk.samples.size.with_commas()} samples on {walk.amplifier.channels} channels")

  detector = Detector(walk.amplifier, walk.rest)
  setup = plain.Setup(walk.amplifier)
  for mode in Mode.all {
    found = timed(mode.name, 9, () => detector.find_bursts(walk.samples, mode))
    wanted = timed("plain {mode.name}", 1, () => match mode {
      :live => plain.find(setup, walk.rest, walk.samples, plain.live_envelope)
      :hindsight => plain.find(setup, walk.rest, walk.samples, plain.hindsight_envelope)
    })

    if found != wanted {
      panic("the {mode.name} bursts differ from the plain version's")
    }
  }

  _ = timed("live, a frame at a time", 3, () => count_events(detector, walk))
  _ = timed("steps, a frame at a time", 3, () => count_announcements(detector, walk))
  _ = timed("analyze", 9, () => detector.analyze(walk.samples, walk.heel_strikes))

  stuck = List.filled(walk.samples.size, walk.amplifier.clip_high)
  _ = timed("analyze, all clipped", 3, () => detector.analyze(stuck, walk.heel_strikes))
}

fn count_events(detector: Detector, walk: Walk) -> Int {
  var live = detector.start_live(), count = 0
  for frame in walk.samples.chunks(walk.amplifier.channels) { count += live.push(frame).size }
  count
}

fn count_announcements(detector: Detector, walk: Walk) -> Int {
  rule = StepRule { voters: [1, 2], needed: 2, vetoes: [0] }
  var announcer = detector.start_announcer(rule), count = 0
  for frame in walk.samples.chunks(walk.amplifier.channels) {
    count += announcer.push(frame).announcements.size
  }

  count
}

// Prints the best time of some runs, and returns the last one's result.
fn timed<T: Owned, E>(name: Str, runs: Int, work: fn() -> T fails E) -> T fails E {
  var best = 24h, done = 0
  loop {
    start = Clock.monotonic()
    answer = work()
    best = min(best, Clock.monotonic() - start)
    done += 1
    if done >= runs {
      Console.print("{name.pad_end(24)} {best.ms()} ms")
      return answer
    }
  }
}
