// Tries made-up rules on made-up recordings.
import bursts { Announcement, Detector, Settings, StepRule }
import random { Rng }
import ./helpers { amplifier_with, noise, restless }
import ./plain { Setup }
import ./plain_steps

const frames = 500

data Experiment {
  channels: Size,
  setup: Setup,
  detector: Detector,
  rule: StepRule,
  samples: List<F32>,
}

// Short bursts make switches share frames, and fall on a packet's first and last.
fn experiment(edit rng: Rng) -> Experiment {
  channels = [1, 2, 3, 4, 7, 16, 18][rng.below(7)]
  min_frames = [1, 3, 12][rng.below(3)]

  // With the higher cutoffs, the settling time can be shorter than the pause.
  high_pass_hz = [30.0, 150.0, 400.0][rng.below(3)]
  settings = Settings { high_pass_hz, smoothing: 5ms, min_duration: min_frames * 1ms }
  var samples = restless(rng.below(1 << 32), channels, frames)
  for _ in 0..rng.below(2 * channels + 1) {
    samples[rng.below(samples.size)] = F32([-1001, -1000, -999, 999, 1000, 1001][rng.below(6)])
  }

  Experiment {
    channels,
    setup: Setup(amplifier_with(channels), settings),
    detector: Detector(amplifier_with(channels), noise(-1, channels * 200), settings),
    rule: any_rule(edit rng, channels),
    samples,
  }
}

fn any_rule(edit rng: Rng, channels: Size) -> StepRule {
  var order = List.filled_by(channels, channel => Int(channel))
  rng.shuffle(edit order)
  voters = 1 + rng.below(channels)
  least_warning = rng.below(10_000) * 1us
  pause = rng.below([1, 3_000, 80_000][rng.below(3)])
  StepRule {
    voters: order[..voters],
    needed: 1 + rng.below(1 + rng.below(voters)),
    vetoes: order[voters..].first_items(rng.below(3)),
    pause: pause * 1us,
    wait: [0, rng.below(pause + 1), pause][rng.below(3)] * 1us,
    least_warning,
    greatest_warning: least_warning + rng.below(40_000) * 1us,
  }
}

fn Experiment.announcements(self) -> List<Announcement> {
  var announcer = @detector.start_announcer(@rule)
  announcer.push(@samples).announcements
}

test "each packet gets the plain version's announcements, and a stream's events" (seed: u32) {
  var rng = random.new(seed)
  Experiment { channels, setup, detector, rule, samples } = experiment(edit rng)
  found = detector.find_bursts(samples, :live)
  due = plain_steps.announce(rule, amplifier_with(channels), samples, found, setup)

  var announcer = detector.start_announcer(rule), live = detector.start_live(), start = 0
  while start < frames {
    end = min(frames, start + [0, 1, 1, 2, 7, 90][rng.below(6)])
    packet = samples[start * channels..end * channels]
    update = announcer.push(packet)
    expect update.announcements == due.filter(announcement => start <= announcement.frame < end)
    expect update.events == live.push(packet)
    start = end
  }
}

test "no announcement comes within a pause of another, or too soon after clipping" (seed: u32) {
  var rng = random.new(seed)
  made = experiment(edit rng)
  announced = made.announcements().map(announcement => announcement.frame)
  for i in 1..announced.size {
    expect (announced[i] - announced[i - 1]) * 1ms >= made.rule.pause
  }

  for at, sample in made.samples {
    if sample.abs() < 1000.0 or not (made.rule.voters + made.rule.vetoes).has(at % made.channels) {
      continue
    }

    tug = at / made.channels
    expect announced.all(
      frame => frame < tug or frame > tug and (frame - tug) * 1ms >= made.rule.pause
    )

    expect announced.all(frame => frame < tug or frame - tug >= made.setup.settling)
  }
}

test "a wait only delays announcements, unless clipping or the end comes first" (seed: u32) {
  var rng = random.new(seed)
  made = experiment(edit rng)
  wait = made.rule.wait.micros().ceil_div(1000)
  named = made.rule.voters + made.rule.vetoes
  at_once = Experiment { ..made, rule: StepRule { ..made.rule, wait: 0s } }.announcements()
  expect made.announcements() == at_once.filter_map(one => {
    due = one.frame + wait
    if due >= frames { return none }
    for frame in one.frame..=due {
      if named.any(channel => made.samples[frame * made.channels + channel].abs() >= 1000.0) {
        return none
      }
    }

    Announcement { ..one, frame: due }
  })
}

test "a score is the plain one, of a stream's announcements and a report's strides" (seed: u32) {
  var rng = random.new(seed), heel_strikes = List<Duration>()
  made = experiment(edit rng)
  for frame in 0..=frames {
    if rng.chance(0.03) { heel_strikes.push(frame * 1ms) }
  }

  report = made.detector.analyze(made.samples, heel_strikes)
  expect made.detector.score(made.samples, heel_strikes, made.rule)
    == plain_steps.score(made.rule, amplifier_with(made.channels), made.announcements(), report)
}

test "the made-up rules have plenty to announce" {
  var rng = random.new(1)
  counts = List.filled_by(30, _ => experiment(edit rng).announcements().size)
  expect counts.count(count => count >= 2) >= 15
}
