// Compares the built package with the plain version on long recordings, where scouts run on several
// threads and in real vectors, as they don't in `stet test`.
import ../bursts { Announcement, Detector, Settings, Span, StepRule }
import ../tests/plain
import ../tests/plain_steps
import ./recordings { Recording }

fn main() {
  compare(recordings.make(0, 4, 30m), 30.0)
  for channels in [1, 3, 6, 8, 12, 16, 21] {
    compare(recordings.make(channels, channels, 3m), 30.0)
  }

  // Here the true sweep is slow to agree with a scout, and then never does.
  for high_pass_hz in [10.0, 1.0] { compare(recordings.make(0, 4, 5m), high_pass_hz) }
}

fn compare(recording: Recording, high_pass_hz: F64) {
  Recording { amplifier, rest, samples, .. } = recording
  channels = amplifier.channels
  settings = Settings { high_pass_hz }
  detector = Detector(amplifier, rest, settings)
  setup = plain.Setup(amplifier, settings)
  live = plain.find(setup, rest, samples, plain.live_envelope)
  hindsight = plain.find(setup, rest, samples, plain.hindsight_envelope)

  name = "{channels} channels at {high_pass_hz} Hz"
  if detector.find_bursts(samples, :live) != live { panic("{name}: live differs") }
  if detector.find_bursts(samples, :hindsight) != hindsight { panic("{name}: hindsight differs") }
  for frames in [1, 20] {
    if replayed(detector, recording, frames) != live { panic("{name}: a stream differs") }
  }

  Console.print("{name}: {live.sum(spans => spans.size)} live bursts are the same")
  for wait in [0s, 250ms] {
    compare_steps("{name}, waiting {wait}", detector, recording, live, setup, wait)
  }
}

fn compare_steps(
  name: Str,
  detector: Detector,
  recording: Recording,
  live: [List<Span>],
  setup: plain.Setup,
  wait: Duration,
) {
  Recording { amplifier, samples, heel_strikes, .. } = recording
  channels = List.filled_by(amplifier.channels, channel => Int(channel))
  voters = channels.first_items(max(1, channels.size - 1))
  vetoes = channels[voters.size..]
  rule = StepRule { voters, needed: voters.size.ceil_div(3), vetoes, wait }
  due = plain_steps.announce(rule, amplifier, samples, live, setup)
  for frames in [1, 20] {
    if announced(detector, recording, rule, frames) != due { panic("{name}: an announcer differs") }
  }

  score = plain_steps.score(rule, amplifier, due, detector.analyze(samples, heel_strikes))
  if detector.score(samples, heel_strikes, rule) != score { panic("{name}: the score differs") }

  Console.print("{name}: {due.size} announcements are the same")
}

fn announced(
  detector: Detector,
  recording: Recording,
  rule: StepRule,
  frames: Size,
) -> List<Announcement> {
  var announcer = detector.start_announcer(rule), announcements = List<Announcement>()
  for packet in recording.samples.chunks(frames * recording.amplifier.channels) {
    announcements.extend(announcer.push(packet).announcements)
  }

  announcements
}

fn replayed(detector: Detector, recording: Recording, frames: Size) -> List<List<Span>> {
  channels = recording.amplifier.channels
  var live = detector.start_live(), found = List.filled(channels, List<Span>())
  for packet in recording.samples.chunks(frames * channels) {
    for event in live.push(packet) {
      if event.switch is :off(span) { found[event.channel].push(span) }
    }
  }

  for channel, edit spans in found {
    if live.open_burst(channel) is some(span) { spans.push(span) }
  }

  found
}
