// Times a lab's day: each recording is analyzed, summarized, and replayed through a live stream.
//
// The checksum covers every answer, so two builds can be compared. An argument gives the number of
// times to repeat the day.
import ../bursts { Detector, Event, Span, Stride, Summary }
import ./recordings { Recording }

table Part  | title: Str {
  calibrate | "set thresholds"
  analyze   | "analyze"
  summarize | "summarize"
  frames    | "live, 1 frame"
  packets   | "live, 20 frames"
}

type Tally { times: List<Duration> = List.filled(Part.all.size, 0s), checksum: Int = 0 }

fn main() {
  days = Env.args().first()?.to_int() else 10
  day = recordings.day()
  var tally = Tally {}
  for _ in 0..days {
    tally.checksum = 0
    for recording in day { tally.run(recording) }
  }

  for part in Part.all { print_time(part.title, tally.times[Int(part)] / days) }
  print_time("the whole day", tally.times.sum(time => time.micros()) * 1us / days)
  Console.print("checksum {tally.checksum}")
}

fn print_time(title: Str, time: Duration) {
  Console.print("{title.pad_end(16)} {(time.float_seconds() * 1000.0).to_fixed(1).pad_start(7)} ms")
}

fn Tally.run(edit self, recording: Recording) {
  start = Clock.monotonic()
  detector = Detector(recording.amplifier, recording.rest)
  @charge(:calibrate, start)

  analyzing = Clock.monotonic()
  strides = detector.analyze(recording.samples, recording.heel_strikes)
  @charge(:analyze, analyzing)

  summarizing = Clock.monotonic()
  summaries = List.filled_by(recording.amplifier.channels, channel => Summary(strides, channel))
  @charge(:summarize, summarizing)

  for stride in strides { @add_stride(stride) }
  for byte in "{summaries}".bytes { @add([byte]) }
  @replay(:frames, detector, recording, 1)
  @replay(:packets, detector, recording, 20)
}

fn Tally.replay(edit self, part: Part, detector: Detector, recording: Recording, frames: Size) {
  start = Clock.monotonic()
  var live = detector.start_live()
  for packet in recording.samples.chunks(frames * recording.amplifier.channels) {
    for event in live.push(packet) { @add_event(event) }
  }

  @charge(part, start)
}

fn Tally.charge(edit self, part: Part, start: MonotonicTime) {
  @times[Int(part)] += Clock.monotonic() - start
}

fn Tally.add(edit self, numbers: [Int]) {
  for number in numbers { @checksum = @checksum *% 1_000_003 +% number }
}

fn Tally.add_event(edit self, event: Event) {
  match event.switch {
    :on(start) => @add([event.channel, event.decided_at, start])
    :off(span) => @add([event.channel, event.decided_at, span.start, span.end])
  }
}

fn Tally.add_stride(edit self, stride: Stride) {
  @add([stride.span.start, stride.span.end])
  match stride.outcome {
    :excluded(:clipped(channel, frame)) => @add([0, channel, frame])
    :excluded(:burst_clipped(channel, frame)) => @add([1, channel, frame])
    :excluded(:clipped_nearby(channel, frame)) => @add([2, channel, frame])
    :measured(measures) => {
      for muscle in measures.muscles {
        @add([
          muscle.lead else -1,
          muscle.hindsight_frames,
          muscle.live_frames,
          muscle.shared_frames,
        ])
        for activation in muscle.activations {
          span = activation.span()
          @add([span.start, span.end, activation.decided_at() else -1, activation.delay() else -1])
        }
      }

      for overlap in measures.overlaps {
        @add([
          overlap.channels.0,
          overlap.channels.1,
          overlap.hindsight_frames,
          overlap.live_frames,
        ])
      }
    }
  }
}
