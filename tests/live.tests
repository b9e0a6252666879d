import bursts { Detector, Event, Problem, Settings, Span }
import ./helpers { amplifier_with, noise, restless }
import ./plain

const frames = 400
const min_frames = 12

type Channels = Int where 1 <= it <= 20
type Frame = Int where 0 <= it <= frames

fn detector_with(channels: Channels) -> Detector {
  settings = Settings { smoothing: 9ms, min_duration: min_frames * 1ms }
  Detector(amplifier_with(channels), noise(-1, channels * 200), settings)
}

fn all_events(detector: Detector, samples: [F32]) -> List<Event> {
  var live = detector.start_live()
  live.push(samples)
}

test "changing the future changes no decision that was already made" (
  seed: u32,
  channels: Channels,
  now: Frame,
) {
  detector = detector_with(channels)
  past = restless(seed, channels, now)
  for gain in [F32(0), F32(1), F32(1e9)] {
    future = restless(-2, channels, frames - now).map(sample => sample * gain)
    decided = all_events(detector, past + future).filter(event => event.decided_at < now)
    expect decided == all_events(detector, past)
  }
}

test "the size of the packets makes no difference" (
  seed: u32,
  channels: Channels,
  cuts: List<Frame>,
) {
  detector = detector_with(channels)
  samples = restless(seed, channels, frames)
  var live = detector.start_live(), events = List<Event>(), start = 0
  for end in cuts.sorted() + [frames] {
    events.append(live.push(samples[start * channels..end * channels]))
    start = end
  }

  expect events == all_events(detector, samples)
}

type PacketSize = Int where 0 <= it <= 3

test "a stream that mixes lone frames and packets has a whole recording's bursts so far" (
  seed: u32,
  channels: Channels,
  sizes: List<PacketSize>,
  now: Frame,
) {
  detector = detector_with(channels)
  samples = restless(seed, channels, now)
  var live = detector.start_live(), found = List.filled(channels, List<Span>()), at: Size = 0
  while at < samples.size {
    for size in sizes + [1] {
      packet = samples[at..].first_items(size * channels)
      for event in live.push(packet) {
        if event.switch is :off(span) { found[event.channel].push(span) }
      }

      at += packet.size
    }
  }

  for channel, edit spans in found {
    if live.open_burst(channel) is some(span) { spans.push(span) }
  }

  expect found == detector.find_bursts(samples, :live)
}

test "each switch comes with the very frame that decides it" (seed: u32, channels: Channels) {
  samples = restless(seed, channels, frames)
  setup = plain.Setup {
    channels,
    cutoff: 0.03,
    window: 9,
    min_frames,
    settling: 176,
    deviations: 8.0,
  }

  found = plain.find(setup, noise(-1, channels * 200), samples, plain.live_envelope)

  var live = detector_with(channels).start_live()
  for now in 0..frames {
    var due = List<Event>()
    for channel, spans in found {
      for span in spans {
        if now - span.start + 1 == min_frames {
          due.push(Event { channel, switch: :on(span.start), decided_at: now })
        }

        if now == span.end {
          due.push(Event { channel, switch: :off(span), decided_at: now })
        }
      }
    }

    expect live.push(samples[now * channels..(now + 1) * channels]) == due
    for channel in [0, channels - 1] {
      is_on = found[channel].any(span => span.start + min_frames - 1 <= now < span.end)
      expect (live.open_burst(channel) is not none) == is_on
    }
  }
}

test "a stream carries on after a packet is refused" {
  detector = detector_with(2)
  samples = restless(1, 2, frames)
  var live = detector.start_live()
  before = live.push(samples[..300])
  expect live.push([900.0, 900.0, 900.0]) fails :partial_frame(3, 2)
  expect live.push([900.0, 900.0, 900.0, F32.nan()]) fails :bad_sample(1, 1)

  after = live.push(samples[300..])
  expect not after.is_empty() and before + after == all_events(detector, samples)
}

test "a single frame with a bad sample is refused, and changes nothing" {
  channels = each(1, 4, 7, 8, 9, 16, 17)
  now = each(0, 50)
  detector = detector_with(channels)
  samples = restless(1, channels, 150)
  var live = detector.start_live()
  before = live.push(samples[..now * channels])
  for channel in 0..channels {
    var frame = List.filled(channels, F32(900))
    for bad in [F32.nan(), F32(1e12), F32(-1e12)] {
      frame[channel] = bad
      expect live.push(frame) fails Problem.bad_sample(0, channel)
    }
  }

  expect before + live.push(samples[now * channels..]) == all_events(detector, samples)
}
