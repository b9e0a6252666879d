import random { Rng }
import /src/exclusion { Findings }
import /src/spans { Timeline }
import /src/strides { between, measure }
import /src/summary { Summary }
import ./helpers { timeline_of }
import ./plain_strides

// Returns 200 frames that switch on and off with these chances.
fn flickering(edit rng: Rng, on: F64, off: F64) -> Timeline {
  var is_on = false
  timeline_of(List.filled_by(200, _ => {
    is_on = if is_on { not rng.chance(off) } else { rng.chance(on) }
    is_on
  }))
}

test "strides and summaries are exactly the plain ones" (seed: u32) {
  var rng = random.new(seed)
  change = [0.03, 0.1, 0.5][rng.below(3)]
  channels = List.filled_by(1 + rng.below(4), _ => Findings {
    clipped: flickering(edit rng, 0.004, 0.5),
    hindsight: flickering(edit rng, change, change),
    live: flickering(edit rng, change, change),
  })

  var strikes = List<Duration>()
  for frame in 0..=200 {
    if rng.chance(0.1) { strikes.push(frame * 1ms) }
  }

  spans = between(strikes, 1000.0, 200)
  settling = 1 + rng.below(15)
  strides = measure(channels, spans, 3, settling)
  expect strides == plain_strides.measure(channels, spans, 3, settling)
  for channel in 0..channels.size {
    expect Summary(strides, channel) == plain_strides.summarize(strides, channel)
  }
}
