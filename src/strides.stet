// Cuts a recording at its heel strikes, and measures each stride.
import parallel
import ./exclusion { Exclusion, Findings, exclusion, is_measurable, is_true_reason, surroundings }
import ./pairing { Activation, Pair, is_dated, pair_of }
import ./plan { Count, frames_in }
import ./problems { Problem }
import ./spans { Span, are_in_order, frames_covered, frames_shared, neighbors_are_enough }
import ./stride_index { Active, Place, pairs_in, places }

// From one heel strike up to the next.
pub data Stride { span: Span, outcome: Outcome }

pub type Outcome = measured(Measures) | excluded(Exclusion)

pub data Measures {
  muscles: List<MuscleTiming>,  // For each channel.
  overlaps: List<Overlap>,      // For each pair of channels: (0, 1), (0, 2) and so on.
}

pub data MuscleTiming {
  // Those that start in the stride. They're whole, even if they run past its end.
  activations: List<Activation>,

  // How much warning a controller had of the heel strike that ends the stride: the frames from its
  // decision on the last burst that hindsight starts in the stride, passing over one whose live
  // partner starts at or after that strike. It's negative if the decision came too late, and none
  // if that burst is unpaired or there isn't one.
  lead: Int?,

  // How many of the stride's own frames are in a burst, including one that began before it.
  hindsight_frames: Int,
  live_frames: Int,
  shared_frames: Int,  // In both modes.
}

// How many of a stride's frames two muscles were on together.
pub data Overlap { channels: (Size, Size), hindsight_frames: Int, live_frames: Int }

// Returns the strides between heel strikes, each of which is moved to the nearest frame.
pub fn between(heel_strikes: [Duration], sample_rate: F64, frames: Size) -> List<Span>
    fails Problem {
  spec strikes = heel_strikes.map(time => nearest_frame(time, sample_rate, frames))

  claim succeeds == are_rising(strikes)
  claim if succeeds { are_between(result, strikes) and are_in_order(result) }

  var strides = List<Span>(), previous: Size? = none
  for index, time in heel_strikes {
    invariant if index == 0 { previous is none } else { previous == strikes[index - 1] }

    end = frames_in(time, sample_rate).round().to_int(0, frames)
      else fail :heel_strike_outside(index)
    if previous is some(start) {
      if end <= start { fail :heel_strike_out_of_order(index) }
      strides.push(Span { start, end })
    }

    previous = end
  }

  strides
}

pub fn measure(
  channels: [Findings],
  spans: [Span],
  min_frames: Count,
  settling: Count,
) -> List<Stride> {
  require every i in 1..spans.size { spans[i - 1].end <= spans[i].start }

  // No stride is dropped, and each is measured unless clipping has spoiled it.
  claim result.map(stride => stride.span) == spans
  claim every stride in result { is_judged(channels, stride.span, stride.outcome, settling) }
  claim every stride in result { is_timed(channels, stride.span, stride.outcome, min_frames) }

  proof neighbors_are_enough(spans)
  index = parallel.map(channels, found => places(found, spans, min_frames))
  parallel.filled_by(spans.size, number => {
    span = spans[number]
    Stride {
      span,
      outcome: outcome_of(channels, index.map(list => list[number]), span, min_frames, settling),
    }
  })
}

fn outcome_of(
  channels: [Findings],
  at: [Place],
  stride: Span,
  min_frames: Count,
  settling: Count,
) -> Outcome {
  proved require at.size == channels.size
    and every i, place in at { place.is_at(channels[i], stride, min_frames) }
  claim is_judged(channels, stride, result, settling)
    and is_timed(channels, stride, result, min_frames)
  claim if result is :excluded(reason) { exclusion(channels, stride, settling) == reason }

  active = List.filled_by(channels.size, i => at[i].active(channels[i], stride))
  if may_be_excluded(channels, active, stride, settling)
      and exclusion(channels, stride, settling) is some(reason) {
    return :excluded(reason)
  }

  muscles = List.filled_by(
    channels.size,
    i => timing(active[i], at[i].paired(channels[i], min_frames), stride),
  )
  :measured(Measures { muscles, overlaps: overlaps(active, stride) })
}

// A quick test that rules out all three reasons at once, as it does for most strides. Only
// `exclusion` says whether one applies, and which.
fn may_be_excluded(channels: [Findings], active: [Active], stride: Span, settling: Count) -> Bool {
  proved require active.size == channels.size
    and every i, bursts in active { bursts.has_all(channels[i], stride) }
  claim result or is_measurable(channels, stride, settling)

  nearby = surroundings(stride, settling)
  for i, found in channels {
    reach = widened(widened(nearby, active[i].hindsight), active[i].live)
    if found.clipped.first_in(reach) is not none { return true }
  }

  false
}

fn widened(period: Span, spans: [Span]) -> Span {
  claim result.start <= period.start and period.end <= result.end
  claim spans.is_empty()
    or result.start <= spans[0].start and spans[spans.size - 1].end <= result.end

  if spans.is_empty() { return period }
  Span { start: min(period.start, spans[0].start), end: max(period.end, spans[spans.size - 1].end) }
}

fn timing(active: Active, take activations: List<Activation>, stride: Span) -> MuscleTiming {
  MuscleTiming {
    lead: lead(activations, stride.end),
    activations,
    hindsight_frames: frames_covered(active.hindsight, stride),
    live_frames: frames_covered(active.live, stride),
    shared_frames: frames_shared(active.hindsight, active.live, stride),
  }
}

fn lead(activations: [Activation], heel_strike: Size) -> Int? {
  claim is_lead(result, activations, heel_strike)

  for activation in reverse activations {
    match activation {
      // Hindsight spreads a jolt back over the heel strike, and live doesn't.
      :both(_, live) if live.span.start >= heel_strike => {}
      :both(_, live) => return heel_strike - live.decided_at
      :hindsight_only(_) => return none
      :live_only(_) => {}
    }
  }

  none
}

fn overlaps(channels: [Active], stride: Span) -> List<Overlap> {
  var pairs = List<Overlap>()
  pairs.reserve(channels.size * (channels.size - 1) / 2)
  for i, first in channels {
    for j in i + 1..channels.size {
      pairs.push(Overlap {
        channels: (i, j),
        hindsight_frames: frames_shared(first.hindsight, channels[j].hindsight, stride),
        live_frames: frames_shared(first.live, channels[j].live, stride),
      })
    }
  }

  pairs
}

// Whether a stride is measured if no clipped frame bears on it or is near it, and otherwise names
// such a frame.
pub spec fn is_judged(
  channels: [Findings],
  stride: Span,
  outcome: Outcome,
  settling: Count,
) -> Bool {
  match outcome {
    :measured(_) => is_measurable(channels, stride, settling)
    :excluded(reason) => is_true_reason(reason, channels, stride, settling)
  }
}

// Whether each muscle has just the pairs that start in the stride, with the right dates.
pub spec fn is_timed(
  channels: [Findings],
  stride: Span,
  outcome: Outcome,
  min_frames: Count,
) -> Bool {
  :measured(measures) = outcome else return true
  measures.muscles.size == channels.size and every channel, muscle in measures.muscles {
    muscle.activations.map(activation => pair_of(activation))
        == pairs_in(channels[channel], stride, min_frames)
      and is_lead(muscle.lead, muscle.activations, stride.end)
      and every activation in muscle.activations { is_dated(activation, min_frames) }
  }
}

pub spec fn is_lead(frames: Int?, activations: [Activation], heel_strike: Size) -> Bool {
  opaque

  last = activations.find_last_where(
    activation => counts_for_lead(pair_of(activation), heel_strike)
  ) else return frames is none
  decision = activations[last].decided_at() else return frames is none
  frames is some(count) and decision + count == heel_strike
}

pub spec fn counts_for_lead(pair: Pair, heel_strike: Size) -> Bool {
  pair.hindsight is not none and if pair.live is some(burst) { burst.start < heel_strike }
}

// This is none if the time is outside the recording.
pub spec fn nearest_frame(time: Duration, sample_rate: F64, frames: Size) -> Int? {
  (F64(time.micros()) * sample_rate / 1e6).round().to_int(0, frames)
}

pub spec fn are_rising(strikes: [Int?]) -> Bool {
  every i, strike in strikes {
    strike is some(frame) and (i == 0 or (strikes[i - 1] else 0) < frame)
  }
}

// Whether there's one stride from each heel strike to the next.
pub spec fn are_between(strides: [Span], strikes: [Int?]) -> Bool {
  strides.size == max(0, strikes.size - 1)
    and every i, stride in strides { strikes[i] == stride.start and strikes[i + 1] == stride.end }
}
