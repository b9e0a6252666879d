// Finds the bursts in a whole recording, and checks its samples on the way.
import ./envelope { hindsight_lag }
import ./plan { Plan }
import ./problems { Problem }
import ./rows { group_count, max_lanes, of_group }
import ./samples { check_values, whole_frames }
import ./scouts { Sizes, scout }
import ./spans { Span }
import ./tape { Tape }

pub data Search {
  plan: Plan,
  live_limits: [F32],        // A `sum_limit` for each channel.
  hindsight_limits: [F32]?,  // Without these, hindsight is skipped.
  low: F32 = -F32.infinity(),
  high: F32 = F32.infinity(),
  sizes: Sizes = Sizes {},
}

pub data Found {
  live: List<List<Span>> = [],  // For each channel.
  hindsight: List<List<Span>> = [],

  // Every sample that reaches the search's `low` or `high` is in one of these.
  extremes: List<Span> = [],
}

pub fn find(search: Search, samples: [F32]) -> Found fails Problem {
  channels = search.plan.channels
  if whole_frames(samples, channels) == 0 {
    nothing = List.filled(channels, List<Span>())
    return Found { live: nothing, hindsight: nothing }
  }

  var found = Found {}
  for group in 0..group_count(channels) {
    match channels {
      1..=4 => find_in_group<4>(search, samples, group, edit found)
      5..=8 => find_in_group<8>(search, samples, group, edit found)
      else => find_in_group<16>(search, samples, group, edit found)
    }
  }

  found.extremes.sort_by(span => span.start)
  found.extremes.dedup()
  for span in found.extremes { check_values(samples, channels, span) }
  found
}

fn find_in_group<n>(search: Search, samples: [F32], group: Size, edit found: Found) {
  plan = search.plan
  tape = Tape<n> {
    samples: samples[group * max_lanes..],
    channels: plan.channels,
    frames: samples.size / plan.channels,
    block_frames: search.sizes.block_frames(plan),
    low: search.low,
    high: search.high,
  }

  var live = scout(plan, of_group(search.live_limits, group), tape, search.sizes)
  found.extremes.extend(live.sweep.extremes)
  found.live.append(live.sweep.take_bursts())

  limits = search.hindsight_limits else return
  reversed = Tape { ..tape, forward: live.states[..] }
  var hindsight = scout(plan, of_group(limits, group), reversed, search.sizes)
  hindsight.sweep.take_zeros(hindsight_lag(plan))
  for spans in hindsight.sweep.take_bursts() {
    found.hindsight.push(mirrored(plan, spans, tape.frames))
  }
}

// A burst is the same in either direction, so hindsight's are found last frame first, and turned
// around here. The rows that came before the last frame's are no part of any.
fn mirrored(plan: Plan, spans: [Span], frames: Size) -> List<Span> {
  rows = frames + hindsight_lag(plan)
  var bursts = List<Span>()
  bursts.reserve(spans.size)
  for span in reverse spans {
    start = rows - span.end
    end = min(rows - span.start, frames)
    if end - start >= plan.min_frames { bursts.push(Span { start, end }) }
  }

  bursts
}
