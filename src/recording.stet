// Finds the bursts in a whole recording, and checks its samples on the way.

part proofs/recording

import ./envelope { hindsight_lag }
import ./model { Group, Track, group_of, row_of_signals, signal_of, track_of }
import ./plan { Count, Plan }
import ./problems { Problem }
import ./rows { group_count, max_lanes, of_group }
import ./samples { check_values, has_nan, is_recording, is_valid, reaches, whole_frames }
import ./scouts { Sizes, are_true, is_task, scout }
import ./spans { Span, are_apart }
import ./tape { Tape, block_is_placed }

pub data Search {
  plan: Plan,
  live_limits: [F32],        // A `sum_limit` for each channel.
  hindsight_limits: [F32]?,  // Without these, hindsight is skipped.
  low: F32 = -F32.infinity(),
  high: F32 = F32.infinity(),
  sizes: Sizes = Sizes {},
}

pub data Found {
  live: List<List<Span>> = [],  // For each channel.
  hindsight: List<List<Span>> = [],

  // Every sample that reaches the search's `low` or `high` is in one of these.
  extremes: List<Span> = [],
}

pub fn find(search: Search, samples: [F32]) -> Found fails Problem {
  require search.live_limits.size == search.plan.channels
  require (search.hindsight_limits?.size else search.plan.channels) == search.plan.channels

  claim has_nan(samples) or succeeds == is_recording(samples, search.plan.channels)
  claim if succeeds {
    samples.size % search.plan.channels == 0
      and search.has_found(samples, result, search.plan.channels)
  }

  channels = search.plan.channels
  if whole_frames(samples, channels) == 0 {
    nothing = List.filled(channels, List<Span>())
    return Found { live: nothing, hindsight: nothing }
  }

  var found = Found {}
  for group in 0..group_count(channels) {
    invariant search.has_found(samples, found, min(group * max_lanes, channels))

    match channels {
      1..=4 => find_in_group<4>(search, samples, group, edit found)
      5..=8 => find_in_group<8>(search, samples, group, edit found)
      else => find_in_group<16>(search, samples, group, edit found)
    }
  }

  tidy(edit found.extremes)
  prove search.has_found(samples, found, channels)
  proof extremes_hold_the_invalid(search, samples, found.extremes)
  check_spans(samples, channels, found.extremes)
  found
}

inline fn tidy(edit spans: List<Span>) {
  claim every span: Span { spans.has(span) == (old spans).has(span) }

  spans.sort_by(span => span.start)
  spans.dedup()
}

inline fn check_spans(samples: [F32], channels: Count, spans: [Span]) fails Problem {
  claim succeeds == are_valid_in(samples, channels, spans)

  for span in spans { check_values(samples, channels, span) }
}

fn find_in_group<n>(search: Search, samples: [F32], group: Size, edit found: Found) {
  spec first = group * max_lanes
  spec end = min(first + max_lanes, search.plan.channels)

  proved require search.can_sweep(samples, first, n) and search.has_found(samples, found, first)
  claim search.has_found(samples, found, end)

  plan = search.plan
  recorded: ProofOnly<Group> = proof_only(group_of(search.live_tracks(samples), first))
  tape = Tape<n> {
    samples: samples[group * max_lanes..],
    channels: plan.channels,
    frames: samples.size / plan.channels,
    block_frames: search.sizes.block_frames(plan),
    low: search.low,
    high: search.high,
    recorded,
    group: recorded,
  }

  proof forward_is_task(search, samples, group, tape)
  var live = scout(plan, of_group(search.live_limits, group), tape, search.sizes)
  found.extremes.extend(live.sweep.extremes)
  proof blocks_cover_frames(search, samples, first, tape, live.sweep.extremes, found.extremes)
  found.live.append(live.sweep.take_bursts())

  limits = search.hindsight_limits else return
  reversed = Tape {
    ..tape,
    forward: live.states[..],
    group: proof_only(group_of(search.hindsight_tracks(samples), first)),
  }

  proof backward_is_task(search, samples, group, limits, tape, reversed)
  found.hindsight.append(look_back(plan, of_group(limits, group), reversed, search.sizes))
}

fn look_back<n>(plan: Plan, limits: [F32], tape: Tape<n>, sizes: Sizes) -> List<List<Span>> {
  proved require is_task(plan, limits, tape) and tape.frames <= 1 << 48
  proved require every track in tape.group.tracks { track.signal.size == tape.frames }
  claim result.size == tape.group.tracks.size
  claim every lane, spans in result { tape.group.tracks[lane].had_bursts(spans) }

  var swept = scout(plan, limits, tape, sizes), bursts = List<List<Span>>()
  swept.sweep.take_zeros(hindsight_lag(plan))
  for lane, spans in swept.sweep.take_bursts() {
    invariant bursts.size == lane
      and every k, turned in bursts { tape.group.tracks[k].had_bursts(turned) }

    bursts.push(mirrored(plan, spans, tape.frames, proof_only(tape.group.tracks[lane])))
  }

  bursts
}

// A burst is the same in either direction, so hindsight's are found last frame first, and turned
// around here. The rows that came before the last frame's are no part of any.
fn mirrored(plan: Plan, spans: [Span], frames: Size, track: ProofOnly<Track>) -> List<Span> {
  proved require identical(track.plan, plan) and track.signal.size == frames <= 1 << 48
  proved require track.has_bursts(spans, frames + hindsight_lag(plan))
  claim track.had_bursts(result)

  rows = frames + hindsight_lag(plan)
  var bursts = List<Span>()
  bursts.reserve(spans.size)
  for left, span in reverse spans {
    invariant are_mirrors(bursts, spans, left, plan, frames)

    start = rows - span.end
    end = min(rows - span.start, frames)
    if end - start >= plan.min_frames { bursts.push(Span { start, end }) }
  }

  proof mirrors_are_bursts(track, spans, bursts)
  bursts
}

pub spec fn Search.live_tracks(self, samples: [F32]) -> [Track] {
  range_list(0, @plan.channels)
    .map(channel => track_of(@plan, @live_limits.get(channel) else 0.0, samples, channel))
}

pub spec fn Search.hindsight_tracks(self, samples: [F32]) -> [Track] {
  limits = @hindsight_limits else []
  range_list(0, @plan.channels)
    .map(channel => @live_tracks(samples)[channel].reversed(limits.get(channel) else 0.0))
}

// Whether the channels before `end` have just the model's bursts, and no extreme that was missed.
pub spec fn Search.has_found(self, samples: [F32], found: Found, end: Int) -> Bool {
  found.live.size == end <= @plan.channels
    and (every channel, spans in found.live {
      @live_tracks(samples)[channel].has_bursts(spans, samples.size / @plan.channels)
    })
    and (@hindsight_limits is none
      or found.hindsight.size == end and every channel, spans in found.hindsight {
        @hindsight_tracks(samples)[channel].had_bursts(spans)
      })
    and every channel in 0..end { @has_extremes(samples, channel, found.extremes) }
}

pub spec fn Search.has_extremes(self, samples: [F32], channel: Int, extremes: [Span]) -> Bool {
  opaque

  has_nan(samples) or every frame, sample in signal_of(samples, @plan.channels, channel) {
    @low < sample < @high and is_valid(sample) or any span in extremes { span.covers(frame) }
  }
}
