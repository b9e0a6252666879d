// A sweep takes one group through a whole recording, a block at a time, and collects its bursts.
// Live mode sweeps forward, and hindsight backward.

part proofs/sweep

import ./blocks { Blocks }
import ./filter { HighPass, side_by_side }
import ./follower { Follower, Notes }
import ./model { Cue, Group, Track, trust_is_earned }
import ./passes { backward, forward, refilter, resumes }
import ./plan { Count, Plan }
import ./rows { Row, zeros }
import ./scanner { Event, Scanner, in_order, is_due, is_open_burst }
import ./seam { Seam, stretch_crosses }
import ./spans { Span, are_apart }
import ./tape {
  Tape, block_is_placed, blocks_hold, source_is_right, source_of, state_is_true, tame_part,
}

// The frames of a sweep's bursts count from where it began, in its own direction.
pub type Sweep<w> {
  pub readonly follower: Follower<w>,
  bursts: List<List<Span>>,       // For each lane, those that have ended.
  pub extremes: List<Span> = [],  // The blocks that were noted.
  notes: Notes = Notes {},        // These two are scratch space.
  filtered: List<Row<w>> = [],
}

// `limits` has a `sum_limit` for each lane that's in use. The tape's first `skipped` frames are
// left out.
pub fn Sweep.new(
  plan: Plan,
  limits: [F32],
  group: ProofOnly<Group>,
  skipped: Size = 0,
) -> Sweep<w> {
  claim if group.has_plan(plan, skipped)
      and group.has_limits(limits)
      and group.tracks.size == limits.size {
    result.has_swept(group, 0)
  }

  follower = Follower<w>(plan, 0, limits, group, skipped)
  Sweep { follower, bursts: List.filled(limits.size, List<Span>()) }
}

pub fn Sweep.high_pass(self) -> read HighPass<w> { @follower.stages.high_pass }

// Takes the block at this step. If the sweep is wider than the tape, each of its other parts takes
// a block too, `spacing` steps after the one before. Those mustn't be at the recording's end.
internal fn Sweep.take_blocks<w, n>(edit self, tape: Tape<n>, step: Size, spacing: Size = 0) {
  spec cue = (old self).follower.cue()
  spec steps = spaced(step, spacing, w / n)

  require w == n or w == 2 * n or w == 4 * n
  proved require @has_swept(cue.group, cue.frame) and tape.is_valid() and tape.is_met(cue, steps)
  claim @has_swept(cue.group, cue.frame + tape.size_at(step))
  claim every taken in steps { tape.is_noted(taken, @extremes) }
  claim every span in old @extremes { @extremes.has(span) }

  var padded = List<F32>()
  pad(edit padded, tape, step)
  blocks = blocks_at<w, n>(tape, step, spacing, padded)
  if tape.forward is none {
    @take_forward(tape, blocks, step, spacing)
  } else {
    @take_backward(tape, blocks, step, spacing)
  }
}

// The last rows of a recording have spare lanes that reach past it, so they're taken from a copy.
inline fn pad<n>(edit padded: List<F32>, tape: Tape<n>, step: Size) {
  proved require padded.is_empty()
  claim if tape.is_valid() { padded.is_empty() or tape.is_block(padded, step) }

  size = tape.frames_at(step).size() * tape.channels
  if tape.samples_at(step).size < size + n {
    padded.extend(tape.samples_at(step))
    padded.grow_to(size + n, padded[0])
  }
}

inline fn blocks_at<w, n>(tape: Tape<n>, step: Size, spacing: Size, padded: [F32]) -> Blocks<n> {
  spec steps = spaced(step, spacing, w / n)

  proved require tape.is_valid() and (w == n or w == 2 * n or w == 4 * n)
  proved require every other in steps {
    0 <= other < tape.steps() and tape.size_at(other) == tape.size_at(step)
  }

  proved require padded.is_empty() or tape.is_block(padded, step)
  claim tape.has_blocks(result, steps)

  first = if padded.is_empty() { tape.samples_at(step) } else { padded }
  proof block_is_placed(tape, step)
  Blocks<n> {
    first,
    second: if w >= 2 * n { tape.samples_at(step + spacing) } else { first },
    third: if w >= 4 * n { tape.samples_at(step + 2 * spacing) } else { first },
    fourth: if w >= 4 * n { tape.samples_at(step + 3 * spacing) } else { first },
    channels: tape.channels,
    size: tape.frames_at(step).size() * tape.channels,
  }
}

inline fn Sweep.take_forward<w, n>(
  edit self,
  tape: Tape<n>,
  blocks: Blocks<n>,
  step: Size,
  spacing: Size,
) {
  spec cue = (old self).follower.cue()
  spec steps = spaced(step, spacing, w / n)

  proved require @can_take(tape, blocks, steps) and tape.forward is none
  claim @has_swept(cue.group, cue.frame + tape.size_at(step))
  claim every taken in steps { tape.is_noted(taken, @extremes) }
  claim every span in old @extremes { @extremes.has(span) }

  proof blocks_hold(tape, blocks, steps, cue)
  prove blocks.size == tape.size_at(step) * blocks.channels
  is_tame = forward<w, n>(edit @follower, blocks, tape.low, tape.high, edit @notes)
  @collect(proof_only(cue))
  if is_tame {
    prove every part in 0..steps.size { tape.is_noted(steps[part], @extremes) } by {
      tame_part(tape, cue, steps, part, @extremes)
    }

    return
  }

  for part in 0..w / n { @extremes.push(tape.frames_at(step + part * spacing)) }
}

inline fn Sweep.take_backward<w, n>(
  edit self,
  tape: Tape<n>,
  blocks: Blocks<n>,
  step: Size,
  spacing: Size,
) {
  spec cue = (old self).follower.cue()
  spec steps = spaced(step, spacing, w / n)

  proved require @can_take(tape, blocks, steps) and tape.forward is not none
  claim @has_swept(cue.group, cue.frame + tape.size_at(step))

  source: ProofOnly<Group> = proof_only(source_of<w, n>(tape, steps))
  proof source_is_right<w, n>(tape, steps, cue)
  proof blocks_hold(tape, blocks, steps, Cue { group: source, frame: 0 })
  proof block_is_placed(tape, step)
  prove blocks.size == tape.size_at(step) * blocks.channels
  state = filters_at<w, n>(tape, step, spacing, source)
  frames = tape.frames_at(step).size()
  @filtered.grow_to(frames, zeros<w>())
  edit rows = @filtered[..frames]
  refilter<w, n>(state, @follower.stages.weights, blocks, edit rows, source)
  backward<w, n>(edit @follower, rows, blocks, edit @notes)
  @collect(proof_only(cue))
}

// Returns the forward filter as it was at the start of each part's block.
inline fn filters_at<w, n>(
  tape: Tape<n>,
  step: Size,
  spacing: Size,
  source: ProofOnly<Group>,
) -> HighPass<w> {
  spec steps = spaced(step, spacing, w / n)

  proved require tape.is_valid() and w % n == 0 and every part, taken in steps {
    0 <= taken < tape.steps() and source.has_part(tape.recorded, part * n, n, tape.start_at(taken))
  }

  claim resumes(result, source)

  states = tape.forward else panic("only a backward sweep filters twice")
  prove every lane in 0..w {
    if source.has(lane) {
      identical(
        states[tape.block_at(step + lane / n * spacing)].lane(lane % n),
        source.tracks[lane].true_memory(0),
      )
    }
  } by {
    state_is_true(tape, step + lane / n * spacing, source, lane)
  }

  side_by_side<w, n>(part => states[tape.block_at(step + part * spacing)])
}

internal fn Sweep.take_zeros(edit self, count: Count) {
  spec cue = (old self).follower.cue()

  proved require @has_swept(cue.group, cue.frame)
  proved require every track in cue.group.tracks { track.signal.size <= cue.frame }
  claim @has_swept(cue.group, cue.frame + count)

  nothing = Blocks<w> { first: [], second: [], third: [], fourth: [], channels: 1, size: 0 }
  backward<w, w>(edit @follower, List.filled(count, zeros<w>()), nothing, edit @notes)
  @collect(proof_only(cue))
}

// Keeps the bursts that have ended since the cue.
fn Sweep.collect(edit self, since: ProofOnly<Cue>) {
  spec now = old @follower.scanner.seen

  proved require are_ended(@bursts, since.group, since.frame) and since.frame <= now
  proved require @follower.has_taken(since.group, since.frame, now - since.frame, @notes.events)
  proved require @follower.scanner.first_channel == 0
  claim @has_swept(since.group, now)

  spec events = @notes.events
  prove in_order(events) and every event in events {
    not since.group.has(event.channel)
      or since.frame <= event.decided_at
        and (event.switch is not :off(_)
          or event.switch is :off(span) and span.end == event.decided_at)
  }

  for done, event in @notes.events {
    invariant every lane, spans in @bursts {
      not since.group.has(lane)
        or has_collected(spans, (old @bursts)[lane], events, done, lane, since.frame)
    }

    if event.switch is :off(span) { @bursts[event.channel].push(span) }
  }

  prove every lane, spans in @bursts {
    if since.group.has(lane) { lists_ended(spans, since.group.tracks[lane], now) }
  } by {
    collected(spans, (old @bursts)[lane], events, @follower.scanner, since, lane)
  }

  @notes.events.clear()
}

// Skips to where one part of another sweep has got to. That one began at this one's frame `start`,
// and the two filters have to have agreed for a window and a minimum duration.
internal fn Sweep.adopt(edit self, other: Sweep<16>, part: Size, start: Size) {
  spec group = old @follower.group
  spec now = old @follower.scanner.seen
  spec end = start + other.follower.scanner.seen

  proved require @has_swept(group, now) and group.is_whole() and now <= end <= 1 << 56
  proved require other.has_swept(other.follower.group, end - start)
  proved require other.follower.group.has_part(group, part * w, w, start)
  proved require every track in group.tracks { track.can_trust(start, now) }
  claim @has_swept(group, end)

  prove every lane, track in group.tracks {
    other.follower.group.has(part * w + lane)
      and identical(other.follower.group.tracks[part * w + lane], track.skipping(start))
  }

  prove every track in group.tracks { track.is_matched(start, now, end) } by {
    trust_is_earned(track, start, now, end)
  }

  for lane, edit spans in @bursts {
    seam = @follower.scanner.seam(lane, start)
    join(
      edit spans,
      other.bursts[part * w + lane],
      seam,
      proof_only(group.tracks[lane]),
      proof_only(end),
    )
  }

  @follower.adopt(other.follower, part, start)
}

// Adds the bursts of a scout that end at the seam or after it. The scout has got to the frame
// `end`.
inline fn join(
  edit spans: List<Span>,
  scouted: [Span],
  seam: Seam,
  track: ProofOnly<Track>,
  end: ProofOnly<Int>,
) {
  proved require lists_ended(spans, track, seam.now) and seam.fits(track, end)
  proved require lists_ended(scouted, track.skipping(seam.skipped), end - seam.skipped)
  claim lists_ended(spans, track, end)

  for done, span in scouted {
    // The lane's own bursts stay, and each of the scout's is added at most once.
    invariant has_joined(spans, old spans, scouted, done, seam)

    if seam.skipped + span.end >= seam.now {
      spans.push(Span { start: seam.true_start(span.start), end: seam.skipped + span.end })
    }
  }

  proof joined(spans, old spans, scouted, seam, track, end)
}

pub fn Sweep.free_scratch(edit self) {
  claim every cue: Cue {
    if (old self).has_swept(cue.group, cue.frame) { @has_swept(cue.group, cue.frame) }
  }

  @notes = Notes {}
  @filtered = []
}

// Ends the sweep, and returns each lane's bursts, including one that's still going on.
internal fn Sweep.take_bursts(edit self) -> List<List<Span>> {
  spec group = old @follower.group
  spec now = old @follower.scanner.seen

  proved require @has_swept(group, now) and group.is_whole()
  claim result.size == group.tracks.size
  claim every lane, spans in result { group.tracks[lane].has_bursts(spans, now) }

  var bursts = replace(edit @bursts, [])
  for lane, edit spans in bursts {
    invariant every k in 0..lane { group.tracks[k].has_bursts(bursts[k], now) }
    invariant every k in lane..bursts.size { lists_ended(bursts[k], group.tracks[k], now) }

    open = @follower.scanner.open_burst(lane)
    proof ends_with_open_burst(spans, open, group.tracks[lane], now)
    if open is some(span) { spans.push(span) }
  }

  bursts
}

// Whether it has taken this many of the group's frames, and has every burst that ended in them.
pub spec fn Sweep.has_swept(self, group: Group, frames: Int) -> Bool {
  @follower.is_valid()
    and identical(@follower.group, group)
    and @follower.scanner.seen == frames
    and @follower.scanner.first_channel == 0
    and @notes.events.is_empty()
    and are_ended(@bursts, group, frames)
}

spec fn are_ended(bursts: [List<Span>], group: Group, now: Int) -> Bool {
  bursts.size == group.tracks.size and every lane, spans in bursts {
    not group.has(lane) or lists_ended(spans, group.tracks[lane], now)
  }
}

spec fn lists_ended(spans: [Span], track: Track, now: Int) -> Bool {
  opaque

  are_apart(spans) and every span: Span {
    spans.has(span) == (span.end < now and track.is_burst(span.start, span.end, now))
  }
}
