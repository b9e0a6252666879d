// Sweeps a long recording on every core and in every lane, with exactly the answers of one sweep.
//
// A filter's output depends on all that came before, so a sweep can't begin in the middle. But the
// filter forgets, and two that began differently usually agree to the last bit within a second or
// two. So the recording is cut into legs, and a scout sweeps each from a guess, all at once.
//
// The true sweep then goes into each leg only until its filter equals the scout's, and takes the
// rest of the leg from the scout. If that never happens, as with a very low cutoff, it sweeps the
// whole leg itself. So a bad guess costs time, and never changes an answer.

part proofs/scouts

import parallel
import ./filter { HighPass, part_of_filter }
import ./model { Cue, Group, agreement_lasts }
import ./plan { Count, Plan }
import ./rows { max_lanes }
import ./spans { Span }
import ./sweep { Sweep, spaced }
import ./tape { Tape, spread }

// These change no answer. Tests make them small, so that a short recording has many legs.
pub data Sizes {
  block: Count = 1024,   // Frames, roughly. A block of rows should fit in a core's own cache.
  min_leg: Count = 16,   // Blocks. In a shorter leg, there would be little left to skip.
  max_legs: Count = 16,  // Each costs the true sweep a few blocks, on one core.
}

// A block is whole laps of the moving sum, so that scouts that share a row end their laps together.
pub fn Sizes.block_frames(self, plan: Plan) -> Count {
  claim result % plan.window == 0

  max(1, @block / plan.window) * plan.window
}

pub data Swept<n> {
  sweep: Sweep<n>,
  states: List<HighPass<n>>,  // The true filter, as it was before each step.
  skipped: Size,              // The steps that were taken from scouts.
}

// Sweeps a whole tape. `limits` has a `sum_limit` for each channel of its group.
internal fn scout<n>(plan: Plan, limits: [F32], tape: Tape<n>, sizes: Sizes) -> Swept<n> {
  proved require is_task(plan, limits, tape)

  // Wherever the legs are, and whatever the scouts guessed, it ends as a single sweep would.
  claim result.sweep.has_swept(tape.group, tape.frames)
  claim result.states.size == tape.steps() and are_true(tape, result.states, tape.steps())
  claim every step in 0..tape.steps() { tape.is_noted(step, result.sweep.extremes) }

  legs = Legs(plan, tape, sizes)
  var states = List.filled(tape.steps(), tape.first_filter())
  parties = send_parties(plan, limits, tape, legs, edit states)

  var sweep = Sweep<n>(plan, limits, tape.group), step: Size = 0, agreed = 0, skipped: Size = 0
  sweep.extremes = extremes_of(parties)
  proof legs_are_noted(tape, legs, parties, sweep.extremes)
  while step < states.size {
    invariant step <= states.size == tape.steps() and sweep.has_swept(tape.group, tape.taken(step))

    // The states that the true sweep has passed are true, and those ahead are still the scouts'.
    invariant are_true(tape, states, step) and are_guesses(tape, legs, states, step)
    invariant step > 0 or tape.forward is not none or states[0].follows(tape.group, 0)
    invariant has_agreed(tape, legs, step, agreed) and are_noted(tape, legs, sweep.extremes, step)

    spec (guesses, extremes, streak) = (states, sweep.extremes, agreed)
    leg = legs.around(step)
    agreed = if leg is not none and states[step].is_same(sweep.high_pass()) {
      agreed + 1
    } else {
      0
    }

    proof streak_grows(tape, legs, guesses, step, streak, agreed)
    if agreed > legs.margin and leg is some(index) {
      proof margin_is_enough(plan, tape, legs, index, step + 1 - agreed, step)
      proof leg_is_skipped(tape, legs, guesses, extremes, index, step, agreed)
      party = parties[index / party_size<n>()]
      proof scout_of_leg(party, tape, legs, index)
      sweep.adopt(party, index % party_size<n>(), tape.frames_before(legs.start(index)))
      skipped += legs.start(index + 1) - step
      step = legs.start(index + 1)
    } else {
      if step > 0 { states[step] = sweep.high_pass() }
      sweep.take_blocks(tape, step)
      proof step_is_taken(tape, legs, guesses, states, extremes, sweep.extremes, step)
      step += 1
    }
  }

  Swept { sweep, states, skipped }
}

// A party is as many scouts as fit in the widest row.
inline fn party_size<n>() -> Size { max_lanes / n }

// All in steps. The legs are of one size, and follow each other.
data Legs { first: Size, size: Size, count: Size, margin: Size }

fn Legs.new<n>(plan: Plan, tape: Tape<n>, sizes: Sizes) -> Legs {
  claim result.fit(tape) and result.margin * tape.block_frames >= plan.window + plan.min_frames

  // Once the filters agree, the sums do after a window, and the bursts after a minimum duration.
  margin = (plan.window + plan.min_frames).ceil_div(tape.block_frames)

  // The last block may be short, and the spare lanes of the frames near it reach past the end.
  edge = 1 + n.ceil_div(tape.block_frames)
  steps = max(0, tape.steps() - 2 * edge)
  count = min(sizes.max_legs, steps / (sizes.min_leg * margin)) / party_size<n>() * party_size<n>()
  if count < 2 { return Legs { first: 0, size: 0, count: 0, margin } }
  Legs { first: edge, size: steps / count, count, margin }
}

fn Legs.start(self, leg: Size) -> Size {
  claim result == @edge(leg)

  @first + leg * @size
}

// Returns the leg that a step is in, unless it's the leg's first, where the scout has no state yet.
fn Legs.around(self, step: Size) -> Size? {
  claim if result is some(leg) { @has_inside(leg, step) }

  if not (@first < step < @start(@count)) or (step - @first) % @size == 0 { return none }
  (step - @first) / @size
}

// Sweeps all the legs at once, and leaves the scouts' filters in `states`.
fn send_parties<n>(
  plan: Plan,
  limits: [F32],
  tape: Tape<n>,
  legs: Legs,
  edit states: [HighPass<n>],
) -> List<Sweep<16>> {
  proved require is_task(plan, limits, tape) and legs.fit(tape) and states.size == tape.steps()
  claim have_run(result, tape, legs)
  claim are_guesses(tape, legs, states, 0) and identical(states[0], (old states)[0])

  bounds =
    List.filled_by(legs.count / party_size<n>() + 1, party => legs.start(party * party_size<n>()))
  parallel.map_parts(edit states, bounds, (party, edit guesses) => {
    invariant every leg in 0..party * party_size<n>() {
      every step in legs.edge(leg) + 1..legs.edge(leg + 1) {
        is_guess(tape, legs.edge(leg), step, states.get(step))
      }
    }

    run_party(plan, limits, tape, legs, party, edit guesses)
  })
}

// Sweeps one party's legs side by side, and leaves each filter's states in `guesses`.
fn run_party<n>(
  plan: Plan,
  limits: [F32],
  tape: Tape<n>,
  legs: Legs,
  party: Size,
  edit guesses: [HighPass<n>],
) -> Sweep<16> {
  spec first_leg = party * party_size<n>()

  proved require is_task(plan, limits, tape) and legs.fit(tape) and first_leg < legs.count
  claim has_run(result, tape, legs, party)
  claim every leg in first_leg..first_leg + party_size<n>() {
    every step in legs.edge(leg) + 1..legs.edge(leg + 1) {
      is_guess(tape, legs.edge(leg), step, guesses.get(step - legs.edge(first_leg)))
    }
  }

  first = legs.start(party * party_size<n>())
  all_limits = List.filled_by(max_lanes, lane => limits.get(lane % n) else F32.infinity())
  spec group = party_group(tape, legs, party)
  proof party_is_ready(plan, limits, all_limits, tape, legs, party)
  var sweep = Sweep<16>(plan, all_limits, proof_only(group), tape.frames_before(first))
  for step in 0..legs.size {
    invariant sweep.has_swept(group, step * tape.block_frames)
    invariant every leg in first_leg..first_leg + party_size<n>() {
      every done in legs.edge(leg)..legs.edge(leg) + step {
        tape.is_noted(done, sweep.extremes)
          and (done == legs.edge(leg)
            or is_guess(tape, legs.edge(leg), done, guesses.get(done - first)))
      }
    }

    proof party_meets(tape, legs, party, step, sweep.high_pass())
    keep_guesses(edit guesses, sweep.high_pass(), legs, party, step)
    sweep.take_blocks(tape, first + step, legs.size)
  }

  sweep.free_scratch()
  sweep
}

// Keeps each part of a party's filter, as it is this many steps into its leg.
inline fn keep_guesses<n>(
  edit guesses: [HighPass<n>],
  filters: HighPass<16>,
  legs: Legs,
  party: Size,
  step: Size,
) {
  spec first_leg = party * party_size<n>()

  proved require step < legs.size
  claim every leg in first_leg..first_leg + party_size<n>() {
    start = legs.edge(leg) - legs.edge(first_leg)
    is_part(guesses.get(start + step), filters, leg - first_leg)
      and every i in start..start + step { identical(guesses.get(i), (old guesses).get(i)) }
  }

  first = party * party_size<n>()
  for part in 0..party_size<n>() {
    invariant every leg in first..first + party_size<n>() {
      start = legs.edge(leg) - legs.edge(first)
      (leg >= first + part or is_part(guesses.get(start + step), filters, leg - first))
        and every i in start..start + step { identical(guesses.get(i), (old guesses).get(i)) }
    }

    guesses[legs.start(first + part) - legs.start(first) + step] =
      part_of_filter<16, n>(filters, part)
  }
}

fn extremes_of(parties: [Sweep<16>]) -> List<Span> {
  claim every party in parties {
    every span in party.extremes { result.has(span) }
  }

  var extremes = List<Span>()
  for party in parties { extremes.extend(party.extremes) }
  extremes
}

// Whether the tape is valid, and its tracks have this plan and these limits.
pub spec fn is_task<n>(plan: Plan, limits: [F32], tape: Tape<n>) -> Bool {
  (n == 4 or n == 8 or n == 16)
    and tape.is_valid()
    and tape.block_frames % plan.window == 0
    and tape.group.has_plan(plan, 0)
    and tape.group.has_limits(limits)
    and limits.size == tape.group.tracks.size
}

// Whether the states before the step `end` are the true filter's. A backward sweep's first isn't
// kept.
pub spec fn are_true<n>(tape: Tape<n>, states: [HighPass<n>], end: Int) -> Bool {
  opaque

  every step, state in states {
    step >= end
      or step == 0 and tape.forward is not none
      or state.follows(tape.group, tape.taken(step))
  }
}
