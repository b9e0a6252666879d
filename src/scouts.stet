// Sweeps a long recording on every core and in every lane, with exactly the answers of one sweep.
//
// A filter's output depends on all that came before, so a sweep can't begin in the middle. But the
// filter forgets, and two that began differently usually agree to the last bit within a second or
// two. So the recording is cut into legs, and a scout sweeps each from a guess, all at once.
//
// The true sweep then goes into each leg only until its filter equals the scout's, and takes the
// rest of the leg from the scout. If that never happens, as with a very low cutoff, it sweeps the
// whole leg itself. So a bad guess costs time, and never changes an answer.
import parallel
import ./filter { HighPass, part_of_filter }
import ./plan { Count, Plan }
import ./rows { max_lanes }
import ./sweep { Sweep }
import ./tape { Tape }

// These change no answer. Tests make them small, so that a short recording has many legs.
pub data Sizes {
  block: Count = 1024,   // Frames, roughly. A block of rows should fit in a core's own cache.
  min_leg: Count = 16,   // Blocks. In a shorter leg, there would be little left to skip.
  max_legs: Count = 16,  // Each costs the true sweep a few blocks, on one core.
}

// A block is whole laps of the moving sum, so that scouts that share a row end their laps together.
pub fn Sizes.block_frames(self, plan: Plan) -> Count { max(1, @block / plan.window) * plan.window }

pub data Swept<n> {
  sweep: Sweep<n>,
  states: List<HighPass<n>>,  // The true filter, as it was before each step.
  skipped: Size,              // The steps that were taken from scouts.
}

// Sweeps a whole tape. `limits` has a `sum_limit` for each channel of its group.
pub fn scout<n>(plan: Plan, limits: [F32], tape: Tape<n>, sizes: Sizes) -> Swept<n> {
  legs = Legs(plan, tape, sizes)
  var states = List.filled(tape.steps(), tape.first_filter())

  // A party is as many scouts as fit in the widest row.
  party_size = max_lanes / n
  bounds = List.filled_by(legs.count / party_size + 1, party => legs.start(party * party_size))
  parties = parallel.map_parts(edit states, bounds, (party, edit guesses) => {
    run_party(plan, limits, tape, bounds[party], edit guesses)
  })

  var sweep = Sweep<n>(plan, limits, tape.group), step: Size = 0, agreed = 0, skipped: Size = 0
  while step < states.size {
    leg = legs.around(step)
    agreed = if leg is not none and states[step] == sweep.high_pass() { agreed + 1 } else { 0 }
    if agreed > legs.margin and leg is some(index) {
      start = tape.frames_before(legs.start(index))
      sweep.adopt(parties[index / party_size], index % party_size, start)
      skipped += legs.start(index + 1) - step
      step = legs.start(index + 1)
    } else {
      if step > 0 { states[step] = sweep.high_pass() }
      sweep.take_blocks(tape, step)
      step += 1
    }
  }

  for party in parties { sweep.extremes.extend(party.extremes) }
  Swept { sweep, states, skipped }
}

// All in steps. The legs are of one size, and follow each other.
data Legs { first: Size, size: Size, count: Size, margin: Size }

fn Legs.new<n>(plan: Plan, tape: Tape<n>, sizes: Sizes) -> Legs {
  // Once the filters agree, the sums do after a window, and the bursts after a minimum duration.
  margin = (plan.window + plan.min_frames).ceil_div(tape.block_frames)

  // The last block may be short, and the spare lanes of the frames near it reach past the end.
  edge = 1 + n.ceil_div(tape.block_frames)
  steps = max(0, tape.steps() - 2 * edge)
  party_size = max_lanes / n
  count = min(sizes.max_legs, steps / (sizes.min_leg * margin)) / party_size * party_size
  if count < 2 { return Legs { first: 0, size: 0, count: 0, margin } }
  Legs { first: edge, size: steps / count, count, margin }
}

fn Legs.start(self, leg: Size) -> Size { @first + leg * @size }

// Returns the leg that a step is in, unless it's the leg's first, where the scout has no state yet.
fn Legs.around(self, step: Size) -> Size? {
  if not (@first < step < @start(@count)) or (step - @first) % @size == 0 { return none }
  (step - @first) / @size
}

// Sweeps the legs from the step `first` side by side, and leaves each filter's states in `guesses`.
fn run_party<n>(
  plan: Plan,
  limits: [F32],
  tape: Tape<n>,
  first: Size,
  edit guesses: [HighPass<n>],
) -> Sweep<16> {
  party_size = max_lanes / n
  leg_size = guesses.size / party_size
  all_limits = List.filled_by(max_lanes, lane => limits.get(lane % n) else F32.infinity())
  var sweep = Sweep<16>(plan, all_limits, tape.group, tape.frames_before(first))
  for step in 0..leg_size {
    for part in 0..party_size {
      guesses[part * leg_size + step] = part_of_filter<16, n>(sweep.high_pass(), part)
    }

    sweep.take_blocks(tape, first + step, leg_size)
  }

  sweep.free_scratch()
  sweep
}
