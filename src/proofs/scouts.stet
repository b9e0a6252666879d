part of scouts

// The same as `start`, for any number.
spec fn Legs.edge(self, leg: Int) -> Int {
  opaque

  @first + leg * @size
}

proof fn legs_are_in_order(legs: Legs, earlier: Int, later: Int) {
  about legs.edge(earlier), legs.edge(later)
  claim if earlier < later { legs.edge(earlier) + legs.size <= legs.edge(later) }
  claim if earlier + 1 == later { legs.edge(earlier) + legs.size == legs.edge(later) }
}

// Whether they make whole parties, and leave out the first step and the last.
spec fn Legs.fit<n>(self, tape: Tape<n>) -> Bool {
  party_size<n>() > 0
    and @count % party_size<n>() == 0
    and (@count == 0 or @size >= 1 and @edge(0) >= 1 and @edge(@count) < tape.steps())
}

spec fn Legs.has_inside(self, leg: Int, step: Int) -> Bool {
  0 <= leg < @count and @edge(leg) < step < @edge(leg + 1)
}

// Only the first block or the last can be short.
proof fn blocks_are_full<n>(tape: Tape<n>, step: Int, count: Int) {
  require 1 <= step, count >= 0, step + count < tape.steps()
  claim tape.taken(step + count) == tape.taken(step) + count * tape.block_frames
  claim tape.taken(step + count) >= tape.taken(step)
}

// The tracks of a party's scouts, each from the start of its leg.
spec fn party_group<n>(tape: Tape<n>, legs: Legs, party: Int) -> Group {
  opaque

  spread<16, n>(tape.group, party_starts(tape, legs, party))
}

spec fn party_starts<n>(tape: Tape<n>, legs: Legs, party: Int) -> [Int] {
  range_list(0, party_size<n>()).map(part => tape.taken(legs.edge(party * party_size<n>() + part)))
}

proof fn party_has_part<n>(tape: Tape<n>, legs: Legs, party: Int, part: Int) {
  require party_size<n>() * n == 16, tape.is_valid(), 0 <= part < party_size<n>()
  claim party_group(tape, legs, party)
    .has_part(tape.group, part * n, n, tape.taken(legs.edge(party * party_size<n>() + part)))
}

proof fn party_is_ready<n>(
  plan: Plan,
  limits: [F32],
  all_limits: [F32],
  tape: Tape<n>,
  legs: Legs,
  party: Int,
) {
  spec group = party_group(tape, legs, party)
  spec first = legs.edge(party * party_size<n>())

  require is_task(plan, limits, tape), legs.fit(tape), 0 <= party * party_size<n>() < legs.count
  require all_limits.size == 16
  require every lane, limit in all_limits {
    identical(limit, limits.get(lane % n) else F32.infinity())
  }

  claim group.tracks.size == 16
    and group.has_limits(all_limits)
    and group.has_plan(plan, tape.taken(first))

  prove every lane, track in group.tracks {
    group.has(lane) == tape.group.has(lane % n)
      and (not group.has(lane)
        or identical(track.skipping(0), tape.group.tracks[lane % n])
          and track.skipped % plan.window == tape.taken(first) % plan.window)
  } by {
    own = legs.edge(party * party_size<n>() + lane / n)
    party_has_part(tape, legs, party, lane / n)
    blocks_are_full(tape, first, own - first)
  }
}

// Whether this is the filter, before a step, of a scout that began at the step `first`.
spec fn is_guess<n>(tape: Tape<n>, first: Int, step: Int, guess: HighPass<n>?) -> Bool {
  opaque

  guess is some(state) and every k in 0..n {
    not tape.group.has(k)
      or identical(
        state.lane(k),
        tape.group.tracks[k].skipping(tape.taken(first))
          .memory(tape.taken(step) - tape.taken(first)),
      )
  }
}

spec fn is_part<n>(narrow: HighPass<n>?, wide: HighPass<16>, part: Int) -> Bool {
  opaque

  narrow is some(state)
    and 0 <= part
    and (part + 1) * n <= 16
    and every k in 0..n { identical(state.lane(k), wide.lane(part * n + k)) }
}

// What a party needs in order to take its blocks that are `step` steps into their legs.
proof fn party_meets<n>(tape: Tape<n>, legs: Legs, party: Int, step: Int, filters: HighPass<16>) {
  spec first_leg = party * party_size<n>()
  spec cue = Cue { group: party_group(tape, legs, party), frame: step * tape.block_frames }
  spec steps = spaced(legs.edge(first_leg) + step, legs.size, party_size<n>())

  require party_size<n>() * n == 16, tape.is_valid(), legs.fit(tape), 0 <= first_leg < legs.count
  require 0 <= step < legs.size, step == 0 or filters.follows(cue.group, cue.frame)

  claim tape.is_met(cue, steps) and tape.size_at(legs.edge(first_leg) + step) == tape.block_frames
  claim every leg in first_leg..first_leg + party_size<n>() {
    steps[leg - first_leg] == legs.edge(leg) + step and every guess: HighPass<n>? {
      if step > 0 and is_part(guess, filters, leg - first_leg) {
        is_guess(tape, legs.edge(leg), legs.edge(leg) + step, guess)
      }
    }
  }

  prove every part, own in steps { own == legs.edge(first_leg + part) + step }
  prove every part, own in steps {
    1 <= own < tape.steps()
      and tape.size_at(own) == tape.block_frames
      and tape.taken(own) - cue.frame == tape.taken(legs.edge(first_leg + part))
      and cue.group.has_part(tape.group, part * n, n, tape.taken(own) - cue.frame)
  } by {
    party_has_part(tape, legs, party, part)
    blocks_are_full(tape, own, 1)
  }
}

// Whether a party has swept its legs to their ends.
spec fn has_run<n>(sweep: Sweep<16>, tape: Tape<n>, legs: Legs, party: Int) -> Bool {
  opaque

  sweep.has_swept(party_group(tape, legs, party), legs.size * tape.block_frames)
    and every leg in party * party_size<n>()..(party + 1) * party_size<n>() {
      every step in legs.edge(leg)..legs.edge(leg) + legs.size {
        tape.is_noted(step, sweep.extremes)
      }
    }
}

spec fn have_run<n>(parties: [Sweep<16>], tape: Tape<n>, legs: Legs) -> Bool {
  parties.size * party_size<n>() == legs.count
    and every party, sweep in parties { has_run(sweep, tape, legs, party) }
}

proof fn scout_of_leg<n>(party: Sweep<16>, tape: Tape<n>, legs: Legs, leg: Int) {
  spec (start, end) = (tape.taken(legs.edge(leg)), tape.taken(legs.edge(leg + 1)))

  require party_size<n>() * n == 16, tape.is_valid(), legs.fit(tape), 0 <= leg < legs.count
  require has_run(party, tape, legs, leg / party_size<n>())

  claim party.has_swept(party.follower.group, end - start)
  claim party.follower.group.has_part(tape.group, leg % party_size<n>() * n, n, start)

  party_has_part(tape, legs, leg / party_size<n>(), leg % party_size<n>())
  blocks_are_full(tape, legs.edge(leg), legs.size)
}

// Whether the states from the step `start` on are still the scouts'.
spec fn are_guesses<n>(tape: Tape<n>, legs: Legs, states: [HighPass<n>], start: Int) -> Bool {
  opaque

  every leg in 0..legs.count {
    every step in max(start, legs.edge(leg) + 1)..legs.edge(leg + 1) {
      is_guess(tape, legs.edge(leg), step, states.get(step))
    }
  }
}

// Whether the steps before `end`, and all those of the legs, have been checked for extremes.
spec fn are_noted<n>(tape: Tape<n>, legs: Legs, extremes: [Span], end: Int) -> Bool {
  opaque

  (every step in 0..end { tape.is_noted(step, extremes) }) and every leg in 0..legs.count {
    every step in legs.edge(leg)..legs.edge(leg) + legs.size { tape.is_noted(step, extremes) }
  }
}

proof fn legs_are_noted<n>(tape: Tape<n>, legs: Legs, parties: [Sweep<16>], extremes: [Span]) {
  require party_size<n>() > 0, have_run(parties, tape, legs)
  require every party in parties {
    every span in party.extremes { extremes.has(span) }
  }

  claim are_noted(tape, legs, extremes, 0)

  prove every leg in 0..legs.count {
    every step in legs.edge(leg)..legs.edge(leg) + legs.size { tape.is_noted(step, extremes) }
  } by {
    party = parties[leg / party_size<n>()]
    prove has_run(party, tape, legs, leg / party_size<n>())
    prove tape.is_noted(step, party.extremes)
  }
}

// Whether a scout that began at the step `first` has the true filter before this step.
spec fn agrees<n>(tape: Tape<n>, first: Int, step: Int) -> Bool {
  opaque

  every track in tape.group.tracks { track.agrees_at(tape.taken(first), tape.taken(step)) }
}

// Whether the scout of the leg that a step is inside agreed `streak` steps before it.
spec fn has_agreed<n>(tape: Tape<n>, legs: Legs, step: Int, streak: Int) -> Bool {
  opaque

  streak == 0
    or streak > 0 and every leg in 0..legs.count {
      not legs.has_inside(leg, step)
        or legs.edge(leg) < step - streak and agrees(tape, legs.edge(leg), step - streak)
    }
}

proof fn streak_grows<n>(
  tape: Tape<n>,
  legs: Legs,
  states: [HighPass<n>],
  step: Int,
  streak: Int,
  next: Int,
) {
  require tape.is_valid(), 0 <= step < states.size
  require are_guesses(tape, legs, states, step), has_agreed(tape, legs, step, streak)
  require next == 0
    or next == streak + 1
      and states[step].follows(tape.group, tape.taken(step))
      and legs.fit(tape)
      and any leg in 0..legs.count { legs.has_inside(leg, step) }
  claim has_agreed(tape, legs, step + 1, next)
  claim next == 0 or every leg in 0..legs.count {
    not legs.has_inside(leg, step)
      or legs.edge(leg) < step + 1 - next <= step and agrees(tape, legs.edge(leg), step + 1 - next)
  }

  if next == 0 { return }
  prove every leg in 0..legs.count {
    if legs.has_inside(leg, step) { agrees(tape, legs.edge(leg), step) }
  } by {
    blocks_are_full(tape, legs.edge(leg), step - legs.edge(leg))
  }
}

proof fn scout_stays_true<n>(tape: Tape<n>, first: Int, step: Int, later: Int) {
  require tape.is_valid(), agrees(tape, first, step), 1 <= step <= later < tape.steps()
  claim agrees(tape, first, later)

  prove every track in tape.group.tracks {
    track.agrees_at(tape.taken(first), tape.taken(later))
  } by {
    agreement_lasts(track, tape.taken(first), tape.taken(step), tape.taken(later))
  }
}

proof fn margin_is_enough<n>(
  plan: Plan,
  tape: Tape<n>,
  legs: Legs,
  leg: Int,
  since: Int,
  step: Int,
) {
  spec first = legs.edge(leg)

  require tape.is_valid(), tape.group.has_plan(plan, 0), legs.fit(tape), legs.has_inside(leg, step)
  require legs.margin * tape.block_frames >= plan.window + plan.min_frames
  require first < since <= step - legs.margin, agrees(tape, first, since)

  claim every track in tape.group.tracks { track.can_trust(tape.taken(first), tape.taken(step)) }
  claim agrees(tape, first, step) and tape.taken(step) <= tape.taken(legs.edge(leg + 1))

  scout_stays_true(tape, first, since, step)
  prove every track in tape.group.tracks {
    track.can_trust(tape.taken(first), tape.taken(step))
  } by {
    agreement_lasts(
      track,
      tape.taken(first),
      tape.taken(since),
      tape.taken(step) - plan.window - plan.min_frames,
    )
  }
}

proof fn leg_is_skipped<n>(
  tape: Tape<n>,
  legs: Legs,
  states: [HighPass<n>],
  extremes: [Span],
  leg: Int,
  step: Int,
  streak: Int,
) {
  spec end = legs.edge(leg + 1)

  require tape.is_valid(),
    legs.fit(tape),
    legs.has_inside(leg, step),
    states.size == tape.steps(),
    streak >= 0
  require agrees(tape, legs.edge(leg), step), are_true(tape, states, step)
  require are_guesses(tape, legs, states, step), are_noted(tape, legs, extremes, step)

  claim end < tape.steps() and are_true(tape, states, end) and are_guesses(tape, legs, states, end)
  claim are_noted(tape, legs, extremes, end) and has_agreed(tape, legs, end, streak)

  prove every later in step..end { states[later].follows(tape.group, tape.taken(later)) } by {
    scout_stays_true(tape, legs.edge(leg), step, later)
    prove is_guess(tape, legs.edge(leg), later, states.get(later))
  }
}

proof fn step_is_taken<n>(
  tape: Tape<n>,
  legs: Legs,
  guesses: [HighPass<n>],
  states: [HighPass<n>],
  earlier: [Span],
  extremes: [Span],
  step: Int,
) {
  require are_true(tape, guesses, step),
    are_guesses(tape, legs, guesses, step),
    are_noted(tape, legs, earlier, step)
  require 0 <= step < states.size == guesses.size,
    every i, state in states { i == step or identical(state, guesses[i]) }
  require step == 0 and tape.forward is not none
    or states[step].follows(tape.group, tape.taken(step))
  require tape.is_noted(step, extremes), every span in earlier { extremes.has(span) }
  claim are_true(tape, states, step + 1) and are_guesses(tape, legs, states, step + 1)
  claim are_noted(tape, legs, extremes, step + 1)
}
