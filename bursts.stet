// Finds when muscles switch on and off in electrical (EMG) recordings, both as a live controller
// would and with hindsight.
//
// Samples are interleaved. A frame is one sample from each channel, and frames are counted from 0.

pub module

part proofs/bursts

import parallel
import ./src/announcer
import ./src/average { is_limit, sum_limit }
import ./src/envelope
import ./src/exclusion { Findings }
import ./src/live
import ./src/model { Track, signal_of, track_of }
import ./src/pairing
import ./src/plan as planning { Count, Plan }
import ./src/problems
import ./src/recording { Search }
import ./src/resting
import ./src/rule as rules { RulePlan, is_rule }
import ./src/samples { checked_frames, clipping, has_nan, is_recording }
import ./src/scanner
import ./src/score as scoring
import ./src/spans { Timeline }
import ./src/step_model { Scene }
import ./src/step_summary
import ./src/stride_index { pair_is_true, pairs_hold_the_bursts, pairs_in }
import ./src/strides
import ./src/summary
import ./src/vote

// For finding bursts.
pub type Amplifier = planning.Amplifier
pub type Settings = planning.Settings
pub type Mode = envelope.Mode
pub type Span = spans.Span
pub type Problem = problems.Problem
pub type Setting = problems.Setting

// For a live stream.
pub type Live = live.Live
pub type Event = scanner.Event
pub type Switch = scanner.Switch

// For a report on strides.
pub type Stride = strides.Stride
pub type Outcome = strides.Outcome
pub type Exclusion = exclusion.Exclusion
pub type Measures = strides.Measures
pub type MuscleTiming = strides.MuscleTiming
pub type Overlap = strides.Overlap
pub type Activation = pairing.Activation
pub type LiveBurst = pairing.LiveBurst
pub type Summary = summary.Summary
pub type Spread = summary.Spread

// For announcing steps.
pub type StepRule = rules.StepRule
pub type RuleTime = problems.RuleTime
pub type Announcer = announcer.Announcer
pub type Update = announcer.Update
pub type Announcement = vote.Announcement

// For scoring the announcements.
pub type Score = scoring.Score
pub type ScoredAnnouncement = scoring.ScoredAnnouncement
pub type Verdict = scoring.Verdict
pub type ScoredStride = scoring.ScoredStride
pub type Step = scoring.Step
pub type StepSummary = step_summary.StepSummary

// Holds the settings and thresholds for one placement of the electrodes.
pub type Detector {
  amplifier: Amplifier,
  plan: Plan,
  live_thresholds: List<F32>,
  hindsight_thresholds: List<F32>,

  // The same, for the sum of a window instead of its mean.
  live_limits: List<F32>,
  hindsight_limits: List<F32>,
}
  claim @amplifier.clip_low < @amplifier.clip_high and @plan.channels == @amplifier.channels
  claim are_limits(@live_limits, @live_thresholds, @plan)
  claim are_limits(@hindsight_limits, @hindsight_thresholds, @plan)

// `rest` is a recording of the same channels with the muscles relaxed. A second or two is enough.
pub fn Detector.new(amplifier: Amplifier, rest: [F32], settings: Settings = Settings {}) -> Detector
    fails Problem {
  claim if succeeds {
    identical(result.amplifier, amplifier) and identical(result.plan, Plan(amplifier, settings))
  }

  // A flat channel is never accepted, and no other is refused as flat.
  claim if succeeds {
    every channel in 0..amplifier.channels { not is_flat_at_rest(amplifier, rest, channel) }
  }

  claim if fails :rest_flat(channel) { is_flat_at_rest(amplifier, rest, channel) }

  // An unsteady channel is never accepted, and a steady one is never refused as unsteady.
  claim if succeeds {
    every values in resting.settled_envelopes(result.plan, rest, :live) {
      not resting.is_unsteady(values)
    }
  }

  claim if fails :rest_unsteady(channel) {
    not resting.is_steady(
      resting.settled_envelopes(Plan(amplifier, settings), rest, :live)[channel]
    )
  }

  plan = Plan(amplifier, settings)
  resting.check_rest(plan, amplifier, rest)
  live_rest = resting.settled_envelopes(plan, rest, :live)
  resting.check_steady(live_rest)

  // Each mode has its own thresholds, since hindsight filters twice and so sees less noise.
  hindsight_rest = resting.settled_envelopes(plan, rest, :hindsight)
  live_thresholds = resting.thresholds(live_rest, settings.deviations)
  hindsight_thresholds = resting.thresholds(hindsight_rest, settings.deviations)
  Detector {
    amplifier,
    plan,
    live_limits: live_thresholds.map(threshold => sum_limit(threshold, plan.window)),
    hindsight_limits: hindsight_thresholds.map(threshold => sum_limit(threshold, plan.window)),
    live_thresholds,
    hindsight_thresholds,
  }
}

// Returns each channel's threshold, in the square of the samples' unit.
pub fn Detector.thresholds(self, mode: Mode) -> [F32] {
  match mode {
    :live => @live_thresholds
    :hindsight => @hindsight_thresholds
  }
}

// Returns each channel's smoothed energy at every frame, to plot against its threshold.
pub fn Detector.envelopes(self, samples: [F32], mode: Mode) -> List<List<F32>> fails Problem {
  _ = checked_frames(samples, @plan.channels)
  envelope.envelopes(@plan, samples, mode)
}

// Starts a stream, for samples that are still arriving.
pub fn Detector.start_live(self) -> Live {
  claim every channel in 0..@plan.channels {
    identical(live.tracks_of(result).get(channel), some(@live_track([], channel)))
  }

  live.start(@plan, @live_limits)
}

// Starts a stream that also announces steps.
pub fn Detector.start_announcer(self, rule: StepRule) -> Announcer fails Problem {
  claim succeeds == is_rule(rule, @plan.channels)
  claim if succeeds {
    identical(announcer.scene_of(result), @scene([], RulePlan(rule, @amplifier, @plan)))
      and announcer.frames_taken(result) == 0
  }

  announcer.start(@plan, @live_limits, @amplifier, rule)
}

// Returns each channel's bursts in a whole recording. One that starts at frame 0, or ends with the
// recording, may have been cut short.
pub fn Detector.find_bursts(self, samples: [F32], mode: Mode) -> List<List<Span>> fails Problem {
  claim has_nan(samples) or succeeds == is_recording(samples, @plan.channels)
  claim if succeeds {
    result.size == @plan.channels
      and every channel, spans in result { @are_bursts(spans, samples, channel, mode) }
  }

  search = Search {
    plan: @plan,
    live_limits: @live_limits,
    hindsight_limits: if mode is :live { none } else { @hindsight_limits[..] },
  }

  found = recording.find(search, samples)
  if mode is :live { found.live } else { found.hindsight }
}

// Runs both modes, and compares them in each stride. The heel strikes are those of one foot, timed
// from the recording's first frame.
pub fn Detector.analyze(self, samples: [F32], heel_strikes: [Duration]) -> List<Stride>
    fails Problem {
  spec strikes = heel_strikes.map(
    time => strides.nearest_frame(time, @amplifier.sample_rate, samples.size / @plan.channels)
  )

  // Valid input gets a stride from each heel strike to the next.
  claim has_nan(samples)
    or succeeds == (is_recording(samples, @plan.channels) and strides.are_rising(strikes))
  claim if succeeds {
    strides.are_between(result.map(stride => stride.span), strikes)
  }

  // No stride with a clipped sample in or near it is measured, and none is excluded without cause.
  claim if succeeds and not has_nan(samples) {
    every stride in result { @is_judged(samples, stride) }
  }

  // A controller is never credited with knowing of a burst before it could have.
  claim if succeeds {
    every stride in result { @has_true_dates(samples, stride) }
  }

  // A controller that missed a stride's last burst gets no lead from an earlier one.
  claim if succeeds {
    every stride in result { @has_true_leads(samples, stride) }
  }

  // No lead is so late that live can only have seen its burst from the heel strike on.
  claim if succeeds {
    every stride in result { @has_own_leads(stride) }
  }

  // Each muscle has all the activations that start in the stride, and no others.
  claim if succeeds {
    any found: List<Findings> { @are_findings(found, samples) and @are_timed(result, found) }
  }

  channels = @findings(samples)
  periods = strides.between(heel_strikes, @amplifier.sample_rate, samples.size / @plan.channels)
  report = strides.measure(channels, periods, @plan.min_frames, @plan.settling)

  // These are the findings that the last claim says there are.
  prove @are_findings(channels, samples) and @are_timed(report, channels)
  prove every stride in report {
    @has_true_dates(samples, stride)
      and @has_true_leads(samples, stride)
      and @has_own_leads(stride)
      and (has_nan(samples) or @is_judged(samples, stride))
  } by {
    stride_is_true(self, samples, channels, stride)
  }

  report
}

// Runs a rule over a recording as a live stream would, and scores its announcements in the strides
// that `analyze` reports.
pub fn Detector.score(self, samples: [F32], heel_strikes: [Duration], rule: StepRule) -> Score
    fails Problem {
  // The announcements are all those of the model that a stream follows, which has no heel strikes.
  claim if succeeds {
    vote.are_announced(
      result.announcements.map(scored => scored.announcement),
      @scene(samples, RulePlan(rule, @amplifier, @plan)),
      0,
      samples.size / @plan.channels,
    )
  }

  // A knee isn't unlocked twice within a pause, or by a tug on a cable.
  claim if succeeds {
    every j in 0..result.announcements.size {
      every i in 0..j {
        result.announcements[j].announcement.frame - result.announcements[i].announcement.frame
          >= RulePlan(rule, @amplifier, @plan).pause
      }
    }
  }

  claim if succeeds {
    every scored in result.announcements {
      @is_clear_of_clipping(
        samples,
        rule,
        scored.announcement.frame,
        max(RulePlan(rule, @amplifier, @plan).pause, @plan.settling),
      )
    }
  }

  // Nor is a step decided so soon that its muscles may have been on all along.
  claim if succeeds {
    every scored in result.announcements {
      scored.announcement.frame - RulePlan(rule, @amplifier, @plan).wait
        >= @plan.window + @plan.min_frames
    }
  }

  // Input is refused, and strides are excluded, just as `analyze` does it.
  claim has_nan(samples)
    or succeeds == (is_rule(rule, @plan.channels) and @analyze(samples, heel_strikes) returns _)
  claim if succeeds {
    @analyze(samples, heel_strikes) returns strides_found
      and scoring.is_scored(result, strides_found, RulePlan(rule, @amplifier, @plan))
  }

  var stream = @start_announcer(rule)
  report = @analyze(samples, heel_strikes)
  announcements = stream.push(samples).announcements
  plan = RulePlan(rule, @amplifier, @plan)
  prove identical(announcer.scene_of(stream), @scene(samples, plan))
  prove every one in announcements {
    @is_clear_of_clipping(samples, rule, one.frame, plan.clip_pause)
  } by {
    tugs_announce_nothing(self, samples, rule, plan, one.frame)
  }

  scoring.score(announcements, report, plan)
}

// Each announcement comes exactly the wait after one by the same rule with no wait, and has the
// same voters.
pub proof fn wait_only_delays(
  detector: Detector,
  samples: [F32],
  heel_strikes: [Duration],
  rule: StepRule,
) {
  spec no_wait = StepRule { ..rule, wait: 0s }

  claim if detector.score(samples, heel_strikes, rule) returns waited
      and detector.score(samples, heel_strikes, no_wait) returns at_once {
    vote.are_delayed(
      waited.announcements.map(scored => scored.announcement),
      at_once.announcements.map(scored => scored.announcement),
      RulePlan(rule, detector.amplifier, detector.plan).wait,
    )
  }

  rules.wait_stands_alone(rule, detector.amplifier, detector.plan)
  if RulePlan(rule, detector.amplifier, detector.plan) returns plan {
    vote.wait_delays(detector.scene(samples, plan), samples.size / detector.plan.channels)
  }
}

fn Detector.findings(self, samples: [F32]) -> List<Findings> fails Problem {
  claim has_nan(samples) or succeeds == is_recording(samples, @plan.channels)
  claim if succeeds { @are_findings(result, samples) }

  (low, high) = (@amplifier.clip_low, @amplifier.clip_high)
  search = Search {
    plan: @plan,
    live_limits: @live_limits,
    hindsight_limits: @hindsight_limits[..],
    low,
    high,
  }

  found = recording.find(search, samples)
  clipped = clipping(samples, @plan.channels, found.extremes, low, high)
  prove every channel, timeline in clipped { @is_clipping(timeline, samples, channel) } by {
    recording.extremes_hold_the_clipped(search, samples, channel, found.extremes)
  }

  parallel.filled_by(@plan.channels, channel => Findings {
    clipped: clipped[channel],
    hindsight: Timeline(found.hindsight[channel]),
    live: Timeline(found.live[channel]),
  })
}

// Converts a frame's number, or a count of frames such as a delay.
pub fn Detector.milliseconds(self, frames: Int) -> F64 {
  F64(frames) * 1000.0 / @amplifier.sample_rate
}

spec fn are_limits(limits: [F32], thresholds: [F32], plan: Plan) -> Bool {
  limits.size == thresholds.size
    and every channel, limit in limits { is_limit(limit, thresholds[channel], plan.window) }
}

spec fn is_flat_at_rest(amplifier: Amplifier, rest: [F32], channel: Int) -> Bool {
  0 <= channel < amplifier.channels
    and resting.is_mostly_one_value(signal_of(rest, amplifier.channels, channel))
}

spec fn Detector.live_track(self, samples: [F32], channel: Int) -> Track {
  track_of(@plan, @live_limits.get(channel) else 0.0, samples, channel)
}

spec fn Detector.hindsight_track(self, samples: [F32], channel: Int) -> Track {
  @live_track(samples, channel).reversed(@hindsight_limits.get(channel) else 0.0)
}

// Whether these are exactly the bursts that the model finds in one channel's samples.
spec fn Detector.are_bursts(self, spans: [Span], samples: [F32], channel: Int, mode: Mode) -> Bool {
  match mode {
    :live => @live_track(samples, channel).has_bursts(spans, samples.size / @plan.channels)
    :hindsight => @hindsight_track(samples, channel).had_bursts(spans)
  }
}

spec fn Detector.is_clipped(self, samples: [F32], channel: Int, frame: Int) -> Bool {
  samples.get(frame * @plan.channels + channel) is some(sample)
    and (sample <= @amplifier.clip_low or sample >= @amplifier.clip_high)
}

spec fn Detector.is_clipping(self, timeline: Timeline, samples: [F32], channel: Int) -> Bool {
  opaque

  has_nan(samples) or every frame: Size {
    timeline.covers(frame) == @is_clipped(samples, channel, frame)
  }
}

// Whether these are each channel's clipped frames, and its bursts in both modes.
spec fn Detector.are_findings(self, channels: [Findings], samples: [F32]) -> Bool {
  channels.size == @plan.channels and every channel, found in channels {
    @is_clipping(found.clipped, samples, channel)
      and @are_bursts(found.live.spans, samples, channel, :live)
      and @are_bursts(found.hindsight.spans, samples, channel, :hindsight)
  }
}

// Whether a frame is in a burst, of either mode, that reaches into the stride.
spec fn Detector.is_linked(self, samples: [F32], channel: Int, frame: Int, stride: Span) -> Bool {
  any burst: Span {
    burst.covers(frame)
      and burst.overlaps(stride)
      and (@hindsight_track(samples, channel).was_burst(burst)
        or @live_track(samples, channel)
          .is_burst(burst.start, burst.end, samples.size / @plan.channels))
  }
}

spec fn Detector.is_judged(self, samples: [F32], stride: Stride) -> Bool {
  opaque

  match stride.outcome {
    :measured(_) => @is_clean(samples, stride.span) and every channel in 0..@plan.channels {
      every frame: Size { not @unsettles(samples, channel, frame, stride.span) }
    }
    :excluded(:clipped(channel, frame)) => channel < @plan.channels
      and @is_clipped(samples, channel, frame)
      and stride.span.covers(frame)
    :excluded(:burst_clipped(channel, frame)) => channel < @plan.channels
      and @is_clipped(samples, channel, frame)
      and not stride.span.covers(frame)
      and @is_linked(samples, channel, frame, stride.span)
    :excluded(:clipped_nearby(channel, frame)) => channel < @plan.channels
      and @unsettles(samples, channel, frame, stride.span)
      and @is_clean(samples, stride.span)
  }
}

// Whether nothing is clipped in the stride, or in a burst that reaches into it.
spec fn Detector.is_clean(self, samples: [F32], stride: Span) -> Bool {
  every channel in 0..@plan.channels {
    every frame: Size {
      if stride.covers(frame) or @is_linked(samples, channel, frame, stride) {
        not @is_clipped(samples, channel, frame)
      }
    }
  }
}

// Whether a sample is clipped, and is less than the settling time from one of the stride's frames.
spec fn Detector.unsettles(self, samples: [F32], channel: Int, frame: Int, stride: Span) -> Bool {
  @is_clipped(samples, channel, frame) and stride.distance_to(frame) < @plan.settling
}

spec fn Detector.are_timed(self, report: [Stride], found: [Findings]) -> Bool {
  opaque

  every stride in report {
    strides.is_timed(found, stride.span, stride.outcome, @plan.min_frames)
  }
}

// Whether each decision is at a frame where a live stream would switch that muscle on, and is only
// credited to a burst that it could have been about.
spec fn Detector.has_true_dates(self, samples: [F32], stride: Stride) -> Bool {
  opaque

  :measured(measures) = stride.outcome else return true
  every channel, muscle in measures.muscles {
    every activation in muscle.activations {
      @is_decision(samples, channel, activation) and @is_earned(samples, channel, activation)
    }
  }
}

spec fn Detector.is_decision(self, samples: [F32], channel: Size, activation: Activation) -> Bool {
  match activation {
    :both(_, burst) | :live_only(burst) => scanner.is_due(@live_track(samples, channel), Event {
      channel,
      switch: :on(burst.span.start),
      decided_at: burst.decided_at,
    })
    :hindsight_only(_) => true
  }
}

// A delay is never negative, and a controller that switched on before the burst had lasted the
// minimum stayed on until it had.
spec fn Detector.is_earned(self, samples: [F32], channel: Size, activation: Activation) -> Bool {
  :both(hindsight, burst) = activation else return true
  activation.delay() is some(delay)
    and delay >= 0
    and every frame in burst.decided_at..hindsight.start + @plan.min_frames {
      @live_track(samples, channel).is_above(frame)
    }
}

// Whether each muscle has a lead exactly if the last burst that counts for one is paired, and it
// runs from that pair's decision to the heel strike.
spec fn Detector.has_true_leads(self, samples: [F32], stride: Stride) -> Bool {
  opaque

  :measured(measures) = stride.outcome else return true
  every channel, muscle in measures.muscles {
    is_true_lead(muscle, @hindsight_track(samples, channel), stride.span)
  }
}

spec fn is_true_lead(muscle: MuscleTiming, hindsight: Track, stride: Span) -> Bool {
  caught = muscle.activations.first_where(
    activation => activation is :both(burst, _) and is_last_burst(burst, muscle, hindsight, stride)
  )

  match caught {
    some(:both(_, burst)) => muscle.lead is some(lead) and burst.decided_at + lead == stride.end
    else => muscle.lead is none
  }
}

spec fn is_last_burst(burst: Span, muscle: MuscleTiming, hindsight: Track, stride: Span) -> Bool {
  counts_for_lead(burst, muscle, hindsight, stride) and every other: Span {
    not (counts_for_lead(other, muscle, hindsight, stride) and burst.start < other.start)
  }
}

// Whether hindsight starts this burst in the stride, and any live partner starts before its end.
spec fn counts_for_lead(burst: Span, muscle: MuscleTiming, hindsight: Track, stride: Span) -> Bool {
  hindsight.was_burst(burst)
    and stride.covers(burst.start)
    and every activation in muscle.activations {
      if activation is :both(span, partner) and span == burst { partner.span.start < stride.end }
    }
}

// Whether each lead's decision rests on at least one frame from before the heel strike.
spec fn Detector.has_own_leads(self, stride: Stride) -> Bool {
  opaque

  :measured(measures) = stride.outcome else return true
  every muscle in measures.muscles {
    if muscle.lead is some(lead) { lead + @plan.min_frames > 1 }
  }
}

spec fn Detector.scene(self, samples: [F32], rule: RulePlan) -> Scene {
  Scene {
    rule,
    clip_low: @amplifier.clip_low,
    clip_high: @amplifier.clip_high,
    tracks: range_list(0, @plan.channels).map(channel => @live_track(samples, channel)),
  }
}

// Whether no channel that the rule names is clipped at this frame, or less than a pause before it.
spec fn Detector.is_clear_of_clipping(
  self,
  samples: [F32],
  rule: StepRule,
  frame: Int,
  pause: Int,
) -> Bool {
  every channel in rule.voters + rule.vetoes {
    every tug in 0..frame + 1 {
      if @is_clipped(samples, channel, tug) { tug < frame and frame - tug >= pause }
    }
  }
}
