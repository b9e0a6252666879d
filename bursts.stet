// Finds when muscles switch on and off in electrical (EMG) recordings, both as a live controller
// would and with hindsight.
//
// Samples are interleaved. A frame is one sample from each channel, and frames are counted from 0.
//
// The terms that the claims use are defined in src/guarantees.stet.

pub module

part src/guarantees, proofs/bursts

import parallel
import ./src/announcer
import ./src/average { is_limit, sum_limit }
import ./src/envelope
import ./src/exclusion { Findings }
import ./src/live
import ./src/model { Track, signal_of, track_of }
import ./src/pairing
import ./src/plan as planning { Count, Plan }
import ./src/problems
import ./src/recording { Search }
import ./src/resting { is_flat_at_rest }
import ./src/rule as rules { RulePlan, is_rule }
import ./src/samples { checked_frames, clipping, has_nan, is_recording }
import ./src/scanner
import ./src/score as scoring
import ./src/spans { Timeline }
import ./src/step_model { Scene }
import ./src/step_summary
import ./src/stride_index { pair_is_true, pairs_hold_the_bursts, pairs_in }
import ./src/strides
import ./src/summary
import ./src/vote

// For finding bursts.
pub type Amplifier = planning.Amplifier
pub type Settings = planning.Settings
pub type Mode = envelope.Mode
pub type Span = spans.Span
pub type Problem = problems.Problem
pub type Setting = problems.Setting

// For a live stream.
pub type Live = live.Live
pub type Event = scanner.Event
pub type Switch = scanner.Switch

// For a report on strides.
pub type Stride = strides.Stride
pub type Outcome = strides.Outcome
pub type Exclusion = exclusion.Exclusion
pub type Measures = strides.Measures
pub type MuscleTiming = strides.MuscleTiming
pub type Overlap = strides.Overlap
pub type Activation = pairing.Activation
pub type LiveBurst = pairing.LiveBurst
pub type Summary = summary.Summary
pub type Spread = summary.Spread

// For announcing steps.
pub type StepRule = rules.StepRule
pub type RuleTime = problems.RuleTime
pub type Announcer = announcer.Announcer
pub type Update = announcer.Update
pub type Announcement = vote.Announcement

// For scoring the announcements.
pub type Score = scoring.Score
pub type ScoredAnnouncement = scoring.ScoredAnnouncement
pub type Verdict = scoring.Verdict
pub type ScoredStride = scoring.ScoredStride
pub type Step = scoring.Step
pub type StepSummary = step_summary.StepSummary

// Holds the settings and thresholds for one placement of the electrodes.
pub type Detector {
  amplifier: Amplifier,
  plan: Plan,
  live_thresholds: List<F32>,
  hindsight_thresholds: List<F32>,

  // The same, for the sum of a window instead of its mean.
  live_limits: List<F32>,
  hindsight_limits: List<F32>,
}
  claim @amplifier.clip_low < @amplifier.clip_high and @plan.channels == @amplifier.channels
  claim are_limits(@live_limits, @live_thresholds, @plan)
  claim are_limits(@hindsight_limits, @hindsight_thresholds, @plan)

// `rest` is a recording of the same channels with the muscles relaxed. A second or two is enough.
pub fn Detector.new(amplifier: Amplifier, rest: [F32], settings: Settings = Settings {}) -> Detector
    fails Problem {
  claim if succeeds {
    identical(result.amplifier, amplifier) and identical(result.plan, Plan(amplifier, settings))
  }

  // A flat channel is never accepted, and no other is refused as flat.
  claim if succeeds {
    every channel in 0..amplifier.channels {
      not is_flat_at_rest(rest, amplifier.channels, channel)
    }
  }

  claim if fails :rest_flat(channel) { is_flat_at_rest(rest, amplifier.channels, channel) }

  // An unsteady channel is never accepted, and a steady one is never refused as unsteady.
  claim if succeeds {
    every values in resting.trimmed_envelopes(result.plan, rest, :live) {
      not resting.is_unsteady(values)
    }
  }

  claim if fails :rest_unsteady(channel) {
    not resting.is_steady(
      resting.trimmed_envelopes(Plan(amplifier, settings), rest, :live)[channel]
    )
  }

  plan = Plan(amplifier, settings)
  live_rest = resting.checked_live_envelopes(plan, amplifier, rest)

  // Each mode has its own thresholds, since hindsight filters twice and so sees less noise.
  hindsight_rest = resting.trimmed_envelopes(plan, rest, :hindsight)
  live_thresholds = resting.thresholds(live_rest, settings.deviations)
  hindsight_thresholds = resting.thresholds(hindsight_rest, settings.deviations)
  Detector {
    amplifier,
    plan,
    live_limits: live_thresholds.map(threshold => sum_limit(threshold, plan.window)),
    hindsight_limits: hindsight_thresholds.map(threshold => sum_limit(threshold, plan.window)),
    live_thresholds,
    hindsight_thresholds,
  }
}

// Returns each channel's threshold, in the square of the samples' unit.
pub fn Detector.thresholds(self, mode: Mode) -> [F32] {
  match mode {
    :live => @live_thresholds
    :hindsight => @hindsight_thresholds
  }
}

// Returns each channel's smoothed energy at every frame, to plot against its threshold.
pub fn Detector.envelopes(self, samples: [F32], mode: Mode) -> List<List<F32>> fails Problem {
  _ = checked_frames(samples, @plan.channels)
  envelope.envelopes(@plan, samples, mode)
}

// Starts a stream, for samples that are still arriving.
pub fn Detector.start_live(self) -> Live {
  claim every channel in 0..@plan.channels {
    identical(live.tracks_of(result).get(channel), some(@live_track([], channel)))
  }

  live.start(@plan, @live_limits)
}

// Starts a stream that also announces steps.
pub fn Detector.start_announcer(self, rule: StepRule) -> Announcer fails Problem {
  claim succeeds == is_rule(rule, @plan.channels)
  claim if succeeds {
    identical(announcer.scene_of(result), @scene([], RulePlan(rule, @amplifier, @plan)))
      and announcer.frames_taken(result) == 0
  }

  announcer.start(@plan, @live_limits, @amplifier, rule)
}

// Returns each channel's bursts in a whole recording. One at either end may have been cut short,
// even if it doesn't start at frame 0. Energy takes three samples, so a live one can start at 2.
pub fn Detector.find_bursts(self, samples: [F32], mode: Mode) -> List<List<Span>> fails Problem {
  claim has_nan(samples) or succeeds == is_recording(samples, @plan.channels)
  claim if succeeds {
    result.size == @plan.channels
      and every channel, spans in result { @are_bursts(spans, samples, channel, mode) }
  }

  search = Search {
    plan: @plan,
    live_limits: @live_limits,
    hindsight_limits: if mode is :live { none } else { @hindsight_limits[..] },
  }

  found = recording.find(search, samples)
  if mode is :live { found.live } else { found.hindsight }
}

// Runs both modes, and compares them in each stride. The heel strikes are those of one foot, timed
// from the recording's first frame.
pub fn Detector.analyze(self, samples: [F32], heel_strikes: [Duration]) -> List<Stride>
    fails Problem {
  spec strikes = heel_strikes.map(
    time => strides.nearest_frame(time, @amplifier.sample_rate, samples.size / @plan.channels)
  )

  // Valid input gets a stride from each heel strike to the next.
  claim has_nan(samples)
    or succeeds == (is_recording(samples, @plan.channels) and strides.are_rising(strikes))
  claim if succeeds {
    strides.are_between(result.map(stride => stride.span), strikes)
  }

  // No stride with a clipped sample in or near it is measured, and none is excluded without cause.
  claim if succeeds and not has_nan(samples) {
    every stride in result { @is_judged(samples, stride) }
  }

  // A controller is never credited with knowing of a burst before it could have.
  claim if succeeds {
    every stride in result { @has_true_dates(samples, stride) }
  }

  // A controller that missed a stride's last burst gets no lead from an earlier one.
  claim if succeeds {
    every stride in result { @has_true_leads(samples, stride) }
  }

  // No lead is so late that live can only have seen its burst from the heel strike on.
  claim if succeeds {
    every stride in result { @has_own_leads(stride) }
  }

  // Each muscle has all the activations that start in the stride, and no others.
  claim if succeeds {
    any found: List<Findings> { @are_findings(found, samples) and @are_timed(result, found) }
  }

  channels = @findings(samples)
  periods = strides.between(heel_strikes, @amplifier.sample_rate, samples.size / @plan.channels)
  report = strides.measure(channels, periods, @plan.min_frames, @plan.settling)

  // These are the findings that the last claim says there are.
  prove @are_findings(channels, samples) and @are_timed(report, channels)
  prove every stride in report {
    @has_true_dates(samples, stride)
      and @has_true_leads(samples, stride)
      and @has_own_leads(stride)
      and (has_nan(samples) or @is_judged(samples, stride))
  } by {
    stride_is_true(self, samples, channels, stride)
  }

  report
}

// Runs a rule over a recording as a live stream would, and scores its announcements in the strides
// that `analyze` reports.
pub fn Detector.score(self, samples: [F32], heel_strikes: [Duration], rule: StepRule) -> Score
    fails Problem {
  spec checked = RulePlan(rule, @amplifier, @plan)
  spec announced = result.announcements.map(scored => scored.announcement)

  // The announcements are all those of the model that a stream follows, which has no heel strikes.
  claim if succeeds {
    vote.are_announced(announced, @scene(samples, checked), 0, samples.size / @plan.channels)
  }

  // A knee isn't unlocked twice within a pause, or by a tug on a cable.
  claim if succeeds {
    every j, later in result.announcements {
      every earlier in result.announcements[..j] {
        later.announcement.frame - earlier.announcement.frame >= checked.pause
      }
    }
  }

  claim if succeeds {
    every one in announced {
      @is_clear_of_clipping(samples, rule, one.frame, checked.pause)
    }
  }

  // Nor is a step decided so soon that its muscles may have been on all along.
  claim if succeeds {
    every one in announced { one.frame - checked.wait >= @plan.window + @plan.min_frames }
  }

  // Input is refused, and strides are excluded, just as `analyze` does it.
  claim has_nan(samples)
    or succeeds == (is_rule(rule, @plan.channels) and @analyze(samples, heel_strikes) returns _)
  claim if succeeds {
    @analyze(samples, heel_strikes) returns strides_found
      and scoring.is_scored(result, strides_found, checked)
  }

  var stream = @start_announcer(rule)
  report = @analyze(samples, heel_strikes)
  announcements = stream.push(samples).announcements
  plan = RulePlan(rule, @amplifier, @plan)
  prove identical(announcer.scene_of(stream), @scene(samples, plan))
  prove every one in announcements {
    @is_clear_of_clipping(samples, rule, one.frame, plan.pause)
  } by {
    tugs_announce_nothing(self, samples, rule, plan, one.frame)
  }

  scoring.score(announcements, report, plan)
}

// Converts a frame's number, or a count of frames such as a delay.
pub fn Detector.milliseconds(self, frames: Int) -> F64 {
  F64(frames) * 1000.0 / @amplifier.sample_rate
}

fn Detector.findings(self, samples: [F32]) -> List<Findings> fails Problem {
  claim has_nan(samples) or succeeds == is_recording(samples, @plan.channels)
  claim if succeeds { @are_findings(result, samples) }

  (low, high) = (@amplifier.clip_low, @amplifier.clip_high)
  search = Search {
    plan: @plan,
    live_limits: @live_limits,
    hindsight_limits: @hindsight_limits[..],
    low,
    high,
  }

  found = recording.find(search, samples)
  clipped = clipping(samples, @plan.channels, found.extremes, low, high)
  prove every channel, timeline in clipped { @is_clipping(timeline, samples, channel) } by {
    recording.extremes_hold_the_clipped(search, samples, channel, found.extremes)
  }

  parallel.filled_by(@plan.channels, channel => Findings {
    clipped: clipped[channel],
    hindsight: Timeline(found.hindsight[channel]),
    live: Timeline(found.live[channel]),
  })
}
