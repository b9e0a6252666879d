// What the claims in bursts.stet mean, in terms of the samples and the models. None of this is
// compiled. The steps that prove the claims are in proofs/bursts.stet.
part of bursts

spec fn are_limits(limits: [F32], thresholds: [F32], plan: Plan) -> Bool {
  limits.size == thresholds.size
    and every channel, limit in limits { is_limit(limit, thresholds[channel], plan.window) }
}

spec fn Detector.live_track(self, samples: [F32], channel: Int) -> Track {
  track_of(@plan, @live_limits.get(channel) else 0.0, samples, channel)
}

spec fn Detector.hindsight_track(self, samples: [F32], channel: Int) -> Track {
  @live_track(samples, channel).reversed(@hindsight_limits.get(channel) else 0.0)
}

// Whether these are exactly the bursts that the model finds in one channel's samples.
spec fn Detector.are_bursts(self, spans: [Span], samples: [F32], channel: Int, mode: Mode) -> Bool {
  match mode {
    :live => @live_track(samples, channel).has_bursts(spans, samples.size / @plan.channels)
    :hindsight => @hindsight_track(samples, channel).had_bursts(spans)
  }
}

spec fn Detector.is_clipped(self, samples: [F32], channel: Int, frame: Int) -> Bool {
  samples.get(frame * @plan.channels + channel) is some(sample)
    and (sample <= @amplifier.clip_low or sample >= @amplifier.clip_high)
}

spec fn Detector.is_clipping(self, timeline: Timeline, samples: [F32], channel: Int) -> Bool {
  opaque

  has_nan(samples) or every frame: Size {
    timeline.covers(frame) == @is_clipped(samples, channel, frame)
  }
}

// Whether these are each channel's clipped frames, and its bursts in both modes.
spec fn Detector.are_findings(self, channels: [Findings], samples: [F32]) -> Bool {
  channels.size == @plan.channels and every channel, found in channels {
    @is_clipping(found.clipped, samples, channel)
      and @are_bursts(found.live.spans, samples, channel, :live)
      and @are_bursts(found.hindsight.spans, samples, channel, :hindsight)
  }
}

// Whether a frame is in a burst, of either mode, that reaches into the stride.
spec fn Detector.is_linked(self, samples: [F32], channel: Int, frame: Int, stride: Span) -> Bool {
  any burst: Span {
    burst.covers(frame)
      and burst.overlaps(stride)
      and (@hindsight_track(samples, channel).was_burst(burst)
        or @live_track(samples, channel)
          .is_burst(burst.start, burst.end, samples.size / @plan.channels))
  }
}

// Whether a stride is measured if no clipped sample bears on it or is near it, and otherwise names
// such a sample.
spec fn Detector.is_judged(self, samples: [F32], stride: Stride) -> Bool {
  opaque

  match stride.outcome {
    :measured(_) => @no_clip_bears_on(samples, stride.span) and every channel in 0..@plan.channels {
      every frame: Size { not @is_clipped_near(samples, channel, frame, stride.span) }
    }
    :excluded(:clipped(channel, frame)) => channel < @plan.channels
      and @is_clipped(samples, channel, frame)
      and stride.span.covers(frame)
    :excluded(:burst_clipped(channel, frame)) => channel < @plan.channels
      and @is_clipped(samples, channel, frame)
      and not stride.span.covers(frame)
      and @is_linked(samples, channel, frame, stride.span)
    :excluded(:clipped_nearby(channel, frame)) => channel < @plan.channels
      and @is_clipped_near(samples, channel, frame, stride.span)
      and @no_clip_bears_on(samples, stride.span)
  }
}

// Whether nothing is clipped in the stride, or in a burst that reaches into it.
spec fn Detector.no_clip_bears_on(self, samples: [F32], stride: Span) -> Bool {
  every channel in 0..@plan.channels {
    every frame: Size {
      if stride.covers(frame) or @is_linked(samples, channel, frame, stride) {
        not @is_clipped(samples, channel, frame)
      }
    }
  }
}

// Whether a sample is clipped, and is less than the settling time from one of the stride's frames.
spec fn Detector.is_clipped_near(
  self,
  samples: [F32],
  channel: Int,
  frame: Int,
  stride: Span,
) -> Bool {
  @is_clipped(samples, channel, frame) and stride.distance_to(frame) < @plan.settling
}

spec fn Detector.are_timed(self, report: [Stride], found: [Findings]) -> Bool {
  opaque

  every stride in report {
    strides.is_timed(found, stride.span, stride.outcome, @plan.min_frames)
  }
}

// Whether each decision is at a frame where a live stream would switch that muscle on, and is only
// credited to a burst that it could have been about.
spec fn Detector.has_true_dates(self, samples: [F32], stride: Stride) -> Bool {
  opaque

  :measured(measures) = stride.outcome else return true
  every channel, muscle in measures.muscles {
    every activation in muscle.activations {
      @is_decision(samples, channel, activation) and @is_earned(samples, channel, activation)
    }
  }
}

spec fn Detector.is_decision(self, samples: [F32], channel: Size, activation: Activation) -> Bool {
  match activation {
    :both(_, burst) | :live_only(burst) => scanner.is_due(@live_track(samples, channel), Event {
      channel,
      switch: :on(burst.span.start),
      decided_at: burst.decided_at,
    })
    :hindsight_only(_) => true
  }
}

// A delay is never negative, and a controller that switched on before the burst had lasted the
// minimum stayed on until it had.
spec fn Detector.is_earned(self, samples: [F32], channel: Size, activation: Activation) -> Bool {
  :both(hindsight, burst) = activation else return true
  activation.delay() is some(delay)
    and delay >= 0
    and every frame in burst.decided_at..hindsight.start + @plan.min_frames {
      @live_track(samples, channel).is_above(frame)
    }
}

// Whether each muscle has a lead exactly if the last burst that counts for one is paired, and it
// runs from that pair's decision to the heel strike.
spec fn Detector.has_true_leads(self, samples: [F32], stride: Stride) -> Bool {
  opaque

  :measured(measures) = stride.outcome else return true
  every channel, muscle in measures.muscles {
    is_true_lead(muscle, @hindsight_track(samples, channel), stride.span)
  }
}

spec fn is_true_lead(muscle: MuscleTiming, hindsight: Track, stride: Span) -> Bool {
  caught = muscle.activations.first_where(
    activation => activation is :both(burst, _) and is_last_burst(burst, muscle, hindsight, stride)
  )

  match caught {
    some(:both(_, burst)) => muscle.lead is some(lead) and burst.decided_at + lead == stride.end
    else => muscle.lead is none
  }
}

spec fn is_last_burst(burst: Span, muscle: MuscleTiming, hindsight: Track, stride: Span) -> Bool {
  counts_for_lead(burst, muscle, hindsight, stride) and every other: Span {
    not (counts_for_lead(other, muscle, hindsight, stride) and burst.start < other.start)
  }
}

// Whether hindsight starts this burst in the stride, and any live partner starts before its end.
spec fn counts_for_lead(burst: Span, muscle: MuscleTiming, hindsight: Track, stride: Span) -> Bool {
  hindsight.was_burst(burst)
    and stride.covers(burst.start)
    and every activation in muscle.activations {
      if activation is :both(span, partner) and span == burst { partner.span.start < stride.end }
    }
}

// Whether each lead's decision rests on at least one frame from before the heel strike.
spec fn Detector.has_own_leads(self, stride: Stride) -> Bool {
  opaque

  :measured(measures) = stride.outcome else return true
  every muscle in measures.muscles {
    if muscle.lead is some(lead) { lead + @plan.min_frames > 1 }
  }
}

spec fn Detector.scene(self, samples: [F32], rule: RulePlan) -> Scene {
  Scene {
    rule,
    clip_low: @amplifier.clip_low,
    clip_high: @amplifier.clip_high,
    tracks: range_list(0, @plan.channels).map(channel => @live_track(samples, channel)),
  }
}

// Whether each clipped sample so far on a voter or a veto is before this frame, by at least the
// pause and at least the settling time.
spec fn Detector.is_clear_of_clipping(
  self,
  samples: [F32],
  rule: StepRule,
  frame: Int,
  pause: Int,
) -> Bool {
  every channel in rule.voters + rule.vetoes {
    every tug in 0..frame + 1 {
      if @is_clipped(samples, channel, tug) {
        tug < frame and frame - tug >= max(pause, @plan.settling)
      }
    }
  }
}

// Each announcement comes exactly the wait after one by the same rule with no wait, and has the
// same voters.
pub proof fn wait_only_delays(
  detector: Detector,
  samples: [F32],
  heel_strikes: [Duration],
  rule: StepRule,
) {
  spec no_wait = StepRule { ..rule, wait: 0s }

  claim if detector.score(samples, heel_strikes, rule) returns waited
      and detector.score(samples, heel_strikes, no_wait) returns at_once {
    vote.are_delayed(
      waited.announcements.map(scored => scored.announcement),
      at_once.announcements.map(scored => scored.announcement),
      RulePlan(rule, detector.amplifier, detector.plan).wait,
    )
  }

  rules.wait_stands_alone(rule, detector.amplifier, detector.plan)
  if RulePlan(rule, detector.amplifier, detector.plan) returns plan {
    vote.wait_delays(detector.scene(samples, plan), samples.size / detector.plan.channels)
  }
}
