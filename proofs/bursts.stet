part of bursts

proof fn stride_is_true(detector: Detector, samples: [F32], channels: [Findings], stride: Stride) {
  require detector.are_findings(channels, samples),
    strides.is_judged(channels, stride.span, stride.outcome, detector.plan.settling)
  require strides.is_timed(channels, stride.span, stride.outcome, detector.plan.min_frames)
  claim has_nan(samples) or detector.is_judged(samples, stride)
  claim detector.has_true_dates(samples, stride)
  claim detector.has_true_leads(samples, stride)
  claim detector.has_own_leads(stride)

  prove every channel, found in channels {
    every frame: Size {
      found.bears_on(stride.span, frame)
        == (stride.span.covers(frame) or detector.is_linked(samples, channel, frame, stride.span))
    }
  }

  if stride.outcome is :measured(measures) {
    prove every channel, muscle in measures.muscles {
      every activation in muscle.activations {
        detector.is_decision(samples, channel, activation)
          and detector.is_earned(samples, channel, activation)
      }
    } by {
      pair_is_true(
        channels[channel],
        stride.span,
        pairing.pair_of(activation),
        detector.plan.min_frames,
      )
    }

    prove every channel, muscle in measures.muscles {
      is_true_lead(muscle, detector.hindsight_track(samples, channel), stride.span)
        and if muscle.lead is some(lead) { lead + detector.plan.min_frames > 1 }
    } by {
      lead_is_true(
        muscle,
        channels[channel],
        detector.hindsight_track(samples, channel),
        stride.span,
        detector.plan.min_frames,
      )
    }
  }
}

proof fn lead_is_true(
  muscle: MuscleTiming,
  found: Findings,
  hindsight: Track,
  stride: Span,
  min_frames: Count,
) {
  require hindsight.had_bursts(found.hindsight.spans)
  require muscle.activations.map(activation => pairing.pair_of(activation))
    == pairs_in(found, stride, min_frames)
  require strides.is_lead(muscle.lead, muscle.activations, stride.end)
  claim is_true_lead(muscle, hindsight, stride)

  pairs_hold_the_bursts(found, stride, min_frames)
  pairs = pairs_in(found, stride, min_frames)
  prove every i, activation in muscle.activations { pairs[i] == pairing.pair_of(activation) }

  // Each burst is in just one pair, so that pair alone says whether it counts.
  prove every pair in pairs {
    if pair.hindsight is some(burst) {
      counts_for_lead(burst, muscle, hindsight, stride) == strides.counts_for_lead(pair, stride.end)
    }
  }

  last = muscle.activations.find_last_where(
    activation => strides.counts_for_lead(pairing.pair_of(activation), stride.end)
  )

  prove every burst: Span {
    if counts_for_lead(burst, muscle, hindsight, stride) {
      last is some(at) and burst.start <= pairs[at].start()
    }
  }

  prove every i, pair in pairs {
    if pair.hindsight is some(burst) {
      is_last_burst(burst, muscle, hindsight, stride) == (last == i)
    }
  }
}

proof fn tugs_announce_nothing(
  detector: Detector,
  samples: [F32],
  rule: StepRule,
  plan: RulePlan,
  frame: Size,
) {
  spec channels = detector.plan.channels
  spec scene = detector.scene(samples, plan)

  require scene.is_announced(frame), frame < samples.size / channels, is_rule(rule, channels)
  require plan.clip_pause >= detector.plan.settling
  require every channel: Size {
    plan.voters.has(channel) == rule.voters.has(channel)
      and plan.vetoes.has(channel) == rule.vetoes.has(channel)
  }

  claim detector.is_clear_of_clipping(samples, rule, frame, plan.pause)

  prove every channel in rule.voters + rule.vetoes {
    every tug in 0..frame + 1 {
      if detector.is_clipped(samples, channel, tug) { scene.is_clipped(tug) }
    }
  } by {
    prove 0 <= channel < channels and (plan.voters.has(channel) or plan.vetoes.has(channel))
    prove identical(scene.tracks[channel], detector.live_track(samples, channel))
  }
}
