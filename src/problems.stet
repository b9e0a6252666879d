// Why an input was refused. Frames, channels and heel strikes are counted from 0.
pub type Problem =
  | bad_setting(Setting)
  | partial_frame(samples: Size, channels: Size)
  | bad_sample(frame: Size, channel: Size)
  | rest_too_short(frames: Size, needed: Int)
  | rest_clipped(frame: Size, channel: Size)
  | rest_flat(channel: Size)
  | rest_unsteady(channel: Size)
  | heel_strike_outside(index: Size)
  | heel_strike_out_of_order(index: Size)
  | rule_has_no_voter
  | rule_unknown_channel(channel: Int)
  | rule_repeated_channel(channel: Int)
  | rule_bad_needed(needed: Int, voters: Size)
  | rule_bad_time(RuleTime)
  | rule_warnings_out_of_order
  | rule_bad_wait

pub type RuleTime = pause | least_warning | greatest_warning

pub table Setting | rule: Str {
  sample_rate     | "has to be finite and above 0"
  channels        | "has to be at least 1"
  clip_levels     | "have to have clip_low below clip_high"
  high_pass_hz    | "has to be from 0.0005 to 0.4 times the sample rate"
  smoothing       | "has to be from 0 to 2^40 frames long"
  min_duration    | "has to be above 0, and at most 2^40 frames long"
  deviations      | "has to be finite, and not negative"
}

pub Problem is Shown {
  fn text(self) -> Text {
    match self {
      :bad_setting(setting) => "{setting.name} {setting.rule}"
      :partial_frame(samples, channels) =>
        "{samples} samples aren't whole frames of {channels} channels"
      :bad_sample(frame, channel) =>
        "frame {frame} of channel {channel} isn't a number between -1e12 and 1e12"
      :rest_too_short(frames, needed) =>
        "the resting sample has {frames} frames, and needs {needed}"
      :rest_clipped(frame, channel) =>
        "the resting sample is clipped at frame {frame} of channel {channel}"
      :rest_flat(channel) => "channel {channel} has no noise at rest to set a threshold by"
      :rest_unsteady(channel) => "channel {channel} is too unsteady at rest to set a threshold by"
      :heel_strike_outside(index) => "heel strike {index} is outside the recording"
      :heel_strike_out_of_order(index) =>
        "heel strike {index} isn't in a later frame than the one before"
      :rule_has_no_voter => "the rule has no voter"
      :rule_unknown_channel(channel) => "the rule names channel {channel}, which doesn't exist"
      :rule_repeated_channel(channel) => "the rule names channel {channel} twice"
      :rule_bad_needed(needed, voters) =>
        "the rule needs {needed} of its voters, and that has to be from 1 to {voters}"
      :rule_bad_time(time) => "the rule's {time.name} has to be from 0 to a minute"
      :rule_warnings_out_of_order => "the rule's least_warning is above its greatest_warning"
      :rule_bad_wait => "the rule's wait has to be from 0 to its pause"
    }
  }
}
