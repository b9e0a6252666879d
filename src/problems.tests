fn message(problem: Problem) -> Text { "{problem}" }

test message {
  :bad_setting(:channels)      => "channels has to be at least 1"
  :partial_frame(7, 2)         => "7 samples aren't whole frames of 2 channels"
  :bad_sample(7, 2)            => "frame 7 of channel 2 isn't a number between -1e12 and 1e12"
  :rest_too_short(7, 210)      => "the resting sample has 7 frames, and needs 210"
  :rest_clipped(7, 2)          => "the resting sample is clipped at frame 7 of channel 2"
  :rest_flat(2)                => "channel 2 has no noise at rest to set a threshold by"
  :rest_unsteady(2)            => "channel 2 is too unsteady at rest to set a threshold by"
  :heel_strike_outside(3)      => "heel strike 3 is outside the recording"
  :heel_strike_out_of_order(3) => "heel strike 3 isn't in a later frame than the one before"
  :rule_has_no_voter           => "the rule has no voter"
  :rule_unknown_channel(3)     => "the rule names channel 3, which doesn't exist"
  :rule_repeated_channel(0)    => "the rule names channel 0 twice"
  :rule_bad_needed(2, 1)       => "the rule needs 2 of its voters, and that has to be from 1 to 1"
  :rule_bad_time(:pause)       => "the rule's pause has to be from 0 to a minute"
  :rule_warnings_out_of_order  => "the rule's least_warning is above its greatest_warning"
  :rule_bad_wait               => "the rule's wait has to be from 0 to its pause"
}
