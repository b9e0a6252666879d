import ./problems { Setting }

const amplifier = Amplifier { sample_rate: 2000.0, channels: 4, clip_low: -5.0, clip_high: 5.0 }

fn refused(equipment: Amplifier = amplifier, settings: Settings = Settings {}) -> Setting? {
  _ = Plan(equipment, settings) catch problem {
    :bad_setting(setting) = problem else panic("only a setting can be wrong")
    return setting
  }

  none
}

expect Plan(amplifier, Settings {})
  == Plan { channels: 4, cutoff: 0.015, window: 41, min_frames: 80, settling: 375 }

expect Plan(amplifier, Settings { smoothing: 0s }).window == 1

test "the minimum is the fewest frames that last long enough" (micros: u32, hz: u16) {
  rate = Int(hz) + 1
  settings = Settings { min_duration: (Int(micros) + 1) * 1us, high_pass_hz: F64(rate) / 10.0 }
  plan = Plan(Amplifier { ..amplifier, sample_rate: F64(rate) }, settings)
  expect plan.min_frames == ((Int(micros) + 1) * rate).ceil_div(1_000_000)
}

fn window_for(micros: Int, rate: Int) -> Count {
  settings = Settings { smoothing: micros * 1us, high_pass_hz: F64(rate) / 10.0 }
  Plan(Amplifier { ..amplifier, sample_rate: F64(rate) }, settings).window
}

test "the window is the nearest odd number of frames" (micros: u32, hz: u16) {
  rate = Int(hz) + 1
  window = window_for(micros, rate)
  expect window % 2 == 1
  expect -1_000_000 < window * 1_000_000 - Int(micros) * rate <= 1_000_000
}

test "the window grows at each even number of frames, and not before" {
  even = each(2, 4, 20, 1000)
  expect window_for(1000 * even - 1, 1000) == even - 1
  expect window_for(1000 * even, 1000) == even + 1
}

test "the settling time is five cycles of the cutoff, rounded up, and a window" (
  hz: u8,
  extra: u16,
) {
  cutoff = Int(hz) + 1
  rate = 3 * cutoff + Int(extra) % (1997 * cutoff + 1)
  settings = Settings { high_pass_hz: F64(cutoff) }
  plan = Plan(Amplifier { ..amplifier, sample_rate: F64(rate) }, settings)
  expect plan.settling == (5 * rate).ceil_div(cutoff) + plan.window
}

test "there's a settling time at each end of the cutoff's range" {
  (high_pass_hz, ringing) = each((1.0, 10_000), (800.0, 13))
  expect Plan(amplifier, Settings { high_pass_hz }).settling == ringing + 41
}

test "an impossible amplifier is refused" {
  sample_rate = each(0.0, -1.0, F64.nan(), F64.infinity())
  expect refused(Amplifier { ..amplifier, sample_rate }) == :sample_rate
  expect refused(Amplifier { ..amplifier, channels: 0 }) == :channels
  expect refused(Amplifier { ..amplifier, clip_low: each(F32(5), F32.nan()) }) == :clip_levels
}

test "impossible settings are refused" {
  expect refused(settings: Settings { high_pass_hz: each(0.9, 801.0, F64.nan()) }) == :high_pass_hz
  expect refused(settings: Settings { smoothing: each(-1us, 1_000_000h) }) == :smoothing
  expect refused(settings: Settings { min_duration: each(0s, 1_000_000h) }) == :min_duration
  expect refused(settings: Settings { deviations: each(-1.0, F64.nan()) }) == :deviations
}
