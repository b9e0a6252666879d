const short = Options { strides: 3, sample_rate: 500.0 }

test "a seed gives the same walk each time, and another seed a different one" {
  expect make(short) == make(short)
  expect make(short).samples != make(Options { ..short, seed: 2 }).samples
}

test "a walk has a heel strike at each end of every stride, and a burst in each" {
  strides = each(0, 3)
  walk = make(Options { strides, sample_rate: each(200.0, 1925.926), clipped_strides: [0] })
  expect walk.heel_strikes.size == strides + 1 and walk.heel_strikes.is_sorted()
  expect walk.true_bursts.map(bursts => bursts.size) == List.filled(4, strides)
}

test "a walk only clips where it's asked to" {
  expect make(short).samples.all(sample => sample.abs() < clip_level)

  walk = make(Options { ..short, clipped_strides: [1] })
  expect walk.samples.has(clip_level)
  for at, sample in walk.samples {
    if sample.abs() >= clip_level {
      expect at % 4 == 0 and walk.heel_strikes[1] < at / 4 * 2ms < walk.heel_strikes[2]
    }
  }
}
