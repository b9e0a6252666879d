fn smoothed(values: [F32], window: Count) -> List<F32> {
  var sum = MovingSum<4>(window), means = List<F32>()
  for value in values { means.push(mean(sum.add([value; 4])[0], window)) }
  means
}

expect smoothed([4.0, 8.0, 0.0, 4.0, 12.0, 0.0], 4) == [1.0, 3.0, 3.0, 4.0, 6.0, 4.0]
expect smoothed([4.0, 8.0], 1) == [4.0, 8.0]

test "a huge artifact leaves no trace once it's out of the window" {
  expect smoothed([1.0, 1e20, 1.0, 1.0, 1.0], 2)[3..] == [1.0, 1.0]
}

test "a sum is past its limit exactly when its mean is above the threshold" (bits: u32, size: u16) {
  window = Int(size) + 1
  for threshold in [F32.from_bits(bits % F32.infinity().bits()), 0.0, F32.max_value()] {
    limit = sum_limit(threshold, window)
    expect mean(limit, window) <= threshold
    expect mean(limit.nextafter(F32.infinity()), window) > threshold
  }

  expect sum_limit(F32.infinity(), window) == F32.infinity()
}
