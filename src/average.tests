fn smoothed(values: [F32], window: Count) -> List<F32> {
  var rows = values.map(value => [value; lanes]), average = MovingAverage(window)
  average.smooth(edit rows)
  rows.map(row => row[0])
}

expect smoothed([4.0, 8.0, 0.0, 4.0, 12.0, 0.0], 4) == [1.0, 3.0, 3.0, 4.0, 6.0, 4.0]
expect smoothed([4.0, 8.0], 1) == [4.0, 8.0]

test "a huge artifact leaves no trace once it's out of the window" {
  expect smoothed([1.0, 1e20, 1.0, 1.0, 1.0], 2)[3..] == [1.0, 1.0]
}
