import system { FakeLog, FakeStdout }

fn printed_lines() -> List<Text> {
  var stdout = FakeStdout.new()
  code = with Console = edit stdout, Log = FakeLog.new() { main() }
  expect code == 0

  stdout.out.utf8_lossy().lines().map(line => line.words().list().join(" "))
}

test "the demo leaves out the clipped stride, and finds a burst in each of the other four" {
  lines = printed_lines()
  expect lines.any(line => line.starts_with("Stride 2 is excluded: channel 0 is clipped at frame"))
  for muscle in Muscle.all {
    expect lines.any(line => line.starts_with("{muscle.name} 4 0 0 "))
  }
}

test "the demo's rule announces each measured step in time" {
  lines = printed_lines()
  expect lines.count(line => line.starts_with("in time ")) == 4
  expect lines.last_items(3) == [
    "Steps: 4 announced, 0 missed, 1 excluded",
    "Other announcements: 0 early, 0 late, 0 repeated, 1 unscored",
    "Warning (ms): 164.0 (153.5 to 172.5)",
  ]
}
