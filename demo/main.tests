import system { FakeLog, FakeStdout }

test "the demo leaves out the clipped stride, and finds a burst in each of the other four" {
  var stdout = FakeStdout.new()
  code = with Console = edit stdout, Log = FakeLog.new() { main() }
  expect code == 0

  lines = stdout.out.utf8_lossy().lines().map(line => line.words().list().join(" "))
  expect lines.any(line => line.starts_with("Stride 2 is excluded: channel 0 is clipped at frame"))
  for muscle in Muscle.all {
    expect lines.any(line => line.starts_with("{muscle.name} 4 0 0 "))
  }
}
