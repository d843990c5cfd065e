import system { FakeLog, FakeStdout }

test "the demo outlasts its heap, by collecting" {
  var stdout = FakeStdout.new()
  code = with Console = edit stdout, Log = FakeLog.new() { main() }
  expect code == 0
  lines = stdout.out.utf8_lossy().lines().map(line => "{line}")
  expect lines.count(line => line.starts_with("kept ")) == 2
  expect lines.count(line => line.starts_with("  worker ")) == 8
}
