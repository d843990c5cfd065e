import system { FakeLog, FakeStdout }

test "the demo grows its heap only when its live data fills it" {
  var stdout = FakeStdout.new()
  code = with Console = edit stdout, Log = FakeLog.new() { main() }
  expect code == 0
  expect stdout.out.utf8_lossy() == "grew to 2000 words\ngrew to 4000 words\nkept 250 objects\n"
}
