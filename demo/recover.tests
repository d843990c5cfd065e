import system { FakeLog, FakeStdout }

test "the demo makes room for its array, around the pinned buffer" {
  var stdout = FakeStdout.new()
  code = with Console = edit stdout, Log = FakeLog.new() { main() }
  expect code == 0
  expect stdout.out.utf8_lossy()
    == "moved 49 objects\nbuffer at 10, favorite at 500, array at 510\n"
}
