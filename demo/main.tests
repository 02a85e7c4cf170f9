import system { FakeLog, FakeStdout }

test "every split gives the same exact sum" {
  var stdout = FakeStdout.new()
  code = with Console = edit stdout, Log = FakeLog.new() { main() }
  expect code == 0
  expect stdout.out.utf8_lossy().count("exact 4176382.6659727073\n") == 3
}
