import system { FakeLog, FakeStdout }

test "the client is served after each wait" {
  var stdout = FakeStdout.new()
  code = with Console = edit stdout, Log = FakeLog.new() { main() }
  expect code == 0
  expect stdout.out.utf8_lossy().lines() == [
    "cost 1: proceed",
    "cost 2: proceed",
    "cost 1: wait 200ms",
    "cost 1: proceed",
    "cost 4: more than the burst",
    "cost 3: wait 600ms",
    "cost 3: proceed",
  ]
}
