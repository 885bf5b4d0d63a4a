import system { FakeLog, FakeStdout }

test "the stale search is never shown, a failed one doesn't stop the next, and a lost one is retried" {
  var stdout = FakeStdout.new()
  code = with Console = edit stdout, Log = FakeLog.new() { main() }
  expect code == 0
  expect stdout.out.utf8_lossy().lines() == [
    "1.2s: results for tomato",
    "2.4s: couldn't search for mint",
    "3.5s: results for basil",
    "5.55s: results for thyme",
  ]
}
