import system { FakeLog, FakeStdout }

test "the stale search is never shown, and a failed one doesn't stop the next" {
  var stdout = FakeStdout.new()
  code = with Console = edit stdout, Log = FakeLog.new() { main() }
  expect code == 0
  expect stdout.out.utf8_lossy().lines()
    == ["1.2s: results for tomato", "2.4s: couldn't search for mint", "3.5s: results for basil"]
}
