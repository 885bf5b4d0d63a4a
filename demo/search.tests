import system { FakeLog, FakeStdout }

test "the stale search is never shown, a failed one doesn't stop the next, and a lost one is retried" {
  var stdout = FakeStdout.new()
  code = with Console = edit stdout, Log = FakeLog.new() { main() }
  expect code == 0
  expect stdout.out.utf8_lossy().lines() == [
    "1.2s: results for tomato",
    "2.4s: couldn't search for mint",
    "3.5s: results for basil",
    "5.55s: results for thyme",
  ]
}

test "what a stream does at once doesn't wait for any typing" {
  expect shown_with_no_typing(Texts.request("load"))
    == ["200ms: results for load", "200ms: complete"]
  expect shown_with_no_typing(Texts.silent().start_with("type to search")) == ["0s: type to search"]
  expect shown_with_no_typing(Texts.of(["ready"])) == ["0s: ready", "0s: complete"]
  expect shown_with_no_typing(Texts.failed(:offline)) == ["0s: error(offline)"]
}

fn shown_with_no_typing(stream: Texts) -> List<Text> {
  var stdout = FakeStdout.new()
  with Console = edit stdout, Log = FakeLog.new() { run(_ => stream, Outside { upcoming: [] }) }
  stdout.out.utf8_lossy().lines().map(line => "{line}")
}
