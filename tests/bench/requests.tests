// The bench as the server.

import reactive/benches { Mismatch, StillRunning, WrongRequest }
import reactive/timelines { BadTimeline }

import ../helpers/numbers { Numbers }
import ../helpers/texts { Texts, search_bench, steps }

// What the bench says is wrong with the search box's requests, if anything.
fn complaint(output: Str, requests: [(Text, Str)]) -> Text? {
  var bench = search_bench()
  search = bench.hot("a---b").debounce(300ms).switch_map(:ask)
  bench.check(search, output, steps, requests) catch WrongRequest(wrong) { return "{wrong}" }
  none
}

fn complaint_with_first(value: Str, timeline: Str) -> Text? {
  complaint("---------B", [(value, timeline), ("tomato", "-------^-(B|)")])
}

test complaint_with_first {
  "to", "---^---!"     => none
  "to", "---^----!"    => "request 0: expected a cancel at 800ms, but got a cancel at 700ms"
  "to", "---^"         => "request 0: expected no cancel, but got a cancel at 700ms"
  "to", "--^----!"     => "request 0: expected a start at 200ms, but got one at 300ms"
  "to", "-------!"     => "request 0: expected a start at 0s, but got one at 300ms"
  "tomato", "---^---!" => "request 0: expected a request for tomato, but got one for to"
}

test "a request that's extra or missing fails the check, and is blamed before the output" {
  output = each("", "B")
  expect complaint(output, [("to", "---^---!")])
    == "request 1: expected no more requests, but got one for tomato at 700ms"
  expect complaint(output, [("to", "---^---!"), ("tomato", "-------^"), ("to", "--------^A")])
    == "request 2: expected a request for to at 800ms, but got no more"
  expect complaint(output, [("to", "---^---!"), ("tomato", "-------^!")])
    == "request 1: expected a cancel at 800ms, but got no cancel"
}

test "a reply that's drawn before its request really starts is blamed on the start" {
  late = Numbers.timer(30ms, 1).switch_map(:ask)
  var report = ""
  numbers.new_bench().check(late, "--2", numbers.steps, [(1, "-^2")]) catch e { report = "{e}" }
  expect report == "request 0: expected a start at 10ms, but got one at 30ms"
}

test "a check that lists no requests expects none" {
  expect search_bench().check(Texts.request("to"), "", steps) fails WrongRequest { request: 0, .. }
  late = Texts.timer(1h, "to").switch_map(:ask)
  expect search_bench().check_all([(late, "")], steps) fails WrongRequest { request: 0, .. }
}

test "the replies are still compared with the output" {
  expect search_bench().check(Texts.request("to"), "-B", steps, [("to", "^A")]) fails Mismatch {
    ..,
  }

  expect search_bench().check(Texts.request("to"), "-#", steps, [("to", "^#")]) succeeds
}

test "within a frame, replies come after hot inputs and before leaving, oldest request first" {
  var bench = search_bench()
  late = Texts.timer(100ms, "tomato").switch_map(:ask)
  stream = Texts.merge([late, Texts.request("to"), bench.hot("--a")])
  requests: List<(Text, Str)> = [("to", "^-(AA!)"), ("tomato", "-^(B!)")]
  expect bench.check(stream, "--(aAAB!)", steps, requests) succeeds
}

test "a request that a reply starts can be answered in the same frame" {
  saves = Texts.of(["to", "tomato"]).queue_map(:ask, 1)
  requests: List<(Text, Str)> = [("to", "^-(A|)"), ("tomato", "--(^B|)")]
  expect search_bench().check(saves, "--(AB|)", steps, requests) succeeds
}

test "a reply in the frame that a timeout ends in is too late" {
  request = Texts.request("to").timeout(200ms, :slow)
  expect search_bench().check(request, "--%", steps, [("to", "^-(A!)")]) succeeds
  expect search_bench().check(request, "--%", steps, [("to", "^-|")]) fails WrongRequest { .. }
}

test "a start or a cancel between frames isn't as drawn" {
  request = each(
    Texts.timer(150ms, "to").switch_map(:ask).timeout(200ms, :slow),
    Texts.timer(100ms, "to").switch_map(:ask).timeout(250ms, :slow),
  )

  expect search_bench().check(request, "--%", steps, [("to", "-^!")]) fails WrongRequest { .. }
}

test "several subscribers' requests are listed together" {
  var bench = search_bench()
  shared = bench.share(Texts.request("to"))
  cases: List<(Texts, Str)> = [(shared, "-A!"), (shared, "-A-!"), (shared, "----^B|")]
  expect bench.check_all(cases, steps, [("to", "^A-!"), ("to", "----^B|")]) succeeds
}

test "overtime counts from the last start or cancel that's drawn" {
  bench = search_bench(overtime: 0)
  late = Texts.timer(300ms, "to").switch_map(:ask)
  expect bench.check(late, "", steps, [("to", "---^")]) succeeds

  abandoned = late.timeout(500ms, :slow).recover(Texts.silent())
  expect bench.check(abandoned, "", steps, [("to", "---^-!")]) succeeds
  expect bench.check(abandoned, "", steps, [("to", "---^")]) fails StillRunning { .. }
}

test "a request's timeline has to be readable" {
  expect search_bench().check(Texts.request("to"), "", steps, [("to", "^x")]) fails BadTimeline {
    flaw: :unknown_symbol,
    ..,
  }
}
