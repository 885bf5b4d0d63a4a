// A check that's bound to fail stops early, so a stream that keeps growing can't hold up its
// report.

import reactive/benches { Mismatch, WrongRequest }

import ../helpers/numbers { Numbers }
import ../helpers/texts { Texts, forking_poll, letter_bench, steps, ticks }

test "a stream that gains a ticker with each tick is reported at once" {
  growing = ticks().queue_map(:tick, 1_000_000)
  expect letter_bench().check(growing.take_first(1), "--(a|)", steps) succeeds
  expect letter_bench().check(growing, "--(a|)", steps) fails Mismatch {
    difference: "expected complete at 20ms, but got next(a) at 30ms",
    actual: "--a(aa)(aaa)(aaaa)(aa)…",
    ..,
  }
}

test "a poll that starts itself twice is reported at once" {
  expect letter_bench().check(forking_poll(), "-a(aa!)", steps) succeeds
  expect letter_bench().check(forking_poll(), "-(a|)", steps) fails Mismatch {
    difference: "expected complete at 10ms, but got next(a) at 20ms",
    actual: "-a(aa)(aaaa)(aaaaa)…",
    ..,
  }

  cases: List<(Texts, Str)> = [(Texts.timer(10ms, "a"), "-(a|)"), (forking_poll(), "-(a|)")]
  expect letter_bench().check_all(cases, steps) fails Mismatch { case: 1, .. }
}

test "requests that keep multiplying are reported at once" {
  asking = forking_poll().queue_map(:ask, 1_000_000)
  expect letter_bench().check(asking, "", steps, [("a", "-^")]) fails WrongRequest {
    request: 1,
    difference: "expected no more requests, but got one for a at 20ms",
  }
}

test "a check that stops early reports an extra request only if it has seen it" {
  soon = Texts.merge([ticks(), Texts.timer(50ms, "a").switch_map(:ask)])
  expect letter_bench().check(soon, "-a", steps) fails WrongRequest {
    request: 0,
    difference: "expected no more requests, but got one for a at 50ms",
  }

  late = Texts.merge([ticks(), Texts.timer(1s, "a").switch_map(:ask)])
  expect letter_bench().check(late, "-a", steps) fails Mismatch {
    difference: "expected nothing more, but got next(a) at 20ms",
    ..,
  }
}

// What a check says of a ticker that's drawn like this, beside a request that starts at 1s.
fn report_beside_a_late_request(ticker: Str) -> Text {
  late = Numbers.timer(1s, 1).switch_map(:ask)
  cases: List<(Numbers, Str)> = [(Numbers.interval(10ms, 1), ticker), (late, "")]
  numbers.new_bench().check_all(cases, numbers.steps) catch e { return "{e}" }
  "passed"
}

test "a subscriber that has left stops the check only if it had more than its sketch can draw" {
  expect report_beside_a_late_request("[10]!")
    == "request 0: expected no more requests, but got one for 1 at 1s"
  expect report_beside_a_late_request("[11]!") == """
    case 0: expected nothing more, but got next(1) at 10ms
      expected: -----------!
      actual:   -1111111111…
    """
}

test "a check still waits for a value that's only late" {
  expect letter_bench().check(Texts.timer(1h, "a"), "-(a|)", steps) fails Mismatch {
    difference: "expected next(a) at 10ms, but got next(a) at 3600s",
    ..,
  }
}
