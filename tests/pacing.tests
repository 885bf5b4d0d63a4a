// Debounces and delays, and what they have in common with throttles.

import ./helpers/gaps { Gap, Span, paced }
import ./helpers/numbers { new_bench, steps }

// Each input is tried hot and cold, since the two reach an operator in different ways.
fn check_debounce(input: Str, output: Str) {
  var bench = new_bench()
  for source in [bench.hot(input), bench.cold(input)] {
    bench.check(source.debounce(30ms), output, steps)
  }
}

test "debounce sends the last value of each burst" {
  check_debounce("12-3-----(45)----|", "------3-----5-|")
}

test "a value that comes just as the quiet period ends doesn't replace the one before" {
  check_debounce("1--2", "---1--2")
}

test "completion sends a debounced value early, and an error discards it" {
  check_debounce("1|", "-(1|)")
  check_debounce("1#", "-#")
  check_debounce("1--#", "---(1#)")
}

test "delay moves the whole timeline" {
  var bench = new_bench()
  bench.check(bench.hot("1(23)-4|").delay(20ms), "--1(23)-4|", steps)
  bench.check(bench.hot("12#").delay(50ms), "-----12#", steps)
}

test "a wait of zero changes nothing" {
  var bench = new_bench()
  burst = bench.cold("(12)3|")
  bench.check(burst.debounce(0s).throttle(0s, :trailing).delay(0s), "(12)3|", steps)
}

test "unsubscribing discards what's held" {
  var bench = new_bench()
  input = bench.hot("1")
  for held in [input.debounce(30ms), input.throttle(30ms, :trailing), input.delay(30ms)] {
    expect bench.check(held, "--!", steps) succeeds
  }
}

test "a debounced value never comes early, and the last is never lost" (
  gaps: List<Gap>,
  span: Span,
) {
  quiet = span * 1us
  (pushed, heard) = paced(gaps, input => input.debounce(quiet))
  for (value, time) in heard {
    expect time - pushed[value] >= quiet
    expect not pushed[value + 1..].any(later => later < time)
  }

  expect (heard.last()?.0 else -1) == gaps.size - 1
}
