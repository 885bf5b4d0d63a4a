import reactive { Edge, Notification }

import ./helpers/numbers { NumberNetwork, Numbers, Problem, new_bench, steps }

// Each input is tried hot and cold, since the two reach an operator in different ways.
fn check_debounce(input: Str, output: Str) {
  var bench = new_bench()
  for source in [bench.hot(input), bench.cold(input)] {
    bench.check(source.debounce(30ms), output, steps)
  }
}

fn check_throttle(edge: Edge, input: Str, output: Str) {
  var bench = new_bench()
  for source in [bench.hot(input), bench.cold(input)] {
    bench.check(source.throttle(30ms, edge), output, steps)
  }
}

test "debounce sends the last value of each burst" {
  check_debounce("12-3-----(45)----|", "------3-----5-|")
}

test "a value that comes just as the quiet period ends doesn't replace the one before" {
  check_debounce("1--2", "---1--2")
}

test "completion sends a debounced value early, and an error discards it" {
  check_debounce("1|", "-(1|)")
  check_debounce("1#", "-#")
  check_debounce("1--#", "---(1#)")
}

test "each throttle edge picks its own values from a window" {
  input = "12-----345678---|"
  check_throttle(:leading, input, " 1------3--6-----|")
  check_throttle(:trailing, input, "---2------5--8--|")
  check_throttle(:both, input, "    1--2---3--5--8--|")
}

test "a throttle is leading unless you say otherwise" {
  var bench = new_bench()
  bench.check(bench.hot("12--3|").throttle(30ms), "1---3|", steps)
}

test "a lone value is sent once, whatever the edge" {
  check_throttle(:leading, "1----|", "1----|")
  check_throttle(:trailing, "1----|", "---1-|")
  check_throttle(:both, "1----|", "1----|")
}

test "completion sends a trailing value as soon as the spacing allows, and an error discards it" {
  check_throttle(:leading, "12|", "1-|")
  check_throttle(:trailing, "12|", "--(2|)")
  check_throttle(:trailing, "1---2|", "---1--(2|)")
  check_throttle(:trailing, "1---2-|", "---1--(2|)")
  check_throttle(:trailing, "1----2-|", "---1---(2|)")
  check_throttle(:trailing, "1--(2|)", "---1--(2|)")
  check_throttle(:both, "12|", "1--(2|)")
  check_throttle(:both, "1|", "1|")
  check_throttle(:both, "12#", "1-#")
}

test "delay moves the whole timeline" {
  var bench = new_bench()
  bench.check(bench.hot("1(23)-4|").delay(20ms), "--1(23)-4|", steps)
  bench.check(bench.hot("12#").delay(50ms), "-----12#", steps)
}

test "a wait of zero changes nothing" {
  var bench = new_bench()
  burst = bench.cold("(12)3|")
  bench.check(burst.debounce(0s).throttle(0s, :trailing).delay(0s), "(12)3|", steps)
}

test "unsubscribing discards what's held" {
  var bench = new_bench()
  input = bench.hot("1")
  for held in [input.debounce(30ms), input.throttle(30ms, :trailing), input.delay(30ms)] {
    expect bench.check(held, "--!", steps) succeeds
  }
}

// Microseconds, and few of them, so that a gap is often just as long as a wait.
type Gap = Int where 0 <= it <= 8
type Span = Int where 1 <= it <= 6

// Pushes 0, 1, 2, … with these gaps before them, and completes after the pause. Returns when each
// was pushed, and the values that came out, with their times.
fn paced(
  gaps: [Gap],
  pace: fn(Numbers) -> Numbers,
  pause: Duration = 1s,
) -> (List<Duration>, List<(Int, Duration)>) {
  var network = NumberNetwork.new(), pushed = List<Duration>()
  input = network.input()
  subscriber = network.subscribe(pace(input.stream()), steps)
  for value, gap in gaps {
    network.advance_to(network.now + gap * 1us, steps)
    network.push(input, value, steps)
    pushed.push(network.now)
  }

  network.advance_to(network.now + pause, steps)
  network.push_event(input, :complete, steps)
  network.advance_to(network.now + 1s, steps)
  (pushed, network.collect(subscriber).filter_map(timed_value))
}

fn timed_value(notification: Notification<Int, Problem>) -> (Int, Duration)? {
  if notification.event is :next(value) { (value, notification.at) } else { none }
}

test "a debounced value never comes early, and the last is never lost" (
  gaps: List<Gap>,
  span: Span,
) {
  quiet = span * 1us
  (pushed, heard) = paced(gaps, input => input.debounce(quiet))
  for (value, time) in heard {
    expect time - pushed[value] >= quiet
    expect not pushed[value + 1..].any(later => later < time)
  }

  expect (heard.last()?.0 else -1) == gaps.size - 1
}

test "throttled values never crowd, repeat or go stale" (gaps: List<Gap>, span: Span, edge: Edge) {
  window = span * 1us
  (pushed, heard) = paced(gaps, input => input.throttle(window, edge))
  for index, (value, time) in heard {
    expect pushed[value] <= time <= pushed[value] + window
    if heard.get(index - 1) is some((last_value, last_time)) {
      expect time - last_time >= window and value > last_value
    }
  }

  expect heard.is_empty() == gaps.is_empty()
  if edge != :leading { expect (heard.last()?.0 else -1) == gaps.size - 1 }
}

test "completion only hurries a throttle's last value, and never loses or crowds it" (
  gaps: List<Gap>,
  span: Span,
  edge: Edge,
) {
  window = span * 1us
  (pushed, unhurried) = paced(gaps, input => input.throttle(window, edge))
  for pause in 0..=span {
    (_, heard) = paced(gaps, input => input.throttle(window, edge), pause * 1us)
    completed = (pushed.last() else 0s) + pause * 1us
    expect heard.map(sent => sent.0) == unhurried.map(sent => sent.0)
    for index, (_, time) in heard {
      earliest = if index == 0 { 0s } else { heard[index - 1].1 + window }
      usual = unhurried[index].1
      expect earliest <= time <= usual
      expect time == if usual <= completed { usual } else { max(completed, earliest) }
    }
  }
}
