// Which values a throttle sends, and then how its stream ends.

import reactive { Edge, Event, Subscriber }
import reactive/benches { Mismatch }

import ./helpers/clients { Client }
import ./helpers/gaps { Gap, Span, paced }
import ./helpers/numbers { new_bench }
import ./helpers/texts { Problem, Texts, letter_bench, steps }

// Each input is tried hot and cold, since the two reach an operator in different ways.
fn check_throttle(edge: Edge, input: Str, output: Str) {
  var bench = new_bench()
  for source in [bench.hot(input), bench.cold(input)] {
    bench.check(source.throttle(30ms, edge), output, numbers.steps)
  }
}

test "each throttle edge picks its own values from a window" {
  input = "12-----345678---|"
  check_throttle(:leading, input, " 1------3--6-----|")
  check_throttle(:trailing, input, "---2------5--8--|")
  check_throttle(:both, input, "    1--2---3--5--8--|")
}

test "a throttle is leading unless you say otherwise" {
  var bench = new_bench()
  bench.check(bench.hot("12--3|").throttle(30ms), "1---3|", numbers.steps)
}

test "a lone value is sent once, whatever the edge" {
  check_throttle(:leading, "1----|", "1----|")
  check_throttle(:trailing, "1----|", "---1-|")
  check_throttle(:both, "1----|", "1----|")
}

test "throttled values never crowd, repeat or go stale" (gaps: List<Gap>, span: Span, edge: Edge) {
  window = span * 1us
  (pushed, heard) = paced(gaps, input => input.throttle(window, edge))
  for index, (value, time) in heard {
    expect pushed[value] <= time <= pushed[value] + window
    if heard.get(index - 1) is some((last_value, last_time)) {
      expect time - last_time >= window and value > last_value
    }
  }

  expect heard.is_empty() == gaps.is_empty()
  if edge != :leading { expect (heard.last()?.0 else -1) == gaps.size - 1 }
}

test "completion sends a trailing value as soon as the spacing allows, and an error discards it" {
  check_throttle(:leading, "12|", "1-|")
  check_throttle(:trailing, "12|", "--(2|)")
  check_throttle(:trailing, "1---2|", "---1--(2|)")
  check_throttle(:trailing, "1---2-|", "---1--(2|)")
  check_throttle(:trailing, "1----2-|", "---1---(2|)")
  check_throttle(:trailing, "1--(2|)", "---1--(2|)")
  check_throttle(:both, "12|", "1--(2|)")
  check_throttle(:both, "1|", "1|")
  check_throttle(:both, "12#", "1-#")
}

// Each event has its time, in milliseconds.
type Pushes = List<(Int, Event<Text, Problem>)>

// Subscribes to a stream that's built on an input, and pushes the events in. The clock moves by at
// most `stride` at a time, and is left at the last event.
fn play(pushes: Pushes, build: fn(Texts) -> Texts, stride: Duration = 1h) -> (Client, Subscriber) {
  var client = Client {}
  input = client.network.input()
  subscriber = client.subscribe(build(input.stream()))
  for (ms, event) in pushes {
    while client.network.now < ms * 1ms {
      client.advance_to(min(client.network.now + stride, ms * 1ms))
    }

    client.network.push_event(input, event, steps)
  }

  (client, subscriber)
}

// All that's ever heard through a throttle of 100ms.
fn heard(edge: Edge, pushes: Pushes, stride: Duration = 1h) -> List<Text> {
  var (client, subscriber) = play(pushes, input => input.throttle(100ms, edge), stride)
  client.advance_to(100s)
  client.heard(subscriber)
}

fn burst() -> Pushes { [(0, :next("a")), (30, :next("b"))] }

test "completion sends the held value at once, and leaves no timer" {
  var (client, subscriber) =
    play(burst() + [(40, :complete)], input => input.throttle(100ms, :trailing))
  expect client.heard(subscriber) == ["next(b) at 40", "complete at 40"]
  expect not client.network.is_subscribed(subscriber) and client.network.next_due() is none
  client.advance_to(100s)
  expect client.heard(subscriber) == []
}

test "completion cuts a later window short too, whatever the size of the clock's steps" {
  pushes: Pushes = [(0, :next("a")), (250, :next("b")), (260, :next("c")), (270, :complete)]
  expect heard(:trailing, pushes, each(1h, 1ms))
    == ["next(a) at 100", "next(c) at 270", "complete at 270"]
}

test "completion just as the window closes doesn't repeat its value" {
  expect heard(:trailing, [(0, :next("a")), (100, :complete)])
    == ["next(a) at 100", "complete at 100"]
}

test "completion soon after a sent value waits only until a window has passed since then" {
  pushes: Pushes = [(0, :next("a")), (110, :next("b")), (each(110, 120, 199, 200), :complete)]
  var (client, subscriber) = play(pushes, input => input.throttle(100ms, :trailing))
  client.advance_to(200ms)
  expect client.heard(subscriber) == ["next(a) at 100", "next(b) at 200", "complete at 200"]
  expect client.network.next_due() is none
}

test "an error or an unsubscription discards the held value" {
  expect heard(:trailing, burst() + [(40, :error(:down))]) == ["error(down) at 40"]

  var (client, subscriber) = play(burst(), input => input.throttle(100ms, :trailing))
  client.advance_to(40ms)
  expect client.network.unsubscribe(subscriber) == []
  client.advance_to(100s)
  expect client.heard(subscriber) == []
}

test "a throttle that holds nothing completes at once" {
  expect heard(:leading, burst() + [(40, :complete)]) == ["next(a) at 0", "complete at 40"]
  expect heard(:both, burst() + [(120, :complete)])
    == ["next(a) at 0", "next(b) at 100", "complete at 120"]
}

test "a stream that completes as it starts is throttled without moving the clock" {
  var client = Client {}
  subscriber = client.subscribe(Texts.of(["a", "b", "c"]).throttle(100ms, :trailing))
  expect client.heard(subscriber) == ["next(c) at 0", "complete at 0"]
}

test "closing a document starts its save at once" {
  pushes: Pushes = [(0, :next("draft")), (2_000, :next("final")), (3_000, :complete)]
  var (client, subscriber) = play(pushes, input => input.throttle(1m, :trailing).queue_map(:ask, 1))
  expect client.orders() == ["start R1 final at 3000"]
  expect client.reply(3.2s, 1, :next("saved")) and client.reply(3.2s, 1, :complete)
  client.advance_to(100s)
  expect client.heard(subscriber) == ["next(saved) at 3200", "complete at 3200"]
  expect client.orders() == ["start R1 final at 3000"]
}

test "a bench sees the held value at the completion, and not when the window would close" {
  var bench = letter_bench()
  throttled = bench.hot("a-b-|").throttle(100ms, :trailing)
  expect bench.check(throttled, "----(b|)", steps) succeeds
  expect bench.check(throttled, "----------(b|)", steps) fails Mismatch { .. }
}

test "completion only hurries a throttle's last value, and never loses or crowds it" (
  gaps: List<Gap>,
  span: Span,
  edge: Edge,
) {
  window = span * 1us
  (pushed, unhurried) = paced(gaps, input => input.throttle(window, edge))
  for pause in 0..=span {
    (_, heard) = paced(gaps, input => input.throttle(window, edge), pause * 1us)
    completed = (pushed.last() else 0s) + pause * 1us
    expect heard.map(sent => sent.0) == unhurried.map(sent => sent.0)
    for index, (_, time) in heard {
      earliest = if index == 0 { 0s } else { heard[index - 1].1 + window }
      usual = unhurried[index].1
      expect earliest <= time <= usual
      expect time == if usual <= completed { usual } else { max(completed, earliest) }
    }
  }
}
