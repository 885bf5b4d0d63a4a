// When a throttled stream ends.

import reactive { Edge, Event, Subscriber }
import reactive/benches { Mismatch }

import ./helpers/clients { Client }
import ./helpers/texts { Problem, Texts, letter_bench, steps }

// Each event has its time, in milliseconds.
type Pushes = List<(Int, Event<Text, Problem>)>

// Subscribes to a stream that's built on an input, and pushes the events in. The clock moves by at
// most `stride` at a time, and is left at the last event.
fn play(pushes: Pushes, build: fn(Texts) -> Texts, stride: Duration = 1h) -> (Client, Subscriber) {
  var client = Client {}
  input = client.network.input()
  subscriber = client.subscribe(build(input.stream()))
  for (ms, event) in pushes {
    while client.network.now < ms * 1ms {
      client.advance_to(min(client.network.now + stride, ms * 1ms))
    }

    client.network.push_event(input, event, steps)
  }

  (client, subscriber)
}

// All that's ever heard through a throttle of 100ms.
fn heard(edge: Edge, pushes: Pushes, stride: Duration = 1h) -> List<Text> {
  var (client, subscriber) = play(pushes, input => input.throttle(100ms, edge), stride)
  client.advance_to(100s)
  client.heard(subscriber)
}

fn burst() -> Pushes { [(0, :next("a")), (30, :next("b"))] }

test "completion sends the held value at once, and leaves no timer" {
  var (client, subscriber) =
    play(burst() + [(40, :complete)], input => input.throttle(100ms, :trailing))
  expect client.heard(subscriber) == ["next(b) at 40", "complete at 40"]
  expect not client.network.is_subscribed(subscriber) and client.network.next_due() is none
  client.advance_to(100s)
  expect client.heard(subscriber) == []
}

test "completion cuts a later window short too, whatever the size of the clock's steps" {
  pushes: Pushes = [(0, :next("a")), (250, :next("b")), (260, :next("c")), (270, :complete)]
  expect heard(:trailing, pushes, each(1h, 1ms))
    == ["next(a) at 100", "next(c) at 270", "complete at 270"]
}

test "completion just as the window closes doesn't repeat its value" {
  expect heard(:trailing, [(0, :next("a")), (100, :complete)])
    == ["next(a) at 100", "complete at 100"]
}

test "completion soon after a sent value waits only until a window has passed since then" {
  pushes: Pushes = [(0, :next("a")), (110, :next("b")), (each(110, 120, 199, 200), :complete)]
  var (client, subscriber) = play(pushes, input => input.throttle(100ms, :trailing))
  client.advance_to(200ms)
  expect client.heard(subscriber) == ["next(a) at 100", "next(b) at 200", "complete at 200"]
  expect client.network.next_due() is none
}

test "an error or an unsubscription discards the held value" {
  expect heard(:trailing, burst() + [(40, :error(:down))]) == ["error(down) at 40"]

  var (client, subscriber) = play(burst(), input => input.throttle(100ms, :trailing))
  client.advance_to(40ms)
  expect client.network.unsubscribe(subscriber) == []
  client.advance_to(100s)
  expect client.heard(subscriber) == []
}

test "a throttle that holds nothing completes at once" {
  expect heard(:leading, burst() + [(40, :complete)]) == ["next(a) at 0", "complete at 40"]
  expect heard(:both, burst() + [(120, :complete)])
    == ["next(a) at 0", "next(b) at 100", "complete at 120"]
}

test "a stream that completes as it starts is throttled without moving the clock" {
  var client = Client {}
  subscriber = client.subscribe(Texts.of(["a", "b", "c"]).throttle(100ms, :trailing))
  expect client.heard(subscriber) == ["next(c) at 0", "complete at 0"]
}

test "closing a document starts its save at once" {
  pushes: Pushes = [(0, :next("draft")), (2_000, :next("final")), (3_000, :complete)]
  var (client, subscriber) = play(pushes, input => input.throttle(1m, :trailing).queue_map(:ask, 1))
  expect client.orders() == ["start R1 final at 3000"]
  expect client.reply(3.2s, 1, :next("saved")) and client.reply(3.2s, 1, :complete)
  client.advance_to(100s)
  expect client.heard(subscriber) == ["next(saved) at 3200", "complete at 3200"]
  expect client.orders() == ["start R1 final at 3000"]
}

test "a bench sees the held value at the completion, and not when the window would close" {
  var bench = letter_bench()
  throttled = bench.hot("a-b-|").throttle(100ms, :trailing)
  expect bench.check(throttled, "----(b|)", steps) succeeds
  expect bench.check(throttled, "----------(b|)", steps) fails Mismatch { .. }
}
