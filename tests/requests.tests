import reactive { Event, Order }

import ./helpers/clients { Client }
import ./helpers/texts { Problem, Texts, steps }

test "a switch cancels its request before it starts the next, and a late reply isn't heard" {
  var client = Client {}
  box = client.network.input()
  screen = client.subscribe(box.stream().debounce(300ms).switch_map(:ask))
  client.network.push(box, "to", steps)
  client.advance_to(400ms)
  client.network.push(box, "tomato", steps)
  client.advance_to(800ms)
  orders = client.orders()
  expect orders == ["start R1 to at 300", "cancel R1 at 700", "start R2 tomato at 700"]

  expect not client.reply(800ms, 1, :next("old"))
  expect client.reply(900ms, 2, :next("red")) and client.reply(900ms, 2, :complete)
  expect client.heard(screen) == ["next(red) at 900"] and client.network.is_subscribed(screen)
  expect client.orders() == orders
}

test "a shared request is cancelled when its last subscriber leaves, and then starts afresh" {
  var client = Client {}
  shared = client.network.share(Texts.request("q"))
  first = client.subscribe(shared)
  second = client.subscribe(shared)
  expect client.reply(10ms, 1, :next("x"))
  expect client.heard(first) == ["next(x) at 10"] and client.heard(second) == ["next(x) at 10"]

  client.advance_to(20ms)
  client.network.unsubscribe(first)
  client.advance_to(30ms)
  client.network.unsubscribe(second)
  client.advance_to(40ms)
  _ = client.subscribe(shared)
  expect client.orders() == ["start R1 q at 0", "cancel R1 at 30", "start R2 q at 40"]
}

test "each start is a request of its own, whose stream alone hears its replies" {
  var client = Client {}
  request = Texts.request("q")
  first = client.subscribe(request)
  second = client.subscribe(request)
  [one, other] = client.network.collect_orders() else panic("there should be two orders")
  expect one.number != other.number and client.network.collect_orders() == []

  expect client.network.reply(other.number, "x", steps)
  expect client.network.reply(other.number, "y", steps)
  expect client.heard(first) == [] and client.heard(second) == ["next(x) at 0", "next(y) at 0"]
}

test "a request that's ended by a reply is closed, and is never cancelled" {
  ending = each(Event<Text, Problem>.complete, :error(:down))
  var client = Client {}
  subscriber = client.subscribe(Texts.request("q").delay(5ms))
  expect client.reply(10ms, 1, ending)
  expect not client.reply(10ms, 1, :next("x")) and not client.reply(20ms, 1, :complete)
  expect client.heard(subscriber) == ["{ending} at 15"]

  client.network.unsubscribe(subscriber)
  expect client.orders() == ["start R1 q at 0"]
}

test "a reply to a number that was never a request's changes nothing" {
  var client = Client {}
  subscriber = client.subscribe(Texts.merge([Texts.silent(), Texts.request("q").delay(1ms)]))
  orders = client.orders()
  for number in [Int.min_value(), -1, 0, 1, 2, 3, 4, 5, Int.max_value()] {
    if client.numbers.has(number) { continue }
    expect not client.network.reply(number, "x", steps)
    expect not client.network.reply_event(number, :error(:down), steps)
  }

  expect client.reply(1s, 1, :next("y"))
  expect client.heard(subscriber) == [] and client.orders() == orders
}

test "a request is cancelled even in the instant that it started" {
  var client = Client {}
  _ = client.subscribe(Texts.of(["a", "b"]).switch_map(:ask))
  expect client.orders() == ["start R1 a at 0", "cancel R1 at 0", "start R2 b at 0"]
}

test "a request whose turn to start never comes gets no order" {
  var client = Client {}
  _ = client.subscribe(Texts.merge([Texts.request("a"), Texts.failed(:down), Texts.request("b")]))
  expect client.orders() == ["start R1 a at 0", "cancel R1 at 0"]
}

test "a value that satisfies its stream cancels the request" {
  var client = Client {}
  subscriber = client.subscribe(Texts.request("q").take_first(1))
  expect client.reply(10ms, 1, :next("x")) and not client.reply(10ms, 1, :complete)
  expect client.heard(subscriber) == ["next(x) at 10", "complete at 10"]
  expect client.orders() == ["start R1 q at 0", "cancel R1 at 10"]
}

test "requests that are stopped together are cancelled oldest first, wherever they are" {
  var client = Client {}
  late = Texts.timer(5ms, "e").switch_map(:ask)
  shared = client.network.share(Texts.request("d"))
  nested = Texts.merge([Texts.request("b"), Texts.request("c")])
  subscriber = client.subscribe(Texts.merge([late, shared, Texts.request("a"), nested]))
  client.advance_to(10ms)
  if each(true, false) {
    client.network.unsubscribe(subscriber)
    expect client.orders()[5..] == [1, 2, 3, 4, 5].map(nth => "cancel R{nth} at 10")
  } else {
    // The error stops R2, which is beside it, before it reaches the outer merge.
    expect client.reply(10ms, 3, :error(:down))
    expect client.orders()[5..] == [1, 2, 4, 5].map(nth => "cancel R{nth} at 10")
  }
}

test "two calls at the same time give their cancels in the order of the calls" {
  var client = Client {}
  subscribers = ["a", "b"].map(value => client.subscribe(Texts.request(value)))
  for subscriber in subscribers.reversed() { client.network.unsubscribe(subscriber) }
  expect client.orders()[2..] == ["cancel R2 at 0", "cancel R1 at 0"]
}

test "two timers of the same time give their cancels in the order of the timers" {
  var client = Client {}
  _ = client.subscribe(Texts.timer(5ms, "late").switch_map(:ask).timeout(10ms, :slow))
  _ = client.subscribe(Texts.request("early").timeout(10ms, :slow))
  client.advance_to(10ms)
  expect client.orders()
    == ["start R1 early at 0", "start R2 late at 5", "cancel R2 at 10", "cancel R1 at 10"]
}

test "an order can be printed" {
  start = Order<Text> { at: 300ms, number: 7, action: :start("to") }
  expect "{start}" == "start(to) for request 7 at 300ms"
  expect "{Order { ..start, action: :cancel }}" == "cancel for request 7 at 300ms"
}
