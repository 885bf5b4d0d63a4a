import random
import reactive { Event }

import ./helpers/clients { Client }
import ./helpers/numbers { NumberNetwork, Numbers, new_bench, steps }
import ./helpers/texts { Problem, Texts }

fn four_saves() -> Texts { Texts.of(["a", "b", "c", "d"]).queue_map(:ask, 2) }

test "each completion starts the next value, and the last one completes the map" {
  var client = Client {}
  subscriber = client.subscribe(four_saves())
  expect client.reply(10ms, 2, :complete)
  expect client.reply(20ms, 1, :next("A")) and client.reply(20ms, 1, :complete)
  expect client.reply(30ms, 3, :complete) and client.reply(40ms, 4, :complete)
  expect client.heard(subscriber) == ["next(A) at 20", "complete at 40"]
  expect client.orders()
    == ["start R1 a at 0", "start R2 b at 0", "start R3 c at 10", "start R4 d at 20"]
}

test "an error stops the rest, and no step runs for what waits" {
  var client = Client {}
  subscriber = client.subscribe(four_saves())
  expect client.reply(10ms, 2, :complete)
  client.advance_to(20ms)
  expect client.network.reply_event(client.numbers[0], :error(:down), (_, _) => panic("a step ran"))
  expect client.heard(subscriber) == ["error(down) at 20"]
  expect client.orders()
    == ["start R1 a at 0", "start R2 b at 0", "start R3 c at 10", "cancel R3 at 20"]
}

test "a stream that's retried keeps its place, and its last error cancels the rest" {
  var client = Client {}
  subscriber = client.subscribe(Texts.of(["1", "2", "3", "4"]).queue_map(:ask_twice, 3))
  expect client.reply(10ms, 1, :complete) and client.reply(20ms, 3, :error(:down))
  expect client.reply(30ms, 5, :next("30")) and client.reply(40ms, 2, :next("20"))
  expect client.reply(50ms, 5, :error(:down))
  expect client.heard(subscriber) == ["next(30) at 30", "next(20) at 40", "error(down) at 50"]
  expect client.orders() == [
    "start R1 1 at 0",
    "start R2 2 at 0",
    "start R3 3 at 0",
    "start R4 4 at 10",
    "start R5 3 at 20",
    "cancel R2 at 50",
    "cancel R4 at 50",
  ]
}

test "unsubscribing cancels what runs, oldest first" {
  (completed, other) = each((2, 1), (1, 2))
  var client = Client {}
  subscriber = client.subscribe(four_saves())
  expect client.reply(10ms, completed, :complete)
  client.advance_to(20ms)
  client.network.unsubscribe(subscriber)
  expect client.orders()[2..] == ["start R3 c at 10", "cancel R{other} at 20", "cancel R3 at 20"]
}

test "it completes when its upstream has, and nothing runs or waits" {
  var bench = new_bench()
  reply = bench.cold("-0|")
  bench.check(bench.hot("(123|)").queue_map(:offset(reply), 1), "-1-2-3|", steps)
  bench.check(bench.hot("(123|)").queue_map(:offset(reply), 2), "-(12)-3|", steps)
  bench.check(bench.hot("1---|").queue_map(:offset(reply), 2), "-1--|", steps)
  bench.check(bench.hot("-|").queue_map(:offset(reply), 2), "-|", steps)
  bench.check(Numbers.of([1, 5]).queue_map(:offset(Numbers.of([0, 1])), 1), "(1256|)", steps)
}

test "an error in the outer stream, an inner stream or the step ends it" {
  var bench = new_bench()
  bench.check(bench.hot("(12)#").queue_map(:offset(bench.cold("0-0|")), 1), "1#", steps)
  bench.check(bench.hot("(123)").queue_map(:offset(bench.cold("0#")), 2), "(12)#", steps)
  bench.check(bench.hot("-9").queue_map(:at_most(5), 1), "-%", steps)

  // A value that waits only fails when its turn comes.
  reply = bench.cold("0-|")
  expect bench.check(bench.hot("(193)").queue_map(:improvised, 1), "0-%", (_, values) => {
    if values[0] == 9 { :error(:too_big) } else { :stream(reply) }
  }) succeeds
}

test "an inner stream can be a share, which its successor starts afresh" {
  var bench = new_bench()
  inner = bench.share(bench.cold("-0|"))
  bench.check(bench.share(Numbers.of([1, 2, 3]).queue_map(:offset(inner), 2)), "-(12)-3|", steps)
}

test "it keeps to its limit and its order, and leaves no room unused" (seed: u64) {
  var rng = random.new(seed), network = NumberNetwork.new()
  var pushed = 0, started = 0, open = List<Int>()
  limit = rng.between(1, 8)
  input = network.input()
  _ = network.subscribe(input.stream().queue_map(:ask, limit), steps)
  for _ in 0..200 {
    if open.is_empty() or rng.below(2) == 0 {
      network.push(input, pushed, steps)
      pushed += 1
    } else {
      number = open.swap_remove(rng.below(open.size))
      expect network.reply_event(number, :complete, steps)
    }

    for order in network.collect_orders() {
      expect order.action == :start(started)
      open.push(order.number)
      started += 1
    }

    expect open.size <= limit and (open.size == limit or started == pushed)
  }
}
