import ./helpers/clients { Client }
import ./helpers/numbers { NumberNetwork, Numbers, new_bench, steps }
import ./helpers/texts { Texts }

test "a timeout counts from its start, and then from each value" {
  var bench = new_bench()
  bench.check(Numbers.silent().timeout(30ms, :too_big), "--^--%", steps)
  bench.check(bench.hot("--1-2-3------4").timeout(30ms, :too_big), "--1-2-3--%", steps)
}

test "an ending that comes in time goes through, and ends the wait" {
  ended = each("-1-|", "-1-#", "|")
  var bench = new_bench()
  bench.check(bench.hot(ended).timeout(30ms, :too_big), ended, steps)
}

test "an event that comes just as the wait ends is too late, wherever it comes from" {
  var bench = new_bench()
  timeline = each("-1--2", "-1--|", "-1--#")
  cold = bench.cold(timeline)
  upstreams = [bench.hot(timeline), cold, bench.share(cold), Numbers.merge([cold])]
  limited = upstreams[each(0..upstreams.size)].timeout(30ms, :too_big)
  bench.check(limited, "-1--%", steps)
  bench.check(bench.share(limited), "-1--%", steps)
}

test "a timeout cancels its request, whose reply at that time is too late" {
  var client = Client {}
  subscriber = client.subscribe(Texts.request("q").timeout(100ms, :slow))
  expect client.reply(100ms - 1us, 1, :next("a")) and not client.reply(200ms - 1us, 1, :next("b"))
  expect client.heard(subscriber) == ["next(a) at 99", "error(slow) at 199"]
  expect client.orders() == ["start R1 q at 0", "cancel R1 at 199"]
}

test "a timeout that would end past the clock's range never does" {
  var network = NumberNetwork.new()
  network.advance_to(1s, steps)
  longest = Duration.from_ms(Int.max_value())
  subscriber = network.subscribe(Numbers.silent().timeout(longest, :broken), steps)
  network.advance_to(longest, steps)
  expect network.is_subscribed(subscriber) and network.next_due() is none
}
