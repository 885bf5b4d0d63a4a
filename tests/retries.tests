import ./helpers/clients { Client }
import ./helpers/numbers { new_bench, steps }
import ./helpers/texts { Texts }

fn patient_request() -> Texts {
  Texts.request("q").timeout(100ms, :slow).retry([50ms, 200ms])
}

test "a request that's never answered is tried once for each wait, in a jump or in small steps" {
  stride = each(1000, 1)
  var client = Client {}
  subscriber = client.subscribe(patient_request())
  for ms in stride..=1000 by stride { client.advance_to(ms * 1ms) }
  expect client.heard(subscriber) == ["error(slow) at 550"]
  expect client.orders() == [
    "start R1 q at 0",
    "cancel R1 at 100",
    "start R2 q at 150",
    "cancel R2 at 250",
    "start R3 q at 450",
    "cancel R3 at 550",
  ]
}

test "a request is retried after a timeout and after an error, until it completes" {
  var client = Client {}
  subscriber = client.subscribe(patient_request())
  expect client.reply(60ms, 1, :next("a")) and not client.reply(160ms, 1, :next("b"))
  expect client.reply(220ms, 2, :error(:down)) and client.reply(430ms, 3, :complete)
  client.advance_to(1s)
  expect client.heard(subscriber) == ["next(a) at 60", "complete at 430"]
  expect client.orders()
    == ["start R1 q at 0", "cancel R1 at 160", "start R2 q at 210", "start R3 q at 420"]
}

test "a value doesn't refill the waits, and each try has fresh state" {
  var bench = new_bench()
  totals = bench.cold("12#").scan(0, :sum)
  bench.check(totals.retry([10ms, 30ms]), "13-13---13#", steps)
  bench.check(totals.retry([]), "13#", steps)
}

test "a wait of 0s starts again at once, after the cancel" {
  var client = Client {}
  _ = client.subscribe(Texts.request("q").timeout(10ms, :slow).retry([0s, 0s]))
  expect client.reply(10ms, 2, :error(:down))
  expect client.orders()
    == ["start R1 q at 0", "cancel R1 at 10", "start R2 q at 10", "start R3 q at 10"]
}

test "an input that has failed uses up every wait" {
  var bench = new_bench()
  bench.check(bench.hot("1#").retry([0s, 20ms, 0s]), "1--#", steps)
}

test "leaving during a wait calls off the retry" {
  var client = Client {}
  subscriber = client.subscribe(patient_request())
  expect client.reply(10ms, 1, :error(:down)) and client.network.next_due() == 60ms
  client.network.unsubscribe(subscriber)
  client.advance_to(1s)
  expect client.orders() == ["start R1 q at 0"]
}

test "subscribers that retry a failed share at the same time share the new request" {
  wait = each(0, 5)
  var client = Client {}
  retrying = client.network.share(Texts.request("q")).retry([wait * 1ms])
  subscribers = List.filled_by(3, _ => client.subscribe(retrying))
  expect client.reply(10ms, 1, :error(:down)) and client.reply(20ms, 2, :next("x"))
  expect subscribers.all(subscriber => client.heard(subscriber) == ["next(x) at 20"])
  expect client.orders() == ["start R1 q at 0", "start R2 q at {10 + wait}"]
}
