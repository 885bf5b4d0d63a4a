import reactive { ClockWentBack }

import ./helpers/numbers { NumberNetwork, Numbers, at, events, steps }

test "a jump stamps each notification with the time that it was due" {
  var network = NumberNetwork.new()
  network.advance_to(5ms, steps)
  ticks = network.subscribe(Numbers.interval(10ms, 1).scan(0, :sum), steps)
  expect network.next_due() == 15ms

  network.advance_to(35ms, steps)
  expect network.collect(ticks) == [at(15ms, :next(1)), at(25ms, :next(2)), at(35ms, :next(3))]
  expect network.now == 35ms and network.next_due() == 45ms
}

test "a timer goes off at its time, and no sooner" {
  var network = NumberNetwork.new()
  timer = network.subscribe(Numbers.timer(1s, 7), steps)
  network.advance_to(1s - 1us, steps)
  expect network.collect(timer) == []
  network.advance_to(1s, steps)
  expect network.collect(timer) == [at(1s, :next(7)), at(1s, :complete)]
  expect network.next_due() is none
}

test "a pushed value is stamped with the clock's time" {
  var network = NumberNetwork.new()
  input = network.input()
  subscriber = network.subscribe(input.stream(), steps)
  network.advance_to(3s, steps)
  network.push(input, 1, steps)
  expect network.collect(subscriber) == [at(3s, :next(1))]
}

test "the clock can stand still, but can't go back" {
  var network = NumberNetwork.new()
  network.advance_to(2s, steps)
  network.advance_to(2s, steps)
  expect network.advance_to(1s, steps) fails ClockWentBack { now: 2s, requested: 1s }
  expect network.now == 2s
}

test "a step backward says why it failed" {
  var network = NumberNetwork.new(), report = ""
  network.advance_to(2s, steps)
  network.advance_to(1s, steps) catch e { report = "{e}" }
  expect report == "the clock can't go back from 2s to 1s"
}

test "unsubscribing cancels a timer" {
  var network = NumberNetwork.new()
  ticks = network.subscribe(Numbers.interval(1s, 1), steps)
  network.unsubscribe(ticks)
  expect network.next_due() is none
}

test "what's due at once arrives during the call that subscribes" {
  var network = NumberNetwork.new()
  values = network.subscribe(Numbers.of([1, 2]), steps)
  empty = network.subscribe(Numbers.empty(), steps)
  failed = network.subscribe(Numbers.failed(:broken), steps)
  silent = network.subscribe(Numbers.silent(), steps)
  expect events(network.collect(values)) == [:next(1), :next(2), :complete]
  expect events(network.collect(empty)) == [:complete]
  expect events(network.collect(failed)) == [:error(:broken)]
  expect network.collect(silent) == [] and network.is_subscribed(silent)
}

test "a source stops in the middle of a burst when its subscription fails" {
  var network = NumberNetwork.new()
  subscriber = network.subscribe(Numbers.of([1, 9, 2]).map(:at_most(5)), steps)
  expect events(network.collect(subscriber)) == [:next(1), :error(:too_big)]
}

test "a script must be one that a stream could send" {
  expect Numbers.script([at(-1ms, :next(1))]) fails :negative_time(0)
  expect Numbers.script([at(2ms, :next(1)), at(1ms, :next(2))]) fails :out_of_order(1)
  expect Numbers.script([at(1ms, :complete), at(1ms, :next(2))]) fails :after_ending(1)
}

test "a wait that runs past the end of the clock's range never finishes" {
  end_of_time = Duration.from_ms(Int.max_value())
  var network = NumberNetwork.new()
  network.advance_to(end_of_time - 15ms, steps)
  ticks = network.subscribe(Numbers.interval(10ms, 1), steps)
  network.advance_to(end_of_time, steps)
  expect network.collect(ticks) == [at(end_of_time - 5ms, :next(1))]
  expect network.next_due() is none
}

test "a notification prints as its event and its time" {
  expect "{at(1s, :next(7))}" == "next(7) at 1s"
  expect "{at(5ms, :complete)}" == "complete at 5ms"
  expect "{at(2s, :error(:broken))}" == "error(broken) at 2s"
}
