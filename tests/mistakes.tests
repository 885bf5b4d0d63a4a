// A caller's mistake has to panic, where carrying on would send something wrong or never return.

import reactive { Answer }
import runtime
import sim
import tasks

import ./helpers/numbers { NumberNetwork, Numbers, Problem, Step, steps }

// The message that it panics with, or none if it returns.
fn panic_from(mistake: fn()) -> Text? {
  sim.allow_panics(1)
  tasks.isolated(() => mistake()) catch _ { return runtime.last_stop()?.message }
  none
}

fn panic_from_answer(stream: Numbers, answer: Answer<Int, Problem, Step>) -> Text? {
  panic_from(() => {
    var network = NumberNetwork.new()
    _ = network.subscribe(stream, (_, _) => answer)
  })
}

test "the wrong kind of answer panics, and says which kind was needed" {
  message = panic_from(() => {
    var network = NumberNetwork.new()
    input = network.input()
    _ = network.subscribe(input.stream().filter(:plus(1)), steps)
    network.push(input, 1, steps)
  })

  expect message == "a step for filter or filter_changes must answer :keep or :error"
}

test "a map, a scan and a combination refuse any other step's answer" {
  two = Numbers.of([1, 2])
  stream =
    each(two.map(:improvised), two.scan(0, :improvised), Numbers.combine_latest([two], :improvised))
  expect panic_from_answer(stream, each(Answer<Int, Problem, Step>.keep(true), :stream(two)))
    == "a step for map, scan or combine_latest must answer :value or :error"
}

test "both filters refuse any other step's answer" {
  two = Numbers.of([1, 2])
  stream = each(two.filter(:improvised), two.filter_changes(:improvised))
  expect panic_from_answer(stream, each(Answer<Int, Problem, Step>.value(1), :stream(two)))
    == "a step for filter or filter_changes must answer :keep or :error"
}

test "a switch refuses any other step's answer" {
  stream = Numbers.of([1]).switch_map(:improvised)
  expect panic_from_answer(stream, each(Answer<Int, Problem, Step>.value(1), :keep(true)))
    == "a step for switch_map must answer :stream or :error"
}

test "a queueing map refuses any other step's answer" {
  stream = Numbers.of([1]).queue_map(:improvised, 1)
  expect panic_from_answer(stream, each(Answer<Int, Problem, Step>.value(1), :keep(true)))
    == "a step for queue_map must answer :stream or :error"
}

test "a share can't feed itself" {
  message = panic_from(() => {
    var network = NumberNetwork.new()
    shared = network.share(Numbers.of([1]).switch_map(:improvised))
    _ = network.subscribe(shared, (_, _) => :stream(shared))
  })

  expect message == "a shared stream can only switch to shared streams that were made before it"
}

test "a share's queueing map can't start that share, or a newer one" {
  is_itself = each(true, false)
  message = panic_from(() => {
    var network = NumberNetwork.new()
    older = network.share(Numbers.of([1]).queue_map(:improvised, 2))
    newer = network.share(Numbers.silent())
    _ = network.subscribe(older, (_, _) => :stream(if is_itself { older } else { newer }))
  })

  expect message == "a shared stream can only switch to shared streams that were made before it"
}

test "a share can't switch to a newer one, even by way of an operator" {
  is_direct = each(true, false)
  message = panic_from(() => {
    var network = NumberNetwork.new()
    older = network.share(Numbers.of([1]).switch_map(:improvised))
    newer = network.share(Numbers.silent())
    _ = network.subscribe(older, (_, _) => :stream(if is_direct { newer } else { newer.delay(1s) }))
  })

  expect message == "a shared stream can only switch to shared streams that were made before it"
}

test "a negative wait or count, or an interval of no time, is refused" {
  (negative, zero, count) = each((-1us, 0s, -1), (-1h, -1us, -9))
  silent = Numbers.silent()
  expect panic_from(() => { _ = Numbers.timer(negative, 1) }) is not none
  expect panic_from(() => { _ = silent.debounce(negative) }) is not none
  expect panic_from(() => { _ = silent.throttle(negative) }) is not none
  expect panic_from(() => { _ = silent.delay(negative) }) is not none
  expect panic_from(() => { _ = Numbers.interval(zero, 1) }) is not none
  expect panic_from(() => { _ = silent.take_first(count) }) is not none
}

test "a timeout of no time or less is refused" {
  wait = each(0s, -1us, -1h)
  expect panic_from(() => { _ = Numbers.silent().timeout(wait, :broken) }) is not none
}

test "a retry refuses a negative wait, even one that it might never use" {
  waits = [1s, 0s, each(-1us, -1h)]
  expect panic_from(() => { _ = Numbers.silent().retry(waits) }) is not none
}

test "a queueing map refuses a limit below 1" {
  limit = each(0, -1)
  expect panic_from(() => { _ = Numbers.silent().queue_map(:ask, limit) }) is not none
}
