// Streams that loop with no wait. test/loops.stet times long ones, and core/engine.tests checks
// that a loop keeps nothing of the rounds that are over.

import ./helpers/numbers { NumberNetwork, Numbers, at, countdown, new_bench, steps }

test "a loop with no wait runs to its end before the next stream of a merge starts" {
  merged = Numbers.merge([countdown(3), Numbers.of([9]), countdown(2)])
  expect new_bench().check(merged, "(321921|)", steps) succeeds
}

test "every route to a shared loop hears its rounds, and then the fallback for its error" {
  var bench = new_bench()
  shared = bench.share(countdown(3, Numbers.failed(:broken)).recover(Numbers.of([9])))
  expect bench.check(Numbers.merge([shared, shared.delay(10ms)]), "(3219)(3219|)", steps) succeeds
}

test "a loop runs no more rounds than are taken" {
  var network = NumberNetwork.new(), step_count = 0
  subscriber = network.subscribe(countdown(200_000).take_first(3), (step, values) => {
    step_count += 1
    steps(step, values)
  })

  expect network.collect(subscriber)
    == [at(0s, :next(200_000)), at(0s, :next(199_999)), at(0s, :next(199_998)), at(0s, :complete)]
  expect step_count == 2 and network.next_due() is none
}
