import ./helpers/numbers { NumberNetwork, Numbers, new_bench, steps }

test "switch_map abandons the old inner stream" {
  var bench = new_bench()
  reply = bench.cold("-0-1|")
  bench.check(bench.hot("2-4----6|").switch_map(:offset(reply)), "-2-4-5--6-7|", steps)
}

test "an abandoned inner stream is never heard, whatever kind it is" {
  var bench = new_bench()
  input = bench.hot("-1-2-3#")
  shared = bench.share(input)
  inners = [input, bench.cold("-1-2-3#"), shared, bench.share(shared), Numbers.merge([shared])]
  inner = inners[each(0..inners.size)]
  switching = bench.hot("0-1").switch_map(:pick([inner, Numbers.silent()]))
  bench.check(switching, "-1", steps)

  // Nor is it when another subscriber keeps it running.
  bench.check_all([(switching, "-1"), (inner, "-1-2-3#")], steps)
}

test "switching away from a share stops it, unless someone else is listening" {
  var bench = new_bench()
  counts = bench.share(Numbers.interval(10ms, 1).scan(0, :sum))
  switching = bench.hot("0-1-0").switch_map(:pick([counts, Numbers.silent()]))
  bench.check(switching, "-12--1(2!)", steps)
  bench.check_all([(switching, "-12--5(6!)"), (counts, "-12345(6!)")], steps)
}

test "it completes when both the outer and the last inner stream have" {
  var bench = new_bench()
  reply = bench.cold("-0|")
  bench.check(bench.hot("1----|").switch_map(:offset(reply)), "-1---|", steps)
  bench.check(bench.hot("(1|)").switch_map(:offset(reply)), "-1|", steps)
  bench.check(bench.hot("-|").switch_map(:offset(reply)), "-|", steps)
}

test "an error in the outer stream, the inner stream or the step ends it" {
  var bench = new_bench()
  bench.check(bench.hot("1#").switch_map(:offset(bench.cold("0-0"))), "1#", steps)
  bench.check(bench.hot("1-2").switch_map(:offset(bench.cold("0#"))), "1#", steps)
  bench.check(bench.hot("-9").switch_map(:at_most(5)), "-%", steps)
}

test "an abandoned inner stream's error is never heard" {
  var bench = new_bench()
  bench.check(bench.hot("1-2").switch_map(:offset(bench.cold("0--#"))), "1-2--#", steps)
}

test "an inner stream sends all that it has at once before the next outer value is looked at" {
  new_bench().check(Numbers.of([1, 5]).switch_map(:offset(Numbers.of([0, 1]))), "(1256|)", steps)
}

test "neither the old nor the new inner stream hears the event that causes the switch" {
  var bench = new_bench()
  input = bench.hot("1-2-3-4")
  bench.check(input.filter(:is_odd).switch_map(:offset(input)), "--3---7", steps)
}

test "a program can tell when an inner stream's input has been abandoned" {
  var network = NumberNetwork.new()
  queries = network.input()
  replies = network.input()
  _ = network.subscribe(queries.stream().switch_map(:improvised), steps)
  network.push(queries, 1, (_, _) => :stream(replies.stream()))
  expect network.is_observed(replies)
  network.push(queries, 2, (_, _) => :stream(Numbers.empty()))
  expect not network.is_observed(replies)
}

test "recover follows its fallback after an error, but only once" {
  var bench = new_bench()
  bench.check(bench.hot("1#").recover(bench.cold("2-3|")), "12-3|", steps)
  bench.check(bench.hot("1#").recover(bench.cold("2%")), "12%", steps)
  bench.check(bench.hot("1|").recover(bench.cold("2")), "1|", steps)
}

test "an inner stream that recovers doesn't end the switch" {
  var bench = new_bench()
  reply = bench.cold("-#").recover(Numbers.of([0]))
  bench.check(bench.hot("1--2--|").switch_map(:offset(reply)), "-1--2-|", steps)
}
