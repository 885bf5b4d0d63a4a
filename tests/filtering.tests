import ./helpers/numbers { Numbers, new_bench, steps }

test "filter_changes compares with the last value sent, so it notices a slow drift" {
  var bench = new_bench()
  bench.check(bench.hot("1122-1|").filter_changes(:differs_by(1)), "1-2--1|", steps)
  bench.check(bench.hot("123456|").filter_changes(:differs_by(2)), "1-3-5-|", steps)
}

test "take_first completes with its last value, and stops its upstream" {
  var bench = new_bench()
  bench.check(Numbers.interval(10ms, 1).take_first(3), "-11(1|)", steps)
  bench.check(Numbers.of([1, 2, 3]).take_first(2), "(12|)", steps)
  bench.check(bench.hot("1-|").take_first(2), "1-|", steps)
  bench.check(bench.hot("1-|").take_first(0), "|", steps)
}

test "a filter's step can fail the stream" {
  var bench = new_bench()
  bench.check(bench.hot("-91").filter(:at_most(5)), "-%", steps)
  bench.check(bench.hot("191").filter_changes(:at_most(5)), "1%", steps)
}
