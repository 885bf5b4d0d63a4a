import ./helpers/numbers { Numbers, new_bench, steps }

test "merge interleaves its streams, and completes with the last" {
  var bench = new_bench()
  left = bench.hot(" 1--3|")
  right = bench.hot("-2---4-|")
  bench.check(Numbers.merge([left, right]), "12-3-4-|", steps)
  bench.check(Numbers.merge([]), "|", steps)
}

test "one error ends a merge, and later streams aren't even started" {
  var bench = new_bench()
  ticks = Numbers.interval(10ms, 1)
  bench.check(Numbers.merge([ticks, bench.hot("--#")]), "-1(1#)", steps)
  bench.check(Numbers.merge([Numbers.failed(:broken), ticks.start_with(5)]), "#", steps)
}

test "simultaneous events go to the listener that started first" {
  var bench = new_bench()
  input = bench.hot("(12)")
  bench.check(Numbers.merge([input.map(:plus(5)).map(:plus(1)), input]), "(7182)", steps)
  bench.check(Numbers.merge([bench.cold("-(12)"), bench.cold("-3")]), "-(123)", steps)
}

test "a timer goes off before a value that's pushed at the same time" {
  var bench = new_bench()
  bench.check(Numbers.merge([bench.hot("-1"), bench.cold("-2")]), "-(21)", steps)
}

test "start_with comes before anything that its stream sends at once" {
  new_bench().check(Numbers.of([1, 2]).start_with(0), "(012|)", steps)
}

test "combine_latest waits for every stream, and keeps the last value of one that completes" {
  var bench = new_bench()
  left = bench.hot(" 56--9|")
  right = bench.hot("--12--3-|")
  bench.check(Numbers.combine_latest([left, right], :difference), "--547-6-|", steps)
}

test "one event that reaches combine_latest by two routes arrives twice" {
  var bench = new_bench()
  input = bench.hot("1-3")
  bench.check(Numbers.combine_latest([input, input], :sum), "2-(46)", steps)
}

test "combine_latest completes as soon as it could never send" {
  var bench = new_bench()
  bench.check(Numbers.combine_latest([bench.hot("1-2"), bench.hot("-|")], :sum), "-|", steps)
  bench.check(Numbers.combine_latest([], :sum), "|", steps)
}

test "combine_latest fails when any stream does" {
  var bench = new_bench()
  bench.check(Numbers.combine_latest([bench.hot("1-2"), bench.hot("3#")], :sum), "4#", steps)
}

test "combine_latest fails when its step does" {
  var bench = new_bench()
  bench.check(
    Numbers.combine_latest([bench.hot("1-4-1"), bench.hot("3")], :at_most(5)),
    "4-%",
    steps,
  )
}

test "combine_latest keeps its streams in order, whichever sends first" {
  var bench = new_bench()
  streams = [bench.hot("--9"), bench.hot("-2"), bench.hot("5")]
  bench.check(Numbers.combine_latest(streams, :difference), "--7", steps)
}

test "start_with passes on the rest of its stream, however that ends" {
  var bench = new_bench()
  bench.check(bench.hot("-1|").start_with(0), "01|", steps)
  bench.check(bench.hot("-1#").start_with(0), "01#", steps)
  bench.check(Numbers.failed(:broken).start_with(0), "(0#)", steps)
}
