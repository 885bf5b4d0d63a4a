import ./helpers/numbers { NumberNetwork, Numbers, events, new_bench, steps }

test "a shared upstream runs its step once for each event, however many subscribe" {
  subscriber_count = each(1, 2, 50)
  var network = NumberNetwork.new(), step_count = 0
  input = network.input()
  totals = network.share(input.stream().scan(0, :sum))
  subscribers = List.filled_by(subscriber_count, _ => network.subscribe(totals, steps))
  for value in [1, 2, 3] {
    network.push(input, value, (step, values) => {
      step_count += 1
      steps(step, values)
    })
  }

  expect step_count == 3
  for subscriber in subscribers {
    expect events(network.collect(subscriber)) == [:next(1), :next(3), :next(6)]
  }
}

test "a late subscriber joins the run, which outlives the one who started it" {
  var bench = new_bench()
  shared = bench.share(bench.cold("-1-2-3-|"))
  bench.check_all([(shared, "-1-2!"), (shared, "--^2-3-|")], steps)
}

test "a share stops with its last subscriber, and the next one starts it afresh" {
  var bench = new_bench()
  counts = bench.share(Numbers.interval(10ms, 1).scan(0, :sum))
  bench.check_all([(counts, "-1(2!)"), (counts, "-----^12(3!)")], steps)
}

test "everyone hears a share end, and the next subscriber starts it afresh" {
  var bench = new_bench()
  shared = bench.share(bench.cold("-1#"))
  bench.check_all([(shared, "-1#"), (shared, "-^#"), (shared, "---^1#")], steps)
  bench.check_all([(shared.recover(shared), "-1-1#"), (shared, "-1#")], steps)
}

test "switching from a share to the same share starts it afresh, unless someone else listens" {
  (has_company, last_total) = each((false, 4), (true, 7))
  var network = NumberNetwork.new()
  amounts = network.input()
  switches = network.input()
  totals = network.share(amounts.stream().scan(0, :sum))
  if has_company { _ = network.subscribe(totals, steps) }
  subscriber = network.subscribe(switches.stream().switch_map(:pick([totals])), steps)
  for (input, value) in [(switches, 0), (amounts, 1), (amounts, 2), (switches, 0), (amounts, 4)] {
    network.push(input, value, steps)
  }

  expect events(network.collect(subscriber)) == [:next(1), :next(3), :next(last_total)]
}

test "every route to a share hears what it sends at once" {
  var bench = new_bench()
  shared = bench.share(Numbers.of([1, 2]))
  bench.check(Numbers.merge([shared, shared.map(:plus(5))]), "(1627|)", steps)
  bench.check(Numbers.merge([shared, bench.share(shared.map(:plus(5)))]), "(1627|)", steps)
}

test "a share whose only listener leaves at once never starts" {
  var network = NumberNetwork.new()
  shared = network.share(Numbers.interval(1s, 1))
  _ = network.subscribe(Numbers.merge([shared, Numbers.failed(:broken)]), steps)
  expect network.next_due() is none
}

test "a wait ends before a simultaneous event, even one from an older share" {
  var bench = new_bench()
  shared = bench.share(bench.cold("-1-2-|"))
  settled = shared.debounce(20ms)
  bench.check_all([(shared, "-1-2-|"), (settled, "---1-(2|)")], steps)
  bench.check_all([(shared, "-1-2-|"), (bench.share(settled), "---1-(2|)")], steps)
}

test "simultaneous timers go off for subscribers first, and then in shares, newest first" {
  var bench = new_bench()
  shares = List.filled_by(4, index => bench.share(Numbers.timer(10ms, index)))
  bench.check(Numbers.merge(shares + [Numbers.timer(10ms, 9)]), "-(93210|)", steps)

  // It's the same if the older shares are the first to start.
  staggered = List.filled_by(4, index => bench.share(Numbers.timer((4 - index) * 10ms, index)))
  starts = List.filled_by(4, index => Numbers.timer(index * 10ms, index))
  joined = starts.map(start => start.switch_map(:pick(staggered)))
  bench.check(Numbers.merge(joined), "----(3210|)", steps)
}

test "a share hands a value out in its own turn, to whoever is listening by then" {
  var bench = new_bench()
  input = bench.hot("--1-2")
  shared = bench.share(input)
  switching = input.take_first(1).switch_map(:pick([shared]))

  // The share hears the 1 after the switch if it started later, and before it if it started sooner.
  bench.check_all([(switching, "^-1-2"), (shared, "-^1-2")], steps)
  bench.check_all([(switching, "-^--2"), (shared, "^-1-2")], steps)
  bench.check(switching, "----2", steps)
}

test "a share can switch to an older one" {
  var bench = new_bench()
  inner = bench.share(bench.hot("-1-2"))
  outer = bench.share(bench.hot("0-5-").switch_map(:offset(inner)))
  bench.check(outer, "-1-7", steps)
}
