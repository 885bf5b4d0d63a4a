import reactive/benches { Bench, Mismatch, StillRunning }
import reactive/timelines { BadTimeline, Notation }

import ../helpers/numbers { Numbers, Problem, Step, digits, new_bench, steps }

test "a check passes when the stream sends what's drawn, and can be run again" {
  var bench = new_bench()
  numbers = bench.hot("-1-2-(35)-|")
  bench.check(numbers.filter(:is_odd), "-1---(35)-|", steps)
  bench.check(numbers.scan(0, :at_most(6)), "-1-3-(6%)", steps)
}

test "a late subscriber misses the start of a hot timeline, but not of a cold one" {
  var bench = new_bench()
  bench.check(bench.hot("1-2-3|"), "--(^2)-3|", steps)
  bench.check(bench.cold("1-2-3|"), "--(^1)-2-3|", steps)
}

test "a subscriber still gets the events of the frame that it leaves in" {
  var bench = new_bench()
  bench.check(bench.hot("1-2-3|"), "1-(2!)", steps)
  bench.check(bench.cold("1-2-3|"), "1-(2!)", steps)
  bench.check(bench.cold("1-2-3|"), "1!", steps)
}

test "within a frame, hot inputs send in the order that they were made" {
  var bench = new_bench()
  first = bench.hot(" -(12)-7")
  second = bench.hot("5(34)-8")
  third = bench.hot(" --   69")
  bench.check(Numbers.merge([third, second, first]), "5(1234)6(789)", steps)
}

test "within a frame, timers go off, and then subscribers come in the order of their cases" {
  var bench = new_bench()
  ticks = bench.share(bench.cold("-1-2"))
  bench.check_all([(ticks, "-1-2"), (ticks, "-^-2")], steps)

  // Only the one who starts this share hears what it sends at once.
  burst = bench.share(bench.cold("1-2"))
  bench.check_all([(burst, "-(^1)-2"), (burst, "-^-2"), (burst, "-^-2")], steps)

  // One who comes as another leaves keeps it running.
  bench.check_all([(burst, "1!"), (burst, "-^2")], steps)
}

test "every case is compared, however many there are" {
  wrong_case = each(0..12)
  var bench = new_bench(), blamed: Int? = none
  numbers = bench.hot("-1|")
  cases = List.filled_by(12, case => (numbers, if case == wrong_case { "-2|" } else { "-1|" }))
  bench.check_all(cases, steps) catch Mismatch(wrong) { blamed = wrong.case }
  expect blamed == wrong_case
}

test "any difference in a value, a time, an order or an ending is a mismatch" {
  wrong = each("-1(23)", "-1(23)#", "-1(32)|", "1-(23)|", "-4(23)|", "-1(23)-|", "-1(233)|", "")
  var bench = new_bench()
  expect bench.check(bench.hot("-1(23)|"), wrong, steps) fails Mismatch { .. }
}

test "what's sent long after the timelines end is still noticed" {
  expect new_bench().check(Numbers.timer(1h, 1), "--", steps) fails Mismatch {
    case: 0,
    expected: "",
    actual: "[360000](1|)",
    difference: "expected nothing more, but got next(1) at 3600s",
  }
}

test "a mismatch is exact, even where its sketches can't be" {
  expect new_bench().check(Numbers.timer(25ms, 1), "--(1|)", steps) fails Mismatch {
    actual: "--(1|)",
    difference: "expected next(1) at 20ms, but got next(1) at 25ms",
    ..,
  }
}

test "a mismatch names its case, and lines the sketches up" {
  var bench = new_bench()
  numbers = bench.hot("-1-2-|")
  var report = ""
  bench.check_all([(numbers, "-1!"), (numbers, "--^3-|")], steps) catch e { report = "{e}" }
  expect report == """
    case 1: expected next(3) at 30ms, but got next(2) at 30ms
      expected: --^3-|
      actual:   --^2-|
    """
}

test "an endless stream has to be unsubscribed from" {
  bench = Bench<Int, Problem, Step>.new(digits(), overtime: 50)
  ticks = Numbers.interval(10ms, 2)
  bench.check(ticks, "-22(2!)", steps)
  expect bench.check(ticks, "-2", steps) fails Mismatch { actual: "-22222222222…", .. }
  expect bench.check(ticks.filter(:is_odd), "", steps) fails StillRunning { overtime: 50 }
}

test "a check that runs out of overtime says what to do" {
  bench = Bench<Int, Problem, Step>.new(digits(), overtime: 5)
  var report = ""
  bench.check(Numbers.interval(10ms, 2).filter(:is_odd), "", steps) catch e { report = "{e}" }
  expect report
    == "timers were still running after 5 more had gone off: "
      + "end the timeline with !, or give the bench more overtime"
}

test "a sketch that's cut short doesn't draw the frames after the cut as empty" {
  expect new_bench().check(Numbers.interval(10ms, 2), "[20]!", steps) fails Mismatch {
    actual: "-2222222222…",
    ..,
  }
}

test "overtime only counts from the last thing that's drawn" {
  bench = Bench<Int, Problem, Step>.new(digits(), overtime: 0)
  bench.check(bench.cold("-1-2-|"), "-1-2-|", steps)
}

test "overtime counts from the last thing that any case draws" {
  bench = Bench<Int, Problem, Step>.new(digits(), overtime: 0)
  cases: List<(Numbers, Str)> = [(bench.cold("-1"), "-1"), (bench.cold("---2"), "---2")]
  bench.check_all(cases, steps)
  bench.check_all(cases.reversed(), steps)
}

test "a check advances the clock just as often as its overtime allows" {
  bench = Bench<Int, Problem, Step>.new(digits(), overtime: 3)
  expect bench.check(bench.cold("-222").filter(:is_odd), "", steps) succeeds
  expect bench.check(bench.cold("-2222").filter(:is_odd), "", steps) fails StillRunning { .. }
}

test "a ! doesn't hide an ending that came before it, or in its frame" {
  input = each("1|", "1#", "1-|", "1-#")
  var bench = new_bench()
  expect bench.check(bench.hot(input), "1-!", steps) fails Mismatch { .. }
}

test "a frame can be as short as the clock can count" {
  var bench = Bench<Int, Problem, Step>.new(Notation.new(1us, [('a', 1), ('b', 2)]))
  merged = Numbers.merge([bench.hot("---a-a"), bench.hot("b-b-b")])
  expect bench.check_all([(merged, "b-b(a!)"), (merged, "-^baba")], steps) succeeds
}

test "a timeline that can't be read fails the test" {
  var bench = new_bench()
  expect bench.hot("-^1") fails BadTimeline { column: 2, flaw: :not_a_source, .. }
  expect bench.cold("1!") fails BadTimeline { column: 2, flaw: :not_a_source, .. }
  expect bench.check(Numbers.silent(), "x", steps) fails BadTimeline { flaw: :unknown_symbol, .. }
}
