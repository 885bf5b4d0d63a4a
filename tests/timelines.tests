import reactive/timelines { BadSymbol, BadTimeline, Flaw, Notation, Timeline }

import ./helpers/numbers { NumberEvent, Problem, at, digits }

test "each symbol, dash or group takes one frame, and a space takes none" {
  timeline = digits().read("-1 (2 3)[100]4#")
  expect timeline.subscribes is none and timeline.unsubscribes is none
  expect timeline.notifications == [
    at(10ms, :next(1)),
    at(20ms, :next(2)),
    at(20ms, :next(3)),
    at(1030ms, :next(4)),
    at(1040ms, :error(:broken)),
  ]
}

test "a timeline can say when its subscriber comes and goes" {
  expect digits().read("-(^1)-!")
    == Timeline { subscribes: 10ms, notifications: [at(10ms, :next(1))], unsubscribes: 30ms }
}

test "a symbol can be any character that's free" {
  weather = Notation<Text, Text>.new(1s, [('☂', "rain")])
  expect weather.read("-☂").notifications[0].event == :next("rain")
  expect weather.read("☂☂x") fails BadTimeline { column: 3, .. }
  expect Notation<Int, Int>.new(1s, [('-', 1)]) fails BadSymbol { symbol: '-' }
  expect Notation<Int, Int>.new(1s, [('a', 1)], [('a', 2)]) fails BadSymbol { symbol: 'a' }
}

test "a legend can't take any of the notation's own symbols" {
  symbol = each('-', '[', ']', '(', ')', '|', '^', '!', ' ', '?')
  expect Notation<Int, Int>.new(1s, [(symbol, 1)]) fails BadSymbol { .. }
  expect Notation<Int, Int>.new(1s, [], [(symbol, 1)]) fails BadSymbol { .. }
}

test "a gap in brackets is the same as that many dashes" {
  frames = each(0, 1, 9, 10, 101)
  dashes = "-".repeat(frames)
  expect digits().read("1[{frames}]2") == digits().read("1{dashes}2")
}

fn flaw_in(text: Str) -> (Int, Flaw)? {
  _ = digits().read(text) catch BadTimeline(bad) { return (bad.column, bad.flaw) }
  none
}

test flaw_in {
  ""                       => none
  "1|--"                   => none
  "-x"                     => (2, :unknown_symbol)
  "(1x)"                   => (3, :unknown_symbol)
  "-[12"                   => (2, :bad_gap)
  "[]"                     => (1, :bad_gap)
  "[-1]"                   => (1, :bad_gap)
  "1]"                     => (2, :bad_gap)
  "-(12"                   => (2, :bad_group)
  "( )"                    => (1, :bad_group)
  "(1-2)"                  => (1, :bad_group)
  "((1))"                  => (1, :bad_group)
  "1)"                     => (2, :bad_group)
  "|1"                     => (2, :after_ending)
  "(#|)"                   => (3, :after_ending)
  "!-1"                    => (3, :after_ending)
  "1^"                     => (2, :late_subscribe)
  "^^"                     => (2, :late_subscribe)
  "[999999999999999]1"     => (18, :too_long)
  "[9223372036854775807]-" => (22, :too_long)
  "[92233720368547758070]" => (1, :bad_gap)
}

test "an error says where the flaw is" {
  bad = BadTimeline { timeline: "-x", column: 2, flaw: :unknown_symbol }
  expect "{bad}" == `column 2 of "-x": this symbol isn't in the legend`
}

test "a sketch groups events, shortens long gaps and marks unknown values" {
  notation = digits()
  expect notation.sketch(notation.read("-^ (12)---3[21]!")) == "-^(12)---3[21]!"
  expect notation.sketch(Timeline { notifications: [at(25ms, :next(77))] }) == "--?"
}

type Digit = Int where 0 <= it <= 9

test "a sketch reads back the same" (values: List<(u8, Digit)>, completes: Bool) {
  var timeline = Timeline<Int, Problem> {}, time = 0s
  for (gap, digit) in values {
    time += Int(gap) * 10ms
    timeline.notifications.push(at(time, :next(digit)))
  }

  timeline.notifications.push(at(time, if completes { :complete } else { :error(:too_big) }))
  expect digits().read(digits().sketch(timeline)) == timeline
}
