// Tests streams against timelines. Draw the inputs, build a stream from them, and draw what it
// should send:
//
//     var bench = Bench<Int, Problem, Step>.new(notation)
//     numbers = bench.hot("-1-2-3-|")
//     bench.check(numbers.filter(:is_odd), "-1---3-|", steps)
//
// Within a frame, timers go off first. Then subscribers subscribe, hot inputs send in the order
// that they were made, and subscribers unsubscribe.

pub module

import ./reactive { Event, Input, Network, Notification, Steps, Stream, Subscriber }
import ./timelines { BadTimeline, Notation, Timeline }

// A report draws at most this many more notifications than were expected.
const surplus_to_draw = 10

pub type Bench<V: Owned + Copy + Equal + Shown, E: Owned + Copy + Equal + Shown, Tag: Owned + Copy> {
  notation: Notation<V, E>,
  overtime: Size,
  network: Network<V, E, Tag>,
  feeds: List<Cue<V, E, Tag>>,
}

data Cue<V: Owned + Copy, E: Owned + Copy, Tag: Owned + Copy> { at: Duration, act: Act<V, E, Tag> }

// A number is the position of a subscriber's case.
type Act<V: Owned + Copy, E: Owned + Copy, Tag: Owned + Copy> =
  | subscribe(Size)
  | feed(Input<V, E, Tag>, Event<V, E>)
  | unsubscribe(Size)

// A subscriber didn't get what was drawn. `case` is its position in `check_all`'s list, `expected`
// and `actual` are sketches, and `difference` says exactly where they first part.
pub data Mismatch { case: Size, expected: Text, actual: Text, difference: Text }

Mismatch is Shown {
  fn text(self) -> Text {
    "case {@case}: {@difference}\n  expected: {@expected}\n  actual:   {@actual}"
  }
}

// Everything matched so far, but timers were still going off, so more might have been sent.
pub data StillRunning { overtime: Size }

StillRunning is Shown {
  fn text(self) -> Text {
    "timers were still running after {@overtime} more had gone off: "
      + "end the timeline with !, or give the bench more overtime"
  }
}

// A check goes on past the end of its timelines until no timer is left, so that nothing is sent
// unseen. `overtime` is how many times it may advance the clock for that.
pub fn Bench.new(take notation: Notation<V, E>, overtime: Size = 10_000) -> Bench<V, E, Tag> {
  Bench { notation, overtime, network: Network.new(), feeds: [] }
}

// An input whose timeline starts when the check does, whether or not anyone has subscribed.
pub fn Bench.hot(edit self, timeline: Str) -> Stream<V, E, Tag> fails BadTimeline {
  notifications = @notation.read_source(timeline)
  input = @network.input()
  for Notification { at, event } in notifications {
    @feeds.push(Cue { at, act: :feed(input, event) })
  }

  input.stream()
}

// A stream whose timeline starts afresh each time that it's subscribed to.
pub fn Bench.cold(self, timeline: Str) -> Stream<V, E, Tag> fails BadTimeline {
  notifications = @notation.read_source(timeline)
  Stream.script(notifications) catch _ { panic("a timeline is always a valid script") }
}

// As `Network.share`, for the network that checks run in.
pub fn Bench.share(edit self, upstream: Stream<V, E, Tag>) -> Stream<V, E, Tag> {
  @network.share(upstream)
}

// Fails unless the stream sends just what's drawn. The subscriber comes at the ^, or else in the
// first frame, and leaves at the !, if there is one. Each check starts from time zero.
pub fn Bench.check(self, stream: Stream<V, E, Tag>, expected: Str, steps: Steps<V, E, Tag>)
    fails BadTimeline | Mismatch | StillRunning {
  claim succeeds == @goes_as_drawn([(stream, expected)], steps)

  @check_all([(stream, expected)], steps)
}

// Like `check`, with a subscriber for each case, all in one run.
pub fn Bench.check_all(self, cases: [(Stream<V, E, Tag>, Str)], steps: Steps<V, E, Tag>)
    fails BadTimeline | Mismatch | StillRunning {
  claim succeeds == @goes_as_drawn(cases, steps)

  expected = @read_all(cases)
  outcome = @play(cases, expected, steps)
  for case, timeline in expected { @compare(case, timeline, outcome.received[case]) }
  if outcome.is_still_running { fail StillRunning { overtime: @overtime } }
}

// Whether every case can be read, its subscriber gets just what's drawn, and no timer is left.
spec fn Bench.goes_as_drawn(
  self,
  cases: [(Stream<V, E, Tag>, Str)],
  steps: Steps<V, E, Tag>,
) -> Bool {
  expected = @read_all(cases) catch _ { return false }
  outcome = @play(cases, expected, steps)
  not outcome.is_still_running
    and every case in 0..cases.size { outcome.received[case] == expected[case].notifications }
}

fn Bench.read_all(self, cases: [(Stream<V, E, Tag>, Str)]) -> List<Timeline<V, E>>
    fails BadTimeline {
  claim if succeeds {
    result.size == cases.size
      and every case in 0..cases.size { result[case] == @notation.read(cases[case].1) }
  }

  cases.map(case => @notation.read(case.1))
}

// What each case's subscriber got, and whether a timer was left.
data Outcome<V, E> { received: List<List<Notification<V, E>>>, is_still_running: Bool }

fn Bench.play(
  self,
  cases: [(Stream<V, E, Tag>, Str)],
  expected: [Timeline<V, E>],
  steps: Steps<V, E, Tag>,
) -> Outcome<V, E> {
  claim result.received.size == cases.size

  var network = copy @network, subscribers = Map<Size, Subscriber>()
  var received = List.filled(cases.size, List<Notification<V, E>>())
  for cue in @cues_for(expected) {
    advance(edit network, cue.at, steps)
    match cue.act {
      :subscribe(case) => subscribers[case] = network.subscribe(cases[case].0, steps)
      :feed(input, event) => {
        network.push_event(input, event, steps) catch _ { panic("a timeline only ends once") }
      }
      :unsubscribe(case) => received[case] = network.unsubscribe(subscribers[case])
    }
  }

  last_expected = expected.filter_map(timeline => timeline.notifications.last()?.at).max()
  if last_expected is some(time) and time > network.now { advance(edit network, time, steps) }
  for _ in 0..@overtime { advance(edit network, network.next_due() else break, steps) }

  for case in 0..cases.size { received[case].append(network.collect(subscribers[case])) }
  Outcome { received, is_still_running: network.next_due() is not none }
}

fn Bench.cues_for(self, expected: [Timeline<V, E>]) -> List<Cue<V, E, Tag>> {
  var cues = List<Cue<V, E, Tag>>()
  for case, timeline in expected {
    cues.push(Cue { at: timeline.subscribes else 0s, act: :subscribe(case) })
  }

  cues.extend(@feeds)
  for case, timeline in expected {
    if timeline.unsubscribes is some(at) { cues.push(Cue { at, act: :unsubscribe(case) }) }
  }

  cues.sort_by(cue => cue.at)  // This is stable, so it keeps the order above within a frame.
  cues
}

fn advance<V: Owned + Copy, E: Owned + Copy, Tag: Owned + Copy>(
  edit network: Network<V, E, Tag>,
  time: Duration,
  steps: Steps<V, E, Tag>,
) {
  network.advance_to(time, steps) catch _ { panic("a check only moves the clock forward") }
}

fn Bench.compare(self, case: Size, expected: Timeline<V, E>, actual: [Notification<V, E>])
    fails Mismatch {
  claim succeeds == (actual == expected.notifications)

  wanted = expected.notifications
  if actual == wanted { return }

  var index = 0
  while index < min(wanted.size, actual.size) and wanted[index] == actual[index] { index += 1 }

  // A sketch that's cut short leaves out the !, or the frames before that would look empty.
  drawn = actual.first_items(wanted.size + surplus_to_draw)
  is_cut = drawn.size < actual.size
  unsubscribes = if is_cut { none } else { expected.unsubscribes }
  sketch = @notation.sketch(Timeline { ..expected, notifications: drawn, unsubscribes })
  fail Mismatch {
    case,
    expected: @notation.sketch(expected),
    actual: if is_cut { "{sketch}…" } else { sketch },
    difference: "expected {describe(wanted, index)}, but got {describe(actual, index)}",
  }
}

fn describe<V: Shown, E: Shown>(notifications: [Notification<V, E>], index: Int) -> Text {
  notification = notifications.get(index) else return "nothing more"
  "{notification}"
}
