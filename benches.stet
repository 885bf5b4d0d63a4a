// Tests streams against timelines. Draw the inputs, build a stream from them, and draw what it
// should send:
//
//     var bench = Bench<Int, Problem, Step>.new(notation)
//     numbers = bench.hot("-1-2-3-|")
//     bench.check(numbers.filter(:is_odd), "-1---3-|", steps)
//
// Within a frame, timers go off first. Then subscribers subscribe, hot inputs send in the order
// that they were made, requests get their replies, oldest first, and subscribers unsubscribe.

pub module

import ./core/playbacks { Cue, Outcome, Playback, SeenRequest, has_surplus, most_to_draw }
import ./reactive { Network, Notification, Steps, Stream }
import ./timelines { BadTimeline, Notation, Timeline }

pub type Bench<V: Owned + Copy + Equal + Shown, E: Owned + Copy + Equal + Shown, Tag: Owned + Copy> {
  notation: Notation<V, E>,
  overtime: Size,
  network: Network<V, E, Tag>,
  feeds: List<Cue<V, E, Tag>>,
}

// A subscriber didn't get what was drawn. `case` is its position in `check_all`'s list, `expected`
// and `actual` are sketches, and `difference` says exactly where they first part.
pub data Mismatch { case: Size, expected: Text, actual: Text, difference: Text }

Mismatch is Shown {
  fn text(self) -> Text {
    "case {@case}: {@difference}\n  expected: {@expected}\n  actual:   {@actual}"
  }
}

// A request was missing, extra or not as listed. `request` is its position in the order that they
// start, from 0, and `difference` says what was wrong.
pub data WrongRequest { request: Size, difference: Text }

WrongRequest is Shown {
  fn text(self) -> Text { "request {@request}: {@difference}" }
}

// Everything matched so far, but timers were still going off, so more might have been sent.
pub data StillRunning { overtime: Size }

StillRunning is Shown {
  fn text(self) -> Text {
    "timers were still running after {@overtime} more had gone off: "
      + "end the timeline with !, or give the bench more overtime"
  }
}

// A check goes on past the end of its timelines until no timer is left, so that nothing is sent
// unseen. `overtime` is how many times it may advance the clock for that. It stops sooner, and
// fails, once a subscriber has had more than its sketch can draw, or an extra request has started.
pub fn Bench.new(take notation: Notation<V, E>, overtime: Size = 10_000) -> Bench<V, E, Tag> {
  Bench { notation, overtime, network: Network.new(), feeds: [] }
}

// An input whose timeline starts when the check does, whether or not anyone has subscribed.
pub fn Bench.hot(edit self, timeline: Str) -> Stream<V, E, Tag> fails BadTimeline {
  notifications = @notation.read_source(timeline)
  input = @network.input()
  for Notification { at, event } in notifications {
    @feeds.push(Cue { at, act: :feed(input, event) })
  }

  input.stream()
}

// A stream whose timeline starts afresh each time that it's subscribed to.
pub fn Bench.cold(self, timeline: Str) -> Stream<V, E, Tag> fails BadTimeline {
  notifications = @notation.read_source(timeline)
  Stream.script(notifications) catch _ { panic("a timeline is always a valid script") }
}

// As `Network.share`, for the network that checks run in.
pub fn Bench.share(edit self, upstream: Stream<V, E, Tag>) -> Stream<V, E, Tag> {
  @network.share(upstream)
}

// Fails unless the stream sends just what's drawn. The subscriber comes at the ^, or else in the
// first frame, and leaves at the !, if there is one. Each check starts from time zero.
//
// It also has to make just these `requests`, which are listed in the order that they start, each
// with its value and a timeline. There ^ is its start, ! is its cancel, and the events are replies
// for the bench to send.
pub fn Bench.check(
  self,
  stream: Stream<V, E, Tag>,
  expected: Str,
  steps: Steps<V, E, Tag>,
  requests: [(V, Str)] = [],
) fails BadTimeline | WrongRequest | Mismatch | StillRunning {
  claim succeeds == @goes_as_drawn([(stream, expected)], steps, requests)

  @check_all([(stream, expected)], steps, requests)
}

// Like `check`, with a subscriber for each case, all in one run.
pub fn Bench.check_all(
  self,
  cases: [(Stream<V, E, Tag>, Str)],
  steps: Steps<V, E, Tag>,
  requests: [(V, Str)] = [],
) fails BadTimeline | WrongRequest | Mismatch | StillRunning {
  claim succeeds == @goes_as_drawn(cases, steps, requests)

  case_timelines = read_all(@notation, cases)
  request_timelines = read_all(@notation, requests)
  outcome = @play(cases, case_timelines, request_timelines, steps)

  // A wrong request is reported first, since it may be why a subscriber missed a reply.
  compare_requests(requests, request_timelines, outcome.seen_requests)
  for case, timeline in case_timelines { @compare(case, timeline, outcome.received[case]) }
  if outcome.is_still_running { fail StillRunning { overtime: @overtime } }
}

// Reads the timeline of each case, or of each request that's listed.
fn read_all<V: Owned + Copy + Equal, E: Owned + Copy + Equal, T>(
  notation: Notation<V, E>,
  entries: [(T, Str)],
) -> List<Timeline<V, E>> fails BadTimeline {
  claim if succeeds {
    result.size == entries.size
      and every index in 0..entries.size { result[index] == notation.read(entries[index].1) }
  }

  entries.map(entry => notation.read(entry.1))
}

fn Bench.play(
  self,
  cases: [(Stream<V, E, Tag>, Str)],
  case_timelines: [Timeline<V, E>],
  request_timelines: [Timeline<V, E>],
  steps: Steps<V, E, Tag>,
) -> Outcome<V, E> {
  claim result.received.size == case_timelines.size

  // It only stops early when it has seen more than was drawn, which nothing later could put right.
  claim if result.is_still_running and result.has_overtime_left {
    has_surplus(result.received, case_timelines)
      or result.seen_requests.size > request_timelines.size
  }

  var playback = Playback.new(@network, case_timelines)
  for cue in @cues_for(cases, case_timelines, request_timelines) { playback.play(cue, steps) }
  playback.run_on_to(last_expected_time(case_timelines, request_timelines), steps)
  overtime_left = playback.spend_overtime(@overtime, request_timelines.size, steps)
  playback.outcome(has_overtime_left: proof_only(overtime_left > 0))
}

// When the last notification, start or cancel is drawn. That may be after the last cue.
fn last_expected_time<V, E>(
  case_timelines: [Timeline<V, E>],
  request_timelines: [Timeline<V, E>],
) -> Duration {
  last_sends = case_timelines.filter_map(timeline => timeline.notifications.last()?.at)
  last_orders =
    request_timelines.filter_map(timeline => timeline.unsubscribes else timeline.subscribes)
  (last_sends + last_orders).max() else 0s
}

fn Bench.cues_for(
  self,
  cases: [(Stream<V, E, Tag>, Str)],
  case_timelines: [Timeline<V, E>],
  request_timelines: [Timeline<V, E>],
) -> List<Cue<V, E, Tag>> {
  var cues = List<Cue<V, E, Tag>>()
  for case, timeline in case_timelines {
    cues.push(Cue { at: timeline.subscribes else 0s, act: :subscribe(case, cases[case].0) })
  }

  cues.extend(@feeds)
  for request, timeline in request_timelines {
    for Notification { at, event } in timeline.notifications {
      cues.push(Cue { at, act: :reply(request, event) })
    }
  }

  for case, timeline in case_timelines {
    if timeline.unsubscribes is some(at) { cues.push(Cue { at, act: :unsubscribe(case) }) }
  }

  cues.sort_by(cue => cue.at)  // This is stable, so it keeps the order above within a frame.
  cues
}

fn Bench.compare(self, case: Size, expected: Timeline<V, E>, actual: [Notification<V, E>])
    fails Mismatch {
  claim succeeds == (actual == expected.notifications)

  wanted = expected.notifications
  if actual == wanted { return }

  var index = 0
  while index < min(wanted.size, actual.size) and wanted[index] == actual[index] { index += 1 }

  // A sketch that's cut short leaves out the !, or the frames before that would look empty.
  drawn = actual.first_items(most_to_draw(expected))
  is_cut = drawn.size < actual.size
  unsubscribes = if is_cut { none } else { expected.unsubscribes }
  sketch = @notation.sketch(Timeline { ..expected, notifications: drawn, unsubscribes })
  fail Mismatch {
    case,
    expected: @notation.sketch(expected),
    actual: if is_cut { "{sketch}…" } else { sketch },
    difference: "expected {describe(wanted, index)}, but got {describe(actual, index)}",
  }
}

fn describe<V: Shown, E: Shown>(notifications: [Notification<V, E>], index: Int) -> Text {
  notification = notifications.get(index) else return "nothing more"
  "{notification}"
}

fn compare_requests<V: Equal + Shown, E>(
  listed: [(V, Str)],
  request_timelines: [Timeline<V, E>],
  seen: [SeenRequest<V>],
) fails WrongRequest {
  proved require request_timelines.size == listed.size

  claim succeeds == are_as_listed(listed, request_timelines, seen)

  for index, (value, _) in listed {
    compare_request(index, value, request_timelines[index], seen.get(index))
  }

  if seen.get(listed.size) is some(extra) {
    fail WrongRequest {
      request: listed.size,
      difference: "expected no more requests, but got one for {extra.value} at {extra.started}",
    }
  }
}

fn compare_request<V: Equal + Shown, E>(
  index: Size,
  value: V,
  timeline: Timeline<V, E>,
  seen: read SeenRequest<V>?,
) fails WrongRequest {
  claim succeeds == (seen is some(request) and is_as_drawn(request, value, timeline))

  starts = timeline.subscribes else 0s
  request = seen else fail WrongRequest {
    request: index,
    difference: "expected a request for {value} at {starts}, but got no more",
  }

  difference = if request.value != value {
    "expected a request for {value}, but got one for {request.value}"
  } else if request.started != starts {
    "expected a start at {starts}, but got one at {request.started}"
  } else if request.cancelled != timeline.unsubscribes {
    "expected {describe_cancel(timeline.unsubscribes)}, but got {describe_cancel(request.cancelled)}"
  } else {
    return
  }

  fail WrongRequest { request: index, difference }
}

fn describe_cancel(time: Duration?) -> Text {
  if time is some(at) { "a cancel at {at}" } else { "no cancel" }
}

// The claims above are written in terms of these definitions.

// Whether every timeline can be read, each subscriber gets just what's drawn, the requests are just
// those listed, and no timer is left.
spec fn Bench.goes_as_drawn(
  self,
  cases: [(Stream<V, E, Tag>, Str)],
  steps: Steps<V, E, Tag>,
  listed: [(V, Str)],
) -> Bool {
  case_timelines = read_all(@notation, cases) catch _ { return false }
  request_timelines = read_all(@notation, listed) catch _ { return false }
  outcome = @play(cases, case_timelines, request_timelines, steps)
  not outcome.is_still_running
    and every case in 0..cases.size { outcome.received[case] == case_timelines[case].notifications }
    and are_as_listed(listed, request_timelines, outcome.seen_requests)
}

spec fn are_as_listed<V: Equal, E>(
  listed: [(V, Str)],
  request_timelines: [Timeline<V, E>],
  seen: [SeenRequest<V>],
) -> Bool {
  seen.size == listed.size == request_timelines.size and every index in 0..listed.size {
    is_as_drawn(seen[index], listed[index].0, request_timelines[index])
  }
}

spec fn is_as_drawn<V: Equal, E>(seen: SeenRequest<V>, value: V, timeline: Timeline<V, E>) -> Bool {
  seen.value == value
    and seen.started == (timeline.subscribes else 0s)
    and seen.cancelled == timeline.unsubscribes
}
