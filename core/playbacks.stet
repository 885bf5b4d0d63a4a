// Plays a bench's check on a copy of its network, and records what happens. benches.stet decides
// what to play, and judges the record.

import ../reactive { Event, Input, Network, Notification, Order, Steps, Stream, Subscriber }
import ../timelines { Timeline }

// A report draws at most this many more notifications than were expected.
const surplus_to_draw = 10

pub fn most_to_draw<V, E>(expected: Timeline<V, E>) -> Size {
  expected.notifications.size + surplus_to_draw
}

pub data Cue<V: Owned + Copy, E: Owned + Copy, Tag: Owned + Copy> {
  at: Duration,
  act: Act<V, E, Tag>,
}

// A number is the position of a subscriber's case, or of a request.
pub type Act<V: Owned + Copy, E: Owned + Copy, Tag: Owned + Copy> =
  | subscribe(Size, Stream<V, E, Tag>)
  | feed(Input<V, E, Tag>, Event<V, E>)
  | reply(Size, Event<V, E>)
  | unsubscribe(Size)

// What each case's subscriber got, the requests that were seen, and whether a timer was left.
pub data Outcome<V, E> {
  received: List<List<Notification<V, E>>>,
  seen_requests: List<SeenRequest<V>>,
  is_still_running: Bool,
  has_overtime_left: ProofOnly<Bool>,
}

pub type Playback<V: Owned + Copy, E: Owned + Copy, Tag: Owned + Copy> {
  network: Network<V, E, Tag>,
  audience: Audience<V, E>,
  request_log: RequestLog<V> = RequestLog {},
}

pub fn Playback.new(
  take network: Network<V, E, Tag>,
  case_timelines: [Timeline<V, E>],
) -> Playback<V, E, Tag> {
  Playback { network, audience: Audience.new(case_timelines) }
}

pub fn Playback.play(edit self, cue: Cue<V, E, Tag>, steps: Steps<V, E, Tag>) {
  @advance_to(cue.at, steps)
  match cue.act {
    :subscribe(case, stream) => @audience.admit(case, @network.subscribe(stream, steps))
    :feed(input, event) => {
      @network.push_event(input, event, steps) catch _ { panic("a timeline only ends once") }
    }
    :reply(position, event) => {
      // If it has yet to start, it isn't as drawn, and the check will say so.
      @request_log.record(@network.collect_orders())
      number = @request_log.number_at(position) else return
      @network.reply_event(number, event, steps)
    }
    :unsubscribe(case) =>
      @audience.record(case, @network.unsubscribe(@audience.subscriber_of(case)))
  }
}

// Advances the clock to `time`, unless a cue has already taken it that far.
pub fn Playback.run_on_to(edit self, time: Duration, steps: Steps<V, E, Tag>) {
  if time > @network.now { @advance_to(time, steps) }
}

// Advances the clock from one timer to the next, at most `overtime` times, and returns how much of
// that is left. The record is complete once it returns.
pub fn Playback.spend_overtime(
  edit self,
  overtime: Size,
  listed_count: Size,
  steps: Steps<V, E, Tag>,
) -> Size {
  var overtime_left = overtime
  loop {
    decreases overtime_left

    @collect()

    // Either of these fails the check whatever follows, and a stream may grow with every advance.
    if @audience.has_too_much_to_draw or @request_log.seen.size > listed_count { break }
    if overtime_left == 0 { break }
    @advance_to(@network.next_due() else break, steps)
    overtime_left -= 1
  }

  overtime_left
}

pub fn Playback.outcome(take self, has_overtime_left: ProofOnly<Bool>) -> Outcome<V, E> {
  Outcome {
    is_still_running: @network.next_due() is not none,
    seen_requests: @request_log.seen.values(),
    received: @audience.received,
    has_overtime_left,
  }
}

fn Playback.advance_to(edit self, time: Duration, steps: Steps<V, E, Tag>) {
  @network.advance_to(time, steps) catch _ { panic("a check only moves the clock forward") }
}

fn Playback.collect(edit self) {
  for subscriber in @network.notified() {
    @audience.record(@audience.case_of(subscriber), @network.collect(subscriber))
  }

  @request_log.record(@network.collect_orders())
}

// Each case's subscriber, and what it has had so far. The lists are in the order of the cases.
type Audience<V: Owned + Copy, E: Owned + Copy> {
  timelines: [Timeline<V, E>],
  received: List<List<Notification<V, E>>>,
  subscribers: List<Subscriber?>,
  cases: Map<Subscriber, Size> = Map(),  // So that those who are notified are found at once.
  has_too_much_to_draw: Bool = false,
}
  claim @received.size == @timelines.size

  // It never gives a check a reason to stop unless some subscriber has had more than was drawn.
  claim if @has_too_much_to_draw { has_surplus(@received, @timelines) }

fn Audience.new(timelines: [Timeline<V, E>]) -> Audience<V, E> {
  Audience {
    timelines,
    received: List.filled(timelines.size, []),
    subscribers: List.filled(timelines.size, none),
  }
}

fn Audience.admit(edit self, case: Size, subscriber: Subscriber) {
  @subscribers[case] = subscriber
  @cases[subscriber] = case
}

fn Audience.subscriber_of(self, case: Size) -> Subscriber {
  @subscribers[case] else panic("a timeline's ^ comes before its !")
}

fn Audience.case_of(self, subscriber: Subscriber) -> Size { @cases[subscriber] }

fn Audience.record(edit self, case: Size, take notifications: List<Notification<V, E>>) {
  @received[case].append(notifications)
  if @received[case].size > most_to_draw(@timelines[case]) { @has_too_much_to_draw = true }
}

pub data SeenRequest<V> { value: V, started: Duration, cancelled: Duration? = none }

// The requests that a check has seen, by number. A Map keeps them in the order that they started.
type RequestLog<V: Owned + Copy> { seen: Map<Int, SeenRequest<V>> = Map() }

fn RequestLog.record(edit self, orders: [Order<V>]) {
  for Order { at, number, action } in orders {
    match action {
      :start(value) => @seen[number] = SeenRequest { value, started: at }
      :cancel => @seen[number].cancelled = at
    }
  }
}

// The number of the request at this position, or none if it has yet to start.
fn RequestLog.number_at(self, position: Size) -> Int? {
  if position < @seen.size { @seen.key_at(position) } else { none }
}

// Whether some case's subscriber has had more notifications than its timeline draws.
pub spec fn has_surplus<V, E>(
  received: [List<Notification<V, E>>],
  case_timelines: [Timeline<V, E>],
) -> Bool {
  any case, heard in received {
    case_timelines.get(case) is some(timeline) and heard.size > timeline.notifications.size
  }
}
