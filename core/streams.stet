// Describes streams. A description does nothing by itself: a network starts a fresh copy of its
// operators for each subscription.

import ./events { Notification }
import ./latest { Latest }
import ./operators { Combine, Interval, Operator }
import ./pacing { Debounce, Delay, Edge, Throttle }
import ./queues { Limit, Queue }
import ./retries { Retry }
import ./scripts { BadScript, Script }
import ./switches { Switch }
import ./timeouts { Timeout }
import ./times { Period, Wait }

// A stream of values of type V, which may fail with an E. Its custom steps are named by Tags. It's
// immutable, and copying it takes constant time.
pub type Stream<V: Owned + Copy, E: Owned + Copy, Tag: Owned + Copy> {
  internal plan: Frozen<Plan<V, E, Tag>>,
}

Stream is Equal

internal data Plan<V: Owned + Copy, E: Owned + Copy, Tag: Owned + Copy> {
  operator: Operator<V, E, Tag>,  // In the state that it starts in.
  upstreams: List<Stream<V, E, Tag>>,
}

internal fn Stream.from(
  take operator: Operator<V, E, Tag>,
  take upstreams: List<Stream<V, E, Tag>> = [],
) -> Stream<V, E, Tag> {
  Stream { plan: Frozen.of(Plan { operator, upstreams }) }
}

// A place to push events into. Use it only with the network that it came from, or a copy of that.
pub type Input<V: Owned + Copy, E: Owned + Copy, Tag: Owned + Copy> { internal index: Size }

Input is Equal

// The events that are pushed in while you're subscribed. If the input has already ended, it tells
// you how at once.
pub fn Input.stream(self) -> Stream<V, E, Tag> { Stream.from(:input(@index)) }

// Plays these notifications to each subscriber, with their times counted from when it subscribes.
pub fn Stream.script(take notifications: List<Notification<V, E>>) -> Stream<V, E, Tag>
    fails BadScript {
  scripts.check(notifications)
  Stream.playing(notifications)
}

fn Stream.playing(take notifications: List<Notification<V, E>>) -> Stream<V, E, Tag> {
  Stream.from(:script(Script.new(notifications)))
}

// Sends these values at once, and completes.
pub fn Stream.of(values: [V]) -> Stream<V, E, Tag> {
  var notifications = values.map(value => Notification<V, E> { at: 0s, event: :next(value) })
  notifications.push(Notification { at: 0s, event: :complete })
  Stream.playing(notifications)
}

// Completes at once.
pub fn Stream.empty() -> Stream<V, E, Tag> { Stream.of([]) }

// Fails at once.
pub fn Stream.failed(take error: E) -> Stream<V, E, Tag> {
  Stream.playing([Notification { at: 0s, event: :error(error) }])
}

// Sends nothing, and never ends.
pub fn Stream.silent() -> Stream<V, E, Tag> { Stream.playing([]) }

// Sends one value after a wait, and completes.
pub fn Stream.timer(wait: Wait, take value: V) -> Stream<V, E, Tag> {
  Stream.playing([
    Notification { at: wait, event: :next(value) },
    Notification { at: wait, event: :complete },
  ])
}

// Sends the value at the end of each period, and never ends.
pub fn Stream.interval(period: Period, take value: V) -> Stream<V, E, Tag> {
  Stream.from(:interval(Interval { period, value }))
}

// Opens a request for this value each time that it starts, and sends your replies to it. The
// network's orders tell you when to start the work, and when to cancel it.
pub fn Stream.request(take value: V) -> Stream<V, E, Tag> { Stream.from(:request(value)) }

// Replaces each value. The step is given `[value]`, and answers `:value`.
pub fn Stream.map(self, take tag: Tag) -> Stream<V, E, Tag> { Stream.from(:map(tag), [self]) }

// Keeps some of the values. The step is given `[value]`, and answers `:keep`.
pub fn Stream.filter(self, take tag: Tag) -> Stream<V, E, Tag> { Stream.from(:filter(tag), [self]) }

// Keeps the first value, and then those that a step finds different enough. The step is given
// `[last value sent, value]`, and answers `:keep`.
pub fn Stream.filter_changes(self, take tag: Tag) -> Stream<V, E, Tag> {
  Stream.from(:filter_changes(tag, none), [self])
}

// Completes as soon as it has sent `count` values.
pub fn Stream.take_first(self, count: Size) -> Stream<V, E, Tag> {
  if count == 0 { Stream.empty() } else { Stream.from(:take_first(count), [self]) }
}

// Sends a running total after each value. The step is given `[total, value]`, and answers `:value`
// with the new total. The seed is the first total, and isn't sent.
pub fn Stream.scan(self, take seed: V, take tag: Tag) -> Stream<V, E, Tag> {
  Stream.from(:scan(tag, seed), [self])
}

// Sends a value once `quiet` has passed without another. Completion sends the waiting value at
// once, and an error discards it.
pub fn Stream.debounce(self, quiet: Wait) -> Stream<V, E, Tag> {
  if quiet == 0s { self } else { Stream.from(:debounce(Debounce.new(quiet)), [self]) }
}

// Sends values no closer together than `window`. A value opens a window if none is open, and `edge`
// says which of that window's values are sent. Completion sends a held value at once, or a window
// after the last value if that's later, and then the stream completes. An error discards it.
pub fn Stream.throttle(self, window: Wait, edge: Edge = :leading) -> Stream<V, E, Tag> {
  if window == 0s { self } else { Stream.from(:throttle(Throttle.new(window, edge)), [self]) }
}

// Sends every event later, including a completion or an error.
pub fn Stream.delay(self, wait: Wait) -> Stream<V, E, Tag> {
  if wait == 0s { self } else { Stream.from(:delay(Delay.new(wait)), [self]) }
}

// Stops this stream and fails with `error` once `wait` has passed with no value, counted from the
// start and then from each value. An event that comes just as the wait ends is too late.
pub fn Stream.timeout(self, wait: Period, take error: E) -> Stream<V, E, Tag> {
  Stream.from(:timeout(Timeout.new(wait, error)), [self])
}

// Sends the values of all the streams, which start in the order that they're listed. It completes
// when they all have, and fails as soon as one does.
pub fn Stream.merge(streams: [Stream<V, E, Tag>]) -> Stream<V, E, Tag> {
  if streams.is_empty() { Stream.empty() } else { Stream.from(:merge(streams.size), streams) }
}

// Sends a value at once, and then follows this stream.
pub fn Stream.start_with(self, value: V) -> Stream<V, E, Tag> {
  Stream.merge([Stream.of([value]), self])
}

// Runs a step whenever one of the streams sends a value, once they all have. The step is given the
// latest value of each, in the order that they're listed, and answers `:value`. It completes when
// they all have, or when one completes without a value, since then nothing could ever be sent.
pub fn Stream.combine_latest(streams: [Stream<V, E, Tag>], take tag: Tag) -> Stream<V, E, Tag> {
  if streams.is_empty() { return Stream.empty() }
  combine = Combine { tag, latest: Latest<V>.new(streams.size), running_count: streams.size }
  Stream.from(:combine(combine), streams)
}

// Turns each value into an inner stream, and follows only the newest: the one before is stopped
// before the new one starts. The step is given `[value]`, and answers `:stream`. It completes when
// both this stream and the last inner one have, and fails if either does.
pub fn Stream.switch_map(self, take tag: Tag) -> Stream<V, E, Tag> {
  Stream.from(:switch(tag, Switch.new()), [self])
}

// Turns each value into an inner stream, and abandons none. At most `limit` run at once, and the
// other values wait in order. The step is given `[value]` when that value's turn comes, and answers
// `:stream`. It completes when this stream has and nothing runs or waits. Any error fails it, stops
// the rest and drops what waits.
pub fn Stream.queue_map(self, take tag: Tag, limit: Limit) -> Stream<V, E, Tag> {
  Stream.from(:queue(tag, Queue.new(limit)), [self])
}

// Follows `fallback` if this stream fails. Put it on an inner stream, so that one failed request
// doesn't end a `switch_map`.
pub fn Stream.recover(self, fallback: Stream<V, E, Tag>) -> Stream<V, E, Tag> {
  Stream.from(:recover(fallback), [self])
}

// At each error, waits the next of `waits` and starts this stream afresh. A value doesn't refill
// the list, and once it's used up, the error goes through.
pub fn Stream.retry(self, waits: [Duration]) -> Stream<V, E, Tag> {
  Stream.from(:retry(Retry.new(self, waits.map(wait => Wait(wait)))), [self])
}
