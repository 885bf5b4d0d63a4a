// Push-based streams that run on the caller's clock.
//
// Describe a Stream, subscribe to it in a Network, push values in, advance the clock, and collect
// each subscriber's notifications. V is your value type, E is your error type, and a Tag names one
// of your custom steps. Each call that can run a step takes the function that carries them out.

pub module

import ./core/clock
import ./core/engine { Engine }
import ./core/events
import ./core/inboxes
import ./core/pacing
import ./core/queues
import ./core/requests
import ./core/scripts
import ./core/steps as custom
import ./core/streams
import ./core/times

pub type Stream<V: Owned + Copy, E: Owned + Copy, Tag: Owned + Copy> = streams.Stream<V, E, Tag>
pub type Input<V: Owned + Copy, E: Owned + Copy, Tag: Owned + Copy> = streams.Input<V, E, Tag>
pub type Steps<V: Owned + Copy, E: Owned + Copy, Tag: Owned + Copy> = custom.Steps<V, E, Tag>
pub type Answer<V: Owned + Copy, E: Owned + Copy, Tag: Owned + Copy> = custom.Answer<V, E, Tag>
pub type Event<V, E> = events.Event<V, E>
pub type Notification<V, E> = events.Notification<V, E>
pub type Order<V> = requests.Order<V>
pub type Action<V> = requests.Action<V>
pub type Subscriber = inboxes.Subscriber
pub type BadScript = scripts.BadScript
pub type Edge = pacing.Edge
pub type Limit = queues.Limit
pub type Wait = times.Wait
pub type Period = times.Period

// All that's running. It's plain data, so a copy is a snapshot that can go on by itself.
pub type Network<V: Owned + Copy, E: Owned + Copy, Tag: Owned + Copy> {
  // The clock, which starts at 0s and only moves when you advance it.
  pub readonly now: Duration,
  internal engine: Engine<V, E, Tag>,
}

// The input had already completed or failed, so the call changed nothing.
pub data InputEnded {}

InputEnded is Shown {
  fn text(self) -> Text { "the input has already completed or failed" }
}

// The time was before the network's own, so the call changed nothing.
pub data ClockWentBack { now: Duration, requested: Duration }

ClockWentBack is Shown {
  fn text(self) -> Text { "the clock can't go back from {@now} to {@requested}" }
}

pub fn Network.new() -> Network<V, E, Tag> { Network { now: 0s, engine: Engine.new() } }

pub fn Network.input(edit self) -> Input<V, E, Tag> { @engine.add_input() }

// Returns a stream whose subscribers all hear one running copy of `upstream`. That starts when it
// gains a subscriber, and stops when it ends or loses its last, after which a new subscriber starts
// it afresh. Use the result only with this network, or a copy of it.
//
// If a step inside `upstream` answers with another shared stream, that one must have been made
// first, or the call panics. That's what rules out a stream that feeds itself.
pub fn Network.share(edit self, upstream: Stream<V, E, Tag>) -> Stream<V, E, Tag> {
  @engine.add_share(upstream)
}

// Whether anything is listening to an input. If not, a value that's pushed into it is dropped.
pub fn Network.is_observed(self, input: Input<V, E, Tag>) -> Bool { @engine.is_observed(input) }

// Sends a value at the current time.
pub fn Network.push(edit self, input: Input<V, E, Tag>, take value: V, steps: Steps<V, E, Tag>)
    fails InputEnded {
  @push_event(input, :next(value), steps)
}

// Sends a value, or ends the input with `:complete` or `:error(e)`, at the current time.
pub fn Network.push_event(
  edit self,
  input: Input<V, E, Tag>,
  event: Event<V, E>,
  steps: Steps<V, E, Tag>,
) fails InputEnded {
  if @engine.has_ended(input) { fail InputEnded {} }
  @engine.feed(input, event, @now.micros(), steps)
}

// Starts a stream, with state of its own, for a new subscriber.
pub fn Network.subscribe(
  edit self,
  stream: Stream<V, E, Tag>,
  steps: Steps<V, E, Tag>,
) -> Subscriber {
  @engine.subscribe(stream, @now.micros(), steps)
}

// Ends a subscription, if it hasn't ended, and returns the notifications that it hadn't collected.
pub fn Network.unsubscribe(
  edit self,
  subscriber: Subscriber,
) -> ignorable List<Notification<V, E>> {
  claim not @is_subscribed(subscriber)
  claim identical(result, (old @engine).waiting_for(subscriber))
  claim @engine.waiting_for(subscriber).is_empty()

  @engine.unsubscribe(subscriber, @now.micros())
  @engine.collect(subscriber)
}

// This is false once the subscriber's stream has completed or failed, or it has unsubscribed.
pub fn Network.is_subscribed(self, subscriber: Subscriber) -> Bool {
  @engine.is_subscribed(subscriber)
}

// Removes and returns a subscriber's notifications, oldest first. They're kept until you do.
pub fn Network.collect(edit self, subscriber: Subscriber) -> List<Notification<V, E>> {
  claim identical(result, (old @engine).waiting_for(subscriber))
  claim @engine.waiting_for(subscriber).is_empty()

  @engine.collect(subscriber)
}

// Returns the subscribers that have something to collect, in the order that they subscribed.
pub fn Network.notified(self) -> List<Subscriber> {
  claim every subscriber: Subscriber {
    result.has(subscriber) == not @engine.waiting_for(subscriber).is_empty()
  }

  @engine.notified()
}

// Removes and returns the orders to start and cancel requests, oldest first. They're kept until you
// do, and any call that runs or stops a stream may add some.
pub fn Network.collect_orders(edit self) -> List<Order<V>> { @engine.collect_orders() }

// Has a request's stream send a value at the current time. Returns false, and changes nothing, if
// no request with that number is open, as is normal for a late reply.
pub fn Network.reply(
  edit self,
  number: Int,
  take value: V,
  steps: Steps<V, E, Tag>,
) -> ignorable Bool {
  @reply_event(number, :next(value), steps)
}

// Like `reply`, but it can also end the request, with `:complete` or `:error(e)`. No cancel
// follows.
pub fn Network.reply_event(
  edit self,
  number: Int,
  take event: Event<V, E>,
  steps: Steps<V, E, Tag>,
) -> ignorable Bool {
  claim result == (old @engine).has_open_request(number)
  claim result or identical(self, old self)

  @engine.reply(number, event, @now.micros(), steps)
}

// Moves the clock to `time`. Everything that's due up to and including that time happens on the
// way, and is stamped with the time that it was due.
pub fn Network.advance_to(edit self, time: Duration, steps: Steps<V, E, Tag>) fails ClockWentBack {
  claim fails == (time < old @now)
  claim if succeeds { @now == time } else { identical(self, old self) }

  if time < @now { fail ClockWentBack { now: @now, requested: time } }
  clock.run_until(edit @engine, time.micros(), steps)
  @now = time
}

// The next time that something is due, which is how long a real program can sleep if no input
// comes. It's none if advancing the clock would do nothing.
pub fn Network.next_due(self) -> Duration? { Duration.checked_from_micros(try @engine.next_due()) }
