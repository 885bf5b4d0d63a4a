// The state of the operators that hold values back. Each says when it's next due, and relies on
// being woken at just that time, before it's given any event of that time.

import ./events { Event }
import ./times { Period, Time }

internal type Debounce<V: Owned + Copy> { quiet: Period, held: (V, Time)? = none }

Debounce is Equal

internal fn Debounce.new(quiet: Period) -> Debounce<V> { Debounce { quiet } }

internal fn Debounce.due(self) -> Time? { @held?.1 }

internal fn Debounce.hold(edit self, take value: V, now: Time) {
  @held = (value, now + @quiet.micros())
}

internal fn Debounce.release(edit self) -> V? {
  (value, _) = try @held.take()
  value
}

internal spec fn Debounce.waiting(self) -> V? { @held?.0 }

// Whether it holds just this value, for a whole quiet period from `now`.
internal spec fn Debounce.has_restarted(self, before: Debounce<V>, value: V, now: Time) -> Bool {
  @quiet == before.quiet and identical(@waiting(), some(value)) and @due() == now + @quiet.micros()
}

// Which of a window's values a throttle sends.
pub table Edge | is_leading: Bool | is_trailing: Bool {
  leading      | true             | false  // The one that opens it, at once.
  trailing     | false            | true  // The last one, when it closes.
  both         | true             | true  // The one that opens it, and then the last of any others.
}

internal type Throttle<V: Owned + Copy> {
  window: Period,
  edge: Edge,
  closes: Time? = none,
  held: V? = none,
  last_sent: Time? = none,
  internal is_completing: Bool = false,

  // This is for the claims. It isn't ProofOnly, since then a Stream would have no `==`.
  clock: Time = 0,  // The latest time that it has been given.
}
  // Nothing is held without a window whose closing will send it.
  claim @held is none or @closes is not none

  // The next chance to send is a whole window after the last.
  claim if @last_sent is some(sent) {
    if @closes is some(closes) {
      closes >= sent + @window.micros()
    } else if @edge.is_leading {
      @clock >= sent + @window.micros()
    } else {
      @clock >= sent
    }
  }

Throttle is Equal

internal fn Throttle.new(window: Period, edge: Edge) -> Throttle<V> { Throttle { window, edge } }

internal fn Throttle.due(self) -> Time? { @closes }

internal fn Throttle.is_holding(self) -> Bool { @held is not none }

// Returns the value if it's to be sent now.
internal fn Throttle.offer(edit self, take value: V, now: Time) -> V? {
  require now >= @clock

  claim @keeps_its_distance(old self, result, now)
  claim (result is not none) == (@edge != :trailing and (old self).due() is none)
  claim identical(result, some(old value)) or identical(@held, some(old value)) or @edge == :leading

  @clock = now
  if @closes is none {
    @closes = now + @window.micros()
    if @edge.is_leading {
      @last_sent = now
      return value
    }
  }

  if @edge.is_trailing { @held = value }
  none
}

// Closes the window, and returns the value to send, if there is one.
internal fn Throttle.close(edit self, now: Time) -> V? {
  require @due() == now

  claim @keeps_its_distance(old self, result, now)
  claim identical(result, old @held)

  @clock = now
  if @held is not none { @last_sent = now }

  // A trailing value opens a window of its own, or a leading one could come right behind it.
  @closes = if @held is not none and @edge.is_leading { now + @window.micros() } else { none }
  @held.take()
}

// Cuts the window short, since no more values can come, and returns the held value if it's to be
// sent now. If that would be less than a window after the last, it's due as soon as it wouldn't.
internal fn Throttle.complete(edit self, now: Time) -> V? {
  require now >= @clock

  @clock = now
  @is_completing = true
  @closes = if @last_sent is some(sent) { max(now, sent + @window.micros()) } else { now }
  if @closes == now { @close(now) } else { none }
}

internal spec fn Throttle.waiting(self) -> V? { @held }

// The first time, from `now` on, that's at least a window after the last value that it sent.
internal spec fn Throttle.first_chance(self, now: Time) -> Int {
  if @last_sent is some(last) and now - last < @window.micros() {
    last + @window.micros()
  } else {
    now
  }
}

// Whether a call that returned `sent` recorded it, and was a whole window after the last to do so.
internal spec fn Throttle.keeps_its_distance(
  self,
  before: Throttle<V>,
  sent: V?,
  now: Time,
) -> Bool {
  if @window != before.window { return false }
  if sent is none { return @last_sent == before.last_sent }
  @last_sent == now and if before.last_sent is some(last) { now - last >= @window.micros() }
}

internal type Delay<V: Owned + Copy, E: Owned + Copy> {
  wait: Period,
  queue: Deque<(Event<V, E>, Time)> = Deque(),
}

Delay is Equal

internal fn Delay.new(wait: Period) -> Delay<V, E> { Delay { wait } }

internal fn Delay.due(self) -> Time? { @queue.first()?.1 }

internal fn Delay.hold(edit self, take event: Event<V, E>, now: Time) {
  @queue.push_back((event, now + @wait.micros()))
}

internal fn Delay.release(edit self) -> Event<V, E>? {
  (event, _) = try @queue.pop_front()
  event
}
