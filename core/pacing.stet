// The state of the operators that hold values back. Each says when it's next due, and relies on
// being woken at just that time, before it's given any event of that time.

import ./events { Event }
import ./times { Period, Time }

internal type Debounce<V: Owned + Copy> { quiet: Period, held: (V, Time)? = none }

internal fn Debounce.new(quiet: Period) -> Debounce<V> { Debounce { quiet } }

internal fn Debounce.due(self) -> Time? { @held?.1 }

internal fn Debounce.hold(edit self, take value: V, now: Time) {
  @held = (value, now + @quiet.micros())
}

internal fn Debounce.release(edit self) -> V? {
  (value, _) = try @held.take()
  value
}

// Which of a window's values a throttle sends.
pub table Edge | is_leading: Bool | is_trailing: Bool {
  leading      | true             | false  // The one that opens it, at once.
  trailing     | false            | true  // The last one, when it closes.
  both         | true             | true  // The one that opens it, and then the last of any others.
}

internal type Throttle<V: Owned + Copy> {
  window: Period,
  edge: Edge,
  closes: Time? = none,
  held: V? = none,
  internal is_completing: Bool = false,
}

internal fn Throttle.new(window: Period, edge: Edge) -> Throttle<V> { Throttle { window, edge } }

internal fn Throttle.due(self) -> Time? { @closes }

internal fn Throttle.is_holding(self) -> Bool { @held is not none }

// Returns the value if it's to be sent now.
internal fn Throttle.offer(edit self, take value: V, now: Time) -> V? {
  if @closes is none {
    @closes = now + @window.micros()
    if @edge.is_leading { return value }
  }

  if @edge.is_trailing { @held = value }
  none
}

// Closes the window, and returns the value to send, if there is one.
internal fn Throttle.close(edit self, now: Time) -> V? {
  // A trailing value opens a window of its own, or a leading one could come right behind it.
  @closes = if @is_holding() and @edge.is_leading { now + @window.micros() } else { none }
  @held.take()
}

internal type Delay<V: Owned + Copy, E: Owned + Copy> {
  wait: Period,
  queue: Deque<(Event<V, E>, Time)> = Deque(),
}

internal fn Delay.new(wait: Period) -> Delay<V, E> { Delay { wait } }

internal fn Delay.due(self) -> Time? { @queue.first()?.1 }

internal fn Delay.hold(edit self, take event: Event<V, E>, now: Time) {
  @queue.push_back((event, now + @wait.micros()))
}

internal fn Delay.release(edit self) -> Event<V, E>? {
  (event, _) = try @queue.pop_front()
  event
}
