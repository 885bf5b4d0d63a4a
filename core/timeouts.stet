// The state of `timeout`: when its wait ends, and the error to send then.

import ./times { Period, Time }

internal type Timeout<E: Owned + Copy> {
  pub readonly wait: Period,
  pub readonly error: E,
  ends: Time = 0,
}

Timeout is Equal

internal fn Timeout.new(wait: Period, take error: E) -> Timeout<E> { Timeout { wait, error } }

internal fn Timeout.due(self) -> Time { @ends }

internal fn Timeout.start_waiting(edit self, now: Time) { @ends = now + @wait.micros() }
