// The state of `retry`: how many of its waits it has used, and when the one that it's in ends.

import ./streams { Stream }
import ./times { Time, Wait }

internal type Retry<V: Owned + Copy, E: Owned + Copy, Tag: Owned + Copy> {
  pub readonly upstream: Stream<V, E, Tag>,
  pub readonly waits: Frozen<List<Wait>>,
  pub readonly used_count: Size = 0,
  wait_ends: Time? = none,
}

Retry is Equal

internal fn Retry.new(upstream: Stream<V, E, Tag>, take waits: List<Wait>) -> Retry<V, E, Tag> {
  Retry { upstream, waits: Frozen.of(waits) }
}

internal fn Retry.due(self) -> Time? { @wait_ends }

internal fn Retry.has_a_wait_left(self) -> Bool { @used_count < @waits.size }

// Uses the next wait. Returns the stream to start again now if that's 0s, and is otherwise due when
// it ends.
internal fn Retry.start_waiting(edit self, now: Time) -> Stream<V, E, Tag>? {
  wait = @waits[@used_count]
  @used_count += 1
  if wait == 0s { return @upstream }
  @wait_ends = now + wait.micros()
  none
}

// Returns the stream to start again.
internal fn Retry.stop_waiting(edit self) -> Stream<V, E, Tag> {
  @wait_ends = none
  @upstream
}
