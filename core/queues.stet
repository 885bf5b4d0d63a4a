// The state of `queue_map`: how many inner streams are running, and the values that wait for room.

pub type Limit = Int where it >= 1

internal type Queue<V: Owned + Copy> {
  pub readonly limit: Limit,
  pub readonly running_count: Size = 0,
  waiting: Deque<V> = Deque(),
  is_outer_running: Bool = true,
}
  claim @running_count <= @limit

  // A value only waits while there's no room for it.
  claim @waiting.is_empty() or @running_count == @limit

Queue is Equal

internal fn Queue.new(limit: Limit) -> Queue<V> { Queue { limit } }

// Returns the value if there's room to start it now.
internal fn Queue.offer(edit self, take value: V) -> V? {
  claim (result is not none) == (old @running_count < @limit)
  claim @has_moved_on(old self, [old value], result, completed_count: 0)

  if @running_count == @limit {
    @waiting.push_back(value)
    return none
  }

  @running_count += 1
  value
}

// Returns the value to start in place of an inner stream that has completed, if any is waiting.
internal fn Queue.complete_inner(edit self) -> V? {
  claim (result is none) == (old @waiting).is_empty()
  claim @has_moved_on(old self, [], result, completed_count: 1)

  if @waiting.is_empty() { @running_count -= 1 }
  @waiting.pop_front()
}

internal fn Queue.complete_outer(edit self) { @is_outer_running = false }

// How many inner streams have yet to complete, or none if more values may come.
internal fn Queue.remaining(self) -> Int? {
  if @is_outer_running { none } else { @running_count + @waiting.size }
}

// Whether any value that `started` was the first in line, and the rest kept their order.
internal spec fn Queue.has_moved_on(
  self,
  before: Queue<V>,
  arrived: [V],
  started: V?,
  completed_count: Int,
) -> Bool {
  line = before.waiting.items() + arrived
  @limit == before.limit
    and @running_count == before.running_count - completed_count + Int(started is not none)
    and if started is some(value) {
      identical([value] + @waiting.items(), line)
    } else {
      identical(@waiting.items(), line)
    }
}
