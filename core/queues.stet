// The state of `queue_map`: how many inner streams are running, and the values that wait for room.

pub type Limit = Int where it >= 1

internal type Queue<V: Owned + Copy> {
  limit: Limit,
  running_count: Size = 0,
  waiting: Deque<V> = Deque(),
  is_outer_running: Bool = true,
}
  claim @running_count <= @limit

  // A value only waits while there's no room for it.
  claim @waiting.is_empty() or @running_count == @limit

Queue is Equal

internal fn Queue.new(limit: Limit) -> Queue<V> { Queue { limit } }

// Returns the value if there's room to start it now.
internal fn Queue.offer(edit self, take value: V) -> V? {
  if @running_count == @limit {
    @waiting.push_back(value)
    return none
  }

  @running_count += 1
  value
}

// Returns the value to start in place of an inner stream that has completed, if any is waiting.
internal fn Queue.complete_inner(edit self) -> V? {
  if @waiting.is_empty() { @running_count -= 1 }
  @waiting.pop_front()
}

internal fn Queue.complete_outer(edit self) { @is_outer_running = false }

// How many inner streams have yet to complete, or none if more values may come.
internal fn Queue.remaining(self) -> Int? {
  if @is_outer_running { none } else { @running_count + @waiting.size }
}
