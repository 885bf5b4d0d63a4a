// Knows which requests are open, and holds their orders until they're collected. Every order is
// made here, so this small module is where "one start, and at most one cancel" is enforced.

import ./times { Time }

// Something for the caller to do about the request with this number, and when it was asked for.
pub data Order<V> { at: Duration, number: Int, action: Action<V> }

pub type Action<V> = start(V) | cancel

// Another package can't print these types by their parts, so each says how it's shown.
Action<V: Shown> is Shown {
  fn text(self) -> Text {
    match self {
      :start(value) => "start({value})"
      :cancel => "cancel"
    }
  }
}

Order<V: Shown> is Shown {
  fn text(self) -> Text { "{@action} for request {@number} at {@at}" }
}

// A request that's over, and whose orders have been collected, takes up no memory.
internal type Requests<V: Owned + Copy> {
  open: Set<Int> = Set(),

  // Their cancels are held back until the next start or the end of the call, since an error stops
  // one operator at a time, and the oldest request may be the last that it reaches.
  stopped: List<Int> = [],
  uncollected: List<Order<V>> = [],
}

internal fn Requests.new() -> Requests<V> { Requests {} }

internal fn Requests.is_open(self, number: Int) -> Bool { @open.has(number) }

// Opens a request, whose number has to be higher than any before it.
internal fn Requests.start(edit self, number: Int, take value: V, now: Time) {
  @order_cancels(now)
  @open.add(number)
  @uncollected.push(Order { at: now * 1us, number, action: :start(value) })
}

// Closes a request that the caller has completed or failed, so that it gets no cancel.
internal fn Requests.end(edit self, number: Int) { @open.swap_remove(number) }

// Closes a request whose stream has stopped. If it was still open, it's owed a cancel.
internal fn Requests.stop(edit self, number: Int) {
  if @open.swap_remove(number) { @stopped.push(number) }
}

// Orders the cancels that are owed, oldest request first.
internal fn Requests.order_cancels(edit self, now: Time) {
  if @stopped.is_empty() { return }
  for number in replace(edit @stopped, []).sorted() {
    @uncollected.push(Order { at: now * 1us, number, action: :cancel })
  }
}

internal fn Requests.collect(edit self) -> List<Order<V>> { replace(edit @uncollected, []) }
