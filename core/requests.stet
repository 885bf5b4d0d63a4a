// Knows which requests are open, and holds their orders until they're collected. Every order is
// made here, so this small module is where "one start, and at most one cancel" is enforced.

import ./times { Time }

// Something for the caller to do about the request with this number, and when it was asked for.
pub data Order<V> { at: Duration, number: Int, action: Action<V> }

pub type Action<V> = start(V) | cancel

// Another package can't print these types by their parts, so each says how it's shown.
Action<V: Shown> is Shown {
  fn text(self) -> Text {
    match self {
      :start(value) => "start({value})"
      :cancel => "cancel"
    }
  }
}

Order<V: Shown> is Shown {
  fn text(self) -> Text { "{@action} for request {@number} at {@at}" }
}

// A request that's over, and whose orders have been collected, takes up no memory.
internal type Requests<V: Owned + Copy> {
  pub readonly open: Set<Int> = Set(),

  // Their cancels are held back until the next start or the end of the call, since an error stops
  // one operator at a time, and the oldest request may be the last that it reaches.
  pub readonly stopped: List<Int> = [],
  uncollected: List<Order<V>> = [],

  // These three are for the claims.
  pub readonly unused_from: Int = 0,  // No request has had this number, or a higher one.
  collected: ProofOnly<List<Order<V>>> = proof_only([]),
  ended: ProofOnly<List<Int>> = proof_only([]),  // By the caller.
}
  claim @is_in_balance()

internal fn Requests.new() -> Requests<V> { Requests {} }

internal fn Requests.is_open(self, number: Int) -> Bool { @open.has(number) }

internal fn Requests.start(edit self, number: Int, take value: V, now: Time) {
  proved require number >= @unused_from

  claim @unused_from == number + 1
  claim every other: Int {
    @is_open(other) == ((old self).is_open(other) or other == number)
  }

  @order_cancels(now)
  @open.add(number)
  @unused_from = number + 1
  @uncollected.push(Order { at: now * 1us, number, action: :start(value) })
}

// Closes a request that the caller has completed or failed, so that it gets no cancel.
internal fn Requests.end(edit self, number: Int) {
  proved require @is_open(number)

  @open.swap_remove(number)
  @ended = proof_only(@ended + [number])
}

// Closes a request whose stream has stopped. If it was still open, it's owed a cancel.
internal fn Requests.stop(edit self, number: Int) {
  if @open.swap_remove(number) { @stopped.push(number) }
}

// Orders the cancels that are owed, oldest request first.
internal fn Requests.order_cancels(edit self, now: Time) {
  claim @stopped.is_empty() and identical(@open, old @open) and @unused_from == old @unused_from

  if @stopped.is_empty() { return }
  @stopped.sort()
  @uncollected.append(@stopped.map(number => Order<V> { at: now * 1us, number, action: :cancel }))
  @stopped = []
}

internal fn Requests.collect(edit self) -> List<Order<V>> {
  claim identical(result, old @uncollected) and @uncollected.is_empty()
  claim identical(@collected, old @collected + result)

  @collected = proof_only(@collected + @uncollected)
  replace(edit @uncollected, [])
}

// The claims above are written in terms of these definitions.

// No request starts twice. One that has started is open, or was ended by the caller, or has or is
// owed one cancel, and never two of those. One that hasn't started is none of them.
spec fn Requests.is_in_balance(self) -> Bool {
  opaque
  every number: Int {
    owed_count = @stopped.count(other => other == number)
    @start_count(number) <= Int(number < @unused_from)
      and @start_count(number)
        == Int(@open.has(number)) + @end_count(number) + @cancel_count(number) + owed_count
  }
}

spec fn Requests.start_count(self, number: Int) -> Int {
  (@collected + @uncollected).count(order => order.number == number and order.action is :start(_))
}

spec fn Requests.cancel_count(self, number: Int) -> Int {
  (@collected + @uncollected).count(order => order.number == number and order.action is :cancel)
}

spec fn Requests.end_count(self, number: Int) -> Int { @ended.count(other => other == number) }
