// Holds each subscriber's notifications until they're collected. Every notification passes through
// here, so this small module is where "nothing arrives after the end" is enforced.

import ./events { Notification }

// Identifies one subscription. Use it only with the network that it came from.
pub type Subscriber { number: Size }

Subscriber is Ordered

// A subscriber that has ended and collected everything takes up no memory.
internal type Inboxes<V: Owned + Copy, E: Owned + Copy> {
  opened_count: Size = 0,
  open: Set<Subscriber> = Set(),
  uncollected: Map<Subscriber, List<Notification<V, E>>> = Map(),
}
  claim every subscriber in @open { subscriber.number < @opened_count }
  claim every subscriber, _ in @uncollected { subscriber.number < @opened_count }
  claim every _, notifications in @uncollected { not notifications.is_empty() }

  // An inbox that has closed never opens again, and never gains a notification.
  claim every method {
    every subscriber: Subscriber {
      if (old self).has_closed(subscriber) {
        @has_closed(subscriber)
          and (@waiting_for(subscriber).is_empty()
            or identical(@waiting_for(subscriber), (old self).waiting_for(subscriber)))
      }
    }
  }

internal fn Inboxes.new() -> Inboxes<V, E> { Inboxes {} }

internal fn Inboxes.add(edit self) -> Subscriber {
  claim not (old self).is_open(result) and not (old self).has_closed(result)
  claim @is_open(result) and @waiting_for(result).is_empty()
  claim @only_differs_for(result, old self)

  subscriber = Subscriber { number: @opened_count }
  @opened_count += 1
  @open.add(subscriber)
  subscriber
}

internal fn Inboxes.is_open(self, subscriber: Subscriber) -> Bool { @open.has(subscriber) }

// Adds a notification to an inbox, which closes if that's a completion or an error.
internal fn Inboxes.deliver(
  edit self,
  subscriber: Subscriber,
  take notification: Notification<V, E>,
) {
  // The first is checked on every call, whatever types a user brings. The second makes the engine
  // prove that it never fails, which covers only the types that this package uses.
  require @is_open(subscriber)
  proved require @is_open(subscriber)

  claim identical(@waiting_for(subscriber), (old self).waiting_for(subscriber) + [old notification])
  claim @has_closed(subscriber) == (old notification.event is :complete | :error(_))
  claim @only_differs_for(subscriber, old self)

  if notification.event.is_ending() { @open.swap_remove(subscriber) }
  @uncollected.get_or_insert(subscriber, []).push(notification)
}

internal fn Inboxes.close(edit self, subscriber: Subscriber) {
  claim if (old self).is_open(subscriber) { @has_closed(subscriber) }
  claim identical(@waiting_for(subscriber), (old self).waiting_for(subscriber))
  claim @only_differs_for(subscriber, old self)

  @open.swap_remove(subscriber)
}

internal fn Inboxes.collect(edit self, subscriber: Subscriber) -> List<Notification<V, E>> {
  claim identical(result, (old self).waiting_for(subscriber))
  claim @waiting_for(subscriber).is_empty()
  claim @is_open(subscriber) == (old self).is_open(subscriber)
  claim @only_differs_for(subscriber, old self)

  @uncollected.swap_remove(subscriber) else []
}

// Returns the subscribers that have something to collect, oldest first.
internal fn Inboxes.notified(self) -> List<Subscriber> {
  claim every subscriber: Subscriber {
    result.has(subscriber) == not @waiting_for(subscriber).is_empty()
  }

  @uncollected.keys().sorted()
}

// The claims above are written in terms of these definitions.

internal spec fn Inboxes.waiting_for(self, subscriber: Subscriber) -> [Notification<V, E>] {
  if @uncollected.get(subscriber) is some(notifications) { notifications } else { [] }
}

internal spec fn Inboxes.has_closed(self, subscriber: Subscriber) -> Bool {
  subscriber.number < @opened_count and not @open.has(subscriber)
}

spec fn Inboxes.only_differs_for(self, changed: Subscriber, before: Inboxes<V, E>) -> Bool {
  every other: Subscriber {
    other == changed
      or (@open.has(other) == before.open.has(other)
        and identical(@waiting_for(other), before.waiting_for(other)))
  }
}
