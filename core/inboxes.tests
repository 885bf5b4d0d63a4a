import ./events { Event }

fn at_start(event: Event<Int, Text>) -> Notification<Int, Text> { Notification { at: 0s, event } }

test "each subscriber collects its own notifications, once and in order" {
  var inboxes = Inboxes<Int, Text>.new()
  first = inboxes.add()
  second = inboxes.add()
  inboxes.deliver(second, at_start(:next(1)))
  inboxes.deliver(first, at_start(:next(2)))
  inboxes.deliver(second, at_start(:next(3)))
  expect inboxes.notified() == [first, second]

  expect inboxes.collect(second) == [at_start(:next(1)), at_start(:next(3))]
  expect inboxes.collect(second) == []
  expect inboxes.notified() == [first]
}

test "an ending closes the inbox, and is still collected" {
  ending = each(Event<Int, Text>.complete, :error("lost"))
  var inboxes = Inboxes<Int, Text>.new()
  subscriber = inboxes.add()
  inboxes.deliver(subscriber, at_start(ending))
  expect not inboxes.is_open(subscriber)
  expect inboxes.collect(subscriber) == [at_start(ending)]
  expect inboxes.open.is_empty() and inboxes.uncollected.is_empty()
}

test "closing an inbox keeps what had already arrived" {
  var inboxes = Inboxes<Int, Text>.new()
  subscriber = inboxes.add()
  inboxes.deliver(subscriber, at_start(:next(1)))
  inboxes.close(subscriber)
  expect not inboxes.is_open(subscriber)
  expect inboxes.collect(subscriber) == [at_start(:next(1))]
}
