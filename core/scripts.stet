// A source that plays a list of events, timed from the moment that it starts.

import ./events { Event, Notification }
import ./times { Time }

// A notification that can't be in a script, by its index.
pub type BadScript = negative_time(Size) | out_of_order(Size) | after_ending(Size)

BadScript is Shown {
  fn text(self) -> Text {
    match self {
      :negative_time(index) => "notification {index} has a negative time"
      :out_of_order(index) => "notification {index} is earlier than the one before it"
      :after_ending(index) => "notification {index} follows a completion or an error"
    }
  }
}

internal fn check<V, E>(notifications: [Notification<V, E>]) fails BadScript {
  // A script is accepted exactly if it starts no sooner than 0s, keeps its order and ends only
  // once.
  claim succeeds == every index in 0..notifications.size {
    notifications[index].at >= 0s
      and if index > 0 {
        notifications[index - 1].event is :next(_)
          and notifications[index - 1].at <= notifications[index].at
      }
  }

  for index, notification in notifications {
    if notification.at < 0s { fail :negative_time(index) }
    previous = notifications.get(index - 1) else continue
    if previous.event.is_ending() { fail :after_ending(index) }
    if previous.at > notification.at { fail :out_of_order(index) }
  }
}

internal type Script<V: Owned + Copy, E: Owned + Copy> {
  notifications: Frozen<List<Notification<V, E>>>,
  started: Time = 0,
  played_count: Size = 0,
}

Script is Equal

internal fn Script.new(take notifications: List<Notification<V, E>>) -> Script<V, E> {
  Script { notifications: Frozen.of(notifications) }
}

internal fn Script.start(edit self, now: Time) { @started = now }

internal fn Script.due(self) -> Time? {
  upcoming = try @notifications.get(@played_count)
  @started + upcoming.at.micros()
}

internal fn Script.play_next(edit self) -> Event<V, E> {
  @played_count += 1
  @notifications[@played_count - 1].event
}
