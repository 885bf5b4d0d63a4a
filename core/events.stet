// What a stream sends.

// A stream sends any number of values, and then at most one `complete` or `error`.
pub type Event<V, E> = next(V) | complete | error(E)

pub fn Event.is_ending(self) -> Bool { self is not :next(_) }

// Another package can't print these types by their parts, so each says how it's shown.
Event<V: Shown, E: Shown> is Shown {
  fn text(self) -> Text {
    match self {
      :next(value) => "next({value})"
      :complete => "complete"
      :error(error) => "error({error})"
    }
  }
}

// An event, and the time at which it happened.
pub data Notification<V, E> { at: Duration, event: Event<V, E> }

Notification<V: Shown, E: Shown> is Shown {
  fn text(self) -> Text { "{@event} at {@at}" }
}
