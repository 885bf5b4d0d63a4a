// What a stream sends.

// A stream sends any number of values, and then at most one `complete` or `error`.
pub type Event<V, E> = next(V) | complete | error(E)

pub fn Event.is_ending(self) -> Bool { self is not :next(_) }

// An event, and the time at which it happened.
pub data Notification<V, E> { at: Duration, event: Event<V, E> }
