// What each operator does with an event. An operator knows nothing of its neighbors: it changes its
// own state, and returns a reaction for the engine to carry out.

import ./events { Event }
import ./steps { Answer, Steps }

internal type Operator<V: Owned + Copy, E: Owned + Copy, Tag: Owned + Copy> =
  | input(Size)  // The engine sends this one's events, from the input with that index.
  | map(Tag)
  | filter(Tag)
  | scan(Tag, V)

internal type Reaction<V: Owned + Copy, E: Owned + Copy, Tag: Owned + Copy> =
  | nothing
  | send(Event<V, E>)

internal fn Operator.on_value(
  edit self,
  take value: V,
  steps: Steps<V, E, Tag>,
) -> Reaction<V, E, Tag> {
  match edit self {
    :input(_) => panic("a source has no upstream")
    :map(tag) => :send(computed(steps(tag, [value])))
    :filter(tag) => filtered(steps(tag, [value]), value)
    :scan(tag, total) => {
      event = computed(steps(tag, [total, value]))
      if event is :next(new_total) { total = new_total }
      :send(event)
    }
  }
}

fn computed<V: Owned + Copy, E: Owned + Copy, Tag: Owned + Copy>(
  take answer: Answer<V, E, Tag>,
) -> Event<V, E> {
  match take answer {
    :value(value) => :next(value)
    :error(error) => :error(error)
    else => panic("a step for map or scan must answer :value or :error")
  }
}

fn filtered<V: Owned + Copy, E: Owned + Copy, Tag: Owned + Copy>(
  take answer: Answer<V, E, Tag>,
  take value: V,
) -> Reaction<V, E, Tag> {
  match take answer {
    :keep(true) => :send(:next(value))
    :keep(false) => :nothing
    :error(error) => :send(:error(error))
    else => panic("a step for filter must answer :keep or :error")
  }
}
