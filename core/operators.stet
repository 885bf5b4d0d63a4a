// What each operator does with an event. An operator knows nothing of its neighbors: it changes its
// own state, and returns a reaction for the engine to carry out.

import ./events { Event }
import ./scripts { Script }
import ./steps { Answer, Steps }
import ./times { Period, Time }

internal type Operator<V: Owned + Copy, E: Owned + Copy, Tag: Owned + Copy> =
  | input(Size)  // The engine sends this one's events, from the input with that index.
  | script(Script<V, E>)
  | interval(Interval<V>)
  | map(Tag)
  | filter(Tag)
  | scan(Tag, V)

internal data Interval<V: Owned + Copy> { period: Period, value: V, due: Time = 0 }

internal type Reaction<V: Owned + Copy, E: Owned + Copy, Tag: Owned + Copy> =
  | nothing
  | send(Event<V, E>)

internal fn Operator.start(edit self, now: Time) {
  if edit self is :script(script) { script.start(now) }
  if edit self is :interval(interval) { interval.due = now + interval.period.micros() }
}

// When the operator next wants `on_alarm` to be called.
internal fn Operator.due(self) -> Time? {
  match self {
    :script(script) => script.due()
    :interval(interval) => interval.due
    else => none
  }
}

internal fn Operator.on_alarm(edit self) -> Reaction<V, E, Tag> {
  match edit self {
    :script(script) => :send(script.play_next())
    :interval(interval) => {
      interval.due += interval.period.micros()
      :send(:next(interval.value))
    }
    else => panic("only an operator that's due gets an alarm")
  }
}

internal fn Operator.on_value(
  edit self,
  take value: V,
  steps: Steps<V, E, Tag>,
) -> Reaction<V, E, Tag> {
  match edit self {
    :input(_) | :script(_) | :interval(_) => panic("a source has no upstream")
    :map(tag) => :send(computed(steps(tag, [value])))
    :filter(tag) => filtered(steps(tag, [value]), value)
    :scan(tag, total) => {
      event = computed(steps(tag, [total, value]))
      if event is :next(new_total) { total = new_total }
      :send(event)
    }
  }
}

fn computed<V: Owned + Copy, E: Owned + Copy, Tag: Owned + Copy>(
  take answer: Answer<V, E, Tag>,
) -> Event<V, E> {
  match take answer {
    :value(value) => :next(value)
    :error(error) => :error(error)
    else => panic("a step for map or scan must answer :value or :error")
  }
}

fn filtered<V: Owned + Copy, E: Owned + Copy, Tag: Owned + Copy>(
  take answer: Answer<V, E, Tag>,
  take value: V,
) -> Reaction<V, E, Tag> {
  match take answer {
    :keep(true) => :send(:next(value))
    :keep(false) => :nothing
    :error(error) => :send(:error(error))
    else => panic("a step for filter must answer :keep or :error")
  }
}
