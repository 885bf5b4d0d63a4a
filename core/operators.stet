// What each operator does with an event. An operator knows nothing of its neighbors: it changes its
// own state, and returns a reaction for the engine to carry out. proofs/operators.stet spells
// out the rules that the claims name.

part proofs/operators

import ./events { Event }
import ./latest { Latest }
import ./pacing { Debounce, Delay, Throttle }
import ./queues { Queue }
import ./retries { Retry }
import ./scripts { Script }
import ./steps { Answer, Steps }
import ./streams { Stream }
import ./switches { Switch }
import ./timeouts { Timeout }
import ./times { Period, Time }

// An operator that switches has its own upstream in slot 0, and the stream it switched to in this.
// A queue's inner streams fill the slots from this one up.
internal const inner_slot = 1

internal type Operator<V: Owned + Copy, E: Owned + Copy, Tag: Owned + Copy> =
  | input(Size)   // The engine sends this one's events, from the input with that index.
  | shared(Size)  // Likewise, from a shared upstream.
  | request(V)    // Likewise, from the caller's replies.
  | script(Script<V, E>)
  | interval(Interval<V>)
  | map(Tag)
  | filter(Tag)
  | filter_changes(Tag, V?)  // The last value that was sent.
  | scan(Tag, V)
  | take_first(Size)  // How many values are left to send.
  | debounce(Debounce<V>)
  | throttle(Throttle<V>)
  | delay(Delay<V, E>)
  | timeout(Timeout<E>)
  | merge(Size)  // How many upstreams haven't completed.
  | combine(Combine<V, Tag>)
  | switch(Tag, Switch)
  | queue(Tag, Queue<V>)
  | recover(Stream<V, E, Tag>?)  // The fallback, until it's used.
  | retry(Retry<V, E, Tag>)

internal data Interval<V: Owned + Copy> { period: Period, value: V, due: Time = 0 }

internal data Combine<V: Owned + Copy, Tag: Owned + Copy> {
  tag: Tag,
  latest: Latest<V>,
  running_count: Size,
}

internal type Reaction<V: Owned + Copy, E: Owned + Copy, Tag: Owned + Copy> =
  | nothing
  | send(Event<V, E>)
  | send_and_complete(V)
  | switch_to(Stream<V, E, Tag>)  // Stops whatever is in the inner slot, and starts this there.
  | add(Stream<V, E, Tag>, Size)  // Starts this in that slot, which has to be the next.

internal fn Operator.start(edit self, now: Time) {
  if edit self is :script(script) { script.start(now) }
  if edit self is :interval(interval) { interval.due = now + interval.period.micros() }
  if edit self is :timeout(timeout) { timeout.start_waiting(now) }
}

// When the operator next wants `on_alarm` to be called.
internal fn Operator.due(self) -> Time? {
  match self {
    :script(script) => script.due()
    :interval(interval) => interval.due
    :debounce(debounce) => debounce.due()
    :throttle(throttle) => throttle.due()
    :delay(delay) => delay.due()
    :timeout(timeout) => timeout.due()
    :retry(retry) => retry.due()
    else => none
  }
}

// Whether it has just one upstream left, and will only ever pass on what that sends. The engine
// drops such an operator.
internal fn Operator.is_relay(self) -> Bool {
  match self {
    :merge(running_count) => running_count == 1
    :switch(_, switch) => not switch.may_switch_again()
    :queue(_, queue) => queue.remaining() == 1
    :recover(fallback) => fallback is none
    else => false
  }
}

// Whether it does nothing with any value from this slot but pass it on. The engine has those values
// skip it, but not an ending, which may still matter.
internal fn Operator.lets_values_skip(self, slot: Size) -> Bool {
  match self {
    :merge(_) | :recover(_) | :retry(_) => true
    :switch(_, _) => slot == inner_slot
    :queue(_, _) => slot >= inner_slot
    else => false
  }
}

internal fn Operator.on_alarm(edit self, now: Time) -> Reaction<V, E, Tag> {
  proved require @due() is some(due) and due <= now

  claim @debounces_on_alarm(old self, now, result)
  claim @throttles_on_alarm(old self, result)
  claim @keeps_throttling(old self, result, now)
  claim @lets_the_same_values_skip(old self)

  match edit self {
    :script(script) => :send(script.play_next())
    :interval(interval) => {
      interval.due += interval.period.micros()
      :send(:next(interval.value))
    }
    :debounce(debounce) => :send(:next(debounce.release() else panic("only a held value is due")))
    :throttle(throttle) => {
      value = throttle.close(now) else return :nothing
      if throttle.is_completing { :send_and_complete(value) } else { :send(:next(value)) }
    }
    :delay(delay) => :send(delay.release() else panic("only a held event is due"))
    :timeout(timeout) => :send(:error(timeout.error))
    :retry(retry) => :switch_to(retry.stop_waiting())
    else => panic("only an operator that's due gets an alarm")
  }
}

// Takes an event from one of the operator's upstreams, whose slots are numbered from 0.
internal fn Operator.on_event(
  edit self,
  slot: Size,
  take event: Event<V, E>,
  now: Time,
  steps: Steps<V, E, Tag>,
) -> Reaction<V, E, Tag> {
  // The engine relies on these.
  claim (old self).relays_unchanged(slot, old event, result)
  claim @would_not_miss_a_skipped_value(old self, slot, old event, result)
  claim @lets_the_same_values_skip(old self)
  claim if old self is :request(_) { self is :request(_) }

  // These are the operators' own rules.
  claim (old self).switches_at_each_value(slot, old event, result)
  claim @queues_within_its_limit(old self, result)
  claim @times_out_from_each_value(old self, old event, now, result)
  claim @retries_at_each_error(old self, old event, now, result)
  claim @debounces_each_event(old self, old event, now, result)
  claim @throttles_at_completion(old self, old event, now, result)
  claim @keeps_throttling(old self, result, now)

  match take event {
    :next(value) => @on_value(slot, value, now, steps)
    :complete => @on_complete(slot, now, steps)
    :error(error) => @on_error(error, now)
  }
}

fn Operator.on_value(
  edit self,
  slot: Size,
  take value: V,
  now: Time,
  steps: Steps<V, E, Tag>,
) -> Reaction<V, E, Tag> {
  match edit self {
    :input(_) | :shared(_) | :request(_) | :script(_) | :interval(_) =>
      panic("a source has no upstream")
    :map(tag) => :send(computed(steps(tag, [value])))
    :filter(tag) => filtered(steps(tag, [value]), value)
    :filter_changes(tag, last_sent) => {
      answer = if last_sent is some(last) { steps(tag, [last, value]) } else { :keep(true) }
      reaction = filtered(answer, value)
      if reaction is :send(:next(sent)) { last_sent = sent }
      reaction
    }
    :take_first(remaining) => {
      remaining -= 1
      if remaining == 0 { :send_and_complete(value) } else { :send(:next(value)) }
    }
    :scan(tag, total) => {
      event = computed(steps(tag, [total, value]))
      if event is :next(new_total) { total = new_total }
      :send(event)
    }
    :debounce(debounce) => {
      debounce.hold(value, now)
      :nothing
    }
    :throttle(throttle) => :send(:next(throttle.offer(value, now) else return :nothing))
    :delay(delay) => delayed(edit delay, :next(value), now)
    :timeout(timeout) => {
      timeout.start_waiting(now)
      :send(:next(value))
    }
    :merge(_) | :recover(_) | :retry(_) => :send(:next(value))
    :combine(combine) => {
      combine.latest.set(slot, value)
      values = combine.latest.values() else return :nothing
      :send(computed(steps(combine.tag, values)))
    }
    :switch(_, _) if slot == inner_slot => :send(:next(value))
    :switch(tag, switch) => {
      switch.start_inner()
      followed(steps(tag, [value]), :instead)
    }
    :queue(_, _) if slot >= inner_slot => :send(:next(value))
    :queue(tag, queue) => {
      next = queue.offer(value) else return :nothing
      followed(steps(tag, [next]), :beside(newest_slot(queue)))
    }
  }
}

fn Operator.on_complete(
  edit self,
  slot: Size,
  now: Time,
  steps: Steps<V, E, Tag>,
) -> Reaction<V, E, Tag> {
  match edit self {
    :debounce(debounce) => :send_and_complete(debounce.release() else return :send(:complete))
    :throttle(throttle) if throttle.is_holding() =>
      :send_and_complete(throttle.complete(now) else return :nothing)
    :delay(delay) => delayed(edit delay, :complete, now)
    :merge(running_count) => {
      running_count -= 1
      complete_if(running_count == 0)
    }
    :combine(combine) => {
      combine.running_count -= 1
      complete_if(combine.running_count == 0 or not combine.latest.has(slot))
    }
    :switch(_, switch) => {
      if slot == inner_slot { switch.complete_inner() } else { switch.complete_outer() }
      complete_if(switch.is_done())
    }
    :queue(tag, queue) => {
      if slot < inner_slot {
        queue.complete_outer()
      } else if queue.complete_inner() is some(next) {
        return followed(steps(tag, [next]), :beside(newest_slot(queue)))
      }

      complete_if(queue.remaining() == 0)
    }
    else => :send(:complete)
  }
}

fn Operator.on_error(edit self, take error: E, now: Time) -> Reaction<V, E, Tag> {
  match edit self {
    :delay(delay) => delayed(edit delay, :error(error), now)
    :recover(fallback) => :switch_to(fallback.take() else return :send(:error(error)))
    :retry(retry) if retry.has_a_wait_left() =>
      :switch_to(retry.start_waiting(now) else return :nothing)
    else => :send(:error(error))
  }
}

fn delayed<V: Owned + Copy, E: Owned + Copy, Tag: Owned + Copy>(
  edit delay: Delay<V, E>,
  take event: Event<V, E>,
  now: Time,
) -> Reaction<V, E, Tag> {
  delay.hold(event, now)
  :nothing
}

fn complete_if<V: Owned + Copy, E: Owned + Copy, Tag: Owned + Copy>(
  is_done: Bool,
) -> Reaction<V, E, Tag> {
  if is_done { :send(:complete) } else { :nothing }
}

fn computed<V: Owned + Copy, E: Owned + Copy, Tag: Owned + Copy>(
  take answer: Answer<V, E, Tag>,
) -> Event<V, E> {
  match take answer {
    :value(value) => :next(value)
    :error(error) => :error(error)
    else => panic("a step for map, scan or combine_latest must answer :value or :error")
  }
}

fn filtered<V: Owned + Copy, E: Owned + Copy, Tag: Owned + Copy>(
  take answer: Answer<V, E, Tag>,
  take value: V,
) -> Reaction<V, E, Tag> {
  match take answer {
    :keep(true) => :send(:next(value))
    :keep(false) => :nothing
    :error(error) => :send(:error(error))
    else => panic("a step for filter or filter_changes must answer :keep or :error")
  }
}

// Where an inner stream goes. A switch's goes instead of the one before, and a queue's goes beside
// the others, in this slot.
type Placement = instead | beside(Size)

fn followed<V: Owned + Copy, E: Owned + Copy, Tag: Owned + Copy>(
  take answer: Answer<V, E, Tag>,
  placement: Placement,
) -> Reaction<V, E, Tag> {
  match take answer {
    :stream(inner) => if placement is :beside(slot) { :add(inner, slot) } else { :switch_to(inner) }
    :error(error) => :send(:error(error))
    else => match placement {
      :instead => panic("a step for switch_map must answer :stream or :error")
      :beside(_) => panic("a step for queue_map must answer :stream or :error")
    }
  }
}

// The slot for the stream that a queue has just counted as running. The engine leaves no gaps
// among a queue's slots, so that's the last of them.
fn newest_slot<V: Owned + Copy>(queue: Queue<V>) -> Size { inner_slot + queue.running_count - 1 }
