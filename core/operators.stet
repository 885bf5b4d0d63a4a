// What each operator does with an event. An operator knows nothing of its neighbors: it changes its
// own state, and returns a reaction for the engine to carry out.

import ./events { Event }
import ./latest { Latest }
import ./pacing { Debounce, Delay, Throttle }
import ./queues { Queue }
import ./retries { Retry }
import ./scripts { Script }
import ./steps { Answer, Steps }
import ./streams { Stream }
import ./switches { Switch }
import ./timeouts { Timeout }
import ./times { Period, Time }

// An operator that switches has its own upstream in slot 0, and the stream it switched to in this.
// A queue's inner streams fill the slots from this one up.
internal const inner_slot = 1

internal type Operator<V: Owned + Copy, E: Owned + Copy, Tag: Owned + Copy> =
  | input(Size)   // The engine sends this one's events, from the input with that index.
  | shared(Size)  // Likewise, from a shared upstream.
  | request(V)    // Likewise, from the caller's replies.
  | script(Script<V, E>)
  | interval(Interval<V>)
  | map(Tag)
  | filter(Tag)
  | filter_changes(Tag, V?)  // The last value that was sent.
  | scan(Tag, V)
  | take_first(Size)  // How many values are left to send.
  | debounce(Debounce<V>)
  | throttle(Throttle<V>)
  | delay(Delay<V, E>)
  | timeout(Timeout<E>)
  | merge(Size)  // How many upstreams haven't completed.
  | combine(Combine<V, Tag>)
  | switch(Tag, Switch)
  | queue(Tag, Queue<V>)
  | recover(Stream<V, E, Tag>?)  // The fallback, until it's used.
  | retry(Retry<V, E, Tag>)

internal data Interval<V: Owned + Copy> { period: Period, value: V, due: Time = 0 }

internal data Combine<V: Owned + Copy, Tag: Owned + Copy> {
  tag: Tag,
  latest: Latest<V>,
  running_count: Size,
}

internal type Reaction<V: Owned + Copy, E: Owned + Copy, Tag: Owned + Copy> =
  | nothing
  | send(Event<V, E>)
  | send_and_complete(V)
  | switch_to(Stream<V, E, Tag>)  // Stops whatever is in the inner slot, and starts this there.
  | add(Stream<V, E, Tag>, Size)  // Starts this in that slot, which has to be the next.

internal fn Operator.start(edit self, now: Time) {
  if edit self is :script(script) { script.start(now) }
  if edit self is :interval(interval) { interval.due = now + interval.period.micros() }
  if edit self is :timeout(timeout) { timeout.start_waiting(now) }
}

// When the operator next wants `on_alarm` to be called.
internal fn Operator.due(self) -> Time? {
  match self {
    :script(script) => script.due()
    :interval(interval) => interval.due
    :debounce(debounce) => debounce.due()
    :throttle(throttle) => throttle.due()
    :delay(delay) => delay.due()
    :timeout(timeout) => timeout.due()
    :retry(retry) => retry.due()
    else => none
  }
}

// Whether it has just one upstream left, and will only ever pass on what that sends. The engine
// drops such an operator.
internal fn Operator.is_relay(self) -> Bool {
  match self {
    :merge(running_count) => running_count == 1
    :switch(_, switch) => not switch.may_switch_again()
    :queue(_, queue) => queue.remaining() == 1
    :recover(fallback) => fallback is none
    else => false
  }
}

// Whether it does nothing with any value from this slot but pass it on. The engine has those values
// skip it, but not an ending, which may still matter.
internal fn Operator.lets_values_skip(self, slot: Size) -> Bool {
  match self {
    :merge(_) | :recover(_) | :retry(_) => true
    :switch(_, _) => slot == inner_slot
    :queue(_, _) => slot >= inner_slot
    else => false
  }
}

internal fn Operator.on_alarm(edit self, now: Time) -> Reaction<V, E, Tag> {
  proved require @due() is some(due) and due <= now

  // A debounce sends what it held, once, and not before its quiet period is over.
  claim if old self is :debounce(before) {
    before.due() is some(due)
      and due <= now
      and result is :send(:next(sent))
      and identical(before.waiting(), some(sent))
      and @due() is none
  }

  // A throttle sends what it held, once, and then completes if its upstream has.
  claim if old self is :throttle(before) and before.waiting() is not none {
    self is :throttle(after)
      and after.waiting() is none
      and identical(result.value(), before.waiting())
      and (result is :send_and_complete(_)) == before.is_completing
  }

  claim @keeps_throttling(old self, result, now)
  claim @lets_the_same_values_skip(old self)

  match edit self {
    :script(script) => :send(script.play_next())
    :interval(interval) => {
      interval.due += interval.period.micros()
      :send(:next(interval.value))
    }
    :debounce(debounce) => :send(:next(debounce.release() else panic("only a held value is due")))
    :throttle(throttle) => {
      value = throttle.close(now) else return :nothing
      if throttle.is_completing { :send_and_complete(value) } else { :send(:next(value)) }
    }
    :delay(delay) => :send(delay.release() else panic("only a held event is due"))
    :timeout(timeout) => :send(:error(timeout.error))
    :retry(retry) => :switch_to(retry.stop_waiting())
    else => panic("only an operator that's due gets an alarm")
  }
}

// Takes an event from one of the operator's upstreams, whose slots are numbered from 0.
internal fn Operator.on_event(
  edit self,
  slot: Size,
  take event: Event<V, E>,
  now: Time,
  steps: Steps<V, E, Tag>,
) -> Reaction<V, E, Tag> {
  // Each value from a switch's outer stream either replaces the inner one or fails the switch.
  claim if old self is :switch(_, _) and slot == 0 and old event is :next(_) {
    result is :switch_to(_) | :send(:error(_))
  }

  // A relay changes no event, so the engine can drop it.
  claim if (old self).is_relay()
      and (slot == inner_slot or old self is not :switch(_, _) | :queue(_, _)) {
    result is :send(sent) and identical(sent, old event)
  }

  // A value that's only passed on changes nothing, so the engine can have it skip the operator.
  claim if (old self).lets_values_skip(slot) and old event is :next(_) {
    result is :send(sent) and identical(sent, old event) and identical(self, old self)
  }

  // A queue only has as many slots for inner streams as its limit allows.
  claim if old self is :queue(_, before) {
    self is :queue(_, after)
      and after.limit == before.limit
      and if result is :add(_, new_slot) { inner_slot <= new_slot < inner_slot + before.limit }
  }

  // Each value starts a timeout's wait again, and every event is passed on.
  claim if old self is :timeout(before) {
    result is :send(sent)
      and identical(sent, old event)
      and if old event is :next(_) { @due() == now + before.wait.micros() }
  }

  // An error uses a retry's next wait, or goes through if none is left. Nothing else changes it.
  claim if old self is :retry(before) {
    if old event is :error(_) and before.waits.get(before.used_count) is some(wait) {
      self is :retry(after)
        and after.used_count == before.used_count + 1
        and if wait == 0s {
          result is :switch_to(again) and identical(again, before.upstream)
        } else {
          result is :nothing and @due() == now + wait.micros()
        }
    } else {
      result is :send(sent) and identical(sent, old event) and identical(self, old self)
    }
  }

  // Each value starts a debounce's quiet period again, and only completion cuts that short.
  claim if old self is :debounce(before) {
    self is :debounce(after) and match old event {
      :next(value) => result is :nothing and after.has_restarted(before, value, now)
      :complete => result is :send(:complete) | :send_and_complete(_)
        and identical(result.value(), before.waiting())
      :error(_) => result is :send(:error(_))
    }
  }

  // Completion never loses what a throttle holds, and only waits as long as the spacing needs.
  claim if old self is :throttle(before) and old event is :complete {
    self is :throttle(after)
      and if before.waiting() is none {
        result is :send(:complete)
      } else if before.first_chance(now) == now {
        result is :send_and_complete(_)
          and identical(result.value(), before.waiting())
          and after.waiting() is none
      } else {
        result is :nothing
          and identical(after.waiting(), before.waiting())
          and after.is_completing
          and after.due() == before.first_chance(now)
      }
  }

  claim @keeps_throttling(old self, result, now)
  claim @lets_the_same_values_skip(old self)
  claim if old self is :request(_) { self is :request(_) }

  match take event {
    :next(value) => @on_value(slot, value, now, steps)
    :complete => @on_complete(slot, now, steps)
    :error(error) => @on_error(error, now)
  }
}

fn Operator.on_value(
  edit self,
  slot: Size,
  take value: V,
  now: Time,
  steps: Steps<V, E, Tag>,
) -> Reaction<V, E, Tag> {
  match edit self {
    :input(_) | :shared(_) | :request(_) | :script(_) | :interval(_) =>
      panic("a source has no upstream")
    :map(tag) => :send(computed(steps(tag, [value])))
    :filter(tag) => filtered(steps(tag, [value]), value)
    :filter_changes(tag, last_sent) => {
      answer = if last_sent is some(last) { steps(tag, [last, value]) } else { :keep(true) }
      reaction = filtered(answer, value)
      if reaction is :send(:next(sent)) { last_sent = sent }
      reaction
    }
    :take_first(remaining) => {
      remaining -= 1
      if remaining == 0 { :send_and_complete(value) } else { :send(:next(value)) }
    }
    :scan(tag, total) => {
      event = computed(steps(tag, [total, value]))
      if event is :next(new_total) { total = new_total }
      :send(event)
    }
    :debounce(debounce) => {
      debounce.hold(value, now)
      :nothing
    }
    :throttle(throttle) => :send(:next(throttle.offer(value, now) else return :nothing))
    :delay(delay) => delayed(edit delay, :next(value), now)
    :timeout(timeout) => {
      timeout.start_waiting(now)
      :send(:next(value))
    }
    :merge(_) | :recover(_) | :retry(_) => :send(:next(value))
    :combine(combine) => {
      combine.latest.set(slot, value)
      values = combine.latest.values() else return :nothing
      :send(computed(steps(combine.tag, values)))
    }
    :switch(_, _) if slot == inner_slot => :send(:next(value))
    :switch(tag, switch) => {
      switch.start_inner()
      followed(steps(tag, [value]), :instead)
    }
    :queue(_, _) if slot >= inner_slot => :send(:next(value))
    :queue(tag, queue) => {
      next = queue.offer(value) else return :nothing
      followed(steps(tag, [next]), :beside(newest_slot(queue)))
    }
  }
}

fn Operator.on_complete(
  edit self,
  slot: Size,
  now: Time,
  steps: Steps<V, E, Tag>,
) -> Reaction<V, E, Tag> {
  match edit self {
    :debounce(debounce) => :send_and_complete(debounce.release() else return :send(:complete))
    :throttle(throttle) if throttle.is_holding() =>
      :send_and_complete(throttle.complete(now) else return :nothing)
    :delay(delay) => delayed(edit delay, :complete, now)
    :merge(running_count) => {
      running_count -= 1
      complete_if(running_count == 0)
    }
    :combine(combine) => {
      combine.running_count -= 1
      complete_if(combine.running_count == 0 or not combine.latest.has(slot))
    }
    :switch(_, switch) => {
      if slot == inner_slot { switch.complete_inner() } else { switch.complete_outer() }
      complete_if(switch.is_done())
    }
    :queue(tag, queue) => {
      if slot < inner_slot {
        queue.complete_outer()
      } else if queue.complete_inner() is some(next) {
        return followed(steps(tag, [next]), :beside(newest_slot(queue)))
      }

      complete_if(queue.remaining() == 0)
    }
    else => :send(:complete)
  }
}

fn Operator.on_error(edit self, take error: E, now: Time) -> Reaction<V, E, Tag> {
  match edit self {
    :delay(delay) => delayed(edit delay, :error(error), now)
    :recover(fallback) => :switch_to(fallback.take() else return :send(:error(error)))
    :retry(retry) if retry.has_a_wait_left() =>
      :switch_to(retry.start_waiting(now) else return :nothing)
    else => :send(:error(error))
  }
}

fn delayed<V: Owned + Copy, E: Owned + Copy, Tag: Owned + Copy>(
  edit delay: Delay<V, E>,
  take event: Event<V, E>,
  now: Time,
) -> Reaction<V, E, Tag> {
  delay.hold(event, now)
  :nothing
}

fn complete_if<V: Owned + Copy, E: Owned + Copy, Tag: Owned + Copy>(
  is_done: Bool,
) -> Reaction<V, E, Tag> {
  if is_done { :send(:complete) } else { :nothing }
}

fn computed<V: Owned + Copy, E: Owned + Copy, Tag: Owned + Copy>(
  take answer: Answer<V, E, Tag>,
) -> Event<V, E> {
  match take answer {
    :value(value) => :next(value)
    :error(error) => :error(error)
    else => panic("a step for map, scan or combine_latest must answer :value or :error")
  }
}

fn filtered<V: Owned + Copy, E: Owned + Copy, Tag: Owned + Copy>(
  take answer: Answer<V, E, Tag>,
  take value: V,
) -> Reaction<V, E, Tag> {
  match take answer {
    :keep(true) => :send(:next(value))
    :keep(false) => :nothing
    :error(error) => :send(:error(error))
    else => panic("a step for filter or filter_changes must answer :keep or :error")
  }
}

// Where an inner stream goes. A switch's goes instead of the one before, and a queue's goes beside
// the others, in this slot.
type Placement = instead | beside(Size)

fn followed<V: Owned + Copy, E: Owned + Copy, Tag: Owned + Copy>(
  take answer: Answer<V, E, Tag>,
  placement: Placement,
) -> Reaction<V, E, Tag> {
  match take answer {
    :stream(inner) => if placement is :beside(slot) { :add(inner, slot) } else { :switch_to(inner) }
    :error(error) => :send(:error(error))
    else => match placement {
      :instead => panic("a step for switch_map must answer :stream or :error")
      :beside(_) => panic("a step for queue_map must answer :stream or :error")
    }
  }
}

// The slot for the stream that a queue has just counted as running. The engine leaves no gaps
// among a queue's slots, so that's the last of them.
fn newest_slot<V: Owned + Copy>(queue: Queue<V>) -> Size { inner_slot + queue.running_count - 1 }

// The claims above are written in terms of these definitions.

spec fn Reaction.value(self) -> V? {
  if self is :send(:next(value)) | :send_and_complete(value) { value } else { none }
}

// Whether a throttle that sent a value did so a whole window after its last.
spec fn Operator.keeps_throttling(
  self,
  before: Operator<V, E, Tag>,
  reaction: Reaction<V, E, Tag>,
  now: Time,
) -> Bool {
  if before is :throttle(earlier) {
    self is :throttle(later) and later.keeps_its_distance(earlier, reaction.value(), now)
  }
}

spec fn Operator.lets_the_same_values_skip(self, before: Operator<V, E, Tag>) -> Bool {
  every slot: Size { @lets_values_skip(slot) == before.lets_values_skip(slot) }
}
