// The rules that `on_event` and `on_alarm` claim. In each, `reaction` is what the call returned. If
// a rule has a `before`, that's the operator as the call found it, and `self` is as the call left
// it.

part of operators

// A relay changes no event, so the engine can drop it.
spec fn Operator.relays_unchanged(
  self,
  slot: Size,
  event: Event<V, E>,
  reaction: Reaction<V, E, Tag>,
) -> Bool {
  if @is_relay() and (slot == inner_slot or self is not :switch(_, _) | :queue(_, _)) {
    reaction.passes_on(event)
  }
}

// A value that's only passed on changes nothing, so the engine can have it skip the operator.
spec fn Operator.would_not_miss_a_skipped_value(
  self,
  before: Operator<V, E, Tag>,
  slot: Size,
  event: Event<V, E>,
  reaction: Reaction<V, E, Tag>,
) -> Bool {
  if before.lets_values_skip(slot) and event is :next(_) {
    reaction.passes_on(event) and identical(self, before)
  }
}

// No call changes which values can skip an operator, so the engine only has to ask once.
spec fn Operator.lets_the_same_values_skip(self, before: Operator<V, E, Tag>) -> Bool {
  every slot: Size { @lets_values_skip(slot) == before.lets_values_skip(slot) }
}

// Each value from a switch's outer stream either replaces the inner one or fails the switch.
spec fn Operator.switches_at_each_value(
  self,
  slot: Size,
  event: Event<V, E>,
  reaction: Reaction<V, E, Tag>,
) -> Bool {
  if self is :switch(_, _) and slot == 0 and event is :next(_) {
    reaction is :switch_to(_) | :send(:error(_))
  }
}

// A queue only has as many slots for inner streams as its limit allows.
spec fn Operator.queues_within_its_limit(
  self,
  before: Operator<V, E, Tag>,
  reaction: Reaction<V, E, Tag>,
) -> Bool {
  if before is :queue(_, earlier) {
    self is :queue(_, later)
      and later.limit == earlier.limit
      and if reaction is :add(_, new_slot) { inner_slot <= new_slot < inner_slot + earlier.limit }
  }
}

// Each value starts a timeout's wait again, and every event is passed on.
spec fn Operator.times_out_from_each_value(
  self,
  before: Operator<V, E, Tag>,
  event: Event<V, E>,
  now: Time,
  reaction: Reaction<V, E, Tag>,
) -> Bool {
  if before is :timeout(earlier) {
    reaction.passes_on(event) and if event is :next(_) { @due() == now + earlier.wait.micros() }
  }
}

// An error uses a retry's next wait, or goes through if none is left. Nothing else changes it.
spec fn Operator.retries_at_each_error(
  self,
  before: Operator<V, E, Tag>,
  event: Event<V, E>,
  now: Time,
  reaction: Reaction<V, E, Tag>,
) -> Bool {
  if before is :retry(earlier) {
    if event is :error(_) and earlier.waits.get(earlier.used_count) is some(wait) {
      self is :retry(later)
        and later.used_count == earlier.used_count + 1
        and if wait == 0s {
          reaction is :switch_to(again) and identical(again, earlier.upstream)
        } else {
          reaction is :nothing and @due() == now + wait.micros()
        }
    } else {
      reaction.passes_on(event) and identical(self, before)
    }
  }
}

// Each value starts a debounce's quiet period again, and only completion cuts that short.
spec fn Operator.debounces_each_event(
  self,
  before: Operator<V, E, Tag>,
  event: Event<V, E>,
  now: Time,
  reaction: Reaction<V, E, Tag>,
) -> Bool {
  if before is :debounce(earlier) {
    self is :debounce(later) and match event {
      :next(value) => reaction is :nothing and later.has_restarted(earlier, value, now)
      :complete => reaction is :send(:complete) | :send_and_complete(_)
        and identical(reaction.value(), earlier.waiting())
      :error(_) => reaction is :send(:error(_))
    }
  }
}

// A debounce sends what it held, once, and not before its quiet period is over.
spec fn Operator.debounces_on_alarm(
  self,
  before: Operator<V, E, Tag>,
  now: Time,
  reaction: Reaction<V, E, Tag>,
) -> Bool {
  if before is :debounce(earlier) {
    earlier.due() is some(due)
      and due <= now
      and reaction is :send(:next(sent))
      and identical(earlier.waiting(), some(sent))
      and @due() is none
  }
}

// Completion never loses what a throttle holds, and only waits as long as the spacing needs.
spec fn Operator.throttles_at_completion(
  self,
  before: Operator<V, E, Tag>,
  event: Event<V, E>,
  now: Time,
  reaction: Reaction<V, E, Tag>,
) -> Bool {
  if before is :throttle(earlier) and event is :complete {
    self is :throttle(later)
      and if earlier.waiting() is none {
        reaction is :send(:complete)
      } else if earlier.first_chance(now) == now {
        reaction is :send_and_complete(_)
          and identical(reaction.value(), earlier.waiting())
          and later.waiting() is none
      } else {
        reaction is :nothing
          and identical(later.waiting(), earlier.waiting())
          and later.is_completing
          and later.due() == earlier.first_chance(now)
      }
  }
}

// A throttle sends what it held, once, and then completes if its upstream has.
spec fn Operator.throttles_on_alarm(
  self,
  before: Operator<V, E, Tag>,
  reaction: Reaction<V, E, Tag>,
) -> Bool {
  if before is :throttle(earlier) and earlier.waiting() is not none {
    self is :throttle(later)
      and later.waiting() is none
      and identical(reaction.value(), earlier.waiting())
      and (reaction is :send_and_complete(_)) == earlier.is_completing
  }
}

// Whether a throttle that sent a value did so a whole window after its last.
spec fn Operator.keeps_throttling(
  self,
  before: Operator<V, E, Tag>,
  reaction: Reaction<V, E, Tag>,
  now: Time,
) -> Bool {
  if before is :throttle(earlier) {
    self is :throttle(later) and later.keeps_its_distance(earlier, reaction.value(), now)
  }
}

spec fn Reaction.passes_on(self, event: Event<V, E>) -> Bool {
  self is :send(sent) and identical(sent, event)
}

spec fn Reaction.value(self) -> V? {
  if self is :send(:next(value)) | :send_and_complete(value) { value } else { none }
}
