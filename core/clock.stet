// Moves an engine through time. Its claims, with the lemmas in the part, are what proved.stet needs
// to show that the size of the steps doesn't matter.

part proofs/clock

import ./engine { Engine }
import ./steps { Steps }
import ./times { Time }

// Sets off every alarm that's due by `time`, including those that are set on the way.
pub fn run_until<V: Owned + Copy, E: Owned + Copy, Tag: Owned + Copy>(
  edit engine: Engine<V, E, Tag>,
  time: Time,
  steps: Steps<V, E, Tag>,
) {
  claim not engine.is_due_by(time)
  claim leads_to(old engine, engine, time, steps)

  spec var rings = Rings { count: 0 }
  while engine.is_due_by(time) {
    invariant identical(after_rings(old engine, rings.count, time, steps), some(engine))

    engine.ring_next(steps)
    spec rings = Rings { count: rings.count + 1 }
  }
}

// Whether `after` comes from `before` by nothing but alarms that were due by `time`.
pub spec fn leads_to<V: Owned + Copy, E: Owned + Copy, Tag: Owned + Copy>(
  before: Engine<V, E, Tag>,
  after: Engine<V, E, Tag>,
  time: Time,
  steps: Steps<V, E, Tag>,
) -> Bool {
  any rings: Rings {
    rings.count >= 0 and identical(after_rings(before, rings.count, time, steps), some(after))
  }
}

// A count that has no upper limit.
pub spec data Rings { count: Int }

// The engine after this many alarms, or none if fewer than that are due by `time`.
spec fn after_rings<V: Owned + Copy, E: Owned + Copy, Tag: Owned + Copy>(
  engine: Engine<V, E, Tag>,
  count: Int,
  time: Time,
  steps: Steps<V, E, Tag>,
) -> Engine<V, E, Tag>? {
  if count <= 0 { return engine }
  before = try after_rings(engine, count - 1, time, steps)
  if not before.is_due_by(time) { return none }
  rung(before, steps)
}

// `ring_next` in a form that a claim can call.
fn rung<V: Owned + Copy, E: Owned + Copy, Tag: Owned + Copy>(
  engine: Engine<V, E, Tag>,
  steps: Steps<V, E, Tag>,
) -> Engine<V, E, Tag> {
  var after = copy engine
  after.ring_next(steps)
  after
}
