part of clock

// Two runs, one after the other, make a run to the later time.
pub proof fn runs_join<V: Owned + Copy, E: Owned + Copy, Tag: Owned + Copy>(
  first: Engine<V, E, Tag>,
  second: Engine<V, E, Tag>,
  third: Engine<V, E, Tag>,
  early: Time,
  late: Time,
  steps: Steps<V, E, Tag>,
) {
  require early <= late, leads_to(first, second, early, steps), leads_to(second, third, late, steps)
  claim leads_to(first, third, late, steps)

  prove every a: Rings {
    every b: Rings {
      if a.count >= 0
          and b.count >= 0
          and identical(after_rings(first, a.count, early, steps), some(second))
          and identical(after_rings(second, b.count, late, steps), some(third)) {
        leads_to(first, third, late, steps)
      }
    }
  } by {
    later_allows_more(first, a.count, early, late, steps)
    counts_add(first, second, a.count, b.count, late, steps)
  }
}

proof fn later_allows_more<V: Owned + Copy, E: Owned + Copy, Tag: Owned + Copy>(
  engine: Engine<V, E, Tag>,
  count: Int,
  early: Time,
  late: Time,
  steps: Steps<V, E, Tag>,
) {
  claim if early <= late and after_rings(engine, count, early, steps) is some(after) {
    identical(after_rings(engine, count, late, steps), some(after))
  }

  if count > 0 { later_allows_more(engine, count - 1, early, late, steps) }
}

proof fn counts_add<V: Owned + Copy, E: Owned + Copy, Tag: Owned + Copy>(
  first: Engine<V, E, Tag>,
  second: Engine<V, E, Tag>,
  count: Int,
  more: Int,
  time: Time,
  steps: Steps<V, E, Tag>,
) {
  claim if count >= 0
      and more >= 0
      and identical(after_rings(first, count, time, steps), some(second)) {
    identical(after_rings(first, count + more, time, steps), after_rings(second, more, time, steps))
  }

  if more > 0 { counts_add(first, second, count, more - 1, time, steps) }
}

// There's only one way to run until nothing is due.
pub proof fn runs_agree<V: Owned + Copy, E: Owned + Copy, Tag: Owned + Copy>(
  start: Engine<V, E, Tag>,
  one: Engine<V, E, Tag>,
  other: Engine<V, E, Tag>,
  time: Time,
  steps: Steps<V, E, Tag>,
) {
  require leads_to(start, one, time, steps), not one.is_due_by(time)
  require leads_to(start, other, time, steps), not other.is_due_by(time)
  claim identical(one, other)

  prove every a: Rings {
    every b: Rings {
      if a.count >= 0
          and b.count >= 0
          and identical(after_rings(start, a.count, time, steps), some(one))
          and identical(after_rings(start, b.count, time, steps), some(other)) {
        a.count == b.count
      }
    }
  } by {
    stays_finished(start, a.count, b.count, time, steps)
    stays_finished(start, b.count, a.count, time, steps)
  }
}

proof fn stays_finished<V: Owned + Copy, E: Owned + Copy, Tag: Owned + Copy>(
  engine: Engine<V, E, Tag>,
  count: Int,
  larger: Int,
  time: Time,
  steps: Steps<V, E, Tag>,
) {
  claim if 0 <= count < larger
      and after_rings(engine, count, time, steps) is some(after)
      and not after.is_due_by(time) {
    after_rings(engine, larger, time, steps) is none
  }

  if larger > 0 { stays_finished(engine, count, larger - 1, time, steps) }
}
