// Laws about several calls. This file is only here for its proofs, and users can't import it.

import ./core/clock
import ./reactive { Answer, ClockWentBack, Network, Steps }

// Advancing to each of `stops` and then to `end` leaves a network just as one jump to `end` does,
// with the same notifications waiting, the same timestamps and the same state in every operator.
fn steps_match_a_jump<V: Owned + Copy, E: Owned + Copy, Tag: Owned + Copy>(
  start: Network<V, E, Tag>,
  stops: [Duration],
  end: Duration,
  steps: Steps<V, E, Tag>,
) -> ProofOnly<Bool> fails ClockWentBack {
  claim if succeeds { result }
  claim succeeds == never_goes_back(start.now, stops + [end])

  var stepping = copy start
  for index, stop in stops + [end] {
    invariant clock.leads_to(start.engine, stepping.engine, stepping.now.micros(), steps)
    invariant stepping.now == if index == 0 { start.now } else { (stops + [end])[index - 1] }
    invariant if index > stops.size {
      stepping.now == end and not stepping.engine.is_due_by(end.micros())
    }

    spec before = stepping.engine
    spec earlier = stepping.now.micros()
    stepping.advance_to(stop, steps)

    // The steps so far add up to one run.
    proof clock.runs_join(start.engine, before, stepping.engine, earlier, stop.micros(), steps)
  }

  var jumping = copy start
  jumping.advance_to(end, steps)
  proof clock.runs_agree(start.engine, stepping.engine, jumping.engine, end.micros(), steps)
  proof_only(identical(stepping, jumping))
}

spec fn never_goes_back(start: Duration, times: [Duration]) -> Bool {
  every index in 0..times.size {
    times[index] >= if index == 0 { start } else { times[index - 1] }
  }
}

// A generic function is only proved for what it's called with. These steps look their answers up in
// a table, so they can stand for any others.
pub fn steps_match_a_jump_for(
  start: Network<Int, Int, Int>,
  stops: [Duration],
  end: Duration,
  answers: Map<(Int, List<Int>), Answer<Int, Int, Int>>,
) -> ProofOnly<Bool> fails ClockWentBack {
  claim if succeeds { result }
  claim succeeds == never_goes_back(start.now, stops + [end])

  steps_match_a_jump(
    start,
    stops,
    end,
    (tag, values) => answers.get((tag, copy values)) else :error(0),
  )
}
