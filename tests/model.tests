// Compares the network with a model that has no state, queue or timers. It works out a stream's
// whole history from its upstreams' whole histories, by the rules in README.md. It leaves out
// shares, which rules.tests compares with unshared streams.

import random
import reactive { Edge, Notification }

import ./numbers { NumberEvent, Problem, Step, steps }
import ./worlds { Move, Plan, Run, random_world, worlds_per_seed }

test "the network agrees with the model" (seed: u64) {
  var rng = random.new(seed)
  for _ in 0..worlds_per_seed {
    moves = random_world(edit rng, share_count: 0).moves
    var run = Run.new([])
    for move in moves { run.play(move) }
    run.collect()
    expect run.heard == predict(moves)
  }
}

// Orders everything that happens. It begins with the time in milliseconds, and what a thing causes
// extends that thing's stamp, so it comes before whatever is next.
type Stamp = List<Int>

// At any one time, timers come before the caller's moves, and older operators go first.
fn timer_stamp(time: Int, started: Stamp) -> Stamp { [time, 0] + started + [-1] }
fn move_stamp(time: Int, index: Int) -> Stamp { [time, 1, index] }
fn listener_stamp(push: Stamp, started: Stamp) -> Stamp { push + started + [-1] }

data Happening { stamp: Stamp, event: NumberEvent }
type History = List<Happening>

fn Happening.time(self) -> Int { @stamp[0] }
fn Happening.instead(self, event: NumberEvent) -> Happening { Happening { stamp: @stamp, event } }

fn Happening.then_complete(self) -> Happening {
  Happening { stamp: @stamp + [1], event: :complete }
}

fn Happening.with_first(self, event: NumberEvent) -> Happening {
  Happening { stamp: @stamp + [0], event }
}

data Model { pushes: List<History> = [[], []], end: Int = 0 }

fn predict(moves: [Move]) -> List<List<Notification<Int, Problem>>> {
  var model = Model {}, subscriptions = List<(Plan, Stamp)>(), departures = Map<Int, Stamp>()
  for index, move in moves {
    stamp = move_stamp(model.end, index)
    match move {
      :subscribe(plan) => subscriptions.push((plan, stamp))
      :unsubscribe(subscriber) => _ = departures.get_or_insert(subscriber, stamp)
      :push(input, event) => model.pushes[input].push(Happening { stamp, event })
      :wait(ms) => model.end += ms
    }
  }

  List.filled_by(subscriptions.size, subscriber => {
    (plan, started) = subscriptions[subscriber]
    departure = departures.get(subscriber) else move_stamp(model.end, moves.size)
    heard = model.history(plan, started).filter(happening => happening.stamp < departure)
    heard.map(happening => Notification { at: happening.time() * 1ms, event: happening.event })
  })
}

fn Model.history(self, plan: Plan, started: Stamp) -> History {
  first = started + [0]  // When the first upstream starts.
  until_ending(match plan {
    :source(input) => heard_from(until_ending(@pushes[input]), started)
    :script(script) => played(script, started)
    :interval(period) => {
      tick_count = max(@end - started[0], 0) / period
      played(
        List.filled_by(tick_count, tick => ((tick + 1) * period, NumberEvent.next(1))),
        started,
      )
    }
    :map(upstream, step) => mapped(@history(upstream, first), step)
    :filter(upstream) =>
      @history(upstream, first).filter(h => h.event is not :next(n) or n % 2 != 0)
    :filter_changes(upstream) => changes(@history(upstream, first))
    :scan(upstream) => scanned(@history(upstream, first))
    :take_first(_, 0) | :merge([]) | :combine([]) => [Happening { stamp: first, event: :complete }]
    :take_first(upstream, count) => taken(@history(upstream, first), count)
    :debounce(upstream, quiet) => debounced(@history(upstream, first), quiet, started)
    :throttle(upstream, window, edge) => throttled(@history(upstream, first), window, edge, started)
    :delay(upstream, wait) => delayed(@history(upstream, first), wait, started)
    :merge(upstreams) => merged(@histories(upstreams, started))
    :combine(upstreams) => combined(@histories(upstreams, started))
    :switch(outer, inner) => @switched(@history(outer, first), inner)
    :recover(upstream, fallback) => @history(upstream, first).flat_map(h => {
      if h.event is :error(_) { @history(fallback, h.stamp + [0]) } else { [h] }
    })
  })
}

fn Model.histories(self, plans: [Plan], started: Stamp) -> List<History> {
  List.filled_by(plans.size, slot => @history(plans[slot], started + [slot]))
}

// Sorts what happened, and drops whatever follows the first ending.
fn until_ending(history: History) -> History {
  in_order = history.sorted_by(h => copy h.stamp)
  ending = in_order.find_where(h => h.event.is_ending()) else return in_order
  in_order[..=ending]
}

fn heard_from(pushes: History, started: Stamp) -> History {
  pushes.filter_map(push => {
    if push.stamp > started {
      Happening { stamp: listener_stamp(push.stamp, started), event: push.event }
    } else if push.event.is_ending() {
      Happening { stamp: started + [0], event: push.event }
    } else {
      none
    }
  })
}

fn played(script: [(Int, NumberEvent)], started: Stamp) -> History {
  List.filled_by(script.size, index => {
    (offset, event) = script[index]
    cause = if offset == 0 { started } else { timer_stamp(started[0] + offset, started) }
    Happening { stamp: cause + [index], event }
  })
}

fn mapped(history: History, step: Step) -> History {
  history.map(h => {
    :next(value) = h.event else return h
    h.instead(if steps(step, [value]) is :value(answer) { :next(answer) } else { :error(:too_big) })
  })
}

fn changes(history: History) -> History {
  var kept = History()
  for h in history {
    is_small = kept.last()?.event is some(:next(a)) and h.event is :next(b) and (a - b).abs() < 2
    if not is_small { kept.push(h) }
  }

  kept
}

fn scanned(history: History) -> History {
  var total = 3
  history.map(h => {
    :next(value) = h.event else return h
    total -= value
    h.instead(:next(total))
  })
}

fn taken(history: History, count: Int) -> History {
  if history.size < count or history[count - 1].event.is_ending() { return history }
  last = history[count - 1]
  history[..count - 1] + [last.with_first(last.event), last.then_complete()]
}

fn debounced(history: History, quiet: Int, started: Stamp) -> History {
  var sent = History()
  for index, h in history {
    following = history.get(index + 1)
    if h.event.is_ending() {
      sent.push(Happening { stamp: h.stamp + [1], event: h.event })
    } else if following is not some(next) or next.time() >= h.time() + quiet {
      sent.push(Happening { stamp: timer_stamp(h.time() + quiet, started), event: h.event })
    } else if next.event is :complete {
      sent.push(next.with_first(h.event))
    }
  }

  sent
}

fn throttled(history: History, window: Int, edge: Edge, started: Stamp) -> History {
  var sent = History(), rest = history.filter(h => not h.event.is_ending())
  var reopened: Int? = none  // When a trailing value opened the next window.
  while rest.size > 0 {
    closes = (reopened else rest[0].time()) + window
    if reopened is none and edge != :trailing { sent.push(rest.remove(0)) }
    last = rest.last_where(h => h.time() < closes)?.event
    rest.retain(h => h.time() >= closes)
    reopened = none
    if edge != :leading and last is some(event) {
      sent.push(Happening { stamp: timer_stamp(closes, started) + [0], event })
      if edge == :both { reopened = closes }
    }
  }

  ending = history.first_where(h => h.event.is_ending()) else return sent
  if ending.event is :complete and sent.last() is some(last) and last.stamp > ending.stamp {
    return sent + [Happening { stamp: last.stamp[..last.stamp.size - 1] + [1], event: :complete }]
  }

  sent + [ending]
}

fn delayed(history: History, wait: Int, started: Stamp) -> History {
  List.filled_by(history.size, index => Happening {
    stamp: timer_stamp(history[index].time() + wait, started) + [index],
    event: history[index].event,
  })
}

// Keeps only the last completion, and only if every history has one.
fn merged(histories: [History]) -> History {
  all = histories.flat_map(history => history)
  completions = all.filter(h => h.event is :complete).sorted_by(h => copy h.stamp)
  rest = all.filter(h => h.event is not :complete)
  if completions.size == histories.size { rest + completions.last_items(1) } else { rest }
}

fn combined(histories: [History]) -> History {
  barren =
    histories.filter_map(history => if history is [h] and h.event is :complete { h } else { none })
  barren + merged(histories).filter_map(h => {
    if h.event.is_ending() { return h }
    var total = 0
    for history in histories {
      latest =
        try history.last_where(other => other.stamp <= h.stamp and not other.event.is_ending())
      if latest.event is :next(value) { total += value }
    }

    h.instead(:next(total))
  })
}

fn Model.switched(self, outer: History, inner: Plan) -> History {
  values = outer.filter(h => not h.event.is_ending())
  var abandoned = History(), lasting: List<History> = [outer.filter(h => h.event.is_ending())]
  for index, h in values {
    :next(value) = h.event else continue
    history = mapped(@history(inner, h.stamp + [0, 0]), :plus(value))
    if values.get(index + 1) is some(successor) {
      abandoned.append(history.filter(i => i.stamp < successor.stamp and i.event is not :complete))
    } else {
      lasting.push(history)
    }
  }

  abandoned + merged(lasting)
}
