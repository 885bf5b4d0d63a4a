// Compares the network with a model that has no queue or timers. It works out a stream's whole
// history from its upstreams' whole histories, by the rules in README.md.

import random
import reactive { Edge, Notification, Order, Period }

import ./helpers/numbers { NumberEvent, Problem, Step, steps }
import ./helpers/worlds { Plan, Run, World, input_count, random_world, worlds_per_seed }

test "the network agrees with the model" (seed: u64) { compare_worlds(seed, share_count: 0) }

test "a network with shares agrees with the model" (seed: u64) {
  compare_worlds(seed, share_count: 4)
}

// From the shortest time to about a century, with some that would show any rounding.
const ticks: List<Period> = [1us, 1ms, 1_000_003us, 876_000h + 1us]

fn compare_worlds(seed: u64, share_count: Size) {
  var rng = random.new(seed)
  for _ in 0..worlds_per_seed {
    world = random_world(edit rng, share_count)
    tick = ticks[rng.below(ticks.size)]
    var run = Run.new(world.shares, tick)
    for move in world.moves { run.play(move) }
    run.collect()

    prediction = predict(world, tick)
    expect run.heard == prediction.heard
    expect run.inputs.map(input => run.network.is_observed(input)) == prediction.is_observed
    expect run.replies.map(reply => reply.was_open) == prediction.were_open

    // The model numbers its requests from 0.
    numbers = run.started()
    expect run.orders.map(o => Order { ..o, number: numbers.find(o.number) else -1 })
      == prediction.orders
  }
}

// Orders everything that happens. What a thing sets off extends that thing's path, so it comes
// before whatever is next.
data Stamp {
  cause: List<Int>,          // A timer or a move. It begins with the time in ticks.
  launches: List<Int> = [],  // Places the start of a share, if one has started since the cause.
  path: List<Int> = [],
}

Stamp is Ordered

fn Stamp.time(self) -> Int { @cause[0] }
fn Stamp.then(self, turns: [Int]) -> Stamp { Stamp { ..self, path: @path + turns } }

// The stamp as a list that sorts in the same way, for use as a part of another stamp.
fn Stamp.key(self) -> List<Int> { @cause + [-1] + @launches + [-1] + @path + [-1] }

// Where an operator's timers go among those of the same time.
type Turn = List<Int>

// At any one time, timers come before the caller's moves.
fn timer_stamp(time: Int, turn: Turn) -> Stamp { Stamp { cause: [time, 0] + turn } }
fn move_stamp(time: Int, index: Int) -> Stamp { Stamp { cause: [time, 1, index] } }

// A share starts after everything else that its cause sets off. That includes the start of any
// newer share that's waiting, even if this one was asked for while another was starting.
fn launch_stamp(asked: Stamp, tier: Int) -> Stamp {
  Stamp { cause: asked.cause, launches: asked.launches.filter(other => other >= tier) + [tier] }
}

data Happening { stamp: Stamp, event: NumberEvent }
type History = List<Happening>

fn Happening.time(self) -> Int { @stamp.time() }
fn Happening.instead(self, event: NumberEvent) -> Happening { Happening { stamp: @stamp, event } }

fn Happening.then_complete(self) -> Happening {
  Happening { stamp: @stamp.then([1]), event: :complete }
}

fn Happening.with_first(self, event: NumberEvent) -> Happening {
  Happening { stamp: @stamp.then([0]), event }
}

// A stretch of time for which something listens to an input, a share or a request's replies.
data Listening { source: Source, started: Stamp, stopped: Stamp }

type Source = numbered(Int) | request(Int)  // A request is given with its value.

// It names its request by when that started, or is for none.
data Reply { request: Stamp?, happening: Happening }

data Model {
  sent: List<History>,  // By each input, and then by each share.
  replies: List<Reply>,
  end: Stamp,
  tier: Int = 0,  // Whose operators these are: 0 for a subscriber's, 1 for the newest share's, …
  listenings: List<Listening> = [],
}

data Prediction {
  heard: List<List<Notification<Int, Problem>>>,
  is_observed: List<Bool>,
  orders: List<Order<Int>>,
  were_open: List<Bool>,  // For each reply.
}

fn predict(world: World, tick: Period) -> Prediction {
  var sent = List.filled(input_count + world.shares.size, History()), now = 0
  var subscriptions = List<(Plan, Stamp)>(), departures = Map<Int, Stamp>()
  var reply_moves = List<(Int, Happening)>(), replies = List<Reply>()
  for index, move in world.moves {
    stamp = move_stamp(now, index)
    match move {
      :subscribe(plan) => subscriptions.push((plan, stamp))
      :unsubscribe(subscriber) => _ = departures.get_or_insert(subscriber, stamp)
      :push(input, event) => sent[input].push(Happening { stamp, event })
      :reply(since, event) => reply_moves.push((since, Happening { stamp, event }))
      :wait(ms) => now += ms
    }
  }

  // What a share sends depends on when it has listeners, and that depends on what it has sent. So
  // this guesses that they send nothing, and corrects the guess until it stands. Nothing depends on
  // its own future, so each guess is right for longer than the last. The same goes for which
  // request each reply is for.
  end = move_stamp(now, world.moves.size)
  loop {
    var model = Model { sent, replies, end }
    heard = List.filled_by(subscriptions.size, subscriber => {
      (plan, started) = subscriptions[subscriber]
      history = model.history_until(plan, started, departures.get(subscriber) else end)
      history.map(happening => Notification { at: happening.time() * tick, event: happening.event })
    })

    for index, plan in reverse world.shares {
      model.tier += 1
      model.sent[input_count + index] = model.sent_by_share(input_count + index, plan)
    }

    requests = model.requests()
    model.replies = reply_moves.map(((since, happening)) => {
      earlier = requests.filter(request => request.started < happening.stamp)
      Reply { request: earlier.reversed().get(since)?.started, happening }
    })

    if model.sent == sent and model.replies == replies {
      is_observed = List.filled_by(input_count, input => {
        model.listenings_to(input).any(listening => listening.stopped == end)
      })

      were_open = replies.map(reply => requests.any(request => reply.reaches(request)))
      return Prediction { heard, is_observed, orders: model.orders(tick), were_open }
    }

    sent = model.sent
    replies = model.replies
  }
}

// Leaves out those that were called off before they began.
fn Model.listenings_to(self, source: Int) -> List<Listening> {
  @listenings_where(other => other == :numbered(source))
}

fn Model.requests(self) -> List<Listening> { @listenings_where(source => source is :request(_)) }

fn Model.listenings_where(self, is_wanted: fn(Source) -> Bool) -> List<Listening> {
  @listenings.filter(l => is_wanted(l.source) and l.started < l.stopped).sorted_by(l => l.started)
}

fn Reply.reaches(self, request: Listening) -> Bool {
  @request == request.started and @happening.stamp <= request.stopped
}

// A request is cancelled if it stops without having been ended. The cancels of one cause come
// oldest first, unless there's a start between them.
fn Model.orders(self, tick: Period) -> List<Order<Int>> {
  var orders = List<(Stamp, Order<Int>)>()
  for number, request in @requests() {
    :request(value) = request.source else continue
    Listening { started, stopped, .. } = request
    orders.push((started, Order { at: started.time() * tick, number, action: :start(value) }))
    was_ended = @replies.any(r => r.reaches(request) and r.happening.event.is_ending())
    if stopped < @end and not was_ended {
      orders.push((stopped, Order { at: stopped.time() * tick, number, action: :cancel }))
    }
  }

  orders.sort_by(((stamp, _)) => copy stamp)
  groups = orders.chunks_by(((stamp, order)) => (copy stamp.cause, order.action is :cancel))
  groups.map(group => group.map(entry => entry.1).sorted_by(order => order.number)).join([])
}

// A share runs from when it gains a listener until it ends or has none, and then starts afresh.
fn Model.sent_by_share(edit self, source: Int, plan: Plan) -> History {
  listenings = @listenings_to(source)
  var sent = History(), idle_since = Stamp { cause: [] }
  for first in listenings {
    started = launch_stamp(first.started, @tier)
    if first.started < idle_since or first.stopped < started { continue }

    idle_since = first.stopped
    for other in listenings {
      if other.started < idle_since and idle_since < other.stopped { idle_since = other.stopped }
    }

    history = @history_until(plan, started, idle_since)
    if ending_of(history) is some(ending) { idle_since = ending.stamp }
    sent.append(history)
  }

  sent
}

fn Model.history_until(edit self, plan: Plan, started: Stamp, stopped: Stamp) -> History {
  listening_count = @listenings.size
  history = @history(plan, started)
  @stop_listenings(listening_count, stopped)
  history.filter(h => h.stamp < stopped)
}

fn Model.stop_listenings(edit self, from: Size, stopped: Stamp) {
  for edit listening in @listenings[from..] {
    if stopped < listening.stopped { listening.stopped = stopped }
  }
}

fn Model.history(edit self, plan: Plan, started: Stamp) -> History {
  first = started.then([0])  // When the first upstream starts.
  turn: Turn = [@tier] + started.key()
  listening_count = @listenings.size
  history = until_ending(match plan {
    :source(source) => @listen(source, started)
    :request(value) => {
      @listenings.push(Listening { source: :request(value), started, stopped: @end })
      @replies.filter(reply => reply.request == started).map(reply => reply.happening)
    }
    :script(script) => played(script, started, turn)
    :interval(period) => {
      tick_count = max(@end.time() - started.time(), 0) / period
      played(
        List.filled_by(tick_count, tick => ((tick + 1) * period, NumberEvent.next(1))),
        started,
        turn,
      )
    }
    :map(upstream, step) => mapped(@history(upstream, first), step)
    :filter(upstream) =>
      @history(upstream, first).filter(h => h.event is not :next(n) or n % 2 != 0)
    :filter_changes(upstream) => changes(@history(upstream, first))
    :scan(upstream) => scanned(@history(upstream, first))
    :take_first(_, 0) | :merge([]) | :combine([]) => [Happening { stamp: first, event: :complete }]
    :take_first(upstream, count) => taken(@history(upstream, first), count)
    :debounce(upstream, quiet) => debounced(@history(upstream, first), quiet, turn)
    :throttle(upstream, window, edge) => throttled(@history(upstream, first), window, edge, turn)
    :delay(upstream, wait) => delayed(@history(upstream, first), wait, turn)
    :timeout(upstream, wait) => timed_out(@history(upstream, first), started.time(), wait, turn)
    :merge(upstreams) => merged(@histories(upstreams, started))
    :combine(upstreams) => combined(@histories(upstreams, started))
    :switch(outer, inner) => @switched(@history(outer, first), value => :map(inner, :plus(value)))
    :pick(outer, inners) =>
      @switched(@history(outer, first), value => inners[value.floor_mod(inners.size)])
    :queue(outer, limit, inner) =>
      @queued(@history(outer, first), limit, value => :map(inner, :plus(value)))
    :queue_pick(outer, limit, inners) =>
      @queued(@history(outer, first), limit, value => inners[value.floor_mod(inners.size)])
    :recover(upstream, fallback) => @history(upstream, first).flat_map(h => {
      if h.event is :error(_) { @history(fallback, h.stamp.then([0])) } else { [h] }
    })
    :retry(upstream, waits) => @retried(upstream, waits, first, turn)
  })

  if ending_of(history) is some(ending) { @stop_listenings(listening_count, ending.stamp) }
  history
}

fn Model.histories(edit self, plans: [Plan], started: Stamp) -> List<History> {
  List.filled_by(plans.size, slot => @history(plans[slot], started.then([slot])))
}

// Sorts what happened, and drops whatever follows the first ending.
fn until_ending(history: History) -> History {
  in_order = history.sorted_by(h => copy h.stamp)
  ending = in_order.find_where(h => h.event.is_ending()) else return in_order
  in_order[..=ending]
}

fn ending_of(history: History) -> Happening? { history.first_where(h => h.event.is_ending()) }

// Listeners hear an event oldest first. A late one is told how an input ended, but not a share.
fn Model.listen(edit self, source: Int, started: Stamp) -> History {
  @listenings.push(Listening { source: :numbered(source), started, stopped: @end })
  if source < input_count and ending_of(@sent[source]) is some(ending) and ending.stamp < started {
    return [Happening { stamp: started.then([0]), event: ending.event }]
  }

  later = @sent[source].filter(h => h.stamp > started)
  later.map(h => Happening { stamp: h.stamp.then(started.key()), event: h.event })
}

fn played(script: [(Int, NumberEvent)], started: Stamp, turn: Turn) -> History {
  List.filled_by(script.size, index => {
    (offset, event) = script[index]
    cause = if offset == 0 { started } else { timer_stamp(started.time() + offset, turn) }
    Happening { stamp: cause.then([index]), event }
  })
}

fn mapped(history: History, step: Step) -> History {
  history.map(h => {
    :next(value) = h.event else return h
    h.instead(if steps(step, [value]) is :value(answer) { :next(answer) } else { :error(:too_big) })
  })
}

fn changes(history: History) -> History {
  var kept = History()
  for h in history {
    is_small = kept.last()?.event is some(:next(a)) and h.event is :next(b) and (a - b).abs() < 2
    if not is_small { kept.push(h) }
  }

  kept
}

fn scanned(history: History) -> History {
  var total = 3
  history.map(h => {
    :next(value) = h.event else return h
    total -= value
    h.instead(:next(total))
  })
}

fn taken(history: History, count: Int) -> History {
  if history.size < count or history[count - 1].event.is_ending() { return history }
  last = history[count - 1]
  history[..count - 1] + [last.with_first(last.event), last.then_complete()]
}

fn debounced(history: History, quiet: Int, turn: Turn) -> History {
  var sent = History()
  for index, h in history {
    following = history.get(index + 1)
    if h.event.is_ending() {
      sent.push(Happening { stamp: h.stamp.then([1]), event: h.event })
    } else if following is not some(next) or next.time() >= h.time() + quiet {
      sent.push(Happening { stamp: timer_stamp(h.time() + quiet, turn), event: h.event })
    } else if next.event is :complete {
      sent.push(next.with_first(h.event))
    }
  }

  sent
}

fn throttled(history: History, window: Int, edge: Edge, turn: Turn) -> History {
  var sent = History(), rest = history.filter(h => not h.event.is_ending())
  var reopened: Int? = none  // When a trailing value opened the next window.
  while rest.size > 0 {
    closes = (reopened else rest[0].time()) + window
    if reopened is none and edge != :trailing { sent.push(rest.remove(0)) }
    last = rest.last_where(h => h.time() < closes)?.event
    rest.retain(h => h.time() >= closes)
    reopened = none
    if edge != :leading and last is some(event) {
      sent.push(Happening { stamp: timer_stamp(closes, turn).then([0]), event })
      if edge == :both { reopened = closes }
    }
  }

  ending = ending_of(history) else return sent
  if ending.event is :complete and sent.last() is some(held) and held.stamp > ending.stamp {
    // The held value comes with the completion, unless that would crowd the one before.
    earlier = sent[..sent.size - 1]
    crowded = earlier.last_where(h => ending.time() - h.time() < window)
    stamp = if crowded is some(h) { timer_stamp(h.time() + window, turn) } else { ending.stamp }
    finish = Happening { stamp, event: :complete }
    return earlier + [finish.with_first(held.event), finish.then_complete()]
  }

  sent + [ending]
}

fn delayed(history: History, wait: Int, turn: Turn) -> History {
  List.filled_by(history.size, index => Happening {
    stamp: timer_stamp(history[index].time() + wait, turn).then([index]),
    event: history[index].event,
  })
}

// It fails in the first gap that's as long as the wait, or else after everything.
fn timed_out(history: History, started: Int, wait: Int, turn: Turn) -> History {
  times = [started] + history.map(h => h.time())
  var count = 0
  while count < history.size and times[count + 1] - times[count] < wait { count += 1 }
  history[..count]
    + [Happening { stamp: timer_stamp(times[count] + wait, turn), event: :error(:too_big) }]
}

// Keeps only the last completion, and only if every history has one.
fn merged(histories: [History]) -> History {
  all = histories.flat_map(history => history)
  completions = all.filter(h => h.event is :complete).sorted_by(h => copy h.stamp)
  rest = all.filter(h => h.event is not :complete)
  if completions.size == histories.size { rest + completions.last_items(1) } else { rest }
}

fn combined(histories: [History]) -> History {
  barren =
    histories.filter_map(history => if history is [h] and h.event is :complete { h } else { none })
  barren + merged(histories).filter_map(h => {
    if h.event.is_ending() { return h }
    var total = 0
    for history in histories {
      latest =
        try history.last_where(other => other.stamp <= h.stamp and not other.event.is_ending())
      if latest.event is :next(value) { total += value }
    }

    h.instead(:next(total))
  })
}

fn Model.switched(edit self, outer: History, inner_for: fn(Int) -> Plan) -> History {
  values = outer.filter(h => not h.event.is_ending())
  var abandoned = History(), lasting: List<History> = [outer.filter(h => h.event.is_ending())]
  for index, h in values {
    :next(value) = h.event else continue
    successor = values.get(index + 1)
    stopped = successor?.stamp else @end
    history = @history_until(inner_for(value), h.stamp.then([0, 0]), stopped)
    if successor is none {
      lasting.push(history)
    } else {
      abandoned.append(history.filter(i => i.event is not :complete))
    }
  }

  abandoned + merged(lasting)
}

// A value starts once it has come, and all but `limit - 1` of those before it have completed.
fn Model.queued(edit self, outer: History, limit: Int, inner_for: fn(Int) -> Plan) -> History {
  var histories: List<History> = [outer.filter(h => h.event.is_ending())]
  var completions = List<Stamp>()
  for index, h in outer {
    :next(value) = h.event else continue
    room = if index < limit { h.stamp } else { completions.sorted().get(index - limit) else break }
    history = @history(inner_for(value), (if room > h.stamp { room } else { h.stamp }).then([0]))
    if ending_of(history) is some(ending) and ending.event is :complete {
      completions.push(ending.stamp)
    }

    histories.push(history)
  }

  merged(histories)
}

fn Model.retried(edit self, plan: Plan, waits: [Int], started: Stamp, turn: Turn) -> History {
  history = @history(plan, started)
  [wait, ..] = waits else return history
  if history.last() is not some(last) or last.event is not :error(_) { return history }
  again = if wait == 0 { last.stamp } else { timer_stamp(last.time() + wait, turn) }
  history[..history.size - 1] + @retried(plan, waits[1..], again.then([0]), turn)
}
