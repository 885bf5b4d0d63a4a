# reactive
This is a Stet package for programs that react to events over time, such as a search box that abandons stale queries, or a monitor that calms and combines noisy sensors. You describe a stream with operators such as `debounce`, `throttle` and `switch_map`, and subscribe to it in a network. Then you push values in, advance the clock and collect the notifications that each subscriber is due.

The package reads no clock and does no I/O. You tell it the time, and when a stream needs a server, it gives you orders and you give it replies. It comes with a kit for testing streams as text timelines. The last three sections say [what's proved](#whats-proved), what's checked as it runs and what's only tested.

## A first program
Make a project, and add this package to it:

```sh
stet new search tool empty
cd search
stet add PATH/TO/reactive you/reactive
```

Replace src/main.stet with this search box, and run it with `stet run`. It prints the two lines in its last comment.

```stet
import you/reactive { Answer, Network, Stream }

type Problem = offline
type Step = is_long_enough | search  // Your custom steps, as tags.
type Texts = Stream<Text, Problem, Step>

// This one function carries out every step.
fn steps(step: Step, values: [Text]) -> Answer<Text, Problem, Step> {
  match step {
    :is_long_enough => :keep(values[0].size >= 2)
    :search => :stream(Texts.timer(200ms, "results for {values[0]}"))
  }
}

fn results(typed: Texts) -> Texts {
  typed.filter(:is_long_enough).debounce(300ms).switch_map(:search)
}

fn main() {
  var network = Network<Text, Problem, Step>.new()
  box = network.input()
  screen = network.subscribe(results(box.stream()), steps)

  network.push(box, "to", steps)
  network.advance_to(400ms, steps)
  network.push(box, "tomato", steps)
  network.advance_to(1s, steps)

  // next(results for to) at 500ms
  // next(results for tomato) at 900ms
  for notification in network.collect(screen) { Console.print("{notification}") }
}
```

A network is plain data, so it holds no closures. A tag names each of your custom steps, and you pass the function that carries them out to each call. All of a network's streams have one value type, so use a variant for several kinds.

This folder has two larger programs. `stet run demo/search.stet` runs a search box that calls a server, and `stet run demo/greenhouse.stet` runs a greenhouse monitor.

## The network
A network holds everything that's running, and these are its calls.

| Call | What it does |
|-|-|
| `input()` | Makes an input. Its `stream()` sends what's pushed in from then on. |
| `push(input, value, steps)` | Sends a value now. `push_event` can also send `:complete` or `:error(e)`. Both fail once the input has ended. |
| `subscribe(stream, steps)` | Starts a stream, with its own state, for a new subscriber. |
| `advance_to(time, steps)` | Moves the clock, a Duration that starts at 0s. It fails if that's backward. |
| `next_due()` | Says when to advance next. In real time, sleep until then or until an input comes, and advance to `Clock.monotonic() - started` before you push. |
| `collect(subscriber)` | Takes a subscriber's notifications, which are kept until you do. `notified()` lists who has any. |
| `unsubscribe(subscriber)` | Stops its stream, and returns what it hadn't collected. |
| `share(stream)` | Gives all its subscribers one running copy of the stream. That stops when it ends or the last one leaves, and the next one starts it afresh. |
| `collect_orders()` | Takes the orders to start and cancel requests, oldest first. They're kept until you do. |
| `reply(number, value, steps)` | Has a request send a value now. `reply_event` can also send `:complete` or `:error(e)`. Both return false, and change nothing, if that request isn't open. |
| `is_observed(input)` | Says whether anything listens to an input, so you can cancel the work that feeds it. |

A network is plain data, so `copy network` is a snapshot that can go on by itself. Use an input, a subscriber, a shared stream or a request's number only with the network that made it, or a later copy, since a mix-up isn't detected.

## Streams
The sources are `Stream.of(values)`, `empty()`, `failed(error)`, `silent()`, `timer(wait, value)`, `interval(period, value)`, `script(notifications)` and `request(value)`.

| Operator | What it sends | Its step is given | and answers |
|-|-|-|-|
| `map(tag)` | Each value, replaced | `[value]` | `:value(v)` |
| `filter(tag)` | Some of the values | `[value]` | `:keep(bool)` |
| `filter_changes(tag)` | The first value, and then those that differ enough | `[last sent, value]` | `:keep(bool)` |
| `scan(seed, tag)` | A running total | `[total, value]` | `:value(v)` |
| `Stream.combine_latest(streams, tag)` | A value for each one received, once every stream has sent one | each stream's latest | `:value(v)` |
| `switch_map(tag)` | The values of the newest inner stream | `[value]` | `:stream(s)` |
| `queue_map(tag, limit)` | The values of every inner stream, with at most `limit` running at once | `[value]` | `:stream(s)` |
| `Stream.merge(streams)` | The values of them all | | |
| `debounce(quiet)` | A value that no other has followed for `quiet` | | |
| `throttle(window, edge)` | A window's first value (`:leading`, the default), its last (`:trailing`) or `:both` | | |
| `delay(wait)` | Every event, later, including an error | | |
| `take_first(count)` | The first values, and then completion | | |
| `start_with(value)` | That value, and then the stream | | |
| `recover(fallback)` | The stream, and then the fallback if it fails | | |
| `timeout(wait, error)` | The stream, or that error once `wait` passes with no value | | |
| `retry(waits)` | The stream, started afresh after each error and the next of the waits | | |

### Edge cases
- Any step may answer `:error(e)` to fail its stream. The wrong kind of answer panics.
- An error or an unsubscription discards what a debounce or a throttle holds. Completion makes a debounce send it at once.
- With `:both`, a trailing value opens the next window, so that the spacing holds.
- A throttled stream ends when its upstream does, which changes none of the values that it sent before. On completion, it first sends any value that it holds, without waiting for its window to close, and it leaves no timer. A `:leading` throttle never holds one.
- The one exception keeps throttled values a window apart. If a throttle holds a value, and sent its last less than a window ago, the held value and the completion come just one window after that last. With `:both`, that's so whenever it holds a value. With a trailing throttle of 100ms, "a" at 0ms, "b" at 110ms and completion at 120ms, you hear "a" at 100ms, and "b" and completion at 200ms. So keep advancing the clock while you're subscribed.
- A debounce, throttle or delay of 0s passes everything straight through, and a retry's wait of 0s starts again at once. A negative wait or count, an interval or timeout of 0s, or a limit below 1, panics.
- `merge`, `combine_latest` and `switch_map` complete once every stream that they listen to has completed. `combine_latest` also does if a stream completes with no value.
- `queue_map` abandons nothing. Other values wait in order, and when an inner stream completes, the next one's step runs and its stream starts at once. It completes when its upstream has and nothing runs or waits. Any error fails it, stops the rest and drops what waits, so put `retry` or `recover` on the inner stream. With a limit of 1, it sends saves one after another.
- `timeout` counts from its start, and then from each value. It stops its upstream when it fails.
- A value doesn't refill `retry`'s waits. When none is left, the error goes through.
- A shared stream may only switch to, or queue, shared streams that were made before it, or the call panics. So no stream can feed itself.

## Loops
To poll or retry without end, wait and then switch to the same stream again. For example, have the step `:retry` answer with `request.recover(Texts.timer(1s, "").switch_map(:retry))`, and subscribe to that same stream.

**Put other operators around the whole loop, or around a round's own work, and never around the next round.** What a loop costs depends on what each round puts the next one through:

| Around the next round | What it costs |
|-|-|
| `merge`, `start_with`, or `recover` with the next round as its fallback. Also `switch_map` or `queue_map` with the next round as its inner stream. | Finished rounds cost nothing, since the operator is dropped once it's only passing one stream on. |
| `retry`, or a `recover` that hasn't been used. | The operator stays, so the loop holds memory for every round. |
| `map`, `filter`, `filter_changes`, `scan`, `take_first`, `debounce`, `throttle`, `delay`, `timeout` or `combine_latest`. Also `switch_map` or `queue_map` with the next round as its upstream. | The operator stays, and each value goes through it once for every earlier round. So a loop that sends values also slows down, whether or not it waits. |

A loop with no wait, such as paging through a cache, runs all its rounds in one call. Its time grows in step with its rounds, unless it's in the table's last row, and it holds memory for each until the call returns. One that never ends isn't cut off, so the call never returns, and fills memory.

## Requests
Each time that `Stream.request(value)` starts, it opens a request, and you get an order to start it. Do the work, and reply to its number. This second program is a search box that runs in real time and calls a server. It treats a wait that's interrupted as the box closing. Use it in place of the first one, in src/main.stet.

```stet
import you/reactive { Answer, Network, Order, Stream }

type Problem = offline | slow
type Step = search
type Texts = Stream<Text, Problem, Step>
type News = typed(Text) | found(Int, Text) | lost(Int) | none_yet | closed

// Your own I/O. Only `wait` blocks, until there's news or the time is up.
port Outside {
  start_search(number: Int, query: Str)
  cancel_search(number: Int)
  wait(at_most: Duration?) within forever -> News
}

fn steps(_step: Step, values: [Text]) -> Answer<Text, Problem, Step> {
  request = Texts.request(values[0]).timeout(2s, :slow).retry([100ms, 1s])
  :stream(request.recover(Texts.of(["couldn't search"])))
}

fn run() {
  var network = Network<Text, Problem, Step>.new()
  box = network.input()
  screen = network.subscribe(box.stream().debounce(300ms).switch_map(:search), steps)
  started = Clock.monotonic()
  loop {
    for Order { number, action, .. } in network.collect_orders() {
      match action {
        :start(query) => Outside.start_search(number, query)
        :cancel => Outside.cancel_search(number)
      }
    }

    for notification in network.collect(screen) { Console.print("{notification}") }

    // Only end or wait here, when every order and notification has been dealt with.
    if not network.is_subscribed(screen) { break }
    at_most = network.next_due().map(due => max(due - (Clock.monotonic() - started), 0s))
    news: News = if Outside.wait(at_most) is :ok(latest) { latest } else { :closed }
    network.advance_to(Clock.monotonic() - started, steps)
    match news {
      :typed(text) => network.push(box, text, steps)
      :found(number, results) => {
        network.reply(number, results, steps)  // If it's late, nothing happens.
        network.reply_event(number, :complete, steps)
      }
      :lost(number) => network.reply_event(number, :error(:offline), steps)
      :none_yet => {}
      :closed => {
        for notification in network.unsubscribe(screen) { Console.print("{notification}") }
      }
    }
  }
}
```

To run it, you must add a provider of `Outside` that does your I/O, and a `main` that calls `run` with it. To try it, add `import tasks` as the file's first line, and this stand-in at its end. It types one query, answers it and closes, so the program prints `next(results for tomato)` at about 300ms.

```stet
type StandIn { news: List<News> = [:typed("tomato")] }

StandIn is Outside {
  fn start_search(edit self, number: Int, query: Str) {
    @news.push(:found(number, "results for {query}"))
  }

  fn cancel_search(self, _number: Int) {}

  fn wait(edit self, at_most: Duration?) -> Outside.wait {
    if not @news.is_empty() { return :ok(@news.remove(0)) }
    _ = tasks.sleep(at_most else return :ok(:closed))
    :ok(:none_yet)
  }
}

fn main() {
  with Outside = StandIn {} { run() }
}
```

- Collect the orders after anything that runs or stops a stream, including `subscribe`, `advance_to` and `unsubscribe`. Each has its time, `at`.
- A network never uses a number twice. Later requests have higher ones, with gaps.
- Completion or an error ends a request, with no cancel. One that's stopped in any other way is cancelled, even in the instant that it started.
- A switch cancels before it starts. Requests that are stopped together, by one call or one timer with no start in between, are cancelled oldest first. Two timers of the same time are two causes, and their cancels go in the timers' order.

## Simultaneous events
These rules settle the order of things that happen at the same time.

1. Timers that are due at some time go off before anything that you do at that time.
2. A wait ends before an event of the same time reaches it. So with `debounce(30ms)`, two values that are 30ms apart are both sent, and an event that comes just as a timeout ends is too late.
3. Each event goes all the way downstream before the next is looked at. One that reaches `combine_latest` by two routes arrives twice, and the step sees the state in between.
4. Otherwise, the operator that started first goes first: earlier subscribers before later ones, and listed streams from left to right. Timers inside shares come after the rest, newest share first.
5. A stream that starts while an input or a share is handing out a value doesn't get that value from it, though it may from another running share that the value has yet to reach. A share starts after everything else that its cause sets off, so every route to it hears what it sends at once.

## Testing with timelines
A bench checks a stream against timelines, in which time runs from left to right in frames.

| In a timeline | Means |
|-|-|
| `-`, `[90]` | An empty frame, or 90 of them |
| `a` | A value or an error from your legend |
| `\|` | Completion |
| `^`, `!` | The subscriber comes (by default, in the first frame) or leaves. For a request, it starts or is cancelled |
| `(ab\|)` | Several of those, in one frame |

Spaces take no time. To test the first program, put this in src/main.tests, and run `stet test`:

```stet
import you/reactive/benches { Bench }
import you/reactive/timelines { Notation }

test "only a pause in the typing starts a search" {
  legend: List<(Char, Text)> = [('a', "to"), ('b', "tomato"), ('B', "results for tomato")]
  var bench = Bench<Text, Problem, Step>.new(Notation.new(100ms, legend, [('#', :offline)]))
  typed = bench.hot("                 a-b------|")
  expect bench.check(results(typed), "-------B-|", steps) succeeds
}
```

A `hot` timeline plays once from time zero, and a `cold` one starts afresh for each subscriber. `check_all` checks several subscribers in one run. Within a frame, timers go off first. Then subscribers come in the order of their cases, hot inputs send in the order that they were made, requests get their replies, oldest first, and subscribers leave. A check goes on until no timer is left, so end an endless stream's timeline with `!`. A mismatch gives the first difference, and draws both timelines.

A check that's bound to fail may stop sooner. Past the last thing that's drawn, it stops advancing the clock once a subscriber has had more notifications than its sketch can draw, which is ten more than you expected, or once more requests have started than you listed. It reports what it has seen by then, with a wrong request first. Two kinds of stream can still make a check slow, or fill memory:

- **One that grows unheard,** as it may behind a filter. Give `Bench.new` a small `overtime`, such as 10. That's how many times a check may advance the clock past the last thing that's drawn, and it's 10,000 by default.
- **One that grows before the timelines end.** Have its subscriber leave early with `!`, or shorten the timelines, including those of hot inputs, other cases and requests.

The bench also plays the server. List the requests that you expect, in the order that they start, each with its value and a timeline whose events are the replies to send. To test the second program, make this its src/main.tests:

```stet
import you/reactive/benches { Bench }
import you/reactive/timelines { Notation }

test "a newer search cancels the one before" {
  legend: List<(Char, Text)> = [('a', "to"), ('b', "tomato"), ('B', "red")]
  var bench = Bench<Text, Problem, Step>.new(Notation.new(100ms, legend))
  search = bench.hot("a---b").debounce(300ms).switch_map(:search)
  requests: List<(Text, Str)> = [("to", "---^---!"), ("tomato", "-------^-(B|)")]
  expect bench.check(search, "---------B", steps, requests) succeeds
}
```

A missing or extra request, a wrong value, or a start or cancel that isn't as drawn fails the check with `WrongRequest`, which says which one, counting from 0, and how. A check that lists no requests expects none. If the output is wrong too, the request is reported, since that decides which replies were sent.

## What's proved
`stet prove` proves each statement in this section, and nothing beyond its words. The proofs are for calls that return, and for the value, error and tag types that the package itself uses, such as Int and the demos'. Those of the clock and the bench are for a step function that has no effects.

### The network
- Advancing the clock in one jump, or in smaller steps with no other call between them, leaves the same network, with the same notifications, orders and timestamps. Only a step backward is refused.
- Nothing is sent to a subscriber once its stream has completed or failed, or it has unsubscribed.
- `collect` and `unsubscribe` hand over the notifications that are waiting, in order and once. `notified` lists just the subscribers that have some.
- A share is never fed by two running copies of its upstream.
- When the network carries out a switch, it cuts off the running inner stream before it starts the new one. What a stopped operator had left to send is discarded.
- Among the orders that the network records, no request starts twice, and none is cancelled twice or without a start.
- `reply_event` says whether the request was open, and changes nothing if it wasn't.
- When an operator stops, so does everything that feeds it, as far as an input or a share.
- The destination that the network keeps for an operator's values only skips operators that would have passed them on and done nothing else.

### Single operators
These are about each operator by itself, given the events and the times that it's called with.

- A debounce sends only its newest value, once, after a full quiet period or at completion.
- A throttle sends values at least a window apart.
- At completion, a throttle sends the value that it holds, once, and then completes. It does so at once, unless that value would come less than a window after its last, and then it waits just until that window is up.
- A queueing map never counts more running streams than its limit. A value only waits while the count is at the limit, and values leave its queue in order, with none skipped.
- A timeout passes each event on, and each value starts its wait again.
- At each error, a retry takes its next wait, or passes the error on if none is left.
- An operator that's only passing one stream on changes no event of that stream.

### Benches and scripts
- A check passes exactly when the run that it recorded matches the timelines that it read. That means the same notifications, the same requests with the same starts and cancels, and no timer left.
- A check with a timer and overtime left only stops once it has recorded more notifications or requests than its timelines have.
- The function that checks a script accepts it exactly when its times are in order from 0s, and nothing follows an ending.

## What's checked as it runs
These mistakes of yours panic:
- A step gives the wrong kind of answer.
- A wait or a count is negative, an interval or a timeout is 0s, or a limit is below 1.
- A share switches to, or queues, a share that isn't older.

These panic too, though only a bug in the package could cause them. The proofs of switching, stopping and skipping rely on the first two.
- An operator's upstreams start out of order. This also compares a queueing map's count with its running streams, as each one starts.
- An operator is about to be dropped while it has a second upstream or still uses its values.
- A throttle is given an earlier time than before, or is closed at the wrong one.
- A notification is sent to a subscriber that has ended.

## What's only tested
Everything else on this page is only tested. In particular, the proofs stop short of these things:

| About | It's only tested that |
|-|-|
| The clock | Collecting between the steps makes no difference. |
| Notifications | Each one gets to its subscriber, and stays until it's collected. |
| Shares | A share starts and stops at the right times, and hands each event to every subscriber. |
| Switches | Each new value brings a switch about, and an old stream can't start late. |
| Requests | An unsubscription, a switch or a timeout cancels a request, and your completion or error closes it with no cancel. `collect_orders` gives you each start and cancel, with its value and time, in order. A reply reaches its request's stream. |
| Stopping | A stopped operator's timers and memory are freed. |
| Loops | Only operators that pass one stream on are dropped, and that stream takes their place. Values go to the destination that's kept for them, and this keeps a loop fast. |
| Every operator | It gets the waits or the limit that you asked for, it's given each event and woken on time, and what it sends is passed on at once. |
| Throttles | Completion leaves no timer, and doesn't affect the earlier values. |
| Queueing maps | Each value joins the queue, its stream starts when it leaves, and the map ends when it should. |
| Timeouts | The first wait is right, and the stream fails when a wait ends. |
| Retries | The stream starts again after the wait. |
| Benches | Timelines are read and played, and the run is recorded, correctly. A check stops as soon as it should, and running on would never have made it pass. |
| Scripts | `Stream.script` applies the check on a script. |

`stet test --scripts` runs the tests. Besides examples of each operator, they do the following:
- They compare every operator, sharing, requests' orders and replies, and the order of simultaneous events, on random networks, with a model that has no timers or queues (tests/model.tests). Its ticks run from a microsecond to a century.
- On random networks, they check that more subscribers to a share run no more steps, that each request gets a start and then its ending or one cancel, and that sleeping until `next_due()` misses nothing (tests/rules.tests).
- They check that after each call the engine holds just what its live subscriptions need, and nothing of the rounds or requests that are over (core/engine.tests).
- They try the bench on random drawings, where any one slip in any case has to be blamed on that case, and a mismatch has to draw what was really sent. Random checks also have to stop the clock in just the right frame, and stopping early must never change whether one passes (tests/bench/random_drawings.tests).
- They run the second program's loop on random streams and news. It has to carry out every order and show every notification before it waits or ends (tests/readme.tests).
- They run networks of 200,000 operators, subscribers, rounds or requests, each within 10 seconds (test/scale.stet).
- They run loops of 200,000 rounds with no wait, through switches, queues, merges, fallbacks and retries, each within 10 seconds (test/loops.stet).
- They hand a text of 100 KB to 10,000 listeners that don't keep it, from inputs and shares, within 100 MB (test/memory.stet).
- They check that repeated bursts of subscribers and requests don't keep adding to a network's memory (test/bursts.stet).
