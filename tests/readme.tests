// Runs README.md's whole loop, which people copy, with only its stream changed.

import random { Rng }
import reactive { Answer, Network, Order, Stream, Subscriber }

type Problem = offline | slow
type Step = search
type Texts = Stream<Text, Problem, Step>
type News = typed(Text) | found(Int, Text) | lost(Int) | none_yet | closed

// Your own I/O. Only `wait` blocks, until there's news or the time is up.
port Outside {
  start_search(number: Int, query: Str)
  cancel_search(number: Int)
  wait(at_most: Duration?) within forever -> News
}

fn steps(_step: Step, values: [Text]) -> Answer<Text, Problem, Step> {
  request = Texts.request(values[0]).timeout(2s, :slow).retry([100ms, 1s])
  :stream(request.recover(Texts.of(["couldn't search"])))
}

fn run(build: fn(Texts) -> Texts) {
  var network = Network<Text, Problem, Step>.new()
  box = network.input()
  screen = network.subscribe(build(box.stream()), steps)
  started = Clock.monotonic()
  loop {
    for Order { number, action, .. } in network.collect_orders() {
      match action {
        :start(query) => Outside.start_search(number, query)
        :cancel => Outside.cancel_search(number)
      }
    }

    for notification in network.collect(screen) { Console.print("{notification}") }

    // Only end or wait here, when every order and notification has been dealt with.
    if not network.is_subscribed(screen) { break }
    at_most = network.next_due().map(due => max(due - (Clock.monotonic() - started), 0s))
    news: News = if Outside.wait(at_most) is :ok(latest) { latest } else { :closed }
    network.advance_to(Clock.monotonic() - started, steps)
    match news {
      :typed(text) => network.push(box, text, steps)
      :found(number, results) => {
        network.reply(number, results, steps)  // If it's late, nothing happens.
        network.reply_event(number, :complete, steps)
      }
      :lost(number) => network.reply_event(number, :error(:offline), steps)
      :none_yet => {}
      :closed => {
        for notification in network.unsubscribe(screen) { Console.print("{notification}") }
      }
    }
  }
}

const readme: [u8] = embed "../README.md"
const this_file: [u8] = embed "readme.tests"

test "the loop above is the one in README.md" { expect loop_in(this_file) == loop_in(readme) }

// The rest of `run`, after it has subscribed.
fn loop_in(file: [u8]) -> List<Text> {
  text = file.utf8_lossy()
  rest = text.cut_text("\nfn run(").1 else panic("the file has no loop")
  rest.cut_text("\n}\n").0.lines()[4..].map(line => "{line}")
}

fn search_box(typed: Texts) -> Texts { typed.debounce(300ms).switch_map(:search) }

test "a request that's made at once is started before the first wait" {
  expect played(_ => Texts.request("load"), []).log == ["start load", "wait", "cancel load"]
}

test "a value that's sent at once is shown before the first wait" {
  expect played(typed => search_box(typed).start_with("type to search"), []).log
    == ["next(type to search) at 0s", "wait"]
}

test "a stream that ends at once is shown, with no wait" {
  expect played(_ => Texts.of(["ready"]), []).log == ["next(ready) at 0s", "complete at 0s"]
}

test "closing cancels an open search" {
  expect played(search_box, [(0s, :typed("to")), (300ms, :none_yet)]).log
    == ["wait", "wait", "start to", "wait", "cancel to"]
}

test "what falls due just as I close is still shown" {
  expect played(_ => Texts.interval(1s, "tick"), [(1s, :closed)]).log
    == ["wait", "next(tick) at 1s"]
}

// The same news goes to a second network, which is never collected from. Whatever that holds at
// some point is what the loop should have dealt with by then.
test "whenever the loop waits or ends, it has dealt with every order and notification" (seed: u64) {
  var rng = random.new(seed), twin = Network<Text, Problem, Step>.new()
  box = twin.input()
  screen = twin.subscribe(random_stream(seed, box.stream()), steps)
  var all_news = List<(Duration, News)>(), owed: List<Deeds> = [held_by(twin, screen)]
  while twin.is_subscribed(screen) {
    time = twin.now + rng.below(5) * 100ms
    twin.advance_to(min(time, twin.next_due() else time), steps)
    news = random_news(edit rng)
    if news is :typed(text) { twin.push(box, text, steps) }
    if news is :lost(number) { twin.reply_event(number, :error(:offline), steps) }
    if news is :found(number, text) and twin.reply(number, text, steps) {
      twin.reply_event(number, :complete, steps)
    }

    var deeds = held_by(twin, screen)
    if news is :closed {
      twin.unsubscribe(screen)
      deeds.orders = held_by(twin, screen).orders
    }

    all_news.push((twin.now, news))
    owed.push(deeds)
  }

  log = played(typed => random_stream(seed, typed), all_news).log
  var done = List<Deeds>()
  for index, entry in log {
    if entry == "wait" { done.push(deeds_in(log[..index])) }
  }

  expect done + [deeds_in(log)] == owed
}

data Deeds { orders: List<Text>, shown: List<Text> }

fn held_by(take network: Network<Text, Problem, Step>, screen: Subscriber) -> Deeds {
  var queries = Map<Int, Text>()
  orders = network.collect_orders().map(order => {
    :start(query) = order.action else return "cancel {queries[order.number]}"
    queries[order.number] = query
    "start {query}"
  })

  Deeds { orders, shown: network.collect(screen).map(notification => "{notification}") }
}

fn deeds_in(log: [Text]) -> Deeds {
  Deeds {
    orders: log.filter(entry => entry.starts_with("start ") or entry.starts_with("cancel ")),
    shown: log.filter(entry => entry.contains(" at ")),
  }
}

fn random_stream(seed: u64, typed: Texts) -> Texts {
  var rng = random.new(seed)
  parts = [
    typed,
    search_box(typed),
    typed.start_with("first").switch_map(:search),
    Texts.request("load"),
    Texts.of(["ready"]),
    Texts.failed(:offline),
    Texts.interval(100ms, "tick"),
  ]

  merged = Texts.merge(List.filled_by(rng.below(4), _ => parts[rng.below(parts.size)]))
  if rng.below(3) == 0 { merged.take_first(1 + rng.below(3)) } else { merged }
}

// Requests have small numbers, so a reply often finds one that's open.
fn random_news(edit rng: Rng) -> News {
  match rng.below(12) {
    0 => :closed
    1..=3 => :typed("query {rng.below(100)}")
    4..=6 => :found(rng.below(12), "results")
    7..=8 => :lost(rng.below(12))
    else => :none_yet
  }
}

fn played(build: fn(Texts) -> Texts, news: [(Duration, News)]) -> FakeWorld {
  var world = FakeWorld { news, epoch: Clock.monotonic() }
  with Outside, Console, Clock = edit world { run(build) }
  world
}

// Ends each wait with the next news, at its time, and with `:closed` once there's no more.
type FakeWorld {
  news: List<(Duration, News)>,
  epoch: MonotonicTime,
  elapsed: Duration = 0s,
  queries: Map<Int, Text> = Map(),
  log: List<Text> = [],
}

FakeWorld is Outside {
  fn start_search(edit self, number: Int, query: Str) {
    @queries[number] = query
    @log.push("start {query}")
  }

  fn cancel_search(edit self, number: Int) { @log.push("cancel {@queries[number]}") }

  fn wait(edit self, _at_most: Duration?) -> Outside.wait {
    @log.push("wait")
    if @news.is_empty() { return :ok(:closed) }
    (time, news) = @news.remove(0)
    @elapsed = time
    :ok(news)
  }
}

FakeWorld is Console {
  forward line

  fn print(edit self, line: Str) { @log.push(line) }
}

FakeWorld is Clock {
  forward now, monotonic_micros

  fn monotonic(self) -> MonotonicTime { @epoch + @elapsed }
}
