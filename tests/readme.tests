// Runs README.md's whole loop, which people copy, with only its stream changed.

import reactive { Answer, Network, Order, Stream }

type Problem = offline | slow
type Step = search
type Texts = Stream<Text, Problem, Step>
type News = typed(Text) | found(Int, Text) | lost(Int) | none_yet | closed

// Your own I/O. Only `wait` blocks, until there's news or the time is up.
port Outside {
  start_search(number: Int, query: Str)
  cancel_search(number: Int)
  wait(at_most: Duration?) -> News
}

fn steps(_step: Step, values: [Text]) -> Answer<Text, Problem, Step> {
  request = Texts.request(values[0]).timeout(2s, :slow).retry([100ms, 1s])
  :stream(request.recover(Texts.of(["couldn't search"])))
}

fn run(build: fn(Texts) -> Texts) {
  var network = Network<Text, Problem, Step>.new()
  box = network.input()
  screen = network.subscribe(build(box.stream()), steps)
  started = Clock.monotonic()
  while network.is_subscribed(screen) {
    news = Outside.wait(network.next_due().map(due => max(due - (Clock.monotonic() - started), 0s)))
    network.advance_to(Clock.monotonic() - started, steps)
    match news {
      :typed(text) => network.push(box, text, steps)
      :found(number, results) => {
        network.reply(number, results, steps)  // If it's late, nothing happens.
        network.reply_event(number, :complete, steps)
      }
      :lost(number) => network.reply_event(number, :error(:offline), steps)
      :none_yet => {}
      :closed => network.unsubscribe(screen)
    }

    for Order { number, action, .. } in network.collect_orders() {
      match action {
        :start(query) => Outside.start_search(number, query)
        :cancel => Outside.cancel_search(number)
      }
    }

    for notification in network.collect(screen) { Console.print("{notification}") }
  }
}

const readme: [u8] = embed "../README.md"
const this_file: [u8] = embed "readme.tests"

test "the loop above is the one in README.md" { expect loop_in(this_file) == loop_in(readme) }

// The rest of `run`, after it has subscribed.
fn loop_in(file: [u8]) -> List<Text> {
  text = file.utf8_lossy()
  rest = text.cut_text("\nfn run(").1 else panic("the file has no loop")
  rest.cut_text("\n}\n").0.lines()[4..].map(line => "{line}")
}

fn search_box(typed: Texts) -> Texts { typed.debounce(300ms).switch_map(:search) }

test "a request that's made at once is started before the first wait" {
  expect played(_ => Texts.request("load"), []).log == ["start load", "wait", "cancel load"]
}

test "a value that's sent at once is shown before the first wait" {
  expect played(typed => search_box(typed).start_with("type to search"), []).log
    == ["next(type to search) at 0s", "wait"]
}

test "a stream that ends at once is shown, with no wait" {
  expect played(_ => Texts.of(["ready"]), []).log == ["next(ready) at 0s", "complete at 0s"]
}

test "closing cancels an open search" {
  expect played(search_box, [(0s, :typed("to")), (300ms, :none_yet)]).log
    == ["wait", "wait", "start to", "wait", "cancel to"]
}

test "what falls due just as I close is still shown" {
  expect played(_ => Texts.interval(1s, "tick"), [(1s, :closed)]).log
    == ["wait", "next(tick) at 1s"]
}

fn played(build: fn(Texts) -> Texts, news: [(Duration, News)]) -> FakeWorld {
  var world = FakeWorld { news, epoch: Clock.monotonic() }
  with Outside, Console, Clock = edit world { run(build) }
  world
}

// Ends each wait with the next news, at its time, and with `:closed` once there's no more.
type FakeWorld {
  news: List<(Duration, News)>,
  epoch: MonotonicTime,
  elapsed: Duration = 0s,
  queries: Map<Int, Text> = Map(),
  log: List<Text> = [],
}

FakeWorld is Outside {
  fn start_search(edit self, number: Int, query: Str) {
    @queries[number] = query
    @log.push("start {query}")
  }

  fn cancel_search(edit self, number: Int) { @log.push("cancel {@queries[number]}") }

  fn wait(edit self, _at_most: Duration?) -> News {
    @log.push("wait")
    if @news.is_empty() { return :closed }
    (time, news) = @news.remove(0)
    @elapsed = time
    news
  }
}

FakeWorld is Console {
  forward line

  fn print(edit self, line: Str) { @log.push(line) }
}

FakeWorld is Clock {
  forward now, monotonic_micros

  fn monotonic(self) -> MonotonicTime { @epoch + @elapsed }
}
