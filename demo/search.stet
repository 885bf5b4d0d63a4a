// A search box that calls a server. It waits for a pause in the typing before it searches, and
// abandons a search when a newer one begins. A search that's slow or fails is tried once more.

import reactive { Answer, Event, Network, Notification, Order, Stream }

type Problem = offline | slow
type Step = trim | differs | search
type Texts = Stream<Text, Problem, Step>

fn steps(step: Step, values: [Text]) -> Answer<Text, Problem, Step> {
  match step {
    :trim => :value(values[0].trim())
    :differs => :keep(values[0] != values[1])
    :search => :stream(search_for(values[0]))
  }
}

fn search_for(query: Str) -> Texts {
  apology = Texts.of(["couldn't search for {query}"])
  Texts.request(query).timeout(1s, :slow).retry([50ms]).recover(apology)
}

fn results(typed: Texts) -> Texts {
  typed.map(:trim).debounce(300ms).filter_changes(:differs).switch_map(:search)
}

fn main() { run(results, Outside {}) }

fn run(build: fn(Texts) -> Texts, take outside: Outside) {
  var network = Network<Text, Problem, Step>.new()
  box = network.input()
  screen = network.subscribe(build(box.stream()), steps)

  loop {
    for Order { at, number, action } in network.collect_orders() {
      match action {
        :start(query) => {
          Log.line("{at}: start request {number} for {query}")
          outside.ask_server(number, query, at)
        }
        :cancel => Log.line("{at}: cancel request {number}")
      }
    }

    for Notification { at, event } in network.collect(screen) {
      Console.print(if event is :next(line) { "{at}: {line}" } else { "{at}: {event}" })
    }

    // Only end or wait here, when every order and notification has been dealt with.
    if not network.is_subscribed(screen) { break }
    (time, news) = outside.wait(network.next_due()) else break
    network.advance_to(time, steps)
    match news {
      :none_yet => {}
      :typed(text) => network.push(box, text, steps)
      :replied(number, event) => if not network.reply_event(number, event, steps) {
        Log.line("{time}: too late for request {number}")
      }
    }
  }
}

// The rest stands in for the keyboard, the server and the clock. This server can't be stopped, so
// it still answers a request that was cancelled. A real program would close the connection.

type News = none_yet | typed(Text) | replied(Int, Event<Text, Problem>)

// What's in the box, and when. The answer for "to" comes after the one for "tomato".
const typing: List<(Duration, News)> = [
  (0ms, :typed("t")),
  (100ms, :typed("to")),
  (600ms, :typed("toma")),
  (700ms, :typed("tomato")),
  (1500ms, :typed("tomato ")),
  (2000ms, :typed("mint")),
  (3000ms, :typed("basil")),
  (4000ms, :typed("thyme")),
]

data Outside { upcoming: List<(Duration, News)> = typing, has_lost_one: Bool = false }

// Returns the next news and its time, or `:none_yet` if the deadline comes first. It returns none
// once nothing more can happen.
fn Outside.wait(edit self, deadline: Duration?) -> (Duration, News)? {
  if @upcoming.first() is some((time, _)) and time <= (deadline else time) {
    return @upcoming.remove(0)
  }

  (try deadline, :none_yet)
}

// The server is slow to answer a short query, can't find mint, and loses the first search for
// thyme.
fn Outside.ask_server(edit self, number: Int, query: Str, now: Duration) {
  if query == "mint" {
    @upcoming.push((now + 25ms, :replied(number, :error(:offline))))
  } else if query == "thyme" and not @has_lost_one {
    @has_lost_one = true
  } else {
    answered = now + if query.size < 4 { 900ms } else { 200ms }
    @upcoming.push((answered, :replied(number, :next("results for {query}"))))
    @upcoming.push((answered, :replied(number, :complete)))
  }

  @upcoming.sort_by(entry => entry.0)
}
