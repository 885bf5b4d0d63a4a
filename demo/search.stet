// A search box. It waits for a pause in the typing before it searches, and abandons a search when a
// newer one begins.

import reactive { Answer, Network, Stream }

type Problem = offline
type Step = trim | differs | search
type Texts = Stream<Text, Problem, Step>

fn steps(step: Step, values: [Text]) -> Answer<Text, Problem, Step> {
  match step {
    :trim => :value(values[0].trim())
    :differs => :keep(values[0] != values[1])
    :search => :stream(request(values[0]).recover(Texts.of(["couldn't search for {values[0]}"])))
  }
}

// Stands in for a server, which is slow to answer a short query and can't find mint.
fn request(query: Str) -> Texts {
  if query == "mint" { return Texts.failed(:offline).delay(100ms) }
  Texts.timer(if query.size < 4 { 900ms } else { 200ms }, "results for {query}")
}

// What's in the box, and when. The answer for "to" would come after the one for "tomato".
const typing: List<(Duration, Text)> = [
  (0ms, "t"),
  (100ms, "to"),
  (600ms, "toma"),
  (700ms, "tomato"),
  (1500ms, "tomato "),
  (2000ms, "mint"),
  (3000ms, "basil"),
]

fn main() {
  var network = Network<Text, Problem, Step>.new()
  box = network.input()
  queries = box.stream().map(:trim).debounce(300ms).filter_changes(:differs)
  screen = network.subscribe(queries.switch_map(:search), steps)

  for (time, text) in typing {
    network.advance_to(time, steps)
    network.push(box, text, steps)
  }

  while network.next_due() is some(time) { network.advance_to(time, steps) }
  for notification in network.collect(screen) {
    if notification.event is :next(line) { Console.print("{notification.at}: {line}") }
  }
}
