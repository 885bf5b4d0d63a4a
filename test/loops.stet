// Runs long loops that never wait, checks what they send, and prints how long each took.

import reactive { Answer, Network, Notification, Stream }

const round_count = 200_000

// The ways for one round to lead to the next at once.
type Link = timer | single_value

type Step = count_down(Link)
type Numbers = Stream<Int, Text, Step>

fn steps(step: Step, values: [Int]) -> Answer<Int, Text, Step> {
  match step {
    :count_down(link) => :stream(countdown(values[0], link))
  }
}

fn countdown(from: Int, link: Link) -> Numbers {
  if from == 0 { return Numbers.empty() }
  again = Step.count_down(link)
  rest = match link {
    :timer => Numbers.timer(0s, from - 1).switch_map(again)
    :single_value => Numbers.of([from - 1]).switch_map(again)
  }

  rest.start_with(from)
}

data TooSlow { name: Text }
data WrongOutput { name: Text }

fn time(name: Str, stream: Numbers) {
  var network = Network<Int, Text, Step>.new()
  started = Clock.monotonic()

  // A loop that has slowed down could take hours, so its step fails it once the time is up.
  subscriber = network.subscribe(stream, (step, values) => {
    if Clock.monotonic() - started < 10s { steps(step, values) } else { :error("too slow") }
  })

  taken = Clock.monotonic() - started
  heard = network.collect(subscriber)
  Console.print("{name}: {heard.size} notifications in {taken.ms()} ms")
  if taken >= 10s { fail TooSlow { name } }

  expected = List.filled_by(round_count + 1, index => Notification<Int, Text> {
    at: 0s,
    event: if index < round_count { :next(round_count - index) } else { :complete },
  })

  if heard != expected { fail WrongOutput { name } }
}

fn main() {
  for link in Link.all { time(link.name, countdown(round_count, link)) }
}
