// Runs long loops that never wait, checks what they send, and prints how long each took.

import random
import reactive { Answer, Network, Notification, Stream }

import ./helpers/measures { check_time, time_limit }

const round_count = 200_000

// The ways for one round to lead to the next at once.
type Link =
  | queue
  | first_of_many
  | mapped_value
  | merge_with_more
  | fallback
  | unused_fallback
  | retry
  | timer
  | single_value

type Step = same | count_down(List<Link>)
type Numbers = Stream<Int, Text, Step>

fn steps(step: Step, values: [Int]) -> Answer<Int, Text, Step> {
  match step {
    :same => :value(values[0])
    :count_down(links) => :stream(countdown(values[0], links))
  }
}

// The rounds take turns among the links.
fn countdown(from: Int, links: [Link]) -> Numbers {
  if from == 0 { return Numbers.empty() }
  next = Numbers.of([from - 1])
  again = Step.count_down(links)
  rest = match links[from % links.size] {
    :queue => next.queue_map(again, 1)
    :first_of_many => Numbers.of([from - 1, 0]).take_first(1).switch_map(again)
    :mapped_value => next.map(:same).switch_map(again)
    :merge_with_more => Numbers.merge([next.switch_map(again), Numbers.empty()])
    :fallback => Numbers.failed("missed").recover(next.switch_map(again))
    :unused_fallback => next.switch_map(again).recover(Numbers.empty())
    :retry => next.switch_map(again).retry([1s])
    :timer => Numbers.timer(0s, from - 1).switch_map(again)
    :single_value => next.switch_map(again)
  }

  rest.start_with(from)
}

fn counts_all_the_way_down(links: [Link]) -> Bool {
  var network = Network<Int, Text, Step>.new()
  deadline = Clock.monotonic() + time_limit

  // A loop that has slowed down could take hours, so its step fails it once the time is up.
  subscriber = network.subscribe(countdown(round_count, links), (step, values) => {
    if Clock.monotonic() < deadline { steps(step, values) } else { :error("too slow") }
  })

  expected = List.filled_by(round_count + 1, index => Notification<Int, Text> {
    at: 0s,
    event: if index < round_count { :next(round_count - index) } else { :complete },
  })

  network.collect(subscriber) == expected
}

fn main() {
  for link in Link.all { check_time(link.name, () => counts_all_the_way_down([link])) }

  var rng = random.new(1)
  for _ in 0..10 {
    links = List.filled_by(4, _ => Link.all[rng.below(Link.all.size)])
    check_time("{links}", () => counts_all_the_way_down(links))
  }
}
