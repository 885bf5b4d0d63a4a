// Runs networks that are long, wide and busy, checks what they send, and prints how long each took.

import random
import reactive { Answer, Event, Network, Stream }

import ./helpers/measures { check_time }

const size = 200_000

type Step = add_one | ask | first | later | poll | report | retry
type Numbers = Stream<Int, Text, Step>
type NumberNetwork = Network<Int, Text, Step>

fn steps(step: Step, values: [Int]) -> Answer<Int, Text, Step> {
  match step {
    :add_one => :value(values[0] + 1)
    :ask => :stream(Numbers.request(values[0]))
    :first => :value(values[0])
    :later => :stream(Numbers.timer(2ms, values[0]))
    :poll => :stream(if values[0] == size { Numbers.of(values) } else { polling(values[0] + 1) })
    :report => :stream(reporting(values[0] + 1).start_with(values[0]))
    :retry => :stream(retrying())
  }
}

// In these loops, each round starts inside the one before.
fn polling(round: Int) -> Numbers { Numbers.timer(1ms, round).switch_map(:poll) }
fn reporting(round: Int) -> Numbers { Numbers.timer(1ms, round).switch_map(:report) }

fn retrying() -> Numbers {
  Numbers.failed("dropped").start_with(1).recover(Numbers.timer(1ms, 0).switch_map(:retry))
}

// Pushes the numbers below `count`, 10ms apart, and returns what one subscriber hears.
fn heard(count: Int, build: fn(Numbers) -> Numbers) -> List<Event<Int, Text>> {
  var network = NumberNetwork.new()
  input = network.input()
  subscriber = network.subscribe(build(input.stream()), steps)
  for value in 0..count {
    network.push(input, value, steps)
    network.advance_to(network.now + 10ms, steps)
  }

  network.push_event(input, :complete, steps)
  network.advance_to(network.now + 24h, steps)
  network.collect(subscriber).map(notification => notification.event)
}

fn busy_pipeline() -> Bool {
  events = heard(size, input => input.map(:add_one).debounce(3ms).throttle(1ms).switch_map(:later))
  events.size == size + 1 and events[size - 1] == :next(size)
}

fn long_chain() -> Bool {
  events = heard(1, input => {
    var chain = copy input
    for _ in 0..size { chain = chain.map(:add_one) }
    chain
  })

  events == [:next(size), :complete]
}

fn wide_combination() -> Bool {
  events = heard(2, input => Numbers.combine_latest(List.filled(size, input), :first))
  events.size == size + 2
}

fn long_backlog() -> Bool { heard(size, input => input.delay(1h)).size == size + 1 }

fn deep_nesting() -> Bool { heard(0, _ => polling(1)) == [:next(size), :complete] }

fn long_poll() -> Bool {
  heard(0, _ => reporting(1).take_first(size))[size - 1] == :next(size)
}

fn long_retry() -> Bool { heard(0, _ => retrying().take_first(size)).size == size + 1 }

fn large_audience() -> Bool {
  var network = NumberNetwork.new()
  input = network.input()
  shared = network.share(input.stream().map(:add_one))
  subscribers = List.filled_by(size, _ => network.subscribe(shared.debounce(1s), steps))
  network.push(input, 1, steps)
  network.advance_to(1s, steps)
  subscribers.all(subscriber => network.unsubscribe(subscriber).size == 1)
}

// Each throttle has sent one value at 1s, and holds another when its input completes.
fn mass_finish(completed: Duration, finished: Duration) -> Bool {
  var network = NumberNetwork.new()
  input = network.input()
  throttled = input.stream().throttle(1s, :trailing)
  subscribers = List.filled_by(size, _ => network.subscribe(throttled, steps))
  network.push(input, 1, steps)
  network.advance_to(completed, steps)
  network.push(input, 2, steps)
  network.push_event(input, :complete, steps)
  network.advance_to(finished, steps)
  network.next_due() is none and subscribers.all(subscriber => {
    network.collect(subscriber).map(heard => (heard.at, heard.event))
      == [(1s, :next(1)), (finished, :next(2)), (finished, :complete)]
  })
}

fn queued_requests(limit: Int) -> Numbers {
  Numbers.of(List.filled_by(size, value => Int(value))).queue_map(:ask, limit)
}

// Completes whichever requests are open, in a shuffled order, until no more start.
fn completes_each(stream: Numbers) -> Bool {
  var network = NumberNetwork.new(), rng = random.new(1), started_count = 0
  subscriber = network.subscribe(stream, steps)
  loop {
    var orders = network.collect_orders()
    if orders.is_empty() { break }
    for order in orders {
      if order.action != :start(started_count) { return false }
      started_count += 1
    }

    rng.shuffle(edit orders)
    if not orders.all(order => network.reply_event(order.number, :complete, steps)) { return false }
  }

  started_count == size and network.collect(subscriber).map(heard => heard.event) == [:complete]
}

fn mass_cancel() -> Bool {
  var network = NumberNetwork.new()
  subscriber = network.subscribe(queued_requests(size), steps)
  starts = network.collect_orders()
  network.unsubscribe(subscriber)
  cancels = network.collect_orders().filter(order => order.action is :cancel)
  cancels.size == size and cancels.map(order => order.number) == starts.map(order => order.number)
}

fn many_timeouts() -> Bool {
  var network = NumberNetwork.new()
  waits = List.filled_by(size, index => index % 2 * 1ms)
  subscriber = network.subscribe(Numbers.request(0).timeout(1ms, "slow").retry(waits), steps)
  network.advance_to(24h, steps)
  network.collect_orders().size == 2 * (size + 1)
    and network.collect(subscriber).map(heard => heard.event) == [:error("slow")]
}

fn main() {
  check_time("{size} values through four operators", busy_pipeline)
  check_time("a chain of {size} operators", long_chain)
  check_time("{size} streams combined", wide_combination)
  check_time("{size} values delayed together", long_backlog)
  check_time("{size} nested switches", deep_nesting)
  check_time("{size} polls that each send a value", long_poll)
  check_time("{size} retries that each send a value", long_retry)
  check_time("{size} subscribers to one share", large_audience)
  check_time("{size} throttles that finish at once", () => mass_finish(3s, 3s))
  check_time(
    "{size} throttles that finish a window after their last value",
    () => mass_finish(1.5s, 2s),
  )
  check_time("{size} requests open at once", () => completes_each(queued_requests(size)))
  check_time("{size} requests one at a time", () => completes_each(queued_requests(1)))
  check_time("{size} requests merged", () => {
    completes_each(Numbers.merge(List.filled_by(size, value => Numbers.request(value))))
  })

  check_time("{size} requests cancelled together", mass_cancel)
  check_time("{size} requests that time out and are retried", many_timeouts)
}
