// Hands a large value to many listeners that don't keep it, and checks the program's peak memory.

import reactive { Answer, Event, Network, Notification, Stream }

import ./helpers/measures { TooLarge, WrongOutput, peak_megabytes }

const listener_count = 10_000
const letter_count = 100_000
const most_megabytes = 100

type Step = keep(Bool) | shorten | ignore
type Texts = Stream<Text, Text, Step>
type TextNetwork = Network<Text, Text, Step>

fn steps(step: Step, _values: [Text]) -> Answer<Text, Text, Step> {
  match step {
    :keep(is_kept) => :keep(is_kept)
    :shorten => :value("short")
    :ignore => :stream(Texts.of(["short"]))
  }
}

// Only the first and the last subscriber have a filter that keeps anything.
fn reaches_just_two(message: Str, is_shared: Bool) -> Bool {
  var network = TextNetwork.new()
  input = network.input()
  source = if is_shared { network.share(input.stream()) } else { input.stream() }
  subscribers = List.filled_by(listener_count, index => {
    network.subscribe(source.filter(:keep(index == 0 or index == listener_count - 1)), steps)
  })

  network.push(input, message, steps)
  keepers = [subscribers[0], subscribers[listener_count - 1]]
  network.notified() == keepers and keepers.all(keeper => {
    network.collect(keeper).map(heard => heard.event) == [:next(message)]
  })
}

// The ways for one event to reach many listeners.
type Route = input | shared_input | share_for_each | shared_request | shared_timer

// The ways for a listener to see a large value or error, and send a short text in its place.
type Use = map | switch_map | queue_map | recover

fn shortened(source: Texts, use: Use) -> Texts {
  match use {
    :map => source.map(:shorten)
    :switch_map => source.switch_map(:ignore)
    :queue_map => source.queue_map(:ignore, 1)
    :recover => source.recover(Texts.of(["short"]))
  }
}

// The listeners are either merged for one subscriber, or have a subscriber each.
fn reaches_all(message: Str, route: Route, use: Use, is_merged: Bool) -> Bool {
  var network = TextNetwork.new()
  event: Event<Text, Text> = if use is :recover { :error(message) } else { :next(message) }
  input = network.input()
  source = match route {
    :input | :share_for_each => input.stream()
    :shared_input => network.share(input.stream())
    :shared_request => network.share(Texts.request("load"))
    :shared_timer => network.share(Texts.script([Notification { at: 1s, event }]))
  }

  listeners = List.filled_by(listener_count, _ => {
    shortened(if route is :share_for_each { network.share(source) } else { source }, use)
  })

  streams: List<Texts> = if is_merged { [Texts.merge(listeners)] } else { listeners }
  subscribers = streams.map(stream => network.subscribe(stream, steps))

  // Each route only hears one of these.
  network.push_event(input, event, steps)
  for order in network.collect_orders() { network.reply_event(order.number, event, steps) }
  network.advance_to(1s, steps)

  heard = subscribers.flat_map(subscriber => network.collect(subscriber))
  heard.count(notification => notification.event == :next("short")) == listener_count
}

// The peak is the whole process's, so the first run that's over the limit is the one to blame.
fn measure<E>(name: Str, is_right: fn() -> Bool fails E) {
  if not is_right() { fail WrongOutput { name } }
  megabytes = peak_megabytes()
  Console.print("{name}: {megabytes} MB")
  if megabytes >= most_megabytes { fail TooLarge { name, megabytes } }
}

fn main() {
  message = "a".repeat(letter_count)
  for route in Route.all {
    for use in Use.all {
      measure("{route} to {use}", () => reaches_all(message, route, use, is_merged: false))
      measure("{route} to {use}, merged", () => reaches_all(message, route, use, is_merged: true))
    }
  }

  measure("filters on an input", () => reaches_just_two(message, is_shared: false))
  measure("filters on a share", () => reaches_just_two(message, is_shared: true))
}
