import reactive { InputEnded }

import ./helpers/clients { Client }
import ./helpers/numbers { NumberEvent, NumberNetwork, Numbers, Step, events, steps }
import ./helpers/texts { Texts }

test "values flow through filter, map and scan" {
  var network = NumberNetwork.new()
  input = network.input()
  totals = network.subscribe(input.stream().filter(:is_odd).map(:plus(10)).scan(100, :sum), steps)
  for value in [1, 2, 3] { network.push(input, value, steps) }
  expect events(network.collect(totals)) == [:next(111), :next(124)]
  expect network.collect(totals) == []
}

test "each subscriber has its own state, and only hears what comes after it subscribes" {
  var network = NumberNetwork.new()
  input = network.input()
  totals = input.stream().scan(0, :sum)
  early = network.subscribe(totals, steps)
  network.push(input, 1, steps)
  late = network.subscribe(totals, steps)
  expect network.notified() == [early]

  network.push(input, 2, steps)
  expect events(network.collect(early)) == [:next(1), :next(3)]
  expect events(network.collect(late)) == [:next(2)]
}

test "an input ends once, and tells late subscribers how" {
  ending = each(NumberEvent.complete, :error(:broken))
  var network = NumberNetwork.new()
  input = network.input()
  early = network.subscribe(input.stream().map(:plus(1)), steps)
  network.push_event(input, ending, steps)
  expect network.push(input, 1, steps) fails InputEnded {}
  expect network.push_event(input, :complete, steps) fails InputEnded {}

  late = network.subscribe(input.stream(), steps)
  for subscriber in [early, late] {
    expect not network.is_subscribed(subscriber)
    expect events(network.collect(subscriber)) == [ending]
  }
}

test "a push into an ended input says why it failed" {
  var network = NumberNetwork.new(), report = ""
  input = network.input()
  network.push_event(input, :complete, steps)
  network.push(input, 1, steps) catch e { report = "{e}" }
  expect report == "the input has already completed or failed"
}

test "a step's error ends only the subscription that it's in" {
  var network = NumberNetwork.new()
  input = network.input()
  limited = network.subscribe(input.stream().scan(0, :at_most(5)), steps)
  other = network.subscribe(input.stream(), steps)
  for value in [4, 2, 1] { network.push(input, value, steps) }
  expect events(network.collect(limited)) == [:next(4), :error(:too_big)]
  expect events(network.collect(other)) == [:next(4), :next(2), :next(1)]
}

test "unsubscribing hands over what had arrived, and nothing follows" {
  var network = NumberNetwork.new()
  input = network.input()
  subscriber = network.subscribe(input.stream().map(:plus(1)), steps)
  network.push(input, 1, steps)
  expect network.is_observed(input) and network.is_subscribed(subscriber)

  expect events(network.unsubscribe(subscriber)) == [:next(2)]
  expect not network.is_observed(input) and not network.is_subscribed(subscriber)
  network.push(input, 2, steps)
  expect network.collect(subscriber) == [] and network.unsubscribe(subscriber) == []
}

test "a copy of a network goes on by itself" {
  var network = NumberNetwork.new()
  input = network.input()
  totals = network.subscribe(input.stream().scan(0, :sum), steps)
  network.push(input, 1, steps)

  var snapshot = copy network
  network.push(input, 10, steps)
  snapshot.push(input, 20, steps)
  expect events(network.collect(totals)) == [:next(1), :next(11)]
  expect events(snapshot.collect(totals)) == [:next(1), :next(21)]
}

test "a copy has its own timers, requests and orders" {
  var original = Client {}
  subscriber = original.subscribe(Texts.request("1").timeout(100ms, :slow))
  original.advance_to(40ms)
  var snapshot = copy original

  expect original.reply(40ms, 1, :next("7"))
  original.advance_to(1s)
  expect original.heard(subscriber) == ["next(7) at 40", "error(slow) at 140"]
  expect original.orders() == ["start R1 1 at 0", "cancel R1 at 140"]

  snapshot.advance_to(1s)
  expect snapshot.heard(subscriber) == ["error(slow) at 100"]
  expect snapshot.orders() == ["start R1 1 at 0", "cancel R1 at 100"]
  expect not snapshot.reply(1s, 1, :next("7"))
}

test "streams are equal if they were described in the same way" {
  var network = NumberNetwork.new()
  input = network.input()
  other = network.input()
  expect input.stream().map(:plus(1)).delay(1s) == input.stream().map(:plus(1)).delay(1s)
  expect input.stream().map(:plus(1)) != input.stream().map(:plus(2))
  expect input != other and input.stream() != other.stream()
}

// What each step was given, in order, when a subscriber to this stream came.
fn given_to_steps(stream: Numbers) -> List<List<Int>> {
  var network = NumberNetwork.new(), given = List<List<Int>>()
  _ = network.subscribe(stream, (step, values) => {
    given.push(values)
    steps(step, values)
  })

  given
}

test "each step is given its values in the order that's promised" {
  expect given_to_steps(Numbers.of([1, 2]).scan(10, :sum)) == [[10, 1], [11, 2]]
  expect given_to_steps(Numbers.of([1, 2, 5, 6]).filter_changes(:differs_by(2)))
    == [[1, 2], [1, 5], [5, 6]]

  streams = [Numbers.of([1]), Numbers.of([2, 3]), Numbers.of([4]), Numbers.of([5, 6])]
  expect given_to_steps(Numbers.combine_latest(streams, :sum)) == [[1, 3, 4, 5], [1, 3, 4, 6]]
}

test "earlier subscribers go first, for a push and for a timer" {
  var network = NumberNetwork.new(), order = List<Step>()
  input = network.input()
  for number in 0..3 {
    _ = network.subscribe(
      Numbers.merge([input.stream(), Numbers.timer(1s, 0)]).map(:plus(number)),
      steps,
    )
  }

  network.push(input, 0, (step, values) => {
    order.push(step)
    steps(step, values)
  })

  network.advance_to(1s, (step, values) => {
    order.push(step)
    steps(step, values)
  })

  expect order == [:plus(0), :plus(1), :plus(2), :plus(0), :plus(1), :plus(2)]
}
