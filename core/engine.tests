// Looks inside the engine after each call, for leftovers that no subscriber could notice except as
// memory that keeps growing.

import random { Rng }

import /reactive { Answer }
import /tests/helpers/numbers { NumberEvent, NumberNetwork, Numbers, Problem, Step, at, steps }
import /tests/helpers/worlds { Run, random_world, worlds_per_seed }

type NumberEngine = Engine<Int, Problem, Step>

test "the engine keeps just what its live subscriptions need" (seed: u64) {
  var rng = random.new(seed)
  for _ in 0..worlds_per_seed {
    world = random_world(edit rng, share_count: 3)
    var run = Run.new(world.shares)
    for move in world.moves {
      run.play(move)
      engine = run.network.engine
      expect engine.work.is_empty() and engine.shares_to_start.is_empty()
      expect engine.roots.keys().sorted() == run.subscribers.filter(s => engine.is_subscribed(s))
      expect Set.of(engine.nodes.keys()) == needed_nodes(engine)
      expect nodes_where(engine, node => node.operator.is_relay()) == []
      check_listeners(engine)
      check_requests(engine)
      check_queues(engine)
      check_value_targets(engine)
      check_alarms(engine, run.network.now.micros())
    }
  }
}

test "a subscription leaves nothing behind, however it ends" {
  ending = each(Event<Int, Problem>.complete, :error(:broken), :next(1))
  var network = NumberNetwork.new()
  input = network.input()
  shared = network.share(Numbers.merge([input.stream(), Numbers.timer(1s, 1)]))
  subscriber = network.subscribe(shared.throttle(1h), steps)
  network.push_event(input, ending, steps)
  network.advance_to(1s, steps)
  if ending is :next(_) { network.unsubscribe(subscriber) }

  engine = network.engine
  expect engine.roots.is_empty() and engine.nodes.is_empty() and engine.alarms.is_empty()
  expect engine.inputs[0].listeners.is_empty()
  expect engine.shares[0].listeners.is_empty() and engine.shares[0].root is none
}

test "a switch doesn't grow with the number of times that it switches" {
  inner = each(Numbers.silent(), Numbers.empty(), Numbers.timer(1h, 1).delay(1h))
  var network = NumberNetwork.new()
  input = network.input()
  _ = network.subscribe(input.stream().switch_map(:pick([inner])), steps)
  network.push(input, 0, steps)
  at_first = footprint(network.engine)
  for value in 0..100 { network.push(input, value, steps) }
  expect footprint(network.engine) == at_first
}

test "a queue keeps nothing of the requests that are over" {
  limit = each(1, 3, 100)
  var network = NumberNetwork.new()
  input = network.input()
  _ = network.subscribe(input.stream().queue_map(:pick([Numbers.request(0)]), limit), steps)
  at_first = footprint(network.engine)
  for value in 0..100 { network.push(input, value, steps) }
  for _ in 0..100 {
    for order in network.collect_orders() { network.reply_event(order.number, :complete, steps) }
  }

  expect footprint(network.engine) == at_first and network.collect_orders() == []
  check_requests(network.engine)
}

test "a stream that polls or retries by switching to itself doesn't grow with its rounds" {
  again = Numbers.timer(1s, 0).switch_map(:next_round)
  round = each(again.start_with(1), Numbers.failed(:broken).start_with(1).recover(again))
  var network = NumberNetwork.new()
  subscriber = network.subscribe(round, (_, _) => :stream(round))
  network.advance_to(5s, (_, _) => :stream(round))
  at_first = footprint(network.engine)

  network.advance_to(100s, (_, _) => :stream(round))
  expect network.collect(subscriber) == List.filled_by(101, count => at(count * 1s, :next(1)))
  expect footprint(network.engine) == at_first
}

// Each round's own work is over within 30ms, so the later rounds need no more than the first did.
test "no loop keeps anything of the rounds that are over" (seed: u64) {
  var rng = random.new(seed), network = NumberNetwork.new()
  round = random_round(edit rng)
  stream = [round, round.map(:plus(1)), network.share(round)][rng.below(3)]
  looping = [stream, Numbers.merge([stream, Numbers.silent()])][rng.below(2)]
  subscriber = network.subscribe(looping, (step, values) => next_round(round, step, values))
  footprints = List.filled_by(200, ms => {
    network.advance_to(ms * 1ms, (step, values) => next_round(round, step, values))
    footprint(network.engine)
  })

  expect network.is_subscribed(subscriber)
  expect footprints[100..].max() == footprints[50..100].max()
}

// A stream that does a few things that soon end, and on the way asks for the next round.
fn random_round(edit rng: Rng) -> Numbers {
  var round = Numbers.timer(rng.between(1, 3) * 1ms, 0).switch_map(:next_round)
  for _ in 0..rng.below(5) {
    round = match rng.below(4) {
      0 => brief(edit rng, :complete).start_with(0).switch_map(:pick([round]))
      1 => brief(edit rng, :error(:broken)).recover(round)
      2 => Numbers.of([0, 1])
        .queue_map(:pick([brief(edit rng, :complete), round]), rng.between(1, 2))
      else => {
        var streams = List.filled_by(rng.below(3), _ => brief(edit rng, :complete))
        streams.insert(rng.below(streams.size + 1), round)
        Numbers.merge(streams)
      }
    }
  }

  round
}

// Sends up to two values, and ends within 6ms.
fn brief(edit rng: Rng, ending: NumberEvent) -> Numbers {
  var time = 0s
  events = List.filled(rng.below(3), NumberEvent.next(1)) + [ending]
  Numbers.script(events.map(event => {
    time += rng.below(3) * 1ms
    at(time, event)
  }))
}

fn next_round(round: Numbers, step: Step, values: [Int]) -> Answer<Int, Problem, Step> {
  if step is :next_round { :stream(round) } else { steps(step, values) }
}

fn footprint(engine: NumberEngine) -> Int {
  engine.alarms.size() + engine.nodes.values().sum(node => 1 + node.upstreams.size)
}

// The nodes whose events can reach a subscriber.
fn needed_nodes(engine: NumberEngine) -> Set<NodeId> {
  var needed = Set<NodeId>(), unvisited = engine.roots.values()
  while unvisited.pop() is some(id) {
    if needed.has(id) { continue }
    needed.add(id)
    node = engine.nodes[id]
    unvisited.extend(node.upstreams.filter(upstream => engine.nodes.has(upstream)))
    if node.operator is :shared(index) {
      unvisited.push(
        engine.shares[index].root else panic("a share has listeners, but isn't running")
      )
    }
  }

  needed
}

fn check_listeners(engine: NumberEngine) {
  for index, input in engine.inputs {
    expect input.listeners.keys() == nodes_where(engine, node => node.operator == :input(index))
  }

  for index, share in engine.shares {
    expect share.listeners.keys() == nodes_where(engine, node => node.operator == :shared(index))

    // One copy of its upstream runs if anything listens, and otherwise none does.
    copies = nodes_where(engine, node => node.target == :share(index))
    expect copies.size == min(share.listeners.size(), 1) and copies.first() == share.root
  }
}

// A request is open just while its node runs, and no cancel is held back after a call.
fn check_requests(engine: NumberEngine) {
  running = nodes_where(engine, node => node.operator is :request(_))
  expect engine.requests.open == Set.of(running.map(id => Int(id)))
  expect engine.requests.stopped.is_empty()
}

// A queue has a slot for each inner stream that's running, and for no other.
fn check_queues(engine: NumberEngine) {
  for id in nodes_where(engine, node => node.operator is :queue(_, _)) {
    expect engine.nodes[id].upstreams[inner_slot..].all(inner => engine.nodes.has(inner))
  }
}

// A node's values still go where they would if it had only just started.
fn check_value_targets(engine: NumberEngine) {
  for _, node in engine.nodes {
    expect node.value_target == engine.value_target_for(node.target)
  }
}

fn nodes_where(
  engine: NumberEngine,
  is_wanted: fn(Node<Int, Problem, Step>) -> Bool,
) -> List<NodeId> {
  engine.nodes.keys().filter(id => is_wanted(engine.nodes[id])).sorted()
}

// There's one alarm for each operator that's waiting, and none is overdue.
fn check_alarms(engine: NumberEngine, now: Time) {
  waits = engine.nodes.filter_map((id, node) => (id, try node.operator.due()))
  expect engine.alarms.keys().map(alarm => (alarm.node, alarm.due)).sorted() == waits.sorted()
  expect waits.all(((_, due)) => due > now)
}
