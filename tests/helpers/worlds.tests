// Random networks, and random things to do to them. Times are small numbers of ticks, so that many
// events coincide.

import random { Rng }
import reactive { Answer, Edge, Input, Notification, Order, Period, Subscriber }

import ./numbers { NumberEvent, NumberNetwork, Numbers, Problem, Step, steps }

pub const input_count = 2

// Each generated seed is used for this many worlds.
pub const worlds_per_seed = 30

pub type Plan =
  | source(Int)  // The inputs come first, and then the shares.
  | script(List<(Int, NumberEvent)>)
  | interval(Int)
  | request(Int)
  | map(Plan, Step)
  | filter(Plan)
  | filter_changes(Plan)
  | scan(Plan)
  | take_first(Plan, Int)
  | debounce(Plan, Int)
  | throttle(Plan, Int, Edge)
  | delay(Plan, Int)
  | timeout(Plan, Int)
  | merge(List<Plan>)
  | combine(List<Plan>)
  | switch(Plan, Plan)
  | pick(Plan, List<Plan>)  // A switch with no operator between it and its inner stream.
  | queue(Plan, Int, Plan)
  | queue_pick(Plan, Int, List<Plan>)
  | recover(Plan, Plan)
  | retry(Plan, List<Int>)

pub type Move =
  | subscribe(Plan)
  | unsubscribe(Int)  // Names a subscriber by how many came before it.
  | push(Int, NumberEvent)
  | reply(Int, NumberEvent)  // Names a request, open or not, by how many have started since.
  | wait(Int)

pub data World { shares: List<Plan>, moves: List<Move> }

pub fn random_world(edit rng: Rng, share_count: Size) -> World {
  shares = List.filled_by(share_count, index => random_plan(edit rng, 2, input_count + index))
  var moves = List<Move>(), subscriber_count = 0
  for _ in 0..30 {
    roll = if subscriber_count == 0 { 0 } else { rng.below(20) }
    if roll <= 1 { subscriber_count += 1 }
    moves.push(match roll {
      0..=1 => :subscribe(random_plan(edit rng, 3, input_count + share_count))
      2 => :unsubscribe(rng.below(subscriber_count))
      3..=12 => :push(rng.below(input_count), random_event(edit rng, 30))
      else => :wait(rng.below(6))
    })

    if rng.below(3) == 0 { moves.push(:reply(rng.below(4), random_event(edit rng, 5))) }
  }

  World { shares, moves }
}

fn random_plan(edit rng: Rng, depth: Int, source_count: Int) -> Plan {
  if depth == 0 or rng.below(8) == 0 { return random_source(edit rng, source_count) }
  first = random_plan(edit rng, depth - 1, source_count)
  second = random_plan(edit rng, depth - 1, source_count)
  small = 1 + rng.below(4)
  match rng.below(25) {
    0 => :map(first, if small == 1 { :at_most(7) } else { :plus(small) })
    1 => :filter(first)
    2 => :filter_changes(first)
    3 => :scan(first)
    4 => :take_first(first, rng.below(5))
    5 => :debounce(first, small)
    6..=7 => :throttle(first, small, Edge.all[rng.below(3)])
    8 => :delay(first, small)
    9..=10 => :merge([first, second, random_source(edit rng, source_count)][..rng.below(4)])
    11 => :combine([first, second, random_source(edit rng, source_count)][..rng.below(4)])
    12..=13 => :switch(first, second)
    14..=15 => :pick(first, [second, random_source(edit rng, source_count)])
    16..=17 => :timeout(first, small + rng.below(4))
    18..=19 => :retry(first, List.filled_by(rng.below(4), _ => Int(rng.below(3))))
    20..=21 => :queue(first, 1 + rng.below(3), second)
    22..=23 => :queue_pick(first, 1 + rng.below(3), [second, random_source(edit rng, source_count)])
    else => :recover(first, second)
  }
}

fn random_source(edit rng: Rng, source_count: Int) -> Plan {
  match rng.below(8) {
    0..=2 => :source(rng.below(source_count))
    3 => :interval(1 + rng.below(5))
    4..=5 => :request(rng.below(100))
    else => {
      var script = List<(Int, NumberEvent)>(), time = 0
      for _ in 0..rng.below(8) {
        time += rng.below(3)
        event = random_event(edit rng, 7)
        script.push((time, event))
        if event.is_ending() { break }
      }

      :script(script)
    }
  }
}

// One event in `odds` is a completion, and one is an error.
fn random_event(edit rng: Rng, odds: Int) -> NumberEvent {
  match rng.below(odds) {
    0 => :complete
    1 => :error(:broken)
    else => :next(rng.below(10))
  }
}

// A world that's being played on the real network.
pub data Run {
  tick: Period,
  network: NumberNetwork = NumberNetwork.new(),
  inputs: List<Input<Int, Problem, Step>> = [],
  sources: List<Numbers> = [],
  subscribers: List<Subscriber> = [],
  heard: List<List<Notification<Int, Problem>>> = [],
  orders: List<Order<Int>> = [],
  replies: List<Reply> = [],
  step_log: List<List<Int>> = [],  // What each step was given.
}

pub data Reply { number: Int, event: NumberEvent, was_open: Bool }

pub fn Run.new(shares: [Plan], tick: Period = 1ms) -> Run {
  var run = Run { tick }
  for _ in 0..input_count { run.inputs.push(run.network.input()) }
  run.sources = run.inputs.map(input => input.stream())
  for plan in shares { run.sources.push(run.network.share(run.build(plan))) }
  run
}

pub fn Run.play(edit self, move: Move) {
  match move {
    :subscribe(plan) => {
      stream = @build(plan)
      @subscribers.push(@network.subscribe(stream, (s, v) => logged(edit @step_log, s, v)))
      @heard.push([])
    }
    :unsubscribe(index) => @heard[index].append(@network.unsubscribe(@subscribers[index]))
    :push(index, event) => {
      // The input may have ended, and then the call must change nothing.
      @network.push_event(@inputs[index], event, (s, v) => logged(edit @step_log, s, v)) catch _ {}
    }
    :reply(since, event) => {
      @collect_orders()
      number = @started().reversed().get(since) else -1
      was_open = @network.reply_event(number, event, (s, v) => logged(edit @step_log, s, v))
      @replies.push(Reply { number, event, was_open })
    }
    :wait(ticks) => @advance_to(@network.now + ticks * @tick)
  }
}

pub fn Run.advance_to(edit self, time: Duration) {
  @network.advance_to(time, (s, v) => logged(edit @step_log, s, v))
}

pub fn Run.collect(edit self) {
  for index, subscriber in @subscribers { @heard[index].append(@network.collect(subscriber)) }
  @collect_orders()
}

pub fn Run.collect_orders(edit self) { @orders.append(@network.collect_orders()) }

// The numbers of the requests whose starts have been collected, oldest first.
pub fn Run.started(self) -> List<Int> {
  @orders.filter(order => order.action is :start(_)).map(order => order.number)
}

fn logged(edit log: List<List<Int>>, step: Step, values: [Int]) -> Answer<Int, Problem, Step> {
  log.push(values)
  steps(step, values)
}

fn Run.build(self, plan: Plan) -> Numbers {
  match plan {
    :source(index) => @sources[index]
    :script(script) =>
      Numbers.script(script.map(((ticks, event)) => Notification { at: ticks * @tick, event }))
    :interval(ticks) => Numbers.interval(ticks * @tick, 1)
    :request(value) => Numbers.request(value)
    :map(upstream, step) => @build(upstream).map(step)
    :filter(upstream) => @build(upstream).filter(:is_odd)
    :filter_changes(upstream) => @build(upstream).filter_changes(:differs_by(2))
    :scan(upstream) => @build(upstream).scan(3, :difference)
    :take_first(upstream, count) => @build(upstream).take_first(count)
    :debounce(upstream, ticks) => @build(upstream).debounce(ticks * @tick)
    :throttle(upstream, ticks, edge) => @build(upstream).throttle(ticks * @tick, edge)
    :delay(upstream, ticks) => @build(upstream).delay(ticks * @tick)
    :timeout(upstream, ticks) => @build(upstream).timeout(ticks * @tick, :too_big)
    :merge(upstreams) => Numbers.merge(upstreams.map(upstream => @build(upstream)))
    :combine(upstreams) => Numbers.combine_latest(upstreams.map(upstream => @build(upstream)), :sum)
    :switch(outer, inner) => @build(outer).switch_map(:offset(@build(inner)))
    :pick(outer, inners) => @build(outer).switch_map(:pick(inners.map(inner => @build(inner))))
    :queue(outer, limit, inner) => @build(outer).queue_map(:offset(@build(inner)), limit)
    :queue_pick(outer, limit, inners) =>
      @build(outer).queue_map(:pick(inners.map(inner => @build(inner))), limit)
    :recover(upstream, fallback) => @build(upstream).recover(@build(fallback))
    :retry(upstream, waits) => @build(upstream).retry(waits.map(ticks => ticks * @tick))
  }
}
