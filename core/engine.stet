// Runs operators, and carries events between them.
//
// Each subscription and each running share is a tree of nodes, whose leaves are scripts, intervals,
// requests, or listeners to an input or a share. An event is followed all the way downstream before
// the next one is looked at. What's left to do is kept in a list, and not on the call stack, so a
// chain of operators can be any length.
//
// To keep loops cheap, a node that only relays is dropped from its tree, and values skip the nodes
// that would only pass them on. shortcuts.stet has both, and says how they differ.
// proofs/engine.stet defines the terms that the claims use.

part shortcuts, proofs/engine

import sorted { SortedSet }

import ./events { Event, Notification }
import ./inboxes { Inboxes, Subscriber }
import ./operators { Operator, Reaction, inner_slot }
import ./requests { Order, Requests }
import ./steps { Steps }
import ./streams { Input, Stream }
import ./times { Time }

// Nodes are numbered in the order that they start, and a number is never used again. So work that's
// left over for a node that has stopped finds nothing, and is discarded. A request has its node's
// number.
type NodeId = Size

// Events only flow from a tree to those of a lower rank, so they can't go round in a circle.
type Rank = Int

const subscription_rank: Rank = Int.min_value()

fn share_rank(share: Size) -> Rank { -share }

// A running operator.
type Node<V: Owned + Copy, E: Owned + Copy, Tag: Owned + Copy> {
  operator: Operator<V, E, Tag>,
  target: Target,
  value_target: Target,  // The first target downstream that its values can't skip.
  rank: Rank,
  upstreams: List<NodeId> = [],  // By slot. Some may have stopped.
  alarm: Alarm? = none,
}

// Alarms go off in this order. Everything upstream of a node is younger or has a higher rank, so a
// wait that ends at some time is over before any event of that time reaches it.
type Alarm { due: Time, rank: Rank, node: NodeId }

Alarm is Ordered

// Where a node's events go: to a subscriber, to a share's listeners, or to one of another node's
// slots.
type Target = subscriber(Subscriber) | share(Size) | node(NodeId, Size)

type Work<V: Owned + Copy, E: Owned + Copy, Tag: Owned + Copy> =
  | start(Stream<V, E, Tag>, Target)
  | send(NodeId, Event<V, E>)              // The node is the sender.
  | hand_out(NodeId, Frozen<Event<V, E>>)  // Likewise, for one of many listeners.
  | wake(NodeId)

type InputState<V: Owned + Copy, E: Owned + Copy> {
  listeners: SortedSet<NodeId> = SortedSet.new(),
  ending: Event<V, E>? = none,
}

type Share<V: Owned + Copy, E: Owned + Copy, Tag: Owned + Copy> {
  upstream: Stream<V, E, Tag>,
  listeners: SortedSet<NodeId> = SortedSet.new(),
  root: NodeId? = none,  // The one running copy of the upstream.
}

pub type Engine<V: Owned + Copy, E: Owned + Copy, Tag: Owned + Copy> {
  nodes: Map<NodeId, Node<V, E, Tag>> = Map(),
  next_id: NodeId = 0,
  alarms: SortedSet<Alarm> = SortedSet.new(),
  inputs: List<InputState<V, E>> = [],
  shares: List<Share<V, E, Tag>> = [],
  shares_to_start: SortedSet<Size> = SortedSet.new(),
  roots: Map<Subscriber, NodeId> = Map(),
  inboxes: Inboxes<V, E> = Inboxes.new(),
  requests: Requests<V> = Requests.new(),
  work: List<Work<V, E, Tag>> = [],  // The last item is done first. It's empty between calls.
}
  // A subscriber is only fed by its root's tree, and only has a root while its inbox is open. So
  // nothing is sent to one that has ended, and none that has ended is kept.
  claim every id, node in @nodes {
    if node.target is :subscriber(subscriber) { @roots.get(subscriber) == id }
  }
  claim every subscriber, _ in @roots { @inboxes.is_open(subscriber) }

  // A share is only fed by its root's tree, so two copies of its upstream never feed it at once.
  claim every id, node in @nodes {
    if node.target is :share(index) { @shares.get(index)?.root == id }
  }

  // A root is started as soon as it's asked for, so none is ever left waiting.
  claim starts_no_root(@work)

  // A node only runs while the one that it feeds does, and is known to it. So a switch can find all
  // that it has to stop, and nothing is left to send a value past it.
  claim downstreams_know_their_feeders(@nodes)
  claim upstreams_feed_their_slots(@nodes)

  // A value skips just the operators that would pass it on, even after others have been dropped.
  claim values_skip_just_what_they_can(@nodes)

  // A node's upstreams started after it did.
  claim every id, node in @nodes {
    every upstream in node.upstreams { id < upstream < @next_id }
  }
  claim every id, _ in @nodes { id < @next_id }

  // A request's number is new, and it's never left open once its node has stopped.
  claim @requests.unused_from <= @next_id
  claim every number in @requests.open {
    number >= 0 and @nodes.get(number) is some(node) and node.operator is :request(_)
  }

  // Every cancel that a call causes can be collected when it returns.
  claim every pub method {
    if (old @requests).stopped.is_empty() { @requests.stopped.is_empty() }
  }

  // A subscription that has ended stays ended, so its number is never given to another.
  claim every method {
    every subscriber: Subscriber {
      if (old @inboxes).has_closed(subscriber) { @inboxes.has_closed(subscriber) }
    }
  }

pub fn Engine.new() -> Engine<V, E, Tag> { Engine {} }

pub fn Engine.add_input(edit self) -> Input<V, E, Tag> {
  @inputs.push(InputState {})
  Input { index: @inputs.size - 1 }
}

pub fn Engine.add_share(edit self, upstream: Stream<V, E, Tag>) -> Stream<V, E, Tag> {
  @shares.push(Share { upstream })
  Stream.from(:shared(@shares.size - 1))
}

pub fn Engine.has_ended(self, input: Input<V, E, Tag>) -> Bool {
  @inputs[input.index].ending is not none
}

pub fn Engine.is_observed(self, input: Input<V, E, Tag>) -> Bool {
  not @inputs[input.index].listeners.is_empty()
}

pub fn Engine.feed(
  edit self,
  input: Input<V, E, Tag>,
  event: Event<V, E>,
  now: Time,
  steps: Steps<V, E, Tag>,
) {
  edit state = @inputs[input.index]
  if event.is_ending() { state.ending = event }
  broadcast(edit @work, state.listeners, event)
  @finish_work(now, steps)
}

// Returns whether the request was open.
pub fn Engine.reply(
  edit self,
  number: Int,
  take event: Event<V, E>,
  now: Time,
  steps: Steps<V, E, Tag>,
) -> Bool {
  claim result == (old @requests).is_open(number)
  claim result or identical(self, old self)

  if not @requests.is_open(number) { return false }
  if event.is_ending() { @requests.end(number) }
  @work.push(:send(number, event))
  @finish_work(now, steps)
  true
}

pub fn Engine.collect_orders(edit self) -> List<Order<V>> { @requests.collect() }

pub fn Engine.subscribe(
  edit self,
  stream: Stream<V, E, Tag>,
  now: Time,
  steps: Steps<V, E, Tag>,
) -> Subscriber {
  subscriber = @inboxes.add()
  @start(stream, :subscriber(subscriber), now)
  @finish_work(now, steps)
  subscriber
}

pub fn Engine.unsubscribe(edit self, subscriber: Subscriber, now: Time) {
  if @roots.get(subscriber) is some(root) { @stop(root) }
  _ = @roots.swap_remove(subscriber)
  @inboxes.close(subscriber)
  @requests.order_cancels(now)
}

pub fn Engine.is_subscribed(self, subscriber: Subscriber) -> Bool { @inboxes.is_open(subscriber) }

pub fn Engine.collect(edit self, subscriber: Subscriber) -> List<Notification<V, E>> {
  @inboxes.collect(subscriber)
}

pub fn Engine.notified(self) -> List<Subscriber> { @inboxes.notified() }

pub fn Engine.next_due(self) -> Time? { @alarms.first()?.due }

pub fn Engine.is_due_by(self, time: Time) -> Bool { @next_due() is some(due) and due <= time }

// Sets off the first alarm, at the time that it's due. The engine has no clock of its own and isn't
// told how far the caller's is going, so the size of a jump can't change what happens.
pub fn Engine.ring_next(edit self, steps: Steps<V, E, Tag>) {
  alarm = @alarms.first() else panic("an alarm is only rung when one is due")
  @work.push(:wake(alarm.node))
  @finish_work(alarm.due, steps)
}

fn Engine.finish_work(edit self, now: Time, steps: Steps<V, E, Tag>) {
  claim @revives_nothing(old self)
  claim @requests.stopped.is_empty()

  while (@work.pop() else @next_share_to_start()) is some(work) {
    match take work {
      :start(stream, target) => @start(stream, target, now)
      :send(sender, event) => @send(sender, event, now, steps)
      :hand_out(listener, event) => @send(listener, event.into_owned(), now, steps)
      :wake(id) => @wake(id, now)
    }
  }

  @requests.order_cancels(now)
}

// A share only starts when there's nothing else to do, and the newest goes first. So all the
// listeners that one call gives it are in place before it sends anything.
fn Engine.next_share_to_start(edit self) -> Work<V, E, Tag>? {
  claim if result is some(:start(_, target)) { @has_room_for(target) }
  claim @revives_nothing(old self)

  while @shares_to_start.pop_last() is some(index) {
    share = @shares[index]
    if share.root is none and not share.listeners.is_empty() {
      return :start(share.upstream, :share(index))
    }
  }

  none
}

// Sends an event from each listener, oldest first. One that joins meanwhile doesn't get it. They
// all share one copy until their turns come, since the event may be large.
fn broadcast<V: Owned + Copy, E: Owned + Copy, Tag: Owned + Copy>(
  edit work: List<Work<V, E, Tag>>,
  listeners: SortedSet<NodeId>,
  take event: Event<V, E>,
) {
  claim if starts_no_root(old work) { starts_no_root(work) }

  // The usual case needs no allocation.
  if listeners.size() == 1 and listeners.first() is some(only) {
    work.push(:send(only, event))
    return
  }

  frozen = Frozen.of(event)
  for listener in listeners.iter().descending() { work.push(:hand_out(listener, frozen)) }
}

// Starts a stream's last operator, and leaves its upstreams as work to do.
fn Engine.start(edit self, stream: Stream<V, E, Tag>, target: Target, now: Time) {
  proved require @has_room_for(target)

  claim @revives_nothing(old self)

  // An earlier upstream may have ended the operator that this one was for.
  if target is :node(downstream, _) and not @nodes.has(downstream) { return }

  id = @next_id
  @next_id += 1
  rank = @rank_of(target)
  value_target = @value_target_for(target)
  match target {
    :subscriber(subscriber) => @roots[subscriber] = id
    :share(share) => @shares[share].root = id
    :node(downstream, slot) => {
      edit upstreams = @nodes[downstream].upstreams
      if upstreams.size != slot {
        panic("a node's upstreams start in the order of their slots")
      }

      upstreams.push(id)
    }
  }

  var operator = stream.plan.operator
  operator.start(now)
  if operator.due() is not none { @work.push(:wake(id)) }
  @nodes[id] = Node { operator, target, value_target, rank }
  if stream.plan.operator is :input(input) { @listen_to_input(id, input) }
  if stream.plan.operator is :shared(share) { @listen_to_share(id, rank, share) }
  if stream.plan.operator is :request(value) { @requests.start(id, value, now) }
  for slot, upstream in reverse stream.plan.upstreams {
    @work.push(:start(upstream, :node(id, slot)))
  }

  // This may be the last upstream that its downstream will ever have.
  if target is :node(downstream, _) { @drop_if_relay(downstream) }
}

fn Engine.rank_of(self, target: Target) -> Rank {
  match target {
    :subscriber(_) => subscription_rank
    :share(share) => share_rank(share)
    :node(downstream, _) => @nodes[downstream].rank
  }
}

fn Engine.listen_to_input(edit self, id: NodeId, input: Size) {
  edit state = @inputs[input]
  if state.ending is some(ending) {
    @work.push(:send(id, ending))
  } else {
    _ = state.listeners.add(id)
  }
}

fn Engine.listen_to_share(edit self, id: NodeId, rank: Rank, index: Size) {
  if rank >= share_rank(index) {
    panic("a shared stream can only switch to shared streams that were made before it")
  }

  edit share = @shares[index]
  _ = share.listeners.add(id)
  if share.root is none { _ = @shares_to_start.add(index) }
}

// Stops the `first` node, and then everything upstream of it, including any share that's left with
// no listener.
fn Engine.stop(edit self, first: NodeId) {
  claim not @nodes.has(first)
  claim every id, node in @nodes { identical((old @nodes).get(id), some(node)) }

  var doomed: List<NodeId> = [first]
  while doomed.pop() is some(id) {
    invariant not @nodes.has(first) or doomed == [first]
    invariant every other, node in @nodes { identical((old @nodes).get(other), some(node)) }
    invariant every other, node in @nodes {
      if node.target is :share(index) { @shares.get(index)?.root == other or doomed.has(other) }
    }

    invariant every other, node in @nodes {
      if node.target is :node(downstream, _) { @nodes.has(downstream) or doomed.has(other) }
    }

    node = @nodes.swap_remove(id) else continue
    if node.operator is :input(input) { _ = @inputs[input].listeners.remove(id) }
    if node.operator is :request(_) { @requests.stop(id) }
    if node.operator is :shared(index) {
      edit share = @shares[index]
      _ = share.listeners.remove(id)
      if share.listeners.is_empty() and share.root.take() is some(unheard) { doomed.push(unheard) }
    }

    if node.alarm is some(alarm) { _ = @alarms.remove(alarm) }
    doomed.extend(node.upstreams)
  }
}

fn Engine.send(
  edit self,
  sender: NodeId,
  take event: Event<V, E>,
  now: Time,
  steps: Steps<V, E, Tag>,
) {
  // What a node had left to send when it stopped is discarded.
  claim if not (old @nodes).has(sender) { identical(self, old self) }
  claim @revives_nothing(old self)

  node = @nodes.get(sender) else return
  target = if event.is_ending() { node.target } else { node.value_target }
  if event.is_ending() {
    @stop(sender)
    @vacate(target)
  }

  match target {
    :subscriber(subscriber) => {
      proof values_reach_open_inboxes(old self, sender)
      @inboxes.deliver(subscriber, Notification { at: now * 1us, event })
    }
    :share(index) => broadcast(edit @work, @shares[index].listeners, event)
    :node(id, slot) => @react(id, slot, event, now, steps)
  }
}

// Has a target forget the node that fed it, which has ended.
fn Engine.vacate(edit self, target: Target) {
  proved require every _, node in @nodes { node.target != target }

  claim if target is :subscriber(subscriber) { not @roots.has(subscriber) }
  claim @revives_nothing(old self)

  match target {
    :subscriber(subscriber) => _ = @roots.swap_remove(subscriber)
    :share(index) => @shares[index].root = none

    // Other operators have a fixed number of slots, but a queue would gain one for every value.
    :node(id, slot) => if slot >= inner_slot and @nodes[id].operator is :queue(_, _) {
      @free_slot(id, slot)
    }
  }
}

// Moves a queue's last inner stream into the slot of one that has ended. So it has a slot for each
// that's running, and keeps nothing of the rest.
fn Engine.free_slot(edit self, id: NodeId, slot: Size) {
  proved require slot >= inner_slot and @nodes.get(id) is some(fed) and fed.operator is :queue(_, _)
  proved require every _, node in @nodes { node.target != :node(id, slot) }

  claim @revives_nothing(old self)

  _ = @nodes[id].upstreams.swap_remove(slot)
  if @nodes[id].upstreams.get(slot) is some(moved) { @nodes[moved].target = :node(id, slot) }
}

// Gives an event to a node's operator, and does what that asks for. It's only split from `send`,
// its one caller, to keep each one's proof small.
fn Engine.react(
  edit self,
  id: NodeId,
  slot: Size,
  take event: Event<V, E>,
  now: Time,
  steps: Steps<V, E, Tag>,
) {
  claim @revives_nothing(old self)

  reaction = @nodes[id].operator.on_event(slot, event, now, steps)
  @reset_alarm(id)
  @carry_out(id, reaction)
}

// Lets a node send the next thing that it has due, and comes back to it once that has gone through.
fn Engine.wake(edit self, id: NodeId, now: Time) {
  claim @revives_nothing(old self)

  edit node = @nodes.get(id) else return
  if node.operator.due() is some(due) and due <= now {
    @work.push(:wake(id))
    @carry_out(id, node.operator.on_alarm(now))
  } else {
    @reset_alarm(id)
  }
}

fn Engine.reset_alarm(edit self, id: NodeId) {
  edit node = @nodes[id]
  wanted = node.operator.due().map(due => Alarm { due, rank: node.rank, node: id })
  if wanted == node.alarm { return }
  if node.alarm is some(alarm) { _ = @alarms.remove(alarm) }
  if wanted is some(alarm) { _ = @alarms.add(alarm) }
  node.alarm = wanted
}

fn Engine.carry_out(edit self, id: NodeId, take reaction: Reaction<V, E, Tag>) {
  // After a switch, nothing feeds the inner slot until the new stream starts, which is next.
  claim if old reaction is :switch_to(inner) {
    (every _, node in @nodes { node.target != :node(id, inner_slot) })
      and @work.last() is some(:start(next, target))
      and identical(next, inner)
      and target == :node(id, inner_slot)
  }

  claim @revives_nothing(old self)

  match take reaction {
    // An operator that has swallowed an upstream's completion may have just one left.
    :nothing => @drop_if_relay(id)
    :send(event) => @work.push(:send(id, event))
    :send_and_complete(value) => {
      @work.push(:send(id, :complete))
      @work.push(:send(id, :next(value)))
    }
    :switch_to(inner) => {
      while @nodes[id].upstreams[inner_slot..].last() is some(stale) {
        decreases @nodes[id].upstreams.size
        invariant @revives_nothing(old self)

        @stop(stale)
        _ = @nodes[id].upstreams.pop()
      }

      @work.push(:start(inner, :node(id, inner_slot)))
    }
    :add(inner, slot) => @work.push(:start(inner, :node(id, slot)))
  }
}
