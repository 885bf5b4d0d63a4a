// A stream that loops by switching to itself starts each round upstream of the last one's
// operators, which by then only pass things on. The engine has two shortcuts for those, and needs
// both.
//
// - It *drops* a relay, which is a node that has one upstream left and passes on all that it sends.
//   So a loop that waits keeps nothing of the rounds that are over.
// - It has values *skip* any node that would only pass them on, though an ending still goes through
//   each. So a loop with no wait doesn't slow down, even though its nodes can't become relays until
//   its last round has started.

part of engine

// Drops the node if it's a relay, and puts its one upstream in its place.
fn Engine.drop_if_relay(edit self, id: NodeId) {
  claim @revives_nothing(old self)

  relay = @nodes[id]
  if not relay.operator.is_relay() { return }

  // If that upstream has yet to start, this is called again when it does.
  last_slot = relay.upstreams.find_where(upstream => @nodes.has(upstream)) else return
  heir = relay.upstreams[last_slot]
  if not relay.operator.lets_values_skip(last_slot)
      or relay.upstreams.any(other => other != heir and @nodes.has(other)) {
    panic("a relay has just one upstream left, and passes its values on")
  }

  // Only the heir feeds the relay, so no other node is left without a downstream.
  prove @nodes[heir].target == :node(id, last_slot)
  prove every other, node in @nodes {
    if node.target is :node(downstream, _) and other != heir { downstream != id }
  }

  target = relay.target
  _ = @nodes.swap_remove(id)

  // Without a step after each edit, this proof is slow and unsteady.
  prove upstreams_feed_their_slots(@nodes)

  // The heir is in no slot now, so it can be given any target.
  prove every _, node in @nodes {
    every upstream in node.upstreams { upstream != heir }
  }

  @nodes[heir].target = target
  prove upstreams_feed_their_slots(@nodes)
  match target {
    :subscriber(subscriber) => @roots[subscriber] = heir
    :share(share) => @shares[share].root = heir
    :node(downstream, slot) => @nodes[downstream].upstreams[slot] = heir
  }
}

// Where the values of a node with this target go, once they've skipped all that they can. The
// answer holds for as long as the node runs, because a slot that uses its values is never moved or
// dropped while it's fed.
fn Engine.value_target_for(self, target: Target) -> Target {
  :node(downstream, slot) = target else return target
  node = @nodes[downstream]
  if node.operator.lets_values_skip(slot) { node.value_target } else { target }
}
