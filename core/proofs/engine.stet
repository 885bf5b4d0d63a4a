// The definitions that the engine's claims are written in terms of, and a lemma.

part of engine

pub spec fn Engine.waiting_for(self, subscriber: Subscriber) -> [Notification<V, E>] {
  @inboxes.waiting_for(subscriber)
}

pub spec fn Engine.has_open_request(self, number: Int) -> Bool { @requests.is_open(number) }

// Whether every node that had stopped `before` has stayed stopped.
spec fn Engine.revives_nothing(self, before: Engine<V, E, Tag>) -> Bool {
  @next_id >= before.next_id
    and every id, _ in @nodes { before.nodes.has(id) or id >= before.next_id }
}

spec fn downstreams_know_their_feeders<V: Owned + Copy, E: Owned + Copy, Tag: Owned + Copy>(
  nodes: Map<NodeId, Node<V, E, Tag>>,
) -> Bool {
  every id, node in nodes {
    if node.target is :node(downstream, slot) {
      downstream < id and nodes.get(downstream) is some(fed) and fed.upstreams.get(slot) == id
    }
  }
}

spec fn upstreams_feed_their_slots<V: Owned + Copy, E: Owned + Copy, Tag: Owned + Copy>(
  nodes: Map<NodeId, Node<V, E, Tag>>,
) -> Bool {
  every id, node in nodes {
    every slot, upstream in node.upstreams {
      if nodes.get(upstream) is some(feeder) { feeder.target == :node(id, slot) }
    }
  }
}

spec fn values_skip_just_what_they_can<V: Owned + Copy, E: Owned + Copy, Tag: Owned + Copy>(
  nodes: Map<NodeId, Node<V, E, Tag>>,
) -> Bool {
  every _, node in nodes {
    if node.target is :node(downstream, slot)
        and nodes.get(downstream) is some(fed)
        and fed.operator.lets_values_skip(slot) {
      node.value_target == fed.value_target
    } else {
      node.value_target == node.target
    }
  }
}

spec fn starts_no_root<V: Owned + Copy, E: Owned + Copy, Tag: Owned + Copy>(
  work: [Work<V, E, Tag>],
) -> Bool {
  every item in work { item is not :start(_, :subscriber(_) | :share(_)) }
}

// Whether a new node can feed this target without displacing a root.
spec fn Engine.has_room_for(self, target: Target) -> Bool {
  match target {
    :subscriber(subscriber) => @inboxes.is_open(subscriber) and not @roots.has(subscriber)
    :share(index) => @shares.get(index) is some(share) and share.root is none
    :node(_, _) => true
  }
}

// Following a node's values downstream to a subscriber leads to its root, so its inbox is open.
proof fn values_reach_open_inboxes<V: Owned + Copy, E: Owned + Copy, Tag: Owned + Copy>(
  engine: Engine<V, E, Tag>,
  id: NodeId,
) {
  require engine.nodes.has(id)
  claim if engine.nodes[id].value_target is :subscriber(subscriber) {
    engine.inboxes.is_open(subscriber)
  }

  decreases id

  if engine.nodes[id].target is :node(downstream, _) {
    values_reach_open_inboxes(engine, downstream)
  }
}
