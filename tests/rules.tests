// The package's rules, tried on random networks that use every operator and share their upstreams.

import random

import ./helpers/worlds { Run, input_count, random_world, worlds_per_seed }

test "one jump of the clock does just what small steps do" (seed: u64) {
  var rng = random.new(seed)
  for _ in 0..worlds_per_seed {
    world = random_world(edit rng, share_count: 3)
    var jumping = Run.new(world.shares), stepping = Run.new(world.shares)
    for move in world.moves + [:wait(20)] {
      jumping.play(move)
      if move is not :wait(_) { stepping.play(move) }
      while stepping.network.now < jumping.network.now {
        // These steps land on the times that things are due, and also between them.
        stepping.advance_to(min(stepping.network.now + rng.below(4) * 500us, jumping.network.now))
      }

      jumping.collect()
      stepping.collect()
      expect jumping.heard == stepping.heard and jumping.step_log == stepping.step_log
      expect jumping.orders == stepping.orders
      expect jumping.network.next_due() == stepping.network.next_due()
    }
  }
}

test "notifications come in order, and stop at an ending or an unsubscription" (seed: u64) {
  var rng = random.new(seed)
  for _ in 0..worlds_per_seed {
    world = random_world(edit rng, share_count: 3)
    var run = Run.new(world.shares), final_counts = Map<Int, Int>()
    for move in world.moves {
      run.play(move)
      run.collect()
      for index, heard in run.heard {
        has_ended = heard.any(notification => notification.event.is_ending())
        if has_ended or move == :unsubscribe(index) or final_counts.has(index) {
          expect heard.size == final_counts.get_or_insert(index, heard.size)
        }

        expect run.network.is_subscribed(run.subscribers[index]) == not final_counts.has(index)
      }
    }

    for heard in run.heard {
      expect heard.map(notification => notification.at).is_sorted()
      ending = heard.find_where(notification => notification.event.is_ending())
      expect ending is none or ending == heard.size - 1
    }
  }
}

test "more subscribers to a share run no more steps, and each hears the rest of its run" (
  seed: u64,
) {
  var rng = random.new(seed)
  for _ in 0..worlds_per_seed {
    world = random_world(edit rng, share_count: 1)
    var alone = Run.new(world.shares), crowd = Run.new(world.shares), missed_counts: List<Int> = [0]
    alone.play(:subscribe(world.shares[0]))
    crowd.play(:subscribe(:source(input_count)))
    for move in world.moves {
      alone.collect()
      if move is :push(_, _) | :reply(_, _) | :wait(_) {
        alone.play(move)
        crowd.play(move)
      } else if alone.network.is_subscribed(alone.subscribers[0]) {
        crowd.play(:subscribe(:source(input_count)))
        missed_counts.push(alone.heard[0].size)
      }
    }

    alone.collect()
    crowd.collect()
    expect crowd.step_log == alone.step_log and crowd.started().size == alone.started().size
    expect crowd.heard == missed_counts.map(missed => copy alone.heard[0][missed..])
  }
}

test "once everyone has unsubscribed, nothing is left running" (seed: u64) {
  var rng = random.new(seed)
  for _ in 0..worlds_per_seed {
    world = random_world(edit rng, share_count: 3)
    var run = Run.new(world.shares)
    for move in world.moves { run.play(move) }
    for index in 0..run.subscribers.size { run.play(:unsubscribe(index)) }
    expect run.network.next_due() is none and run.network.notified() == []
    expect not run.inputs.any(input => run.network.is_observed(input))
  }
}

test "each request gets one start, and then either its ending or one cancel" (seed: u64) {
  var rng = random.new(seed)
  for _ in 0..worlds_per_seed {
    world = random_world(edit rng, share_count: 3)
    var run = Run.new(world.shares)
    for move in world.moves { run.play(move) }
    for index in 0..run.subscribers.size { run.play(:unsubscribe(index)) }
    run.collect()

    expect run.orders.map(order => order.at).is_sorted()
    for number, orders in run.orders.group_by(order => order.number) {
      endings = run.replies.count(r => r.number == number and r.was_open and r.event.is_ending())
      expect orders[0].action is :start(_) and orders[1..].all(order => order.action is :cancel)
      expect orders[1..].size + endings == 1
    }
  }
}

test "collecting from whoever is notified, now and then, loses and repeats nothing" (seed: u64) {
  var rng = random.new(seed)
  for _ in 0..worlds_per_seed {
    world = random_world(edit rng, share_count: 3)
    var at_the_end = Run.new(world.shares), on_the_way = Run.new(world.shares)
    for move in world.moves {
      at_the_end.play(move)
      on_the_way.play(move)
      if rng.below(3) > 0 { continue }

      notified = on_the_way.network.notified()
      counts = on_the_way.heard.map(heard => heard.size)
      on_the_way.collect()
      expect notified.is_sorted()
      for index, subscriber in on_the_way.subscribers {
        has_news = on_the_way.heard[index].size > counts[index]
        expect notified.count(other => other == subscriber) == Int(has_news)
      }
    }

    at_the_end.collect()
    on_the_way.collect()
    expect on_the_way.heard == at_the_end.heard and on_the_way.orders == at_the_end.orders
  }
}

test "a program that sleeps until next_due misses nothing, and wakes on time" (seed: u64) {
  var rng = random.new(seed)
  for _ in 0..worlds_per_seed {
    world = random_world(edit rng, share_count: 3)
    var run = Run.new(world.shares, tick: 1_001us)
    for move in world.moves { run.play(move) }
    for _ in 0..10 {
      run.collect()
      step_count = run.step_log.size
      due = run.network.next_due()
      run.advance_to(if due is some(time) { time - 1us } else { run.network.now + 1h })
      expect run.network.notified() == [] and run.step_log.size == step_count
      expect run.network.next_due() == due and run.network.collect_orders() == []

      run.advance_to(due else break)
      expect run.network.next_due() != due
    }
  }
}
