// Checks that later bursts reuse the spare room that earlier ones left in a network.

import reactive { Answer, Network, Stream }

import ./helpers/measures { TooLarge, peak_megabytes }

const burst_size = 50_000

type Step = ask
type Numbers = Stream<Int, Text, Step>
type NumberNetwork = Network<Int, Text, Step>

fn steps(_step: Step, values: [Int]) -> Answer<Int, Text, Step> {
  :stream(Numbers.request(values[0]).timeout(1s, "slow"))
}

// Each subscriber makes a request. Half of those are completed, and the rest time out.
fn burst(edit network: NumberNetwork) {
  for value in 0..burst_size {
    _ = network.subscribe(Numbers.of([value]).switch_map(:ask), steps)
  }

  for order in network.collect_orders()[..burst_size / 2] {
    network.reply_event(order.number, :complete, steps)
  }

  network.advance_to(network.now + 1s, steps)
  _ = network.collect_orders()
  for subscriber in network.notified() { _ = network.collect(subscriber) }
}

fn main() {
  var network = NumberNetwork.new()
  for _ in 0..5 { burst(edit network) }
  early = peak_megabytes()
  for _ in 5..40 { burst(edit network) }
  late = peak_megabytes()
  Console.print("peak after 5 bursts: {early} MB, and after 40: {late} MB")
  if late > early + early / 10 { fail TooLarge { name: "40 bursts", megabytes: late } }
}
