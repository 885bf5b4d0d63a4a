// A program that makes requests for texts, and keeps a log of its orders.

import reactive { Event, Network, Subscriber }

import ./texts { Problem, Step, Texts, steps }

// Requests are named R1, R2 and so on, in the order that they start.
pub data Client {
  network: Network<Text, Problem, Step> = Network.new(),
  numbers: List<Int> = [],
  log: List<Text> = [],
}

pub fn Client.subscribe(edit self, stream: Texts) -> Subscriber {
  @network.subscribe(stream, steps)
}

pub fn Client.advance_to(edit self, time: Duration) { @network.advance_to(time, steps) }

// Replies to the nth request at that time, and returns whether it was open.
pub fn Client.reply(edit self, time: Duration, nth: Int, event: Event<Text, Problem>) -> Bool {
  @advance_to(time)
  _ = @orders()
  @network.reply_event(@numbers[nth - 1], event, steps)
}

// All the orders so far.
pub fn Client.orders(edit self) -> List<Text> {
  for order in @network.collect_orders() {
    if order.action is :start(_) { @numbers.push(order.number) }
    nth = 1 + (@numbers.find(order.number) else panic("a cancel came before its start"))
    @log.push(match order.action {
      :start(value) => "start R{nth} {value} at {order.at.ms()}"
      :cancel => "cancel R{nth} at {order.at.ms()}"
    })
  }

  @log
}

pub fn Client.heard(edit self, subscriber: Subscriber) -> List<Text> {
  @network.collect(subscriber).map(heard => "{heard.event} at {heard.at.ms()}")
}
