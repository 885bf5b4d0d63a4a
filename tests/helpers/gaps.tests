// Pushes numbers through an operator, with generated gaps between them.

import reactive { Notification }

import ./numbers { NumberNetwork, Numbers, Problem, steps }

// Microseconds, and few of them, so that a gap is often just as long as a wait.
pub type Gap = Int where 0 <= it <= 8
pub type Span = Int where 1 <= it <= 6

// Pushes 0, 1, 2, … with these gaps before them, and completes after the pause. Returns when each
// was pushed, and the values that came out, with their times.
pub fn paced(
  gaps: [Gap],
  pace: fn(Numbers) -> Numbers,
  pause: Duration = 1s,
) -> (List<Duration>, List<(Int, Duration)>) {
  var network = NumberNetwork.new(), pushed = List<Duration>()
  input = network.input()
  subscriber = network.subscribe(pace(input.stream()), steps)
  for value, gap in gaps {
    network.advance_to(network.now + gap * 1us, steps)
    network.push(input, value, steps)
    pushed.push(network.now)
  }

  network.advance_to(network.now + pause, steps)
  network.push_event(input, :complete, steps)
  network.advance_to(network.now + 1s, steps)
  (pushed, network.collect(subscriber).filter_map(timed_value))
}

fn timed_value(notification: Notification<Int, Problem>) -> (Int, Duration)? {
  if notification.event is :next(value) { (value, notification.at) } else { none }
}
