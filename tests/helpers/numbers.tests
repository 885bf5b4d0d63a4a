// Streams of numbers, and the custom steps that the tests use on them.

import reactive { Answer, Event, Network, Notification, Stream }
import reactive/benches { Bench }
import reactive/timelines { Notation }

pub type Problem = broken | too_big

pub type Step =
  | plus(Int)
  | is_odd
  | differs_by(Int)
  | sum
  | difference
  | at_most(Int)
  | offset(Numbers)  // Switches to this stream, with the value added to each of its own.
  // Switches to the stream at the value's position, counting round and round.
  | pick(List<Numbers>)
  | ask                  // Switches to a request for the value.
  | count_down(Numbers)  // Switches to the countdown from the value, which ends with this stream.
  // A test answers these two with a step function of its own.
  | next_round           // Switches to the loop that it's in, which a tag can't hold.
  | improvised

pub type Numbers = Stream<Int, Problem, Step>
pub type NumberNetwork = Network<Int, Problem, Step>
pub type NumberEvent = Event<Int, Problem>

pub fn steps(step: Step, values: [Int]) -> Answer<Int, Problem, Step> {
  match step {
    :plus(amount) => :value(values[0] + amount)
    :is_odd => :keep(values[0] % 2 != 0)
    :differs_by(least) => :keep((values[1] - values[0]).abs() >= least)
    :sum => :value(values.sum())
    :difference => :value(values[0] - values[1])
    :offset(inner) => :stream(inner.map(:plus(values[0])))
    :pick(inners) => :stream(inners[values[0].floor_mod(inners.size)])
    :ask => :stream(Numbers.request(values[0]))
    :count_down(ending) => :stream(countdown(values[0], ending))
    :next_round | :improvised => panic("the test has to answer this step itself")
    :at_most(limit) => if values.sum() <= limit { :value(values.sum()) } else { :error(:too_big) }
  }
}

// A loop with no wait. It sends `from` and each number down to 1, and then follows `ending`.
pub fn countdown(from: Int, ending: Numbers = Numbers.empty()) -> Numbers {
  if from == 0 { return ending }
  Numbers.timer(0s, from - 1).switch_map(:count_down(ending)).start_with(from)
}

pub fn events(notifications: [Notification<Int, Problem>]) -> List<NumberEvent> {
  notifications.map(notification => notification.event)
}

pub fn at(time: Duration, event: NumberEvent) -> Notification<Int, Problem> {
  Notification { at: time, event }
}

// A frame is 10ms, a digit stands for itself, and # and % are the two errors.
pub fn digits() -> Notation<Int, Problem> {
  values = List.filled_by(10, n => (Char(u8('0' + n)), Int(n)))
  Notation.new(10ms, values, errors: [('#', :broken), ('%', :too_big)])
}

pub fn new_bench() -> Bench<Int, Problem, Step> { Bench.new(digits()) }
