// A greenhouse monitor. It calms two noisy sensors and combines them once, for both a display and a
// vent. greenhouse.tests shows how to test a network with timelines.

import reactive { Answer, Network, Stream }

type Value = degrees(Int) | humidity(Int) | climate(Int, Int) | vent_is_open(Bool)
type Problem = unplugged
type Step = moved_by(Int) | pair_up | choose_vent | differs
type Values = Stream<Value, Problem, Step>

fn steps(step: Step, values: [Value]) -> Answer<Value, Problem, Step> {
  match (step, values) {
    (:moved_by(least), [:humidity(last), :humidity(now)]) => :keep((now - last).abs() >= least)
    (:pair_up, [:degrees(degrees), :humidity(percent)]) => :value(:climate(degrees, percent))
    (:choose_vent, [:climate(degrees, percent)]) =>
      :value(:vent_is_open(degrees > 28 or percent > 85))
    (:differs, [last, now]) => :keep(now != last)
    else => panic("a step was given values that it isn't for")
  }
}

fn calm_climate(thermometer: Values, hygrometer: Values) -> Values {
  degrees = thermometer.throttle(10s, :both)
  humidity = hygrometer.filter_changes(:moved_by(5))
  Values.combine_latest([degrees, humidity], :pair_up)
}

// The vent only moves when the same choice has stood for a while.
fn vent_moves(climate: Values) -> Values {
  climate.map(:choose_vent).filter_changes(:differs).debounce(15s).filter_changes(:differs)
}

// The temperature and the humidity, every four seconds.
const readings: List<(Int, Int)> = [
  (24, 60),
  (25, 61),
  (24, 59),
  (25, 62),
  (26, 61),
  (27, 67),
  (29, 68),
  (31, 66),
  (30, 69),
  (31, 67),
]

fn main() {
  var network = Network<Value, Problem, Step>.new()
  thermometer = network.input()
  hygrometer = network.input()
  climate = network.share(calm_climate(thermometer.stream(), hygrometer.stream()))
  display = network.subscribe(climate, steps)
  vent = network.subscribe(vent_moves(climate), steps)

  for index, (degrees, percent) in readings {
    network.advance_to(index * 4s, steps)
    network.push(thermometer, :degrees(degrees), steps)
    network.push(hygrometer, :humidity(percent), steps)
  }

  network.advance_to(1m, steps)
  for (name, subscriber) in [("display", display), ("vent", vent)] {
    for notification in network.collect(subscriber) {
      if notification.event is :next(value) {
        Console.print("{name} at {notification.at}: {value}")
      }
    }
  }
}
