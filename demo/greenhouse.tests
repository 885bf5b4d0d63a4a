import system { FakeLog, FakeStdout }
import reactive/benches { Bench }
import reactive/timelines { Notation }

fn new_bench() -> Bench<Value, Problem, Step> {
  values: List<(Char, Value)> = [
    ('m', :degrees(22)),
    ('h', :degrees(33)),
    ('d', :humidity(50)),
    ('O', :vent_is_open(true)),
    ('C', :vent_is_open(false)),
  ]

  Bench.new(Notation.new(frame: 5s, values: values, errors: [('#', Problem.unplugged)]))
}

test "a short spell of heat doesn't open the vent, but a long one does" {
  var bench = new_bench()
  thermometer = bench.hot("m----h-m----h-----#")
  hygrometer = bench.hot(" d--d--d--d--d--d--")
  vent = vent_moves(calm_climate(thermometer, hygrometer))
  expect bench.check(vent, "---C-----------O--#", steps) succeeds
}

test "the demo's vent opens once it has been hot for a while" {
  var stdout = FakeStdout.new()
  code = with Console = edit stdout, Log = FakeLog.new() { main() }
  expect code == 0
  expect stdout.out.utf8_lossy().lines().last_items(2)
    == ["vent at 15s: vent_is_open(false)", "vent at 45s: vent_is_open(true)"]
}
