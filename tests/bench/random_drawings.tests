// Tries the bench on random drawings. What each subscriber should hear is worked out from the
// frames themselves, by the order that README.md gives, with no network and no reader.

import random { Rng }
import reactive/benches { Bench, Mismatch, StillRunning, WrongRequest }

import ../helpers/numbers { Numbers, Problem, Step, new_bench, steps }

const frame_count = 6

// The digits in each frame.
type Frames = List<List<Int>>

// A subscriber to a merge of some of the hot inputs, which are listed by their positions.
data Case { inputs: List<Int>, comes: Int, leaves: Int? }

test "a check passes if every case is drawn right, and names any case that isn't" (seed: u64) {
  var rng = random.new(seed), bench = new_bench()
  inputs = List.filled_by(1 + rng.below(4), _ => random_frames(edit rng))
  hots = inputs.map(frames => bench.hot(drawn(frames)))
  cases = List.filled_by(1 + rng.below(6), _ => random_case(edit rng, inputs.size))
  streams = cases.map(case => Numbers.merge(case.inputs.map(input => hots[input])))
  right = cases.map(case => drawn(case.heard(inputs), case.comes, case.leaves))
  expect bench.check_all(paired(streams, right), steps) succeeds

  for index, case in cases {
    for frames in slips(case.heard(inputs), case.comes, case.leaves else frame_count - 1) {
      var drawings = copy right
      drawings[index] = drawn(frames, case.comes, case.leaves)
      var blamed: Int? = none
      bench.check_all(paired(streams, drawings), steps) catch Mismatch(wrong) {
        blamed = wrong.case
      }

      expect blamed == index
    }
  }
}

test "a mismatch draws what was really sent, as far as its sketch goes" (seed: u64) {
  var rng = random.new(seed), bench = new_bench()
  inputs = List.filled_by(1 + rng.below(8), _ => random_frames(edit rng))
  hots = inputs.map(frames => bench.hot(drawn(frames)))
  case = random_case(edit rng, inputs.size)
  stream = Numbers.merge(case.inputs.map(input => hots[input]))
  heard = case.heard(inputs)
  truth = drawn(heard, case.comes, case.leaves)

  var partial = copy heard
  for edit digits in partial[rng.below(frame_count)..] { digits.clear() }
  bench.check(stream, drawn(partial, case.comes, case.leaves), steps) catch Mismatch(wrong) {
    if wrong.actual.strip_suffix("…") is some(start) {
      expect begins_with(truth, start)
    } else {
      expect wrong.actual.pad_end(truth.size, '-') == truth
    }
  }
}

const last_frame = 15

// A subscriber that's sent these digits, and whose drawing leaves out those from some frame on.
data Listener { sent: Frames, expected: Frames, leaves: Int? }

type Verdict = passed | wrong_request(Int) | mismatch(Int) | still_running

test "a check runs the clock just until its report is full, and judges what it saw" (seed: u64) {
  var rng = random.new(seed)
  for _ in 0..20 {
    listeners = List.filled_by(rng.below(4), _ => random_listener(edit rng))
    starts = List.filled_by(rng.below(3), _ => rng.between(0, last_frame)).sorted()
    listed = starts[..rng.below(starts.size + 1)]
    overtime = rng.below(2 * last_frame)

    last_drawn = (listeners.map(listener => listener.last_drawn()) + listed).max() else 0
    has_extra_at = List.filled_by(last_frame + 1, at => starts.count(s => s <= at) > listed.size)
    var end = last_drawn
    while end < min(last_drawn + overtime, last_frame) {
      if has_extra_at[end] or listeners.any(listener => listener.surplus_by(end) > 10) { break }
      end += 1
    }

    wanted: Verdict = if has_extra_at[end] {
      :wrong_request(listed.size)
    } else if listeners.find_where(listener => listener.surplus_by(end) > 0) is some(case) {
      :mismatch(case)
    } else if end < last_frame {
      :still_running
    } else {
      :passed
    }

    (reached, verdict) = timed_check(listeners, starts, listed, overtime)
    expect (reached, verdict) == (end, wanted)

    // Whether it passes has nothing to do with where it stopped.
    is_right = listed == starts and listeners.all(listener => listener.surplus_by(last_frame) == 0)
    expect (verdict == :passed) == (is_right and last_drawn + overtime >= last_frame)
  }
}

// Returns the last frame that a check reached, and its verdict. After the listeners, one more case
// makes a request in each frame of `starts`, and counts the frames with a step that keeps nothing.
fn timed_check(
  listeners: [Listener],
  starts: [Int],
  listed: [Int],
  overtime: Size,
) -> (Int, Verdict) {
  bench = Bench<Int, Problem, Step>.new(numbers.digits(), overtime)
  asking =
    starts.map(frame => Numbers.timer(frame * 10ms, 0).switch_map(:pick([Numbers.request(0)])))
  metronome = bench.cold("-" + "2".repeat(last_frame)).filter(:is_odd)
  streams = listeners.map(listener => bench.cold(drawn(listener.sent)))
    + [Numbers.merge(asking + [metronome])]
  drawings = listeners.map(listener => drawn(listener.expected, leaves: listener.leaves)) + [""]
  timelines = listed.map(frame => "[{frame}]^")
  requests = timelines.map(timeline => (0, timeline[..]))

  var reached = 0, verdict = Verdict.passed
  bench.check_all(paired(streams, drawings), (step, values) => {
    if step is :is_odd { reached += 1 }
    steps(step, values)
  }, requests) catch e {
    verdict = match e {
      WrongRequest(wrong) => :wrong_request(wrong.request)
      Mismatch(wrong) => :mismatch(wrong.case)
      StillRunning(_) => :still_running
      else => panic("every drawing can be read")
    }
  }

  (reached, verdict)
}

fn random_listener(edit rng: Rng) -> Listener {
  most = rng.below(6)
  sent = List.filled_by(last_frame + 1, _ => List.filled(rng.below(most + 1), 1))
  leaves: Int? = if rng.below(4) == 0 { rng.between(0, last_frame) } else { none }
  var expected = copy sent
  for edit digits in expected[rng.below((leaves else last_frame) + 2)..] { digits.clear() }
  Listener { sent, expected, leaves }
}

fn Listener.last_drawn(self) -> Int {
  @leaves else @expected.find_last_where(digits => not digits.is_empty()) else 0
}

// How many more digits it has heard by the end of a frame than its whole drawing has.
fn Listener.surplus_by(self, frame: Int) -> Int {
  heard = @sent[..=min(frame, @leaves else frame)]
  heard.sum(digits => digits.size) - @expected.sum(digits => digits.size)
}

// The start may have just the first of its last frame's symbols, or the first few.
fn begins_with(drawing: Str, start: Str) -> Bool {
  last = start.size - 1
  drawing.starts_with(start.trim_suffix(")"))
    or drawing.starts_with("{start[..last]}({start[last..]}")
}

// Within a frame, a subscriber comes, the inputs send oldest first, and then the subscriber leaves.
fn Case.heard(self, inputs: [Frames]) -> Frames {
  List.filled_by(frame_count, frame => {
    if frame < @comes or frame > (@leaves else frame_count) { return List<Int>() }
    @inputs.sorted().flat_map(input => inputs[input][frame])
  })
}

// Every way to add, drop, change, postpone or reorder one digit between two frames.
fn slips(right: Frames, first: Int, last: Int) -> List<Frames> {
  var all = List<Frames>()
  for frame in first..=last {
    digits = right[frame]
    all.push(replaced(right, frame, digits + [0]))
    [head, ..] = digits else continue
    all.push(replaced(right, frame, digits[1..]))
    all.push(replaced(right, frame, [(head + 1) % 10] + digits[1..]))
    all.push(replaced(right, frame, digits.reversed()))
    if frame < last {
      all.push(replaced(replaced(right, frame, []), frame + 1, digits + right[frame + 1]))
    }
  }

  all.filter(frames => frames != right)
}

fn replaced(frames: Frames, frame: Int, digits: [Int]) -> Frames {
  var changed = copy frames
  changed[frame] = digits
  changed
}

fn drawn(frames: Frames, comes: Int? = none, leaves: Int? = none) -> Text {
  var text = ""
  for frame, digits in frames {
    var marks = digits.map(digit => "{digit}").join("")
    if comes == frame { marks.insert(0, "^") }
    if leaves == frame { marks.add("!") }
    text.add(if marks.is_empty() { "-" } else if marks.size == 1 { marks } else { "({marks})" })
  }

  text
}

fn paired(streams: [Numbers], drawings: [Text]) -> List<(Numbers, Str)> {
  List.filled_by(streams.size, index => (streams[index], drawings[index][..]))
}

fn random_frames(edit rng: Rng) -> Frames {
  List.filled_by(frame_count, _ => List.filled_by(rng.below(3), _ => Int(rng.below(10))))
}

fn random_case(edit rng: Rng, input_count: Int) -> Case {
  var inputs = List.filled_by(input_count, input => Int(input))
  rng.shuffle(edit inputs)
  comes = rng.below(frame_count)
  Case {
    inputs: inputs[..1 + rng.below(input_count)],
    comes,
    leaves: if rng.below(2) == 0 { comes + rng.below(frame_count - comes) } else { none },
  }
}
