// Tries the bench on random drawings. What each subscriber should hear is worked out from the
// frames themselves, by the order that README.md gives, with no network and no reader.

import random { Rng }
import reactive/benches { Mismatch }

import ./numbers { Numbers, new_bench, steps }

const frame_count = 6

// The digits in each frame.
type Frames = List<List<Int>>

// A subscriber to a merge of some of the hot inputs, which are listed by their positions.
data Case { inputs: List<Int>, comes: Int, leaves: Int? }

test "a check passes if every case is drawn right, and names any case that isn't" (seed: u64) {
  var rng = random.new(seed), bench = new_bench()
  inputs = List.filled_by(1 + rng.below(4), _ => random_frames(edit rng))
  hots = inputs.map(frames => bench.hot(drawn(frames)))
  cases = List.filled_by(1 + rng.below(6), _ => random_case(edit rng, inputs.size))
  streams = cases.map(case => Numbers.merge(case.inputs.map(input => hots[input])))
  right = cases.map(case => drawn(case.heard(inputs), case.comes, case.leaves))
  expect bench.check_all(paired(streams, right), steps) succeeds

  for index, case in cases {
    for frames in slips(case.heard(inputs), case.comes, case.leaves else frame_count - 1) {
      var drawings = copy right
      drawings[index] = drawn(frames, case.comes, case.leaves)
      var blamed: Int? = none
      bench.check_all(paired(streams, drawings), steps) catch Mismatch(wrong) {
        blamed = wrong.case
      }

      expect blamed == index
    }
  }
}

test "a mismatch draws what was really sent, as far as its sketch goes" (seed: u64) {
  var rng = random.new(seed), bench = new_bench()
  inputs = List.filled_by(1 + rng.below(8), _ => random_frames(edit rng))
  hots = inputs.map(frames => bench.hot(drawn(frames)))
  case = random_case(edit rng, inputs.size)
  stream = Numbers.merge(case.inputs.map(input => hots[input]))
  heard = case.heard(inputs)
  truth = drawn(heard, case.comes, case.leaves)

  var partial = copy heard
  for edit digits in partial[rng.below(frame_count)..] { digits.clear() }
  bench.check(stream, drawn(partial, case.comes, case.leaves), steps) catch Mismatch(wrong) {
    if wrong.actual.strip_suffix("…") is some(start) {
      expect begins_with(truth, start)
    } else {
      expect wrong.actual.pad_end(truth.size, '-') == truth
    }
  }
}

// The start may have just the first of its last frame's symbols, or the first few.
fn begins_with(drawing: Str, start: Str) -> Bool {
  last = start.size - 1
  drawing.starts_with(start.trim_suffix(")"))
    or drawing.starts_with("{start[..last]}({start[last..]}")
}

// Within a frame, a subscriber comes, the inputs send oldest first, and then the subscriber leaves.
fn Case.heard(self, inputs: [Frames]) -> Frames {
  List.filled_by(frame_count, frame => {
    if frame < @comes or frame > (@leaves else frame_count) { return List<Int>() }
    @inputs.sorted().flat_map(input => inputs[input][frame])
  })
}

// Every way to add, drop, change, postpone or reorder one digit between two frames.
fn slips(right: Frames, first: Int, last: Int) -> List<Frames> {
  var all = List<Frames>()
  for frame in first..=last {
    digits = right[frame]
    all.push(replaced(right, frame, digits + [0]))
    [head, ..] = digits else continue
    all.push(replaced(right, frame, digits[1..]))
    all.push(replaced(right, frame, [(head + 1) % 10] + digits[1..]))
    all.push(replaced(right, frame, digits.reversed()))
    if frame < last {
      all.push(replaced(replaced(right, frame, []), frame + 1, digits + right[frame + 1]))
    }
  }

  all.filter(frames => frames != right)
}

fn replaced(frames: Frames, frame: Int, digits: [Int]) -> Frames {
  var changed = copy frames
  changed[frame] = digits
  changed
}

fn drawn(frames: Frames, comes: Int? = none, leaves: Int? = none) -> Text {
  var text = ""
  for frame, digits in frames {
    var marks = digits.map(digit => "{digit}").join("")
    if comes == frame { marks.insert(0, "^") }
    if leaves == frame { marks.add("!") }
    text.add(if marks.is_empty() { "-" } else if marks.size == 1 { marks } else { "({marks})" })
  }

  text
}

fn paired(streams: [Numbers], drawings: [Text]) -> List<(Numbers, Str)> {
  List.filled_by(streams.size, index => (streams[index], drawings[index][..]))
}

fn random_frames(edit rng: Rng) -> Frames {
  List.filled_by(frame_count, _ => List.filled_by(rng.below(3), _ => Int(rng.below(10))))
}

fn random_case(edit rng: Rng, input_count: Int) -> Case {
  var inputs = List.filled_by(input_count, input => Int(input))
  rng.shuffle(edit inputs)
  comes = rng.below(frame_count)
  Case {
    inputs: inputs[..1 + rng.below(input_count)],
    comes,
    leaves: if rng.below(2) == 0 { comes + rng.below(frame_count - comes) } else { none },
  }
}
