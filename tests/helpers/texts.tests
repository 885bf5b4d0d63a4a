// Streams of texts, the custom steps that the tests use on them, and their benches.

import reactive { Answer, Period, Stream }
import reactive/benches { Bench }
import reactive/timelines { Notation }

pub type Problem = slow | down
pub type Step = ask | ask_twice | tick | fork
pub type Texts = Stream<Text, Problem, Step>
pub type TextBench = Bench<Text, Problem, Step>

pub fn steps(step: Step, values: [Text]) -> Answer<Text, Problem, Step> {
  match step {
    :ask => :stream(Texts.request(values[0]))
    :ask_twice => :stream(Texts.request(values[0]).retry([0s]))
    :tick => :stream(ticks())
    :fork => :stream(Texts.merge([forking_poll(), forking_poll()]).start_with("a"))
  }
}

pub fn ticks() -> Texts { Texts.interval(10ms, "a") }

// A poll that starts itself twice in each round.
pub fn forking_poll() -> Texts { Texts.timer(10ms, "a").switch_map(:fork) }

// A frame is 10ms, and a letter stands for itself.
pub fn letter_bench() -> TextBench { Bench.new(notation(10ms, [('a', "a"), ('b', "b")])) }

// A frame is 100ms, a small letter is a query, and its capital is the result.
pub fn search_bench(overtime: Size = 100) -> TextBench {
  Bench.new(notation(100ms, [('a', "to"), ('b', "tomato"), ('A', "old"), ('B', "red")]), overtime)
}

fn notation(frame: Period, legend: [(Char, Text)]) -> Notation<Text, Problem> {
  Notation.new(frame, legend, errors: [('#', :down), ('%', :slow)])
}
