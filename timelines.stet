// Reads and draws timelines such as "-a--(bc)-|", in which time runs from left to right in frames.
//
//     -      a frame in which nothing happens
//     [90]   that many empty frames
//     a      a value or an error, by its symbol in the legend
//     |      completion
//     ^ !    a subscriber subscribes or unsubscribes, or a request starts or is cancelled
//     (ab|)  several of those, in that order, in one frame
//
// Each takes one frame, apart from [90]. Spaces take no time, so use them to line timelines up.

pub module

import ./reactive { Event, Notification, Period }

const reserved = "-[]()|^! ?"

// A gap of more frames than this is drawn as a number.
const longest_dashed_gap = 20

// How long a frame is, and what each symbol stands for.
pub type Notation<V: Owned + Copy + Equal, E: Owned + Copy + Equal> {
  pub readonly frame: Period,
  legend: Map<Char, Event<V, E>>,
}

pub data Timeline<V, E> {
  subscribes: Duration? = none,
  notifications: List<Notification<V, E>> = [],
  unsubscribes: Duration? = none,
}

// The symbol is listed twice, or is one that the notation keeps for itself.
pub data BadSymbol { symbol: Char }

BadSymbol is Shown {
  fn text(self) -> Text {
    "'{@symbol}' is already in use, so it can't be added to the legend"
  }
}

// The column counts characters from 1.
pub data BadTimeline { timeline: Text, column: Int, flaw: Flaw }

pub table Flaw   | message: Str {
  unknown_symbol | "this symbol isn't in the legend"
  bad_gap        | "a gap is a number of frames in square brackets"
  bad_group      | "a group is one or more events between a pair of parentheses"
  after_ending   | "nothing can follow a completion, an error or a !"
  late_subscribe | "a ^ has to come before everything else"
  not_a_source   | "an input has no ^ or !, since those mark a subscriber"
  too_long       | "this is past the end of the clock's range"
}

BadTimeline is Shown {
  fn text(self) -> Text { "column {@column} of \"{@timeline}\": {@flaw.message}" }
}

pub fn Notation.new(frame: Period, values: [(Char, V)], errors: [(Char, E)] = []) -> Notation<V, E>
    fails BadSymbol {
  var notation = Notation<V, E> { frame, legend: Map() }
  for (symbol, value) in values { notation.define(symbol, :next(value)) }
  for (symbol, error) in errors { notation.define(symbol, :error(error)) }
  notation
}

fn Notation.define(edit self, symbol: Char, take event: Event<V, E>) fails BadSymbol {
  if reserved.chars.has(symbol) or @legend.has(symbol) { fail BadSymbol { symbol } }
  @legend[symbol] = event
}

pub fn Notation.read(self, text: Str) -> Timeline<V, E> fails BadTimeline {
  var timeline = Timeline<V, E> {}, has_ended = false
  for index, mark in marks_in(text) {
    if has_ended { reject(text, mark.column, :after_ending) }
    at = @start_of(mark.frame) else reject(text, mark.column, :too_long)

    match mark.symbol {
      '^' if index > 0 => reject(text, mark.column, :late_subscribe)
      '^' => timeline.subscribes = at
      '!' => {
        timeline.unsubscribes = at
        has_ended = true
      }
      else => {
        event = @event_for(mark.symbol) else reject(text, mark.column, :unknown_symbol)
        has_ended = event.is_ending()
        timeline.notifications.push(Notification { at, event })
      }
    }
  }

  timeline
}

// Reads the timeline of something that sends, as `Stream.script` takes it.
pub fn Notation.read_source(self, text: Str) -> List<Notification<V, E>> fails BadTimeline {
  if text.char_list().find_where(c => c is '^' | '!') is some(index) {
    reject(text, index + 1, :not_a_source)
  }

  @read(text).notifications
}

fn Notation.start_of(self, frame: Int) -> Duration? {
  Duration.checked_from_micros(try frame.checked_mul(@frame.micros()))
}

fn Notation.event_for(self, symbol: Char) -> Event<V, E>? {
  if symbol == '|' { :complete } else { try @legend.get(symbol) }
}

// A character that stands for something that happens.
data Mark { symbol: Char, frame: Int, column: Int }

fn marks_in(text: Str) -> List<Mark> fails BadTimeline {
  chars = text.char_list()
  var marks = List<Mark>(), frame = 0, at = 0
  while chars.get(at) is some(first) {
    decreases chars.size - at

    column = at + 1
    var width = 1, frames = 1
    match first {
      ' ' => frames = 0
      '-' => {}
      '[' => {
        inside = enclosed(chars[at + 1..], ']') else reject(text, column, :bad_gap)
        frames = number_in(inside) else reject(text, column, :bad_gap)
        width = inside.size + 2
      }
      '(' => {
        inside = enclosed(chars[at + 1..], ')') else reject(text, column, :bad_group)
        if not is_group(inside) { reject(text, column, :bad_group) }
        for offset, symbol in inside {
          if symbol != ' ' {
            marks.push(Mark { symbol, frame, column: column + 1 + offset })
          }
        }

        width = inside.size + 2
      }
      ']' => reject(text, column, :bad_gap)
      ')' => reject(text, column, :bad_group)
      else => marks.push(Mark { symbol: first, frame, column })
    }

    frame = frame.checked_add(frames) else reject(text, column, :too_long)
    at += width
  }

  marks
}

fn enclosed(rest: [Char], closer: Char) -> [Char]? { rest[..try rest.find(closer)] }

fn is_group(inside: [Char]) -> Bool {
  inside.any(c => c != ' ') and not inside.any(c => c is '-' | '(' | '[' | ']')
}

fn number_in(digits: [Char]) -> Int? {
  var number: Int? = none
  for digit in digits {
    tens = try (number else 0).checked_mul(10)
    number = try tens.checked_add(try digit.to_digit(10))
  }

  number
}

fn reject(text: Str, column: Int, flaw: Flaw) -> never fails BadTimeline {
  fail BadTimeline { timeline: text, column, flaw }
}

// Draws a timeline for a person to look at, so it isn't exact: an event that falls between frames
// is put in the one that it's inside, and an event that isn't in the legend is drawn as ?.
pub fn Notation.sketch(self, timeline: Timeline<V, E>) -> Text {
  var marks = List<(Int, Char)>()
  if timeline.subscribes is some(at) { marks.push((at / @frame, '^')) }
  for notification in timeline.notifications {
    marks.push((notification.at / @frame, @symbol_for(notification.event)))
  }

  if timeline.unsubscribes is some(at) { marks.push((at / @frame, '!')) }

  var text = "", next_frame = 0
  for group in marks.chunks_by(mark => mark.0) {
    frame = group[0].0
    gap = frame - next_frame
    if gap < 0 {
      panic("a timeline's times can't be negative or out of order")
    }

    text.add(if gap > longest_dashed_gap { "[{gap}]" } else { "-".repeat(gap) })
    symbols = group.map(mark => "{mark.1}").join("")
    text.add(if group.size > 1 { "({symbols})" } else { symbols })
    next_frame = frame + 1
  }

  text
}

fn Notation.symbol_for(self, event: Event<V, E>) -> Char {
  if event is :complete { return '|' }
  for symbol, meaning in @legend {
    if meaning == event { return symbol }
  }

  '?'
}
