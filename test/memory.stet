// Hands a large value to many listeners that don't keep it, and checks the program's peak memory.

import reactive { Answer, Network }
import unix

const listener_count = 10_000
const letter_count = 100_000
const most_megabytes = 100

type Step = keep(Bool)
type TextNetwork = Network<Text, Text, Step>

fn steps(step: Step, _values: [Text]) -> Answer<Text, Text, Step> {
  match step {
    :keep(is_kept) => :keep(is_kept)
  }
}

// Only the first and the last subscriber have a filter that keeps anything.
fn reaches_just_two(message: Str, is_shared: Bool) -> Bool {
  var network = TextNetwork.new()
  input = network.input()
  source = if is_shared { network.share(input.stream()) } else { input.stream() }
  subscribers = List.filled_by(listener_count, index => {
    network.subscribe(source.filter(:keep(index == 0 or index == listener_count - 1)), steps)
  })

  network.push(input, message, steps)
  keepers = [subscribers[0], subscribers[listener_count - 1]]
  network.notified() == keepers and keepers.all(keeper => {
    network.collect(keeper).map(heard => heard.event) == [:next(message)]
  })
}

data TooLarge { name: Text, megabytes: Int }
data WrongOutput { name: Text }

// The peak is the whole process's, so the first run that's over the limit is the one to blame.
fn measure<E>(name: Str, is_right: fn() -> Bool fails E) {
  if not is_right() { fail WrongOutput { name } }
  :ok(_, _, bytes) = Process.resource_usage() else panic("couldn't measure memory")
  megabytes = bytes / 1_000_000
  Console.print("{name}: {megabytes} MB")
  if megabytes >= most_megabytes { fail TooLarge { name, megabytes } }
}

fn main() {
  message = "a".repeat(letter_count)
  measure("filters on an input", () => reaches_just_two(message, is_shared: false))
  measure("filters on a share", () => reaches_just_two(message, is_shared: true))
}
