// How the scripts time their runs, read their memory and report a failure.

import unix

pub const time_limit = 10s

pub data WrongOutput { name: Text }
pub data TooSlow { name: Text }
pub data TooLarge { name: Text, megabytes: Int }

// Prints how long a run took, and fails if that's too long or its output was wrong.
pub fn check_time<E>(name: Str, is_right: fn() -> Bool fails E) {
  started = Clock.monotonic()
  was_right = is_right()
  taken = Clock.monotonic() - started
  Console.print("{name}: {taken.ms()} ms")
  if taken >= time_limit { fail TooSlow { name } }
  if not was_right { fail WrongOutput { name } }
}

// The peak is the whole process's, so each script that measures memory has to stay a separate one.
pub fn peak_megabytes() -> Int {
  :ok(_, _, bytes) = Process.resource_usage() else panic("couldn't measure memory")
  bytes / 1_000_000
}
