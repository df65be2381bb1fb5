// What the scripts in this folder share. It has no main, so it isn't run as one.

import volume { Volume }

pub data Wrong { what: Text }

pub fn check(is_right: Bool, what: Str) {
  if not is_right { fail Wrong { what } }
}

// A script's one argument, which says how large a job to try.
pub fn size_argument(usual: Int) -> Int {
  text = Env.args().first() else return usual
  text.to_int() else fail Wrong { what: "the argument" }
}

// Prints how long the work took and how many blocks it read, and returns the second.
pub fn timed<E>(edit v: Volume, label: Str, work: fn(edit Volume) fails E) -> Int {
  (start, before) = (Clock.monotonic(), v.blocks_read())
  work(edit v)
  reads = v.blocks_read() - before
  print_cost(label, start, reads)
  reads
}

pub fn print_cost(label: Str, start: MonotonicTime, reads: Int) {
  Console.print("{label}: {Clock.monotonic() - start}, {reads} blocks read")
}
