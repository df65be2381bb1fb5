// Makes a long register, checks that reading a little of it costs little, and prints the costs.
// Its one argument is the number of records, as a multiple of 1,000. Each gets two entries.

import time { Date }
import volume { FileId, RegisterEntry, Volume }
import ./measuring { check, print_cost, size_argument, timed }

// Checks the numbers of a reading's entries, and returns how many blocks it read.
fn cost_of(
  edit v: Volume,
  label: Str,
  numbers: [Int],
  reading: fn(edit Volume) -> List<RegisterEntry> fails volume.Problem,
) -> Int {
  var entries = List<RegisterEntry>()
  reads = timed(edit v, label, (edit w) => { entries = reading(edit w) })
  check(entries.map(entry => Int(entry.number)) == numbers, label)
  reads
}

fn check_cheap(reads: Int, what: Str) { check(0 < reads < 200, "{what} read {reads} blocks") }

fn run_of(first: Int, size: Size) -> List<Int> { List.filled_by(size, at => first + at) }

fn main() {
  count = size_argument(100)
  (records, disposal_day) = (count * 1000, Date { year: 2027, month: 1, day: 9 })
  var v = Volume.new(records, Date { year: 2027, month: 1, day: 7 }), ids = List<FileId>()
  v.set_period("/", :days(1))
  for n in 0..records {
    v.create("/{n}")
    _ = v.seal("/{n}")
    ids.push(v.info("/{n}").id)
  }

  v.advance_to(disposal_day)
  for id in ids { v.dispose(id) }
  image = v.image()
  Console.print("{2 * records + 1} entries, in an image of {image.size / 1_000_000} MB")
  start = Clock.monotonic()
  var mounted = Volume.mount(image)
  print_cost("mount", start, mounted.blocks_read())

  for n, id in ids {
    before = mounted.blocks_read()
    history = mounted.register(id: id).map(entry => Int(entry.number))
    check(history == [n + 2, records + n + 2], "the history of /{n}")
    check_cheap(mounted.blocks_read() - before, "a history")
  }

  middle = records * 3 / 2
  by_number = cost_of(edit mounted, "ten by number", run_of(middle + 1, 10), (edit w) => {
    w.register(after: middle, limit: 10)
  })

  by_day = cost_of(edit mounted, "ten by day", run_of(records + 2, 10), (edit w) => {
    w.register(first_day: disposal_day, limit: 10)
  })

  adding = cost_of(edit mounted, "make one and read it", [2 * records + 2], (edit w) => {
    w.place_hold("audit", "/")
    w.register(after: 2 * records + 1)
  })

  for reads in [by_number, by_day, adding] { check_cheap(reads, "a page") }
  _ = cost_of(edit mounted, "search by path", [2, records + 2], (edit w) => w.register(path: "/0"))
  _ = cost_of(edit mounted, "read it all", run_of(1, 2 * records + 2), (edit w) => w.register())
}
