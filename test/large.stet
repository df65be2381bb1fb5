// Fills a large volume, checks what it offers for disposal, and prints what each step cost.
// Its one argument is the number of records, as a multiple of 1,000.

import time { Date }
import volume { Volume }
import ./measuring { check, size_argument, timed }

// Records are dealt out over 1,000 folders, and the first folder's are the only ones to go early.
fn folder_of(n: Int) -> Text { "/council/committee {n % 1000 / 50}/series {n % 1000}" }

fn path_of(n: Int) -> Text { "{folder_of(n)}/minutes {n}.txt" }

fn make_folders(edit v: Volume) {
  v.make_folder("/council")
  for n in 0..20 { v.make_folder("/council/committee {n}") }
  for n in 0..1000 { v.make_folder(folder_of(n)) }
  v.set_period("/council", :years(7))
  v.set_period(folder_of(0), :years(1))
}

fn main() {
  count = size_argument(100)
  records = count * 1000
  var v = Volume.new(0xffff_ffff, Date { year: 2027, month: 1, day: 7 })
  make_folders(edit v)
  _ = timed(edit v, "create {records}", (edit w) => {
    for n in 0..records { w.create(path_of(n), "Motion {n} carried.") }
  })

  _ = timed(edit v, "seal {records}", (edit w) => {
    for n in 0..records { _ = w.seal(path_of(n)) }
  })

  v.advance_to(Date { year: 2029, month: 1, day: 1 })
  v = Volume.mount(v.image())
  _ = timed(edit v, "list {count} due, just after mounting", (edit w) => {
    check(w.due().size == count, "the first list")
  })

  check(v.blocks_read() < 100 + 20 * count, "the cost of the first list")
  v.place_hold("audit", "/council/committee 3")
  _ = timed(
    edit v,
    "lengthen the period of {records}",
    (edit w) => w.set_period("/council", :years(9)),
  )
  v.advance_to(Date { year: 2036, month: 1, day: 7 })
  check(v.due().size == count, "the list on the last day of the period")

  v.advance_to(Date { year: 2036, month: 1, day: 8 })
  var due = List<volume.Due>()
  _ = timed(edit v, "list {records} expired, with a twentieth held", (edit w) => { due = w.due() })
  check(due.size == records - records / 20, "the second list")
  _ = timed(edit v, "dispose of {due.size}", (edit w) => {
    for file in due { w.dispose(file.id) }
  })

  check(v.due().is_empty() and v.read(path_of(150)) == "Motion 150 carried.", "what's left")

  // The hold is narrowed from a folder to each of its records, and then to none.
  held = List.filled_by(records, n => n).filter(n => n % 1000 / 50 == 3).map(n => path_of(n))
  for path in held { v.place_hold("audit", path) }
  v.lift_hold("audit", "/council/committee 3")
  check(v.due().is_empty(), "the list after lifting the hold from the folder")
  _ = timed(edit v, "lift a hold from each of {held.size}", (edit w) => {
    for path in held { w.lift_hold("audit", path) }
  })

  check(v.due().size == held.size and v.holds().is_empty(), "the list after the last lifting")
  bytes = List.filled_by(records * 1000, n => u8(n % 251))
  _ = timed(edit v, "write one file of {count} MB", (edit w) => w.create("/recording", bytes))
  _ = timed(edit v, "read it", (edit w) => check(w.read("/recording") == bytes, "the large file"))
}
