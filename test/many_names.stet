// Files one notice under many parcels, and prints what it costs to rename and remove those names.
// Its one argument is the number of parcels.

import time { Date }
import volume { Hold, Problem, Volume }
import ./measuring { check, size_argument, timed }

fn with_parcels(count: Int, held: Str) -> Volume {
  var v = Volume.new(100_000, Date { year: 2027, month: 1, day: 7 })
  v.set_period("/", :years(7))
  for path in ["/parcels", "/police"] { v.make_folder(path) }
  v.create("/notice")
  _ = v.seal("/notice")
  v.place_hold("suit", held)
  for n in 0..count {
    v.make_folder("/parcels/{n}")
    v.link("/notice", "/parcels/{n}/notice")
  }

  v
}

// Does the work in each parcel's folder, and returns the number of blocks that it read.
fn in_each_parcel(
  edit v: Volume,
  label: Str,
  count: Int,
  work: fn(edit Volume, Str) fails Problem,
) -> Int {
  timed(edit v, "{label} {count}", (edit w) => {
    for n in 0..count { work(edit w, "/parcels/{n}") }
  })
}

// Returns the blocks that renaming read, and those that removing did.
fn refile(count: Int, held: Str) -> (Int, Int) {
  var v = with_parcels(count, held)
  renaming = in_each_parcel(edit v, "with a hold on {held}, rename", count, (edit w, folder) => {
    w.rename("{folder}/notice", "{folder}/rezoning")
  })

  check(v.holds() == [Hold { name: "suit", paths: [held] }], "the list of holds")
  if held == "/parcels" {
    var is_refused = false
    v.remove("/notice") catch :held { is_refused = true }
    check(is_refused, "the removal of a held notice")
    v.place_hold("suit", "/police")
    v.lift_hold("suit", held)
  }

  removing = in_each_parcel(edit v, "with a hold on /police, remove", count, (edit w, folder) => {
    w.remove("{folder}/rezoning")
  })

  (renaming, removing)
}

fn main() {
  count = size_argument(20_000)
  for held in ["/police", "/parcels"] {
    (half, whole) = (refile(count / 2, held), refile(count, held))
    check(whole.0 < 3 * half.0, "the cost of renaming")
    check(whole.1 < 3 * half.1, "the cost of removing")
  }
}
