// What it costs to rename or remove one of a file's many names, and that remembering a search for
// holds never lets a held name go.

import random
import volume { Problem, Volume }
import ./helpers { create_sealed, empty }
import ./model { Call }
import ./random_calls { make }

// One notice is filed under each parcel.
fn with_parcels(count: Size, held: Str) -> Volume {
  var v = empty(100_000)
  v.set_period("/", :years(7))
  for path in ["/parcels", "/police"] { v.make_folder(path) }
  _ = create_sealed(edit v, "/notice")
  v.place_hold("suit", held)
  for n in 0..count {
    v.make_folder("/parcels/{n}")
    v.link("/notice", "/parcels/{n}/notice")
  }

  v
}

// With twice the parcels, doing this in each one's folder reads under three times the blocks.
fn expect_linear(held: Str, work: fn(edit Volume, Str) fails Problem) {
  reads = [100, 200].map(count => {
    var v = with_parcels(count, held)
    before = v.blocks_read()
    for n in 0..count { work(edit v, "/parcels/{n}") }
    v.blocks_read() - before
  })

  expect reads[1] < 3 * reads[0]
}

test "renaming a name costs about the same however many the file has, held or not" {
  expect_linear(each("/police", "/parcels"), (edit v, folder) => {
    v.rename("{folder}/notice", "{folder}/rezoning")
  })
}

test "removing a name costs about the same however many the file has, with a hold elsewhere" {
  expect_linear("/police", (edit v, folder) => v.remove("{folder}/notice"))
}

// A search above each of the 60 or more names that are left would read several blocks for each.
test "whatever else is held or done, only a file's first removal costs more for its names" (
  seed: u32,
) {
  var rng = random.new(seed), v = with_parcels(80, "/police")
  v.create("/map")
  for n in 0..80 { v.link("/map", "/parcels/{n}/map") }
  for n in 0..rng.below(100) {
    v.make_folder("/police/{n}")
    if rng.below(4) == 0 { v.place_hold("case {n}", "/police/{n}") }
  }

  v.create("/other")
  for path in ["/notice", "/map"] { v.remove(path) }
  for n in 0..20 {
    match rng.below(4) {
      0 => v.create("/police/report {n}")
      1 => v.link("/other", "/parcels/{n}/other")
      2 => v.place_hold("audit {n}", "/other")
      else => v.make_folder("/parcels/{n}/deeds")
    }

    for name in ["notice", "map"] {
      before = v.blocks_read()
      v.remove("/parcels/{n}/{name}")
      expect v.blocks_read() - before < 100
    }
  }
}

test "a file that comes under a hold between two removals, by any route, keeps its next name" {
  var v = with_parcels(3, "/police")
  v.remove("/parcels/0/notice")
  make(
    edit v,
    each(
      Call.place_hold("audit", "/parcels/1/notice"),
      :place_hold("audit", "/parcels"),
      :link("/notice", "/police/notice"),
      :rename("/parcels/1/notice", "/police/notice"),
      :rename("/parcels", "/police/parcels"),
    ),
  )

  for _ in 0..2 { expect v.remove("/notice") fails :held }
}

test "a name that's under a hold isn't removed because another file's was" {
  var v = with_parcels(1, "/parcels")
  v.create("/map")
  for path in ["/a", "/b"] { v.link("/map", path) }
  v.remove("/a")
  expect v.remove("/notice") fails :held
}

test "a draft that comes under a hold after one of its names is replaced keeps the next" {
  var v = empty(1000)
  v.make_folder("/police")
  v.place_hold("suit", "/police")
  v.create("/a")
  for path in ["/b", "/c"] { v.link("/a", path) }
  for path in ["/x", "/y"] { v.create(path) }
  v.rename("/x", "/a")
  v.link("/b", "/police/b")
  expect v.rename("/y", "/c") fails :held
  v.lift_hold("suit", "/police")
  v.rename("/y", "/c")
  expect v.info("/b").paths == ["/b", "/police/b"]
}
