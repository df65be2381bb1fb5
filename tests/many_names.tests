// What it costs to rename or remove one of a file's many names.

import volume { Problem, Volume }
import ./helpers { empty }
import ./register { create_sealed }

// One notice is filed under each parcel.
fn with_parcels(count: Size, held: Str) -> Volume {
  var v = empty(100_000)
  v.set_period("/", :years(7))
  for path in ["/parcels", "/police"] { v.make_folder(path) }
  _ = create_sealed(edit v, "/notice")
  v.place_hold("suit", held)
  for n in 0..count {
    v.make_folder("/parcels/{n}")
    v.link("/notice", "/parcels/{n}/notice")
  }

  v
}

// With twice the parcels, doing this in each one's folder reads under three times the blocks.
fn expect_linear(held: Str, work: fn(edit Volume, Str) fails Problem) {
  reads = [100, 200].map(count => {
    var v = with_parcels(count, held)
    before = v.blocks_read()
    for n in 0..count { work(edit v, "/parcels/{n}") }
    v.blocks_read() - before
  })

  expect reads[1] < 3 * reads[0]
}

test "renaming a name costs about the same however many the file has, held or not" {
  expect_linear(each("/police", "/parcels"), (edit v, folder) => {
    v.rename("{folder}/notice", "{folder}/rezoning")
  })
}

test "so does removing one, with a hold elsewhere" {
  expect_linear("/police", (edit v, folder) => v.remove("{folder}/notice"))
}
