// Volumes that several files of tests start from.

import volume { FileId, Volume }
import ../store/layout
import ./helpers { create_sealed, day, empty }

// One set of minutes, from its schedule to its disposal. Returns the volume and the file's id.
pub fn disposed_minutes() -> (Volume, FileId) {
  var v = empty(1000)
  v.make_folder("/minutes")
  v.set_period("/minutes", :years(7))
  id = create_sealed(edit v, "/minutes/jan", "Motion carried.")
  v.advance_to(day("2034-01-08"))
  v.place_hold("Smith v. City", "/minutes")
  expect v.dispose(id) fails :held
  v.advance_to(day("2034-03-01"))
  v.release_hold("Smith v. City", "Case closed")
  v.dispose(id, "Resolution 34-12")
  (v, id)
}

// A record is swapped for another under its name, among calls that make no entry. Returns the
// volume and the ids of the two.
pub fn swapped_record() -> (Volume, FileId, FileId) {
  var v = empty(1000)
  v.set_period("/", :years(7))
  first = create_sealed(edit v, "/jan")
  v.place_hold("audit", "/jan")
  v.rename("/jan", "/old")
  second = create_sealed(edit v, "/jan")

  v.place_hold("audit", "/old")
  v.retain_until("/old", day("2034-01-07"))
  v.rename("/old", "/old")
  v.set_period("/", :years(7))
  v.advance_to(day("2027-02-01"))
  v.create("/draft")
  v.link("/draft", "/copy")
  v.rename("/draft", "/moved")
  for path in ["/copy", "/moved"] { v.remove(path) }
  v.create("/log")
  v.make_append_only("/log")
  v.rename("/log", "/journal")

  v.make_folder("/h")
  v.place_hold("suit", "/h")
  v.rename("/jan", "/h/jan")
  v.rename("/h/jan", "/jan")
  (v, first, second)
}

// Both records' dates have passed.
pub fn minutes_and_held_bid() -> Volume {
  var v = empty()
  v.set_period("/", :days(30))
  for (path, text) in [("/minutes", "Motion carried."), ("/bid", "Lowest bid wins.")] {
    v.create(path, text)
    _ = v.seal(path)
  }

  v.place_hold("audit", "/bid")
  v.advance_to(day("2028-01-01"))
  v
}

// An image of 14 blocks, which has the records /a and /b.
pub fn two_motions() -> List<u8> {
  var v = empty(1000)
  v.set_period("/", :years(7))
  _ = create_sealed(edit v, "/a", "Motion carried.")
  _ = create_sealed(edit v, "/b", "Motion failed.")
  image = v.image()
  expect image.size == layout.image_size(14)
  image
}

// /roads/bids has a draft, and a sealed file whose date has passed. Each has a second name outside.
pub fn volume_with_bids() -> Volume {
  var v = empty()
  v.set_period("/", :days(30))
  for path in ["/roads", "/roads/bids", "/roads/unused", "/web"] { v.make_folder(path) }
  for name in ["draft", "sealed"] {
    v.create("/roads/bids/{name}", "Lowest bid wins.")
    v.link("/roads/bids/{name}", "/web/{name}")
  }

  _ = v.seal("/roads/bids/sealed")
  v.advance_to(day("2028-01-01"))
  v
}

// Both records' dates have passed, and the register has five entries.
pub fn under_suit() -> Volume {
  var v = empty(1000)
  v.set_period("/", :days(1))
  for path in ["/parks", "/police"] { v.make_folder(path) }
  for path in ["/parks/a", "/police/b"] { _ = create_sealed(edit v, path) }
  v.create("/parks/d")
  for path in ["/parks", "/police"] { v.place_hold("suit", path) }
  v.advance_to(day("2027-01-09"))
  v
}
