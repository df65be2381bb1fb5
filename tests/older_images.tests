// Images that earlier versions of the package saved.

import crc
import volume { Volume }
import ../store/audit { expect_sound, without_register }
import ../store/layout { checksum_at }
import ./helpers { create_sealed, day, empty, entry }
import ./tampering { flipped, mend_checksums }

// The package's first version saved this. Records outlive versions, so don't make it again: a
// change of format has to go on reading it.
const first_format: [u8] = embed "golden/first_format.image"

// The last version with no register saved this. It has one sealed file, /a = /b, under a hold.
const before_register: [u8] = embed "golden/before_register.image"

const older_images = embed "golden/"

test "an image that an earlier version saved has the same stages, dates, periods and holds" {
  var v = Volume.mount(first_format)
  v.verify()
  expect v.today() == day("2028-01-01")
  expect v.list("/").filter(entry => entry.kind is :file).map(entry => entry.name)
    == ["draft", "log"]
  expect v.period("/d") == :days(30) and v.period("/m") == :months(6)
  expect v.period("/y") == :years(7) and v.period("/p") == :permanent

  kept = v.info("/y/kept")
  expect kept.sealed_on == day("2027-01-07") and kept.retained_until == day("2034-01-07")
  expect v.read("/y/kept") == "Motion carried."
  expect v.append("/y/kept", "!") fails :sealed
  expect v.truncate("/log", 0) fails :append_only
  expect v.seal("/log") == day("2028-07-01")  // It was once in /m.
  v.truncate("/draft", 0)

  // A file that was removed had the id before this one.
  v.create("/new")
  expect u64(v.info("/new").id) == 11

  expect v.due().map(due => due.paths) == [["/d/due"]]
  v.release_hold("audit")
  expect v.due().map(due => due.paths) == [["/d/due"], ["/d/held", "/m/link"]]
}

test "an older image has an empty register, and what happens from then on is entered in full" {
  var v = Volume.mount(before_register)
  expect v.register().is_empty() and v.image() == before_register
  id = v.info("/a").id
  v.advance_to(day("2027-01-09"))
  v.release_hold("audit")
  v.dispose(id)
  (on, until) = (day("2027-01-07"), day("2027-01-08"))
  expect v.register() == [
    entry(1, "2027-01-09", :released("audit", none)),
    entry(2, "2027-01-09", :disposed(id, ["/a", "/b"], 5, on, until, none)),
  ]

  expect_sound(v.image())
}

test "an image that an earlier version saved mounts with a damaged table too" {
  (_, image) = older_images[each(0..older_images.size)]
  for at in checksum_at(image, 1)..image.size {
    var v = Volume.mount(flipped(image, at, at % 8))
    expect v.verify() fails :damaged
  }
}

// The files' names aren't in the order of their ids, so a new period meets them out of order.
test "apart from its register, a volume is laid out just as the version before did it" {
  var v = empty(1000)
  v.set_period("/", :days(1))
  for n in 0..1500 { _ = create_sealed(edit v, "/{n * 7 % 1500}") }
  v.set_period("/", :years(1))
  v.advance_to(day("2029-01-01"))
  for due in v.due(700) { v.dispose(due.id) }
  var image = without_register(v.image())
  mend_checksums(edit image)
  expect v.free_blocks() == 963 and crc.crc32c(0, image) == 0xa3c3_9e47
}
