import crc
import volume { Volume, block_size }
import ../store/audit { expect_sound, without_register }
import ../store/layout { checksum_at }
import ./helpers { create_sealed, day, empty, entry }
import ./tampering { mend_checksums, mount_altered }

// The package's first version saved this. Records outlive versions, so don't make it again: a
// change of format has to go on reading it.
const first_format: [u8] = embed "golden/first_format.image"

// The last version with no register saved this. It has one sealed file, /a = /b, under a hold.
const before_register: [u8] = embed "golden/before_register.image"

fn sample() -> Volume {
  var v = empty()
  v.set_period("/", :days(30))
  for (path, text) in [("/minutes", "Motion carried."), ("/bid", "Lowest bid wins.")] {
    v.create(path, text)
    _ = v.seal(path)
  }

  v.place_hold("audit", "/bid")
  v.advance_to(day("2028-01-01"))
  v
}

test "a mounted image has the same files, dates and holds" {
  var v = sample(), mounted = Volume.mount(v.image())
  expect mounted.image() == v.image() and mounted.free_blocks() == v.free_blocks()
  mounted.verify()
  expect mounted.today() == day("2028-01-01") and mounted.due() == v.due()
  expect mounted.info("/bid") == v.info("/bid") and mounted.read("/minutes") == "Motion carried."
  expect mounted.append("/minutes", "!") fails :sealed
  expect mounted.dispose(v.info("/bid").id) fails :held
}

test "nothing of a disposed file's bytes is left in the image" {
  var v = sample()
  expect v.image().contains("Motion")
  v.dispose(v.due()[0].id)
  expect not v.image().contains("Motion")
}

test "a changed byte of a record is never served, even after the image is saved again" {
  var v = Volume.mount(mount_altered(sample(), "carried", "married").image())
  expect v.read("/minutes") fails :damaged
  expect v.verify() fails :damaged
  expect v.read("/bid") == "Lowest bid wins."
  v.dispose(v.due()[0].id)
  v.verify()
}

test "a change to any byte of an image is noticed" (place: u32, flipped: u8) {
  var image = sample().image()
  table_size = image.size - layout.table_at(image)
  at = each(Int(place) % image.size, image.size - 1 - Int(place) % table_size)
  image[at] ^= max(flipped, 1)
  if at < layout.mark_size {
    expect Volume.mount(image) fails :not_a_volume
  } else if at < block_size or checksum_at(image, 0) <= at < checksum_at(image, 1) {
    expect Volume.mount(image) fails :damaged
  } else {
    var v = Volume.mount(image)
    expect v.verify() fails :damaged
  }
}

test "an image that's cut short is refused" {
  image = sample().image()
  expect Volume.mount([]) fails :not_a_volume
  expect Volume.mount(image[..each(8, block_size + 8, image.size - 1)]) fails :damaged
}

test "an image that an earlier version saved has the same stages, dates, periods and holds" {
  var v = Volume.mount(first_format)
  v.verify()
  expect v.today() == day("2028-01-01")
  expect v.list("/").filter(entry => entry.kind is :file).map(entry => entry.name)
    == ["draft", "log"]
  expect v.period("/d") == :days(30) and v.period("/m") == :months(6)
  expect v.period("/y") == :years(7) and v.period("/p") == :permanent

  kept = v.info("/y/kept")
  expect kept.sealed_on == day("2027-01-07") and kept.retained_until == day("2034-01-07")
  expect v.read("/y/kept") == "Motion carried."
  expect v.append("/y/kept", "!") fails :sealed
  expect v.truncate("/log", 0) fails :append_only
  expect v.seal("/log") == day("2028-07-01")  // It was once in /m.
  v.truncate("/draft", 0)

  // A file that was removed had the id before this one.
  v.create("/new")
  expect u64(v.info("/new").id) == 11

  expect v.due().map(due => due.paths) == [["/d/due"]]
  v.release_hold("audit")
  expect v.due().map(due => due.paths) == [["/d/due"], ["/d/held", "/m/link"]]
}

test "an older image has an empty register, and what happens from then on is entered in full" {
  var v = Volume.mount(before_register)
  expect v.register().is_empty() and v.image() == before_register
  id = v.info("/a").id
  v.advance_to(day("2027-01-09"))
  v.release_hold("audit")
  v.dispose(id)
  (on, until) = (day("2027-01-07"), day("2027-01-08"))
  expect v.register() == [
    entry(1, "2027-01-09", :released("audit", none)),
    entry(2, "2027-01-09", :disposed(id, ["/a", "/b"], 5, on, until, none)),
  ]

  expect_sound(v.image())
}

// The files' names aren't in the order of their ids, so a new period meets them out of order.
test "apart from its register, a volume is laid out just as the version before did it" {
  var v = empty(1000)
  v.set_period("/", :days(1))
  for n in 0..1500 { _ = create_sealed(edit v, "/{n * 7 % 1500}") }
  v.set_period("/", :years(1))
  v.advance_to(day("2029-01-01"))
  for due in v.due(700) { v.dispose(due.id) }
  var image = without_register(v.image())
  mend_checksums(edit image)
  expect v.free_blocks() == 963 and crc.crc32c(0, image) == 0xa3c3_9e47
}
