// A fiftieth of a volume is kept for `place_hold` and `retain_until`.

import crc
import volume { Volume, block_size }
import ./helpers { day, empty, mend_checksums }

fn blocks(count: Size) -> List<u8> { List.filled(count * block_size, u8(1)) }

// Creates and seals one-byte files until there's no space, and lets their dates pass. Returns the
// paths of those that were sealed.
fn fill(edit v: Volume) -> List<Text> {
  var sealed = List<Text>()
  v.set_period("/", :days(1))
  loop {
    path = "/{sealed.size}"
    v.create(path, [u8(sealed.size % 256)]) catch :no_space { break }
    _ = v.seal(path) catch :no_space { break }
    sealed.push(path)
  }

  v.advance_to(day("2027-01-09"))
  sealed
}

// The same blocks, on a volume of another size.
fn with_capacity(v: Volume, capacity: Int) -> Volume {
  var image = v.image()
  image.store_le32(8, u32(capacity))
  mend_checksums(edit image)
  Volume.mount(image)
}

test "every record of a filled volume can be put under a hold" {
  var v = empty(1000)
  sealed = fill(edit v)
  expect v.due().size == sealed.size > 900
  for path in sealed { v.place_hold("Smith v. City", path) }
  expect v.due().is_empty()
}

test "every record of a filled volume can be kept longer" {
  var v = empty(1000)
  for path in fill(edit v) { v.retain_until(path, day("2040-01-01")) }
  expect v.due().is_empty()
}

test "holds can use up the reserve, and releasing and disposing still work" {
  var v = empty(1000), held = 0
  (sealed, hold) = (fill(edit v), "h".repeat(255))
  expect v.free_blocks() >= 20
  for path in sealed {
    v.place_hold(hold, path) catch :no_space { break }
    held += 1
  }

  before = v.image()
  expect held < sealed.size and v.free_blocks() < 4
  expect v.place_hold(hold, sealed[held]) fails :no_space
  expect v.create("/new", "x") fails :no_space
  expect v.image() == before

  v.release_hold(hold)
  for path in sealed { v.dispose(v.info(path).id) }
  v.create("/new", "x")
}

test "a file that would leave less than the reserve is refused" {
  var v = empty(1000)
  expect v.free_blocks() == 991
  expect v.create("/large", blocks(970)) fails :no_space
  expect v.free_blocks() == 991
  v.create("/large", blocks(960))
  expect v.free_blocks() == 25
}

test "the reserve is rounded down" {
  var small = empty(49), v = empty(50)
  small.create("/large", blocks(40))
  v.create("/large", blocks(40))
  expect small.free_blocks() == 0 and v.free_blocks() == 1
  expect v.append("/large", "x") fails :no_space
}

test "an older image with no block free mounts, and regains its reserve" {
  // This is 1,000 blocks and a reserve of 20. Without those, it's byte for byte what the version
  // before the reserve saved, whose checksum is below.
  var v = empty(1020)
  sealed = fill(edit v)
  v = with_capacity(v, 1000)
  expect crc.crc32c(0, v.image()) == 0x32e9_91a9 and v.free_blocks() == 0

  for n, path in sealed { expect v.read(path) == [u8(n % 256)] }
  for due in v.due(5) { v.dispose(due.id) }
  expect v.create("/new", "x") fails :no_space
  for due in v.due(95) { v.dispose(due.id) }
  v.create("/new", "x")
}
