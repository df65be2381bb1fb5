// A fiftieth of a volume is kept for `place_hold` and `retain_until`.

import crc
import random
import volume { Volume, block_size }
import ../store/audit { register_blocks, without_register }
import ../store/layout
import ./helpers { day, empty, outcome }
import ./model { Call, Model }
import ./random_calls { make, some_call }
import ./tampering { mend_checksums }

fn blocks(count: Size) -> List<u8> { List.filled(count * block_size, u8(1)) }

// Creates and seals one-byte files until there's no space, and lets their dates pass. Returns the
// paths of those that were sealed.
fn fill(edit v: Volume) -> List<Text> {
  var sealed = List<Text>()
  v.set_period("/", :days(1))
  loop {
    path = "/{sealed.size}"
    v.create(path, [u8(sealed.size % 256)]) catch :no_space { break }
    _ = v.seal(path) catch :no_space { break }
    sealed.push(path)
  }

  v.advance_to(day("2027-01-09"))
  sealed
}

// The same blocks, on a volume of another size.
fn with_capacity(take image: List<u8>, capacity: Int) -> Volume {
  image.store_le32(layout.capacity_at, u32(capacity))
  mend_checksums(edit image)
  Volume.mount(image)
}

test "every record of a filled volume can be put under a hold" {
  var v = empty(1000)
  sealed = fill(edit v)
  expect v.due().size == sealed.size > 900
  for path in sealed { v.place_hold("Smith v. City", path) }
  expect v.due().is_empty()
}

test "every record of a filled volume can be kept longer" {
  var v = empty(1000)
  for path in fill(edit v) { v.retain_until(path, day("2040-01-01")) }
  expect v.due().is_empty()
}

test "holds can use up the reserve, and releasing and disposing still work" {
  var v = empty(1000), held = 0
  (sealed, hold) = (fill(edit v), "h".repeat(255))
  expect v.free_blocks() >= 20
  for path in sealed {
    v.place_hold(hold, path) catch :no_space { break }
    held += 1
  }

  before = v.image()
  expect held < sealed.size and v.free_blocks() < 4
  expect v.place_hold(hold, sealed[held]) fails :no_space
  expect v.create("/new", "x") fails :no_space
  expect v.image() == before

  v.release_hold(hold)
  for path in sealed { v.dispose(v.info(path).id) }
  v.create("/new", "x")
}

test "with the reserve used up, a hold is lifted from each of its many paths in turn" {
  var v = empty(1000), held = List<Text>()
  hold = "h".repeat(255)
  for path in fill(edit v) {
    v.place_hold(hold, path) catch :no_space { break }
    held.push(path)
  }

  held.sort()
  expect v.free_blocks() < 4
  for lifted, path in held {
    expect v.holds().flat_map(listed => listed.paths) == held[lifted..]
    v.lift_hold(hold, path)
  }

  expect v.holds().is_empty() and v.free_blocks() >= 20
}

test "a file that would leave less than the reserve is refused" {
  var v = empty(1000)
  expect v.free_blocks() == 991
  expect v.create("/large", blocks(970)) fails :no_space
  expect v.free_blocks() == 991
  v.create("/large", blocks(960))
  expect v.free_blocks() == 25
}

test "the reserve is rounded down" {
  var small = empty(49), v = empty(50)
  small.create("/large", blocks(40))
  v.create("/large", blocks(40))
  expect small.free_blocks() == 0 and v.free_blocks() == 1
  expect v.append("/large", "x") fails :no_space
}

test "an older image with no block free mounts, and regains its reserve" {
  // This is 1,000 blocks, a reserve of 20 and a register. Without the last two, it's byte for byte
  // what the version before the reserve saved, whose checksum is below.
  var v = empty(1020)
  sealed = fill(edit v)
  v = with_capacity(without_register(v.image()), 1000)
  expect crc.crc32c(0, v.image()) == 0x32e9_91a9 and v.free_blocks() == 0

  for n, path in sealed { expect v.read(path) == [u8(n % 256)] }
  for due in v.due(5) { v.dispose(due.id) }
  expect v.create("/new", "x") fails :no_space
  for due in v.due(95) { v.dispose(due.id) }
  v.create("/new", "x")
}

test "calls that take no block work with no reserve left" {
  var v = empty(1000)
  v.create("/large", blocks(91))
  v = with_capacity(v.image(), 100)
  expect v.free_blocks() == 0
  v.write("/large", 0, "Minutes")
  v.make_folder("/minutes")
  v.create("/minutes/blank")
  v.link("/large", "/minutes/large")
  v.rename("/large", "/moved")
  v.set_period("/minutes", :days(1))
  v.truncate("/moved", 90 * block_size - 1)
  v.append("/moved", "!")
  v.make_append_only("/moved")
  _ = v.seal("/moved")
  v.advance_to(day("2027-01-09"))
  expect v.free_blocks() == 1
  expect v.append("/minutes/blank", "x") fails :no_space
}

// Each call is made on a roomy volume, which shows what it needs, and on a copy that's nearly full.
test "a call is refused just when it would take a block that it may not have" (seed: u32) {
  set_time_limit(120s)
  var rng = random.new(seed), roomy = empty(1000), model = Model { today: roomy.today() }

  // This makes the copy large enough for a reserve of two blocks. The hold keeps it as it is.
  roomy.create("/large", blocks(92))
  model.apply(:create("/large", ""))
  roomy.place_hold("large", "/large")
  model.apply(:place_hold("large", "/large"))

  // The blocks that no call touches after this keep their checksums, which saves time.
  roomy = Volume.mount(roomy.image())
  for _ in 0..150 {
    call = match some_call(edit rng, model) {
      :place_hold(hold, path) => Call.place_hold(hold.repeat(85), path)
      :lift_hold(hold, path) => Call.lift_hold(hold.repeat(85), path)
      :release_hold(hold) => Call.release_hold(hold.repeat(85))
      other => other
    }

    (was_free, image) = (roomy.free_blocks(), roomy.image())
    capacity = layout.block_count(image) - register_blocks(image).size + rng.below(4)
    var v = with_capacity(image, capacity)
    (before, free) = (v.image(), v.free_blocks())
    (expected, actual) = (outcome(() => make(edit roomy, call)), outcome(() => make(edit v, call)))
    if expected is none { model.apply(call) }

    taken = was_free - roomy.free_blocks()
    kept = if call is :place_hold(_, _) | :retain_until(_, _) { 0 } else { capacity / 50 }

    // These can free one page and take another, which the count of free blocks doesn't show.
    may_swap = call is :rename(_, _) | :link(_, _) | :set_period(_, _)
    took_one = taken > 0 or (may_swap and expected is none and actual == :no_space)
    if took_one and free - taken < kept {
      expect (call, actual) == (call, :no_space) and v.image() == before
    } else {
      expect (call, actual) == (call, expected) and v.free_blocks() == free - taken
    }
  }
}
