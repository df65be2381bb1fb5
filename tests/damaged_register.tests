// Bits that change in the register of a saved image.

import random
import volume { Volume, block_size }
import ../store/audit { register_blocks }
import ../store/layout
import ./helpers { create_sealed, day, empty, numbers, outcome }
import ./samples { disposed_minutes }
import ./tampering { flipped, mount_altered }

test "an altered entry is never shown, and doesn't put the files out of reach" {
  var (v, _) = disposed_minutes()
  _ = create_sealed(edit v, "/minutes/feb", "Motion failed.")
  v = mount_altered(v, "Resolution 34-12", "Resolution 34-13")
  expect v.read("/minutes/feb") == "Motion failed." and v.due().is_empty()
  expect v.verify() fails :damaged
  expect v.register() fails :damaged

  // The new entry would go in the damaged block.
  before = v.image()
  expect v.place_hold("audit", "/minutes") fails :damaged
  expect v.image() == before

  v = Volume.mount(v.image())
  expect v.verify() fails :damaged
  expect v.register() fails :damaged
}

test "a record isn't destroyed if damage stops its entry" {
  var v = empty()
  v.set_period("/", :days(1))
  id = create_sealed(edit v, "/memo", "Salt the roads.")
  v.place_hold("audit", "/memo")
  v.release_hold("audit", "Case closed")
  v.advance_to(day("2027-01-09"))
  v = mount_altered(v, "Case closed", "Case opened")
  before = v.image()
  expect v.dispose(id) fails :damaged
  expect v.image() == before and v.read("/memo") == "Salt the roads." and v.due().size == 1
}

test "a hold isn't lifted if damage stops its entry" {
  var v = empty()
  v.create("/memo")
  for path in ["/", "/memo"] { v.place_hold("audit", path) }
  v.lift_hold("audit", "/", "Order 27-3")
  v = mount_altered(v, "Order 27-3", "Order 27-4")
  before = v.image()
  expect v.lift_hold("audit", "/memo") fails :damaged
  expect v.image() == before and v.info("/memo").holds == ["audit"]
}

test "damage to an old entry stops only the readings that need its block, and no new entry" {
  var v = empty()
  for n in 1..=300 {
    v.advance_to(try v.today().plus_days(1))
    v.place_hold("audit", "/")
    v.release_hold("audit", "Resolution {n}.")
  }

  v = mount_altered(v, "Resolution 150.", "Resolution 999.")
  v.set_period("/", :days(1))
  id = create_sealed(edit v, "/memo")
  expect numbers(v.register(limit: 2)) == [1, 2] and numbers(v.register(id: id)) == [602]
  expect numbers(v.register(last_day: day("2027-01-08"))) == [1, 2]
  expect numbers(v.register(first_day: v.today())) == [599, 600, 601, 602]
  expect v.register(after: 299, limit: 1) fails :damaged
  expect v.register(:sealed) fails :damaged
  expect v.register(path: "/memo") fails :damaged
}

// Long names spread the entries over several blocks, and some entries over two.
test "with any block of the register damaged, each reading is right or fails" (seed: u32) {
  var rng = random.new(seed), sound = empty()
  sound.set_period("/", :days(1))
  paths = List.filled_by(20, n => "/{n}{"x".repeat(250)}")
  ids = paths.map(path => create_sealed(edit sound, path))
  image = sound.image()
  blocks = register_blocks(image)
  at = layout.block_at(blocks[rng.below(blocks.size)]) + rng.below(block_size)

  var v = Volume.mount(flipped(image, at, rng.below(8)))
  for path in paths {
    sound.advance_to(try sound.today().plus_days(1))
    v.advance_to(sound.today())
    before = v.image()
    if outcome(() => v.rename(path, "{path}y")) is some(problem) {
      expect problem == :damaged and v.image() == before
    } else {
      sound.rename(path, "{path}y")
    }
  }

  v = Volume.mount(v.image())
  expect v.verify() fails :damaged
  expect v.due() == sound.due()
  for _ in 0..30 {
    first_day = if rng.below(2) == 0 { sound.today().plus_days(-rng.below(22)) } else { none }
    (id, after) = (ids.get(rng.below(40)), rng.below(2) * rng.below(40))
    found = v.register(first_day: first_day, id: id, after: after) catch :damaged { continue }
    expect found == sound.register(first_day: first_day, id: id, after: after)
  }
}
