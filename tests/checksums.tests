// Damage to the table of checksums that ends an image.

import random
import volume { Problem, Volume, block_size }
import ./helpers { empty, outcome }
import ./model { Model }
import ./random_calls { make, some_call }
import ./register { create_sealed }

const table_at = 14 * block_size

fn two_motions() -> List<u8> {
  var v = empty(1000)
  v.set_period("/", :years(7))
  _ = create_sealed(edit v, "/a", "Motion carried.")
  _ = create_sealed(edit v, "/b", "Motion failed.")
  image = v.image()
  expect image.size == table_at + 60
  image
}

fn flipped(take image: List<u8>, at: Int, bit: Int) -> List<u8> {
  image[at] ^= 1 << bit
  image
}

// What stops each of the two motions from being read, if anything does.
fn readings(edit v: Volume) -> List<Problem?> {
  [("/a", "Motion carried."), ("/b", "Motion failed.")].map(((path, text)) => outcome(() => {
    bytes = v.read(path)
    expect bytes == text
  }))
}

test "a flipped bit in the first block's checksum stops a volume from mounting" {
  expect Volume.mount(flipped(two_motions(), table_at + each(0..4), each(0..8))) fails :damaged
}

test "one in any other block's checksum stops just the readings that need that block" {
  (image, block, byte) = (two_motions(), each(1..14), each(0..4))
  bit = (block + byte) % 8
  var v = Volume.mount(flipped(image, table_at + 4 * block + byte, bit))
  var twin = Volume.mount(flipped(image, block * block_size + byte, bit))
  for _ in 0..2 {
    expect v.verify() fails :damaged
    expect readings(edit v) == readings(edit twin)
    if image.find_bytes("Motion carried.") == block * block_size {
      expect readings(edit v) == [Problem.damaged, none]
    }

    v = Volume.mount(v.image())
  }
}

test "one in the last four bytes stops nothing, and is reported until the next mount" {
  image = two_motions()
  var v = Volume.mount(flipped(image, image.size - each(1..=4), each(0..8)))
  for _ in 0..2 {
    expect readings(edit v) == [none, none] and v.image() == image
    expect v.verify() fails :damaged
  }

  v = Volume.mount(v.image())
  expect v.verify() succeeds
}

test "an image that has lost or gained the size of whole blocks is refused" {
  (image, size) = (two_motions(), each(1..14) * (block_size + 4))
  expect Volume.mount(image[..image.size - size]) fails :damaged
  expect Volume.mount(image + List.filled(size, u8(0))) fails :damaged
}

const older_images = embed "golden/"

test "an image that an earlier version saved mounts with a damaged table too" {
  (_, image) = older_images[each(0..older_images.size)]
  for at in image.size / block_size * block_size + 4..image.size {
    var v = Volume.mount(flipped(image, at, at % 8))
    expect v.verify() fails :damaged
  }
}

test "disposing of a record ends the damage to its checksum, but not to the last four bytes" {
  image = two_motions()
  start = try image.find_bytes("Motion carried.")
  var damaged = flipped(image, each(start, table_at + start / block_size * 4), 0)
  is_end_damaged = each(false, true)
  if is_end_damaged { damaged = flipped(damaged, image.size - 1, 0) }
  var v = Volume.mount(damaged)
  v.advance_to(try v.today().plus_months(85))
  v.dispose(v.info("/a").id)
  expect outcome(() => v.verify()) == if is_end_damaged { Problem.damaged } else { none }
}

test "whatever is called, a damaged checksum costs just what its damaged block does" (seed: u32) {
  set_time_limit(120s)
  var rng = random.new(seed), v = empty(1000), model = Model { today: v.today() }
  for _ in 0..60 {
    call = some_call(edit rng, model)
    if outcome(() => make(edit v, call)) is none { model.apply(call) }
  }

  image = v.image()
  blocks = image.size / (block_size + 4)
  (block, bit) = (1 + rng.below(blocks - 1), rng.below(8))
  v = Volume.mount(flipped(image, blocks * block_size + 4 * block + rng.below(4), bit))
  var twin = Volume.mount(flipped(image, block * block_size + rng.below(block_size), bit))
  expect v.verify() fails :damaged
  for step in 1..=100 {
    call = some_call(edit rng, model)
    problem = outcome(() => make(edit v, call))
    expect (call, problem) == (call, outcome(() => make(edit twin, call)))
    if problem is none { model.apply(call) }
    expect outcome(() => v.verify()) == outcome(() => twin.verify())
    expect v.free_blocks() == twin.free_blocks()
    if step % 40 == 0 {
      v = Volume.mount(v.image())
      twin = Volume.mount(twin.image())
    }
  }

  for path, _ in model.names {
    expect outcome(() => { _ = v.read(path) }) == outcome(() => { _ = twin.read(path) })
  }
}

test "emptying a draft ends the damage to its checksum, but not to the last four bytes" {
  var v = empty(1000)
  v.create("/d", "Draft.")
  var image = v.image()
  expect image.size == 10 * block_size + 44
  image = flipped(image, 10 * block_size + 4 * 9, 0)
  is_end_damaged = each(false, true)
  if is_end_damaged { image = flipped(image, image.size - 1, 0) }
  v = Volume.mount(image)
  expect v.read("/d") fails :damaged
  expect v.truncate("/d", 1) fails :damaged
  expect v.verify() fails :damaged
  v.truncate("/d", 0)
  expect outcome(() => v.verify()) == if is_end_damaged { Problem.damaged } else { none }
  v = Volume.mount(v.image())
  expect v.verify() succeeds
}

test "with one checksum and another block damaged, verifying fails until the next mount" {
  image = two_motions()
  (a, b) = (try image.find_bytes("Motion carried."), try image.find_bytes("Motion failed."))
  var v = Volume.mount(flipped(flipped(image, table_at + a / block_size * 4, 0), b, 0))
  v.advance_to(try v.today().plus_months(85))
  for path in each(["/a", "/b"], ["/b", "/a"]) { v.dispose(v.info(path).id) }
  expect v.verify() fails :damaged
  v = Volume.mount(v.image())
  expect v.verify() succeeds
}
