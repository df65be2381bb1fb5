// Damage to the table of checksums that ends an image.

import random
import volume { Problem, Volume, block_size }
import ../store/layout { block_at, checksum_at, checksum_size, table_checksum_at }
import ./helpers { empty, outcome }
import ./model { Model }
import ./random_calls { make, make_on_both, make_some_calls, some_call }
import ./samples { two_motions }
import ./tampering { block_with, flipped }

// What stops each of the two motions from being read, if anything does.
fn readings(edit v: Volume) -> List<Problem?> {
  [("/a", "Motion carried."), ("/b", "Motion failed.")].map(((path, text)) => outcome(() => {
    bytes = v.read(path)
    expect bytes == text
  }))
}

test "a flipped bit in the first block's checksum stops a volume from mounting" {
  image = two_motions()
  expect Volume.mount(flipped(image, checksum_at(image, 0), each(0..32))) fails :damaged
}

test "a flipped bit in a later block's checksum stops just the readings that need that block" {
  (image, block, byte) = (two_motions(), each(1..14), each(0..checksum_size))
  bit = (block + byte) % 8
  var v = Volume.mount(flipped(image, checksum_at(image, block) + byte, bit))
  var twin = Volume.mount(flipped(image, block_at(block) + byte, bit))
  for _ in 0..2 {
    expect v.verify() fails :damaged
    expect readings(edit v) == readings(edit twin)
    if block_with(image, "Motion carried.") == block {
      expect readings(edit v) == [Problem.damaged, none]
    }

    v = Volume.mount(v.image())
  }
}

test "a flipped bit in an image's last four bytes stops only verifying, until the next mount" {
  image = two_motions()
  var v = Volume.mount(flipped(image, table_checksum_at(image), each(0..32)))
  for _ in 0..2 {
    expect readings(edit v) == [none, none] and v.image() == image
    expect v.verify() fails :damaged
  }

  v = Volume.mount(v.image())
  expect v.verify() succeeds
}

test "disposing of a record ends the damage to its checksum, but not to the last four bytes" {
  image = two_motions()
  block = try block_with(image, "Motion carried.")
  var damaged = flipped(image, each(block_at(block), checksum_at(image, block)))
  is_end_damaged = each(false, true)
  if is_end_damaged { damaged = flipped(damaged, image.size - 1) }
  var v = Volume.mount(damaged)
  v.advance_to(try v.today().plus_months(85))
  v.dispose(v.info("/a").id)
  expect outcome(() => v.verify()) == if is_end_damaged { Problem.damaged } else { none }
}

test "whatever is called, a damaged checksum costs just what its damaged block does" (seed: u32) {
  set_time_limit(120s)
  var rng = random.new(seed), v = empty(1000), model = Model { today: v.today() }
  make_some_calls(edit rng, edit v, edit model, 60)

  image = v.image()
  (block, bit) = (1 + rng.below(layout.block_count(image) - 1), rng.below(8))
  v = Volume.mount(flipped(image, checksum_at(image, block) + rng.below(checksum_size), bit))
  var twin = Volume.mount(flipped(image, block_at(block) + rng.below(block_size), bit))
  expect v.verify() fails :damaged
  for step in 1..=100 {
    call = some_call(edit rng, model)
    problem = make_on_both(edit v, edit model, call)
    expect (call, problem) == (call, outcome(() => make(edit twin, call)))
    expect outcome(() => v.verify()) == outcome(() => twin.verify())
    expect v.free_blocks() == twin.free_blocks()
    if step % 40 == 0 {
      v = Volume.mount(v.image())
      twin = Volume.mount(twin.image())
    }
  }

  for path, _ in model.names {
    expect outcome(() => { _ = v.read(path) }) == outcome(() => { _ = twin.read(path) })
  }
}

test "emptying a draft ends the damage to its checksum, but not to the last four bytes" {
  var v = empty(1000)
  v.create("/d", "Draft.")
  var image = v.image()
  expect image.size == 10 * block_size + 44
  image = flipped(image, checksum_at(image, 9))
  is_end_damaged = each(false, true)
  if is_end_damaged { image = flipped(image, image.size - 1) }
  v = Volume.mount(image)
  expect v.read("/d") fails :damaged
  expect v.truncate("/d", 1) fails :damaged
  expect v.verify() fails :damaged
  v.truncate("/d", 0)
  expect outcome(() => v.verify()) == if is_end_damaged { Problem.damaged } else { none }
  v = Volume.mount(v.image())
  expect v.verify() succeeds
}

test "damage to one checksum and to another block is still reported once both blocks are wiped" {
  image = two_motions()
  (a, b) = (try block_with(image, "Motion carried."), try block_with(image, "Motion failed."))
  var v = Volume.mount(flipped(flipped(image, checksum_at(image, a)), block_at(b)))
  v.advance_to(try v.today().plus_months(85))
  for path in each(["/a", "/b"], ["/b", "/a"]) { v.dispose(v.info(path).id) }
  expect v.verify() fails :damaged
  v = Volume.mount(v.image())
  expect v.verify() succeeds
}
