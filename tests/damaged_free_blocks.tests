// Bits that change in the free blocks of a saved image, with no forger to mend the checksums.

import random
import volume { Volume, block_size }
import ../store/audit { expect_sound, free_blocks }
import ../store/layout { block_at }
import ./comparison { Run, compare_calls }
import ./helpers { empty }
import ./model { Model }
import ./tampering { flipped }

// Blocks 10 to 12 are free, since a draft had them. The register's come after those.
fn image_with_free_blocks(capacity: Int) -> List<u8> {
  var v = empty(capacity)
  v.create("/kept", "K")
  v.create("/draft", List.filled(3 * block_size, u8(1)))
  v.remove("/draft")
  v.set_period("/", :years(7))
  _ = v.seal("/kept")
  v.image()
}

fn expect_writes_go_on(block: Int, bit: Int) {
  var v = Volume.mount(flipped(image_with_free_blocks(1000), block_at(block), bit))
  expect v.verify() fails :damaged
  for n in 1..=4 { v.create("/{n}", "{n}") }
  for n in 1..=4 { expect v.read("/{n}") == "{n}" }
  expect v.read("/kept") == "K"
  expect v.verify() fails :damaged

  v = Volume.mount(v.image())
  v.create("/5", "5")
  expect v.verify() fails :damaged
}

test "a flipped bit in a free block doesn't stop new writes" (place: u16) {
  expect_writes_go_on(each(10..13), place % (8 * block_size))
}

// One of these makes it lead to the block of /kept, whose one byte looks just like a link.
test "a flipped bit in a free block's link to the next doesn't stop new writes" {
  expect_writes_go_on(each(10..13), each(0..32))
}

test "the blocks that are given up are no longer counted, and the rest can all be used" {
  // The last block to be freed is the first to be given out again.
  block = each(10..13)
  var v = Volume.mount(flipped(image_with_free_blocks(49), block_at(block), 100))
  (before, usable) = (v.image(), 48 - block)
  expect v.create("/large", List.filled((usable + 1) * block_size, u8(1))) fails :no_space
  expect v.image() == before and v.free_blocks() == 39

  v.create("/large", List.filled((usable - 1) * block_size, u8(1)))
  expect v.free_blocks() == 1
  v.append("/large", "x")
  expect v.create("/small", "x") fails :no_space
}

test "getting past a damaged free block doesn't open the reserve" {
  var v = Volume.mount(flipped(image_with_free_blocks(100), block_at(12), 100))
  expect v.create("/large", List.filled(86 * block_size, u8(1))) fails :no_space
  v.create("/large", List.filled(85 * block_size, u8(1)))
  expect v.free_blocks() == 2
}

test "with any free blocks damaged, a volume answers as the plain version does" (seed: u32) {
  set_time_limit(120s)
  var rng = random.new(seed), v = empty(1000), model = Model { today: v.today() }
  v.create("/draft", List.filled(50 * block_size, u8(1)))
  v.remove("/draft")
  model.apply(:create("/draft", ""))
  model.apply(:remove("/draft"))
  _ = compare_calls(edit rng, edit v, edit model, Run { calls: 80, mount_every: 20 })

  // The flips are in blocks that will soon be needed. Half are in a link, and so may make it lead
  // to a block that's in use.
  var image = v.image(), flips = Map<Int, Int>()
  free = free_blocks(image)
  for _ in 0..=rng.below(3) {
    flips[free[rng.below(6)]] = rng.below(if rng.below(2) == 0 { 6 } else { 8 * block_size })
  }

  for block, bit in flips { image = flipped(image, block_at(block), bit) }
  v = Volume.mount(image)
  run = Run { calls: 120, mount_every: 20, is_damaged: true }
  _ = compare_calls(edit rng, edit v, edit model, run)
  expect v.verify() fails :damaged

  // With the bits put back, no block has two uses, and none but those that were free is lost.
  image = v.image()
  for block, bit in flips { image = flipped(image, block_at(block), bit) }
  expect_sound(image, may_be_lost: free)
  v = Volume.mount(image)
  v.verify()
}
