// Bits that change in a saved image, with no forger to mend the checksums.

import volume { Volume, block_size }
import ./helpers { empty }

// Its last three blocks are free, since a draft had them.
fn image_with_free_blocks(capacity: Int) -> List<u8> {
  var v = empty(capacity)
  v.set_period("/", :years(7))
  v.create("/kept", "K")
  _ = v.seal("/kept")
  v.create("/draft", List.filled(3 * block_size, u8(1)))
  v.remove("/draft")
  v.image()
}

fn mount_flipped(take image: List<u8>, block: Int, bit: Int) -> Volume {
  image[block * block_size + bit / 8] ^= 1 << (bit % 8)
  Volume.mount(image)
}

fn expect_writes_go_on(block: Int, bit: Int) {
  var v = mount_flipped(image_with_free_blocks(1000), block, bit)
  expect v.verify() fails :damaged
  for n in 1..=4 { v.create("/{n}", "{n}") }
  for n in 1..=4 { expect v.read("/{n}") == "{n}" }
  expect v.read("/kept") == "K"
  expect v.verify() fails :damaged

  v = Volume.mount(v.image())
  v.create("/5", "5")
  expect v.verify() fails :damaged
}

test "a flipped bit in a free block doesn't stop new writes" (place: u16) {
  expect_writes_go_on(each(10..13), place % (8 * block_size))
}

// One of these makes it lead to the block of /kept, whose one byte looks just like a link.
test "nor does one in its link to the next free block" {
  expect_writes_go_on(each(10..13), each(0..32))
}

test "the blocks that are given up are no longer counted, and the rest can all be used" {
  // The last block to be freed is the first to be given out again.
  block = each(10..13)
  var v = mount_flipped(image_with_free_blocks(49), block, 100)
  (before, usable) = (v.image(), 48 - block)
  expect v.create("/large", List.filled((usable + 1) * block_size, u8(1))) fails :no_space
  expect v.image() == before and v.free_blocks() == 39

  v.create("/large", List.filled((usable - 1) * block_size, u8(1)))
  expect v.free_blocks() == 1
  v.append("/large", "x")
  expect v.create("/small", "x") fails :no_space
}

test "getting past a damaged free block doesn't open the reserve" {
  var v = mount_flipped(image_with_free_blocks(100), 12, 100)
  expect v.create("/large", List.filled(86 * block_size, u8(1))) fails :no_space
  v.create("/large", List.filled(85 * block_size, u8(1)))
  expect v.free_blocks() == 2
}
