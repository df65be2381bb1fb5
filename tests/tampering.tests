// Ways to damage or forge a saved image.

import crc
import volume { Volume, block_size }
import ../store/layout

// Flips one bit, counting from the lowest of the byte at `start`.
pub fn flipped(take image: List<u8>, start: Int, bit: Int = 0) -> List<u8> {
  image[start + bit / 8] ^= 1 << (bit % 8)
  image
}

// The first block that has this text in it.
pub fn block_with(image: [u8], text: Str) -> Int? { (try image.find_bytes(text)) / block_size }

// Saves the volume, changes a text wherever the image has it, and mounts that.
pub fn mount_altered(v: Volume, text: Str, altered: Str) -> Volume {
  image = v.image()
  expect image.contains(text)
  Volume.mount(image.replace(text, altered))
}

pub fn mend_checksums(edit image: [u8]) {
  for block in 0..layout.block_count(image) {
    image.store_le32(layout.checksum_at(image, block), crc.crc32(0, image.chunk(block, block_size)))
  }

  end = layout.table_checksum_at(image)
  image.store_le32(end, crc.crc32(0, image[layout.table_at(image)..end]))
}
