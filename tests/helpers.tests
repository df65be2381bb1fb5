import crc
import time { Date }
import volume { Capacity, Problem, Volume, block_size }

pub fn day(text: Str) -> Date { Date.parse(text) else panic("not a date") }

pub fn empty(blocks: Capacity = 100) -> Volume { Volume.new(blocks, day("2027-01-07")) }

// Makes folders one inside another, and returns their paths from the top down.
pub fn nest(edit v: Volume, depth: Size) -> List<Text> {
  folders = List.filled_by(depth, above => "/f".repeat(above + 1))
  for folder in folders { v.make_folder(folder) }
  folders
}

pub fn mend_checksums(edit image: [u8]) {
  blocks = image.size / (block_size + 4)
  table_at = blocks * block_size
  for block in 0..blocks {
    image.store_le32(table_at + 4 * block, crc.crc32(0, image.chunk(block, block_size)))
  }

  image.store_le32(image.size - 4, crc.crc32(0, image[table_at..image.size - 4]))
}

pub fn outcome(work: fn() fails Problem) -> Problem? {
  work() catch problem { return problem }
  none
}
