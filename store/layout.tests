// Where things lie in an image. The tests spell this out for themselves, and don't ask the store,
// so that they notice if it moves anything.

import ./disk { Block, block_size }

// An image is its blocks, a checksum for each, and then a checksum of those.
pub const checksum_size = 4
pub const bytes_per_block = block_size + checksum_size

pub fn image_size(blocks: Int) -> Int { blocks * bytes_per_block + checksum_size }

pub fn block_count(image: [u8]) -> Int { image.size / bytes_per_block }

pub fn block_at(block: Int) -> Int { block * block_size }

pub fn table_at(image: [u8]) -> Int { block_at(block_count(image)) }

pub fn checksum_at(image: [u8], block: Int) -> Int { table_at(image) + block * checksum_size }

pub fn table_checksum_at(image: [u8]) -> Int { image.size - checksum_size }

// The header is the first block, and starts with the mark of a volume.
pub const mark_size = 8
pub const capacity_at = 8
pub const first_free_at = 12
pub const free_count_at = 16
pub const annex_count_at = 20
pub const entry_count_at = 48  // This has eight bytes, and the others four.
pub const register_root_at = 56

// The register's indexes have their roots in a row, from the block that the header gives.
pub const register_indexes = 3

// The catalog's indexes.
pub table Index | root: Block {
  entries       | 1
  names         | 2
  records       | 3
  blocks        | 4
  periods       | 5
  expiries      | 6
  pins          | 7
  holds         | 8
}

// The first block that a new volume gives out.
pub const first_file_block = 9

// A page of an index starts with its level, its count of cells and each cell's offset, in two bytes
// each. A cell is its key's length, its key and its value.
pub const level_at = 0
pub const cell_count_at = 2
pub const cell_offsets_at = 4
pub const key_length_size = 2

pub const block_number_size = 4
