// Checks that a whole image hangs together, as fsck does. It reads the format for itself and not
// through the catalog, so it sees rows and blocks that no call would show until they did harm.

import ./disk { Block, block_size }
import ./layout { Index, block_number_size }
import ./page

type Rows = List<(List<u8>, List<u8>)>

// An entry's value is an id and a kind. A record's is a size, a stage, a term and two dates.
const id_size = 8
const kind_at = 8
const folder_kind = 0
const file_kind = 1
const stage_at = 8
const sealed_stage = 2
const retention_date_at = 21

// Adds a page and those below it to `used`, and their rows to `rows`.
fn collect(image: [u8], block: Block, edit used: List<Block>, edit rows: Rows) {
  used.push(block)
  bytes = image.chunk(block, block_size)
  expect page.is_well_formed(bytes)
  for cell in 0..page.count(bytes) {
    (key, value) = (page.key_at(bytes, cell), page.value_at(bytes, cell))
    if page.level(bytes) == 0 {
      rows.push((copy key, copy value))
    } else {
      collect(image, value.load_le32(0), edit used, edit rows)
    }
  }
}

fn rows_of(image: [u8], root: Block, edit used: List<Block>) -> Rows {
  var rows = Rows()
  collect(image, root, edit used, edit rows)
  expect every at in 1..rows.size { rows[at - 1].0 < rows[at].0 }
  rows
}

fn keys(rows: Rows) -> List<List<u8>> { rows.map(row => row.0) }

fn id_in(bytes: [u8]) -> List<u8> { copy bytes[..id_size] }

// The ids of the folders or of the files, once for each name.
fn named(entries: Rows, kind: u8) -> List<List<u8>> {
  entries.filter(row => row.1[kind_at] == kind).map(row => id_in(row.1))
}

pub fn free_blocks(image: [u8]) -> List<Block> {
  var blocks = List<Block>(), next = image.load_le32(layout.first_free_at)
  for _ in 0..image.load_le32(layout.free_count_at) {
    blocks.push(next)
    expect image.chunk(next, block_size)[block_number_size..]
      == [u8(0); block_size - block_number_size]
    next = image.chunk(next, block_size).load_le32(0)
  }

  expect next == 0
  blocks
}

// The pages of the register's indexes, whose roots come with its first entry.
pub fn register_blocks(image: [u8]) -> List<Block> {
  var blocks = List<Block>()
  if image.load_le64(layout.entry_count_at) > 0 {
    for index in 0..layout.register_indexes {
      _ = rows_of(image, image.load_le32(layout.register_root_at) + u32(index), edit blocks)
    }
  }

  expect blocks.size == image.load_le32(layout.annex_count_at)
  blocks
}

// `may_be_lost` has the free blocks that damage could have cut off.
pub fn expect_sound(image: [u8], may_be_lost: [Block] = []) {
  var used = free_blocks(image) + register_blocks(image) + [0]
  indexes = Index.all.map(index => rows_of(image, index.root, edit used))
  [entries, names, records, blocks, periods, expiries, pins, holds] = indexes else panic("eight")

  // Each block has exactly one use, so a write to one file can't reach another's bytes.
  for (_, block) in blocks { used.push(block.load_le32(0)) }
  for block in may_be_lost { used.push_unique(block) }
  expect used.sorted() == List.filled_by(layout.block_count(image), block => u32(block))

  // The two indexes of names agree, as do the two of holds.
  expect keys(names) == entries.map(row => concat([row.1[..id_size], row.0])).sorted()
  expect keys(holds) == pins.map(row => concat([row.0[id_size..], [0], row.0[..id_size]])).sorted()

  // Each file has a name, each folder has just one, and no row is left over from one that's gone.
  folders = named(entries, folder_kind) + [id_in([0; id_size])]
  files = Set.of(named(entries, file_kind))
  expect keys(records) == files.keys().sorted() and Set.of(folders).size == folders.size
  expect (entries + periods).all(row => folders.has(id_in(row.0)))
  expect pins.all(row => folders.has(id_in(row.0)) or files.has(id_in(row.0)))

  // Each sealed record is in the expiry index under its date, and nothing else is.
  sealed = records.filter(row => row.1[stage_at] == sealed_stage)
  expect keys(expiries) == sealed.map(row => concat([row.1[retention_date_at..], row.0])).sorted()

  // Each file has the blocks that its size calls for, and no others.
  expect keys(blocks) == records.flat_map(row => {
    count = Int(row.1.load_le64(0)).ceil_div(block_size)
    List.filled_by(count, position => concat([row.0, u64(position).be_bytes()]))
  })
}

// The image as a version with no register would have saved it, with the other blocks closed up.
// Its checksums are left to be mended.
pub fn without_register(take image: List<u8>) -> List<u8> {
  dropped = register_blocks(image).sorted()
  for at in block_numbers(image) {
    block = image.load_le32(at)
    image.store_le32(at, block - u32(dropped.partition_point(other => other < block)))
  }

  image.store_le32(layout.annex_count_at, 0)
  image.store_le64(layout.entry_count_at, 0)
  image.store_le32(layout.register_root_at, 0)
  extent = layout.block_count(image)
  for block in reverse dropped {
    image.remove_range(layout.block_at(block), layout.block_at(block + 1))
  }

  image.truncate(layout.image_size(extent - dropped.size))
  image
}

// Where the chain of free blocks and the catalog's pages give a block's number.
fn block_numbers(image: [u8]) -> List<Int> {
  var places: List<Int> = [layout.first_free_at]
  for block in free_blocks(image) { places.push(layout.block_at(block)) }
  for index in Index.all {
    var pages = List<Block>()
    _ = rows_of(image, index.root, edit pages)
    for block in pages {
      bytes = image.chunk(block, block_size)
      if page.level(bytes) == 0 and index is not :blocks { continue }

      // The number ends its cell, and each cell ends where the one before it starts.
      var end = block_size
      for cell in 0..page.count(bytes) {
        places.push(layout.block_at(block) + end - block_number_size)
        end = bytes.load_le16(layout.cell_offsets_at + 2 * cell)
      }
    }
  }

  places
}
