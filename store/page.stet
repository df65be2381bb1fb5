// One block of an index: a run of cells in the order of their keys.
//
//   level: u16 | count: u16 | a u16 offset for each cell | zeros | the cells, first cell last
//
// A cell is its key's size as a u16, its key and its value. The cells have no gaps between them, so
// each ends where the one before it starts. A block of zeros is an empty leaf.
//
// These functions trust their page, so they're only for the tree, which vets each one that it
// loads.

import ./disk { block_size }

const offsets_at = 4

// The bytes that a page has for its cells and their offsets.
internal const room = block_size - offsets_at

// Four of the largest cells fit in a page, so each half of a split page has room for one more.
internal const max_key_size = 500
internal const max_value_size = 500

// Each level takes at least twice the inserts of the one below, so no tree gets this tall.
const max_level = 64

// The bytes of `room` that a cell takes.
internal fn cost(key: [u8], value: [u8]) -> Int { 4 + key.size + value.size }

// A leaf is at level 0, and any other page is one level above its children.
internal fn level(page: [u8]) -> u16 { page.load_le16(0) }

internal fn count(page: [u8]) -> Int { page.load_le16(2) }

// Whether bytes from an image are laid out as the rest of this module takes for granted.
internal fn is_well_formed(page: [u8]) -> Bool {
  if page.size != block_size { return false }
  cells = count(page)
  offsets_end = offsets_at + 2 * cells
  if offsets_end > block_size or level(page) > max_level { return false }
  for index in 0..cells {
    (start, end) = (cell_start(page, index), cell_end(page, index))
    if not offsets_end <= start <= end - 2 { return false }
    key_size = Int(page.load_le16(start))
    value_size = end - start - 2 - key_size
    if key_size > max_key_size or not 0 <= value_size <= max_value_size { return false }
    if level(page) > 0 and (value_size != 4 or (index == 0 and key_size > 0)) { return false }
    if index > 0 and not key_at(page, index - 1).less(key_at(page, index)) { return false }
  }

  cells > 0 or level(page) == 0
}

internal fn clear(edit page: [u8], new_level: u16) {
  page.fill(0)
  page.store_le16(0, new_level)
}

fn cell_start(page: [u8], index: Int) -> Int { page.load_le16(offsets_at + 2 * index) }

fn cell_end(page: [u8], index: Int) -> Int {
  if index == 0 { block_size } else { cell_start(page, index - 1) }
}

// The bytes of `room` that the cells before `index` take.
internal fn used_before(page: [u8], index: Int) -> Int {
  2 * index + block_size - cell_end(page, index)
}

internal fn used(page: [u8]) -> Int {
  require has_offsets(page)

  used_before(page, count(page))
}

fn has_offsets(page: [u8]) -> Bool { page.size == block_size and 2 * count(page) <= room }

// Whether the page has such a cell, and it lies within the page.
fn has_cell(page: [u8], index: Int) -> Bool {
  if not has_offsets(page) or not 0 <= index < count(page) { return false }
  (start, end) = (cell_start(page, index), cell_end(page, index))
  start + 2 <= end <= block_size and start + 2 + page.load_le16(start) <= end
}

internal fn key_at(page: [u8], index: Int) -> [u8] {
  require has_cell(page, index)

  start = cell_start(page, index)
  page[start + 2..start + 2 + page.load_le16(start)]
}

internal fn value_at(page: [u8], index: Int) -> edit [u8] {
  require has_cell(page, index)

  start = cell_start(page, index)
  page[start + 2 + page.load_le16(start)..cell_end(page, index)]
}

// Returns the first position from `first` on whose key isn't less than `key`, and whether it's
// equal.
internal fn search(page: [u8], key: [u8], first: Int = 0) -> (Int, Bool) {
  var low = first, high = count(page)
  while low < high {
    decreases high - low

    middle = low + (high - low) / 2
    if key_at(page, middle).less(key) { low = middle + 1 } else { high = middle }
  }

  (low, low < count(page) and key_at(page, low) == key)
}

internal fn insert(edit page: [u8], index: Int, key: [u8], value: [u8]) {
  require key.size <= max_key_size, value.size <= max_value_size
  require has_offsets(page), used(page) + cost(key, value) <= room

  cells = count(page)
  size = 2 + key.size + value.size
  end = cell_end(page, index)
  lowest = cell_end(page, cells)
  page.copy_items(lowest, lowest - size, end - lowest)
  for moved in reverse index..cells {
    page.store_le16(offsets_at + 2 * (moved + 1), u16(cell_start(page, moved) - size))
  }

  start = end - size
  page.store_le16(offsets_at + 2 * index, u16(start))
  page.store_le16(start, u16(key.size))
  page[start + 2..end - value.size].copy_from(key)
  page[end - value.size..end].copy_from(value)
  page.store_le16(2, u16(cells + 1))
}

internal fn push(edit page: [u8], key: [u8], value: [u8]) {
  require key.size <= max_key_size, value.size <= max_value_size
  require has_offsets(page), used(page) + cost(key, value) <= room

  insert(edit page, count(page), key, value)
}

// Wipes the space that it frees.
internal fn remove(edit page: [u8], index: Int) {
  cells = count(page)
  start = cell_start(page, index)
  size = cell_end(page, index) - start
  lowest = cell_end(page, cells)
  page.copy_items(lowest, lowest + size, start - lowest)
  page[lowest..lowest + size].fill(0)
  for moved in index + 1..cells {
    page.store_le16(offsets_at + 2 * (moved - 1), u16(cell_start(page, moved) + size))
  }

  page.store_le16(offsets_at + 2 * (cells - 1), 0)
  page.store_le16(2, u16(cells - 1))
}

// Keeps the first `kept` cells, and wipes the rest.
internal fn truncate(edit page: [u8], kept: Int) {
  end = cell_end(page, kept)
  page[offsets_at + 2 * kept..end].fill(0)
  page.store_le16(2, u16(kept))
}
