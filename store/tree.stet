// A B+tree on the disk, which maps keys of bytes to values of bytes in the order of the keys.
//
// A tree is known by its root's block, which never moves. In a page above the leaves, each value is
// a child's block and its key is the least that the child may hold. The first key of such a page is
// empty, since the page's parent already has it.

import ../problem { Problem }
import ./disk { Area, Block, Disk, block_size }
import ./page

// A page that has been split off to the right of another, and that their parent has to take in.
data Split { key: List<u8>, block: Block }

// A block that has to hold a page, and the level that the page's parent calls for. Levels that fall
// with each step rule out a loop in a forged image.
data Link { block: Block, level: Int? = none }

// Gets a page ready for `disk.read`.
fn load(edit disk: Disk, link: Link) {
  disk.vet(link.block, bytes => page.is_well_formed(bytes))
  disk.load(link.block)
  if link.level is some(level) and page.level(disk.read(link.block)) != level {
    fail Problem.damaged
  }
}

// The bytes that a page's cells take.
fn used_in(edit disk: Disk, link: Link) -> Int {
  load(edit disk, link)
  page.used(disk.read(link.block))
}

// A copy, for when other blocks are needed at the same time.
fn load_copy(edit disk: Disk, link: Link) -> [u8; block_size] {
  var bytes = [u8(0); block_size]
  load(edit disk, link)
  bytes.copy_from(disk.read(link.block))
  bytes
}

fn child_at(parent: [u8], index: Int) -> Link {
  Link { block: page.value_at(parent, index).load_le32(0), level: Int(page.level(parent)) - 1 }
}

// Returns the position of the child that would hold the key.
fn route(parent: [u8], key: [u8]) -> Int {
  (index, is_equal) = page.search(parent, key, first: 1)
  if is_equal { index } else { index - 1 }
}

internal fn get(edit disk: Disk, root: Block, key: [u8]) -> List<u8>? {
  var link = Link { block: root }
  loop {
    load(edit disk, link)
    bytes = disk.read(link.block)
    if page.level(bytes) == 0 {
      (index, is_found) = page.search(bytes, key)
      return if is_found { copy page.value_at(bytes, index) } else { none }
    }

    link = child_at(bytes, route(bytes, key))
  }
}

// Visits each key from `first` on, with its value, for as long as `visit` returns true.
internal fn scan(
  edit disk: Disk,
  root: Block,
  first: [u8],
  visit: fn([u8], [u8]) -> Bool fails Problem,
) {
  var pages_left = Int(disk.extent())
  _ = scan_below(edit disk, Link { block: root }, first, edit pages_left, visit)
}

// Returns false if it was stopped.
fn scan_below(
  edit disk: Disk,
  link: Link,
  first: [u8],
  edit pages_left: Int,
  visit: fn([u8], [u8]) -> Bool fails Problem,
) -> Bool fails Problem {
  // Forged pages that share their children could make a scan last for years.
  if pages_left == 0 { fail Problem.damaged }
  pages_left -= 1
  load(edit disk, link)
  bytes = disk.read(link.block)
  cells = page.count(bytes)
  if page.level(bytes) == 0 {
    for index in page.search(bytes, first).0..cells {
      if not visit(page.key_at(bytes, index), page.value_at(bytes, index)) { return false }
    }

    return true
  }

  start = route(bytes, first)
  var child = child_at(bytes, start)
  for next in start + 1..=cells {
    // allow(may-not-terminate): each call is a level lower, and `load` accepts at most 64 levels.
    if not scan_below(edit disk, child, first, edit pages_left, visit) { return false }
    if next < cells {
      load(edit disk, link)
      child = child_at(disk.read(link.block), next)
    }
  }

  true
}

// Adds a key, or replaces its value. Any new pages come from `area`.
internal fn put(edit disk: Disk, root: Block, key: [u8], value: [u8], area: Area = :main) {
  require key.size <= page.max_key_size, value.size <= page.max_value_size
  claim if area is :annex { disk.free_blocks() == (old disk).free_blocks() }
  claim if area is :annex { Disk.allocate never called }

  split = put_below(edit disk, Link { block: root }, key, value, true, area) else return

  // The root's left half moves down, so that the root can stay where it is.
  left_half = load_copy(edit disk, Link { block: root })
  left = new_page(edit disk, area)
  disk.write(left).copy_from(left_half)
  edit bytes = disk.write(root)
  page.clear(edit bytes, page.level(left_half) + 1)
  page.push(edit bytes, "", left.le_bytes())
  page.push(edit bytes, split.key, split.block.le_bytes())
}

fn put_below(
  edit disk: Disk,
  link: Link,
  key: [u8],
  value: [u8],
  is_last: Bool,
  area: Area,
) -> Split? {
  claim if area is :annex { disk.free_blocks() == (old disk).free_blocks() }
  claim if area is :annex { Disk.allocate never called }

  load(edit disk, link)
  bytes = disk.read(link.block)
  if page.level(bytes) > 0 {
    index = route(bytes, key)
    child = child_at(bytes, index)
    is_child_last = is_last and index == page.count(bytes) - 1

    // allow(may-not-terminate): each call is a level lower, and `load` accepts at most 64 levels.
    split = try put_below(edit disk, child, key, value, is_child_last, area)
    return insert(
      edit disk,
      link.block,
      index + 1,
      split.key,
      split.block.le_bytes(),
      is_last,
      area,
    )
  }

  (index, is_found) = page.search(bytes, key)
  if is_found {
    edit leaf = disk.write_keeping_form(link.block)
    if page.value_at(leaf, index).size == value.size {
      page.value_at(edit leaf, index).copy_from(value)
      return none
    }

    page.remove(edit leaf, index)
  }

  insert(edit disk, link.block, index, key, value, is_last, area)
}

// Inserts a cell, and splits the page if it's full. `is_last` says that no page is to its right.
fn insert(
  edit disk: Disk,
  block: Block,
  index: Int,
  key: [u8],
  value: [u8],
  is_last: Bool,
  area: Area,
) -> Split? {
  claim if area is :annex { disk.free_blocks() == (old disk).free_blocks() }

  edit bytes = disk.write_keeping_form(block)
  if page.used(bytes) + page.cost(key, value) <= page.room {
    page.insert(edit bytes, index, key, value)
    return none
  }

  // Ids and dates mostly arrive in order, and would leave every page half empty.
  cells = page.count(bytes)
  kept = if is_last and index == cells { cells } else { halfway(bytes) }
  var right = [u8(0); block_size]
  page.clear(edit right, page.level(bytes))
  for moved in kept..cells {
    page.push(edit right, page.key_at(bytes, moved), page.value_at(bytes, moved))
  }

  page.truncate(edit bytes, kept)
  if index < kept {
    page.insert(edit bytes, index, key, value)
  } else {
    page.insert(edit right, index - kept, key, value)
  }

  split = Split { key: copy page.key_at(right, 0), block: new_page(edit disk, area) }
  if page.level(right) > 0 { set_key(edit right, 0, "") }
  disk.write(split.block).copy_from(right)
  split
}

fn new_page(edit disk: Disk, area: Area) -> Block {
  match area {
    :main => disk.allocate()
    :annex => disk.allocate_in_annex()
  }
}

// The number of cells that fill about half of a full page.
fn halfway(bytes: [u8]) -> Int {
  for kept in 1..page.count(bytes) {
    if page.used_before(bytes, kept) >= page.room / 2 { return kept }
  }

  panic("no cell takes more than a quarter of a page")
}

fn set_key(edit parent: [u8], index: Int, key: [u8]) {
  child = child_at(parent, index).block
  page.remove(edit parent, index)
  page.insert(edit parent, index, key, child.le_bytes())
}

// Removes a key, if it's there. It never allocates a block, so it works on a full disk.
internal fn remove(edit disk: Disk, root: Block, key: [u8]) {
  remove_below(edit disk, Link { block: root }, key)
  loop {
    load(edit disk, Link { block: root })
    bytes = disk.read(root)
    if page.level(bytes) == 0 or page.count(bytes) > 1 { return }

    // Only a forged root starts with a single child, and so can be left with none.
    if page.count(bytes) == 0 { fail Problem.damaged }
    only_child = child_at(bytes, 0)
    cells = load_copy(edit disk, only_child)
    disk.write(root).copy_from(cells)
    disk.free(only_child.block)
  }
}

fn remove_below(edit disk: Disk, link: Link, key: [u8]) {
  load(edit disk, link)
  bytes = disk.read(link.block)
  if page.level(bytes) == 0 {
    (index, is_found) = page.search(bytes, key)
    if is_found { page.remove(edit disk.write_keeping_form(link.block), index) }
    return
  }

  index = route(bytes, key)
  child = child_at(bytes, index)
  children = page.count(bytes)

  // allow(may-not-terminate): each call is a level lower, and `load` accepts at most 64 levels.
  remove_below(edit disk, child, key)
  used = used_in(edit disk, child)
  if used == 0 {
    drop_child(edit disk, link.block, index)
  } else if used < page.room / 4 {
    if index > 0 and merge(edit disk, link, index) { return }
    if index + 1 < children { _ = merge(edit disk, link, index + 1) }
  }
}

// Moves a child's cells into the child on its left. Returns false if they don't fit.
fn merge(edit disk: Disk, parent: Link, index: Int) -> Bool {
  load(edit disk, parent)
  bytes = disk.read(parent.block)
  (left, right) = (child_at(bytes, index - 1), child_at(bytes, index))
  separator = copy page.key_at(bytes, index)
  used = used_in(edit disk, left) + used_in(edit disk, right)
  if used + separator.size > page.room { return false }

  moved = load_copy(edit disk, right)
  edit merged = disk.write(left.block)
  for cell in 0..page.count(moved) {
    key = if cell == 0 and page.level(moved) > 0 { separator[..] } else { page.key_at(moved, cell) }
    page.push(edit merged, key, page.value_at(moved, cell))
  }

  drop_child(edit disk, parent.block, index)
  true
}

fn drop_child(edit disk: Disk, parent: Block, index: Int) {
  edit bytes = disk.write_keeping_form(parent)
  child = child_at(bytes, index)
  page.remove(edit bytes, index)
  if index == 0 and page.count(bytes) > 0 { set_key(edit bytes, 0, "") }
  disk.free(child.block)
}
