// A file's bytes, in whole blocks. The last block is filled out with zeros.

import ../problem { Problem }
import ./catalog { Id }
import ./disk { Block, Disk, block_size }

// The bytes from `start` up to `end`, which have to be within the file's size.
pub fn read(edit disk: Disk, id: Id, start: Int, end: Int) -> List<u8> {
  var bytes = List<u8>()
  for block in catalog.blocks_of(edit disk, id, start / block_size, end.ceil_div(block_size)) {
    at = start + bytes.size
    within = at % block_size
    disk.load(block)
    bytes.extend(disk.read(block)[within..min(block_size, within + end - at)])
  }

  bytes
}

// Each block that the catalog gave for a file of this size has passed its check.
pub spec fn was_sound(id: Id, size: Size) -> Bool {
  any catalog.blocks_of(_, file, first, end) returned blocks {
    file == id
      and first == 0
      and end * block_size >= size
      and every block in blocks { Disk.check(_, block) returned _ }
  }
}

// Fails if any block of a file of this size is damaged.
pub fn check(edit disk: Disk, id: Id, size: Size) {
  claim if succeeds { was_sound(id, size) }

  blocks = catalog.blocks_of(edit disk, id, 0, size.ceil_div(block_size))
  for done, block in blocks {
    invariant every earlier in blocks[..done] { Disk.check(_, earlier) returned _ }

    disk.load(block)
  }
}

// The catalog gave this block as one of the file's, and the byte at `within` it as one from `start`
// on.
spec fn is_in_tail(id: Id, start: Int, block: Int, within: Int) -> Bool {
  any catalog.blocks_of(_, file, first, _) returned blocks {
    file == id and any offset, listed in blocks {
      listed == block and (first + offset) * block_size + within >= start
    }
  }
}

// Replaces bytes that are within the file's size.
pub fn overwrite(edit disk: Disk, id: Id, start: Size, bytes: [u8]) {
  // It leaves alone every other block of the disk, and the file's earlier bytes.
  spec was = (old disk).contents()
  claim disk.contents().size == was.size and every at in 0..was.size {
    disk.contents()[at] == was[at] or is_in_tail(id, start, at / block_size, at % block_size)
  }

  end = start + bytes.size
  blocks = catalog.blocks_of(edit disk, id, start / block_size, end.ceil_div(block_size))
  var done = 0
  for block in blocks {
    within = (start + done) % block_size
    size = min(block_size - within, bytes.size - done)
    disk.write(block)[within..within + size].copy_from(bytes[done..done + size])
    done += size
  }
}

// Adds zeros at the end.
pub fn grow(edit disk: Disk, id: Id, size: Size, new_size: Size) {
  // It only puts newly allocated blocks after those that the file has.
  claim before catalog.add_block(_, file, position, block) {
    file == id and position * block_size >= size and last Disk.allocate returned block
  }

  (had, needed) = (size.ceil_div(block_size), new_size.ceil_div(block_size))
  if needed - had > disk.free_blocks() { fail Problem.no_space }
  for position in had..needed {
    block = disk.allocate()
    catalog.add_block(edit disk, id, position, block)
  }
}

// Wipes the bytes from `new_size` on, and frees their blocks.
pub fn shrink(edit disk: Disk, id: Id, size: Size, new_size: Size) {
  // It touches only this file, and none of the bytes that it keeps.
  claim before free_file_block(_, block) { is_in_tail(id, new_size, block, 0) }
  claim before catalog.remove_block(_, file, position) {
    file == id and position * block_size >= new_size
  }

  claim before overwrite(_, file, start, _) { file == id and start == new_size }

  kept = new_size.ceil_div(block_size)
  for offset, block in catalog.blocks_of(edit disk, id, kept, size.ceil_div(block_size)) {
    catalog.remove_block(edit disk, id, kept + offset)
    free_file_block(edit disk, block)
  }

  overwrite(edit disk, id, new_size, [u8(0); block_size][..kept * block_size - new_size])
}

// This lets a claim tell a file's blocks from the pages that an index frees along the way.
fn free_file_block(edit disk: Disk, block: Block) { disk.free(block) }
