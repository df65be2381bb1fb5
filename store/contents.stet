// A file's bytes, in whole blocks. The last block is filled out with zeros.

import ../problem { Problem }
import ./catalog { Id }
import ./disk { Disk, block_size }

// The bytes from `start` up to `end`, which have to be within the file's size.
pub fn read(edit disk: Disk, id: Id, start: Int, end: Int) -> List<u8> {
  var bytes = List<u8>()
  for block in catalog.blocks_of(edit disk, id, start / block_size, end.ceil_div(block_size)) {
    at = start + bytes.size
    within = at % block_size
    disk.load(block)
    bytes.extend(disk.read(block)[within..min(block_size, within + end - at)])
  }

  bytes
}

// Replaces bytes that are within the file's size.
pub fn overwrite(edit disk: Disk, id: Id, start: Int, bytes: [u8]) {
  end = start + bytes.size
  var done = 0
  for block in catalog.blocks_of(edit disk, id, start / block_size, end.ceil_div(block_size)) {
    within = (start + done) % block_size
    size = min(block_size - within, bytes.size - done)
    disk.write(block)[within..within + size].copy_from(bytes[done..done + size])
    done += size
  }
}

// Adds zeros at the end.
pub fn grow(edit disk: Disk, id: Id, size: Size, new_size: Size) {
  (had, needed) = (size.ceil_div(block_size), new_size.ceil_div(block_size))
  if needed - had > disk.free_blocks() { fail Problem.no_space }
  for position in had..needed {
    block = disk.allocate()
    catalog.add_block(edit disk, id, position, block)
  }
}

// Wipes the bytes from `new_size` on, and frees their blocks.
pub fn shrink(edit disk: Disk, id: Id, size: Size, new_size: Size) {
  kept = new_size.ceil_div(block_size)
  for offset, block in catalog.blocks_of(edit disk, id, kept, size.ceil_div(block_size)) {
    catalog.remove_block(edit disk, id, kept + offset)
    disk.free(block)
  }

  overwrite(edit disk, id, new_size, [u8(0); block_size][..kept * block_size - new_size])
}
