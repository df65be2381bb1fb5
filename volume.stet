// A simulated file system that seals records against change, enforces retention dates and holds,
// and finds what is due for disposal through an index on its disk.
//
// Every call is all or nothing: one that fails has changed nothing.

pub module

import ./paths
import ./problem
import ./store/catalog { Node }
import ./store/disk { Disk }

pub type Problem = problem.Problem
pub type Capacity = disk.Capacity
pub type Kind = catalog.Kind

pub const block_size = disk.block_size

// One name in a folder.
pub data Entry { name: Text, kind: Kind }

// Calls that only read also take `edit self`, because the disk keeps track of what's been read.
pub unique type Volume { disk: Disk }

// Makes an empty volume of that many blocks. A block takes no memory until it's used.
pub fn Volume.new(blocks: Capacity) -> Volume { Volume { disk: catalog.format(blocks) } }

pub fn Volume.free_blocks(self) -> Int { @disk.free_blocks() }

// How many times a block has been read, which shows what a call costs.
pub fn Volume.blocks_read(self) -> Int { @disk.reads }

// Makes a folder inside one that exists.
pub fn Volume.make_folder(edit self, path: Str) fails Problem {
  @disk.change((edit disk) => {
    name = paths.locate_unused(edit disk, path)
    id = catalog.new_id(edit disk)
    catalog.add_name(edit disk, name, Node { id, kind: :folder })
  })
}

// Returns what's in a folder, in the order of the names' bytes.
pub fn Volume.list(edit self, path: Str) -> List<Entry> fails Problem {
  folder = paths.find_folder(edit @disk, path)
  catalog.children(edit @disk, folder).map(((name, node)) => Entry { name, kind: node.kind })
}

// Removes an empty folder.
pub fn Volume.remove(edit self, path: Str) fails Problem {
  @disk.change((edit disk) => {
    (name, node) = paths.locate_used(edit disk, path)
    if catalog.has_children(edit disk, node.id) { fail Problem.not_empty }
    catalog.remove_name(edit disk, name, node.id)
  })
}
