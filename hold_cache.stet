// Remembers which files are under no hold, so that a run of removals of one file's spare names
// makes only one search above all of its names.
//
// A call that fails puts the disk back, and needn't put this back. A file is only added by a search
// that comes before the call's first write, so the answer is true of the disk that's put back. And
// a file that's forgotten for nothing just costs another search. Volume's claims hold each of its
// methods to that order, and to forgetting a file before it could come under a hold.

import ./holds
import ./store/catalog { Id, Node }
import ./store/disk { Disk }

pub type HoldCache { pub readonly unheld: Set<Id> }

pub fn HoldCache.new() -> HoldCache { HoldCache { unheld: Set() } }

// Like `holds.check_not_held`, but a file that has passed isn't searched again until it's
// forgotten.
pub fn HoldCache.check_not_held(edit self, edit disk: Disk, id: Id) {
  claim if succeeds { (old @unheld).has(id) or holds.found_none_on(id) }

  // Only a search that found no hold adds to what's known.
  claim every file in @unheld {
    (old @unheld).has(file) or holds.covering(_, file) returned []
  }

  if @unheld.has(id) { return }
  holds.check_not_held(edit disk, id)
  @unheld.add(id)
}

// Drops each file that could come under a hold when the node is given one, or a new name.
pub fn HoldCache.forget(edit self, node: Node) {
  claim every id in @unheld {
    (old @unheld).has(id) and node.kind is :file and id != node.id
  }

  match node.kind {
    :file => _ = @unheld.swap_remove(node.id)
    :folder => @unheld = Set()
  }
}

// The file itself was forgotten, or a folder was, which could be above it.
pub spec fn was_forgotten(file: Id) -> Bool {
  any HoldCache.forget(_, node) returned _ { node.kind is :folder or node.id == file }
}

// It knows what it did when the call began, and nothing has been given a hold or a name since.
pub spec fn is_as_it_began(cache: HoldCache, at_first: HoldCache) -> Bool {
  cache.unheld == at_first.unheld and catalog.pin never called and catalog.add_name never called
}
