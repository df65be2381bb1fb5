// Named holds. A hold is pinned to files and folders, and covers those and all that's below them.

import ./paths
import ./problem { Problem }
import ./store/catalog { Id, Name, Node }
import ./store/disk { Disk }
import ./store/register

// A hold, and the files and folders that it's pinned to.
pub data Hold { name: Text, paths: List<Text> }

pub fn place(edit disk: Disk, hold: Str, node: Node, path: Str) {
  claim if succeeds { catalog.pin(_, hold, node.id) returned _ }

  // There's one entry if the pin is new, and otherwise none.
  claim before catalog.is_pinned { catalog.pin never called }
  claim if succeeds {
    last catalog.is_pinned(_, hold, node.id) returned was_pinned
      and if was_pinned {
        register.add never called
      } else {
        register.has_only(:held(hold, path, if node.kind is :file { node.id } else { none }))
      }
  }

  if not 1 <= hold.size <= catalog.max_name_size or hold.has(0) { fail Problem.bad_hold_name }
  is_new = not catalog.is_pinned(edit disk, hold, node.id)
  catalog.pin(edit disk, hold, node.id)
  if is_new { register.add(edit disk, :held(hold, path, node.file_id())) }
}

pub fn release(edit disk: Disk, hold: Str, take note: Text?) {
  // No pin is left to keep a file from being offered.
  claim if succeeds {
    last catalog.pinned_by(_, hold) returned ids
      and every id in ids { catalog.unpin(_, hold, id) returned _ }
  }

  claim if succeeds { register.has_only(:released(hold, old note)) }

  pinned = catalog.pinned_by(edit disk, hold)
  if pinned.is_empty() { fail Problem.no_such_hold }
  for id in pinned { catalog.unpin(edit disk, hold, id) }
  register.add(edit disk, :released(hold, note))
}

pub fn lift(edit disk: Disk, hold: Str, node: Node, path: Str, take note: Text?) {
  if not catalog.is_pinned(edit disk, hold, node.id) { fail Problem.no_such_hold }
  catalog.unpin(edit disk, hold, node.id)
  register.add(edit disk, :lifted(hold, path, node.file_id(), note))
}

pub fn list(edit disk: Disk) -> List<Hold> {
  var names = catalog.hold_of_each_pin(edit disk)
  names.dedup()
  names.map(name => {
    pinned = catalog.pinned_by(edit disk, name)
    Hold { name, paths: pinned.flat_map(id => paths.paths_of(edit disk, id)).sorted() }
  })
}

// The holds on this file or folder were looked up, and each is among `holds`.
spec fn includes_holds_on(holds: [Text], id: Id) -> Bool {
  any catalog.pins_on(_, pinned) returned found {
    pinned == id and every hold in found { holds.has(hold) }
  }
}

// The same, of a folder and each one above it.
spec fn includes_holds_over(holds: [Text], folder: Id) -> Bool {
  any paths.lineage(_, lowest) returned folders {
    lowest == folder and every above in folders { includes_holds_on(holds, above) }
  }
}

spec fn were_all_found(holds: [Text]) -> Bool {
  every hold in holds {
    any catalog.pins_on returned found { found.has(hold) }
  }
}

// The holds on a file or a folder, or on any folder above any of its names, in order.
pub fn covering(edit disk: Disk, id: Id) -> List<Text> {
  // No hold is missed, whichever name it's over and however far above.
  claim if succeeds and catalog.has_pins never returned false {
    includes_holds_on(result, id) and any catalog.names_of(_, named) returned names {
      named == id and every name in names { includes_holds_over(result, name.folder) }
    }
  }

  // Nor is one made up, or taken from elsewhere, which would keep a file from being offered.
  claim if succeeds { were_all_found(result) }
  claim before catalog.pins_on(_, pinned) {
    pinned == id or (last paths.lineage returned folders and folders.has(pinned))
  }

  claim before paths.lineage(_, folder) {
    any catalog.names_of(_, named) returned names {
      named == id and names.any(name => name.folder == folder)
    }
  }

  if not catalog.has_pins(edit disk) { return [] }
  var holds = catalog.pins_on(edit disk, id)
  names = catalog.names_of(edit disk, id)
  for done, name in names {
    invariant includes_holds_on(holds, id) and were_all_found(holds)
    invariant every earlier in names[..done] { includes_holds_over(holds, earlier.folder) }

    folders = paths.lineage(edit disk, name.folder)
    for height, folder in folders {
      invariant every lower in folders[..height] { includes_holds_on(holds, lower) }

      holds.append(catalog.pins_on(edit disk, folder))
    }
  }

  holds.sort()
  holds.dedup()
  holds
}

pub fn check_not_held(edit disk: Disk, id: Id) {
  if not covering(edit disk, id).is_empty() { fail Problem.held }
}

// This call's last search for the holds on a file or a folder found none.
pub spec fn found_none_on(id: Id) -> Bool {
  last covering(_, id) returned found and found.is_empty()
}

// Whatever has lost one name and gained another has taken along the holds of the folders it left.
pub spec fn have_followed_moves() -> Bool {
  catalog.has_pins returned false or not any catalog.remove_name(_, name, id) returned _ {
    any catalog.add_name(_, new_name, node) returned _ {
      node.id == id and new_name != name and not has_taken_holds(id, name.folder, new_name.folder)
    }
  }
}

spec fn has_taken_holds(id: Id, source: Id, target: Id) -> Bool {
  any paths.lineage(_, lowest) returned folders {
    lowest == source
      and every folder in folders { is_within(target, folder) or has_holds_of(id, folder) }
  }
}

spec fn is_within(folder: Id, top: Id) -> Bool {
  any paths.lineage(_, lowest) returned folders { lowest == folder and folders.has(top) }
}

// The holds on the folder were looked up, and each has been pinned to `id`.
spec fn has_holds_of(id: Id, folder: Id) -> Bool {
  any catalog.pins_on(_, pinned) returned holds {
    pinned == folder and every hold in holds { catalog.pin(_, hold, id) returned _ }
  }
}

// `target` is in this folder too, or else the folder's holds were looked up, and are among `holds`.
spec fn is_kept_or_listed(folder: Id, target: Id, holds: [Text]) -> Bool {
  is_within(target, folder) or includes_holds_on(holds, folder)
}

// The holds on the folders that a name leaves by moving from `source` to `target`, in order.
fn left_behind(edit disk: Disk, source: Id, target: Id) -> List<Text> {
  claim if succeeds and catalog.has_pins never returned false {
    any paths.lineage(_, lowest) returned folders {
      lowest == source and every folder in folders { is_kept_or_listed(folder, target, result) }
    }
  }

  if not catalog.has_pins(edit disk) { return [] }
  kept = Set.of(paths.lineage(edit disk, target))
  folders = paths.lineage(edit disk, source)
  var holds = List<Text>()
  for height, folder in folders {
    invariant every lower in folders[..height] { is_kept_or_listed(lower, target, holds) }

    if not kept.has(folder) { holds.append(catalog.pins_on(edit disk, folder)) }
  }

  holds.sorted()
}

// Changes a name, and pins to the file or folder each hold that the name leaves behind. That the
// hold covers its new place or another of its names isn't enough, since it could be lifted from
// there alone.
pub fn move_keeping_holds(edit disk: Disk, node: Node, name: Name, new_name: Name) {
  // What loses its name gets the new one, so a move can't be a way to remove a record.
  claim before catalog.remove_name(_, lost, id) { lost == name and id == node.id }
  claim before catalog.add_name(_, gained, named) { gained == new_name and named == node }
  claim if succeeds { catalog.add_name(_, new_name, node) returned _ }

  // The holds follow it, and nothing else.
  claim before catalog.pin(_, _, id) { id == node.id }
  claim if succeeds and catalog.has_pins never returned false {
    has_taken_holds(node.id, name.folder, new_name.folder)
  }

  following = left_behind(edit disk, name.folder, new_name.folder)
  catalog.remove_name(edit disk, name, node.id)
  catalog.add_name(edit disk, new_name, node)
  for done, hold in following {
    invariant every earlier in following[..done] { catalog.pin(_, earlier, node.id) returned _ }

    catalog.pin(edit disk, hold, node.id)
  }
}
