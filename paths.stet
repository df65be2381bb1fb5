// Follows paths down from the root. There are no symbolic links, and each path has one spelling.

import ./problem { Problem }
import ./store/catalog { Id, Name, Node, max_name_size, root }
import ./store/disk { Disk }

fn is_name(text: Str) -> Bool {
  1 <= text.size <= max_name_size and text != "." and text != ".." and not text.has(0)
}

fn parts_of(path: Str) -> List<Str> {
  rest = path.strip_prefix("/") else fail Problem.bad_path
  if rest.is_empty() { return [] }
  parts = rest.split('/').list()
  if not parts.all(part => is_name(part)) { fail Problem.bad_path }
  parts
}

// Refuses a path that's malformed. It needn't lead anywhere.
pub fn check(path: Str) { _ = parts_of(path) }

spec fn has_led_to(node: Node) -> Bool {
  last catalog.lookup returned some(node)
    or (catalog.lookup never called and node == Node { id: root, kind: :folder })
}

fn walk(edit disk: Disk, parts: [Str]) -> Node {
  // Each part is looked up in turn, in what the one before it led to.
  claim before catalog.lookup(_, folder, text) {
    parts.get(catalog.lookup.calls.size) == text and has_led_to(Node { id: folder, kind: :folder })
  }

  claim if succeeds {
    catalog.lookup.calls.size == parts.size and has_led_to(result)
  }

  claim if succeeds and result.kind is :file { catalog.lookup returned some(result) }

  var node = Node { id: root, kind: :folder }
  for done, part in parts {
    invariant catalog.lookup.calls.size == done and has_led_to(node)

    node = catalog.lookup(edit disk, as_folder(node), part) else fail Problem.missing
  }

  node
}

fn as_folder(node: Node) -> Id {
  if node.kind is not :folder { fail Problem.not_a_folder }
  node.id
}

pub fn as_file(node: Node) -> Id {
  if node.kind is not :file { fail Problem.not_a_file }
  node.id
}

pub fn find(edit disk: Disk, path: Str) -> Node { walk(edit disk, parts_of(path)) }

pub fn find_folder(edit disk: Disk, path: Str) -> Id { as_folder(find(edit disk, path)) }

pub fn find_file(edit disk: Disk, path: Str) -> Id { as_file(find(edit disk, path)) }

// Nothing has this name: it was looked up, and whatever had it then has since given it up.
pub spec fn is_vacant(name: Name) -> Bool {
  catalog.add_name(_, name) never called and any catalog.lookup(_, folder, text) returned found {
    folder == name.folder
      and text == name.text
      and if found is some(node) { catalog.remove_name(_, name, node.id) returned _ }
  }
}

// The catalog gave this as one of the names of the file or the folder.
pub spec fn is_name_of(name: Name, id: Id) -> Bool {
  (any catalog.lookup(_, folder, text) returned found {
    folder == name.folder and text == name.text and found?.id == id
  }) or any catalog.names_of(_, named) returned names { named == id and names.has(name) }
}

// A folder has to give up its old name first, since the search for holds follows only one. Inside
// itself, it would put its records out of reach.
pub spec fn may_take(node: Node, name: Name) -> Bool {
  catalog.new_id returned node.id
    or (catalog.lookup returned some(node)
      and if node.kind is :folder {
        catalog.remove_name(_, _, node.id) returned _ and any lineage(_, folder) returned above {
          folder == name.folder and not above.has(node.id)
        }
      })
}

// Returns the name that a path ends in, and what has that name now. Its folder has to exist.
pub fn locate(edit disk: Disk, path: Str) -> (Name, Node?) {
  parts = parts_of(path)
  text = parts.last() else fail Problem.is_root
  folder = as_folder(walk(edit disk, parts[..parts.size - 1]))
  (Name { folder, text }, catalog.lookup(edit disk, folder, text))
}

pub fn locate_unused(edit disk: Disk, path: Str) -> Name {
  (name, node) = locate(edit disk, path)
  if node is not none { fail Problem.exists }
  name
}

pub fn locate_used(edit disk: Disk, path: Str) -> (Name, Node) {
  (name, node) = locate(edit disk, path)
  (name, node else fail Problem.missing)
}

// The root is the only folder with no name.
pub fn folder_name(edit disk: Disk, folder: Id) -> Name? {
  if folder == root { return none }
  catalog.names_of(edit disk, folder).first() else fail Problem.damaged
}

// The catalog gave the folder a name in `parent`.
spec fn is_inside(folder: Id, parent: Id) -> Bool {
  any catalog.names_of(_, id) returned names { id == folder and names.first()?.folder == parent }
}

// The names of a folder and of those above it, from the nearest up.
fn trail(edit disk: Disk, folder: Id) -> List<Name> {
  claim if succeeds {
    (result.last()?.folder else folder) == root and every i, name in result {
      is_inside(if i == 0 { folder } else { result[i - 1].folder }, name.folder)
    }
  }

  var names = List<Name>(), current = folder, landmark = folder
  while folder_name(edit disk, current) is some(name) {
    invariant current == (names.last()?.folder else folder)

    current = name.folder
    names.push(name)

    // A forged image can put a folder inside itself. This is Brent's way to find such a loop.
    if current == landmark { fail Problem.damaged }
    if names.size.is_power_of_two() { landmark = current }
  }

  names
}

// A folder and those above it, from the nearest up to the root.
pub fn lineage(edit disk: Disk, folder: Id) -> List<Id> {
  // It leaves out no folder on the way, however deep the first one is.
  claim if succeeds {
    result.first() == folder
      and result.last() == root
      and every i in 1..result.size { is_inside(result[i - 1], result[i]) }
  }

  var folders: List<Id> = [folder]
  for name in trail(edit disk, folder) { folders.push(name.folder) }
  folders
}

pub fn path_of(edit disk: Disk, name: Name) -> Text {
  var path = ""
  for above in reverse trail(edit disk, name.folder) { path.add("/{above.text}") }
  path + "/{name.text}"
}

// The path of each name of a file or a folder, in order.
pub fn paths_of(edit disk: Disk, id: Id) -> List<Text> {
  if id == root { return ["/"] }
  catalog.names_of(edit disk, id).map(name => path_of(edit disk, name)).sorted()
}
