// Works out which retention period applies where.

import ./paths
import ./problem { Problem }
import ./rules/retention { Period, Term, term_of }
import ./store/catalog { Id, Name, Node }
import ./store/disk { Disk }

// A folder's own period, or else that of the nearest folder above it that has one.
pub fn period_in(edit disk: Disk, folder: Id) -> Period? {
  for above in paths.lineage(edit disk, folder) {
    if catalog.period_of(edit disk, above) is some(period) { return period }
  }

  none
}

// The period that applies to a file or a folder under this name.
pub fn period_at(edit disk: Disk, name: Name, node: Node) -> Period? {
  catalog.period_of(edit disk, node.id) else period_in(edit disk, name.folder)
}

// The periods that apply to all of a file's names.
pub fn term_for(edit disk: Disk, file: Id) -> Term? {
  var term: Term? = none
  for name in catalog.names_of(edit disk, file) {
    inherited = term_of(period_in(edit disk, name.folder) else continue)
    term = inherited.with(term else inherited)
  }

  term
}

// The files that take their period from a node: itself if it's a file, and otherwise those below it
// that have no nearer folder with a period.
pub fn heirs_of(edit disk: Disk, node: Node) -> List<Id> {
  if node.kind is :file { return [node.id] }
  var heirs = List<Id>(), waiting: List<Id> = [node.id], seen = Set<Id>()
  while waiting.pop() is some(folder) {
    // A folder has one name, except in a forged image.
    if seen.has(folder) { fail Problem.damaged }
    seen.add(folder)
    for (_, child) in catalog.children(edit disk, folder) {
      match child.kind {
        :file => heirs.push(child.id)
        :folder => if catalog.period_of(edit disk, child.id) is none { waiting.push(child.id) }
      }
    }
  }

  heirs
}
