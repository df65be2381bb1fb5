// Works out which retention period applies where.

import ./paths
import ./problem { Problem }
import ./rules/retention { Period, Term, term_of }
import ./store/catalog { Id, Name, Node }
import ./store/disk { Disk }

spec fn was_given(folder: Id, period: Period?) -> Bool {
  any catalog.period_of(_, asked) returned own { asked == folder and own == period }
}

// `period` is the first that any of these folders was found to have.
spec fn is_nearest(period: Period?, folders: [Id]) -> Bool {
  if period is none {
    every folder in folders { was_given(folder, none) }
  } else {
    any height, folder in folders {
      was_given(folder, period) and every lower in folders[..height] { was_given(lower, none) }
    }
  }
}

// A folder's own period, or else that of the nearest folder above it that has one.
pub fn period_in(edit disk: Disk, folder: Id) -> Period? {
  claim if succeeds {
    any paths.lineage(_, lowest) returned folders {
      lowest == folder and is_nearest(result, folders)
    }
  }

  folders = paths.lineage(edit disk, folder)
  for height, above in folders {
    invariant every lower in folders[..height] { was_given(lower, none) }

    if catalog.period_of(edit disk, above) is some(period) { return period }
  }

  none
}

// The period that applies to a file or a folder under this name.
pub fn period_at(edit disk: Disk, name: Name, node: Node) -> Period? {
  claim if succeeds {
    (result is not none and was_given(node.id, result))
      or (was_given(node.id, none)
        and last period_in(_, name.folder) returned inherited
        and result == inherited)
  }

  catalog.period_of(edit disk, node.id) else period_in(edit disk, name.folder)
}

// The folder's period was worked out, and the term is at least as long.
spec fn meets_period_in(term: Term?, folder: Id) -> Bool {
  any period_in(_, asked) returned applying {
    asked == folder
      and if applying is some(period) { term is some(own) and own.covers(term_of(period)) }
  }
}

// The periods that apply to all of a file's names.
pub fn term_for(edit disk: Disk, file: Id) -> Term? {
  claim if succeeds {
    any catalog.names_of(_, named) returned names {
      named == file and every name in names { meets_period_in(result, name.folder) }
    }
  }

  var term: Term? = none
  names = catalog.names_of(edit disk, file)
  for done, name in names {
    invariant every earlier in names[..done] { meets_period_in(term, earlier.folder) }

    inherited = term_of(period_in(edit disk, name.folder) else continue)
    term = inherited.with(term else inherited)
  }

  term
}

// The folder was listed. Each file in it is an heir, and each folder has its own period or is among
// `reached`.
spec fn was_searched(folder: Id, heirs: [Id], reached: Set<Id>, waiting: [Id]) -> Bool {
  any catalog.children(_, listed) returned entries {
    listed == folder and every entry in entries { is_placed(entry.1, heirs, reached, waiting) }
  }
}

spec fn is_placed(node: Node, heirs: [Id], reached: Set<Id>, waiting: [Id]) -> Bool {
  match node.kind {
    :file => heirs.has(node.id)
    :folder =>
      reached.has(node.id) or waiting.has(node.id) or catalog.period_of(_, node.id) returned some(_)
  }
}

// The files that take their period from a node: itself if it's a file, and otherwise those below it
// that have no nearer folder with a period.
pub fn heirs_of(edit disk: Disk, node: Node) -> List<Id> {
  claim if succeeds and node.kind is :file { result == [node.id] }
  claim if succeeds and node.kind is :folder {
    any reached: Set<Id> {
      reached.has(node.id) and every folder in reached { was_searched(folder, result, reached, []) }
    }
  }

  if node.kind is :file { return [node.id] }
  var heirs = List<Id>(), waiting: List<Id> = [node.id], seen = Set<Id>()
  while waiting.pop() is some(folder) {
    invariant seen.has(node.id) or waiting.has(node.id)
    invariant every done in seen { was_searched(done, heirs, seen, waiting) }

    // A folder has one name, except in a forged image.
    if seen.has(folder) { fail Problem.damaged }
    seen.add(folder)
    entries = catalog.children(edit disk, folder)
    for at, (_, child) in entries {
      invariant seen.has(node.id) or waiting.has(node.id)
      invariant every done in seen { done == folder or was_searched(done, heirs, seen, waiting) }
      invariant every entry in entries[..at] { is_placed(entry.1, heirs, seen, waiting) }

      match child.kind {
        :file => heirs.push(child.id)
        :folder => if catalog.period_of(edit disk, child.id) is none { waiting.push(child.id) }
      }
    }
  }

  heirs
}
