// Works out which retention period applies where.

import ./paths
import ./rules/retention { Period, Term, term_of }
import ./store/catalog { Id }
import ./store/disk { Disk }

// A folder's own period, or else that of the nearest folder above it that has one.
pub fn period_in(edit disk: Disk, folder: Id) -> Period? {
  for above in paths.lineage(edit disk, folder) {
    if catalog.period_of(edit disk, above) is some(period) { return period }
  }

  none
}

// The periods that apply to all of a file's names.
pub fn term_for(edit disk: Disk, file: Id) -> Term? {
  var term: Term? = none
  for name in catalog.names_of(edit disk, file) {
    inherited = term_of(period_in(edit disk, name.folder) else continue)
    term = inherited.with(term else inherited)
  }

  term
}
