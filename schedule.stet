// Works out which retention period applies where.

import ./paths
import ./rules/retention { Period }
import ./store/catalog { Id }
import ./store/disk { Disk }

// A folder's own period, or else that of the nearest folder above it that has one.
pub fn period_in(edit disk: Disk, folder: Id) -> Period? {
  for above in paths.lineage(edit disk, folder) {
    if catalog.period_of(edit disk, above) is some(period) { return period }
  }

  none
}
