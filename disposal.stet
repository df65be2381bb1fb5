// Finds the files that are due for disposal, from the expiry index.

import time { Date }
import ./holds
import ./paths
import ./rules/record { has_passed }
import ./store/catalog { Expiry, Id }
import ./store/disk { Disk }

// A file that's offered for disposal.
pub data Due { id: Id, paths: List<Text>, retained_until: Date }

// The rows that are taken from the index at a time.
const batch_size = 256

// The index is in the order of the dates, so the search ends at the first that hasn't passed.
pub fn list(edit disk: Disk, today: Date, limit: Size?, after: Expiry?) -> List<Due> {
  claim if succeeds {
    every due in result {
      today > due.retained_until and holds.covering(_, due.id) returned []
    }
  }

  // It never looks into a folder, or at a file's record or bytes.
  claim never uses catalog.children
  claim never uses catalog.find_record
  claim never uses catalog.blocks_of

  var found = List<Due>(), last = after
  loop {
    batch = catalog.expiries_after(edit disk, last, batch_size)
    for expiry in batch {
      if found.size == limit or not has_passed(expiry.date, today) { return found }
      if not holds.covering(edit disk, expiry.id).is_empty() { continue }
      names = paths.paths_of(edit disk, expiry.id)
      found.push(Due { id: expiry.id, paths: names, retained_until: expiry.date })
    }

    last = batch.last() else return found
  }
}
