// Finds the files that are due for disposal, from the expiry index.

import time { Date }
import ./holds
import ./paths
import ./rules/record { has_passed }
import ./store/catalog { Expiry, Id }
import ./store/disk { Disk }

// A file that's offered for disposal.
pub data Due { id: Id, paths: List<Text>, retained_until: Date }

// The rows that are taken from the index at a time.
const batch_size = 256

// The index has this row, as far as its answers show: each batch was in order, and had the row
// unless it began after it or filled up before it.
spec fn is_indexed(row: Expiry) -> Bool {
  every catalog.expiries_after(_, last, size) returned batch {
    is_in_order(batch)
      and if row.is_after(last) {
        batch.has(row) or (batch.size == size and row.is_after(batch.last()))
      }
  }
}

spec fn is_in_order(rows: [Expiry]) -> Bool {
  every j in 0..rows.size {
    every i in 0..j { rows[j].is_after(rows[i]) }
  }
}

spec fn was_in_a_batch(row: Expiry) -> Bool {
  any catalog.expiries_after returned batch { batch.has(row) }
}

spec fn was_found_held(id: Id) -> Bool {
  any holds.covering(_, file) returned found { file == id and not found.is_empty() }
}

pub spec fn row_of(due: Due) -> Expiry { Expiry { date: due.retained_until, id: due.id } }

// The file is on the page, or a hold keeps it off.
spec fn is_settled(page: [Due], row: Expiry) -> Bool {
  was_found_held(row.id) or any due in page { row_of(due) == row }
}

spec fn ends_before(page: [Due], row: Expiry) -> Bool {
  if page.last() is some(due) { row.is_after(row_of(due)) }
}

// The index is in the order of the dates, so the search ends at the first that hasn't passed.
pub fn list(edit disk: Disk, today: Date, limit: Size?, after: Expiry?) -> List<Due> {
  claim if succeeds {
    every due in result {
      today > due.retained_until and holds.covering(_, due.id) returned []
    }
  }

  // The dates are the index's own, and a page keeps to its limit.
  claim if succeeds {
    every due in result { was_in_a_batch(row_of(due)) }
  }

  claim if succeeds and limit is some(most) { result.size <= most }

  // Every file that's due is offered, unless it belongs on an earlier page or a later one.
  claim if succeeds {
    every row: Expiry {
      if is_indexed(row) and today > row.date and row.is_after(after) {
        is_settled(result, row) or (result.size == limit and ends_before(result, row))
      }
    }
  }

  // It never looks into a folder, or at a file's record or bytes.
  claim never uses catalog.children
  claim never uses catalog.find_record
  claim never uses catalog.blocks_of

  // It reads only the expiry index, and what's needed for the holds and paths of the files there.
  claim never uses Disk.check except [catalog.expiries_after, holds.covering, paths.paths_of]

  var found = List<Due>(), last = after
  loop {
    invariant every row: Expiry {
      if is_indexed(row) and row.is_after(after) {
        is_settled(found, row) or (row.is_after(last) and ends_before(found, row))
      }
    }

    batch = catalog.expiries_after(edit disk, last, batch_size)
    for done, expiry in batch {
      invariant every row: Expiry {
        if is_indexed(row) and row.is_after(after) {
          is_settled(found, row)
            or (row.is_after(last)
              and row.is_after(batch[..done].last())
              and ends_before(found, row))
        }
      }

      if found.size == limit or not has_passed(expiry.date, today) { return found }
      if not holds.covering(edit disk, expiry.id).is_empty() { continue }
      names = paths.paths_of(edit disk, expiry.id)
      found.push(Due { id: expiry.id, paths: names, retained_until: expiry.date })
    }

    last = batch.last() else return found
  }
}
