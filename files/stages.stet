// What a file's stage allows. Every change to a file's bytes or its record, and every removal, is
// checked and made by one of the other modules in this folder.
//
// Their claims are about what was last read from the disk for the same file.

import ../rules/record { Alteration, Record, refusal }
import ../store/catalog { Id }
import ../store/disk { Disk }

// Rules are checked against the file and not its name, so they're the same through every hard link.
internal fn check_stage_allows(record: Record, alteration: Alteration) {
  if refusal(record.stage, alteration) is some(problem) { fail problem }
}

pub fn is_sealed(edit disk: Disk, id: Id) -> Bool {
  claim if succeeds {
    last catalog.find_record(_, id) returned some(record) and result == (record.seal is not none)
  }

  catalog.record_of(edit disk, id).stage is :sealed
}

internal spec fn is_draft(id: Id) -> Bool {
  last catalog.find_record(_, id) returned some(record) and record.stage is :draft
}

internal spec fn only_advances(id: Id, was: Record, now: Record) -> Bool {
  last catalog.find_record(_, id) returned some(stored) and stored == was and was.may_become(now)
}

// Anything may become of a draft, so without this a call could seal one with dates of its own.
internal spec fn advances_in_stage(id: Id, was: Record, now: Record) -> Bool {
  only_advances(id, was, now) and now.stage == was.stage
}
