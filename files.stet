// Every change to a file's bytes or its record is made here.

import ./problem { Problem }
import ./rules/record { Alteration, Record, refusal }
import ./store/catalog { Id, Name, Node }
import ./store/contents
import ./store/disk { Disk }

// Rules are checked against the file and not its name, so they're the same through every hard link.
fn check(record: Record, alteration: Alteration) {
  if refusal(record.stage, alteration) is some(problem) { fail problem }
}

// Makes an empty draft.
pub fn create(edit disk: Disk, name: Name) -> Id {
  id = catalog.new_id(edit disk)
  catalog.add_name(edit disk, name, Node { id, kind: :file })
  catalog.save_record(edit disk, id, Record {})
  id
}

// With no offset, this writes at the end.
pub fn write(edit disk: Disk, id: Id, offset: Size?, bytes: [u8]) {
  var record = catalog.record_of(edit disk, id)
  at = offset else record.size
  check(record, if at == record.size { :write_at_end } else { :write_within })
  if bytes.is_empty() { return }
  end = Size.of(at + bytes.size) else fail Problem.no_space
  if end > record.size {
    contents.grow(edit disk, id, record.size, end)
    record.size = end
    catalog.save_record(edit disk, id, record)
  }

  contents.overwrite(edit disk, id, at, bytes)
}

pub fn resize(edit disk: Disk, id: Id, size: Size) {
  var record = catalog.record_of(edit disk, id)
  check(record, :resize)
  if size < record.size {
    contents.shrink(edit disk, id, record.size, size)
  } else {
    contents.grow(edit disk, id, record.size, size)
  }

  record.size = size
  catalog.save_record(edit disk, id, record)
}

// A draft goes with its last name. `is_replaced` says that another file is about to take the name.
pub fn remove_name(edit disk: Disk, name: Name, id: Id, is_replaced: Bool) {
  record = catalog.record_of(edit disk, id)
  is_spare = catalog.has_several_names(edit disk, id)
  if is_replaced { check(record, :rename_over) }
  check(record, if is_spare { :remove_spare_name } else { :remove_last_name })
  catalog.remove_name(edit disk, name, id)
  if is_spare { return }
  contents.shrink(edit disk, id, record.size, 0)
  catalog.remove_record(edit disk, id)
}

pub fn make_append_only(edit disk: Disk, id: Id) {
  record = catalog.record_of(edit disk, id)
  catalog.save_record(edit disk, id, Record { ..record, stage: :append_only })
}
