// Every change to a file's bytes or its record is made here.

import time { Date }
import ./problem { Problem }
import ./rules/record { Alteration, Record, refusal }
import ./rules/retention { Period, term_of }
import ./schedule
import ./store/catalog { Id, Name, Node }
import ./store/contents
import ./store/disk { Disk }

// Rules are checked against the file and not its name, so they're the same through every hard link.
fn check(record: Record, alteration: Alteration) {
  if refusal(record.stage, alteration) is some(problem) { fail problem }
}

// Makes an empty draft.
pub fn create(edit disk: Disk, name: Name) -> Id {
  id = catalog.new_id(edit disk)
  catalog.add_name(edit disk, name, Node { id, kind: :file })
  catalog.save_record(edit disk, id, Record {})
  id
}

// With no offset, this writes at the end.
pub fn write(edit disk: Disk, id: Id, offset: Size?, bytes: [u8]) {
  var record = catalog.record_of(edit disk, id)
  at = offset else record.size
  check(record, if at == record.size { :write_at_end } else { :write_within })
  if bytes.is_empty() { return }
  end = Size.of(at + bytes.size) else fail Problem.no_space
  if end > record.size {
    contents.grow(edit disk, id, record.size, end)
    record.size = end
    catalog.save_record(edit disk, id, record)
  }

  contents.overwrite(edit disk, id, at, bytes)
}

pub fn resize(edit disk: Disk, id: Id, size: Size) {
  var record = catalog.record_of(edit disk, id)
  check(record, :resize)
  if size < record.size {
    contents.shrink(edit disk, id, record.size, size)
  } else {
    contents.grow(edit disk, id, record.size, size)
  }

  record.size = size
  catalog.save_record(edit disk, id, record)
}

// A draft goes with its last name. `is_replaced` says that another file is about to take the name.
pub fn remove_name(edit disk: Disk, name: Name, id: Id, is_replaced: Bool) {
  record = catalog.record_of(edit disk, id)
  is_spare = catalog.has_several_names(edit disk, id)
  if is_replaced { check(record, :rename_over) }
  check(record, if is_spare { :remove_spare_name } else { :remove_last_name })
  catalog.remove_name(edit disk, name, id)
  if is_spare { return }
  contents.shrink(edit disk, id, record.size, 0)
  catalog.remove_record(edit disk, id)
}

pub fn make_append_only(edit disk: Disk, id: Id) {
  record = catalog.record_of(edit disk, id)
  catalog.save_record(edit disk, id, filed(edit disk, id, record))
}

pub fn seal(edit disk: Disk, id: Id) -> Date {
  record = catalog.record_of(edit disk, id)
  today = catalog.today(edit disk)
  sealed = filed(edit disk, id, record).sealed(today)
  catalog.save_record(edit disk, id, sealed)
  sealed.seal?.until else panic("a sealed record has a date")
}

// The record once it's append-only, and so bound by the periods of all its names.
fn filed(edit disk: Disk, id: Id, record: Record) -> Record {
  append_only = record.made_append_only()
  term = schedule.term_for(edit disk, id) else return append_only
  append_only.inheriting(term)
}

pub fn retain_until(edit disk: Disk, id: Id, date: Date) {
  record = catalog.record_of(edit disk, id)
  catalog.save_record(edit disk, id, record.retained_until(date))
}

// Binds a file, or the files below a folder, by a period that has just come to apply to them.
pub fn pass_down(edit disk: Disk, node: Node, period: Period?) {
  term = term_of(period else return)
  for id in schedule.heirs_of(edit disk, node) {
    record = catalog.record_of(edit disk, id)
    bound = record.inheriting(term)
    if bound != record { catalog.save_record(edit disk, id, bound) }
  }
}
