// Every change to a file's bytes or its record is made here.

import time { Date }
import ./holds
import ./problem { Problem }
import ./rules/record { Alteration, Record, has_passed, refusal }
import ./rules/retention { Period, term_of }
import ./schedule
import ./store/catalog { Id, Name, Node }
import ./store/contents
import ./store/disk { Disk }

// Rules are checked against the file and not its name, so they're the same through every hard link.
fn check(record: Record, alteration: Alteration) {
  if refusal(record.stage, alteration) is some(problem) { fail problem }
}

// The draft gets its bytes before its name, since a hold on its folder freezes it from then on.
pub fn create(edit disk: Disk, name: Name, bytes: [u8]) {
  id = catalog.add_record(edit disk)
  write(edit disk, id, 0, bytes)
  catalog.add_name(edit disk, name, Node { id, kind: :file })
}

// With no offset, this writes at the end.
pub fn write(edit disk: Disk, id: Id, offset: Size?, bytes: [u8]) {
  record = catalog.record_of(edit disk, id)
  at = offset else record.size
  check(record, if at == record.size { :write_at_end } else { :write_within })
  holds.check_not_held(edit disk, id)
  if bytes.is_empty() { return }
  end = Size.of(at + bytes.size) else fail Problem.no_space
  if end > record.size {
    contents.grow(edit disk, id, record.size, end)
    catalog.replace_record(edit disk, id, record, Record { ..record, size: end })
  }

  contents.overwrite(edit disk, id, at, bytes)
}

pub fn resize(edit disk: Disk, id: Id, size: Size) {
  record = catalog.record_of(edit disk, id)
  check(record, :resize)
  holds.check_not_held(edit disk, id)
  if size < record.size {
    contents.shrink(edit disk, id, record.size, size)
  } else {
    contents.grow(edit disk, id, record.size, size)
  }

  catalog.replace_record(edit disk, id, record, Record { ..record, size })
}

// A draft goes with its last name. `is_replaced` says that another file is about to take the name.
pub fn remove_name(edit disk: Disk, name: Name, id: Id, is_replaced: Bool) {
  record = catalog.record_of(edit disk, id)
  is_spare = catalog.has_several_names(edit disk, id)
  if is_replaced { check(record, :rename_over) }
  check(record, if is_spare { :remove_spare_name } else { :remove_last_name })
  holds.check_not_held(edit disk, id)
  catalog.remove_name(edit disk, name, id)
  if not is_spare { destroy(edit disk, id, record) }
}

// Removes all the names of a file that's due, and wipes its bytes.
pub fn dispose(edit disk: Disk, id: Id) {
  record = catalog.find_record(edit disk, id) else fail Problem.missing
  date = record.seal?.until else fail Problem.not_sealed
  if not has_passed(date, catalog.today(edit disk)) { fail Problem.not_due }
  holds.check_not_held(edit disk, id)
  for name in catalog.names_of(edit disk, id) { catalog.remove_name(edit disk, name, id) }
  destroy(edit disk, id, record)
}

fn destroy(edit disk: Disk, id: Id, record: Record) {
  contents.shrink(edit disk, id, record.size, 0)
  catalog.remove_record(edit disk, id, record)
}

pub fn make_append_only(edit disk: Disk, id: Id) {
  record = catalog.record_of(edit disk, id)
  catalog.replace_record(edit disk, id, record, filed(edit disk, id, record))
}

pub fn seal(edit disk: Disk, id: Id) -> Date {
  record = catalog.record_of(edit disk, id)
  today = catalog.today(edit disk)
  sealed = filed(edit disk, id, record).sealed(today)
  catalog.replace_record(edit disk, id, record, sealed)
  sealed.seal?.until else panic("a sealed record has a date")
}

// The record once it's append-only, and so bound by the periods of all its names.
fn filed(edit disk: Disk, id: Id, record: Record) -> Record {
  append_only = record.made_append_only()
  term = schedule.term_for(edit disk, id) else return append_only
  append_only.inheriting(term)
}

pub fn retain_until(edit disk: Disk, id: Id, date: Date) {
  record = catalog.record_of(edit disk, id)
  catalog.replace_record(edit disk, id, record, record.retained_until(date))
}

// Binds a file, or the files below a folder, by a period that has just come to apply to them.
pub fn pass_down(edit disk: Disk, node: Node, period: Period?) {
  term = term_of(period else return)
  for id in schedule.heirs_of(edit disk, node) {
    record = catalog.record_of(edit disk, id)
    bound = record.inheriting(term)
    if bound != record { catalog.replace_record(edit disk, id, record, bound) }
  }
}
