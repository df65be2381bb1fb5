// Makes files, and changes their bytes.

import ../holds
import ../problem { Problem }
import ../rules/record { Record }
import ../store/catalog { Id, Name, Node }
import ../store/contents
import ../store/disk { Disk }
import ./stages { advances_in_stage, check_stage_allows, is_draft }

// The draft gets its bytes before its name, since a hold on its folder freezes it from then on.
pub fn create(edit disk: Disk, name: Name, bytes: [u8]) {
  id = catalog.add_record(edit disk)
  write(edit disk, id, 0, bytes)
  catalog.add_name(edit disk, name, Node { id, kind: :file })
}

// The bytes from this offset on are no part of a record.
spec fn is_open_from(id: Id, at: Int) -> Bool {
  last catalog.find_record(_, id) returned some(record)
    and (record.stage is :draft or (record.stage is :append_only and at >= record.size))
}

pub spec fn ends_at(id: Id, at: Int) -> Bool {
  last catalog.find_record(_, id) returned some(record) and at == record.size
}

// With no offset, this writes at the end.
pub fn write(edit disk: Disk, id: Id, offset: Size?, bytes: [u8]) {
  claim before contents.overwrite(_, file, start, _) {
    is_open_from(file, start) and holds.found_none_on(file)
  }

  claim before contents.grow(_, file, start, _) {
    is_open_from(file, start) and holds.found_none_on(file)
  }

  claim before contents.grow(_, file, start, _) { ends_at(file, start) }
  claim before catalog.replace_record(_, file, was, now) { advances_in_stage(file, was, now) }

  record = catalog.record_of(edit disk, id)
  at = offset else record.size
  check_stage_allows(record, if at == record.size { :write_at_end } else { :write_within })
  holds.check_not_held(edit disk, id)
  if bytes.is_empty() { return }
  end = Size.of(at + bytes.size) else fail Problem.no_space
  if end > record.size {
    contents.grow(edit disk, id, record.size, end)
    catalog.replace_record(edit disk, id, record, Record { ..record, size: end })
  }

  contents.overwrite(edit disk, id, at, bytes)
}

pub fn resize(edit disk: Disk, id: Id, size: Size) {
  claim before contents.shrink(_, file, _, _) { is_draft(file) and holds.found_none_on(file) }
  claim before contents.grow(_, file, _, _) { is_draft(file) and holds.found_none_on(file) }
  claim before contents.grow(_, file, start, _) { ends_at(file, start) }
  claim before catalog.replace_record(_, file, was, now) { advances_in_stage(file, was, now) }

  record = catalog.record_of(edit disk, id)
  check_stage_allows(record, :resize)
  holds.check_not_held(edit disk, id)
  if size < record.size {
    contents.shrink(edit disk, id, record.size, size)
  } else {
    contents.grow(edit disk, id, record.size, size)
  }

  catalog.replace_record(edit disk, id, record, Record { ..record, size })
}
