// Every change to a file's bytes or its record is made here.

import ./problem { Problem }
import ./rules/record { Record }
import ./store/catalog { Id, Name, Node }
import ./store/contents
import ./store/disk { Disk }

// Makes an empty file.
pub fn create(edit disk: Disk, name: Name) -> Id {
  id = catalog.new_id(edit disk)
  catalog.add_name(edit disk, name, Node { id, kind: :file })
  catalog.save_record(edit disk, id, Record {})
  id
}

// With no offset, this writes at the end.
pub fn write(edit disk: Disk, id: Id, offset: Size?, bytes: [u8]) {
  var record = catalog.record_of(edit disk, id)
  at = offset else record.size
  if bytes.is_empty() { return }
  end = Size.of(at + bytes.size) else fail Problem.no_space
  if end > record.size {
    contents.grow(edit disk, id, record.size, end)
    record.size = end
    catalog.save_record(edit disk, id, record)
  }

  contents.overwrite(edit disk, id, at, bytes)
}

pub fn resize(edit disk: Disk, id: Id, size: Size) {
  var record = catalog.record_of(edit disk, id)
  if size < record.size {
    contents.shrink(edit disk, id, record.size, size)
  } else {
    contents.grow(edit disk, id, record.size, size)
  }

  record.size = size
  catalog.save_record(edit disk, id, record)
}

// The file goes with its last name.
pub fn remove_name(edit disk: Disk, name: Name, id: Id) {
  record = catalog.record_of(edit disk, id)
  catalog.remove_name(edit disk, name, id)
  if catalog.has_name(edit disk, id) { return }
  contents.shrink(edit disk, id, record.size, 0)
  catalog.remove_record(edit disk, id)
}
