// The register of what happens to records, and how its rows are laid out. It only ever grows, in
// the disk's annex.

import bytes { Bytes }
import time { Date }
import ../problem { Problem }
import ../rules/retention { Period }
import ./catalog { Id }
import ./disk { Block, Disk, header }
import ./page
import ./tree

// What happened. Paths are as they were at that moment, and `until` is a retention date.
pub type Event =
  | sealed(id: Id, paths: List<Text>, size: Size, until: Date)
  | linked(id: Id, path: Text)
  | unlinked(id: Id, path: Text)
  | moved(id: Id?, old_path: Text, new_path: Text)  // A folder has no id here.
  | extended(id: Id, old_date: Date, new_date: Date)
  | period_set(path: Text, period: Period?)
  | held(hold: Text, path: Text, id: Id?)
  | released(hold: Text, note: Text?)
  | disposed(id: Id, paths: List<Text>, size: Size, sealed_on: Date, until: Date, note: Text?)

// Numbers count from 1, and the date is the volume's.
pub data Entry is Bytes { number: Size, date: Date, event: Event }

// Each index is a tree. Their roots are allocated in this order with the first entry, so an image
// from before there was a register is just one whose count is 0.
type Index =
  | entries  // number, part => that part of the entry's bytes

// These follow the catalog's fields in the user's part of the disk's header.
const count_at = 16
const first_root_at = 24

// An entry can be of any length. It ends with its first part that's shorter than this.
const part_size = page.max_value_size

fn root_of(disk: Disk, index: Index) -> Block {
  u32.of(Int(disk.user_header().load_le32(first_root_at)) + Int(index)) else fail Problem.damaged
}

fn add_roots(edit disk: Disk) {
  roots = Index.all.map(_ => disk.allocate_in_annex())
  disk.write_user_header().store_le32(first_root_at, roots[0])
}

fn part_key(number: Size, part: Size) -> List<u8> {
  concat([u64(number).be_bytes(), u32(part).be_bytes()])
}

// The number of the last entry.
pub fn count(edit disk: Disk) -> Size {
  disk.load(header)
  Size.of(disk.user_header().load_le64(count_at)) else fail Problem.damaged
}

fn new_number(edit disk: Disk) -> Size {
  number = Size.of(count(edit disk) + 1) else fail Problem.damaged
  disk.write_user_header().store_le64(count_at, u64(number))
  number
}

// Makes the next entry. Only call this inside the change that it tells of.
pub fn add(edit disk: Disk, take event: Event) {
  entry = Entry { number: new_number(edit disk), date: catalog.today(edit disk), event }
  if entry.number == 1 { add_roots(edit disk) }
  encoded = bytes.encode(entry)
  for part in 0..=encoded.size / part_size {
    value = encoded[part * part_size..].first_items(part_size)
    tree.put(edit disk, root_of(disk, :entries), part_key(entry.number, part), value, :annex)
  }
}

// For a number from 1 to the count, which has to have an entry.
pub fn entry_at(edit disk: Disk, number: Size) -> Entry {
  root = root_of(disk, :entries)
  var encoded = List<u8>()
  loop {
    key = part_key(number, encoded.size / part_size)
    value = tree.get(edit disk, root, key) else fail Problem.damaged
    encoded.extend(value)
    if value.size < part_size { break }
  }

  entry = bytes.try_decode<Entry>(encoded) else fail Problem.damaged
  if entry.number != number { fail Problem.damaged }
  entry
}
