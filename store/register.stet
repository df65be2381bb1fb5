// The register of what happens to records, and how its rows are laid out. It only ever grows, in
// the disk's annex.

import bytes { Bytes }
import time { Date }
import ../problem { Problem }
import ../rules/retention { Period }
import ./catalog { Id, date_bytes, key_of }
import ./disk { Block, Disk, header }
import ./page
import ./tree

// What happened. Paths are as they were at that moment, and `until` is a retention date.
pub type Event =
  | sealed(id: Id, paths: List<Text>, size: Size, until: Date)
  | linked(id: Id, path: Text)
  | unlinked(id: Id, path: Text)
  | moved(id: Id?, old_path: Text, new_path: Text)  // A folder has no id here.
  | extended(id: Id, old_date: Date, new_date: Date)
  | period_set(path: Text, period: Period?)
  | held(hold: Text, path: Text, id: Id?)
  | released(hold: Text, note: Text?)
  | disposed(id: Id, paths: List<Text>, size: Size, sealed_on: Date, until: Date, note: Text?)
  | lifted(hold: Text, path: Text, id: Id?, note: Text?)

pub type EventKind =
  | sealed
  | linked
  | unlinked
  | moved
  | extended
  | period_set
  | held
  | released
  | disposed
  | lifted

pub table Event.kind(self) -> EventKind {
  :sealed(_, _, _, _)         => :sealed
  :linked(_, _)               => :linked
  :unlinked(_, _)             => :unlinked
  :moved(_, _, _)             => :moved
  :extended(_, _, _)          => :extended
  :period_set(_, _)           => :period_set
  :held(_, _, _)              => :held
  :released(_, _)             => :released
  :disposed(_, _, _, _, _, _) => :disposed
  :lifted(_, _, _, _)         => :lifted
}

// The file's id, if the event gives one.
pub fn Event.id(self) -> Id? {
  match self {
    :sealed(id, _, _, _) | :disposed(id, _, _, _, _, _) => id
    :linked(id, _) | :unlinked(id, _) | :extended(id, _, _) => id
    :moved(id, _, _) | :held(_, _, id) | :lifted(_, _, id, _) => id
    :period_set(_, _) | :released(_, _) => none
  }
}

// Every path that the event gives.
pub fn Event.paths(self) -> List<Text> {
  match self {
    :sealed(_, paths, _, _) | :disposed(_, paths, _, _, _, _) => paths
    :linked(_, path) | :unlinked(_, path) | :period_set(path, _) => [path]
    :held(_, path, _) | :lifted(_, path, _, _) => [path]
    :moved(_, old_path, new_path) => [old_path, new_path]
    :extended(_, _, _) | :released(_, _) => []
  }
}

// Numbers count from 1, and the date is the volume's.
pub data Entry is Bytes { number: Size, date: Date, event: Event }

// Each index is a tree. Their roots are allocated in this order with the first entry, so an image
// from before there was a register is just one whose count is 0.
type Index =
  | entries  // number, part => that part of the entry's bytes
  | ids      // a file's id, number => nothing
  | days     // date => the number of that day's first entry

// These follow the catalog's fields in the user's part of the disk's header.
const count_at = 16
const first_root_at = 24

// An entry can be of any length. It ends with its first part that's shorter than this.
const part_size = page.max_value_size

fn root_of(disk: Disk, index: Index) -> Block {
  u32.of(Int(disk.user_header().load_le32(first_root_at)) + Int(index)) else fail Problem.damaged
}

fn add_roots(edit disk: Disk) {
  roots = Index.all.map(_ => disk.allocate_in_annex())
  disk.write_user_header().store_le32(first_root_at, roots[0])
}

fn number_bytes(number: Size) -> [u8; 8] { u64(number).be_bytes() }

fn number_at(row: [u8], at: Int) -> Size {
  number = row.be64(at) else fail Problem.damaged
  if number == 0 { fail Problem.damaged }
  Size.of(number) else fail Problem.damaged
}

fn part_key(number: Size, part: Size) -> List<u8> {
  concat([number_bytes(number), u32(part).be_bytes()])
}

spec fn count_in(disk: Disk) -> u64 { disk.user_header().load_le64(count_at) }

// The number of the last entry.
pub fn count(edit disk: Disk) -> Size {
  disk.load(header)
  Size.of(disk.user_header().load_le64(count_at)) else fail Problem.damaged
}

fn new_number(edit disk: Disk) -> Size {
  // Each number is the next in a count, so none is skipped or comes round again.
  claim if succeeds {
    result == count_in(old disk) + 1 and result == count_in(disk)
  }

  number = Size.of(count(edit disk) + 1) else fail Problem.damaged
  disk.write_user_header().store_le64(count_at, u64(number))
  number
}

// Makes the next entry. Only call this inside the change that it tells of.
pub fn add(edit disk: Disk, take event: Event) {
  claim if succeeds {
    store.calls.size == 1
      and new_number.calls.size == 1
      and last store(_, stored) returned _
      and last new_number returned stored.number
      and stored.date == catalog.date_in(old disk)
      and stored.event == old event
  }

  // It takes nothing from the capacity or the reserve.
  claim disk.free_blocks() == (old disk).free_blocks() and Disk.allocate never called

  number = new_number(edit disk)
  entry = Entry { number, date: catalog.date_in(disk) else fail Problem.damaged, event }
  if number == 1 { add_roots(edit disk) }
  store(edit disk, entry)
  add_to_indexes(edit disk, entry)
}

// Just one entry was made, and it tells of this.
pub spec fn has_only(event: Event) -> Bool { add.calls.size == 1 and add(_, event) returned _ }

fn store(edit disk: Disk, entry: Entry) {
  // No earlier entry's row is replaced.
  claim before tree.put(_, _, key, _) { key.be64(0) == u64(entry.number) }
  claim disk.free_blocks() == (old disk).free_blocks()

  encoded = bytes.encode(entry)
  for part in 0..=encoded.size / part_size {
    value = encoded[part * part_size..].first_items(part_size)
    tree.put(edit disk, root_of(disk, :entries), part_key(entry.number, part), value, :annex)
  }
}

pub proof fn entry_reads_back(entry: Entry) {
  claim bytes.try_decode<Entry>(bytes.encode(entry)) == entry
}

fn add_to_indexes(edit disk: Disk, entry: Entry) {
  number = number_bytes(entry.number)
  if entry.event.id() is some(id) {
    tree.put(edit disk, root_of(disk, :ids), key_of(id, number), "", :annex)
  }

  (days, day) = (root_of(disk, :days), date_bytes(entry.date))
  if tree.get(edit disk, days, day) is none { tree.put(edit disk, days, day, number, :annex) }
}

// For a number from 1 to the count, which has to have an entry.
pub fn entry_at(edit disk: Disk, number: Size) -> Entry {
  claim if succeeds { result.number == number }

  root = root_of(disk, :entries)
  var encoded = List<u8>()
  loop {
    key = part_key(number, encoded.size / part_size)
    value = tree.get(edit disk, root, key) else fail Problem.damaged
    encoded.extend(value)
    if value.size < part_size { break }
  }

  entry = bytes.try_decode<Entry>(encoded) else fail Problem.damaged
  if entry.number != number { fail Problem.damaged }
  entry
}

// The lookups from here on are only for a register that has entries.

// The key and the value of an index's first row from `first` on.
fn first_row(edit disk: Disk, index: Index, first: [u8]) -> (List<u8>, List<u8>)? {
  var row: (List<u8>, List<u8>)? = none
  tree.scan(edit disk, root_of(disk, index), first, (key, value) => {
    row = (copy key, copy value)
    false
  })

  row
}

// The number of the next entry that gives this id, of those after `last`.
pub fn next_with_id(edit disk: Disk, id: Id, last: Size) -> Size? {
  claim if succeeds and result is some(number) { number > last }

  (key, _) = try first_row(edit disk, :ids, key_of(id, number_bytes(last + 1)))
  if not key.starts_with(key_of(id)) { return none }
  number = number_at(key, 8)
  if number <= last { fail Problem.damaged }
  number
}

// The volume's date never goes back, so each day's entries follow all those of earlier days.
fn count_before_key(edit disk: Disk, day_key: [u8]) -> Size {
  (_, number) = first_row(edit disk, :days, day_key) else return count(edit disk)
  number_at(number, 0) - 1
}

// How many entries were made before a day.
pub fn count_before(edit disk: Disk, day: Date) -> Size {
  count_before_key(edit disk, date_bytes(day))
}

// How many were made on a day or before it.
pub fn count_through(edit disk: Disk, day: Date) -> Size {
  count_before_key(edit disk, concat([date_bytes(day), [0]]))
}
