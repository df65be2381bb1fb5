// The volume's indexes, and how their rows are laid out. It enforces no rules.
//
// Numbers in keys are big-endian, so that the order of the bytes is the order of the numbers.

import time { Date, DayNumber }
import ../problem { Problem }
import ../rules/record { Record, Seal, Stage }
import ../rules/retention { Period, Term }
import ./disk { Block, Capacity, Disk, header }
import ./tree

// Identifies a file or a folder, whatever its names. It's never used again for another.
pub type Id = distinct u64

pub const root = Id(0)

// A name is part of a key, which has to fit in a block.
pub const max_name_size = 255

pub type Kind = folder | file

// What a name leads to.
pub data Node { id: Id, kind: Kind }

pub fn Node.file_id(self) -> Id? {
  if @kind is :file { @id } else { none }
}

// One name in one folder. A file has one or more, and a folder other than the root has one.
pub data Name { folder: Id, text: Text }

// A row of the expiry index: a sealed file and its retention date.
pub data Expiry { date: Date, id: Id }

// The order of the expiry index. Every row comes after none.
pub spec fn Expiry.is_after(self, other: Expiry?) -> Bool {
  if other is some(row) {
    @date > row.date or (@date == row.date and u64(@id) > u64(row.id))
  }
}

// Each index is a tree, and their roots follow the header in this order.
type Index =
  | entries   // folder, name => id, kind
  | names     // id, folder, name => nothing
  | records   // id => the record
  | blocks    // id, position in the file => block
  | periods   // folder => the period that was set on it
  | expiries  // retention date, id => nothing
  | pins      // id, hold => nothing
  | holds     // hold, 0, id => nothing

fn Index.root(self) -> Block { u32(Int(self) + 1) }

// These are in the user's part of the disk's header, before the register's fields.
const last_id_at = 0
const today_at = 8

pub fn format(capacity: Capacity, date: Date) -> Disk {
  var disk = Disk.new(capacity)
  disk.change((edit blank) => {
    for _ in Index.all { _ = blank.allocate() }
    set_today(edit blank, date)
  }) catch _ {
    panic("the smallest disk has room for the roots")
  }

  disk
}

spec fn last_id(disk: Disk) -> u64 { disk.user_header().load_le64(last_id_at) }

pub fn new_id(edit disk: Disk) -> Id {
  // Each id is the next in a count, so none comes round again.
  claim if succeeds {
    u64(result) == last_id(old disk) + 1 and last_id(disk) == u64(result)
  }

  edit bytes = disk.write_user_header()
  id = bytes.load_le64(last_id_at).checked_add(1) else fail Problem.damaged
  bytes.store_le64(last_id_at, id)
  Id(id)
}

pub fn today(edit disk: Disk) -> Date {
  disk.load(header)
  date_in(disk) else fail Problem.damaged
}

// The volume's date, for a caller that has already loaded the header.
internal fn date_in(disk: Disk) -> Date? { date_at(disk.user_header(), today_at) }

pub fn set_today(edit disk: Disk, date: Date) {
  claim last_id(disk) == last_id(old disk)

  disk.write_user_header()[today_at..today_at + 4].copy_from(date_bytes(date))
}

// A date is stored as the days since 0000-01-01.
const first_day_number = -719_528

internal fn date_bytes(date: Date) -> [u8; 4] {
  u32(date.day_number() - first_day_number).be_bytes()
}

fn date_at(bytes: [u8], at: Int) -> Date? {
  Date.from_day_number(try DayNumber.of(Int(try bytes.be32(at)) + first_day_number))
}

pub proof fn date_reads_back(date: Date) { claim date_at(date_bytes(date), 0) == date }

internal fn key_of(id: Id, rest: [u8] = "") -> List<u8> { concat([u64(id).be_bytes(), rest]) }

fn id_at(bytes: [u8], at: Int) -> Id { Id(bytes.be64(at) else fail Problem.damaged) }

fn text_from(bytes: [u8], at: Int) -> Text {
  if bytes.size - at > max_name_size { fail Problem.damaged }
  bytes.slice(at, bytes.size)?.utf8() else fail Problem.damaged
}

// Decodes each row whose key starts with `prefix`, from the rest of its key and its value.
fn rows<T: Owned>(
  edit disk: Disk,
  index: Index,
  prefix: [u8],
  decode: fn([u8], [u8]) -> T fails Problem,
) -> List<T> {
  var found = List<T>()
  tree.scan(edit disk, index.root(), prefix, (key, value) => {
    // It takes each row, and stops only at the first that has another prefix.
    claim if succeeds {
      result == key.starts_with(prefix)
        and found.size == old found.size + if result { 1 } else { 0 }
    }

    rest = key.strip_prefix(prefix) else return false
    found.push(decode(rest, value))
    true
  })

  found
}

// Counts the rows whose keys start with `prefix`, but stops at `enough`.
fn count_rows(edit disk: Disk, index: Index, prefix: [u8], enough: Int) -> Int {
  var count = 0
  tree.scan(edit disk, index.root(), prefix, (key, _) => {
    if not key.starts_with(prefix) { return false }
    count += 1
    count < enough
  })

  count
}

fn decode_node(value: [u8]) -> Node {
  kind = Kind.all.get(value.get(8) else fail Problem.damaged) else fail Problem.damaged
  Node { id: id_at(value, 0), kind }
}

pub fn lookup(edit disk: Disk, folder: Id, text: Str) -> Node? {
  decode_node(try tree.get(edit disk, Index.entries.root(), key_of(folder, text)))
}

// What's in a folder, in the order of the names' bytes.
pub fn children(edit disk: Disk, folder: Id) -> List<(Text, Node)> {
  rows(
    edit disk,
    :entries,
    key_of(folder),
    (rest, value) => (text_from(rest, 0), decode_node(value)),
  )
}

pub fn has_children(edit disk: Disk, folder: Id) -> Bool {
  count_rows(edit disk, :entries, key_of(folder), 1) == 1
}

pub fn names_of(edit disk: Disk, id: Id) -> List<Name> {
  rows(edit disk, :names, key_of(id), (rest, _) => {
    Name { folder: id_at(rest, 0), text: text_from(rest, 8) }
  })
}

pub fn has_several_names(edit disk: Disk, id: Id) -> Bool {
  count_rows(edit disk, :names, key_of(id), 2) == 2
}

pub fn add_name(edit disk: Disk, name: Name, node: Node) {
  key = key_of(name.folder, name.text)
  tree.put(edit disk, Index.entries.root(), key, key_of(node.id, [u8(Int(node.kind))]))
  tree.put(edit disk, Index.names.root(), key_of(node.id, key), "")
}

pub fn remove_name(edit disk: Disk, name: Name, id: Id) {
  key = key_of(name.folder, name.text)
  tree.remove(edit disk, Index.entries.root(), key)
  tree.remove(edit disk, Index.names.root(), key_of(id, key))
}

pub fn find_record(edit disk: Disk, id: Id) -> Record? {
  value = try tree.get(edit disk, Index.records.root(), key_of(id))
  decode_record(value) else fail Problem.damaged
}

// For an id that came from the disk, and so has to have a record.
pub fn record_of(edit disk: Disk, id: Id) -> Record {
  find_record(edit disk, id) else fail Problem.damaged
}

// Adds a file, which is an empty draft.
pub fn add_record(edit disk: Disk) -> Id {
  // Under an id that's in use, it would turn that file into a draft.
  claim before tree.put(_, tree_root, key, _) {
    tree_root == Index.records.root() and last new_id returned fresh and key == key_of(fresh)
  }

  claim if succeeds { last new_id returned result }

  id = new_id(edit disk)
  tree.put(edit disk, Index.records.root(), key_of(id), encode_record(Record {}))
  id
}

// This is the file's row in the expiry index, which only a sealed record has.
spec fn is_expiry_of(id: Id, record: Record, tree_root: Block, key: [u8]) -> Bool {
  tree_root == Index.expiries.root()
    and record.seal is some(seal)
    and key == expiry_key(seal.until, id)
}

spec fn has_left_expiries(id: Id, record: Record) -> Bool {
  record.seal is none
    or any tree.remove(_, tree_root, key) returned _ { is_expiry_of(id, record, tree_root, key) }
}

spec fn has_joined_expiries(id: Id, record: Record) -> Bool {
  record.seal is none
    or any tree.put(_, tree_root, key, _) returned _ { is_expiry_of(id, record, tree_root, key) }
}

// Keeps the expiry index in step with the record.
pub fn replace_record(edit disk: Disk, id: Id, was: Record, now: Record) {
  claim if succeeds {
    tree.put(_, Index.records.root(), key_of(id), encode_record(now)) returned _
  }

  claim if succeeds and now.seal != was.seal {
    has_left_expiries(id, was) and has_joined_expiries(id, now)
  }

  // No other row is touched, and the old one goes first, in case the new one has the same key.
  claim before tree.put(_, tree_root, key, value) {
    is_expiry_of(id, now, tree_root, key)
      or (tree_root == Index.records.root() and key == key_of(id) and value == encode_record(now))
  }

  claim before tree.remove(_, tree_root, key) {
    now.seal != was.seal
      and is_expiry_of(id, was, tree_root, key)
      and tree.put(_, tree_root) never called
  }

  tree.put(edit disk, Index.records.root(), key_of(id), encode_record(now))
  if now.seal == was.seal { return }
  remove_expiry(edit disk, id, was)
  if now.seal is some(seal) {
    tree.put(edit disk, Index.expiries.root(), expiry_key(seal.until, id), "")
  }
}

pub fn remove_record(edit disk: Disk, id: Id, record: Record) {
  claim if succeeds { has_left_expiries(id, record) }
  claim before tree.remove(_, tree_root, key) {
    is_expiry_of(id, record, tree_root, key)
      or (tree_root == Index.records.root() and key == key_of(id))
  }

  tree.remove(edit disk, Index.records.root(), key_of(id))
  remove_expiry(edit disk, id, record)
}

fn expiry_key(date: Date, id: Id) -> List<u8> { concat([date_bytes(date), u64(id).be_bytes()]) }

// The index's order is that of the dates, so no file that's due lies behind one that isn't.
pub proof fn keys_sort_by_date(a: Expiry, b: Expiry) {
  claim expiry_key(a.date, a.id).less(expiry_key(b.date, b.id)) == b.is_after(a)

  time.epoch_day_is_monotonic(a.date, b.date)
  time.epoch_day_is_monotonic(b.date, a.date)
}

pub proof fn expiry_reads_back(row: Expiry) {
  claim decode_expiry(expiry_key(row.date, row.id)) == row
}

fn decode_expiry(key: [u8]) -> Expiry {
  if key.size != 12 { fail Problem.damaged }
  Expiry { date: date_at(key, 0) else fail Problem.damaged, id: id_at(key, 4) }
}

fn remove_expiry(edit disk: Disk, id: Id, record: Record) {
  seal = record.seal else return
  tree.remove(edit disk, Index.expiries.root(), expiry_key(seal.until, id))
}

// The next `limit` rows of the expiry index, or with none, its first.
pub fn expiries_after(edit disk: Disk, last: Expiry?, limit: Size) -> List<Expiry> {
  first = if last is some(expiry) { expiry_key(expiry.date, expiry.id) + [0] } else { [] }
  var found = List<Expiry>()
  tree.scan(edit disk, Index.expiries.root(), first, (key, _) => {
    if found.size == limit { return false }
    found.push(decode_expiry(key))
    true
  })

  found
}

// size: u64 | stage: u8 | days: u32, months: u32, if it has a term | on, until, if it's sealed
fn encode_record(record: Record) -> List<u8> {
  var value = List<u8>()
  value.put_le_i64(record.size)
  value.push(u8(Int(record.stage)))
  if record.term is some(term) {
    value.put_le32(term.days)
    value.put_le32(term.months)
  }

  if record.seal is some(seal) {
    value.extend(date_bytes(seal.on))
    value.extend(date_bytes(seal.until))
  }

  value
}

fn decode_record(value: [u8]) -> Record? {
  size = try Size.of(try value.le_i64(0))
  stage = try Stage.all.get(try value.get(8))
  var term: Term? = none
  if value.size > 9 {
    term = Term { days: try value.le32(9), months: try value.le32(13) }
  }

  if stage is not :sealed { return Record { size, stage, term } }
  seal = Seal { on: try date_at(value, 17), until: try date_at(value, 21) }
  Record { size, stage, term: try term, seal }
}

// Storing a record loses nothing of its stage, its size or its dates.
pub proof fn record_reads_back(record: Record) {
  claim decode_record(encode_record(record)) == record

  if record.seal is some(seal) {
    time.epoch_day_round_trip(seal.on)
    time.epoch_day_round_trip(seal.until)
  }
}

fn block_key(id: Id, position: Int) -> List<u8> { key_of(id, u64(position).be_bytes()) }

// The blocks of a file from position `first` up to `end`.
pub fn blocks_of(edit disk: Disk, id: Id, first: Int, end: Int) -> List<Block> {
  var blocks = List<Block>()
  if first >= end { return blocks }
  tree.scan(edit disk, Index.blocks.root(), block_key(id, first), (key, value) => {
    if id_at(key, 0) != id or key.be64(8) != u64(first + blocks.size) { return false }
    blocks.push(value.le32(0) else fail Problem.damaged)
    first + blocks.size < end
  })

  if first + blocks.size < end { fail Problem.damaged }
  blocks
}

pub fn add_block(edit disk: Disk, id: Id, position: Int, block: Block) {
  tree.put(edit disk, Index.blocks.root(), block_key(id, position), block.le_bytes())
}

pub fn remove_block(edit disk: Disk, id: Id, position: Int) {
  tree.remove(edit disk, Index.blocks.root(), block_key(id, position))
}

pub fn period_of(edit disk: Disk, folder: Id) -> Period? {
  value = try tree.get(edit disk, Index.periods.root(), key_of(folder))
  count = value.le32(1) else fail Problem.damaged
  match value[0] {
    'd' => :days(count)
    'm' => :months(count)
    'y' => :years(count)
    'p' => :permanent
    else => fail Problem.damaged
  }
}

pub fn set_period(edit disk: Disk, folder: Id, period: Period?) {
  chosen = period else return tree.remove(edit disk, Index.periods.root(), key_of(folder))
  (unit, count): (u8, u32) = match chosen {
    :days(days) => ('d', days)
    :months(months) => ('m', months)
    :years(years) => ('y', years)
    :permanent => ('p', 0)
  }

  tree.put(edit disk, Index.periods.root(), key_of(folder), concat([[unit], count.le_bytes()]))
}

fn hold_prefix(hold: Str) -> List<u8> { concat([hold, [0]]) }

fn hold_key(hold: Str, id: Id) -> List<u8> { concat([hold_prefix(hold), key_of(id)]) }

pub fn pin(edit disk: Disk, hold: Str, id: Id) {
  tree.put(edit disk, Index.pins.root(), key_of(id, hold), "")
  tree.put(edit disk, Index.holds.root(), hold_key(hold, id), "")
}

pub fn unpin(edit disk: Disk, hold: Str, id: Id) {
  tree.remove(edit disk, Index.pins.root(), key_of(id, hold))
  tree.remove(edit disk, Index.holds.root(), hold_key(hold, id))
}

pub fn is_pinned(edit disk: Disk, hold: Str, id: Id) -> Bool {
  tree.get(edit disk, Index.pins.root(), key_of(id, hold)) is not none
}

pub fn has_pins(edit disk: Disk) -> Bool { count_rows(edit disk, :pins, "", 1) == 1 }

pub fn pins_on(edit disk: Disk, id: Id) -> List<Text> {
  rows(edit disk, :pins, key_of(id), (rest, _) => text_from(rest, 0))
}

pub fn pinned_by(edit disk: Disk, hold: Str) -> List<Id> {
  // A zero would run on into the ids of another hold.
  if hold.has(0) { return [] }
  rows(edit disk, :holds, hold_prefix(hold), (rest, _) => id_at(rest, 0))
}

// In the order of the holds' names.
pub fn hold_of_each_pin(edit disk: Disk) -> List<Text> {
  rows(edit disk, :holds, "", (key, _) => text_from(key.cut(0).0, 0))
}
