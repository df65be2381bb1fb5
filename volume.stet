// A simulated file system that seals records against change, enforces retention dates and holds,
// and finds what is due for disposal through an index on its disk.
//
// Every call is all or nothing: one that fails has changed nothing.

pub module

import time { Date }
import ./disposal
import ./files/dates
import ./files/removing
import ./files/sealing
import ./files/stages
import ./files/writing
import ./hold_cache { HoldCache }
import ./holds
import ./paths
import ./problem
import ./rules/record
import ./rules/retention
import ./schedule
import ./search { Query }
import ./store/catalog { Expiry, Node }
import ./store/contents
import ./store/disk { Disk }
import ./store/register
import ./store/tree

// These are the only routes to each kind of alteration, and each has its own claims about when it
// may be taken. So a call that's added later can't go around the rules.
claim never uses contents.overwrite except [writing.write, contents.shrink]
claim never uses contents.grow except [writing.write, writing.resize]
claim never uses contents.shrink except [writing.resize, removing.destroy]
claim never uses catalog.remove_record except [removing.destroy]

claim never uses removing.destroy except [
  removing.remove_name,
  removing.vacate_name,
  removing.dispose,
]

claim never uses catalog.replace_record except [
  writing.write,
  writing.resize,
  sealing.make_append_only,
  sealing.seal,
  dates.retain_until,
  dates.pass_down,
]

claim never uses catalog.remove_name except [
  removing.remove_name,
  removing.vacate_name,
  removing.dispose,
  holds.move_keeping_holds,
  removing.remove_folder,
]

claim never uses catalog.add_name except [
  Volume.make_folder,
  Volume.create,
  Volume.link,
  Volume.rename,
]

claim never uses removing.remove_name except [Volume.remove]
claim never uses removing.vacate_name except [Volume.rename]
claim never uses removing.remove_folder except [Volume.remove]
claim never uses catalog.set_period except [Volume.set_period, removing.remove_folder]
claim never uses catalog.unpin except [Volume.release_hold, Volume.lift_hold]
claim never uses catalog.set_today except [Volume.new, Volume.advance_to]

// Nor can it go underneath them, to a file's list of blocks, the rows of an index or the disk.
claim never uses catalog.add_block except [contents.grow]
claim never uses catalog.remove_block except [contents.shrink]

claim never uses tree.put except [
  catalog.add_name,
  catalog.add_record,
  catalog.replace_record,
  catalog.add_block,
  catalog.set_period,
  catalog.pin,
  register.add,
]

claim never uses tree.remove except [
  catalog.remove_name,
  catalog.remove_record,
  catalog.replace_record,
  catalog.remove_block,
  catalog.set_period,
  catalog.unpin,
]

// A claim can't name `Disk.write`, which lends a block. But every write starts with this.
claim never uses Disk.remember except [
  contents.overwrite,
  tree.put,
  tree.remove,
  catalog.new_id,
  catalog.set_today,
  register.add,
  Disk.allocate,
  Disk.free,
]

claim never uses Disk.allocate except [contents.grow, tree.put, catalog.format]
claim never uses Disk.allocate_in_annex except [tree.put, register.add]
claim never uses Disk.free except [contents.free_file_block, tree.remove]
claim never uses contents.free_file_block except [contents.shrink]
claim never uses Disk.new except [Volume.new]
claim never uses Disk.mount except [Volume.mount]

pub type Problem = problem.Problem
pub type Capacity = disk.Capacity
pub type Kind = catalog.Kind
pub type Stage = record.Stage
pub type Due = disposal.Due
pub type Hold = holds.Hold
pub type Period = retention.Period
pub type RegisterEntry = register.Entry
pub type Event = register.Event
pub type EventKind = register.EventKind

// Identifies a file, whatever its names. It's never used again for another on the same volume.
pub type FileId = catalog.Id

pub const block_size = disk.block_size

// The retention date of a permanent record, 9999-12-31, which never passes.
pub const never_due: Date = retention.never_due

// One name in a folder.
pub data Entry { name: Text, kind: Kind }

// What's known of a file. It has a path for each of its hard links.
pub data Info {
  id: FileId,
  paths: List<Text>,
  size: Size,
  stage: Stage,
  sealed_on: Date?,
  retained_until: Date?,  // The last day that it has to be kept.
  holds: List<Text>,
}

// Calls that only read also take `edit self`, because the disk keeps track of what's been read.
pub unique type Volume { disk: Disk, cache: HoldCache }
  // No write is left outside a change, and a call that fails leaves every byte as it was.
  claim @disk.is_settled()
  claim every pub method {
    if fails { @disk.contents() == (old @disk).contents() }
  }

  // No other call leaves these two with less room: a fiftieth of the volume stays free, or as much
  // of that as was free before.
  claim every pub method except [place_hold, retain_until] {
    @free_blocks() >= min((old self).free_blocks(), (old @disk).capacity() / 50)
  }

  // No call takes a name that's in use, which would put other bytes in a record's place.
  claim every pub method {
    before catalog.add_name(_, name, _) { paths.is_vacant(name) }
  }

  // A name that's removed is a name of the file that was checked, and not of some other.
  claim every pub method {
    before catalog.remove_name(_, name, id) { paths.is_name_of(name, id) }
  }

  // No other call lifts a hold or moves the date, even by calling one of these three.
  claim every pub method except [release_hold, lift_hold] { catalog.unpin never called }
  claim every pub method except [advance_to] { catalog.set_today never called }

  // Nor does one mount an older image in the volume's place, which would undo seals and holds.
  claim every pub method { Disk.mount never called }

  // A folder is only ever moved, and not linked, and is never put inside itself.
  claim every pub method {
    before catalog.add_name(_, name, node) { paths.may_take(node, name) }
  }

  // Whatever is moved out from under a folder has that folder's holds listed on it. So it stays
  // held until they're lifted from it or released, whatever becomes of its other names.
  claim every pub method {
    if succeeds { holds.have_followed_moves() }
  }

  // A file is known as unheld only after a full search, and only until it's forgotten.
  claim every pub method {
    every id in @cache.unheld {
      ((old @cache).unheld.has(id) or holds.covering(_, id) returned [])
        and not hold_cache.was_forgotten(id)
    }
  }

  // That comes before each of the two ways to fall under a hold, which are a pin and a new name.
  claim every pub method {
    before catalog.pin(_, _, id) { last HoldCache.forget(_, node) returned _ and node.id == id }
  }

  claim every pub method {
    before catalog.add_name(_, _, node) {
      catalog.new_id returned node.id or HoldCache.forget(_, node) returned _
    }
  }

  // A removal goes by what was known when the call began, and comes before either of those.
  claim every pub method {
    before removing.remove_name(cache: known) { hold_cache.is_as_it_began(known, old @cache) }
  }

  claim every pub method {
    before removing.vacate_name(cache: known) { hold_cache.is_as_it_began(known, old @cache) }
  }

  // The cache learns nothing after a call's first write, so a failure can't put it out of date.
  claim every pub method {
    before HoldCache.check_not_held { Disk.remember never called }
  }

  // No record is destroyed until its entry has been made.
  claim every pub method {
    before catalog.remove_record(_, id, stored) {
      stored.stage is :draft or removing.was_entered_as_gone(id, stored)
    }
  }

  // No file is sealed, and no retention date moves, without an entry.
  claim every pub method {
    if succeeds { dates.are_dates_entered() }
  }

  // No call but `seal` seals a file, so none gets round its check for damage.
  claim every pub method except [seal] {
    before catalog.replace_record(_, _, was, now) {
      now.stage is not :sealed or was.stage is :sealed
    }
  }

  // Only these three can make several entries, and only the ten below can make any.
  claim every pub method except [link, rename, set_period] { register.add.calls.size <= 1 }
  claim every pub method except [
    link,
    rename,
    remove,
    seal,
    retain_until,
    set_period,
    place_hold,
    release_hold,
    lift_hold,
    dispose,
  ] { register.add never called }

// A call's own entry comes before any other, and the rest are for the dates that it moves.
spec fn is_next(event: Event, own: Event) -> Bool {
  dates.is_true_extension(event) or (event == own and register.add never called)
}

// Makes an empty volume of that many blocks. A block takes no memory until it's used.
pub fn Volume.new(blocks: Capacity, today: Date) -> Volume {
  claim result.cache.unheld.is_empty()

  Volume { disk: catalog.format(blocks, today), cache: HoldCache.new() }
}

// Opens the bytes that `image` returned. It reads only the header and the table of checksums, and
// each other block is checked when a call first needs it.
pub fn Volume.mount(take image: List<u8>) -> Volume fails Problem {
  claim if succeeds { result.cache.unheld.is_empty() }

  Volume { disk: Disk.mount(image), cache: HoldCache.new() }
}

// Returns the whole volume as bytes, for the caller to save.
pub fn Volume.image(self) -> List<u8> { @disk.image() }

// Checks every block of a mounted image against its checksum now, and not when it's needed.
// That includes free blocks, even a damaged one that other calls have got past. It also fails if
// the image's last four bytes were damaged, which no other call minds.
pub fn Volume.verify(edit self) fails Problem { @disk.check_all() }

pub fn Volume.today(edit self) -> Date fails Problem { catalog.today(edit @disk) }

// Tells the volume what day it is. Its date never goes back, so a seal can't be backdated.
pub fn Volume.advance_to(edit self, date: Date) fails Problem {
  claim before catalog.set_today(_, next) { last catalog.today returned today and next >= today }
  claim before catalog.set_today(_, next) { next == date }

  if date < @today() { fail Problem.earlier_date }
  @disk.change((edit disk) => catalog.set_today(edit disk, date))
}

// This counts the reserve, which is a fiftieth of the volume. Any call but `place_hold` and
// `retain_until` fails with `:no_space` if it would take a block and leave less than that free.
pub fn Volume.free_blocks(self) -> Int { @disk.free_blocks() }

// How many times a block has been read, which shows what a call costs.
pub fn Volume.blocks_read(self) -> Int { @disk.reads }

// Makes a folder inside one that exists.
pub fn Volume.make_folder(edit self, path: Str) fails Problem {
  @disk.change((edit disk) => {
    name = paths.locate_unused(edit disk, path)
    id = catalog.new_id(edit disk)
    catalog.add_name(edit disk, name, Node { id, kind: :folder })
  })
}

// Returns what's in a folder, in the order of the names' bytes.
pub fn Volume.list(edit self, path: Str) -> List<Entry> fails Problem {
  folder = paths.find_folder(edit @disk, path)
  catalog.children(edit @disk, folder).map(((name, node)) => Entry { name, kind: node.kind })
}

// Makes a draft, under a name that isn't taken.
pub fn Volume.create(edit self, path: Str, bytes: [u8] = "") fails Problem {
  @disk.change((edit disk) => {
    name = paths.locate_unused(edit disk, path)
    writing.create(edit disk, name, bytes)
  })
}

// Returns up to `size` bytes from the offset `at`, or with neither, the whole file.
pub fn Volume.read(edit self, path: Str, at: Size = 0, size: Size? = none) -> List<u8>
    fails Problem {
  id = paths.find_file(edit @disk, path)
  file_size = catalog.record_of(edit @disk, id).size
  end = min(at + (size else file_size), file_size)
  if at >= end { [] } else { contents.read(edit @disk, id, at, end) }
}

// Writes at an offset. If that's past the end, the gap is filled with zeros.
pub fn Volume.write(edit self, path: Str, at: Size, bytes: [u8]) fails Problem {
  claim before contents.overwrite(_, _, start, _) { start == at }

  id = paths.find_file(edit @disk, path)
  @disk.change((edit disk) => writing.write(edit disk, id, at, bytes))
}

pub fn Volume.append(edit self, path: Str, bytes: [u8]) fails Problem {
  claim before contents.overwrite(_, file, start, _) { writing.ends_at(file, start) }

  id = paths.find_file(edit @disk, path)
  @disk.change((edit disk) => writing.write(edit disk, id, none, bytes))
}

// Cuts a draft to a size, or fills it out to that size with zeros.
pub fn Volume.truncate(edit self, path: Str, size: Size) fails Problem {
  claim before contents.shrink(_, _, _, kept) { kept == size }

  id = paths.find_file(edit @disk, path)
  @disk.change((edit disk) => writing.resize(edit disk, id, size))
}

pub fn Volume.info(edit self, path: Str) -> Info fails Problem {
  id = paths.find_file(edit @disk, path)
  record = catalog.record_of(edit @disk, id)
  Info {
    id,
    paths: paths.paths_of(edit @disk, id),
    size: record.size,
    stage: record.stage,
    sealed_on: record.seal?.on,
    retained_until: record.seal?.until,
    holds: holds.covering(edit @disk, id),
  }
}

// Gives a file another name, which is a hard link.
pub fn Volume.link(edit self, path: Str, new_path: Str) fails Problem {
  // The file takes on the period of its new folder.
  claim if succeeds {
    last catalog.add_name(_, name, node) returned _
      and last schedule.period_in(_, name.folder) returned period
      and dates.pass_down(_, node, period) returned _
  }

  claim before register.add(_, event) {
    last paths.find_file(_, path) returned file and is_next(event, :linked(file, new_path))
  }

  claim if succeeds {
    last paths.find_file(_, path) returned file
      and last stages.is_sealed(_, file) returned is_record
      and is_record == (register.add(_, Event.linked(file, new_path)) returned _)
  }

  id = paths.find_file(edit @disk, path)
  name = paths.locate_unused(edit @disk, new_path)
  node = Node { id, kind: :file }
  period = schedule.period_in(edit @disk, name.folder)
  @cache.forget(node)
  @disk.change((edit disk) => {
    catalog.add_name(edit disk, name, node)
    if stages.is_sealed(edit disk, id) { register.add(edit disk, :linked(id, new_path)) }
    dates.pass_down(edit disk, node, period)
  })
}

// Moves a file or a folder. A file can take a name from a draft, but nothing else is replaced.
// What's moved stays under every hold that it was under.
pub fn Volume.rename(edit self, path: Str, new_path: Str) fails Problem {
  // A name that's taken is only reused once the rules have let its file be replaced.
  claim before holds.move_keeping_holds(_, _, _, target) {
    last paths.locate returned (found, holder)
      and found == target
      and if holder is some(file) { removing.vacate_name(_, _, target, file.id) returned _ }
  }

  // What's moved takes on the period of its new place, unless it had the same in its old one.
  claim if succeeds {
    holds.move_keeping_holds never called
      or (last holds.move_keeping_holds(_, node, source, target) returned _
        and last schedule.period_at(_, target, node) returned period
        and (dates.pass_down(_, node, period) returned _
          or schedule.period_at(_, source, node) returned period))
  }

  // A move is entered just when it's of a folder or a sealed file.
  claim before register.add(_, event) {
    last holds.move_keeping_holds(_, node, _, _) returned _
      and is_next(event, :moved(node.file_id(), path, new_path))
  }

  claim if succeeds {
    after holds.move_keeping_holds(_, node, _, _) returned _ {
      if node.kind is :folder {
        register.add(_, Event.moved(none, path, new_path)) returned _
      } else {
        last stages.is_sealed(_, node.id) returned is_record
          and is_record == (register.add(_, Event.moved(node.id, path, new_path)) returned _)
      }
    }
  }

  // It lists the names only of folders and of a draft that it replaces, so it costs no more for a
  // file that has thousands.
  claim never uses catalog.names_of except [paths.lineage, removing.vacate_name]

  (name, node) = paths.locate_used(edit @disk, path)
  (new_name, occupant) = paths.locate(edit @disk, new_path)
  if new_name == name { return }
  if node.kind is :folder and paths.lineage(edit @disk, new_name.folder).has(node.id) {
    fail Problem.into_itself
  }

  @disk.change((edit disk) => {
    if occupant is some(replaced) {
      if node.kind is :folder or replaced.kind is :folder { fail Problem.exists }
      removing.vacate_name(edit disk, edit @cache, new_name, replaced.id)
    }

    old_period = schedule.period_at(edit disk, name, node)
    @cache.forget(node)
    holds.move_keeping_holds(edit disk, node, name, new_name)
    if node.kind is :folder or stages.is_sealed(edit disk, node.id) {
      register.add(edit disk, :moved(node.file_id(), path, new_path))
    }

    period = schedule.period_at(edit disk, new_name, node)
    if period != old_period { dates.pass_down(edit disk, node, period) }
  })
}

// Removes an empty folder, or one name of a file. A draft goes with its last name.
pub fn Volume.remove(edit self, path: Str) fails Problem {
  // A file has no children, so by the rules for a folder, a record could lose its last name.
  claim before removing.remove_folder(_, _, id) {
    last catalog.lookup returned some(Node { id, kind: :folder })
  }

  (name, node) = paths.locate_used(edit @disk, path)
  @disk.change((edit disk) => match node.kind {
    :file => removing.remove_name(edit disk, edit @cache, name, node.id)
    :folder => removing.remove_folder(edit disk, name, node.id)
  })
}

// From now on the file can only grow at its end. This can't be undone.
pub fn Volume.make_append_only(edit self, path: Str) fails Problem {
  claim if succeeds {
    last paths.find_file(_, path) returned file and sealing.make_append_only(_, file) returned _
  }

  id = paths.find_file(edit @disk, path)
  @disk.change((edit disk) => sealing.make_append_only(edit disk, id))
}

// Fixes the bytes of a draft or an append-only file for good. Returns its retention date, which is
// today plus the longest period that it has inherited.
//
// A file with a damaged block is refused, if nothing else refuses it first. `accept_damage` seals
// it all the same, so that it can be disposed of in time. It still can't be read.
pub fn Volume.seal(edit self, path: Str, accept_damage: Bool = false) -> Date fails Problem {
  claim if succeeds {
    last paths.find_file(_, path) returned file and sealing.seal(_, file) returned result
  }

  claim before sealing.seal(_, _, is_accepted) { is_accepted == accept_damage }

  id = paths.find_file(edit @disk, path)
  @disk.change((edit disk) => sealing.seal(edit disk, id, accept_damage))
}

// Moves a sealed file's retention date later.
pub fn Volume.retain_until(edit self, path: Str, date: Date) fails Problem {
  claim if succeeds {
    last paths.find_file(_, path) returned file and dates.retain_until(_, file, date) returned _
  }

  claim before register.add(_, event) { dates.is_true_extension(event) }

  id = paths.find_file(edit @disk, path)
  @disk.change((edit disk) => dates.retain_until(edit disk, id, date), may_use_reserve: true)
}

// Sets the period for a folder and all below it, down to any folder that has its own. With none,
// the folder inherits again. Records that are there already gain a longer period, and ignore a
// shorter one.
pub fn Volume.set_period(edit self, path: Str, period: Period?) fails Problem {
  // If that changes which period applies in the folder, its records take on the new one.
  claim if succeeds {
    after catalog.set_period(_, folder, _) returned _ { schedule.period_in(_, folder) returned _ }
  }

  claim if succeeds {
    last catalog.set_period(_, folder, chosen) returned _
      and chosen == period
      and last schedule.period_in(_, folder) returned applying
      and (dates.pass_down(_, Node { id: folder, kind: :folder }, applying) returned _
        or every schedule.period_in returned other { other == applying })
  }

  claim before catalog.set_period(_, folder, _) { schedule.period_in(_, folder) returned _ }

  // It's entered just when the folder's own period was another.
  claim before register.add(_, event) { is_next(event, :period_set(path, period)) }
  claim before catalog.set_period(_, folder, _) {
    last catalog.period_of(_, folder) returned own
      and (own != period) == (register.add(_, Event.period_set(path, period)) returned _)
  }

  folder = paths.find_folder(edit @disk, path)
  old_period = schedule.period_in(edit @disk, folder)
  @disk.change((edit disk) => {
    if catalog.period_of(edit disk, folder) != period {
      register.add(edit disk, :period_set(path, period))
    }

    catalog.set_period(edit disk, folder, period)
    new_period = schedule.period_in(edit disk, folder)
    if new_period != old_period {
      dates.pass_down(edit disk, Node { id: folder, kind: :folder }, new_period)
    }
  })
}

// Returns the period that applies in a folder, whether its own or inherited.
pub fn Volume.period(edit self, path: Str) -> Period? fails Problem {
  folder = paths.find_folder(edit @disk, path)
  schedule.period_in(edit @disk, folder)
}

// Freezes a file, or a folder and all below it, until the hold is lifted or released. One hold can
// be placed on many paths, and one path can be under many holds.
pub fn Volume.place_hold(edit self, name: Str, path: Str) fails Problem {
  claim if succeeds {
    last paths.find(_, path) returned node and catalog.pin(_, name, node.id) returned _
  }

  claim before holds.place(_, hold, _, entered) { hold == name and entered == path }
  claim before HoldCache.forget(_, node) { last paths.find(_, path) returned node }

  node = paths.find(edit @disk, path)
  @cache.forget(node)
  @disk.change((edit disk) => holds.place(edit disk, name, node, path), may_use_reserve: true)
}

// Ends a hold, on everything that it covers. The note, such as who approved it, goes in the
// register.
pub fn Volume.release_hold(edit self, name: Str, note: Text? = none) fails Problem {
  claim before catalog.unpin(_, hold, _) { hold == name }
  claim if succeeds { holds.release(_, name, note) returned _ }

  @disk.change((edit disk) => holds.release(edit disk, name, note))
}

// Lifts a hold from one path that `holds` lists for it, and leaves it on the others, even those
// above or below. Any of a file's names will do, and all of them leave the list. The note, such as
// the court's order, goes in the register.
pub fn Volume.lift_hold(edit self, name: Str, path: Str, note: Text? = none) fails Problem {
  // No other hold and no other path leaves the list, and nothing joins it.
  claim before catalog.unpin(_, hold, id) {
    hold == name and last paths.find(_, path) returned node and id == node.id
  }

  claim catalog.pin never called

  // The hold was pinned just there, is unpinned, and gets one entry.
  claim if succeeds {
    last paths.find(_, path) returned node
      and catalog.is_pinned(_, name, node.id) returned true
      and catalog.unpin(_, name, node.id) returned _
      and register.has_only(
        :lifted(name, path, if node.kind is :file { node.id } else { none }, note)
      )
  }

  node = paths.find(edit @disk, path)
  @disk.change((edit disk) => holds.lift(edit disk, name, node, path, note))
}

// Returns each hold, with the paths that it was placed on and those that it has followed a move to.
pub fn Volume.holds(edit self) -> List<Hold> fails Problem { holds.list(edit @disk) }

// Returns the files whose retention dates have passed and that no hold covers, earliest first. To
// go through them a page at a time, give a limit, and pass the last of one page as `after` for the
// next.
pub fn Volume.due(edit self, limit: Size? = none, after: Due? = none) -> List<Due> fails Problem {
  // The list is made for the volume's own date and the page that was asked for, and is passed on
  // whole.
  claim before disposal.list(_, day, size, start) {
    last catalog.today returned stored
      and day == stored
      and size == limit
      and start == after.map(due => disposal.row_of(due))
  }

  claim if succeeds { last disposal.list returned listed and result == listed }

  // Nothing else is read. Every read of a block starts with `Disk.check`.
  claim never uses Disk.check except [catalog.today, disposal.list]

  today = @today()
  last = after.map(due => Expiry { date: due.retained_until, id: due.id })
  disposal.list(edit @disk, today, limit, last)
}

// Destroys a file that's due, under all of its names. It takes an id and checks the rules again, so
// a list that has gone out of date can't destroy the wrong file. The note, such as who approved it,
// goes in the register.
pub fn Volume.dispose(edit self, id: FileId, note: Text? = none) fails Problem {
  claim if succeeds { removing.dispose(_, id, note) returned _ }

  @disk.change((edit disk) => removing.dispose(edit disk, id, note))
}

// Returns the register's entries that meet all that's given, in order of number. The days are
// inclusive, and `path` matches an entry that gives it or a path below it. To go through them a
// page at a time, give a limit, and pass the last number of one page as `after` for the next.
//
// `id`, the days and `after` narrow what's read. `kind` and `path` only sift what's left.
pub fn Volume.register(
  edit self,
  kind: EventKind? = none,
  first_day: Date? = none,
  last_day: Date? = none,
  id: FileId? = none,
  path: Text? = none,
  after: Size = 0,
  limit: Size? = none,
) -> List<RegisterEntry> fails Problem {
  claim if succeeds {
    last search.entries(_, asked, after, limit) returned result
      and asked == Query { kind, first_day, last_day, id, path }
  }

  search.entries(edit @disk, Query { kind, first_day, last_day, id, path }, after, limit)
}
