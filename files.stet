// Every change to a file's bytes or its record, and every removal, is checked and made here.

import time { Date }
import ./hold_cache { HoldCache }
import ./holds
import ./paths
import ./problem { Problem }
import ./rules/record { Alteration, Record, Seal, has_passed, refusal }
import ./rules/retention { Period, Term, term_of }
import ./schedule
import ./store/catalog { Id, Name, Node }
import ./store/contents
import ./store/disk { Disk }
import ./store/register { Event }

// The claims below are about what was last read from the disk for the same file.

spec fn is_draft(id: Id) -> Bool {
  last catalog.find_record(_, id) returned some(record) and record.stage is :draft
}

// The bytes from this offset on are no part of a record.
spec fn is_open_from(id: Id, at: Int) -> Bool {
  last catalog.find_record(_, id) returned some(record)
    and (record.stage is :draft or (record.stage is :append_only and at >= record.size))
}

pub spec fn ends_at(id: Id, at: Int) -> Bool {
  last catalog.find_record(_, id) returned some(record) and at == record.size
}

spec fn has_expired(id: Id) -> Bool {
  last catalog.find_record(_, id) returned some(record)
    and record.seal is some(seal)
    and last catalog.today returned today
    and today > seal.until
}

spec fn only_advances(id: Id, was: Record, now: Record) -> Bool {
  last catalog.find_record(_, id) returned some(stored) and stored == was and was.may_become(now)
}

// Anything may become of a draft, so without this a call could seal one with dates of its own.
spec fn advances_in_stage(id: Id, was: Record, now: Record) -> Bool {
  only_advances(id, was, now) and now.stage == was.stage
}

// The file's record was found to be bound by the term, or was replaced by one that is.
spec fn was_bound_by(id: Id, term: Term) -> Bool {
  (any catalog.find_record(_, file) returned some(record) {
    file == id and record.is_bound_by(term)
  })
    or any catalog.replace_record(_, file, _, now) returned _ {
      file == id and now.is_bound_by(term)
    }
}

// The record is bound by the periods of all the file's names.
spec fn follows_schedule(id: Id, record: Record) -> Bool {
  record.stage is not :draft
    and last schedule.term_for(_, id) returned found
    and if found is some(term) { record.is_bound_by(term) }
}

// The register was told that this record went, with its size and its dates.
pub spec fn was_entered_as_gone(id: Id, record: Record) -> Bool {
  record.seal is some(seal) and any register.add(_, event) returned _ {
    event is :disposed(file, _, size, on, until, _)
      and (file, size, on, until) == (id, record.size, seal.on, seal.until)
  }
}

// Each file that has been sealed, and each date that has moved, has its entry.
pub spec fn are_dates_entered() -> Bool {
  not any catalog.replace_record(_, id, was, now) returned _ { not is_entered(id, was, now, []) }
}

// `waiting` has the extensions that are about to be entered.
spec fn is_entered(id: Id, was: Record, now: Record, waiting: [Extension]) -> Bool {
  if now.seal is some(seal) {
    if was.seal is some(earlier) {
      seal.until == earlier.until
        or waiting.has(Extension { id, old_date: earlier.until, new_date: seal.until })
        or register.add(_, Event.extended(id, earlier.until, seal.until)) returned _
    } else {
      last paths.paths_of(_, id) returned own
        and register.add(_, Event.sealed(id, own, now.size, seal.until)) returned _
    }
  }
}

spec fn was_extended(id: Id, old_date: Date, new_date: Date) -> Bool {
  old_date < new_date and any catalog.replace_record(_, file, was, now) returned _ {
    file == id and was.seal?.until == old_date and now.seal?.until == new_date
  }
}

pub spec fn is_true_extension(event: Event) -> Bool {
  event is :extended(id, old_date, new_date) and was_extended(id, old_date, new_date)
}

// Rules are checked against the file and not its name, so they're the same through every hard link.
fn check_stage_allows(record: Record, alteration: Alteration) {
  if refusal(record.stage, alteration) is some(problem) { fail problem }
}

pub fn is_sealed(edit disk: Disk, id: Id) -> Bool {
  claim if succeeds {
    last catalog.find_record(_, id) returned some(record) and result == (record.seal is not none)
  }

  catalog.record_of(edit disk, id).stage is :sealed
}

// The draft gets its bytes before its name, since a hold on its folder freezes it from then on.
pub fn create(edit disk: Disk, name: Name, bytes: [u8]) {
  id = catalog.add_record(edit disk)
  write(edit disk, id, 0, bytes)
  catalog.add_name(edit disk, name, Node { id, kind: :file })
}

// With no offset, this writes at the end.
pub fn write(edit disk: Disk, id: Id, offset: Size?, bytes: [u8]) {
  claim before contents.overwrite(_, file, start, _) {
    is_open_from(file, start) and holds.found_none_on(file)
  }

  claim before contents.grow(_, file, start, _) {
    is_open_from(file, start) and holds.found_none_on(file)
  }

  claim before contents.grow(_, file, start, _) { ends_at(file, start) }
  claim before catalog.replace_record(_, file, was, now) { advances_in_stage(file, was, now) }

  record = catalog.record_of(edit disk, id)
  at = offset else record.size
  check_stage_allows(record, if at == record.size { :write_at_end } else { :write_within })
  holds.check_not_held(edit disk, id)
  if bytes.is_empty() { return }
  end = Size.of(at + bytes.size) else fail Problem.no_space
  if end > record.size {
    contents.grow(edit disk, id, record.size, end)
    catalog.replace_record(edit disk, id, record, Record { ..record, size: end })
  }

  contents.overwrite(edit disk, id, at, bytes)
}

pub fn resize(edit disk: Disk, id: Id, size: Size) {
  claim before contents.shrink(_, file, _, _) { is_draft(file) and holds.found_none_on(file) }
  claim before contents.grow(_, file, _, _) { is_draft(file) and holds.found_none_on(file) }
  claim before contents.grow(_, file, start, _) { ends_at(file, start) }
  claim before catalog.replace_record(_, file, was, now) { advances_in_stage(file, was, now) }

  record = catalog.record_of(edit disk, id)
  check_stage_allows(record, :resize)
  holds.check_not_held(edit disk, id)
  if size < record.size {
    contents.shrink(edit disk, id, record.size, size)
  } else {
    contents.grow(edit disk, id, record.size, size)
  }

  catalog.replace_record(edit disk, id, record, Record { ..record, size })
}

// A draft goes with its last name.
pub fn remove_name(edit disk: Disk, edit cache: HoldCache, name: Name, id: Id) {
  claim before destroy(_, file, _) { is_draft(file) and holds.found_none_on(file) }
  claim before destroy(_, file, _) { catalog.has_several_names(_, file) returned false }
  claim before catalog.remove_name(_, lost, file) { lost == name and file == id }
  claim before catalog.remove_name(_, _, file) {
    (holds.found_none_on(file) or (old cache).unheld.has(file))
      and (is_draft(file) or catalog.has_several_names(_, file) returned true)
  }

  // There's one entry if the file is sealed, and otherwise none.
  claim if succeeds {
    last catalog.find_record(_, id) returned some(stored)
      and if stored.stage is :sealed {
        last paths.path_of(_, name) returned lost and register.has_only(:unlinked(id, lost))
      } else {
        register.add never called
      }
  }

  record = catalog.record_of(edit disk, id)
  if not catalog.has_several_names(edit disk, id) {
    return remove_last_name(edit disk, edit cache, name, id, record)
  }

  remove_spare_name(edit disk, edit cache, name, id, record)
  if record.stage is :sealed {
    path = paths.path_of(edit disk, name)
    register.add(edit disk, :unlinked(id, path))
  }
}

// Takes a name from a draft, for another file that's being renamed over it.
pub fn vacate_name(edit disk: Disk, edit cache: HoldCache, name: Name, id: Id) {
  claim before destroy(_, file, _) { is_draft(file) and holds.found_none_on(file) }
  claim before destroy(_, file, _) { catalog.has_several_names(_, file) returned false }
  claim before catalog.remove_name(_, lost, file) { lost == name and file == id }
  claim before catalog.remove_name(_, _, file) {
    (holds.found_none_on(file) or (old cache).unheld.has(file)) and is_draft(file)
  }

  // Only a draft gives way, so there's no entry.
  claim if succeeds { is_draft(id) }
  claim register.add never called

  record = catalog.record_of(edit disk, id)
  is_spare = catalog.has_several_names(edit disk, id)
  check_stage_allows(record, :rename_over)
  if is_spare {
    remove_spare_name(edit disk, edit cache, name, id, record)
  } else {
    remove_last_name(edit disk, edit cache, name, id, record)
  }
}

// Losing a name can't bring a file under a hold, so the cache's answer stays good for its next.
fn remove_spare_name(edit disk: Disk, edit cache: HoldCache, name: Name, id: Id, record: Record) {
  check_stage_allows(record, :remove_spare_name)
  cache.check_not_held(edit disk, id)
  catalog.remove_name(edit disk, name, id)
}

// This destroys the file, so it makes a new search for holds whatever the cache says.
fn remove_last_name(edit disk: Disk, edit cache: HoldCache, name: Name, id: Id, record: Record) {
  check_stage_allows(record, :remove_last_name)
  holds.check_not_held(edit disk, id)
  cache.forget(Node { id, kind: :file })
  catalog.remove_name(edit disk, name, id)
  destroy(edit disk, id, record)
}

pub fn remove_folder(edit disk: Disk, name: Name, id: Id) {
  claim before catalog.remove_name(_, _, folder) {
    holds.found_none_on(folder) and catalog.has_children(_, folder) returned false
  }

  claim before catalog.set_period(_, folder, _) { catalog.has_children(_, folder) returned false }

  if catalog.has_children(edit disk, id) { fail Problem.not_empty }
  holds.check_not_held(edit disk, id)
  catalog.set_period(edit disk, id, none)
  catalog.remove_name(edit disk, name, id)
}

// Removes all the names of a file that's due, and wipes its bytes.
pub fn dispose(edit disk: Disk, id: Id, take note: Text?) {
  claim before destroy(_, file, _) { has_expired(file) and holds.found_none_on(file) }
  claim before destroy(_, file, stored) {
    file == id and last catalog.find_record(_, id) returned some(stored)
  }

  claim before catalog.remove_name(_, _, file) { has_expired(file) and holds.found_none_on(file) }
  claim if succeeds {
    last catalog.names_of(_, id) returned own
      and every name in own { catalog.remove_name(_, name, id) returned _ }
  }

  claim if succeeds {
    last catalog.find_record(_, id) returned some(stored)
      and stored.seal is some(seal)
      and last paths.paths_of(_, id) returned own
      and register.has_only(:disposed(id, own, stored.size, seal.on, seal.until, old note))
  }

  record = catalog.find_record(edit disk, id) else fail Problem.missing
  Seal { on, until } = record.seal else fail Problem.not_sealed
  if not has_passed(until, catalog.today(edit disk)) { fail Problem.not_due }
  holds.check_not_held(edit disk, id)
  known_as = paths.paths_of(edit disk, id)
  register.add(edit disk, :disposed(id, known_as, record.size, on, until, note))
  names = catalog.names_of(edit disk, id)
  for done, name in names {
    invariant every earlier in names[..done] { catalog.remove_name(_, earlier, id) returned _ }

    catalog.remove_name(edit disk, name, id)
  }

  destroy(edit disk, id, record)
}

fn destroy(edit disk: Disk, id: Id, record: Record) {
  claim before contents.shrink(_, file, _, _) { file == id }
  claim before catalog.remove_record(_, file, stored) { file == id and stored == record }

  contents.shrink(edit disk, id, record.size, 0)
  catalog.remove_record(edit disk, id, record)
}

pub fn make_append_only(edit disk: Disk, id: Id) {
  claim before catalog.replace_record(_, file, was, now) { only_advances(file, was, now) }
  claim before catalog.replace_record(_, _, _, now) { now.stage is :append_only }
  claim before catalog.replace_record(_, file, _, now) { follows_schedule(file, now) }
  claim if succeeds { catalog.replace_record(_, id) returned _ }
  claim if succeeds { are_dates_entered() }

  record = catalog.record_of(edit disk, id)
  catalog.replace_record(edit disk, id, record, bound_by_schedule(edit disk, id, record))
}

pub fn seal(edit disk: Disk, id: Id, accept_damage: Bool) -> Date {
  claim before catalog.replace_record(_, file, was, now) { only_advances(file, was, now) }
  claim before catalog.replace_record(_, file, _, now) { follows_schedule(file, now) }

  // The seal bears the volume's date, and runs for every period that the file has ever inherited.
  claim if succeeds {
    last catalog.replace_record(_, id, _, now) returned _
      and last catalog.today returned day
      and now.term is some(term)
      and now.seal == Seal { on: day, until: term.end(day) }
      and result == term.end(day)
  }

  claim if succeeds {
    last catalog.replace_record(_, id, _, now) returned _
      and last paths.paths_of(_, id) returned own
      and register.has_only(:sealed(id, own, now.size, result))
  }

  claim if succeeds { are_dates_entered() }
  claim if succeeds and not accept_damage {
    not any catalog.replace_record(_, file, _, now) returned _ {
      not contents.was_sound(file, now.size)
    }
  }

  record = catalog.record_of(edit disk, id)
  today = catalog.today(edit disk)
  sealed = bound_by_schedule(edit disk, id, record).sealed(today)
  catalog.replace_record(edit disk, id, record, sealed)
  until = sealed.seal?.until else panic("a sealed record has a date")
  known_as = paths.paths_of(edit disk, id)
  register.add(edit disk, :sealed(id, known_as, sealed.size, until))

  // Every other refusal comes before damage, even the one that would wait for the change to end.
  if disk.is_using_reserve() { fail Problem.no_space }
  if not accept_damage { contents.check(edit disk, id, sealed.size) }
  until
}

// The record once it's append-only, and so bound by the periods of all its names.
fn bound_by_schedule(edit disk: Disk, id: Id, record: Record) -> Record {
  append_only = record.made_append_only()
  term = schedule.term_for(edit disk, id) else return append_only
  append_only.inheriting(term)
}

pub fn retain_until(edit disk: Disk, id: Id, date: Date) {
  claim before catalog.replace_record(_, file, was, now) { advances_in_stage(file, was, now) }
  claim if succeeds {
    last catalog.replace_record(_, id, _, now) returned _ and now.seal?.until == date
  }

  claim before register.add(_, event) { is_true_extension(event) and register.add never called }

  record = catalog.record_of(edit disk, id)
  kept = record.retained_until(date)
  catalog.replace_record(edit disk, id, record, kept)
  if extension_of(id, record, kept) is some(extension) { register_extension(edit disk, extension) }
}

// A move of a sealed file's retention date.
data Extension { id: Id, old_date: Date, new_date: Date }

fn extension_of(id: Id, was: Record, now: Record) -> Extension? {
  (old_date, new_date) = (try was.seal?.until, try now.seal?.until)
  if new_date == old_date { none } else { Extension { id, old_date, new_date } }
}

fn register_extension(edit disk: Disk, extension: Extension) {
  register.add(edit disk, :extended(extension.id, extension.old_date, extension.new_date))
}

// Binds a file, or the files below a folder, by a period that has just come to apply to them.
pub fn pass_down(edit disk: Disk, node: Node, period: Period?) {
  claim before catalog.replace_record(_, file, was, now) { advances_in_stage(file, was, now) }
  claim if succeeds and period is some(applying) {
    any schedule.heirs_of(_, top) returned heirs {
      top == node and every heir in heirs { was_bound_by(heir, term_of(applying)) }
    }
  }

  // Each date that moves is entered, in order of id, and nothing else is.
  claim if succeeds { are_dates_entered() }
  claim before register.add(_, event) { is_true_extension(event) }
  claim every register.add(_, event) returned _ { event is :extended(_, _, _) }
  claim before register_extension(_, next) {
    every register_extension(_, earlier) returned _ { u64(earlier.id) <= u64(next.id) }
  }

  term = term_of(period else return)
  heirs = schedule.heirs_of(edit disk, node)
  var extensions = List<Extension>()
  for done, id in heirs {
    invariant every heir in heirs[..done] { was_bound_by(heir, term) }
    invariant every made in extensions { was_extended(made.id, made.old_date, made.new_date) }
    invariant not any catalog.replace_record(_, file, was, now) returned _ {
      not is_entered(file, was, now, extensions)
    }

    record = catalog.record_of(edit disk, id)
    bound = record.inheriting(term)
    if bound != record { catalog.replace_record(edit disk, id, record, bound) }
    if extension_of(id, record, bound) is some(extension) { extensions.push(extension) }
  }

  // Only the entries are put in order. Storing the records in another order would split the expiry
  // index's pages elsewhere, and so change how many blocks are free.
  extensions.sort_by(extension => u64(extension.id))
  for done, extension in extensions {
    invariant every made in extensions[..done] {
      register.add(_, Event.extended(made.id, made.old_date, made.new_date)) returned _
    }

    // The list is sorted, so this puts the entries in order of id.
    invariant every register_extension(_, earlier) returned _ { extensions[..done].has(earlier) }

    register_extension(edit disk, extension)
  }
}
