// Removes names, and destroys the files that lose their last.

import ../hold_cache { HoldCache }
import ../holds
import ../paths
import ../problem { Problem }
import ../rules/record { Record, Seal, has_passed }
import ../store/catalog { Id, Name, Node }
import ../store/contents
import ../store/disk { Disk }
import ../store/register
import ./stages { check_stage_allows, is_draft }

// A draft goes with its last name.
pub fn remove_name(edit disk: Disk, edit cache: HoldCache, name: Name, id: Id) {
  claim before destroy(_, file, _) { is_draft(file) and holds.found_none_on(file) }
  claim before destroy(_, file, _) { catalog.has_several_names(_, file) returned false }
  claim before catalog.remove_name(_, lost, file) { lost == name and file == id }
  claim before catalog.remove_name(_, _, file) {
    (holds.found_none_on(file) or (old cache).unheld.has(file))
      and (is_draft(file) or catalog.has_several_names(_, file) returned true)
  }

  // There's one entry if the file is sealed, and otherwise none.
  claim if succeeds {
    last catalog.find_record(_, id) returned some(stored)
      and if stored.stage is :sealed {
        last paths.path_of(_, name) returned lost and register.has_only(:unlinked(id, lost))
      } else {
        register.add never called
      }
  }

  record = catalog.record_of(edit disk, id)
  if not catalog.has_several_names(edit disk, id) {
    return remove_last_name(edit disk, edit cache, name, id, record)
  }

  remove_spare_name(edit disk, edit cache, name, id, record)
  if record.stage is :sealed {
    path = paths.path_of(edit disk, name)
    register.add(edit disk, :unlinked(id, path))
  }
}

// Takes a name from a draft, for another file that's being renamed over it.
pub fn vacate_name(edit disk: Disk, edit cache: HoldCache, name: Name, id: Id) {
  claim before destroy(_, file, _) { is_draft(file) and holds.found_none_on(file) }
  claim before destroy(_, file, _) { catalog.has_several_names(_, file) returned false }
  claim before catalog.remove_name(_, lost, file) { lost == name and file == id }
  claim before catalog.remove_name(_, _, file) {
    (holds.found_none_on(file) or (old cache).unheld.has(file)) and is_draft(file)
  }

  // Only a draft gives way, so there's no entry.
  claim if succeeds { is_draft(id) }
  claim register.add never called

  record = catalog.record_of(edit disk, id)
  is_spare = catalog.has_several_names(edit disk, id)
  check_stage_allows(record, :rename_over)
  if is_spare {
    remove_spare_name(edit disk, edit cache, name, id, record)
  } else {
    remove_last_name(edit disk, edit cache, name, id, record)
  }
}

// Losing a name can't bring a file under a hold, so the cache's answer stays good for its next.
fn remove_spare_name(edit disk: Disk, edit cache: HoldCache, name: Name, id: Id, record: Record) {
  check_stage_allows(record, :remove_spare_name)
  cache.check_not_held(edit disk, id)
  catalog.remove_name(edit disk, name, id)
}

// This destroys the file, so it makes a new search for holds whatever the cache says.
fn remove_last_name(edit disk: Disk, edit cache: HoldCache, name: Name, id: Id, record: Record) {
  check_stage_allows(record, :remove_last_name)
  holds.check_not_held(edit disk, id)
  cache.forget(Node { id, kind: :file })
  catalog.remove_name(edit disk, name, id)
  destroy(edit disk, id, record)
}

pub fn remove_folder(edit disk: Disk, name: Name, id: Id) {
  claim before catalog.remove_name(_, _, folder) {
    holds.found_none_on(folder) and catalog.has_children(_, folder) returned false
  }

  claim before catalog.set_period(_, folder, _) { catalog.has_children(_, folder) returned false }

  if catalog.has_children(edit disk, id) { fail Problem.not_empty }
  holds.check_not_held(edit disk, id)
  catalog.set_period(edit disk, id, none)
  catalog.remove_name(edit disk, name, id)
}

spec fn has_expired(id: Id) -> Bool {
  last catalog.find_record(_, id) returned some(record)
    and record.seal is some(seal)
    and last catalog.today returned today
    and today > seal.until
}

// Removes all the names of a file that's due, and wipes its bytes.
pub fn dispose(edit disk: Disk, id: Id, take note: Text?) {
  claim before destroy(_, file, _) { has_expired(file) and holds.found_none_on(file) }
  claim before destroy(_, file, stored) {
    file == id and last catalog.find_record(_, id) returned some(stored)
  }

  claim before catalog.remove_name(_, _, file) { has_expired(file) and holds.found_none_on(file) }
  claim if succeeds {
    last catalog.names_of(_, id) returned own
      and every name in own { catalog.remove_name(_, name, id) returned _ }
  }

  claim if succeeds {
    last catalog.find_record(_, id) returned some(stored)
      and stored.seal is some(seal)
      and last paths.paths_of(_, id) returned own
      and register.has_only(:disposed(id, own, stored.size, seal.on, seal.until, old note))
  }

  record = catalog.find_record(edit disk, id) else fail Problem.missing
  Seal { on, until } = record.seal else fail Problem.not_sealed
  if not has_passed(until, catalog.today(edit disk)) { fail Problem.not_due }
  holds.check_not_held(edit disk, id)
  known_as = paths.paths_of(edit disk, id)
  register.add(edit disk, :disposed(id, known_as, record.size, on, until, note))
  names = catalog.names_of(edit disk, id)
  for done, name in names {
    invariant every earlier in names[..done] { catalog.remove_name(_, earlier, id) returned _ }

    catalog.remove_name(edit disk, name, id)
  }

  destroy(edit disk, id, record)
}

fn destroy(edit disk: Disk, id: Id, record: Record) {
  claim before contents.shrink(_, file, _, _) { file == id }
  claim before catalog.remove_record(_, file, stored) { file == id and stored == record }

  contents.shrink(edit disk, id, record.size, 0)
  catalog.remove_record(edit disk, id, record)
}

// The register was told that this record went, with its size and its dates.
pub spec fn was_entered_as_gone(id: Id, record: Record) -> Bool {
  record.seal is some(seal) and any register.add(_, event) returned _ {
    event is :disposed(file, _, size, on, until, _)
      and (file, size, on, until) == (id, record.size, seal.on, seal.until)
  }
}
