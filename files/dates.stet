// Moves retention dates later, on request or when files come under a longer period.

import time { Date }
import ../paths
import ../rules/record { Record }
import ../rules/retention { Period, Term, term_of }
import ../schedule
import ../store/catalog { Id, Node }
import ../store/disk { Disk }
import ../store/register { Event }
import ./stages { advances_in_stage }

pub fn retain_until(edit disk: Disk, id: Id, date: Date) {
  claim before catalog.replace_record(_, file, was, now) { advances_in_stage(file, was, now) }
  claim if succeeds {
    last catalog.replace_record(_, id, _, now) returned _ and now.seal?.until == date
  }

  claim before register.add(_, event) { is_true_extension(event) and register.add never called }

  record = catalog.record_of(edit disk, id)
  kept = record.retained_until(date)
  catalog.replace_record(edit disk, id, record, kept)
  if extension_of(id, record, kept) is some(extension) { register_extension(edit disk, extension) }
}

// A move of a sealed file's retention date.
data Extension { id: Id, old_date: Date, new_date: Date }

fn extension_of(id: Id, was: Record, now: Record) -> Extension? {
  (old_date, new_date) = (try was.seal?.until, try now.seal?.until)
  if new_date == old_date { none } else { Extension { id, old_date, new_date } }
}

fn register_extension(edit disk: Disk, extension: Extension) {
  register.add(edit disk, :extended(extension.id, extension.old_date, extension.new_date))
}

spec fn was_extended(id: Id, old_date: Date, new_date: Date) -> Bool {
  old_date < new_date and any catalog.replace_record(_, file, was, now) returned _ {
    file == id and was.seal?.until == old_date and now.seal?.until == new_date
  }
}

pub spec fn is_true_extension(event: Event) -> Bool {
  event is :extended(id, old_date, new_date) and was_extended(id, old_date, new_date)
}

// The file's record was found to be bound by the term, or was replaced by one that is.
spec fn was_bound_by(id: Id, term: Term) -> Bool {
  (any catalog.find_record(_, file) returned some(record) {
    file == id and record.is_bound_by(term)
  })
    or any catalog.replace_record(_, file, _, now) returned _ {
      file == id and now.is_bound_by(term)
    }
}

// Binds a file, or the files below a folder, by a period that has just come to apply to them.
pub fn pass_down(edit disk: Disk, node: Node, period: Period?) {
  claim before catalog.replace_record(_, file, was, now) { advances_in_stage(file, was, now) }
  claim if succeeds and period is some(applying) {
    any schedule.heirs_of(_, top) returned heirs {
      top == node and every heir in heirs { was_bound_by(heir, term_of(applying)) }
    }
  }

  // Each date that moves is entered, in order of id, and nothing else is.
  claim if succeeds { are_dates_entered() }
  claim before register.add(_, event) { is_true_extension(event) }
  claim every register.add(_, event) returned _ { event is :extended(_, _, _) }
  claim before register_extension(_, next) {
    every register_extension(_, earlier) returned _ { u64(earlier.id) <= u64(next.id) }
  }

  term = term_of(period else return)
  heirs = schedule.heirs_of(edit disk, node)
  var extensions = List<Extension>()
  for done, id in heirs {
    invariant every heir in heirs[..done] { was_bound_by(heir, term) }
    invariant every made in extensions { was_extended(made.id, made.old_date, made.new_date) }
    invariant not any catalog.replace_record(_, file, was, now) returned _ {
      not is_entered(file, was, now, extensions)
    }

    record = catalog.record_of(edit disk, id)
    bound = record.inheriting(term)
    if bound != record { catalog.replace_record(edit disk, id, record, bound) }
    if extension_of(id, record, bound) is some(extension) { extensions.push(extension) }
  }

  // Only the entries are put in order. Storing the records in another order would split the expiry
  // index's pages elsewhere, and so change how many blocks are free.
  extensions.sort_by(extension => u64(extension.id))
  for done, extension in extensions {
    invariant every made in extensions[..done] {
      register.add(_, Event.extended(made.id, made.old_date, made.new_date)) returned _
    }

    // The list is sorted, so this puts the entries in order of id.
    invariant every register_extension(_, earlier) returned _ { extensions[..done].has(earlier) }

    register_extension(edit disk, extension)
  }
}

// Each file that has been sealed, and each date that has moved, has its entry.
pub spec fn are_dates_entered() -> Bool {
  not any catalog.replace_record(_, id, was, now) returned _ { not is_entered(id, was, now, []) }
}

// `waiting` has the extensions that are about to be entered.
spec fn is_entered(id: Id, was: Record, now: Record, waiting: [Extension]) -> Bool {
  if now.seal is some(seal) {
    if was.seal is some(earlier) {
      seal.until == earlier.until
        or waiting.has(Extension { id, old_date: earlier.until, new_date: seal.until })
        or register.add(_, Event.extended(id, earlier.until, seal.until)) returned _
    } else {
      last paths.paths_of(_, id) returned own
        and register.add(_, Event.sealed(id, own, now.size, seal.until)) returned _
    }
  }
}
