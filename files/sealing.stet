// Moves a file on to its next stage: append-only, and then sealed.

import time { Date }
import ../paths
import ../problem { Problem }
import ../rules/record { Record, Seal }
import ../schedule
import ../store/catalog { Id }
import ../store/contents
import ../store/disk { Disk }
import ../store/register
import ./dates { are_dates_entered }
import ./stages { only_advances }

// The record is bound by the periods of all the file's names.
spec fn follows_schedule(id: Id, record: Record) -> Bool {
  record.stage is not :draft
    and last schedule.term_for(_, id) returned found
    and if found is some(term) { record.is_bound_by(term) }
}

pub fn make_append_only(edit disk: Disk, id: Id) {
  claim before catalog.replace_record(_, file, was, now) { only_advances(file, was, now) }
  claim before catalog.replace_record(_, _, _, now) { now.stage is :append_only }
  claim before catalog.replace_record(_, file, _, now) { follows_schedule(file, now) }
  claim if succeeds { catalog.replace_record(_, id) returned _ }
  claim if succeeds { are_dates_entered() }

  record = catalog.record_of(edit disk, id)
  catalog.replace_record(edit disk, id, record, bound_by_schedule(edit disk, id, record))
}

pub fn seal(edit disk: Disk, id: Id, accept_damage: Bool) -> Date {
  claim before catalog.replace_record(_, file, was, now) { only_advances(file, was, now) }
  claim before catalog.replace_record(_, file, _, now) { follows_schedule(file, now) }

  // The seal bears the volume's date, and runs for every period that the file has ever inherited.
  claim if succeeds {
    last catalog.replace_record(_, id, _, now) returned _
      and last catalog.today returned day
      and now.term is some(term)
      and now.seal == Seal { on: day, until: term.end(day) }
      and result == term.end(day)
  }

  claim if succeeds {
    last catalog.replace_record(_, id, _, now) returned _
      and last paths.paths_of(_, id) returned own
      and register.has_only(:sealed(id, own, now.size, result))
  }

  claim if succeeds { are_dates_entered() }
  claim if succeeds and not accept_damage {
    not any catalog.replace_record(_, file, _, now) returned _ {
      not contents.was_sound(file, now.size)
    }
  }

  record = catalog.record_of(edit disk, id)
  today = catalog.today(edit disk)
  sealed = bound_by_schedule(edit disk, id, record).sealed(today)
  catalog.replace_record(edit disk, id, record, sealed)
  until = sealed.seal?.until else panic("a sealed record has a date")
  known_as = paths.paths_of(edit disk, id)
  register.add(edit disk, :sealed(id, known_as, sealed.size, until))

  // Every other refusal comes before damage, even the one that would wait for the change to end.
  if disk.is_using_reserve() { fail Problem.no_space }
  if not accept_damage { contents.check(edit disk, id, sealed.size) }
  until
}

// The record once it's append-only, and so bound by the periods of all its names.
fn bound_by_schedule(edit disk: Disk, id: Id, record: Record) -> Record {
  append_only = record.made_append_only()
  term = schedule.term_for(edit disk, id) else return append_only
  append_only.inheriting(term)
}
