// What the volume keeps about each file, and what may be done to a file at each stage.

import time { Date }
import ../problem { Problem }
import ./retention { Term }

pub type Stage = draft | append_only | sealed

// `until` is the retention date, which is the last day that the file has to be kept.
pub data Seal { on: Date, until: Date }

// `term` has every period that the file has inherited since it stopped being a draft, so that
// moving it to a folder with a shorter one, even before it's sealed, can't hasten its disposal.
pub data Record { size: Size = 0, stage: Stage = :draft, term: Term? = none, seal: Seal? = none }
  where (stage is :sealed) == (seal is not none) and (seal is none or term is not none)

// What no change to a record may ever do, whatever the call.
pub spec fn Record.may_become(self, next: Record) -> Bool {
  match @stage {
    :draft => true
    :append_only => next.stage is not :draft and next.size >= @size and next.keeps_term_of(self)
    :sealed => next.size == @size and next.keeps_term_of(self) and next.keeps_dates_of(self)
  }
}

spec fn Record.keeps_term_of(self, earlier: Record) -> Bool {
  if earlier.term is some(was) { @term is some(now) and now.covers(was) }
}

spec fn Record.keeps_dates_of(self, earlier: Record) -> Bool {
  if earlier.seal is some(was) {
    @seal is some(now) and now.on == was.on and now.until >= was.until
  }
}

// The file has taken on this term, and if it's sealed, it's kept at least until that runs out.
pub spec fn Record.is_bound_by(self, inherited: Term) -> Bool {
  @stage is :draft
    or (@term is some(term)
      and term.covers(inherited)
      and if @seal is some(seal) { seal.until >= inherited.end(seal.on) })
}

// Every route to altering a file, or losing it.
pub type Alteration =
  | write_within  // at any offset but the end
  | write_at_end
  | resize
  | rename_over
  | remove_spare_name
  | remove_last_name

pub table refusal(stage: Stage, alteration: Alteration) -> Problem? {
  :draft       | _                  => none
  _            | :remove_spare_name => none
  :append_only | :write_at_end      => none
  :append_only | _                  => :append_only
  :sealed      | _                  => :sealed
}

// A file is kept through the whole of its retention date.
pub fn has_passed(date: Date, today: Date) -> Bool { date < today }

pub fn Record.made_append_only(self) -> Record {
  claim fails == (@stage is :sealed)
  claim if succeeds { @may_become(result) and result.stage is :append_only }

  if @stage is :sealed { fail Problem.sealed }
  Record { ..self, stage: :append_only }
}

pub fn Record.sealed(self, today: Date) -> Record {
  claim fails == (@stage is :sealed or @term is none)
  claim if succeeds and @term is some(term) {
    @may_become(result) and result.seal == Seal { on: today, until: term.end(today) }
  }

  if @stage is :sealed { fail Problem.sealed }

  // A guess could never be put right, as a date can't move back and a disposal can't be undone.
  term = @term else fail Problem.no_period
  Record { ..self, stage: :sealed, seal: Seal { on: today, until: term.end(today) } }
}

// Adds a folder's period to those that the file has. A draft isn't bound by any.
pub fn Record.inheriting(self, inherited: Term) -> Record {
  claim @may_become(result)
  claim if @stage is not :draft { result.term is some(term) and term.covers(inherited) }
  claim if result.seal is some(seal) { seal.until >= inherited.end(seal.on) }

  if @stage is :draft { return self }
  term = if @term is some(own) { own.with(inherited) } else { inherited }
  seal = @seal.map(seal => Seal { ..seal, until: max(seal.until, inherited.end(seal.on)) })
  Record { ..self, term, seal }
}

pub fn Record.retained_until(self, date: Date) -> Record {
  claim succeeds == (@seal is some(seal) and date >= seal.until)
  claim if succeeds { @may_become(result) and result.seal?.until == date }

  seal = @seal else fail Problem.not_sealed
  if date < seal.until { fail Problem.earlier_date }
  Record { ..self, seal: Seal { ..seal, until: date } }
}
