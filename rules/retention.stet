// Retention periods, and the dates that they end on.

import time { Date }

// A period as a schedule states it.
pub type Period = days(u32) | months(u32) | years(u32) | permanent

// The date of a permanent record. The calendar has no later day, so it never passes.
pub const never_due = Date { year: 9999, month: 12, day: 31 }

// Periods that all have to run out. Both units are kept, because which is the longer of 30 days and
// a month depends on when they start.
pub data Term { days: u32, months: u32 }

// Any count that's this large runs past the end of the calendar.
const endless: u32 = 0xffff_ffff

pub fn term_of(period: Period) -> Term {
  match period {
    :days(days) => Term { days, months: 0 }
    :months(months) => Term { days: 0, months }
    :years(years) => Term { days: 0, months: years.checked_mul(12) else endless }
    :permanent => Term { days: 0, months: endless }
  }
}

pub spec fn Term.covers(self, other: Term) -> Bool {
  @days >= other.days and @months >= other.months
}

pub fn Term.with(self, other: Term) -> Term {
  claim result.covers(self) and result.covers(other)

  Term { days: max(@days, other.days), months: max(@months, other.months) }
}

// The last day on which a record that was sealed on `start` has to be kept. A term that runs past
// the end of the calendar is permanent.
pub fn Term.end(self, start: Date) -> Date {
  claim result == never_due or (start.plus_days(@days) is some(date) and result >= date)
  claim result == never_due or (start.plus_months(@months) is some(date) and result >= date)
  claim result == (start.plus_days(@days) else never_due)
    or result == (start.plus_months(@months) else never_due)

  max(start.plus_days(@days) else never_due, start.plus_months(@months) else never_due)
}

// The last day of a period, as a clerk would count it on a calendar.
spec fn last_day(period: Period, start: Date) -> Date {
  match period {
    :days(days) => start.plus_days(days) else never_due
    :months(months) => start.plus_months(months) else never_due
    :years(years) => start.plus_months(12 * years) else never_due
    :permanent => never_due
  }
}

// A period ends on its own last day, and no sooner when it's one of several in a term.
pub proof fn no_period_is_cut_short(period: Period, term: Term, start: Date) {
  claim term_of(period).end(start) == last_day(period, start)
  claim if term.covers(term_of(period)) { term.end(start) >= last_day(period, start) }

  time.epoch_day_round_trip(start)
}

// So gaining a period never brings a date forward.
pub proof fn longer_terms_end_later(long: Term, short: Term, start: Date) {
  claim if long.covers(short) { long.end(start) >= short.end(start) }
}
