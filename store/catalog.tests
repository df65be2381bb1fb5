import random

fn some_date(edit rng: random.Rng) -> Date {
  // A few days at each end of the calendar, and on each side of a change in a key's upper bytes.
  days = [0, 256, 65_536, -first_day_number, 3_652_424][rng.below(5)] + rng.below(3) - 1
  Date.from_day_number(days.clamp(0, 3_652_424) + first_day_number)
}

fn some_row(edit rng: random.Rng) -> Expiry {
  Expiry { date: some_date(edit rng), id: Id(u64(rng.below(256)) << (8 * rng.below(8))) }
}

fn Expiry.rank(self) -> (Date, u64) { (@date, u64(@id)) }

fn sealed_until(date: Date) -> Record {
  Record { stage: :sealed, term: Term { days: 0, months: 0 }, seal: Seal { on: date, until: date } }
}

// This is what the proof that every due file is offered takes for granted.
test "a batch of the expiry index is the next rows, by date and then id" (seed: u32) {
  var rng = random.new(seed), disk = format(100, some_date(edit rng))
  var indexed = Set.of(List.filled_by(600, _ => some_row(edit rng))).keys()
  indexed.sort_by(row => row.rank())
  disk.change(
    (edit d) => for row in reverse indexed {
      replace_record(edit d, row.id, Record {}, sealed_until(row.date))
    }
  )

  expect expiries_after(edit disk, none, 1000) == indexed
  for limit in [0, 1, 256, 1000] {
    for last in [some_row(edit rng), indexed[rng.below(indexed.size)]] {
      rest = indexed.filter(row => row.rank() > last.rank())
      expect expiries_after(edit disk, last, limit) == rest.first_items(limit)
    }
  }
}
