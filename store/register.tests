const first_day = Date { year: 2027, month: 1, day: 7 }

fn expect_entries(edit disk: Disk, events: [Event]) {
  expect count(edit disk) == events.size
  for at, event in events {
    expect entry_at(edit disk, at + 1) == Entry { number: at + 1, date: first_day, event }
  }
}

test "entries are numbered from 1, and read back as they were made" (events: List<Event>) {
  var disk = catalog.format(16, first_day)
  for event in events { disk.change((edit d) => add(edit d, event)) }
  disk = Disk.mount(disk.image())
  expect_entries(edit disk, events)
}

test "an entry can be of any length, and takes no free block" {
  var disk = catalog.format(16, first_day)
  sizes = List.filled_by(2 * part_size + 10, size => size) + [300_000]
  events = sizes.map(size => Event.released("audit", "n".repeat(size)))
  for event in events { disk.change((edit d) => add(edit d, event)) }
  expect_entries(edit disk, events)
  expect disk.free_blocks() == 7
}

test "a change that fails leaves no entry and no gap, even if it made the first" {
  var disk = catalog.format(16, first_day)
  events = [Event.released("audit", none), Event.released("suit", "")]
  for event in events {
    before = disk.image()
    expect disk.change((edit d) => {
      add(edit d, :released("refused", "n".repeat(10_000)))
      for _ in 0..16 { _ = d.allocate() }
    }) fails :no_space

    expect disk.image() == before
    disk.change((edit d) => add(edit d, event))
  }

  expect_entries(edit disk, events)
}
