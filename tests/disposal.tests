import volume { Due, Volume, block_size, never_due }
import ../store/audit { expect_sound }
import ./helpers { day, empty }

fn volume_with_memo() -> Volume {
  var v = empty()
  v.set_period("/", :days(30))
  v.create("/memo", "Salt the roads.")
  _ = v.seal("/memo")
  v
}

test "a file is due from the day after its date, and goes under all of its names" {
  var v = volume_with_memo()
  v.link("/memo", "/copy")
  id = v.info("/memo").id
  v.advance_to(day("2027-02-06"))
  expect v.due().is_empty()
  expect v.dispose(id) fails :not_due
  v.advance_to(day("2027-02-07"))
  expect v.due() == [Due { id, paths: ["/copy", "/memo"], retained_until: day("2027-02-06") }]
  expect v.truncate("/memo", 0) fails :sealed
  v.dispose(id)
  expect v.due().is_empty() and v.list("/").is_empty() and v.free_blocks() == empty().free_blocks()
}

test "drafts, append-only files and permanent records are never due" {
  var v = volume_with_memo()
  v.retain_until("/memo", never_due)
  for path in ["/draft", "/log"] { v.create(path) }
  v.make_append_only("/log")
  v.advance_to(never_due)
  expect v.due().is_empty()
  expect v.dispose(v.info("/memo").id) fails :not_due
  expect v.dispose(v.info(each("/draft", "/log")).id) fails :not_sealed
}

test "an old list can't dispose of a file whose date has moved, or of a newer one in its place" {
  var v = volume_with_memo()
  v.advance_to(day("2028-01-01"))
  id = v.due()[0].id
  v.retain_until("/memo", day("2028-01-01"))
  expect v.dispose(id) fails :not_due
  v.advance_to(day("2028-01-02"))
  v.dispose(id)
  v.create("/memo")
  _ = v.seal("/memo")
  v.advance_to(day("2030-01-01"))
  expect v.dispose(id) fails :missing
}

test "pages of a disposal list add up to the whole, in the order of the dates, either side of 1970" {
  var v = Volume.new(1000, day("1969-01-01"))
  v.set_period("/", :days(0))
  for n in 0..600 {
    v.create("/{n}")
    v.retain_until("/{n}", try v.seal("/{n}").plus_days(n * 7 % 100 * 10))
  }

  v.advance_to(day("1980-01-01"))
  whole = v.due()
  expect whole.size == 600 and whole.is_sorted_by(due => due.retained_until)
  expect v.due(0).is_empty()
  limit = each(7, 256, 300)
  is_disposing = each(false, true)
  var paged = List<Due>()
  loop {
    page = v.due(limit, paged.last())
    expect page.size == min(limit, 600 - paged.size)
    if page.is_empty() { break }
    if is_disposing {
      for due in page { v.dispose(due.id) }
    }

    paged.extend(page)
  }

  expect paged == whole
}

test "a disposal list reads a few blocks, however many files aren't due" {
  var v = empty(10_000)
  v.set_period("/", :days(30))
  v.create("/memo")
  _ = v.seal("/memo")
  v.make_folder("/minutes")
  v.set_period("/minutes", :years(30))
  for n in 0..3000 {
    v.create("/minutes/{n}", "Motion carried.")
    _ = v.seal("/minutes/{n}")
  }

  v.advance_to(day("2028-01-01"))
  before = v.blocks_read()
  expect v.due().map(due => due.paths[0]) == ["/memo"]
  expect v.blocks_read() - before <= 12
}

type Held = oldest | middle | newest | all_but_the_last | every_other

fn Held.has(self, n: Int) -> Bool {
  match self {
    :oldest => n < 600
    :middle => 100 <= n < 800
    :newest => n >= 256
    :all_but_the_last => n < 1099
    :every_other => n % 2 == 0
  }
}

test "a large hold hides none of the files that are due around it, on any page" {
  var v = empty(1000), expected = List<Text>()
  v.set_period("/", :days(0))
  for folder in ["/held", "/free"] { v.make_folder(folder) }
  held = each(Held.all)
  for n in 0..1100 {
    path = if held.has(n) { "/held/{n}" } else { "/free/{n}" }
    v.create(path)
    v.retain_until(path, try v.seal(path).plus_days(n / 300))
    if not held.has(n) { expected.push(path) }
  }

  v.place_hold("audit", "/held")
  v.advance_to(day("2028-01-01"))
  whole = v.due()
  expect whole.map(due => due.paths[0]) == expected
  for limit in [1, 100, 256] {
    for start in 0..=whole.size by limit {
      expect v.due(limit, whole[..start].last()) == whole[start..].first_items(limit)
    }
  }
}

test "disposing of a long record with many names and holds leaves nothing of it, and spares the rest" {
  var v = Volume.new(10_000, day("2027-01-07"))
  v.set_period("/", :days(30))
  for path in ["/before", "/recording", "/after"] {
    v.create(path, path.repeat(if path == "/recording" { 600 * block_size } else { 1000 }))
    _ = v.seal(path)
  }

  for n in 0..300 {
    v.make_folder("/{n}")
    v.link("/recording", "/{n}/recording")
    v.place_hold("audit", "/{n}")
  }

  v.advance_to(day("2028-01-01"))
  expect_sound(v.image())
  expect v.holds()[0].paths.size == 300
  v.release_hold("audit")
  v.dispose(v.info("/recording").id)
  expect_sound(v.image())
  expect v.holds().is_empty() and v.list("/299").is_empty()
  for path in ["/before", "/after"] { expect v.read(path) == path.repeat(1000) }
}
