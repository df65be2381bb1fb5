// What's entered in the register.

import volume { Event, RegisterEntry, Volume, block_size }
import ./helpers { create_sealed, day, empty, entry }
import ./samples { disposed_minutes, swapped_record }

fn events(edit v: Volume) -> List<Event> { v.register().map(made => made.event) }

test "the register shows what was destroyed, when and on whose approval, but not its bytes" {
  var (v, id) = disposed_minutes()
  if each(false, true) { v = Volume.mount(v.image()) }
  (on, until) = (day("2027-01-07"), day("2034-01-07"))
  expect v.register() == [
    entry(1, "2027-01-07", :period_set("/minutes", :years(7))),
    entry(2, "2027-01-07", :sealed(id, ["/minutes/jan"], 15, until)),
    entry(3, "2034-01-08", :held("Smith v. City", "/minutes", none)),
    entry(4, "2034-03-01", :released("Smith v. City", "Case closed")),
    entry(5, "2034-03-01", :disposed(id, ["/minutes/jan"], 15, on, until, "Resolution 34-12")),
  ]

  expect not v.image().contains("Motion carried.")
}

test "sealing and disposing are entered, with all of the file's paths in byte order" {
  var v = empty()
  v.set_period("/", :days(1))
  v.make_folder("/a")
  v.create("/b", "hello")
  for path in ["/a/z", "/a.z"] { v.link("/b", path) }
  _ = v.seal("/b")
  (id, until) = (v.info("/b").id, day("2027-01-08"))
  expect v.seal("/b") fails :sealed
  expect v.dispose(id, "Too soon") fails :not_due
  v.advance_to(day("2027-01-09"))
  v.dispose(id, "Resolution 27-1")

  paths: List<Text> = ["/a.z", "/a/z", "/b"]
  expect v.register().last_items(2).map(made => (made.date, made.event)) == [
    (day("2027-01-07"), :sealed(id, paths, 5, until)),
    (day("2027-01-09"), :disposed(id, paths, 5, day("2027-01-07"), until, "Resolution 27-1")),
  ]
}

test "a hold is entered once for each thing that it's placed on, and once when it's released" {
  var v = empty()
  v.create("/draft")
  for _ in 0..2 {
    for path in ["/", "/draft"] { v.place_hold("audit", path) }
  }

  v.release_hold("audit", "")
  expect v.release_hold("audit") fails :no_such_hold
  expect events(edit v) == [
    :held("audit", "/", none),
    :held("audit", "/draft", v.info("/draft").id),
    :released("audit", ""),
  ]
}

test "a period is entered when the folder's own one changes, but not when the folder is removed" {
  var v = empty()
  v.make_folder("/a")
  v.set_period("/a", none)
  for _ in 0..2 {
    for path in ["/", "/a"] { v.set_period(path, :years(1)) }
  }

  v.set_period("/a", :months(12))
  v.remove("/a")
  v.set_period("/", none)
  expect events(edit v) == [
    :period_set("/", :years(1)),
    :period_set("/a", :years(1)),
    :period_set("/a", :months(12)),
    :period_set("/", none),
  ]
}

test "the register takes no free block, and goes on growing on a full volume" {
  var v = empty(49)
  v.set_period("/", :days(1))
  id = create_sealed(edit v, "/large", List.filled(40 * block_size, u8(1)))
  for _ in 0..10_000 {
    v.place_hold("audit", "/large")
    v.release_hold("audit")
    expect v.free_blocks() == 0
  }

  v = Volume.mount(v.image())
  v.advance_to(day("2027-01-09"))
  v.dispose(id)
  expect v.register().last()
    is some(RegisterEntry { number: 20_003, event: :disposed(_, _, _, _, _, _), .. })
  expect v.free_blocks() == 40
}

test "a swap shows in the register, but not a draft, a hold that follows or a call that's idle" {
  var (v, first, second) = swapped_record()
  expect first != second and v.info("/jan").holds == ["suit"]
  expect v.register() == [
    entry(1, "2027-01-07", :period_set("/", :years(7))),
    entry(2, "2027-01-07", :sealed(first, ["/jan"], 0, day("2034-01-07"))),
    entry(3, "2027-01-07", :held("audit", "/jan", first)),
    entry(4, "2027-01-07", :moved(first, "/jan", "/old")),
    entry(5, "2027-01-07", :sealed(second, ["/jan"], 0, day("2034-01-07"))),
    entry(6, "2027-02-01", :held("suit", "/h", none)),
    entry(7, "2027-02-01", :moved(second, "/jan", "/h/jan")),
    entry(8, "2027-02-01", :moved(second, "/h/jan", "/jan")),
  ]
}

test "each date that moves is entered after what moved it, in order of id" {
  var v = empty(1000)
  for path in ["/short", "/long"] { v.make_folder(path) }
  v.set_period("/short", :years(1))
  v.set_period("/long", :years(10))
  for path in ["/short/b", "/short/a"] { v.create(path) }
  for path in ["/short/a", "/short/b"] { _ = v.seal(path) }
  (a, b) = (v.info("/short/a").id, v.info("/short/b").id)
  v.link("/short/a", "/long/a")
  v.remove("/long/a")
  v.set_period("/short", :years(5))
  v.set_period("/short", :years(20))
  v.set_period("/short", none)
  v.rename("/short", "/long/short")
  v.retain_until("/long/short/a", day("2050-01-01"))
  expect events(edit v) == [
    :period_set("/short", :years(1)),
    :period_set("/long", :years(10)),
    :sealed(a, ["/short/a"], 0, day("2028-01-07")),
    :sealed(b, ["/short/b"], 0, day("2028-01-07")),
    :linked(a, "/long/a"),
    :extended(a, day("2028-01-07"), day("2037-01-07")),
    :unlinked(a, "/long/a"),
    :period_set("/short", :years(5)),
    :extended(b, day("2028-01-07"), day("2032-01-07")),
    :period_set("/short", :years(20)),
    :extended(b, day("2032-01-07"), day("2047-01-07")),
    :extended(a, day("2037-01-07"), day("2047-01-07")),
    :period_set("/short", none),
    :moved(none, "/short", "/long/short"),
    :extended(a, day("2047-01-07"), day("2050-01-01")),
  ]
}

test "a moved folder gets one entry, and a record that's in it under two names is extended once" {
  var v = empty()
  for path in ["/short", "/long"] { v.make_folder(path) }
  v.set_period("/", :years(1))
  v.set_period("/long", :years(10))
  id = create_sealed(edit v, "/short/a")
  v.link("/short/a", "/short/b")
  v.rename("/short", "/long/short")
  expect events(edit v)[4..]
    == [:moved(none, "/short", "/long/short"), :extended(id, day("2028-01-07"), day("2037-01-07"))]
}

test "a record that replaces a draft has its move entered, and the draft goes with no entry" {
  var v = empty(1000)
  v.set_period("/", :years(7))
  id = create_sealed(edit v, "/a", "Motion carried.")
  v.create("/d", "Draft.")
  expect v.free_blocks() == 989
  v.rename("/a", "/d")
  expect v.free_blocks() == 990 and v.read("/d") == "Motion carried."
  expect events(edit v) == [
    :period_set("/", :years(7)),
    :sealed(id, ["/a"], 15, day("2034-01-07")),
    :moved(id, "/a", "/d"),
  ]
}
