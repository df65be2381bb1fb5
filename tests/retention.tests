import volume { Period, Volume, never_due }
import ./helpers { day, empty, nest }

test "a folder has its own period, or that of the nearest one above" (own: Period) {
  var v = empty()
  for path in ["/clerk", "/clerk/agendas", "/clerk/agendas/2027"] { v.make_folder(path) }
  expect v.period("/clerk/agendas/2027") is none
  v.set_period("/clerk", :years(7))
  v.set_period("/clerk/agendas", own)
  expect v.period("/clerk/agendas/2027") == own and v.period("/") is none
  v.set_period("/clerk/agendas", none)
  expect v.period("/clerk/agendas/2027") == :years(7)
}

fn volume_with_schedule() -> Volume {
  var v = empty()
  for path in ["/short", "/long", "/loose"] { v.make_folder(path) }
  v.set_period("/short", :days(30))
  v.set_period("/long", :years(7))
  v
}

test "a period runs from the day of sealing, and the longest of a file's names counts" {
  var v = volume_with_schedule()
  for path in ["/short/a", "/short/b"] { v.create(path) }
  v.link("/short/b", "/long/b")
  v.advance_to(day("2027-03-01"))
  expect v.seal("/short/a") == day("2027-03-31") and v.seal("/short/b") == day("2034-03-01")
  expect v.info("/long/b").sealed_on == day("2027-03-01")
}

test "a file with no period isn't sealed" {
  var v = volume_with_schedule()
  v.create("/loose/a")
  expect v.seal("/loose/a") fails :no_period
  expect v.info("/loose/a").stage == :draft
  v.set_period("/", :permanent)
  expect v.seal("/loose/a") == never_due
}

test "an append-only file keeps its period when it's moved, but a draft doesn't" {
  var v = volume_with_schedule()
  for path in ["/long/draft", "/long/log"] { v.create(path) }
  v.make_append_only("/long/log")
  for name in ["draft", "log"] { v.rename("/long/{name}", "/short/{name}") }
  expect v.seal("/short/draft") == day("2027-02-06") and v.seal("/short/log") == day("2034-01-07")
}

test "neither a retention date nor the volume's date moves back" {
  var v = volume_with_schedule()
  v.create("/short/a")
  expect v.retain_until("/short/a", day("2030-01-01")) fails :not_sealed
  _ = v.seal("/short/a")
  v.retain_until("/short/a", day("2030-01-01"))
  expect v.retain_until("/short/a", day("2029-12-31")) fails :earlier_date
  expect v.info("/short/a").retained_until == day("2030-01-01")
  expect v.advance_to(day("2027-01-06")) fails :earlier_date
  expect v.today() == day("2027-01-07")
}

type Route = move_file | move_folder | link | set_period | unset_period

test "a record gains a longer period however it comes under one, and never loses it" {
  var v = volume_with_schedule()
  for path in ["/short/box", "/short/box/inner"] { v.make_folder(path) }
  for name in ["sealed", "log"] { v.create("/short/box/inner/{name}") }
  v.make_append_only("/short/box/inner/log")
  expect v.seal("/short/box/inner/sealed") == day("2027-02-06")
  v.advance_to(day("2027-06-01"))
  match each(Route.all) {
    :move_file => for name in ["sealed", "log"] {
      v.rename("/short/box/inner/{name}", "/long/{name}")
      v.rename("/long/{name}", "/short/box/inner/{name}")
    }
    :move_folder => {
      v.rename("/short/box", "/long/box")
      v.rename("/long/box", "/short/box")
    }
    :link => for name in ["sealed", "log"] {
      v.link("/short/box/inner/{name}", "/long/{name}")
      v.remove("/long/{name}")
    }
    :set_period => {
      v.set_period("/short", :years(7))
      v.set_period("/short", :days(1))
    }
    :unset_period => {
      v.set_period("/", :years(7))
      v.set_period("/short", none)
      v.set_period("/", none)
    }
  }

  expect v.info("/short/box/inner/sealed").retained_until == day("2034-01-07")
  expect v.seal("/short/box/inner/log") == day("2034-06-01")
}

test "a folder with its own period shields its records from those above" {
  var v = volume_with_schedule()
  v.create("/short/a")
  _ = v.seal("/short/a")
  v.set_period("/", :permanent)
  v.rename("/short", "/long/short")
  v.set_period("/long", :years(50))
  expect v.info("/long/short/a").retained_until == day("2027-02-06")
}

test "a period reaches every record below it, however deep or crowded the folders" {
  var v = empty(1000)
  folders = nest(edit v, 300)
  paths = folders.map(folder => "{folder}/a") + List.filled_by(1100, n => "/f/{n}")
  v.set_period("/", :days(30))
  for path in paths {
    v.create(path)
    expect v.seal(path) == day("2027-02-06")
  }

  v.set_period("/f", :years(7))
  v.advance_to(day("2034-01-07"))
  expect v.due().is_empty()
  v.advance_to(day("2034-01-08"))
  expect v.due().size == paths.size
}

test "the longest period counts, whichever of a file's many names has it" {
  var v = volume_with_schedule()
  v.create("/short/a")
  for n in 0..70 {
    v.make_folder("/short/{n}")
    v.link("/short/a", "/short/{n}/{"n".repeat(255)}")
  }

  v.set_period("/short/{each(0, 35, 69)}", :years(7))
  expect v.seal("/short/a") == day("2034-01-07")
}

test "a period that's too long can't be taken back from a file that it reached, unless it's a draft" {
  var v = empty(1000)
  v.set_period("/", :years(7))
  v.make_folder("/deeds")
  v.set_period("/deeds", :permanent)
  v.create("/a")
  _ = v.seal("/a")
  v.set_period("/", :years(70))
  v.set_period("/", :years(7))
  expect v.info("/a").retained_until == day("2097-01-07")

  for path in ["/log", "/d"] { v.create(path) }
  v.make_append_only("/log")
  for path in ["/log", "/d"] {
    v.rename(path, "/deeds{path}")
    v.rename("/deeds{path}", path)
  }

  expect v.seal("/log") == day("9999-12-31") and v.seal("/d") == day("2034-01-07")
}
