import volume { Hold, Volume }
import ./helpers { day, empty, nest }

// /roads/bids has a draft, and a sealed file whose date has passed. Each has a second name outside.
fn volume_with_bids() -> Volume {
  var v = empty()
  v.set_period("/", :days(30))
  for path in ["/roads", "/roads/bids", "/roads/unused", "/web"] { v.make_folder(path) }
  for name in ["draft", "sealed"] {
    v.create("/roads/bids/{name}", "Lowest bid wins.")
    v.link("/roads/bids/{name}", "/web/{name}")
  }

  _ = v.seal("/roads/bids/sealed")
  v.advance_to(day("2028-01-01"))
  v
}

test "a hold freezes a subtree, even through names outside it, until it's released" {
  var v = volume_with_bids()
  v.create("/forgery")
  v.place_hold("audit", "/roads")
  folder = each("/roads/bids", "/web")
  expect v.write("{folder}/draft", 0, "Highest") fails :held
  expect v.append("{folder}/draft", " Or not.") fails :held
  expect v.truncate("{folder}/draft", 0) fails :held
  expect v.rename("/forgery", "{folder}/draft") fails :held
  expect v.remove("{folder}/{each("draft", "sealed")}") fails :held
  expect v.remove("/roads/unused") fails :held
  expect v.dispose(v.info("{folder}/sealed").id) fails :held
  expect v.due().is_empty()
  v.release_hold("audit")
  v.truncate("{folder}/draft", 0)
  expect v.due().size == 1 and v.holds().is_empty()
}

test "a file is due only when its last hold is released" {
  var v = volume_with_bids()
  v.place_hold("case 1", "/web/sealed")
  v.place_hold("case 12", "/")
  v.release_hold("case 1")
  expect v.due().is_empty() and v.info("/web/sealed").holds == ["case 12"]
  expect v.release_hold(each("case 1", "case", "case 12\u{0}", "")) fails :no_such_hold
  v.release_hold("case 12")
  expect v.due().size == 1
}

test "a hold follows a file or a folder that's moved out from under it" {
  var v = volume_with_bids()
  v.remove("/web/sealed")
  v.place_hold("audit", "/roads")
  (path, file) = each(("/roads/bids/sealed", "/moved"), ("/roads/bids", "/moved/sealed"))
  v.rename(path, "/moved")
  expect v.info(file).holds == ["audit"] and v.due().is_empty()
  expect v.holds() == [Hold { name: "audit", paths: ["/moved", "/roads"] }]
  v.rename(file, "/moved again")
  expect v.info("/moved again").holds == ["audit"] and v.due().is_empty()
  v.release_hold("audit")
  expect v.due().size == 1
}

test "it follows even if it covers the new place from another folder" {
  var v = volume_with_bids()
  folders: List<Text> = each(["/", "/roads"], ["/roads", "/web"])
  for folder in folders { v.place_hold("audit", folder) }
  v.rename("/roads/bids", "/web/bids")
  expect v.holds() == [Hold { name: "audit", paths: folders + ["/web/bids"] }]
}

test "it doesn't follow a move within its folder, but does follow a spare name out" {
  var v = volume_with_bids()
  v.place_hold("audit", "/roads")
  v.rename("/roads/bids", "/roads/unused/bids")
  v.link("/web/sealed", "/roads/spare")
  expect v.holds() == [Hold { name: "audit", paths: ["/roads"] }]
  v.rename("/roads/spare", "/spare")
  paths: List<Text> = ["/roads", "/roads/unused/bids/sealed", "/spare", "/web/sealed"]
  expect v.holds() == [Hold { name: "audit", paths }]
}

test "a held folder still takes in files and seals them, and they're held at once" {
  var v = volume_with_bids()
  v.place_hold("audit", "/roads")
  v.create("/roads/new", "Late bid.")
  expect v.append("/roads/new", "!") fails :held
  _ = v.seal("/roads/new")
  v.retain_until("/roads/new", day("2040-01-01"))
  expect v.read("/roads/new") == "Late bid."
}

test "a hold needs a name that fits" {
  var v = empty()
  expect v.place_hold(each("", "a\u{0}", "n".repeat(256)), "/") fails :bad_hold_name
  v.place_hold("n".repeat(255), "/")
  expect v.release_hold("n".repeat(9000)) fails :no_such_hold
}

// Seals a new file at this path, and lets its date pass.
fn add_expired(edit v: Volume, path: Str) {
  v.set_period("/", :days(30))
  v.create(path, "Lowest bid wins.")
  _ = v.seal(path)
  v.advance_to(day("2028-01-01"))
}

fn expect_held_until_released(edit v: Volume, path: Str) {
  info = v.info(path)
  expect info.holds == ["audit"] and v.due().is_empty()
  expect v.dispose(info.id) fails :held
  v.release_hold("audit")
  expect v.due().map(due => due.id) == [info.id]
}

test "a hold covers a record however far below it lies, and follows it out" {
  var v = empty()
  folders = ["/"] + nest(edit v, 300)
  path = "{folders[300]}/bid"
  add_expired(edit v, path)
  for folder in folders {
    v.place_hold("audit", folder)
    expect_held_until_released(edit v, path)
  }

  v.place_hold("audit", "/f")
  v.rename(path, "/bid")
  expect_held_until_released(edit v, "/bid")
}

test "a hold over any one of a file's many names covers it" {
  var v = empty()
  add_expired(edit v, "/bid")

  // Names this long fill several pages of the index.
  for n in 0..70 {
    v.make_folder("/{n}")
    v.link("/bid", "/{n}/{"n".repeat(255)}")
  }

  for n in 0..70 {
    v.place_hold("audit", "/{n}")
    expect_held_until_released(edit v, "/bid")
  }
}

test "each of many holds follows a move, and has to be released" {
  var v = empty(1000)
  v.make_folder("/roads")
  add_expired(edit v, "/roads/bid")
  names = List.filled_by(300, n => n.zero_pad(100))
  for name in names { v.place_hold(name, "/roads") }
  v.rename("/roads/bid", "/bid")
  for released, name in names {
    expect v.info("/bid").holds == names[released..] and v.due().is_empty()
    v.release_hold(name)
  }

  expect v.due().size == 1
}
