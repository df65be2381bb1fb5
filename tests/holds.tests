// What a hold covers and forbids, until it's released.

import ./helpers { add_expired, day, empty, expect_held_until_released, nest }
import ./samples { volume_with_bids }

test "a hold freezes a subtree, even through names outside it, until it's released" {
  var v = volume_with_bids()
  v.create("/forgery")
  v.place_hold("audit", "/roads")
  folder = each("/roads/bids", "/web")
  expect v.write("{folder}/draft", 0, "Highest") fails :held
  expect v.append("{folder}/draft", " Or not.") fails :held
  expect v.truncate("{folder}/draft", 0) fails :held
  expect v.rename("/forgery", "{folder}/draft") fails :held
  expect v.remove("{folder}/{each("draft", "sealed")}") fails :held
  expect v.remove("/roads/unused") fails :held
  expect v.dispose(v.info("{folder}/sealed").id) fails :held
  expect v.due().is_empty()
  v.release_hold("audit")
  v.truncate("{folder}/draft", 0)
  expect v.due().size == 1 and v.holds().is_empty()
}

test "a file is due only when its last hold is released" {
  var v = volume_with_bids()
  v.place_hold("case 1", "/web/sealed")
  v.place_hold("case 12", "/")
  v.release_hold("case 1")
  expect v.due().is_empty() and v.info("/web/sealed").holds == ["case 12"]
  expect v.release_hold(each("case 1", "case", "case 12\u{0}", "")) fails :no_such_hold
  v.release_hold("case 12")
  expect v.due().size == 1
}

test "a held folder still takes in files and seals them, and they're held at once" {
  var v = volume_with_bids()
  v.place_hold("audit", "/roads")
  v.create("/roads/new", "Late bid.")
  expect v.append("/roads/new", "!") fails :held
  _ = v.seal("/roads/new")
  v.retain_until("/roads/new", day("2040-01-01"))
  expect v.read("/roads/new") == "Late bid."
}

test "a hold needs a name that fits" {
  var v = empty()
  expect v.place_hold(each("", "a\u{0}", "n".repeat(256)), "/") fails :bad_hold_name
  v.place_hold("n".repeat(255), "/")
  expect v.release_hold("n".repeat(9000)) fails :no_such_hold
}

test "a hold covers a record however far below it lies" {
  var v = empty()
  folders = ["/"] + nest(edit v, 300)
  path = "{folders[300]}/bid"
  add_expired(edit v, path)
  for folder in folders {
    v.place_hold("audit", folder)
    expect_held_until_released(edit v, path)
  }
}

test "a hold over any one of a file's many names covers it" {
  var v = empty()
  add_expired(edit v, "/bid")

  // Names this long fill several pages of the index.
  for n in 0..70 {
    v.make_folder("/{n}")
    v.link("/bid", "/{n}/{"n".repeat(255)}")
  }

  for n in 0..70 {
    v.place_hold("audit", "/{n}")
    expect_held_until_released(edit v, "/bid")
  }
}
