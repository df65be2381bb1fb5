// Holds that follow what's moved.

import volume { Hold, Volume, block_size }
import ./helpers {
  add_expired, create_sealed, day, due_paths, empty, entry, expect_held_until_released, nest,
  suit_on,
}
import ./samples { under_suit, volume_with_bids }

test "a hold follows a file or a folder that's moved out from under it" {
  var v = volume_with_bids()
  v.remove("/web/sealed")
  v.place_hold("audit", "/roads")
  (path, file) = each(("/roads/bids/sealed", "/moved"), ("/roads/bids", "/moved/sealed"))
  v.rename(path, "/moved")
  expect v.info(file).holds == ["audit"] and v.due().is_empty()
  expect v.holds() == [Hold { name: "audit", paths: ["/moved", "/roads"] }]
  v.rename(file, "/moved again")
  expect v.info("/moved again").holds == ["audit"] and v.due().is_empty()
  v.release_hold("audit")
  expect v.due().size == 1
}

test "a hold follows a move even if it covers the new place from another folder" {
  var v = volume_with_bids()
  folders: List<Text> = each(["/", "/roads"], ["/roads", "/web"])
  for folder in folders { v.place_hold("audit", folder) }
  v.rename("/roads/bids", "/web/bids")
  expect v.holds() == [Hold { name: "audit", paths: folders + ["/web/bids"] }]
}

test "a hold doesn't follow a move within its folder, but does follow a spare name out" {
  var v = volume_with_bids()
  v.place_hold("audit", "/roads")
  v.rename("/roads/bids", "/roads/unused/bids")
  v.link("/web/sealed", "/roads/spare")
  expect v.holds() == [Hold { name: "audit", paths: ["/roads"] }]
  v.rename("/roads/spare", "/spare")
  paths: List<Text> = ["/roads", "/roads/unused/bids/sealed", "/spare", "/web/sealed"]
  expect v.holds() == [Hold { name: "audit", paths }]
}

test "a hold follows a record out, however far below it lay" {
  var v = empty()
  path = "{nest(edit v, 300)[299]}/bid"
  add_expired(edit v, path)
  v.place_hold("audit", "/f")
  v.rename(path, "/bid")
  expect_held_until_released(edit v, "/bid")
}

test "each of many holds follows a move, and has to be released" {
  var v = empty(1000)
  v.make_folder("/roads")
  add_expired(edit v, "/roads/bid")
  names = List.filled_by(300, n => n.zero_pad(100))
  for name in names { v.place_hold(name, "/roads") }
  v.rename("/roads/bid", "/bid")
  for released, name in names {
    expect v.info("/bid").holds == names[released..] and v.due().is_empty()
    v.release_hold(name)
  }

  expect v.due().size == 1
}

test "a hold that has followed a move stays until it's lifted from there" {
  var v = under_suit()
  v.rename("/parks/a", "/a")
  v.rename("/parks", "/gardens")
  v.lift_hold("suit", "/gardens")
  expect v.holds() == [suit_on(["/a", "/police"])] and v.due().is_empty()
  v.lift_hold("suit", "/a")
  expect due_paths(edit v) == ["/a"]
}

test "a record doesn't shed a hold by moving to a folder from which it's then lifted" {
  var v = under_suit()
  v.make_folder("/police/old")
  v.rename("/police/b", "/police/old/b")
  (path, file) = each(("/police/old/b", "/parks/moved"), ("/police/old", "/parks/moved/b"))
  v.rename(path, "/parks/moved")
  v.lift_hold("suit", "/parks")
  expect v.holds() == [suit_on(["/parks/moved", "/police"])] and due_paths(edit v) == ["/parks/a"]
  expect v.dispose(v.info(file).id) fails :held
  v.lift_hold("suit", "/parks/moved")
  expect v.due().size == 2
}

// One record, whose date has passed, is named both /police/b and /police/old/b.
fn named_twice_under_suit() -> Volume {
  var v = empty(1000)
  v.set_period("/", :days(1))
  for path in ["/police", "/parks", "/police/old"] { v.make_folder(path) }
  _ = create_sealed(edit v, "/police/b")
  v.link("/police/b", "/police/old/b")
  v.place_hold("suit", "/police")
  v.advance_to(day("2027-01-09"))
  v
}

test "a hold follows a name that's moved out, though the record has another in the folder" {
  var v = named_twice_under_suit()
  v.rename("/police/b", "/parks/b")
  expect v.holds() == [suit_on(["/parks/b", "/police", "/police/old/b"])]
  v.rename("/police/old", "/old")
  v.lift_hold("suit", "/old")
  if each(false, true) { v = Volume.mount(v.image()) }
  expect v.holds() == [suit_on(["/old/b", "/parks/b", "/police"])] and v.due().is_empty()
  expect v.dispose(v.info("/parks/b").id) fails :held
  v.lift_hold("suit", "/parks/b")
  expect due_paths(edit v) == ["/old/b", "/parks/b"]
}

test "a hold that followed one of two names has no entry, and outlasts its lifting from the folder" {
  var v = named_twice_under_suit()
  v.rename("/police/b", "/parks/b")
  v.lift_hold("suit", "/police")
  expect v.holds() == [suit_on(["/parks/b", "/police/old/b"])] and v.due().is_empty()
  expect v.register(:held).size == 1
}

test "a hold doesn't follow a name that stays in its folder, or one that was never in it" {
  var v = named_twice_under_suit()
  v.rename("/police/b", "/police/old/c")
  v.link("/police/old/c", "/parks/b")
  v.rename("/parks/b", "/b")
  expect v.holds() == [suit_on(["/police"])]
  v.lift_hold("suit", "/police")
  expect due_paths(edit v) == ["/b", "/police/old/b", "/police/old/c"]
}

test "narrowing a hold frees what was moved out of the narrower folder beforehand" {
  var v = empty(1000)
  v.set_period("/", :days(1))
  for path in ["/police", "/parks"] { v.make_folder(path) }
  _ = create_sealed(edit v, "/police/b")
  v.place_hold("suit", "/")
  v.rename("/police/b", "/parks/b")
  v.place_hold("suit", "/police")
  v.lift_hold("suit", "/")
  expect v.holds() == [suit_on(["/police"])]
  v.advance_to(day("2027-01-09"))
  expect due_paths(edit v) == ["/parks/b"]
}

test "a held file that isn't sealed can be moved aside and its name reused, with no entry" {
  var v = empty(1000)
  v.create("/log", "Paid 100.")
  v.make_append_only("/log")
  v.place_hold("suit", "/log")
  first = v.info("/log").id
  v.rename("/log", "/old")
  v.create("/log", "Paid 900.")
  expect v.holds() == [suit_on(["/old"])]
  expect v.append("/old", " Paid 5.") fails :held
  v.append("/log", " Paid 5.")
  expect v.register() == [entry(1, "2027-01-07", :held("suit", "/log", first))]
}

test "placing a hold where it has followed a move makes no entry" {
  var v = empty(1000)
  v.make_folder("/police")
  v.create("/police/d")
  v.place_hold("suit", "/police")
  v.rename("/police/d", "/d")
  v.place_hold("suit", "/d")
  v.lift_hold("suit", "/police")
  expect v.holds() == [suit_on(["/d"])]
  expect v.remove("/d") fails :held
  expect v.register() == [
    entry(1, "2027-01-07", :held("suit", "/police", none)),
    entry(2, "2027-01-07", :lifted("suit", "/police", none, none)),
  ]
}

test "a move is refused if its holds could follow only by using the reserve" {
  var v = empty(100)
  v.make_folder("/police")
  v.create("/police/a")
  names = "abcdefghij".char_list().map(letter => "{letter}".repeat(255))
  for name in names { v.place_hold(name, "/police") }
  v.create("/big", List.filled(89 * block_size, u8(1)))
  expect v.free_blocks() == 2
  before = v.image()
  expect v.rename("/police/a", "/a") fails :no_space
  expect v.image() == before

  v.rename("/police/a", "/police/b")
  v.remove("/big")
  v.rename("/police/b", "/b")
  expect v.holds() == names.map(name => Hold { name, paths: ["/b", "/police"] })
}
