// Lifting a hold from one path.

import volume { Hold, Volume, block_size }
import ../store/audit { expect_sound }
import ./helpers { create_sealed, day, empty, entry, numbers, outcome }

// The last version with no lifting saved this. It's the volume that `under_suit` makes.
const before_lifting: [u8] = embed "golden/before_lifting.image"

// Both records' dates have passed, and the register has five entries.
fn under_suit() -> Volume {
  var v = empty(1000)
  v.set_period("/", :days(1))
  for path in ["/parks", "/police"] { v.make_folder(path) }
  for path in ["/parks/a", "/police/b"] { _ = create_sealed(edit v, path) }
  v.create("/parks/d")
  for path in ["/parks", "/police"] { v.place_hold("suit", path) }
  v.advance_to(day("2027-01-09"))
  v
}

fn suit_on(take paths: List<Text>) -> Hold { Hold { name: "suit", paths } }

fn due_paths(edit v: Volume) -> List<Text> { v.due().flat_map(due => due.paths) }

test "a hold is lifted from one folder and stays on the other, in an older image too" {
  var fresh = under_suit(), v = each(under_suit(), Volume.mount(before_lifting))
  earlier = fresh.register()
  expect earlier.size == 5 and v.register() == earlier and v.due().is_empty()
  v.lift_hold("suit", "/parks", "Order 27-3")
  if each(false, true) { v = Volume.mount(v.image()) }
  expect v.holds() == [suit_on(["/police"])] and due_paths(edit v) == ["/parks/a"]
  v.append("/parks/d", "More.")
  expect v.dispose(v.info("/police/b").id) fails :held

  lifting = entry(6, "2027-01-09", :lifted("suit", "/parks", none, "Order 27-3"))
  expect v.register() == earlier + [lifting] and v.register(first_day: v.today()) == [lifting]
  expect v.register(:lifted) == [lifting] and v.register(:released).is_empty()
  expect numbers(v.register(path: "/parks")) == [2, 4, 6]
  expect_sound(v.image())
}

test "a lifting needs a sound path, and then one that's listed for the hold" {
  var v = under_suit()
  before = v.image()
  expect v.lift_hold("suit", each("/parks/a", "/")) fails :no_such_hold
  unknown = each("audit", "sui", "", "suit\u{0}", "n".repeat(9000))
  expect v.lift_hold(unknown, "/parks") fails :no_such_hold
  for hold in ["suit", unknown] {
    expect v.lift_hold(hold, "/roads") fails :missing
    expect v.lift_hold(hold, "parks") fails :bad_path
    expect v.lift_hold(hold, "/parks/a/x") fails :not_a_folder
  }

  expect v.holds() == [suit_on(["/parks", "/police"])] and v.register().size == 5
  expect v.image() == before
}

test "a lifting leaves the hold on a path below, and other holds as they are" {
  var v = under_suit()
  v.place_hold("suit", "/parks/a")
  v.place_hold("audit", "/police")
  for path in ["/parks", "/police"] { v.lift_hold("suit", path) }
  expect v.holds() == [Hold { name: "audit", paths: ["/police"] }, suit_on(["/parks/a"])]
  expect v.due().is_empty()
  v.remove("/parks/d")
}

test "a lifting leaves the hold on a path above" {
  var v = under_suit()
  v.place_hold("suit", "/")
  v.lift_hold("suit", "/parks")
  expect v.holds() == [suit_on(["/", "/police"])] and v.due().is_empty()
  v.lift_hold("suit", "/")
  expect due_paths(edit v) == ["/parks/a"]
}

test "lifting a hold from its last path ends it, with no entry for a release" {
  var v = under_suit()
  v.link("/parks/a", "/police/a")
  v.lift_hold("suit", "/parks")
  expect v.due().is_empty()
  v.lift_hold("suit", "/police")
  expect v.holds().is_empty() and due_paths(edit v) == ["/parks/a", "/police/a", "/police/b"]
  expect v.release_hold("suit") fails :no_such_hold
  expect v.register(after: 6) == [
    entry(7, "2027-01-09", :lifted("suit", "/parks", none, none)),
    entry(8, "2027-01-09", :lifted("suit", "/police", none, none)),
  ]
}

test "a hold is lifted from a file by any of its names" {
  var v = under_suit()
  v.create("/c")
  v.link("/c", "/e")
  v.place_hold("audit", "/c")
  expect v.holds()[0] == Hold { name: "audit", paths: ["/c", "/e"] }
  v.lift_hold("audit", "/e")
  expect v.holds() == [suit_on(["/parks", "/police"])]
  v.append("/c", "More.")
  id = v.info("/c").id
  expect v.register(id: id) == [
    entry(6, "2027-01-09", :held("audit", "/c", id)),
    entry(7, "2027-01-09", :lifted("audit", "/e", id, none)),
  ]
}

test "a hold is lifted from a full volume" {
  var v = empty(49)
  v.set_period("/", :days(1))
  id = create_sealed(edit v, "/a", List.filled(40 * block_size, u8(1)))
  expect v.free_blocks() == 0
  for path in ["/", "/a"] { v.place_hold("suit", path) }
  v.advance_to(day("2027-01-09"))
  v.lift_hold("suit", "/", each(none, "n".repeat(10_000)))
  expect v.due().is_empty()
  v.lift_hold("suit", "/a")
  v.dispose(id)
  expect v.free_blocks() == 40
}

test "a hold that has followed a move stays until it's lifted from there" {
  var v = under_suit()
  v.rename("/parks/a", "/a")
  v.rename("/parks", "/gardens")
  v.lift_hold("suit", "/gardens")
  expect v.holds() == [suit_on(["/a", "/police"])] and v.due().is_empty()
  v.lift_hold("suit", "/a")
  expect due_paths(edit v) == ["/a"]
}

test "a record doesn't shed a hold by moving to a folder from which it's then lifted" {
  var v = under_suit()
  v.make_folder("/police/old")
  v.rename("/police/b", "/police/old/b")
  (path, file) = each(("/police/old/b", "/parks/moved"), ("/police/old", "/parks/moved/b"))
  v.rename(path, "/parks/moved")
  v.lift_hold("suit", "/parks")
  expect v.holds() == [suit_on(["/parks/moved", "/police"])] and due_paths(edit v) == ["/parks/a"]
  expect v.dispose(v.info(file).id) fails :held
  v.lift_hold("suit", "/parks/moved")
  expect v.due().size == 2
}

// One record, whose date has passed, is named both /police/b and /police/old/b.
fn named_twice_under_suit() -> Volume {
  var v = empty(1000)
  v.set_period("/", :days(1))
  for path in ["/police", "/parks", "/police/old"] { v.make_folder(path) }
  _ = create_sealed(edit v, "/police/b")
  v.link("/police/b", "/police/old/b")
  v.place_hold("suit", "/police")
  v.advance_to(day("2027-01-09"))
  v
}

test "a hold follows a name that's moved out, though the record has another in the folder" {
  var v = named_twice_under_suit()
  v.rename("/police/b", "/parks/b")
  expect v.holds() == [suit_on(["/parks/b", "/police", "/police/old/b"])]
  v.rename("/police/old", "/old")
  v.lift_hold("suit", "/old")
  if each(false, true) { v = Volume.mount(v.image()) }
  expect v.holds() == [suit_on(["/old/b", "/parks/b", "/police"])] and v.due().is_empty()
  expect v.dispose(v.info("/parks/b").id) fails :held
  v.lift_hold("suit", "/parks/b")
  expect due_paths(edit v) == ["/old/b", "/parks/b"]
}

test "it stays on that record when it's lifted from the folder, and following makes no entry" {
  var v = named_twice_under_suit()
  v.rename("/police/b", "/parks/b")
  v.lift_hold("suit", "/police")
  expect v.holds() == [suit_on(["/parks/b", "/police/old/b"])] and v.due().is_empty()
  expect v.register(:held).size == 1
}

test "a hold doesn't follow a name that stays in its folder, or one that was never in it" {
  var v = named_twice_under_suit()
  v.rename("/police/b", "/police/old/c")
  v.link("/police/old/c", "/parks/b")
  v.rename("/parks/b", "/b")
  expect v.holds() == [suit_on(["/police"])]
  v.lift_hold("suit", "/police")
  expect due_paths(edit v) == ["/b", "/police/old/b", "/police/old/c"]
}

test "a refusal doesn't say that a hold is absent, since it may only be unlisted on that path" {
  var v = empty(1000)
  v.make_folder("/parks")
  v.create("/parks/a")
  v.place_hold("suit", "/parks")
  refusals = [
    outcome(() => v.lift_hold("suit", "/parks/a")),
    outcome(() => v.release_hold("audit")),
  ]
  for refusal in refusals {
    expect refusal is some(problem)
      and problem is :no_such_hold
      and "{problem}" == "there's no hold of that name, or it isn't listed on that path"
  }
}

test "narrowing a hold frees what was moved out of the narrower folder beforehand" {
  var v = empty(1000)
  v.set_period("/", :days(1))
  for path in ["/police", "/parks"] { v.make_folder(path) }
  _ = create_sealed(edit v, "/police/b")
  v.place_hold("suit", "/")
  v.rename("/police/b", "/parks/b")
  v.place_hold("suit", "/police")
  v.lift_hold("suit", "/")
  expect v.holds() == [suit_on(["/police"])]
  v.advance_to(day("2027-01-09"))
  expect due_paths(edit v) == ["/parks/b"]
}

test "a held file that isn't sealed can be moved aside and its name reused, with no entry" {
  var v = empty(1000)
  v.create("/log", "Paid 100.")
  v.make_append_only("/log")
  v.place_hold("suit", "/log")
  first = v.info("/log").id
  v.rename("/log", "/old")
  v.create("/log", "Paid 900.")
  expect v.holds() == [suit_on(["/old"])]
  expect v.append("/old", " Paid 5.") fails :held
  v.append("/log", " Paid 5.")
  expect v.register() == [entry(1, "2027-01-07", :held("suit", "/log", first))]
}

test "placing a hold where it has followed a move makes no entry" {
  var v = empty(1000)
  v.make_folder("/police")
  v.create("/police/d")
  v.place_hold("suit", "/police")
  v.rename("/police/d", "/d")
  v.place_hold("suit", "/d")
  v.lift_hold("suit", "/police")
  expect v.holds() == [suit_on(["/d"])]
  expect v.remove("/d") fails :held
  expect v.register() == [
    entry(1, "2027-01-07", :held("suit", "/police", none)),
    entry(2, "2027-01-07", :lifted("suit", "/police", none, none)),
  ]
}

test "a move is refused if its holds could follow only by using the reserve" {
  var v = empty(100)
  v.make_folder("/police")
  v.create("/police/a")
  names = "abcdefghij".char_list().map(letter => "{letter}".repeat(255))
  for name in names { v.place_hold(name, "/police") }
  v.create("/big", List.filled(89 * block_size, u8(1)))
  expect v.free_blocks() == 2
  before = v.image()
  expect v.rename("/police/a", "/a") fails :no_space
  expect v.image() == before

  v.rename("/police/a", "/police/b")
  v.remove("/big")
  v.rename("/police/b", "/b")
  expect v.holds() == names.map(name => Hold { name, paths: ["/b", "/police"] })
}
