// Lifting a hold from one path.

import volume { Hold, Volume, block_size }
import ../store/audit { expect_sound }
import ./helpers { create_sealed, day, due_paths, empty, entry, numbers, outcome, suit_on }
import ./samples { under_suit }

// The last version with no lifting saved this. It's the volume that `under_suit` makes.
const before_lifting: [u8] = embed "golden/before_lifting.image"

test "a hold is lifted from one folder and stays on the other, in an older image too" {
  var fresh = under_suit(), v = each(under_suit(), Volume.mount(before_lifting))
  earlier = fresh.register()
  expect earlier.size == 5 and v.register() == earlier and v.due().is_empty()
  v.lift_hold("suit", "/parks", "Order 27-3")
  if each(false, true) { v = Volume.mount(v.image()) }
  expect v.holds() == [suit_on(["/police"])] and due_paths(edit v) == ["/parks/a"]
  v.append("/parks/d", "More.")
  expect v.dispose(v.info("/police/b").id) fails :held

  lifting = entry(6, "2027-01-09", :lifted("suit", "/parks", none, "Order 27-3"))
  expect v.register() == earlier + [lifting] and v.register(first_day: v.today()) == [lifting]
  expect v.register(:lifted) == [lifting] and v.register(:released).is_empty()
  expect numbers(v.register(path: "/parks")) == [2, 4, 6]
  expect_sound(v.image())
}

test "a lifting needs a sound path, and then one that's listed for the hold" {
  var v = under_suit()
  before = v.image()
  expect v.lift_hold("suit", each("/parks/a", "/")) fails :no_such_hold
  unknown = each("audit", "sui", "", "suit\u{0}", "n".repeat(9000))
  expect v.lift_hold(unknown, "/parks") fails :no_such_hold
  for hold in ["suit", unknown] {
    expect v.lift_hold(hold, "/roads") fails :missing
    expect v.lift_hold(hold, "parks") fails :bad_path
    expect v.lift_hold(hold, "/parks/a/x") fails :not_a_folder
  }

  expect v.holds() == [suit_on(["/parks", "/police"])] and v.register().size == 5
  expect v.image() == before
}

test "a refusal doesn't say that a hold is absent, since it may only be unlisted on that path" {
  var v = empty(1000)
  v.make_folder("/parks")
  v.create("/parks/a")
  v.place_hold("suit", "/parks")
  refusals = [
    outcome(() => v.lift_hold("suit", "/parks/a")),
    outcome(() => v.release_hold("audit")),
  ]
  for refusal in refusals {
    expect refusal is some(problem)
      and problem is :no_such_hold
      and "{problem}" == "there's no hold of that name, or it isn't listed on that path"
  }
}

test "a lifting leaves the hold on a path below, and other holds as they are" {
  var v = under_suit()
  v.place_hold("suit", "/parks/a")
  v.place_hold("audit", "/police")
  for path in ["/parks", "/police"] { v.lift_hold("suit", path) }
  expect v.holds() == [Hold { name: "audit", paths: ["/police"] }, suit_on(["/parks/a"])]
  expect v.due().is_empty()
  v.remove("/parks/d")
}

test "a lifting leaves the hold on a path above" {
  var v = under_suit()
  v.place_hold("suit", "/")
  v.lift_hold("suit", "/parks")
  expect v.holds() == [suit_on(["/", "/police"])] and v.due().is_empty()
  v.lift_hold("suit", "/")
  expect due_paths(edit v) == ["/parks/a"]
}

test "lifting a hold from its last path ends it, with no entry for a release" {
  var v = under_suit()
  v.link("/parks/a", "/police/a")
  v.lift_hold("suit", "/parks")
  expect v.due().is_empty()
  v.lift_hold("suit", "/police")
  expect v.holds().is_empty() and due_paths(edit v) == ["/parks/a", "/police/a", "/police/b"]
  expect v.release_hold("suit") fails :no_such_hold
  expect v.register(after: 6) == [
    entry(7, "2027-01-09", :lifted("suit", "/parks", none, none)),
    entry(8, "2027-01-09", :lifted("suit", "/police", none, none)),
  ]
}

test "a hold is lifted from a file by any of its names" {
  var v = under_suit()
  v.create("/c")
  v.link("/c", "/e")
  v.place_hold("audit", "/c")
  expect v.holds()[0] == Hold { name: "audit", paths: ["/c", "/e"] }
  v.lift_hold("audit", "/e")
  expect v.holds() == [suit_on(["/parks", "/police"])]
  v.append("/c", "More.")
  id = v.info("/c").id
  expect v.register(id: id) == [
    entry(6, "2027-01-09", :held("audit", "/c", id)),
    entry(7, "2027-01-09", :lifted("audit", "/e", id, none)),
  ]
}

test "a hold is lifted from a full volume" {
  var v = empty(49)
  v.set_period("/", :days(1))
  id = create_sealed(edit v, "/a", List.filled(40 * block_size, u8(1)))
  expect v.free_blocks() == 0
  for path in ["/", "/a"] { v.place_hold("suit", path) }
  v.advance_to(day("2027-01-09"))
  v.lift_hold("suit", "/", each(none, "n".repeat(10_000)))
  expect v.due().is_empty()
  v.lift_hold("suit", "/a")
  v.dispose(id)
  expect v.free_blocks() == 40
}
