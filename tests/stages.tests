import volume { Volume }
import ./helpers { empty }

fn volume_with_links() -> Volume {
  var v = empty()
  v.create("/minutes", "Motion carried.")
  v.link("/minutes", "/earlier link")
  v.create("/forgery", "Motion failed.")
  v
}

test "an append-only file only grows at its end, through any of its names" {
  var v = volume_with_links()
  v.make_append_only("/minutes")
  v.link("/minutes", "/later link")
  path = each("/minutes", "/earlier link", "/later link")
  expect v.write(path, each(0, 14, 16), "failed.") fails :append_only
  expect v.truncate(path, each(0, 15, 99)) fails :append_only
  expect v.rename("/forgery", path) fails :append_only
  expect v.create(path, "Motion failed.") fails :exists
  expect v.link("/forgery", path) fails :exists
  expect v.make_folder(path) fails :exists
  v.append(path, " Meeting")
  v.write(path, 23, " closed.")
  expect v.read("/minutes") == "Motion carried. Meeting closed."
  expect v.info(path).stage == :append_only
}

test "an append-only file can lose any name but its last" {
  var v = volume_with_links()
  v.make_append_only("/minutes")
  v.remove("/minutes")
  expect v.remove("/earlier link") fails :append_only
}

test "a sealed file can't be altered by any route, through any of its names" {
  var v = volume_with_links()
  v.set_period("/", :years(7))
  if each(false, true) { v.make_append_only("/minutes") }
  _ = v.seal("/minutes")
  v.link("/minutes", "/later link")
  path = each("/minutes", "/earlier link", "/later link")
  expect v.write(path, each(0, 15, 16), "failed.") fails :sealed
  expect v.append(path, " Or not.") fails :sealed
  expect v.truncate(path, each(0, 99)) fails :sealed
  expect v.rename("/forgery", path) fails :sealed
  expect v.create(path, "Motion failed.") fails :exists
  expect v.link("/forgery", path) fails :exists
  expect v.make_folder(path) fails :exists
  expect v.make_append_only(path) fails :sealed
  expect v.seal(path) fails :sealed
  v.remove("/later link")
  v.remove("/earlier link")
  expect v.remove("/minutes") fails :sealed
  expect v.read("/minutes") == "Motion carried." and v.info("/minutes").stage == :sealed
}
