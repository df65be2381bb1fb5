import volume { Volume }

fn volume_with_links() -> Volume {
  var v = Volume.new(100)
  v.create("/minutes", "Motion carried.")
  v.link("/minutes", "/earlier link")
  v.create("/forgery", "Motion failed.")
  v
}

test "an append-only file only grows at its end, through any of its names" {
  var v = volume_with_links()
  v.make_append_only("/minutes")
  v.link("/minutes", "/later link")
  path = each("/minutes", "/earlier link", "/later link")
  expect v.write(path, each(0, 14, 16), "failed.") fails :append_only
  expect v.truncate(path, each(0, 15, 99)) fails :append_only
  expect v.rename("/forgery", path) fails :append_only
  expect v.create(path, "Motion failed.") fails :exists
  v.append(path, " Meeting")
  v.write(path, 23, " closed.")
  expect v.read("/minutes") == "Motion carried. Meeting closed."
  expect v.info(path).stage == :append_only
}

test "an append-only file can lose any name but its last" {
  var v = volume_with_links()
  v.make_append_only("/minutes")
  v.remove("/minutes")
  expect v.remove("/earlier link") fails :append_only
}
