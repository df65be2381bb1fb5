// What's entered in the register.

import ./helpers { day, empty }

test "sealing and disposing are entered, with all of the file's paths in byte order" {
  var v = empty()
  v.set_period("/", :days(1))
  v.make_folder("/a")
  v.create("/b", "hello")
  for path in ["/a/z", "/a.z"] { v.link("/b", path) }
  _ = v.seal("/b")
  (id, until) = (v.info("/b").id, day("2027-01-08"))
  expect v.seal("/b") fails :sealed
  expect v.dispose(id, "Too soon") fails :not_due
  v.advance_to(day("2027-01-09"))
  v.dispose(id, "Resolution 27-1")

  paths: List<Text> = ["/a.z", "/a/z", "/b"]
  expect v.register().last_items(2).map(made => (made.date, made.event)) == [
    (day("2027-01-07"), :sealed(id, paths, 5, until)),
    (day("2027-01-09"), :disposed(id, paths, 5, day("2027-01-07"), until, "Resolution 27-1")),
  ]
}
