// Sealing a file that's damaged.

import volume { Volume }
import ./helpers { day, empty }

// The log's only block is damaged, as is the last of the three that /d has.
fn with_two_damaged() -> Volume {
  var v = empty(1000)
  v.set_period("/", :years(7))
  v.create("/log", "Paid 100.")
  v.make_append_only("/log")
  v.create("/d", "x".repeat(8192) + "Owed 100.")
  v.create("/e", "Sound.")
  Volume.mount(v.image().replace("100.", "900."))
}

test "a damaged file isn't sealed, and a sound one beside it is" {
  var v = with_two_damaged()
  before = v.image()
  for path in ["/log", "/d"] { expect v.seal(path) fails :damaged }
  expect v.info("/log").stage is :append_only and v.info("/d").stage is :draft
  expect v.register().size == 1 and v.image() == before
  expect v.seal("/e") == day("2034-01-07")
}
