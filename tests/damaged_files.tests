// Bits that change in the files of a saved image, with no forger to mend the checksums.

import random
import volume { Volume }
import ../store/layout { block_at, first_file_block }
import ./helpers { empty }
import ./model { Model }
import ./random_calls { make_some_calls }
import ./samples { minutes_and_held_bid }
import ./tampering { flipped, mount_altered }

test "a changed byte of a record is never served, even after the image is saved again" {
  var v = Volume.mount(mount_altered(minutes_and_held_bid(), "carried", "married").image())
  expect v.read("/minutes") fails :damaged
  expect v.verify() fails :damaged
  expect v.read("/bid") == "Lowest bid wins."
  v.dispose(v.due()[0].id)
  v.verify()
}

test "appending to a damaged file doesn't hide the damage" {
  var v = empty()
  v.set_period("/", :years(7))
  v.create("/log", "Paid 100.")
  v.make_append_only("/log")
  v = mount_altered(v, "100.", "900.")
  expect v.append("/log", " Paid 5.") fails :damaged
  for _ in 0..2 {
    expect v.read("/log") fails :damaged
    expect v.verify() fails :damaged
    v = Volume.mount(v.image())
  }
}

// A call that meets the damage is refused, and the model leaves it out too.
test "whatever is called after a file is damaged, no wrong byte is read" (seed: u32) {
  set_time_limit(120s)
  var rng = random.new(seed), v = empty(1000), model = Model { today: v.today() }
  for n in 0..4 {
    text = "Paid {n}00.".repeat(1 + rng.below(2) * 600)
    v.create("/{n}", text)
    model.apply(:create("/{n}", text))
  }

  // Each flip is within the nine bytes that every one of these blocks has in use.
  var image = v.image()
  for block in first_file_block..layout.block_count(image) {
    if block == first_file_block or rng.below(2) == 0 {
      image = flipped(image, block_at(block), rng.below(8 * 9))
    }
  }

  v = Volume.mount(image)
  for step in 1..=60 {
    make_some_calls(edit rng, edit v, edit model, 1)
    if step % 7 == 0 { v = Volume.mount(v.image()) }
    for path, index in model.names {
      bytes = v.read(path) catch :damaged {
        expect v.verify() fails :damaged
        continue
      }

      expect bytes == model.files[index].bytes
    }
  }
}
