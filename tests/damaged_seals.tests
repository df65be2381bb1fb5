// Sealing a file that's damaged.

import random
import volume { Problem, Volume, block_size }
import ../store/layout
import ./helpers { day, empty, entry, outcome }
import ./tampering { block_with, flipped, mount_altered }

// The log's only block is damaged, as is the last of the three that /d has.
fn with_two_damaged() -> Volume {
  var v = empty(1000)
  v.set_period("/", :years(7))
  v.create("/log", "Paid 100.")
  v.make_append_only("/log")
  v.create("/d", "x".repeat(8192) + "Owed 100.")
  v.create("/e", "Sound.")
  mount_altered(v, "100.", "900.")
}

test "a damaged file isn't sealed, and a sound one beside it is" {
  var v = with_two_damaged()
  before = v.image()
  for path in ["/log", "/d"] { expect v.seal(path) fails :damaged }
  expect v.info("/log").stage is :append_only and v.info("/d").stage is :draft
  expect v.register().size == 1 and v.image() == before
  expect v.seal("/e") == day("2034-01-07")
}

test "a caller that accepts the damage can seal the file, and in time dispose of it" {
  var v = with_two_damaged()
  _ = v.seal("/e")
  (id, until) = (v.info("/log").id, day("2034-01-07"))
  expect v.seal("/log", accept_damage: true) == until
  expect v.register(after: 2) == [entry(3, "2027-01-07", :sealed(id, ["/log"], 9, until))]
  expect v.read("/log") fails :damaged
  expect v.seal("/log", accept_damage: each(false, true)) fails :sealed
  v.advance_to(day("2034-01-08"))
  v.dispose(id)
  expect v.read("/log") fails :missing
}

// The smaller volume has no reserve, and the larger has nothing else left.
test "a damaged file that there's no room to seal is refused for space" {
  capacity = each(49, 100)
  var v = empty(capacity)
  v.set_period("/", :years(7))
  v.create("/log", "Paid 100.")
  for n in 0..300 { v.create("/{n}") }
  v.create("/filler", List.filled((v.free_blocks() - capacity / 50) * block_size, u8(1)))
  for n in 0..300 {
    _ = v.seal("/{n}") catch :no_space { break }
  }

  v = mount_altered(v, "Paid 100.", "Paid 900.")
  expect v.read("/log") fails :damaged
  expect v.seal("/log") fails :no_space
}

// Each block of each file starts with a label, so that it can be found in the image.
fn label(file: Int, position: Int) -> Text { "<{file}:{position}>" }

test "sealing goes as on a sound volume, except that no damaged file is sealed" (seed: u32) {
  var rng = random.new(seed), sound = empty(1000), paths = List<Text>()
  sound.make_folder("/kept")
  sound.set_period("/kept", :years(7))
  for file in 0..8 {
    path = "{if rng.below(4) == 0 { "" } else { "/kept" }}/{file}"
    text = List.filled_by(rng.below(5), at => label(file, at).pad_end(block_size)).join("")
    sound.create(path, if rng.below(2) == 0 { text[..] } else { text.trim_end() })
    if rng.below(2) == 0 { sound.make_append_only(path) }
    if rng.below(4) == 0 {
      _ = outcome(() => { _ = sound.seal(path) })
    }

    paths.push(path)
  }

  // The flip is anywhere in the block, even past the file's end, or else in its checksum.
  var image = sound.image(), damaged = Set<Text>()
  for file, path in paths {
    block = block_with(image, label(file, rng.below(4))) else continue
    places = [layout.block_at(block) + rng.below(block_size), layout.checksum_at(image, block)]
    image = flipped(image, places[rng.below(2)], rng.below(8))
    damaged.add(path)
  }

  var v = Volume.mount(image)
  for path in paths {
    var expected = outcome(() => { _ = sound.seal(path) })
    if expected is none and damaged.has(path) { expected = Problem.damaged }
    expect outcome(() => { _ = v.seal(path) }) == expected
  }
}
