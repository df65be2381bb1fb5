// Anyone who can edit an image can also mend its checksums. Such a volume may say anything, but it
// mustn't crash or hang the program that mounts it.

import random
import volume { Volume, block_size }
import ../store/layout { Index, block_at, block_number_size }
import ./helpers { empty }
import ./model { Call, Model, spelled }
import ./random_calls { make, make_some_calls, some_call }
import ./tampering { mend_checksums }

// Most of an image is zeros, so this aims at the bytes that are in use, and at small ids and
// blocks.
fn forge(edit rng: random.Rng, edit image: [u8]) {
  var places = List<Int>()
  for at in layout.mark_size..layout.table_at(image) {
    if at % block_size < layout.cell_offsets_at or 0 < image[at] < '0' { places.push(at) }
  }

  for _ in 0..=rng.below(12) {
    at = places[rng.below(places.size)]
    image[at] = u8(rng.below(if rng.below(4) == 0 { 256 } else { 30 }))
  }

  mend_checksums(edit image)
}

fn use_everything(edit rng: random.Rng, edit v: Volume, model: Model) {
  _ = v.due() catch _ { [] }
  _ = v.holds() catch _ { [] }
  _ = v.register(path: "/") catch _ { [] }
  _ = v.register(first_day: model.today, last_day: model.today) catch _ { [] }
  for file in model.files {
    _ = v.register(id: file.id) catch _ { [] }
  }

  for path, _ in model.names {
    _ = (v.info(path), v.read(path)) catch _ { continue }
  }

  for path, _ in model.folders {
    v.set_period(spelled(path), :years(3)) catch _ {}
  }

  for _ in 0..40 {
    make(edit v, some_call(edit rng, model)) catch _ {}
  }

  for path, _ in model.names {
    v.remove(path) catch _ {}
  }
}

test "a forged image is used without a panic or a hang" (seed: u32) {
  set_time_limit(120s)
  var rng = random.new(seed), v = empty(1000), model = Model { today: v.today() }
  make_some_calls(edit rng, edit v, edit model, 200)

  for _ in 0..8 {
    var image = v.image()
    forge(edit rng, edit image)
    var forged = Volume.mount(image) catch _ { continue }
    use_everything(edit rng, edit forged, model)
    expect Volume.mount(forged.image()) succeeds
  }
}

test "an index whose root has only one child is refused when its last row goes" {
  var v = empty()
  v.create("/draft", "agenda")
  v.place_hold("audit", "/draft")

  // The index of pins moves down into the draft's block.
  (pins_root, spare) = (Index.pins.root, layout.first_file_block)
  var image = v.image()
  image.copy_items(block_at(pins_root), block_at(spare), block_size)

  // The new root is at level 1, and has one cell, with an empty key.
  child_at = block_size - block_number_size
  edit root = image.chunk(pins_root, block_size)
  root.fill(0)
  root.store_le16(layout.level_at, 1)
  root.store_le16(layout.cell_count_at, 1)
  root.store_le16(layout.cell_offsets_at, u16(child_at - layout.key_length_size))
  root.store_le32(child_at, u32(spare))
  mend_checksums(edit image)

  v = Volume.mount(image)
  expect v.release_hold("audit") fails :damaged
  expect v.image() == image
}

test "a file whose block is the header can't be used to write over it" {
  var v = empty()
  v.create("/draft", "agenda")

  // The index of blocks has one row, which ends its page.
  var image = v.image()
  image.store_le32(block_at(Index.blocks.root + 1) - block_number_size, 0)
  mend_checksums(edit image)

  v = Volume.mount(image)
  expect v.write("/draft", 0, "Agenda") fails :damaged
  expect v.truncate("/draft", 1) fails :damaged
  expect v.image() == image
}

test "a forged header's fields for the register cause no panic" {
  var rng = random.new(1), v = empty(), model = Model { today: v.today() }
  for call in [Call.set_period("", :days(1)), :create("/a", "A"), :seal("/a")] {
    make(edit v, call)
    model.apply(call)
  }

  var image = v.image()
  upper_count_at = layout.entry_count_at + 4
  at = each(layout.annex_count_at, layout.entry_count_at, upper_count_at, layout.register_root_at)
  image.store_le32(at, each(0, 1, 3, 0x0100_0000, 0xffff_ffff))
  mend_checksums(edit image)
  var forged = Volume.mount(image) catch :damaged { return }
  use_everything(edit rng, edit forged, model)
  expect Volume.mount(forged.image()) succeeds
}
