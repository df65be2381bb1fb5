// Saving a volume as an image, and which images mount.

import crc
import volume { Volume, block_size }
import ../store/layout { checksum_at }
import ./helpers { day, empty }
import ./samples { minutes_and_held_bid, two_motions }

test "a mounted image has the same files, dates and holds" {
  var v = minutes_and_held_bid(), mounted = Volume.mount(v.image())
  expect mounted.image() == v.image() and mounted.free_blocks() == v.free_blocks()
  mounted.verify()
  expect mounted.today() == day("2028-01-01") and mounted.due() == v.due()
  expect mounted.info("/bid") == v.info("/bid") and mounted.read("/minutes") == "Motion carried."
  expect mounted.append("/minutes", "!") fails :sealed
  expect mounted.dispose(v.info("/bid").id) fails :held
}

test "nothing of a disposed file's bytes is left in the image" {
  var v = minutes_and_held_bid()
  expect v.image().contains("Motion")
  v.dispose(v.due()[0].id)
  expect not v.image().contains("Motion")
}

test "a change to any byte of an image is noticed" (place: u32, flipped: u8) {
  var image = minutes_and_held_bid().image()
  table_size = image.size - layout.table_at(image)
  at = each(Int(place) % image.size, image.size - 1 - Int(place) % table_size)
  image[at] ^= max(flipped, 1)
  if at < layout.mark_size {
    expect Volume.mount(image) fails :not_a_volume
  } else if at < block_size or checksum_at(image, 0) <= at < checksum_at(image, 1) {
    expect Volume.mount(image) fails :damaged
  } else {
    var v = Volume.mount(image)
    expect v.verify() fails :damaged
  }
}

test "an image that's cut short is refused" {
  image = minutes_and_held_bid().image()
  expect Volume.mount([]) fails :not_a_volume
  expect Volume.mount(image[..each(8, block_size + 8, image.size - 1)]) fails :damaged
}

test "an image that has lost or gained the size of whole blocks is refused" {
  (image, size) = (two_motions(), each(1..14) * layout.bytes_per_block)
  expect Volume.mount(image[..image.size - size]) fails :damaged
  expect Volume.mount(image + List.filled(size, u8(0))) fails :damaged
}

test "a cut image mounts if a file has the header's checksum at the cut, but doesn't verify" {
  var v = empty()
  v.create("/d", "four")
  v.write("/d", 0, crc.crc32(0, v.image()[..block_size]).le_bytes())
  v = Volume.mount(v.image()[..layout.image_size(layout.first_file_block)])
  expect v.verify() fails :damaged
}
