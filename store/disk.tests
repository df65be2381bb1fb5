import ./layout

fn Disk.add(edit self, byte: u8) -> Block {
  block = @allocate()
  @write(block).fill(byte)
  block
}

test "a disk gives out each of its blocks once, and then is full" {
  var disk = Disk.new(16)
  blocks = disk.change((edit d) => List.filled_by(15, _ => d.add(7)))
  expect Set.of(blocks).size == 15 and not blocks.has(header)
  expect disk.free_blocks() == 0
  expect disk.change((edit d) => d.add(7)) fails :no_space
}

test "a freed block is wiped, and then reused" {
  var disk = Disk.new(16)
  block = disk.change((edit d) => d.add(7))
  disk.change((edit d) => d.free(block))
  expect disk.free_blocks() == 15 and not disk.bytes.has(7)
  expect disk.change((edit d) => d.allocate()) == block
  expect disk.read(block).all(byte => byte == 0)
}

test "a change that fails puts back what it wrote, freed and allocated" {
  var disk = Disk.new(16)
  (kept, freed) = disk.change((edit d) => (d.add(1), d.add(2)))
  before = copy disk.bytes
  expect disk.change((edit d) => {
    d.write(kept).fill(3)
    d.free(freed)
    for _ in 0..16 { _ = d.add(4) }
  }) fails :no_space

  expect disk.bytes == before and disk.free_blocks() == 13
}

test "a block that was never allocated can't be read" {
  var disk = Disk.new(16)
  expect disk.load(1) fails :damaged
}

test "a large change that fails is put back, and so is the one after it" {
  var disk = Disk.new(1000)
  blocks = disk.change((edit d) => List.filled_by(600, n => d.add(u8(n % 251))))
  before = disk.image()
  for _ in 0..2 {
    expect disk.change((edit d) => {
      for block in blocks { d.write(block).fill(255) }
      for _ in 0..400 { _ = d.add(4) }
    }) fails :no_space

    expect disk.image() == before
  }
}

test "putting back a damaged block doesn't hide the damage" {
  var disk = Disk.new(16)
  block = disk.change((edit d) => d.add(7))
  var image = disk.image()
  image[block * block_size] = 8
  disk = Disk.mount(image)
  expect disk.change((edit d) => {
    d.free(block)
    for _ in 0..16 { _ = d.add(4) }
  }) fails :no_space

  expect disk.load(block) fails :damaged
  expect disk.image() == image
}

test "putting back a wiped block doesn't hide the damage to its checksum" {
  var disk = Disk.new(16)
  block = disk.change((edit d) => d.add(7))
  var image = disk.image()
  image[layout.checksum_at(image, block)] ^= 1
  disk = Disk.mount(image)
  before = disk.image()
  expect disk.change((edit d) => {
    d.free(block)
    for _ in 0..16 { _ = d.add(4) }
  }) fails :no_space

  expect disk.load(block) fails :damaged
  expect disk.check_all() fails :damaged
  expect disk.image() == before
}

test "a change that takes a block is judged by how many it leaves free" {
  var disk = Disk.new(150)
  blocks = disk.change((edit d) => List.filled_by(146, _ => d.add(7)))
  expect disk.change((edit d) => d.add(7)) fails :no_space
  disk.change((edit d) => d.free(d.add(7)))
  expect disk.free_blocks() == 3

  // This one would give back more than it took, but not enough.
  _ = disk.change((edit d) => List.filled_by(3, _ => d.add(7)), may_use_reserve: true)
  expect disk.change((edit d) => {
    for block in blocks[..2] { d.free(block) }
    _ = d.add(7)
  }) fails :no_space

  disk.change((edit d) => d.free(blocks[0]))
  expect disk.free_blocks() == 1
}

test "a full disk has no block to give in a damaged one's place, until another is freed" {
  var disk = Disk.new(16)
  blocks = disk.change((edit d) => List.filled_by(15, _ => d.add(7)))
  disk.change((edit d) => for block in blocks[..3] { d.free(block) })
  var image = disk.image()
  image[blocks[2] * block_size] ^= 1
  disk = Disk.mount(image)
  expect disk.change((edit d) => d.add(4)) fails :no_space
  expect disk.image() == image

  disk.change((edit d) => d.free(blocks[9]))
  expect disk.change((edit d) => d.add(4)) == blocks[9]
  expect disk.check_all() fails :damaged
}

test "the annex takes nothing from the capacity, however full the disk is" {
  var disk = Disk.new(100)
  _ = disk.change((edit d) => d.allocate_in_annex())
  blocks = disk.change((edit d) => List.filled_by(99, _ => d.add(7)), may_use_reserve: true)
  annexed = disk.change((edit d) => List.filled_by(200, _ => d.allocate_in_annex()))
  disk = Disk.mount(disk.image())
  expect disk.free_blocks() == 0 and Set.of(blocks + annexed).size == 299
  expect disk.change((edit d) => d.add(7), may_use_reserve: true) fails :no_space

  // Nor does it take a block that has been freed.
  disk.change((edit d) => d.free(blocks[0]))
  expect disk.change((edit d) => d.allocate_in_annex()) == 301 and disk.free_blocks() == 1
}

test "a change that fails gives back what it added to the annex" {
  var disk = Disk.new(16)
  before = disk.image()
  expect disk.change((edit d) => {
    _ = d.allocate_in_annex()
    for _ in 0..16 { _ = d.add(4) }
  }) fails :no_space

  expect disk.image() == before
}
