// A simulated disk: numbered blocks in memory, an allocator, and changes that are all or nothing.
//
// Its image is the blocks that have been allocated, and then a table of their checksums.
// A block of a mounted image is checked when it's first used, so mounting doesn't scan the disk,
// and damage to one file doesn't put the others out of reach. A block whose checksum has changed
// can't be told from one whose bytes have, so it's damaged too.

import crc
import ../problem { Problem }
import ./checksums { Table, checksum_size }

pub const block_size = 4096

pub type Block = u32

// A number of blocks. The smallest disk has room for the header and the roots of the indexes.
pub type Capacity = Int where 16 <= it <= 0xffff_ffff

// Where a new block comes from. One from the annex is in the image like any other, but is extra to
// the capacity, and is never freed.
pub type Area = main | annex

// Block 0 is the header. It's never free, so 0 also ends the chain of free blocks.
pub const header: Block = 0

const magic = "SEALVOL1"
const capacity_at = 8
const first_free_at = 12
const free_count_at = 16
const annex_count_at = 20

// The header's bytes from here on are for the disk's user.
const user_header_at = 32

// Blocks that have never been allocated take no memory, so `bytes` grows as they're needed.
pub type Disk {
  bytes: List<u8>,
  states: List<State>,
  table: Table,           // From the image that was mounted.
  is_vetted: List<Bool>,  // Which blocks have passed `vet` since they were last overwritten.
  undo: Undo,
  pub readonly reads: Int = 0,
  committed: ProofOnly<List<u8>>,  // The bytes as the last change left them.
}
  claim @bytes.size == @states.size * block_size and @committed.size == @undo.extent * block_size
  claim @undo.extent <= @states.size and @undo.bytes.size == @undo.blocks.size * block_size
  // Only a dirty block differs from what was committed.
  claim every at in 0..@committed.size {
    @states[at / block_size] is :dirty or @bytes[at] == @committed[at]
  }
  // A block is dirty just when it's new, or has a copy to go back to.
  claim every block, state in @states {
    (state is :dirty) == (block >= @undo.extent or any saved in @undo.blocks { saved.0 == block })
  }
  // Each copy is of a committed block, as it was committed.
  claim every saved in @undo.blocks { saved.0 < @undo.extent and saved.1 is not :dirty }
  claim every index, saved in @undo.blocks {
    @undo.bytes[index * block_size..(index + 1) * block_size]
      == @committed[saved.0 * block_size..(saved.0 + 1) * block_size]
  }
  // Whatever is written, or rolled back, the header stays one that `mount` accepts.
  claim has_sound_header(@bytes) and has_sound_header(@committed)
  // The capacity is fixed, and only a change that allocates can leave fewer blocks free.
  claim @bytes.load_le32(capacity_at) == @committed.load_le32(capacity_at)
  claim @undo.has_allocated or free_in(@bytes) >= free_in(@committed)

spec fn max_extent_in(bytes: [u8]) -> Int {
  bytes.load_le32(capacity_at) + bytes.load_le32(annex_count_at)
}

spec fn free_in(bytes: [u8]) -> Int {
  max_extent_in(bytes) - bytes.size / block_size + bytes.load_le32(free_count_at)
}

spec fn has_sound_header(bytes: [u8]) -> Bool {
  bytes.starts_with(magic) and block_size <= bytes.size <= max_extent_in(bytes) * block_size
}

// No change is in progress.
pub spec fn Disk.is_settled(self) -> Bool {
  @undo.blocks.is_empty() and @undo.extent == @states.size and not @undo.has_allocated
}

pub spec fn Disk.contents(self) -> [u8] { @bytes }

// The block isn't what its image's checksum says, and nothing has made it pass for sound.
spec fn Disk.is_damaged(self, block: Int) -> Bool {
  0 <= block < @states.size
    and @states[block] is :unchecked
    and not @table.gives(block, crc.crc32(0, @bytes[block * block_size..(block + 1) * block_size]))
}

// A dirty block has been written by the change in progress, which knows how to put it back.
type State = unchecked | clean | dirty

// What the change in progress has overwritten, and how many blocks there were before it.
type Undo {
  blocks: List<(Block, State)> = [],
  bytes: List<u8> = [],
  extent: Size,
  has_allocated: Bool = false,
}

pub fn Disk.new(capacity: Capacity) -> Disk {
  var bytes = List.filled(block_size, u8(0))
  bytes[..magic.size].copy_from(magic)
  bytes.store_le32(capacity_at, u32(capacity))
  Disk {
    committed: proof_only(bytes),
    bytes,
    states: [:clean],
    table: Table.empty(),
    is_vetted: [false],
    undo: Undo { extent: 1 },
  }
}

// What each block adds to an image. The only other bytes are the table's own checksum.
const image_bytes_per_block = block_size + checksum_size

fn image_size(extent: Int) -> Int { extent * image_bytes_per_block + checksum_size }

// The image has a size that its header allows, and the header is what its checksum says.
spec fn can_be_mounted(image: [u8]) -> Bool {
  blocks = image[..image.size / image_bytes_per_block * block_size]
  image.size % image_bytes_per_block == checksum_size
    and has_sound_header(blocks)
    and image.load_le32(blocks.size) == crc.crc32(0, blocks[..block_size])
}

pub fn Disk.mount(take image: List<u8>) -> Disk {
  // No damage to any other byte puts the whole disk out of reach.
  claim succeeds == can_be_mounted(old image)

  if not image.starts_with(magic) { fail Problem.not_a_volume }
  extent = image.size / image_bytes_per_block
  if image.size != image_size(extent) { fail Problem.damaged }
  table = Table.from_bytes(image[extent * block_size..])
  image.truncate(extent * block_size)
  if max_extent(image) < extent { fail Problem.damaged }
  states = List.filled(extent, State.unchecked)
  var disk = Disk {
    committed: proof_only(image),
    bytes: image,
    states,
    table,
    is_vetted: List.filled(extent, false),
    undo: Undo { extent },
  }

  // This also refuses an image that has lost or gained whole blocks, since its table has moved.
  disk.check(header)
  disk
}

pub fn Disk.image(self) -> List<u8> {
  var image = List<u8>()
  image.reserve_exact(image_size(@states.size))
  image.extend(@bytes)
  for block, state in @states {
    // A new checksum for a block that was never checked would hide any damage to it.
    image.put_le32(if state is :unchecked { @table.checksum_of(block) } else { @checksum(block) })
  }

  image.put_le32(crc.crc32(0, image[@bytes.size..]))
  image
}

fn Disk.checksum(self, block: Int) -> u32 { crc.crc32(0, @bytes.chunk(block, block_size)) }

fn Disk.check(edit self, block: Block) {
  claim fails == (block >= @states.size or (old self).is_damaged(block))
  claim every other in 0..@states.size { @is_damaged(other) == (old self).is_damaged(other) }

  if block >= @states.size { fail Problem.damaged }
  if @states[block] is not :unchecked { return }
  if @checksum(block) != @table.checksum_of(block) { fail Problem.damaged }
  @states[block] = :clean
}

pub fn Disk.check_all(edit self) {
  claim fails
    == ((old @table).is_broken() or any block in 0..@states.size { (old self).is_damaged(block) })

  if @table.is_broken() { fail Problem.damaged }
  for block in 0..@states.size { @check(u32(block)) }
}

pub fn Disk.capacity(self) -> Int { @bytes.load_le32(capacity_at) }

// The number of blocks that have ever been allocated.
pub fn Disk.extent(self) -> Size { @states.size }

// The extent at which all of the capacity has been allocated.
fn max_extent(bytes: [u8]) -> Int {
  Int(bytes.load_le32(capacity_at)) + bytes.load_le32(annex_count_at)
}

pub fn Disk.free_blocks(self) -> Int {
  max_extent(@bytes) - @states.size + @bytes.load_le32(free_count_at)
}

// How many of the free blocks are kept for changes that `may_use_reserve`.
fn Disk.reserve(self) -> Int { @capacity() / 50 }

// Whether the change in progress has taken a block, and left less than the reserve free.
pub fn Disk.is_using_reserve(self) -> Bool { @undo.has_allocated and @free_blocks() < @reserve() }

// Gets a block ready for `read`. They're two calls because one that edits the disk could only lend
// the block for editing, and such an edit couldn't be rolled back.
pub fn Disk.load(edit self, block: Block) {
  @check(block)
  @reads += 1
}

pub fn Disk.read(self, block: Block) -> [u8] {
  require block < @states.size and @states[block] is not :unchecked

  @bytes.chunk(block, block_size)
}

// Lends a block to be edited in place. Only call this inside `change`.
pub fn Disk.write(edit self, block: Block) -> edit [u8] fails Problem {
  if block == header { fail Problem.damaged }  // A forged image can list it as a file's.
  @check(block)
  @remember(block)
  @is_vetted[block] = false
  @bytes.chunk(block, block_size)
}

// Like `read`, for the user's part of the header.
pub fn Disk.user_header(self) -> [u8] { @bytes[user_header_at..block_size] }

// Like `write`, for that part.
pub fn Disk.write_user_header(edit self) -> edit [u8] {
  @remember(header)
  @bytes[user_header_at..block_size]
}

// Checks a block's layout, since a forger can mend a checksum. The answer is remembered.
pub fn Disk.vet(edit self, block: Block, is_well_formed: fn([u8]) -> Bool) {
  @check(block)
  if @is_vetted[block] { return }
  if block == header or not is_well_formed(@bytes.chunk(block, block_size)) { fail Problem.damaged }
  @is_vetted[block] = true
}

// Like `write`, for an edit that keeps the block well formed, so that it needn't be vetted again.
pub fn Disk.write_keeping_form(edit self, block: Block) -> edit [u8] fails Problem {
  require block != header

  @check(block)
  @remember(block)
  @bytes.chunk(block, block_size)
}

// Returns a block that's all zeros.
pub fn Disk.allocate(edit self) -> Block {
  // Where the next free block is damaged, this gives out one that has never been used, if there is
  // any. So it can't be one that's in use, wherever the damaged link leads.
  claim if (old self).is_damaged((old @bytes).load_le32(first_free_at)) {
    if old @states.size < max_extent_in(old @bytes) {
      succeeds and result == old @states.size
    } else {
      fails Problem.no_space
    }
  }

  @undo.has_allocated = true
  @give_up_damaged_chain()
  block = @bytes.load_le32(first_free_at)
  if block == header {
    if @states.size >= max_extent(@bytes) { fail Problem.no_space }
    return @add_block()
  }

  count = u32.of(Int(@bytes.load_le32(free_count_at)) - 1) else fail Problem.damaged
  edit bytes = @write(block)
  next = bytes.load_le32(0)
  bytes.store_le32(0, 0)
  if bytes != [u8(0); block_size] { fail Problem.damaged }
  @set_free_chain(next, count)
  block
}

// Like `allocate`, but it works however full the disk is, and leaves the free blocks alone.
pub fn Disk.allocate_in_annex(edit self) -> Block {
  claim @free_blocks() == (old self).free_blocks()
  claim if succeeds { result == old @states.size }

  count = @bytes.load_le32(annex_count_at).checked_add(1) else fail Problem.damaged
  @remember(header)
  @bytes.store_le32(annex_count_at, count)
  @add_block()
}

fn Disk.add_block(edit self) -> Block {
  proved require @states.size < max_extent_in(@bytes)
  proved require @undo.has_allocated or free_in(@bytes) > free_in(@committed)

  @bytes.grow_by(block_size, 0)
  @states.push(:dirty)
  @is_vetted.push(false)
  u32(@states.size - 1)
}

// A damaged block's link could lead to a block that's in use, so the free blocks behind it go with
// it. It's left as it is, for `check_all` to find.
fn Disk.give_up_damaged_chain(edit self) {
  proved require @undo.has_allocated

  first = @bytes.load_le32(first_free_at)
  if first >= @states.size { fail Problem.damaged }
  @check(first) catch _ { @set_free_chain(header, 0) }
}

// Wipes the block too, so that nothing of a disposed record stays on the disk. It needn't be
// readable, so a damaged record can still be disposed of.
pub fn Disk.free(edit self, block: Block) {
  claim @bytes.size == old @bytes.size and every at in block_size..@bytes.size {
    at / block_size == block or @bytes[at] == (old @bytes)[at]
  }

  if block == header or block >= @states.size { fail Problem.damaged }
  next = @bytes.load_le32(first_free_at)
  count = u32.of(Int(@bytes.load_le32(free_count_at)) + 1) else fail Problem.damaged
  if @states[block] is :unchecked { @table.note_wipe(block, @bytes.chunk(block, block_size)) }
  @remember(block, will_wipe: true)
  @is_vetted[block] = false
  edit bytes = @bytes.chunk(block, block_size)
  bytes.fill(0)
  bytes.store_le32(0, next)
  @set_free_chain(block, count)
}

fn Disk.set_free_chain(edit self, first: Block, count: u32) {
  proved require @undo.has_allocated or count >= @bytes.load_le32(free_count_at)

  @remember(header)
  @bytes.store_le32(first_free_at, first)
  @bytes.store_le32(free_count_at, count)
}

// Runs `work`, and puts every block back as it was if that fails. Changes don't nest.
pub fn Disk.change<R>(
  edit self,
  work: fn(edit Disk) -> R fails Problem,
  may_use_reserve: Bool = false,
) -> R fails Problem {
  claim if (old self).is_settled() and not may_use_reserve {
    @free_blocks() >= min((old self).free_blocks(), (old self).capacity() / 50)
  }

  result = work(edit self) catch problem {
    @roll_back()
    fail problem
  }

  // This waits for the end, since a change may free blocks after it has taken some.
  if not may_use_reserve and @is_using_reserve() {
    @roll_back()
    fail Problem.no_space
  }

  @commit()
  result
}

// Every write starts with this.
fn Disk.remember(edit self, block: Block, will_wipe: Bool = false) {
  // The block will get a new checksum, which would hide any damage. `mount` has checked the header.
  proved require will_wipe or block == header or not @is_damaged(block)
  claim @states[block] is :dirty

  if @states[block] is :dirty { return }
  @undo.blocks.push((block, @states[block]))
  @undo.bytes.extend(@bytes.chunk(block, block_size))
  @states[block] = :dirty
}

// The block has a copy at this position of the list, or at a later one.
spec fn waits_from(blocks: [(Block, State)], first: Int, block: Int) -> Bool {
  any index, saved in blocks { index >= first and saved.0 == block }
}

fn Disk.commit(edit self) {
  claim @is_settled() and @bytes == old @bytes

  for done, (block, _) in @undo.blocks {
    invariant every other in 0..@undo.extent {
      if @states[other] is :dirty { waits_from(@undo.blocks, done, other) }
    }

    @states[block] = :clean
  }

  @states[@undo.extent..].fill(:clean)
  @undo.extent = @states.size
  @committed = proof_only(@bytes)
  @undo.clear()
}

fn Disk.roll_back(edit self) {
  claim @is_settled() and @bytes == old @committed and @committed == old @committed

  for index, (block, state) in @undo.blocks {
    invariant every other in 0..@undo.extent {
      if @states[other] is :dirty { waits_from(@undo.blocks, index, other) }
    }

    // So once no block is dirty, every byte is as it was committed.
    invariant every at in 0..@committed.size {
      @states[at / block_size] is :dirty or @bytes[at] == @committed[at]
    }

    saved = @undo.bytes.chunk(index, block_size)
    @bytes.chunk(block, block_size).copy_from(saved)
    @states[block] = state
    @is_vetted[block] = false
  }

  @states.truncate(@undo.extent)
  @is_vetted.truncate(@undo.extent)
  @bytes.truncate(@undo.extent * block_size)
  @undo.clear()
}

// The buffer is reused, unless one large change has left it holding a lot of memory.
fn Undo.clear(edit self) {
  if @blocks.size > 256 { @bytes = [] } else { @bytes.clear() }
  @blocks.clear()
  @has_allocated = false
}
