// The table that ends an image: a CRC-32 for each block, and then its own, which is of those.

import crc

pub const checksum_size = 4

// The table as it was mounted. Its bytes never change, so there's nothing here to roll back.
pub type Table {
  bytes: List<u8>,
  is_intact: Bool,  // Whether the bytes match their own checksum.

  // If they don't, each damaged block that has been wiped, with the checksum that it really had.
  corrections: Map<Int, u32> = Map(),
}
  claim every block, _ in @corrections { 0 <= block < @bytes.size / checksum_size }

// For a disk that wasn't mounted, and so has no block to check.
pub fn Table.empty() -> Table { Table { bytes: [], is_intact: true } }

pub fn Table.from_bytes(take bytes: List<u8>) -> Table {
  Table { is_intact: matches_own_checksum(bytes), bytes }
}

fn matches_own_checksum(bytes: [u8]) -> Bool {
  own_at = bytes.size - checksum_size
  own_at >= 0 and crc.crc32(0, bytes[..own_at]) == bytes.load_le32(own_at)
}

pub spec fn Table.gives(self, block: Int, checksum: u32) -> Bool {
  0 <= block < @bytes.size / checksum_size and @bytes.load_le32(block * checksum_size) == checksum
}

pub fn Table.checksum_of(self, block: Int) -> u32 { @bytes.load_le32(block * checksum_size) }

// Wiping a block ends any damage to it, so it has to end any to its checksum too. If only the
// checksum was damaged, the bytes that are about to go are the last sign of what it should be.
pub fn Table.note_wipe(edit self, block: Int, old_bytes: [u8]) {
  if @is_intact { return }
  checksum = crc.crc32(0, old_bytes)
  if checksum != @checksum_of(block) { @corrections[block] = checksum }
}

// Whether it has damage that the wiped blocks don't account for, as in its last four bytes.
pub fn Table.is_broken(self) -> Bool {
  if @corrections.is_empty() { return not @is_intact }
  var corrected = copy @bytes
  for block, checksum in @corrections { corrected.store_le32(block * checksum_size, checksum) }
  not matches_own_checksum(corrected)
}
