// The signature format for claims, written from README.md and not from the code.
import ./checksum
import ./signature { Block }
import ./signer { BlockSize }

// The whole signature of `old_data`.
pub spec fn of<n>(hash: fn([u8]) -> [u8; n], block_size: BlockSize, old_data: [u8]) -> [u8] {
  header(hash, block_size) + entries(blocks_of(hash, block_size, old_data)) + ending(old_data.size)
}

pub spec fn header<n>(hash: fn([u8]) -> [u8; n], block_size: BlockSize) -> [u8] {
  "RDS1".bytes + u32(block_size).le_bytes() + u32(n).le_bytes() + hash("RDS1")
}

pub spec fn entries<n>(blocks: [Block<n>]) -> [u8] { blocks.flat_map(block => entry(block)) }

pub spec fn entry<n>(block: Block<n>) -> [u8] { [1] + block.checksum.le_bytes() + block.hash }

pub spec fn ending(old_size: Int) -> [u8] { [0] + u64.wrap(old_size).le_bytes() }

// The last of them may be short.
pub spec fn blocks_of<n>(
  hash: fn([u8]) -> [u8; n],
  block_size: BlockSize,
  old_data: [u8],
) -> [Block<n>] {
  decreases old_data.size

  if old_data.is_empty() { return [] }
  size = min(block_size, old_data.size)
  [block_of(hash, old_data[..size])] + blocks_of(hash, block_size, old_data[size..])
}

pub spec fn block_of<n>(hash: fn([u8]) -> [u8; n], bytes: [u8]) -> Block<n> {
  require bytes.size <= 1 << 24

  Block { checksum: checksum.of(bytes), hash: hash(bytes) }
}

// Data that ends at a block's edge has the same blocks whatever follows it.
pub proof fn one_more_block<n>(
  hash: fn([u8]) -> [u8; n],
  block_size: BlockSize,
  start: [u8],
  block: [u8],
) {
  require start.size % block_size == 0, 1 <= block.size <= block_size
  decreases start.size
  claim blocks_of(hash, block_size, start + block)
    == blocks_of(hash, block_size, start) + [block_of(hash, block)]

  if not start.is_empty() {
    one_more_block(hash, block_size, start[block_size..], block)
    prove (start + block)[block_size..] == start[block_size..] + block
    prove (start + block)[..block_size] == start[..block_size]
  }
}
