// The signature format of README.md, for claims. It shares no code with the Signer or the reader,
// so that a slip in one of those can't change it too.
part proofs/signature_format

import ./checksum
import ./signature { Block }
import ./signature_reader { SignatureError }
import ./signer { BlockSize }

// The whole signature of `old_data`.
pub spec fn of<n>(hash: fn([u8]) -> [u8; n], block_size: BlockSize, old_data: [u8]) -> [u8] {
  header(hash, block_size) + entries(blocks_of(hash, block_size, old_data)) + ending(old_data.size)
}

pub spec fn header<n>(hash: fn([u8]) -> [u8; n], block_size: BlockSize) -> [u8] {
  "RDS1".bytes + u32(block_size).le_bytes() + u32(n).le_bytes() + hash("RDS1")
}

pub spec fn entries<n>(blocks: [Block<n>]) -> [u8] { blocks.flat_map(block => entry(block)) }

pub spec fn entry<n>(block: Block<n>) -> [u8] { [1] + block.checksum.le_bytes() + block.hash }

pub spec fn ending(old_size: Int) -> [u8] { [0] + u64.wrap(old_size).le_bytes() }

// The last of them may be short.
pub spec fn blocks_of<n>(
  hash: fn([u8]) -> [u8; n],
  block_size: BlockSize,
  old_data: [u8],
) -> [Block<n>] {
  decreases old_data.size

  if old_data.is_empty() { return [] }
  size = min(block_size, old_data.size)
  [block_of(hash, old_data[..size])] + blocks_of(hash, block_size, old_data[size..])
}

pub spec fn block_of<n>(hash: fn([u8]) -> [u8; n], bytes: [u8]) -> Block<n> {
  require bytes.size <= 1 << 24

  Block { checksum: checksum.of(bytes), hash: hash(bytes) }
}

// The bytes of the block with this number.
pub spec fn block_at(block_size: BlockSize, old_data: [u8], number: Int) -> [u8] {
  require number >= 0

  old_data[min(number * block_size, old_data.size)..min((number + 1) * block_size, old_data.size)]
}

// Whether new bytes only have an old block's strong hash where they equal that block. This is what
// "barring hash collisions" means in the claims.
pub spec fn has_no_collision<n>(
  hash: fn([u8]) -> [u8; n],
  block_size: BlockSize,
  old_data: [u8],
  new_data: [u8],
) -> Bool {
  every number in 0..old_data.size.ceil_div(block_size) {
    block = block_at(block_size, old_data, number)
    every at in 0..=new_data.size - block.size {
      window = new_data[at..at + block.size]
      if hash(window) == hash(block) { window == block }
    }
  }
}

pub spec type Outcome<n> =
  | accepted(block_size: Int, old_size: Int, blocks: List<Block<n>>)
  | refused(SignatureError)

// What any bytes mean as a signature.
pub spec fn read<n>(hash: fn([u8]) -> [u8; n], bytes: [u8]) -> Outcome<n> {
  if bytes.size < 4 { return :refused(:truncated) }
  if bytes[..4] != "RDS1".bytes { return :refused(:not_a_signature) }
  read_sizes(hash, bytes[4..])
}

pub spec fn read_sizes<n>(hash: fn([u8]) -> [u8; n], bytes: [u8]) -> Outcome<n> {
  if bytes.size < 8 { return :refused(:truncated) }
  block_size = Int(bytes.load_le32(0))
  if block_size < 1 or block_size > 1 << 24 { return :refused(:damaged) }
  if bytes.load_le32(4) != n { return :refused(:other_hash) }
  read_hash(hash, block_size, bytes[8..])
}

pub spec fn read_hash<n>(
  hash: fn([u8]) -> [u8; n],
  block_size: BlockSize,
  bytes: [u8],
) -> Outcome<n> {
  if bytes.size < n { return :refused(:truncated) }
  if bytes[..n] != hash("RDS1") { return :refused(:other_hash) }
  read_blocks<n>(block_size, [], bytes[n..])
}

// `bytes` follow the entries of `blocks`.
pub spec fn read_blocks<n>(block_size: BlockSize, blocks: [Block<n>], bytes: [u8]) -> Outcome<n> {
  decreases bytes.size

  tag = bytes.first() else return :refused(:truncated)
  if tag > 1 { return :refused(:damaged) }
  if tag == 1 {
    if bytes.size < 9 + n { return :refused(:truncated) }
    return read_blocks(block_size, blocks + [block_in<n>(bytes[1..9 + n])], bytes[9 + n..])
  }

  if bytes.size < 9 { return :refused(:truncated) }
  read_end(block_size, blocks, Int(bytes.load_le64(1)), bytes[9..])
}

pub spec fn block_in<n>(bytes: [u8]) -> Block<n> {
  require bytes.size == 8 + n
  claim result.checksum == bytes.load_le64(0), result.hash == bytes[8..]

  var hash = [u8(0); n]
  hash.copy_from(bytes[8..])
  Block { checksum: bytes.load_le64(0), hash }
}

pub spec fn read_end<n>(
  block_size: BlockSize,
  blocks: [Block<n>],
  old_size: Int,
  extra: [u8],
) -> Outcome<n> {
  if extra.is_empty()
      and 0 <= old_size <= 1 << 56
      and blocks.size == old_size.ceil_div(block_size) {
    :accepted(block_size, old_size, blocks)
  } else {
    :refused(:damaged)
  }
}

// A signature is accepted, with the blocks and the sizes that were signed.
pub proof fn reads_back<n>(hash: fn([u8]) -> [u8; n], block_size: BlockSize, old_data: [u8]) {
  require old_data.size <= 1 << 56
  claim read(hash, of(hash, block_size, old_data))
    == :accepted(block_size, old_data.size, blocks_of(hash, block_size, old_data))

  blocks = blocks_of(hash, block_size, old_data)
  header_reads_back(hash, block_size, entries(blocks) + ending(old_data.size))
  entries_read_back<n>(block_size, blocks, ending(old_data.size))
  counts_blocks(hash, block_size, old_data)
  prove ending(old_data.size).load_le64(1) == old_data.size
}
