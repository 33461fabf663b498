part of signature_format

// Data that ends at a block's edge has the same blocks whatever follows it.
pub proof fn one_more_block<n>(
  hash: fn([u8]) -> [u8; n],
  block_size: BlockSize,
  start: [u8],
  block: [u8],
) {
  require start.size % block_size == 0, 1 <= block.size <= block_size
  decreases start.size
  claim blocks_of(hash, block_size, start + block)
    == blocks_of(hash, block_size, start) + [block_of(hash, block)]

  if not start.is_empty() { one_more_block(hash, block_size, start[block_size..], block) }
}

pub proof fn counts_blocks<n>(hash: fn([u8]) -> [u8; n], block_size: BlockSize, old_data: [u8]) {
  decreases old_data.size
  claim blocks_of(hash, block_size, old_data).size == old_data.size.ceil_div(block_size)

  if old_data.size > block_size { counts_blocks(hash, block_size, old_data[block_size..]) }
}

proof fn header_reads_back<n>(hash: fn([u8]) -> [u8; n], block_size: BlockSize, later: [u8]) {
  claim read(hash, header(hash, block_size) + later) == read_blocks<n>(block_size, [], later)

  sizes = (header(hash, block_size) + later)[4..]
  prove sizes.load_le32(0) == block_size and sizes.load_le32(4) == n
  prove sizes[8..] == hash("RDS1") + later
}

proof fn entries_read_back<n>(block_size: BlockSize, blocks: [Block<n>], later: [u8]) {
  claim read_blocks<n>(block_size, [], entries(blocks) + later)
    == read_blocks(block_size, blocks, later)

  if blocks.last() is some(last) {
    earlier = blocks[..blocks.size - 1]
    bytes = entry(last) + later
    entries_read_back(block_size, earlier, bytes)
    prove entries(blocks) + later == entries(earlier) + bytes
    prove block_in<n>(bytes[1..9 + n]) == last
    prove bytes[9 + n..] == later and earlier + [last] == blocks
  }
}

pub proof fn numbers_blocks<n>(
  hash: fn([u8]) -> [u8; n],
  block_size: BlockSize,
  old_data: [u8],
  number: Int,
) {
  require 0 <= number < blocks_of(hash, block_size, old_data).size
  decreases number
  claim blocks_of(hash, block_size, old_data)[number]
    == block_of(hash, block_at(block_size, old_data, number))

  if number > 0 {
    numbers_blocks(hash, block_size, old_data[block_size..], number - 1)
    prove block_at(block_size, old_data[block_size..], number - 1)
      == block_at(block_size, old_data, number)
  }
}
