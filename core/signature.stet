// A signature in memory, with the index that finds a block by its contents.
part proofs/signature

import ./signature_format
import ./signer { BlockSize }

pub data Block<n> { checksum: u64, hash: [u8; n] }

// What's known about the old data. The strong hash gives `n` bytes.
pub type Signature<n> {
  pub readonly block_size: BlockSize,
  pub readonly old_size: Size,
  internal readonly hash: fn([u8]) -> [u8; n],

  // The blocks of full size, in order, and the shorter one after them if there is one.
  internal readonly blocks: List<Block<n>>,
  internal readonly short_block: Block<n>?,

  // The numbers of `blocks`, sorted by checksum, hash and number. A binary search stays quick even
  // if most blocks are alike, as on an empty disk or in a hostile signature.
  order: List<Int>,

  // Checksums are divided evenly into buckets. Each has a range of `order`, and a Bloom filter of
  // one word that rules out almost every window without reading that range.
  bucket_starts: List<Size>,
  filters: List<u64>,
}
  where filters.size > 0,
    bucket_starts.size == filters.size + 1,
    order.all(number => 0 <= number < blocks.size)
  claim @blocks.size == @old_size / @block_size
  claim (@short_block is none) == (@old_size % @block_size == 0)
  claim every start in @bucket_starts { start <= @order.size }
  claim every i in 1..@bucket_starts.size { @bucket_starts[i - 1] <= @bucket_starts[i] }

  // The index leaves no block out.
  claim is_order_of(@order, @blocks)
  claim every position in 0..@order.size {
    is_in_bucket(
      @bucket_starts,
      bucket_of(@blocks[@order[position]].checksum, @filters.size),
      position,
    )
  }
  claim every block in @blocks { passes(@filters, block.checksum) }

// The first block from number `first` on that equals `wanted`, by a search from end to end.
spec fn first_equal<n>(blocks: [Block<n>], wanted: Block<n>, first: Int) -> Int? {
  require first >= 0
  decreases blocks.size - first
  claim if result is some(number) { first <= number < blocks.size and blocks[number] == wanted }
  claim every earlier in first..(result else blocks.size) { blocks[earlier] != wanted }

  if first >= blocks.size { return none }
  if blocks[first] == wanted { first } else { first_equal(blocks, wanted, first + 1) }
}

// Among equal blocks, a copy takes the first from `preferred` on, or else the first of all.
pub spec fn chosen_block<n>(blocks: [Block<n>], wanted: Block<n>, preferred: Int) -> Int? {
  require preferred >= 0

  first_equal(blocks, wanted, preferred) else first_equal(blocks, wanted, 0)
}

pub spec fn any_has_checksum<n>(blocks: [Block<n>], checksum: u64) -> Bool {
  any block in blocks { block.checksum == checksum }
}

// Every block of the old data, including a short one at its end.
internal spec fn Signature.all_blocks(self) -> [Block<n>] {
  if @short_block is some(short) { @blocks + [short] } else { @blocks }
}

pub spec fn Signature.strong_hash(self) -> fn([u8]) -> [u8; n] { @hash }

// Whether this is the signature of `old_data`.
pub spec fn Signature.is_of(self, old_data: [u8]) -> Bool {
  @old_size == old_data.size
    and @all_blocks() == signature_format.blocks_of(@hash, @block_size, old_data)
}

pub spec fn Signature.has_no_collision(self, old_data: [u8], new_data: [u8]) -> Bool {
  signature_format.has_no_collision(@hash, @block_size, old_data, new_data)
}

// With two, about one window in 500 gets through a filter by chance.
const blocks_per_bucket = 2

// `blocks` has every block of the old data, including a short one at its end.
internal fn Signature.new(
  take hash: fn([u8]) -> [u8; n],
  block_size: BlockSize,
  old_size: Size,
  take blocks: List<Block<n>>,
) -> Signature<n> {
  require blocks.size == old_size.ceil_div(block_size)

  claim identical(result.hash, hash), result.block_size == block_size, result.old_size == old_size
  claim result.all_blocks() == blocks

  short_block = if old_size % block_size == 0 { none } else { blocks.pop() }
  order = blocks.sorted_indexes((a, b) => (a.checksum, a.hash[..]) < (b.checksum, b.hash[..]))
  prove is_order_of(order, blocks)

  bucket_count = blocks.size / blocks_per_bucket + 1
  var filters = List.filled(bucket_count, u64(0)), bucket_starts = List<Size>()
  for position, number in order {
    invariant every start in bucket_starts { start <= position }
    invariant every done in 0..position { passes(filters, blocks[order[done]].checksum) }
    invariant bucket_starts.size
      == if position == 0 {
        0
      } else {
        bucket_of(blocks[order[position - 1]].checksum, bucket_count) + 1
      }

    invariant every done in 0..position {
      is_in_bucket(bucket_starts, bucket_of(blocks[order[done]].checksum, bucket_count), done)
    }

    checksum = blocks[number].checksum
    bucket = bucket_of(checksum, bucket_count)
    proof if position > 0 {
      buckets_rise(blocks[order[position - 1]].checksum, checksum, bucket_count)
    }

    proof filters_grow(filters, checksum)
    filters[bucket] |= filter_bits(checksum)
    bucket_starts.grow_to(bucket + 1, position)
  }

  bucket_starts.grow_to(bucket_count + 1, order.size)
  Signature { block_size, old_size, hash, blocks, short_block, order, bucket_starts, filters }
}

// A larger checksum never has an earlier bucket, so each bucket is one range of `order`.
fn bucket_of(checksum: u64, bucket_count: Size) -> Int { Int(checksum.mul_high(u64(bucket_count))) }

// These come from the middle of the checksum, since its top picks the bucket and its bottom is
// poorly mixed.
fn filter_bits(checksum: u64) -> u64 {
  bit_at(checksum >> 20) | bit_at(checksum >> 26) | bit_at(checksum >> 32)
}

fn bit_at(position: u64) -> u64 { u64(1) << (position & 63) }

// A quick test. It's true for the checksum of each full block, and seldom for any other.
internal inline fn Signature.may_have_checksum(self, checksum: u64) -> Bool {
  claim if any_has_checksum(@blocks, checksum) { result }

  bits = filter_bits(checksum)
  (@filters[bucket_of(checksum, @filters.size)] & bits) == bits
}

// Starts to load what `may_have_checksum` will read.
internal inline fn Signature.prefetch(self, checksum: u64) {
  @filters.prefetch(bucket_of(checksum, @filters.size))
}

internal fn Signature.has_checksum(self, checksum: u64) -> Bool {
  claim result == any_has_checksum(@blocks, checksum)

  numbers = @bucket(checksum)
  position = numbers.partition_point(number => @blocks[number].checksum < checksum)
  position < numbers.size and @blocks[numbers[position]].checksum == checksum
}

// Returns the number of a full block that equals `wanted`. Among several, it picks the first from
// `preferred` on, or else the first of all, so that a run of equal blocks is copied as one range.
internal fn Signature.find_block(self, wanted: Block<n>, preferred: Size) -> Size? {
  claim if result is some(number) { number < @blocks.size and @blocks[number] == wanted }
  claim result == chosen_block(@blocks, wanted, preferred)

  @find_block_from(wanted, preferred) else @find_block_from(wanted, 0)
}

fn Signature.find_block_from(self, wanted: Block<n>, first: Size) -> Size? {
  claim result == first_equal(@blocks, wanted, first)

  numbers = @bucket(wanted.checksum)
  position = numbers.partition_point(number => {
    block = @blocks[number]
    (block.checksum, block.hash[..], number) < (wanted.checksum, wanted.hash[..], first)
  })

  number = try numbers.get(position)
  if @blocks[number] == wanted { number } else { none }
}

fn Signature.bucket(self, checksum: u64) -> [Int] {
  claim result.all(number => 0 <= number < @blocks.size)
  claim is_in_order(result, @blocks)
  claim every number in 0..@blocks.size {
    if @blocks[number].checksum == checksum { result.has(number) }
  }

  bucket = bucket_of(checksum, @filters.size)
  @order[@bucket_starts[bucket]..@bucket_starts[bucket + 1]]
}
