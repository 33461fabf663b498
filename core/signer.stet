// Summarizes old data as a signature. README.md gives the format.
import ./checksum

// The upper limit is part of the format. It bounds the buffer that someone else's signature can
// make a Differ fill.
pub type BlockSize = Int where 1 <= it <= 1 << 24

pub const default_block_size: BlockSize = 4096

pub const magic: [u8] = "RDS1"
pub const end_tag: u8 = 0
pub const block_tag: u8 = 1

// Turns chunks of old data into chunks of its signature. It keeps less than a block. The strong
// hash gives `n` bytes.
pub unique type Signer<n> {
  hash: fn([u8]) -> [u8; n],
  block_size: BlockSize,
  partial_block: List<u8> = [],
  old_size: Size = 0,
  output: List<u8>,
} where partial_block.size < block_size

// Smaller blocks make smaller deltas and a larger signature.
pub fn Signer.new(
  take hash: fn([u8]) -> [u8; n],
  block_size: BlockSize = default_block_size,
) -> Signer<n> {
  var output = copy magic
  output.put_le32(u32(block_size))
  output.put_le32(u32(n))
  output.extend(hash(magic))  // This lets a reader tell whether it has the same hash function.
  Signer { hash, block_size, output }
}

// Takes the next chunk of old data, and returns the next bytes of the signature, if any are ready.
pub fn Signer.push(edit self, chunk: [u8]) -> List<u8> {
  claim terminates

  @old_size = Size.of(@old_size + chunk.size) else panic("the old data is over 2^56 bytes")

  var rest = chunk
  while @partial_block.size + rest.size >= @block_size {
    missing = @block_size - @partial_block.size
    if @partial_block.is_empty() {
      put_block(edit @output, rest[..missing], @hash)
    } else {
      put_block(edit @output, @partial_block.take() + rest[..missing], @hash)
    }

    rest = rest[missing..]
  }

  @partial_block.extend(rest)
  @output.take()
}

// Ends the old data, and returns the last bytes of the signature.
pub fn Signer.finish(take self) -> List<u8> {
  claim terminates

  var output = take @output
  if not @partial_block.is_empty() { put_block(edit output, @partial_block, @hash) }
  output.push(end_tag)
  output.put_le64(u64(@old_size))
  output
}

fn put_block<n>(edit output: List<u8>, block: [u8], hash: fn([u8]) -> [u8; n]) {
  output.push(block_tag)
  output.put_le64(checksum.of_window(block))
  output.extend(hash(block))
}
