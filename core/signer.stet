// Summarizes old data as a signature. README.md gives the format.
import ./checksum
import ./signature_format as format

// The upper limit is part of the format. It bounds the buffer that someone else's signature can
// make a Differ fill.
pub type BlockSize = Int where 1 <= it <= 1 << 24

pub const default_block_size: BlockSize = 4096

pub const magic: [u8] = "RDS1"
pub const end_tag: u8 = 0
pub const block_tag: u8 = 1

// Turns chunks of old data into chunks of its signature. It keeps less than a block. The strong
// hash gives `n` bytes.
pub unique type Signer<n> {
  hash: fn([u8]) -> [u8; n],
  block_size: BlockSize,
  partial_block: List<u8> = [],
  old_size: Size = 0,
  output: List<u8>,

  // All that `push` has taken, and all that it has returned.
  pub readonly pushed: ProofOnly<List<u8>> = proof_only([]),
  pub readonly returned: ProofOnly<List<u8>> = proof_only([]),
} where partial_block.size < block_size
  claim every pub method {
    if (old self).is_in_step() { @is_in_step() }
  }

// This is true between calls.
pub spec fn Signer.is_in_step(self) -> Bool {
  @old_size == @pushed.size
    and @partial_block == @pushed[@pushed.size - @pushed.size % @block_size..]
    and @returned + @output
      == signed_so_far(@hash, @block_size, @pushed[..@pushed.size - @partial_block.size])
}

spec fn signed_so_far<n>(hash: fn([u8]) -> [u8; n], block_size: BlockSize, bytes: [u8]) -> [u8] {
  format.header(hash, block_size) + format.entries(format.blocks_of(hash, block_size, bytes))
}

// Smaller blocks make smaller deltas and a larger signature.
pub fn Signer.new(
  take hash: fn([u8]) -> [u8; n],
  block_size: BlockSize = default_block_size,
) -> Signer<n> {
  claim result.is_in_step()

  var output = copy magic
  output.put_le32(u32(block_size))
  output.put_le32(u32(n))
  output.extend(hash(magic))  // This lets a reader tell whether it has the same hash function.
  Signer { hash, block_size, output }
}

// Takes the next chunk of old data, and returns the next bytes of the signature, if any are ready.
pub fn Signer.push(edit self, chunk: [u8]) -> List<u8> {
  claim terminates
  claim @pushed == old @pushed + chunk, @returned == old @returned + result

  // It holds none of the signature between calls.
  claim @output.is_empty()

  @old_size = Size.of(@old_size + chunk.size) else panic("the old data is over 2^56 bytes")

  spec var done = @pushed[..@pushed.size - @pushed.size % @block_size]
  @pushed = proof_only(@pushed + chunk)

  var rest = chunk
  while @partial_block.size + rest.size >= @block_size {
    invariant done.size % @block_size == 0
    invariant if (old self).is_in_step() { done + @partial_block + rest == @pushed }
    invariant if (old self).is_in_step() {
      @returned + @output == signed_so_far(@hash, @block_size, done)
    }

    missing = @block_size - @partial_block.size
    spec block = @partial_block + rest[..missing]
    proof format.one_more_block(@hash, @block_size, done, block)
    spec done += block
    if @partial_block.is_empty() {
      put_block(edit @output, rest[..missing], @hash)
    } else {
      put_block(edit @output, @partial_block.take() + rest[..missing], @hash)
    }

    rest = rest[missing..]
  }

  @partial_block.extend(rest)
  @returned = proof_only(@returned + @output)
  @output.take()
}

// Ends the old data, and returns the last bytes of the signature.
pub fn Signer.finish(take self) -> List<u8> {
  claim terminates

  // The signature is a function of the data, so it can't depend on the chunks.
  claim if @is_in_step() { @returned + result == format.of(@hash, @block_size, @pushed) }

  spec done = @pushed[..@pushed.size - @pushed.size % @block_size]
  prove if @is_in_step() { done + @partial_block == @pushed }
  proof if not @partial_block.is_empty() {
    format.one_more_block(@hash, @block_size, done, @partial_block)
  }

  var output = take @output
  if not @partial_block.is_empty() { put_block(edit output, @partial_block, @hash) }
  output.push(end_tag)
  output.put_le64(u64(@old_size))
  output
}

fn put_block<n>(edit output: List<u8>, block: [u8], hash: fn([u8]) -> [u8; n]) {
  claim if block.size <= 1 << 24 {
    output == old output + format.entry(format.block_of(hash, block))
  }

  output.push(block_tag)
  output.put_le64(checksum.of_window(block))
  output.extend(hash(block))
}
