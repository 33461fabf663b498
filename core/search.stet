// Looks for the old data's blocks in new data.
import ./checksum
import ./signature { Block, Signature }

// The first `skipped` bytes have to be sent as they are. If `number` is some, that block comes
// right after them. Otherwise less than a block is left.
pub data Found { skipped: Size, number: Size? }

// Finds the first window of `bytes` that's a full block. `weight` is the `checksum.first_weight` of
// the block size, and `preferred` chooses among equal blocks.
pub fn next_block<n>(signature: Signature<n>, bytes: [u8], weight: u64, preferred: Size) -> Found {
  spec end = result.skipped + signature.block_size

  // A window only counts as a block if it has that block's strong hash.
  claim if result.number is some(number) {
    end <= bytes.size
      and number < signature.blocks.size
      and signature.hash(bytes[result.skipped..end]) == signature.blocks[number].hash
  } else {
    result.skipped <= bytes.size < end
  }

  size = signature.block_size
  var at = 0
  while at + size <= bytes.size {
    (distance, sum) = slide(signature, bytes[at..], weight)
      else return Found { skipped: bytes.size - size + 1, number: none }

    at += distance
    window = Block { checksum: sum, hash: signature.hash(bytes[at..at + size]) }
    if signature.find_block(window, preferred) is some(number) {
      return Found { skipped: at, number }
    }

    // The checksum matched and the hash didn't. That hardly happens by chance, but a hostile
    // signature can make it happen at every byte, at the cost of hashing a block each time. With
    // this jump, no byte is in more than eight such windows.
    at += size.ceil_div(8)
  }

  Found { skipped: at, number: none }
}

const group_size = 64

// Returns the position and the checksum of the first window that has some block's checksum. This is
// the hot loop where data has changed.
fn slide<n>(signature: Signature<n>, bytes: [u8], weight: u64) -> (Size, u64)? {
  require signature.block_size <= bytes.size

  claim if result is some((at, _)) { at + signature.block_size <= bytes.size }

  size = signature.block_size
  var sum = checksum.of_window(bytes[..size])
  if signature.has_checksum(sum) { return (0, sum) }

  // A large signature's filters don't fit in the processor's cache. So a group of checksums is
  // worked out first, and their filters are loaded side by side.
  var sums = [u64(0); group_size], at = 0
  while at + size < bytes.size {
    entering = bytes[at + size..].first_items(group_size)
    leaving = bytes[at..at + entering.size]
    for i in 0..entering.size {
      sum = checksum.roll(sum, leaving[i], entering[i], weight)
      sums[i] = sum
      signature.prefetch(sum)
    }

    for i in 0..entering.size {
      if signature.may_have_checksum(sums[i]) and signature.has_checksum(sums[i]) {
        return (at + i + 1, sums[i])
      }
    }

    at += entering.size
  }

  none
}

// Whether `bytes` end with the old data's short last block.
pub fn ends_with_short_block<n>(signature: Signature<n>, bytes: [u8]) -> Bool {
  spec short_size = signature.old_size % signature.block_size

  claim if result {
    short_size <= bytes.size
      and signature.short_block?.hash == signature.hash(bytes[bytes.size - short_size..])
  }

  block = signature.short_block else return false
  size = signature.old_size % signature.block_size
  if size > bytes.size { return false }
  window = bytes[bytes.size - size..]
  checksum.of_window(window) == block.checksum and signature.hash(window) == block.hash
}
