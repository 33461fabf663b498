// Looks for the old data's blocks in new data.
import ./checksum
import ./signature { Block, Signature }

// The first `skipped` bytes have to be sent as they are. If `number` is some, that block comes
// right after them. Otherwise less than a block is left.
pub data Found { skipped: Size, number: Size? }

// Finds the first window of `bytes` that's a full block. `weight` is the `checksum.first_weight` of
// the block size, and `preferred` chooses among equal blocks.
pub fn next_block<n>(signature: Signature<n>, bytes: [u8], weight: u64, preferred: Size) -> Found {
  size = signature.block_size
  var at = 0
  while at + size <= bytes.size {
    (distance, sum) = slide(signature, bytes[at..], weight)
      else return Found { skipped: bytes.size - size + 1, number: none }

    at += distance
    window = Block { checksum: sum, hash: signature.hash(bytes[at..at + size]) }
    if signature.find_block(window, preferred) is some(number) {
      return Found { skipped: at, number }
    }

    // The checksum matched and the hash didn't. That hardly happens by chance, but a hostile
    // signature can make it happen at every byte, at the cost of hashing a block each time. With
    // this jump, no byte is in more than eight such windows.
    at += size.ceil_div(8)
  }

  Found { skipped: at, number: none }
}

// Returns the position and the checksum of the first window that has some block's checksum. This is
// the hot loop where data has changed.
fn slide<n>(signature: Signature<n>, bytes: [u8], weight: u64) -> (Size, u64)? {
  require signature.block_size <= bytes.size

  entering = bytes[signature.block_size..]
  leaving = bytes[..entering.size]
  var sum = checksum.of_window(bytes[..signature.block_size])
  for at in 0..entering.size {
    if signature.may_have_checksum(sum) and signature.has_checksum(sum) { return (at, sum) }
    sum = checksum.roll(sum, leaving[at], entering[at], weight)
  }

  if signature.has_checksum(sum) { (entering.size, sum) } else { none }
}

// Whether `bytes` end with the old data's short last block.
pub fn ends_with_short_block<n>(signature: Signature<n>, bytes: [u8]) -> Bool {
  block = signature.short_block else return false
  size = signature.old_size % signature.block_size
  if size > bytes.size { return false }
  window = bytes[bytes.size - size..]
  checksum.of_window(window) == block.checksum and signature.hash(window) == block.hash
}
