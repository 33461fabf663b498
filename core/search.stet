// Looks for the old data's blocks in new data.
part proofs/search

import ./checksum
import ./signature { Block, Signature, any_has_checksum, chosen_block }

// The first `skipped` bytes have to be sent as they are. If `number` is some, that block comes
// right after them. Otherwise less than a block is left.
pub data Found { skipped: Size, number: Size? }

// A Found as claims see it.
pub spec data Match { skipped: Int, number: Int? }

// What the search has to find from `at` on. It tries one window at a time against every block.
pub spec fn first_match<n>(signature: Signature<n>, bytes: [u8], at: Int, preferred: Int) -> Match {
  require 0 <= at <= bytes.size, preferred >= 0
  decreases bytes.size - at

  claim at <= result.skipped <= bytes.size
  claim if result.number is some(number) {
    result.skipped + signature.block_size <= bytes.size
      and 0 <= number < signature.blocks.size
      and signature.blocks[number] == window_at(signature, bytes, result.skipped)
  } else {
    bytes.size < result.skipped + signature.block_size
  }

  size = signature.block_size
  if at + size > bytes.size { return Match { skipped: at, number: none } }
  window = window_at(signature, bytes, at)
  if chosen_block(signature.blocks, window, preferred) is some(number) {
    return Match { skipped: at, number }
  }

  step = if any_has_checksum(signature.blocks, window.checksum) { size.ceil_div(8) } else { 1 }
  first_match(signature, bytes, at + step, preferred)
}

pub spec fn window_at<n>(signature: Signature<n>, bytes: [u8], at: Int) -> Block<n> {
  require 0 <= at, at + signature.block_size <= bytes.size

  window = bytes[at..at + signature.block_size]
  Block { checksum: checksum.of(window), hash: signature.hash(window) }
}

// Whether the window at `at` has some block's checksum.
spec fn is_candidate<n>(signature: Signature<n>, bytes: [u8], at: Int) -> Bool {
  0 <= at <= bytes.size - signature.block_size
    and any_has_checksum(signature.blocks, checksum.of(bytes[at..at + signature.block_size]))
}

// Finds the first window of `bytes` that's a full block. `weight` is the `checksum.first_weight` of
// the block size, and `preferred` chooses among equal blocks.
pub fn next_block<n>(signature: Signature<n>, bytes: [u8], weight: u64, preferred: Size) -> Found {
  proved require weight == checksum.weight_of(signature.block_size)
  spec end = result.skipped + signature.block_size
  spec expected = first_match(signature, bytes, 0, preferred)

  claim result.skipped == expected.skipped and result.number == expected.number

  // A window only counts as a block if it has that block's strong hash.
  claim if result.number is some(number) {
    end <= bytes.size
      and number < signature.blocks.size
      and signature.hash(bytes[result.skipped..end]) == signature.blocks[number].hash
  } else {
    result.skipped <= bytes.size < end
  }

  size = signature.block_size
  var at = 0
  while at + size <= bytes.size {
    invariant first_match(signature, bytes, at, preferred) == expected

    candidate = slide(signature, bytes[at..], weight)
    proof passes_over(
      signature,
      bytes,
      at,
      candidate?.0 else (bytes.size - size + 1 - at),
      preferred,
    )
    (distance, sum) = candidate else return Found { skipped: bytes.size - size + 1, number: none }
    at += distance
    window = Block { checksum: sum, hash: signature.hash(bytes[at..at + size]) }
    if signature.find_block(window, preferred) is some(number) {
      return Found { skipped: at, number }
    }

    // The checksum matched and the hash didn't. That hardly happens by chance, but a hostile
    // signature can make it happen at every byte, at the cost of hashing a block each time. With
    // this jump, no byte is in more than eight such windows.
    at += size.ceil_div(8)
  }

  Found { skipped: at, number: none }
}

// A block that's there is only passed over in the jump after a false alarm, which is a window that
// has some block's checksum and isn't a block.
pub proof fn misses_no_block<n>(
  signature: Signature<n>,
  bytes: [u8],
  from: Int,
  at: Int,
  preferred: Int,
) {
  spec size = signature.block_size

  require 0 <= from <= at, at + size <= bytes.size, preferred >= 0
  require signature.blocks.has(window_at(signature, bytes, at))
  decreases at - from

  claim first_match(signature, bytes, from, preferred).skipped <= at
    or any alarm in max(from, at - size.ceil_div(8) + 1)..at {
      is_candidate(signature, bytes, alarm)
        and not signature.blocks.has(window_at(signature, bytes, alarm))
    }

  next = from
    + if is_candidate(signature, bytes, from) { signature.block_size.ceil_div(8) } else { 1 }
  if next <= at { misses_no_block(signature, bytes, next, at, preferred) }
}

const group_size = 64

// Returns the position and the checksum of the first window that has some block's checksum. This is
// the hot loop where data has changed.
fn slide<n>(signature: Signature<n>, bytes: [u8], weight: u64) -> (Size, u64)? {
  require signature.block_size <= bytes.size
  proved require weight == checksum.weight_of(signature.block_size)

  claim if result is some((at, _)) { at + signature.block_size <= bytes.size }
  claim if result is some((at, sum)) {
    is_candidate(signature, bytes, at) and sum == checksum.of(bytes[at..at + signature.block_size])
  }

  claim every earlier in 0..(result?.0 else bytes.size) {
    not is_candidate(signature, bytes, earlier)
  }

  size = signature.block_size
  var sum = checksum.of_window(bytes[..size])
  if signature.has_checksum(sum) { return (0, sum) }

  // A large signature's filters don't fit in the processor's cache. So a group of checksums is
  // worked out first, and their filters are loaded side by side.
  var sums = [u64(0); group_size], at = 0
  while at + size < bytes.size {
    invariant at + size <= bytes.size and sum == checksum.of(bytes[at..at + size])

    // No window up to this one has been passed over by mistake.
    invariant every earlier in 0..=at { not is_candidate(signature, bytes, earlier) }

    entering = bytes[at + size..].first_items(group_size)
    leaving = bytes[at..at + entering.size]
    for i in 0..entering.size {
      invariant sum == checksum.of(bytes[at + i..at + i + size])
      invariant every k in 0..i { sums[k] == checksum.of(bytes[at + k + 1..at + k + 1 + size]) }

      proof checksum.rolls(bytes, at + i, size)
      sum = checksum.roll(sum, leaving[i], entering[i], weight)
      sums[i] = sum
      signature.prefetch(sum)
    }

    for i in 0..entering.size {
      if signature.may_have_checksum(sums[i]) and signature.has_checksum(sums[i]) {
        return (at + i + 1, sums[i])
      }
    }

    at += entering.size
  }

  none
}

pub spec fn ends_with_short<n>(signature: Signature<n>, bytes: [u8]) -> Bool {
  size = signature.old_size % signature.block_size
  if size > bytes.size { return false }
  window = bytes[bytes.size - size..]
  signature.short_block == Block { checksum: checksum.of(window), hash: signature.hash(window) }
}

// Whether `bytes` end with the old data's short last block.
pub fn ends_with_short_block<n>(signature: Signature<n>, bytes: [u8]) -> Bool {
  spec short_size = signature.old_size % signature.block_size

  claim result == ends_with_short(signature, bytes)
  claim if result {
    short_size <= bytes.size
      and signature.short_block?.hash == signature.hash(bytes[bytes.size - short_size..])
  }

  block = signature.short_block else return false
  size = signature.old_size % signature.block_size
  if size > bytes.size { return false }
  window = bytes[bytes.size - size..]
  checksum.of_window(window) == block.checksum and signature.hash(window) == block.hash
}
