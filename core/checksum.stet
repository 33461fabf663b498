// The rolling checksum. It's a polynomial in the window's bytes, modulo 2^64, so the next window's
// follows from this one's in two multiplications. Its high bits are the best mixed.
//
// Signatures hold these checksums, so changing them changes the format.
part proofs/checksum

// 2^64 divided by the golden ratio. It's odd, so no byte's weight ever wraps to 0.
const multiplier: u64 = 0x9e37_79b9_7f4a_7c15

const group_size = 64

// The weight of each byte in a window of one group.
const group_weights: List<u64> = List.filled_by(group_size, i => first_weight(group_size - i))

// The definition, as README.md gives it.
pub spec fn of(window: [u8]) -> u64 {
  last = window.last() else return 0
  (of(window[..window.size - 1]) +% u64(last)) *% multiplier
}

// The multiplier to the power of `size`.
pub spec fn weight_of(size: Int) -> u64 {
  if size <= 0 { 1 } else { weight_of(size - 1) *% multiplier }
}

// The definition as code, for tests.
fn plain(window: [u8]) -> u64 {
  claim result == of(window)

  var sum: u64 = 0
  for byte in window { sum = (sum +% u64(byte)) *% multiplier }
  sum
}

// Takes a group of bytes at a time, so that no multiplication waits for the one before it.
pub simd fn of_window(window: [u8]) -> u64 {
  claim result == of(window)

  weights = group_weights[..group_size]
  var sum: u64 = 0, at = 0
  while at + group_size <= window.size {
    invariant sum == of(window[..at])

    group = window[at..at + group_size]
    var group_sum: u64 = 0
    for i in 0..group_size {
      invariant group_sum == of(group[..i]) *% weight_of(group_size - i)

      proof next_in_group(group, i)
      group_sum +%= u64(group[i]) *% weights[i]
    }

    proof group_weight(0)
    proof of_joined(window[..at], group)
    sum = sum *% weights[0] +% group_sum
    at += group_size
  }

  for i, byte in window[at..] {
    invariant sum == of(window[..at + i])

    sum = (sum +% u64(byte)) *% multiplier
  }

  sum
}

// What the first byte of a window of this size is multiplied by.
pub fn first_weight(window_size: Int) -> u64 {
  claim result == weight_of(window_size)

  var weight: u64 = 1
  for _ in 0..window_size { weight *%= multiplier }
  weight
}

// Moves the window on by one byte. `weight` is the `first_weight` of its size.
pub fn roll(sum: u64, leaving: u8, entering: u8, weight: u64) -> u64 {
  (sum +% (u64(entering) -% u64(leaving) *% weight)) *% multiplier
}

// Rolling the checksum of the window at `at` gives the next window's.
pub proof fn rolls(bytes: [u8], at: Int, size: Int) {
  require 0 <= at, 1 <= size, at + size < bytes.size
  claim roll(of(bytes[at..at + size]), bytes[at], bytes[at + size], weight_of(size))
    == of(bytes[at + 1..at + 1 + size])

  of_joined([bytes[at]], bytes[at + 1..at + size])
  prove of([bytes[at]]) == u64(bytes[at]) *% multiplier
  associates(u64(bytes[at]), multiplier, weight_of(size - 1))
}
