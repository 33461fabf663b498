import random

// These were worked out separately, with Python's integers.
expect of_window("") == 0
expect of_window("abc") == 0x23ba8c5412fc5dfe
expect of_window("0123456789".repeat(20)) == 0x9ec4d075603eea24

test "taking groups gives the plain checksum, at every size around a group's" (seed: u32) {
  var rng = random.new(seed)
  bytes = rng.bytes(3 * group_size + 1)
  for size in 0..=bytes.size { expect of_window(bytes[..size]) == plain(bytes[..size]) }
}

test "rolling gives each window's own checksum" (seed: u32, extra_size: u8) {
  size = Int(extra_size) + 1
  var rng = random.new(seed)
  bytes = rng.bytes(size + 20)
  var sum = of_window(bytes[..size])
  for at in 1..=20 {
    sum = roll(sum, bytes[at - 1], bytes[at - 1 + size], first_weight(size))
    expect sum == plain(bytes[at..at + size])
  }
}
