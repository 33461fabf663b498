// Lays a checkpoint out as README.md does, with a CRC that matches whatever the numbers are.
fn laid_out(numbers: [u64], digest: [u8]) -> List<u8> {
  body = concat(["RDC1", numbers.flat_map(number => number.le_bytes().list()), digest])
  concat([body, crc.crc32(0, body).le_bytes()])
}

test "a checkpoint has the documented layout" {
  expect encode(5, 7, 16, :copy_old(6, 9), "abc") == laid_out([5, 7, 16, 1, 6, 9, 3], "abc")
  expect encode(15, 12, 16, :literal(3), "") == laid_out([15, 12, 16, 2, 0, 3, 0], "")
  expect encode(15, 12, 16, :zeros(3), "") == laid_out([15, 12, 16, 3, 0, 3, 0], "")
}

test "a checkpoint is read as it was written" (
  kept_size: Size,
  delta_position: Size,
  old_size: Size,
  unfinished: Unfinished,
  kept_digest: List<u8>,
) {
  bytes = encode(kept_size, u64(delta_position), old_size, unfinished, kept_digest)
  expect bytes.size == 64 + kept_digest.size
  expect Checkpoint.read(bytes)
    == Checkpoint { kept_size, delta_position, old_size, unfinished, kept_digest }
}

test "a checkpoint that's cut short, lengthened or has a byte changed is refused" {
  bytes = encode(15, 12, 16, :literal(3), each("", "a digest"))
  for size in 0..bytes.size { expect Checkpoint.read(bytes[..size]) fails :damaged }
  for byte in 0..256 { expect Checkpoint.read(bytes + [u8(byte)]) fails :damaged }
  for at in 0..bytes.size {
    for flip in 1..256 {
      var changed = copy bytes
      changed[at] ^= u8(flip)
      expect Checkpoint.read(changed) fails :damaged
    }
  }
}

test "a number that's out of range is refused, even if the CRC matches" {
  var numbers: List<u64> = [5, 7, 16, 1, 6, 9, 3]
  numbers[each(0..7)] = each((u64(1) << 56) + 1, u64.max_value())
  expect Checkpoint.read(laid_out(numbers, "abc")) fails :damaged
  expect Checkpoint.read(laid_out([15, 12, 16, 2, 1, 3, 0], "")) fails :damaged
  expect Checkpoint.read(laid_out([15, 12, 16, 3, 1, 3, 0], "")) fails :damaged
  expect Checkpoint.read(laid_out([15, 12, 16, 4, 0, 3, 0], "")) fails :damaged
}
