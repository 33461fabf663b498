// Lays deltas out as README.md does. It shares no code with the package, not even for a varint, so
// that a slip in the package's writer can't change the bytes that a test expects.
import sha256

pub type Part = copy_old(offset: Size, size: Size) | literal(List<u8>) | zeros(Size)

// The new data that it describes. A copy is cut short at the end of `base`.
pub fn Part.new_data(self, base: [u8]) -> List<u8> {
  match self {
    :copy_old(offset, size) => base[offset..].first_items(size).list()
    :literal(bytes) => bytes
    :zeros(size) => List.filled(size, u8(0))
  }
}

pub fn varint(number: Size) -> List<u8> {
  if number < 128 { [u8(number)] } else { concat([[u8(128 + number % 128)], varint(number / 128)]) }
}

// The instructions for these parts, with the bytes of their literals.
pub fn instructions(parts: [Part]) -> List<u8> {
  parts.flat_map(part => match part {
    :copy_old(offset, size) => concat([[1], varint(offset), varint(size)])
    :literal(bytes) => concat([[2], varint(bytes.size), bytes])
    :zeros(size) => concat([[3], varint(size)])
  })
}

// A delta up to the end of these parts.
pub fn delta_start(parts: [Part]) -> List<u8> { concat(["RDD1", instructions(parts)]) }

pub fn delta_end(digest: [u8]) -> List<u8> { concat([[0], varint(digest.size), digest]) }

pub fn delta_with(parts: [Part], digest: [u8]) -> List<u8> {
  delta_start(parts) + delta_end(digest)
}

// A delta that ends with the SHA-256 of `new`. Its header and its end take 38 bytes.
pub fn sha256_delta(parts: [Part], new: [u8]) -> List<u8> { delta_with(parts, sha256.sha256(new)) }

test "a handmade delta has the documented layout" {
  expect delta_with([:copy_old(7, 65_536), :literal("hi".bytes), :zeros(200)], "sum")
    == concat(["RDD1", [1, 7, 0x80, 0x80, 4], [2, 2], "hi", [3, 0xc8, 1], [0, 3], "sum"])
}

expect varint(0) == [0] and varint(127) == [0x7f] and varint(128) == [0x80, 1]
expect varint(300_000) == [0xe0, 0xa7, 0x12]
expect varint((1 << 56) - 1) == concat([[0xff; 7], [0x7f]])
