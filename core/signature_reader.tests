import sha256
import ./checksum
import ./helpers { SmallBlockSize, cut, size_and_first }
import ./signer { Signer }

fn signed(bytes: [u8], block_size: BlockSize) -> List<u8> {
  var signer = Signer.new(size_and_first, block_size)
  start = signer.push(bytes)
  start + signer.finish()
}

fn read_chunks(chunks: [[u8]]) -> Signature<2> {
  var reader = SignatureReader.new(size_and_first)
  for chunk in chunks { reader.push(chunk) }
  reader.finish()
}

fn with_byte(bytes: [u8], at: Int, byte: u8) -> List<u8> { bytes[..at] + [byte] + bytes[at + 1..] }

test "what's signed reads back, in any chunks" (
  bytes: [u8],
  sizes: [u8],
  block_size: SmallBlockSize,
) {
  expected = bytes.chunks(block_size).map(block => {
    Block { checksum: checksum.of_window(block), hash: size_and_first(block) }
  })

  encoded = signed(bytes, block_size)
  for chunks in [cut(encoded, sizes), encoded.chunks(1).list()] {
    signature = read_chunks(chunks)
    expect signature.block_size == block_size and signature.old_size == bytes.size
    expect signature.blocks == expected[..bytes.size / block_size]
    expect signature.short_block == expected.get(bytes.size / block_size)
  }
}

test "a signature that's cut off anywhere is refused" {
  encoded = signed([0; 7], 3)
  for size in 0..encoded.size { expect read_chunks([encoded[..size]]) fails :truncated }
}

test "a malformed signature is refused" {
  encoded = signed("abcde", 3)
  expect read_chunks([with_byte(encoded, 0, 'X')]) fails :not_a_signature
  expect read_chunks([with_byte(encoded, 4, 0)]) fails :damaged  // The block size is 0,
  expect read_chunks([with_byte(encoded, 7, 1)]) fails :damaged  // or over the limit.
  expect read_chunks([with_byte(encoded, 14, 2)]) fails :damaged  // There's no such tag.
  expect read_chunks([with_byte(encoded, encoded.size - 8, 3)]) fails :damaged  // That's one block,
  expect read_chunks([with_byte(encoded, encoded.size - 8, 7)]) fails :damaged  // and that's three.
  expect read_chunks([with_byte(encoded, encoded.size - 1, 0xff)]) fails :damaged
  expect read_chunks([encoded[..], [0]]) fails :damaged
}

fn constant_hash(_bytes: [u8]) -> [u8; 2] { [0, 0] }

test "a signature from another hash function is refused" {
  var same_size = SignatureReader.new(constant_hash), longer = SignatureReader.new(sha256.sha256)
  expect same_size.push(signed("abcde", 3)) fails :other_hash
  expect longer.push(signed("abcde", 3)) fails :other_hash
}

test "a reader that has failed stays failed" {
  var reader = SignatureReader.new(size_and_first)
  expect reader.push("JUNK") fails :not_a_signature
  expect reader.push(signed("abcde", 3)) fails :not_a_signature
  expect reader.finish() fails :not_a_signature
}
