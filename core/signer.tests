import ./checksum
import ./helpers { SmallBlockSize, cut, size_and_first }

fn signature_of(chunks: [[u8]], block_size: BlockSize) -> List<u8> {
  var signer = Signer.new(size_and_first, block_size), signature = List<u8>()
  for chunk in chunks { signature += signer.push(chunk) }
  signature + signer.finish()
}

test "a signature has a header, each block's checksum and hash, and the size" {
  expect signature_of(["abcde".bytes], 3) == concat([
    "RDS1",
    [3, 0, 0, 0],
    [2, 0, 0, 0],
    [4, 'R'],
    [1],
    checksum.of_window("abc").le_bytes(),
    [3, 'a'],
    [1],
    checksum.of_window("de").le_bytes(),
    [2, 'd'],
    [0],
    [5, 0, 0, 0, 0, 0, 0, 0],
  ])
}

test "there's no empty block at the end" {
  expect signature_of([], 3).size == 14 + 9
  expect signature_of(["abcdef".bytes], 3).size == 14 + 2 * 11 + 9
}

test "chunks don't change a signature" (bytes: [u8], sizes: [u8], block_size: SmallBlockSize) {
  whole = signature_of([bytes], block_size)
  expect signature_of(cut(bytes, sizes), block_size) == whole
  expect signature_of(bytes.chunks(1).list(), block_size) == whole
}

test "a block's entry is returned by the push that completes the block" {
  var signer = Signer.new(size_and_first, 3)
  expect ["", "ab", "c", "defghij", "k"].map(chunk => signer.push(chunk).size) == [14, 0, 11, 22, 0]
}
