import sha256

fn block_of(bytes: [u8]) -> Block<32> {
  Block { checksum: checksum.of_window(bytes), hash: sha256.sha256(bytes) }
}

fn signature_of(bytes: [u8], block_size: Int) -> Signature<32> {
  Signature.new(sha256.sha256, block_size, bytes.size, bytes.chunks(block_size).map(block_of))
}

fn search(signature: Signature<32>, bytes: [u8]) -> Found {
  next_block(signature, bytes, checksum.first_weight(signature.block_size), 0)
}

test "a block is found at any position" {
  signature = signature_of("abcdefgh", 3)
  expect search(signature, "defabc") == Found { skipped: 0, number: 1 }
  expect search(signature, "..abc..") == Found { skipped: 2, number: 0 }
  expect search(signature, "....def") == Found { skipped: 4, number: 1 }
}

test "a block is found at every position in and between groups" {
  signature = signature_of("abcdefgh", 3)
  for at in 0..3 * group_size {
    start = ".".repeat(at)
    expect search(signature, "{start}def") == Found { skipped: at, number: 1 }
    expect search(signature, "{start}defabc") == Found { skipped: at, number: 1 }
  }
}

test "bytes that may begin a block aren't skipped" {
  signature = signature_of("abcdefgh", 3)
  expect search(signature, "....de") == Found { skipped: 4, number: none }
  expect search(signature, "de") == Found { skipped: 0, number: none }
}

test "the short block is only found at the end" {
  signature = signature_of("abcdefgh", 3)
  expect ends_with_short_block(signature, "gh") and ends_with_short_block(signature, ".gh")
  expect not ends_with_short_block(signature, "gh.") and not ends_with_short_block(signature, "h")
  expect not ends_with_short_block(signature_of("abcdef", 3), "abcdef")
}

// The Thue-Morse sequence and its opposite collide in any polynomial checksum modulo 2^64.
fn thue_morse(flip: Int) -> List<u8> {
  List.filled_by(1024, i => u8((u32(i).count_ones() + flip) % 2))
}

test "the strong hash tells apart windows that have the same checksum" {
  block = thue_morse(0)
  impostor = thue_morse(1)
  expect checksum.of_window(block) == checksum.of_window(impostor)
  expect search(signature_of(block, 1024), impostor).number is none
  expect search(signature_of(block, 1024), impostor + block) == Found { skipped: 1024, number: 0 }
  expect search(signature_of(block + impostor, 1024), impostor).number == 1
  expect not ends_with_short_block(signature_of(block, 2048), impostor)
}

test "a false alarm jumps an eighth of a block" {
  window = [u8(0); 80]
  impostor = Block<32> { checksum: checksum.of_window(window), hash: [0; 32] }
  signature = Signature.new(sha256.sha256, 80, 80, [impostor])
  expect search(signature, window) == Found { skipped: 10, number: none }
}
