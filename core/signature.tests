import random
import ./helpers { size_and_first }

fn signature_with(blocks: [Block<2>]) -> Signature<2> {
  Signature.new(size_and_first, 1, blocks.size, blocks)
}

// Few values, so that blocks often share a bucket, a checksum or everything.
type Pick = u8 where it < 14

fn picked(pick: Pick) -> Block<2> {
  checksums: [u64; 7] = [0, 1, 1 << 20, 1 << 62, 1 << 63, (1 << 63) + 1, u64.max_value()]
  Block { checksum: checksums[pick / 2], hash: [7, pick % 2] }
}

test "the index finds what a search from end to end finds" (picks: [Pick], preferred: u8) {
  blocks = picks.map(picked)
  signature = signature_with(blocks)
  first = Int(preferred) % (blocks.size + 2)
  for pick in 0..14 {
    wanted = picked(Pick(pick))
    numbers = List.filled_by(blocks.size, i => i).filter(number => blocks[number] == wanted)
    expected = numbers.first_where(number => number >= first) else numbers.first()
    expect signature.find_block(wanted, first) == expected

    has_checksum = blocks.any(block => block.checksum == wanted.checksum)
    expect signature.has_checksum(wanted.checksum) == has_checksum
    if has_checksum { expect signature.may_have_checksum(wanted.checksum) }
  }
}

test "a short block is kept out of the index" {
  signature = Signature.new(size_and_first, 4, 7, [picked(0), picked(9)])
  expect signature.short_block == picked(9)
  expect signature.find_block(picked(0), 0) == 0 and signature.find_block(picked(9), 0) is none
}

test "the filter lets every block through, and under 1% of other checksums" {
  var rng = random.new(1)
  blocks = List.filled_by(5000, _ => Block<2> { checksum: rng.next(), hash: [0, 0] })
  signature = signature_with(blocks)
  expect blocks.all(block => signature.may_have_checksum(block.checksum))
  others = List.filled_by(20_000, _ => rng.next())
  expect others.count(other => signature.may_have_checksum(other)) < 200
}
