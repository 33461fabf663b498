// Runs of zeros, as a program that imports the package sees them.
import rolldelta { Patcher }
import sha256 { Sha256 }
import ./common { diffed, noise, patched, zeros }

// The header and the end take 38 bytes.
fn framed(instructions: [u8], new: [u8]) -> List<u8> {
  concat(["RDD1", instructions, [0, 32], sha256.sha256(new)])
}

fn expect_delta(base: [u8], new: [u8], instructions: [u8], size: Int, block_size: Int = 4) {
  delta = diffed(base, new, block_size)
  expect delta == framed(instructions, new)
  expect delta.size == size
  expect patched(base, delta) == new
}

test "32 zeros are a run, and 31 are a literal" {
  expect_delta([], zeros(32), [3, 32], 40)
  expect_delta([], zeros(31), concat([[2, 31], zeros(31)]), 71)
}

test "rebuilding a run fetches nothing" {
  var patcher = Patcher.new(0, Sha256.new(), max_size: 32), written = List<u8>()
  patcher.push(framed([3, 32], zeros(32)), (_, _) => panic("it fetched"), bytes => written += bytes)
  patcher.finish()
  expect written == zeros(32)
}

test "a run divides a literal" {
  new = concat(["ABCDEFGHx", zeros(40), "yMNOP"])
  instructions = concat([[1, 0, 8], [2, 1], "x", [3, 40], [2, 1], "y", [1, 12, 4]])
  expect_delta("ABCDEFGHIJKLMNOP", new, instructions, 52)
}

test "a short stretch stays inside its literal" {
  literal = concat(["x", zeros(31), "y"])
  new = concat([zeros(32), literal, zeros(200)])
  expect_delta([], new, concat([[3, 32], [2, 33], literal, [3, 0xc8, 1]]), 78)
}

test "zeros that a copy covers don't count toward a run" {
  base = concat(["AB", zeros(2)])
  expect_delta(base, concat(["AB", zeros(34)]), concat([[1, 0, 4], [3, 32]]), 43)
  expect_delta(base, concat(["AB", zeros(33)]), concat([[1, 0, 4], [2, 31], zeros(31)]), 74)
}

test "zeros are still copied where the old data has them" {
  instructions = concat([[1, 0, 64], [1, 0, 64], [3, 40]])
  expect_delta(zeros(64), zeros(168), instructions, 46, block_size: 64)
}

test "a stretch that spans several batches is one run" {
  base = noise(1, 65_536)
  instructions = concat([[1, 0, 0x80, 0x80, 4], [3, 0xe0, 0xa7, 0x12]])
  expect_delta(base, base + zeros(300_000), instructions, 47, block_size: 4096)
}

test "no run is lost at the edge of a batch" {
  new = concat(["x", zeros(32)]).repeat(6000)
  expect_delta([], new, concat([[2, 1], "x", [3, 32]]).repeat(6000), 30_038, block_size: 4096)
}

test "a delta from elsewhere may have empty, short and neighboring runs" {
  expect patched([], framed([3, 0, 3, 3, 3, 2], zeros(5))) == zeros(5)
}

test "a damaged run is refused" {
  expect patched([], framed([3, 33], zeros(32))) fails :digest_mismatch
  expect patched([], framed([3, 32], zeros(32))[..5]) fails :truncated
  expect patched([], framed([4, 32], zeros(32))) fails :damaged
  expect patched([], framed([3, 0x8e, 0x9f, 0x8e, 32], zeros(32))) fails :too_large
}
