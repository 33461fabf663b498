// Runs of zeros, as a program that imports the package sees them.
import rolldelta { Patcher }
import sha256 { Sha256 }
import ./common { diffed, noise, patched, zeros }
import ./handmade { Part, sha256_delta }

fn expect_delta(base: [u8], new: [u8], parts: [Part], size: Int, block_size: Int = 4) {
  delta = diffed(base, new, block_size)
  expect delta == sha256_delta(parts, new)
  expect delta.size == size
  expect patched(base, delta) == new
}

test "32 zeros are a run, and 31 are a literal" {
  expect_delta([], zeros(32), [:zeros(32)], 40)
  expect_delta([], zeros(31), [:literal(zeros(31))], 71)
}

test "rebuilding a run fetches nothing" {
  var patcher = Patcher.new(0, Sha256.new(), max_size: 32), written = List<u8>()
  delta = sha256_delta([:zeros(32)], zeros(32))
  patcher.push(delta, (_, _) => panic("it fetched"), bytes => written += bytes)
  patcher.finish()
  expect written == zeros(32)
}

test "a run divides a literal" {
  new = concat(["ABCDEFGHx", zeros(40), "yMNOP"])
  parts: List<Part> = [
    :copy_old(0, 8),
    :literal("x".bytes),
    :zeros(40),
    :literal("y".bytes),
    :copy_old(12, 4),
  ]
  expect_delta("ABCDEFGHIJKLMNOP", new, parts, 52)
}

test "a short stretch stays inside its literal" {
  literal = concat(["x", zeros(31), "y"])
  new = concat([zeros(32), literal, zeros(200)])
  expect_delta([], new, [:zeros(32), :literal(literal), :zeros(200)], 78)
}

test "zeros that a copy covers don't count toward a run" {
  base = concat(["AB", zeros(2)])
  expect_delta(base, concat(["AB", zeros(34)]), [:copy_old(0, 4), :zeros(32)], 43)
  expect_delta(base, concat(["AB", zeros(33)]), [:copy_old(0, 4), :literal(zeros(31))], 74)
}

test "zeros are still copied where the old data has them" {
  parts: List<Part> = [:copy_old(0, 64), :copy_old(0, 64), :zeros(40)]
  expect_delta(zeros(64), zeros(168), parts, 46, block_size: 64)
}

test "a stretch that spans several batches is one run" {
  base = noise(1, 65_536)
  parts: List<Part> = [:copy_old(0, 65_536), :zeros(300_000)]
  expect_delta(base, base + zeros(300_000), parts, 47, block_size: 4096)
}

test "no run is lost at the edge of a batch" {
  new = concat(["x", zeros(32)]).repeat(6000)
  pair: List<Part> = [:literal("x".bytes), :zeros(32)]
  expect_delta([], new, pair.repeat(6000), 30_038, block_size: 4096)
}

test "a delta from elsewhere may have empty, short and neighboring runs" {
  expect patched([], sha256_delta([:zeros(0), :zeros(3), :zeros(2)], zeros(5))) == zeros(5)
}

test "a damaged run is refused" {
  delta = sha256_delta([:zeros(32)], zeros(32))
  expect patched([], sha256_delta([:zeros(33)], zeros(32))) fails :digest_mismatch
  expect patched([], delta[..5]) fails :truncated
  expect patched([], concat([delta[..4], [4], delta[5..]])) fails :damaged  // There's no such tag.
  expect patched([], sha256_delta([:zeros(67_342_222)], zeros(32))) fails :too_large
}
