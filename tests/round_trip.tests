// These use the package as a program that imports it does.
import rolldelta { Digest }
import sha256 { Sha256 }
import xxh
import ./common { differ_for, diffed, diffed_by, noise, patched, zeros }
import ./handmade { sha256_delta }

type Edit = keep(u8, u8) | insert(List<u8>) | zeros(u8)

test "a delta rebuilds the new data" (start: [u8], edits: [Edit], size: u8) {
  base = concat([start, noise(1, 150), [0; 50], start])
  new = edits.flat_map(edit_made => match edit_made {
    :keep(offset, count) => base[Int(offset) % base.size..].first_items(count).list()
    :insert(bytes) => bytes
    :zeros(count) => zeros(count)
  })

  expect patched(base, diffed(base, new, Int(size) % 40 + 1)) == new
}

test "either side may be empty or shorter than a block" {
  base = each("", "a", "abcd", "abcde")
  new = each("", "a", "e", "abcd", "abcde", "eabcd")
  expect patched(base, diffed(base, new, each(1, 4, 4096))) == new.bytes
}

test "the largest and the smallest block size both work" {
  set_time_limit(120s)
  base = "ABCDEFGHIJKLMNOP"
  (block_size, signature_size) = each((16_777_216, 94), (1, 709))
  expect rolldelta.sign(base, sha256.sha256, block_size).size == signature_size

  delta = diffed(base, "x{base}", block_size)
  expect delta == sha256_delta([:literal("x".bytes), :copy_old(0, 16)], "x{base}")
  expect delta.size == 44
}

test "only the edges of a change are sent again" {
  base = noise(1, 20_000)
  added = noise(2, 300)
  (new, added_size, edges) = match each(0..5) {
    0 => (base, 0, 0)
    1 => (added + base, 300, 0)
    2 => (base[..7777] + added + base[7777..], 300, 1)  // Both edges are in one block.
    3 => (base[..5001] + base[9999..], 0, 2)
    else => (base[12_345..] + base[..12_345], 0, 2)
  }

  delta = diffed(base, new, 256)
  expect patched(base, delta) == new
  expect delta.size <= added_size + edges * 256 + 64
}

test "chunks don't change a delta that spans several batches" {
  set_time_limit(120s)
  base = noise(1, 150_000)
  new = base[70_001..] + noise(2, 70_000) + base[..70_001]
  var differ = differ_for(sha256.sha256, Sha256.new(), base), delta = List<u8>()
  for chunk in new.chunks(each(7, 4096, 73_727)) { delta += differ.push(chunk) }
  delta += differ.finish()
  expect delta == diffed(base, new, 4096)
  expect patched(base, delta) == new
}

test "a damaged delta or base is refused, or else gives the new data" (at: u16, flip: u8) {
  base = noise(1, 500)
  new = base[200..] + noise(2, 20) + base[..100]
  delta = diffed(base, new, 32)
  var wrong_base = copy base, wrong_delta = copy delta
  wrong_base[Int(at) % base.size] ^= flip
  wrong_delta[Int(at) % delta.size] ^= flip
  (from, with_delta) = each((wrong_base, delta), (base, wrong_delta))
  rebuilt = patched(from, with_delta) catch _ { return }
  expect rebuilt == new
}

// It collides for any two blocks, so only the rolling checksum is left.
fn useless_hash(_bytes: [u8]) -> [u8; 1] { [0] }

test "a collision of both block hashes is caught by the digest" {
  base = List.filled_by(1024, i => u8(u32(i).count_ones() % 2))
  new = base.map(bit => 1 - bit)  // This has the same rolling checksum.
  delta = diffed_by(useless_hash, Sha256.new(), base, new, 1024)
  expect patched(base, delta) fails :digest_mismatch
}

type QuickDigest { state: xxh.Xxh64 = xxh.Xxh64.new() }

QuickDigest is Digest {
  fn add(edit self, bytes: [u8]) { @state.add(bytes) }
  fn value(self) -> List<u8> { @state.digest().le_bytes().list() }
}

fn quick_hash(bytes: [u8]) -> [u8; 8] { xxh.xxh64(bytes).le_bytes() }

test "the user supplies the hash and the digest" {
  base = noise(1, 1000)
  new = base[100..] + base[..100]
  delta = diffed_by(quick_hash, QuickDigest {}, base, new, 50)
  expect delta.size < 30
  expect rolldelta.patch(base, delta, QuickDigest {}) == new
  expect rolldelta.patch(base, delta, Sha256.new()) fails :digest_mismatch
}

test "diff passes on a signature's fault" {
  expect rolldelta.diff("junk", "new", sha256.sha256, Sha256.new()) fails :not_a_signature
}
