// Test data, and the package's calls as most tests make them.
import random
import rolldelta { BlockSize, Differ, Digest, SignatureReader }
import sha256 { Sha256 }

pub fn noise(seed: Int, size: Int) -> List<u8> {
  var rng = random.new(seed)
  rng.bytes(size)
}

pub fn zeros(count: Size) -> List<u8> { List.filled(count, u8(0)) }

// A failure of the user's own, for the package to pass on.
pub data DiskError {}

// Signs `base`, and diffs `new` against that signature, with SHA-256 as the hash and the digest.
pub fn diffed(base: [u8], new: [u8], block_size: BlockSize) -> List<u8> {
  diffed_by(sha256.sha256, Sha256.new(), base, new, block_size)
}

pub fn diffed_by<n, D: Digest>(
  take hash: fn([u8]) -> [u8; n],
  take digest: D,
  base: [u8],
  new: [u8],
  block_size: BlockSize,
) -> List<u8> {
  rolldelta.diff(rolldelta.sign(base, hash, block_size), new, hash, digest)
}

// A Differ for the signature of `base`, which has blocks of the default size.
pub fn differ_for<n, D: Digest>(
  take hash: fn([u8]) -> [u8; n],
  take digest: D,
  base: [u8],
) -> Differ<n, D> {
  var reader = SignatureReader.new(hash)
  reader.push(rolldelta.sign(base, hash))
  Differ.new(reader.finish(), digest)
}

pub fn patched(base: [u8], delta: [u8]) -> List<u8> {
  rolldelta.patch(base, delta, Sha256.new(), max_size: 1 << 20)
}
