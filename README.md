# rolldelta
A Stet package that brings old bytes up to date by sending mostly what changed, as rsync does.

1. The side with the old data **signs** it: a checksum and a strong hash for each block.
2. The side with the new data **diffs** it against that signature, into copies and literals.
3. The first side **patches** its old data with that delta, and verifies the result's digest.

It does no input or output itself. Add it with `stet add PATH/TO/THIS/FOLDER local/rolldelta`.

```stet
import local/rolldelta
import sha256 { Sha256 }

fn main() {
  old_map = "Mill Lane, open. ".repeat(1000)
  new_map = "Quay Street, closed. {old_map}"

  signature = rolldelta.sign(old_map, sha256.sha256, block_size: 512)
  delta = rolldelta.diff(signature, new_map, sha256.sha256, Sha256.new())
  rebuilt = rolldelta.patch(old_map, delta, Sha256.new())
  Console.print("{rebuilt.size} bytes from a delta of {delta.size}")  // 17021 bytes from a delta of 78
}
```

## Streaming
For data that doesn't fit in memory, `push` chunks of any size, and then call `finish`.

| Make | `push(chunk)` takes | `finish()` |
|-|-|-|
| `Signer.new(hash, block_size: 4096)` | old data, and returns signature bytes | returns the last of them |
| `SignatureReader.new(hash)` | signature bytes | returns a Signature |
| `Differ.new(signature, digest)` | new data, and returns delta bytes | returns the last of them |
| `Patcher.new(old_size, digest, max_fetch: 65536)` | delta bytes, with `fetch(offset, size)` for old ranges and `write(bytes)` for new data | fails unless the digest matches |

**What a Patcher writes is provisional until `finish` succeeds.** Write it somewhere new, and not over the old data, which later copies may still need. A short delta can describe a huge result, so have `write` fail if you need a limit. The digest catches damage, but not forgery, since whoever makes a delta chooses its digest.

[demo/main.stet](demo/main.stet) does all of this with files, and is the place to start:

    stet build demo/main.stet -o tmp/demo
    tmp/demo sign old.img old.signature
    tmp/demo diff old.signature new.img update.delta
    tmp/demo patch old.img update.delta rebuilt.img

## Your hash and digest
Both sides have to use the same ones. The strong hash is any named `fn([u8]) -> [u8; n]`. The digest is std's `Sha256`, or a type of yours:

```stet
import local/rolldelta { Digest }
import xxh

type QuickDigest { state: xxh.Xxh64 = xxh.Xxh64.new() }

QuickDigest is Digest {
  fn add(edit self, bytes: [u8]) { @state.add(bytes) }
  fn value(self) -> List<u8> { @state.digest().le_bytes().list() }
}
```

## Sizes and speed
A block is 1 byte to 16 MiB. Each takes 9 + n bytes in a signature, and about 24 + n in a Differ's memory, which also buffers two blocks and 64 KiB. A Signer keeps less than a block, and a Patcher one fetch.

On one core of a Xeon, with SHA-256 and 2 GiB files, the demo signs and patches at about 900 MB/s in 13 MB of memory. It diffs in about 30 MB, at 550 MB/s where the data is unchanged and 185 MB/s where nothing matches.

## What's proved
- No signature, delta or data makes an index or a sum in this package go out of range. The one explicit panic is for signing over 2^56 bytes.
- A Patcher's `finish` succeeds exactly when the delta has been read to its end and the digest that it carried equals the Patcher's own. It can't succeed after any `push` has failed. Reading that digest out of the delta is only tested, and so is that the Patcher's own covers just what it wrote.
- A Patcher only fetches within `old_size`, and at most `max_fetch` bytes at a time.
- The search only reports a match where the new bytes have that block's strong hash. Turning matches into instructions is only tested.
- Each instruction is parsed as it was written.
- Signing, reading a signature and diffing always end.
- A Signer keeps less than a block of data between calls, and a Differ at most its buffer's size.

The proofs are checked for SHA-256 and for sample hash sizes and digests, and suppose that your own functions return.

## What's only tested
- A delta rebuilds the new data exactly, and a wrong base or a damaged delta is refused unless it gives that same data.
- Chunks never change a signature, a delta or a result.
- Every block that's there is found, as a slow model without checksums finds it, and the fast checksum equals the plain one.
- test/large.py runs the demo on an image of over 4 GiB, and on a signature that's meant to stall it. Total memory was measured by hand.

## Formats
Fixed-width numbers are little-endian, and a varint is unsigned LEB128.

| Signature | Bytes |
|-|-|
| Header | `RDS1`, u32 block size, u32 n, the strong hash of `RDS1` |
| Each block, the last of which may be short | 1, u64 checksum, strong hash |
| End | 0, u64 size of the old data |

The checksum starts at 0, and each byte makes it `(checksum + byte) * 0x9e3779b97f4a7c15` modulo 2^64.

| Delta | Bytes |
|-|-|
| Header | `RDD1` |
| A copy | 1, varint offset, varint size |
| A literal | 2, varint size, the bytes |
| End | 0, varint size, the digest of the new data |
