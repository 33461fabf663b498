# rolldelta
A Stet package that brings old bytes up to date by sending mostly what changed, as rsync does.

1. The side with the old data **signs** it: a checksum and a strong hash for each block.
2. The side with the new data **diffs** it against that signature, into copies and literals.
3. The first side **patches** its old data with that delta, and verifies the result's digest.

It does no input or output itself. Add it with `stet add PATH/TO/THIS/FOLDER local/rolldelta`.

```stet
import local/rolldelta
import sha256 { Sha256 }

fn main() {
  old_map = "Mill Lane, open. ".repeat(1000)
  new_map = "Quay Street, closed. {old_map}"

  signature = rolldelta.sign(old_map, sha256.sha256, block_size: 512)
  delta = rolldelta.diff(signature, new_map, sha256.sha256, Sha256.new())
  rebuilt = rolldelta.patch(old_map, delta, Sha256.new(), max_size: 1_000_000)
  Console.print("{rebuilt.size} bytes from a delta of {delta.size}")  // 17021 bytes from a delta of 78
}
```

**Pass `max_size` if the delta comes from someone else,** to `patch` or to `Patcher.new`. A few hundred bytes can describe gigabytes, and by default there's no limit.

**If the signature comes from someone else,** limit how many of its bytes you take in, since it's all kept in memory. Its sender also chooses the block size, and tiny blocks can make a diff far slower and the delta several times the data's size. To refuse those, use a SignatureReader, and look at the `block_size` of the Signature that it returns.

## Streaming
For data that doesn't fit in memory, `push` chunks of any size, and then call `finish`.

| Make | `push(chunk)` takes | `finish()` |
|-|-|-|
| `Signer.new(hash, block_size: 4096)` | old data, and returns signature bytes | returns the last of them |
| `SignatureReader.new(hash)` | signature bytes | returns a Signature |
| `Differ.new(signature, digest)` | new data, and returns delta bytes | returns the last of them |
| `Patcher.new(old_size, digest, max_fetch: 65536, max_size: …)` | delta bytes, with `fetch(offset, size)` for old ranges and `write(bytes)` for new data | fails unless the digest matches |

**What a Patcher writes is provisional until `finish` succeeds.** Write it somewhere new, and not over the old data, which later copies may still need. The digest catches damage, but not forgery, since whoever makes a delta chooses its digest.

[demo/main.stet](demo/main.stet) does all of this with files, and is the place to start:

    stet build demo/main.stet -o tmp/demo
    tmp/demo sign old.img old.signature
    tmp/demo diff old.signature new.img update.delta
    tmp/demo patch old.img update.delta rebuilt.img 8000000000

The last argument is `max_size`, the most bytes that the result may have.

## Your hash and digest
Both sides have to use the same ones. The strong hash is any named `fn([u8]) -> [u8; n]`. The digest is std's `Sha256`, or a type of yours whose value doesn't depend on how the bytes are divided among calls of `add`:

```stet
import local/rolldelta { Digest }
import xxh

type QuickDigest { state: xxh.Xxh64 = xxh.Xxh64.new() }

QuickDigest is Digest {
  fn add(edit self, bytes: [u8]) { @state.add(bytes) }
  fn value(self) -> List<u8> { @state.digest().le_bytes().list() }
}
```

## Sizes and speed
A block is 1 byte to 16 MiB. Each takes 9 + n bytes in a signature, and about 24 + n in a Differ's memory, which also buffers two blocks and 64 KiB. A Signer keeps less than a block, and a Patcher one fetch.

On one core of a Xeon, with SHA-256 and 2 GiB files, the demo signs and patches at about 900 MB/s in 13 MB of memory. It diffs in about 30 MB, at 550 MB/s where the data is unchanged and 185 MB/s where nothing matches.

## What's proved
[proved.stet](proved.stet) has the laws about whole streams.

- **Signing, diffing and patching succeed and give exactly the new data,** unless some new bytes have an old block's strong hash and aren't that block. That holds in memory, and however each of the four streams is cut.
- **Chunks change nothing.** The signature and the delta are the same bytes, and a reader or a Patcher gives the same result or the same error, whatever `max_fetch` is. For a Patcher, that's if each fetch returns its range of one unchanging base and no write fails.
- **A rebuild only succeeds if the delta ends with the digest of exactly what was written,** whatever the delta and the base are. It can't succeed after any `push` or any `write` has failed.
- A rebuild never writes more than `max_size`, and that limit only stops a delta that describes more.
- Signatures and deltas are written and read as the formats below say, and a malformed one is refused.
- The search finds the first full block that's there, and only passes one over within an eighth of a block after a window that has a block's checksum but not its hash. That covers the fast checksum, rolling it, the index and its filter. A Differ sends each match as a copy.
- No signature, delta or data makes an index or a sum in this package go out of range. The one explicit panic is for signing over 2^56 bytes.
- A Patcher only fetches within `old_size`, and at most `max_fetch` bytes at a time.
- After a `push`, a Signer holds less than a block of data and a Differ at most its buffer's size, and neither holds any output.
- `sign`, `diff` and `patch` always end, and so does each `push` and `finish`.

### Where the proofs stop
- They're checked for SHA-256, and for sample hash sizes of 1, 3 and 16 bytes. They suppose that your own functions return, and that std keeps its claims.
- The round trip, the delta's bytes, a Patcher's errors and the digest of what was written are proved for `Sha256`, and for any digest whose value doesn't depend on where its input is cut. A digest says that by the optional `value_after` in [core/digest.stet](core/digest.stet). Nothing checks it of one that leaves that out, as the example above does.
- That a Patcher fetches the right ranges and writes the right bytes is proved for functions that work in memory. The demo's use of files is only tested.
- They say nothing of how well a hash or a digest resists collisions, or of how small a delta is. Data on which the rolling checksum keeps colliding, such as a large table of bit parities, can be sent again in full.

## What's only tested
- Total memory. tests/memory.tests passes 8 MiB or more through a Signer, a Differ and a Patcher, each under a limit of 1 MiB, and checks that `patch` stops at `max_size` under the same limit. A signature of 16,000 blocks has to fit in it too. Larger ones were measured by hand.
- Unchanged data is one copy, and less than a block is sent again for each edge of a change.
- With a real digest, a wrong base or a damaged delta is refused unless it gives the new data.
- test/large.py runs the demo on an image of over 4 GiB, and on a signature that's meant to stall it.
- test/importer.py proves and runs a program that imports the package with its own hash and digest.

## Formats
Fixed-width numbers are little-endian, and a varint is unsigned LEB128.

| Signature | Bytes |
|-|-|
| Header | `RDS1`, u32 block size, u32 n, the strong hash of `RDS1` |
| Each block, the last of which may be short | 1, u64 checksum, strong hash |
| End | 0, u64 size of the old data |

The checksum starts at 0, and each byte makes it `(checksum + byte) * 0x9e3779b97f4a7c15` modulo 2^64.

| Delta | Bytes |
|-|-|
| Header | `RDD1` |
| A copy | 1, varint offset, varint size |
| A literal | 2, varint size, the bytes |
| End | 0, varint size, the digest of the new data |
