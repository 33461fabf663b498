# rolldelta
rolldelta is a Stet package that brings old bytes up to date by sending mostly what changed, as rsync does. A backup tool could use it to upload a changed disk image, or a navigation device to refresh its maps. An update takes three steps:

1. The side with the old data **signs** it: a checksum and a strong hash for each block.
2. The side with the new data **diffs** it against that signature, into copies, literals and runs of zeros.
3. The first side **patches** its old data with that delta, and verifies the result's digest.

## Try it
The sample program, [demo/main.stet](demo/main.stet), does those steps with files of any size. Run these commands from this folder. They build the demo, make two versions of a file of about 7 MB, and rebuild the new one from the old one and a delta of 63 bytes.

```sh
mkdir -p tmp
stet build demo/main.stet -o tmp/demo
seq 1 1000000 > tmp/old.img
{ echo "A new first line"; cat tmp/old.img; } > tmp/new.img

tmp/demo sign tmp/old.img tmp/old.signature
tmp/demo diff tmp/old.signature tmp/new.img tmp/update.delta
tmp/demo patch tmp/old.img tmp/update.delta tmp/patched.img 8000000000
cmp tmp/new.img tmp/patched.img
```

The last argument of `patch` is `max_size`, the most bytes that the result may have. `cmp` prints nothing, since the two files are the same.

## Use it in a program
The package does no input or output itself. Add it to your project with `stet add PATH/TO/THIS/FOLDER local/rolldelta`. This program does the three steps in memory:

```stet
import local/rolldelta
import sha256 { Sha256 }

fn main() {
  old_map = "Mill Lane, open. ".repeat(1000)
  new_map = "Quay Street, closed. {old_map}"

  signature = rolldelta.sign(old_map, sha256.sha256, block_size: 512)
  delta = rolldelta.diff(signature, new_map, sha256.sha256, Sha256.new())
  rebuilt = rolldelta.patch(old_map, delta, Sha256.new(), max_size: 1_000_000)
  Console.print("{rebuilt.size} bytes from a delta of {delta.size}")  // 17021 bytes from a delta of 78
}
```

**Pass `max_size` if the delta comes from someone else,** to `patch` or to `Patcher.new`. A dozen bytes can describe terabytes of zeros, even by accident in a damaged delta, and by default there's no limit.

**If the signature comes from someone else,** limit how many of its bytes you take in, since it's all kept in memory. Its sender also chooses the block size, and tiny blocks can make a diff far slower and the delta several times the data's size. To refuse those, use a SignatureReader, and look at the `block_size` of the Signature that it returns.

## Empty space
Among the bytes that no copy covers, each stretch of 32 or more zeros is sent as its length. An image that grew by 512 MiB of empty space has a delta of 50 bytes. A rebuild fetches nothing for such a run, and gives you its zeros as ordinary new data.

**Update the rebuilding side first.** A version from before runs refuses a delta that has one as damaged, and likewise a checkpoint from inside one. Signatures are the same as before, and earlier deltas and checkpoints still work.

## Streaming
For data that doesn't fit in memory, `push` chunks of any size, and then call `finish`. [demo/main.stet](demo/main.stet) shows each of these in use.

| Make | `push(chunk)` takes | `finish()` |
|-|-|-|
| `Signer.new(hash, block_size: 4096)` | old data, and returns signature bytes | returns the last of them |
| `SignatureReader.new(hash)` | signature bytes | returns a Signature |
| `Differ.new(signature, digest)` | new data, and returns delta bytes | returns the last of them |
| `Patcher.new(old_size, digest, max_fetch: 65536, max_size: …)` | delta bytes, with `fetch(offset, size)` for old ranges and `write(bytes)` for new data | fails unless the digest matches |

**What a Patcher writes is provisional until `finish` succeeds.** Write it somewhere new, and not over the old data, which later copies may still need. The digest catches damage, but not forgery, since whoever makes a delta chooses its digest.

## Carrying on after a cut
A streaming rebuild can hand out checkpoints, and carry on from one later, even in another process. Call `push_with_checkpoints` in place of `push`. Each time the result's size reaches a multiple of the interval, it hands one out, before it writes any more.

```stet
patcher.push_with_checkpoints(chunk, 64 << 20, fetch, output => match output {
  :new_data(bytes) => result.add(bytes)
  :checkpoint(bytes) => {
    result.sync()
    io.save("checkpoint", bytes)
  }
})
```

To carry on, give `Patcher.resume` the checkpoint, a fresh digest and a way to read the result back. It reads the kept bytes once, `max_fetch` at a time. Its `max_size` counts them too. The interval can differ from the last run's.

```stet
saved = Checkpoint.read(io.read("checkpoint"))
var patcher = Patcher.resume(
  saved,
  old_file.size(),
  Sha256.new(),
  (offset, size) => result.read_exact(offset, size),
  max_size: max_size,
)

result.resize(saved.kept_size)
// Push the delta from saved.delta_position on, and then call finish.
```

A checkpoint that can't be used is refused before anything is written:

| If | It fails with |
|-|-|
| The checkpoint is cut short, lengthened or has a byte changed | `CheckpointError.damaged`, from `Checkpoint.read` |
| The old data has another size | `CheckpointError.other_old_size` |
| More is kept than `max_size` | `PatchError.too_large` |
| The kept bytes are missing, or have another digest than they had | `CheckpointError.wrong_kept_bytes` |

A checkpoint doesn't identify the delta or the old data's contents. If either has changed, the result is refused as it would be for a wrong delta, by `finish` at the latest. Start over then, as after a refused checkpoint.

**To survive a power cut, save in this order:**
1. At a checkpoint, flush and sync all of the result so far. The file's name has to be durable too.
2. Then replace the saved checkpoint atomically and durably, as `io.save` does.
3. To carry on, cut the result to `kept_size` before you add to it.
4. Once `finish` succeeds, sync the result and rename it into place. Only then remove the checkpoint. `finish` checks what you were given to write, so if anything else could have touched the file, read it back and check its digest before the rename.

Saving in another order can cost you the progress, since `resume` refuses kept bytes that were lost. Leave the old data as it is until the end.

## The demo's `rebuild`
[demo/rebuild.stet](demo/rebuild.stet) follows those four steps, with a checkpoint every 64 MiB. It takes the same arguments as `patch`, so you can run it on the files from "Try it":

```sh
tmp/demo rebuild tmp/old.img tmp/update.delta tmp/rebuilt.img 8000000000
cmp tmp/new.img tmp/rebuilt.img
```

Stop it at any moment, and run it again with the same arguments. It keeps its working files in the folder tmp/rebuilt.img.rolldelta-work, and removes that after a success or a refused delta. If its progress is refused, or leads to a refused result, it starts over, once. The delta has to be a file, and not a pipe.

**It reads the result back before it replaces the target.** If the partial result was cut, lengthened or changed during the run, before its last byte was written, `rebuild` fails and names that file. The target is as it was, and the next run finishes. No program can notice a change in the last moment: one that comes after the last byte is written, between that read and the rename, can still reach the target.

**It only carries on from its own files.** It refuses progress if the working folder is a link or another user's, if a working file isn't a plain file, or if the partial result has another name, or belongs to neither you nor the target's owner. It then starts over, or fails with the target untouched if it can't clear that folder away. Those checks are in [demo/working_folder.stet](demo/working_folder.stet).

**The target keeps the permissions and owner that it has when the last run begins,** as far as you may give them to a file, and without any set-ID or sticky bit. Each run gives them to the partial result before it adds to it, and a read-only target carries on like any other. Only you can enter the working folder.

### The demo's limits
- `rebuild` replaces a target that's a symbolic link, while `patch` updates the file behind it.
- Repeating a finished update in place can fail, and blame the old data or the delta. The file stays right.
- `rebuild` deletes all that's in its working folder, even what it didn't put there. That folder's name is 15 bytes longer than the target's, so where a name can have 255 bytes, the target's can have 240.
- A sparse image comes back at its full size, from both `patch` and `rebuild`.

## Your hash and digest
Both sides have to use the same ones. The strong hash is any named `fn([u8]) -> [u8; n]`. The digest is std's `Sha256`, or a type of yours whose value doesn't depend on how the bytes are divided among calls of `add`:

```stet
import local/rolldelta { Digest }
import xxh

type QuickDigest { state: xxh.Xxh64 = xxh.Xxh64.new() }

QuickDigest is Digest {
  fn add(edit self, bytes: [u8]) { @state.add(bytes) }
  fn value(self) -> List<u8> { @state.digest().le_bytes().list() }
}
```

## Sizes and speed
A block is 1 byte to 16 MiB. Each takes 9 + n bytes in a signature, and about 24 + n in a Differ's memory, which also buffers two blocks and 64 KiB, and has room for a literal of that size. A Signer keeps less than a block, and a Patcher one fetch.

On one core of a Xeon, with SHA-256 and 2 GiB files, the demo signs and patches at about 900 MB/s in 13 MB of memory. It diffs in about 30 MB, at 550 MB/s where the data is unchanged and 185 MB/s where nothing matches. However short a delta's instructions are, `rebuild` takes about as long as `patch`, plus its syncs and one more read of the result.

## What's proved
[proved.stet](proved.stet) has the laws about whole streams, [proved_checkpoints.stet](proved_checkpoints.stet) those about carrying on, and [proved_limits.stet](proved_limits.stet) those about a Patcher's limits. Which of them are proved for you depends on your digest.

### With `Sha256` alone
- However often a rebuild is cut off, carrying on from any of its checkpoints gives the result or the error of an uninterrupted one, if the old data, the delta, `max_size` and the kept bytes are unchanged. The interval, the chunks and `max_fetch` may differ each time.

### With `Sha256`, or a digest that defines `value_after`
`value_after` is an optional member of `Digest`, in [core/digest.stet](core/digest.stet). Your digest has to define it and keep its claims. `QuickDigest` above doesn't define it, so don't take these rules as proved for a digest like that.

- Signing, diffing and patching succeed and give exactly the new data, unless some new bytes have an old block's strong hash and aren't that block. That holds in memory, and in chunks of any size.
- A delta that you make never spells out 32 zeros in a row, in one literal or across neighboring ones, whatever the signature is. Each of its runs has at least 32 zeros, and takes in all those beside it that no copy covers, up to the format's limit of 2^56.
- Chunks change nothing. The signature and the delta are the same bytes, and a SignatureReader or a Patcher gives the same result or the same error. The size of the fetches changes nothing either.
- A rebuild only succeeds if the delta ends with the digest of exactly what was written, whatever the delta and the old data are. It can't succeed after any `push` or any `write` has failed.
- A rebuild that carries on only succeeds if the delta ends with the digest of the whole result, whatever the checkpoint is. The whole result is the kept bytes as they were read back, and then all that was written.
- Carrying on is refused if the kept bytes have another digest than the checkpoint's.

### With any digest
- A checkpoint is 64 bytes longer than the digest, and is read as it was written. It's refused if it's cut short, lengthened or has one byte changed, or if the old data has another size.
- A `push_with_checkpoints` that succeeds makes one checkpoint for each multiple of the interval that it reaches. Handing them to you is only tested.
- A result never passes `max_size`, counting any kept bytes, and that limit only stops a delta that describes more.
- Signatures and deltas are written and read as the formats below say, and a malformed one is refused.
- From the end of each copy, a Differ finds the next full block of the old data, and sends it as a copy. It can only miss one that starts within an eighth of a block after a false match: bytes that have a block's checksum but not its strong hash.
- No signature, delta, checkpoint or data makes an index or a sum in this package go out of range. The one explicit panic is for signing over 2^56 bytes.
- A Patcher only fetches within `old_size`, and fetches or reads back at most `max_fetch` bytes at a time.
- After a `push`, a Signer holds less than a block of data, and a Differ at most two blocks and 64 KiB. Neither holds back any finished output.
- `sign`, `diff` and `patch` always end, and so does each `push`, `push_with_checkpoints`, `resume` and `finish`.

### Where the proofs stop
- The proofs are checked for strong hashes of 32 bytes, as SHA-256's are, and for sample sizes of 1, 3 and 16 bytes. They suppose that your own functions return, and that std keeps its claims.
- Which result or error a Patcher gives is proved for data in memory, where the old data doesn't change and no fetch or write fails. The demo's use of files is only tested.
- Nothing is proved of speed, of how well a hash or a digest resists collisions, or of how small a delta is. Data on which the rolling checksum keeps colliding, such as a large table of bit parities, can be sent again in full. And if the old data has a block of zeros, empty space is sent as copies of it and not as a run, so 512 MiB can cost about 1 MB.

## What's only tested
- Total memory stays bounded, including the literal that a Differ is putting together. tests/memory.tests passes 8 MiB or more through a Signer, a Differ and a Patcher, each under a limit of 1 MiB, and checks that `patch` stops at `max_size` under the same limit. A Patcher that reads back 192 MiB has to fit in it too, and so does a signature of 16,000 blocks. Larger signatures were measured by hand.
- Unchanged data is one copy, and less than a block is sent again for each edge of a change.
- With a real digest, a wrong base or a damaged delta is refused unless it gives the new data, as a base does whose wrong part is never copied.
- Each checkpoint is handed out exactly at its multiple, and is the same bytes whatever the chunks and fetches are. Kept bytes are read back only once, and each refusal has the error in the table above.
- The demo's `rebuild` finishes after a simulated power cut at each of its writes, a kill or a failing disk, and two runs at once take turns.
- On a simulated disk, `rebuild` refuses a partial result that's damaged during a run, and changes no other file when a working file is a link or another user's. After generated histories of stops and changes to the target, it ends as an uninterrupted run does. An ordinary user's rebuild is only tested there.
- test/rebuild.py runs cases of those kinds on a real disk, with images of 256 MiB. It kills a `rebuild` inside a copy and inside a run, and counts what the next run writes. It also checks that on zero-padded records `rebuild` takes less than three times the processor time of `patch`.
- test/large.py runs the demo on an image of over 4 GiB, on one that grew by 512 MiB of zeros, and on a signature that's meant to stall it.
- test/importer.py proves and runs a program that imports the package with its own hash and digest.

To check all of this, run `stet prove --thorough` and then `stet test --thorough --scripts`.

## Formats
Fixed-width numbers are little-endian, and a varint is unsigned LEB128.

| Signature | Bytes |
|-|-|
| Header | `RDS1`, u32 block size, u32 n, the strong hash of `RDS1` |
| Each block, the last of which may be short | 1, u64 checksum, strong hash |
| End | 0, u64 size of the old data |

The checksum starts at 0, and each byte makes it `(checksum + byte) * 0x9e3779b97f4a7c15` modulo 2^64.

| Delta | Bytes |
|-|-|
| Header | `RDD1` |
| A copy | 1, varint offset, varint size |
| A literal | 2, varint size, the bytes |
| A run of zeros | 3, varint size |
| End | 0, varint size, the digest of the new data |

A number over 2^56 is refused as damage. A delta from elsewhere may have neighboring runs, and runs of fewer than 32 zeros, or of none.

| Checkpoint | Bytes |
|-|-|
| Header | `RDC1` |
| Progress | u64 bytes of the result to keep, u64 delta position, u64 size of the old data |
| What's left of the current instruction | for a copy, u64 1, u64 offset, u64 size; for a run, u64 3, u64 0, u64 size; otherwise u64 2, u64 0, u64 size of the rest of the literal |
| Digest | u64 size, the digest of the kept bytes |
| End | u32 CRC-32 (as in gzip) of all that's before it |

The delta position is just past the last byte of the delta that was needed to write the kept bytes. An instruction that's finished is written as a literal with 0 left. No number may be over 2^56. The CRC catches damage, but not forgery.
