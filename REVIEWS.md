# Reviews

## 2027-01-06, at 045261d
Two bugs, both in the demo's `rebuild`, which README.md offers as the way to survive a cut. I found none in the package itself.

### What I tried
- 7,499 generated pairs of old and new data, through a program that imports the package. They had blocks of 1 to 4,096 bytes, many equal blocks, and stretches of about 32 zeros at the edges of blocks and buffers. Each delta matched a separate model in Python, was the same in chunks, and rebuilt with `max_size` at the exact size. So did rebuilds that carried on from checkpoints. README.md's `QuickDigest` round-tripped each pair too.
- Blocks of 16 MiB, files of 4 GiB, a signature of a million blocks, and times against the version before runs.
- The demo with pipes, links, folders, odd names, an output that replaces its input, a delta as the data, and four rebuilds at once. On a fake disk, a full disk and a power cut.

### Bugs
**1. A stopped `rebuild` of a read-only target never finishes, however often it's run again.**
- Input: a target with mode 0444, as a base image or a map may have, and a user whom modes bind, which is anyone but root. Stop `rebuild` after a checkpoint, and run it again with the same arguments. I saw it on `FakeDisk`, since this machine only has root. With the helpers of demo/rebuild.tests:

  ```stet
  test "a stopped rebuild of a read-only target finishes" {
    set_up()
    io.save("new", "an earlier version")
    file_details.chmod("new", 0o444)
    Fs.max_file_size = 1200
    expect rebuild("old", "delta", "new", limit, interval) fails io.Error { .. }
    Fs.max_file_size = 1 << 30
    rebuild("old", "delta", "new", limit, interval)
    expect_finished()
  }
  ```
- Right answer: it finishes, as it does for the same target when it isn't stopped. README.md says "Stop it at any moment, and run it again with the same arguments", and rule 7 of NOTES.md promises the uninterrupted result.
- What it did: each of three more runs failed, and the target kept its old contents. The error is `denied`, for `result` in the working folder. It's the same for an update in place after a power cut, where mode 0644 works.

**2. `rebuild` takes minutes on zero-padded records, where it took seconds before runs.**
- Input: empty old data, and 4 GiB of 64-byte records, each `name00000000` and 52 zeros, like a table with fixed-width fields. Run `sign`, `diff` and then `demo rebuild old delta out 8000000000`.
- Right answer: about the time that `patch` takes on the same delta, or that `rebuild` took before. The ticket says that "a program that rebuilds today needs no change".
- What it did: the result was right, but took 18 times as long, from a delta a quarter of the size. For a quicker case, 256 MiB of numbered records took 11.6 s, against 0.65 s when they're padded with spaces.

  | 4 GiB | `patch` | `rebuild` |
  |-|-|-|
  | Before runs (9c468bf), with its own delta | 11 s | 10 s |
  | Now | 14 s | 191 s |

### For the owner to decide
Most of these are documented or deliberate, but each could hurt a user.
- **One zero block in the old data undoes much of the saving on empty space.** A random 64 MiB image that grew by 512 MiB of zeros has a delta of 50 bytes. If its last 4,096 bytes were zeros, the delta has 917,548. The ticket asks for those copies, but most real images have such a block.
- **By default, a damaged delta can fill memory before it's caught.** One flipped bit in a 78 KB delta for 538 MB made `rolldelta.patch` take 4.5 GiB before it refused the digest. Another bit of that byte describes 35 GB, which I didn't run. With `max_size` it's refused at once. Should `max_size` be required?
- **Data on which the checksum collides is sent again in full.** Changing byte 100 of a 16 MiB table of bit parities gave a delta of 16,778,054 bytes with blocks of 16 KiB, against 4,144 with blocks of 4 KiB.
- **The signature's sender decides what a diff costs.** With an honest signature of 1 MiB in 1-byte blocks, 8 MiB of random data took 11 s and gave a delta of 42 MB. That's a quarter of the 3 MB/s in NOTES.md. Neither `rolldelta.diff` nor the demo can refuse a block size.
- **`rebuild` replaces a target that's a symbolic link, while `patch` updates the file behind it.** After `rebuild link delta link`, that file still has the old data, and nothing warns of it.
- **Repeating a finished `rebuild` in place says that "the old data or the delta is wrong".** The file is right and stays so. But a device that lost power just as the first run ended can't tell that from a bad update.
- **`rebuild` refuses a target whose name has 241 bytes,** which `patch` accepts.
