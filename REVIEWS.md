# Reviews
The five bugs below have since been fixed. The points for the owner to decide stay as built.

## 2027-01-06, at 045261d
Two bugs, both in the demo's `rebuild`, which README.md offers as the way to survive a cut. I found none in the package itself.

### What I tried
- 7,499 generated pairs of old and new data, through a program that imports the package. They had blocks of 1 to 4,096 bytes, many equal blocks, and stretches of about 32 zeros at the edges of blocks and buffers. Each delta matched a separate model in Python, was the same in chunks, and rebuilt with `max_size` at the exact size. So did rebuilds that carried on from checkpoints. README.md's `QuickDigest` round-tripped each pair too.
- Blocks of 16 MiB, files of 4 GiB, a signature of a million blocks, and times against the version before runs.
- The demo with pipes, links, folders, odd names, an output that replaces its input, a delta as the data, and four rebuilds at once. On a fake disk, a full disk and a power cut.

### Bugs
**1. A stopped `rebuild` of a read-only target never finishes, however often it's run again.**
- Input: a target with mode 0444, as a base image or a map may have, and a user whom modes bind, which is anyone but root. Stop `rebuild` after a checkpoint, and run it again with the same arguments. I saw it on `FakeDisk`, since this machine only has root. With the helpers of demo/rebuild.tests:

  ```stet
  test "a stopped rebuild of a read-only target finishes" {
    set_up()
    io.save("new", "an earlier version")
    file_details.chmod("new", 0o444)
    Fs.max_file_size = 1200
    expect rebuild("old", "delta", "new", limit, interval) fails io.Error { .. }
    Fs.max_file_size = 1 << 30
    rebuild("old", "delta", "new", limit, interval)
    expect_finished()
  }
  ```
- Right answer: it finishes, as it does for the same target when it isn't stopped. README.md says "Stop it at any moment, and run it again with the same arguments", and rule 7 of NOTES.md promises the uninterrupted result.
- What it did: each of three more runs failed, and the target kept its old contents. The error is `denied`, for `result` in the working folder. It's the same for an update in place after a power cut, where mode 0644 works.

**2. `rebuild` takes minutes on zero-padded records, where it took seconds before runs.**
- Input: empty old data, and 4 GiB of 64-byte records, each `name00000000` and 52 zeros, like a table with fixed-width fields. Run `sign`, `diff` and then `demo rebuild old delta out 8000000000`.
- Right answer: about the time that `patch` takes on the same delta, or that `rebuild` took before. The ticket says that "a program that rebuilds today needs no change".
- What it did: the result was right, but took 18 times as long, from a delta a quarter of the size. For a quicker case, 256 MiB of numbered records took 11.6 s, against 0.65 s when they're padded with spaces.

  | 4 GiB | `patch` | `rebuild` |
  |-|-|-|
  | Before runs (9c468bf), with its own delta | 11 s | 10 s |
  | Now | 14 s | 191 s |

### For the owner to decide
Most of these are documented or deliberate, but each could hurt a user.
- **One zero block in the old data undoes much of the saving on empty space.** A random 64 MiB image that grew by 512 MiB of zeros has a delta of 50 bytes. If its last 4,096 bytes were zeros, the delta has 917,548. The ticket asks for those copies, but most real images have such a block.
- **By default, a damaged delta can fill memory before it's caught.** One flipped bit in a 78 KB delta for 538 MB made `rolldelta.patch` take 4.5 GiB before it refused the digest. Another bit of that byte describes 35 GB, which I didn't run. With `max_size` it's refused at once. Should `max_size` be required?
- **Data on which the checksum collides is sent again in full.** Changing byte 100 of a 16 MiB table of bit parities gave a delta of 16,778,054 bytes with blocks of 16 KiB, against 4,144 with blocks of 4 KiB.
- **The signature's sender decides what a diff costs.** With an honest signature of 1 MiB in 1-byte blocks, 8 MiB of random data took 11 s and gave a delta of 42 MB. That's a quarter of the 3 MB/s in NOTES.md. Neither `rolldelta.diff` nor the demo can refuse a block size.
- **`rebuild` replaces a target that's a symbolic link, while `patch` updates the file behind it.** After `rebuild link delta link`, that file still has the old data, and nothing warns of it.
- **Repeating a finished `rebuild` in place says that "the old data or the delta is wrong".** The file is right and stays so. But a device that lost power just as the first run ended can't tell that from a bad update.
- **`rebuild` refuses a target whose name has 241 bytes,** which `patch` accepts.

## 2027-01-06, a second review, at 9c8528b
Three more bugs, all in the demo's `rebuild`, and each ends with exit code 0 and no warning. I found none in the package itself. No code has changed since the review above, so its two bugs are still open.

### What I tried
- 60,000 deltas that no Differ made, against a separate model in Python. They had empty instructions, padded and huge numbers, cuts, flipped bits, and real or forged checkpoints. The results, the errors and each checkpoint's bytes matched, apart from the last point for the owner below.
- 6,000 round trips with hashes of 8, 20, 64 and 300 bytes, one with its key as an argument, and with digests that are empty, long or of varying length. 6,000 signatures with a flipped bit were each refused, or still gave the new data.
- `stet release` and `stet prove deps` in a program that imports the package, and the tests as Wasm and as JavaScript. All passed, but for the test of the memory limit itself, which JavaScript didn't enforce.
- Times with chunks, fetches and intervals of 1 byte, 2 GiB in one push, and a signature of 16 million blocks, which took the 56 bytes a block that README.md says. Moves, insertions and deletions in 12 kinds of patterned data, such as counters, tables and padded flash, never had over two blocks of literals.
- The demo with signals, names that aren't UTF-8, and files that are changed, cut, replaced or linked during a run or between two.

### Bugs
Each starts in an empty folder, after this. `stopped` cuts a rebuild off after its first checkpoint, as a kill does.

```bash
head -c 256M /dev/urandom > old
{ printf A; head -c 100M old; printf A; tail -c 156M old; } > a
{ printf B; head -c 100M old; printf B; tail -c 156M old; } > b
demo sign old sig; demo diff sig a a.delta; demo diff sig b b.delta
stopped() { (ulimit -f 80000; demo rebuild "$@" 8000000000); }
```

**1. `rebuild` overwrites a file that isn't its target, if the working folder's `result` is a link.**
- Input: a folder with a stopped rebuild is copied with hard links, as backup tools make snapshots. The first rebuild is finished, and then the copy gets another update.

  ```bash
  mkdir mon; stopped old a.delta mon/img
  cp -al mon tue
  demo rebuild old a.delta mon/img 8000000000; cmp a mon/img
  demo rebuild old b.delta tue/img 8000000000; cmp a mon/img
  ```
- Right answer: mon/img stays equal to `a`. It was finished and verified, and the last command doesn't name it.
- What it did: tue/img was right, but mon/img became a mix of `a` and `b`.
- A symbolic link does it too. In a folder with mode 1777, I made out.rolldelta-work with another owner, a checkpoint that keeps 0 bytes at delta position 4, and `result` as a link to a private file of mine. `rebuild` of `out` replaced that file's contents with the new data. With a plain `result` there, my 0600 target ended up as that owner's, with mode 0666. I ran those two as root, and set the owner by `chown`.

**2. `rebuild` installs a wrong result, and loses the old data, if its working file is cut short while it runs.**
- Input: an update in place, during which someone empties the large working file, as they might to free a disk that's filling up.

  ```bash
  demo rebuild old a.delta old 8000000000 &
  until [ -e old.rolldelta-work/checkpoint ]; do sleep 0.001; done
  truncate -s 0 old.rolldelta-work/result; wait $!; echo $?; cmp a old
  ```
- Right answer: it fails or starts over, and keeps `old` until it has the new data. NOTES.md says "The target appears only when verified". The same cut between two runs is caught, and removing the working folder during a run is an error.
- What it did: it replaced `old` with only the part written after the cut, about 190 of the 256 MiB, so neither version is left on that side.

**3. A target that's made private while its rebuild is stopped becomes readable by everyone.**
- Input:

  ```bash
  cp old img; chmod 644 img; stopped img a.delta img
  chmod 600 img
  demo rebuild img a.delta img 8000000000; stat -c %a img
  ```
- Right answer: 600, the mode that it had when this run began. NOTES.md says "A target keeps its permissions", and a run that starts over does give 600.
- What it did: 644. Likewise, a 0600 target that was created between the runs, with another owner, became root's with mode 644.

### For the owner to decide
- **A sparse image comes back at its full size.** A 2 GiB image that took 4 KiB of disk has a delta of 47 bytes, and takes 2 GiB after the demo's `patch` or `rebuild`. The ticket asks for zeros as ordinary data, but an image that fitted on a device may not fit after an update.
- **`rebuild` deletes all that's in TARGET.rolldelta-work, even what it didn't put there.** A delta and another file that I'd kept in that folder were gone after a success.
- **The demo can leave files behind.** Ctrl-C during `patch` leaves the partial result as a hidden `.saving~` file beside the target. `rebuild` refuses a target that's a folder or a pipe, but leaves an empty working folder for it.
- **A number of over 64 bits near a delta's end is refused as "ends too soon",** where README.md says damage. That needs the delta to end less than 21 bytes from the instruction's start, as it can with a very short digest. It's still refused, but a caller may take it for a cut download.
