# Notes

## Open questions about the spec
- Which permissions should a target get if it's removed while its rebuild is stopped? Today it gets those of any new file, as from a run that starts over, even if the removed one was private.

## Rules that must always hold
1. Applying a delta to my old data, with or without runs of zeros, gives me exactly the new data, barring hash collisions.
2. I'm never told that a rebuild succeeded unless what it wrote has the delta's digest, whatever base or delta I gave it. If it carried on, that's the kept bytes as read back, followed by all that was written since, whatever checkpoint I gave it.
3. How I cut my input into chunks never changes the signature, the delta, the checkpoints or the result. Nor does the size of the fetches.
4. What I already have isn't sent again, even if it has moved, apart from less than a block for each edge of a change. Where data repeats, those bytes may be far from that edge.
5. However large my data is, and however much of a result is kept, memory holds only the signature and bounded buffers.
6. No signature, delta or checkpoint, even a forged one, can crash my program, make it fetch outside my old data, or take the result past my `max_size`. I have to set that limit, and to limit how much signature I take in, or they can fill my memory.
7. However often and wherever a rebuild is cut off, carrying on from any of its checkpoints, with the same data and limit, gives the result or the error that it would have given uninterrupted.
8. A delta that I make never spells out 32 consecutive zeros of my new data, in one literal or across neighboring ones.
9. The demo's `rebuild` only replaces my target with a file that has the delta's digest as it lies on the disk, unless that file is changed in the last moment, after its last byte is written.
10. Whatever `rebuild` finds in its working folder, it changes the contents, permissions and owner of no file but my target and its own working files.
11. However often `rebuild` is stopped, running it again ends with the contents, permissions and owner that an uninterrupted run, begun at that moment, would give. Nobody whom those shut out can open the partial result while that run adds to it.

## Other rules
- The old data's short last block is only matched at the very end of the new data.
- Among equal blocks, a copy takes the first that follows the previous copy, or else the first of all. Copies of neighboring ranges are joined, so unchanged data is one copy.
- Copies are chosen first, even copies of zeros. Among the bytes that are left, each stretch of 32 or more zeros is one run, and a shorter one stays in its literal. Only a stretch of over 2^56 zeros, which no run can hold, is divided.
- A run that would take the result past `max_size` is refused before any of it is written, as a copy is. Its zeros are written at most `max_fetch` at a time, and never more than 64 KiB.
- When a window has a block's checksum but not its hash, the search jumps an eighth of a block, so that a hostile signature can't stall it. That's the one exception to rule 4: a block that starts inside the jump is sent again, and data that keeps colliding may be sent again in full. With blocks of 16 KiB or more, one changed byte in a 16 MiB table of bit parities has all the rest of it sent again.
- There's no least block size. With 8 bytes or less, a hostile signature slowed a diff to 3 MB/s, and with 1 byte it made the delta five times the new data's size.
- A wrong base is accepted if its wrong part is never copied, since the result is still exact.
- A Differ only searches when its buffer is full or the data ends, so `push` often returns nothing, and a literal is cut where the search of a full buffer stops. Zeros just before that place are held back until it's known how far they go.
- A signature that's cut off, malformed or from another hash function is refused. It has no checksum of its own: damage to a block's entry only makes the delta larger.
- Bytes after the end of a signature or a delta are refused.
- A SignatureReader or a Patcher that has failed fails on every later call. That includes a failure of the user's `fetch` or `write`, even in saving a checkpoint, so retry inside those functions.
- A checkpoint is handed out each time the result's size reaches a multiple of the interval, after those bytes are written and before any more are, even inside a run. There's none at size 0, and none for the size that a rebuild carries on from.
- Carrying on refuses, in this order and before it writes: a damaged checkpoint, old data of another size, more kept bytes than `max_size`, and kept bytes that are missing or wrong. It reads the kept bytes back once, a fetch's size at a time, and never writes them again.
- A checkpoint doesn't name its delta. Carrying on with another one is only caught as any wrong delta is, by the digest at the latest.
- The demo's `rebuild` saves a checkpoint every 64 MiB. If its saved progress is refused, or leads to a refused result, it starts over, once. The target appears only when verified, and no working files remain after a success or a refused delta.
- `rebuild` keeps its working files after a failure of the disk, so that it can carry on. If an earlier run was stopped after it moved the result into place, it checks that the target is a plain file with the delta's digest and the permissions that a run would give it, and only cleans up.
- Rebuilds whose targets are in one folder take turns. A target keeps its permissions, but one that's a symbolic link is replaced by the file.
- A target keeps its access list as it is when the last run begins. Its other extended attributes are those that it had when the partial result was begun.
- On a disk that gives your files another owner, as a FAT or NFS mount may, the working folder counts as another user's, so `rebuild` always starts over.
