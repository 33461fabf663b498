# Notes

## Rules that must always hold
1. Applying a delta to my old data gives me exactly the new data, barring hash collisions.
2. I'm never told that a rebuild succeeded unless what it wrote has the delta's digest, whatever base or delta I gave it. If it carried on, that's the kept bytes as read back, followed by all that was written since, whatever checkpoint I gave it.
3. How I cut my input into chunks never changes the signature, the delta, the checkpoints or the result. Nor does the size of the fetches.
4. What I already have isn't sent again, even if it has moved, apart from less than a block for each edge of a change. Where data repeats, those bytes may be far from that edge. The one exception keeps a hostile signature from stalling the search: after bytes that have a block's checksum but not its hash, it jumps an eighth of a block, and a block that starts inside the jump is sent again.
5. However large my data is, and however much of a result is kept, memory holds only the signature and bounded buffers.
6. No signature, delta or checkpoint, even a forged one, can crash my program, make it fetch outside my old data, or take the result past my `max_size`. I have to set that limit, and to limit how much signature I take in, or they can fill my memory.
7. However often and wherever a rebuild is cut off, carrying on from any of its checkpoints, with the same data and limit, gives the result or the error that it would have given uninterrupted.
8. A delta that I make never spells out 32 consecutive zeros of my new data, in one literal or across neighboring ones.
9. The demo's `rebuild` only replaces my target with a file that has the delta's digest as it lies on the disk, unless that file is changed in the last moment, after its last byte is written.
10. Whatever `rebuild` finds in its working folder, it changes the contents, permissions and owner of no file but my target and its own working files.
11. However often `rebuild` is stopped, running it again ends with the contents, permissions and owner that an uninterrupted run, begun at that moment, would give. So a target that's removed while its rebuild is stopped gets a new file's permissions. Nobody whom the permissions shut out can open the partial result while that run adds to it.

## Other rules

### Diffing
- The old data's short last block is only matched at the very end of the new data.
- Among equal blocks, a copy takes the first that follows the previous copy, or else the first of all. Copies of neighboring ranges are joined.
- A Differ only searches when its buffer is full or the data ends, so `push` often returns nothing, and a literal is cut where the search of a full buffer stops. Zeros just before that place are held back until it's known how far they go.

### Refusals
- A signature from another hash function is refused, and so are bytes after the end of a signature or a delta.
- A signature has no checksum of its own. Damage to a block's entry only makes the delta larger.
- A SignatureReader or a Patcher that has failed fails on every later call. That includes a failure of the user's `fetch` or `write`, even in saving a checkpoint, so retry inside those functions.

### Patching
- A copy or a run that would take the result past `max_size` is refused before any of it is written.
- A run's zeros are written at most `max_fetch` at a time, and never more than 64 KiB.
- There's no checkpoint at size 0, and none for the size that a rebuild carries on from.
- A rebuild that carries on never writes the kept bytes again. If it has several reasons to refuse, it gives the first in README.md's table, and only reads back if none of the first three applies.

### The demo's `rebuild`
- It keeps its working files after a failure of the disk, so that it can carry on.
- If an earlier run was stopped after it moved the result into place, it checks that the target is a plain file with the delta's digest and the permissions that a run would give it, and only cleans up.
- Rebuilds whose targets are in one folder take turns.
- A target keeps its access list as it is when the last run begins. Its other extended attributes are those that it had when the partial result was begun.
- On a disk that gives your files another owner, as a FAT or NFS mount may, the working folder counts as another user's, so `rebuild` always starts over.
