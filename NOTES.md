# Notes

## Open questions about the spec
- Should a wrong base be refused if the delta never copies the part that's wrong? The result is then still exactly the new data, so it's accepted.
- Should `max_size` be required? It defaults to no limit, as Stet's decoders do, since any other default would refuse some honest delta. So a caller who leaves it out can still be sent a delta that fills memory or a disk.
- Is it acceptable that some honest data is sent again in full? The checksum collides on a table of bit parities (the Thue-Morse sequence), and each jump after a collision can land on another. With blocks of 16 KiB or more, one changed byte in such a table of 16 MiB had all the rest of it sent again. At the default size it cost one block. The result is still exact. A checksum modulo a prime would avoid it, but changes the signature format and probably slows the search. A search that never jumps would avoid it too, but then a hostile signature could stall it.
- Should there be a least block size for a stranger's signature? Any size is accepted. With 8 bytes or less, a hostile one slowed a diff to 3 MB/s, and with 1 byte it made the delta five times the new data's size.

## Rules that must always hold
1. Applying a delta to my old data gives me exactly the new data, barring hash collisions.
2. I'm never told that a rebuild succeeded unless what it wrote has the delta's digest, whatever base or delta I gave it.
3. How I cut my input into chunks never changes the signature, the delta or the result.
4. What I already have isn't sent again, even if it has moved, apart from less than a block for each edge of a change. Where data repeats, those bytes may be far from that edge.
5. However large my data is, memory holds only the signature and bounded buffers.
6. No signature or delta that someone sends me can crash my program, make it fetch outside my old data, or make it write more than my `max_size`. I have to set that limit, and to limit how much signature I take in, or they can fill my memory.

## Other rules
- The old data's short last block is only matched at the very end of the new data.
- Among equal blocks, a copy takes the first that follows the previous copy, or else the first of all. Copies of neighboring ranges are joined, so unchanged data is one copy.
- When a window has a block's checksum but not its hash, the search jumps an eighth of a block, so that a hostile signature can't stall it. That's the one exception to rule 4: a block that starts inside the jump is sent again, and data that keeps colliding may be sent again in full.
- A Differ only searches when its buffer is full or the data ends, so `push` often returns nothing, and a long literal is cut into several.
- A signature that's cut off, malformed or from another hash function is refused. It has no checksum of its own: damage to a block's entry only makes the delta larger.
- Bytes after the end of a signature or a delta are refused.
- A SignatureReader or a Patcher that has failed fails on every later call. That includes a failure of the user's `fetch` or `write`, so retry inside those functions.
