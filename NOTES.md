# Notes

## Open questions about the spec
- Should a wrong base be refused if the delta never copies the part that's wrong? The result is then still exactly the new data, so it's accepted.

## Rules that must always hold
1. Applying a delta to my old data gives me exactly the new data, barring hash collisions.
2. I'm never told that a rebuild succeeded unless what it wrote has the delta's digest, whatever base or delta I gave it.
3. How I cut my input into chunks never changes the signature, the delta or the result.
4. What I already have isn't sent again, even if it has moved, apart from less than a block at each edge of a change.
5. However large my data is, memory holds only the signature and bounded buffers.
6. No signature or delta that someone sends me can crash my program, or make it fetch outside my old data.
