# Notes

## Open questions
None.

## Rules that must always hold
These hold for plain and numbered packs alike.
1. In an undamaged pack, each exhibit's number gives exactly the caption that was packed, in any order, even if it's empty or the whole collection uses one symbol. Every other number is "no such caption".
2. No code within the length limit would make the captions smaller.
3. The tables decode any bits just as walking the code one bit at a time would.
4. Impossible code lengths, and a caption that runs past its bounds, are refused.
5. Reading or previewing a caption doesn't depend on any other caption's bits.
6. Opening, reading, previewing and stepping allocate nothing, and never crash or hang, however damaged the pack is. The decoder's tables fit in 5 KiB.
7. Next and previous never skip an exhibit or offer a number that's "no such caption", even in a damaged pack. Stepping either way visits exactly the count of numbers, in order and in range.
8. A preview is the start of that exhibit's own caption, and says that there's more exactly when some was left out.
9. A preview that fails, and a read that's "buffer too small" or "no such caption", leave the whole buffer as it was, even in a damaged pack.

## Other rules
- The guide's memory matters more than the speed of a read.
- A lone symbol's code is the single bit 0. Any other code that has symbols and leaves some bit patterns unused counts as impossible, since the packer never writes one and so it can only be damage.
- A longest size that no caption has the bits for counts as a bad header. That refuses the whole pack even if every caption is intact, and so does damage that makes its numbers impossible.
- A number that's given twice is refused even if both captions are the same.
- A read gives the first failure that it meets, so a damaged caption is "buffer too small" if the buffer fills before the damage is reached.
