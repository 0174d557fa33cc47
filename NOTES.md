# Notes

## Open questions
None.

The owner has settled these:
- Exhibits can have the museum's own numbers, from 0 to 999,999,999. In a plain list they're the positions, from 0, with no upper limit.
- "A few kilobytes" is 5 KiB. The guide's memory matters more than the speed of a read.
- There's no checksum, so damage can give wrong text or wrong numbers. A guide whose memory can decay has to check its whole copy before opening it.
- A preview refuses a caption that's damaged past the cut, though that takes longer.
- The cut only keeps UTF-8 characters whole, so it can part a letter from a combining accent, or the two halves of a flag.
- A read that refuses a damaged caption may write to the buffer, so that a read into at least the longest size isn't slowed.
- The index stays as it is, though one very long caption widens every caption's entry.

## Rules that must always hold
These hold for plain and numbered packs alike.
1. Every caption reads back exactly as it was packed, in any order, even if it's empty or the whole collection uses one symbol.
2. No code within the length limit would make the captions smaller.
3. The tables decode any bits just as walking the code one bit at a time would.
4. Impossible code lengths, and a caption that runs past its bounds, are refused. Damaged bytes never crash or hang the guide.
5. Reading or previewing a caption doesn't depend on any other caption's bits.
6. Opening, reading, previewing and stepping allocate nothing, and never crash or hang. The decoder's tables fit in 5 KiB.
7. In an undamaged pack, each number that was packed gives exactly its own caption, and every other number is "no such caption".
8. Next and previous never skip an exhibit or offer a number that's "no such caption", even in a damaged pack. Stepping either way visits exactly the count of numbers, in order and in range.
9. A preview is the start of that exhibit's own caption, and says that there's more exactly when some was left out.
10. Previews need nothing in a pack. Packs keep the bytes that they had without them, and reading and stepping keep their answers.
11. A preview that fails, and a read that's "buffer too small" or "no such caption", leave the whole buffer as it was, even in a damaged pack.

## Other rules
- Code lengths that leave some bit patterns unused count as impossible, since the packer never writes them and so they can only be damage. The exceptions are no symbols at all, and a lone symbol, whose code is the single bit 0.
- A longest size that no caption has the bits for counts as a bad header, and the whole pack is refused, even if every caption is intact.
- The same captions always pack to the same bytes. Of two bytes that are equally common, the lower never has the shorter code.
- The same pairs pack to the same bytes in any order.
- A number that's out of range or given twice is refused, even if both captions are the same. The lowest faulty number is reported, and one with both faults is out of range. If the numbers are sound but the captions come to 2^52 bytes or more, that is a failure too, and not a panic.
- Numbers add at most 16 bytes to the plain list's pack, plus 4 for each exhibit, or 2 if all are below 65,536, or none if they have no gaps.
- Reading, previewing and stepping don't go through the exhibits one by one.
- If damage leaves a pack's numbers out of order or out of range, or not one for each caption, the whole pack is refused, even if every caption is intact.
- A preview gives the whole caption if it fits, even exactly. Otherwise it gives the longest start that fits, is at most three bytes short of the buffer's size, and isn't followed in the caption by a byte from 0x80 to 0xBF. If there's no such start, it fills the buffer.
- A preview takes a buffer of any size, even 0, and is never "buffer too small". It leaves the buffer alone past the size that it gives.
