# Notes

## Open questions
None. The owner has settled these three:
- Exhibits can have the museum's own numbers, from 0 to 999,999,999. In a plain list they're the positions, from 0, with no upper limit.
- "A few kilobytes" is 5 KiB. The guide's memory matters more than the speed of a read.
- There's no checksum, so damage can give wrong text or wrong numbers. A guide whose memory can decay has to check its whole copy before opening it.

## Rules that must always hold
These hold for plain and numbered packs alike.
1. Every caption reads back exactly as it was packed, in any order, even if it's empty or the whole collection uses one symbol.
2. No code within the length limit would make the captions smaller.
3. The tables decode any bits just as walking the code one bit at a time would.
4. Impossible code lengths, and a caption that runs past its bounds, are refused. Damaged bytes never crash or hang the guide.
5. Reading a caption doesn't depend on any other caption's bits.
6. Opening, reading and stepping allocate nothing, and never crash or hang. The decoder's tables fit in 5 KiB.
7. In an undamaged pack, each number that was packed gives exactly its own caption, and every other number is "no such caption".
8. Next and previous never skip an exhibit or offer a number that's "no such caption", even in a damaged pack. Stepping either way visits exactly the count of numbers, in order and in range.

## Other rules
- Code lengths that leave some bit patterns unused count as impossible, since the packer never writes them and so they can only be damage. The exceptions are no symbols at all, and a lone symbol, whose code is the single bit 0.
- A longest size that no caption has the bits for counts as a bad header, and the whole pack is refused, even if every caption is intact.
- The same captions always pack to the same bytes. Of two bytes that are equally common, the lower never has the shorter code.
- The same pairs pack to the same bytes in any order.
- A number that's out of range or given twice is refused, even if both captions are the same. The lowest faulty number is reported, and one with both faults is out of range. If the numbers are sound but the captions come to 2^52 bytes or more, that is a failure too, and not a panic.
- Numbers add at most 16 bytes to the plain list's pack, plus 4 for each exhibit, or 2 if all are below 65,536, or none if they have no gaps.
- Reading and stepping don't go through the exhibits one by one.
- If damage leaves a pack's numbers out of order or out of range, or not one for each caption, the whole pack is refused, even if every caption is intact.
