# Notes

## Open questions
- The spec doesn't say how exhibit numbers are given. A caption's number is its position in the collection, from 0. A museum with gaps in its numbering packs an empty caption for each gap. Each gap takes room in the index, so 100 captions that are numbered up to 100,000 take 162 KB, and not 19 KB. Such a museum would need a table of its numbers instead.
- The spec doesn't ask for a checksum, and there is none. In a trial on prose, 99% of flipped bits in the coded text gave wrong text instead of a refusal, and so did 64% of those in the index, where one can spoil 33 captions. Two code lengths that change places can spoil every caption. A check value for each caption would catch nearly all of that, but needs a new format and a byte or two a caption.
- The spec doesn't say how many "a few kilobytes" is. The decoder's tables may take up to 7 KiB. With a first table of 10 bits they'd fit in 5 KiB, and reading would be slower.

## Rules that must always hold
1. Every caption reads back exactly as it was packed, in any order, even if it's empty or the whole collection uses one symbol.
2. No code within the length limit would make the captions smaller.
3. The tables decode any bits just as walking the code one bit at a time would.
4. Impossible code lengths, and a caption that runs past its bounds, are refused. Damaged bytes never crash or hang the guide.
5. Reading a caption doesn't depend on any other caption's bits.
6. Reading a caption allocates nothing, and the decoder's tables fit in a few kilobytes.

## Other rules
- Code lengths that leave some bit patterns unused count as impossible, since the packer never writes them and so they can only be damage. The exceptions are no symbols at all, and a lone symbol, whose code is the single bit 0.
- A longest size that no caption has the bits for counts as a bad header, and the whole pack is refused, even if every caption is intact.
- The same captions always pack to the same bytes. Of two bytes that are equally common, the lower never has the shorter code.
