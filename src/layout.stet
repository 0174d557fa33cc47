// Where a pack keeps each of its fields.
//
// A plain pack, whose exhibit numbers are its captions' positions, is:
//
//   4 bytes    "PCC1"
//   8 bytes    how many captions there are. This and the next two are big-endian
//   8 bytes    the size of the longest caption, in bytes
//   8 bytes    how many bits the coded captions take in all
//   128 bytes  the code length of each byte, in 4 bits, or 0 if it has no code (src/code.stet)
//   then       the coded captions, end to end and highest bit first, and padded to a whole byte
//   the rest   an index of the bit at which each caption starts, and then of the last one's end
//              (src/index.stet)
//
// A numbered pack is:
//
//   4 bytes    "PCN1"
//   then       a table of the exhibit numbers, in rising order (src/numbering.stet)
//   the rest   a plain pack of their captions, in the same order
//
// There's no checksum, so a flipped bit can give wrong text or wrong numbers.

part of captions

import ./lengths { symbol_count }

const magic = "PCC1"
const numbered_magic = "PCN1"
const count_at = 4
const longest_at = 12
const bit_count_at = 20
const lengths_at = 28
const header_size = lengths_at + symbol_count / 2
