// Writes captions' codes end to end, eight bytes' worth at a time.

import ./bits { max_width }
import ./code { Code }
import ./counting { prefetch_after }
import ./index { Position }
import ./lengths { symbol_count }

// Below this many bytes, filling a table of pairs takes longer than it saves.
const min_size_for_pairs = 1 << 18

// An entry has some codes in its top 24 bits, and their width in its low byte.
type Entry = u32

const max_entry_width = 24

// The entry for a pair that's too wide, or for a byte that has no code. No field is this wide, so
// the pair is written a byte at a time, and the byte causes a panic.
const unwritable: Entry = max_width + 1

// The table of pairs is indexed by two bytes, first lowest. It's empty for a small collection.
pub type Encoder { singles: [Entry; symbol_count], pairs: List<Entry> }

pub fn Encoder.new(code: Code, expected_bytes: Size) -> Encoder {
  var singles = [unwritable; symbol_count]
  for symbol, length in code.lengths {
    if length > 0 {
      singles[symbol] = (u32(code.words[symbol]) << 8) | u32(length)
    }
  }

  pairs = if expected_bytes >= min_size_for_pairs { pair_table(singles) } else { [] }
  Encoder { singles, pairs }
}

simd fn pair_table(singles: [Entry; symbol_count]) -> List<Entry> {
  var pairs = List.filled(1 << 16, Entry(0))
  for second_byte, second in singles {
    edit row = pairs.chunk(second_byte, symbol_count)
    for first_byte in 0..symbol_count {
      first = singles[first_byte]
      width = (first & 0xff) + (second & 0xff)
      joined = ((first & ~0xff) <<% (second & 31)) | (second & ~0xff) | width
      row[first_byte] = if width <= max_entry_width { joined } else { unwritable }
    }
  }

  pairs
}

pub data Encoded {
  // The bit at which each caption starts, and then the one at which the last ends.
  boundaries: List<Position>,

  // The bits after the last whole byte, at the top of a byte. They aren't in the output.
  leftover: u8,
}

// Writes captions that start at a given bit of the coded text. The output is that text from the
// byte with the first bit up to the last byte that they fill. Any bits before the first become 0.
pub simd fn Encoder.encode(self, captions: [[u8]], start: Position, edit output: [u8]) -> Encoded {
  var boundaries = List<Position>.filled(captions.size + 1, start)
  var cursor = Cursor { position: start % 8 }
  for number, caption in captions {
    prefetch_after(captions, number)
    var done = 0
    while done < caption.size {
      if not @pairs.is_empty() {
        done += put_pairs(@pairs, caption[done..], edit cursor, edit output)
      }

      done += put_singles(@singles, caption[done..], edit cursor, edit output)
    }

    boundaries[number + 1] = start.round_down(8) + cursor.position
  }

  Encoded { boundaries, leftover: u8.wrap(cursor.recent <<% (8 - cursor.position % 8)) }
}

// Writes a field for each eight bytes, and returns how many bytes it did. It stops at a field
// that's too wide, or that's near the end of the output.
inline fn put_pairs(pairs: [Entry], bytes: [u8], edit cursor: Cursor, edit output: [u8]) -> Size {
  require pairs.size == 1 << 16

  var done = 0
  while done <= bytes.size - 8 and cursor.at() <= output.size - 8 {
    // The widths are added up in the low byte of the entries' total.
    var total = u64(pairs[bytes.load_le16(done)]), joined = total >> 8
    for i in 1..4 {
      entry = u64(pairs[bytes.load_le16(done + 2 * i)])
      total += entry
      joined = (joined <<% (entry & 63)) | (entry >> 8)
    }

    width = Int(total & 0xff)
    if width > max_width { break }
    at = cursor.at()
    output.store_be64(at, cursor.add(joined, width))
    done += 8
  }

  done
}

// Writes one field with as many of the bytes as fit, and returns how many that was.
inline fn put_singles(
  singles: [Entry; symbol_count],
  bytes: [u8],
  edit cursor: Cursor,
  edit output: [u8],
) -> Size {
  claim result > 0 or bytes.is_empty()

  var joined = u64(0), width = 0, done = 0
  for byte in bytes {
    entry = u64(singles[byte])
    if width + Int(entry & 0xff) > max_width { break }
    joined = (joined <<% (entry & 63)) | (entry >> 8)
    width += Int(entry & 0xff)
    done += 1
  }

  if done == 0 and not bytes.is_empty() { panic("every byte has a code") }

  at = cursor.at()
  word = cursor.add(joined, width)
  if at <= output.size - 8 {
    output.store_be64(at, word)
  } else {
    for i in 0..cursor.at() - at { output[at + i] = u8.wrap(word >> (56 - 8 * i)) }
  }

  done
}

type Cursor {
  position: Size,   // In bits, from the start of the output.
  recent: u64 = 0,  // The last bits that were added, at the bottom of the word.
}

fn Cursor.at(self) -> Size { @position >> 3 }

// Moves past a field. It returns the word to store at the byte where the field starts.
inline fn Cursor.add(edit self, value: u64, width: Int) -> u64 {
  require 0 <= width <= max_width

  unstored = (@position & 7) + width
  @recent = (@recent <<% width) | value
  @position += width
  @recent <<% (-unstored & 63)
}
