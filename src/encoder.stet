// Writes captions' codes end to end, eight bytes' worth at a time.

part proofs/encoder

import ./bits { max_width }
import ./code { Code }
import ./counting { prefetch_after, text_of }
import ./index { Position }
import ./lengths { Length, Lengths, symbol_count }

// Below this many bytes, filling a table of pairs takes longer than it saves.
const min_size_for_pairs = 1 << 18

// An entry has some codes in its top 24 bits, and their width in its low byte.
type Entry = u32

const max_entry_width = 24

// The entry for a pair that's too wide, or for a byte that has no code. No field is this wide, so
// the pair is written a byte at a time. It's proved that every byte to be written has a code.
const unwritable: Entry = max_width + 1

// The table of pairs is indexed by two bytes, first lowest. It's empty for a small collection.
pub type Encoder {
  singles: [Entry; symbol_count],
  pairs: List<Entry>,
  pub readonly lengths: ProofOnly<Lengths>,
}
  claim code.is_possible(@lengths) and are_singles(@lengths, @singles)
  claim (@pairs.is_empty() or @pairs.size == 1 << 16) and are_pairs(@lengths, @pairs)

pub fn Encoder.new(shared_code: Code, expected_bytes: Size) -> Encoder {
  claim never panics
  claim result.lengths == shared_code.lengths

  spec lengths = shared_code.lengths
  var singles = [unwritable; symbol_count]
  for symbol, length in shared_code.lengths {
    invariant every s in 0..symbol_count {
      is_entry(lengths, singles[s], [u8(s)])
        and (s >= symbol or lengths[s] == 0 or singles[s] != unwritable)
    }

    if length > 0 {
      proof single_entry(lengths, u8(symbol), shared_code.words[symbol])
      singles[symbol] = (u32(shared_code.words[symbol]) << 8) | u32(length)
    }
  }

  pairs = if expected_bytes >= min_size_for_pairs {
    pair_table(singles, proof_only(lengths))
  } else {
    []
  }

  Encoder { singles, pairs, lengths: proof_only(lengths) }
}

simd fn pair_table(singles: [Entry; symbol_count], lengths: ProofOnly<Lengths>) -> List<Entry> {
  proved require are_singles(lengths, singles)
  claim never panics
  claim result.size == 1 << 16 and are_pairs(lengths, result)

  var pairs = List.filled(1 << 16, Entry(0))
  for second_byte, second in singles {
    invariant every pair in 0..256 * second_byte { is_pair(lengths, pairs[pair], pair) }

    for first_byte in 0..symbol_count {
      invariant every pair in 0..256 * second_byte + first_byte {
        is_pair(lengths, pairs[pair], pair)
      }

      first = singles[first_byte]
      width = (first & 0xff) + (second & 0xff)
      joined = ((first & ~0xff) <<% (second & 31)) | (second & ~0xff) | width
      entry = if width <= max_entry_width { joined } else { unwritable }
      proof pair_entry(lengths, singles, u8(first_byte), u8(second_byte), entry)
      pairs[symbol_count * second_byte + first_byte] = entry
    }
  }

  pairs
}

pub spec fn has_codes(lengths: Lengths, text: [u8]) -> Bool {
  every byte in text { lengths[byte] > 0 }
}

// Whether the bytes have a text's codes after some bits that are skipped, and zeros on each side.
pub spec fn is_encoding(bytes: [u8], skipped: Int, lengths: Lengths, text: [u8]) -> Bool {
  opaque
  end = skipped + bit_size(lengths, text)
  spells(lengths, bytes, skipped, end, text)
    and (every at in 0..skipped { bit(bytes, at) == 0 })
    and every at in end..8 * bytes.size { bit(bytes, at) == 0 }
}

pub data Encoded {
  // The bit at which each caption starts, and then the one at which the last ends.
  boundaries: List<Position>,

  // The bits after the last whole byte, at the top of a byte. They aren't in the output.
  leftover: u8,
}

// Writes captions that start at a given bit of the coded text. The output is that text from the
// byte with the first bit up to the last byte that they fill. Any bits before the first become 0.
pub simd fn Encoder.encode(self, captions: [[u8]], start: Position, edit output: [u8]) -> Encoded {
  spec text = text_of(captions)
  proved require has_codes(@lengths, text), start + bit_size(@lengths, text) < 1 << max_width
  proved require output.size == (start % 8 + bit_size(@lengths, text)) / 8
  claim never panics
  claim terminates
  claim is_encoding(output + [result.leftover], start % 8, @lengths, text)
  claim result.boundaries.size == captions.size + 1
  claim every n in 0..=captions.size {
    result.boundaries[n] == start + bit_size(@lengths, text_of(captions[..n]))
  }

  var boundaries = List<Position>.filled(captions.size + 1, start)
  var cursor = Cursor { position: start % 8 }
  spec first = cursor
  proof adds_nothing(cursor, output, output, @lengths, text_of(captions[..0]))
  for number, caption in captions {
    invariant cursor.has_added(output, first, old output, @lengths, text_of(captions[..number]))
    invariant boundaries.size == captions.size + 1
    invariant every n in 0..=number {
      boundaries[n] == start + bit_size(@lengths, text_of(captions[..n]))
    }

    proof counting.next_caption(captions, number)
    prove bit_size(@lengths, text_of(captions[..number])) + bit_size(@lengths, caption)
      <= bit_size(@lengths, text)
    prove has_codes(@lengths, caption)
    prefetch_after(captions, number)
    spec (was, before) = (cursor, output)
    @put_caption(caption, edit cursor, edit output)
    proof adds_more(
      cursor,
      output,
      was,
      before,
      first,
      old output,
      @lengths,
      text_of(captions[..number]),
      caption,
      text_of(captions[..number + 1]),
    )
    boundaries[number + 1] = start.round_down(8) + cursor.position
  }

  proof has_only_text(cursor, output, start % 8, old output, @lengths, text)
  Encoded { boundaries, leftover: u8.wrap(cursor.recent <<% (8 - cursor.position % 8)) }
}

inline fn Encoder.put_caption(self, caption: [u8], edit cursor: Cursor, edit output: [u8]) {
  proved require has_codes(@lengths, caption)
  proved require (cursor.position + bit_size(@lengths, caption)) / 8 <= output.size
  claim never panics
  claim cursor.has_added(output, old cursor, old output, @lengths, caption)

  var done = 0
  while done < caption.size {
    // The cursor and the output have gained the codes of just the bytes that are done.
    invariant 0 <= done <= caption.size
      and cursor.has_added(output, old cursor, old output, @lengths, caption[..done])
    decreases caption.size - done

    if not @pairs.is_empty() {
      spec (was, before, had) = (cursor, output, done)
      done += @put_pairs(caption[done..], edit cursor, edit output)
      proof adds_more(
        cursor,
        output,
        was,
        before,
        old cursor,
        old output,
        @lengths,
        caption[..had],
        caption[had..][..done - had],
        caption[..done],
      )
    }

    spec (was, before, had) = (cursor, output, done)
    done += @put_singles(caption[done..], edit cursor, edit output)
    proof adds_more(
      cursor,
      output,
      was,
      before,
      old cursor,
      old output,
      @lengths,
      caption[..had],
      caption[had..][..done - had],
      caption[..done],
    )
  }
}

// Writes a field for each eight bytes, and returns how many bytes it did. It stops at a field
// that's too wide, or that's near the end of the output.
inline fn Encoder.put_pairs(self, bytes: [u8], edit cursor: Cursor, edit output: [u8]) -> Size {
  require @pairs.size == 1 << 16
  claim never panics
  claim result <= bytes.size
  claim cursor.has_added(output, old cursor, old output, @lengths, bytes[..result])

  pairs = @pairs[..]
  var done = 0
  while done <= bytes.size - 8 and cursor.at() <= output.size - 8 {
    // The widths are added up in the low byte of the entries' total.
    proof looks_up_pair(@lengths, pairs, bytes, done)
    var total = u64(pairs[bytes.load_le16(done)]), joined = total >> 8
    for i in 1..4 {
      invariant total <= i * 0xffff_ffff and total % 256 <= i * unwritable

      // Unless they're too wide, the codes so far are joined in one field.
      invariant total % 256 > max_width
        or is_field(@lengths, joined, total % 256, bytes[done..done + 2 * i])

      entry = pairs[bytes.load_le16(done + 2 * i)]
      proof adds_entry(
        @lengths,
        joined,
        total % 256,
        bytes[done..done + 2 * i],
        entry,
        bytes[done + 2 * i..done + 2 * i + 2],
        bytes[done..done + 2 * i + 2],
      )
      total += entry
      joined = (joined <<% (u64(entry) & 63)) | (u64(entry) >> 8)
    }

    width = Int(total & 0xff)
    if width > max_width { break }
    spec (was, before) = (cursor, output)
    at = cursor.at()
    output.store_be64(at, cursor.add(joined, width))
    proof {
      bits.stored_bytes(output, at, field_word(was.position, was.recent, joined, width))
      adds_field(cursor, output, was, before, @lengths, joined, width, bytes[done..done + 8])
      adds_more(
        cursor,
        output,
        was,
        before,
        old cursor,
        old output,
        @lengths,
        bytes[..done],
        bytes[done..done + 8],
        bytes[..done + 8],
      )
    }

    done += 8
  }

  done
}

// Writes one field with as many of the bytes as fit, and returns how many that was.
inline fn Encoder.put_singles(self, bytes: [u8], edit cursor: Cursor, edit output: [u8]) -> Size {
  proved require has_codes(@lengths, bytes)
  proved require (cursor.position + bit_size(@lengths, bytes)) / 8 <= output.size
  claim never panics
  claim result > 0 or bytes.is_empty()
  claim result <= bytes.size
  claim cursor.has_added(output, old cursor, old output, @lengths, bytes[..result])

  var joined = u64(0), width = 0, done = 0
  for i, byte in bytes {
    invariant done == i and width <= max_width and is_field(@lengths, joined, width, bytes[..done])

    proof adds_entry(
      @lengths,
      joined,
      width,
      bytes[..done],
      @singles[byte],
      [byte],
      bytes[..done + 1],
    )
    entry = u64(@singles[byte])
    if width + Int(entry & 0xff) > max_width { break }
    joined = (joined <<% (entry & 63)) | (entry >> 8)
    width += Int(entry & 0xff)
    done += 1
  }

  if done == 0 and not bytes.is_empty() { panic("every byte has a code") }

  at = cursor.at()
  word = cursor.add(joined, width)
  if at <= output.size - 8 {
    output.store_be64(at, word)
    proof bits.stored_bytes(output, at, word)
  } else {
    for i in 0..cursor.at() - at { output[at + i] = u8.wrap(word >> (56 - 8 * i)) }
  }

  proof adds_field(cursor, output, old cursor, old output, @lengths, joined, width, bytes[..done])
  done
}

type Cursor {
  position: Size,   // In bits, from the start of the output.
  recent: u64 = 0,  // The last bits that were added, at the bottom of the word.
}

fn Cursor.at(self) -> Size { @position >> 3 }

// Moves past a field. It returns the word to store at the byte where the field starts.
inline fn Cursor.add(edit self, value: u64, width: Int) -> u64 {
  require 0 <= width <= max_width

  unstored = (@position & 7) + width
  @recent = (@recent <<% width) | value
  @position += width
  @recent <<% (-unstored & 63)
}
