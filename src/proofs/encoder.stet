// Why a field holds its bytes' codes, and why storing it adds them to what has been written.

part of encoder

import ../bits { bit, byte_of, field_word, number_at, same_bits }
import ../code { word_of }
import ../walk { bit_size, spells }

// The number that a text's codes make, end to end.
spec fn codes_of(lengths: Lengths, text: [u8]) -> Int {
  opaque
  last = text.last() else return 0
  codes_of(lengths, text[..text.size - 1]) * (1 << lengths[last]) + word_of(lengths, last)
}

// Whether a value of that many bits is the codes of a text.
spec fn is_field(lengths: Lengths, value: Int, width: Int, text: [u8]) -> Bool {
  opaque

  claim if result {
    width == bit_size(lengths, text) and width >= text.size and 0 <= value < 1 << width
  }

  width == bit_size(lengths, text)
    and width >= text.size
    and 0 <= value < 1 << width
    and value == codes_of(lengths, text)
    and has_codes(lengths, text)
}

// Whether an entry is the one for some bytes, unless it's unwritable.
spec fn is_entry(lengths: Lengths, entry: Entry, text: [u8]) -> Bool {
  entry == unwritable
    or (entry & 0xff <= max_entry_width and is_field(lengths, entry >> 8, entry & 0xff, text))
}

spec fn are_singles(lengths: Lengths, singles: [Entry; symbol_count]) -> Bool {
  opaque
  every symbol in 0..symbol_count {
    is_entry(lengths, singles[symbol], [u8(symbol)])
      and (lengths[symbol] == 0 or singles[symbol] != unwritable)
  }
}

spec fn is_pair(lengths: Lengths, entry: Entry, pair: Int) -> Bool {
  opaque
  0 <= pair < 65_536 and is_entry(lengths, entry, [u8(pair % 256), u8(pair / 256)])
}

spec fn are_pairs(lengths: Lengths, pairs: [Entry]) -> Bool {
  every pair in 0..pairs.size { is_pair(lengths, pairs[pair], pair) }
}

proof fn single_entry(lengths: Lengths, symbol: u8, word: u16) {
  require code.is_possible(lengths), lengths[symbol] > 0, word == word_of(lengths, symbol)

  entry = (u32(word) << 8) | u32(lengths[symbol])
  claim is_entry(lengths, entry, [symbol]) and entry != unwritable

  code.word_fits(lengths, symbol)
}

proof fn codes_join(lengths: Lengths, first: [u8], second: [u8]) {
  decreases second.size
  claim codes_of(lengths, first + second)
    == codes_of(lengths, first) * (1 << bit_size(lengths, second)) + codes_of(lengths, second)

  if second.last() is some(last) {
    rest = second[..second.size - 1]
    codes_join(lengths, first, rest)
    prove (first + second)[..first.size + second.size - 1] == first + rest
    prove 1 << bit_size(lengths, second) == (1 << bit_size(lengths, rest)) * (1 << lengths[last])
  }
}

proof fn shift_makes_room(high: u64, high_width: Int, low: u64, low_width: Int) {
  require 0 <= high_width, 0 <= low_width, high_width + low_width <= max_width
  require high < 1 << high_width, low < 1 << low_width
  claim (high <<% low_width) | low == high * (1 << low_width) + low
  claim high * (1 << low_width) + low < 1 << (high_width + low_width)

  prove high * (1 << low_width) + low < 1 << (high_width + low_width)
  prove 1 << (high_width + low_width) <= 1 << 56
  prove (high <<% low_width) | low == high * (1 << low_width) + low by { cases low_width }
}

proof fn fields_join(
  lengths: Lengths,
  high: u64,
  high_width: Int,
  first: [u8],
  low: u64,
  low_width: Int,
  second: [u8],
) {
  require is_field(lengths, high, high_width, first), is_field(lengths, low, low_width, second)
  require high_width + low_width <= max_width
  claim is_field(lengths, (high <<% low_width) | low, high_width + low_width, first + second)

  shift_makes_room(high, high_width, low, low_width)
  codes_join(lengths, first, second)
}

proof fn joined_entry(first: u32, second: u32) {
  width = (first & 0xff) + (second & 0xff)

  require width <= max_entry_width,
    first >> 8 < u32(1) <<% (first & 31),
    second >> 8 < u32(1) <<% (second & 31)

  joined = ((first & ~0xff) <<% (second & 31)) | (second & ~0xff) | u32(width)
  claim joined & 0xff == width by bits
  claim joined >> 8 == (u64(first >> 8) <<% (second & 31)) | u64(second >> 8) by bits
}

proof fn pair_entry(
  lengths: Lengths,
  singles: [Entry; symbol_count],
  first_byte: u8,
  second_byte: u8,
  entry: Entry,
) {
  (first, second) = (singles[first_byte], singles[second_byte])
  width = (first & 0xff) + (second & 0xff)

  require are_singles(lengths, singles)
  require entry
    == if width <= max_entry_width {
      ((first & ~0xff) <<% (second & 31)) | (second & ~0xff) | u32(width)
    } else {
      unwritable
    }

  claim is_pair(lengths, entry, 256 * second_byte + first_byte)

  if width <= max_entry_width {
    prove first & 31 == first & 0xff and second & 31 == second & 0xff
    joined_entry(first, second)
    fields_join(
      lengths,
      u64(first >> 8),
      first & 0xff,
      [first_byte],
      u64(second >> 8),
      second & 0xff,
      [second_byte],
    )
  }
}

// Adds an entry to a field, which only means anything while it's narrow enough.
proof fn adds_entry(
  lengths: Lengths,
  joined: u64,
  width: Int,
  text: [u8],
  entry: Entry,
  more: [u8],
  longer: [u8],
) {
  require width >= 0, width > max_width or is_field(lengths, joined, width, text)
  require is_entry(lengths, entry, more), longer == text + more
  claim entry & 0xff <= unwritable
  claim width + (entry & 0xff) > max_width
    or is_field(
      lengths,
      (joined <<% (u64(entry) & 63)) | (u64(entry) >> 8),
      width + (entry & 0xff),
      longer,
    )

  if width + (entry & 0xff) <= max_width {
    fields_join(lengths, joined, width, text, u64(entry) >> 8, entry & 0xff, more)
  }
}

proof fn looks_up_pair(lengths: Lengths, pairs: [Entry], bytes: [u8], at: Int) {
  require are_pairs(lengths, pairs), pairs.size == 1 << 16, 0 <= at <= bytes.size - 2
  claim is_entry(lengths, pairs[bytes.load_le16(at)], bytes[at..at + 2])
}

proof fn field_spells(lengths: Lengths, bytes: [u8], at: Int, text: [u8]) {
  require code.is_possible(lengths), has_codes(lengths, text)
  require number_at(bytes, at, bit_size(lengths, text)) == codes_of(lengths, text)
  decreases text.size
  claim spells(lengths, bytes, at, at + bit_size(lengths, text), text)

  if text.last() is some(last) {
    rest = text[..text.size - 1]
    width = bit_size(lengths, rest)
    code.word_fits(lengths, last)
    bits.number_splits(bytes, at, width, lengths[last])
    field_spells(lengths, bytes, at, rest)
  }
}

spec fn Cursor.written(self, output: [u8]) -> [u8] { bits.written(output, @position, @recent) }

// Whether the cursor has added a text's codes to what it had written, and changed none of that.
spec fn Cursor.has_added(
  self,
  output: [u8],
  was: Cursor,
  before: [u8],
  lengths: Lengths,
  text: [u8],
) -> Bool {
  opaque

  claim if result { @position == was.position + bit_size(lengths, text) }

  @position == was.position + bit_size(lengths, text)
    and same_bits(was.written(before), 0, was.position, @written(output), 0)
    and spells(lengths, @written(output), was.position, @position, text)
}

proof fn adds_nothing(cursor: Cursor, output: [u8], before: [u8], lengths: Lengths, text: [u8]) {
  require text.is_empty(), cursor.written(output) == cursor.written(before)
  claim cursor.has_added(output, cursor, before, lengths, text)
}

proof fn adds_field(
  cursor: Cursor,
  output: [u8],
  was: Cursor,
  before: [u8],
  lengths: Lengths,
  value: u64,
  width: Int,
  text: [u8],
) {
  require code.is_possible(lengths), is_field(lengths, value, width, text), width <= max_width
  require cursor.position == was.position + width, cursor.recent == (was.recent <<% width) | value

  at = was.position / 8

  require cursor.position / 8 <= output.size,
    before.size == output.size,
    output[..at] == before[..at]
  require every k in 0..cursor.position / 8 - at {
    output[at + k] == byte_of(field_word(was.position, was.recent, value, width), k)
  }

  claim cursor.has_added(output, was, before, lengths, text)

  if width != 0 {
    bits.appends_field(before, output, was.position, was.recent, value, width)
    field_spells(lengths, cursor.written(output), was.position, text)
  }
}

proof fn adds_more(
  cursor: Cursor,
  output: [u8],
  middle: Cursor,
  between: [u8],
  was: Cursor,
  before: [u8],
  lengths: Lengths,
  first: [u8],
  second: [u8],
  both: [u8],
) {
  require middle.has_added(between, was, before, lengths, first),
    cursor.has_added(output, middle, between, lengths, second)
  require both == first + second
  claim cursor.has_added(output, was, before, lengths, both)

  walk.same_spelling(
    lengths,
    middle.written(between),
    was.position,
    middle.position,
    first,
    cursor.written(output),
    0,
  )
  walk.spells_both(
    lengths,
    cursor.written(output),
    was.position,
    middle.position,
    cursor.position,
    first,
    second,
    both,
  )
}

// A cursor starts with no bits, and its leftover byte is padded with zeros.
proof fn has_only_text(
  cursor: Cursor,
  output: [u8],
  skipped: Int,
  before: [u8],
  lengths: Lengths,
  text: [u8],
) {
  require 0 <= skipped < 8,
    cursor.has_added(output, Cursor { position: skipped }, before, lengths, text)
  require output.size == cursor.position / 8
  claim is_encoding(
    output + [bits.leftover(cursor.position, cursor.recent)],
    skipped,
    lengths,
    text,
  )

  now = cursor.written(output)
  prove now == output + [bits.leftover(cursor.position, cursor.recent)]
}
