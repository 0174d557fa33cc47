// Why storing one word appends a field, both for Writer and for the encoder.

part of bits

// The whole bytes that have been written, and then one with the bits that are left over.
pub spec fn written(bytes: [u8], position: Int, recent: u64) -> [u8] {
  bytes[..(position / 8).clamp(0, bytes.size)] + [leftover(position, recent)]
}

pub spec fn leftover(position: Int, recent: u64) -> u8 { u8.wrap(recent <<% (8 - (position & 7))) }

// The word that holds the leftover bits and then a field, at its top.
pub spec fn field_word(position: Int, recent: u64, value: u64, width: Int) -> u64 {
  require 0 <= width <= max_width

  ((recent <<% width) | value) <<% (-((position & 7) + width) & 63)
}

pub spec fn byte_of(word: u64, k: Int) -> u8 {
  require 0 <= k < 8

  u8.wrap(word >> (56 - 8 * k))
}

proof fn field_word_has(held: Int, recent: u64, value: u64, width: Int) {
  require 0 <= held < 8, 1 <= width <= max_width, value >> width == 0

  word = ((recent <<% width) | value) <<% (64 - held - width)
  claim (word <<% held) >> (64 - width) == value
  claim held == 0
    or u8.wrap(word >> 56) >> (8 - held) == u8.wrap(recent <<% (8 - held)) >> (8 - held)
}

proof fn last_byte_is_leftover(recent: u64, size: Int) {
  require 1 <= size < 64
  claim u8.wrap((recent <<% (64 - size)) >> (56 - 8 * (size / 8)))
    == u8.wrap(recent <<% (8 - (size & 7))) by bits
}

proof fn same_high_bits(a: u8, b: u8, held: Int, i: Int) {
  require 0 <= i < held < 8, a >> (8 - held) == b >> (8 - held)
  claim (a >> (7 - i)) & 1 == (b >> (7 - i)) & 1 by bits
}

// The bytes are as they were up to the field's first, and from there on are the word's.
pub proof fn appends_field(
  before: [u8],
  after: [u8],
  position: Int,
  recent: u64,
  value: u64,
  width: Int,
) {
  require position >= 0, 1 <= width <= max_width, value >> width == 0

  (at, end) = (position / 8, position + width)
  word = field_word(position, recent, value, width)

  require at <= before.size, end / 8 <= after.size, after[..at] == before[..at]
  require every k in 0..end / 8 - at { after[at + k] == byte_of(word, k) }

  now = written(after, end, (recent <<% width) | value)
  claim same_bits(written(before, position, recent), 0, position, now, 0)
  claim number_at(now, position, width) == value
  claim byte_of(word, end / 8 - at) == leftover(end, (recent <<% width) | value)

  held = position & 7
  was = written(before, position, recent)
  field_word_has(held, recent, value, width)
  last_byte_is_leftover((recent <<% width) | value, held + width)
  prove every i in 0..position { bit(was, i) == bit(now, i) } by {
    if i / 8 == at { same_high_bits(was[at], now[at], held, i % 8) }
  }

  first_bytes_show(word, now, at, held + width)
  shifted_shows(word, now, 8 * at, held + width, held, width)
  top_bits(word <<% held, now, position, width, width)
}

proof fn first_bytes_show(word: u64, bytes: [u8], index: Int, width: Int) {
  require index >= 0, 0 <= width < 64, index + width / 8 < bytes.size
  require every k in 0..=width / 8 { bytes[index + k] == byte_of(word, k) }
  claim shows(word, bytes, 8 * index, width)
}

pub proof fn stored_bytes(bytes: [u8], at: Int, word: u64) {
  require 0 <= at <= bytes.size - 8, bytes.load_be64(at) == word
  claim every k in 0..8 { bytes[at + k] == byte_of(word, k) }
}

// If the byte that's being filled has the leftover bits, the bytes have all that was written.
proof fn holds_written(bytes: [u8], position: Int, recent: u64) {
  require position >= 0, is_stored(bytes, position, recent)
  claim same_bits(bytes, 0, position, written(bytes, position, recent), 0)
}

spec fn is_stored(bytes: [u8], position: Int, recent: u64) -> Bool {
  0 <= position <= 8 * bytes.size
    and (position % 8 == 0 or bytes[position / 8] == leftover(position, recent))
}

proof fn puts_field(before: [u8], after: [u8], position: Int, recent: u64, value: u64, width: Int) {
  require is_stored(before, position, recent), 1 <= width <= max_width, value >> width == 0

  at = position / 8

  require at + 8 <= after.size, after[..at] == before[..at]
  require after.load_be64(at) == field_word(position, recent, value, width)

  joined = (recent <<% width) | value
  claim is_stored(after, position + width, joined)
  claim same_bits(before, 0, position, after, 0) and number_at(after, position, width) == value

  stored_bytes(after, at, field_word(position, recent, value, width))
  appends_field(before, after, position, recent, value, width)
  holds_written(after, position + width, joined)
}
