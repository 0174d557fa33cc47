// How words and bytes hold the bits that `bit` and `number_at` read one at a time.

part of bits

// Bit 0 is the lowest.
pub spec fn word_bit(word: u64, i: Int) -> Int {
  opaque
  if 0 <= i < 64 { (word >> i) & 1 } else { 0 }
}

// Whether a word has the eight bytes from an index on, first highest, with zeros beyond the end.
spec fn has_bytes(word: u64, bytes: [u8], index: Int) -> Bool {
  every k in 0..8 {
    u8.wrap(word >> (56 - 8 * k)) == (bytes.get(index + k) else 0)
  }
}

proof fn bytes_show(word: u64, bytes: [u8], index: Int) {
  require index >= 0, has_bytes(word, bytes, index)
  claim shows(word, bytes, 8 * index, 64)
}

proof fn padded_load_shows(bytes: [u8], at: Int) {
  require bytes.size <= Size.max_items(), 0 <= at <= 8 * bytes.size
  claim shows(bytes[at >> 3..].load_le64_padded().swap_bytes() <<% (at & 7), bytes, at, 57)

  loaded = bytes[at >> 3..].load_le64_padded()

  bytes_show(loaded.swap_bytes(), bytes, at >> 3)
  shifted_shows(loaded.swap_bytes(), bytes, 8 * (at >> 3), 64, at & 7, 57)
}

pub proof fn load_shows(bytes: [u8], index: Int, skipped: Int) {
  require 0 <= index <= bytes.size - 8, 0 <= skipped < 8
  claim shows(bytes.load_be64(index) <<% skipped, bytes, 8 * index + skipped, 57)

  shifted_shows(bytes.load_be64(index), bytes, 8 * index, 64, skipped, 57)
}

// Shifting a window moves it along the bits, and leaves it showing fewer.
pub proof fn shifted_shows(window: u64, bytes: [u8], at: Int, width: Int, shift: Int, left: Int) {
  require shows(window, bytes, at, width), 0 <= shift < 64, 0 <= left <= width - shift
  claim shows(window <<% shift, bytes, at + shift, left)

  prove every i in 0..left {
    word_bit(window <<% shift, 63 - i) == bit(bytes, at + shift + i)
  }
}

proof fn lowest_bit(word: u64, shift: Int) {
  require 0 <= shift < 64
  claim word >> shift
    == word_bit(word, shift) + if shift == 63 { 0 } else { 2 * (word >> (shift + 1)) }
}

pub proof fn top_bits(window: u64, bytes: [u8], at: Int, width: Int, wanted: Int) {
  require shows(window, bytes, at, width), 1 <= wanted <= width <= 64
  decreases wanted
  claim window >> (64 - wanted) == number_at(bytes, at, wanted)

  if wanted > 1 { top_bits(window, bytes, at, width, wanted - 1) }
  lowest_bit(window, 64 - wanted)
}

// The first bits of a number are the ones that a shorter read gives.
pub proof fn number_splits(bytes: [u8], at: Int, high: Int, low: Int) {
  require high >= 0, low >= 0
  decreases low
  claim number_at(bytes, at, high + low)
    == number_at(bytes, at, high) * (1 << low) + number_at(bytes, at + high, low)
  claim number_at(bytes, at + high, low) < 1 << low

  if low > 0 { number_splits(bytes, at, high, low - 1) }
}

pub proof fn same_number(a: [u8], at: Int, width: Int, b: [u8], further: Int) {
  require same_bits(a, at, at + width, b, further)
  decreases max(width, 0)
  claim number_at(a, at, width) == number_at(b, at + further, width)

  if width > 0 { same_number(a, at, width - 1, b, further) }
}

pub proof fn bits_of_number(a: [u8], b: [u8], at: Int, width: Int) {
  require number_at(a, at, width) == number_at(b, at, width)
  decreases max(width, 0)
  claim same_bits(a, at, at + width, b, 0)

  if width > 0 { bits_of_number(a, b, at, width - 1) }
}
