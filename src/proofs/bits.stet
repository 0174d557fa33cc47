// How words and bytes hold the bits that `bit` and `number_at` read one at a time.

part of bits

// Bit 0 is the lowest.
pub spec fn word_bit(word: u64, i: Int) -> Int {
  opaque
  if 0 <= i < 64 { (word >> i) & 1 } else { 0 }
}

// Whether a word has the eight bytes from an index on, first highest, with zeros beyond the end.
spec fn has_bytes(word: u64, bytes: [u8], index: Int) -> Bool {
  every k in 0..8 {
    u8.wrap(word >> (56 - 8 * k)) == (bytes.get(index + k) else 0)
  }
}

proof fn bit_of_byte(word: u64, k: Int, i: Int) {
  require 0 <= k < 8, 0 <= i < 8
  claim (word >> (63 - 8 * k - i)) & 1 == (u8.wrap(word >> (56 - 8 * k)) >> (7 - i)) & 1 by bits
}

proof fn bytes_show(word: u64, bytes: [u8], index: Int) {
  require index >= 0, has_bytes(word, bytes, index)
  claim shows(word, bytes, 8 * index, 64)

  prove every i in 0..64 { word_bit(word, 63 - i) == bit(bytes, 8 * index + i) } by {
    bit_of_byte(word, i / 8, i % 8)
    prove u8.wrap(word >> (56 - 8 * (i / 8))) == (bytes.get(index + i / 8) else 0)
    unfold word_bit(word, 63 - i)
    unfold bit(bytes, 8 * index + i)
  }

  unfold shows(word, bytes, 8 * index, 64)
}

proof fn swapped_byte(word: u64, k: Int) {
  require 0 <= k < 8
  claim u8.wrap(word.swap_bytes() >> (56 - 8 * k)) == u8.wrap(word >> (8 * k)) by bits
}

proof fn padded_load_shows(bytes: [u8], at: Int) {
  require bytes.size <= Size.max_items(), 0 <= at <= 8 * bytes.size
  claim shows(bytes[at >> 3..].load_le64_padded().swap_bytes() <<% (at & 7), bytes, at, 57)

  loaded = bytes[at >> 3..].load_le64_padded()
  prove every k in 0..8 {
    u8.wrap(loaded.swap_bytes() >> (56 - 8 * k)) == (bytes.get((at >> 3) + k) else 0)
  } by {
    swapped_byte(loaded, k)
  }

  bytes_show(loaded.swap_bytes(), bytes, at >> 3)
  shifted_shows(loaded.swap_bytes(), bytes, 8 * (at >> 3), 64, at & 7, 57)
}

proof fn load_has_bytes(bytes: [u8], index: Int) {
  require 0 <= index <= bytes.size - 8
  claim has_bytes(bytes.load_be64(index), bytes, index)

  prove every k in 0..8 {
    u8.wrap(bytes.load_be64(index) >> (56 - 8 * k)) == bytes[index + k]
  } by {
    cases k
  }
}

pub proof fn load_shows(bytes: [u8], index: Int, skipped: Int) {
  require 0 <= index <= bytes.size - 8, 0 <= skipped < 8
  claim shows(bytes.load_be64(index) <<% skipped, bytes, 8 * index + skipped, 57)

  load_has_bytes(bytes, index)
  bytes_show(bytes.load_be64(index), bytes, index)
  shifted_shows(bytes.load_be64(index), bytes, 8 * index, 64, skipped, 57)
}

proof fn shifted_bit(word: u64, shift: Int, i: Int) {
  require 0 <= shift <= i < 64
  claim word_bit(word <<% shift, i) == word_bit(word, i - shift)

  prove ((word <<% shift) >> i) & 1 == (word >> (i - shift)) & 1 by bits
}

// Shifting a window moves it along the bits, and leaves it showing fewer.
pub proof fn shifted_shows(window: u64, bytes: [u8], at: Int, width: Int, shift: Int, left: Int) {
  require shows(window, bytes, at, width), 0 <= shift < 64, 0 <= left <= width - shift
  claim shows(window <<% shift, bytes, at + shift, left)

  unfold shows(window, bytes, at, width)
  prove every i in 0..left {
    word_bit(window <<% shift, 63 - i) == bit(bytes, at + shift + i)
  } by {
    shifted_bit(window, shift, 63 - i)
    prove word_bit(window, 63 - (shift + i)) == bit(bytes, at + (shift + i))
  }

  unfold shows(window <<% shift, bytes, at + shift, left)
}

proof fn lowest_bit(word: u64, shift: Int) {
  require 0 <= shift < 64
  claim word >> shift
    == word_bit(word, shift) + if shift == 63 { 0 } else { 2 * (word >> (shift + 1)) }

  unfold word_bit(word, shift)
}

pub proof fn top_bits(window: u64, bytes: [u8], at: Int, width: Int, wanted: Int) {
  require shows(window, bytes, at, width), 1 <= wanted <= width <= 64
  decreases wanted
  claim window >> (64 - wanted) == number_at(bytes, at, wanted)

  if wanted > 1 { top_bits(window, bytes, at, width, wanted - 1) }
  lowest_bit(window, 64 - wanted)
  unfold shows(window, bytes, at, width)
  prove word_bit(window, 63 - (wanted - 1)) == bit(bytes, at + (wanted - 1))
  unfold number_at(bytes, at, wanted) 2
}

// The first bits of a number are the ones that a shorter read gives.
pub proof fn number_splits(bytes: [u8], at: Int, high: Int, low: Int) {
  require high >= 0, low >= 0
  decreases low
  claim number_at(bytes, at, high + low)
    == number_at(bytes, at, high) * (1 << low) + number_at(bytes, at + high, low)
  claim number_at(bytes, at + high, low) < 1 << low

  unfold number_at(bytes, at + high, low)
  if low > 0 {
    number_splits(bytes, at, high, low - 1)
    unfold number_at(bytes, at, high + low)
    prove 1 << low == 2 * (1 << (low - 1))
  }
}

pub proof fn same_number(a: [u8], at: Int, width: Int, b: [u8], further: Int) {
  require same_bits(a, at, at + width, b, further)
  decreases max(width, 0)
  claim number_at(a, at, width) == number_at(b, at + further, width)

  if width > 0 { same_number(a, at, width - 1, b, further) }
  unfold number_at(a, at, width)
  unfold number_at(b, at + further, width)
}

pub proof fn same_bytes(a: [u8], start: Int, end: Int, b: [u8], further: Int) {
  require 0 <= start <= end <= a.size, 0 <= start + further, end + further <= b.size
  require every i in start..end { a[i] == b[i + further] }
  claim same_bits(a, 8 * start, 8 * end, b, 8 * further)

  prove every at in 8 * start..8 * end { bit(a, at) == bit(b, at + 8 * further) } by {
    prove a[at / 8] == b[at / 8 + further]
    unfold bit(a, at)
    unfold bit(b, at + 8 * further)
  }
}

pub proof fn bits_of_number(a: [u8], b: [u8], at: Int, width: Int) {
  require number_at(a, at, width) == number_at(b, at, width)
  decreases max(width, 0)
  claim same_bits(a, at, at + width, b, 0)

  unfold number_at(a, at, width)
  unfold number_at(b, at, width)
  if width > 0 { bits_of_number(a, b, at, width - 1) }
}

proof fn byte_from_bits(a: u8, b: u8) {
  require every i in 0..8 { (a >> i) & 1 == (b >> i) & 1 }
  claim a == b by bits
}

pub proof fn same_byte(a: [u8], b: [u8], index: Int) {
  require 0 <= index < min(a.size, b.size), same_bits(a, 8 * index, 8 * index + 8, b, 0)
  claim a[index] == b[index]

  prove every i in 0..8 { (a[index] >> i) & 1 == (b[index] >> i) & 1 } by {
    unfold bit(a, 8 * index + 7 - i)
    unfold bit(b, 8 * index + 7 - i)
  }

  byte_from_bits(a[index], b[index])
}
