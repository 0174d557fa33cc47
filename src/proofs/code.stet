// Why the canonical codes divide up the patterns of 15 bits, in order of length and with no gaps.

part of code

// How many patterns the codes of fewer bits than this take.
spec fn taken_below(lengths: [Length], limit: Int) -> Int {
  lengths.sum(length => if length < limit { patterns_taken(length) } else { 0 })
}

proof fn one_more_length(lengths: [Length], length: Length) {
  claim taken_below(lengths, length + 1)
    == taken_below(lengths, length) + count_with(lengths, length) * patterns_taken(length)
}

proof fn more_lengths_take_more(lengths: Lengths, low: Int, high: Int) {
  require low <= high, is_possible(lengths)
  claim 0 <= taken_below(lengths, low) <= taken_below(lengths, high) <= all_taken(lengths) <= 32_768
}

proof fn first_word_follows_shorter(lengths: Lengths, length: Length) {
  require length >= 1
  decreases length
  claim first_word(lengths, length) * patterns_taken(length) == taken_below(lengths, length)

  if length > 1 {
    first_word_follows_shorter(lengths, length - 1)
    one_more_length(lengths, length - 1)
  }
}

proof fn words_fit(lengths: Lengths, length: Length) {
  require is_possible(lengths), length >= 1
  claim first_word(lengths, length) + count_with(lengths, length) <= 1 << length by {
    first_word_follows_shorter(lengths, length)
    one_more_length(lengths, length)
    more_lengths_take_more(lengths, length, length + 1)
  }
}

pub proof fn word_fits(lengths: Lengths, symbol: u8) {
  require is_possible(lengths), lengths[symbol] > 0
  claim 0 <= word_of(lengths, symbol) < 1 << lengths[symbol]
  claim 0 <= start_of(lengths, symbol) < end_of(lengths, symbol) <= all_taken(lengths) <= 32_768

  words_fit(lengths, lengths[symbol])
  placed_by_length(lengths, symbol)
}

proof fn placed_by_length(lengths: Lengths, symbol: u8) {
  require lengths[symbol] > 0

  length = lengths[symbol]
  claim count_with(lengths[..symbol], length) < count_with(lengths, length)
  claim start_of(lengths, symbol)
    == taken_below(lengths, length) + count_with(lengths[..symbol], length) * patterns_taken(length)
  claim end_of(lengths, symbol) <= taken_below(lengths, length + 1)

  first_word_follows_shorter(lengths, length)
  one_more_length(lengths, length)
}

// Codes rise by length and then by symbol, and none begins another.
pub proof fn codes_rise(lengths: Lengths, first: u8, second: u8) {
  require is_possible(lengths), 0 < lengths[first] <= lengths[second]
  require lengths[first] < lengths[second] or first < second
  claim end_of(lengths, first) <= start_of(lengths, second)

  placed_by_length(lengths, first)
  placed_by_length(lengths, second)
  if lengths[first] < lengths[second] {
    more_lengths_take_more(lengths, lengths[first] + 1, lengths[second])
  } else {
    prove count_with(lengths[..first], lengths[first])
      < count_with(lengths[..second], lengths[first])
  }
}

// A pattern can only begin with one code.
pub proof fn sole_owner(lengths: Lengths, symbol: u8, pattern: Int) {
  require is_possible(lengths), owns(lengths, symbol, pattern)
  claim owner(lengths, pattern) == symbol

  if owner(lengths, pattern) is some(other) and other != symbol {
    if lengths[other] < lengths[symbol] or (lengths[other] == lengths[symbol] and other < symbol) {
      codes_rise(lengths, other, symbol)
    } else {
      codes_rise(lengths, symbol, other)
    }
  }
}

// The codes take the lowest patterns, and leave no gaps.
pub proof fn no_gaps(lengths: Lengths, pattern: Int) {
  require is_possible(lengths)
  claim (owner(lengths, pattern) is not none) == (0 <= pattern < all_taken(lengths))

  if owner(lengths, pattern) is some(symbol) { word_fits(lengths, symbol) }
  if 0 <= pattern < all_taken(lengths) {
    one_more_length(lengths, 15)
    owned_below(lengths, pattern, 15, symbol_count)
  }
}

proof fn owned_below(lengths: Lengths, pattern: Int, length: Length, symbol: Int) {
  require 0 <= symbol <= symbol_count
  require 0
    <= pattern
    < taken_below(lengths, length) + count_with(lengths[..symbol], length) * patterns_taken(length)
  decreases (length, symbol)
  claim owner(lengths, pattern) is not none

  if length == 0 { return }
  if symbol == 0 {
    one_more_length(lengths, length - 1)
    owned_below(lengths, pattern, length - 1, symbol_count)
  } else if lengths[symbol - 1] != length {
    owned_below(lengths, pattern, length, symbol - 1)
  } else {
    placed_by_length(lengths, u8(symbol - 1))
    if not owns(lengths, u8(symbol - 1), pattern) {
      owned_below(lengths, pattern, length, symbol - 1)
    }
  }
}

pub proof fn gaps_mean_one_bit(lengths: Lengths, symbol: u8) {
  require is_possible(lengths)
  claim all_taken(lengths) == 32_768 or lengths[symbol] <= 1
}

// A higher pattern begins with a code that's at least as long, unless the code has gaps.
pub proof fn longer_after(lengths: Lengths, low: Int, high: Int) {
  require is_possible(lengths), 0 <= low <= high < 32_768
  claim if owner(lengths, high) is some(later) {
    owner(lengths, low) is some(earlier) and lengths[earlier] <= lengths[later]
  } else {
    if owner(lengths, low) is some(earlier) { lengths[earlier] == 1 }
  }

  no_gaps(lengths, low)
  if owner(lengths, low) is some(earlier) {
    gaps_mean_one_bit(lengths, earlier)
    if owner(lengths, high) is some(later) and lengths[later] < lengths[earlier] {
      codes_rise(lengths, later, earlier)
    }
  }
}
