// The canonical code for a set of lengths, which the packer and the reader each derive.
//
// Codes are given out in order of length and then of symbol. Each is the one before it plus 1, with
// zeros added on the right if it's longer.

part proofs/code

import ./lengths { Counts, Length, Lengths, bits_taken, max_length, size_limit, symbol_count }

// Either the lengths ask for more codes than there are, or they leave some unused.
pub type ImpossibleLengths = oversubscribed | incomplete

// A symbol's code is the low `lengths[symbol]` bits of `words[symbol]`, highest bit first.
pub type Code { pub readonly lengths: Lengths, pub readonly words: [u16; symbol_count] }
  claim is_possible(@lengths)
  claim every symbol in 0..symbol_count {
    @lengths[symbol] == 0 or @words[symbol] == word_of(@lengths, symbol)
  }

pub fn Code.new(lengths: Lengths) -> Code fails ImpossibleLengths {
  claim never panics
  claim succeeds == is_possible(lengths)
  claim if succeeds { result.lengths == lengths }

  check_lengths(lengths)

  var per_length = [0; max_length + 1]
  for symbol, length in lengths {
    invariant every n in 0..=max_length { per_length[n] == count_with(lengths[..symbol], n) }

    per_length[length] += 1
  }

  var next_word = [0; max_length + 1]
  for length in 1..max_length {
    invariant every n in 1..=length { next_word[n] == first_word(lengths, n) }

    proof words_fit(lengths, u8(length))
    next_word[length + 1] = 2 * (next_word[length] + per_length[length])
  }

  var words = [u16(0); symbol_count]
  for symbol, length in lengths {
    invariant every n in 1..=max_length {
      next_word[n] == first_word(lengths, n) + count_with(lengths[..symbol], n)
    }

    invariant every s in 0..symbol { lengths[s] == 0 or words[s] == word_of(lengths, s) }

    if length == 0 { continue }
    proof word_fits(lengths, u8(symbol))
    words[symbol] = u16(next_word[length])
    next_word[length] += 1
  }

  Code { lengths, words }
}

// A symbol's code, as RFC 1951 defines it in section 3.2.2.
pub spec fn word_of(lengths: Lengths, symbol: Int) -> Int {
  opaque

  require 0 <= symbol < symbol_count

  first_word(lengths, lengths[symbol]) + count_with(lengths[..symbol], lengths[symbol])
}

spec fn first_word(lengths: Lengths, length: Int) -> Int {
  claim result >= 0

  if length <= 1 { return 0 }
  2 * (first_word(lengths, length - 1) + count_with(lengths, length - 1))
}

spec fn count_with(lengths: [Length], length: Int) -> Int {
  lengths.count(other => other == length)
}

// Whether a pattern of 15 bits begins with a symbol's code.
pub spec fn owns(lengths: Lengths, symbol: u8, pattern: Int) -> Bool {
  lengths[symbol] > 0 and start_of(lengths, symbol) <= pattern < end_of(lengths, symbol)
}

// The patterns that begin with one code are those from its start up to its end.
pub spec fn start_of(lengths: Lengths, symbol: u8) -> Int {
  opaque
  word_of(lengths, symbol) * patterns_taken(lengths[symbol])
}

pub spec fn end_of(lengths: Lengths, symbol: u8) -> Int {
  start_of(lengths, symbol) + patterns_taken(lengths[symbol])
}

// The symbol whose code a pattern begins with.
pub spec fn owner(lengths: Lengths, pattern: Int) -> u8? {
  opaque

  claim if result is some(symbol) { owns(lengths, symbol, pattern) }
  claim if result is none {
    every symbol in 0..symbol_count { not owns(lengths, u8(symbol), pattern) }
  }

  u8(try range_list(0, symbol_count).find_where(symbol => owns(lengths, u8(symbol), pattern)))
}

// A code of n bits takes 2^-n of all bit patterns. The codes have to take exactly all of them,
// unless there are none, or just one of a single bit.
pub spec fn is_possible(lengths: [Length]) -> Bool {
  used = lengths.count(length => length > 0)
  taken = all_taken(lengths)
  taken == 32_768 or used == 0 or (used == 1 and taken == 16_384)
}

pub spec fn all_taken(lengths: [Length]) -> Int { lengths.sum(length => patterns_taken(length)) }

pub spec fn patterns_taken(length: Length) -> Int {
  if length == 0 { 0 } else { 1 << (15 - length) }
}

// Returns how many bits it takes to encode bytes that have these counts.
pub fn Code.bit_count(self, counts: Counts) -> Size {
  proved require counts.sum() < size_limit, every count in counts { count >= 0 }
  claim never panics
  claim result == bits_taken(counts, @lengths)

  var total = 0
  for symbol, count in counts {
    invariant 0 <= total <= max_length * counts[..symbol].sum()

    total += count * Int(@lengths[symbol])
  }

  total
}

// How many patterns of the longest length there are. A code of n bits begins 1 in 2^n of them.
const all_patterns = 1 << max_length

fn check_lengths(lengths: Lengths) fails ImpossibleLengths {
  claim succeeds == is_possible(lengths)

  var symbols = 0, patterns = 0
  for symbol, length in lengths {
    invariant patterns == lengths[..symbol].sum(each_length => patterns_taken(each_length))

    if length == 0 { continue }
    symbols += 1
    patterns += all_patterns >> length
  }

  if patterns > all_patterns { fail :oversubscribed }

  // The packer leaves no gap unless it has to, so any other is damage. The size of the decoder's
  // second table depends on this too.
  is_lone_bit = symbols == 1 and patterns == all_patterns / 2
  if patterns < all_patterns and symbols > 0 and not is_lone_bit { fail :incomplete }
}
