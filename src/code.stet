// The canonical code for a set of lengths, which the packer and the reader each derive.
//
// Codes are given out in order of length and then of symbol. Each is the one before it plus 1, with
// zeros added on the right if it's longer.

import ./lengths { Counts, Length, Lengths, max_length, symbol_count }

// Either the lengths ask for more codes than there are, or they leave some unused.
pub type ImpossibleLengths = oversubscribed | incomplete

// A symbol's code is the low `lengths[symbol]` bits of `words[symbol]`, highest bit first.
pub type Code { pub readonly lengths: Lengths, pub readonly words: [u16; symbol_count] }

pub fn Code.new(lengths: Lengths) -> Code fails ImpossibleLengths {
  claim succeeds == is_possible(lengths)
  claim if succeeds { result.lengths == lengths }

  check_lengths(lengths)

  var per_length = [0; max_length + 1]
  for length in lengths { per_length[length] += 1 }

  var next_word = [0; max_length + 1]
  for length in 1..max_length {
    next_word[length + 1] = 2 * (next_word[length] + per_length[length])
  }

  var words = [u16(0); symbol_count]
  for symbol, length in lengths {
    if length == 0 { continue }
    words[symbol] = u16(next_word[length])
    next_word[length] += 1
  }

  Code { lengths, words }
}

// A code of n bits takes 2^-n of all bit patterns. The codes have to take exactly all of them,
// unless there are none, or just one of a single bit.
pub spec fn is_possible(lengths: [Length]) -> Bool {
  used = lengths.count(length => length > 0)
  taken = lengths.sum(length => patterns_taken(length))
  taken == 32_768 or used == 0 or (used == 1 and taken == 16_384)
}

spec fn patterns_taken(length: Length) -> Int {
  if length == 0 { 0 } else { 1 << (15 - length) }
}

// Returns how many bits it takes to encode bytes that have these counts.
pub fn Code.bit_count(self, counts: Counts) -> Size {
  var total = 0
  for symbol, count in counts { total += count * Int(@lengths[symbol]) }
  total
}

// How many patterns of the longest length there are. A code of n bits begins 1 in 2^n of them.
const all_patterns = 1 << max_length

fn check_lengths(lengths: Lengths) fails ImpossibleLengths {
  claim succeeds == is_possible(lengths)

  var symbols = 0, patterns = 0
  for symbol, length in lengths {
    invariant patterns == lengths[..symbol].sum(each_length => patterns_taken(each_length))

    if length == 0 { continue }
    symbols += 1
    patterns += all_patterns >> length
  }

  if patterns > all_patterns { fail :oversubscribed }

  // The packer leaves no gap unless it has to, so any other is damage. The size of the decoder's
  // second table depends on this too.
  is_lone_bit = symbols == 1 and patterns == all_patterns / 2
  if patterns < all_patterns and symbols > 0 and not is_lone_bit { fail :incomplete }
}
