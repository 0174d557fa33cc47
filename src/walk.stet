// What it means to decode: walking the code one bit at a time. Nothing here is built into a
// program. The decoder is proved to agree with it.

part proofs/walk

import ./bits { number_at }
import ./code { word_of }
import ./lengths { Lengths, max_length, symbol_count }

pub type DecodeError = unknown_code | cut_short | output_full

// The symbols that a walk found, and why it stopped, unless it reached the end.
pub spec data Walk { text: List<u8>, error: DecodeError? }

// Decodes the bits from `at` up to the end, with room for that many symbols.
pub spec fn walk(lengths: Lengths, bytes: [u8], at: Int, end: Int, room: Int) -> Walk {
  opaque

  decreases max(room, 0)

  if at >= end { return Walk { text: [], error: none } }
  symbol = next_symbol(lengths, bytes, at, end, 1) catch error { return Walk { text: [], error } }
  if room <= 0 { return Walk { text: [], error: :output_full } }
  rest = walk(lengths, bytes, at + lengths[symbol], end, room - 1)
  Walk { text: [symbol] + rest.text, error: rest.error }
}

// Takes one more bit at a time, until those are a symbol's code or can't begin one.
spec fn next_symbol(lengths: Lengths, bytes: [u8], at: Int, end: Int, width: Int) -> u8
    fails DecodeError {
  opaque

  require width >= 1
  decreases max(end - at - width + 1, 0)

  if at + width > end { fail :cut_short }
  word = number_at(bytes, at, width)
  found = range_list(0, symbol_count).find_where(symbol => begins(lengths, u8(symbol), word, width))
  symbol = u8(found else fail :unknown_code)
  if lengths[symbol] == width { symbol } else { next_symbol(lengths, bytes, at, end, width + 1) }
}

// Whether a symbol's code begins with a word of that many bits, or is that word.
spec fn begins(lengths: Lengths, symbol: u8, word: Int, width: Int) -> Bool {
  1 <= width <= lengths[symbol] and word_of(lengths, symbol) >> (lengths[symbol] - width) == word
}

// Whether the bits from start up to end are the codes of a text's bytes, end to end.
pub spec fn spells(lengths: Lengths, bytes: [u8], start: Int, end: Int, text: [u8]) -> Bool {
  opaque

  claim if result { start + text.size <= end <= start + max_length * text.size }

  last = text.last() else return start == end
  has_code(lengths, bytes, end - lengths[last], last)
    and spells(lengths, bytes, start, end - lengths[last], text[..text.size - 1])
}

pub spec fn has_code(lengths: Lengths, bytes: [u8], at: Int, symbol: u8) -> Bool {
  lengths[symbol] > 0 and number_at(bytes, at, lengths[symbol]) == word_of(lengths, symbol)
}

// How many bits a text's codes take.
pub spec fn bit_size(lengths: Lengths, text: [u8]) -> Int {
  claim 0 <= result <= max_length * text.size

  text.sum(byte => Int(lengths[byte]))
}
