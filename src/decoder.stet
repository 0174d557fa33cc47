// Decodes a canonical code with two levels of tables.
//
// The first table is indexed by the next 10 bits. If they begin a longer code, its entry links to a
// part of the second table, which is indexed by as many more bits as the longest such code needs.

import ./bits
import ./code { Code }
import ./lengths { Lengths, max_length, symbol_count }

const first_width = 10
const max_second_width = max_length - first_width

// A part of the second table has 2^n entries if its longest code has n more bits. Canonical codes
// only get longer and leave no gaps, so the next part has at least 2^n symbols. So all the parts
// but the last come to fewer entries than there are symbols.
const second_size = symbol_count + (1 << max_second_width)

type SecondWidth = u8 where 1 <= it <= max_second_width
type Entry = symbol(u8) | link(u8, SecondWidth) | unused

pub type Decoder { first: [Entry; 1 << first_width], second: [u8; second_size], lengths: Lengths }

pub type DecodeError = unknown_code | cut_short | output_full

pub fn Decoder.new(code: Code) -> Decoder {
  var first = [Entry.unused; 1 << first_width]
  var second_widths = [u8(0); 1 << first_width]
  for symbol, length in code.lengths {
    word = Int(code.words[symbol])
    if length > first_width {
      edit width = second_widths[word >> (length - first_width)]
      width = max(width, length - first_width)
    } else if length > 0 {
      spare = first_width - length
      first[word << spare..(word + 1) << spare].fill(:symbol(u8(symbol)))
    }
  }

  var second_used = 0
  for prefix, width in second_widths {
    if width == 0 { continue }
    first[prefix] = :link(u8(second_used), width)
    second_used += 1 << width
  }

  var second = [u8(0); second_size]
  for symbol, length in code.lengths {
    if length <= first_width { continue }
    word = Int(code.words[symbol])
    extra = length - first_width
    :link(start, width) = first[word >> extra] else panic("a long code's prefix has a link")
    spare = width - extra
    at = Int(start) + ((word % (1 << extra)) << spare)
    second[at..at + (1 << spare)].fill(u8(symbol))
  }

  Decoder { first, second, lengths: code.lengths }
}

// Decodes the bits from start up to end, and returns how many bytes of the output they filled.
pub fn Decoder.decode(self, bytes: [u8], start: Int, end: Int, edit output: [u8]) -> Size
    fails DecodeError {
  require 0 <= start <= end <= 8 * bytes.size

  var at = start, written = 0
  while at < end {
    symbol = @symbol_at(bits.peek(bytes, at)) else fail :unknown_code
    at += @lengths[symbol]
    if at > end { fail :cut_short }
    if written == output.size { fail :output_full }
    output[written] = symbol
    written += 1
  }

  written
}

// Returns the symbol whose code is at the top of the window.
inline fn Decoder.symbol_at(self, window: u64) -> u8? {
  match @first[window >> (64 - first_width)] {
    :symbol(symbol) => symbol
    :link(start, width) => @second[u64(start) + ((window <<% first_width) >> (64 - width))]
    :unused => none
  }
}
