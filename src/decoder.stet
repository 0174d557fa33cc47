// Decodes a canonical code with two levels of tables.
//
// The first table is indexed by the next 10 bits, and gives the one or two codes that they begin
// with. If they begin a longer code, it links to a part of the second table, which is indexed by as
// many more bits as the longest such code needs.

import ./bits
import ./code { Code }
import ./lengths { Lengths, max_length, symbol_count }

const first_width = 10
const max_second_width = max_length - first_width

// A part of the second table has 2^n entries if its longest code has n more bits. Canonical codes
// only get longer and leave no gaps, so the next part has at least 2^n symbols. So all the parts
// but the last come to fewer entries than there are symbols.
const second_size = symbol_count + (1 << max_second_width)

// An entry decodes `count` symbols from `width` bits. Their bytes are in `payload`, first lowest.
//
// If it decodes none, the payload's low byte is where its part of the second table starts, and its
// high byte is how many bits index that part, or 0 if no code begins this way. This isn't a variant
// so that the fast loop can treat every entry alike, with no branch.
type Entry { payload: u16 = 0, width: EntryWidth = 0, count: EntryCount = 0 }
  where count > 0 or (width == 0 and payload >> 8 <= max_second_width)

type EntryWidth = u8 where it <= first_width
type EntryCount = u8 where it <= 2

fn Entry.low(self) -> u8 { u8.wrap(@payload) }
fn Entry.high(self) -> u8 { u8(@payload >> 8) }
fn payload_of(low: u8, high: u8) -> u16 { (u16(high) << 8) | u16(low) }

type FirstTable = [Entry; 1 << first_width]
type SecondTable = [u8; second_size]

// The tables take 4,096 + 288 + 256 = 4,640 bytes, whatever the code.
pub type Decoder { first: FirstTable, second: SecondTable, lengths: Lengths }

pub type DecodeError = unknown_code | cut_short | output_full

pub fn Decoder.new(code: Code) -> Decoder {
  var first = [Entry {}; 1 << first_width]
  add_short_codes(edit first, code)
  add_pairs(edit first, code.lengths)
  add_links(edit first, code)
  Decoder { second: second_table(first, code), first, lengths: code.lengths }
}

fn add_short_codes(edit first: FirstTable, code: Code) {
  for symbol, length in code.lengths {
    if length == 0 or length > first_width { continue }
    spare = first_width - length
    at = Int(code.words[symbol]) << spare
    first[at..at + (1 << spare)].fill(Entry { payload: u16(symbol), width: length, count: 1 })
  }
}

// Gives an entry a second symbol if the bits after its first code hold the whole of another.
fn add_pairs(edit first: FirstTable, lengths: Lengths) {
  for prefix in 0..first.size {
    entry = first[prefix]
    next = first[(prefix << entry.width) % first.size]
    width = entry.width + lengths[next.low()]
    if entry.count > 0 and next.count > 0 and width <= first_width {
      first[prefix] = Entry { payload: payload_of(entry.low(), next.low()), width, count: 2 }
    }
  }
}

fn add_links(edit first: FirstTable, code: Code) {
  var part_widths = [u8(0); 1 << first_width]
  for symbol, length in code.lengths {
    if length <= first_width { continue }
    extra = length - first_width
    edit width = part_widths[code.words[symbol] >> extra]
    width = max(width, extra)
  }

  var start = 0
  for prefix, width in part_widths {
    if width == 0 { continue }
    first[prefix] = Entry { payload: payload_of(u8(start), width) }
    start += 1 << width
  }
}

fn second_table(first: FirstTable, code: Code) -> SecondTable {
  var second = [u8(0); second_size]
  for symbol, length in code.lengths {
    if length <= first_width { continue }
    word = Int(code.words[symbol])
    extra = length - first_width
    link = first[word >> extra]
    spare = link.high() - extra
    at = Int(link.low()) + ((word % (1 << extra)) << spare)
    second[at..at + (1 << spare)].fill(u8(symbol))
  }

  second
}

// One load gives 57 bits, which is enough for five lookups in the first table.
const lookups_per_load = 5

// Decodes the bits from start up to end, and returns how many bytes of the output they filled. The
// rest of the output is left alone, unless the call fails.
pub fn Decoder.decode(self, bytes: [u8], start: Int, end: Int, edit output: [u8]) -> Size
    fails DecodeError {
  require 0 <= start <= end <= 8 * bytes.size
  claim never panics
  claim terminates
  claim if succeeds { result <= output.size }

  var at = start, written = 0

  // A pass uses at most 55 bits. So more symbols follow it, and overwrite any byte that it stored
  // beyond its own.
  while end - at >= 64 and output.size - written >= 2 * lookups_per_load {
    var window = bits.peek(bytes, at), entry = Entry {}
    for _ in 0..lookups_per_load {
      entry = @first[window >> (64 - first_width)]
      output.store_le16(written, entry.payload)
      written += entry.count
      at += entry.width
      window = window <<% entry.width
    }

    // A link uses no bits, so the lookups after it all found the same link.
    if entry.count == 0 {
      symbol = @symbol_at(window) else fail :unknown_code
      output[written] = symbol
      written += 1
      at += @lengths[symbol]
    }
  }

  while at < end {
    symbol = @symbol_at(bits.peek(bytes, at)) else fail :unknown_code
    at += @lengths[symbol]
    if at > end { fail :cut_short }
    if written == output.size { fail :output_full }
    output[written] = symbol
    written += 1
  }

  written
}

// Returns the symbol whose code is at the top of the window.
inline fn Decoder.symbol_at(self, window: u64) -> u8? {
  entry = @first[window >> (64 - first_width)]
  if entry.count > 0 { return entry.low() }
  if entry.high() == 0 { return none }
  @second[u64(entry.low()) + ((window <<% first_width) >> (64 - entry.high()))]
}
