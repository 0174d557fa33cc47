// Decodes a canonical code with two levels of tables.
//
// The first table is indexed by the next 11 bits, and gives the one or two codes that they begin
// with. If they begin a longer code, it links to a part of the second table, which is indexed by as
// many more bits as the longest such code needs.
//
// Eleven ones always find an entry that uses no bits, which is how lanes.stet stops a lane.

part lanes

import ./bits
import ./code { Code }
import ./lengths { Lengths, max_length, symbol_count }
import ./walk { DecodeError }

const first_width = 11
const first_size = 1 << first_width
const max_second_width = max_length - first_width

// A part of the second table has 2^n entries if its longest code has n more bits. Canonical codes
// only get longer and leave no gaps, so the next part has at least 2^n symbols. So all the parts
// but the last come to fewer entries than there are symbols.
const second_size = symbol_count + (1 << max_second_width)

// An entry's step has how many symbols it decodes in its top two bits, and how many bits they take
// in the other six. A processor's shift uses just those six, so it needs no mask.
type Step = u8 where it == 0 or (1 <= it >> 6 <= 2 and it & 63 <= first_width)

fn step_of(count: u8, width: u8) -> Step { (count << 6) | width }
fn count_of(step: Step) -> Int { step >> 6 }
fn width_of(step: Step) -> Int { step & 63 }

// An entry's payload has the bytes of its symbols, first lowest.
//
// If its step is 0, the payload's low byte is where its part of the second table starts, and its
// high byte is how many bits index that part, or 0 if no code begins this way. This isn't a variant
// so that the fast loops can treat every entry alike, with no branch.
type FirstTable { steps: [Step; first_size], payloads: [u16; first_size] }

fn payload_of(low: u8, high: u8) -> u16 { (u16(high) << 8) | u16(low) }
fn low_of(payload: u16) -> u8 { u8.wrap(payload) }
fn high_of(payload: u16) -> u8 { u8(payload >> 8) }

type SecondTable = [u8; second_size]

// The tables take 6,144 + 272 + 256 = 6,672 bytes, whatever the code.
pub type Decoder {
  first: FirstTable,
  second: SecondTable,
  lengths: Lengths,

  // This is always 64 - first_width. A shift by a constant would take one more instruction.
  prefix_shift: Int where 64 - first_width <= it < 64,

  // The least window that begins with a link, or with no code.
  first_link_window: u64,

  // About how many bits the lookups for one load use.
  round_bits: Int where 1 <= it <= lookups_per_load * first_width,

  // Every length is a multiple of this. A guess that's out by anything else never falls into step.
  grain: Int where 1 <= it <= max_length,
}

pub fn Decoder.new(code: Code) -> Decoder {
  var first = FirstTable { steps: [0; first_size], payloads: [0; first_size] }
  first.add_short_codes(code)
  first.add_pairs(code)
  first.add_links(code)
  var second = second_table(first, code)

  // If the code of all ones is short, there are no others in the second table, and it goes there.
  last = first_size - 1
  if first.steps[last] != 0 {
    second[..2].fill(low_of(first.payloads[last]))
    first.steps[last] = 0
    first.payloads[last] = payload_of(0, 1)
  }

  // The code suits its text, so each entry is looked up about as often as any other.
  short_entries = first.steps.partition_point(step => step != 0)
  widths = first.steps.sum(step => width_of(step))
  Decoder {
    first,
    second,
    lengths: code.lengths,
    prefix_shift: 64 - first_width,
    first_link_window: u64(short_entries) << (64 - first_width),
    round_bits: if widths == 0 { 1 } else { lookups_per_load * widths / short_entries },
    grain: common_divisor(code.lengths),
  }
}

fn common_divisor(lengths: Lengths) -> Int {
  var divisor = 0
  for length in lengths {
    if divisor != 1 and length > 0 { divisor = divisor.gcd(length) }
  }

  max(divisor, 1)
}

fn FirstTable.add_short_codes(edit self, code: Code) {
  for symbol, length in code.lengths {
    if length == 0 or length > first_width { continue }
    spare = first_width - length
    at = Int(code.words[symbol]) << spare
    @steps[at..at + (1 << spare)].fill(step_of(1, length))
    @payloads[at..at + (1 << spare)].fill(u16(symbol))
  }
}

// Gives an entry a second symbol if the bits after its first code hold the whole of another,
// unless they're all ones.
simd fn FirstTable.add_pairs(edit self, code: Code) {
  // Symbols of one length have the same second symbols, so only the first of them works those out.
  var models: [Int?; first_width] = [none; first_width]
  for symbol, length in code.lengths {
    if length == 0 or length >= first_width { continue }
    size = 1 << (first_width - length)
    at = Int(code.words[symbol]) * size
    if models[length] is some(model) {
      @steps.copy_items(model, at, size)
      @payloads.copy_items(model, at, size)
      for edit payload in @payloads[at..at + size] { payload = (payload & 0xff00) | u16(symbol) }
      continue
    }

    models[length] = at
    for rest in 0..size - 1 {
      next = low_of(@payloads[rest << length])
      width = length + code.lengths[next]
      if @steps[rest << length] != 0 and width <= first_width {
        @steps[at + rest] = step_of(2, width)
        @payloads[at + rest] = payload_of(u8(symbol), next)
      }
    }
  }
}

fn FirstTable.add_links(edit self, code: Code) {
  // The long codes come after all the short ones.
  var first_link = first_size
  for symbol, length in code.lengths {
    if length <= first_width { continue }
    extra = length - first_width
    prefix = Int(code.words[symbol] >> extra)
    @payloads[prefix] = max(@payloads[prefix], payload_of(0, extra))
    first_link = min(first_link, prefix)
  }

  var start = 0
  for edit link in @payloads[first_link..] {
    link = payload_of(u8(start), high_of(link))
    start += 1 << high_of(link)
  }
}

fn second_table(first: FirstTable, code: Code) -> SecondTable {
  var second = [u8(0); second_size]
  for symbol, length in code.lengths {
    if length <= first_width { continue }
    word = Int(code.words[symbol])
    extra = length - first_width
    link = first.payloads[word >> extra]
    spare = high_of(link) - extra
    at = Int(low_of(link)) + ((word % (1 << extra)) << spare)
    second[at..at + (1 << spare)].fill(u8(symbol))
  }

  second
}

// One load gives 57 bits, which is enough for five lookups in the first table.
const lookups_per_load = 5

// Decodes the bits from start up to end, and returns how many bytes of the output they filled. The
// rest of the output is left alone, unless the call fails.
pub fn Decoder.decode(self, bytes: [u8], start: Int, end: Int, edit output: [u8]) -> Size
    fails DecodeError {
  require 0 <= start <= end <= 8 * bytes.size
  claim never panics
  claim terminates
  claim if succeeds { result <= output.size }

  var done = Progress { at: start, written: 0 }
  if end - start >= min_batch {
    // A caption is seldom in the cache, so all of its first batch is asked for at once.
    for line in 0..max_batch.ceil_div(8 * 64) + 1 { bytes.prefetch(min(64 * line, bytes.size - 1)) }
    done = @decode_batches(bytes, start, end, edit output)
    if done.at == end { return done.written }
  }

  @decode_plainly(bytes, done, end, end, edit output).written
}

// The bit that the next code starts at, and how many bytes of the output are filled.
type Progress { at: Int where 0 <= it < 1 << 60, written: Size }

// Decodes one lookup after another, until it has done every code that starts before the limit.
fn Decoder.decode_plainly(
  self,
  bytes: [u8],
  done: Progress,
  limit: Int,
  end: Int,
  edit output: [u8],
) -> Progress fails DecodeError {
  require done.at <= limit <= end <= 8 * bytes.size, done.written <= output.size
  claim if succeeds { limit <= result.at <= end and result.written <= output.size }

  var at = done.at, written = done.written

  // A pass uses at most 59 bits. So more symbols follow it, and overwrite any byte that it stored
  // beyond its own.
  while limit - at >= 64 and output.size - written >= 2 * lookups_per_load {
    var window = bits.peek(bytes, at), step: Step = 0
    for _ in 0..lookups_per_load {
      prefix = window >> (64 - first_width)
      step = @first.steps[prefix]
      output.store_le16(written, @first.payloads[prefix])
      written += count_of(step)
      at += width_of(step)
      window = window <<% width_of(step)
    }

    // A link uses no bits, so the lookups after it all found the same link.
    if step == 0 {
      symbol = @symbol_at(bits.peek(bytes, at)) else fail :unknown_code
      output[written] = symbol
      written += 1
      at += @lengths[symbol]
    }
  }

  // Near the end, a load has to be padded, so each one is used for as many codes as it can be.
  var window = u64(0), loaded_to = at
  while at < limit {
    if loaded_to - at < max_length { (window, loaded_to) = (bits.peek(bytes, at), at + 57) }
    symbol = @symbol_at(window) else fail :unknown_code
    at += @lengths[symbol]
    window = window <<% @lengths[symbol]
    if at > end { fail :cut_short }
    if written == output.size { fail :output_full }
    output[written] = symbol
    written += 1
  }

  Progress { at, written }
}

// Returns the symbol whose code is at the top of the window.
inline fn Decoder.symbol_at(self, window: u64) -> u8? {
  prefix = window >> (64 - first_width)
  payload = @first.payloads[prefix]
  if @first.steps[prefix] != 0 { return low_of(payload) }

  part_width = Int(high_of(payload))
  if not (1 <= part_width <= max_second_width) { return none }
  @second[u64(low_of(payload)) + ((window <<% first_width) >> (64 - part_width))]
}
