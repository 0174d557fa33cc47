// Decodes a canonical code with two levels of tables.
//
// The first table is indexed by the next 10 bits, and gives the one or two codes that they begin
// with. If they begin a longer code, it links to a part of the second table, which is indexed by as
// many more bits as the longest such code needs.
//
// Ten ones always find an entry that uses no bits, which is how lanes.stet stops a lane.

part lanes, proofs/tables, proofs/decoding, proofs/lanes

import ./bits
import ./code { Code }
import ./lengths { Lengths, max_length, symbol_count }
import ./walk { DecodeError }

const first_width = 10
const first_size = 1 << first_width
const max_second_width = max_length - first_width

// A part of the second table has 2^n entries if its longest code has n more bits. Canonical codes
// only get longer and leave no gaps, so the next part has at least 2^n symbols. So all the parts
// but the last come to fewer entries than there are symbols.
const second_size = symbol_count + (1 << max_second_width)

// An entry's step has how many symbols it decodes in its top two bits, and how many bits they take
// in the other six. A processor's shift uses just those six, so it needs no mask.
type Step = u8 where it == 0 or (1 <= it >> 6 <= 2 and 1 <= it & 63 <= first_width)

fn step_of(count: u8, width: u8) -> Step { (count << 6) | width }
fn count_of(step: Step) -> Int { step >> 6 }
fn width_of(step: Step) -> Int { step & 63 }

// An entry's payload has the bytes of its symbols, first lowest.
//
// If its step is 0, the payload's low byte is where its part of the second table starts, and its
// high byte is how many bits index that part, or 0 if no code begins this way. This isn't a variant
// so that the fast loops can treat every entry alike, with no branch.
type FirstTable { steps: [Step; first_size], payloads: [u16; first_size] }

fn payload_of(low: u8, high: u8) -> u16 {
  claim result == 256 * high + low

  (u16(high) << 8) | u16(low)
}

fn low_of(payload: u16) -> u8 { u8.wrap(payload) }
fn high_of(payload: u16) -> u8 { u8(payload >> 8) }

type SecondTable = [u8; second_size]

// The tables take 3,072 + 288 + 256 = 3,616 bytes, whatever the code.
pub type Decoder {
  first: FirstTable,
  second: SecondTable,
  pub readonly lengths: Lengths,

  // This is always 64 - first_width. A shift by a constant would take one more instruction.
  prefix_shift: Int where 64 - first_width <= it < 64,

  // The least window that begins with a link, or with no code.
  first_link_window: u64,

  // About how many bits the lookups for one load use.
  round_bits: Int where 1 <= it <= lookups_per_load * first_width,

  // Every length is a multiple of this. A guess that's out by anything else never falls into step.
  grain: Int where 1 <= it <= max_length,
}
  claim @prefix_shift == 64 - first_width
  claim is_possible(@lengths) and tables_are_right(@first, @second, @lengths)
  // A link is to a part of at most 32 entries.
  claim every prefix in 0..first_size {
    @first.steps[prefix] != 0 or high_of(@first.payloads[prefix]) <= max_second_width
  }

pub fn Decoder.new(code: Code) -> Decoder {
  claim never panics
  claim result.lengths == code.lengths

  var first = FirstTable { steps: [0; first_size], payloads: [0; first_size] }
  first.add_short_codes(code)
  first.add_pairs(code)
  first.add_links(code)
  var second = second_table(first, code)
  first.add_barrier(code, edit second)

  // The code suits its text, so each entry is looked up about as often as any other.
  short_entries = first.steps.partition_point(step => step != 0)
  widths = first.steps.sum(step => width_of(step))
  proof widths_add_up(first.steps, code.lengths, short_entries)
  Decoder {
    first,
    second,
    lengths: code.lengths,
    prefix_shift: 64 - first_width,
    first_link_window: u64(short_entries) << (64 - first_width),
    round_bits: if widths == 0 { 1 } else { lookups_per_load * widths / short_entries },
    grain: common_divisor(code.lengths),
  }
}

fn common_divisor(lengths: Lengths) -> Int {
  claim 1 <= result <= max_length

  var divisor = 0
  for length in lengths {
    if divisor != 1 and length > 0 { divisor = divisor.gcd(length) }
  }

  max(divisor, 1)
}

fn FirstTable.add_short_codes(edit self, code: Code) {
  proved require every prefix in 0..first_size { @steps[prefix] == 0 and @payloads[prefix] == 0 }
  claim never panics
  claim @has_entries(code.lengths) and @has_no_links()

  for symbol, length in code.lengths {
    invariant every prefix in 0..first_size {
      if short_owner(code.lengths, prefix) is some(done) and done < symbol {
        @steps[prefix] == 64 + code.lengths[done] and @payloads[prefix] == done
      } else {
        @steps[prefix] == 0 and @payloads[prefix] == 0
      }
    }

    if length == 0 or length > first_width { continue }
    proof short_block(code.lengths, u8(symbol))
    spare = first_width - length
    at = Int(code.words[symbol]) << spare
    @steps[at..at + (1 << spare)].fill(step_of(1, length))
    @payloads[at..at + (1 << spare)].fill(u16(symbol))
  }
}

// Gives an entry a second symbol if the bits after its first code hold the whole of another,
// unless they're all ones.
simd fn FirstTable.add_pairs(edit self, code: Code) {
  proved require @has_entries(code.lengths) and @has_no_links()
  claim never panics
  claim @has_entries(code.lengths) and @has_no_links()

  // Symbols of one length have the same second symbols, so only the first of them works those out.
  var models: [u8?; first_width] = [none; first_width]
  for symbol, length in code.lengths {
    invariant every n in 0..first_width {
      if models[n] is some(model) { code.lengths[model] == n }
    }

    if length == 0 or length >= first_width { continue }
    if models[length] is some(model) {
      @copy_pairs(code, model, u8(symbol))
    } else {
      models[length] = u8(symbol)
      @find_pairs(code, u8(symbol))
    }
  }
}

inline fn FirstTable.find_pairs(edit self, code: Code, symbol: u8) {
  require 1 <= code.lengths[symbol] < first_width
  proved require @has_entries(code.lengths) and @has_no_links()
  claim never panics
  claim @has_entries(code.lengths) and @has_no_links()

  length = code.lengths[symbol]
  size = 1 << (first_width - length)
  at = Int(code.words[symbol]) * size
  proof short_block(code.lengths, symbol)
  for rest in 0..size - 1 {
    invariant @has_entries(code.lengths) and @has_no_links()

    next = low_of(@payloads[rest << length])
    width = length + code.lengths[next]
    if @steps[rest << length] != 0 and width <= first_width {
      proof pair_entry(code.lengths, symbol, at + rest, next)
      @steps[at + rest] = step_of(2, width)
      @payloads[at + rest] = payload_of(symbol, next)
    }
  }
}

inline fn FirstTable.copy_pairs(edit self, code: Code, model: u8, symbol: u8) {
  require 1 <= code.lengths[symbol] < first_width
  proved require code.lengths[model] == code.lengths[symbol]
  proved require @has_entries(code.lengths) and @has_no_links()
  claim never panics
  claim @has_entries(code.lengths) and @has_no_links()

  size = 1 << (first_width - code.lengths[symbol])
  (from, to) = (Int(code.words[model]) * size, Int(code.words[symbol]) * size)
  proof short_block(code.lengths, model)
  proof short_block(code.lengths, symbol)
  @steps.copy_items(from, to, size)
  @payloads.copy_items(from, to, size)
  for edit payload in @payloads[to..to + size] { payload = (payload & 0xff00) | u16(symbol) }

  prove every prefix in to..to + size {
    @steps[prefix] != 0
      and low_of(@payloads[prefix]) == symbol
      and is_entry(code.lengths, prefix, @steps[prefix], @payloads[prefix])
  } by {
    copied = prefix - to + from
    prove short_owner(code.lengths, copied) == model
    prove @payloads[prefix] == ((old @payloads)[copied] & 0xff00) | u16(symbol)
    copied_entry(
      code.lengths,
      model,
      copied,
      symbol,
      prefix,
      (old @steps)[copied],
      (old @payloads)[copied],
    )
  }
}

fn FirstTable.add_links(edit self, code: Code) {
  proved require @has_entries(code.lengths) and @has_no_links()
  claim never panics
  claim @has_entries(code.lengths) and @has_links(code.lengths)

  proof links_arent_short(code.lengths)

  // The long codes come after all the short ones.
  var first_link = first_size
  for symbol, length in code.lengths {
    invariant every prefix in 0..first_size {
      if part_width(code.lengths, prefix) == 0 {
        @payloads[prefix] == (old @payloads)[prefix]
      } else if longest_symbol(code.lengths, prefix) < symbol {
        @payloads[prefix] == 256 * part_width(code.lengths, prefix) and prefix >= first_link
      } else {
        @payloads[prefix] <= 256 * part_width(code.lengths, prefix)
      }
    }

    if length <= first_width { continue }
    proof long_block(code.lengths, u8(symbol))
    extra = length - first_width
    prefix = Int(code.words[symbol] >> extra)
    @payloads[prefix] = max(@payloads[prefix], payload_of(0, extra))
    first_link = min(first_link, prefix)
  }

  proof links_come_last(code.lengths, first_link)
  spec widths = @payloads
  var start = 0
  for prefix in first_link..first_size {
    invariant start == part_start(code.lengths, prefix)
    invariant every other in 0..first_size {
      @payloads[other]
        == widths[other] + if other < prefix { part_start(code.lengths, other) } else { 0 }
    }

    proof part_starts_fit(code.lengths, prefix)
    width = high_of(@payloads[prefix])
    @payloads[prefix] = payload_of(u8(start), width)
    start += 1 << width
  }
}

fn second_table(first: FirstTable, code: Code) -> SecondTable {
  proved require first.has_entries(code.lengths) and first.has_links(code.lengths)
  claim never panics
  claim has_long_codes(result, code.lengths, symbol_count)

  var second = [u8(0); second_size]
  for symbol, length in code.lengths {
    invariant has_long_codes(second, code.lengths, symbol)

    if length <= first_width { continue }
    word = Int(code.words[symbol])
    extra = length - first_width
    proof long_block(code.lengths, u8(symbol))
    proof part_starts_fit(code.lengths, word >> extra)
    link = first.payloads[word >> extra]
    prove high_of(link) == part_width(code.lengths, word >> extra)
      and low_of(link) == part_start(code.lengths, word >> extra)
    spare = high_of(link) - extra
    at = Int(low_of(link)) + ((word % (1 << extra)) << spare)
    spec before = second
    second[at..at + (1 << spare)].fill(u8(symbol))
    proof adds_long_code(code.lengths, u8(symbol), before, second)
  }

  second
}

// If the code of all ones is short, there are no others in the second table, and it goes there.
fn FirstTable.add_barrier(edit self, code: Code, edit second: SecondTable) {
  proved require @has_entries(code.lengths) and @has_links(code.lengths)
  proved require has_long_codes(second, code.lengths, symbol_count)
  claim never panics
  claim tables_are_right(self, second, code.lengths)
  claim every prefix in 0..first_size {
    (@steps[prefix] != 0)
      == (prefix < first_size - 1 and short_owner(code.lengths, prefix) is not none)
  }

  claim every prefix in 0..first_size {
    @steps[prefix] != 0 or high_of(@payloads[prefix]) <= max_second_width
  } by {
    part_starts_fit(code.lengths, prefix)
  }

  last = first_size - 1
  if @steps[last] != 0 {
    second[..2].fill(low_of(@payloads[last]))
    @steps[last] = 0
    @payloads[last] = payload_of(0, 1)
  }

  prove every pattern in 0..1 << max_length {
    looked_up(self, second, pattern) == owner(code.lengths, pattern)
  } by {
    finds_owner(old self, old second, code.lengths, pattern)
    prefixes_in_order(code.lengths, pattern / 32, last)
  }
}

// One load gives 57 bits, which is enough for five lookups in the first table.
const lookups_per_load = 5

// Decodes the bits from start up to end, and returns how many bytes of the output they filled. The
// rest of the output is left alone, unless the call fails.
pub fn Decoder.decode(self, bytes: [u8], start: Int, end: Int, edit output: [u8]) -> Size
    fails DecodeError {
  require 0 <= start <= end <= 8 * bytes.size
  claim never panics
  claim terminates
  claim if succeeds { result <= output.size }

  // It finds the text that a walk does, or fails for the same reason.
  spec walked = walk.walk(@lengths, bytes, start, end, (old output).size)
  claim if fails error { walked.error == error }
  claim if succeeds { walked.error is none and output[..result] == walked.text }
  claim if succeeds { output[result..] == (old output)[result..] }

  var done = Progress { at: start, written: 0 }
  if end - start >= min_batch {
    // A caption is seldom in the cache, so all of its first batch is asked for at once.
    for line in 0..max_batch.ceil_div(8 * 64) + 1 { bytes.prefetch(min(64 * line, bytes.size - 1)) }
    done = @decode_batches(bytes, start, end, edit output)
    proof walk_follows(
      @lengths,
      bytes,
      start,
      [],
      done.at,
      output[..done.written],
      end,
      output.size,
    )
    if done.at == end { return done.written }
  }

  spec had = output[..done.written]
  size = @decode_without_lanes(bytes, done, end, end, edit output).written
  proof walk_follows(@lengths, bytes, done.at, had, end, output[..size], end, output.size)
  size
}

// The bit that the next code starts at, and how many bytes of the output are filled.
type Progress { at: Int where 0 <= it < 1 << 60, written: Size }

// Decodes one lookup after another, until it has done every code that starts before the limit.
fn Decoder.decode_without_lanes(
  self,
  bytes: [u8],
  done: Progress,
  limit: Int,
  end: Int,
  edit output: [u8],
) -> Progress fails DecodeError {
  require done.at <= limit <= end <= 8 * bytes.size, done.written <= output.size
  spec had = (old output)[..done.written]
  claim never panics
  claim if succeeds { limit <= result.at <= end and result.written <= output.size }
  claim if succeeds {
    advances(@lengths, bytes, done.at, had, result.at, output[..result.written])
      and is_untouched(output, old output, result.written)
  }

  claim if fails error {
    walk.walk(@lengths, bytes, done.at, end, output.size - done.written).error == error
  }

  var at = done.at, written = done.written

  // A pass uses at most 55 bits. So more symbols follow it, and overwrite any byte that it stored
  // beyond its own.
  while limit - at >= 64 and output.size - written >= 2 * lookups_per_load {
    invariant advances(@lengths, bytes, done.at, had, at, output[..written])

    // One byte after the symbols may have been stored to, but only if another is still to come.
    invariant is_untouched(output, old output, written + Int(at < limit))
    decreases output.size - written

    spec (pass_at, pass_written) = (at, written)
    var window = bits.peek(bytes, at), step: Step = 0
    for lookup in 0..lookups_per_load {
      invariant pass_at
        <= at
        <= pass_at + first_width * (if step == 0 { max(lookup - 1, 0) } else { lookup })

      // A pass that doesn't stop at a link has written something, and so the outer loop ends.
      invariant step == 0 or written > pass_written
      invariant pass_written
        <= written
        <= pass_written + 2 * (if step == 0 { max(lookup - 1, 0) } else { lookup })
      invariant is_untouched(output, old output, written + if step == 0 { 2 } else { 1 })

      prefix = window >> (64 - first_width)
      step = @first.steps[prefix]
      spec has = output[..written]
      output.store_le16(written, @first.payloads[prefix])
      proof looks_up_more(
        self,
        window,
        bytes,
        57 - first_width * lookup,
        done.at,
        had,
        at,
        has,
        output,
      )
      written += count_of(step)
      at += width_of(step)
      window = window <<% width_of(step)
    }

    // A link uses no bits, so the lookups after it all found the same link. Its code is well inside
    // the bits, so this fast loop does without a cursor and its checks.
    if step == 0 {
      proof takes_step(@lengths, bytes, done.at, had, at, output[..written], end, output.size)
      symbol = @symbol_at(bits.peek(bytes, at)) else fail :unknown_code
      output[written] = symbol
      written += 1
      at += @lengths[symbol]
    }
  }

  // A whole pass could now overshoot the bits or the output, so each code is checked.
  var cursor = Cursor(at)
  while cursor.at < limit {
    // The cursor's window has the bits that come next.
    invariant cursor.is_over(bytes) and 0 <= cursor.at <= end

    // The symbols written so far are those that the bits so far spell.
    invariant advances(@lengths, bytes, done.at, had, cursor.at, output[..written])
    invariant is_untouched(output, old output, written + Int(cursor.at < limit))
    decreases output.size - written

    proof takes_step(@lengths, bytes, done.at, had, cursor.at, output[..written], end, output.size)
    symbol = @next_symbol(bytes, edit cursor, end)
    if written == output.size { fail :output_full }
    output[written] = symbol
    written += 1
  }

  Progress { at: cursor.at, written }
}

// Returns how many bytes the bits from start up to end spell, which may be up to `max_size`. It
// fails just as a decoding with that much room would, but has no output to spoil.
pub fn Decoder.measure(self, bytes: [u8], start: Int, end: Int, max_size: Size) -> Size
    fails DecodeError {
  require 0 <= start <= end <= 8 * bytes.size
  claim never panics
  claim terminates

  spec walked = walk.walk(@lengths, bytes, start, end, max_size)
  claim if fails error { walked.error == error }
  claim if succeeds { walked.error is none and result == walked.text.size }

  var cursor = Cursor(start), size = 0
  spec var text: [u8] = []
  while cursor.at < end {
    // The cursor's window has the bits that come next.
    invariant cursor.is_over(bytes) and 0 <= cursor.at <= end

    // The text is what the bits so far spell.
    invariant advances(@lengths, bytes, start, [], cursor.at, text)

    // Only its size is kept.
    invariant size == text.size and size <= max_size
    decreases max_size - size

    proof takes_step(@lengths, bytes, start, [], cursor.at, text, end, max_size)
    symbol = @next_symbol(bytes, edit cursor, end)
    if size == max_size { fail :output_full }
    size += 1
    spec text = text + [symbol]
  }

  proof walk_follows(@lengths, bytes, start, [], end, text, end, max_size)
  size
}

// Decodes the bits from start up to end, which may spell up to `max_size` bytes, but only keeps the
// bytes that fit in the output. Returns how many it kept, and the first that it didn't. The rest of
// the output is left alone, and all of it is if the call fails.
pub fn Decoder.decode_start(
  self,
  bytes: [u8],
  start: Int,
  end: Int,
  max_size: Size,
  edit output: [u8],
) -> (Size, u8?) fails DecodeError {
  require 0 <= start <= end <= 8 * bytes.size
  claim never panics
  claim terminates

  // It keeps the start of the text that a walk finds, or fails for the same reason.
  spec walked = walk.walk(@lengths, bytes, start, end, max_size)
  claim if fails error { walked.error == error and output == old output }
  claim if succeeds {
    walked.error is none and result.0 == min(walked.text.size, output.size)
  }

  claim if succeeds { output == walked.text[..result.0] + (old output)[result.0..] }
  claim if succeeds { result.1 == walked.text.get(output.size) }

  // Nothing is written until all of the bits are known to be sound.
  size = @measure(bytes, start, end, max_size)

  var cursor = Cursor(start)
  for kept in 0..size {
    // The bits from here on spell the rest of the text, and the output has the part before it.
    spec rest = walk.walk(@lengths, bytes, cursor.at, end, max_size - kept)

    // The cursor's window has the bits that come next.
    invariant cursor.is_over(bytes) and 0 <= cursor.at <= end

    // Measuring found no fault, so no step from here can fail.
    invariant rest.error is none and rest.text == walked.text[kept..]
    invariant kept <= output.size and output == walked.text[..kept] + (old output)[kept..]

    proof walk.first_step(@lengths, bytes, cursor.at, end, max_size - kept)
    symbol = @next_symbol(bytes, edit cursor, end)
    if kept == output.size { return (kept, symbol) }
    output[kept] = symbol
  }

  (size, none)
}

// A place in the bits, for going through them one code at a time. The window has the bits from
// there up to `loaded_to`, so that one load serves as many codes as it can.
type Cursor { at: Int, window: u64, loaded_to: Int }

fn Cursor.new(at: Int) -> Cursor { Cursor { at, window: 0, loaded_to: at } }

spec fn Cursor.is_over(self, bytes: [u8]) -> Bool {
  @at == @loaded_to or (@loaded_to - @at <= 57 and shows(@window, bytes, @at, @loaded_to - @at))
}

// Moves past one code, which has to stop by the end, and returns its symbol.
inline fn Decoder.next_symbol(self, bytes: [u8], edit cursor: Cursor, end: Int) -> u8
    fails DecodeError {
  proved require cursor.is_over(bytes), 0 <= cursor.at < end <= 8 * bytes.size
  claim never panics

  spec found = owner(@lengths, number_at(bytes, old cursor.at, max_length))
  claim if found is some(symbol) {
    if old cursor.at + @lengths[symbol] <= end {
      succeeds and result == symbol and cursor.at == old cursor.at + @lengths[symbol]
    } else {
      fails :cut_short
    }
  } else {
    fails :unknown_code
  }

  claim if succeeds { cursor.is_over(bytes) }

  if cursor.loaded_to - cursor.at < max_length {
    cursor.window = bits.peek(bytes, cursor.at)
    cursor.loaded_to = cursor.at + 57
  }

  spec shown = cursor.loaded_to - cursor.at
  proof next_code(@lengths, cursor.window, bytes, cursor.at, shown)
  symbol = @symbol_at(cursor.window) else fail :unknown_code
  length = @lengths[symbol]
  proof bits.shifted_shows(cursor.window, bytes, cursor.at, shown, length, shown - length)
  cursor.at += length
  cursor.window = cursor.window <<% length
  if cursor.at > end { fail :cut_short }
  symbol
}

// Returns the symbol whose code is at the top of the window.
inline fn Decoder.symbol_at(self, window: u64) -> u8? {
  claim result == owner(@lengths, window >> (64 - max_length))

  prefix = window >> (64 - first_width)
  payload = @first.payloads[prefix]
  if @first.steps[prefix] != 0 { return low_of(payload) }

  part_width = Int(high_of(payload))
  if part_width == 0 { return none }
  @second[u64(low_of(payload)) + ((window <<% first_width) >> (64 - part_width))]
}
