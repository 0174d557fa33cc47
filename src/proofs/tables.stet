// What each entry of the decoder's tables has to hold, and why the parts of the second table fit.
//
// A pattern is 15 bits, and its prefix is the first 10, so each prefix has 32 patterns.

part of decoder

import ../code { end_of, is_possible, owner, owns, patterns_taken, start_of, word_of }

// The symbol whose code a prefix begins with, if all of the code is in the prefix.
spec fn short_owner(lengths: Lengths, prefix: Int) -> u8? {
  opaque

  claim if result is some(symbol) { 1 <= lengths[symbol] <= first_width }

  symbol = try owner(lengths, 32 * prefix)
  if lengths[symbol] <= first_width { symbol } else { none }
}

// How many more bits the longest code with this prefix has, or 0 if there's no long one.
spec fn part_width(lengths: Lengths, prefix: Int) -> Int {
  opaque

  claim 0 <= result <= max_second_width

  symbol = owner(lengths, 32 * prefix + 31) else return 0
  max(Int(lengths[symbol]) - first_width, 0)
}

spec fn part_size(lengths: Lengths, prefix: Int) -> Int {
  if part_width(lengths, prefix) == 0 { 0 } else { 1 << part_width(lengths, prefix) }
}

spec fn part_start(lengths: Lengths, prefix: Int) -> Int {
  opaque

  claim result >= 0

  if prefix <= 0 {
    0
  } else {
    part_start(lengths, prefix - 1) + part_size(lengths, prefix - 1)
  }
}

// Where the second table has the symbol for a pattern that begins with a long code.
spec fn slot_of(lengths: Lengths, pattern: Int) -> Int {
  opaque
  part_start(lengths, pattern / 32) + ((pattern % 32) >> (5 - part_width(lengths, pattern / 32)))
}

// Whether an entry gives the code that its prefix begins with, or that and the one after it.
spec fn is_entry(lengths: Lengths, prefix: Int, step: Step, payload: u16) -> Bool {
  opaque
  first = low_of(payload)
  second = high_of(payload)
  short_owner(lengths, prefix) == first
    and if count_of(step) == 1 {
      width_of(step) == lengths[first]
    } else {
      count_of(step) == 2
        and width_of(step) == lengths[first] + lengths[second]
        and short_owner(lengths, (prefix - start_of(lengths, first) / 32) << lengths[first])
          == second
    }
}

// Each prefix that begins with a short code has an entry for it, and the rest have a step of 0.
spec fn FirstTable.has_entries(self, lengths: Lengths) -> Bool {
  every prefix in 0..first_size {
    if short_owner(lengths, prefix) is none {
      @steps[prefix] == 0
    } else {
      @steps[prefix] != 0
        and low_of(@payloads[prefix]) == short_owner(lengths, prefix)
        and is_entry(lengths, prefix, @steps[prefix], @payloads[prefix])
    }
  }
}

spec fn FirstTable.has_no_links(self) -> Bool {
  every prefix in 0..first_size { @steps[prefix] != 0 or @payloads[prefix] == 0 }
}

spec fn FirstTable.has_links(self, lengths: Lengths) -> Bool {
  every prefix in 0..first_size {
    @steps[prefix] != 0
      or @payloads[prefix] == 256 * part_width(lengths, prefix) + part_start(lengths, prefix)
  }
}

// Whether the second table has each long code of the symbols below a limit.
spec fn has_long_codes(second: SecondTable, lengths: Lengths, limit: Int) -> Bool {
  every pattern in 0..1 << max_length {
    if owner(lengths, pattern) is some(symbol)
        and symbol < limit
        and lengths[symbol] > first_width {
      second.get(slot_of(lengths, pattern)) == symbol
    }
  }
}

// The symbol that the tables give for a pattern.
spec fn looked_up(first: FirstTable, second: SecondTable, pattern: Int) -> u8? {
  require 0 <= pattern < 1 << max_length

  payload = first.payloads[pattern / 32]
  if first.steps[pattern / 32] != 0 { return low_of(payload) }
  if not (1 <= high_of(payload) <= max_second_width) { return none }
  second[Int(low_of(payload)) + ((pattern % 32) >> (5 - high_of(payload)))]
}

spec fn tables_are_right(first: FirstTable, second: SecondTable, lengths: Lengths) -> Bool {
  opaque
  (every pattern in 0..1 << max_length {
    looked_up(first, second, pattern) == owner(lengths, pattern)
  })
    and every prefix in 0..first_size {
      first.steps[prefix] == 0
        or is_entry(lengths, prefix, first.steps[prefix], first.payloads[prefix])
    }
}

// A short code has a block of whole prefixes to itself.
proof fn short_block(lengths: Lengths, symbol: u8) {
  require is_possible(lengths), 1 <= lengths[symbol] <= first_width

  size = 1 << (first_width - lengths[symbol])
  at = word_of(lengths, symbol) * size
  claim start_of(lengths, symbol) == 32 * at and end_of(lengths, symbol) == 32 * (at + size)
  claim 0 <= at <= first_size - size
  claim every prefix in 0..first_size {
    (short_owner(lengths, prefix) == symbol) == (at <= prefix < at + size)
  }

  code.word_fits(lengths, symbol)

  prove every prefix in 0..first_size {
    (short_owner(lengths, prefix) == symbol) == (at <= prefix < at + size)
  } by {
    if at <= prefix < at + size { code.sole_owner(lengths, symbol, 32 * prefix) }
  }
}

// A long code has some of one prefix's patterns.
proof fn long_block(lengths: Lengths, symbol: u8) {
  require is_possible(lengths), lengths[symbol] > first_width

  extra = lengths[symbol] - first_width
  prefix = word_of(lengths, symbol) >> extra
  claim 0 <= prefix < first_size and short_owner(lengths, prefix) is none
  claim 32 * prefix <= start_of(lengths, symbol) and end_of(lengths, symbol) <= 32 * prefix + 32
  claim extra <= part_width(lengths, prefix)

  code.word_fits(lengths, symbol)

  code.sole_owner(lengths, symbol, start_of(lengths, symbol))
  code.longer_after(lengths, start_of(lengths, symbol), 32 * prefix + 31)
  if short_owner(lengths, prefix) is some(other) {
    short_block(lengths, other)
    code.sole_owner(lengths, other, start_of(lengths, symbol))
  }
}

// A pattern's prefix has a short code, a link or neither, as the pattern's own code is.
proof fn kind_of_prefix(lengths: Lengths, pattern: Int) {
  require is_possible(lengths), 0 <= pattern < 1 << max_length

  prefix = pattern / 32
  claim if owner(lengths, pattern) is some(symbol) and lengths[symbol] > first_width {
    short_owner(lengths, prefix) is none and part_width(lengths, prefix) > 0
  } else {
    short_owner(lengths, prefix) == owner(lengths, pattern) and part_width(lengths, prefix) == 0
  }

  if short_owner(lengths, prefix) is some(symbol) {
    short_block(lengths, symbol)
    code.sole_owner(lengths, symbol, 32 * prefix + 31)
  }

  if owner(lengths, pattern) is some(symbol) {
    if lengths[symbol] > first_width {
      long_block(lengths, symbol)
    } else {
      short_block(lengths, symbol)
    }
  } else if owner(lengths, 32 * prefix + 31) is some(last) {
    code.no_gaps(lengths, pattern)
  }
}

// The short codes come first, and then parts that only get wider.
proof fn prefixes_in_order(lengths: Lengths, earlier: Int, later: Int) {
  require is_possible(lengths), 0 <= earlier <= later < first_size
  claim part_width(lengths, earlier) <= part_width(lengths, later)
  claim short_owner(lengths, later) is none or short_owner(lengths, earlier) is not none
  claim short_owner(lengths, later) is none or part_width(lengths, earlier) == 0

  code.longer_after(lengths, 32 * earlier + 31, 32 * later + 31)
  kind_of_prefix(lengths, 32 * earlier)
}

proof fn parts_in_order(lengths: Lengths, earlier: Int, later: Int) {
  require 0 <= earlier < later
  decreases later
  claim part_start(lengths, earlier) + part_size(lengths, earlier) <= part_start(lengths, later)

  if earlier < later - 1 { parts_in_order(lengths, earlier, later - 1) }
}

proof fn no_parts_yet(lengths: Lengths, prefix: Int) {
  require is_possible(lengths), 0 <= prefix <= first_size
  require prefix == 0 or part_width(lengths, prefix - 1) == 0
  decreases prefix
  claim part_start(lengths, prefix) == 0

  if prefix > 1 { prefixes_in_order(lengths, prefix - 2, prefix - 1) }
  if prefix > 0 { no_parts_yet(lengths, prefix - 1) }
}

// How many codes start below a pattern.
spec fn codes_below(lengths: Lengths, pattern: Int) -> Int {
  opaque

  claim 0 <= result <= symbol_count

  range_list(0, symbol_count).count(symbol => starts_below(lengths, u8.wrap(symbol), pattern))
}

spec fn starts_below(lengths: Lengths, symbol: u8, pattern: Int) -> Bool {
  lengths[symbol] > 0 and start_of(lengths, symbol) < pattern
}

proof fn one_more_code(lengths: Lengths, symbol: u8, low: Int, high: Int) {
  require lengths[symbol] > 0, low <= start_of(lengths, symbol) < high
  claim codes_below(lengths, low) < codes_below(lengths, high)

  all = range_list(0, symbol_count)
  count_differs_at(
    all,
    symbol,
    s => starts_below(lengths, u8.wrap(s), low),
    s => s == symbol or starts_below(lengths, u8.wrap(s), low),
  )
  prove all.count(s => s == symbol or starts_below(lengths, u8.wrap(s), low))
    <= all.count(s => starts_below(lengths, u8.wrap(s), high))
}

// After a part of 2^n entries, the next prefix has a new code for each of them.
proof fn next_part_has_codes(lengths: Lengths, prefix: Int, entries: Int) {
  require is_possible(lengths), 0 <= prefix < first_size - 1, part_width(lengths, prefix) > 0
  require 0 <= entries <= part_size(lengths, prefix)
  decreases entries
  claim codes_below(lengths, 32 * (prefix + 1)) + entries
    <= codes_below(lengths, 32 * (prefix + 1) + entries * (32 >> part_width(lengths, prefix)))

  if entries > 0 {
    next_part_has_codes(lengths, prefix, entries - 1)
    stride = 32 >> part_width(lengths, prefix)
    pattern = 32 * (prefix + 1) + (entries - 1) * stride
    code.longer_after(lengths, 32 * prefix + 31, pattern)
    prove owner(lengths, pattern) is some(symbol)
      and lengths[symbol] >= first_width + part_width(lengths, prefix)

    if owner(lengths, pattern) is some(symbol) {
      prove start_of(lengths, symbol) == pattern by {
        cases lengths[symbol], part_width(lengths, prefix)
      }

      one_more_code(lengths, symbol, pattern, pattern + stride)
    }
  }
}

// So each part starts at a number that fits in a byte.
proof fn part_starts_fit(lengths: Lengths, prefix: Int) {
  require is_possible(lengths), 0 <= prefix < first_size
  decreases prefix
  claim part_start(lengths, prefix) < max(codes_below(lengths, 32 * (prefix + 1)), 1)

  if prefix == 0 or part_width(lengths, prefix - 1) == 0 {
    no_parts_yet(lengths, prefix)
  } else {
    part_starts_fit(lengths, prefix - 1)
    next_part_has_codes(lengths, prefix - 1, part_size(lengths, prefix - 1))

    if owner(lengths, 32 * prefix - 1) is some(symbol) {
      one_more_code(lengths, symbol, start_of(lengths, symbol), 32 * prefix)
    }
  }
}

// Where a long code's entries start in the second table.
spec fn first_slot(lengths: Lengths, symbol: u8) -> Int {
  require lengths[symbol] > first_width

  extra = lengths[symbol] - first_width
  prefix = word_of(lengths, symbol) >> extra
  part_start(lengths, prefix)
    + ((word_of(lengths, symbol) % (1 << extra)) << max(part_width(lengths, prefix) - extra, 0))
}

spec fn slot_count(lengths: Lengths, symbol: u8) -> Int {
  require lengths[symbol] > first_width

  extra = lengths[symbol] - first_width
  1 << max(part_width(lengths, word_of(lengths, symbol) >> extra) - extra, 0)
}

// Those entries are the ones for its own patterns, and for no other code's.
proof fn own_slots(lengths: Lengths, symbol: u8, pattern: Int) {
  require is_possible(lengths), lengths[symbol] > first_width, 0 <= pattern < 1 << max_length
  require part_width(lengths, pattern / 32) > 0

  at = first_slot(lengths, symbol)
  claim (at <= slot_of(lengths, pattern) < at + slot_count(lengths, symbol))
    == owns(lengths, symbol, pattern)

  prefix = word_of(lengths, symbol) >> (lengths[symbol] - first_width)
  code.word_fits(lengths, symbol)
  long_block(lengths, symbol)
  if prefix != pattern / 32 {
    parts_in_order(lengths, min(prefix, pattern / 32), max(prefix, pattern / 32))
  }
}

proof fn adds_long_code(lengths: Lengths, symbol: u8, before: SecondTable, after: SecondTable) {
  require is_possible(lengths),
    lengths[symbol] > first_width,
    has_long_codes(before, lengths, symbol)

  at = first_slot(lengths, symbol)

  require 0 <= at <= second_size - slot_count(lengths, symbol)
  require every slot in 0..second_size {
    after[slot] == if at <= slot < at + slot_count(lengths, symbol) { symbol } else { before[slot] }
  }

  claim every pattern in 0..1 << max_length {
    if owner(lengths, pattern) is some(other) and other <= symbol and lengths[other] > first_width {
      after.get(slot_of(lengths, pattern)) == other
    }
  } by {
    kind_of_prefix(lengths, pattern)
    own_slots(lengths, symbol, pattern)
    if owns(lengths, symbol, pattern) { code.sole_owner(lengths, symbol, pattern) }
  }
}

proof fn pair_entry(lengths: Lengths, first: u8, prefix: Int, second: u8) {
  require short_owner(lengths, prefix) == first, lengths[first] + lengths[second] <= first_width
  require short_owner(lengths, (prefix - start_of(lengths, first) / 32) << lengths[first]) == second
  claim is_entry(
    lengths,
    prefix,
    step_of(2, lengths[first] + lengths[second]),
    payload_of(first, second),
  )
}

// An entry suits the same place in the block of another symbol of the same length.
proof fn copied_entry(
  lengths: Lengths,
  model: u8,
  from: Int,
  symbol: u8,
  to: Int,
  step: Step,
  payload: u16,
) {
  require is_entry(lengths, from, step, payload), short_owner(lengths, from) == model
  require short_owner(lengths, to) == symbol, lengths[symbol] == lengths[model]
  require to - start_of(lengths, symbol) / 32 == from - start_of(lengths, model) / 32

  changed = (payload & 0xff00) | u16(symbol)
  claim low_of(changed) == symbol and is_entry(lengths, to, step, changed)
}

// The symbol whose code sets the width of a prefix's part.
spec fn longest_symbol(lengths: Lengths, prefix: Int) -> u8 {
  opaque
  owner(lengths, 32 * prefix + 31) else 0
}

proof fn links_arent_short(lengths: Lengths) {
  require is_possible(lengths)
  claim every prefix in 0..first_size {
    part_width(lengths, prefix) == 0 or short_owner(lengths, prefix) is none
  } by {
    prefixes_in_order(lengths, prefix, prefix)
  }
}

proof fn links_come_last(lengths: Lengths, first_link: Int) {
  require is_possible(lengths), 0 <= first_link <= first_size
  require first_link == first_size or part_width(lengths, first_link) > 0
  require first_link == 0 or part_width(lengths, first_link - 1) == 0
  claim part_start(lengths, first_link) == 0 by { no_parts_yet(lengths, first_link) }
  claim every prefix in 0..first_link { part_start(lengths, prefix) == 0 }

  claim every prefix in first_link..first_size { part_width(lengths, prefix) > 0 } by {
    prefixes_in_order(lengths, first_link, prefix)
  }
}

proof fn finds_owner(first: FirstTable, second: SecondTable, lengths: Lengths, pattern: Int) {
  require is_possible(lengths), first.has_entries(lengths), first.has_links(lengths)
  require has_long_codes(second, lengths, symbol_count), 0 <= pattern < 1 << max_length
  claim looked_up(first, second, pattern) == owner(lengths, pattern)

  prefix = pattern / 32
  kind_of_prefix(lengths, pattern)
  part_starts_fit(lengths, prefix)
}

// The entries that use any bits come first, and each uses from 1 to 10.
proof fn widths_add_up(steps: [Step; first_size], lengths: Lengths, short_entries: Int) {
  require is_possible(lengths), 0 <= short_entries <= first_size
  require every prefix in 0..first_size {
    (steps[prefix] != 0) == (prefix < first_size - 1 and short_owner(lengths, prefix) is not none)
  }

  require short_entries == 0 or steps[short_entries - 1] != 0
  require short_entries == first_size or steps[short_entries] == 0
  claim short_entries <= steps.sum(step => width_of(step)) <= first_width * short_entries

  prove every prefix in 0..first_size { (steps[prefix] != 0) == (prefix < short_entries) } by {
    if prefix < short_entries {
      prefixes_in_order(lengths, prefix, short_entries - 1)
    } else {
      prefixes_in_order(lengths, short_entries, prefix)
    }
  }

  sum_bounds(steps[..short_entries], step => width_of(step), 1, first_width)
}
