// What a walk finds: the text that the bits spell, whatever the bits around them are.

part of walk

import ../bits { same_bits }
import ../code { is_possible, owner, owns, start_of }

// A symbol's code is at a position exactly when the symbol owns the 15 bits there.
pub proof fn code_is_owned(lengths: Lengths, bytes: [u8], at: Int, symbol: u8) {
  claim has_code(lengths, bytes, at, symbol) == owns(lengths, symbol, number_at(bytes, at, 15)) by {
    bits.number_splits(bytes, at, lengths[symbol], 15 - lengths[symbol])
  }
}

proof fn code_begins(lengths: Lengths, bytes: [u8], at: Int, symbol: u8, width: Int) {
  require has_code(lengths, bytes, at, symbol), 1 <= width <= lengths[symbol]
  claim begins(lengths, symbol, number_at(bytes, at, width), width)
}

// No other code is a part of the one that's there, or has that one as a part.
proof fn no_other_begins(lengths: Lengths, symbol: u8, other: u8) {
  require is_possible(lengths), begins(lengths, other, word_of(lengths, symbol), lengths[symbol])
  claim other == symbol

  prove owns(lengths, symbol, start_of(lengths, other))

  code.sole_owner(lengths, symbol, start_of(lengths, other))
  code.sole_owner(lengths, other, start_of(lengths, other))
}

proof fn finds_code(lengths: Lengths, bytes: [u8], at: Int, end: Int, symbol: u8, width: Int) {
  require is_possible(lengths), has_code(lengths, bytes, at, symbol), 1 <= width <= lengths[symbol]
  decreases lengths[symbol] - width
  claim if at + lengths[symbol] > end {
    next_symbol(lengths, bytes, at, end, width) fails :cut_short
  } else {
    next_symbol(lengths, bytes, at, end, width) returns found and found == symbol
  }

  word = number_at(bytes, at, width)
  code_begins(lengths, bytes, at, symbol, width)
  if range_list(0, symbol_count).find_where(each => begins(lengths, u8(each), word, width))
      is some(other) {
    if width == lengths[symbol] { no_other_begins(lengths, symbol, u8(other)) }
    if width == lengths[other] { no_other_begins(lengths, u8(other), symbol) }
  } else {
    prove not begins(lengths, u8(range_list(0, symbol_count)[symbol]), word, width)
  }

  if width < lengths[symbol] { finds_code(lengths, bytes, at, end, symbol, width + 1) }
}

// Only a code with one symbol or none has gaps, so the first bit shows that there's no code.
proof fn finds_no_code(lengths: Lengths, bytes: [u8], at: Int, end: Int) {
  require is_possible(lengths), at < end, owner(lengths, number_at(bytes, at, 15)) is none
  claim next_symbol(lengths, bytes, at, end, 1) fails :unknown_code

  bits.number_splits(bytes, at, 0, 15)
  code.no_gaps(lengths, number_at(bytes, at, 15))
  prove every symbol in 0..symbol_count {
    not begins(lengths, u8(symbol), number_at(bytes, at, 1), 1)
  } by {
    code.gaps_mean_one_bit(lengths, u8(symbol))
    code_is_owned(lengths, bytes, at, u8(symbol))
  }
}

// A walk's first step, in terms of the next 15 bits, which is how the tables see it.
pub proof fn first_step(lengths: Lengths, bytes: [u8], at: Int, end: Int, room: Int) {
  require is_possible(lengths)

  walked = walk(lengths, bytes, at, end, room)
  claim if at >= end {
    walked.error is none and walked.text.is_empty()
  } else if owner(lengths, number_at(bytes, at, 15)) is some(symbol) {
    rest = walk(lengths, bytes, at + lengths[symbol], end, room - 1)
    if at + lengths[symbol] > end {
      walked.error == :cut_short
    } else if room <= 0 {
      walked.error == :output_full
    } else {
      walked.error == rest.error and walked.text == [symbol] + rest.text
    }
  } else {
    walked.error == :unknown_code
  }

  if owner(lengths, number_at(bytes, at, 15)) is some(symbol) {
    code_is_owned(lengths, bytes, at, symbol)
    finds_code(lengths, bytes, at, end, symbol, 1)
  } else if at < end {
    finds_no_code(lengths, bytes, at, end)
  }
}

// A walk finds the text that the bits spell, and carries on from its end.
pub proof fn walks_past(
  lengths: Lengths,
  bytes: [u8],
  start: Int,
  at: Int,
  end: Int,
  room: Int,
  text: [u8],
) {
  require is_possible(lengths),
    spells(lengths, bytes, start, at, text),
    at <= end,
    text.size <= room
  decreases text.size

  whole = walk(lengths, bytes, start, end, room)
  rest = walk(lengths, bytes, at, end, room - text.size)
  claim whole.error == rest.error and whole.text == text + rest.text

  if text.last() is some(last) {
    before = at - lengths[last]
    walks_past(lengths, bytes, start, before, end, room, text[..text.size - 1])
    code_is_owned(lengths, bytes, before, last)
    code.sole_owner(lengths, last, number_at(bytes, before, 15))
    first_step(lengths, bytes, before, end, room - text.size + 1)
  }
}

pub proof fn walks_whole(
  lengths: Lengths,
  bytes: [u8],
  start: Int,
  end: Int,
  room: Int,
  text: [u8],
) {
  require is_possible(lengths), spells(lengths, bytes, start, end, text), text.size <= room
  claim walk(lengths, bytes, start, end, room).error is none
  claim walk(lengths, bytes, start, end, room).text == text

  walks_past(lengths, bytes, start, end, end, room, text)
}

// With too little room for the text that a walk finds, it stops for that reason and no other.
pub proof fn runs_out(lengths: Lengths, bytes: [u8], at: Int, end: Int, room: Int, less: Int) {
  walked = walk(lengths, bytes, at, end, room)

  require is_possible(lengths), walked.error is none, 0 <= less < walked.text.size
  decreases less

  claim less < room and walk(lengths, bytes, at, end, less).error == :output_full

  first_step(lengths, bytes, at, end, room)
  if less > 0 and owner(lengths, number_at(bytes, at, 15)) is some(symbol) {
    runs_out(lengths, bytes, at + lengths[symbol], end, room - 1, less - 1)
  }
}

// A walk that reaches the end has found the text that the bits spell.
pub proof fn finds_spelled(lengths: Lengths, bytes: [u8], at: Int, end: Int, room: Int) {
  require is_possible(lengths)
  decreases max(room, 0)

  walked = walk(lengths, bytes, at, end, room)
  claim if at <= end and walked.error is none { spells(lengths, bytes, at, end, walked.text) }

  first_step(lengths, bytes, at, end, room)
  if at < end
      and walked.error is none
      and owner(lengths, number_at(bytes, at, 15)) is some(symbol) {
    next = at + lengths[symbol]
    finds_spelled(lengths, bytes, next, end, room - 1)
    code_is_owned(lengths, bytes, at, symbol)
    spells_both(
      lengths,
      bytes,
      at,
      next,
      end,
      [symbol],
      walk(lengths, bytes, next, end, room - 1).text,
      walked.text,
    )
  }
}

pub proof fn spells_nothing(lengths: Lengths, bytes: [u8], at: Int, text: [u8]) {
  require text.is_empty()
  claim spells(lengths, bytes, at, at, text)
}

pub proof fn spells_one(lengths: Lengths, bytes: [u8], at: Int, symbol: u8) {
  require has_code(lengths, bytes, at, symbol)
  claim spells(lengths, bytes, at, at + lengths[symbol], [symbol])
}

// If the bits spell the start of a text and then the rest, they spell all of it.
pub proof fn spells_both(
  lengths: Lengths,
  bytes: [u8],
  start: Int,
  middle: Int,
  end: Int,
  first: [u8],
  second: [u8],
  both: [u8],
) {
  require spells(lengths, bytes, start, middle, first), spells(lengths, bytes, middle, end, second)
  require both == first + second
  decreases second.size
  claim spells(lengths, bytes, start, end, both)

  if second.last() is some(last) {
    spells_both(
      lengths,
      bytes,
      start,
      middle,
      end - lengths[last],
      first,
      second[..second.size - 1],
      both[..both.size - 1],
    )
  }
}

proof fn same_symbol(
  lengths: Lengths,
  a: [u8],
  at: Int,
  end: Int,
  width: Int,
  b: [u8],
  further: Int,
) {
  require same_bits(a, at, end, b, further), width >= 1
  decreases max(end - at - width + 1, 0)
  claim if next_symbol(lengths, a, at, end, width) returns symbol {
    next_symbol(lengths, b, at + further, end + further, width) returns other and other == symbol
  }

  claim if next_symbol(lengths, a, at, end, width) fails error {
    next_symbol(lengths, b, at + further, end + further, width) fails other and other == error
  }

  if at + width <= end {
    bits.same_number(a, at, width, b, further)
    same_symbol(lengths, a, at, end, width + 1, b, further)
  }
}

// A walk depends only on the bits from its start up to its end.
pub proof fn same_walk(
  lengths: Lengths,
  a: [u8],
  at: Int,
  end: Int,
  room: Int,
  b: [u8],
  further: Int,
) {
  require same_bits(a, at, end, b, further)
  decreases max(room, 0)
  claim walk(lengths, a, at, end, room) == walk(lengths, b, at + further, end + further, room)

  same_symbol(lengths, a, at, end, 1, b, further)
  if room > 0 and next_symbol(lengths, a, at, end, 1) returns symbol {
    same_walk(lengths, a, at + lengths[symbol], end, room - 1, b, further)
  }
}

pub proof fn same_spelling(
  lengths: Lengths,
  a: [u8],
  start: Int,
  end: Int,
  text: [u8],
  b: [u8],
  further: Int,
) {
  require spells(lengths, a, start, end, text), same_bits(a, start, end, b, further)
  decreases text.size
  claim spells(lengths, b, start + further, end + further, text)

  if text.last() is some(last) {
    same_spelling(lengths, a, start, end - lengths[last], text[..text.size - 1], b, further)
    bits.same_number(a, end - lengths[last], lengths[last], b, further)
  }
}

// If the bits spell a text, they spell each part of it.
pub proof fn spells_each(
  lengths: Lengths,
  bytes: [u8],
  start: Int,
  end: Int,
  first: [u8],
  second: [u8],
) {
  require spells(lengths, bytes, start, end, first + second)
  decreases second.size

  middle = end - bit_size(lengths, second)
  claim spells(lengths, bytes, start, middle, first) and spells(lengths, bytes, middle, end, second)

  if second.last() is some(last) {
    rest = second[..second.size - 1]
    spells_each(lengths, bytes, start, end - lengths[last], first, rest)
  }
}

// A text has only one spelling.
pub proof fn sole_spelling(lengths: Lengths, a: [u8], b: [u8], start: Int, end: Int, text: [u8]) {
  require spells(lengths, a, start, end, text), spells(lengths, b, start, end, text)
  decreases text.size
  claim same_bits(a, start, end, b, 0)

  if text.last() is some(last) {
    sole_spelling(lengths, a, b, start, end - lengths[last], text[..text.size - 1])
    bits.bits_of_number(a, b, end - lengths[last], lengths[last])
  }
}
