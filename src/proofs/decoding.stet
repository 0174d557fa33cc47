// Why each lookup takes the steps that a walk would, and why a lane's symbols are the caption's.

part of decoder

import ../bits { number_at, same_bits, shows }
import ../walk { has_code, spells }

// The symbol that the tables give for a window is the one that a walk finds next.
proof fn next_code(lengths: Lengths, window: u64, bytes: [u8], at: Int, shown: Int) {
  require shows(window, bytes, at, shown), max_length <= shown <= 64
  claim window >> (64 - max_length) == number_at(bytes, at, max_length)
  claim if owner(lengths, window >> (64 - max_length)) is some(symbol) {
    spells(lengths, bytes, at, at + lengths[symbol], [symbol])
  }

  bits.top_bits(window, bytes, at, shown, max_length)
  if owner(lengths, window >> (64 - max_length)) is some(symbol) {
    walk.code_is_owned(lengths, bytes, at, symbol)
  }
}

// The symbols of an entry.
spec fn text_of(step: Step, payload: u16) -> [u8] {
  claim result.size == count_of(step)

  [low_of(payload), high_of(payload)][..count_of(step)]
}

proof fn short_code(lengths: Lengths, prefix: Int, symbol: u8) {
  require short_owner(lengths, prefix) == symbol
  claim prefix >> (first_width - lengths[symbol]) == word_of(lengths, symbol) by {
    unfold start_of(lengths, symbol)
  }

  claim start_of(lengths, symbol) / 32
    == word_of(lengths, symbol) << (first_width - lengths[symbol])
}

proof fn entry_spells(decoder: Decoder, window: u64, bytes: [u8], at: Int, shown: Int) {
  require shows(window, bytes, at, shown), first_width <= shown <= 64

  step = decoder.first.steps[window >> (64 - first_width)]
  payload = decoder.first.payloads[window >> (64 - first_width)]
  claim spells(decoder.lengths, bytes, at, at + width_of(step), text_of(step, payload))

  lengths = decoder.lengths
  if step != 0 {
    bits.top_bits(window, bytes, at, shown, first_width)
    prefix_spells(lengths, bytes, at, step, payload)
  }
}

proof fn prefix_spells(lengths: Lengths, bytes: [u8], at: Int, step: Step, payload: u16) {
  require is_entry(lengths, number_at(bytes, at, first_width), step, payload)
  claim spells(lengths, bytes, at, at + width_of(step), text_of(step, payload))

  prefix = number_at(bytes, at, first_width)
  (first, second) = (low_of(payload), high_of(payload))
  short_code(lengths, prefix, first)
  bits.number_splits(bytes, at, lengths[first], first_width - lengths[first])
  walk.spells_one(lengths, bytes, at, first)
  if count_of(step) == 2 {
    middle = at + lengths[first]
    rest = number_at(bytes, middle, first_width - lengths[first])
    prove prefix - start_of(lengths, first) / 32 == rest
    short_code(lengths, rest << lengths[first], second)
    prove has_code(lengths, bytes, middle, second)
  }
}

// Whether a decoding has gone from one point to another, and added the text that those bits spell
// to the output, after what it had.
spec fn advances(lengths: Lengths, bytes: [u8], from: Int, had: [u8], to: Int, has: [u8]) -> Bool {
  opaque

  claim if result { had.size <= has.size and from <= to }

  had.size <= has.size
    and has[..had.size] == had
    and spells(lengths, bytes, from, to, has[had.size..])
}

proof fn stays(lengths: Lengths, bytes: [u8], at: Int, text: [u8]) {
  claim advances(lengths, bytes, at, text, at, text)
}

proof fn advances_twice(
  lengths: Lengths,
  bytes: [u8],
  from: Int,
  had: [u8],
  at: Int,
  has: [u8],
  to: Int,
  all: [u8],
) {
  require advances(lengths, bytes, from, had, at, has), advances(lengths, bytes, at, has, to, all)
  claim advances(lengths, bytes, from, had, to, all)
}

// The walk goes the same way, so what it finds from there on is what it finds in all.
proof fn walk_follows(
  lengths: Lengths,
  bytes: [u8],
  from: Int,
  had: [u8],
  at: Int,
  has: [u8],
  end: Int,
  room: Int,
) {
  require is_possible(lengths),
    advances(lengths, bytes, from, had, at, has),
    at <= end,
    has.size <= room

  whole = walk.walk(lengths, bytes, from, end, room - had.size)
  rest = walk.walk(lengths, bytes, at, end, room - has.size)
  claim whole.error == rest.error and had + whole.text == has + rest.text

  walk.walks_past(lengths, bytes, from, at, end, room - had.size, has[had.size..])
}

// Whether the output is as it was from an index on.
spec fn is_untouched(output: [u8], before: [u8], from: Int) -> Bool {
  output.size == before.size and every i in max(from, 0)..output.size { output[i] == before[i] }
}

// One lookup in the first table, whose payload has been stored after the text so far.
proof fn looks_up_more(
  decoder: Decoder,
  window: u64,
  bytes: [u8],
  shown: Int,
  from: Int,
  had: [u8],
  at: Int,
  has: [u8],
  output: [u8],
) {
  step = decoder.first.steps[window >> (64 - first_width)]
  payload = decoder.first.payloads[window >> (64 - first_width)]

  require shows(window, bytes, at, shown), first_width <= shown <= 64
  require advances(decoder.lengths, bytes, from, had, at, has)
  require has.size + 2 <= output.size, output[..has.size] == has
  require output[has.size] == low_of(payload), output[has.size + 1] == high_of(payload)

  claim advances(
    decoder.lengths,
    bytes,
    from,
    had,
    at + width_of(step),
    output[..has.size + count_of(step)],
  )
  claim shows(window <<% width_of(step), bytes, at + width_of(step), shown - first_width)

  entry_spells(decoder, window, bytes, at, shown)
  bits.shifted_shows(window, bytes, at, shown, width_of(step), shown - first_width)
}

// Decoding one symbol fails just as the whole walk does, or else adds to the text.
proof fn takes_step(
  lengths: Lengths,
  bytes: [u8],
  from: Int,
  had: [u8],
  at: Int,
  has: [u8],
  end: Int,
  room: Int,
) {
  require is_possible(lengths)
  require advances(lengths, bytes, from, had, at, has), at < end, has.size <= room

  error = walk.walk(lengths, bytes, from, end, room - had.size).error
  claim if owner(lengths, number_at(bytes, at, max_length)) is some(symbol) {
    advances(lengths, bytes, from, had, at + lengths[symbol], has + [symbol])
      and if at + lengths[symbol] > end {
        error == :cut_short
      } else {
        has.size < room or error == :output_full
      }
  } else {
    error == :unknown_code
  }

  if owner(lengths, number_at(bytes, at, max_length)) is some(symbol) {
    walk.code_is_owned(lengths, bytes, at, symbol)
  }

  walk_follows(lengths, bytes, from, had, at, has, end, room)
  walk.first_step(lengths, bytes, at, end, room - has.size)
}
