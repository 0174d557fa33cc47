// Why the parts join up to one coded text and one index, and why those read back.

part of captions

import ../bits { bit, same_bits }
import ../counting { are_counts_of, occurrences, text_of }
import ../encoder { has_codes, is_encoding }
import ../walk { bit_size, spells }

spec fn joined(parts: [[[u8]]]) -> [[u8]] { parts.flat_map(part => part) }

// The text of the parts before one.
spec fn text_before(parts: [[[u8]]], k: Int) -> [u8] {
  opaque
  text_of(joined(parts[..k.clamp(0, parts.size)]))
}

proof fn next_part(parts: [[[u8]]], k: Int) {
  require 0 <= k < parts.size
  claim joined(parts[..k + 1]) == joined(parts[..k]) + parts[k]
  claim text_before(parts, k + 1) == text_before(parts, k) + text_of(parts[k])
  claim text_of(joined(parts)) == text_before(parts, k + 1) + text_of(joined(parts[k + 1..]))
}

proof fn no_parts_or_all(parts: [[[u8]]]) {
  claim text_before(parts, 0) == [] and text_before(parts, parts.size) == text_of(joined(parts))
}

proof fn parts_are_small(parts: [[[u8]]]) {
  claim every k in 0..parts.size { text_of(parts[k]).size <= text_of(joined(parts)).size }
}

// Whether the parts' indexes can be joined.
spec fn are_parts(parts: [[[u8]]]) -> Bool {
  parts.size > 0 and every k in 0..parts.size - 1 { parts[k].size % index.piece_step == 0 }
}

spec fn weighed(text: [u8], weights: Lengths) -> Int {
  range_list(0, symbol_count).sum(byte => occurrences(text, byte) * Int(weights[byte]))
}

proof fn weighs_each_byte(text: [u8], weights: Lengths) {
  decreases text.size
  claim weighed(text, weights) == bit_size(weights, text)

  if text.last() is some(last) {
    rest = text[..text.size - 1]
    weighs_each_byte(rest, weights)

    sum_differs_at(
      range_list(0, symbol_count),
      last,
      byte => occurrences(text, byte) * Int(weights[byte]),
      byte => occurrences(rest, byte) * Int(weights[byte]),
    )
  }
}

// A text's counts say how many bits it takes.
proof fn counts_give_size(counts: Counts, text: [u8], code_lengths: Lengths) {
  require are_counts_of(counts, text)
  claim lengths.bits_taken(counts, code_lengths) == bit_size(code_lengths, text)

  weighs_each_byte(text, code_lengths)
}

proof fn counts_add_up(counts: Counts, text: [u8]) {
  require are_counts_of(counts, text)
  claim counts.sum() == text.size and every count in counts { count >= 0 }

  ones: Lengths = [1; symbol_count]
  counts_give_size(counts, text, ones)
}

proof fn covers_text(counts: Counts, text: [u8], code_lengths: Lengths) {
  require are_counts_of(counts, text)
  claim has_codes(code_lengths, text)
    == every byte in 0..symbol_count { counts[byte] == 0 or code_lengths[byte] > 0 }
}

spec fn are_starts(starts: [Position], parts: [[[u8]]], code_lengths: Lengths) -> Bool {
  starts.size == parts.size + 1
    and every k in 0..=parts.size { starts[k] == bit_size(code_lengths, text_before(parts, k)) }
}

proof fn part_fits(starts: [Position], parts: [[[u8]]], code_lengths: Lengths, k: Int) {
  require are_starts(starts, parts, code_lengths), 0 <= k < parts.size
  claim starts[k + 1] == starts[k] + bit_size(code_lengths, text_of(parts[k]))
  claim starts[k + 1] <= starts[parts.size]
  claim if has_codes(code_lengths, text_of(joined(parts))) {
    has_codes(code_lengths, text_of(parts[k]))
  }

  next_part(parts, k)
}

// Whether the positions are the bits at which the first captions start.
spec fn are_boundaries(
  positions: [Position],
  start: Int,
  captions: [[u8]],
  code_lengths: Lengths,
) -> Bool {
  positions.size <= captions.size + 1 and every n in 0..positions.size {
    positions[n] == start + bit_size(code_lengths, text_of(captions[..n]))
  }
}

proof fn more_captions_take_more(captions: [[u8]], code_lengths: Lengths, fewer: Int, more: Int) {
  require 0 <= fewer <= more <= captions.size
  claim bit_size(code_lengths, text_of(captions[..fewer]))
    <= bit_size(code_lengths, text_of(captions[..more]))
}

proof fn boundaries_rise(
  positions: [Position],
  start: Int,
  captions: [[u8]],
  code_lengths: Lengths,
) {
  require are_boundaries(positions, start, captions, code_lengths)
  claim every j in 0..positions.size {
    positions[j] <= start + bit_size(code_lengths, text_of(captions))
  } by {
    more_captions_take_more(captions, code_lengths, j, captions.size)
  }

  claim every j in 0..positions.size {
    every i in 0..j { positions[i] <= positions[j] }
  }
}

proof fn boundaries_join(
  a: [Position],
  first: [[u8]],
  b: [Position],
  second: [[u8]],
  code_lengths: Lengths,
) {
  require are_boundaries(a, 0, first, code_lengths), a.size == first.size
  require are_boundaries(b, bit_size(code_lengths, text_of(first)), second, code_lengths)
  claim every n in 0..a.size + b.size {
    (a + b)[n] == bit_size(code_lengths, text_of((first + second)[..n]))
  }
}

// Whether this is part k's piece of the index.
spec fn is_piece(
  piece: index.Piece,
  k: Int,
  parts: [[[u8]]],
  starts: [Position],
  code_lengths: Lengths,
) -> Bool {
  opaque
  0 <= k < parts.size
    and starts.size == parts.size + 1
    and piece.greatest == starts[parts.size]
    and piece.positions.size == parts[k].size + Int(k == parts.size - 1)
    and are_boundaries(piece.positions, starts[k], parts[k], code_lengths)
}

proof fn pieces_join(
  pieces: [index.Piece],
  parts: [[[u8]]],
  starts: [Position],
  code_lengths: Lengths,
  count: Int,
) {
  require are_starts(starts, parts, code_lengths),
    are_parts(parts),
    pieces.size == parts.size,
    0 <= count <= parts.size
  require every k in 0..parts.size { is_piece(pieces[k], k, parts, starts, code_lengths) }
  decreases count

  positions = index.positions_of(pieces[..count])
  claim positions.size == joined(parts[..count]).size + Int(count == parts.size)
  claim are_boundaries(positions, 0, joined(parts[..count]), code_lengths)
  claim every k in 0..count {
    pieces[k].greatest == starts[parts.size]
      and (k == parts.size - 1 or pieces[k].size % index.piece_step == 0)
  }

  if count > 0 {
    k = count - 1
    pieces_join(pieces, parts, starts, code_lengths, k)
    unfold is_piece(pieces[k], k, parts, starts, code_lengths)
    boundaries_join(
      index.positions_of(pieces[..k]),
      joined(parts[..k]),
      pieces[k].positions,
      parts[k],
      code_lengths,
    )
  }
}

// Whether some bytes and a leftover one are part k of the coded text.
spec fn is_part(
  output: [u8],
  leftover: u8,
  k: Int,
  parts: [[[u8]]],
  starts: [Position],
  code_lengths: Lengths,
) -> Bool {
  0 <= k < parts.size
    and starts.size == parts.size + 1
    and is_encoding(output + [leftover], starts[k] % 8, code_lengths, text_of(parts[k]))
}

// An invariant of a parallel loop can't name its results. So a part's whole bytes and its leftover
// are described apart, and they go together because a part has only one encoding.
spec fn are_whole_bytes(
  output: [u8],
  k: Int,
  parts: [[[u8]]],
  starts: [Position],
  code_lengths: Lengths,
) -> Bool {
  opaque
  any leftover: u8 { is_part(output, leftover, k, parts, starts, code_lengths) }
}

spec fn is_leftover(
  leftover: u8,
  k: Int,
  parts: [[[u8]]],
  starts: [Position],
  code_lengths: Lengths,
) -> Bool {
  opaque
  0 <= k < starts.size - 1 and any output: List<u8> {
    output.size == starts[k + 1] / 8 - starts[k] / 8
      and is_part(output, leftover, k, parts, starts, code_lengths)
  }
}

proof fn part_splits(
  output: [u8],
  leftover: u8,
  k: Int,
  parts: [[[u8]]],
  starts: [Position],
  code_lengths: Lengths,
) {
  require is_part(output, leftover, k, parts, starts, code_lengths), output.size <= Size.max_items()
  require output.size == starts[k + 1] / 8 - starts[k] / 8
  claim are_whole_bytes(output, k, parts, starts, code_lengths)
  claim is_leftover(leftover, k, parts, starts, code_lengths)
}

proof fn sole_encoding(a: [u8], b: [u8], skipped: Int, code_lengths: Lengths, text: [u8]) {
  require is_encoding(a, skipped, code_lengths, text), is_encoding(b, skipped, code_lengths, text)
  require a.size == b.size, a.size > 0
  claim a[a.size - 1] == b[b.size - 1]

  walk.sole_spelling(code_lengths, a, b, skipped, skipped + bit_size(code_lengths, text), text)
}

proof fn part_rejoins(
  output: [u8],
  leftover: u8,
  k: Int,
  parts: [[[u8]]],
  starts: [Position],
  code_lengths: Lengths,
) {
  require are_whole_bytes(output, k, parts, starts, code_lengths),
    is_leftover(leftover, k, parts, starts, code_lengths)
  require 0 <= k < starts.size - 1, output.size == starts[k + 1] / 8 - starts[k] / 8
  claim is_part(output, leftover, k, parts, starts, code_lengths)

  prove every byte: u8 {
    every bytes: List<u8> {
      if bytes.size == output.size
          and is_part(bytes, leftover, k, parts, starts, code_lengths)
          and is_part(output, byte, k, parts, starts, code_lengths) {
        byte == leftover
      }
    }
  } by {
    sole_encoding(
      bytes + [leftover],
      output + [byte],
      starts[k] % 8,
      code_lengths,
      text_of(parts[k]),
    )
  }
}

spec fn bytes_of_part(coded: [u8], starts: [Position], k: Int) -> [u8] {
  if 0 <= k < starts.size - 1 and starts[k] <= starts[k + 1] and starts[k + 1] / 8 <= coded.size {
    coded[starts[k] / 8..starts[k + 1] / 8]
  } else {
    []
  }
}

// Whether each part's whole bytes are in place, and the padded last byte is still blank.
spec fn are_in_place(
  coded: [u8],
  leftovers: [u8],
  parts: [[[u8]]],
  starts: [Position],
  code_lengths: Lengths,
) -> Bool {
  opaque
  are_starts(starts, parts, code_lengths)
    and leftovers.size == parts.size
    and coded.size == starts[parts.size].ceil_div(8)
    and (coded.get(starts[parts.size] / 8) else 0) == 0
    and every k in 0..parts.size {
      is_part(bytes_of_part(coded, starts, k), leftovers[k], k, parts, starts, code_lengths)
    }
}

// The bits that a part's leftover will fill are blank.
proof fn blank_before(
  coded: [u8],
  leftovers: [u8],
  parts: [[[u8]]],
  starts: [Position],
  code_lengths: Lengths,
  k: Int,
  at: Int,
) {
  require are_in_place(coded, leftovers, parts, starts, code_lengths), 0 <= k < starts.size
  require 8 * (starts[k] / 8) <= at < starts[k]
  decreases starts.size - k
  claim bit(coded, at) == 0

  if k != parts.size {
    part_fits(starts, parts, code_lengths, k)
    if starts[k + 1] / 8 == starts[k] / 8 {
      blank_before(coded, leftovers, parts, starts, code_lengths, k + 1, at)
    } else {
      own = bytes_of_part(coded, starts, k) + [leftovers[k]]
      prove bit(own, at % 8) == 0
    }
  }
}

// Whether the first parts have their leftovers too, and the rest is as it was.
spec fn is_joined(coded: [u8], apart: [u8], end: Int, text: [u8], code_lengths: Lengths) -> Bool {
  opaque
  coded.size == apart.size
    and spells(code_lengths, coded, 0, end, text)
    and same_bits(coded, end, 8 * coded.size, apart, 0)
}

proof fn ors_leftover(before: [u8], after: [u8], own: [u8], start: Int, end: Int, at: Int) {
  require 0 <= start <= end <= 8 * before.size,
    own.size == end / 8 - start / 8 + 1,
    0 <= at < 8 * before.size
  require after
    == if end % 8 > 0 {
      before.with_item_at(end / 8, before[end / 8] | own[own.size - 1])
    } else {
      before
    }

  claim bit(after, at)
    == if end % 8 > 0 and at / 8 == end / 8 {
      max(bit(before, at), bit(own, at - 8 * (start / 8)))
    } else {
      bit(before, at)
    }
}

proof fn joins_part(
  apart: [u8],
  before: [u8],
  after: [u8],
  leftovers: [u8],
  parts: [[[u8]]],
  starts: [Position],
  code_lengths: Lengths,
  k: Int,
) {
  require are_in_place(apart, leftovers, parts, starts, code_lengths), 0 <= k < parts.size
  require starts.size == parts.size + 1, leftovers.size == parts.size

  (start, end) = (starts[k], starts[k + 1])

  require is_joined(before, apart, start, text_before(parts, k), code_lengths),
    end <= 8 * before.size
  require after
    == if end % 8 > 0 {
      before.with_item_at(end / 8, before[end / 8] | leftovers[k])
    } else {
      before
    }

  claim is_joined(after, apart, end, text_before(parts, k + 1), code_lengths)

  own = bytes_of_part(apart, starts, k) + [leftovers[k]]
  skipped = 8 * (start / 8)
  prove are_starts(starts, parts, code_lengths)
    and is_encoding(own, start % 8, code_lengths, text_of(parts[k]))

  part_fits(starts, parts, code_lengths, k)
  prove every at in 0..start { bit(before, at) == bit(after, at) } by {
    ors_leftover(before, after, own, start, end, at)
  }

  prove every at in end..8 * after.size { bit(after, at) == bit(apart, at) } by {
    ors_leftover(before, after, own, start, end, at)
  }

  prove every at in start - skipped..end - skipped { bit(own, at) == bit(after, at + skipped) } by {
    ors_leftover(before, after, own, start, end, at + skipped)
    if (at + skipped) / 8 == end / 8 {
      blank_before(apart, leftovers, parts, starts, code_lengths, k + 1, at + skipped)
    }
  }

  walk.same_spelling(code_lengths, before, 0, start, text_before(parts, k), after, 0)
  walk.same_spelling(
    code_lengths,
    own,
    start - skipped,
    end - skipped,
    text_of(parts[k]),
    after,
    skipped,
  )
  walk.spells_both(
    code_lengths,
    after,
    0,
    start,
    end,
    text_before(parts, k),
    text_of(parts[k]),
    text_before(parts, k + 1),
  )
}

spec fn has_header(
  packed: [u8],
  count: Int,
  longest: Int,
  bit_count: Int,
  code_lengths: Lengths,
) -> Bool {
  packed.size >= header_size
    and packed[..4] == "PCC1"
    and count_in(packed) == count
    and longest_in(packed) == longest
    and bit_count_in(packed) == bit_count
    and every symbol in 0..symbol_count { length_in(packed, symbol) == code_lengths[symbol] }
}

proof fn same_header(
  a: [u8],
  b: [u8],
  count: Int,
  longest: Int,
  bit_count: Int,
  code_lengths: Lengths,
) {
  require has_header(a, count, longest, bit_count, code_lengths), b.size >= header_size
  require a[..header_size] == b[..header_size]
  claim has_header(b, count, longest, bit_count, code_lengths) and lengths_in(b) == code_lengths
}

// Whether a pack has these captions' codes, and says where each starts.
spec fn has_captions(packed: [u8], captions: [[u8]]) -> Bool {
  opaque
  code_lengths = lengths_in(packed)
  is_plain_pack(packed)
    and count_in(packed) == captions.size
    and (every caption in captions { caption.size <= longest_in(packed) })
    and spells(code_lengths, coded_in(packed), 0, bit_count_in(packed), text_of(captions))
    and every n in 0..=captions.size {
      boundary_in(packed, n) == bit_size(code_lengths, text_of(captions[..n]))
    }
}

proof fn finds_caption(packed: [u8], captions: [[u8]], position: Int, buffer_size: Int) {
  require is_plain_pack(packed),
    has_captions(packed, captions),
    0 <= position < captions.size,
    captions[position].size <= buffer_size
  claim caption_at(packed, position, buffer_size) returns text and text == captions[position]

  code_lengths = lengths_in(packed)
  (start, end) = (boundary_in(packed, position), boundary_in(packed, position + 1))
  unfold has_captions(packed, captions)
  prove bit_count_in(packed) == bit_size(code_lengths, text_of(captions[..captions.size]))
  prove end == bit_count_in(packed) - bit_size(code_lengths, text_of(captions[position + 1..]))
  prove start == end - bit_size(code_lengths, captions[position])
  walk.spells_each(
    code_lengths,
    coded_in(packed),
    0,
    bit_count_in(packed),
    text_of(captions[..position + 1]),
    text_of(captions[position + 1..]),
  )
  walk.spells_each(
    code_lengths,
    coded_in(packed),
    0,
    end,
    text_of(captions[..position]),
    captions[position],
  )
  walk.walks_whole(
    code_lengths,
    coded_in(packed),
    start,
    end,
    min(buffer_size, longest_in(packed)),
    captions[position],
  )
}

proof fn finds_captions(packed: [u8], captions: [[u8]]) {
  require is_plain_pack(packed), has_captions(packed, captions)
  claim every position in 0..captions.size {
    every buffer_size in captions[position].size..=Size.max_items() {
      caption_at(packed, position, buffer_size) returns text and text == captions[position]
    }
  } by {
    finds_caption(packed, captions, position, buffer_size)
  }
}

// The header, the coded text and the index make a pack of the captions.
proof fn makes_pack(
  packed: [u8],
  captions: [[u8]],
  longest: Int,
  bit_count: Position,
  code_lengths: Lengths,
  positions: [Position],
) {
  index_at = header_size + bit_count.ceil_div(8)

  require has_header(packed, captions.size, longest, bit_count, code_lengths),
    lengths_in(packed) == code_lengths
  require code.is_possible(code_lengths), captions.size < 1 << 56
  require longest <= text_of(captions).size, every caption in captions { caption.size <= longest }
  require longest == 0 or any caption in captions { caption.size == longest }
  require bit_count == bit_size(code_lengths, text_of(captions)), index_at <= packed.size
  require spells(code_lengths, packed[header_size..index_at], 0, bit_count, text_of(captions))
  require index.holds(packed[index_at..], bit_count, positions)
  require positions.size == captions.size + 1, are_boundaries(positions, 0, captions, code_lengths)

  claim is_plain_pack(packed) and has_captions(packed, captions)

  prove index_start(packed) == index_at
  prove every n in 0..=captions.size {
    boundary_in(packed, n) == bit_size(code_lengths, text_of(captions[..n]))
  }

  prove boundary_in(packed, 0) == 0 and boundary_in(packed, captions.size) == bit_count
  if captions.find_where(caption => caption.size == longest) is some(position) {
    takes_a_bit_each(packed[header_size..index_at], captions, code_lengths, position)
    prove boundary_in(packed, position + 1) - boundary_in(packed, position) >= longest
  }
}

// A caption's codes take at least a bit for each of its bytes.
proof fn takes_a_bit_each(coded: [u8], captions: [[u8]], code_lengths: Lengths, position: Int) {
  bit_count = bit_size(code_lengths, text_of(captions))

  require 0 <= position < captions.size,
    spells(code_lengths, coded, 0, bit_count, text_of(captions))

  (before, through) = (text_of(captions[..position]), text_of(captions[..position + 1]))
  end = bit_size(code_lengths, through)
  claim end - bit_size(code_lengths, before) >= captions[position].size

  counting.next_caption(captions, position)
  walk.spells_each(code_lengths, coded, 0, bit_count, through, text_of(captions[position + 1..]))
  walk.spells_each(code_lengths, coded, 0, end, before, captions[position])
}
