// What the packed bytes mean, for the claims in captions.stet. Nothing here is built into a
// program.

part of captions

pub type Length = lengths.Length

// Whether the bytes are a plain pack, or a table of numbers and a plain pack of as many captions.
pub spec fn is_pack(packed: [u8]) -> Bool {
  if not is_numbered(packed) { return is_plain_pack(packed) }
  numbering.starts_with_table(packed[4..])
    and is_plain_pack(plain_in(packed))
    and numbers_in(packed).size == count_in(plain_in(packed))
}

pub spec fn is_numbered(packed: [u8]) -> Bool { packed.size >= 4 and packed[..4] == "PCN1" }

// A pack's exhibit numbers, in the order of its captions.
pub spec fn numbers_in(packed: [u8]) -> [Int] {
  if is_numbered(packed) {
    numbering.numbers_in(packed[4..])
  } else {
    range_list(0, count_in(packed))
  }
}

// The plain pack that has a pack's captions, which may be all of it.
pub spec fn plain_in(packed: [u8]) -> [u8] {
  if is_numbered(packed) {
    packed[min(4 + numbering.size_in(packed[4..]), packed.size)..]
  } else {
    packed
  }
}

// One exhibit's caption, for a buffer of the given size.
pub spec fn caption_in(packed: [u8], number: Int, buffer_size: Int) -> [u8] fails ReadError {
  require is_pack(packed)

  position = numbers_in(packed).find(number) else fail :no_such_caption
  caption_at(plain_in(packed), position, buffer_size)
}

// Whether a preview put the right start of a caption in a buffer, and left the rest as it was.
pub spec fn is_preview_of(caption: [u8], preview: Preview, before: [u8], after: [u8]) -> Bool {
  cut.is_cut(preview.size, caption, before.size)
    and preview.has_more == (preview.size < caption.size)
    and after == caption[..preview.size] + before[preview.size..]
}

pub spec fn numbers_of(exhibits: [Exhibit]) -> [Int] { exhibits.map(exhibit => exhibit.0) }
pub spec fn captions_of(exhibits: [Exhibit]) -> [[u8]] { exhibits.map(exhibit => exhibit.1) }

// Whether a pack is well formed and has just these exhibits, whose numbers add few bytes to it.
pub spec fn is_numbered_pack_of(packed: [u8], sorted: [Exhibit]) -> Bool {
  numbers = numbers_of(sorted)
  is_pack(packed)
    and numbers_in(packed) == numbers
    and is_plain_pack_of(plain_in(packed), captions_of(sorted))
    and packed.size <= plain_in(packed).size + 16 + numbering.allowance(numbers) * numbers.size
}

// Whether a number is among those given, and is out of range or is there twice.
pub spec fn is_faulty(number: Int, numbers: [Int]) -> Bool {
  numbers.count_of(number) > if 0 <= number <= 999_999_999 { 1 } else { 0 }
}

pub spec fn are_faultless(numbers: [Int]) -> Bool {
  every number: Int { not is_faulty(number, numbers) }
}

pub spec fn is_lowest_fault(number: Int, numbers: [Int]) -> Bool {
  is_faulty(number, numbers)
    and every other: Int { other >= number or not is_faulty(other, numbers) }
}

pub spec fn is_refusal_for(error: PackError, numbers: [Int]) -> Bool {
  match error {
    :out_of_range(number) => is_lowest_fault(number, numbers) and not (0 <= number <= 999_999_999)
    :given_twice(number) => is_lowest_fault(number, numbers) and 0 <= number <= 999_999_999
    :too_large => are_faultless(numbers)
  }
}

// The rest of this file is about plain packs, which have their captions at positions from 0.

// Whether the bytes have a possible header, and an index that agrees with it.
pub spec fn is_plain_pack(packed: [u8]) -> Bool {
  if packed.size < header_size or packed[..4] != "PCC1" { return false }
  count = count_in(packed)
  bit_count = bit_count_in(packed)
  count < 1 << 56
    and longest_in(packed) <= bit_count < 1 << 56
    and code.is_possible(lengths_in(packed))
    and index.is_index(index_in(packed), count + 1, bit_count)
    and boundary_in(packed, 0) == 0
    and boundary_in(packed, count) == bit_count
    and could_have_caption_of(packed, longest_in(packed))
}

// Whether the index gives some caption enough bits for that many bytes, which each take at least
// one.
pub spec fn could_have_caption_of(packed: [u8], size: Int) -> Bool {
  size == 0 or any position in 0..count_in(packed) {
    boundary_in(packed, position + 1) - boundary_in(packed, position) >= size
  }
}

// One caption, as a walk of the code one bit at a time finds it, for a buffer of the given size.
pub spec fn caption_at(packed: [u8], position: Int, buffer_size: Int) -> [u8] fails ReadError {
  require is_plain_pack(packed)

  if not (0 <= position < count_in(packed)) { fail :no_such_caption }
  start = boundary_in(packed, position)
  end = boundary_in(packed, position + 1)
  if not (start <= end <= bit_count_in(packed)) { fail :out_of_bounds }

  longest = longest_in(packed)
  walked = walk.walk(lengths_in(packed), coded_in(packed), start, end, min(buffer_size, longest))
  error = walked.error else return walked.text
  fail match error {
    :unknown_code => ReadError.unknown_code
    :cut_short => ReadError.overrun
    :output_full => if buffer_size < longest {
      ReadError.buffer_too_small
    } else {
      ReadError.too_long
    }
  }
}

pub spec fn count_in(packed: [u8]) -> Int { packed.be64(4) else 0 }
pub spec fn longest_in(packed: [u8]) -> Int { packed.be64(12) else 0 }
pub spec fn bit_count_in(packed: [u8]) -> Int { packed.be64(20) else 0 }

pub spec fn lengths_in(packed: [u8]) -> Lengths {
  opaque

  claim every symbol in 0..symbol_count { result[symbol] == length_in(packed, symbol) }

  var stored: Lengths = [0; symbol_count]
  for symbol in 0..symbol_count { stored[symbol] = length_in(packed, symbol) }
  stored
}

spec fn length_in(packed: [u8], symbol: Int) -> u8 {
  byte = packed.get(28 + symbol / 2) else 0
  if symbol % 2 == 0 { byte / 16 } else { byte % 16 }
}

// The bit of the coded text at which a caption starts, and the one before it ends.
pub spec fn boundary_in(packed: [u8], position: Int) -> Int {
  index.position_in(index_in(packed), bit_count_in(packed), position)
}

pub spec fn coded_in(packed: [u8]) -> [u8] {
  packed[min(header_size, packed.size)..index_start(packed)]
}

spec fn index_in(packed: [u8]) -> [u8] { packed[index_start(packed)..] }

spec fn index_start(packed: [u8]) -> Int {
  min(header_size + bit_count_in(packed).ceil_div(8), packed.size)
}

// Whether a plain pack is well formed, and gives each caption to any buffer that's large enough.
pub spec fn is_plain_pack_of(packed: [u8], captions: [[u8]]) -> Bool {
  is_plain_pack(packed)
    and count_in(packed) == captions.size
    and longest_in(packed) == (captions.map(caption => caption.size).max() else 0)
    and every position in 0..captions.size {
      every buffer_size in captions[position].size..=Size.max_items() {
        caption_at(packed, position, buffer_size) returns text and text == captions[position]
      }
    }
}

// Whether a pack's coded text takes just the bits that its code needs, and that code is the best.
pub spec fn has_best_code(packed: [u8], text: [u8]) -> Bool {
  bit_count_in(packed) == bit_size(lengths_in(packed), text)
    and is_best_for(lengths_in(packed), text)
    and breaks_ties(lengths_in(packed), text)
}

// Whether no prefix code within the limit would take fewer bits for a text than these lengths do.
pub spec fn is_best_for(chosen: Lengths, text: [u8]) -> Bool {
  every other: Lengths {
    if code.all_taken(other) <= 32_768 and has_codes(other, text) {
      bit_size(chosen, text) <= bit_size(other, text)
    }
  }
}

// Whether, of two bytes that are equally common, the lower never has the shorter code.
pub spec fn breaks_ties(chosen: Lengths, text: [u8]) -> Bool {
  every high in 0..symbol_count {
    every low in 0..high {
      occurrences(text, low) != occurrences(text, high) or chosen[low] >= chosen[high]
    }
  }
}
