// The rules that take several calls to state. Nothing imports this file, and `stet prove` proves
// it.

import ./captions { boundary_in, caption_at, coded_in, is_plain_pack, lengths_in }
import ./src/bits { same_bits }
import ./src/lengths { size_limit }
import ./src/walk { spells }

// Every caption reads back as it was packed, into any buffer that it fits in. A read doesn't change
// the reader, so the order of reads can't matter.
pub fn reads_back(collection: [[u8]], number: Size, edit buffer: [u8]) -> Size {
  require collection.sum(caption => caption.size) < size_limit
  require number < collection.size, collection[number].size <= buffer.size
  claim never panics
  claim terminates
  claim succeeds and result == collection[number].size
  claim buffer == collection[number] + (old buffer)[collection[number].size..]

  packed = captions.pack(collection)
  captions.open(packed).read(number, edit buffer)
}

// A reader knows how many captions were packed, and how large a buffer they need.
pub fn knows_sizes(collection: [[u8]]) -> (Size, Size) {
  require collection.sum(caption => caption.size) < size_limit
  claim succeeds and result.0 == collection.size
  claim succeeds and result.1 == (collection.map(caption => caption.size).max() else 0)

  packed = captions.pack(collection)
  reader = captions.open(packed)
  (reader.count, reader.longest)
}

// Whatever the header's longest size is changed to, a guide isn't asked for a buffer of more than
// 15 times the size that it needs, however many captions there are.
pub fn asks_for_little(collection: [[u8]], damaged_size: u64) -> Size {
  require collection.sum(caption => caption.size) < size_limit
  spec longest = collection.map(caption => caption.size).max() else 0
  claim if succeeds { result <= 15 * longest }

  var packed = captions.pack(collection)
  prove every number in 0..collection.size {
    boundary_in(packed, number + 1) - boundary_in(packed, number) <= 15 * longest
  } by {
    takes_few_bits(packed, number, collection[number])
  }

  spec intact = packed
  packed.store_be64(12, damaged_size)
  proof same_boundaries(intact, packed)
  captions.open(packed).longest
}

proof fn takes_few_bits(packed: [u8], number: Int, caption: [u8]) {
  require is_plain_pack(packed)
  require caption_at(packed, number, caption.size) returns text and text == caption

  (start, end) = (boundary_in(packed, number), boundary_in(packed, number + 1))
  claim end - start <= 15 * caption.size

  room = min(caption.size, captions.longest_in(packed))
  walk.finds_spelled(lengths_in(packed), coded_in(packed), start, end, room)
}

proof fn same_boundaries(a: [u8], b: [u8]) {
  require a.size == b.size, a.size >= 156, a[..12] == b[..12], a[20..] == b[20..]
  claim captions.count_in(a) == captions.count_in(b)
  claim every number: Int { boundary_in(a, number) == boundary_in(b, number) }
}

// However damaged a pack is, a read never gives text whose codes aren't exactly the bits between
// the caption's bounds.
pub fn stays_in_bounds(packed: [u8], number: Int, edit buffer: [u8]) -> Size {
  spec start = boundary_in(packed, number)
  spec end = boundary_in(packed, number + 1)
  claim never panics
  claim if succeeds {
    end <= 8 * coded_in(packed).size
      and spells(lengths_in(packed), coded_in(packed), start, end, buffer[..result])
  }

  reader = captions.open(packed)
  proof walk.finds_spelled(
    lengths_in(packed),
    coded_in(packed),
    start,
    end,
    min(buffer.size, reader.longest),
  )
  reader.read(number, edit buffer)
}

// Whatever happens to the other captions' bits, the pack still opens, and this caption reads the
// same.
pub proof fn other_bits_are_ignored(packed: [u8], damaged: [u8], number: Int, buffer_size: Int) {
  require is_plain_pack(packed), differ_only_in_text(packed, damaged)

  (start, end) = (boundary_in(packed, number), boundary_in(packed, number + 1))

  require same_bits(coded_in(packed), start, end, coded_in(damaged), 0)

  claim is_plain_pack(damaged)
  claim if caption_at(packed, number, buffer_size) returns text {
    caption_at(damaged, number, buffer_size) returns same and same == text
  }

  claim if caption_at(packed, number, buffer_size) fails error {
    caption_at(damaged, number, buffer_size) fails same and same == error
  }

  prove every i in 0..156 { packed[i] == damaged[i] }
  prove lengths_in(damaged) == lengths_in(packed)
  walk.same_walk(
    lengths_in(packed),
    coded_in(packed),
    start,
    end,
    min(buffer_size, captions.longest_in(packed)),
    coded_in(damaged),
    0,
  )
}

// Whether two packs have the same header and the same index.
spec fn differ_only_in_text(a: [u8], b: [u8]) -> Bool {
  index_at = 156 + coded_in(a).size
  index_at <= a.size
    and a.size == b.size
    and a[..156] == b[..156]
    and a[index_at..] == b[index_at..]
}
