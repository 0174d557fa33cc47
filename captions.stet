// Packs a collection of captions under one Huffman code, and reads back any one of them alone.
//
// This file has the public calls and their claims. src/packer.stet and src/reader.stet do the work,
// src/layout.stet describes a pack's bytes, and src/format.stet defines the terms in the claims.

pub module

// Every index, shift and sum in this package has to be proved safe, including any added later.
must not panic

part src/layout, src/packer, src/reader, src/format, src/proofs/packing, src/proofs/exhibits

import ./src/code
import ./src/counting
import ./src/lengths { size_limit }
import ./src/numbering { Numbering }

// The first two hold the exhibit number that's at fault.
pub type PackError = out_of_range(Int) | given_twice(Int) | too_large

pub table OpenError   | message: Str {
  not_a_pack          | "these aren't packed captions"
  truncated           | "the packed captions are cut short"
  bad_header          | "the header has an impossible size"
  oversubscribed_code | "the code lengths ask for more codes than there are"
  incomplete_code     | "the code lengths leave some codes unused"
  bad_index           | "the index doesn't match the header"
  bad_numbers         | "the exhibit numbers are impossible"
}

// The first two are the caller's to mend, and the rest mean that the packed bytes are damaged.
pub table ReadError | message: Str {
  no_such_caption   | "there's no caption with that number"
  buffer_too_small  | "the caption doesn't fit in the buffer"
  out_of_bounds     | "the index puts the caption outside the coded text"
  overrun           | "the caption's last code runs past its end"
  unknown_code      | "the caption has bits that aren't a code"
  too_long          | "the caption is longer than the header allows"
}

PackError is Shown {
  fn text(self) -> Text {
    match self {
      :out_of_range(number) => "exhibit number {number} is out of range"
      :given_twice(number) => "exhibit number {number} is given twice"
      :too_large => "the captions come to 2^52 bytes or more"
    }
  }
}

OpenError is Shown {
  fn text(self) -> Text { @message }
}

ReadError is Shown {
  fn text(self) -> Text { @message }
}

// A caption can be any bytes. Its number is its position in the list. A large collection is packed
// on all cores, to the same bytes as on one.
pub fn pack(captions: [[u8]]) -> List<u8> {
  require captions.sum(caption => caption.size) < size_limit
  claim never panics
  claim terminates

  // The pack will open, and has each caption just as it was given.
  claim is_plain_pack_of(result, captions)

  // The captions take no more bits than they would with any other code within the limit. Of two
  // bytes that are equally common, the lower never has the shorter code.
  claim has_best_code(result, text_of(captions))

  proof counting.size_of_text(captions)
  pack_in_parts(captions, part_size)
}

// An exhibit's number, from 0 to 999,999,999, and its caption.
pub type Exhibit = (Int, [u8])

// Packs the same exhibits to the same bytes, in whatever order they're given. Of several faulty
// numbers, it reports the lowest.
pub fn pack_numbered(exhibits: [Exhibit]) -> List<u8> fails PackError {
  claim never panics
  claim terminates

  spec numbers = numbers_of(exhibits)
  spec total = exhibits.sum(exhibit => exhibit.1.size)
  claim succeeds == (are_faultless(numbers) and total < size_limit)
  claim if fails error { is_refusal_for(error, numbers) }

  // The pack will open, and has just these numbers, each with its own caption.
  claim if succeeds { is_numbered_pack_of(result, in_number_order(exhibits)) }

  // It holds the plain list's own pack, with the best code and the same rule for ties.
  spec listed = captions_of(in_number_order(exhibits))
  claim if succeeds and pack(listed) returns same { plain_in(result) == same }
  claim if succeeds { has_best_code(plain_in(result), text_of(listed)) }

  sorted = in_number_order(exhibits)
  proof {
    permutation_map(sorted, exhibits, exhibit => exhibit.0)
    permutation_sum(sorted, exhibits, exhibit => exhibit.1.size)
    same_faults(numbers_of(sorted), numbers)
  }

  table = checked_table(sorted.map(exhibit => exhibit.0))

  // This isn't a `require`, as it is for `pack`, since that gives every importer a warning.
  captions = sorted.map(exhibit => exhibit.1)
  prove captions.sum(caption => caption.size) == total
  if not is_within_size_limit(captions) { fail :too_large }

  proof counting.size_of_text(captions)
  plain = pack_in_parts(captions, part_size)
  packed = concat([numbered_magic, table, plain])
  proof makes_numbered_pack(packed, table, plain)
  packed
}

// Borrows the packed bytes, and holds the decoder's tables.
pub type Reader {
  // How many exhibits there are.
  pub readonly count: Size,

  // A buffer of this many bytes holds any of the captions.
  pub readonly longest: Size,

  exhibits: Numbering,
  plain: PlainReader,

  // The bytes that were opened, for claims. It takes no room.
  pub readonly packed: ProofOnly<List<u8>>,
}
  claim is_pack(@packed) and @count == @plain.count and @longest == @plain.longest
  claim @exhibits.numbers() == numbers_in(@packed) and @plain.packed == plain_in(@packed)

// Opens either kind of pack. It checks any exhibit numbers, checks the header against the index,
// and builds the tables. It doesn't look at the coded text, so damage to one caption is only found
// when that one is read.
pub fn open(packed: [u8]) -> Reader fails OpenError {
  claim never allocates
  claim never panics
  claim terminates
  claim succeeds == is_pack(packed)
  claim if succeeds {
    result.packed == packed and result.count == numbers_in(packed).size
  }

  claim if succeeds { code.is_possible(lengths_in(plain_in(packed))) }

  // A small pack can't ask its caller for a vast buffer, or for a vast number of reads.
  claim if succeeds {
    result.longest <= 8 * packed.size and result.count <= 8 * packed.size
  }

  // Nor can a large one ask for more bytes than any one of its captions has bits.
  claim if succeeds { could_have_caption_of(plain_in(packed), result.longest) }

  (table, plain_at) = open_numbers(packed)
  plain = open_plain(packed[plain_at..])
  exhibits = table else Numbering.of_positions(plain.count)
  if exhibits.count() != plain.count { fail :bad_numbers }
  Reader { count: plain.count, longest: plain.longest, exhibits, plain, packed: proof_only(packed) }
}

// Decodes one exhibit's caption into the start of the buffer, and returns its size. The rest of the
// buffer is left alone. A call that fails leaves all of it alone, unless the caption is damaged.
pub fn Reader.read(self, number: Int, edit buffer: [u8]) -> Size fails ReadError {
  claim never allocates
  claim never panics
  claim terminates
  claim (fails :no_such_caption) == not numbers_in(@packed).has(number)
  claim if (fails :no_such_caption) or (fails :buffer_too_small) { buffer == old buffer }
  claim if buffer.size >= @longest { never (fails :buffer_too_small) }
  claim if succeeds { result <= buffer.size and result <= @longest }

  // It gives the text that walking the code bit by bit gives, or fails for the same reason.
  spec size = (old buffer).size
  claim if fails error {
    caption_in(@packed, number, size) fails reason and reason == error
  }

  claim if succeeds {
    caption_in(@packed, number, size) returns text and buffer[..result] == text
  }

  claim if succeeds { buffer[result..] == (old buffer)[result..] }

  position = @exhibits.position_of(number) else fail :no_such_caption
  @plain.read(position, edit buffer)
}

// How many bytes of a caption a preview gave, and whether it left any out.
pub data Preview { size: Size, has_more: Bool }

// Decodes as much of an exhibit's caption as fits in the buffer without splitting a UTF-8
// character. The rest of the buffer is left alone, and all of it is if the call fails. It goes
// through the whole caption, so that it refuses a damaged one just as a read does.
pub fn Reader.preview(self, number: Int, edit buffer: [u8]) -> Preview fails ReadError {
  claim never allocates
  claim never panics
  claim terminates
  claim (fails :no_such_caption) == not numbers_in(@packed).has(number)
  claim if fails { buffer == old buffer }
  claim never (fails :buffer_too_small)
  claim if succeeds { result.size <= buffer.size }

  // It gives the start of what a read with room for any caption gives, or fails for the same
  // reason.
  claim if fails error {
    caption_in(@packed, number, @longest) fails reason and reason == error
  }

  claim if succeeds {
    caption_in(@packed, number, @longest) returns text
      and is_preview_of(text, result, old buffer, buffer)
  }

  position = @exhibits.position_of(number) else fail :no_such_caption
  @plain.preview(position, edit buffer)
}

// The nearest exhibit number above any number, if there is one.
pub fn Reader.next(self, number: Int) -> Int? {
  claim never allocates
  claim never panics
  claim terminates
  claim numbering.is_next(result, number, numbers_in(@packed))

  @exhibits.next(number)
}

// The nearest exhibit number below any number, if there is one.
pub fn Reader.previous(self, number: Int) -> Int? {
  claim never allocates
  claim never panics
  claim terminates
  claim numbering.is_previous(result, number, numbers_in(@packed))

  @exhibits.previous(number)
}
