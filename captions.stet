// Packs a collection of captions under one Huffman code, and reads back any one of them alone.
//
//   4 bytes    "PCC1"
//   8 bytes    how many captions there are. This and the next two are big-endian
//   8 bytes    the size of the longest caption, in bytes
//   8 bytes    how many bits the coded captions take in all
//   128 bytes  the code length of each byte, in 4 bits, or 0 if it has no code (src/code.stet)
//   then       the coded captions, end to end and highest bit first, and padded to a whole byte
//   the rest   an index of the bit at which each caption starts, and then of the last one's end
//              (src/index.stet)
//
// There's no checksum, so a flipped bit can give wrong text.

pub module

import ./src/code { Code }
import ./src/counting { count_bytes }
import ./src/decoder { Decoder }
import ./src/encoder { Encoder }
import ./src/index { Index, Position }
import ./src/lengths { Lengths, best_lengths, max_length, symbol_count }

const magic = "PCC1"
const count_at = 4
const longest_at = 12
const bit_count_at = 20
const lengths_at = 28
const header_size = lengths_at + symbol_count / 2

pub table OpenError   | message: Str {
  not_a_pack          | "these aren't packed captions"
  truncated           | "the packed captions are cut short"
  bad_header          | "the header has an impossible size"
  oversubscribed_code | "the code lengths ask for more codes than there are"
  incomplete_code     | "the code lengths leave some codes unused"
  bad_index           | "the index doesn't match the header"
}

// The first two are the caller's to mend, and the rest mean that the packed bytes are damaged.
pub table ReadError | message: Str {
  no_such_caption   | "there's no caption with that number"
  buffer_too_small  | "the caption doesn't fit in the buffer"
  out_of_bounds     | "the index puts the caption outside the coded text"
  overrun           | "the caption's last code runs past its end"
  unknown_code      | "the caption has bits that aren't a code"
  too_long          | "the caption is longer than the header allows"
}

OpenError is Shown {
  fn text(self) -> Text { @message }
}

ReadError is Shown {
  fn text(self) -> Text { @message }
}

// A caption can be any bytes. Its number is its position in the list.
pub fn pack(captions: [[u8]]) -> List<u8> {
  counts = count_bytes(captions)
  lengths = best_lengths(counts)
  shared_code = Code(lengths) catch _ { panic("the best lengths make a complete code") }

  bit_count = shared_code.bit_count(counts)
  longest = captions.map(caption => caption.size).max() else 0

  // With room for the index, so that appending it doesn't move the rest.
  index_at = header_size + bit_count.ceil_div(8)
  widest = min(bit_count, longest * max_length * index.block_size)
  var packed = List.filled(index_at + index.room(captions.size + 1, widest, bit_count), u8(0))
  packed.truncate(index_at)

  packed[..count_at].copy_from(magic)
  packed.store_be64(count_at, u64(captions.size))
  packed.store_be64(longest_at, u64(longest))
  packed.store_be64(bit_count_at, u64(bit_count))
  for pair in 0..symbol_count / 2 {
    packed[lengths_at + pair] = (lengths[2 * pair] << 4) | lengths[2 * pair + 1]
  }

  encoder = Encoder(shared_code, counts.sum())
  encoded = encoder.encode(captions, 0, edit packed[header_size..header_size + bit_count / 8])
  if bit_count % 8 > 0 { packed[index_at - 1] = encoded.leftover }

  index.append(packed, encoded.boundaries, bit_count)
}

// Borrows the packed bytes, and holds the decoder's tables.
pub type Reader {
  // How many captions there are.
  pub readonly count: Size,

  // A buffer of this many bytes holds any of the captions.
  pub readonly longest: Size,

  coded: [u8],
  bit_count: Position,
  boundaries: Index,
  tables: Decoder,
} where boundaries.size == count + 1 and bit_count <= 8 * coded.size

// Checks the header and builds the tables. It takes the same time for any number of captions, so
// damage to one caption is only found when that one is read.
pub fn open(packed: [u8]) -> Reader fails OpenError {
  claim never allocates
  claim terminates
  claim if succeeds { code.is_possible(stored_lengths(packed)) }

  // A small pack can't ask its caller for a vast buffer, or for a vast number of reads.
  claim if succeeds {
    result.longest <= 8 * packed.size and result.count <= 8 * packed.size
  }

  if not packed.starts_with(magic) { fail :not_a_pack }
  if packed.size < header_size { fail :truncated }
  count = Position.of(packed.load_be64(count_at)) else fail :bad_header
  longest = Size.of(packed.load_be64(longest_at)) else fail :bad_header
  bit_count = Position.of(packed.load_be64(bit_count_at)) else fail :bad_header

  // Each byte takes at least a bit.
  if longest > bit_count { fail :bad_header }

  shared_code = Code(stored_lengths(packed)) catch error {
    fail match error {
      :oversubscribed => OpenError.oversubscribed_code
      :incomplete => OpenError.incomplete_code
    }
  }

  index_at = header_size + bit_count.ceil_div(8)
  if index_at >= packed.size { fail :truncated }
  boundaries = Index.open(packed[index_at..], count + 1, bit_count) else fail :bad_index
  if boundaries.position(0) != 0 or boundaries.position(count) != bit_count { fail :bad_index }

  coded = packed[header_size..index_at]
  Reader { count, longest, coded, bit_count, boundaries, tables: Decoder(shared_code) }
}

fn stored_lengths(packed: [u8]) -> Lengths {
  require packed.size >= header_size

  var stored: Lengths = [0; symbol_count]
  for pair in 0..symbol_count / 2 {
    stored[2 * pair] = packed[lengths_at + pair] >> 4
    stored[2 * pair + 1] = packed[lengths_at + pair] & 0xf
  }

  stored
}

// Decodes one caption into the start of the buffer, and returns its size. The rest of the buffer is
// left alone, unless the call fails.
pub fn Reader.read(self, number: Int, edit buffer: [u8]) -> Size fails ReadError {
  claim never allocates
  claim never panics
  claim terminates
  claim (fails :no_such_caption) == (number < 0 or number >= @count)
  claim if buffer.size >= @longest { never (fails :buffer_too_small) }
  claim if succeeds { result <= buffer.size and result <= @longest }
  claim if succeeds {
    0 <= @boundaries.position(number) <= @boundaries.position(number + 1) <= 8 * @coded.size
  }

  if not (0 <= number < @count) { fail :no_such_caption }
  start = @boundaries.position(number)
  end = @boundaries.position(number + 1)
  if not (start <= end <= @bit_count) { fail :out_of_bounds }

  // The decoder is only given the bytes that this caption has bits in.
  own_bytes = @coded[start / 8..end.ceil_div(8)]
  skipped = 8 * (start / 8)
  room = min(buffer.size, @longest)
  @tables.decode(own_bytes, start - skipped, end - skipped, edit buffer[..room]) catch error {
    fail match error {
      :unknown_code => ReadError.unknown_code
      :cut_short => ReadError.overrun
      :output_full => if room < @longest { ReadError.buffer_too_small } else { ReadError.too_long }
    }
  }
}
