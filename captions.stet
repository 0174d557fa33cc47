// Packs a collection of captions under one Huffman code, and reads back any one of them alone.
//
//   4 bytes    "PCC1"
//   8 bytes    how many captions there are. This and the next two are big-endian
//   8 bytes    the size of the longest caption, in bytes
//   8 bytes    how many bits the coded captions take in all
//   128 bytes  the code length of each byte, in 4 bits, or 0 if it has no code (src/code.stet)
//   then       the coded captions, end to end and highest bit first, and padded to a whole byte
//   the rest   an index of the bit at which each caption starts, and then of the last one's end
//              (src/index.stet)
//
// There's no checksum, so a flipped bit can give wrong text.

pub module

part src/format

import parallel
import ./src/bits
import ./src/code { Code }
import ./src/counting { count_bytes }
import ./src/decoder { Decoder }
import ./src/encoder { Encoder }
import ./src/index { Index, Position }
import ./src/lengths { Lengths, best_lengths, max_length, symbol_count }
import ./src/walk

const magic = "PCC1"
const count_at = 4
const longest_at = 12
const bit_count_at = 20
const lengths_at = 28
const header_size = lengths_at + symbol_count / 2

pub table OpenError   | message: Str {
  not_a_pack          | "these aren't packed captions"
  truncated           | "the packed captions are cut short"
  bad_header          | "the header has an impossible size"
  oversubscribed_code | "the code lengths ask for more codes than there are"
  incomplete_code     | "the code lengths leave some codes unused"
  bad_index           | "the index doesn't match the header"
}

// The first two are the caller's to mend, and the rest mean that the packed bytes are damaged.
pub table ReadError | message: Str {
  no_such_caption   | "there's no caption with that number"
  buffer_too_small  | "the caption doesn't fit in the buffer"
  out_of_bounds     | "the index puts the caption outside the coded text"
  overrun           | "the caption's last code runs past its end"
  unknown_code      | "the caption has bits that aren't a code"
  too_long          | "the caption is longer than the header allows"
}

OpenError is Shown {
  fn text(self) -> Text { @message }
}

ReadError is Shown {
  fn text(self) -> Text { @message }
}

// About how many bytes of captions a core takes at a time.
const part_size = 1 << 20

// A caption can be any bytes. Its number is its position in the list. A large collection is packed
// on all cores, to the same bytes as on one.
pub fn pack(captions: [[u8]]) -> List<u8> { pack_in_parts(captions, part_size) }

fn pack_in_parts(captions: [[u8]], bytes_per_part: Size) -> List<u8> {
  var total = 0, longest = 0
  for caption in captions {
    total += caption.size
    longest = max(longest, caption.size)
  }

  parts = divide(captions, max(total.ceil_div(bytes_per_part), 1))
  part_counts = parallel.map(parts, part => count_bytes(part))
  var counts = [0; symbol_count]
  for part in part_counts {
    for symbol, count in part { counts[symbol] += count }
  }

  shared_code = Code(best_lengths(counts)) catch _ {
    panic("the best lengths make a complete code")
  }

  // A part's counts say how many bits it takes, so each part can be written straight to its place.
  var starts: List<Position> = [0]
  for k, part in part_counts { starts.push(starts[k] + shared_code.bit_count(part)) }
  bit_count = starts[parts.size]

  // There's room for the index too, so that appending it doesn't move the rest.
  index_at = header_size + bit_count.ceil_div(8)
  widest_block = min(bit_count, index.block_size * longest * max_length)
  var packed = List.filled(index_at + index.room(captions.size + 1, widest_block, bit_count), u8(0))
  packed.truncate(index_at)

  packed[..count_at].copy_from(magic)
  packed.store_be64(count_at, u64(captions.size))
  packed.store_be64(longest_at, u64(longest))
  packed.store_be64(bit_count_at, u64(bit_count))
  for pair in 0..symbol_count / 2 {
    packed[lengths_at + pair] =
      (shared_code.lengths[2 * pair] << 4) | shared_code.lengths[2 * pair + 1]
  }

  pieces = encode_parts(Encoder(shared_code, total), parts, starts, edit packed[header_size..])
  index.append(packed, pieces)
}

// Divides the captions into at most that many parts, whose indexes can be joined.
fn divide(captions: [[u8]], part_count: Size) -> List<[[u8]]> {
  if captions.is_empty() { return [captions] }
  captions.chunks(captions.size.ceil_div(part_count).round_up(index.piece_step)).list()
}

// Writes each part from its start up to the next, and returns each one's piece of the index.
fn encode_parts(
  encoder: Encoder,
  parts: [[[u8]]],
  starts: [Position],
  edit coded: [u8],
) -> List<index.Piece> {
  bit_count = starts[parts.size]
  results = parallel.map_parts(edit coded, starts.map(start => start / 8), (k, edit output) => {
    encoded = encoder.encode(parts[k], starts[k], edit output)

    // A part ends where the next starts, so only the last one's end goes in the index.
    listed = if k == parts.size - 1 { parts[k].size + 1 } else { parts[k].size }
    (index.Piece(encoded.boundaries[..listed], bit_count), encoded.leftover)
  })

  // The byte in which a part ends belongs to a later part, or is the padded last one.
  var pieces = List<index.Piece>()
  for k, (piece, leftover) in take results {
    if starts[k + 1] % 8 > 0 { coded[starts[k + 1] / 8] |= leftover }
    pieces.push(piece)
  }

  pieces
}

// Borrows the packed bytes, and holds the decoder's tables.
pub type Reader {
  // How many captions there are.
  pub readonly count: Size,

  // A buffer of this many bytes holds any of the captions.
  pub readonly longest: Size,

  coded: [u8],
  bit_count: Position,
  boundaries: Index,
  tables: Decoder,

  // The bytes that were opened, for claims. It takes no room.
  pub readonly packed: ProofOnly<List<u8>>,
} where boundaries.size == count + 1 and bit_count <= 8 * coded.size
  claim is_pack(@packed) and @count == count_in(@packed) and @longest == longest_in(@packed)
  claim @coded == coded_in(@packed) and @bit_count == bit_count_in(@packed)
  claim @boundaries.is_of(index_in(@packed), @bit_count)
  claim @tables.lengths == lengths_in(@packed)

// Checks the header and builds the tables. It takes the same time for any number of captions, so
// damage to one caption is only found when that one is read.
pub fn open(packed: [u8]) -> Reader fails OpenError {
  claim never allocates
  claim never panics
  claim terminates
  claim succeeds == is_pack(packed)
  claim if succeeds { result.packed == packed }
  claim if succeeds { code.is_possible(stored_lengths(packed)) }

  // A small pack can't ask its caller for a vast buffer, or for a vast number of reads.
  claim if succeeds {
    result.longest <= 8 * packed.size and result.count <= 8 * packed.size
  }

  if not packed.starts_with(magic) { fail :not_a_pack }
  if packed.size < header_size { fail :truncated }
  count = Position.of(packed.load_be64(count_at)) else fail :bad_header
  longest = Size.of(packed.load_be64(longest_at)) else fail :bad_header
  bit_count = Position.of(packed.load_be64(bit_count_at)) else fail :bad_header

  // Each byte takes at least a bit.
  if longest > bit_count { fail :bad_header }

  shared_code = Code(stored_lengths(packed)) catch error {
    fail match error {
      :oversubscribed => OpenError.oversubscribed_code
      :incomplete => OpenError.incomplete_code
    }
  }

  index_at = header_size + bit_count.ceil_div(8)
  if index_at >= packed.size { fail :truncated }
  boundaries = Index.open(packed[index_at..], count + 1, bit_count) else fail :bad_index
  if boundaries.position(0) != 0 or boundaries.position(count) != bit_count { fail :bad_index }

  coded = packed[header_size..index_at]
  tables = Decoder(shared_code)
  Reader { count, longest, coded, bit_count, boundaries, tables, packed: proof_only(packed) }
}

fn stored_lengths(packed: [u8]) -> Lengths {
  require packed.size >= header_size
  claim never panics
  claim result == lengths_in(packed)

  var stored: Lengths = [0; symbol_count]
  for pair in 0..symbol_count / 2 {
    invariant every symbol in 0..2 * pair { stored[symbol] == length_in(packed, symbol) }

    stored[2 * pair] = packed[lengths_at + pair] >> 4
    stored[2 * pair + 1] = packed[lengths_at + pair] & 0xf
  }

  stored
}

// Decodes one caption into the start of the buffer, and returns its size. The rest of the buffer is
// left alone, unless the call fails.
pub fn Reader.read(self, number: Int, edit buffer: [u8]) -> Size fails ReadError {
  claim never allocates
  claim never panics
  claim terminates
  claim (fails :no_such_caption) == (number < 0 or number >= @count)
  claim if buffer.size >= @longest { never (fails :buffer_too_small) }
  claim if succeeds { result <= buffer.size and result <= @longest }
  claim if succeeds {
    0 <= @boundaries.position(number) <= @boundaries.position(number + 1) <= 8 * @coded.size
  }

  // It gives the text that walking the code bit by bit gives, or fails for the same reason.
  spec size = (old buffer).size
  claim if fails error {
    caption_in(@packed, number, size) fails reason and reason == error
  }

  claim if succeeds {
    caption_in(@packed, number, size) returns text and buffer[..result] == text
  }

  claim if succeeds { buffer[result..] == (old buffer)[result..] }

  if not (0 <= number < @count) { fail :no_such_caption }
  start = @boundaries.position(number)
  end = @boundaries.position(number + 1)
  if not (start <= end <= @bit_count) { fail :out_of_bounds }

  // The decoder is only given the bytes that this caption has bits in.
  own_bytes = @coded[start / 8..end.ceil_div(8)]
  skipped = 8 * (start / 8)
  room = min(buffer.size, @longest)
  proof {
    bits.same_bytes(own_bytes, 0, own_bytes.size, @coded, start / 8)
    walk.same_walk(
      @tables.lengths,
      own_bytes,
      start - skipped,
      end - skipped,
      room,
      @coded,
      skipped,
    )
  }

  @tables.decode(own_bytes, start - skipped, end - skipped, edit buffer[..room]) catch error {
    fail match error {
      :unknown_code => ReadError.unknown_code
      :cut_short => ReadError.overrun
      :output_full => if room < @longest { ReadError.buffer_too_small } else { ReadError.too_long }
    }
  }
}
