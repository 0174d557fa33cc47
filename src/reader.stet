// Checks a pack's fields, and finds and decodes the caption at a position.

part of captions

import ./cut
import ./decoder { Decoder }
import ./index { Index }
import ./walk { DecodeError }

// Returns a pack's table of numbers, if it has one, and where its plain pack starts.
fn open_numbers(packed: [u8]) -> (Numbering?, Size) fails OpenError {
  claim never panics
  claim if is_pack(packed) { succeeds }
  claim if succeeds {
    result.1 <= packed.size and packed[result.1..] == plain_in(packed)
  }

  claim if succeeds { (result.0 is not none) == is_numbered(packed) }
  claim if succeeds and result.0 is some(table) {
    numbering.starts_with_table(packed[4..]) and table.numbers() == numbers_in(packed)
  }

  if not packed.starts_with(numbered_magic) { return (none, 0) }
  (table, size) = Numbering.open(packed[numbered_magic.size..]) catch error {
    fail match error {
      :truncated => OpenError.truncated
      :impossible => OpenError.bad_numbers
    }
  }

  plain_at = numbered_magic.size + size
  if packed.size - plain_at < header_size { fail :truncated }
  (table, plain_at)
}

// Reads the captions of a plain pack by their positions, from 0. It knows no exhibit numbers.
type PlainReader {
  count: Size,
  longest: Size,
  coded: [u8],
  bit_count: Position,
  boundaries: Index,
  tables: Decoder,
  packed: ProofOnly<List<u8>>,
} where boundaries.size == count + 1 and bit_count <= 8 * coded.size
  claim is_plain_pack(@packed) and @count == count_in(@packed) and @longest == longest_in(@packed)
  claim @coded == coded_in(@packed) and @bit_count == bit_count_in(@packed)
  claim @boundaries.is_of(index_in(@packed), @bit_count)
  claim @tables.lengths == lengths_in(@packed)

fn open_plain(packed: [u8]) -> PlainReader fails OpenError {
  claim never panics
  claim terminates
  claim succeeds == is_plain_pack(packed)
  claim if succeeds { result.packed == packed }
  claim if succeeds {
    result.longest <= 8 * packed.size and result.count <= 8 * packed.size
  }

  if not packed.starts_with(magic) { fail :not_a_pack }
  if packed.size < header_size { fail :truncated }
  count = Position.of(packed.load_be64(count_at)) else fail :bad_header
  longest = Size.of(packed.load_be64(longest_at)) else fail :bad_header
  bit_count = Position.of(packed.load_be64(bit_count_at)) else fail :bad_header

  // Each byte takes at least a bit.
  if longest > bit_count { fail :bad_header }

  shared_code = Code(stored_lengths(packed)) catch error {
    fail match error {
      :oversubscribed => OpenError.oversubscribed_code
      :incomplete => OpenError.incomplete_code
    }
  }

  index_at = header_size + bit_count.ceil_div(8)
  if index_at >= packed.size { fail :truncated }
  boundaries = Index.open(packed[index_at..], count + 1, bit_count) else fail :bad_index
  if boundaries.at(0) != 0 or boundaries.at(count) != bit_count { fail :bad_index }

  // The caller will make a buffer of this size, so one caption alone has to have that many bits.
  if longest > 0 and not boundaries.has_gap_of(longest) { fail :bad_header }

  coded = packed[header_size..index_at]
  tables = Decoder(shared_code)
  PlainReader { count, longest, coded, bit_count, boundaries, tables, packed: proof_only(packed) }
}

fn stored_lengths(packed: [u8]) -> Lengths {
  require packed.size >= header_size
  claim never panics
  claim result == lengths_in(packed)

  var stored: Lengths = [0; symbol_count]
  for pair in 0..symbol_count / 2 {
    stored[2 * pair] = packed[lengths_at + pair] >> 4
    stored[2 * pair + 1] = packed[lengths_at + pair] & 0xf
  }

  stored
}

fn PlainReader.read(self, position: Int, edit buffer: [u8]) -> Size fails ReadError {
  claim never panics
  claim terminates
  claim (fails :no_such_caption) == (position < 0 or position >= @count)
  claim if fails :buffer_too_small { buffer == old buffer }
  claim if buffer.size >= @longest { never (fails :buffer_too_small) }
  claim if succeeds { result <= buffer.size and result <= @longest }
  claim if succeeds {
    0 <= @boundaries.at(position) <= @boundaries.at(position + 1) <= 8 * @coded.size
  }

  // It gives the text that walking the code bit by bit gives, or fails for the same reason.
  spec size = (old buffer).size
  claim if fails error {
    caption_at(@packed, position, size) fails reason and reason == error
  }

  claim if succeeds {
    caption_at(@packed, position, size) returns text and buffer[..result] == text
  }

  claim if succeeds { buffer[result..] == (old buffer)[result..] }

  (bytes, start, end) = @bits_of(position)
  room = min(buffer.size, @longest)

  {
    // If the caption may not fit, that's found out before anything is written.
    if room < @longest { _ = @tables.measure(bytes, start, end, room) }
    @tables.decode(bytes, start, end, edit buffer[..room])
  } catch error {
    fail @read_error(error, room)
  }
}

fn PlainReader.preview(self, position: Int, edit buffer: [u8]) -> Preview fails ReadError {
  claim never panics
  claim terminates
  claim (fails :no_such_caption) == (position < 0 or position >= @count)
  claim if fails { buffer == old buffer }
  claim never (fails :buffer_too_small)
  claim if fails error {
    caption_at(@packed, position, @longest) fails reason and reason == error
  }

  claim if succeeds {
    caption_at(@packed, position, @longest) returns text
      and is_preview_of(text, result, old buffer, buffer)
  }

  (bytes, start, end) = @bits_of(position)

  // The cut isn't known until the buffer is full, so the bytes that may be past it are saved.
  tail_at = max(buffer.size - cut.max_shortfall, 0)
  var tail = [u8(0); cut.max_shortfall]
  tail[..buffer.size - tail_at].copy_from(buffer[tail_at..])

  (kept, left_out) = @tables.decode_start(bytes, start, end, @longest, edit buffer) catch error {
    fail @read_error(error, @longest)
  }

  next = left_out else return Preview { size: kept, has_more: false }
  size = cut.shown_size(buffer, next)
  buffer[size..].copy_from(tail[size - tail_at..kept - tail_at])
  Preview { size, has_more: true }
}

// The bytes that a caption has bits in, and the bits of those at which it starts and ends. The
// decoder loads whole words, so it's only given these bytes, to keep it from touching the rest.
inline fn PlainReader.bits_of(self, position: Int) -> ([u8], Int, Int) fails ReadError {
  // A walk of those bits finds what it would find in the whole coded text.
  spec from = boundary_in(@packed, position)
  spec to = boundary_in(@packed, position + 1)
  claim if succeeds {
    every room: Int {
      walk.walk(@tables.lengths, result.0, result.1, result.2, room)
        == walk.walk(@tables.lengths, @coded, from, to, room)
    }
  } by {
    walk.same_walk(@tables.lengths, result.0, result.1, result.2, room, @coded, from - result.1)
  }

  if not (0 <= position < @count) { fail :no_such_caption }
  start = @boundaries.at(position)
  end = @boundaries.at(position + 1)
  if not (start <= end <= @bit_count) { fail :out_of_bounds }
  (@coded[start / 8..end.ceil_div(8)], start % 8, end - 8 * (start / 8))
}

// What it means if decoding a caption fails, with room for that many bytes. Running out of room is
// only damage if there was enough for the longest caption.
fn PlainReader.read_error(self, error: DecodeError, room: Size) -> ReadError {
  match error {
    :unknown_code => :unknown_code
    :cut_short => :overrun
    :output_full => if room < @longest { :buffer_too_small } else { :too_long }
  }
}
