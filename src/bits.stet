// Reads and writes fields of bits. A byte's highest bit comes first, and so does a field's.

part proofs/bits, proofs/writing

// The widest field. With up to 7 earlier bits of its first byte, it fits in one 64-bit word.
pub const max_width = 56

pub type Width = Int where 1 <= it <= max_width

// The bit at a position, or 0 beyond the bytes.
pub spec fn bit(bytes: [u8], at: Int) -> Int {
  opaque

  claim 0 <= result <= 1

  if 0 <= at < 8 * bytes.size { (bytes[at / 8] >> (7 - at % 8)) & 1 } else { 0 }
}

// The number that some bits make, read one at a time.
pub spec fn number_at(bytes: [u8], at: Int, width: Int) -> Int {
  opaque

  claim result >= 0

  if width <= 0 {
    0
  } else {
    2 * number_at(bytes, at, width - 1) + bit(bytes, at + width - 1)
  }
}

// Whether the bits of `a` from start up to end are in `b` too, that many places further on.
pub spec fn same_bits(a: [u8], start: Int, end: Int, b: [u8], further: Int) -> Bool {
  every at in start..end { bit(a, at) == bit(b, at + further) }
}

// Whether the top of a word has that many of the bits from a position on.
pub spec fn shows(window: u64, bytes: [u8], at: Int, width: Int) -> Bool {
  opaque
  0 <= width <= 64 and every i in 0..width { word_bit(window, 63 - i) == bit(bytes, at + i) }
}

// Returns the bits from a position on, at the top of a word. The first 57 or more are real, unless
// the bytes end before that, and the rest are zeros.
pub inline fn peek(bytes: [u8], at: Int) -> u64 {
  require 0 <= at <= 8 * bytes.size
  claim shows(result, bytes, at, 57)

  proof padded_load_shows(bytes, at)
  bytes[at >> 3..].load_le64_padded().swap_bytes() <<% (at & 7)
}

pub fn field(bytes: [u8], at: Int, width: Width) -> Size {
  require 0 <= at <= 8 * bytes.size - width
  claim result == number_at(bytes, at, width)

  proof top_bits(peek(bytes, at), bytes, at, 57, width)
  Int(peek(bytes, at) >> (64 - width))
}

// Writes fields end to end. It only has to grow if it's given more bits than it expected.
pub type Writer {
  pub readonly bytes: List<u8>,
  pub readonly position: Int,  // In bits, from the start of the bytes.
  recent: u64 = 0,             // The last bits that were written, at the bottom of the word.
} where position >= 0
  claim is_stored(@bytes, @position, @recent)

pub fn Writer.new(expected_bits: Size) -> Writer {
  claim result.position == 0

  // Each field is stored as a whole word, so the last needs some bytes to spare.
  Writer { bytes: List.filled(expected_bits / 8 + 8, u8(0)), position: 0 }
}

pub inline fn Writer.put(edit self, value: u64, width: Width) {
  require value >> width == 0
  claim never panics
  claim @position == old @position + width and number_at(@bytes, old @position, width) == value
  claim same_bits(old @bytes, 0, old @position, @bytes, 0)

  at = @position >> 3
  if at > @bytes.size - 8 { @bytes.grow_to(at + 8, 0) }

  @recent = (@recent <<% width) | value
  @bytes.store_be64(at, @recent <<% (64 - (@position & 7) - width))
  @position += width
  proof puts_field(old @bytes, @bytes, old @position, old @recent, value, width)
}

// Returns the bytes, with the last one padded with zeros.
pub fn Writer.finish(take self) -> List<u8> {
  claim result.size == @position.ceil_div(8) and same_bits(@bytes, 0, @position, result, 0)

  size = @position.ceil_div(8)
  var bytes = take @bytes
  bytes.truncate(size)
  bytes
}
