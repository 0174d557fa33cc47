// Reads and writes fields of bits. A byte's highest bit comes first, and so does a field's.

// The widest field. With up to 7 earlier bits of its first byte, it fits in one 64-bit word.
pub const max_width = 56

pub type Width = Int where 1 <= it <= max_width

// Returns the bits from a position on, at the top of a word. The first 57 or more are real, unless
// the bytes end before that, and the rest are zeros.
pub inline fn peek(bytes: [u8], at: Int) -> u64 {
  require 0 <= at <= 8 * bytes.size

  bytes[at >> 3..].load_le64_padded().swap_bytes() <<% (at & 7)
}

pub fn field(bytes: [u8], at: Int, width: Width) -> Size {
  require 0 <= at <= 8 * bytes.size - width

  Int(peek(bytes, at) >> (64 - width))
}

// Appends fields to some bytes. It only has to grow if it's given more bits than it expected.
pub type Writer {
  bytes: List<u8>,
  position: Int,    // In bits, from the start of the bytes.
  recent: u64 = 0,  // The last bits that were written, at the bottom of the word.
} where position >= 0

pub fn Writer.new(take bytes: List<u8>, expected_bits: Size) -> Writer {
  position = 8 * bytes.size

  // Each field is stored as a whole word, so the last needs some bytes to spare.
  bytes.grow_by(expected_bits / 8 + 8, 0)
  Writer { bytes, position }
}

pub fn Writer.bit_position(self) -> Int { @position }

pub inline fn Writer.put(edit self, value: u64, width: Width) {
  require value >> width == 0

  at = @position >> 3
  if at > @bytes.size - 8 { @bytes.grow_to(at + 8, 0) }

  @recent = (@recent <<% width) | value
  @bytes.store_be64(at, @recent <<% (64 - (@position & 7) - width))
  @position += width
}

// Returns the bytes, with the last one padded with zeros.
pub fn Writer.finish(take self) -> List<u8> {
  @bytes.truncate(@position.ceil_div(8))
  take @bytes
}
