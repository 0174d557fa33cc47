// A compact list of rising positions, any of which can be found in constant time.
//
//   1 byte    the width of an offset in bits, from 1 to 56
//   the rest  blocks of 32 positions, of which the last may be short, padded to a whole byte
//
// A block is its first position, in as many bits as the greatest position needs, and then the
// offset of each of its positions from that one.

import ./bits { Width }

pub const block_size = 32

// A position has to fit in one field.
pub type Position = Int where 0 <= it < 1 << bits.max_width

// Eight blocks take a whole number of bytes, so an index can be made in pieces that each have a
// multiple of this many positions, apart from the last.
pub const piece_step = 8 * block_size

// Part of an index, whose offsets are only as wide as it needs itself.
pub type Piece { blocks: List<u8>, widths: Widths, size: Size }

// The positions are in order, and the greatest is that of the whole index.
pub fn Piece.new(positions: [Position], greatest: Position) -> Piece {
  var widest: Position = 0
  for block in positions.chunks(block_size) {
    widest = max(widest, block[block.size - 1] - block[0])
  }

  widths = Widths { base: width_of(greatest), offset: width_of(widest) }
  Piece { blocks: blocks_of(positions, widths), widths, size: positions.size }
}

fn blocks_of(positions: [Position], widths: Widths) -> List<u8> {
  var writer = bits.Writer([], widths.bit_count(positions.size))
  for block in positions.chunks(block_size) {
    writer.put(u64(block[0]), widths.base)
    for position in block { writer.put(u64(position - block[0]), widths.offset) }
  }

  writer.finish()
}

// Appends the index that the pieces make up.
pub fn append(take bytes: List<u8>, pieces: [Piece]) -> List<u8> {
  require every k in 0..pieces.size - 1 { pieces[k].size % piece_step == 0 }

  offset = pieces.map(piece => piece.widths.offset).max() else 1
  bytes.push(u8(offset))
  for piece in pieces {
    if piece.widths.offset == offset {
      bytes.extend(piece.blocks)
    } else {
      narrow = Index { blocks: piece.blocks, widths: piece.widths, size: piece.size }
      positions = List.filled_by(piece.size, number => Position(narrow.position(number)))
      bytes.append(blocks_of(positions, Widths { ..piece.widths, offset }))
    }
  }

  bytes
}

// Returns enough bytes of room for appending an index, if no block spans more than `widest`.
pub fn room(size: Size, widest: Position, greatest: Position) -> Size {
  widths = Widths { base: width_of(greatest), offset: width_of(widest) }
  1 + widths.bit_count(size).ceil_div(8)
}

// Whether the bytes are just long enough for an index of that many positions.
pub spec fn is_index(bytes: [u8], size: Int, greatest: Int) -> Bool {
  offset = bytes.first() else return false
  bit_count = size.ceil_div(32) * width_for(greatest) + size * offset
  1 <= offset <= 56 and bytes.size == 1 + bit_count.ceil_div(8)
}

// The position that an index has for a number.
pub spec fn position_in(bytes: [u8], greatest: Int, number: Int) -> Int {
  claim result >= 0

  offset = bytes.first() else return 0
  position_in_blocks(bytes[1..], width_for(greatest), offset, number)
}

spec fn position_in_blocks(blocks: [u8], base: Int, offset: Int, number: Int) -> Int {
  opaque

  claim result >= 0

  block_at = (number / 32) * (base + 32 * offset)
  bits.number_at(blocks, block_at, base)
    + bits.number_at(blocks, block_at + base + (number % 32) * offset, offset)
}

spec fn width_for(greatest: Int) -> Int { max(u64.wrap(greatest).bit_width(), 1) }

pub type Index { blocks: [u8], widths: Widths, pub readonly size: Size }
  where widths.bit_count(size) <= 8 * blocks.size

pub spec fn Index.is_of(self, bytes: [u8], greatest: Int) -> Bool {
  bytes.size > 0
    and @blocks == bytes[1..]
    and @widths.base == width_for(greatest)
    and @widths.offset == bytes[0]
}

pub fn Index.open(bytes: [u8], size: Size, greatest: Position) -> Index? {
  claim never panics
  claim (result is not none) == is_index(bytes, size, greatest)
  claim if result is some(index) { index.size == size and index.is_of(bytes, greatest) }

  widths = Widths { base: width_of(greatest), offset: try Width.of(try bytes.first()) }
  blocks = bytes[1..]
  if widths.bit_count(size).ceil_div(8) != blocks.size { return none }
  Index { blocks, widths, size }
}

// If the bytes are damaged, the positions may be out of order or beyond the greatest.
pub fn Index.position(self, number: Size) -> Int {
  require number < @size
  claim never panics
  claim result == position_in_blocks(@blocks, @widths.base, @widths.offset, number)

  block_at = (number / block_size) * (@widths.base + block_size * @widths.offset)
  offset_at = block_at + @widths.base + (number % block_size) * @widths.offset
  bits.field(@blocks, block_at, @widths.base) + bits.field(@blocks, offset_at, @widths.offset)
}

type Widths { base: Width, offset: Width }

fn Widths.bit_count(self, size: Size) -> Int { size.ceil_div(block_size) * @base + size * @offset }

// No field is empty, so that a few bytes can't claim to hold a vast number of positions.
fn width_of(greatest: Position) -> Width { max(u64(greatest).bit_width(), 1) }
