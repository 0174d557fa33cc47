// A compact list of rising positions, any of which can be found in constant time.
//
//   1 byte    the width of an offset in bits, from 1 to 56
//   the rest  blocks of 32 positions, of which the last may be short, padded to a whole byte
//
// A block is its first position, in as many bits as the greatest position needs, and then the
// offset of each of its positions from that one.

part proofs/index

import ./bits { Width }

pub const block_size = 32

// A position has to fit in one field.
pub type Position = Int where 0 <= it < 1 << bits.max_width

// Eight blocks take a whole number of bytes, so an index can be made in pieces that each have a
// multiple of this many positions, apart from the last.
pub const piece_step = 8 * block_size

// Part of an index, whose offsets are only as wide as it needs itself.
pub type Piece {
  blocks: List<u8>,
  widths: Widths,
  pub readonly size: Size,

  // What it was made from, for claims.
  pub readonly positions: ProofOnly<List<Position>>,
  pub readonly greatest: ProofOnly<Position>,
}
  claim @size == @positions.size and @widths.base == width_for(@greatest)
  claim fit(@positions, @widths) and are_blocks(@blocks, @widths, @positions)

// The positions are in order, and the greatest is that of the whole index.
pub fn Piece.new(positions: [Position], greatest: Position) -> Piece {
  proved require are_in_order(positions, greatest)
  claim never panics
  claim result.positions == positions and result.greatest == greatest

  var widest: Position = 0
  for block in 0..positions.size.ceil_div(block_size) {
    first = block * block_size
    widest = max(widest, positions[min(first + block_size, positions.size) - 1] - positions[first])
  }

  widths = Widths { base: width_of(greatest), offset: width_of(widest) }
  Piece {
    blocks: blocks_of(positions, widths),
    widths,
    size: positions.size,
    positions: proof_only(positions),
    greatest: proof_only(greatest),
  }
}

fn blocks_of(positions: [Position], widths: Widths) -> List<u8> {
  proved require fit(positions, widths)
  claim never panics
  claim are_blocks(result, widths, positions)

  var writer = bits.Writer(widths.bit_count(positions.size))
  for number, position in positions {
    invariant writer.position == bits_for(number, widths)

    // Each position that's been written can be read back.
    invariant has_positions(writer.bytes, widths, positions[..number])
    invariant number % 32 == 0
      or number_at(writer.bytes, block_start(number, widths), widths.base)
        == positions[number - number % 32]

    spec before = writer.bytes
    if number % block_size == 0 { writer.put(u64(position), widths.base) }
    spec with_base = writer.bytes
    writer.put(u64(position - positions[number - number % block_size]), widths.offset)
    proof {
      fields_of(writer.bytes, widths, number)
      same_positions(before, writer.bytes, widths, positions[..number])
      bits.same_number(with_base, block_start(number, widths), widths.base, writer.bytes, 0)
    }
  }

  spec all = writer.bytes
  blocks = writer.finish()
  proof same_positions(all, blocks, widths, positions)
  blocks
}

pub spec fn positions_of(pieces: [Piece]) -> [Position] {
  pieces.flat_map(piece => piece.positions)
}

// Whether the bytes are an index of just these positions.
pub spec fn holds(bytes: [u8], greatest: Int, positions: [Position]) -> Bool {
  is_index(bytes, positions.size, greatest)
    and every n in 0..positions.size { position_in(bytes, greatest, n) == positions[n] }
}

// Appends the index that the pieces make up.
pub fn append(take bytes: List<u8>, pieces: [Piece]) -> List<u8> {
  proved require every k in 0..pieces.size - 1 { pieces[k].size % piece_step == 0 }
  proved require pieces.size > 0, every piece in pieces { piece.greatest == pieces[0].greatest }
  claim never panics
  claim result.size > bytes.size and result[..bytes.size] == bytes
  claim holds(result[bytes.size..], pieces[0].greatest, positions_of(pieces))

  offset = pieces.map(piece => piece.widths.offset).max() else 1
  bytes.push(u8(offset))
  spec (start, widths) = (bytes, Widths { base: pieces[0].widths.base, offset })
  proof unfold bits_for(0, widths)
  for k, piece in pieces {
    invariant k == pieces.size or positions_of(pieces[..k]).size % piece_step == 0

    spec before = bytes
    if piece.widths.offset == offset {
      bytes.extend(piece.blocks)
    } else {
      bytes.append(piece.widened(offset))
    }

    proof blocks_join(
      before[start.size..],
      positions_of(pieces[..k]),
      bytes[before.size..],
      piece.positions,
      widths,
    )
  }

  proof unfold bits_for(positions_of(pieces).size, widths)
  bytes
}

// Returns the piece's blocks with wider offsets.
fn Piece.widened(self, offset: Width) -> List<u8> {
  proved require offset >= @widths.offset
  claim never panics
  claim are_blocks(result, Widths { ..@widths, offset }, @positions)

  narrow = Index { blocks: @blocks, widths: @widths, size: @size }
  positions = List.filled_by(@size, number => Position(narrow.at(number)))
  blocks_of(positions, Widths { ..@widths, offset })
}

// Returns enough bytes of room for appending an index, if no block spans more than `widest`.
pub fn room(size: Size, widest: Position, greatest: Position) -> Size {
  proved require size <= Size.max_items() + 1

  widths = Widths { base: width_of(greatest), offset: width_of(widest) }
  1 + widths.bit_count(size).ceil_div(8)
}

// Whether the bytes are just long enough for an index of that many positions.
pub spec fn is_index(bytes: [u8], size: Int, greatest: Int) -> Bool {
  offset = bytes.first() else return false
  bit_count = size.ceil_div(32) * width_for(greatest) + size * offset
  1 <= offset <= 56 and bytes.size == 1 + bit_count.ceil_div(8)
}

// The position that an index has for a number.
pub spec fn position_in(bytes: [u8], greatest: Int, number: Int) -> Int {
  claim result >= 0

  offset = bytes.first() else return 0
  position_in_blocks(bytes[1..], width_for(greatest), offset, number)
}

spec fn position_in_blocks(blocks: [u8], base: Int, offset: Int, number: Int) -> Int {
  opaque

  claim result >= 0

  block_at = (number / 32) * (base + 32 * offset)
  bits.number_at(blocks, block_at, base)
    + bits.number_at(blocks, block_at + base + (number % 32) * offset, offset)
}

spec fn width_for(greatest: Int) -> Int { max(u64.wrap(greatest).bit_width(), 1) }

pub type Index { blocks: [u8], widths: Widths, pub readonly size: Size }
  where widths.bit_count(size) <= 8 * blocks.size

pub spec fn Index.is_of(self, bytes: [u8], greatest: Int) -> Bool {
  bytes.size > 0
    and @blocks == bytes[1..]
    and @widths.base == width_for(greatest)
    and @widths.offset == bytes[0]
}

pub fn Index.open(bytes: [u8], size: Size, greatest: Position) -> Index? {
  claim never panics
  claim (result is not none) == is_index(bytes, size, greatest)
  claim if result is some(index) { index.size == size and index.is_of(bytes, greatest) }

  widths = Widths { base: width_of(greatest), offset: try Width.of(try bytes.first()) }
  blocks = bytes[1..]
  if widths.bit_count(size).ceil_div(8) != blocks.size { return none }
  Index { blocks, widths, size }
}

// If the bytes are damaged, the positions may be out of order or beyond the greatest.
pub fn Index.at(self, number: Size) -> Int {
  require number < @size
  claim never panics
  claim result == position_in_blocks(@blocks, @widths.base, @widths.offset, number)

  block_at = (number / block_size) * (@widths.base + block_size * @widths.offset)
  offset_at = block_at + @widths.base + (number % block_size) * @widths.offset
  bits.field(@blocks, block_at, @widths.base) + bits.field(@blocks, offset_at, @widths.offset)
}

// Whether some position is at least that far beyond the one before it. It stops at the first.
pub fn Index.has_gap_of(self, least: Size) -> Bool {
  claim never panics
  claim result == any n in 0..@size - 1 { @at(n + 1) - @at(n) >= least }

  for number in 0..@size - 1 {
    if @at(number + 1) - @at(number) >= least { return true }
  }

  false
}

type Widths { base: Width, offset: Width }

fn Widths.bit_count(self, size: Size) -> Int { size.ceil_div(block_size) * @base + size * @offset }

// No field is empty, so that a few bytes can't claim to hold a vast number of positions.
fn width_of(greatest: Position) -> Width {
  claim result == width_for(greatest) and greatest < 1 << result

  max(u64(greatest).bit_width(), 1)
}
