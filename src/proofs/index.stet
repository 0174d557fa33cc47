// Why each position reads back from where it was written, in a piece and in the whole index.

part of index

import ../bits { number_at, same_bits }

spec fn are_in_order(positions: [Position], greatest: Int) -> Bool {
  every j in 0..positions.size {
    positions[j] <= greatest and every i in 0..j { positions[i] <= positions[j] }
  }
}

// Whether each block's first position, and each offset from that, fits in its field.
spec fn fit(positions: [Position], widths: Widths) -> Bool {
  every n in 0..positions.size {
    positions[n] < 1 << widths.base
      and 0 <= positions[n] - positions[n - n % 32] < 1 << widths.offset
  }
}

// How many bits that many positions take.
spec fn bits_for(size: Int, widths: Widths) -> Int {
  opaque
  size.ceil_div(32) * widths.base + size * widths.offset
}

spec fn block_start(number: Int, widths: Widths) -> Int { bits_for(number - number % 32, widths) }

// Whether some blocks begin with these positions.
spec fn has_positions(blocks: [u8], widths: Widths, positions: [Position]) -> Bool {
  every n in 0..positions.size {
    position_in_blocks(blocks, widths.base, widths.offset, n) == positions[n]
  }
}

spec fn are_blocks(blocks: [u8], widths: Widths, positions: [Position]) -> Bool {
  opaque

  claim if result { blocks.size == bits_for(positions.size, widths).ceil_div(8) }

  blocks.size == bits_for(positions.size, widths).ceil_div(8)
    and has_positions(blocks, widths, positions)
}

// A position's offset is the last of the bits for the positions up to it.
proof fn fields_of(blocks: [u8], widths: Widths, number: Int) {
  require number >= 0
  claim bits_for(number + 1, widths)
    == bits_for(number, widths) + widths.offset + if number % 32 == 0 { widths.base } else { 0 }
  claim 0
    <= block_start(number, widths)
    <= bits_for(number + 1, widths) - widths.offset - widths.base
  claim bits_for(number + 1, widths) <= 112 * (number + 1)
  claim position_in_blocks(blocks, widths.base, widths.offset, number)
    == number_at(blocks, block_start(number, widths), widths.base)
      + number_at(blocks, bits_for(number + 1, widths) - widths.offset, widths.offset)
}

// The positions depend only on their own bits.
proof fn same_positions(a: [u8], b: [u8], widths: Widths, positions: [Position]) {
  require has_positions(a, widths, positions),
    same_bits(a, 0, bits_for(positions.size, widths), b, 0)
  claim every n in 0..positions.size {
    position_in_blocks(b, widths.base, widths.offset, n) == positions[n]
  }
}

proof fn after_whole_pieces(earlier: Int, size: Int, widths: Widths) {
  require earlier >= 0, earlier % piece_step == 0, size >= 0
  claim bits_for(earlier, widths) % 8 == 0
  claim bits_for(earlier + size, widths) == bits_for(earlier, widths) + bits_for(size, widths)

  prove bits_for(earlier, widths) == 8 * ((earlier / 256) * (widths.base + 32 * widths.offset))
}

proof fn blocks_join(a: [u8], first: [Position], b: [u8], second: [Position], widths: Widths) {
  require are_blocks(a, widths, first), are_blocks(b, widths, second), first.size % piece_step == 0
  claim are_blocks(a + b, widths, first + second)

  unfold are_blocks(b, widths, second)
  after_whole_pieces(first.size, second.size, widths)
  same_positions(a, a + b, widths, first)
  prove every m in first.size..first.size + second.size {
    position_in_blocks(a + b, widths.base, widths.offset, m) == second[m - first.size]
  } by {
    n = m - first.size
    fields_of(b, widths, n)
    fields_of(a + b, widths, m)
    bits.same_number(b, block_start(n, widths), widths.base, a + b, 8 * a.size)
    bits.same_number(b, bits_for(n + 1, widths) - widths.offset, widths.offset, a + b, 8 * a.size)
  }
}
