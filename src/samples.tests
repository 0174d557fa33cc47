// Sample data for the tests of several modules.

import random
import ./lengths { Length, Lengths, max_length, symbol_count }

// Gives the first symbols these lengths, and the rest no code.
pub fn lengths_of(first: [Length]) -> Lengths {
  var lengths: Lengths = [0; symbol_count]
  for symbol, length in first { lengths[symbol] = length }
  lengths
}

// Any complete code, made by splitting the leaves of a tree and dealing them out to symbols.
pub fn random_lengths(seed: u32) -> Lengths {
  var rng = random.new(seed)
  var leaves: List<Length> = [1, 1]
  size = rng.between(2, symbol_count)

  // Splitting the newest leaf makes a deep tree, and splitting any leaf makes a bushy one.
  depth_bias = rng.float()
  while leaves.size < size {
    at = if rng.chance(depth_bias) { leaves.size - 1 } else { rng.below(leaves.size) }
    if leaves[at] == max_length {
      leaves.swap(at, rng.below(leaves.size))
    } else {
      leaves[at] += 1
      leaves.push(leaves[at])
    }
  }

  var lengths = lengths_of(leaves)
  rng.shuffle(edit lengths)
  lengths
}

// Some bytes that all have codes. Long codes are as likely as short ones.
pub fn random_caption(lengths: Lengths, seed: u32, size: Size) -> List<u8> {
  var rng = random.new(seed)
  symbols = List.filled_by(symbol_count, symbol => u8(symbol)).filter(symbol => lengths[symbol] > 0)
  List.filled_by(size, _ => symbols[rng.below(symbols.size)])
}

// Turns 0s and 1s into bytes, highest bit first, and pads the last with zeros.
pub fn bytes_of(spelled: Str) -> List<u8> {
  var bytes = List.filled(spelled.size.ceil_div(8), u8(0))
  for at, digit in spelled.bytes {
    if digit == '1' { bytes[at / 8] |= u8(0x80) >> (at % 8) }
  }

  bytes
}
