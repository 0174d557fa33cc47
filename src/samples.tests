// Code lengths for the tests of several modules.

import random
import ./lengths { Length, Lengths, max_length, symbol_count }

// Gives the first symbols these lengths, and the rest no code.
pub fn lengths_of(first: [Length]) -> Lengths {
  var lengths: Lengths = [0; symbol_count]
  for symbol, length in first { lengths[symbol] = length }
  lengths
}

// Any complete code, made by splitting the leaves of a tree and dealing them out to symbols.
pub fn random_lengths(seed: u32) -> Lengths {
  var rng = random.new(seed)
  var leaves: List<Length> = [1, 1]
  size = rng.between(2, symbol_count)

  // Splitting the newest leaf makes a deep tree, and splitting any leaf makes a bushy one.
  depth_bias = rng.float()
  while leaves.size < size {
    at = if rng.chance(depth_bias) { leaves.size - 1 } else { rng.below(leaves.size) }
    if leaves[at] == max_length {
      leaves.swap(at, rng.below(leaves.size))
    } else {
      leaves[at] += 1
      leaves.push(leaves[at])
    }
  }

  var lengths = lengths_of(leaves)
  rng.shuffle(edit lengths)
  lengths
}
