// Counts how often each byte occurs in some captions.

import ./lengths { Counts, symbol_count }

// Below this many bytes, clearing and adding up a table of pairs takes longer than it saves.
const min_size_for_pairs = 1 << 16

// How many captions ahead to start loading. Each may be anywhere in memory.
const lookahead = 6

pub fn count_bytes(captions: [[u8]]) -> Counts {
  if captions.sum(caption => caption.size) >= min_size_for_pairs { return count_in_pairs(captions) }

  var counts = [0; symbol_count]
  for caption in captions {
    for byte in caption { counts[byte] += 1 }
  }

  counts
}

// Counting is limited by its stores, and this has one for every two bytes.
simd fn count_in_pairs(captions: [[u8]]) -> Counts {
  // The tallies are narrow so that they stay in the cache, and a pair is noted each time its tally
  // wraps. Adding to the counts there would be slower, since the compiler drops the branch.
  var counts = [0; symbol_count], tallies = [u16(0); 1 << 16], wrapped = List<u16>()
  for number, caption in captions {
    prefetch_after(captions, number)
    for group in 0..caption.size / 8 {
      for i in 0..4 {
        pair = caption.load_le16(8 * group + 2 * i)
        tally = tallies[pair] +% 1
        tallies[pair] = tally
        if tally == 0 { wrapped.push(pair) }
      }
    }

    for byte in caption.last_items(caption.size % 8) { counts[byte] += 1 }
  }

  for pair in wrapped {
    for byte in pair.le_bytes() { counts[byte] += 1 << 16 }
  }

  var by_first = [u32(0); symbol_count]
  for second in 0..symbol_count {
    var total = u32(0)
    for first in 0..symbol_count {
      tally = u32(tallies[symbol_count * second + first])
      by_first[first] += tally
      total += tally
    }

    counts[second] += total
  }

  for first, total in by_first { counts[first] += total }
  counts
}

// Starts loading a caption that a loop will reach soon after this one.
pub inline fn prefetch_after(captions: [[u8]], number: Size) {
  later = captions.get(number + lookahead) else return
  for line in 0..8 { later.prefetch(64 * line) }
}
