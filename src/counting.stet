// Counts how often each byte occurs in some captions.

part proofs/counting

import ./lengths { Counts, size_limit, symbol_count }

// Below this many bytes, clearing and adding up a table of pairs takes longer than it saves.
const min_size_for_pairs = 1 << 16

// How many captions ahead to start loading. Each may be anywhere in memory.
const lookahead = 6

type Tallies = [u16; 1 << 16]

pub spec fn text_of(captions: [[u8]]) -> [u8] { captions.flat_map(caption => caption) }

pub spec fn occurrences(text: [u8], byte: Int) -> Int {
  claim 0 <= result <= text.size

  text.count(other => other == byte)
}

pub spec fn are_counts_of(counts: Counts, text: [u8]) -> Bool {
  every byte in 0..symbol_count { counts[byte] == occurrences(text, byte) }
}

pub fn count_bytes(captions: [[u8]]) -> Counts {
  proved require text_of(captions).size < size_limit
  claim never panics
  claim are_counts_of(result, text_of(captions))

  if total_size(captions) >= min_size_for_pairs { return count_in_pairs(captions) }

  var counts = [0; symbol_count]
  for number, caption in captions {
    invariant are_counts_of(counts, text_of(captions[..number]))

    proof next_caption(captions, number)
    for at, byte in caption {
      invariant are_counts_of(counts, text_of(captions[..number]) + caption[..at])

      counts[byte] += 1
    }
  }

  counts
}

fn total_size(captions: [[u8]]) -> Int {
  proved require text_of(captions).size < size_limit
  claim never panics

  proof size_of_text(captions)
  captions.sum(caption => caption.size)
}

// Counting is limited by its stores, and this has one for every two bytes.
simd fn count_in_pairs(captions: [[u8]]) -> Counts {
  proved require text_of(captions).size < size_limit
  claim never panics
  claim are_counts_of(result, text_of(captions))

  // The tallies are narrow so that they stay in the cache, and a pair is noted each time its tally
  // wraps. Adding to the counts there would be slower, since the compiler drops the branch.
  var counts = [0; symbol_count], tallies = [u16(0); 1 << 16], wrapped = List<u16>()
  proof nothing_counted(counts, tallies)
  for number, caption in captions {
    invariant accounts_for(text_of(captions[..number]), counts, tallies, wrapped)

    spec earlier = text_of(captions[..number])
    prefetch_after(captions, number)
    for group in 0..caption.size / 8 {
      invariant accounts_for(earlier + caption[..8 * group], counts, tallies, wrapped)

      for i in 0..4 {
        spec (before, had_wrapped) = (tallies, wrapped)
        at = 8 * group + 2 * i
        pair = caption.load_le16(at)
        tally = tallies[pair] +% 1
        tallies[pair] = tally
        if tally == 0 { wrapped.push(pair) }
        proof tallies_pair(
          earlier + caption[..at],
          earlier + caption[..at + 2],
          pair,
          counts,
          before,
          had_wrapped,
          tallies,
          wrapped,
        )
      }
    }

    for at in caption.size - caption.size % 8..caption.size {
      invariant accounts_for(earlier + caption[..at], counts, tallies, wrapped)

      proof counts_single(earlier + caption[..at], caption[at], counts, tallies, wrapped)
      counts[caption[at]] += 1
    }
  }

  add_wrapped(edit counts, wrapped)
  add_tallies(edit counts, tallies)
  counts
}

inline fn add_wrapped(edit counts: Counts, wrapped: [u16]) {
  proved require every byte in 0..symbol_count {
    0 <= counts[byte] < size_limit - 65_536 * times_wrapped(wrapped, byte)
  }

  claim never panics
  claim every byte in 0..symbol_count {
    counts[byte] == (old counts)[byte] + 65_536 * times_wrapped(wrapped, byte)
  }

  for at, pair in wrapped {
    invariant every byte in 0..symbol_count {
      counts[byte] == (old counts)[byte] + 65_536 * times_wrapped(wrapped[..at], byte)
    }

    counts[pair % 256] += 1 << 16
    counts[pair / 256] += 1 << 16
  }
}

inline fn add_tallies(edit counts: Counts, tallies: Tallies) {
  proved require every byte in 0..symbol_count { 0 <= counts[byte] < size_limit }
  claim never panics
  claim every byte in 0..symbol_count {
    counts[byte]
      == (old counts)[byte] + as_first(tallies, byte, 256) + as_second(tallies, byte, 256)
  }

  var by_first = [u32(0); symbol_count]
  for second in 0..symbol_count {
    invariant every byte in 0..symbol_count { by_first[byte] == as_first(tallies, byte, second) }
    invariant every byte in 0..symbol_count {
      counts[byte]
        == (old counts)[byte] + if byte < second { as_second(tallies, byte, 256) } else { 0 }
    }

    var total = u32(0)
    for first in 0..symbol_count {
      invariant total == as_second(tallies, second, first)

      tally = u32(tallies[symbol_count * second + first])
      by_first[first] += tally
      total += tally
    }

    counts[second] += total
  }

  for first, total in by_first { counts[first] += total }
}

// Starts loading a caption that a loop will reach soon after this one.
pub inline fn prefetch_after(captions: [[u8]], number: Size) {
  later = captions.get(number + lookahead) else return
  for line in 0..8 { later.prefetch(64 * line) }
}
