// Why tallying pairs of bytes counts each byte.

part of counting

// The tallies of the pairs that begin with a byte, among those whose second is below a limit.
spec fn as_first(tallies: Tallies, byte: Int, limit: Int) -> Int {
  opaque

  claim 0 <= result <= 65_535 * max(limit, 0)

  if limit <= 0 {
    0
  } else {
    as_first(tallies, byte, limit - 1) + (tallies.get(256 * (limit - 1) + byte) else 0)
  }
}

spec fn as_second(tallies: Tallies, byte: Int, limit: Int) -> Int {
  opaque

  claim 0 <= result <= 65_535 * max(limit, 0)

  if limit <= 0 {
    0
  } else {
    as_second(tallies, byte, limit - 1) + (tallies.get(256 * byte + limit - 1) else 0)
  }
}

spec fn times_in(pair: u16, byte: Int) -> Int { Int(pair % 256 == byte) + Int(pair / 256 == byte) }

spec fn times_wrapped(wrapped: [u16], byte: Int) -> Int {
  claim result >= 0

  wrapped.sum(pair => times_in(pair, byte))
}

// Whether each of a text's bytes is in the counts, in a tally, or in a tally that has wrapped.
spec fn accounts_for(text: [u8], counts: Counts, tallies: Tallies, wrapped: [u16]) -> Bool {
  opaque
  every byte in 0..symbol_count {
    counts[byte] >= 0
      and occurrences(text, byte)
        == counts[byte]
          + as_first(tallies, byte, 256)
          + as_second(tallies, byte, 256)
          + 65_536 * times_wrapped(wrapped, byte)
  }
}

proof fn nothing_counted(counts: Counts, tallies: Tallies) {
  require every tally in tallies { tally == 0 }, every count in counts { count == 0 }
  claim accounts_for([], counts, tallies, [])
}

proof fn one_tally_changes(before: Tallies, after: Tallies, pair: u16, byte: Int, limit: Int) {
  require after == before.with_item_at(pair, after[pair]), 0 <= byte < 256, 0 <= limit <= 256
  decreases limit

  change = Int(after[pair]) - Int(before[pair])
  claim as_first(after, byte, limit)
    == as_first(before, byte, limit)
      + if pair % 256 == byte and pair / 256 < limit { change } else { 0 }
  claim as_second(after, byte, limit)
    == as_second(before, byte, limit)
      + if pair / 256 == byte and pair % 256 < limit { change } else { 0 }

  if limit > 0 { one_tally_changes(before, after, pair, byte, limit - 1) }
}

proof fn tallies_pair(
  text: [u8],
  longer: [u8],
  pair: u16,
  counts: Counts,
  before: Tallies,
  had_wrapped: [u16],
  after: Tallies,
  wrapped: [u16],
) {
  require accounts_for(text, counts, before, had_wrapped),
    longer == text + [u8(pair % 256), u8(pair / 256)]
  require after == before.with_item_at(pair, before[pair] +% 1)
  require wrapped == if after[pair] == 0 { had_wrapped + [pair] } else { had_wrapped }
  claim accounts_for(longer, counts, after, wrapped)

  prove every byte in 0..symbol_count {
    occurrences(longer, byte)
      == counts[byte]
        + as_first(after, byte, 256)
        + as_second(after, byte, 256)
        + 65_536 * times_wrapped(wrapped, byte)
  } by {
    one_tally_changes(before, after, pair, byte, 256)
  }
}

proof fn counts_single(text: [u8], single: u8, counts: Counts, tallies: Tallies, wrapped: [u16]) {
  require accounts_for(text, counts, tallies, wrapped), text.size < size_limit
  claim 0 <= counts[single] <= text.size
  claim accounts_for(
    text + [single],
    counts.with_item_at(single, counts[single] + 1),
    tallies,
    wrapped,
  )
}

// The text of the first captions grows by one caption at a time, and is never more than all of it.
pub proof fn next_caption(captions: [[u8]], number: Int) {
  require 0 <= number < captions.size
  claim text_of(captions[..number + 1]) == text_of(captions[..number]) + captions[number]
  claim text_of(captions) == text_of(captions[..number + 1]) + text_of(captions[number + 1..])
}

pub proof fn size_of_text(captions: [[u8]]) {
  claim text_of(captions).size == captions.sum(caption => caption.size)
}
