// Why a lane's symbols are the caption's, though it reads them from a copy with a barrier in it.

part of decoder

spec fn Lane.found(self, k: Int, symbols: Buffer) -> [u8] {
  require 0 <= k < lane_count

  symbols[k * region..k * region + @count]
}

// Whether lane k has added the symbols that its copy spells from where it was to where it is.
spec fn Lane.has_run(
  self,
  k: Int,
  symbols: Buffer,
  was: Lane,
  had: Buffer,
  lengths: Lengths,
  copies: Buffer,
) -> Bool {
  require 0 <= k < lane_count

  base = 8 * region * k
  @origin == was.origin
    and advances(lengths, copies, base + was.at, was.found(k, had), base + @at, @found(k, symbols))
}

spec fn have_run(
  lanes: Lanes,
  symbols: Buffer,
  were: Lanes,
  had: Buffer,
  lengths: Lengths,
  copies: Buffer,
) -> Bool {
  lanes[0].has_run(0, symbols, were[0], had, lengths, copies)
    and lanes[1].has_run(1, symbols, were[1], had, lengths, copies)
    and lanes[2].has_run(2, symbols, were[2], had, lengths, copies)
    and lanes[3].has_run(3, symbols, were[3], had, lengths, copies)
}

spec fn only_region_differs(k: Int, buffer: Buffer, before: Buffer) -> Bool {
  every i in 0..lane_count * region { k * region <= i < (k + 1) * region or buffer[i] == before[i] }
}

// Whether lane k's region has the caption's bytes from its origin on.
spec fn Lane.has_copy(self, k: Int, copies: Buffer, bytes: [u8]) -> Bool {
  require 0 <= k < lane_count

  @origin % 8 == 0
    and @origin < 8 * bytes.size
    and every i in k * region..k * region + min(copied_size, bytes.size - @origin / 8) {
      copies[i] == bytes[i - k * region + @origin / 8]
    }
}

// This is `spells`, except that a code which ends after the limit needn't be in the bytes.
spec fn may_spell(
  lengths: Lengths,
  bytes: [u8],
  start: Int,
  end: Int,
  text: [u8],
  limit: Int,
) -> Bool {
  opaque

  claim if result { start <= end }

  last = text.last() else return start == end
  (end > limit or has_code(lengths, bytes, end - lengths[last], last))
    and may_spell(lengths, bytes, start, end - lengths[last], text[..text.size - 1], limit)
}

proof fn spells_within_limit(
  lengths: Lengths,
  bytes: [u8],
  start: Int,
  end: Int,
  text: [u8],
  limit: Int,
) {
  require may_spell(lengths, bytes, start, end, text, limit), end <= limit
  decreases text.size
  claim spells(lengths, bytes, start, end, text)

  if text.last() is some(last) {
    spells_within_limit(lengths, bytes, start, end - lengths[last], text[..text.size - 1], limit)
  }
}

// What a copy spells is what the bytes do, as far as the two have the same bits.
proof fn follows_copy(
  lengths: Lengths,
  copies: [u8],
  from: Int,
  had: [u8],
  to: Int,
  has: [u8],
  bytes: [u8],
  further: Int,
  start: Int,
  limit: Int,
) {
  require may_spell(lengths, bytes, start, from + further, had, limit)
  require advances(lengths, copies, from, had, to, has)
  require same_bits(copies, from, limit - further, bytes, further)
  decreases has.size
  claim may_spell(lengths, bytes, start, to + further, has, limit)

  if has.size > had.size {
    length = lengths[has[has.size - 1]]
    follows_copy(
      lengths,
      copies,
      from,
      had,
      to - length,
      has[..has.size - 1],
      bytes,
      further,
      start,
      limit,
    )
    if to + further <= limit {
      bits.same_number(copies, to - length, length, bytes, further)
    }
  }
}

// Lane k started at a bound, was warm at one point, and then ran on with barriers in the copies.
proof fn lane_is_true(
  lengths: Lengths,
  bytes: [u8],
  k: Int,
  bound: Int,
  limit: Int,
  warm: Lane,
  warm_symbols: Buffer,
  clean: Buffer,
  lane: Lane,
  symbols: Buffer,
  barred: Buffer,
) {
  require 0 <= k < lane_count, warm.has_copy(k, clean, bytes)
  require warm.origin <= bound, limit <= min(warm.origin + 8 * copied_size, 8 * bytes.size)

  base = 8 * region * k

  require advances(
    lengths,
    clean,
    base + bound - warm.origin,
    [],
    base + warm.at,
    warm.found(k, warm_symbols),
  )
  require lane.has_run(k, symbols, warm, warm_symbols, lengths, barred)
  require same_bits(barred, base, base + limit - warm.origin, clean, 0)

  claim may_spell(lengths, bytes, bound, lane.position(), lane.found(k, symbols), limit)

  further = warm.origin - base
  follows_copy(
    lengths,
    clean,
    base + bound - warm.origin,
    [],
    base + warm.at,
    warm.found(k, warm_symbols),
    bytes,
    further,
    bound,
    limit,
  )
  follows_copy(
    lengths,
    barred,
    base + warm.at,
    warm.found(k, warm_symbols),
    base + lane.at,
    lane.found(k, symbols),
    bytes,
    further,
    bound,
    limit,
  )
}

proof fn run_twice(
  lengths: Lengths,
  copies: Buffer,
  first: Lanes,
  first_symbols: Buffer,
  second: Lanes,
  second_symbols: Buffer,
  third: Lanes,
  third_symbols: Buffer,
) {
  require have_run(second, second_symbols, first, first_symbols, lengths, copies)
  require have_run(third, third_symbols, second, second_symbols, lengths, copies)
  claim have_run(third, third_symbols, first, first_symbols, lengths, copies)

  prove every k in 0..lane_count {
    third[k].has_run(k, third_symbols, first[k], first_symbols, lengths, copies)
  } by {
    base = 8 * region * k

    advances_twice(
      lengths,
      copies,
      base + first[k].at,
      first[k].found(k, first_symbols),
      base + second[k].at,
      second[k].found(k, second_symbols),
      base + third[k].at,
      third[k].found(k, third_symbols),
    )
  }
}
