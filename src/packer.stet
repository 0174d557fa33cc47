// Checks a collection's exhibit numbers, and writes its plain pack in parts, on all cores.

part of captions

import parallel
import ./code { Code }
import ./counting { count_bytes }
import ./encoder { Encoder }
import ./index { Position }
import ./lengths { Counts, Lengths, best_lengths, max_length }

// About how many bytes of captions a core takes at a time.
const part_size = 1 << 20

internal fn in_number_order(exhibits: [Exhibit]) -> List<Exhibit> {
  claim never panics
  claim terminates
  claim is_permutation(result, exhibits) and result.sorted((a, b) => a.0 < b.0)

  var sorted = copy exhibits
  sorted.sort_by_int(exhibit => exhibit.0)
  sorted
}

// The numbers are sorted, so the first fault is the lowest.
fn checked_table(numbers: [Int]) -> List<u8> fails PackError {
  proved require numbers.sorted((a, b) => a < b)
  claim never panics
  claim succeeds == are_faultless(numbers)
  claim if fails error { is_refusal_for(error, numbers) }
  claim if succeeds { numbering.is_table_of(result, numbers) }

  for at, number in numbers {
    // None of the lower numbers has a fault.
    invariant passed_checks(numbers, at)

    proof first_fault(numbers, at)
    if not (0 <= number <= numbering.max_number) { fail :out_of_range(number) }
    if at > 0 and numbers[at - 1] == number { fail :given_twice(number) }
  }

  numbering.table_of(numbers)
}

fn is_within_size_limit(captions: [[u8]]) -> Bool {
  claim never panics
  claim result == (captions.sum(caption => caption.size) < size_limit)

  var total = 0
  for at, caption in captions {
    invariant total == captions[..at].sum(earlier => earlier.size) and total < size_limit

    total += caption.size
    if total >= size_limit { return false }
  }

  true
}

fn pack_in_parts(captions: [[u8]], bytes_per_part: Size) -> List<u8> {
  spec text = text_of(captions)
  proved require text.size < size_limit, bytes_per_part > 0
  claim never panics
  claim is_plain_pack_of(result, captions) and has_best_code(result, text)

  (total, longest) = sizes_of(captions)
  parts = divide(captions, max(total.ceil_div(bytes_per_part), 1))
  proof parts_are_small(parts)
  part_counts = parallel.filled_by(parts.size, k => count_bytes(parts[k]))
  shared_code = best_code(part_counts, proof_only(parts))
  starts = starts_of(part_counts, shared_code, proof_only(parts))
  bit_count = starts[parts.size]
  proof no_parts_or_all(parts)

  // There's room for the index too, so that appending it doesn't move the rest.
  index_at = header_size + bit_count.ceil_div(8)
  widest_block = min(bit_count, index.block_size * longest * max_length)
  var packed = List.filled(index_at + index.room(captions.size + 1, widest_block, bit_count), u8(0))
  packed.truncate(index_at)

  write_header(captions.size, longest, bit_count, shared_code, edit packed[..header_size])
  spec header = packed[..header_size]
  pieces = encode_parts(Encoder(shared_code, total), parts, starts, edit packed[header_size..])
  spec coded = packed[header_size..]
  whole = index.append(packed, pieces)
  proof {
    prove whole[header_size..index_at] == coded
    same_header(header, whole, captions.size, longest, bit_count, shared_code.lengths)
    makes_pack(whole, captions, longest, bit_count, shared_code.lengths, index.positions_of(pieces))
    finds_captions(whole, captions)
  }

  whole
}

// Returns the captions' total size, and the size of the longest.
fn sizes_of(captions: [[u8]]) -> (Size, Size) {
  proved require text_of(captions).size < size_limit
  claim never panics
  claim result.0 == text_of(captions).size and result.1 <= min(result.0, Size.max_items())
  claim result.1 == (captions.map(caption => caption.size).max() else 0)
  claim every caption in captions { caption.size <= result.1 }

  var total = 0, longest = 0
  for at, caption in captions {
    invariant total == text_of(captions[..at]).size and 0 <= longest <= min(total, Size.max_items())

    total += caption.size
    longest = max(longest, caption.size)
  }

  (total, longest)
}

// Divides the captions into at most that many parts, whose indexes can be joined.
fn divide(captions: [[u8]], part_count: Size) -> List<[[u8]]> {
  require part_count > 0
  claim never panics
  claim are_parts(result) and joined(result) == captions

  size = captions.size.ceil_div(part_count).round_up(index.piece_step)
  var parts = List<[[u8]]>(), done = 0
  while captions.size - done > size {
    invariant 0 <= done <= captions.size and joined(parts) == captions[..done]
    decreases captions.size - done

    parts.push(captions[done..done + size])
    done += size
  }

  parts.push(captions[done..])
  parts
}

fn best_code(part_counts: [Counts], parts: ProofOnly<List<[[u8]]>>) -> Code {
  spec text = text_of(joined(parts))
  proved require text.size < size_limit, part_counts.size == parts.size
  proved require every k in 0..parts.size { are_counts_of(part_counts[k], text_of(parts[k])) }
  claim never panics
  claim has_codes(result.lengths, text)
    and is_best_for(result.lengths, text)
    and breaks_ties(result.lengths, text)

  var counts = [0; symbol_count]
  for k, part in part_counts {
    invariant are_counts_of(counts, text_before(parts, k))

    proof next_part(parts, k)
    for symbol, count in part {
      invariant every byte in 0..symbol_count {
        counts[byte]
          == occurrences(text_before(parts, k), byte) + if byte < symbol { part[byte] } else { 0 }
      }

      counts[symbol] += count
    }
  }

  proof counts_add_up(counts, text)
  chosen = best_lengths(counts)
  proof {
    covers_text(counts, text, chosen)
    counts_give_size(counts, text, chosen)
    prove every other: Lengths {
      if code.all_taken(other) <= 32_768 and has_codes(other, text) {
        bit_size(chosen, text) <= bit_size(other, text)
      }
    } by {
      // Any rival for the text is a rival for its counts, and takes as many bits.
      covers_text(counts, text, other)
      counts_give_size(counts, text, other)
      prove lengths.can_encode(other, counts, max_length)
    }
  }

  Code(chosen) catch _ { panic("the best lengths make a complete code") }
}

// A part's counts say how many bits it takes, so each part can be written straight to its place.
fn starts_of(
  part_counts: [Counts],
  shared_code: Code,
  parts: ProofOnly<List<[[u8]]>>,
) -> List<Position> {
  proved require text_of(joined(parts)).size < size_limit, part_counts.size == parts.size
  proved require every k in 0..parts.size { are_counts_of(part_counts[k], text_of(parts[k])) }
  claim never panics
  claim are_starts(result, parts, shared_code.lengths)

  var starts: List<Position> = [0]
  for k, part in part_counts {
    invariant starts.size == k + 1 and every j in 0..=k {
      starts[j] == bit_size(shared_code.lengths, text_before(parts, j))
    }

    proof {
      next_part(parts, k)
      counts_add_up(part, text_of(parts[k]))
      counts_give_size(part, text_of(parts[k]), shared_code.lengths)
    }

    starts.push(starts[k] + shared_code.bit_count(part))
  }

  starts
}

fn write_header(
  count: Size,
  longest: Size,
  bit_count: Position,
  shared_code: Code,
  edit header: [u8],
) {
  require header.size == header_size
  claim never panics
  claim has_header(header, count, longest, bit_count, shared_code.lengths)

  header[..count_at].copy_from(magic)
  header.store_be64(count_at, u64(count))
  header.store_be64(longest_at, u64(longest))
  header.store_be64(bit_count_at, u64(bit_count))
  spec sizes = header[..lengths_at]
  prove sizes[..4] == "PCC1"
    and count_in(sizes) == count
    and longest_in(sizes) == longest
    and bit_count_in(sizes) == bit_count
  for pair in 0..symbol_count / 2 {
    invariant every i in 0..lengths_at { header[i] == sizes[i] }
    invariant every symbol in 0..2 * pair {
      length_in(header, symbol) == shared_code.lengths[symbol]
    }

    header[lengths_at + pair] =
      (shared_code.lengths[2 * pair] << 4) | shared_code.lengths[2 * pair + 1]
  }
}

// Writes each part from its start up to the next, and returns each one's piece of the index.
fn encode_parts(
  encoder: Encoder,
  parts: [[[u8]]],
  starts: [Position],
  edit coded: [u8],
) -> List<index.Piece> {
  spec code_lengths = encoder.lengths
  spec text = text_of(joined(parts))
  proved require are_parts(parts),
    are_starts(starts, parts, code_lengths),
    has_codes(code_lengths, text)
  proved require coded.size == starts[parts.size].ceil_div(8), every byte in coded { byte == 0 }
  claim never panics
  claim spells(code_lengths, coded, 0, starts[parts.size], text)
  claim result.size == parts.size
    and every k in 0..parts.size { result[k].greatest == starts[parts.size] }
  claim every k in 0..result.size - 1 { result[k].size % index.piece_step == 0 }
  claim index.positions_of(result).size == joined(parts).size + 1
  claim are_boundaries(index.positions_of(result), 0, joined(parts), code_lengths)

  prove every k in 0..parts.size { starts[k] <= starts[k + 1] <= starts[parts.size] } by {
    part_fits(starts, parts, code_lengths, k)
  }

  results = parallel.map_parts(edit coded, starts.map(start => start / 8), (k, edit output) => {
    invariant every j in 0..k {
      are_whole_bytes(bytes_of_part(coded, starts, j), j, parts, starts, code_lengths)
    }

    encode_part(encoder, k, parts, starts, edit output)
  })

  spec (apart, leftovers) = (coded, results.map(part => part.1))
  prove every k in 0..parts.size {
    is_part(bytes_of_part(coded, starts, k), results[k].1, k, parts, starts, code_lengths)
  } by {
    part_rejoins(bytes_of_part(coded, starts, k), results[k].1, k, parts, starts, code_lengths)
  }

  prove (coded.get(starts[parts.size] / 8) else 0) == 0
  proof {
    no_parts_or_all(parts)
    walk.spells_nothing(code_lengths, coded, 0, text_before(parts, 0))
  }

  // The byte in which a part ends belongs to a later part, or is the padded last one.
  var pieces = List<index.Piece>()
  spec all = results
  for k, (piece, leftover) in take results {
    invariant is_joined(coded, apart, starts[k], text_before(parts, k), code_lengths)
    invariant pieces.size == k
      and every j in 0..k { is_piece(pieces[j], j, parts, starts, code_lengths) }

    spec before = coded
    if starts[k + 1] % 8 > 0 { coded[starts[k + 1] / 8] |= leftover }
    proof joins_part(apart, before, coded, leftovers, parts, starts, code_lengths, k)
    pieces.push(piece)
  }

  proof unfold is_joined(
    coded,
    apart,
    starts[parts.size],
    text_before(parts, parts.size),
    code_lengths,
  )
  proof pieces_join(pieces, parts, starts, code_lengths, parts.size)
  pieces
}

// Writes a part's whole bytes, and returns its piece of the index and the bits that are left over.
fn encode_part(
  encoder: Encoder,
  k: Int,
  parts: [[[u8]]],
  starts: [Position],
  edit output: [u8],
) -> (index.Piece, u8) {
  proved require 0 <= k < parts.size, are_starts(starts, parts, encoder.lengths)
  proved require has_codes(encoder.lengths, text_of(joined(parts)))
  proved require output.size == starts[k + 1] / 8 - starts[k] / 8
  claim never panics
  claim is_piece(result.0, k, parts, starts, encoder.lengths)
  claim are_whole_bytes(output, k, parts, starts, encoder.lengths)
  claim is_leftover(result.1, k, parts, starts, encoder.lengths)

  proof part_fits(starts, parts, encoder.lengths, k)
  encoded = encoder.encode(parts[k], starts[k], edit output)
  proof part_splits(output, encoded.leftover, k, parts, starts, encoder.lengths)

  // A part ends where the next starts, so only the last one's end goes in the index.
  listed = if k == parts.size - 1 { parts[k].size + 1 } else { parts[k].size }
  proof boundaries_rise(encoded.boundaries[..listed], starts[k], parts[k], encoder.lengths)
  piece = index.Piece(encoded.boundaries[..listed], starts[parts.size])
  (piece, encoded.leftover)
}
