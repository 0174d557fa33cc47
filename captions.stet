// Packs a collection of captions under one Huffman code, and reads back any one of them alone.
//
// A plain pack, whose exhibit numbers are its captions' positions, is:
//
//   4 bytes    "PCC1"
//   8 bytes    how many captions there are. This and the next two are big-endian
//   8 bytes    the size of the longest caption, in bytes
//   8 bytes    how many bits the coded captions take in all
//   128 bytes  the code length of each byte, in 4 bits, or 0 if it has no code (src/code.stet)
//   then       the coded captions, end to end and highest bit first, and padded to a whole byte
//   the rest   an index of the bit at which each caption starts, and then of the last one's end
//              (src/index.stet)
//
// A numbered pack is:
//
//   4 bytes    "PCN1"
//   then       a table of the exhibit numbers, in rising order (src/numbering.stet)
//   the rest   a plain pack of their captions, in the same order
//
// There's no checksum, so a flipped bit can give wrong text or wrong numbers.

pub module

// Every index, shift and sum in this package has to be proved safe, including any added later.
must not panic

part src/format, src/proofs/packing, src/proofs/exhibits

import parallel
import ./src/bits
import ./src/code { Code }
import ./src/counting { count_bytes }
import ./src/cut
import ./src/decoder { Decoder }
import ./src/encoder { Encoder }
import ./src/index { Index, Position }
import ./src/lengths { Counts, Lengths, best_lengths, max_length, size_limit, symbol_count }
import ./src/numbering { Numbering }
import ./src/walk

const magic = "PCC1"
const numbered_magic = "PCN1"
const count_at = 4
const longest_at = 12
const bit_count_at = 20
const lengths_at = 28
const header_size = lengths_at + symbol_count / 2

// The first two hold the exhibit number that's at fault.
pub type PackError = out_of_range(Int) | given_twice(Int) | too_large

pub table OpenError   | message: Str {
  not_a_pack          | "these aren't packed captions"
  truncated           | "the packed captions are cut short"
  bad_header          | "the header has an impossible size"
  oversubscribed_code | "the code lengths ask for more codes than there are"
  incomplete_code     | "the code lengths leave some codes unused"
  bad_index           | "the index doesn't match the header"
  bad_numbers         | "the exhibit numbers are impossible"
}

// The first two are the caller's to mend, and the rest mean that the packed bytes are damaged.
pub table ReadError | message: Str {
  no_such_caption   | "there's no caption with that number"
  buffer_too_small  | "the caption doesn't fit in the buffer"
  out_of_bounds     | "the index puts the caption outside the coded text"
  overrun           | "the caption's last code runs past its end"
  unknown_code      | "the caption has bits that aren't a code"
  too_long          | "the caption is longer than the header allows"
}

PackError is Shown {
  fn text(self) -> Text {
    match self {
      :out_of_range(number) => "exhibit number {number} is out of range"
      :given_twice(number) => "exhibit number {number} is given twice"
      :too_large => "the captions come to 2^52 bytes or more"
    }
  }
}

OpenError is Shown {
  fn text(self) -> Text { @message }
}

ReadError is Shown {
  fn text(self) -> Text { @message }
}

// About how many bytes of captions a core takes at a time.
const part_size = 1 << 20

// A caption can be any bytes. Its number is its position in the list. A large collection is packed
// on all cores, to the same bytes as on one.
pub fn pack(captions: [[u8]]) -> List<u8> {
  require captions.sum(caption => caption.size) < size_limit
  claim never panics
  claim terminates

  // The pack will open, and has each caption just as it was given.
  claim is_pack_of(result, captions)

  // The captions take no more bits than they would with any other code within the limit.
  claim bit_count_in(result) == bit_size(lengths_in(result), text_of(captions))
  claim is_best_for(lengths_in(result), text_of(captions))

  // Of two bytes that are equally common, the lower never has the shorter code.
  claim breaks_ties(lengths_in(result), text_of(captions))

  proof counting.size_of_text(captions)
  pack_in_parts(captions, part_size)
}

// An exhibit's number, from 0 to 999,999,999, and its caption.
pub type Exhibit = (Int, [u8])

// Packs the same exhibits to the same bytes, in whatever order they're given. Of several faulty
// numbers, it reports the lowest.
pub fn pack_numbered(exhibits: [Exhibit]) -> List<u8> fails PackError {
  claim never panics
  claim terminates

  spec numbers = numbers_of(exhibits)
  spec total = exhibits.sum(exhibit => exhibit.1.size)
  claim succeeds == (are_faultless(numbers) and total < size_limit)
  claim if fails error { is_refusal_for(error, numbers) }

  // The pack will open, and has just these numbers, each with its own caption.
  claim if succeeds { is_numbered_pack_of(result, in_number_order(exhibits)) }

  // It holds the plain list's own pack, with the best code and the same rule for ties.
  spec listed = captions_of(in_number_order(exhibits))
  claim if succeeds and pack(listed) returns same { plain_in(result) == same }
  claim if succeeds { has_best_code(plain_in(result), text_of(listed)) }

  sorted = in_number_order(exhibits)
  proof {
    permutation_map(sorted, exhibits, exhibit => exhibit.0)
    permutation_sum(sorted, exhibits, exhibit => exhibit.1.size)
    same_faults(numbers_of(sorted), numbers)
  }

  table = checked_table(sorted.map(exhibit => exhibit.0))

  // This isn't a `require`, as it is for `pack`, since that gives every importer a warning.
  captions = sorted.map(exhibit => exhibit.1)
  prove captions.sum(caption => caption.size) == total
  if not is_within_size_limit(captions) { fail :too_large }

  proof counting.size_of_text(captions)
  plain = pack_in_parts(captions, part_size)
  packed = concat([numbered_magic, table, plain])
  proof makes_numbered_pack(packed, table, plain)
  packed
}

internal fn in_number_order(exhibits: [Exhibit]) -> List<Exhibit> {
  claim never panics
  claim terminates
  claim is_permutation(result, exhibits) and result.sorted((a, b) => a.0 < b.0)

  var sorted = copy exhibits
  sorted.sort_by_int(exhibit => exhibit.0)
  sorted
}

// The numbers are sorted, so the first fault is the lowest.
fn checked_table(numbers: [Int]) -> List<u8> fails PackError {
  proved require numbers.sorted((a, b) => a < b)
  claim never panics
  claim succeeds == are_faultless(numbers)
  claim if fails error { is_refusal_for(error, numbers) }
  claim if succeeds { numbering.is_table_of(result, numbers) }

  for at, number in numbers {
    // None of the lower numbers has a fault.
    invariant passed_checks(numbers, at)

    proof first_fault(numbers, at)
    if not (0 <= number <= numbering.max_number) { fail :out_of_range(number) }
    if at > 0 and numbers[at - 1] == number { fail :given_twice(number) }
  }

  numbering.table_of(numbers)
}

fn is_within_size_limit(captions: [[u8]]) -> Bool {
  claim never panics
  claim result == (captions.sum(caption => caption.size) < size_limit)

  var total = 0
  for at, caption in captions {
    invariant total == captions[..at].sum(earlier => earlier.size) and total < size_limit

    total += caption.size
    if total >= size_limit { return false }
  }

  true
}

fn pack_in_parts(captions: [[u8]], bytes_per_part: Size) -> List<u8> {
  spec text = text_of(captions)
  proved require text.size < size_limit, bytes_per_part > 0
  claim never panics
  claim is_pack_of(result, captions) and bit_count_in(result) == bit_size(lengths_in(result), text)
  claim is_best_for(lengths_in(result), text) and breaks_ties(lengths_in(result), text)

  (total, longest) = measure(captions)
  parts = divide(captions, max(total.ceil_div(bytes_per_part), 1))
  proof parts_are_small(parts)
  part_counts = parallel.filled_by(parts.size, k => count_bytes(parts[k]))
  shared_code = best_code(part_counts, proof_only(parts))
  starts = starts_of(part_counts, shared_code, proof_only(parts))
  bit_count = starts[parts.size]
  proof no_parts_or_all(parts)

  // There's room for the index too, so that appending it doesn't move the rest.
  index_at = header_size + bit_count.ceil_div(8)
  widest_block = min(bit_count, index.block_size * longest * max_length)
  var packed = List.filled(index_at + index.room(captions.size + 1, widest_block, bit_count), u8(0))
  packed.truncate(index_at)

  write_header(captions.size, longest, bit_count, shared_code, edit packed[..header_size])
  spec header = packed[..header_size]
  pieces = encode_parts(Encoder(shared_code, total), parts, starts, edit packed[header_size..])
  spec coded = packed[header_size..]
  whole = index.append(packed, pieces)
  proof {
    prove whole[header_size..index_at] == coded
    same_header(header, whole, captions.size, longest, bit_count, shared_code.lengths)
    makes_pack(whole, captions, longest, bit_count, shared_code.lengths, index.positions_of(pieces))
    finds_captions(whole, captions)
  }

  whole
}

// Returns the captions' total size, and the size of the longest.
fn measure(captions: [[u8]]) -> (Size, Size) {
  proved require text_of(captions).size < size_limit
  claim never panics
  claim result.0 == text_of(captions).size and result.1 <= min(result.0, Size.max_items())
  claim result.1 == (captions.map(caption => caption.size).max() else 0)
  claim every caption in captions { caption.size <= result.1 }

  var total = 0, longest = 0
  for number, caption in captions {
    invariant total == text_of(captions[..number]).size
      and 0 <= longest <= min(total, Size.max_items())

    total += caption.size
    longest = max(longest, caption.size)
  }

  (total, longest)
}

// Divides the captions into at most that many parts, whose indexes can be joined.
fn divide(captions: [[u8]], part_count: Size) -> List<[[u8]]> {
  require part_count > 0
  claim never panics
  claim are_parts(result) and joined(result) == captions

  size = captions.size.ceil_div(part_count).round_up(index.piece_step)
  var parts = List<[[u8]]>(), done = 0
  while captions.size - done > size {
    invariant 0 <= done <= captions.size and joined(parts) == captions[..done]
    decreases captions.size - done

    parts.push(captions[done..done + size])
    done += size
  }

  parts.push(captions[done..])
  parts
}

fn best_code(part_counts: [Counts], parts: ProofOnly<List<[[u8]]>>) -> Code {
  spec text = text_of(joined(parts))
  proved require text.size < size_limit, part_counts.size == parts.size
  proved require every k in 0..parts.size { are_counts_of(part_counts[k], text_of(parts[k])) }
  claim never panics
  claim has_codes(result.lengths, text)
    and is_best_for(result.lengths, text)
    and breaks_ties(result.lengths, text)

  var counts = [0; symbol_count]
  for k, part in part_counts {
    invariant are_counts_of(counts, text_before(parts, k))

    proof next_part(parts, k)
    for symbol, count in part {
      invariant every byte in 0..symbol_count {
        counts[byte]
          == occurrences(text_before(parts, k), byte) + if byte < symbol { part[byte] } else { 0 }
      }

      counts[symbol] += count
    }
  }

  proof counts_add_up(counts, text)
  chosen = best_lengths(counts)
  proof {
    covers_text(counts, text, chosen)
    counts_give_size(counts, text, chosen)
    prove every other: Lengths {
      if code.all_taken(other) <= 32_768 and has_codes(other, text) {
        bit_size(chosen, text) <= bit_size(other, text)
      }
    } by {
      // Any rival for the text is a rival for its counts, and takes as many bits.
      covers_text(counts, text, other)
      counts_give_size(counts, text, other)
      prove lengths.can_encode(other, counts, max_length)
    }
  }

  Code(chosen) catch _ { panic("the best lengths make a complete code") }
}

// A part's counts say how many bits it takes, so each part can be written straight to its place.
fn starts_of(
  part_counts: [Counts],
  shared_code: Code,
  parts: ProofOnly<List<[[u8]]>>,
) -> List<Position> {
  proved require text_of(joined(parts)).size < size_limit, part_counts.size == parts.size
  proved require every k in 0..parts.size { are_counts_of(part_counts[k], text_of(parts[k])) }
  claim never panics
  claim are_starts(result, parts, shared_code.lengths)

  var starts: List<Position> = [0]
  for k, part in part_counts {
    invariant starts.size == k + 1 and every j in 0..=k {
      starts[j] == bit_size(shared_code.lengths, text_before(parts, j))
    }

    proof {
      next_part(parts, k)
      counts_add_up(part, text_of(parts[k]))
      counts_give_size(part, text_of(parts[k]), shared_code.lengths)
    }

    starts.push(starts[k] + shared_code.bit_count(part))
  }

  starts
}

fn write_header(
  count: Size,
  longest: Size,
  bit_count: Position,
  shared_code: Code,
  edit header: [u8],
) {
  require header.size == header_size
  claim never panics
  claim has_header(header, count, longest, bit_count, shared_code.lengths)

  header[..count_at].copy_from(magic)
  header.store_be64(count_at, u64(count))
  header.store_be64(longest_at, u64(longest))
  header.store_be64(bit_count_at, u64(bit_count))
  spec sizes = header[..lengths_at]
  prove sizes[..4] == "PCC1"
    and count_in(sizes) == count
    and longest_in(sizes) == longest
    and bit_count_in(sizes) == bit_count
  for pair in 0..symbol_count / 2 {
    invariant every i in 0..lengths_at { header[i] == sizes[i] }
    invariant every symbol in 0..2 * pair {
      length_in(header, symbol) == shared_code.lengths[symbol]
    }

    header[lengths_at + pair] =
      (shared_code.lengths[2 * pair] << 4) | shared_code.lengths[2 * pair + 1]
  }
}

// Writes each part from its start up to the next, and returns each one's piece of the index.
fn encode_parts(
  encoder: Encoder,
  parts: [[[u8]]],
  starts: [Position],
  edit coded: [u8],
) -> List<index.Piece> {
  spec code_lengths = encoder.lengths
  spec text = text_of(joined(parts))
  proved require are_parts(parts),
    are_starts(starts, parts, code_lengths),
    has_codes(code_lengths, text)
  proved require coded.size == starts[parts.size].ceil_div(8), every byte in coded { byte == 0 }
  claim never panics
  claim spells(code_lengths, coded, 0, starts[parts.size], text)
  claim result.size == parts.size
    and every k in 0..parts.size { result[k].greatest == starts[parts.size] }
  claim every k in 0..result.size - 1 { result[k].size % index.piece_step == 0 }
  claim index.positions_of(result).size == joined(parts).size + 1
  claim are_boundaries(index.positions_of(result), 0, joined(parts), code_lengths)

  prove every k in 0..parts.size { starts[k] <= starts[k + 1] <= starts[parts.size] } by {
    part_fits(starts, parts, code_lengths, k)
  }

  results = parallel.map_parts(edit coded, starts.map(start => start / 8), (k, edit output) => {
    invariant every j in 0..k {
      are_whole_bytes(bytes_of_part(coded, starts, j), j, parts, starts, code_lengths)
    }

    encode_part(encoder, k, parts, starts, edit output)
  })

  spec (apart, leftovers) = (coded, results.map(part => part.1))
  prove every k in 0..parts.size {
    is_part(bytes_of_part(coded, starts, k), results[k].1, k, parts, starts, code_lengths)
  } by {
    part_rejoins(bytes_of_part(coded, starts, k), results[k].1, k, parts, starts, code_lengths)
  }

  prove (coded.get(starts[parts.size] / 8) else 0) == 0
  proof {
    no_parts_or_all(parts)
    walk.spells_nothing(code_lengths, coded, 0, text_before(parts, 0))
  }

  // The byte in which a part ends belongs to a later part, or is the padded last one.
  var pieces = List<index.Piece>()
  spec all = results
  for k, (piece, leftover) in take results {
    invariant is_joined(coded, apart, starts[k], text_before(parts, k), code_lengths)
    invariant pieces.size == k
      and every j in 0..k { is_piece(pieces[j], j, parts, starts, code_lengths) }

    spec before = coded
    if starts[k + 1] % 8 > 0 { coded[starts[k + 1] / 8] |= leftover }
    proof joins_part(apart, before, coded, leftovers, parts, starts, code_lengths, k)
    pieces.push(piece)
  }

  proof unfold is_joined(
    coded,
    apart,
    starts[parts.size],
    text_before(parts, parts.size),
    code_lengths,
  )
  proof pieces_join(pieces, parts, starts, code_lengths, parts.size)
  pieces
}

// Writes a part's whole bytes, and returns its piece of the index and the bits that are left over.
fn encode_part(
  encoder: Encoder,
  k: Int,
  parts: [[[u8]]],
  starts: [Position],
  edit output: [u8],
) -> (index.Piece, u8) {
  proved require 0 <= k < parts.size, are_starts(starts, parts, encoder.lengths)
  proved require has_codes(encoder.lengths, text_of(joined(parts)))
  proved require output.size == starts[k + 1] / 8 - starts[k] / 8
  claim never panics
  claim is_piece(result.0, k, parts, starts, encoder.lengths)
  claim are_whole_bytes(output, k, parts, starts, encoder.lengths)
  claim is_leftover(result.1, k, parts, starts, encoder.lengths)

  proof part_fits(starts, parts, encoder.lengths, k)
  encoded = encoder.encode(parts[k], starts[k], edit output)
  proof part_splits(output, encoded.leftover, k, parts, starts, encoder.lengths)

  // A part ends where the next starts, so only the last one's end goes in the index.
  listed = if k == parts.size - 1 { parts[k].size + 1 } else { parts[k].size }
  proof boundaries_rise(encoded.boundaries[..listed], starts[k], parts[k], encoder.lengths)
  piece = index.Piece(encoded.boundaries[..listed], starts[parts.size])
  (piece, encoded.leftover)
}

// Borrows the packed bytes, and holds the decoder's tables.
pub type Reader {
  // How many exhibits there are.
  pub readonly count: Size,

  // A buffer of this many bytes holds any of the captions.
  pub readonly longest: Size,

  exhibits: Numbering,
  plain: PlainReader,

  // The bytes that were opened, for claims. It takes no room.
  pub readonly packed: ProofOnly<List<u8>>,
}
  claim is_pack(@packed) and @count == @plain.count and @longest == @plain.longest
  claim @exhibits.numbers() == numbers_in(@packed) and @plain.packed == plain_in(@packed)

// Opens either kind of pack. It checks any exhibit numbers, checks the header against the index,
// and builds the tables. It doesn't look at the coded text, so damage to one caption is only found
// when that one is read.
pub fn open(packed: [u8]) -> Reader fails OpenError {
  claim never allocates
  claim never panics
  claim terminates
  claim succeeds == is_pack(packed)
  claim if succeeds {
    result.packed == packed and result.count == numbers_in(packed).size
  }

  claim if succeeds { code.is_possible(lengths_in(plain_in(packed))) }

  // A small pack can't ask its caller for a vast buffer, or for a vast number of reads.
  claim if succeeds {
    result.longest <= 8 * packed.size and result.count <= 8 * packed.size
  }

  // Nor can a large one ask for more bytes than any one of its captions has bits.
  claim if succeeds { could_have_caption_of(plain_in(packed), result.longest) }

  (table, plain_at) = open_numbers(packed)
  plain = open_plain(packed[plain_at..])
  exhibits = table else Numbering.of_positions(plain.count)
  if exhibits.count() != plain.count { fail :bad_numbers }
  Reader { count: plain.count, longest: plain.longest, exhibits, plain, packed: proof_only(packed) }
}

// Returns a pack's table of numbers, if it has one, and where its plain pack starts.
fn open_numbers(packed: [u8]) -> (Numbering?, Size) fails OpenError {
  claim never panics
  claim if is_pack(packed) { succeeds }
  claim if succeeds {
    result.1 <= packed.size and packed[result.1..] == plain_in(packed)
  }

  claim if succeeds { (result.0 is not none) == is_numbered(packed) }
  claim if succeeds and result.0 is some(table) {
    numbering.starts_with_table(packed[4..]) and table.numbers() == numbers_in(packed)
  }

  if not packed.starts_with(numbered_magic) { return (none, 0) }
  (table, size) = Numbering.open(packed[numbered_magic.size..]) catch error {
    fail match error {
      :truncated => OpenError.truncated
      :impossible => OpenError.bad_numbers
    }
  }

  plain_at = numbered_magic.size + size
  if packed.size - plain_at < header_size { fail :truncated }
  (table, plain_at)
}

// Decodes one exhibit's caption into the start of the buffer, and returns its size. The rest of the
// buffer is left alone. A call that fails leaves all of it alone, unless the caption is damaged.
pub fn Reader.read(self, number: Int, edit buffer: [u8]) -> Size fails ReadError {
  claim never allocates
  claim never panics
  claim terminates
  claim (fails :no_such_caption) == not numbers_in(@packed).has(number)
  claim if (fails :no_such_caption) or (fails :buffer_too_small) { buffer == old buffer }
  claim if buffer.size >= @longest { never (fails :buffer_too_small) }
  claim if succeeds { result <= buffer.size and result <= @longest }

  // It gives the text that walking the code bit by bit gives, or fails for the same reason.
  spec size = (old buffer).size
  claim if fails error {
    caption_in(@packed, number, size) fails reason and reason == error
  }

  claim if succeeds {
    caption_in(@packed, number, size) returns text and buffer[..result] == text
  }

  claim if succeeds { buffer[result..] == (old buffer)[result..] }

  position = @exhibits.position_of(number) else fail :no_such_caption
  @plain.read(position, edit buffer)
}

// How many bytes of a caption a preview gave, and whether it left any out.
pub data Preview { size: Size, has_more: Bool }

// Decodes as much of an exhibit's caption as fits in the buffer without splitting a UTF-8
// character. The rest of the buffer is left alone, and all of it is if the call fails. It goes
// through the whole caption, so that it refuses a damaged one just as a read does.
pub fn Reader.preview(self, number: Int, edit buffer: [u8]) -> Preview fails ReadError {
  claim never allocates
  claim never panics
  claim terminates
  claim (fails :no_such_caption) == not numbers_in(@packed).has(number)
  claim if fails { buffer == old buffer }
  claim never (fails :buffer_too_small)
  claim if succeeds { result.size <= buffer.size }

  // It gives the start of what a read with room for any caption gives, or fails for the same
  // reason.
  claim if fails error {
    caption_in(@packed, number, @longest) fails reason and reason == error
  }

  claim if succeeds {
    caption_in(@packed, number, @longest) returns text
      and is_preview_of(text, result, old buffer, buffer)
  }

  position = @exhibits.position_of(number) else fail :no_such_caption
  @plain.preview(position, edit buffer)
}

// The nearest exhibit number above any number, if there is one.
pub fn Reader.next(self, number: Int) -> Int? {
  claim never allocates
  claim never panics
  claim terminates
  claim numbering.is_next(result, number, numbers_in(@packed))

  @exhibits.next(number)
}

// The nearest exhibit number below any number, if there is one.
pub fn Reader.previous(self, number: Int) -> Int? {
  claim never allocates
  claim never panics
  claim terminates
  claim numbering.is_previous(result, number, numbers_in(@packed))

  @exhibits.previous(number)
}

// Reads the captions of a plain pack, whose numbers are their positions.
type PlainReader {
  count: Size,
  longest: Size,
  coded: [u8],
  bit_count: Position,
  boundaries: Index,
  tables: Decoder,
  packed: ProofOnly<List<u8>>,
} where boundaries.size == count + 1 and bit_count <= 8 * coded.size
  claim is_plain_pack(@packed) and @count == count_in(@packed) and @longest == longest_in(@packed)
  claim @coded == coded_in(@packed) and @bit_count == bit_count_in(@packed)
  claim @boundaries.is_of(index_in(@packed), @bit_count)
  claim @tables.lengths == lengths_in(@packed)

fn open_plain(packed: [u8]) -> PlainReader fails OpenError {
  claim never panics
  claim terminates
  claim succeeds == is_plain_pack(packed)
  claim if succeeds { result.packed == packed }
  claim if succeeds {
    result.longest <= 8 * packed.size and result.count <= 8 * packed.size
  }

  if not packed.starts_with(magic) { fail :not_a_pack }
  if packed.size < header_size { fail :truncated }
  count = Position.of(packed.load_be64(count_at)) else fail :bad_header
  longest = Size.of(packed.load_be64(longest_at)) else fail :bad_header
  bit_count = Position.of(packed.load_be64(bit_count_at)) else fail :bad_header

  // Each byte takes at least a bit.
  if longest > bit_count { fail :bad_header }

  shared_code = Code(stored_lengths(packed)) catch error {
    fail match error {
      :oversubscribed => OpenError.oversubscribed_code
      :incomplete => OpenError.incomplete_code
    }
  }

  index_at = header_size + bit_count.ceil_div(8)
  if index_at >= packed.size { fail :truncated }
  boundaries = Index.open(packed[index_at..], count + 1, bit_count) else fail :bad_index
  if boundaries.position(0) != 0 or boundaries.position(count) != bit_count { fail :bad_index }

  // The caller will make a buffer of this size, so one caption alone has to have that many bits.
  if longest > 0 and not boundaries.has_gap_of(longest) { fail :bad_header }

  coded = packed[header_size..index_at]
  tables = Decoder(shared_code)
  PlainReader { count, longest, coded, bit_count, boundaries, tables, packed: proof_only(packed) }
}

fn stored_lengths(packed: [u8]) -> Lengths {
  require packed.size >= header_size
  claim never panics
  claim result == lengths_in(packed)

  var stored: Lengths = [0; symbol_count]
  for pair in 0..symbol_count / 2 {
    stored[2 * pair] = packed[lengths_at + pair] >> 4
    stored[2 * pair + 1] = packed[lengths_at + pair] & 0xf
  }

  stored
}

fn PlainReader.read(self, number: Int, edit buffer: [u8]) -> Size fails ReadError {
  claim never panics
  claim terminates
  claim (fails :no_such_caption) == (number < 0 or number >= @count)
  claim if fails :buffer_too_small { buffer == old buffer }
  claim if buffer.size >= @longest { never (fails :buffer_too_small) }
  claim if succeeds { result <= buffer.size and result <= @longest }
  claim if succeeds {
    0 <= @boundaries.position(number) <= @boundaries.position(number + 1) <= 8 * @coded.size
  }

  // It gives the text that walking the code bit by bit gives, or fails for the same reason.
  spec size = (old buffer).size
  claim if fails error {
    caption_at(@packed, number, size) fails reason and reason == error
  }

  claim if succeeds {
    caption_at(@packed, number, size) returns text and buffer[..result] == text
  }

  claim if succeeds { buffer[result..] == (old buffer)[result..] }

  (start, end) = @bounds_of(number)

  // The decoder is only given the bytes that this caption has bits in.
  own_bytes = @coded[start / 8..end.ceil_div(8)]
  (from, to) = (start % 8, end - 8 * (start / 8))
  room = min(buffer.size, @longest)
  proof walk.same_walk(@tables.lengths, own_bytes, from, to, room, @coded, start - from)

  {
    // If the caption may not fit, that's found out before anything is written.
    if room < @longest { _ = @tables.measure(own_bytes, from, to, room) }
    @tables.decode(own_bytes, from, to, edit buffer[..room])
  } catch error {
    fail match error {
      :unknown_code => ReadError.unknown_code
      :cut_short => ReadError.overrun
      :output_full => if room < @longest { ReadError.buffer_too_small } else { ReadError.too_long }
    }
  }
}

fn PlainReader.preview(self, number: Int, edit buffer: [u8]) -> Preview fails ReadError {
  claim never panics
  claim terminates
  claim (fails :no_such_caption) == (number < 0 or number >= @count)
  claim if fails { buffer == old buffer }
  claim never (fails :buffer_too_small)
  claim if fails error {
    caption_at(@packed, number, @longest) fails reason and reason == error
  }

  claim if succeeds {
    caption_at(@packed, number, @longest) returns text
      and is_preview_of(text, result, old buffer, buffer)
  }

  (start, end) = @bounds_of(number)
  own_bytes = @coded[start / 8..end.ceil_div(8)]
  (from, to) = (start % 8, end - 8 * (start / 8))
  proof walk.same_walk(@tables.lengths, own_bytes, from, to, @longest, @coded, start - from)

  // The cut isn't known until the buffer is full, so the bytes that may be past it are saved.
  tail_at = max(buffer.size - cut.max_shortfall, 0)
  var tail = [u8(0); cut.max_shortfall]
  tail[..buffer.size - tail_at].copy_from(buffer[tail_at..])

  (kept, left_out) = @tables.decode_start(own_bytes, from, to, @longest, edit buffer) catch error {
    fail match error {
      :unknown_code => ReadError.unknown_code
      :cut_short => ReadError.overrun
      :output_full => ReadError.too_long
    }
  }

  next = left_out else return Preview { size: kept, has_more: false }
  size = cut.shown_size(buffer, next)
  buffer[size..].copy_from(tail[size - tail_at..kept - tail_at])
  Preview { size, has_more: true }
}

// The bits of the coded text at which a caption starts and ends.
inline fn PlainReader.bounds_of(self, number: Int) -> (Position, Position) fails ReadError {
  if not (0 <= number < @count) { fail :no_such_caption }
  start = @boundaries.position(number)
  end = @boundaries.position(number + 1)
  if not (start <= end <= @bit_count) { fail :out_of_bounds }
  (start, end)
}
