// The rules that take several calls to state. Nothing imports this file, and `stet prove` proves
// it.
//
// A rule named `plain_…` is about what `pack` returns, and one named `numbered_…` is about what
// `pack_numbered` returns. The rest hold for any bytes.

import ./captions {
  Exhibit, Preview, boundary_in, caption_at, caption_in, captions_of, coded_in, is_pack,
  is_plain_pack, is_preview_of, lengths_in, numbers_in, plain_in,
}
import ./src/bits { same_bits }
import ./src/lengths { size_limit }
import ./src/numbering { Numbering }
import ./src/walk { spells }

// Where a plain pack's header has the longest size and the count of bits, and where it ends. These
// come from the format in src/layout.stet, and on purpose aren't the code's own constants.
const longest_at = 12
const bit_count_at = 20
const header_size = 156

pub spec fn can_be_packed(exhibits: [Exhibit]) -> Bool {
  captions.are_faultless(captions.numbers_of(exhibits))
    and exhibits.sum(exhibit => exhibit.1.size) < size_limit
}

// ## Reading back

// Every caption reads back as it was packed, into any buffer that it fits in. A read doesn't change
// the reader, so the order of reads can't matter.
pub fn plain_reads_back(collection: [[u8]], number: Size, edit buffer: [u8]) -> Size {
  require collection.sum(caption => caption.size) < size_limit
  require number < collection.size, collection[number].size <= buffer.size
  claim never panics
  claim terminates
  claim succeeds and result == collection[number].size
  claim buffer == collection[number] + (old buffer)[collection[number].size..]

  packed = captions.pack(collection)
  proof reads_by_position(packed, number, buffer.size, collection[number])
  read_known(packed, number, edit buffer, proof_only(collection[number]))
}

pub fn numbered_reads_back(exhibits: [Exhibit], which: Size, edit buffer: [u8]) -> Size {
  proved require can_be_packed(exhibits)
  require which < exhibits.size, exhibits[which].1.size <= buffer.size
  claim never panics
  claim terminates
  claim succeeds and result == exhibits[which].1.size
  claim buffer == exhibits[which].1 + (old buffer)[exhibits[which].1.size..]

  (number, caption) = exhibits[which]
  packed = captions.pack_numbered(exhibits)
  read_known(packed, number, edit buffer, proof_only(caption))
}

// Every other number is "no such caption", and leaves the buffer alone.
pub fn numbered_reads_no_other(exhibits: [Exhibit], number: Int, edit buffer: [u8]) -> Bool {
  proved require can_be_packed(exhibits), every exhibit in exhibits { exhibit.0 != number }
  claim succeeds and result and buffer == old buffer

  packed = captions.pack_numbered(exhibits)
  prove not numbers_in(packed).has(number)
  reader = captions.open(packed)
  _ = reader.read(number, edit buffer) catch error { return error is :no_such_caption }
  false
}

// Opens a pack, and reads a caption that it's known to have.
fn read_known(packed: [u8], number: Int, edit buffer: [u8], caption: ProofOnly<[u8]>) -> Size {
  proved require is_pack(packed), caption.size <= buffer.size
  proved require caption_in(packed, number, buffer.size) returns text and text == caption
  claim never panics
  claim terminates
  claim succeeds and result == caption.size
  claim buffer == caption + (old buffer)[caption.size..]

  captions.open(packed).read(number, edit buffer)
}

proof fn reads_by_position(packed: [u8], number: Int, buffer_size: Int, caption: [u8]) {
  require is_plain_pack(packed)
  require caption_at(packed, number, buffer_size) returns text and text == caption
  claim is_pack(packed)
  claim caption_in(packed, number, buffer_size) returns text and text == caption

  prove numbers_in(packed)[number] == number
}

// ## A reader's sizes

// A reader knows how many captions were packed, and how large a buffer they need.
pub fn plain_knows_sizes(collection: [[u8]]) -> (Size, Size) {
  require collection.sum(caption => caption.size) < size_limit
  claim succeeds and result.0 == collection.size
  claim succeeds and result.1 == (collection.map(caption => caption.size).max() else 0)

  packed = captions.pack(collection)
  reader = captions.open(packed)
  (reader.count, reader.longest)
}

pub fn numbered_knows_sizes(exhibits: [Exhibit]) -> (Size, Size) {
  proved require can_be_packed(exhibits)
  claim succeeds and result.0 == exhibits.size
  claim succeeds and result.1 == (exhibits.map(exhibit => exhibit.1.size).max() else 0)

  packed = captions.pack_numbered(exhibits)
  proof same_longest(captions.in_number_order(exhibits), exhibits)
  reader = captions.open(packed)
  (reader.count, reader.longest)
}

proof fn same_longest(sorted: [Exhibit], exhibits: [Exhibit]) {
  require is_permutation(sorted, exhibits)
  claim captions_of(sorted).map(caption => caption.size).max()
    == exhibits.map(exhibit => exhibit.1.size).max()
}

// ## Too small a buffer

// A caption that doesn't fit is "buffer too small", and leaves the buffer alone. It's never taken
// for damage, which may write to the buffer.
pub fn plain_refuses_small_buffer(collection: [[u8]], number: Size, edit buffer: [u8]) -> Bool {
  require collection.sum(caption => caption.size) < size_limit
  require number < collection.size, collection[number].size > buffer.size
  claim succeeds and result and buffer == old buffer

  spec whole = collection[number]
  packed = captions.pack(collection)
  proof reads_by_position(packed, number, whole.size, whole)
  refuse_known(packed, number, edit buffer, proof_only(collection[number]))
}

pub fn numbered_refuses_small_buffer(exhibits: [Exhibit], which: Size, edit buffer: [u8]) -> Bool {
  proved require can_be_packed(exhibits)
  require which < exhibits.size, exhibits[which].1.size > buffer.size
  claim succeeds and result and buffer == old buffer

  (number, caption) = exhibits[which]
  packed = captions.pack_numbered(exhibits)
  refuse_known(packed, number, edit buffer, proof_only(caption))
}

// Opens a pack, and says whether a caption that it's known to have was refused as too large.
fn refuse_known(packed: [u8], number: Int, edit buffer: [u8], caption: ProofOnly<[u8]>) -> Bool {
  proved require is_pack(packed), caption.size > buffer.size
  proved require caption_in(packed, number, caption.size) returns text and text == caption
  claim succeeds and result and buffer == old buffer

  proof {
    plain = plain_in(packed)
    if numbers_in(packed).find(number) is some(at) {
      (start, end) = (boundary_in(plain, at), boundary_in(plain, at + 1))
      room = min(caption.size, captions.longest_in(plain))
      walk.runs_out(lengths_in(plain), coded_in(plain), start, end, room, buffer.size)
    }
  }

  reader = captions.open(packed)
  _ = reader.read(number, edit buffer) catch error { return error is :buffer_too_small }
  false
}

// ## Previews

// A preview is the start of the caption that was packed, in a buffer of any size. It says that
// there's more exactly when some was left out, which is only when the caption doesn't fit.
pub fn plain_previews_start(collection: [[u8]], number: Size, edit buffer: [u8]) -> Preview {
  require collection.sum(caption => caption.size) < size_limit, number < collection.size
  spec whole = collection[number]
  claim succeeds and is_preview_of(whole, result, old buffer, buffer)
  claim succeeds and buffer[..result.size] == whole[..result.size]
  claim succeeds and result.has_more == (whole.size > buffer.size)

  packed = captions.pack(collection)
  proof reads_by_position(packed, number, captions.longest_in(packed), whole)
  preview_known(packed, number, edit buffer, proof_only(collection[number]))
}

pub fn numbered_previews_start(exhibits: [Exhibit], which: Size, edit buffer: [u8]) -> Preview {
  proved require can_be_packed(exhibits)
  require which < exhibits.size
  spec whole = exhibits[which].1
  claim succeeds and is_preview_of(whole, result, old buffer, buffer)
  claim succeeds and buffer[..result.size] == whole[..result.size]
  claim succeeds and result.has_more == (whole.size > buffer.size)

  (number, caption) = exhibits[which]
  packed = captions.pack_numbered(exhibits)
  preview_known(packed, number, edit buffer, proof_only(caption))
}

// Opens a pack, and previews a caption that it's known to have.
fn preview_known(
  packed: [u8],
  number: Int,
  edit buffer: [u8],
  caption: ProofOnly<[u8]>,
) -> Preview {
  spec longest = captions.longest_in(plain_in(packed))
  proved require is_pack(packed)
  proved require caption_in(packed, number, longest) returns text and text == caption
  claim succeeds and is_preview_of(caption, result, old buffer, buffer)

  captions.open(packed).preview(number, edit buffer)
}

// ## The order of the exhibits

// The same exhibits, in any order, give the same bytes.
pub fn numbered_ignores_order(exhibits: [Exhibit], shuffled: [Exhibit]) -> Bool {
  proved require is_permutation(exhibits, shuffled)
  claim if succeeds { result }

  (packed, again) = (captions.pack_numbered(exhibits), captions.pack_numbered(shuffled))
  spec (a, b) = (captions.in_number_order(exhibits), captions.in_number_order(shuffled))

  // They sort to the same list, so they have the same numbers and the same captions.
  proof {
    permutation_transitive(a, exhibits, shuffled)
    permutation_transitive(a, shuffled, b)
    sole_order(a, b)
    prove captions.numbers_of(a) == captions.numbers_of(b)
    prove captions_of(a) == captions_of(b)
  }

  packed == again
}

proof fn sole_order(a: [Exhibit], b: [Exhibit]) {
  require is_permutation(a, b), a.sorted((x, y) => x.0 < y.0)
  require numbering.are_rising(captions.numbers_of(b))
  claim a == b
}

// ## Damage to the longest size

// Whatever the header's longest size is changed to, a guide isn't asked for a buffer of more than
// 15 times the size that it needs, however many captions there are.
pub fn plain_asks_for_little(collection: [[u8]], damaged_size: u64) -> Size {
  require collection.sum(caption => caption.size) < size_limit
  spec longest = collection.map(caption => caption.size).max() else 0
  claim if succeeds { result <= 15 * longest }

  open_with_longest(captions.pack(collection), damaged_size, collection)
}

pub fn numbered_asks_for_little(exhibits: [Exhibit], damaged_size: u64) -> Size {
  spec longest = exhibits.map(exhibit => exhibit.1.size).max() else 0
  claim if succeeds { result <= 15 * longest }

  packed = captions.pack_numbered(exhibits)
  sorted = captions.in_number_order(exhibits)
  proof same_longest(sorted, exhibits)
  open_with_longest(packed, damaged_size, sorted.map(exhibit => exhibit.1))
}

fn open_with_longest(take packed: List<u8>, damaged_size: u64, collection: [[u8]]) -> Size {
  proved require is_pack(packed), captions.is_plain_pack_of(plain_in(packed), collection)
  spec longest = collection.map(caption => caption.size).max() else 0
  claim if succeeds { result <= 15 * longest }

  spec (intact, plain) = (packed, plain_in(packed))
  prove every position in 0..collection.size {
    boundary_in(plain, position + 1) - boundary_in(plain, position) <= 15 * longest
  } by {
    takes_few_bits(plain, position, collection[position])
  }

  plain_at = if packed.starts_with("PCN1") { 4 + Numbering.open(packed[4..]).1 } else { 0 }
  packed.store_be64(plain_at + longest_at, damaged_size)
  proof {
    same_numbers(intact, packed)
    same_boundaries(plain, plain_in(packed))
  }

  captions.open(packed).longest
}

proof fn takes_few_bits(packed: [u8], position: Int, caption: [u8]) {
  require is_plain_pack(packed)
  require caption_at(packed, position, caption.size) returns text and text == caption

  (start, end) = (boundary_in(packed, position), boundary_in(packed, position + 1))
  claim end - start <= 15 * caption.size

  room = min(caption.size, captions.longest_in(packed))
  walk.finds_spelled(lengths_in(packed), coded_in(packed), start, end, room)
}

proof fn same_boundaries(a: [u8], b: [u8]) {
  require a.size == b.size, a.size >= header_size
  require a[..longest_at] == b[..longest_at], a[bit_count_at..] == b[bit_count_at..]
  claim captions.count_in(a) == captions.count_in(b)
  claim every position: Int { boundary_in(a, position) == boundary_in(b, position) }
}

// ## A caption's own bits

// However damaged a pack is, a read never gives text whose codes aren't exactly the bits between
// the caption's bounds.
pub fn stays_in_bounds(packed: [u8], number: Int, edit buffer: [u8]) -> Size {
  spec plain = plain_in(packed)
  spec position = numbers_in(packed).find(number)
  claim never panics
  claim if succeeds {
    position is some(at)
      and boundary_in(plain, at + 1) <= 8 * coded_in(plain).size
      and spells(
        lengths_in(plain),
        coded_in(plain),
        boundary_in(plain, at),
        boundary_in(plain, at + 1),
        buffer[..result],
      )
  }

  reader = captions.open(packed)
  proof {
    if position is some(at) {
      (start, end) = (boundary_in(plain, at), boundary_in(plain, at + 1))
      room = min(buffer.size, reader.longest)
      walk.finds_spelled(lengths_in(plain), coded_in(plain), start, end, room)
    }
  }

  reader.read(number, edit buffer)
}

// Whatever happens to the other captions' bits, the pack still opens, and this exhibit's caption
// reads the same.
pub proof fn other_bits_are_ignored(packed: [u8], damaged: [u8], number: Int, buffer_size: Int) {
  (plain, plain_at) = (plain_in(packed), packed.size - plain_in(packed).size)

  require is_pack(packed), damaged.size == packed.size, damaged[..plain_at] == packed[..plain_at]
  require differ_only_in_text(plain, damaged[plain_at..])
  require if numbers_in(packed).find(number) is some(at) {
    same_bits(
      coded_in(plain),
      boundary_in(plain, at),
      boundary_in(plain, at + 1),
      coded_in(damaged[plain_at..]),
      0,
    )
  }

  claim is_pack(damaged)
  claim if caption_in(packed, number, buffer_size) returns text {
    caption_in(damaged, number, buffer_size) returns same and same == text
  }

  claim if caption_in(packed, number, buffer_size) fails error {
    caption_in(damaged, number, buffer_size) fails same and same == error
  }

  still_opens(plain, damaged[plain_at..])
  same_numbers(packed, damaged)
  if numbers_in(packed).find(number) is some(at) {
    reads_own_bits(plain, damaged[plain_at..], at, buffer_size)
  }
}

// A pack's numbers don't depend on what comes after its count of captions.
proof fn same_numbers(packed: [u8], damaged: [u8]) {
  plain_at = packed.size - plain_in(packed).size

  require is_pack(packed), damaged.size == packed.size
  require every i in 0..plain_at + longest_at { damaged[i] == packed[i] }

  claim plain_in(damaged) == damaged[plain_at..] and numbers_in(damaged) == numbers_in(packed)
  claim is_pack(damaged) == is_plain_pack(plain_in(damaged))

  prove damaged[..4] == packed[..4]
  if captions.is_numbered(packed) { numbering.same_table(packed[4..], damaged[4..]) }
}

proof fn still_opens(packed: [u8], damaged: [u8]) {
  require is_plain_pack(packed), differ_only_in_text(packed, damaged)
  claim is_plain_pack(damaged) and lengths_in(damaged) == lengths_in(packed)
  claim every i in 0..header_size { packed[i] == damaged[i] }

  prove lengths_in(damaged) == lengths_in(packed)
}

proof fn reads_own_bits(packed: [u8], damaged: [u8], position: Int, buffer_size: Int) {
  require is_plain_pack(packed), differ_only_in_text(packed, damaged)

  (start, end) = (boundary_in(packed, position), boundary_in(packed, position + 1))

  require same_bits(coded_in(packed), start, end, coded_in(damaged), 0)

  claim is_plain_pack(damaged)
  claim if caption_at(packed, position, buffer_size) returns text {
    caption_at(damaged, position, buffer_size) returns same and same == text
  }

  claim if caption_at(packed, position, buffer_size) fails error {
    caption_at(damaged, position, buffer_size) fails same and same == error
  }

  still_opens(packed, damaged)
  walk.same_walk(
    lengths_in(packed),
    coded_in(packed),
    start,
    end,
    min(buffer_size, captions.longest_in(packed)),
    coded_in(damaged),
    0,
  )
}

// Whether two packs have the same header and the same index.
spec fn differ_only_in_text(a: [u8], b: [u8]) -> Bool {
  index_at = header_size + coded_in(a).size
  index_at <= a.size
    and a.size == b.size
    and a[..header_size] == b[..header_size]
    and a[index_at..] == b[index_at..]
}

// ## Stepping

// In any pack that opens, however damaged, there are just `count` exhibit numbers, which rise. They
// are in range, though a plain list's have no upper limit.
pub fn has_sound_numbers(packed: [u8]) -> Size {
  spec numbers = numbers_in(packed)
  claim if succeeds { result == numbers.size and numbering.are_rising(numbers) }
  claim if succeeds {
    if captions.is_numbered(packed) {
      numbering.are_in_range(numbers)
    } else {
      numbers == range_list(0, result)
    }
  }

  captions.open(packed).count
}

// Stepping up from -1 visits each of those numbers in turn, and then stops.
pub fn steps_up(packed: [u8], earlier_steps: Size) -> Int? {
  spec numbers = numbers_in(packed)
  claim if succeeds { result == numbers.get(earlier_steps) }

  reader = captions.open(packed)
  var at = -1
  for step in 0..earlier_steps {
    invariant step <= numbers.size and at == if step == 0 { -1 } else { numbers[step - 1] }

    proof next_in_line(reader.next(at), at, numbers, step)
    at = try reader.next(at)
  }

  proof next_in_line(reader.next(at), at, numbers, earlier_steps)
  reader.next(at)
}

// Stepping down visits the same ones.
pub fn steps_down(packed: [u8], earlier_steps: Size) -> Int? {
  spec numbers = numbers_in(packed)
  claim if succeeds { result == numbers.get(numbers.size - 1 - earlier_steps) }

  reader = captions.open(packed)
  var at = Int.max_value()
  for step in 0..earlier_steps {
    invariant step <= numbers.size
      and at == if step == 0 { Int.max_value() } else { numbers[numbers.size - step] }

    proof previous_in_line(reader.previous(at), at, numbers, numbers.size - step)
    at = try reader.previous(at)
  }

  proof previous_in_line(reader.previous(at), at, numbers, numbers.size - earlier_steps)
  reader.previous(at)
}

// In any pack that opens, an arrow key never leads a visitor to "no such caption", and never passes
// a number that they could have keyed in.
pub fn arrows_agree_with_keys(packed: [u8], start: Int, keyed: Int, edit buffer: [u8]) -> Bool {
  claim if succeeds { result }

  reader = captions.open(packed)
  (next, previous) = (reader.next(start), reader.previous(start))
  is_offered = next == keyed or previous == keyed
  is_passed_going_up = keyed > start and not (next is some(above) and above <= keyed)
  is_passed_going_down = keyed < start and not (previous is some(below) and below >= keyed)
  _ = reader.read(keyed, edit buffer) catch error {
    if error is :no_such_caption { return not is_offered }
  }

  not is_passed_going_up and not is_passed_going_down
}

proof fn next_in_line(found: Int?, start: Int, numbers: [Int], passed: Int) {
  require numbering.are_rising(numbers), numbering.is_next(found, start, numbers)
  require 0 <= passed <= numbers.size
  require passed == 0 or numbers[passed - 1] <= start
  require passed == numbers.size or numbers[passed] > start
  claim found == numbers.get(passed)
}

proof fn previous_in_line(found: Int?, start: Int, numbers: [Int], left: Int) {
  require numbering.are_rising(numbers), numbering.is_previous(found, start, numbers)
  require 0 <= left <= numbers.size
  require left == 0 or numbers[left - 1] < start
  require left == numbers.size or numbers[left] >= start
  claim found == numbers.get(left - 1)
}
