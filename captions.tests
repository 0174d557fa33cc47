// Tests of the public calls. The shared helpers come first, and then a section for each rule.

import bytes { memory_size }
import random
import tasks

// ## Helpers: sample packs

// The codes are a = 0, b = 10 and c = 11, so the captions end at bits 6, 6 and 9.
fn small_pack() -> List<u8> { pack(["abac", "", "ca"]) }

fn gallery() -> List<Exhibit> {
  [(205, "Sextant"), (101, "Bell"), (90_210, "Figurehead"), (102, ""), (300, "Café 1900")]
}

fn gallery_pack() -> List<u8> { pack_numbered(gallery()) }

fn pack_numbers(numbers: [Int]) -> List<u8> fails PackError {
  pack_numbered(numbers.map(number => (number, "a".bytes)))
}

// Packs captions under numbers that are evenly spaced.
fn pack_spaced(captions: [List<u8>], first: Int, gap: Int) -> List<u8> {
  pack_numbered(List.filled_by(captions.size, at => (first + gap * at, captions[at][..])))
}

fn noisy_captions(count: Size) -> List<List<u8>> {
  var rng = random.new(1)
  List.filled_by(count, _ => rng.bytes(rng.below(300)))
}

// A plain pack, and then packs whose numbers take 4 bytes each, or 2, or have no gaps, or are none.
fn sample_packs() -> List<List<u8>> {
  [
    small_pack(),
    gallery_pack(),
    pack_numbers([101, 102, 205]),
    pack_numbers([101, 205]),
    pack_numbers([999_999_998, 999_999_999]),
    pack_numbers([]),
  ]
}

// ## Helpers: reading, previewing and stepping

// Neighboring bytes differ, so one that's put back in the wrong place is noticed.
fn marked_buffer(size: Size) -> List<u8> { List.filled_by(size, at => u8(1 + at % 31)) }

// Whether a marked buffer still has all of its marks from an index on.
fn is_unwritten(buffer: [u8], from: Size = 0) -> Bool {
  buffer[from..] == marked_buffer(buffer.size)[from..]
}

fn read_copy(reader: Reader, number: Int) -> List<u8> fails ReadError {
  var buffer = List.filled(reader.longest, u8(0))
  buffer.truncate(reader.read(number, edit buffer))
  buffer
}

data Line { text: List<u8>, has_more: Bool }

fn with_more(text: [u8]) -> Line { Line { text, has_more: true } }
fn no_more(text: [u8]) -> Line { Line { text, has_more: false } }

// Previews into a buffer of the given size, and expects the rest of it to be left alone.
fn previewed(reader: Reader, number: Int, buffer_size: Size) -> Line {
  var buffer = marked_buffer(buffer_size)
  preview = reader.preview(number, edit buffer)
  expect is_unwritten(buffer, from: preview.size)
  Line { text: buffer[..preview.size], has_more: preview.has_more }
}

fn is_exhibit(reader: Reader, number: Int) -> Bool {
  var buffer = [u8(0); 16]
  _ = reader.read(number, edit buffer) catch error { return error is not :no_such_caption }
  true
}

// Steps up through a pack, and expects stepping down and reading to find the same exhibits.
fn visited(reader: Reader) -> List<Int> {
  var numbers = List<Int>(), at = -1
  while reader.next(at) is some(number) {
    expect at < number <= 999_999_999
    numbers.push(number)
    at = number
  }

  expect numbers.size == reader.count

  at = Int.max_value()
  for number in reverse numbers {
    expect reader.previous(at) == number
    at = number
  }

  expect reader.previous(at) is none

  for near in numbers + [0, 101, 205, 300, 90_210] {
    for number in near - 1..=near + 1 { expect is_exhibit(reader, number) == numbers.has(number) }
  }

  numbers
}

// ## Helpers: slow models

// Makes a plain pack by counting and writing one byte at a time.
fn model_pack(captions: [[u8]]) -> List<u8> {
  var counts = [0; symbol_count]
  for caption in captions {
    for byte in caption { counts[byte] += 1 }
  }

  shared_code = Code(best_lengths(counts))
  var writer = bits.Writer(0), boundaries: List<Position> = [0]
  for caption in captions {
    for byte in caption {
      writer.put(shared_code.words[byte], shared_code.lengths[byte])
    }

    boundaries.push(writer.position)
  }

  bit_count = writer.position
  longest = captions.map(caption => caption.size).max() else 0
  var packed = copy "PCC1".bytes
  for number in [captions.size, longest, bit_count] { packed.put_be64(u64(number)) }
  for pair in shared_code.lengths.chunks(2) { packed.push(16 * pair[0] + pair[1]) }
  index.append(packed + writer.finish(), [index.Piece(boundaries, bit_count)])
}

// Previews a caption by having all of it, and trying every size.
fn model_preview(caption: [u8], buffer_size: Size) -> Line {
  if caption.size <= buffer_size { return no_more(caption) }
  sizes = List.filled_by(buffer_size + 1, size => size)
  allowed = sizes.filter(size => buffer_size - size <= 3 and not (0x80 <= caption[size] <= 0xbf))
  with_more(caption[..allowed.max() else buffer_size])
}

// ## Helpers: damage

// Where any plain pack has its coded text.
const coded_at = header_size

// The header's sizes take eight bytes each, with the lowest last.
const longest_low_byte_at = longest_at + 7

// Where small_pack has its index, and the byte of that which has the ends of captions 0 and 1.
const small_index_at = coded_at + 2
const small_ends_at = small_index_at + 2

// A numbered pack's numbers come after its magic word, their count and their width.
const numbers_at = 4 + 4 + 1

// The gallery has five numbers of four bytes, and then its plain pack.
const gallery_plain_at = numbers_at + 5 * 4
const gallery_longest_at = gallery_plain_at + longest_low_byte_at
const gallery_coded_at = gallery_plain_at + coded_at

// The lowest byte of its first number, 101.
const gallery_first_number_at = numbers_at + 3

// Its index follows 17 bytes of coded text. That has a byte each for the width, the block's start
// and the first caption's start, and then this one for that caption's end.
const gallery_first_end_at = gallery_coded_at + 17 + 3

fn with_byte(take packed: List<u8>, at: Int, byte: u8) -> List<u8> {
  packed[at] = byte
  packed
}

fn with_number(take packed: List<u8>, at: Int, number: u64) -> List<u8> {
  packed.store_be64(at, number)
  packed
}

fn with_flipped(take packed: List<u8>, at: Int, mask: u8) -> List<u8> {
  packed[at] ^= mask
  packed
}

fn flip(edit bytes: [u8], bit: Int) { bytes[bit / 8] ^= u8(0x80) >> (bit % 8) }

// Flips each bit of a pack in turn, and returns the copies that still open.
fn openable_flips(packed: [u8]) -> List<List<u8>> {
  var openable = List<List<u8>>()
  for bit in 0..8 * packed.size {
    var damaged = copy packed
    flip(edit damaged, bit)
    _ = open(damaged) catch _ { continue }
    openable.push(damaged)
  }

  openable
}

// Caption 0 now ends at bit 5, in the middle of its last code.
fn small_pack_with_overrun() -> List<u8> { with_byte(small_pack(), small_ends_at, 0x56) }

// Caption 0 now ends at bit 10, in the padding, and caption 1 ends before it starts.
fn small_pack_with_bad_bounds() -> List<u8> { with_byte(small_pack(), small_ends_at, 0xa6) }

// Caption 0 now spells "aaaaaa", which is longer than the header allows.
fn small_pack_with_long_caption() -> List<u8> { with_byte(small_pack(), coded_at, 0) }

// The header now says that the longest caption has 2 bytes, and not 10.
fn gallery_pack_with_low_longest() -> List<u8> {
  with_flipped(gallery_pack(), gallery_longest_at, 0x08)
}

// ## A pack has the bytes that the format gives, and is small

test "the format, worked by hand" {
  var lengths = [u8(0); 128]
  lengths[0x60 / 2] = 0x01
  lengths[0x62 / 2] = 0x22
  sizes = concat([u64(3).be_bytes(), u64(4).be_bytes(), u64(9).be_bytes()])
  coded: [u8] = [0b0_10_0_11_11, 0b0_0000000]
  boundaries: [u8] = [4, 0x00, 0x66, 0x90]
  expect small_pack() == concat(["PCC1", sizes, lengths, coded, boundaries])
  expect small_ends_at == 160 and small_pack()[small_ends_at] == 0x66
}

test "the numbered format, worked by hand, from each of the 120 orders" {
  var exhibits = gallery()
  for at in 1..5 { exhibits.swap(at, each(0..=at)) }

  numbers: [u8] = [0, 0, 0, 101, 0, 0, 0, 102, 0, 0, 0, 205, 0, 0, 0x01, 0x2c, 0, 0x01, 0x60, 0x62]
  plain = model_pack(["Bell", "", "Sextant", "Café 1900", "Figurehead"])
  packed = pack_numbered(exhibits)
  expect packed == concat(["PCN1", [0, 0, 0, 5, 4], numbers, plain])
  expect packed.size <= plain.size + 32
}

test "the gallery has 210 bytes, and the fields that these tests damage are at known ones" {
  expect gallery_pack().size == 210
  expect gallery_first_number_at == 12 and gallery_longest_at == 48
  expect gallery_coded_at == 185 and gallery_first_end_at == 205
}

test "of bytes that are equally common, the highest is stored with the shortest code" {
  lengths = stored_lengths(pack([[1, 2, 128]]))
  expect [lengths[1], lengths[2], lengths[128]] == [2, 2, 1]
}

test "parts of any size join to the model's bytes" (seed: u32, extra: u8) {
  // A run of captions may take no bits, or too few to fill a byte, or far more than the other runs.
  var rng = random.new(seed), captions = List<List<u8>>()
  for run in [256, 256, 256, Int(extra)] {
    chance = [0.0, 0.004, 0.1, 1.0][rng.below(4)]
    longest = [1, 2, 20][rng.below(3)]
    for _ in 0..run {
      size = if rng.chance(chance) { rng.between(1, longest) } else { 0 }
      captions.push(List.filled_by(size, _ => u8(rng.below(1 + rng.below(9)))))
    }
  }

  texts = captions.map(caption => caption[..])
  expected = model_pack(texts)
  for bytes_per_part in [1, 1000, part_size] {
    expect pack_in_parts(texts, bytes_per_part) == expected
  }
}

test "numbers add few bytes to a pack" {
  (first, gap, allowed) =
    each((5000, 1, 16), (999_999_600, 1, 16), (0, 163, 816), (0, 2_500_000, 1616))
  captions = noisy_captions(400)
  packed = pack_spaced(captions, first, gap)
  expect packed.size <= pack(captions.map(caption => caption[..])).size + allowed

  reader = open(packed)
  for at, caption in captions { expect read_copy(reader, first + gap * at) == caption }
}

test "a reader's tables fit in 5 KiB, whatever the exhibit numbers" {
  (first, gap) = each((5000, 1), (999_999_600, 1), (0, 163), (0, 2_500_000))
  packed = pack_spaced(noisy_captions(400), first, gap)
  expect memory_size(open(packed).plain.tables) is some(size) and size <= 5 * 1024
}

// ## Every caption reads back by its number, and no other number has one

// Reads every caption in a shuffled order, into one buffer.
fn expect_round_trip(captions: [List<u8>]) {
  packed = pack(captions.map(caption => caption[..]))
  expect packed == model_pack(captions.map(caption => caption[..]))

  reader = open(packed)
  expect reader.count == captions.size
  expect reader.longest == (captions.map(caption => caption.size).max() else 0)

  var order = List.filled_by(captions.size, number => number), rng = random.new(packed.size)
  rng.shuffle(edit order)
  var buffer = List.filled(reader.longest, u8(0))
  for number in order {
    size = reader.read(number, edit buffer)
    expect buffer[..size] == captions[number]
  }
}

test "every caption reads back, in any order" (captions: List<List<u8>>) {
  expect_round_trip(captions)
}

test "no captions, or only empty ones" { expect_round_trip(List.filled(each(0, 1, 32, 100), [])) }

test "a collection with a single symbol takes a bit for each byte" {
  symbol = each(u8(0), 'a', 255)
  expect_round_trip(List.filled_by(130, size => List.filled(size, symbol)))
  expect pack([List.filled(8000, symbol)]).size == header_size + 1000 + 6
}

test "every byte, with counts so skewed that the length limit binds" {
  var text = List.filled_by(256, byte => u8(byte)), rng = random.new(1)
  for byte in 0..10 { text.grow_by(128 << byte, u8(byte)) }
  rng.shuffle(edit text)
  expect stored_lengths(pack([text])).max() == 15
  expect_round_trip(text.chunks(301).map(caption => copy caption))
}

test "a plain list's exhibits are its positions" {
  captions: List<[u8]> = ["Bell", "", "Sextant"]
  packed = pack(captions)
  expect packed == model_pack(captions)

  reader = open(packed)
  expect read_copy(reader, 2) == "Sextant"
  expect reader.next(-1) == 0 and reader.next(0) == 1 and reader.next(2) is none
  expect reader.previous(100) == 2 and reader.previous(0) is none
}

test "each exhibit reads by its number" {
  packed = gallery_pack()
  reader = open(packed)
  expect reader.count == 5 and reader.longest == 10
  for (number, caption) in gallery() { expect read_copy(reader, number) == caption }

  var small = marked_buffer(3)
  expect reader.read(101, edit small) fails :buffer_too_small
}

test "the lowest and highest numbers pack and read back" {
  packed = pack_numbered([(999_999_999, "aa"), (0, "a")])
  reader = open(packed)
  expect read_copy(reader, 0) == "a" and read_copy(reader, 999_999_999) == "aa"
  expect reader.next(0) == 999_999_999
}

test "no exhibits at all" {
  packed = pack_numbered([])
  reader = open(packed)
  expect reader.count == 0 and reader.longest == 0
  expect read_copy(reader, 0) fails :no_such_caption
  expect reader.next(-1) is none and reader.previous(1) is none
}

test "a pack can be a caption" {
  inner = gallery_pack()
  outer = pack_numbered([(7, inner[..])])
  caption = read_copy(open(outer), 7)
  expect caption == inner
  expect read_copy(open(caption), 205) == "Sextant"
}

test "a number that has no caption is refused" {
  packed = small_pack()
  expect read_copy(
    open(packed),
    each(-1, 3, Int.min_value(), Int.max_value()),
  ) fails :no_such_caption
}

test "any other number has no caption, whatever the buffer's size, and leaves the buffer alone" {
  packed = gallery_pack()
  number = each(-1, 0, 3, 103, 90_211, (1 << 32) + 101, Int.min_value(), Int.max_value())
  var buffer = marked_buffer(each(0, 3, 10))
  expect open(packed).read(number, edit buffer) fails :no_such_caption
  expect is_unwritten(buffer)
}

test "any other number has no preview, and leaves the buffer alone" {
  packed = gallery_pack()
  var buffer = marked_buffer(each(0, 4))
  expect open(packed).preview(each(-1, 103, 4_294_967_397), edit buffer) fails :no_such_caption
  expect is_unwritten(buffer)
}

// ## Faulty exhibit numbers are refused

test "the lowest faulty number is reported, and one with both faults is out of range" {
  expect pack_numbers([9, 7, 9, 7]) fails :given_twice(7)
  expect pack_numbers([5, 5, -2, -2]) fails :out_of_range(-2)
  expect pack_numbers([1_000_000_000, 5, 5]) fails :given_twice(5)
  expect pack_numbers([1_000_000_000]) fails :out_of_range(1_000_000_000)
  expect pack_numbers([1 << 40, 1_000_000_000, 1_000_000_000]) fails :out_of_range(1_000_000_000)
  expect pack_numbers([Int.max_value(), 0, -1]) fails :out_of_range(-1)
}

test "any exhibits are refused for their lowest fault, or read back in order" (seed: u32) {
  var rng = random.new(seed)
  lowest = each(-2, 0, 65_500, 999_999_000)
  span = each(4, 100, 1010, 1_000_000)
  captions = List.filled_by(rng.below(1 + rng.below(40)), _ => rng.bytes(rng.below(9)))
  var exhibits = captions.map(caption => (lowest + rng.below(span), caption[..]))
  numbers = exhibits.map(exhibit => exhibit.0)

  outside = numbers.filter(number => number < 0 or number > 999_999_999)
  repeated = numbers.filter(number => numbers.count(other => other == number) > 1)
  if (outside + repeated).min() is some(fault) {
    expected: PackError = if outside.has(fault) {
      :out_of_range(fault)
    } else {
      :given_twice(fault)
    }

    expect pack_numbered(exhibits) fails error and error == expected
    return
  }

  packed = pack_numbered(exhibits)
  reader = open(packed)
  expect visited(reader) == numbers.sorted()
  for (number, caption) in exhibits { expect read_copy(reader, number) == caption }
  rng.shuffle(edit exhibits)
  expect pack_numbered(exhibits) == packed
}

// ## Stepping visits just the exhibits

test "next and previous give the nearest exhibit, and don't wrap round" {
  packed = gallery_pack()
  reader = open(packed)
  expect reader.next(-5) == 101 and reader.next(101) == 102 and reader.next(102) == 205
  expect reader.next(150) == 205 and reader.next(90_210) is none
  expect reader.previous(5_000_000_000) == 90_210 and reader.previous(205) == 102
  expect reader.previous(150) == 102 and reader.previous(101) is none
}

test "with any one bit flipped, a pack is refused or steps through just its exhibits" {
  for packed in sample_packs() {
    for damaged in openable_flips(packed) { _ = visited(open(damaged)) }
  }
}

// ## A preview is the start of its caption

test "a preview gives what fits, and says whether there's more" {
  packed = gallery_pack()
  reader = open(packed)
  expect previewed(reader, 90_210, 4) == with_more("Figu")
  expect previewed(reader, 205, 4) == with_more("Sext")
  expect previewed(reader, 101, 4) == no_more("Bell")
  expect previewed(reader, 90_210, 20) == no_more("Figurehead")

  var small = marked_buffer(4)
  expect reader.read(90_210, edit small) fails :buffer_too_small
}

test "a preview can have an empty buffer or an empty caption" {
  packed = gallery_pack()
  reader = open(packed)
  expect previewed(reader, 101, 0) == with_more("")
  expect previewed(reader, 102, each(0, 4)) == no_more("")
}

test "a preview doesn't split a character of two bytes" {
  packed = gallery_pack()
  reader = open(packed)
  expect previewed(reader, 300, 3) == with_more("Caf")
  expect previewed(reader, 300, 4) == with_more("Caf")
  expect previewed(reader, 300, 5) == with_more("Café")
  expect previewed(reader, 300, 9) == with_more("Café 190")
  expect previewed(reader, 300, 10) == no_more("Café 1900")
}

test "a preview doesn't split a character of four bytes" {
  caption: [u8] = [0xf0, 0x9f, 0x94, 0x94, '!']
  packed = pack([caption])
  reader = open(packed)
  expect previewed(reader, 0, each(1, 2, 3)) == with_more("")
  expect previewed(reader, 0, 4) == with_more(caption[..4])
  expect previewed(reader, 0, 5) == no_more(caption)
}

test "a preview can part a letter from its combining accent" {
  caption = concat(["Cafe", [0xcc, 0x81], " 1900"])
  packed = pack([caption])
  reader = open(packed)
  expect previewed(reader, 0, each(4, 5)) == with_more("Cafe")
  expect previewed(reader, 0, 6) == with_more(concat(["Cafe", [0xcc, 0x81]]))
}

test "a preview can part the two halves of a flag" {
  flag: [u8] = [0xf0, 0x9f, 0x87, 0xab, 0xf0, 0x9f, 0x87, 0xb7]
  packed = pack([flag])
  reader = open(packed)
  expect previewed(reader, 0, 3) == with_more("")
  expect previewed(reader, 0, each(4, 7)) == with_more(flag[..4])
  expect previewed(reader, 0, 8) == no_more(flag)
}

test "a preview of bytes that aren't UTF-8 falls short by three at most, or fills the buffer" {
  packed = pack([[0x41, 0x80, 0x80, 0x80, 0x80, 0x80], [0x80, 0x80, 0x80], [0x41, 0xc3]])
  reader = open(packed)
  expect previewed(reader, 0, 3) == with_more("")
  expect previewed(reader, 0, 4) == with_more([0x41, 0x80, 0x80, 0x80])
  expect previewed(reader, 1, 2) == with_more([0x80, 0x80])
  expect previewed(reader, 2, 2) == no_more([0x41, 0xc3])
}

test "a plain list has previews, even of a million bytes" {
  packed = pack(["Bell", "", List.filled(1_000_000, u8('a'))])
  reader = open(packed)
  expect previewed(reader, 0, 3) == with_more("Bel")
  expect previewed(reader, 1, 3) == no_more("")
  expect previewed(reader, 2, 3) == with_more("aaa")
  expect previewed(reader, 3, 3) fails ReadError.no_such_caption
}

test "a preview is the model's, for any buffer and either kind of pack" (seed: u32) {
  var rng = random.new(seed)
  edges: [u8] = [0, 'a', 0x7f, 0x80, 0x80, 0xa9, 0xbf, 0xbf, 0xc0, 0xff]
  texts = List.filled_by(4, _ => List.filled_by(rng.below(50), _ => edges[rng.below(edges.size)]))
  plain = pack(texts.map(text => text[..]))
  numbered = pack_spaced(texts, 900, -7)
  (by_position, by_number) = (open(plain), open(numbered))
  for at, text in texts {
    for size in 0..text.size + 3 {
      expect previewed(by_position, at, size) == model_preview(text, size)
      expect previewed(by_number, 900 - 7 * at, size) == model_preview(text, size)
    }
  }
}

test "a preview of UTF-8 is UTF-8, and has every character that fits" (text: Text) {
  caption = "é{text}€🔔"
  packed = pack([caption.bytes])
  reader = open(packed)
  for size in 0..=caption.size {
    expect previewed(reader, 0, size).text == caption.first_bytes(size).bytes
  }
}

// ## A read needs room for just its caption, and leaves too small a buffer alone

test "a buffer only has to hold the caption that's asked for, and the rest of it is left alone" {
  packed = small_pack()
  reader = open(packed)
  var buffer = marked_buffer(6)
  expect reader.read(2, edit buffer) == 2
  expect buffer[..2] == "ca" and is_unwritten(buffer, from: 2)
  expect reader.read(1, edit buffer[..0]) == 0
  expect reader.read(2, edit buffer[..2]) == 2
  expect reader.read(0, edit buffer[..3]) fails :buffer_too_small
}

test "a caption that doesn't fit leaves the last one on show" {
  packed = gallery_pack()
  reader = open(packed)
  var line = marked_buffer(7)
  expect reader.read(205, edit line) == 7 and line == "Sextant"
  expect reader.read(300, edit line) fails :buffer_too_small
  expect line == "Sextant"
  expect reader.read(101, edit line) == 4 and line == "Bellant"
}

test "a buffer is left alone until it has room for the whole caption" {
  packed = gallery_pack()
  reader = open(packed)
  for size in [0, 4, 9] {
    var line = marked_buffer(size)
    expect reader.read(90_210, edit line) fails :buffer_too_small
    expect is_unwritten(line)
  }

  var line = marked_buffer(10)
  expect reader.read(90_210, edit line) == 10 and line == "Figurehead"
}

test "a buffer that's one byte short of a million is left alone" {
  caption = List.filled(1_000_000, u8('a'))
  packed = pack(["Bell", caption])
  reader = open(packed)
  var short = marked_buffer(999_999), exact = marked_buffer(1_000_000)
  expect reader.read(1, edit short) fails :buffer_too_small
  expect is_unwritten(short)
  expect reader.read(1, edit exact) == 1_000_000 and exact == caption
}

test "too small a buffer is left alone in a damaged pack too" {
  packed = gallery_pack_with_low_longest()
  reader = open(packed)
  expect reader.longest == 2

  var line = marked_buffer(1)
  expect reader.read(101, edit line) fails :buffer_too_small
  expect is_unwritten(line)
}

// ## An impossible pack doesn't open

test "a pack that's cut short anywhere, or has more after it, is refused" {
  for packed in sample_packs() {
    for size in 0..4 { expect open(packed[..size]) fails :not_a_pack }
    index_at = (try packed.find_bytes(magic)) + coded_at + open(packed).plain.coded.size
    for size in 4..=index_at { expect open(packed[..size]) fails :truncated }
    for size in index_at + 1..packed.size { expect open(packed[..size]) fails :bad_index }
    expect open(packed + [0]) fails :bad_index
  }
}

test "an impossible header is refused" {
  expect open(with_byte(small_pack(), 3, '2')) fails :not_a_pack
  for at in [count_at, longest_at, bit_count_at] {
    expect open(with_number(small_pack(), at, u64.max_value())) fails :bad_header
  }

  expect open(with_number(small_pack(), longest_at, 10)) fails :bad_header
  expect open(with_number(small_pack(), count_at, (1 << 56) - 1)) fails :bad_index
  expect open(with_number(small_pack(), bit_count_at, (1 << 56) - 1)) fails :truncated
}

test "the longest size has to fit in one caption's bits, wherever that caption is" {
  // With a lone symbol, a caption has just as many bits as bytes.
  at = each(0, 30, 31, 32, 63)
  packed = pack(List.filled_by(64, number => if number == at { "aaaaa".bytes } else { "aa".bytes }))
  expect open(packed).longest == 5
  expect open(with_number(packed, longest_at, 6)) fails :bad_header
}

// Shows a caption as README.md does, on a guide that has 32 KB to spare.
fn show_on_small_guide(packed: [u8]) -> Text {
  tasks.isolated(limits: tasks.Limits { memory: 32_000 }, () => {
    read_copy(open(packed), 0).utf8_lossy()
  })
}

test "a flipped bit in the longest size doesn't run a small guide out of memory" {
  caption = "Bronze mirror, cast about 300 BC and found in a well."
  var packed = pack(List.filled_by(5000, _ => caption.bytes))
  expect show_on_small_guide(packed) == caption

  // This adds 2^20 bytes.
  flip(edit packed[longest_at..], 43)
  expect show_on_small_guide(packed) fails OpenError.bad_header
}

test "impossible code lengths are refused" {
  b_and_c = lengths_at + 0x62 / 2
  expect open(with_byte(small_pack(), b_and_c, 0x12)) fails :oversubscribed_code
  expect open(with_byte(small_pack(), b_and_c, 0x23)) fails :incomplete_code
}

test "an index that doesn't span the coded text is refused" {
  expect open(with_byte(small_pack(), small_index_at + 1, 0x01)) fails :bad_index
  expect open(with_byte(small_pack(), small_index_at + 3, 0x80)) fails :bad_index
}

test "numbers that are out of order, or aren't one for each caption, are refused" {
  // These numbers take two bytes each, and the first becomes 205, like the second.
  expect open(with_byte(pack_numbers([101, 205]), numbers_at + 1, 205)) fails :bad_numbers

  table = each(numbering.table_of([1, 2]), numbering.table_of([1, 3, 5, 7]))
  expect open(concat(["PCN1", table, small_pack()])) fails :bad_numbers
}

// ## A read or a preview refuses a damaged caption

test "a caption that runs past its bounds is refused" {
  expect read_copy(open(small_pack_with_overrun()), 0) fails :overrun
  expect read_copy(open(small_pack_with_overrun()), 2) == "ca"
  expect read_copy(open(small_pack_with_bad_bounds()), each(0, 1)) fails :out_of_bounds
  expect read_copy(open(small_pack_with_bad_bounds()), 2) == "ca"
}

test "a caption that's longer than the header says is refused, even if the buffer has room" {
  packed = small_pack_with_long_caption()
  var buffer = marked_buffer(each(4, 100))
  expect open(packed).read(0, edit buffer) fails :too_long
}

test "bits that aren't a code are refused" {
  expect read_copy(open(with_byte(pack(["aaaa"]), coded_at, 0b0010_0000)), 0) fails :unknown_code
}

test "a read gives the first failure that it meets" {
  packed = small_pack_with_overrun()
  reader = open(packed)
  var short = marked_buffer(each(0, 2)), long = marked_buffer(each(3, 4))
  expect reader.read(0, edit short) fails :buffer_too_small
  expect reader.read(0, edit long) fails :overrun
}

test "if the longest size is too low, a caption is too long once the buffer has that size" {
  packed = gallery_pack_with_low_longest()
  reader = open(packed)
  expect reader.longest == 2

  var buffer = marked_buffer(20)
  expect reader.read(101, edit buffer[..1]) fails :buffer_too_small
  expect reader.read(101, edit buffer[..each(2, 20)]) fails :too_long
  expect reader.read(102, edit buffer[..0]) == 0
}

test "a preview refuses a damaged caption, even if the damage is past the cut" {
  var buffer = marked_buffer(each(0, 1, 100))
  (packed, expected) = each(
    (small_pack_with_overrun(), ReadError.overrun),
    (small_pack_with_bad_bounds(), ReadError.out_of_bounds),
    (small_pack_with_long_caption(), ReadError.too_long),
    (with_byte(pack(["aaaa"]), coded_at, 0b0001_0000), ReadError.unknown_code),
  )

  expect open(packed).preview(0, edit buffer) fails error and error == expected
}

test "with any one bit flipped, a preview agrees with a read" {
  packed = each(gallery_pack(), small_pack(), pack(["aaaa", "a"]))
  for damaged in openable_flips(packed) {
    reader = open(damaged)
    for number in visited(reader) {
      for size in [0, 1, 4, 20] {
        caption = read_copy(reader, number) catch reason {
          var buffer = marked_buffer(size)
          expect reader.preview(number, edit buffer) fails error and error == reason
          continue
        }

        expect previewed(reader, number, size) == model_preview(caption, size)
      }
    }
  }
}

// ## A refusal leaves the buffer alone, unless a read finds damage

test "a preview that refuses a caption as too long leaves the buffer alone" {
  packed = gallery_pack_with_low_longest()
  reader = open(packed)
  var line = marked_buffer(each(4, 20))
  expect reader.preview(101, edit line) fails :too_long
  expect is_unwritten(line)
  expect previewed(reader, 102, line.size) == no_more("")
}

test "a preview that refuses a caption for its last code leaves the buffer alone" {
  packed = small_pack_with_overrun()
  reader = open(packed)
  var line = marked_buffer(each(1, 3, 8))
  expect reader.preview(0, edit line) fails :overrun
  expect is_unwritten(line)

  line = marked_buffer(4)
  expect reader.preview(2, edit line) == Preview { size: 2, has_more: false }
  expect line[..2] == "ca" and is_unwritten(line, from: 2)
}

test "a preview leaves the buffer alone if just the last of a million codes is damaged" {
  last_coded_at = coded_at + 1_000_000 / 8 - 1
  packed = with_byte(pack([List.filled(1_000_000, u8('a'))]), last_coded_at, 0x01)
  var line = marked_buffer(each(32, 1_000_000))
  expect open(packed).preview(0, edit line) fails :unknown_code
  expect is_unwritten(line)
}

// Checks the failures that mustn't write to the buffer.
fn expect_refusals_leave_buffer(reader: Reader, number: Int, buffer_size: Size) {
  var buffer = marked_buffer(buffer_size)
  _ = reader.read(number, edit buffer) catch error {
    if error is :no_such_caption | :buffer_too_small { expect is_unwritten(buffer) }
  }

  buffer = marked_buffer(buffer_size)
  _ = reader.preview(number, edit buffer) catch _ { expect is_unwritten(buffer) }
}

test "a refusal leaves the buffer alone, with any one bit of the gallery flipped" {
  packed = gallery_pack()
  for damaged in openable_flips(packed) {
    reader = open(damaged)
    for number in visited(reader) {
      for size in [0, 1, 4, 20] { expect_refusals_leave_buffer(reader, number, size) }
    }
  }
}

// A few captions, from empty to several batches long, in either kind of pack. Up to three bits of
// the coded text, the index or the longest size are flipped.
fn drawn_pack(edit rng: random.Rng) -> List<u8> {
  symbols = [1, 3, 256][rng.below(3)]
  texts = List.filled_by(rng.between(1, 4), _ => {
    List.filled_by(rng.below([6, 60, 2000][rng.below(3)]), _ => u8(255 - rng.below(symbols)))
  })

  var packed = if rng.chance(0.5) {
    pack(texts.map(text => text[..]))
  } else {
    pack_spaced(texts, 0, 7)
  }

  plain_at = packed.find_bytes(magic) else panic("every pack holds a plain one")
  for _ in 0..rng.below(4) {
    at = if rng.chance(0.2) {
      plain_at + longest_low_byte_at
    } else {
      rng.between(plain_at + coded_at, packed.size - 1)
    }

    flip(edit packed[at..], rng.below(8))
  }

  packed
}

test "a refusal leaves the buffer alone, for any captions, damage and buffer" (seed: u32) {
  var rng = random.new(seed)
  packed = drawn_pack(edit rng)
  reader = open(packed) catch _ { return }
  for number in visited(reader) + [-1] {
    whole = read_copy(reader, number).size catch _ { reader.longest }
    for size in [0, 1, rng.below(whole + 1), max(whole - 1, 0), whole, reader.longest + 1] {
      expect_refusals_leave_buffer(reader, number, size)
    }
  }
}

// ## Damage to one caption's bits doesn't touch the others

test "a caption reads back and previews whatever happens to the others' bits" (
  captions: List<List<u8>>,
  seed: u32,
) {
  packed = pack(captions.map(caption => caption[..]))
  reader = open(packed)
  var rng = random.new(seed)
  for number, caption in captions {
    own = (reader.plain.boundaries.at(number), reader.plain.boundaries.at(number + 1))
    var damaged = copy packed
    for bit in 0..8 * reader.plain.coded.size {
      if not (own.0 <= bit < own.1) and rng.chance(0.5) { flip(edit damaged[coded_at..], bit) }
    }

    expect read_copy(open(damaged), number) == caption
    for size in [0, caption.size / 2, caption.size, caption.size + 1] {
      expect previewed(open(damaged), number, size) == model_preview(caption, size)
    }
  }
}

test "one flipped bit in the coded text spoils just the caption that it's in" {
  captions: List<[u8]> = ["Bronze mirror, cast about 300 BC and found in a well.", "", "Jade disc"]
  packed = pack(captions)
  for bit in 0..open(packed).plain.bit_count {
    var damaged = copy packed
    flip(edit damaged[coded_at..], bit)
    reader = open(damaged)
    var spoiled = 0
    for number, caption in captions {
      is_intact = (read_copy(reader, number) == caption) catch _ { false }
      if not is_intact { spoiled += 1 }
    }

    expect spoiled == 1
  }
}

// ## There's no checksum, so some damage goes unnoticed

test "a flipped bit in the coded text can change a caption" {
  packed = with_flipped(gallery_pack(), gallery_coded_at, 0x01)
  reader = open(packed)
  for (number, caption) in gallery() {
    expect read_copy(reader, number) == if number == 101 { "Ball".bytes } else { caption }
  }
}

test "a flipped bit in the numbers can renumber an exhibit" {
  packed = with_flipped(gallery_pack(), gallery_first_number_at, 0x01)
  reader = open(packed)
  expect read_copy(reader, 100) == "Bell"
  expect read_copy(reader, 101) fails :no_such_caption
  expect reader.previous(102) == 100
}

test "a flipped bit in the index can give a caption some of another's text" {
  packed = with_flipped(gallery_pack(), gallery_first_end_at, 0x08)
  reader = open(packed)
  expect read_copy(reader, 101) == "BellSe"
  expect read_copy(reader, 102) fails :out_of_bounds
  expect read_copy(reader, 205) == "Sextant"
}

// ## Errors can be shown as they are

test "a refusal to pack says what's wrong, and gives the number" {
  expect "{PackError.given_twice(7)}" == "exhibit number 7 is given twice"
  expect "{PackError.out_of_range(-2)}" == "exhibit number -2 is out of range"
}

test "a refusal to open says what's wrong" {
  packed = gallery_pack()
  expect open([]) fails error and "{error}" == "these aren't packed captions"
  expect open(packed[..100]) fails error and "{error}" == "the packed captions are cut short"
  expect open(packed + packed) fails error and "{error}" == "the index doesn't match the header"
}

test "a refusal to read says what's wrong" {
  packed = gallery_pack()
  var buffer = marked_buffer(6)
  expect open(packed).read(205, edit buffer) fails error
    and "{error}" == "the caption doesn't fit in the buffer"
}
