import bytes { memory_size }
import random
import ./lengths { Length }
import ./samples { lengths_of, random_caption, random_lengths }

// The slow model of the decoder. It has only the lengths, and shares nothing with the tables or
// with Code.
type Walker { symbols_by_length: List<List<u8>> }

fn Walker.new(lengths: Lengths) -> Walker {
  var symbols_by_length = List.filled(16, List<u8>())
  for symbol, length in lengths { symbols_by_length[length].push(u8(symbol)) }
  Walker { symbols_by_length }
}

// Walks down the code's tree a bit at a time. At each depth, the leftmost nodes are the symbols of
// that length, and the rest have two children each.
fn Walker.next(self, bytes: [u8], edit at: Int, end: Int) -> u8 fails DecodeError {
  var node = 0
  for depth in 1..=15 {
    if at == end { fail :cut_short }
    node = 2 * node + Int((bytes[at / 8] >> (7 - at % 8)) & 1)
    at += 1
    leaves = @symbols_by_length[depth]
    if node < leaves.size { return leaves[node] }
    if depth == 1 and @symbols_by_length[2..].all(deeper => deeper.is_empty()) { break }
    node -= leaves.size
  }

  fail :unknown_code
}

// How a decoding ended, and what the output held afterward.
data Outcome { size: Int?, error: DecodeError? = none, output: List<u8> }

const blank = u8(0xaa)

fn by_walking(lengths: Lengths, bytes: [u8], start: Int, end: Int, room: Size) -> Outcome {
  walker = Walker(lengths)
  var output = List.filled(room, blank), at = start, size = 0
  while at < end {
    symbol = walker.next(bytes, edit at, end) catch error { return refused(error) }
    if size == room { return refused(:output_full) }
    output[size] = symbol
    size += 1
  }

  Outcome { size, output }
}

fn by_tables(decoder: Decoder, bytes: [u8], start: Int, end: Int, room: Size) -> Outcome {
  var output = List.filled(room, blank)
  size = decoder.decode(bytes, start, end, edit output) catch error { return refused(error) }
  Outcome { size, output }
}

fn refused(error: DecodeError) -> Outcome { Outcome { size: none, error, output: [] } }

// Tries every way to end the bits near their real end, and to run short of room.
fn expect_agreement(lengths: Lengths, bytes: [u8], start: Int) {
  decoder = Decoder(Code(lengths))
  end = 8 * bytes.size
  for early in max(start, end - 16)..=end {
    expect by_tables(decoder, bytes, start, early, end)
      == by_walking(lengths, bytes, start, early, end)
  }

  for room in 0..=end by 7 {
    expect by_tables(decoder, bytes, start, end, room)
      == by_walking(lengths, bytes, start, end, room)
  }
}

// Tries every pattern of 15 bits, which is every entry of both tables.
fn expect_every_entry(lengths: Lengths) {
  decoder = Decoder(Code(lengths))
  walker = Walker(lengths)
  for pattern in 0..1 << 15 {
    window = u64(pattern) << 49
    var at = 0
    walked: u8? = walker.next(window.be_bytes(), edit at, 15) catch :unknown_code { none }
    expect decoder.symbol_at(window) == walked
  }
}

// Returns the bytes of a caption that starts at a given bit, and the bit at which it ends.
fn encoded(code: Code, caption: [u8], start: Size) -> (List<u8>, Int) {
  var writer = bits.Writer(start + max_length * caption.size)
  for _ in 0..start { writer.put(1, 1) }
  for byte in caption { writer.put(code.words[byte], code.lengths[byte]) }
  end = writer.position
  (writer.finish(), end)
}

// One code of each length up to `longest_short`, and then as many of the longest as complete it.
fn staircase(longest_short: Int) -> Lengths {
  steps = List.filled_by(longest_short, i => Length(i + 1))
  lengths_of(steps + List.filled(1 << (max_length - longest_short), Length(max_length)))
}

test "decoding, worked by hand" {
  // The codes are 10, 0, 110 and 111.
  decoder = Decoder(Code(lengths_of([2, 1, 3, 3])))
  bytes: [u8] = [0b1_10_0_111_1, 0b10_000000]
  var output = [blank; 5]
  expect decoder.decode(bytes, 1, 10, edit output) == 4
  expect output == [0, 1, 3, 2, blank]
  expect decoder.decode(bytes, 4, 4, edit output) == 0
  expect decoder.decode(bytes, 1, 9, edit output) fails :cut_short
  expect decoder.decode(bytes, 1, 10, edit output[..3]) fails :output_full
}

test "every entry agrees with the walk, for the extreme codes" {
  expect_every_entry(
    each(lengths_of([]), lengths_of([0, 1]), [8; 256], staircase(8), staircase(14))
  )
}

test "every entry agrees with the walk, for any code" (seed: u32) {
  set_time_limit(120s)
  expect_every_entry(random_lengths(seed))
}

type Noise = List<u8> where it.size <= 64
type BitOffset = Int where 0 <= it < 8

test "any bits decode as the walk decodes them" (seed: u32, noise: Noise, start: BitOffset) {
  expect_agreement(random_lengths(seed), noise + [0], start)
}

test "an encoded caption decodes, wherever it starts" (seed: u32, size: u8, start: BitOffset) {
  code = Code(random_lengths(seed))
  caption = random_caption(code.lengths, seed, size)
  (bytes, end) = encoded(code, caption, start)
  expected = Outcome { size: caption.size, output: caption }
  expect by_tables(Decoder(code), bytes, start, end, size) == expected
  expect by_walking(code.lengths, bytes, start, end, size) == expected
}

test "with a lone symbol or none, a bit that isn't a code is refused wherever it is" {
  lengths = each(lengths_of([]), lengths_of([0, 1]))
  for at in 0..160 by 3 {
    var bytes = [u8(0); 20]
    bytes[at / 8] = u8(0x80) >> (at % 8)
    expect by_tables(Decoder(Code(lengths)), bytes, 0, 160, 160) == refused(:unknown_code)
    expect_agreement(lengths, bytes, 0)
  }
}

test "a code can need more second entries than there are symbols" {
  // The first needs 278 entries.
  wide = List.filled(235, Length(11)) + List.filled(5, Length(12)) + List.filled(9, Length(13))
  expect_every_entry(lengths_of(wide + [14, 15, 15, 1, 2, 3, 7]))

  long: List<Length> = List.filled(183, Length(12)) + [13, 14] + List.filled(66, Length(15))
  expect_every_entry(lengths_of(long + [1, 2, 3, 4, 6]))

  deep: List<Length> = List.filled(17, Length(11)) + [12, 13, 14] + List.filled(226, Length(15))
  expect_every_entry(lengths_of(deep + [1, 2, 3, 4, 5, 6]))
}

test "a caption with long codes decodes as the walk does, however it's cut" (
  seed: u32,
  start: BitOffset,
) {
  code = Code(random_lengths(seed))
  expect_agreement(
    code.lengths,
    encoded(code, random_caption(code.lengths, seed, 40), start).0,
    start,
  )
}

test "the fast loop's longest pass stays inside the bits and the output" {
  // Symbols 9 and 10 have codes of 10 and 11 bits, and symbol 15 has one of 15.
  code = Code(staircase(14))
  start = each(0..8)
  short = each(u8(9), 10)
  caption: List<u8> =
    [short, short, short, short, each(short, 15)] + List.filled(each(0, 1, 9, 20), u8(0))
  expect_agreement(code.lengths, encoded(code, caption, start).0, start)
}

// Noise decodes to symbols as often as the code expects them. A run of ones looks like a lane's
// barrier, and a run of any byte can keep a lane out of step, or fill it.
fn noise_with_runs(edit rng: random.Rng, size: Size) -> List<u8> {
  var bytes = rng.bytes(size)
  for _ in 0..rng.below(4) {
    at = rng.below(size)
    run = min(size - at, 1 + rng.below(1 << rng.below(9)))
    bytes[at..at + run].fill([0xff, 0xff, 0, u8(rng.below(256))][rng.below(4)])
  }

  bytes
}

// Ends the bits at several places near their real end. Where that's the end of a code, it also
// tries just enough room, and too little.
fn expect_lanes_agree(lengths: Lengths, bytes: [u8], start: Int, edit rng: random.Rng) {
  decoder = Decoder(Code(lengths))
  walker = Walker(lengths)
  var at = start, size = 0
  while at < 8 * bytes.size - max_length {
    _ = walker.next(bytes, edit at, 8 * bytes.size) catch :unknown_code { break }
    size += 1
  }

  plenty = 8 * bytes.size
  for (end, room) in [
    (at, plenty),
    (at, size),
    (at, max(size - 1, 0)),
    (at, rng.below(size + 1)),
    (max(at - 1, start), plenty),
    (8 * bytes.size, plenty),
  ] {
    own = bytes[..end.ceil_div(8)]
    expect by_tables(decoder, own, start, end, room) == by_walking(lengths, own, start, end, room)
  }
}

test "lanes decode any bits as the walk does" (seed: u32, start: BitOffset) {
  var rng = random.new(seed)
  size = rng.between(30, [60, 400, 900][rng.below(3)])
  expect_lanes_agree(random_lengths(seed), noise_with_runs(edit rng, size), start, edit rng)
}

test "lanes decode as the walk does, for the extreme codes" (seed: u32, start: BitOffset) {
  codes = [
    lengths_of([]),
    lengths_of([0, 1]),
    lengths_of([1, 1]),
    lengths_of([1, 2, 2]),
    lengths_of([2, 2, 2, 4, 4, 4, 4]),
    lengths_of([Length(6); 64]),
    lengths_of(List.filled(127, Length(7)) + [8, 8]),
    [8; 256],
    staircase(8),
    staircase(14),
  ]

  var rng = random.new(seed)
  size = rng.between(30, 500)
  bytes = if rng.chance(0.2) { List.filled(size, u8(0)) } else { noise_with_runs(edit rng, size) }
  expect_lanes_agree(codes[rng.below(codes.size)], bytes, start, edit rng)
}

test "lanes decode a caption that's full of long codes" (seed: u32, start: BitOffset) {
  var rng = random.new(seed)
  code = Code(random_lengths(seed))
  caption = random_caption(code.lengths, seed, rng.between(30, 600))
  expect_lanes_agree(code.lengths, encoded(code, caption, start).0 + [0], start, edit rng)
}

test "every size of caption, around the smallest and largest batches" {
  // With this code a lookup takes about as many bits as it does in prose.
  lengths = lengths_of([Length(3); 2] + [Length(4); 7] + [Length(5); 6] + [Length(7); 16])
  decoder = Decoder(Code(lengths))
  var rng = random.new(1)
  bytes = rng.bytes(400)
  edge = each(min_batch, max_batch, max_batch + min_batch)
  for end in edge - 12..edge + 20 {
    own = bytes[..end.ceil_div(8)]
    expect by_tables(decoder, own, 3, end, end) == by_walking(lengths, own, 3, end, end)
  }
}

test "no entry takes a bit from a barrier that follows a code" (seed: u32) {
  code = Code(random_lengths(seed))
  decoder = Decoder(code)
  expect decoder.first.steps[first_size - 1] == 0
  for symbol, length in code.lengths {
    if length == 0 or length > first_width { continue }
    prefix = ((Int(code.words[symbol]) + 1) << (first_width - length)) - 1
    expect prefix == first_size - 1 or decoder.first.steps[prefix] == step_of(1, length)
  }
}

test "keeping only the start of a text, worked by hand" {
  // The codes are 10, 0, 110 and 111, and the text is 0, 1, 3, 2.
  decoder = Decoder(Code(lengths_of([2, 1, 3, 3])))
  bytes: [u8] = [0b1_10_0_111_1, 0b10_000000]
  var output = [blank; 5]
  expect decoder.decode_start(bytes, 1, 10, 4, edit output[..2]) is (2, some(3))
  expect output == [0, 1, blank, blank, blank]
  expect decoder.decode_start(bytes, 1, 10, 4, edit output) is (4, none)
  expect output == [0, 1, 3, 2, blank]
  expect decoder.decode_start(bytes, 1, 9, 4, edit output[..1]) fails :cut_short
  expect decoder.decode_start(bytes, 1, 10, 3, edit output[..1]) fails :output_full
}

test "the start that's kept is the walk's, for any bits" (
  seed: u32,
  noise: Noise,
  start: BitOffset,
) {
  lengths = each(random_lengths(seed), lengths_of([0, 1]))
  decoder = Decoder(Code(lengths))
  bytes = [u8(0)] + noise
  var rng = random.new(seed)
  for end in max(start, 8 * bytes.size - 16)..=8 * bytes.size {
    (max_size, room) = (rng.below(end + 1), rng.below(2 * bytes.size))
    walked = by_walking(lengths, bytes, start, end, max_size)
    var output = List.filled(room, blank)
    (size, next) = decoder.decode_start(bytes, start, end, max_size, edit output) catch error {
      expect walked.error == error and output == List.filled(room, blank)
      continue
    }

    text = walked.output[..try walked.size]
    expect decoder.measure(bytes, start, end, max_size) == text.size
    expect size == min(room, text.size) and next == text.get(room)
    expect output == text[..size] + List.filled(room - size, blank)
  }
}

test "the tables fit in 5 KiB" {
  // memory_size rounds up, as an allocator would. It counts any 3,616 bytes as 4 KiB.
  size = try memory_size(Decoder(Code(staircase(8))))
  expect size <= 5 * 1024
}
