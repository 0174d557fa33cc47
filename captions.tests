import random

fn read_copy(reader: Reader, number: Int) -> List<u8> fails ReadError {
  var buffer = List.filled(reader.longest, u8(0))
  buffer.truncate(reader.read(number, edit buffer))
  buffer
}

// Reads every caption in a shuffled order, into one buffer.
fn expect_round_trip(captions: [List<u8>]) {
  packed = pack(captions.map(caption => caption[..]))
  reader = open(packed)
  expect reader.count == captions.size
  expect reader.longest == (captions.map(caption => caption.size).max() else 0)

  var order = List.filled_by(captions.size, number => number), rng = random.new(packed.size)
  rng.shuffle(edit order)
  var buffer = List.filled(reader.longest, u8(0))
  for number in order {
    size = reader.read(number, edit buffer)
    expect buffer[..size] == captions[number]
  }
}

// The codes are a = 0, b = 10 and c = 11, so the captions end at bits 6, 6 and 9.
fn small_pack() -> List<u8> { pack(["abac", "", "ca"]) }

test "the format, worked by hand" {
  var lengths = [u8(0); 128]
  lengths[0x60 / 2] = 0x01
  lengths[0x62 / 2] = 0x22
  sizes = concat([u64(3).be_bytes(), u64(4).be_bytes(), u64(9).be_bytes()])
  coded: [u8] = [0b0_10_0_11_11, 0b0_0000000]
  boundaries: [u8] = [4, 0x00, 0x66, 0x90]
  expect small_pack() == concat(["PCC1", sizes, lengths, coded, boundaries])
}

test "every caption reads back, in any order" (captions: List<List<u8>>) {
  expect_round_trip(captions)
}

test "no captions, or only empty ones" { expect_round_trip(List.filled(each(0, 1, 32, 100), [])) }

test "a collection with a single symbol takes a bit for each byte" {
  symbol = each(u8(0), 'a', 255)
  expect_round_trip(List.filled_by(130, size => List.filled(size, symbol)))
  expect pack([List.filled(8000, symbol)]).size == header_size + 1000 + 6
}

test "every byte, with counts so skewed that the length limit binds" {
  var text = List.filled_by(256, byte => u8(byte)), rng = random.new(1)
  for byte in 0..10 { text.grow_by(128 << byte, u8(byte)) }
  rng.shuffle(edit text)
  expect stored_lengths(pack([text])).max() == 15
  expect_round_trip(text.chunks(301).map(caption => copy caption))
}

test "a number that has no caption is refused" {
  packed = small_pack()
  expect read_copy(
    open(packed),
    each(-1, 3, Int.min_value(), Int.max_value()),
  ) fails :no_such_caption
}

test "a buffer only has to hold the caption that's asked for, and the rest of it is left alone" {
  packed = small_pack()
  reader = open(packed)
  var buffer = copy "......".bytes
  expect reader.read(2, edit buffer) == 2
  expect buffer == "ca...."
  expect reader.read(1, edit buffer[..0]) == 0
  expect reader.read(2, edit buffer[..2]) == 2
  expect reader.read(0, edit buffer[..3]) fails :buffer_too_small
}
