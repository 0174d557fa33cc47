import ./samples { bytes_of }

test "fields, worked by hand" {
  var writer = Writer(19)
  writer.put(0xff, 8)
  writer.put(0b101, 3)
  writer.put(0b0000_1111, 8)
  expect writer.position == 19
  expect writer.finish() == [0xff, 0b101_00001, 0b111_00000]
  expect Writer(0).finish().is_empty()
}

test "fields are laid out highest bit first, and read back" (drawn: List<(u64, Width)>) {
  fields = drawn.map(((number, width)) => (number % (u64(1) << width), width))
  var writer = Writer(fields.sum(((_, width)) => width)), spelled = ""
  for (value, width) in fields {
    writer.put(value, width)
    spelled.add(value.to_radix(2, width))
  }

  bytes = writer.finish()
  expect bytes == bytes_of(spelled)

  var at = 0
  for (value, width) in fields {
    expect field(bytes, at, width) == Int(value)
    at += width
  }
}

test "a writer takes more bits than it expected" {
  var writer = Writer(0)
  for byte in 0..20 { writer.put(u64(byte), 8) }
  expect writer.finish() == List.filled_by(20, byte => u8(byte))
}

test "peeking past the end gives zeros" {
  expect peek([0xff], 6) == u64(0b11) << 62
  expect peek([0xff], 8) == 0
}
