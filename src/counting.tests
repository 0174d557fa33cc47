import random

fn expect_counted(captions: [List<u8>]) {
  var expected = [0; symbol_count]
  for byte in captions.flatten() { expected[byte] += 1 }
  expect count_bytes(captions.map(caption => caption[..])) == expected
  expect count_in_pairs(captions.map(caption => caption[..])) == expected
}

test "every byte is counted" (captions: List<List<u8>>) { expect_counted(captions) }

test "a collection that's large enough to be counted in pairs" {
  var rng = random.new(1)
  expect_counted(List.filled_by(400, size => rng.bytes(size)))
}

test "a pair that's too common for its tally" {
  pair = each("aa", "ab")
  expect_counted([copy pair.repeat(each(65_532, 65_536, 131_076)).bytes])
}
