import ./counting { count_bytes }
import ./samples { lengths_of, random_caption, random_lengths }

// The codes in use, as 0s and 1s, in order of symbol.
fn Code.spelled(self) -> List<Text> {
  var spelled = List<Text>()
  for symbol, length in @lengths {
    if length > 0 { spelled.push(Int(@words[symbol]).to_radix(2, length)) }
  }

  spelled
}

test "the example in RFC 1951, section 3.2.2" {
  code = Code(lengths_of([3, 3, 3, 3, 3, 2, 4, 4]))
  expect code.spelled() == ["010", "011", "100", "101", "110", "00", "1110", "1111"]
}

test "no symbols, or a lone one" {
  expect Code(lengths_of([])).spelled().is_empty()
  expect Code(lengths_of([0, 0, 1])).spelled() == ["0"]
}

test "impossible lengths are refused" {
  expect Code(lengths_of([1, 1, 1])) fails :oversubscribed
  expect Code(lengths_of([1, 1, 15])) fails :oversubscribed
  expect Code([7; symbol_count]) fails :oversubscribed
  expect Code([9; symbol_count]) fails :incomplete
  expect Code(lengths_of([2])) fails :incomplete
  expect Code(lengths_of([2, 2])) fails :incomplete
  expect Code(lengths_of([1, 2])) fails :incomplete
}

test "changing any one length of a complete code is refused" (seed: u32, symbol: u8) {
  var lengths = random_lengths(seed)
  original = lengths[symbol]
  for length in 1..=max_length {
    lengths[symbol] = u8(length)
    if length == original {
      expect Code(lengths) succeeds
    } else if original == 0 or length < original {
      expect Code(lengths) fails :oversubscribed
    } else {
      expect Code(lengths) fails :incomplete
    }
  }
}

test "codes rise by length and then by symbol, and none begins another" (seed: u32) {
  spelled = Code(random_lengths(seed)).spelled().sorted_by(word => word.size)
  for i in 1..spelled.size {
    expect spelled[i - 1] < spelled[i] and not spelled[i].starts_with(spelled[i - 1])
  }
}

test "the bit count is that of the bytes' codes, end to end" (seed: u32, size: u8) {
  code = Code(random_lengths(seed))
  caption = random_caption(code.lengths, seed, size)
  expect code.bit_count(count_bytes([caption])) == caption.sum(byte => Int(code.lengths[byte]))
}
