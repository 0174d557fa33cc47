// Compares each search with one that goes through the whole list.
fn expect_searches(numbering: Numbering, numbers: [Int]) {
  expect numbering.count() == numbers.size

  var starts: List<Int> = [Int.min_value(), -1, 0, max_number, Int.max_value()]
  for number in numbers {
    starts.extend([number - 1, number, number + 1, number + (1 << 16), number + (1 << 32)])
  }

  for start in starts {
    expect numbering.position_of(start) == numbers.find(start)
    expect numbering.next(start) == numbers.filter(number => number > start).min()
    expect numbering.previous(start) == numbers.filter(number => number < start).max()
  }
}

test "each kind of table, worked by hand" {
  expect table_of([]) == [0, 0, 0, 0, 2]
  expect table_of([65_535, 65_536, 65_537]) == [0, 0, 0, 3, 0, 0, 0, 255, 255]
  expect table_of([258, 65_535]) == [0, 0, 0, 2, 2, 1, 2, 255, 255]
  expect table_of([258, 65_536]) == [0, 0, 0, 2, 4, 0, 0, 1, 2, 0, 1, 0, 0]
}

// Few enough that the numbers stay in range, as table_of requires.
type Gaps = List<u8> where it.size <= 300

test "a table is searched as its list would be, whatever follows it" (gaps: Gaps) {
  var numbers = List<Int>(), number = each(0, 65_500, 999_000_000)
  spread = each(1, 2, 256)
  for gap in gaps {
    numbers.push(number)
    number += 1 + Int(gap) % spread
  }

  bytes = table_of(numbers) + gaps
  (numbering, size) = Numbering.open(bytes)
  expect bytes[size..] == gaps
  expect_searches(numbering, numbers)
}

test "positions are numbers from 0, with no upper limit" {
  count = each(0, 1, 5)
  expect_searches(Numbering.of_positions(count), List.filled_by(count, position => position))

  vast = Numbering.of_positions(1 << 40)
  expect vast.position_of(1 << 33) == 1 << 33
  expect vast.next(max_number) == max_number + 1
  expect vast.previous(Int.max_value()) == (1 << 40) - 1
}

test "a table that's cut short is refused" {
  bytes = each(table_of([]), table_of([7, 8, 9]), table_of([7, 9]), table_of([7, 90_210]))
  for size in 0..bytes.size { expect Numbering.open(bytes[..size]) fails :truncated }
}

fn crafted(count: u32, width: u8, words: [u32]) -> List<u8> {
  var bytes = concat([count.be_bytes(), [width]])
  for word in words { bytes.put_be32(word) }
  bytes
}

test "an unknown width is refused, and so are numbers that repeat, fall or leave the range" {
  expect Numbering.open(crafted(1, each(u8(1), 3, 8), [0, 0])) fails :impossible
  expect Numbering.open(crafted(2, 2, [each(u32(0x0005_0005), 0x0005_0004)])) fails :impossible
  expect Numbering.open(crafted(3, 4, [1, 5, each(u32(5), 4, 1_000_000_000)])) fails :impossible
  expect Numbering.open(crafted(each(u32(3), u32.max_value()), 0, [999_999_998])) fails :impossible

  highest = each(crafted(2, 0, [999_999_998]), crafted(2, 4, [999_999_998, 999_999_999]))
  expect_searches(Numbering.open(highest).0, [999_999_998, 999_999_999])
}
