// Why a table gives back the numbers that it was made from.

part of numbering

// Rising numbers are at least as far apart as their positions.
proof fn rise_by_one_each(numbers: [Int], low: Int, high: Int) {
  require are_rising(numbers), 0 <= low <= high < numbers.size
  decreases high
  claim numbers[high] - numbers[low] >= high - low

  if low < high { rise_by_one_each(numbers, low, high - 1) }
}

// So they have no gaps if their ends are no further apart than that.
proof fn between_ends(numbers: [Int]) {
  require are_rising(numbers)

  last = numbers.size - 1
  claim every at in 0..numbers.size {
    numbers[0] + at <= numbers[at] <= numbers[last] - (last - at)
  } by {
    rise_by_one_each(numbers, 0, at)
  }
}

// What follows a table makes no difference to it.
pub proof fn same_table(a: [u8], b: [u8]) {
  require starts_with_table(a), size_in(a) <= b.size, a[..size_in(a)] == b[..size_in(a)]
  claim starts_with_table(b) and size_in(b) == size_in(a) and numbers_in(b) == numbers_in(a)
}
