// A table of rising exhibit numbers, which is searched where it lies.
//
//   4 bytes  how many numbers there are. This and the numbers are big-endian
//   1 byte   the width of each number in bytes, 2 or 4, or 0 if they have no gaps
//   then     the numbers, or if they have no gaps, just the first, in 4 bytes

part proofs/numbering

pub const max_number = 999_999_999

const width_at = 4
const header_size = 5

type Width = u8 where it == 0 or it == 2 or it == 4

pub spec fn are_rising(numbers: [Int]) -> Bool {
  every j in 0..numbers.size {
    every i in 0..j { numbers[i] < numbers[j] }
  }
}

pub spec fn are_in_range(numbers: [Int]) -> Bool {
  every number in numbers { 0 <= number <= 999_999_999 }
}

// Whether the bytes begin with a whole table, whose numbers are in order and in range.
pub spec fn starts_with_table(bytes: [u8]) -> Bool {
  width_in(bytes) is 0 | 2 | 4
    and size_in(bytes) <= bytes.size
    and are_rising(numbers_in(bytes))
    and are_in_range(numbers_in(bytes))
}

spec fn count_in(bytes: [u8]) -> Int { bytes.be32(0) else 0 }
spec fn width_in(bytes: [u8]) -> Int { bytes.get(4) else 0 }

pub spec fn size_in(bytes: [u8]) -> Int {
  if width_in(bytes) == 0 { 9 } else { 5 + count_in(bytes) * width_in(bytes) }
}

pub spec fn numbers_in(bytes: [u8]) -> [Int] {
  opaque

  claim result.size == count_in(bytes)
  claim every at in 0..result.size { result[at] == number_in(bytes, at) }

  range_list(0, count_in(bytes)).map(at => number_in(bytes, at))
}

spec fn number_in(bytes: [u8], position: Int) -> Int {
  match width_in(bytes) {
    0 => position + (bytes.be32(5) else 0)
    2 => bytes.be16(5 + 2 * position) else 0
    else => bytes.be32(5 + 4 * position) else 0
  }
}

// The most bytes that each of these numbers may add to a pack.
pub spec fn allowance(numbers: [Int]) -> Int {
  if every at in 0..numbers.size { numbers[at] == numbers[0] + at } { return 0 }
  if every number in numbers { number < 65_536 } { 2 } else { 4 }
}

pub spec fn is_table_of(bytes: [u8], numbers: [Int]) -> Bool {
  numbers_in(bytes) == numbers
    and starts_with_table(bytes)
    and size_in(bytes) == bytes.size
    and bytes.size <= 9 + allowance(numbers) * numbers.size
}

pub fn table_of(numbers: [Int]) -> List<u8> {
  proved require are_rising(numbers), are_in_range(numbers)
  claim never panics
  claim is_table_of(result, numbers)

  proof between_ends(numbers)
  width = width_for(numbers)
  var bytes = List.filled(table_size(numbers.size, width), u8(0))
  bytes.store_be32(0, u32(numbers.size))
  bytes[width_at] = width
  if width == 0 {
    bytes.store_be32(header_size, u32(numbers[0]))
  } else if width == 2 {
    for at, number in numbers {
      invariant count_in(bytes) == numbers.size and width_in(bytes) == 2
      invariant every done in 0..at { bytes.load_be16(header_size + 2 * done) == numbers[done] }

      bytes.store_be16(header_size + 2 * at, u16(number))
    }
  } else {
    for at, number in numbers {
      invariant count_in(bytes) == numbers.size and width_in(bytes) == 4
      invariant every done in 0..at { bytes.load_be32(header_size + 4 * done) == numbers[done] }

      bytes.store_be32(header_size + 4 * at, u32(number))
    }
  }

  bytes
}

fn width_for(numbers: [Int]) -> Width {
  proved require are_in_range(numbers)

  last = numbers.last() else return 2
  if last - numbers[0] == numbers.size - 1 { 0 } else if last < 1 << 16 { 2 } else { 4 }
}

fn table_size(count: Size, width: Width) -> Int {
  header_size + if width == 0 { 4 } else { count * width }
}

// The numbers as they're stored, which damage may have put out of order or out of range. With a
// width of 0 they count up from `first`, and otherwise they're `listed`.
type Stored { count: Size, width: Width, first: u32 = 0, listed: [u8] = [] }
  where listed.size == count * width

fn Stored.number(self, position: Size) -> Int {
  require position < @count

  match @width {
    0 => position + @first
    2 => @listed.load_be16(2 * position)
    else => @listed.load_be32(4 * position)
  }
}

spec fn Stored.numbers(self) -> [Int] {
  opaque

  claim result.size == @count
  claim every at in 0..@count { result[at] == @number(at) }

  range_list(0, @count).map(at => @number(at))
}

fn Stored.is_sound(self) -> Bool {
  claim never panics
  claim result == (are_rising(@numbers()) and are_in_range(@numbers()))

  if @width == 0 { return @count == 0 or @number(@count - 1) <= max_number }

  var before = -1
  for position in 0..@count {
    invariant before == if position == 0 { -1 } else { @numbers()[position - 1] }

    // Each number so far is above the one before it, and so above them all.
    invariant every j in 0..position {
      0 <= @numbers()[j] <= min(before, max_number)
        and every i in 0..j { @numbers()[i] < @numbers()[j] }
    }

    number = @number(position)
    if not (before < number <= max_number) { return false }
    before = number
  }

  true
}

pub type Numbering { stored: Stored }
  claim are_rising(@stored.numbers())

pub spec fn Numbering.numbers(self) -> [Int] { @stored.numbers() }

pub type TableError = truncated | impossible

// A plain list's exhibits are its positions, however many there are.
pub fn Numbering.of_positions(count: Size) -> Numbering {
  claim result.numbers() == range_list(0, count)

  Numbering { stored: Stored { count, width: 0 } }
}

// Opens the table at the start of some bytes, and returns its size too. It checks every number,
// since a search among numbers that are out of order could miss one.
pub fn Numbering.open(bytes: [u8]) -> (Numbering, Size) fails TableError {
  claim never panics
  claim succeeds == starts_with_table(bytes)
  claim if succeeds {
    result.0.numbers() == numbers_in(bytes) and result.1 == size_in(bytes)
  }

  if bytes.size < header_size { fail :truncated }
  count = Int(bytes.load_be32(0))
  width = Width.of(bytes[width_at]) else fail :impossible
  size = table_size(count, width)
  if size > bytes.size { fail :truncated }

  stored = if width == 0 {
    Stored { count, width, first: bytes.load_be32(header_size) }
  } else {
    Stored { count, width, listed: bytes[header_size..size] }
  }

  prove every at in 0..count { stored.number(at) == number_in(bytes, at) }
  if not stored.is_sound() { fail :impossible }
  (Numbering { stored }, size)
}

pub fn Numbering.count(self) -> Size {
  claim result == @numbers().size

  @stored.count
}

pub fn Numbering.position_of(self, number: Int) -> Size? {
  claim result == @numbers().find(number)

  position = @count_below(number)
  if position < @count() and @stored.number(position) == number { position } else { none }
}

// Whether this is the nearest of the numbers above the start, or is none if there's none above it.
pub spec fn is_next(found: Int?, start: Int, numbers: [Int]) -> Bool {
  next = found else return every other in numbers { other <= start }
  numbers.has(next) and next > start and every other in numbers { other <= start or other >= next }
}

pub spec fn is_previous(found: Int?, start: Int, numbers: [Int]) -> Bool {
  previous = found else return every other in numbers { other >= start }
  numbers.has(previous)
    and previous < start
    and every other in numbers { other >= start or other <= previous }
}

pub fn Numbering.next(self, number: Int) -> Int? {
  claim is_next(result, number, @numbers())

  var position = @count_below(number)
  if position < @count() and @stored.number(position) == number { position += 1 }
  if position < @count() { @stored.number(position) } else { none }
}

pub fn Numbering.previous(self, number: Int) -> Int? {
  claim is_previous(result, number, @numbers())

  position = @count_below(number)
  if position > 0 { @stored.number(position - 1) } else { none }
}

// How many of the numbers are less than this one.
fn Numbering.count_below(self, number: Int) -> Size {
  claim never panics
  claim terminates
  claim result <= @stored.count
  claim every at in 0..@stored.count { (@numbers()[at] < number) == (at < result) }

  if @stored.width == 0 {
    return if number <= @stored.first { 0 } else { min(number - @stored.first, @count()) }
  }

  var low = 0, high = @count()
  while low < high {
    invariant 0 <= low <= high <= @stored.count
    invariant every at in 0..low { @numbers()[at] < number }
    invariant every at in high..@stored.count { @numbers()[at] >= number }
    decreases high - low

    middle = (low + high) / 2
    prove @stored.number(middle) == @numbers()[middle]
    if @stored.number(middle) < number { low = middle + 1 } else { high = middle }
  }

  low
}
