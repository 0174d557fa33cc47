// A table of rising exhibit numbers, which is searched where it lies.
//
//   4 bytes  how many numbers there are. This and the numbers are big-endian
//   1 byte   the width of each number in bytes, 2 or 4, or 0 if they have no gaps
//   then     the numbers, or if they have no gaps, just the first, in 4 bytes

pub const max_number = 999_999_999

const width_at = 4
const header_size = 5

type Width = u8 where it == 0 or it == 2 or it == 4

pub spec fn are_rising(numbers: [Int]) -> Bool {
  every j in 0..numbers.size {
    every i in 0..j { numbers[i] < numbers[j] }
  }
}

pub spec fn are_in_range(numbers: [Int]) -> Bool {
  every number in numbers { 0 <= number <= 999_999_999 }
}

pub fn table_of(numbers: [Int]) -> List<u8> {
  proved require are_rising(numbers), are_in_range(numbers)

  width = width_for(numbers)
  var bytes = List.filled(table_size(numbers.size, width), u8(0))
  bytes.store_be32(0, u32(numbers.size))
  bytes[width_at] = width
  if width == 0 {
    bytes.store_be32(header_size, u32(numbers[0]))
  } else if width == 2 {
    for at, number in numbers { bytes.store_be16(header_size + 2 * at, u16(number)) }
  } else {
    for at, number in numbers { bytes.store_be32(header_size + 4 * at, u32(number)) }
  }

  bytes
}

fn width_for(numbers: [Int]) -> Width {
  proved require are_in_range(numbers)

  last = numbers.last() else return 2
  if last - numbers[0] == numbers.size - 1 { 0 } else if last < 1 << 16 { 2 } else { 4 }
}

fn table_size(count: Size, width: Width) -> Int {
  header_size + if width == 0 { 4 } else { count * width }
}

// The numbers as they're stored, which damage may have put out of order or out of range. With a
// width of 0 they count up from `first`, and otherwise they're `listed`.
type Stored { count: Size, width: Width, first: u32 = 0, listed: [u8] = [] }
  where listed.size == count * width

fn Stored.number(self, position: Size) -> Int {
  require position < @count

  match @width {
    0 => position + @first
    2 => @listed.load_be16(2 * position)
    else => @listed.load_be32(4 * position)
  }
}

fn Stored.is_sound(self) -> Bool {
  if @width == 0 { return @count == 0 or @number(@count - 1) <= max_number }

  var before = -1
  for position in 0..@count {
    number = @number(position)
    if not (before < number <= max_number) { return false }
    before = number
  }

  true
}

pub type Numbering { stored: Stored }

pub type TableError = truncated | impossible

// A plain list's exhibits are its positions, however many there are.
pub fn Numbering.of_positions(count: Size) -> Numbering {
  Numbering { stored: Stored { count, width: 0 } }
}

// Opens the table at the start of some bytes, and returns its size too. It checks every number,
// since a search among numbers that are out of order could miss one.
pub fn Numbering.open(bytes: [u8]) -> (Numbering, Size) fails TableError {
  if bytes.size < header_size { fail :truncated }
  count = Int(bytes.load_be32(0))
  width = Width.of(bytes[width_at]) else fail :impossible
  size = table_size(count, width)
  if size > bytes.size { fail :truncated }

  stored = if width == 0 {
    Stored { count, width, first: bytes.load_be32(header_size) }
  } else {
    Stored { count, width, listed: bytes[header_size..size] }
  }

  if not stored.is_sound() { fail :impossible }
  (Numbering { stored }, size)
}

pub fn Numbering.count(self) -> Size { @stored.count }

pub fn Numbering.position_of(self, number: Int) -> Size? {
  position = @count_below(number)
  if position < @count() and @stored.number(position) == number { position } else { none }
}

pub fn Numbering.next(self, number: Int) -> Int? {
  var position = @count_below(number)
  if position < @count() and @stored.number(position) == number { position += 1 }
  if position < @count() { @stored.number(position) } else { none }
}

pub fn Numbering.previous(self, number: Int) -> Int? {
  position = @count_below(number)
  if position > 0 { @stored.number(position - 1) } else { none }
}

// How many of the numbers are less than this one.
fn Numbering.count_below(self, number: Int) -> Size {
  if @stored.width == 0 {
    return if number <= @stored.first { 0 } else { min(number - @stored.first, @count()) }
  }

  var low = 0, high = @count()
  while low < high {
    middle = (low + high) / 2
    if @stored.number(middle) < number { low = middle + 1 } else { high = middle }
  }

  low
}
