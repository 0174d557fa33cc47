fn expect_round_trip(positions: [Position]) {
  greatest = positions.last() else 0
  bytes = append([], positions, greatest)
  expect bytes.size <= room(positions.size, greatest, greatest)

  index = Index.open(bytes, positions.size, greatest) else panic("the index was refused")
  for number, position in positions { expect index.position(number) == position }
}

test "an index, worked by hand" {
  // The base takes 4 bits, and each offset takes 3.
  expect append([7], [5, 6, 12], 12) == [7, 3, 0b0101_000_0, 0b01_111_000]
  expect append([], [0], 0) == [1, 0]
}

test "every position is found" (positions: List<Position>) { expect_round_trip(positions.sorted()) }

test "every width, at the edges of a block" {
  for width in 0..=bits.max_width {
    for size in [1, 31, 32, 33, 64, 65] {
      greatest = (1 << width) - 1
      expect_round_trip(List.filled_by(size, i => Position(greatest * (i + 1) / size)))
    }
  }
}

test "an index of the wrong size, or with an impossible width, is refused" {
  expect Index.open([3, 0, 0], 3, 12) is not none
  expect Index.open([3, 0], 3, 12) is none
  expect Index.open([3, 0, 0, 0], 3, 12) is none
  expect Index.open([], 3, 12) is none
  expect Index.open([0, 0], 3, 12) is none
  expect Index.open([57, 0, 0, 0, 0, 0, 0, 0, 0], 1, 12) is none
}

test "captions of ordinary size take about two bytes each" {
  positions = List.filled_by(10_000, i => Position(1400 * i))
  expect append([], positions, 1400 * 9999).size <= 21_000
}
