import random

fn whole(take bytes: List<u8>, positions: [Position], greatest: Position) -> List<u8> {
  append(bytes, [Piece(positions, greatest)])
}

fn expect_round_trip(positions: [Position]) {
  greatest = positions.last() else 0
  bytes = whole([], positions, greatest)
  expect bytes.size <= room(positions.size, greatest, greatest)

  index = Index.open(bytes, positions.size, greatest) else panic("the index was refused")
  for number, position in positions { expect index.at(number) == position }
}

test "an index, worked by hand" {
  // The base takes 4 bits, and each offset takes 3.
  expect whole([7], [5, 6, 12], 12) == [7, 3, 0b0101_000_0, 0b01_111_000]
  expect whole([], [0], 0) == [1, 0]
}

test "every position is found" (positions: List<Position>) { expect_round_trip(positions.sorted()) }

test "every width, at the edges of a block" {
  for width in 0..=bits.max_width {
    for size in [1, 31, 32, 33, 64, 65] {
      greatest = (1 << width) - 1
      expect_round_trip(List.filled_by(size, i => Position(greatest * (i + 1) / size)))
    }
  }
}

test "an index of the wrong size, or with an impossible width, is refused" {
  expect Index.open([3, 0, 0], 3, 12) is not none
  expect Index.open([3, 0], 3, 12) is none
  expect Index.open([3, 0, 0, 0], 3, 12) is none
  expect Index.open([], 3, 12) is none
  expect Index.open([0, 0], 3, 12) is none
  expect Index.open([57, 0, 0, 0, 0, 0, 0, 0, 0], 1, 12) is none
}

test "captions of ordinary size take about two bytes each" {
  positions = List.filled_by(10_000, i => Position(1400 * i))
  expect whole([], positions, 1400 * 9999).size <= 21_000
}

test "pieces of any widths join to the index that's made whole" (gap_widths: [u8; 4], rest: u8) {
  var rng = random.new(rest), positions: List<Position> = [0]
  for i in 0..3 * piece_step + Int(rest) {
    positions.push(positions[i] + rng.below(1 << (gap_widths[i / piece_step] % 40)))
  }

  greatest = positions[positions.size - 1]
  pieces = positions.chunks(piece_step).map(some_positions => Piece(some_positions, greatest))
  expect append([], pieces) == whole([], positions, greatest)
}
