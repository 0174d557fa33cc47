// Gives the first symbols these counts, and the rest none.
fn counts_of(first: [Int]) -> Counts {
  var counts = [0; symbol_count]
  counts[..first.size].copy_from(first)
  counts
}

fn total_bits(counts: Counts, lengths: Lengths) -> Int {
  var total = 0
  for symbol, count in counts { total += count * Int(lengths[symbol]) }
  total
}

// The fewest bits that any code within the limit takes. It tries every shape of tree, a depth at a
// time: each free node either goes to the commonest symbol that's left, or is split in two.
fn fewest_bits(counts: Counts, limit: Int) -> Int {
  commonest_first = counts.filter(count => count > 0).sorted().reversed()
  n = commonest_first.size

  // best[placed][free] is the cheapest way to have placed that many symbols, with that many nodes
  // free at this depth.
  unreached = List.filled(n + 1, List<Int?>.filled(n + 1, none))
  var best = copy unreached
  best[0][min(2, n)] = 0
  for depth in 1..=limit {
    var deeper = copy unreached
    for placed in 0..=n {
      for free in 0..=n - placed {
        bits = best[placed][free] else continue
        keep_least(edit deeper[placed][min(2 * free, n - placed)], bits)
        if free > 0 {
          keep_least(edit best[placed + 1][free - 1], bits + depth * commonest_first[placed])
        }
      }
    }

    best = deeper
  }

  best[n][0] else panic("the symbols fit within the limit")
}

fn keep_least(edit least: Int?, bits: Int) { least = min(least else bits, bits) }

fn expect_best(counts: Counts, limit: Length) {
  lengths = best_lengths(counts, limit)
  var code_space = 0
  for symbol, length in lengths {
    expect length <= limit and (length > 0) == (counts[symbol] > 0)
    if length > 0 { code_space += 1 << (limit - length) }
  }

  if counts.count(count => count > 0) > 1 { expect code_space == 1 << limit }
  expect total_bits(counts, lengths) == fewest_bits(counts, limit)
}

test "lengths, worked by hand" {
  counts = counts_of([1, 1, 2, 0, 4, 9])
  expect best_lengths(counts)[..6] == [4, 4, 3, 0, 2, 1]
  expect best_lengths(counts, 3)[..6] == [3, 3, 3, 0, 3, 1]
  expect best_lengths(counts_of([0, 7]))[..3] == [0, 1, 0]
  expect best_lengths(counts_of([])).all(length => length == 0)
}

test "a tie gives the longer code to the lower byte" {
  expect best_lengths(counts_of([5, 5, 5]))[..3] == [2, 2, 1]
}

test "a tie goes the same way all along the range of bytes" {
  // Of three equal counts, just one gets a code of one bit.
  for low in 0..symbol_count - 2 {
    for high in [low + 2, max(low + 2, 128), symbol_count - 1] {
      var counts = [0; symbol_count]
      for symbol in [low, low + 1, high] { counts[symbol] = 1 }
      lengths = best_lengths(counts)
      expect [lengths[low], lengths[low + 1], lengths[high]] == [2, 2, 1]
    }
  }
}

// With so few different counts, most bytes are tied with many others.
type SmallCount = Int where 0 <= it <= 3

test "of two bytes that are equally common, the lower never has the shorter code" (
  drawn: [SmallCount; symbol_count],
) {
  lengths = best_lengths(counts_of(drawn.map(count => Int(count))))
  for high in 0..symbol_count {
    expect (every low in 0..high { drawn[low] != drawn[high] or lengths[low] >= lengths[high] })
  }
}

// Counts of very different sizes are what make the limit matter.
type Magnitude = Int where 0 <= it <= 30
type SkewedCounts = List<(u8, Magnitude)> where it.size <= 32
type Limit = Length where it >= 5

test "no code within the limit is smaller" (skewed: SkewedCounts, limit: Limit) {
  expect_best(counts_of(skewed.map(((count, magnitude)) => Int(count) << magnitude)), limit)
}

test "every small collection gets the best code" {
  for choice in 0..4.pow(5) {
    counts = counts_of(List.filled_by(5, i => [0, 1, 2, 5][choice / 4.pow(i) % 4]))
    expect_best(counts, 3)
  }
}

test "Fibonacci counts, which would need 59 bits with no limit" {
  var counts: List<Int> = [1, 1]
  for i in 2..60 { counts.push(counts[i - 1] + counts[i - 2]) }
  expect_best(counts_of(counts), max_length)
}

test "all 256 symbols" {
  expect best_lengths([3; symbol_count]).all(length => length == 8)
  expect_best(counts_of(List.filled_by(symbol_count, i => 1 + i.pow(4))), each(8, max_length))
}
