// Chooses the best code lengths for a collection's bytes, within a limit.

// The longest code, in bits. It's the most that four bits of the header can state.
pub const max_length = 15
pub const symbol_count = 256

// A length of 0 means that the symbol has no code.
pub type Length = u8 where it <= max_length
pub type Lengths = [Length; symbol_count]

// How often each byte occurs.
pub type Counts = [Int; symbol_count]

// Returns the lengths of a prefix code that takes the fewest bits for these counts, among those
// with no code longer than the limit.
//
// This is the package-merge algorithm. Each symbol has a coin at each depth from 1 to the limit,
// which costs the symbol's count and is worth 2^-depth. The cheapest set of coins that's worth
// n - 1 is the best code for n symbols, and a symbol's length is how many of its coins are in it.
pub fn best_lengths(counts: Counts, limit: Length = max_length) -> Lengths {
  require limit >= 1, counts.count(count => count > 0) <= 1 << limit

  var lengths: Lengths = [0; symbol_count]
  var rarest_first = List.filled_by(symbol_count, symbol => symbol)
  rarest_first.retain(symbol => counts[symbol] > 0)
  rarest_first.sort_by(symbol => counts[symbol])

  // A lone symbol still takes a bit, since a caption's bits are all that say how long it is.
  if rarest_first.size <= 1 {
    for symbol in rarest_first { lengths[symbol] = 1 }
    return lengths
  }

  coins = rarest_first.map(symbol => Item { cost: counts[symbol], is_package: false })
  var deepest_first: List<List<Item>> = [coins]
  for depth in 1..limit {
    deepest_first.push(with_packages(coins, deepest_first[depth - 1]))
  }

  // Taking a package means taking the two deeper items that it was made from.
  var wanted = 2 * (coins.size - 1)
  for items in reverse deepest_first {
    packages = items[..wanted].count(item => item.is_package)
    for symbol in rarest_first[..wanted - packages] { lengths[symbol] += 1 }
    wanted = 2 * packages
  }

  lengths
}

// One symbol's coin, or a package of two items from the next depth.
type Item { cost: Int, is_package: Bool }

// Pairs up the deeper items, and merges those packages with the coins, cheapest first.
fn with_packages(coins: [Item], deeper: [Item]) -> List<Item> {
  var items = copy coins
  for pair in 0..deeper.size / 2 {
    items.push(Item { cost: deeper[2 * pair].cost + deeper[2 * pair + 1].cost, is_package: true })
  }

  items.sort_by(item => item.cost)
  items
}
