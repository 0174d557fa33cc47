// Chooses the best code lengths for a collection's bytes, within a limit.

part proofs/lengths

import ./code

// The longest code, in bits. It's the most that four bits of the header can state.
pub const max_length = 15
pub const symbol_count = 256

// A length of 0 means that the symbol has no code.
pub type Length = u8 where it <= max_length
pub type Lengths = [Length; symbol_count]

// How often each byte occurs.
pub type Counts = [Int; symbol_count]

// A collection has fewer bytes than this, so that its size in bits fits in a field of the index.
pub const size_limit = 1 << 52

pub spec fn bits_taken(counts: Counts, lengths: Lengths) -> Int {
  range_list(0, symbol_count).sum(symbol => counts[symbol] * Int(lengths[symbol]))
}

// Whether every byte that occurs has a code within the limit, and there's room for all the codes.
// The lengths of any prefix code leave room, which is Kraft's inequality.
pub spec fn can_encode(lengths: Lengths, counts: Counts, limit: Int) -> Bool {
  code.all_taken(lengths) <= 32_768
    and every symbol in 0..symbol_count { counts[symbol] == 0 or 1 <= lengths[symbol] <= limit }
}

// Returns the lengths of a prefix code that takes the fewest bits for these counts, among those
// with no code longer than the limit.
//
// This is the package-merge algorithm. Each symbol has a coin at each depth from 1 to the limit,
// which costs the symbol's count and is worth 2^-depth. The cheapest set of coins that's worth
// n - 1 is the best code for n symbols, and a symbol's length is how many of its coins are in it.
pub fn best_lengths(counts: Counts, limit: Length = max_length) -> Lengths {
  require limit >= 1, counts.count(count => count > 0) <= 1 << limit
  proved require are_counts(counts), counts.sum() < size_limit
  claim never panics
  claim code.is_possible(result) and can_encode(result, counts, limit)
  claim every symbol in 0..symbol_count { counts[symbol] > 0 or result[symbol] == 0 }

  // No code within the limit is smaller.
  claim every other: Lengths {
    if can_encode(other, counts, limit) { bits_taken(counts, result) <= bits_taken(counts, other) }
  }

  // Of two bytes that are equally common, the lower never has the shorter code.
  claim every high in 0..symbol_count {
    every low in 0..high { counts[low] != counts[high] or result[low] >= result[high] }
  }

  symbols = rarest_first(counts)
  proof totals_by_rank(symbols, counts)

  // A lone symbol still takes a bit, since a caption's bits are all that say how long it is.
  by_rank = if symbols.size <= 1 {
    List.filled(symbols.size, Length(1))
  } else {
    coins = symbols.map(symbol => counts[symbol])
    prove coins == coins_of(symbols, counts)
    package_merge(coins, limit)
  }

  var lengths: Lengths = [0; symbol_count]
  for rank, symbol in symbols {
    invariant every i in 0..rank { lengths[symbols[i]] == by_rank[i] }
    invariant every other in 0..symbol_count { counts[other] > 0 or lengths[other] == 0 }

    lengths[symbol] = by_rank[rank]
  }

  prove ranked(symbols, lengths) == by_rank
  proof price_by_rank(symbols, counts, lengths)
  proof spans_by_rank(symbols, counts, lengths)
  prove lengths.count(length => length > 0) == symbols.size
  prove every other: Lengths {
    if can_encode(other, counts, limit) { bits_taken(counts, lengths) <= bits_taken(counts, other) }
  } by {
    price_by_rank(symbols, counts, other)
    spans_by_rank(symbols, counts, other)
    prove is_rival(ranked(symbols, other), symbols.size, limit)
  }

  lengths
}

fn rarest_first(counts: Counts) -> List<Int> {
  claim never panics
  claim is_ranking(result, counts)

  var symbols = List.filled_by(symbol_count, symbol => symbol)
  prove symbols == range_list(0, symbol_count)
  symbols.retain(symbol => counts[symbol] > 0)
  symbols.sort_by(symbol => counts[symbol])
  symbols
}

// Returns the best length for each of some counts, which are given lowest first.
fn package_merge(coins: [Int], limit: Length) -> List<Length> {
  proved require are_coins(coins), coins.sum() < size_limit, 2 <= coins.size <= 1 << limit
  claim never panics
  claim is_rival(result, coins.size, limit) and spans(result) == 32_768
  claim every j in 0..result.size {
    every i in 0..j { result[i] >= result[j] }
  }

  claim every rival: List<Length> {
    if is_rival(rival, coins.size, limit) { price(coins, result) <= price(coins, rival) }
  }

  levels = deepest_first(coins, limit)
  spec least = cost_of(levels[limit - 1], 2 * coins.size - 2)

  // Taking a package means taking the two deeper items that it was made from.
  var lengths = List.filled(coins.size, Length(0)), wanted = 2 * (coins.size - 1)
  proof sum_bounds(lengths, length => span(length), 32_768, 32_768)
  for level in reverse 0..Int(limit) {
    spec depth = limit - level
    spec next = below(levels, level)

    invariant lengths.size == coins.size and 0 <= wanted <= next.size
    invariant every i in 0..lengths.size {
      lengths[i] <= depth and (i >= wanted - packages_in(next, wanted) or lengths[i] == depth)
    }

    // An earlier coin never gets the shorter code, which gives the rule for ties.
    invariant every j in 0..lengths.size {
      every i in 0..j { lengths[i] >= lengths[j] }
    }

    invariant 2 * spans(lengths) == 65_536 + wanted * span(depth)
    invariant price(coins, lengths) + cost_of(next, wanted) == least

    if wanted == 0 { continue }
    proof first_items(levels[level], coins, below(levels, level), wanted)
    proof if level > 0 {
      deeper_takes_fewer(levels[level], coins, levels[level - 1], below(levels, level - 1), wanted)
    }

    packages = levels[level][wanted - 1].packages
    spec before = lengths
    lengths[..wanted - packages].fill(limit - u8(level))
    proof deepens(coins, before, lengths, wanted - packages, limit - level - 1)
    prove span(limit - level - 1) == 2 * span(limit - level)
    wanted = 2 * packages
  }

  proof none_is_empty(lengths)
  prove every rival: List<Length> {
    if is_rival(rival, coins.size, limit) { least <= price(coins, rival) }
  } by {
    no_rival_is_cheaper(levels, coins, rival)
  }

  lengths
}

// One symbol's coin, or a package of two items from the next depth.
type Item {
  cost: Int,

  // How many packages its list has, up to and including it.
  packages: Size,
}

// Returns the items at each depth.
fn deepest_first(coins: [Int], limit: Length) -> List<List<Item>> {
  proved require are_coins(coins), coins.sum() < size_limit, 2 <= coins.size <= 1 << limit
  claim never panics
  claim result.size == limit and are_levels(result, coins)
  claim limit >= 1 and result[limit - 1].size >= 2 * coins.size - 2

  var levels: List<List<Item>> = [with_packages(coins, [])]
  for level in 1..Int(limit) {
    invariant 0 < 2 * coins.size - levels[level - 1].size <= 2 << (limit - level)
    invariant cost_of(levels[level - 1], levels[level - 1].size) <= level * size_limit

    levels.push(with_packages(coins, levels[level - 1]))
  }

  levels
}

// Pairs up the deeper items, and merges those packages with the coins, cheapest first.
fn with_packages(coins: [Int], deeper: [Item]) -> List<Item> {
  proved require are_coins(coins), coins.size <= 1 << max_length, is_rising(deeper)
  proved require cost_of(deeper, deeper.size) <= max_length * size_limit
  claim never panics
  claim is_level(result, coins, deeper)
  claim cost_of(result, result.size) <= coins.sum() + cost_of(deeper, deeper.size)

  var items = List<Item>(), packages: Size = 0
  items.reserve(coins.size + deeper.size / 2)
  for at in 0..coins.size + deeper.size / 2 {
    invariant items.size == at and packages == packages_in(items, at) and is_rising(items)
    invariant at == 0 or at - packages == coins.size or items[at - 1].cost <= coins[at - packages]
    invariant at == 0
      or packages == deeper.size / 2
      or items[at - 1].cost <= package_cost(deeper, packages)

    // Each item so far is the next coin or the next package, so none has been skipped.
    invariant every i in 0..at {
      is_next(items[i], coins, i - packages_in(items, i), deeper, packages_in(items, i))
    }

    coin = at - packages
    if packages < deeper.size / 2 {
      cost = deeper[2 * packages].cost + deeper[2 * packages + 1].cost

      // A coin goes before a package of the same cost.
      if coin == coins.size or cost < coins[coin] {
        packages += 1
        items.push(Item { cost, packages })
        continue
      }
    }

    items.push(Item { cost: coins[coin], packages })
  }

  proof {
    first_items(items, coins, deeper, items.size)
    costs_rise(deeper, 2 * packages, deeper.size)
  }

  items
}
