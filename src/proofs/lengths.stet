// Why package-merge gives a complete code, and why no other is cheaper.
//
// The coins are the symbols' counts, lowest first. A level is the list of items for one depth.

part of lengths

spec fn are_coins(coins: [Int]) -> Bool {
  every j in 0..coins.size {
    coins[j] > 0 and every i in 0..j { coins[i] <= coins[j] }
  }
}

spec fn is_rising(items: [Item]) -> Bool {
  every j in 0..items.size {
    items[j].cost > 0 and every i in 0..j { items[i].cost <= items[j].cost }
  }
}

// How many of a level's first items are packages.
spec fn packages_in(items: [Item], size: Int) -> Int {
  if 0 < size <= items.size { items[size - 1].packages } else { 0 }
}

// What a level's first items cost.
spec fn cost_of(items: [Item], size: Int) -> Int {
  items[..size.clamp(0, items.size)].sum(item => item.cost)
}

spec fn package_cost(deeper: [Item], package: Int) -> Int {
  require 0 <= package < deeper.size / 2

  deeper[2 * package].cost + deeper[2 * package + 1].cost
}

// Whether an item is the cheaper of the next coin and the next package.
spec fn is_next(item: Item, coins: [Int], coin: Int, deeper: [Item], package: Int) -> Bool {
  0 <= coin <= coins.size
    and 0 <= package <= deeper.size / 2
    and (coin == coins.size or item.cost <= coins[coin])
    and (package == deeper.size / 2 or item.cost <= package_cost(deeper, package))
    and if item.packages == package {
      coin < coins.size and item.cost == coins[coin]
    } else {
      item.packages == package + 1
        and package < deeper.size / 2
        and item.cost == package_cost(deeper, package)
    }
}

spec fn is_level(items: [Item], coins: [Int], deeper: [Item]) -> Bool {
  opaque

  claim if result { items.size == coins.size + deeper.size / 2 }

  are_coins(coins)
    and is_rising(deeper)
    and is_rising(items)
    and items.size == coins.size + deeper.size / 2
    and every i in 0..items.size {
      is_next(items[i], coins, i - packages_in(items, i), deeper, packages_in(items, i))
    }
}

// The level that's just deeper than this one, where level 0 is the deepest.
spec fn below(levels: [List<Item>], level: Int) -> [Item] {
  if 0 < level <= levels.size { levels[level - 1] } else { [] }
}

spec fn are_levels(levels: [List<Item>], coins: [Int]) -> Bool {
  every level in 0..levels.size { is_level(levels[level], coins, below(levels, level)) }
}

proof fn last_item(items: [Item], coins: [Int], deeper: [Item], size: Int) {
  require is_level(items, coins, deeper), 0 < size <= items.size
  claim is_next(
    items[size - 1],
    coins,
    size - 1 - packages_in(items, size - 1),
    deeper,
    packages_in(items, size - 1),
  )
  claim cost_of(items, size) == cost_of(items, size - 1) + items[size - 1].cost
  claim are_coins(coins) and is_rising(deeper) and is_rising(items)
}

// A level's first items are the first coins and the first packages.
proof fn first_items(items: [Item], coins: [Int], deeper: [Item], size: Int) {
  require is_level(items, coins, deeper), 0 <= size <= items.size
  decreases size

  packages = packages_in(items, size)
  taken = size - packages
  claim 0 <= taken <= coins.size and 0 <= packages <= deeper.size / 2
  claim cost_of(items, size) == coins[..taken].sum() + cost_of(deeper, 2 * packages)
  claim taken == 0 or coins[taken - 1] <= items[size - 1].cost
  claim packages == 0 or taken == coins.size or package_cost(deeper, packages - 1) <= coins[taken]

  if size > 0 {
    first_items(items, coins, deeper, size - 1)
    last_item(items, coins, deeper, size)
  }
}

// A package costs more than any coin in it. So a symbol whose deeper coin is taken has this one
// taken too.
proof fn deeper_takes_fewer(
  items: [Item],
  coins: [Int],
  deeper: [Item],
  deepest: [Item],
  size: Int,
) {
  require is_level(items, coins, deeper), is_level(deeper, coins, deepest), 0 <= size <= items.size

  packages = packages_in(items, size)
  claim 2 * packages - packages_in(deeper, 2 * packages) <= size - packages

  first_items(items, coins, deeper, size)
  first_items(deeper, coins, deepest, 2 * packages)
}

// No other choice of that many coins and packages is cheaper.
proof fn first_are_cheapest(
  items: [Item],
  coins: [Int],
  deeper: [Item],
  taken: Int,
  packages: Int,
) {
  require is_level(items, coins, deeper), 0 <= taken <= coins.size, 0 <= packages <= deeper.size / 2
  decreases taken + packages
  claim cost_of(items, taken + packages) <= coins[..taken].sum() + cost_of(deeper, 2 * packages)

  size = taken + packages
  if size > 0 {
    earlier = packages_in(items, size - 1)
    if packages > earlier {
      first_are_cheapest(items, coins, deeper, taken, packages - 1)
    } else {
      first_are_cheapest(items, coins, deeper, taken - 1, packages)
    }
  }
}

proof fn costs_rise(items: [Item], low: Int, high: Int) {
  require is_rising(items), 0 <= low <= high <= items.size
  claim 0 <= cost_of(items, low) <= cost_of(items, high)
}

// How many patterns of 15 bits a node at a depth has below it.
spec fn span(depth: Int) -> Int {
  claim result >= 1

  1 << (max_length - depth.clamp(0, max_length))
}

spec fn spans(lengths: [Length]) -> Int { lengths.sum(length => span(length)) }

spec fn price(coins: [Int], lengths: [Length]) -> Int {
  range_list(0, coins.size).sum(i => coins[i] * Int(lengths.get(i) else 0))
}

// The rest is about a rival code, which has each symbol's coins down to the depth of its length.

// What the rival pays for its coins at one depth, among the first symbols.
spec fn paid_at(coins: [Int], rival: [Length], depth: Int, size: Int) -> Int {
  require 0 <= size <= coins.size

  range_list(0, size).sum(i => if (rival.get(i) else 0) >= depth { coins[i] } else { 0 })
}

spec fn paid_from(coins: [Int], rival: [Length], depth: Int) -> Int {
  range_list(0, coins.size).sum(i => coins[i] * max(Int(rival.get(i) else 0) - depth + 1, 0))
}

// What its coins from a depth down are worth, in patterns.
spec fn worth_from(rival: [Length], depth: Int) -> Int {
  rival.sum(length => if length >= depth { 2 * span(depth) - span(length) } else { 0 })
}

// How many whole items of that depth they make.
spec fn items_from(rival: [Length], depth: Int, limit: Int) -> Int {
  decreases max(limit - depth + 1, 0)
  claim result >= 0

  if depth > limit { return 0 }
  rival.count(length => length >= depth) + items_from(rival, depth + 1, limit) / 2
}

proof fn first_coins_are_cheapest(coins: [Int], rival: [Length], depth: Int, size: Int) {
  require are_coins(coins), rival.size == coins.size, 0 <= size <= coins.size
  decreases size
  claim coins[..rival[..size].count(length => length >= depth)].sum()
    <= paid_at(coins, rival, depth, size)

  if size > 0 { first_coins_are_cheapest(coins, rival, depth, size - 1) }
}

proof fn rival_pays_more(levels: [List<Item>], coins: [Int], rival: [Length], level: Int) {
  require are_levels(levels, coins), are_coins(coins), 0 <= level <= levels.size
  require rival.size == coins.size, every length in rival { length <= levels.size }
  decreases level

  depth = levels.size - level + 1
  claim items_from(rival, depth, levels.size) <= below(levels, level).size
  claim cost_of(below(levels, level), items_from(rival, depth, levels.size))
    <= paid_from(coins, rival, depth)

  if level == 0 {
    prove paid_from(coins, rival, depth) >= 0
  } else {
    rival_pays_more(levels, coins, rival, level - 1)
    deeper = below(levels, level - 1)
    deeper_items = items_from(rival, depth + 1, levels.size)
    prove is_level(levels[level - 1], coins, deeper)
    unfold is_level(levels[level - 1], coins, deeper)
    first_are_cheapest(
      levels[level - 1],
      coins,
      deeper,
      rival.count(length => length >= depth),
      deeper_items / 2,
    )
    costs_rise(deeper, 2 * (deeper_items / 2), deeper_items)
    first_coins_are_cheapest(coins, rival, depth, coins.size)
    prove paid_from(coins, rival, depth)
      == paid_from(coins, rival, depth + 1) + paid_at(coins, rival, depth, coins.size)
  }
}

proof fn rival_has_items(rival: [Length], depth: Int, limit: Int) {
  require 1 <= depth <= limit + 1, limit <= max_length, every length in rival { length <= limit }
  decreases limit + 1 - depth
  claim worth_from(rival, depth) < (items_from(rival, depth, limit) + 1) * span(depth)

  if depth > limit {
    prove worth_from(rival, depth) == 0
  } else {
    rival_has_items(rival, depth + 1, limit)
    if depth == max_length { prove worth_from(rival, depth + 1) == 0 }
    sum_scaled(
      rival,
      span(depth),
      length => Int(length >= depth),
      length => if length >= depth { span(depth) } else { 0 },
    )
    prove depth == max_length or span(depth) == 2 * span(depth + 1)
    prove worth_from(rival, depth)
      == worth_from(rival, depth + 1)
        + rival.sum(length => if length >= depth { span(depth) } else { 0 })
    prove worth_from(rival, depth) < (items_from(rival, depth, limit) + 1) * span(depth) by {
      cases depth
    }
  }
}

// The first 2n - 2 items of the shallowest level cost no more than any code does.
proof fn no_rival_is_cheaper(levels: [List<Item>], coins: [Int], rival: [Length]) {
  require are_levels(levels, coins),
    are_coins(coins),
    1 <= levels.size <= max_length,
    coins.size >= 1
  require is_rival(rival, coins.size, levels.size)
  claim cost_of(levels[levels.size - 1], 2 * coins.size - 2) <= price(coins, rival)

  top = levels[levels.size - 1]
  rival_pays_more(levels, coins, rival, levels.size)
  rival_has_items(rival, 1, levels.size)
  prove worth_from(rival, 1) + spans(rival) == rival.sum(_ => 32_768)
  sum_bounds(rival, _ => 32_768, 32_768, 32_768)
  costs_rise(top, 2 * coins.size - 2, items_from(rival, 1, levels.size))
}

spec fn is_rival(rival: [Length], size: Int, limit: Int) -> Bool {
  rival.size == size and spans(rival) <= 32_768 and every length in rival { 1 <= length <= limit }
}

// The first lengths, which were all at one depth, have gone one deeper.
proof fn deepens(coins: [Int], before: [Length], after: [Length], taken: Int, depth: Int) {
  require before.size == coins.size,
    after.size == coins.size,
    0 <= taken <= coins.size,
    0 <= depth < max_length
  require every i in 0..taken { before[i] == depth and after[i] == depth + 1 }
  require every i in taken..coins.size { after[i] == before[i] }
  claim spans(before) == spans(after) + taken * span(depth + 1)
  claim price(coins, after) == price(coins, before) + coins[..taken].sum()

  prove before[taken..] == after[taken..]

  sum_bounds(before[..taken], length => span(length), span(depth), span(depth))
  sum_bounds(after[..taken], length => span(length), span(depth + 1), span(depth + 1))
  prove price(coins, after)
    == price(coins, before)
      + range_list(0, coins.size).sum(i => if i < taken { coins[i] } else { 0 })
  prove every n in 0..=coins.size {
    range_list(0, n).sum(i => if i < taken { coins[i] } else { 0 }) == coins[..min(n, taken)].sum()
  }
}

// If the codes fit in the tree, none of several is at its root.
proof fn none_is_empty(lengths: [Length]) {
  require lengths.size >= 2, spans(lengths) == 32_768
  claim every i in 0..lengths.size { lengths[i] >= 1 }
}

spec fn are_counts(counts: Counts) -> Bool {
  every count in counts { count >= 0 }
}

// Whether the symbols are those that occur, rarest first, and lowest first if they're tied.
spec fn is_ranking(symbols: [Int], counts: Counts) -> Bool {
  (every symbol in symbols { 0 <= symbol < symbol_count and counts[symbol] > 0 })
    and is_permutation(symbols, range_list(0, symbol_count).filter(symbol => counts[symbol] > 0))
    and every j in 0..symbols.size {
      every i in 0..j {
        counts[symbols[i]] < counts[symbols[j]]
          or (counts[symbols[i]] == counts[symbols[j]] and symbols[i] < symbols[j])
      }
    }
}

spec fn ranked(symbols: [Int], lengths: Lengths) -> [Length] {
  symbols.map(symbol => lengths.get(symbol) else 0)
}

spec fn coins_of(symbols: [Int], counts: Counts) -> [Int] {
  symbols.map(symbol => counts.get(symbol) else 0)
}

// A sum over the ranked symbols is one over all that occur.
proof fn sum_by_rank(symbols: [Int], counts: Counts, f: fn(Int) -> Int) {
  require is_ranking(symbols, counts)
  claim symbols.sum(f)
    == range_list(0, symbol_count).sum(symbol => if counts[symbol] > 0 { f(symbol) } else { 0 })
}

proof fn totals_by_rank(symbols: [Int], counts: Counts) {
  require is_ranking(symbols, counts), are_counts(counts)
  claim coins_of(symbols, counts).sum() == counts.sum()
  claim symbols.size == counts.count(count => count > 0)
  claim every symbol in 0..symbol_count { counts[symbol] == 0 or symbols.has(symbol) }
}

proof fn price_by_rank(symbols: [Int], counts: Counts, lengths: Lengths) {
  require is_ranking(symbols, counts), are_counts(counts)
  claim price(coins_of(symbols, counts), ranked(symbols, lengths)) == bits_taken(counts, lengths)

  sum_by_rank(symbols, counts, symbol => symbol_price(counts, lengths, symbol))
  prove price(coins_of(symbols, counts), ranked(symbols, lengths))
    == range_list(0, symbols.size).sum(i => symbol_price(counts, lengths, symbols[i]))
  prove bits_taken(counts, lengths)
    == range_list(0, symbol_count)
      .sum(symbol => if counts[symbol] > 0 { symbol_price(counts, lengths, symbol) } else { 0 })
}

spec fn symbol_price(counts: Counts, lengths: Lengths, symbol: Int) -> Int {
  (counts.get(symbol) else 0) * Int(lengths.get(symbol) else 0)
}

proof fn spans_by_rank(symbols: [Int], counts: Counts, lengths: Lengths) {
  require is_ranking(symbols, counts)
  require every symbol in 0..symbol_count { counts[symbol] <= 0 or lengths[symbol] > 0 }
  claim spans(ranked(symbols, lengths)) <= code.all_taken(lengths)
  claim if every symbol in 0..symbol_count { counts[symbol] > 0 or lengths[symbol] == 0 } {
    spans(ranked(symbols, lengths)) == code.all_taken(lengths)
  }

  prove every symbol in 0..symbol_count {
    code.patterns_taken(lengths[symbol])
      == if lengths[symbol] == 0 { 0 } else { span(lengths[symbol]) }
  }
}
