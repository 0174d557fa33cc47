// Why the first fault in sorted numbers is the lowest, and why a table and a plain pack join up.

part of captions

// Whether the first numbers are in range, and each is above the one before it.
spec fn passed_checks(numbers: [Int], count: Int) -> Bool {
  count <= numbers.size and every j in 0..count {
    0 <= numbers[j] <= 999_999_999 and every i in 0..j { numbers[i] < numbers[j] }
  }
}

proof fn passed_once(numbers: [Int], count: Int, number: Int) {
  require count >= 0, passed_checks(numbers, count)
  decreases count
  claim not is_faulty(number, numbers[..count])

  if count > 0 {
    passed_once(numbers, count - 1, number)
    prove numbers[..count] == numbers[..count - 1] + [numbers[count - 1]]
    if numbers[count - 1] == number { prove numbers[..count - 1].count_of(number) == 0 }
  }
}

proof fn first_fault(numbers: [Int], at: Int) {
  require numbers.sorted((a, b) => a < b), 0 <= at < numbers.size, passed_checks(numbers, at)
  claim every other: Int { other >= numbers[at] or not is_faulty(other, numbers) } by {
    passed_once(numbers, at, other)
    if other < numbers[at] { prove numbers[at..].count_of(other) == 0 }
    prove numbers.count_of(other) == numbers[..at].count_of(other) + numbers[at..].count_of(other)
  }

  claim numbers.count_of(numbers[at]) > Int(at > 0 and numbers[at - 1] == numbers[at])
}

proof fn no_faults(numbers: [Int]) {
  require passed_checks(numbers, numbers.size)
  claim every number: Int { not is_faulty(number, numbers) } by {
    passed_once(numbers, numbers.size, number)
  }
}

proof fn same_faults(a: [Int], b: [Int]) {
  require is_permutation(a, b)
  claim every number: Int { is_faulty(number, a) == is_faulty(number, b) } by {
    permutation_count_of(a, b, number)
  }
}

proof fn makes_numbered_pack(packed: [u8], table: [u8], plain: [u8]) {
  require numbering.starts_with_table(table), numbering.size_in(table) == table.size
  require is_plain_pack(plain), count_in(plain) == numbering.numbers_in(table).size
  require packed == "PCN1".bytes + table + plain
  claim plain_in(packed) == plain and numbers_in(packed) == numbering.numbers_in(table)
  claim is_pack(packed)

  prove is_numbered(packed)

  numbering.same_table(table, packed[4..])
}
