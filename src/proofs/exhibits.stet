// Why the first fault in sorted numbers is the lowest, and why a table and a plain pack join up.

part of captions

// Whether the first numbers are in range, and each is above the one before it.
spec fn passed_checks(numbers: [Int], count: Int) -> Bool {
  count <= numbers.size and every j in 0..count {
    0 <= numbers[j] <= 999_999_999 and every i in 0..j { numbers[i] < numbers[j] }
  }
}

proof fn first_fault(numbers: [Int], at: Int) {
  require numbers.sorted((a, b) => a < b), 0 <= at < numbers.size, passed_checks(numbers, at)
  claim every other: Int { other >= numbers[at] or not is_faulty(other, numbers) }

  claim numbers.count_of(numbers[at]) > Int(at > 0 and numbers[at - 1] == numbers[at])
}

proof fn same_faults(a: [Int], b: [Int]) {
  require is_permutation(a, b)
  claim every number: Int { is_faulty(number, a) == is_faulty(number, b) }
}

proof fn makes_numbered_pack(packed: [u8], table: [u8], plain: [u8]) {
  require numbering.starts_with_table(table), numbering.size_in(table) == table.size
  require is_plain_pack(plain), count_in(plain) == numbering.numbers_in(table).size
  require packed == "PCN1".bytes + table + plain
  claim plain_in(packed) == plain and numbers_in(packed) == numbering.numbers_in(table)
  claim is_pack(packed)

  numbering.same_table(table, packed[4..])
}
