expect prime_factors(1).is_empty()
expect prime_factors(12) == [3, 2, 2]
expect prime_factors(49) == [7, 7]
expect prime_factors(97) == [97]
expect prime_factors(Int.max_value()) == [649_657, 92_737, 337, 127, 73, 7, 7]

test "the largest factor comes first" (number: u16) {
  expect prime_factors(Int(number) + 1).reversed().is_sorted()
}
