expect prime_factors(1).is_empty()
expect prime_factors(12) == [3, 2, 2]
expect prime_factors(49) == [7, 7]
expect prime_factors(97) == [97]
expect prime_factors(Int.max_value()) == [649_657, 92_737, 337, 127, 73, 7, 7]

test "the largest factor comes first" (number: u16) {
  expect prime_factors(Int(number) + 1).reversed().is_sorted()
}

expect closest_pair(2) is none
expect closest_pair(4) == PrimePair { small: 2, large: 2 }
expect closest_pair(10) == PrimePair { small: 5, large: 5 }
expect closest_pair(24) == PrimePair { small: 11, large: 13 }
expect closest_pair(98) == PrimePair { small: 37, large: 61 }
expect closest_pair(100) == PrimePair { small: 47, large: 53 }
