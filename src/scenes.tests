fn equations(first: Number, last: Number, has_interludes: Bool) -> List<Text> {
  count(choices.range(first, last), has_interludes).map(scene => scene.equation())
}

expect equations(1, 4, false) == ["1", "2 is prime", "3 is prime", "4 = 2 × 2"]
expect equations(12, 12, true) == ["12 = 3 × 2 × 2", "12 = 5 + 7"]

test "only even numbers above 2 have an interlude, though 5 is 2 + 3" {
  expect equations(2, 5, true)
    == ["2 is prime", "3 is prime", "4 = 2 × 2", "4 = 2 + 2", "5 is prime"]
}

test "an interlude follows its product on the way down too" {
  expect equations(6, 3, true)
    == ["6 = 3 × 2", "6 = 3 + 3", "5 is prime", "4 = 2 × 2", "4 = 2 + 2", "3 is prime"]
}

test "every even number from 4 to 2,000 has its interlude" {
  expect count(choices.range(1, 2000), true).size == 2000 + 999
}

expect factored(1).description() == "one dot"
expect factored(2).description() == "one pair"
expect factored(7).description() == "one ring of 7"
expect factored(12).description() == "3 groups of 2 pairs"
expect factored(15).description() == "5 rings of 3"
expect factored(90).description() == "5 groups of 3 groups of 3 pairs"

fn caption(number: Number, group_size: Number) -> Text {
  scene = factored(number, group_size)
  "{scene.equation()}, {scene.description()}"
}

test caption {
  14, 7  => "14 = 2 × 7, 2 rings of 7"
  21, 7  => "21 = 3 × 7, 3 rings of 7"
  42, 7  => "42 = 3 × 2 × 7, 3 groups of 2 rings of 7"
  98, 7  => "98 = 7 × 2 × 7, 7 groups of 2 rings of 7"
  12, 6  => "12 = 2 × 3 × 2, 2 groups of 3 pairs"
  60, 10 => "60 = 3 × 2 × 5 × 2, 3 groups of 2 groups of 5 pairs"
  7, 7   => "7 is prime, one ring of 7"
  6, 6   => "6 = 3 × 2, 3 pairs"
  30, 9  => "30 = 5 × 3 × 2, 5 groups of 3 pairs"
  1, 7   => "1, one dot"
}

test "a group size that would be slow to factor is left alone" {
  expect factored(6, 9223372036854775783) == factored(6)
}

fn is_range_too_big(first: Number, last: Number, has_interludes: Bool) -> Bool {
  is_too_big(choices.range(first, last), has_interludes)
}

test is_range_too_big {
  1_000_000, 1_000_000, false => false
  1_000_001, 1_000_001, false => true
  500_000, 500_000, true      => false
  500_002, 500_002, true      => true
  999_999, 999_999, true      => false
  499_999, 500_000, false     => false
  500_000, 500_001, false     => true
  199_998, 200_002, false     => false  // This range has exactly 1,000,000 dots.
  1, 1413, false              => false
  1, 1414, false              => true
  1, 1154, true               => false
  1, 1155, true               => true
  1413, 1, false              => false
  1414, 1, false              => true
}

test "the limit counts only the pictures that are shown" {
  expect not is_too_big(choices.range(100_000, 499_999, step: 100_000), false)
  expect is_too_big(choices.range(100_000, 500_000, step: 100_000), false)
  expect not is_too_big(choices.list("1,999998,1"), false)
  expect not is_too_big(choices.list("250000,250000"), true)
}
