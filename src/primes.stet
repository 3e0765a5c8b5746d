// The arithmetic behind the pictures.

pub type Number = Int where it >= 1

pub spec fn is_prime(number: Int) -> Bool {
  number >= 2 and every divisor in 2..number { number % divisor != 0 }
}

pub spec fn product(factors: [Int]) -> Int {
  claim if every factor in factors { factor >= 1 } { result >= 1 }

  if factors.size == 0 { 1 } else { factors[0] * product(factors[1..]) }
}

pub proof fn products_multiply(outer: [Int], inner: [Int]) {
  claim product(outer + inner) == product(outer) * product(inner)

  if outer.size > 0 { products_multiply(outer[1..], inner) }
}

pub spec fn is_largest_first(factors: [Int]) -> Bool {
  every at in 1..factors.size { factors[at - 1] >= factors[at] }
}

// Returns the smallest divisor above 1.
fn smallest_factor(number: Int) -> Int {
  require number >= 2
  claim 2 <= result <= number and number % result == 0
  claim every divisor in 2..result { number % divisor != 0 }

  var candidate = 2
  while candidate <= number / candidate {
    if number % candidate == 0 { return candidate }
    candidate += 1
  }

  // A larger divisor would have a partner among those that were tried.
  prove every divisor in candidate..number { number % divisor != 0 } by {
    // The partner is number / divisor.
    has_small_partner(number, divisor, candidate)
  }

  number
}

proof fn has_small_partner(number: Int, divisor: Int, bound: Int) {
  require 2 <= bound <= divisor < number, bound > number / bound
  claim if number % divisor == 0 {
    2 <= number / divisor < bound and number % (number / divisor) == 0
  }
}

// Returns the prime factors, largest first. The number 1 has none.
pub fn prime_factors(number: Number) -> List<Int> {
  claim every factor in result { is_prime(factor) }
  claim product(result) == number
  claim is_largest_first(result)

  var factors = List<Int>(), rest: Int = number
  while rest > 1 {
    invariant rest >= 1 and product(factors) * rest == number
    invariant if factors.size > 0 {
      every divisor in 2..factors[0] { rest % divisor != 0 }
    }

    factor = smallest_factor(rest)
    factors.insert(0, factor)
    rest /= factor
  }

  factors
}

pub data PrimePair { small: Int, large: Int }

pub spec fn is_prime_sum(number: Int, part: Int) -> Bool {
  is_prime(part) and is_prime(number - part)
}

fn has_one_factor(number: Int) -> Bool {
  require number >= 2
  claim result == is_prime(number)

  smallest_factor(number) == number
}

// Returns the two primes, closest together, that add up to the number. They may be equal.
pub fn closest_pair(number: Number) -> PrimePair? {
  claim if result is some(pair) {
    is_prime(pair.small) and is_prime(pair.large) and pair.small + pair.large == number
  }

  claim if result is some(pair) { pair.small <= pair.large }
  claim every part in 0..=number {
    if is_prime_sum(number, part) {
      result is some(pair) and pair.large - pair.small <= (number - 2 * part).abs()
    }
  }

  for small in reverse 2..number / 2 + 1 {
    large = number - small
    if has_one_factor(small) and has_one_factor(large) { return PrimePair { small, large } }
  }

  none
}
