// The arithmetic behind the pictures.

pub type Number = Int where it >= 1

pub spec fn is_prime(number: Int) -> Bool {
  number >= 2 and every divisor in 2..number { number % divisor != 0 }
}

pub spec fn product(factors: [Int]) -> Int {
  if factors.size == 0 { 1 } else { factors[0] * product(factors[1..]) }
}

// Returns the smallest divisor above 1.
fn smallest_factor(number: Int) -> Int {
  require number >= 2
  claim 2 <= result <= number and number % result == 0
  claim every divisor in 2..result { number % divisor != 0 }

  var candidate = 2
  while candidate <= number / candidate {
    invariant candidate >= 2
    invariant every divisor in 2..candidate { number % divisor != 0 }

    if number % candidate == 0 { return candidate }
    candidate += 1
  }

  // A larger divisor would have a partner among those that were tried.
  prove every divisor in candidate..number { number % divisor != 0 } by {
    has_small_partner(number, divisor, candidate)
  }

  number
}

proof fn has_small_partner(number: Int, divisor: Int, bound: Int) {
  require 2 <= bound <= divisor < number, bound > number / bound
  claim if number % divisor == 0 {
    2 <= number / divisor < bound and number % (number / divisor) == 0
  }
}

// Returns the prime factors, largest first. The number 1 has none.
pub fn prime_factors(number: Number) -> List<Int> {
  claim every factor in result { is_prime(factor) }
  claim product(result) == number

  var factors = List<Int>(), rest: Int = number
  while rest > 1 {
    invariant rest >= 1 and product(factors) * rest == number
    invariant every factor in factors { is_prime(factor) }

    factor = smallest_factor(rest)
    factors.insert(0, factor)
    rest /= factor
  }

  factors
}
