// What the count shows, in order, and the words that go with each picture.
import ./primes { Number, PrimePair }

// The most dots that a count may have, added up over all its pictures.
pub const max_dots = 1_000_000

pub type Grouping =
  | product(List<Int>)  // nested rings, with the outermost factor first
  | sum(PrimePair)      // an interlude of two rings

pub type Scene { pub readonly number: Number, pub readonly grouping: Grouping }
  claim if @grouping is :product(factors) {
    primes.product(factors) == @number and every factor in factors { primes.is_prime(factor) }
  }
  claim if @grouping is :product(factors) { primes.is_largest_first(factors) }
  claim if @grouping is :sum(pair) { @number % 2 == 0 and pair.small <= pair.large }
  claim if @grouping is :sum(pair) {
    pair.small + pair.large == @number
      and primes.is_prime(pair.small)
      and primes.is_prime(pair.large)
  }
  claim if @grouping is :sum(pair) {
    every part in 0..=@number {
      if primes.is_prime_sum(@number, part) {
        pair.large - pair.small <= (@number - 2 * part).abs()
      }
    }
  }

pub fn factored(number: Number) -> Scene {
  claim result.number == number and result.grouping is :product(_)

  Scene { number, grouping: :product(primes.prime_factors(number)) }
}

// Returns none for an odd number, and for 2, which is no sum of two primes.
pub fn interlude(number: Number) -> Scene? {
  claim if result is some(scene) {
    number % 2 == 0 and scene.number == number and scene.grouping is :sum(_)
  }

  claim every part in 0..=number {
    if number % 2 == 0 and primes.is_prime_sum(number, part) { result is not none }
  }

  if number % 2 != 0 { return none }
  Scene { number, grouping: :sum(try primes.closest_pair(number)) }
}

// Whether a scene is the next number's product, or the interlude of the number just shown.
pub spec fn follows(scene: Scene, previous: Scene) -> Bool {
  match scene.grouping {
    :product(_) => scene.number == previous.number + 1
    :sum(_) => scene.number == previous.number and previous.grouping is :product(_)
  }
}

pub spec fn is_even_prime_sum(number: Int) -> Bool {
  number % 2 == 0 and any part in 0..=number { primes.is_prime_sum(number, part) }
}

pub spec fn awaits_interlude(scene: Scene) -> Bool {
  scene.grouping is :product(_) and is_even_prime_sum(scene.number)
}

pub spec fn has_every_interlude(scenes: [Scene]) -> Bool {
  every at in 0..scenes.size {
    if awaits_interlude(scenes[at]) { at + 1 < scenes.size and scenes[at + 1].grouping is :sum(_) }
  }
}

// The dots that a range calls for, added up over all its pictures.
pub spec fn total_dots(first: Int, last: Int, has_interludes: Bool) -> Int {
  decreases max(last - first + 1, 0)

  if last < first { return 0 }
  interlude_dots = if has_interludes and is_even_prime_sum(last) { last } else { 0 }
  total_dots(first, last - 1, has_interludes) + last + interlude_dots
}

proof fn longer_has_more(first: Int, middle: Int, last: Int, has_interludes: Bool) {
  require 1 <= first <= middle <= last
  claim total_dots(first, middle, has_interludes) <= total_dots(first, last, has_interludes)
  decreases last - middle

  if middle < last { longer_has_more(first, middle, last - 1, has_interludes) }
}

// This is quick for any range, since it stops at the limit, and doesn't look for the interlude of a
// number that's already too big.
pub fn is_too_big(first: Number, last: Number, has_interludes: Bool) -> Bool {
  claim result == (total_dots(first, last, has_interludes) > max_dots)

  var room = max_dots
  for number in first..=last {
    invariant room >= 0 and room == max_dots - total_dots(first, number - 1, has_interludes)

    proof longer_has_more(first, number, last, has_interludes)
    if number > room { return true }
    room -= if has_interludes and interlude(number) is not none { 2 * number } else { number }
    if room < 0 { return true }
  }

  false
}

pub fn count(first: Number, last: Number, has_interludes: Bool) -> List<Scene> {
  require first <= last
  claim result.size > 0 and result[0].number == first and result[0].grouping is :product(_)
  claim result[result.size - 1].number == last
  claim every at in 1..result.size { follows(result[at], result[at - 1]) }
  claim result.sum(scene => scene.number) == total_dots(first, last, has_interludes)

  // No interlude is shown unasked, and none that was asked for is dropped.
  claim every scene in result { has_interludes or scene.grouping is :product(_) }
  claim if has_interludes { has_every_interlude(result) }

  var scenes = List<Scene>(), number = first
  loop {
    // Each turn finishes a number, so no interlude is still owed when the next begins.
    invariant if has_interludes { has_every_interlude(scenes) }
    invariant scenes.sum(scene => scene.number) == total_dots(first, number - 1, has_interludes)

    scenes.push(factored(number))
    if has_interludes and interlude(number) is some(scene) { scenes.push(scene) }
    if number == last { return scenes }
    number += 1
  }
}

pub fn Scene.equation(self) -> Text {
  match @grouping {
    :product([]) => "1"
    :product([prime]) => "{prime} is prime"
    :product(factors) => "{@number} = " + factors.map(factor => "{factor}").join(" × ")
    :sum(pair) => "{@number} = {pair.small} + {pair.large}"
  }
}

// Says how to read the picture, as in "3 groups of 2 pairs".
pub fn Scene.description(self) -> Text {
  match @grouping {
    :product([]) => "one dot"
    :product([2]) => "one pair"
    :product([prime]) => "one ring of {prime}"
    :product(factors) => describe_nesting(factors)
    :sum(_) => "two primes"
  }
}

fn describe_nesting(factors: [Int]) -> Text {
  match factors {
    [count, 2] => "{count} pairs"
    [count, size] => "{count} rings of {size}"
    else => "{factors[0]} groups of {describe_nesting(factors[1..])}"
  }
}
