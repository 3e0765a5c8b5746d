// What the count shows, in order, and the words that go with each picture.
import ./choices { Choice }
import ./primes { Number, PrimePair }

// The most dots that a count may have, added up over all its pictures.
pub const max_dots = 1_000_000

pub type Grouping =
  | product(List<Int>)  // nested rings, with the outermost factor first
  | sum(PrimePair)      // an interlude of two rings

pub type Scene { pub readonly number: Number, pub readonly grouping: Grouping }
  claim if @grouping is :product(factors) {
    primes.product(factors) == @number and every factor in factors { primes.is_prime(factor) }
  }
  claim if @grouping is :sum(pair) { @number % 2 == 0 and pair.small <= pair.large }
  claim if @grouping is :sum(pair) {
    pair.small + pair.large == @number
      and primes.is_prime(pair.small)
      and primes.is_prime(pair.large)
  }
  claim if @grouping is :sum(pair) {
    every part in 0..=@number {
      if primes.is_prime_sum(@number, part) {
        pair.large - pair.small <= (@number - 2 * part).abs()
      }
    }
  }

// Whether the innermost factors make groups of `size`. They go largest first, and so do the ones
// that arrange those groups.
pub spec fn has_inside(factors: [Int], size: Int) -> Bool {
  any split in 0..=factors.size {
    primes.product(factors[split..]) == size
      and primes.is_largest_first(factors[..split])
      and primes.is_largest_first(factors[split..])
  }
}

// A number that makes several groups has their size on the inside. Any other goes largest first.
pub spec fn Scene.is_ordered_for(self, group_size: Number) -> Bool {
  :product(factors) = @grouping else return true
  if 1 < group_size < @number and @number % group_size == 0 {
    has_inside(factors, group_size)
  } else {
    primes.is_largest_first(factors)
  }
}

// Groups of 1 are single dots, which gives a number's usual picture.
pub fn factored(number: Number, group_size: Number = 1) -> Scene {
  claim result.number == number and result.grouping is :product(_)
  claim result.is_ordered_for(group_size)

  // A size that doesn't divide the number is never factored, since it may be huge.
  inside = if number % group_size == 0 { group_size } else { 1 }
  (outer, inner) = (primes.prime_factors(number / inside), primes.prime_factors(inside))
  proof primes.products_multiply(outer, inner)
  prove has_inside(outer + inner, inside) by {
    prove (outer + inner)[..outer.size] == outer and (outer + inner)[outer.size..] == inner
  }

  Scene { number, grouping: :product(outer + inner) }
}

// Returns none for an odd number, and for 2, which is no sum of two primes.
pub fn interlude(number: Number) -> Scene? {
  claim if result is some(scene) {
    number % 2 == 0 and scene.number == number and scene.grouping is :sum(_)
  }

  claim every part in 0..=number {
    if number % 2 == 0 and primes.is_prime_sum(number, part) { result is not none }
  }

  if number % 2 != 0 { return none }
  Scene { number, grouping: :sum(try primes.closest_pair(number)) }
}

// The numbers that are shown, without their interludes.
pub spec fn products(scenes: [Scene]) -> [Int] {
  scenes.filter(scene => scene.grouping is :product(_)).map(scene => Int(scene.number))
}

// Whether each interlude comes straight after its own number's product.
pub spec fn has_no_stray_interlude(scenes: [Scene]) -> Bool {
  every at, scene in scenes {
    if scene.grouping is :sum(_) {
      at > 0 and scenes[at - 1].number == scene.number and scenes[at - 1].grouping is :product(_)
    }
  }
}

pub spec fn is_even_prime_sum(number: Int) -> Bool {
  number % 2 == 0 and any part in 0..=number { primes.is_prime_sum(number, part) }
}

pub spec fn awaits_interlude(scene: Scene) -> Bool {
  scene.grouping is :product(_) and is_even_prime_sum(scene.number)
}

pub spec fn has_every_interlude(scenes: [Scene]) -> Bool {
  every at in 0..scenes.size {
    if awaits_interlude(scenes[at]) { at + 1 < scenes.size and scenes[at + 1].grouping is :sum(_) }
  }
}

// The dots that the first `length` numbers call for, added up over all their pictures.
pub spec fn dots_until(choice: Choice, length: Int, has_interludes: Bool) -> Int {
  decreases max(length, 0)

  if length <= 0 { return 0 }
  last = choice.asked(length - 1)
  interlude_dots = if has_interludes and is_even_prime_sum(last) { last } else { 0 }
  dots_until(choice, length - 1, has_interludes) + last + interlude_dots
}

pub spec fn total_dots(choice: Choice, has_interludes: Bool) -> Int {
  dots_until(choice, choice.length(), has_interludes)
}

proof fn whole_has_more(choice: Choice, length: Int, has_interludes: Bool) {
  require 0 <= length <= choice.length()
  claim dots_until(choice, length, has_interludes) <= total_dots(choice, has_interludes)
  decreases choice.length() - length

  if length < choice.length() { whole_has_more(choice, length + 1, has_interludes) }
}

// This is quick for any choice, since it stops at the limit, and doesn't look for the interlude of
// a number that's already too big.
pub fn is_too_big(choice: Choice, has_interludes: Bool) -> Bool {
  claim result == (total_dots(choice, has_interludes) > max_dots)

  var room = max_dots
  for at in 0..choice.length() {
    invariant room >= 0 and room == max_dots - dots_until(choice, at, has_interludes)

    proof whole_has_more(choice, at + 1, has_interludes)
    number = choice.number(at)
    if number > room { return true }
    room -= if has_interludes and interlude(number) is not none { 2 * number } else { number }
    if room < 0 { return true }
  }

  false
}

pub fn count(choice: Choice, has_interludes: Bool, group_size: Number = 1) -> List<Scene> {
  // Exactly the numbers asked for are shown, in their order.
  claim products(result).size == choice.length()
  claim every at, number in products(result) { number == choice.asked(at) }
  claim result.sum(scene => scene.number) == total_dots(choice, has_interludes)
  claim every scene in result { scene.is_ordered_for(group_size) }

  // No interlude is shown unasked, and none that was asked for is dropped.
  claim every scene in result { has_interludes or scene.grouping is :product(_) }
  claim has_no_stray_interlude(result)
  claim if has_interludes { has_every_interlude(result) }

  var scenes = List<Scene>()
  for at in 0..choice.length() {
    // Each turn finishes a number, so no interlude is still owed when the next begins.
    invariant if has_interludes { has_every_interlude(scenes) }
    invariant scenes.sum(scene => scene.number) == dots_until(choice, at, has_interludes)
    invariant products(scenes).size == at

    number = choice.number(at)
    scenes.push(factored(number, group_size))
    if has_interludes and interlude(number) is some(scene) { scenes.push(scene) }
  }

  scenes
}

pub fn Scene.equation(self) -> Text {
  match @grouping {
    :product([]) => "1"
    :product([prime]) => "{prime} is prime"
    :product(factors) => "{@number} = " + factors.map(factor => "{factor}").join(" × ")
    :sum(pair) => "{@number} = {pair.small} + {pair.large}"
  }
}

// Says how to read the picture, as in "3 groups of 2 pairs".
pub fn Scene.description(self) -> Text {
  match @grouping {
    :product([]) => "one dot"
    :product([2]) => "one pair"
    :product([prime]) => "one ring of {prime}"
    :product(factors) => describe_nesting(factors)
    :sum(_) => "two primes"
  }
}

fn describe_nesting(factors: [Int]) -> Text {
  match factors {
    [count, 2] => "{count} pairs"
    [count, size] => "{count} rings of {size}"
    else => "{factors[0]} groups of {describe_nesting(factors[1..])}"
  }
}
