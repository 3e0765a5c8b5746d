// The numbers that the teacher chose. They're read one at a time, since a range can be far too long
// to list.
import ./primes { Number }

pub data Range { first: Number, last: Number, step: Number }

// Where some steps from the first number toward the last one lead.
pub spec fn Range.after(self, steps: Int) -> Int {
  @first + steps * (if @last < @first { -@step } else { @step })
}

pub spec fn Range.spans(self, number: Int) -> Bool {
  @first <= number <= @last or @last <= number <= @first
}

fn Range.length(self) -> Int {
  // A range never passes its last number, and doesn't stop while it has room for another step.
  claim result >= 1 and every steps: Int {
    if steps >= 0 { (steps < result) == @spans(@after(steps)) }
  }

  (@last - @first).abs() / @step + 1
}

fn Range.number(self, steps: Int) -> Number {
  claim result == @after(steps)

  if @last < @first { @first - steps * @step } else { @first + steps * @step }
}

pub type Numbers = List<Number> where it.size > 0
pub type Choice = range(Range) | list(Numbers)

// The number that was asked for at one position in the count.
pub spec fn Choice.asked(self, at: Int) -> Int {
  match self {
    :range(steps) => steps.after(at)
    :list(numbers) => numbers.get(at) else 0
  }
}

pub fn Choice.length(self) -> Int {
  claim result >= 1
  claim if self is :range(steps) { result == steps.length() }
  claim if self is :list(numbers) { result == numbers.size }

  match self {
    :range(steps) => steps.length()
    :list(numbers) => numbers.size
  }
}

pub fn Choice.number(self, at: Int) -> Number {
  require 0 <= at < @length()
  claim result == @asked(at)

  match self {
    :range(steps) => steps.number(at)
    :list(numbers) => numbers[at]
  }
}

pub fn range(first: Number, last: Number, step: Number = 1) -> Choice {
  :range(Range { first, last, step })
}

// A list as it's typed, such as "6, 12, 24".
pub type ListText = Text
  where not it.is_blank(), "the list is empty, but needs numbers such as 6,12,24",
    not it.split(',').any(item => item.is_blank()),
    "an item is empty, but each comma needs a number on both sides",
    not it.split(',').any(item => has_leading_zero(item)),
    "an item starts with 0, so write thousands without a comma, as in 1024, and 08 as 8",
    it.split(',').all(item => parse_item(item) is not none),
    "an item isn't a whole number from 1 to 9223372036854775807"

// Such an item is most likely the end of a number like 1,024.
fn has_leading_zero(item: Str) -> Bool {
  digits = item.trim().trim_prefix("+")
  digits.size >= 2 and digits.starts_with("0") and digits.bytes.all(byte => byte.is_digit())
}

fn parse_item(item: Str) -> Number? { Number.of(try item.trim().to_int()) }

pub fn list(text: ListText) -> Choice {
  :list(text.split(',').map(item => parse_item(item) else panic("each item is a number")))
}
