const highest = Int.max_value()

fn listed(choice: Choice) -> List<Int> { List.filled_by(choice.length(), at => choice.number(at)) }

expect listed(range(3, 3)) == [3]
expect listed(range(3, 6)) == [3, 4, 5, 6]
expect listed(range(6, 3)) == [6, 5, 4, 3]
expect listed(range(1, 10, step: 4)) == [1, 5, 9]
expect listed(range(7, 21, step: 7)) == [7, 14, 21]
expect listed(range(20, 1, step: 5)) == [20, 15, 10, 5]
expect listed(list("6,12,24,12")) == [6, 12, 24, 12]
expect listed(list("  6 , 6,1 ")) == [6, 6, 1]

test "a list reads back as the numbers that were typed" (numbers: Numbers) {
  expect list(numbers.map(number => "{number}").join(each(",", ", ", " , "))) == :list(numbers)
}

type Digits = Int where 0 <= it <= 1100
type Width = Int where 1 <= it <= 4

test "a list is accepted just when it shows the very digits that were typed" (
  items: List<(Digits, Width)>,
) {
  typed = items.map(((number, width)) => number.zero_pad(width))
  meant = items.map(((number, _)) => Int(number))
  is_faithful = typed == meant.map(number => "{number}") and not meant.has(0) and meant.size > 0

  shown = ListText.of(typed.join(each(",", ", ", " , "))).map(text => listed(list(text)))
  expect shown == if is_faithful { meant } else { none }
}

test "the highest numbers don't overflow" {
  expect listed(range(5, highest, step: highest)) == [5]
  expect listed(range(1, highest, step: highest - 1)) == [1, highest]
  expect listed(range(highest, 1, step: highest - 1)) == [highest, 1]
  expect range(1, highest).length() == highest
}
