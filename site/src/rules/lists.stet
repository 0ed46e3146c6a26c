// Properties of a list. Each function returns the position of an item that spoils its property.
import ./whole { Whole }

pub fn find_repeat<T: Key + Copy>(items: [T]) -> Size? {
  claim if result is some(at) { at < items.size and items[..at].has(items[at]) }
  claim if result is none {
    every later in 0..items.size {
      every earlier in 0..later { items[earlier] != items[later] }
    }
  }

  var seen = Set<T>()
  for at, item in items {
    if not seen.add(item) { return at }
  }

  none
}

pub fn find_descent(numbers: [Whole], allows_ties: Bool) -> Size? {
  claim (result is none) == every at in 1..numbers.size {
    numbers[at - 1].value() < numbers[at].value()
      or (allows_ties and numbers[at - 1].value() == numbers[at].value())
  }

  for at in 1..numbers.size {
    if numbers[at].is_below(numbers[at - 1]) { return at }
    if not allows_ties and not numbers[at - 1].is_below(numbers[at]) { return at }
  }

  none
}

// A permutation has no repeats either, which is left to `find_repeat`.
pub fn find_outside_permutation(numbers: [Whole]) -> Size? {
  claim (result is none) == every number in numbers { 1 <= number.value() <= numbers.size }

  for at, number in numbers {
    if number.is_below(:small(1)) or Whole.small(numbers.size).is_below(number) { return at }
  }

  none
}
