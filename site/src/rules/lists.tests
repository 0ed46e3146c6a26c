fn wholes(text: Str) -> List<Whole> { text.words().list().filter_map(word => Whole.parse(word)) }

test "the second of two equal values is the repeat" {
  expect find_repeat(wholes("4 5 +4 5")) == 2
  expect find_repeat(wholes("100000000000000000000 100000000000000000001")) is none
  expect find_repeat(wholes("")) is none
}

test "a tie is sorted, but isn't increasing" {
  expect find_descent(wholes("1 2 2 1"), allows_ties: true) == 3
  expect find_descent(wholes("1 2 2 1"), allows_ties: false) == 2
}

test "a permutation's values run from 1 to its length" {
  expect find_outside_permutation(wholes("3 1 2")) is none
  expect find_outside_permutation(wholes(each("1 0 2", "1 4 2"))) == 1
}
