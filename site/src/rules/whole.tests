fn number(text: Str) -> Whole { Whole.parse(text) else panic("not a number") }

test "numbers that a float would confuse stay apart" {
  expect number("9007199254740992").is_below(number("9007199254740993"))
  expect number("1000000000000000000000001") != number("1000000000000000000000000")
}

test "a number of 6,000 digits reads back" {
  digits = "-" + "1234567890".repeat(600)
  expect number(digits).digits() == digits
  expect number(digits).for_reading() == "a number of over 300 digits"
}

test "arithmetic crosses the edge of an Int both ways" {
  largest = Whole.small(Int.max_value())
  expect largest.plus(:small(1)).digits() == "9223372036854775808"
  expect largest.plus(:small(1)).minus(:small(1)) == largest
  expect largest.times(largest).digits() == "85070591730234615847396907784232501249"
  expect number("-9223372036854775808").abs().digits() == "9223372036854775808"
}

test "only plain digits are a number" {
  expect Whole.parse(each("", "-", "+-1", "1e9", "1.0", "1,000", "0x10")) is none
  expect number("+007") == :small(7) and number("-0") == :small(0)
}

test "a power is refused if it's negative or enormous" {
  expect number("10").to_the(:small(20)) == number("100000000000000000000")
  expect number("10").to_the(:small(-1)) is none
  expect number("10").to_the(:small(1_000_000_000)) is none
}

test "a power of under 100,000 digits is worked out, however large its exponent" {
  even = number(each("1000000", "1000000000000000000000000"))
  odd = even.plus(:small(1))
  expect number("-1").to_the(even) == :small(1) and number("-1").to_the(odd) == :small(-1)
  expect number("1").to_the(odd) == :small(1) and number("0").to_the(even) == :small(0)
}

test "the limit on a power is by its size, whatever the base" {
  (base, exponent) = each((2, 332_000), (3, 209_000), (-4, 166_000), (10, 99_999))
  expect Whole.small(base).to_the(:small(exponent)) is not none
  expect Whole.small(base).to_the(:small(exponent * 2)) is none
}

expect number("-7").divided_by(:small(2)) == some((Whole.small(-4), Whole.small(1)))
expect number("-1234567").for_reading() == "-1,234,567"
expect number("2000").for_reading() == "2000"
