// Integers of any size. Most of a test's numbers fit an Int, and a test may have a million of them,
// so only those that don't fit pay for big arithmetic.
import big

// A power is refused once it's sure to have more bits than this, which is some 120,000 digits. A
// much larger one would take seconds to work out.
const max_power_bits = 400_000

// A number with more bits than this is slow to print, and nobody would read it in a message.
const max_printed_bits = 1000

pub type Large = big.Integer where it.to_int() is none

// Each number has just one form, so `==` compares values.
pub type Whole = small(Int) | large(Large)

pub spec fn Whole.value(self) -> Int {
  match self {
    :small(number) => number
    :large(number) => number.value()
  }
}

pub proof fn Whole.equals_by_value(self, other: Whole) {
  claim (self == other) == (@value() == other.value())

  if self is :large(a) and other is :large(b) { a.equals_by_value(b) }
}

fn narrowed(take number: big.Integer) -> Whole {
  claim result.value() == (old number).value()

  if number.to_int() is some(small) { :small(small) } else { :large(number) }
}

fn Whole.widened(self) -> big.Integer {
  claim result.value() == @value()

  match self {
    :small(number) => big.Integer.from_int(number)
    :large(number) => number
  }
}

// Reads decimal digits, however many there are, after an optional sign.
pub fn Whole.parse(text: Str) -> Whole? {
  claim (result is none) == (parsed_int(text) is none)
  claim if result is some(number) { parsed_int(text) == number.value() }

  if text.to_int() is some(number) { return :small(number) }
  is_negative = text.starts_with("-")
  digits = if is_negative or text.starts_with("+") { text[1..] } else { text }
  magnitude = try big.Nat.parse_decimal(digits, max_digits: digits.size)
  narrowed(big.Integer.from_sign_and_magnitude(is_negative, magnitude))
}

pub fn Whole.to_int(self) -> Int? {
  claim if result is some(number) { number == @value() }
  claim if Int.min_value() <= @value() <= Int.max_value() { result is not none }

  if self is :small(number) { number } else { none }
}

pub fn Whole.is_below(self, other: Whole) -> Bool {
  claim result == (@value() < other.value())

  // Widening would copy a large number, and a limit compares one with each of a test's values.
  match (self, other) {
    (:small(a), :small(b)) => a < b
    (:small(_), :large(b)) => not b.negative
    (:large(a), :small(_)) => a.negative
    (:large(a), :large(b)) => a.compare(b) < 0
  }
}

pub fn Whole.plus(self, other: Whole) -> Whole {
  claim result.value() == @value() + other.value()

  if self is :small(a) and other is :small(b) and a.checked_add(b) is some(sum) {
    return :small(sum)
  }

  narrowed(@widened().add(other.widened()))
}

pub fn Whole.minus(self, other: Whole) -> Whole {
  claim result.value() == @value() - other.value()

  if self is :small(a) and other is :small(b) and a.checked_sub(b) is some(difference) {
    return :small(difference)
  }

  narrowed(@widened().sub(other.widened()))
}

pub fn Whole.times(self, other: Whole) -> Whole {
  claim result.value() == @value() * other.value()

  if self is :small(a) and other is :small(b) and a.checked_mul(b) is some(product) {
    return :small(product)
  }

  narrowed(@widened().mul(other.widened()))
}

pub fn Whole.abs(self) -> Whole {
  claim result.value() == max(@value(), -@value())

  if @is_below(:small(0)) { Whole.small(0).minus(self) } else { self }
}

// Returns the quotient, rounded down, and the remainder. It's none if the divisor is zero.
pub fn Whole.divided_by(self, divisor: Whole) -> (Whole, Whole)? {
  claim (result is none) == (divisor.value() == 0)
  claim if result is some((quotient, remainder)) {
    quotient.value() * divisor.value() + remainder.value() == @value()
      and (0 <= remainder.value() < divisor.value() or divisor.value() < remainder.value() <= 0)
  }

  division = try @widened().div_rem_floor(divisor.widened())
  (narrowed(division.quotient), narrowed(division.remainder))
}

// It's none if the exponent is negative, or the power would be too large to work out.
pub fn Whole.to_the(self, exponent: Whole) -> Whole? {
  claim if result is some(power) { power.value() == big.power(@value(), exponent.value()) }

  if self is :small(-1..=1) and Whole.small(0).is_below(exponent) {
    proof powers_alternate(@value(), exponent.value())
    is_odd = (try exponent.divided_by(:small(2))).1 == :small(1)
    return if is_odd { self } else { @abs() }
  }

  times = try Size.of(try exponent.to_int())
  base = @widened()
  if times > max_power_bits / max(base.magnitude.bit_length() - 1, 1) { return none }
  narrowed(base.pow(times))
}

proof fn powers_alternate(base: Int, exponent: Int) {
  require -1 <= base <= 1, exponent > 0
  claim big.power(base, exponent) == if exponent % 2 == 1 { base } else { base.abs() }
}

pub fn Whole.digits(self) -> Text {
  claim result == signed_decimal(@value())

  match self {
    :small(number) => "{number}"
    :large(number) => number.decimal()
  }
}

// The number as a message shows it. It's never rounded: it has every digit, or else none.
pub fn Whole.for_reading(self) -> Text {
  if self is :large(number) and number.magnitude.bit_length() > max_printed_bits {
    return "a number of over 300 digits"
  }

  digits = @digits()
  if digits.trim_prefix("-").size > 4 { digits.with_commas() } else { digits }
}
