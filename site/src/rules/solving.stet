// Works backward from how many rows a count has to have, to the values in its formula. `numbers`
// has one value for each of the layout's fields.
import ./expression { Expression }
import ./whole { Whole }

// No test has 2^64 rows, and far larger powers are slow to work out.
const max_exponent = 64

// The field that a count such as `n` or `n - 1` follows. Such a count can come to any number.
pub fn followed_field(formula: Expression) -> Size? {
  match formula {
    :field(field) => field
    :operation(:add | :subtract, inner, :number(_)) => followed_field(inner)
    else => none
  }
}

pub fn value_of(formula: Expression, numbers: [Whole]) -> Whole? {
  match formula {
    :number(number) => number
    :field(field) => numbers[field]
    :absolute(inner) => (try value_of(inner, numbers)).abs()
    :operation(operator, left, right) => {
      operator.apply(try value_of(left, numbers), try value_of(right, numbers))
    }
    :total(_, _) => panic("a count can't have a sum")
  }
}

// What one field has to be for a formula to come to its target, if the others stay as they are.
pub type Solution = just(Whole) | anything | nothing | unknown

// It's unknown unless the formula is a straight line in that field.
//
// The search for other counts relies on `nothing` to rule a fit out, so this has to be exact.
// `Values.guess_field` won't do there, as it can miss a value that exists, and can't say that any
// value would do.
pub fn solve(
  formula: Expression,
  field: Size,
  take numbers: List<Whole>,
  target: Whole,
) -> Solution {
  if not is_straight(formula, field) { return :unknown }
  numbers[field] = :small(0)
  start = value_of(formula, numbers) else return :nothing
  numbers[field] = :small(1)
  slope = (value_of(formula, numbers) else return :nothing).minus(start)
  match target.minus(start).divided_by(slope) {
    some((value, :small(0))) => :just(value)
    none if start == target => :anything
    else => :nothing
  }
}

fn is_straight(formula: Expression, field: Size) -> Bool {
  match formula {
    :field(_) => true
    :operation(:add | :subtract, left, right) =>
      is_straight(left, field) and is_straight(right, field)
    :operation(:multiply, left, right) => {
      (is_straight(left, field) and not right.fields().has(field))
        or (is_straight(right, field) and not left.fields().has(field))
    }
    else => not formula.fields().has(field)
  }
}

// The most that a field can be, if no field is negative and the formula is within `most` of 0. It's
// none if the formula sets no such limit, as with `n % 2`, `n - m`, or an `n * m` that may be 0.
pub fn upper_limit(formula: Expression, field: Size, most: Int, may_be_zero: Bool) -> Int? {
  match formula {
    :field(other) if other == field => most
    :absolute(inner) => upper_limit(inner, field, most, may_be_zero)
    :operation(:add | :subtract, inner, :number(shift))
        | :operation(:add | :subtract, :number(shift), inner) => {
      upper_limit(inner, field, try shift.abs().plus(:small(most)).to_int(), true)
    }
    :operation(:add, left, right) if is_never_negative(left) and is_never_negative(right) => {
      upper_limit(left, field, most, true) else upper_limit(right, field, most, true)
    }
    :operation(:multiply, inner, :number(factor))
        | :operation(:multiply, :number(factor), inner) => {
      if factor == :small(0) { none } else { upper_limit(inner, field, most, may_be_zero) }
    }
    :operation(:multiply, left, right) if not may_be_zero => {
      upper_limit(left, field, most, false) else upper_limit(right, field, most, false)
    }
    :operation(:divide, inner, :number(divisor)) => {
      dividend = divisor.abs().times(Whole.small(most).plus(:small(1)))
      upper_limit(inner, field, try dividend.to_int(), may_be_zero)
    }
    :operation(:power, inner, :number(exponent)) if Whole.small(0).is_below(exponent) => {
      upper_limit(inner, field, most, may_be_zero)
    }
    :operation(:power, :number(base), inner) if Whole.small(1).is_below(base) => {
      upper_limit(inner, field, min(most, max_exponent), true)
    }
    else => none
  }
}

fn is_never_negative(formula: Expression) -> Bool {
  match formula {
    :number(number) => not number.is_below(:small(0))
    :operation(operator, left, right) => {
      operator != :subtract and is_never_negative(left) and is_never_negative(right)
    }
    else => true
  }
}

// How far it's worth trying a field that has no upper limit, in a test of `most` words.
pub fn largest_to_try(formula: Expression, field: Size, most: Int) -> Int {
  if is_in_exponent(formula, field) { min(most, max_exponent) } else { most }
}

fn is_in_exponent(formula: Expression, field: Size) -> Bool {
  :operation(operator, left, right) = formula else return false
  (operator == :power and right.fields().has(field))
    or is_in_exponent(left, field)
    or is_in_exponent(right, field)
}
