// Works backward from how many rows a count has to have, to the values in its formula. `numbers`
// has one value for each of the layout's fields.
import ./expression { Expression }
import ./whole { Whole }

// No test has 2^64 rows, and far larger powers are slow to work out.
const max_exponent = 64

// The field that a count such as `n` or `n - 1` follows. Such a count can come to any number.
pub fn followed_field(formula: Expression) -> Size? {
  match formula {
    :field(field) => field
    :operation(:add | :subtract, inner, :number(_)) => followed_field(inner)
    else => none
  }
}

pub fn value_of(formula: Expression, numbers: [Whole]) -> Whole? {
  match formula {
    :number(number) => number
    :field(field) => numbers[field]
    :absolute(inner) => (try value_of(inner, numbers)).abs()
    :operation(operator, left, right) => {
      operator.apply(try value_of(left, numbers), try value_of(right, numbers))
    }
    :total(_, _) => panic("a count can't have a sum")
  }
}

// What one field has to be for a formula to come to its target, if the others stay as they are.
pub type Solution = just(Whole) | anything | nothing | unknown

// It's unknown unless the formula is a straight line in that field.
pub fn solve(
  formula: Expression,
  field: Size,
  take numbers: List<Whole>,
  target: Whole,
) -> Solution {
  if not is_straight(formula, field) { return :unknown }
  numbers[field] = :small(0)
  start = value_of(formula, numbers) else return :nothing
  numbers[field] = :small(1)
  slope = (value_of(formula, numbers) else return :nothing).minus(start)
  match target.minus(start).divided_by(slope) {
    some((value, :small(0))) => :just(value)
    none if start == target => :anything
    else => :nothing
  }
}

fn is_straight(formula: Expression, field: Size) -> Bool {
  match formula {
    :field(_) => true
    :operation(:add | :subtract, left, right) =>
      is_straight(left, field) and is_straight(right, field)
    :operation(:multiply, left, right) => {
      (is_straight(left, field) and not right.fields().has(field))
        or (is_straight(right, field) and not left.fields().has(field))
    }
    else => not formula.fields().has(field)
  }
}

// The largest value that's worth trying for a field, if a formula can't come to more than `most`.
pub fn largest_to_try(formula: Expression, field: Size, most: Int) -> Int? {
  bound = if is_in_exponent(formula, field) { min(most, max_exponent) } else { most }
  shrinkage(formula).times(:small(bound)).to_int()
}

fn is_in_exponent(formula: Expression, field: Size) -> Bool {
  :operation(operator, left, right) = formula else return false
  (operator == :power and right.fields().has(field))
    or is_in_exponent(left, field)
    or is_in_exponent(right, field)
}

// How many times smaller than its fields a formula's constant divisors can make it, as in `n / 8`.
fn shrinkage(formula: Expression) -> Whole {
  match formula {
    :operation(:divide, left, :number(divisor)) => shrinkage(left).times(divisor.abs())
    :operation(_, left, right) => shrinkage(left).times(shrinkage(right))
    else => :small(1)
  }
}
