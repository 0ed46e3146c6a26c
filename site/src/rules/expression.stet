// Arithmetic on a test's values, such as `n * (n - 1) / 2`, and the parser for it.
import big
import ./names { Names, whole_test }
import ./syntax { Line, Mistake }
import ./whole { Whole }

pub type Operator = add | subtract | multiply | divide | remainder | power

// A word's field stands for its length. A total adds up every row of a scope, in the whole test.
pub type Expression =
  | number(Whole)
  | field(Size)
  | absolute(Expression)
  | operation(Operator, Expression, Expression)
  | total(scope: Size, summed: Expression)

// An expression that has one value in each row of `scope`.
pub data Term { expression: Expression, scope: Size = whole_test, has_total: Bool = false }

// What an operator means on paper, where a division rounds down.
pub spec fn Operator.on_paper(self, left: Int, right: Int) -> Int? {
  match self {
    :add => left + right
    :subtract => left - right
    :multiply => left * right
    :divide => if right == 0 { none } else { left.floor_div(right) }
    :remainder => if right == 0 { none } else { left.floor_mod(right) }
    :power => if right < 0 { none } else { big.power(left, right) }
  }
}

// Only a power can have a value that's too large to work out.
pub spec fn Expression.has_power(self) -> Bool {
  match self {
    :number(_) | :field(_) => false
    :absolute(inner) | :total(_, inner) => inner.has_power()
    :operation(operator, left, right) => operator == :power or left.has_power() or right.has_power()
  }
}

// It's none for a division by zero, and for a power that can't be worked out.
pub fn Operator.apply(self, left: Whole, right: Whole) -> Whole? {
  spec exact = @on_paper(left.value(), right.value())
  claim if result is some(number) {
    exact == number.value()
  } else {
    exact is none or self == :power
  }

  match self {
    :add => left.plus(right)
    :subtract => left.minus(right)
    :multiply => left.times(right)
    :divide => (try left.divided_by(right)).0
    :remainder => (try left.divided_by(right)).1
    :power => left.to_the(right)
  }
}

pub fn Expression.fields(self) -> List<Size> {
  match self {
    :number(_) => []
    :field(field) => [field]
    :absolute(inner) | :total(_, inner) => inner.fields()
    :operation(_, left, right) => left.fields() + right.fields()
  }
}

pub fn parse(edit line: Line, names: Names) -> Term fails Mistake {
  start = line.position
  var term = parse_product(edit line, names)
  loop {
    operator: Operator = if line.eat("+") {
      :add
    } else if line.eat("-") {
      :subtract
    } else {
      break
    }

    right = parse_product(edit line, names)
    term = combine(operator, term, right, line, start, names)
  }

  term
}

// A minus sign at its start applies to all of it, so -n / 2 is the opposite of n / 2.
fn parse_product(edit line: Line, names: Names) -> Term fails Mistake {
  start = line.position
  if line.eat("-") {
    negated = parse_product(edit line, names)
    return combine(:subtract, constant(:small(0)), negated, line, start, names)
  }

  var term = parse_power(edit line, names)
  while eat_product_operator(edit line) is some(operator) {
    right = parse_power(edit line, names)
    term = combine(operator, term, right, line, start, names)
  }

  term
}

fn eat_product_operator(edit line: Line) -> Operator? {
  if line.eat("*") { return :multiply }
  if line.eat("/") { return :divide }
  if line.eat("%") { :remainder } else { none }
}

// Straight after *, /, % or ^, a minus sign applies to just one power, so 3 * -10^2 is -300.
fn parse_power(edit line: Line, names: Names) -> Term fails Mistake {
  start = line.position
  if line.eat("-") {
    negated = parse_power(edit line, names)
    return combine(:subtract, constant(:small(0)), negated, line, start, names)
  }

  base = parse_atom(edit line, names)
  if not line.eat("^") { return base }
  exponent = parse_power(edit line, names)
  combine(:power, base, exponent, line, start, names)
}

fn parse_atom(edit line: Line, names: Names) -> Term fails Mistake {
  start = line.position
  if line.eat_kind(:number) is some(text) {
    return constant(parse_number(text) else fail line.mistake_since(start, "This is too large."))
  }

  if line.eat("(") { return parse_until(edit line, names, ")") }
  if line.eat("|") { return parse_bars(edit line, names) }
  if line.peek(ahead: 1)?.text == "(" and line.eat("sum") {
    line.demand("(")
    summed = parse_until(edit line, names, ")")
    return Term { expression: :total(summed.scope, summed.expression), has_total: true }
  }

  field = parse_field(edit line, names)
  if names.fields[field].kind == :word {
    name = names.fields[field].name
    fail line.mistake_since(start, "{name} is a word. For its length, write |{name}|.")
  }

  Term { expression: :field(field), scope: names.fields[field].scope }
}

fn parse_until(edit line: Line, names: Names, closer: Str) -> Term fails Mistake {
  term = parse(edit line, names)
  line.demand(closer)
  term
}

// As in a task's statement, |s| is a word's length, and |x| is a number without its sign.
fn parse_bars(edit line: Line, names: Names) -> Term fails Mistake {
  if names.find(line.peek()?.text else "") is some(field) and names.fields[field].kind == :word {
    _ = line.eat_kind(:name)
    line.demand("|")
    return Term { expression: :field(field), scope: names.fields[field].scope }
  }

  inner = parse_until(edit line, names, "|")
  Term { ..inner, expression: :absolute(inner.expression) }
}

pub fn parse_field(edit line: Line, names: Names) -> Size fails Mistake {
  start = line.position
  name = line.eat_kind(:name) else fail line.mistake("Expected a number or a name here.")
  names.find(name) else fail line.mistake_since(start, "Nothing called {name} has been read.")
}

fn parse_number(text: Str) -> Whole? {
  (mantissa, exponent) = text.cut('e')
  scale = try Whole.small(10).to_the(try Whole.parse(exponent else "0"))
  (try Whole.parse(mantissa)).times(scale)
}

fn constant(number: Whole) -> Term { Term { expression: :number(number) } }

// Constants are worked out here, so that 10^18 isn't worked out again for every row.
fn combine(
  operator: Operator,
  take left: Term,
  take right: Term,
  line: Line,
  start: Size,
  names: Names,
) -> Term fails Mistake {
  if left.expression is :number(a) and right.expression is :number(b) {
    return constant(
      operator.apply(a, b) else fail line.mistake_since(
        start,
        "This divides by zero, or is a power that's out of reach.",
      )
    )
  }

  scope = shared_scope(left, right, line, start, names)
  has_total = left.has_total or right.has_total
  Term { expression: :operation(operator, left.expression, right.expression), scope, has_total }
}

// The scope in whose rows both terms have a value.
pub fn shared_scope(left: Term, right: Term, line: Line, start: Size, names: Names) -> Size
    fails Mistake {
  (outer, inner) = (min(left.scope, right.scope), max(left.scope, right.scope))
  if not names.is_within(inner, outer) {
    fail line.mistake_since(start, "These come from different lists, so they can't be paired up.")
  }

  if (left.has_total or right.has_total) and inner != whole_test {
    fail line.mistake_since(
      start,
      "A sum covers the whole test, so it can't meet a repeated value.",
    )
  }

  inner
}
