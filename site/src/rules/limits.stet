// The limits that a test has to satisfy, and the parser for them. There's one to a line, as in
//
//     1 <= u, v <= n
//     distinct a
//     connected
import ./expression { Expression, Term }
import ./layout { Layout }
import ./meaning
import ./reading { Reading }
import ./values { Values }
import ./names { Names, whole_test }
import ./syntax { Line, Mistake }
import ./whole { Whole }

pub table Relation | written: Str | shown: Str {
  below            | "<"          | "<"
  at_most          | "<="         | "≤"
  equal            | "="          | "="
  different        | "!="         | "≠"
  at_least         | ">="         | "≥"
  above            | ">"          | ">"
}

pub data Side { expression: Expression, text: Text }

// The subject is the side that the limit is about, so `1 <= n` is kept as n ≥ 1. It has to hold in
// every row of `scope`.
pub data Comparison { subject: Side, relation: Relation, bound: Side, scope: Size }

pub type Order = sorted | increasing | permutation
pub type Shape = connected | tree | path | simple | acyclic | forest

pub type Rule =
  | compare(Comparison)
  | vertices(List<Comparison>)
  | distinct(fields: List<Size>)
  | order(Order, field: Size)
  | letters(field: Size, allowed: List<Char>)
  | graph(Shape)

pub data Limit { text: Text, rule: Rule }

data Written { term: Term, text: Text }

pub spec fn Relation.on_paper(self, a: Int, b: Int) -> Bool {
  match self {
    :below => a < b
    :at_most => a <= b
    :equal => a == b
    :different => a != b
    :at_least => a >= b
    :above => a > b
  }
}

pub fn Relation.holds(self, a: Whole, b: Whole) -> Bool {
  claim result == @on_paper(a.value(), b.value())

  proof a.equals_by_value(b)
  match self {
    :below => a.is_below(b)
    :at_most => not b.is_below(a)
    :equal => a == b
    :different => a != b
    :at_least => not a.is_below(b)
    :above => b.is_below(a)
  }
}

pub fn Relation.is_upper(self) -> Bool { self is :below | :at_most }

// What to add to a bound to get the last value that it allows. = and ≠ have no such value to reach.
pub fn Relation.step_to_extreme(self) -> Int? {
  match self {
    :below => -1
    :at_most | :at_least => 0
    :above => 1
    :equal | :different => none
  }
}

table mirrored(relation: Relation) -> Relation {
  :below     => :above
  :at_most   => :at_least
  :equal     => :equal
  :different => :different
  :at_least  => :at_most
  :above     => :below
}

pub proof fn mirroring_keeps_the_meaning(relation: Relation, a: Whole, b: Whole) {
  claim mirrored(relation).holds(b, a) == relation.holds(a, b)
}

// The limit that a layout sets by itself, which is that each vertex is in the graph's range.
pub fn implied_by(layout: Layout) -> List<Limit> {
  claim every reading: Reading {
    (every limit in result { meaning.is_kept(reading, layout, limit) })
      == meaning.has_vertices_in_range(reading.values, layout)
  }

  edges = layout.edges else return []
  first = Side { expression: edges.first, text: "the first vertex" }
  last = Side { expression: edges.last, text: "the last vertex" }
  var comparisons = List<Comparison>()
  for index, field in layout.names.fields {
    invariant every values: Values {
      (every comparison in comparisons { meaning.compares(values, comparison) })
        == every done, earlier in layout.names.fields[..index] {
          if earlier.kind == :vertex { meaning.is_in_range(values, edges, done, earlier.scope) }
        }
    }

    if field.kind != :vertex { continue }
    subject = Side { expression: :field(index), text: field.name }
    comparisons.push(Comparison {
      subject,
      relation: :at_least,
      bound: copy first,
      scope: field.scope,
    })

    comparisons.push(Comparison {
      subject,
      relation: :at_most,
      bound: copy last,
      scope: field.scope,
    })
  }

  [Limit { text: "vertices in {edges.range}", rule: :vertices(comparisons) }]
}

pub fn parse(text: Str, layout: Layout) -> List<Limit> fails Mistake {
  var limits = List<Limit>(), lines = syntax.split(text)
  for edit line in lines {
    loop {
      limits.append(parse_limit(edit line, layout))
      if line.is_at_end() { break }
      if not line.eat(";") { fail line.mistake("Put each limit on a line of its own.") }
    }
  }

  limits
}

fn parse_limit(edit line: Line, layout: Layout) -> List<Limit> fails Mistake {
  start = line.position
  rule = parse_property(edit line, layout) else return parse_chain(edit line, layout.names)
  [Limit { text: line.text_since(start), rule }]
}

fn parse_property(edit line: Line, layout: Layout) -> Rule? fails Mistake {
  start = line.position
  if eat_shape(edit line, layout.names) is some(shape) {
    if layout.edges is none { fail line.mistake_since(start, "The layout has no edges.") }
    return :graph(shape)
  }

  if Order.all.first_where(order => line.eat(order.name)) is some(order) {
    field = parse_list_field(edit line, layout.names)
    if layout.names.fields[field].kind == :word {
      fail line.mistake_since(start, "This is for numbers, and not for words.")
    }

    return :order(order, field)
  }

  if line.eat("distinct") { return :distinct(parse_tuple(edit line, layout.names)) }
  if line.peek(ahead: 1)?.text == "in" { parse_letters(edit line, layout.names) } else { none }
}

// A layout may have a field called forest, and then only the word by itself is the shape.
fn eat_shape(edit line: Line, names: Names) -> Shape? {
  is_alone = (line.peek(ahead: 1)?.text else ";") == ";"
  if not is_alone and names.find((try line.peek()).text) is not none { return none }
  Shape.all.first_where(shape => line.eat(shape.name))
}

fn parse_list_field(edit line: Line, names: Names) -> Size fails Mistake {
  start = line.position
  field = expression.parse_field(edit line, names)
  if names.fields[field].scope == whole_test {
    fail line.mistake_since(start, "This is one value, and not a list.")
  }

  field
}

// Parses `a`, or `(x, y)` for values that only have to differ as pairs.
fn parse_tuple(edit line: Line, names: Names) -> List<Size> fails Mistake {
  start = line.position
  if not line.eat("(") { return [parse_list_field(edit line, names)] }
  var fields: List<Size> = [parse_list_field(edit line, names)]
  while line.eat(",") { fields.push(parse_list_field(edit line, names)) }
  line.demand(")")
  if fields.any(field => names.fields[field].scope != names.fields[fields[0]].scope) {
    fail line.mistake_since(start, "These come from different lists, so they can't be paired up.")
  }

  fields
}

fn parse_letters(edit line: Line, names: Names) -> Rule fails Mistake {
  start = line.position
  field = expression.parse_field(edit line, names)
  if names.fields[field].kind != :word {
    fail line.mistake_since(start, "“in” is for a word's letters. For a range, write 1 <= x <= 9.")
  }

  line.demand("in")
  set = line.eat_kind(:quoted) else fail line.mistake("Put the letters in quotes, as in \"a-z\".")
  letters = with_ranges_expanded(set.char_list()) catch odd {
    fail line.mistake_since(
      start,
      "“{odd.text}” isn't a range like a-z, A-Z or 0-9. If the dash is one of the letters, put it last.",
    )
  }

  :letters(field, letters)
}

// Something like +-?, which could be three signs or all that ASCII has from one to the other.
data OddRange { text: Text }

table is_plain_range(first: Char, last: Char) -> Bool {
  'a'..='z' | 'a'..='z' => true
  'A'..='Z' | 'A'..='Z' => true
  '0'..='9' | '0'..='9' => true
  _         | _         => false
}

// Expands ranges such as a-z. Only ASCII has ranges, so any other dash stands for itself.
fn with_ranges_expanded(set: [Char]) -> List<Char> {
  var letters = List<Char>(), rest = set
  while rest.first() is some(letter) {
    if rest is [first, '-', last, ..] and first <= last <= '~' {
      if not is_plain_range(first, last) { fail OddRange { text: "{first}-{last}" } }
      for code in Int(first)..=Int(last) { letters.push(Char(u8(code))) }
      rest = rest[3..]
    } else {
      letters.push(letter)
      rest = rest[1..]
    }
  }

  letters
}

// A chain such as `1 <= u, v <= n` is a limit for each pair of neighbors, so this one is four.
fn parse_chain(edit line: Line, names: Names) -> List<Limit> fails Mistake {
  start = line.position
  var limits = List<Limit>(), lefts = parse_sides(edit line, names)
  while Relation.all.first_where(relation => line.eat(relation.written)) is some(relation) {
    rights = parse_sides(edit line, names)
    for left in lefts {
      for right in rights {
        if left.term.expression is :number(_) and right.term.expression is :number(_) {
          fail line.mistake_since(start, "This compares two constants.")
        }

        scope = expression.shared_scope(left.term, right.term, line, start, names)
        limits.push(
          if prominence(right.term) > prominence(left.term) {
            comparison(right, mirrored(relation), left, scope)
          } else {
            comparison(left, relation, right, scope)
          }
        )
      }
    }

    lefts = rights
  }

  if limits.is_empty() { fail line.mistake("Expected a comparison, as in: n <= 1000") }
  limits
}

fn parse_sides(edit line: Line, names: Names) -> List<Written> fails Mistake {
  start = line.position
  var sides = List<Written>()
  loop {
    from = line.position
    term = expression.parse(edit line, names)
    sides.push(Written { term, text: line.text_since(from) })
    if not line.eat(",") { break }
  }

  // Otherwise n <= 1,500 would quietly mean n <= 1 and n <= 500.
  if sides.size > 1 and sides.any(side => side.term.expression is :number(_)) {
    fail line.mistake_since(start, "Commas only go between names. Write 1500, and not 1,500.")
  }

  sides
}

fn comparison(left: Written, relation: Relation, right: Written, scope: Size) -> Limit {
  subject = Side { expression: copy left.term.expression, text: left.text }
  bound = Side { expression: copy right.term.expression, text: right.text }
  Limit {
    text: "{left.text} {relation.shown} {right.text}",
    rule: :compare(Comparison { subject, relation, bound, scope }),
  }
}

// A limit is about whichever side repeats the most, and after that whichever is read last.
fn prominence(term: Term) -> (Int, Int) {
  (term.scope, term.expression.fields().map(field => Int(field)).max() else -1)
}
