// The proofs start from a parsed limit and a test that's been read. These tests start from the
// texts that a coach types, and compare what's exported with the same limits written out in plain
// code.
import random
import ./bundle
import ./helpers { board_of, submissions }
import ./problem { Problem }

fn is_exported(layout: Str, limits: Str, input: Str) -> Bool {
  var task = Problem { layout }
  task.add_subtask(limits: limits)
  bundle.entries(board_of(task, submissions([input]))).size == 1
}

const signs: List<Text> = ["<", "<=", "≤", "⩽", "=", "==", "!=", "≠", ">=", "≥", "⩾", ">"]

table holds(sign: Str, order: Int) -> Bool {
  "<"                | _ => order < 0
  "<=" or "≤" or "⩽" | _ => order <= 0
  "=" or "=="        | _ => order == 0
  "!=" or "≠"        | _ => order != 0
  ">=" or "≥" or "⩾" | _ => order >= 0
  _                  | _ => order > 0
}

test "a chain means each of its links, whichever way round they're written" {
  (first, second) = (signs[each(0..signs.size)], signs[each(0..signs.size)])
  for y in 1..=3 {
    for x in 0..=4 {
      expect is_exported("x y", "2 {first} y {second} x", "{x} {y}")
        == (holds(first, 2 - y) and holds(second, y - x))
    }
  }
}

test "a symmetric bound is the same on both sides" {
  x = each(-3, -2, 2, 3)
  expect is_exported("n x", "-n / 2 <= x <= n / 2", "5 {x}") == (x.abs() == 2)
  expect is_exported("n x", "(-n) / 2 <= x", "5 {x}")
}

test "a minus sign applies to the whole quotient or remainder after it" {
  expect is_exported("n x", "x = -n % 3", "5 -2") and not is_exported("n x", "x = -n % 3", "5 1")
  expect is_exported("n x", "x = 1 + -n / 2", "5 -1")
  expect not is_exported("n x", "x = 1 + -n / 2", "5 -2")
  expect is_exported("n\n1 edges on -n / 2..n / 2: u v", "", "5\n-2 2")
  expect not is_exported("n\n1 edges on -n / 2..n / 2: u v", "", "5\n-3 2")
}

test "straight after another operator it applies only to one value, and division rounds down" {
  expect is_exported("n x", "x = n / -2", "5 -3")
  expect is_exported("n x", "x = -2 ^ 2", "5 -4")
  expect is_exported("n x", "x >= n / 2", "5 2")
  expect is_exported("n x", "x = 1 * -n / 2", "5 -3")
  expect is_exported("n x", "x = 2 ^ -n * 3", "-2 12")
}

// From the loosest to the tightest.
type Binding = sum | negation | product | value

// A formula with no more brackets than it needs.
data Formula { text: Text, value: Int, binding: Binding = :value }

fn Formula.inside(self, binding: Binding) -> Text {
  if Int(@binding) < Int(binding) { "({@text})" } else { @text }
}

// What follows *, / or %, where a minus sign applies to just one value.
fn Formula.as_factor(self, is_negated: Bool) -> Formula {
  text = @inside(:value)
  if is_negated {
    Formula { text: "-{text}", value: -@value }
  } else {
    Formula { text, value: @value }
  }
}

fn formula(edit rng: random.Rng, x: Int, depth: Int) -> Formula {
  if depth == 0 {
    number = rng.between(1, 9)
    return if rng.chance(0.5) {
      Formula { text: "x", value: x }
    } else {
      Formula { text: "{number}", value: number }
    }
  }

  (a, b) = (formula(edit rng, x, depth - 1), formula(edit rng, x, rng.below(depth)))
  (left, right) = (a.inside(:product), b.as_factor(rng.chance(0.3)))
  (text, value, binding) = match rng.below(9) {
    0 => ("{a.text} + {b.inside(:negation)}", a.value + b.value, Binding.sum)
    1 => ("{a.text} - {b.inside(:negation)}", a.value - b.value, Binding.sum)
    2 => ("{left} * {right.text}", a.value * right.value, Binding.product)
    3 if b.value != 0 => ("{left} / {right.text}", a.value.floor_div(right.value), Binding.product)
    4 if b.value != 0 => ("{left} % {right.text}", a.value.floor_mod(right.value), Binding.product)
    5 | 6 => ("-{a.inside(:negation)}", -a.value, Binding.negation)
    7 => ("({a.text})^2", a.value * a.value, Binding.value)
    else => ("|{a.text}|", a.value.abs(), Binding.value)
  }

  Formula { text, value, binding }
}

test "a formula is read as it would be on paper" (seed: Int) {
  var rng = random.new(seed)
  x = rng.between(-9, 9)
  drawn = formula(edit rng, x, 3)
  for off in -1..=1 {
    expect is_exported("x y", "y = {drawn.text}", "{x} {drawn.value + off}") == (off == 0)
  }
}

test "a bound with a minus sign before it is the mirror image of the bound" (seed: Int) {
  var rng = random.new(seed)
  x = rng.between(-9, 9)
  drawn = formula(edit rng, x, 2)
  limit = "-{drawn.inside(:negation)} <= y <= {drawn.text}"
  for y in drawn.value - 1..=drawn.value + 1 {
    expect is_exported("x y", limit, "{x} {-y}") == is_exported("x y", limit, "{x} {y}")
  }
}

data Case { n: Int, a: List<Int>, s: Text, edges: List<(Int, Int)> }

const cases_layout = "t\nt cases:\n  n m word(s)\n  a[n]\n  m edges on 0..n-1: u v"

fn draw_case(edit rng: random.Rng) -> Case {
  n = rng.between(1, 4)
  var a = List<Int>(), edges = List<(Int, Int)>()
  for _ in 0..n { a.push(rng.between(1, 4)) }
  for _ in 0..max(0, n + rng.between(-2, 0)) {
    edges.push((rng.below(n), if rng.chance(0.03) { n } else { rng.below(n) }))
  }

  Case { n, a, s: ["ab", "ż", "cż", "b-"][rng.below(4)], edges }
}

fn Case.text(self) -> Text {
  edges = @edges.map(((u, v)) => "{u} {v}\n").join("")
  "{@n} {@edges.size} {@s}\n{@a.map(it => "{it}").join(" ")}\n{edges}"
}

// The vertices that walks of one or more edges lead to.
fn reached_from(start: Int, edges: [(Int, Int)]) -> List<Int> {
  var found = List<Int>()
  for _ in edges {
    for (u, v) in edges {
      if (u == start or found.has(u)) and not found.has(v) { found.push(v) }
    }
  }

  found
}

// Each limit that applies case by case, and whether this case keeps it.
fn Case.verdicts(self) -> List<(Text, Bool)> {
  both_ways = @edges + @edges.map(((u, v)) => (v, u))
  is_distinct = Set.of(@a).size == @n
  is_connected = reached_from(0, both_ways).count(vertex => vertex != 0) == @n - 1
  is_tree = is_connected and @edges.size == @n - 1
  pieces =
    List.filled_by(@n, v => v).count(v => reached_from(v, both_ways).all(other => other >= v))
  [
    ("", true),
    ("a <= n", @a.all(it => it <= @n)),
    ("u < v", @edges.all(((u, v)) => u < v)),
    ("m >= n - 1; |s| = 2", @edges.size >= @n - 1 and @s != "ż"),
    ("s in \"a-cż\"", @s != "b-"),
    ("s in \"ab-\"", @s == "ab" or @s == "b-"),
    ("distinct a", is_distinct),
    ("distinct v", Set.of(@edges.map(edge => edge.1)).size == @edges.size),
    ("distinct (u, v)", Set.of(@edges).size == @edges.size),
    ("sorted a", @a.is_sorted()),
    ("increasing a", @a.is_sorted() and is_distinct),
    ("permutation a", is_distinct and @a.max() == @n),
    ("connected", is_connected),
    ("tree", is_tree),
    ("path", is_tree and both_ways.all(a => both_ways.count(b => a.0 == b.0) <= 2)),
    ("simple", Set.of(both_ways).size == both_ways.size),
    ("acyclic", @edges.all(((u, _)) => not reached_from(u, @edges).has(u))),
    ("forest", @edges.size == @n - pieces),
  ]
}

test "a test of several cases is exported just when each of them keeps the limit" (seed: Int) {
  var rng = random.new(seed), cases = List<Case>()
  for _ in 0..rng.between(1, 3) { cases.push(draw_case(edit rng)) }
  input = "{cases.size}\n" + cases.map(case => case.text()).join("")
  var expected = cases[0].verdicts()
  for case in cases {
    for index, (_, is_kept) in case.verdicts() { expected[index].1 = expected[index].1 and is_kept }
  }

  expected.push(("sum(a) <= 3 * sum(n) - t", cases.sum(case => case.a.sum() - 3 * case.n + 1) <= 0))
  expected.push(("distinct s", Set.of(cases.map(case => copy case.s)).size == cases.size))
  is_in_range = cases.all(case => case.edges.all(edge => edge.1 < case.n))
  for (limit, is_kept) in expected {
    expect (limit, is_exported(cases_layout, limit, input)) == (limit, is_kept and is_in_range)
  }
}
